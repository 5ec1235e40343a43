import widgets/floating
import widgets/toasts
import widgets/tooltips
import ./caption { Caption }
import ./header { Header }
import ./tank_view { TankView }
import ./toolbar { Toolbar }

view Page() {
  <main class="dark">
    <Header/>
    <TankView/>
    <Caption/>
    <Toolbar/>
    <toasts.ToastList/>
    <tooltips.Tooltips placement={floating.Placement { side: :top, align: :center }}/>
  </main>
}

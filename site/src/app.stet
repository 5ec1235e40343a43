import widgets/floating
import widgets/tooltips
import ./caption { Caption }
import ./tank_view { TankView }
import ./toolbar { Toolbar }

view Page() {
  <main class="dark">
    <header><h1>"Living Lines of Light"</h1></header>
    <TankView/>
    <Caption/>
    <Toolbar/>
    <tooltips.Tooltips placement={floating.Placement { side: :top, align: :center }}/>
  </main>
}

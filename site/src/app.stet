import widgets/floating
import widgets/toasts
import widgets/tooltips
import ./caption { Caption }
import ./commands
import ./header { Header }
import ./help { Help }
import ./tank_view { TankView }
import ./toolbar { Toolbar }

view Page() {
  <main class="dark" on.keydown={commands.press_key(event)}>
    <Header/>
    <TankView/>
    <Caption/>
    <Toolbar/>
    if commands.shows_help { <Help on.close={commands.show_help(false)}/> }
    <toasts.ToastList/>
    <tooltips.Tooltips placement={floating.Placement { side: :top, align: :center }}/>
  </main>
}

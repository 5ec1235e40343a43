import widgets/floating
import widgets/toasts
import widgets/tooltips
import ./caption { Caption }
import ./commands
import ./header { Header }
import ./help { Help }
import ./show
import ./studio
import ./tank { Tank }
import ./tank_view { TankView }
import ./toolbar { Toolbar }

// A new tank would know nothing of the rests that are owed in the old one.
claim never uses Tank.new except [show.first_tank]

// The page starts light only where it's tapped, or by a seed that the tank has accepted.
claim never uses Tank.spark except [studio.tap, Tank.plant]

view Page() {
  <main class="dark" on.keydown={commands.press_key(event)}>
    <Header/>
    <TankView/>
    <Caption/>
    <Toolbar/>
    if commands.shows_help { <Help on.close={commands.show_help(false)}/> }
    <toasts.ToastList/>
    <tooltips.Tooltips placement={floating.Placement { side: :top, align: :center }}/>
  </main>
}

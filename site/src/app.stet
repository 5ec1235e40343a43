// The page, and the claims that cover all of its code.
import widgets/dialog
import widgets/floating
import widgets/toasts
import widgets/tooltips
import ./arrival
import ./caption { Caption }
import ./commands
import ./earlier
import ./header { Header }
import ./help { Help }
import ./keepsake
import ./playback { Playback }
import ./show
import ./studio
import ./tank { Tank }
import ./tank_view { TankView }
import ./toolbar { Toolbar }

// A new tank would know nothing of the rests that are owed in the old one.
claim never uses Tank.new except [show.first_tank]

// The page starts light only where it's tapped, by a seed that the tank has accepted, or at a
// beacon as a show starts or takes a step.
claim never uses Tank.spark except [studio.tap, Tank.plant]
claim never uses Tank.flash_beacons except [show.step, show.start_from_top]

// The count starts again only for the button and its key, and when a drawing is loaded or chosen.
claim never uses Tank.start_from_top except [show.start_from_top]

claim never uses show.start_from_top except [
  Playback,
  commands.press_key,
  arrival.open_saved,
  studio.open_link,
  studio.open_scene,
  studio.open_earlier,
]

// The earlier drawings are forgotten only when the visitor has agreed to it.
claim before earlier.forget() { dialog.confirm returned true }

// Nothing else writes to the browser's storage.
claim never uses Storage.set except [keepsake.save, earlier.keep, earlier.forget]

view Page() {
  <main class="dark" on.keydown={commands.press_key(event)}>
    <Header/>
    <TankView/>
    <Caption/>
    <Toolbar/>
    if commands.shows_help { <Help on.close={commands.show_help(false)}/> }
    <dialog.ConfirmDialog/>
    <toasts.ToastList/>
    <tooltips.Tooltips placement={floating.Placement { side: :top, align: :center }}/>
  </main>
}

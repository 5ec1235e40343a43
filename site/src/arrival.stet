// Chooses what the tank shows as the page loads, and whenever its address changes. These tasks
// start by themselves.
import browser
import router
import widgets/toasts
import ./address
import ./keepsake
import ./show
import ./snapshot { Snapshot }
import ./studio

task open_saved {
  keepsake.load()

  // A link's drawing has its own start, which would have to wait for any beacon that flashed here.
  if address.linked_snapshot() is none { show.start_from_top() }
}

// The tank shows the drawing that's in the address, or else the visitor's own.
task follow_address {
  restart on router.url

  if address.linked_snapshot() is some(snapshot) { return await show_link(snapshot) }
  studio.close_link()
  if address.is_link() {
    toasts.show("That link's drawing couldn't be read. It may have been cut short.", kind: :warning)
  }
}

// Opening the link that's already in the address changes nothing there, so the router is silent.
fn show_link(snapshot: Snapshot) {
  hash = window.location.hash
  while window.location.hash == hash {
    studio.open_link(snapshot)
    _ = await window.next_popstate()
  }
}

// Keeps the visitor's own drawing in the browser, and follows what other tabs save there.
import storage
import ./address
import ./earlier
import ./scenes { Scene }
import ./show
import ./snapshot { Snapshot, borrowed_mark }
import ./versions

live saved = storage.slot("drawing", "", on.outside_change: follow_other_tab())

// A first visit begins with a scene, and so does one whose saved text can't be read.
pub fn load() { take_saved(saved_snapshot() else first_scene()) }

fn follow_other_tab() {
  if saved_snapshot() is some(snapshot) { take_saved(snapshot) }
}

// A tab that was frozen may have missed what another saved.
pub fn catch_up() { @saved.read_again() }

fn saved_snapshot() -> Snapshot? { Snapshot.decode(@saved.value, show.tank.cells.size) }

fn take_saved(snapshot: Snapshot) {
  versions.take_saved(snapshot, @saved.value.starts_with(borrowed_mark))
}

fn first_scene() -> Snapshot {
  Snapshot { rest: show.tank.rest, drawing: Scene.jellyfish.drawing(show.tank.mesh.value) }
}

// A link's drawing isn't saved over the visitor's own until they change it.
pub fn save() {
  if versions.is_showing_link { return }
  mark = if versions.origin.is_borrowed { borrowed_mark } else { "" }

  // While the earlier drawings can't be saved, what's saved here may be the only lasting copy of
  // the newest.
  if earlier.save_backlog() { @saved.set("{mark}{show.snapshot().encode()}") }

  // Otherwise a reload would bring back the link's drawing in place of this one.
  address.drop_link()
}

// Keeps the drawing in the browser, and lets it leave as a link or a picture.
import browser
import router
import storage
import widgets/toasts
import ./earlier
import ./scenes { Scene }
import ./show
import ./snapshot { Snapshot }
import ./studio

const link_prefix = "tank="

// The saved text begins with this if it's a link's drawing just as it came. It reads as the sign of
// the count of rest, so a tab that still runs an older build can open it too.
const borrowed_mark = "+"

live saved = storage.slot("drawing", "", on.outside_change: follow_other_tab())

fn decode(text: Str) -> Snapshot? { Snapshot.decode(text, show.tank.cells.size) }

fn encode() -> Text { studio.snapshot().encode() }

task open_saved {
  take_saved(decode(@saved.value) else first_scene())

  // A link's drawing has its own start, which would have to wait for any beacon that flashed here.
  if linked_snapshot() is none { show.start_from_top() }
}

fn linked_snapshot() -> Snapshot? { decode(try router.fragment().strip_prefix(link_prefix)) }

fn take_saved(snapshot: Snapshot) {
  studio.take_saved(snapshot, @saved.value.starts_with(borrowed_mark))
}

fn first_scene() -> Snapshot {
  Snapshot { rest: show.tank.rest, drawing: Scene.jellyfish.drawing(show.tank.mesh.value) }
}

// The tank shows the drawing that's in the address, or else the visitor's own.
task open_link {
  restart on router.url

  if linked_snapshot() is some(snapshot) { return await show_link(snapshot) }
  studio.close_shared()
  if router.fragment().starts_with(link_prefix) {
    toasts.show("That link's drawing couldn't be read. It may have been cut short.", kind: :warning)
  }
}

// Opening the link that's already in the address changes nothing there, so the router is silent.
fn show_link(snapshot: Snapshot) {
  hash = window.location.hash
  while window.location.hash == hash {
    studio.open_shared(snapshot)
    _ = await window.next_popstate()
  }
}

// Back then leads to the link again.
pub fn leave_link() { router.push("/") }

fn follow_other_tab() {
  if decode(@saved.value) is some(snapshot) { take_saved(snapshot) }
}

// A tab that was frozen may have missed what another saved.
pub fn catch_up() { @saved.read_again() }

// A link's drawing isn't saved over the visitor's own until they change it.
pub fn save() {
  if studio.is_showing_link { return }

  // While the earlier drawings can't be saved, this may be the only lasting copy of the newest.
  mark = if studio.is_borrowed { borrowed_mark } else { "" }
  if earlier.save_backlog() { @saved.set("{mark}{encode()}") }

  // Otherwise a reload would bring back the link's drawing in place of this one.
  if router.fragment().starts_with(link_prefix) { router.replace("/") }
}

pub action copy_link() {
  skip if running

  page = "{window.location.origin}{window.location.pathname}"
  if await Clipboard.write("{page}#{link_prefix}{encode()}") {
    toasts.show("Copied a link that holds the whole drawing.", kind: :success)
  } else {
    toasts.show("This browser wouldn't copy the link.", kind: :error)
  }
}

pub action download_picture() {
  skip if running

  canvas = document.element("canvas#tank")
  still = OffscreenCanvas(canvas.width, canvas.height)
  pen = still.get_context("2d") else panic("a new canvas has a 2D context")
  pen.draw_image(canvas, 0, 0)
  Files.download(File([await still.convert_to_blob()], "living-lines.png", type: "image/png"))
}

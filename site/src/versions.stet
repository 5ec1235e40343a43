// The versions of the drawing that the page remembers: the one in the tank, the one from before a
// gesture, those for Undo and Redo, and the visitor's own while a link's is showing. Nothing here
// saves, which is for changes.stet to do.
import extra/undo
import ./show
import ./snapshot { Snapshot }

// Where a version came from.
pub data Origin {
  // A new era begins when a link or an earlier drawing brings its own count of rest. Tuning isn't a
  // change, so Undo and Redo set the count only when they pass from one era to another.
  era: Int = 0,
  // Whether it's a link's drawing just as it came. Undo can bring one back after it has taken the
  // place of the visitor's own.
  is_borrowed: Bool = false,
}

pub data Version { snapshot: Snapshot, origin: Origin }

// The origin of the version that's in the tank.
pub var origin = Origin {}

var history = undo.History<Version>.new(max_steps: 100)

// The visitor's own drawing waits here while the tank shows a link's that they haven't changed.
// Until they do, nothing is saved, and the history is still that of their own.
var set_aside: Version? = none

// A gesture is a change that takes a while, as a stroke does, or a drag of a beacon's slider.
// There's only one at a time, since the sliders show only with the Beacon tool, which draws no
// strokes.
pub type GestureKind = stroke | retiming

data Gesture { kind: GestureKind, before: Version }

var gesture: Gesture? = none

pub live is_showing_link = @set_aside is not none
pub live can_undo = @is_showing_link or @history.can_undo()
pub live can_redo = not @is_showing_link and @history.can_redo()

pub fn in_tank() -> Version { Version { snapshot: show.snapshot(), origin: @origin } }

pub fn own() -> Version { @set_aside else in_tank() }

pub fn put_in_tank(version: Version) {
  show.repaint(version.snapshot.drawing)
  if version.snapshot.rest != show.tank.rest { show.set_rest(version.snapshot.rest) }
  @origin = version.origin
}

// Call this when the visitor has edited the drawing in the tank.
pub fn mark_as_own() { @origin.is_borrowed = false }

// Takes the saved drawing as the visitor's own. If it's a different one, there's nothing to undo,
// since that would erase another tab's work.
pub fn take_saved(saved: Snapshot, is_borrowed: Bool) {
  previous = own()
  if saved.drawing != previous.snapshot.drawing { @history.clear() }
  version = Version { snapshot: saved, origin: Origin { era: previous.origin.era, is_borrowed } }
  if @is_showing_link {
    @set_aside = version
  } else {
    @gesture = none
    put_in_tank(version)
  }
}

pub fn show_link(linked: Snapshot) {
  @set_aside = own()
  put_in_tank(Version {
    snapshot: linked,
    origin: Origin { era: @origin.era + 1, is_borrowed: true },
  })
}

// Brings back the visitor's own drawing. Returns false if it wasn't set aside.
pub fn close_link() -> Bool {
  version = @set_aside.take() else return false
  put_in_tank(version)
  true
}

// Call this before each piece of a gesture.
pub fn begin_gesture(kind: GestureKind) {
  if @gesture is none { @gesture = Gesture { kind, before: in_tank() } }
}

// Returns the version from before the gesture, or none if there isn't one of this kind to end.
pub fn end_gesture(kind: GestureKind) -> Version? {
  if @gesture?.kind != kind { return none }
  @gesture.take()?.before
}

// The first change to a link's drawing makes it the visitor's, and theirs is then one Undo further.
pub fn add_undo_step(before: Version) {
  if @set_aside.take() is some(version) { @history.record(version) }
  @history.record(before)
}

// Returns false if there's nothing to undo.
pub fn step_back() -> Bool {
  var version = in_tank()
  if not @history.undo(edit version) { return false }
  restore(version)
  true
}

// Returns false if there's nothing to redo.
pub fn step_forward() -> Bool {
  var version = in_tank()
  if not @can_redo or not @history.redo(edit version) { return false }
  restore(version)
  true
}

fn restore(take version: Version) {
  if version.origin.era == @origin.era { version.snapshot.rest = show.tank.rest }
  put_in_tank(version)
}

// Makes a change to the drawing last. Each one becomes a step for Undo and is saved, and a drawing
// of the visitor's own that it displaces is kept as an earlier drawing.
import ./drawing { Drawing }
import ./earlier
import ./keepsake
import ./scenes { Scene }
import ./show
import ./snapshot { Snapshot }
import ./versions { Origin, Version }

live scene_drawings = Scene.all.map(scene => scene.drawing(show.tank.mesh.value))

// Call this once part of the drawing has been edited in the tank. If it's just as it was before,
// that's no change.
pub fn finish_edit(before: Version) {
  if before.snapshot.drawing == show.tank.drawing() { return }
  if versions.is_showing_link { keep_own_as_earlier() }
  versions.mark_as_own()
  record_and_save(before)
}

// Replaces the whole drawing, and leaves the count of rest. If it's the one that's in the tank,
// that's no change.
pub fn replace_at_same_rest(drawing: Drawing) {
  if drawing == show.tank.drawing() { return }
  keep_own_as_earlier()
  swap_into_tank(Snapshot { rest: show.tank.rest, drawing }, versions.origin.era)
}

// An earlier drawing brings its own count of rest, so it begins a new era.
pub fn replace_with_earlier(chosen: Snapshot) {
  keep_own_as_earlier(chosen: copy chosen.drawing)
  swap_into_tank(chosen, versions.origin.era + 1)
}

fn swap_into_tank(snapshot: Snapshot, era: Int) {
  before = versions.in_tank()
  versions.put_in_tank(Version { snapshot, origin: Origin { era } })
  record_and_save(before)
}

fn record_and_save(before: Version) {
  versions.add_undo_step(before)
  keepsake.save()
}

// Call this before another drawing is saved over the visitor's own.
fn keep_own_as_earlier(chosen: Drawing? = none) {
  keepsake.catch_up()
  own = versions.own()
  if is_worth_keeping(own) { earlier.keep(own.snapshot, chosen) }
}

fn is_worth_keeping(version: Version) -> Bool {
  drawing = version.snapshot.drawing
  not version.origin.is_borrowed
    and drawing.microbes.any(cell => cell is not none)
    and not @scene_drawings.has(drawing)
}

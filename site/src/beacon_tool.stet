// Places and picks beacons, and sets or removes those that are picked.
import ./beacon { Beacons, Timing }
import ./changes
import ./narrator
import ./point { Point }
import ./remarks
import ./show
import ./versions

// The cells of the beacons that were tapped last, with the one under the hand first.
var tapped: List<Int> = []

// Those that the panel sets. Undo or another tab may have taken some away.
pub live picked = @tapped.filter(cell => show.tank.beacons.has(cell))

// Each copy of a tap goes by the beacons that were there before it, so a symmetry stays whole.
pub fn tap(copies: [Point], reach: F64) {
  cells = copies.filter_map(place => show.beacon_place_near(place, reach))
  if beacon.placed(show.tank.beacons, cells) is some(beacons) {
    change_beacons(beacons)
    narrator.say(if cells.is_empty() { remarks.beacon_missed } else { remarks.beacon_tapped })
  } else {
    narrator.say(remarks.too_many_beacons)
  }

  @tapped = Set.of(cells).into_list().filter(cell => show.tank.beacons.has(cell))
}

// Leaves none picked, which closes the panel.
pub fn put_down() {
  finish_retiming()
  @tapped = []
}

// Call `finish_retiming` when the slider is let go.
pub fn retime_picked(timing: Timing) {
  versions.begin_gesture(:retiming)
  var beacons = copy show.tank.beacons
  for cell in @picked { beacons[cell] = timing }
  show.set_beacons(beacons)
}

pub fn finish_retiming() {
  if versions.end_gesture(:retiming) is some(before) { changes.finish_edit(before) }
}

pub fn remove_picked() {
  var beacons = copy show.tank.beacons
  for cell in @picked { _ = beacons.swap_remove(cell) }
  put_down()
  change_beacons(beacons)
  narrator.say(remarks.beacon_removed)
}

fn change_beacons(beacons: Beacons) {
  if beacons == show.tank.beacons { return }
  before = versions.in_tank()
  show.set_beacons(beacons)
  show.survey()
  changes.finish_edit(before)
}

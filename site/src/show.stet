// The living tank, and the clock that drives it.
import ./beacon { Beacons }
import ./drawing { Drawing }
import ./keeper { Keeper }
import ./lead_in
import ./mesh { Mesh }
import ./music
import ./point { Point }
import ./snapshot { Snapshot }
import ./speaker
import ./species { Species }
import ./tank { Rest, Tank }

pub type Speed = Int where 2 <= it <= 60

// The rules are proved of one tank, so this one has to last as long as the page. Change it only by
// its methods, and never assign to it.
pub var tank = first_tank()
pub var keeper = Keeper()

// No proof can follow a var. So the steps are also counted here, and a tank that had been swapped
// for a new one, or for an earlier copy, would have fallen behind.
var steps_taken = 0

tested claim @tank.now == @steps_taken

// This goes up whenever a cell is painted or erased.
pub var drawing_edition = 0
var surveyed_edition = 0

// How far the clock has gone toward the next step, from 0 to 1.
pub var moment = 0.0

// The show flashes, so it waits for Play on a device that asks for less motion.
pub var is_playing = not Window.matches_media("(prefers-reduced-motion: reduce)")
pub var steps_a_second: Speed = 24
pub var is_seeding = true
pub var shows_lengths = false

// This goes up at each tap and each start from the top, which change the light even while the clock
// is stopped.
pub var light_edition = 0

fn first_tank() -> Tank { Tank(Frozen.of(Mesh.full_size()), 8) }

pub fn snapshot() -> Snapshot { Snapshot { rest: @tank.rest, drawing: @tank.drawing() } }

pub fn toggle_playing() { @is_playing = not @is_playing }

pub fn set_speed(speed: Speed) { @steps_a_second = speed }

pub fn set_seeding(is_on: Bool) { @is_seeding = is_on }

pub fn show_lengths(is_on: Bool) { @shows_lengths = is_on }

pub fn set_rest(rest: Rest) {
  @tank.set_rest(rest)
  survey()
}

pub fn step_once() {
  @is_playing = false
  @moment = 0.0
  step()
}

pub fn advance(seconds: F64) {
  if not @is_playing { return }
  @moment += seconds * F64(@steps_a_second)
  while @moment >= 1.0 {
    @moment -= 1.0
    step()
  }
}

fn step() {
  @tank.step()
  @steps_taken += 1
  flash_beacons()

  // The keeper stands back while a stroke is being drawn.
  if @is_seeding and @surveyed_edition == @drawing_edition { @keeper.tend(edit @tank) }
  if speaker.is_on {
    for note in music.notes_now(@keeper.survey, @tank) { speaker.play(note) }
  }
}

fn flash_beacons() {
  flashed = @tank.flash_beacons()
  if speaker.is_on {
    for note in music.beacon_notes(flashed, @tank) { speaker.play(note) }
  }
}

// Puts out the light, and starts the show again as soon as the microbes' rests allow.
pub fn start_from_top() {
  // It changes neither the drawing nor what's saved.
  claim never uses Tank.paint
  claim never uses Tank.set_beacons
  claim never uses Tank.set_rest
  claim never uses Storage

  seeded = if @is_seeding { @keeper.survey.seed_cells() } else { [] }
  @tank.start_from_top(lead_in.first_needs(@tank, seeded))
  @keeper.start_from_top()
  @moment = 0.0
  @light_edition += 1
  flash_beacons()
}

// Call `survey` when the whole stroke has been painted.
pub fn paint(cells: Set<Int>, species: Species?) {
  for cell in cells { @tank.paint(cell, species) }
  @drawing_edition += 1
}

pub fn survey() {
  @keeper.look_again(@tank)
  @surveyed_edition = @drawing_edition
}

// Changes the whole drawing. The light goes on wherever its microbes are still there.
pub fn repaint(drawing: Drawing) {
  for cell, species in drawing.microbes { @tank.paint(cell, species) }
  set_beacons(drawing.beacons)
  @drawing_edition += 1
  survey()
}

// A new beacon hushes its colony. Call `survey` if any has come or gone.
pub fn set_beacons(beacons: Beacons) {
  newcomers = beacons.keys().filter(cell => not @tank.beacons.has(cell))
  @tank.set_beacons(beacons)
  @tank.hush_colonies(newcomers)
}

// Puts out all the light.
pub fn hush() { @tank.hush(List.filled_by(@tank.cells.size, cell => cell)) }

// Sparks the nearest microbe, and returns false if there's none within reach.
pub fn spark_near(point: Point, reach: F64) -> Bool {
  cell = @tank.mesh.nearest(microbes_within(point, reach), point) else return false
  @tank.spark(cell)
  @light_edition += 1
  true
}

// The nearest beacon within reach, or else the nearest microbe.
pub fn beacon_place_near(point: Point, reach: F64) -> Int? {
  microbes = microbes_within(point, reach)
  beacons = microbes.filter(cell => @tank.beacons.has(cell))
  @tank.mesh.nearest(if beacons.is_empty() { microbes } else { beacons }, point)
}

fn microbes_within(point: Point, reach: F64) -> List<Int> {
  @tank.mesh.within(point, reach).filter(cell => @tank.is_painted(cell))
}

import ./beacon { Beat, Timing }
import ./sketch { at, circle, empty_tank, line }
import ./stage { Stage }

test "each loop rings once a lap, and the longer one rings lower" {
  var tank = empty_tank(), left = List<Note>(), right = List<Note>()
  circle(edit tank, :thread, at(18.0, 20.0), 15.0)
  circle(edit tank, :thread, at(48.0, 20.0), 5.0)
  survey = Survey.of(tank)
  for site in survey.loops { expect tank.plant(site.seed) }
  (long, short) = (survey.loops[0].steps(), survey.loops[1].steps())
  for _ in 0..long * short {
    for note in notes_now(survey, tank) {
      if note.pan < 0.0 { left.push(note) } else { right.push(note) }
    }

    tank.step()
  }

  expect left.size == short and right.size == long
  expect left[0].hertz < right[0].hertz
}

// The notes of each step that has any, from beacons that stand alone and have these Beats.
fn beacon_tune(beats: [Beat], steps: Int) -> Map<Int, List<Note>> {
  var tank = empty_tank(rest: 4), tune = Map<Int, List<Note>>()
  cells = List.filled_by(
    beats.size,
    i => tank.mesh.cell_at(at(5.0 + 6.0 * F64(i), 20.0)) else panic("it's in the tank"),
  )
  for cell in cells { tank.paint(cell, :lagoon) }
  tank.set_beacons(
    Map.of_pairs(List.filled_by(beats.size, i => (cells[i], Timing { beat: beats[i] })))
  )
  var stage = Stage.of(tank)
  for _ in 0..steps {
    flashed = stage.step()
    if not flashed.is_empty() { tune[stage.tank.now] = beacon_notes(flashed, stage.tank) }
  }

  tune
}

test "beacons that flash together all ring, each lower than one with a shorter Beat" {
  notes = beacon_tune([6, 8, 12, 24, 48, 48, 120, 240], 240)[240]
  expect notes.size == 7
  for i in 1..notes.size { expect notes[i].hertz < notes[i - 1].hertz }
}

test "a beacon is silent when it skips a beat, or only passes on another's light" {
  var tank = empty_tank(), rung_at = List<Int>()
  line(edit tank, :thread, at(10.0, 20.0), at(30.0, 20.0))
  [some(leader), some(follower)] =
    [10.0, 30.0].map(x => tank.mesh.cell_at(at(x, 20.0))) else panic("they're in the tank")
  tank.set_beacons(Map.of_pairs([(leader, Timing { beat: 9 }), (follower, Timing { beat: 240 })]))
  var stage = Stage.of(tank)
  for _ in 0..50 {
    flashed = stage.step()
    for _ in beacon_notes(flashed, stage.tank) { rung_at.push(stage.tank.now) }
  }

  expect rung_at == [9, 27, 45] and stage.tank.cells[follower].has_flashed
}

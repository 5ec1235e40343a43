import ./beacon { Beacons, Timing }
import ./sketch {
  Bubble, at, bubble_bath, cell_at, cells_where, circle, empty_tank, line, tight_mesh,
}
import ./stage { Stage }
import ./tank { Rest }
import ./species { Species }

// A line with a beacon at its left end, some steps after that has flashed.
fn line_after(steps: Int, timing: Timing) -> Stage {
  var tank = empty_tank()
  line(edit tank, :thread, at(10.0, 20.0), at(50.0, 20.0))
  cell = cell_at(tank, 10.0, 20.0)
  tank.spark(cell)
  sketch.run(edit tank, steps)
  tank.set_beacons(Map.of_pairs([(cell, timing)]))
  Stage.of(tank)
}

fn wait_after(steps: Int, delay: Int) -> Int {
  var stage = line_after(steps, Timing { delay })
  stage.start_from_top()
}

// A beacon recovers in nine steps, and its neighbor flashes one step after it. The rest of the line
// is clear by the time that the new light comes to it.
expect [0, 1, 2, 9, 10, 20].map(steps => wait_after(steps, 0)) == [9, 9, 8, 1, 0, 0]
expect [3, 8, 9, 16].map(delay => wait_after(1, delay)) == [6, 1, 0, 0]

test "a hush's rest is dropped, and a flash's is served at the longer count" {
  var stage = line_after(0, Timing {})
  (rest, wait) = each((4, 9), (40, 41))
  stage.tank.set_rest(rest)
  expect stage.start_from_top() == wait
  stage = line_after(100, Timing {})
  stage.tank.hush(cells_where(stage.tank, _ => true))
  expect stage.start_from_top() == 0 and stage.tank.is_lit(stage.tank.beacons.keys()[0])
}

test "a show waits for a microbe along its line, only if the light would get there too soon" {
  var stage = line_after(100, Timing {})
  (distance, wait) = each((5, 5), (9, 1), (10, 0), (30, 0))

  // The first flash, in step 0, took this many steps to get there.
  cell = cells_where(stage.tank, it => stage.tank.cells[it].flashed_at == distance)[0]
  stage.tank.spark(cell)
  expect stage.start_from_top() == wait
}

test "a loop is seeded in the first step after it has rested, and a lit line isn't waited for" {
  var tank = empty_tank()
  circle(edit tank, :thread, at(30.0, 20.0), 10.0)
  line(edit tank, :thread, at(5.0, 3.0), at(55.0, 3.0))
  tank.spark(cell_at(tank, 5.0, 3.0))
  var stage = Stage.of(tank)
  expect stage.start_from_top() == 0
  first = stage.record(30)
  expect first[0].is_empty() and not first[1].is_empty()
  expect stage.start_from_top() == 8
  expect stage.record(38) == List.filled(8, List<Int>()) + first
}

test "a tight mesh is hushed at the same count in every show" {
  var stage = Stage.of(tight_mesh())
  first = stage.record(150)
  expect first[91].is_empty() and not first[90].is_empty()
  wait = stage.start_from_top()
  expect stage.record(wait + 150)[wait..] == first
}

type Past = steps(u8) | tap(u16) | hush | set_rest(Rest) | repaint(u16) | start_from_top

// The model is a tank in which nothing has ever happened, as when the page has just loaded.
test "whatever came before, a show from the top is a rested tank's, after a wait in the dark" (
  bubbles: [Bubble; 3],
  rest: Rest,
  choices: [(u16, u8, u8)?; 3],
  past: [Past; 5],
) {
  set_time_limit(2m)
  var rested = bubble_bath(bubbles, rest), beacons = Beacons()
  microbes = cells_where(rested, cell => rested.is_painted(cell))
  for (place, length, offset) in choices.filter_map(it => it) {
    beat = 6 + Int(length) % 60
    beacons[microbes[Int(place) % microbes.size]] = Timing { beat, delay: Int(offset) % beat }
  }

  rested.set_beacons(beacons)
  var stage = Stage.of(rested)
  for event in past {
    match event {
      :steps(steps) => stage.play(Int(steps) % 100)
      :tap(place) => stage.tank.spark(microbes[Int(place) % microbes.size])
      :hush => stage.tank.hush(microbes)
      :set_rest(other) => stage.tank.set_rest(other)
      :repaint(place) => {
        for species in [none, some(Species.lagoon)] {
          stage.tank.paint(microbes[Int(place) % microbes.size], species)
        }

        stage.tank.set_beacons(beacons)
      }
      :start_from_top => _ = stage.start_from_top()
    }

    stage.play(1)
  }

  stage.tank.set_rest(rest)
  stage.survey()
  _ = rested.flash_beacons()
  var model = Stage.of(rested)
  expected = model.record(130)
  wait = stage.start_from_top()
  expect stage.record(wait + 130) == List.filled(wait, List<Int>()) + expected
}

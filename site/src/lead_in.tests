import ./beacon { Beacons, Timing }
import ./keeper { Keeper }
import ./sketch { Bubble, at, bubble_bath, circle, empty_tank, line }
import ./tank { Rest }
import ./species { Species }

fn cells_where(tank: Tank, is_wanted: fn(Int) -> Bool) -> List<Int> {
  List.filled_by(tank.cells.size, cell => cell).filter(cell => is_wanted(cell))
}

// Starts as the page does, and returns how many steps the show has to wait.
fn start_over(edit tank: Tank, edit keeper: Keeper) -> Int {
  keeper.start_over()
  tank.start_over(first_needs(tank, keeper.survey.seed_cells()))
  _ = tank.flash_beacons()
  -tank.count()
}

// Runs as the page does, and returns the cells that are lit at first and after each step.
fn play(edit tank: Tank, edit keeper: Keeper, steps: Int) -> List<List<Int>> {
  var show: List<List<Int>> = [cells_where(tank, cell => tank.is_lit(cell))]
  for _ in 0..steps {
    tank.step()
    _ = tank.flash_beacons()
    keeper.tend(edit tank)
    show.push(cells_where(tank, cell => tank.is_lit(cell)))
  }

  show
}

// A line with a beacon at its left end, some steps after that has flashed.
fn line_after(steps: Int, timing: Timing) -> Tank {
  var tank = empty_tank()
  line(edit tank, :thread, at(10.0, 20.0), at(50.0, 20.0))
  cell = tank.mesh.cell_at(at(10.0, 20.0)) else panic("it's in the tank")
  tank.spark(cell)
  sketch.run(edit tank, steps)
  tank.set_beacons(Map.of_pairs([(cell, timing)]))
  tank
}

fn wait_after(steps: Int, delay: Int) -> Int {
  var tank = line_after(steps, Timing { delay }), keeper = Keeper()
  start_over(edit tank, edit keeper)
}

// A beacon recovers in nine steps, and its neighbor flashes one step after it. The rest of the line
// is clear by the time that the new light comes to it.
expect [0, 1, 2, 9, 10, 20].map(steps => wait_after(steps, 0)) == [9, 9, 8, 1, 0, 0]
expect [3, 8, 9, 16].map(delay => wait_after(1, delay)) == [6, 1, 0, 0]

test "a hush's rest is dropped, and a flash's is served at the longer count" {
  var tank = line_after(0, Timing {}), keeper = Keeper()
  (rest, wait) = each((4, 9), (40, 41))
  tank.set_rest(rest)
  expect start_over(edit tank, edit keeper) == wait
  tank = line_after(100, Timing {})
  tank.hush(cells_where(tank, _ => true))
  expect start_over(edit tank, edit keeper) == 0 and tank.is_lit(tank.beacons.keys()[0])
}

test "a show waits for a microbe along its line, only if the light would get there too soon" {
  var tank = line_after(100, Timing {}), keeper = Keeper()
  (distance, wait) = each((5, 5), (9, 1), (10, 0), (30, 0))

  // The first flash, in step 0, took this many steps to get there.
  tank.spark(cells_where(tank, cell => tank.cells[cell].flashed_at == distance)[0])
  expect start_over(edit tank, edit keeper) == wait
}

test "a loop is seeded in the first step after it has rested, and a lit line isn't waited for" {
  var tank = empty_tank(), keeper = Keeper()
  circle(edit tank, :thread, at(30.0, 20.0), 10.0)
  line(edit tank, :thread, at(5.0, 3.0), at(55.0, 3.0))
  keeper.look_again(tank)
  tank.spark(tank.mesh.cell_at(at(5.0, 3.0)) else panic("it's in the tank"))
  expect start_over(edit tank, edit keeper) == 0
  first = play(edit tank, edit keeper, 30)
  expect first[0].is_empty() and not first[1].is_empty()
  expect start_over(edit tank, edit keeper) == 8
  expect play(edit tank, edit keeper, 38) == List.filled(8, List<Int>()) + first
}

// Some of its loops have no room for a pulse, so the keeper hushes it once in each show.
test "a tight mesh is hushed at the same count in every show" {
  var tank = empty_tank(), keeper = Keeper()
  for i in 0..7 {
    place = 3.0 + F64(i) * 5.5
    line(edit tank, :thread, at(place, 3.0), at(place, 36.0))
    line(edit tank, :thread, at(3.0, place), at(36.0, place))
  }

  keeper.look_again(tank)
  first = play(edit tank, edit keeper, 150)
  expect first[91].is_empty() and not first[90].is_empty()
  wait = start_over(edit tank, edit keeper)
  expect play(edit tank, edit keeper, wait + 150)[wait..] == first
}

type Past = steps(u8) | tap(u16) | hush | set_rest(Rest) | repaint(u16) | start_over

// The model is a tank in which nothing has ever happened, as when the page has just loaded.
test "whatever came before, a show from the top is a rested tank's, after a wait in the dark" (
  bubbles: [Bubble; 3],
  rest: Rest,
  choices: [(u16, u8, u8)?; 3],
  past: [Past; 5],
) {
  set_time_limit(2m)
  var rested = bubble_bath(bubbles, rest), beacons = Beacons()
  microbes = cells_where(rested, cell => rested.is_painted(cell))
  for (place, length, offset) in choices.filter_map(it => it) {
    beat = 6 + Int(length) % 60
    beacons[microbes[Int(place) % microbes.size]] = Timing { beat, delay: Int(offset) % beat }
  }

  rested.set_beacons(beacons)
  var tank = copy rested, keeper = Keeper(), new_keeper = Keeper()
  keeper.look_again(tank)
  for event in past {
    match event {
      :steps(steps) => _ = play(edit tank, edit keeper, Int(steps) % 100)
      :tap(place) => tank.spark(microbes[Int(place) % microbes.size])
      :hush => tank.hush(microbes)
      :set_rest(other) => tank.set_rest(other)
      :repaint(place) => {
        for species in [none, some(Species.lagoon)] {
          tank.paint(microbes[Int(place) % microbes.size], species)
        }

        tank.set_beacons(beacons)
      }
      :start_over => _ = start_over(edit tank, edit keeper)
    }

    _ = play(edit tank, edit keeper, 1)
  }

  tank.set_rest(rest)
  keeper.look_again(tank)
  new_keeper.look_again(rested)
  _ = rested.flash_beacons()
  expected = play(edit rested, edit new_keeper, 130)
  wait = start_over(edit tank, edit keeper)
  expect play(edit tank, edit keeper, wait + 130) == List.filled(wait, List<Int>()) + expected
}

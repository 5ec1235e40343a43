import ./brush { Brush }
import ./medium { Medium }
import ./mesh { longest_link }
import ./point { Point }
import ./ring
import ./sketch { Bubble, at, bubble_bath, cells_where, circle, empty_tank, line }
import ./stage { Stage }
import ./tank { Rest }

// Two loops that are only just long enough, joined by a short line.
fn tight_pair(brush: Brush, rest: Rest) -> Tank {
  var tank = empty_tank(rest: rest)
  radius = F64(rest + 2) / 5.6 + brush.radius + 1.0
  for side in [-1.0, 1.0] {
    circle(edit tank, brush, at(30.0 + side * (radius + 3.0), 20.0), radius)
  }

  line(edit tank, brush, at(27.0, 20.0), at(33.0, 20.0))
  tank
}

fn dabbed_loop(angle: F64, rest: Rest) -> Tank {
  var tank = empty_tank(rest: rest)
  circle(edit tank, :thread, at(30.0, 20.0), 14.0)
  dab = at(30.0, 20.0) + Point.polar(14.0, angle)
  line(edit tank, :patch, dab, dab)
  tank
}

test "only a colony whose seeds don't fit has an opening" {
  expect Survey.of(tight_pair(:thread, 8)).opening.is_empty()
  expect Survey.of(tight_pair(:thread, 40)).opening.size == 2
}

// A trimmed wake that tore a wave would leave a spiral in the ribbon, which turns faster.
test "an opening gives each loop one pulse in the first step, and starts nothing else" {
  var stage = Stage.of(tight_pair(each(Brush.thread, Brush.ribbon), each(24, 32, 40)))
  seeds = copy stage.keeper.survey.opening
  stage.play(1)
  expect seeds.map(seed => ring.pulses_on(stage.tank, seed.ring)) == [1, 1]
  quickest = min(seeds[0].ring.size, seeds[1].ring.size)
  show = stage.record(10 * quickest)
  expect seeds.map(seed => ring.pulses_on(stage.tank, seed.ring)) == [1, 1]
  for seed in seeds { expect show[1..].count(lit => lit.has(seed.ring[0])) <= 11 }
}

// Whether they're all within a link of the straight line between the two that are farthest apart.
fn are_in_line(points: [Point]) -> Bool {
  first = points.max_by(it => it.distance(points[0])) else return true
  last = points.max_by(it => it.distance(first)) else return true
  across = Point { x: first.y - last.y, y: last.x - first.x }
  points.all(it => (it - first).dot(across).abs() <= longest_link * first.distance(last))
}

// If the forecast were wrong, a loop could be left without a pulse and nothing would say so.
test "a rested tank does just what's forecast, and each seed of an opening lights only a line" (
  bubbles: [Bubble; 3],
  dab: (u8, u8),
  rest: Rest,
) {
  set_time_limit(2m)
  var tank = bubble_bath(bubbles, rest)
  place = at(15.0 + F64(dab.0 % 30), 10.0 + F64(dab.1 % 20))
  line(edit tank, :patch, place, place)
  survey = Survey.of(tank)
  sites = survey.patches + survey.loops
  var forecast = Forecast(tank, [])
  for seed in survey.opening {
    expect are_in_line(seed.front.map(cell => tank.mesh.point(cell)))
    expect forecast.plant(seed) and tank.plant(seed)
  }

  for site in sites {
    expect site.seed.has_room_in(forecast) == site.seed.has_room_in(tank)
    expect forecast.plant(site.seed) == tank.plant(site.seed)
    expect sites.all(it => forecast.has_pulse(it.seed.ring) == it.has_pulse(tank))
  }

  expect cells_where(tank, cell => Medium.steps_left(forecast, cell) != tank.steps_left(cell)) == []
}

test "a drawing that has an opening plays the same show from the top" {
  set_time_limit(2m)
  tank = match each(0..3) {
    0 => tight_pair(:ribbon, 30)
    1 => dabbed_loop(0.0, 16)
    else => dabbed_loop(3.0, 30)
  }

  var stage = Stage.of(tank)
  expect not stage.keeper.survey.opening.is_empty()
  first = stage.record(110)
  wait = stage.start_from_top()
  expect stage.record(wait + 110) == List.filled(wait, List<Int>()) + first
}

// A loop that's long enough and shares no side gets a pulse of its own, whatever it's joined to.
import test_tabs { BrowserTab, wait }
import ./brush { Brush }
import ./mesh { Mesh }
import ./point { Point }
import ./sketch { at, cells_where, circle, full_size_tank, line, square, stock }
import ./stage { Stage }
import ./tank { Rest, Tank }
import ./visitor { draw_square, figures, open_still_page, stroke, take_steps }

fn paint_line(edit stage: Stage, brush: Brush, from: Point, to: Point) {
  line(edit stage.tank, brush, from, to)
  stage.survey()
}

fn paint_square(edit stage: Stage, corner: Point, side: F64) {
  square(edit stage.tank, corner, side)
  stage.survey()
}

fn paint_circle(edit stage: Stage, brush: Brush, center: Point, radius: F64) {
  circle(edit stage.tank, brush, center, radius)
  stage.survey()
}

type Restart = hush | from_top | reload

fn restart_by(edit stage: Stage, restart: Restart) {
  match restart {
    :hush => stage.tank.hush(cells_where(stage.tank, _ => true))
    :from_top => _ = stage.start_from_top()
    :reload => {
      var fresh = Tank(stage.tank.mesh, stage.tank.rest)
      stock(edit fresh, stage.tank.drawing())
      stage = Stage.of(fresh)
    }
  }
}

fn has_spirals(stage: Stage) -> Bool {
  stage.keeper.survey.patches.all(site => site.has_pulse(stage.tank))
}

test "a square that's dabbed with Patch keeps its pulse, and the dab has its spiral" {
  set_time_limit(4m)
  var stage = Stage { tank: full_size_tank(rest: 8) }
  paint_square(edit stage, at(60.0, 30.0), 50.0)
  stage.play(20)
  dab = each(at(60.0, 55.0), at(110.0, 55.0), at(85.0, 30.0), at(85.0, 80.0))
  paint_line(edit stage, :patch, dab - at(2.0, 0.0), dab + at(2.0, 0.0))
  watched = stage.tank.mesh.cell_at(dab + at(4.0, 4.0)) else panic("it's in the tank")
  for restart in [none, some(Restart.hush), some(:from_top), some(:reload)] {
    if restart is some(it) { restart_by(edit stage, it) }
    stage.play(200)
    expect stage.figures() == ["1 loop circling", "1 broad patch"] and has_spirals(stage)
    for _ in 0..60 {
      stage.play(1)
      expect stage.tank.now - stage.tank.cells[watched].flashed_at < 20
    }
  }
}

test "a circle that's drawn with Patch has a pulse and a spiral" {
  set_time_limit(2m)
  var stage = Stage { tank: full_size_tank(rest: each(4, 8, 16, 40)) }
  paint_circle(edit stage, :patch, at(98.0, 56.0), 20.0)
  restart_by(edit stage, :from_top)
  stage.play(200)
  expect stage.figures() == ["1 loop circling", "1 broad patch"] and has_spirals(stage)
}

// That's a little under 200 steps.
fn play_a_while(tab: BrowserTab) {
  tab.click("Play")
  wait(8s)
  tab.click("Pause")
}

test "the page has a dabbed square circling, as drawn and from the top" with test_tabs {
  set_time_limit(4m)
  tab = open_still_page()
  draw_square(tab, 60.0, 30.0, 50.0)
  take_steps(tab, 20)
  tab.click("Patch")
  stroke(tab, [(58.0, 55.0), (62.0, 55.0)])
  for _ in 0..2 {
    play_a_while(tab)
    expect figures(tab) == ["1 loop circling", "1 broad patch"]
    tab.click("From the top")
  }
}

test "two squares that a short line joins both circle again after any restart" {
  set_time_limit(4m)
  (rest, small, large, join) = each(
    (Rest(8), (at(45.0, 40.0), 6.0), (at(57.0, 40.0), 24.0), (at(51.0, 40.0), at(57.0, 40.0))),
    (Rest(20), (at(50.0, 30.0), 12.0), (at(71.0, 30.0), 22.0), (at(62.0, 36.0), at(71.0, 36.0))),
  )
  var stage = Stage { tank: full_size_tank(rest: rest) }
  for (corner, side) in [small, large] { paint_square(edit stage, corner, side) }
  stage.play(1)
  paint_line(edit stage, :thread, join.0, join.1)
  for restart in [Restart.from_top, :hush, :reload] {
    restart_by(edit stage, restart)
    for steps in [200, 400] {
      stage.play(steps)
      expect stage.figures() == ["2 loops circling"]
    }
  }
}

test "the page has two joined squares circling, from the top and after a reload" with test_tabs {
  set_time_limit(4m)
  tab = open_still_page()
  draw_square(tab, 45.0, 40.0, 6.0)
  draw_square(tab, 57.0, 40.0, 24.0)
  take_steps(tab, 1)
  stroke(tab, [(51.0, 40.0), (57.0, 40.0)])
  for is_reloaded in [false, true] {
    if is_reloaded { tab.reload() } else { tab.click("From the top") }
    play_a_while(tab)
    expect figures(tab) == ["2 loops circling"]
  }
}

type Upset = play(u8) | restart(Restart) | set_rest(Rest) | tap(u16)

// Whatever has happened, each loop has its pulse within 200 steps, and is then left alone.
fn expect_pulses(edit stage: Stage, upsets: [Upset]) {
  microbes = cells_where(stage.tank, cell => stage.tank.is_painted(cell))
  for upset in upsets {
    match upset {
      :play(steps) => stage.play(steps)
      :restart(restart) => restart_by(edit stage, restart)
      :set_rest(rest) => {
        stage.tank.set_rest(rest)
        stage.survey()
      }
      :tap(place) => stage.tank.spark(microbes[Int(place) % microbes.size])
    }
  }

  stage.play(200)
  for _ in 0..10 {
    expect stage.keeper.survey.loops.all(site => site.has_pulse(stage.tank))
    stage.play(10)
  }
}

fn small_stage(rest: Rest) -> Stage { Stage { tank: Tank(Frozen.of(Mesh(84.0, 48.0)), rest) } }

fn share_of(number: u8) -> F64 { F64(Int(number) * 37 % 256) / 256.0 }

// The loops that crowd each other most are those that are only just long enough.
fn tight_radius(rest: Rest) -> F64 { F64(rest + 2) / 5.6 + 0.5 }

type Bead { size: u8, gap: u8, turn: u8, is_thick: Bool, wait: u8 }

test "each loop in a row that short lines join has a pulse" (
  rest: Rest,
  beads: [Bead; 3],
  upsets: [Upset; 2],
) {
  set_time_limit(4m)
  var stage = small_stage(rest), end = at(2.0, 24.0), heading = at(1.0, 0.0)
  for bead in beads {
    (brush, margin) = if bead.is_thick { (Brush.ribbon, 1.7) } else { (Brush.thread, 0.0) }
    radius = tight_radius(rest) + margin + 2.0 * share_of(bead.size)
    start = end + heading * (5.0 + 3.0 * share_of(bead.gap))
    paint_circle(edit stage, brush, start + heading * radius, radius)
    stage.play(bead.wait % 8)
    paint_line(edit stage, brush, end, start)
    center = start + heading * radius
    heading = Point.polar(1.0, share_of(bead.turn) - 0.5)
    end = center + heading * radius
  }

  expect_pulses(edit stage, upsets)
}

test "each of three squares that touch at their corners has a pulse" (
  rest: Rest,
  sizes: [u8; 3],
  upsets: [Upset; 2],
) {
  set_time_limit(4m)
  var stage = small_stage(rest), corner = at(2.0, 2.0)
  for size in sizes {
    side = 1.5 * tight_radius(rest) + 2.5 * share_of(size)
    paint_square(edit stage, corner, side)
    corner += at(side, side)
  }

  expect_pulses(edit stage, upsets)
}

test "a loop has a pulse wherever it's dabbed, and at a short Rest the dab has a spiral" (
  rest: Rest,
  brush: u8,
  size: u8,
  dab: (u8, u8),
  wait: u8,
  upsets: [Upset; 2],
) {
  set_time_limit(4m)
  var stage = small_stage(rest)
  (center, radius) = (at(42.0, 24.0), 14.0 + 6.0 * share_of(size))
  paint_circle(edit stage, [Brush.thread, :ribbon, :patch][brush % 3], center, radius)
  stage.play(wait)
  place = center + Point.polar(radius + 6.0 * share_of(dab.0) - 2.0, 6.3 * share_of(dab.1))
  paint_line(edit stage, :patch, place, place)
  expect_pulses(edit stage, upsets)
  if stage.tank.rest <= 12 and brush % 3 < 2 { expect has_spirals(stage) }
}

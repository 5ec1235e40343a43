// A loop that's long enough and shares no side gets a pulse of its own, whatever it's joined to.
import test_tabs { BrowserTab, wait }
import ./brush { Brush }
import ./keeper { Keeper }
import ./lead_in
import ./mesh { Mesh }
import ./point { Point }
import ./remarks
import ./sketch { at, circle, line }
import ./tank { Rest, Tank }
import ./visitor { draw_square, figures, open_still_page, stroke, take_steps }

// A tank and its keeper, which are run as the page runs them.
type Stage { tank: Tank, keeper: Keeper = Keeper() }

fn full_stage(rest: Rest) -> Stage { Stage { tank: Tank(Frozen.of(Mesh.full_size()), rest) } }

fn Stage.draw(edit self, brush: Brush, from: Point, to: Point) {
  line(edit @tank, brush, from, to)
  @keeper.look_again(@tank)
}

fn Stage.draw_square(edit self, corner: Point, side: F64) {
  corners = [at(0.0, 0.0), at(side, 0.0), at(side, side), at(0.0, side)].map(it => corner + it)
  for i in 0..4 { line(edit @tank, :thread, corners[i], corners[(i + 1) % 4]) }
  @keeper.look_again(@tank)
}

fn Stage.draw_circle(edit self, brush: Brush, center: Point, radius: F64) {
  circle(edit @tank, brush, center, radius)
  @keeper.look_again(@tank)
}

fn Stage.play(edit self, steps: Int) {
  for _ in 0..steps {
    @tank.step()
    @keeper.tend(edit @tank)
  }
}

type Restart = hush | from_top | reload

fn Stage.restart(edit self, restart: Restart) {
  match restart {
    :hush => @tank.hush(List.filled_by(@tank.cells.size, cell => cell))
    :from_top => {
      @tank.start_over(lead_in.first_needs(@tank, @keeper.survey.seed_cells()))
      @keeper.start_over()
    }
    :reload => {
      var fresh = Stage { tank: Tank(@tank.mesh, @tank.rest) }
      for cell, species in @tank.microbes() { fresh.tank.paint(cell, species) }
      fresh.keeper.look_again(fresh.tank)
      self = fresh
    }
  }
}

fn Stage.figures(self) -> List<Text> { remarks.census(@keeper.survey, @tank) }

fn Stage.has_spirals(self) -> Bool { @keeper.survey.patches.all(site => site.has_pulse(@tank)) }

test "a square that's dabbed with Patch keeps its pulse, and the dab has its spiral" {
  set_time_limit(4m)
  var stage = full_stage(8)
  stage.draw_square(at(60.0, 30.0), 50.0)
  stage.play(20)
  dab = each(at(60.0, 55.0), at(110.0, 55.0), at(85.0, 30.0), at(85.0, 80.0))
  stage.draw(:patch, dab - at(2.0, 0.0), dab + at(2.0, 0.0))
  watched = stage.tank.mesh.cell_at(dab + at(4.0, 4.0)) else panic("it's in the tank")
  for restart in [none, some(Restart.hush), some(:from_top), some(:reload)] {
    if restart is some(it) { stage.restart(it) }
    stage.play(200)
    expect stage.figures() == ["1 loop circling", "1 broad patch"] and stage.has_spirals()
    for _ in 0..60 {
      stage.play(1)
      expect stage.tank.now - stage.tank.cells[watched].flashed_at < 20
    }
  }
}

test "a circle that's drawn with Patch has a pulse and a spiral" {
  set_time_limit(2m)
  var stage = full_stage(each(4, 8, 16, 40))
  stage.draw_circle(:patch, at(98.0, 56.0), 20.0)
  stage.restart(:from_top)
  stage.play(200)
  expect stage.figures() == ["1 loop circling", "1 broad patch"] and stage.has_spirals()
}

// That's a little under 200 steps.
fn play_a_while(tab: BrowserTab) {
  tab.click("Play")
  wait(8s)
  tab.click("Pause")
}

test "the page has a dabbed square circling, as drawn and from the top" with test_tabs {
  set_time_limit(4m)
  tab = open_still_page()
  draw_square(tab, 60.0, 30.0, 50.0)
  take_steps(tab, 20)
  tab.click("Patch")
  stroke(tab, [(58.0, 55.0), (62.0, 55.0)])
  for _ in 0..2 {
    play_a_while(tab)
    expect figures(tab) == ["1 loop circling", "1 broad patch"]
    tab.click("From the top")
  }
}

test "two squares that a short line joins both circle again after any restart" {
  set_time_limit(4m)
  (rest, small, large, join) = each(
    (Rest(8), (at(45.0, 40.0), 6.0), (at(57.0, 40.0), 24.0), (at(51.0, 40.0), at(57.0, 40.0))),
    (Rest(20), (at(50.0, 30.0), 12.0), (at(71.0, 30.0), 22.0), (at(62.0, 36.0), at(71.0, 36.0))),
  )
  var stage = full_stage(rest)
  for (corner, side) in [small, large] { stage.draw_square(corner, side) }
  stage.play(1)
  stage.draw(:thread, join.0, join.1)
  for restart in [Restart.from_top, :hush, :reload] {
    stage.restart(restart)
    for steps in [200, 400] {
      stage.play(steps)
      expect stage.figures() == ["2 loops circling"]
    }
  }
}

test "the page has two joined squares circling, from the top and after a reload" with test_tabs {
  set_time_limit(4m)
  tab = open_still_page()
  draw_square(tab, 45.0, 40.0, 6.0)
  draw_square(tab, 57.0, 40.0, 24.0)
  take_steps(tab, 1)
  stroke(tab, [(51.0, 40.0), (57.0, 40.0)])
  for is_reloaded in [false, true] {
    if is_reloaded { tab.reload() } else { tab.click("From the top") }
    play_a_while(tab)
    expect figures(tab) == ["2 loops circling"]
  }
}

type Upset = play(u8) | restart(Restart) | set_rest(Rest) | tap(u16)

// Whatever has happened, each loop has its pulse within 200 steps, and is then left alone.
fn Stage.expect_pulses(edit self, upsets: [Upset]) {
  microbes = List.filled_by(@tank.cells.size, cell => cell).filter(cell => @tank.is_painted(cell))
  for upset in upsets {
    match upset {
      :play(steps) => @play(steps)
      :restart(restart) => @restart(restart)
      :set_rest(rest) => {
        @tank.set_rest(rest)
        @keeper.look_again(@tank)
      }
      :tap(place) => @tank.spark(microbes[Int(place) % microbes.size])
    }
  }

  @play(200)
  for _ in 0..10 {
    expect @keeper.survey.loops.all(site => site.has_pulse(@tank))
    @play(10)
  }
}

fn small_stage(rest: Rest) -> Stage { Stage { tank: Tank(Frozen.of(Mesh(84.0, 48.0)), rest) } }

fn share_of(number: u8) -> F64 { F64(Int(number) * 37 % 256) / 256.0 }

// The loops that crowd each other most are those that are only just long enough.
fn tight_radius(rest: Rest) -> F64 { F64(rest + 2) / 5.6 + 0.5 }

type Bead { size: u8, gap: u8, turn: u8, is_thick: Bool, wait: u8 }

test "each loop in a row that short lines join has a pulse" (
  rest: Rest,
  beads: [Bead; 3],
  upsets: [Upset; 2],
) {
  set_time_limit(4m)
  var stage = small_stage(rest), end = at(2.0, 24.0), heading = at(1.0, 0.0)
  for bead in beads {
    (brush, margin) = if bead.is_thick { (Brush.ribbon, 1.7) } else { (Brush.thread, 0.0) }
    radius = tight_radius(rest) + margin + 2.0 * share_of(bead.size)
    start = end + heading * (5.0 + 3.0 * share_of(bead.gap))
    stage.draw_circle(brush, start + heading * radius, radius)
    stage.play(bead.wait % 8)
    stage.draw(brush, end, start)
    center = start + heading * radius
    heading = Point.polar(1.0, share_of(bead.turn) - 0.5)
    end = center + heading * radius
  }

  stage.expect_pulses(upsets)
}

test "each of three squares that touch at their corners has a pulse" (
  rest: Rest,
  sizes: [u8; 3],
  upsets: [Upset; 2],
) {
  set_time_limit(4m)
  var stage = small_stage(rest), corner = at(2.0, 2.0)
  for size in sizes {
    side = 1.5 * tight_radius(rest) + 2.5 * share_of(size)
    stage.draw_square(corner, side)
    corner += at(side, side)
  }

  stage.expect_pulses(upsets)
}

test "a loop has a pulse wherever it's dabbed, and at a short Rest the dab has a spiral" (
  rest: Rest,
  brush: u8,
  size: u8,
  dab: (u8, u8),
  wait: u8,
  upsets: [Upset; 2],
) {
  set_time_limit(4m)
  var stage = small_stage(rest)
  (center, radius) = (at(42.0, 24.0), 14.0 + 6.0 * share_of(size))
  stage.draw_circle([Brush.thread, :ribbon, :patch][brush % 3], center, radius)
  stage.play(wait)
  place = center + Point.polar(radius + 6.0 * share_of(dab.0) - 2.0, 6.3 * share_of(dab.1))
  stage.draw(:patch, place, place)
  stage.expect_pulses(upsets)
  if stage.tank.rest <= 12 and brush % 3 < 2 { expect stage.has_spirals() }
}

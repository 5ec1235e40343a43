import ./keeper { Keeper }
import ./remarks
import ./tank { Tank }

fn stock(edit tank: Tank, scene: Scene) {
  drawing = scene.drawing(tank.mesh.value)
  for cell, species in drawing.microbes { tank.paint(cell, species) }
  tank.set_beacons(drawing.beacons)
}

test "every microbe of a scene is soon part of the show" {
  set_time_limit(2m)
  var tank = Tank(Frozen.of(Mesh.full_size()), 8), keeper = Keeper()
  scene = each(Scene.all)
  stock(edit tank, scene)
  keeper.look_again(tank)
  for _ in 0..400 {
    tank.step()
    _ = tank.flash_beacons()
    keeper.tend(edit tank)
  }

  expect tank.cells.all(cell => cell.species is none or cell.flashed_at > 250)
  expect (keeper.survey.loops + keeper.survey.patches).all(site => site.has_pulse(tank))
}

test "each scene has its figures after 200 steps" {
  set_time_limit(2m)
  (scene, figures) = each(
    (Scene.jellyfish, "7 loops circling, 2 broad patches"),
    (:rose_window, "16 loops circling, 1 broad patch"),
    (:orchard, "5 loops circling, 1 broad patch"),
    (:whirlpools, "4 broad patches"),
    (:lighthouses, "6 beacons"),
  )
  var tank = Tank(Frozen.of(Mesh.full_size()), 8), keeper = Keeper()
  stock(edit tank, scene)
  keeper.look_again(tank)
  for _ in 0..200 {
    tank.step()
    _ = tank.flash_beacons()
    keeper.tend(edit tank)
  }

  expect remarks.census(keeper.survey, tank).join(", ") == figures
}

test "the Lighthouses' letters begin to light one after another, from left to right" {
  var tank = Tank(Frozen.of(Mesh.full_size()), 8)
  stock(edit tank, :lighthouses)
  colonies = tank.mesh.groups(tank.cells.map(cell => cell.species is not none))
    .sorted_by(cells => tank.mesh.point(tank.mesh.middle_of(cells)).x)
  timings = colonies.map(
    cells => cells.filter_map(cell => tank.beacons.get(cell).map(it => (it.beat, it.delay)))
  )
  expect timings == [[(96, 0)], [(96, 16)], [(96, 32)], [(96, 48)], [(96, 64)], [(12, 0)]]
}

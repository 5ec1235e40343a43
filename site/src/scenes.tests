import ./sketch { full_size_tank, stock }
import ./stage { Stage }
import ./tank { Tank }

fn tank_with(scene: Scene) -> Tank {
  var tank = full_size_tank()
  stock(edit tank, scene.drawing(tank.mesh.value))
  tank
}

test "every microbe of a scene is soon part of the show" {
  set_time_limit(2m)
  var stage = Stage.of(tank_with(each(Scene.all)))
  stage.play(400)
  expect stage.tank.cells.all(cell => cell.species is none or cell.flashed_at > 250)
  expect stage.is_all_circling()
}

test "each scene has its figures after 200 steps" {
  set_time_limit(2m)
  (scene, figures) = each(
    (Scene.jellyfish, "7 loops circling, 2 broad patches"),
    (:rose_window, "16 loops circling, 1 broad patch"),
    (:orchard, "5 loops circling, 1 broad patch"),
    (:whirlpools, "4 broad patches"),
    (:lighthouses, "6 beacons"),
  )
  var stage = Stage.of(tank_with(scene))
  stage.play(200)
  expect stage.figures().join(", ") == figures
}

test "the Lighthouses' letters begin to light one after another, from left to right" {
  tank = tank_with(:lighthouses)
  colonies = tank.mesh.groups(tank.cells.map(cell => cell.species is not none))
    .sorted_by(cells => tank.mesh.point(tank.mesh.middle_of(cells)).x)
  timings = colonies.map(
    cells => cells.filter_map(cell => tank.beacons.get(cell).map(it => (it.beat, it.delay)))
  )
  expect timings == [[(96, 0)], [(96, 16)], [(96, 32)], [(96, 48)], [(96, 64)], [(12, 0)]]
}

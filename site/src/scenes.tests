import ./keeper { Keeper }
import ./tank { Tank }

test "every microbe of a scene is soon part of the show" {
  set_time_limit(2m)
  var tank = Tank(Frozen.of(Mesh.full_size()), 8), keeper = Keeper()
  scene = each(Scene.jellyfish, Scene.rose_window, Scene.orchard, Scene.whirlpools)
  for cell, species in scene.drawing(tank.mesh.value).microbes { tank.paint(cell, species) }
  keeper.look_again(tank)
  for _ in 0..400 {
    tank.step()
    keeper.tend(edit tank)
  }

  expect tank.cells.all(cell => cell.species is none or cell.flashed_at > 250)
  expect (keeper.survey.loops + keeper.survey.patches).all(site => site.has_pulse(tank))
}

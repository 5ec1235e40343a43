import ./mesh { Mesh }

test "cells are joined to a microbe if they're all in its colony, and only then" (
  painted: [Bool; 40],
  picks: [u8; 2],
) {
  var tank = Tank(Frozen.of(Mesh(8.0, 5.0)), 4)
  size = tank.cells.size
  for cell in 0..size {
    if painted[cell] { tank.paint(cell, :moss) }
  }

  goals = picks.map(pick => Int(pick) % size)
  for group in tank.mesh.groups(painted[..size]) {
    for start in group {
      expect joins_all(tank, start, goals) == goals.all(goal => group.has(goal))
    }
  }
}

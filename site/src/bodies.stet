// Gives each microbe a place and a pose. This is only for show, and has no say in who touches whom.
import math { pi }
import ./point { Point }
import ./species { Species }
import ./tank { Tank }

// A microbe is drawn as a short rod, from `tail` to `head`. `contacts` are the cells that it
// touches.
pub data Body { cell: Int, center: Point, tail: Point, head: Point, contacts: List<Int> }

// The microbes of one species that are in chains, or those that are in crowds.
pub data Strain { species: Species, is_crowd: Bool, bodies: List<Body> = [] }

// A microbe that touches this many others is in a crowd.
const crowd_size = 5

// `places` has the center of each cell's microbe.
pub data Poses { places: List<Point> = [], strains: List<Strain> = [] }

pub fn Poses.of(tank: Tank) -> Poses {
  painted = List.filled_by(tank.cells.size, cell => cell).filter(cell => tank.is_painted(cell))
  contacts = painted.map(cell => tank.mesh.neighbors[cell].filter(other => tank.is_painted(other)))
  var places = List.filled_by(tank.cells.size, cell => tank.mesh.point(cell))

  // Each leans toward those that it touches, which turns a zigzag of cells into a smooth chain.
  for _ in 0..2 {
    for i, cell in painted {
      places[cell] = places[cell].toward(middle(places, contacts[i]) else places[cell], 0.5)
    }
  }

  var strains = Species.all.flat_map(species => [
    Strain { species, is_crowd: false },
    Strain { species, is_crowd: true },
  ])
  for i, cell in painted {
    center = places[cell]
    reach = reach_of(center, contacts[i].map(other => places[other]))
    species = tank.cells[cell].species else panic("it's painted")
    strain = Int(species) * 2 + (if contacts[i].size >= crowd_size { 1 } else { 0 })
    (tail, head) = (center - reach, center + reach)
    strains[strain].bodies.push(Body { cell, center, tail, head, contacts: contacts[i] })
  }

  Poses { places, strains }
}

fn middle(places: [Point], cells: [Int]) -> Point? {
  if cells.size < 2 { return none }
  var total = Point {}
  for cell in cells { total += places[cell] }
  total / F64(cells.size)
}

// In a chain a microbe lies along it. In a crowd it's rounder, and lies with a slow current.
fn reach_of(center: Point, contacts: [Point]) -> Point {
  if contacts.size >= crowd_size or contacts.is_empty() {
    return Point.polar(0.12, pi * ((center.x * 0.11).sin() + (center.y * 0.13).cos()))
  }

  // Doubling the angles makes opposite directions agree, so that they can be averaged.
  var doubled = Point {}
  for contact in contacts {
    doubled += Point.polar(1.0, 2.0 * (contact.y - center.y).atan2(contact.x - center.x))
  }

  Point.polar(0.2, doubled.y.atan2(doubled.x) / 2.0)
}

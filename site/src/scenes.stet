// Ready-made drawings, which are made with the same brushes that a person has.
import math { pi, tau }
import ./brush { Brush }
import ./drawing { Drawing, Microbes }
import ./mesh { Mesh }
import ./point { Point }
import ./species { Species }

pub table Scene | label: Str    | remark: Str {
  jellyfish     | "Jellyfish"   | "The spiral in each bell sends light down its arms."
  rose_window   | "Rose window" | "Every petal is a loop. Try joining two of them."
  orchard       | "Orchard"     | "The loop at each root feeds its tree."
  whirlpools    | "Whirlpools"  | "Cut a wave with the eraser, and paint it over."
}

pub fn Scene.drawing(self, mesh: Mesh) -> Drawing {
  strokes = match self {
    :jellyfish => jellyfish_scene()
    :rose_window => rose_window()
    :orchard => orchard()
    :whirlpools => whirlpools()
  }

  var microbes: Microbes = List.filled(mesh.size(), none)
  for stroke in strokes {
    for i in 1..stroke.points.size {
      for cell in stroke.brush.cells_under(mesh, stroke.points[i - 1], stroke.points[i]) {
        microbes[cell] = stroke.species
      }
    }
  }

  Drawing { microbes }
}

data Stroke { brush: Brush, species: Species, points: List<Point> }

fn at(x: F64, y: F64) -> Point { Point { x, y } }

// The stroke that `place` traces as its argument goes from 0 to 1.
fn curve(brush: Brush, species: Species, place: fn(F64) -> Point) -> Stroke {
  Stroke { brush, species, points: List.filled_by(121, i => place(F64(i) / 120.0)) }
}

fn circle(brush: Brush, species: Species, center: Point, radius: F64) -> Stroke {
  curve(brush, species, t => center + Point.polar(radius, t * tau))
}

// A line that sways more as it goes.
fn tendril(brush: Brush, species: Species, from: Point, to: Point, sway: F64) -> Stroke {
  sideways = (to - from).turned(pi / 2.0) / from.distance(to)
  curve(brush, species, t => from.toward(to, t) + sideways * (sway * t.sqrt() * (t * 11.0).sin()))
}

// A trunk that forks in two, and so on for `forks` times.
fn tree(species: Species, root: Point, reach: Point, forks: Int) -> List<Stroke> {
  var strokes: List<Stroke> = [tendril(:thread, species, root, root + reach, 0.0)]
  if forks == 0 { return strokes }
  for side in [-0.56, 0.5] {
    strokes.append(tree(species, root + reach, reach.turned(side) * 0.64, forks - 1))
  }

  strokes
}

fn jellyfish(center: Point, radius: F64, tilt: F64, bell: Species, arms: Species) -> List<Stroke> {
  var strokes = List<Stroke>()
  for i in 0..7 {
    side = F64(i) / 3.0 - 1.0
    from = center + at(side * radius * 0.8, 0.0).turned(tilt)
    to = center + at(side * radius * 1.05, radius * (2.5 - 0.7 * side * side)).turned(tilt)
    strokes.push(tendril(if i == 3 { :ribbon } else { :thread }, arms, from, to, radius / 8.0))
  }

  for row in 0..=(radius / 1.5).to_int_clamped(0, 100) {
    height = min(F64(row) * 1.5, radius)
    half = (radius * radius - height * height).sqrt()
    points: List<Point> = [at(-half, -height), at(half, -height)]
    strokes.push(Stroke {
      brush: :ribbon,
      species: bell,
      points: points.map(it => center + it.turned(tilt)),
    })
  }

  strokes
}

fn jellyfish_scene() -> List<Stroke> {
  var strokes = jellyfish(at(96.0, 36.0), 26.0, 0.22, :orchid, :abyss)
  strokes.append(jellyfish(at(158.0, 56.0), 17.0, -0.25, :coral, :amber))
  strokes.push(circle(:ribbon, :lagoon, at(26.0, 98.0), 7.5))
  strokes.append(tree(:moss, at(26.0, 90.0), at(1.0, -17.0), 3))
  strokes.push(circle(:ribbon, :lagoon, at(30.0, 24.0), 13.0))
  strokes.push(circle(:thread, :lagoon, at(54.0, 13.0), 6.0))
  strokes.push(circle(:thread, :abyss, at(53.0, 37.0), 4.0))
  strokes.push(circle(:thread, :lagoon, at(178.0, 18.0), 9.0))
  strokes.push(circle(:thread, :abyss, at(156.0, 14.0), 4.5))
  strokes.push(circle(:thread, :lagoon, at(131.0, 96.0), 7.0))
  strokes
}

fn rose_window() -> List<Stroke> {
  center = at(98.0, 56.0)
  var strokes: List<Stroke> = [circle(:patch, :amber, center, 5.0)]
  for i in 0..10 {
    angle = F64(i) * tau / 10.0
    strokes.push(
      curve(
        :thread,
        :coral,
        t => center + at(22.0 + 29.0 * (t * pi).sin(), 7.5 * (t * tau).sin()).turned(angle),
      )
    )
    strokes.push(
      tendril(
        :thread,
        :orchid,
        center + Point.polar(16.5, angle + tau / 20.0),
        center + Point.polar(52.0, angle + tau / 20.0),
        0.0,
      )
    )
  }

  for side in [-1.0, 1.0] {
    for i, radius in [5.0, 11.0, 18.0] {
      species = [Species.moss, :lagoon, :abyss][i]
      strokes.push(circle(:ribbon, species, center + at(side * 75.0, 0.0), radius))
    }
  }

  strokes
}

fn orchard() -> List<Stroke> {
  var strokes = List<Stroke>()
  for (x, size, species) in [
    (32.0, 19.0, Species.coral),
    (98.0, 32.0, :moss),
    (165.0, 18.0, :orchid),
  ] {
    radius = size / 7.0 + 1.0
    strokes.push(circle(:thread, :amber, at(x, 100.0), radius))
    strokes.append(
      tree(species, at(x, 100.0 - radius), at(0.0, -size), if size > 30.0 { 5 } else { 4 })
    )
  }

  strokes.push(circle(:patch, :lagoon, at(172.0, 20.0), 3.0))
  strokes
}

fn whirlpools() -> List<Stroke> {
  var strokes = List<Stroke>()
  pools = [
    (at(56.0, 56.0), 38.0, Species.lagoon),
    (at(140.0, 36.0), 19.0, Species.orchid),
    (at(170.0, 86.0), 10.0, Species.coral),
    (at(121.0, 91.0), 5.0, Species.amber),
  ]
  for (center, radius, species) in pools {
    for share in [0.2, 0.6, 1.0] {
      strokes.push(circle(:patch, species, center, radius * share))
    }
  }

  strokes
}

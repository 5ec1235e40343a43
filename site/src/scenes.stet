// Ready-made drawings, which are made with the same brushes that a person has.
import math { pi, tau }
import ./beacon { Beacons, Timing }
import ./brush { Brush }
import ./drawing { Drawing, Microbes }
import ./mesh { Mesh }
import ./point { Point }
import ./species { Species }

pub table Scene | label: Str    | remark: Str {
  jellyfish     | "Jellyfish"   | "The spiral in each bell sends light down its arms."
  rose_window   | "Rose window" | "Every petal is a loop. Try joining two of them."
  orchard       | "Orchard"     | "The loop at each root feeds its tree."
  whirlpools    | "Whirlpools"  | "Cut a wave with the eraser, and paint it over."
  lighthouses   | "Lighthouses" | "Each letter's beacon has a longer Delay. Tap one with the Beacon tool."
}

pub fn Scene.drawing(self, mesh: Mesh) -> Drawing {
  strokes = match self {
    :jellyfish => jellyfish_scene()
    :rose_window => rose_window()
    :orchard => orchard()
    :whirlpools => whirlpools()
    :lighthouses => lighthouses()
  }

  var microbes: Microbes = List.filled(mesh.size(), none), beacons = Beacons()
  for stroke in strokes {
    for i in 1..stroke.points.size {
      for cell in stroke.brush.cells_under(mesh, stroke.points[i - 1], stroke.points[i]) {
        microbes[cell] = stroke.species
      }
    }

    if stroke.beacon is some(timing) {
      beacons[mesh.cell_at(stroke.points[0]) else panic("the stroke begins in the tank")] = timing
    }
  }

  Drawing { microbes, beacons }
}

// A stroke's beacon is where it begins.
data Stroke { brush: Brush, species: Species, points: List<Point>, beacon: Timing? = none }

fn at(x: F64, y: F64) -> Point { Point { x, y } }

// The stroke that `place` traces as its argument goes from 0 to 1.
fn curve(brush: Brush, species: Species, place: fn(F64) -> Point) -> Stroke {
  Stroke { brush, species, points: List.filled_by(121, i => place(F64(i) / 120.0)) }
}

fn circle(brush: Brush, species: Species, center: Point, radius: F64) -> Stroke {
  curve(brush, species, t => center + Point.polar(radius, t * tau))
}

// A line that sways more as it goes.
fn tendril(brush: Brush, species: Species, from: Point, to: Point, sway: F64) -> Stroke {
  sideways = (to - from).turned(pi / 2.0) / from.distance(to)
  curve(brush, species, t => from.toward(to, t) + sideways * (sway * t.sqrt() * (t * 11.0).sin()))
}

// A trunk that forks in two, and so on for `forks` times.
fn tree(species: Species, root: Point, reach: Point, forks: Int) -> List<Stroke> {
  var strokes: List<Stroke> = [tendril(:thread, species, root, root + reach, 0.0)]
  if forks == 0 { return strokes }
  for side in [-0.56, 0.5] {
    strokes.append(tree(species, root + reach, reach.turned(side) * 0.64, forks - 1))
  }

  strokes
}

fn jellyfish(center: Point, radius: F64, tilt: F64, bell: Species, arms: Species) -> List<Stroke> {
  var strokes = List<Stroke>()
  for i in 0..7 {
    side = F64(i) / 3.0 - 1.0
    from = center + at(side * radius * 0.8, 0.0).turned(tilt)
    to = center + at(side * radius * 1.05, radius * (2.5 - 0.7 * side * side)).turned(tilt)
    strokes.push(tendril(if i == 3 { :ribbon } else { :thread }, arms, from, to, radius / 8.0))
  }

  for row in 0..=(radius / 1.5).to_int_clamped(0, 100) {
    height = min(F64(row) * 1.5, radius)
    half = (radius * radius - height * height).sqrt()
    points: List<Point> = [at(-half, -height), at(half, -height)]
    strokes.push(Stroke {
      brush: :ribbon,
      species: bell,
      points: points.map(it => center + it.turned(tilt)),
    })
  }

  strokes
}

fn jellyfish_scene() -> List<Stroke> {
  var strokes = jellyfish(at(96.0, 36.0), 26.0, 0.22, :orchid, :abyss)
  strokes.append(jellyfish(at(158.0, 56.0), 17.0, -0.25, :coral, :amber))
  strokes.push(circle(:ribbon, :lagoon, at(26.0, 98.0), 7.5))
  strokes.append(tree(:moss, at(26.0, 90.0), at(1.0, -17.0), 3))
  strokes.push(circle(:ribbon, :lagoon, at(30.0, 24.0), 13.0))
  strokes.push(circle(:thread, :lagoon, at(54.0, 13.0), 6.0))
  strokes.push(circle(:thread, :abyss, at(53.0, 37.0), 4.0))
  strokes.push(circle(:thread, :lagoon, at(178.0, 18.0), 9.0))
  strokes.push(circle(:thread, :abyss, at(156.0, 14.0), 4.5))
  strokes.push(circle(:thread, :lagoon, at(131.0, 96.0), 7.0))
  strokes
}

fn rose_window() -> List<Stroke> {
  center = at(98.0, 56.0)
  var strokes: List<Stroke> = [circle(:patch, :amber, center, 5.0)]
  for i in 0..10 {
    angle = F64(i) * tau / 10.0
    strokes.push(
      curve(
        :thread,
        :coral,
        t => center + at(22.0 + 29.0 * (t * pi).sin(), 7.5 * (t * tau).sin()).turned(angle),
      )
    )
    strokes.push(
      tendril(
        :thread,
        :orchid,
        center + Point.polar(16.5, angle + tau / 20.0),
        center + Point.polar(52.0, angle + tau / 20.0),
        0.0,
      )
    )
  }

  for side in [-1.0, 1.0] {
    for i, radius in [5.0, 11.0, 18.0] {
      species = [Species.moss, :lagoon, :abyss][i]
      strokes.push(circle(:ribbon, species, center + at(side * 75.0, 0.0), radius))
    }
  }

  strokes
}

fn orchard() -> List<Stroke> {
  var strokes = List<Stroke>()
  for (x, size, species) in [
    (32.0, 19.0, Species.coral),
    (98.0, 32.0, :moss),
    (165.0, 18.0, :orchid),
  ] {
    radius = size / 7.0 + 1.0
    strokes.push(circle(:thread, :amber, at(x, 100.0), radius))
    strokes.append(
      tree(species, at(x, 100.0 - radius), at(0.0, -size), if size > 30.0 { 5 } else { 4 })
    )
  }

  strokes.push(circle(:patch, :lagoon, at(172.0, 20.0), 3.0))
  strokes
}

fn whirlpools() -> List<Stroke> {
  var strokes = List<Stroke>()
  pools = [
    (at(56.0, 56.0), 38.0, Species.lagoon),
    (at(140.0, 36.0), 19.0, Species.orchid),
    (at(170.0, 86.0), 10.0, Species.coral),
    (at(121.0, 91.0), 5.0, Species.amber),
  ]
  for (center, radius, species) in pools {
    for share in [0.2, 0.6, 1.0] {
      strokes.push(circle(:patch, species, center, radius * share))
    }
  }

  strokes
}

// A smooth line through these points, as a pen would make it. It's a Catmull-Rom spline.
fn flowing(brush: Brush, species: Species, points: [Point]) -> Stroke {
  last = points.size - 1
  curve(brush, species, t => {
    i = (t * F64(last)).floor().to_int_clamped(0, last - 1)
    (a, b, c, d) = (points[max(i - 1, 0)], points[i], points[i + 1], points[min(i + 2, last)])
    share = t * F64(last) - F64(i)
    bend = (b * 2.0 - a - c).toward(c * 2.0 - b - d, share)
    b.toward(c, share) + bend * (share * (1.0 - share) / 2.0)
  })
}

// The way that a pen goes in each letter, as distances across and up from its foot.
table Letter | path: List<(Int, Int)> {
  h          | [(-4, 20), (7, 29), (12, 42), (8, 49), (4, 41), (3, 20), (2, 0), (4, 10), (10, 19), (15, 16), (15, 4), (19, 0)]
  e          | [(-3, 9), (7, 10), (13, 15), (9, 21), (3, 17), (1, 7), (5, 0), (11, 1), (14, 4)]
  l          | [(-2, 12), (7, 25), (12, 41), (8, 49), (4, 41), (3, 20), (4, 4), (8, 0), (12, 3)]
  o          | [(8, 21), (2, 17), (0, 8), (4, 0), (11, 2), (14, 11), (12, 19), (8, 20), (12, 16), (19, 17)]
}

// The letters don't touch, so each is lit by its own beacon.
fn lighthouses() -> List<Stroke> {
  var strokes = List<Stroke>()
  for i, (letter, x, species) in [
    (Letter.h, 8.0, Species.coral),
    (:e, 36.0, :amber),
    (:l, 57.0, :moss),
    (:l, 77.0, :lagoon),
    (:o, 97.0, :orchid),
  ] {
    points = letter.path.map(((across, up)) => at(x + F64(across) + 0.2 * F64(up), 80.0 - F64(up)))
    beacon = Timing { beat: 96, delay: 16 * i }
    strokes.push(Stroke { ..flowing(:ribbon, species, points), beacon })
  }

  pond = at(159.0, 56.0)
  strokes.push(Stroke { ..circle(:patch, :abyss, pond, 0.0), beacon: Timing { beat: 12 } })
  strokes.push(circle(:patch, :abyss, pond, 20.0))
  strokes
}

// Scatters points over a rectangle, evenly but in no pattern. On a square or a hexagonal grid,
// waves would have corners. Here they come out round.
import ./point { Point }

// No two points are nearer than 1, and each new one is at most this far from an earlier one.
const longest_stride = 1.25
const tries_for_each_point = 24

// The points are filed in square buckets of this size, so that those near a place are found
// quickly.
const bucket_size = 2.0

pub type Scatter {
  pub readonly points: List<Point> = [],
  columns: Int,
  rows: Int,
  buckets: List<List<Int>>,
}

// The points are always the same for a size, since saved drawings refer to them by number. They're
// numbered as words are read, in rows from the top.
pub fn Scatter.new(width: F64, height: F64) -> Scatter {
  var scatter = Scatter.empty(width, height)
  for point in grow(width, height).sorted_by(point => reading_order(point)) { scatter.add(point) }

  scatter
}

// The numbers of the points that are nearer to `center` than `radius`.
pub fn Scatter.within(self, center: Point, radius: F64) -> List<Int> {
  var found = List<Int>()
  for row in bucket_of(center.y - radius, @rows)..=bucket_of(center.y + radius, @rows) {
    for column in bucket_of(center.x - radius, @columns)..=bucket_of(center.x + radius, @columns) {
      for number in @buckets[row * @columns + column] {
        if @points[number].squared_distance(center) < radius * radius { found.push(number) }
      }
    }
  }

  found
}

fn Scatter.empty(width: F64, height: F64) -> Scatter {
  (columns, rows) = (whole(width / bucket_size) + 1, whole(height / bucket_size) + 1)
  Scatter { columns, rows, buckets: List.filled(columns * rows, List<Int>()) }
}

fn Scatter.add(edit self, point: Point) {
  @buckets[bucket_of(point.y, @rows) * @columns + bucket_of(point.x, @columns)].push(@points.size)
  @points.push(point)
}

// Starts in the middle, and has each point in turn put new ones round itself where there's room.
fn grow(width: F64, height: F64) -> List<Point> {
  var scatter = Scatter.empty(width, height), dice = Dice {}, next = 0
  scatter.add(Point { x: width / 2.0, y: height / 2.0 })
  while next < scatter.points.size {
    parent = scatter.points[next]
    var crowd = scatter.within(parent, longest_stride + 1.0).map(number => scatter.points[number])
    for _ in 0..tries_for_each_point {
      point = parent + dice.stride()
      is_inside = 0.0 < point.x < width and 0.0 < point.y < height
      if is_inside and crowd.all(other => other.squared_distance(point) >= 1.0) {
        scatter.add(point)
        crowd.push(point)
      }
    }

    next += 1
  }

  scatter.points
}

// Park and Miller's generator. Its numbers are small enough for a browser to multiply quickly.
type Dice { state: Int = 2027 }

// A number between -1 and 1.
fn Dice.roll(edit self) -> F64 {
  @state = @state * 48271 % 2147483647
  F64(@state) / 1073741823.5 - 1.0
}

// This uses no sines, since browsers disagree about their last digits.
fn Dice.stride(edit self) -> Point {
  loop {
    stride = Point { x: @roll() * longest_stride, y: @roll() * longest_stride }
    if 1.0 <= stride.dot(stride) <= longest_stride * longest_stride { return stride }
  }
}

fn reading_order(point: Point) -> Int { whole(point.y) * 1_000_000 + whole(point.x * 1000.0) }

fn whole(number: F64) -> Int { number.floor().to_int() else panic("a coordinate is finite") }

fn bucket_of(coordinate: F64, count: Int) -> Int {
  (coordinate / bucket_size).floor().to_int_clamped(0, count - 1)
}

// Places on a floor plan, in whole centimeters. The west door is at the origin, x runs east to the
// altar, and y runs south.

// A kilometer is far beyond any plan, and keeps the products below from overflowing.
pub type Cm = Int where -100_000 <= it <= 100_000

pub data Point { x: Cm, y: Cm }

pub fn Point.new(x: Cm, y: Cm) -> Point { Point { x, y } }

pub fn Point.plus(self, other: Point) -> Point { Point(@x + other.x, @y + other.y) }

pub fn Point.minus(self, other: Point) -> Point { Point(@x - other.x, @y - other.y) }

pub fn squared_distance(a: Point, b: Point) -> Int {
  claim result >= 0

  (a.x - b.x) * (a.x - b.x) + (a.y - b.y) * (a.y - b.y)
}

// The distance is rounded down.
pub fn distance(a: Point, b: Point) -> Int {
  claim 0 <= result <= 300_000
  claim result * result <= squared_distance(a, b) < (result + 1) * (result + 1)

  squared_distance(a, b).isqrt()
}

// Rounding a distance down doesn't change which circles of a whole radius a point is inside.
pub proof fn inside_circle(center: Point, point: Point, radius: Int) {
  require radius >= 0
  claim (distance(center, point) < radius) == (squared_distance(center, point) < radius * radius)
}

pub data Rect { west: Int, north: Int, east: Int, south: Int }

pub fn Rect.has(self, point: Point) -> Bool {
  @west <= point.x <= @east and @north <= point.y <= @south
}

// A stretch of wall that echoes. It runs either along the nave or across it.
pub data Wall { from: Point, to: Point } where from.x == to.x or from.y == to.y

// The image is straight across the wall's line from the source, and just as far from that line.
pub spec fn is_mirror_image(image: Point, source: Point, wall: Wall) -> Bool {
  along(wall, image) == along(wall, source) and out_from(wall, image) == -out_from(wall, source)
}

// These two measure a point in the wall's own directions.
spec fn along(wall: Wall, point: Point) -> Int {
  if wall.from.y == wall.to.y { point.x } else { point.y }
}

spec fn out_from(wall: Wall, point: Point) -> Int {
  if wall.from.y == wall.to.y { point.y - wall.from.y } else { point.x - wall.from.x }
}

// Where the echo of a sound that's made at `source` seems to come from.
pub fn Wall.mirror(self, source: Point) -> Point {
  claim is_mirror_image(result, source, self)

  // An echo leaves each end of the wall just as the sound gets there.
  claim squared_distance(result, @from) == squared_distance(source, @from)
  claim squared_distance(result, @to) == squared_distance(source, @to)

  if @from.y == @to.y {
    Point(source.x, 2 * @from.y - source.y)
  } else {
    Point(2 * @from.x - source.x, source.y)
  }
}

// Whether the straight line from `image` to `point` passes through the wall.
pub fn Wall.is_between(self, image: Point, point: Point) -> Bool {
  side(@from, @to, image) != side(@from, @to, point)
    and side(image, point, @from) != side(image, point, @to)
}

// A ball that's sent from `source` to `ear` by way of the wall's line meets that line on the wall.
// It does so at a weighted mean of the two, which is kept whole here by scaling the wall's ends.
spec fn can_bounce(wall: Wall, source: Point, ear: Point) -> Bool {
  (out, back) = (out_from(wall, source), out_from(wall, ear))
  bounce = along(wall, source) * back + along(wall, ear) * out
  (from, to) = (along(wall, wall.from) * (out + back), along(wall, wall.to) * (out + back))
  (out > 0) == (back > 0) and (from <= bounce <= to or to <= bounce <= from)
}

pub proof fn echoes_go_where_a_billiard_ball_would(
  wall: Wall,
  source: Point,
  image: Point,
  ear: Point,
) {
  require is_mirror_image(image, source, wall) and wall.from != wall.to
  require out_from(wall, source) != 0 and out_from(wall, ear) != 0
  claim wall.is_between(image, ear) == can_bounce(wall, source, ear)

  // `is_between` asks which side of the echo's path each end is on. That's its side of the bounce.
  (out, back) = (out_from(wall, source), out_from(wall, ear))
  bounce = along(wall, source) * back + along(wall, ear) * out
  turn = if wall.from.y == wall.to.y { 1 } else { -1 }
  prove side(image, ear, wall.from)
    == turn * (bounce - along(wall, wall.from) * (out + back)).sign()
  prove side(image, ear, wall.to) == turn * (bounce - along(wall, wall.to) * (out + back)).sign()
  length = along(wall, wall.to) - along(wall, wall.from)
  prove side(wall.from, wall.to, image) == -turn * (length * out).sign()
  prove side(wall.from, wall.to, ear) == turn * (length * back).sign()
  prove if (out > 0) == (back > 0) {
    along(wall, wall.from) * (out + back) != along(wall, wall.to) * (out + back)
  }
}

// This is 1 on one side of the line from `a` to `b`, -1 on the other, and 0 on the line.
fn side(a: Point, b: Point, point: Point) -> Int {
  ((b.x - a.x) * (point.y - a.y) - (b.y - a.y) * (point.x - a.x)).sign()
}

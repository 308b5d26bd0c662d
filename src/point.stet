import math { tau }

// A place or a displacement in a plane, in fractions of a pixel.
pub data Point { x: F64, y: F64 }

pub const origin = Point { x: 0.0, y: 0.0 }

pub fn Point.new(x: F64, y: F64) -> Point { Point { x, y } }
pub fn Point.of_pixel(x: Int, y: Int) -> Point { Point(F64(x), F64(y)) }

pub fn Point.plus(self, other: Point) -> Point { Point(@x + other.x, @y + other.y) }
pub fn Point.minus(self, other: Point) -> Point { Point(@x - other.x, @y - other.y) }
pub fn Point.times(self, factor: F64) -> Point { Point(@x * factor, @y * factor) }
pub fn Point.length(self) -> F64 { (@x * @x + @y * @y).sqrt() }
pub fn Point.distance_to(self, other: Point) -> F64 { @minus(other).length() }

// The point that's a share of the way from this one to another.
pub fn Point.toward(self, other: Point, share: F64) -> Point {
  @plus(other.minus(self).times(share))
}

pub fn mean(points: [Point]) -> Point {
  require not points.is_empty()

  var sum = origin
  for point in points { sum = sum.plus(point) }
  sum.times(1.0 / F64(points.size))
}

// Evenly spaced points on a circle of radius 1 around the origin.
pub fn unit_circle(count: Size) -> List<Point> {
  List.filled_by(count, i => {
    angle = tau * F64(i) / F64(count)
    Point(angle.cos(), angle.sin())
  })
}

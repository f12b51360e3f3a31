// Positions on a flat map, in meters.
//
// They're exact to the millimeter, and not floats, so that "this cell is on that site" and "this
// cell is beyond the edge" never depend on rounding.
import json { Json }

pub type Meters = Decimal(3)

// This is far more than any map projection needs.
pub type Coordinate = Meters where -100_000_000 <= it <= 100_000_000

pub data Point is Json { x: Coordinate, y: Coordinate }

// Rounds to the nearest millimeter. Returns none if the number is out of range, or is NaN.
pub fn coordinate_of(meters: F64) -> Coordinate? {
  Coordinate.of(Meters.units(try (meters * 1000.0).round().to_int()))
}

pub fn Point.distance_to(self, other: Point) -> F64 {
  (dx, dy) = (F64(@x.units - other.x.units), F64(@y.units - other.y.units))
  (dx * dx + dy * dy).sqrt() / 1000.0
}

// The smallest upright rectangle around some points.
pub data Bounds { low: Point, high: Point }

pub fn Bounds.around(points: [Point]) -> Bounds {
  require points.size > 0

  var low = points[0], high = points[0]
  for point in points {
    low = Point { x: min(low.x, point.x), y: min(low.y, point.y) }
    high = Point { x: max(high.x, point.x), y: max(high.y, point.y) }
  }

  Bounds { low, high }
}

// No point within the bounds is nearer than this.
pub fn Bounds.distance_to(self, point: Point) -> F64 {
  point.distance_to(Point {
    x: max(@low.x, min(point.x, @high.x)),
    y: max(@low.y, min(point.y, @high.y)),
  })
}

expect Point { x: -1, y: 2 }.distance_to(Point { x: 2, y: 6 }) == 5.0
expect coordinate_of(0.1 + 0.2) == coordinate_of(0.3)
expect coordinate_of(-12.3456) == -12.346
expect coordinate_of(each(1.0000001e8, -1e300, F64.nan(), F64.infinity())) is none

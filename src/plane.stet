// Positions on a flat map, in meters.
//
// They're exact to the millimeter, and not floats, so that "this cell is on that site" and "this
// cell is beyond the edge" never depend on rounding.
import json { Json }

pub type Meters = Decimal(3)

// This is far more than any map projection needs.
pub type Coordinate = Meters where -100_000_000 <= it <= 100_000_000

pub data Point is Json { x: Coordinate, y: Coordinate }

// Rounds to the nearest millimeter. Returns none if the number is out of range, or is NaN.
pub fn coordinate_of(meters: F64) -> Coordinate? {
  Coordinate.of(Meters.units(try (meters * 1000.0).round().to_int()))
}

expect coordinate_of(0.1 + 0.2) == coordinate_of(0.3)
expect coordinate_of(-12.3456) == -12.346
expect coordinate_of(each(1.0000001e8, -1e300, F64.nan(), F64.infinity())) is none

// Made-up surveys, for tests.
import random
import ./edge { Edge }
import ./plane { Point }
import ./site { Site }

pub fn point(x: F64, y: F64) -> Point {
  Point {
    x: plane.coordinate_of(x) else panic("x is out of range"),
    y: plane.coordinate_of(y) else panic("y is out of range"),
  }
}

// Each row has x, y and a thickness.
pub fn sites_of(rows: [(F64, F64, F64)]) -> List<Site> {
  List.filled_by(rows.size, i => Site {
    line: i + 2,
    at: point(rows[i].0, rows[i].1),
    thickness: rows[i].2,
  })
}

// Sites scattered over a square kilometer, where the ash thins away from a vent at (200, 500).
pub fn deposit(count: Size, seed: u8 = 1) -> List<Site> {
  var rng = random.new(seed), rows = List<(F64, F64, F64)>()
  for _ in 0..count {
    (x, y) = (1000.0 * rng.float(), 1000.0 * rng.float())
    from_vent = ((x - 200.0) / 2.0).hypot(y - 500.0)
    rows.push((x, y, 50.0 * (-from_vent / 150.0).exp() * (0.9 + 0.2 * rng.float())))
  }

  sites_of(rows)
}

// An edge whose southwest corner is at (0, 0).
pub fn square(side: F64) -> Edge {
  Edge { corners: [point(0.0, 0.0), point(side, 0.0), point(side, side), point(0.0, side)] }
}

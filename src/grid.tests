const origin = Point { x: 0, y: 0 }

test "cells go east and then north, and land exactly on decimal positions" {
  grid = Grid(Point { x: 0, y: -5 }, 0.1, 4, 2)
  expect grid.center(3) == Point { x: 0.3, y: -5 } and grid.center(4) == Point { x: 0, y: -4.9 }
}

test "a grid is refused if its cells have no size, are too many or run off the map" {
  expect Grid(origin, each(0, -1), 2, 2) fails :cells_too_small
  expect Grid(origin, 1, 1_001, 1_000) fails :too_many_cells
  expect Grid(origin, 50_000_000, 1, 4) fails :out_of_range
  expect Grid(origin, 50_000_000, 3, 3).center(8) == Point { x: 100_000_000, y: 100_000_000 }
}

test "has_center is true of just the cells' centers" {
  grid = Grid(Point { x: -1, y: 1 }, 2, 3, 2)
  point = Point { x: Meters(each(-4..7)), y: Meters(each(-2..7)) }
  expect grid.has_center(point) == any cell in 0..6 { grid.center(cell) == point }
}

test "the cells cover half a cell past their centers, border included" {
  (x, y) = (each(-4..9), each(-3..6))
  point = Point { x: Meters.units(x), y: Meters.units(y) }
  expect Grid(origin, 0.002, 3, 2).covers(point) == (-1 <= x <= 5 and -1 <= y <= 3)
  expect Grid(origin, 0.003, 3, 2).covers(point) == (-1 <= x <= 7 and -1 <= y <= 4)
}

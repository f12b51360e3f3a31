import ./samples { point, square }

fn cell_of(thickness: F64) -> Cell {
  Cell { basis: :kriged, thickness, variance: 0.0, weight_sum: 1.0 }
}

test "a cell that's exactly as thick as an isopach is within it" {
  grid = Grid(point(0.0, 0.0), 0.5, 4, 1)
  totals = Totals([2.0, 3.0], grid, square(0.25))
    .plus([cell_of(2.0), cell_of(0.0)], grid)
    .plus([cell_of(1.5), cell_of(4.5)], grid)
  expect totals.volume == 2.0 and totals.isopachs.map(isopach => isopach.cells) == [2, 1]
}

test "a volume that overflows is refused" {
  grid = Grid(point(0.0, 0.0), 100_000_000, 1, 1)
  expect Totals([], grid, square(1.0)).plus([cell_of(1e300)], grid) fails Overflow {}
}

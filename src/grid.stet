// A grid of square cells. They're numbered from 0, in rows from west to east, beginning with the
// southernmost row.
import json { Json }
import server/store
import ./plane { Coordinate, Meters, Point }

// A sheet of this many rows still opens in Excel.
pub const max_cells = 1_000_000

pub type Count = Int where 1 <= it <= max_cells

// `x` and `y` are the center of the first cell.
pub type Grid {
  pub readonly x: Coordinate,
  pub readonly y: Coordinate,
  pub readonly cell_size: Coordinate,
  pub readonly columns: Count,
  pub readonly rows: Count,
}
  where cell_size > 0
    and max(x + cell_size * (columns - 1), y + cell_size * (rows - 1)) <= 100_000_000

pub Grid is Json
pub Grid is store.Row

pub type GridError = cells_too_small | too_many_cells | out_of_range

pub fn Grid.new(first: Point, cell_size: Coordinate, columns: Count, rows: Count) -> Grid {
  if cell_size <= 0 { fail GridError.cells_too_small }
  if columns * rows > max_cells { fail GridError.too_many_cells }
  farthest = max(first.x + cell_size * (columns - 1), first.y + cell_size * (rows - 1))
  if Coordinate.of(farthest) is none { fail GridError.out_of_range }
  Grid { x: first.x, y: first.y, cell_size, columns, rows }
}

pub fn Grid.cell_count(self) -> Int { @columns * @rows }

// In square meters.
pub fn Grid.cell_area(self) -> F64 { F64(@cell_size.units).powi(2) / 1e6 }

// Whether the point is within the rectangle that the cells cover, or on its border.
pub fn Grid.covers(self, point: Point) -> Bool {
  is_covered(point.x - @x, @cell_size, @columns) and is_covered(point.y - @y, @cell_size, @rows)
}

// Both sides are doubled, since half a cell may not be a whole number of millimeters.
fn is_covered(offset: Meters, step: Meters, count: Count) -> Bool {
  -step <= offset * 2 <= step * (2 * count - 1)
}

pub fn Grid.center(self, cell: Int) -> Point {
  require 0 <= cell < @cell_count()

  Point { x: @x + @cell_size * (cell % @columns), y: @y + @cell_size * (cell / @columns) }
}

// The number of the cell that's centered on `point`, if there is one.
pub spec fn Grid.number_at(self, point: Point) -> Int {
  (point.y.units - @y.units) / @cell_size.units * @columns
    + (point.x.units - @x.units) / @cell_size.units
}

pub fn Grid.has_center(self, point: Point) -> Bool {
  claim every cell in 0..@cell_count() {
    if @center(cell) == point { result }
  }

  claim if result {
    0 <= @number_at(point) < @cell_count() and @center(@number_at(point)) == point
  }

  is_step(point.x - @x, @cell_size, @columns) and is_step(point.y - @y, @cell_size, @rows)
}

fn is_step(offset: Meters, step: Meters, count: Count) -> Bool {
  0 <= offset < step * count and offset % step == 0
}

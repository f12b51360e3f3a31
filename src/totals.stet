// The deposit's volume, and the area that each isopach encloses. They're added up a block of cells
// at a time, as the grid is kriged.
import ./cell { Cell }
import ./edge { Edge }
import ./grid { Grid }
import ./scale { Overflow }

// The thicknesses that a group wants the areas of.
pub type Isopachs = List<F64>
  where it.size <= 20 and are_rising_from_zero(it),
    "must be up to 20 thicknesses above zero, each greater than the one before"

fn are_rising_from_zero(thicknesses: [F64]) -> Bool {
  every i, thickness in thicknesses {
    thickness > if i == 0 { 0.0 } else { thicknesses[i - 1] }
  }
}

// `cells` counts those that are at least this thick.
pub data Isopach { thickness: F64, cells: Int }

pub data Totals { volume: F64, isopachs: List<Isopach>, is_partial: Bool }

// The totals before any cell is counted.
pub fn Totals.new(isopachs: Isopachs, grid: Grid, edge: Edge) -> Totals {
  Totals {
    volume: 0.0,
    isopachs: isopachs.map(thickness => Isopach { thickness, cells: 0 }),
    is_partial: edge.corners.any(corner => not grid.covers(corner)),
  }
}

// Nothing has been counted toward these isopachs.
pub spec fn Totals.is_empty(self, isopachs: [F64]) -> Bool {
  @volume == 0.0 and @isopachs.size == isopachs.size and every i, isopach in @isopachs {
    identical(isopach.thickness, isopachs[i]) and isopach.cells == 0
  }
}

// These totals are the `earlier` ones, with each of the cells counted once.
pub spec fn Totals.is_sum_of(self, earlier: Totals, cells: [Cell], grid: Grid) -> Bool {
  identical(@volume, earlier.volume + cells.sum(cell => cell.thickness * grid.cell_area()))
    and @is_partial == earlier.is_partial
    and @isopachs.size == earlier.isopachs.size
    and every i, was in earlier.isopachs {
      identical(@isopachs[i].thickness, was.thickness)
        and @isopachs[i].cells == was.cells + cells.count(cell => cell.thickness >= was.thickness)
    }
}

pub fn Totals.plus(self, cells: [Cell], grid: Grid) -> Totals {
  claim if succeeds {
    result.volume.is_finite() and result.is_sum_of(self, cells, grid)
  }

  volume = @volume + cells.sum(cell => cell.thickness * grid.cell_area())
  if not volume.is_finite() { fail Overflow {} }
  isopachs = @isopachs.map(isopach => Isopach {
    ..isopach,
    cells: isopach.cells + cells.count(cell => cell.thickness >= isopach.thickness),
  })

  Totals { ..self, volume, isopachs }
}

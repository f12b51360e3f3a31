// What's true of a prediction. Only proofs use this.
part of prediction

// A cell as `predict` returns it, before its run's trace is applied. `job.is_a_valid_block` says
// what's true of it after that.
pub spec fn is_valid_before_trace(
  cell: Cell,
  scale: Scale,
  center: Point,
  sites: [Site],
  edge: Edge,
) -> Bool {
  cell.has_bounds(scale)
    and cell.is_zero_if_beyond(edge, center)
    and cell.is_weighted_if_within(edge, center)
    and cell.basis is not :trace(_)
    and (cell.basis is not :clipped | :beyond_edge or cell.thickness == 0.0)
    and if are_apart(sites) and edge.surrounds(center) { cell.honors(sites, center) }
}

// If the sites that it's kriged from all measured one thickness, this is exactly that.
spec fn keeps_an_even_layer(thickness: F64, neighbors: [Site]) -> Bool {
  if are_even(neighbors) {
    every site in neighbors { thickness == site.thickness }
  }
}

// Beyond the edge, a site that a cell is centered on found no ash, so zero is its measurement.
pub proof fn honored_anywhere(
  cell: Cell,
  scale: Scale,
  number: Int,
  sites: [Site],
  edge: Edge,
  grid: Grid,
) {
  require 0 <= number < grid.cell_count()
    and is_valid_before_trace(cell, scale, grid.center(number), sites, edge)

  claim if are_apart(sites) and conflicts.are_compatible(sites, edge, grid) {
    cell.honors(sites, grid.center(number))
  }
}

// What the map says at each cell.
import ./conflicts
import ./edge { Edge }
import ./grid { Grid }
import ./kriging
import ./model { Model }
import ./nearest { SiteIndex }
import ./plane { Point }
import ./scale { Interval, Overflow, Scale }
import ./site { Site, are_apart, are_even, common_thickness }

// Kriging from every site would take time that's cubic in their number, and far ones get almost no
// weight anyway.
const neighbor_count = 32

// How a cell got its thickness. `clipped` means that kriging gave a value below zero, and `trace`
// that it gave an `estimate` too thin to map.
pub type Basis = kriged | clipped | measured | beyond_edge | trace(estimate: F64)

pub table Basis.label(self) -> Str {
  :kriged      => "kriged"
  :clipped     => "clipped"
  :measured    => "measured"
  :beyond_edge => "beyond_edge"
  :trace(_)    => "trace"
}

// The least thickness that a map shows. Anything thinner is a trace.
pub type Trace = F64 where it > 0.0, "must be a thickness above zero"

// `variance` is on the run's scale. Nothing is weighted beyond the edge, so there `weight_sum` is
// none.
pub data Cell { basis: Basis, thickness: F64, variance: F64, weight_sum: F64? }

// Only a kriged cell can become a trace, since one at a site has to keep its measurement.
pub fn Cell.with_trace(self, least: Trace?) -> Cell {
  claim result.follows_from(self, least)

  if least is some(limit) and @basis is :kriged and 0.0 < @thickness < limit {
    Cell { ..self, basis: :trace(@thickness), thickness: 0.0 }
  } else {
    self
  }
}

// This cell is what a run with that trace has, where a run with none has `plain`.
pub spec fn Cell.follows_from(self, plain: Cell, least: Trace?) -> Bool {
  is_thin = least is some(limit) and plain.thickness > 0.0 and plain.thickness < limit
  if not (is_thin and plain.basis is :kriged) { return identical(self, plain) }
  @basis is :trace(estimate)
    and identical(estimate, plain.thickness)
    and @thickness == 0.0
    and identical(@variance, plain.variance)
    and identical(@weight_sum, plain.weight_sum)
}

// What a trace must never do to a cell, whatever the rule for choosing traces is.
pub proof fn a_trace_does_no_harm(cell: Cell, least: Trace, scale: Scale) {
  claim not (cell.with_trace(least).thickness > cell.thickness)
  claim if cell.thickness >= least or cell.thickness == 0.0 {
    identical(cell.with_trace(least), cell)
  }

  claim identical(cell.with_trace(least).variance, cell.variance)
  claim identical(cell.with_trace(least).bounds(scale).high, cell.bounds(scale).high)
}

// A trace keeps its estimate's `high`, which shows how much ash might be there.
pub fn Cell.bounds(self, scale: Scale) -> Interval {
  claim if @basis is :measured | :beyond_edge and @thickness >= 0.0 and @variance == 0.0 {
    result.low == @thickness and result.high == @thickness
  }

  :trace(estimate) = @basis else return scale.interval(@thickness, @variance)
  Interval { low: 0.0, high: scale.interval(estimate, @variance).high }
}

// This rules out NaN too.
spec fn is_amount(number: F64) -> Bool { number >= 0.0 and number.is_finite() }

// The bounds are finite, and on either side of the thickness.
spec fn has_bounds(cell: Cell, scale: Scale) -> Bool {
  bounds = cell.bounds(scale)
  0.0 <= bounds.low <= cell.thickness <= bounds.high and bounds.high.is_finite()
}

// The spec's rules about a cell, apart from the one below.
pub spec fn keeps_the_rules(cell: Cell, scale: Scale, center: Point, edge: Edge) -> Bool {
  if not has_bounds(cell, scale) { return false }
  if not edge.surrounds(center) {
    return cell.basis is :beyond_edge and cell.thickness == 0.0 and cell.variance == 0.0
  }

  is_amount(cell.thickness)
    and is_amount(cell.variance)
    and cell.weight_sum is some(sum)
    and sum.is_near(1.0, 1e-9)
}

// At a surveyed site, the prediction is the measurement. With no variance and no estimate, so are
// its bounds.
pub spec fn honors(cell: Cell, center: Point, sites: [Site]) -> Bool {
  every site in sites {
    if site.at == center {
      cell.basis is :measured | :beyond_edge
        and cell.thickness == site.thickness
        and cell.variance == 0.0
    }
  }
}

// If the sites that it's kriged from all measured one thickness, this is exactly that.
spec fn keeps_an_even_layer(thickness: F64, neighbors: [Site]) -> Bool {
  if are_even(neighbors) {
    every site in neighbors { thickness == site.thickness }
  }
}

// Only a measurement is shown as thinner than the run's trace, and only what's thinner is a trace.
pub spec fn keeps_the_trace(cell: Cell, least: Trace?) -> Bool {
  limit = least else return cell.basis is not :trace(_)
  match cell.basis {
    :trace(estimate) => cell.thickness == 0.0 and 0.0 < estimate < limit
    :measured => true
    :kriged | :clipped | :beyond_edge => not (0.0 < cell.thickness < limit)
  }
}

pub spec fn is_right(cell: Cell, scale: Scale, center: Point, sites: [Site], edge: Edge) -> Bool {
  keeps_the_rules(cell, scale, center, edge)
    and cell.basis is not :trace(_)
    and (cell.basis is not :clipped | :beyond_edge or cell.thickness == 0.0)
    and if are_apart(sites) and edge.surrounds(center) { honors(cell, center, sites) }
}

// Beyond the edge, a site that a cell is centered on found no ash, so zero is its measurement.
pub proof fn honored_anywhere(
  cell: Cell,
  scale: Scale,
  number: Int,
  sites: [Site],
  edge: Edge,
  cells: Grid,
) {
  require 0 <= number < cells.cell_count()
    and is_right(cell, scale, cells.center(number), sites, edge)

  claim if are_apart(sites) and conflicts.are_compatible(sites, edge, cells) {
    honors(cell, cells.center(number), sites)
  }
}

// Returns a cell for each center.
pub fn predict(
  sites: [Site],
  scale: Scale,
  fitted: Model,
  edge: Edge,
  centers: [Point],
) -> List<Cell> {
  claim if succeeds {
    result.size == centers.size
      and every i, cell in result { is_right(cell, scale, centers[i], sites, edge) }
  }

  claim if succeeds {
    every i, cell in result {
      cell.basis is :measured | :beyond_edge
        or keeps_an_even_layer(cell.thickness, SiteIndex(sites).nearest(centers[i], 32))
    }
  }

  index = SiteIndex(sites)
  measurements = Map.of(sites, site => (site.at, site.thickness))
  var cells = List<Cell>()
  for done, center in centers {
    invariant cells.size == done
      and every i, cell in cells { is_right(cell, scale, centers[i], sites, edge) }

    if not edge.encloses(center) {
      cells.push(Cell { basis: :beyond_edge, thickness: 0.0, variance: 0.0, weight_sum: none })
    } else if measurements.get(center) is some(thickness) {
      // Kriging would give this site all of the weight, but only to within rounding.
      cells.push(Cell { basis: :measured, thickness, variance: 0.0, weight_sum: 1.0 })
    } else {
      cell = krige(index.nearest(center, neighbor_count), scale, fitted, center)
      if not scale.interval(cell.thickness, cell.variance).high.is_finite() { fail Overflow {} }
      cells.push(cell)
    }
  }

  cells
}

// Returns the thickness that each of `targets` would get as a cell, if it hadn't been surveyed and
// there were no edge.
pub fn predict_from_others(
  sites: [Site],
  scale: Scale,
  fitted: Model,
  targets: [Site],
) -> List<F64> {
  claim if succeeds {
    result.size == targets.size and every thickness in result { is_amount(thickness) }
  }

  claim if succeeds {
    every i, target in targets {
      others = SiteIndex(sites).nearest(target.at, 33).filter(site => site.at != target.at)
      keeps_an_even_layer(result[i], others)
    }
  }

  // No site is predicted from its own row.
  claim before kriging.estimate(neighbors, _, at) {
    every other in neighbors { other.at != at }
  }

  index = SiteIndex(sites)
  targets.map(target => {
    others = index.nearest(target.at, neighbor_count + 1).filter(site => site.at != target.at)
    krige(others, scale, fitted, target.at).thickness
  })
}

fn krige(neighbors: [Site], scale: Scale, fitted: Model, center: Point) -> Cell {
  claim if succeeds {
    is_amount(result.thickness)
      and is_amount(result.variance)
      and result.weight_sum is some(sum)
      and sum.is_near(1.0, 1e-9)
  }

  claim if succeeds and neighbors.size > 0 and are_even(neighbors) {
    result.basis is :kriged and keeps_an_even_layer(result.thickness, neighbors)
  }

  // Where the sites differ, a value below zero becomes zero, and any other is only turned back into
  // a thickness. Either way, the variance is kept.
  claim if scale.applied_to(neighbors) returns values
      and kriging.estimate(values, fitted, center) returns raw {
    expected = common_thickness(neighbors)
      else if raw.thickness < 0.0 { 0.0 } else { scale.thickness_of(raw.thickness) }
    if succeeds {
      result.thickness == expected and result.variance == raw.variance
    } else {
      scale is :log(_) and not is_amount(expected)
    }
  }

  kriging.Estimate { thickness: value, variance, weight_sum } =
    kriging.estimate(scale.applied_to(neighbors), fitted, center)

  // The weights and the scale would give this too, but only to within rounding, and an isopach or a
  // trace is often just this thickness.
  if common_thickness(neighbors) is some(thickness) {
    return Cell { basis: :kriged, thickness, variance, weight_sum }
  }

  if value < 0.0 {
    return Cell { basis: :clipped, thickness: 0.0, variance, weight_sum }
  }

  thickness = scale.thickness_of(value)
  if not (thickness >= 0.0 and thickness.is_finite()) { fail Overflow {} }
  Cell { basis: :kriged, thickness, variance, weight_sum }
}

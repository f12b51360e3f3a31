// Predicts a thickness from the nearest sites, for a map's cell or for the check.
part prediction_spec

import ./cell { Cell, is_amount }
import ./conflicts
import ./edge { Edge }
import ./grid { Grid }
import ./kriging
import ./model { Model }
import ./nearest { SiteIndex }
import ./plane { Point }
import ./scale { Overflow, Scale }
import ./site { Site, are_apart, are_even, common_thickness }

// Kriging from every site would take time that's cubic in their number, and far ones get almost no
// weight anyway.
const neighbor_count = 32

// Returns a cell for each center.
pub fn predict(
  sites: [Site],
  scale: Scale,
  fitted: Model,
  edge: Edge,
  centers: [Point],
) -> List<Cell> {
  claim if succeeds {
    result.size == centers.size
      and every i, cell in result { is_valid_before_trace(cell, scale, centers[i], sites, edge) }
  }

  claim if succeeds {
    every i, cell in result {
      cell.basis is :measured | :beyond_edge
        or keeps_an_even_layer(cell.thickness, SiteIndex(sites).nearest(centers[i], 32))
    }
  }

  index = SiteIndex(sites)
  measurements = Map.of(sites, site => (site.at, site.thickness))
  var cells = List<Cell>()
  for done, center in centers {
    invariant cells.size == done
      and every i, cell in cells { is_valid_before_trace(cell, scale, centers[i], sites, edge) }

    if not edge.encloses(center) {
      cells.push(Cell { basis: :beyond_edge, thickness: 0.0, variance: 0.0, weight_sum: none })
    } else if measurements.get(center) is some(thickness) {
      // Kriging would give this site all of the weight, but only to within rounding.
      cells.push(Cell { basis: :measured, thickness, variance: 0.0, weight_sum: 1.0 })
    } else {
      cell = krige(index.nearest(center, neighbor_count), scale, fitted, center)
      if not scale.interval(cell.thickness, cell.variance).high.is_finite() { fail Overflow {} }
      cells.push(cell)
    }
  }

  cells
}

// Returns the thickness that each of `targets` would get as a cell, if it hadn't been surveyed and
// there were no edge.
pub fn predict_from_others(
  sites: [Site],
  scale: Scale,
  fitted: Model,
  targets: [Site],
) -> List<F64> {
  claim if succeeds {
    result.size == targets.size and every thickness in result { is_amount(thickness) }
  }

  claim if succeeds {
    every i, target in targets {
      others = SiteIndex(sites).nearest(target.at, 33).filter(site => site.at != target.at)
      keeps_an_even_layer(result[i], others)
    }
  }

  // No site is predicted from its own row.
  claim before kriging.estimate(neighbors, _, at) {
    every other in neighbors { other.at != at }
  }

  index = SiteIndex(sites)
  targets.map(target => {
    others = index.nearest(target.at, neighbor_count + 1).filter(site => site.at != target.at)
    krige(others, scale, fitted, target.at).thickness
  })
}

fn krige(neighbors: [Site], scale: Scale, fitted: Model, center: Point) -> Cell {
  claim if succeeds {
    is_amount(result.thickness)
      and is_amount(result.variance)
      and result.weight_sum is some(sum)
      and sum.is_near(1.0, 1e-9)
  }

  claim if succeeds and neighbors.size > 0 and are_even(neighbors) {
    result.basis is :kriged and keeps_an_even_layer(result.thickness, neighbors)
  }

  // Where the sites differ, a value below zero becomes zero, and any other is only turned back into
  // a thickness. Either way, the variance is kept.
  claim if scale.applied_to(neighbors) returns scaled
      and kriging.estimate(scaled, fitted, center) returns raw {
    expected = common_thickness(neighbors)
      else if raw.value < 0.0 { 0.0 } else { scale.thickness_of(raw.value) }
    if succeeds {
      result.thickness == expected and result.variance == raw.variance
    } else {
      scale is :log(_) and not is_amount(expected)
    }
  }

  kriging.Estimate { value, variance, weight_sum } =
    kriging.estimate(scale.applied_to(neighbors), fitted, center)

  // The weights and the scale would give this too, but only to within rounding, and an isopach or a
  // trace is often just this thickness.
  if common_thickness(neighbors) is some(thickness) {
    return Cell { basis: :kriged, thickness, variance, weight_sum }
  }

  if value < 0.0 {
    return Cell { basis: :clipped, thickness: 0.0, variance, weight_sum }
  }

  thickness = scale.thickness_of(value)
  if not (thickness >= 0.0 and thickness.is_finite()) { fail Overflow {} }
  Cell { basis: :kriged, thickness, variance, weight_sum }
}

// Ordinary kriging at one point.
import ./model { Model }
import ./plane { Point }
import ./scale { ScaledSite }

// How far from one the weights' sum may be. README.md states it.
const tolerance = 1e-9

// The equations couldn't be solved that accurately.
pub data Unsolvable {}

// `value` is on the sites' scale. It may be negative, since a weight may be.
pub data Estimate { value: F64, variance: F64, weight_sum: F64 }

pub fn estimate(sites: [ScaledSite], fitted: Model, target: Point) -> Estimate {
  claim if succeeds {
    result.weight_sum.is_near(1.0, 1e-9) and result.value.is_finite()
  }

  claim if succeeds { result.variance >= 0.0 and result.variance.is_finite() }

  unit = with_unit_sill(fitted)
  to_target = sites.map(site => unit.semivariance(site.at.distance_to(target)))
  (weights, multiplier) = solve_weights(sites, unit, to_target)
  weight_sum = weights.sum()
  value = dot(weights, sites.map(site => site.value))
  variance = fitted.sill() * (dot(weights, to_target) + multiplier)
  if not (weight_sum.is_near(1.0, tolerance) and value.is_finite() and variance.is_finite()) {
    fail Unsolvable {}
  }

  // Rounding can take a variance of nearly zero below it.
  Estimate { value, variance: if variance > 0.0 { variance } else { 0.0 }, weight_sum }
}

// Scaling a model doesn't change the weights, and this scale keeps the equations balanced whatever
// the unit of thickness. A survey that's flat has a sill of zero, and so no equations at all. It
// gets the weights of its model's shape alone.
fn with_unit_sill(fitted: Model) -> Model {
  nugget = if fitted.sill() > 0.0 { fitted.nugget / fitted.sill() } else { 0.0 }
  Model { ..fitted, nugget, partial_sill: 1.0 - nugget }
}

// Returns a weight for each site, and the Lagrange multiplier. There's an equation for each site,
// and a last one which says that the weights add up to one.
fn solve_weights(sites: [ScaledSite], unit: Model, to_target: [F64]) -> (List<F64>, F64) {
  count = sites.size
  var equations = List.filled(count + 1, List.filled(count + 2, 1.0))
  for i, site in sites {
    for j in 0..=i {
      between = unit.semivariance(site.at.distance_to(sites[j].at))
      equations[i][j] = between
      equations[j][i] = between
    }

    equations[i][count + 1] = to_target[i]
  }

  equations[count][count] = 0.0
  var unknowns = solve(equations)
  multiplier = unknowns.remove(count)
  (unknowns, multiplier)
}

// Gaussian elimination with partial pivoting. Each row has its coefficients, and then its total.
fn solve(take rows: List<List<F64>>) -> List<F64> {
  size = rows.size
  for column in 0..size {
    largest = rows[column..].find_max_by(row => row[column].abs()) else panic("a row is left")
    rows.swap(column, column + largest)
    if rows[column][column] == 0.0 { fail Unsolvable {} }
    for below in column + 1..size {
      rows.edit_two(column, below, (pivot, row) => {
        subtract_multiple(edit row[column..], pivot[column..], row[column] / pivot[column])
      })
    }
  }

  var unknowns = List.filled(size, 0.0)
  for i in reverse 0..size {
    row = rows[i]
    unknowns[i] = (row[size] - dot(row[i + 1..size], unknowns[i + 1..])) / row[i]
  }

  unknowns
}

fn subtract_multiple(edit row: [F64], other: [F64], factor: F64) {
  require row.size == other.size

  for i in 0..row.size { row[i] -= factor * other[i] }
}

fn dot(left: [F64], right: [F64]) -> F64 {
  require left.size == right.size

  var total = 0.0
  for i in 0..left.size { total += left[i] * right[i] }
  total
}

import ./model { Shape }
import ./samples { deposit, point, sites_of }
import ./scale { Scale }

fn linear_sites(rows: [(F64, F64, F64)]) -> List<ScaledSite> {
  Scale.linear.applied_to(sites_of(rows))
}

// From Isaaks and Srivastava, An Introduction to Applied Geostatistics, chapter 12.
test "matches the textbook's worked example" {
  sites = linear_sites([
    (61.0, 139.0, 477.0),
    (63.0, 140.0, 696.0),
    (64.0, 129.0, 227.0),
    (68.0, 128.0, 646.0),
    (71.0, 140.0, 606.0),
    (73.0, 141.0, 791.0),
    (75.0, 128.0, 783.0),
  ])

  fitted = Model { shape: :exponential, nugget: 0.0, partial_sill: 10.0, range: 10.0 }
  found = estimate(sites, fitted, point(65.0, 137.0))
  expect found.value.is_near(592.7, 0.05) and found.variance.is_near(8.96, 0.005)
}

test "with only a nugget, the estimate is the mean" {
  sites = linear_sites([(0.0, 0.0, 1.0), (5.0, 0.0, 2.0), (0.0, 90.0, 4.0), (7.0, 7.0, 9.0)])
  fitted = Model { shape: each(Shape.all), nugget: 8.0, partial_sill: 0.0, range: 50.0 }
  found = estimate(sites, fitted, point(1.0, 1.0))
  expect found.value.is_near(4.0, 1e-12) and found.variance.is_near(8.0 + 8.0 / 4.0, 1e-12)
}

test "the equations themselves give a site its measurement" {
  sites = Scale.linear.applied_to(deposit(12))
  site = sites[each(0..12)]
  fitted = Model { shape: each(Shape.all), nugget: each(0.0, 3.0), partial_sill: 9.0, range: 400.0 }
  found = estimate(sites, fitted, site.at)
  expect found.value.is_near(site.value, 1e-9) and found.variance < 1e-9
}

test "two sites at one place are refused, and not given made-up weights" {
  fitted = Model { shape: :spherical, nugget: 0.0, partial_sill: 1.0, range: 10.0 }
  twins = linear_sites([(0.0, 0.0, 1.0), (0.0, 0.0, 2.0)])
  expect estimate(twins, fitted, point(1.0, 1.0)) fails Unsolvable {}
}

test "a variance that overflows is refused" {
  fitted = Model { shape: :spherical, nugget: 0.0, partial_sill: F64.max_value(), range: 1.0 }
  sites = linear_sites([(0.0, 0.0, 1.0), (10.0, 0.0, 2.0)])
  expect estimate(sites, fitted, point(5.0, 5.0)) fails Unsolvable {}
}

// Sites are in clusters that may be a millimeter across and 200,000 km apart.
type Step = Int where -1 <= it <= 1
data Place { far: (Step, Step), near: (Step, Step) }
type Exponent = Int where -3 <= it <= 9

fn Place.point(self) -> Point {
  point(F64(@far.0) * 9.9e7 + F64(@near.0) * 0.001, F64(@far.1) * 9.9e7 + F64(@near.1) * 0.001)
}

// Only weights that add up to one reproduce a constant, so this doesn't rely on `weight_sum`.
test "an even layer stays even, however badly its sites are placed" (
  first: Place,
  rest: List<Place>,
  target: Place,
  shape: Shape,
  nugget: u8,
  partial_sill: u8,
  exponent: Exponent,
) {
  places = Set.of([first] + rest).keys()
  sites = places.map(place => ScaledSite { at: place.point(), value: 7.0 })
  fitted = Model {
    shape,
    nugget: F64(nugget),
    partial_sill: F64(partial_sill),
    range: 3.0 * 10.0.powi(exponent),
  }

  found = estimate(sites, fitted, target.point())
  expect found.value.is_near(7.0, 7e-9) and 0.0 <= found.variance <= 2.001 * fitted.sill()
}

import sim
import ./model { Shape }
import ./samples { deposit, point, sites_of, square }
import ./scale { ScaleName }

const no_nugget = Model { shape: :spherical, nugget: 0.0, partial_sill: 100.0, range: 300.0 }

test "a cell is measured at a site, zero beyond the edge, and otherwise kriged" {
  sites = sites_of([(0.0, 0.0, 10.0), (100.0, 0.0, 0.1), (500.0, 0.0, 3.0)])
  fitted = Model { ..no_nugget, nugget: each(0.0, 50.0) }
  cells =
    predict(sites, :linear, fitted, square(100.0), [50.0, 100.0, 100.001].map(x => point(x, 0.0)))
  expect cells[0].basis is :kriged and 0.1 < cells[0].thickness < 10.0 and cells[0].variance > 0.0
  expect cells[1] == Cell { basis: :measured, thickness: 0.1, variance: 0.0, weight_sum: 1.0 }
  expect cells[2] == Cell { basis: :beyond_edge, thickness: 0.0, variance: 0.0, weight_sum: none }
}

test "behind a row of bare sites, a value below zero becomes zero and keeps its variance" {
  sites = sites_of([(0.0, 50.0, 90.0), (20.0, 40.0, 0.0), (20.0, 50.0, 0.0), (20.0, 60.0, 0.0)])
  center = point(30.0, 50.0)
  raw = kriging.estimate(Scale.linear.applied_to(sites), no_nugget, center)
  expect raw.value < -1.0

  cell = predict(sites, :linear, no_nugget, square(100.0), [center])[0]
  expect cell.basis is :clipped and cell.thickness == 0.0
  expect cell.variance.is_near(raw.variance, 1e-9)
}

test "a thickness that overflows as it's turned back is refused" {
  sites = sites_of([(0.0, 50.0, 0.0), (20.0, 40.0, 1e6), (20.0, 50.0, 1e6), (20.0, 60.0, 1e6)])
  expect predict(sites, :log(1e-302), no_nugget, square(100.0), [
    point(30.0, 50.0),
  ]) fails Overflow {}
}

test "a cell is kriged from its 32 nearest sites" {
  sites = deposit(each(5, 32, 80))
  center = point(each(210.0, 480.0), each(333.0, 505.0))
  fitted = Model { ..no_nugget, shape: :exponential, range: 900.0 }
  cell = predict(sites, :linear, fitted, square(1000.0), [center])[0]
  by_distance = sites.sorted_by(site => site.at.distance_to(center))
  expected = kriging.estimate(Scale.linear.applied_to(by_distance.first_items(32)), fitted, center)
  expect cell.thickness == expected.value and cell.variance == expected.variance
}

test "a site is predicted just as a cell would be, had it not been surveyed" {
  sites = deposit(each(3, 33, 34, 80))
  scale = each(Scale.linear, Scale.log(0.5))
  fitted = Model { ..no_nugget, shape: :exponential, nugget: each(0.0, 20.0), range: 900.0 }
  for i, thickness in predict_from_others(sites, scale, fitted, sites) {
    others = sites[..i] + sites[i + 1..]
    expect thickness == predict(others, scale, fitted, square(1000.0), [sites[i].at])[0].thickness
  }
}

type SiteCount = Int where 3 <= it <= 70
type OddOnes = List<u8> where it.size <= 2

// The layer is even but for a few sites, so some points have those among their nearest and some
// don't. A thinner one gives the log scale an offset that isn't the layer's thickness.
test "a cell or a site whose 32 nearest sites agree gets exactly their thickness" (
  count: SiteCount,
  seed: u8,
  level: u8,
  odd_ones: OddOnes,
  name: ScaleName,
  shape: Shape,
  nugget: u8,
) {
  unit = sim.one_of([1.0, 0.1, 2.54, 1e-3, 1e-300, 3000.0])
  var sites = deposit(count, seed).map(site => Site { ..site, thickness: unit * F64(level) })
  for i, thickness in odd_ones { sites[i].thickness = unit * F64(thickness) }
  scale = Scale(name, sites)
  fitted = Model { shape, nugget: F64(nugget) / 100.0, partial_sill: 1.0, range: 600.0 }

  centers = List.filled_by(16, i => point(300.0 * F64(i % 4), 300.0 * F64(i / 4)))
  for i, cell in predict(sites, scale, fitted, square(1000.0), centers) {
    if sites.any(site => site.at == centers[i]) { continue }
    if agreed_near(centers[i], sites) is some(thickness) {
      expect cell.thickness == thickness and cell.basis is :kriged
    }
  }

  for i, predicted in predict_from_others(sites, scale, fitted, sites) {
    if agreed_near(sites[i].at, sites[..i] + sites[i + 1..]) is some(thickness) {
      expect predicted == thickness
    }
  }
}

// What the 32 nearest sites measured, if they all measured the same.
fn agreed_near(at: Point, sites: [Site]) -> F64? {
  by_distance = sites.sorted_by(site => site.at.distance_to(at))
  thicknesses = by_distance.first_items(32).map(site => F64(site.thickness)).sorted()
  if thicknesses.first() == thicknesses.last() { thicknesses.first() } else { none }
}

import ./samples { deposit, sites_of }
import ./scale { Scale }

fn bins_of(sites: [Site], max_distance: Distance, bin_count: BinCount) -> List<Bin> {
  var tally = Tally.new(max_distance, bin_count)
  tally.add_sites(Scale.linear.applied_to(sites), sites.size)
  tally.bins()
}

test "a transect that's worked by hand" {
  sites = sites_of([(0.0, 0.0, 9.0), (10.0, 0.0, 7.0), (20.0, 0.0, 3.0), (40.0, 0.0, 2.0)])

  // No pair is under 10 m apart, one is exactly 30 m apart, and the one at 40 m is left out.
  expect bins_of(sites, 30.0, 3) == [
    Bin { from: 10.0, to: 20.0, pairs: 2, mean_distance: 10.0, semivariance: (4.0 + 16.0) / 4.0 },
    Bin {
      from: 20.0,
      to: 30.0,
      pairs: 3,
      mean_distance: 70.0 / 3.0,
      semivariance: (36.0 + 1.0 + 25.0) / 6.0,
    },
  ]
}

test "each pair is counted once, however the work is divided" (
  part: BinCount,
  bin_count: BinCount,
) {
  sites = deposit(60)
  var tally = Tally.new(2000.0, bin_count)
  while tally.sites_done < sites.size { tally.add_sites(Scale.linear.applied_to(sites), part) }
  expect tally.bins() == bins_of(sites, 2000.0, bin_count)
  expect tally.bins().sum(bin => bin.pairs) == 60 * 59 / 2
  expect tally.bins().all(bin => bin.from <= bin.mean_distance < bin.to)
}

test "the default distance always takes in a pair" {
  sites = deposit(each(2, 3, 29, 30, 100), each(1, 2, 3))
  expect not bins_of(sites, default_max_distance(sites), 15).is_empty()
}

// The pairs that are two steps apart each way are exactly twelve bins apart.
test "a lattice's bins hold the same pairs, whatever its spacing" {
  spacing = each(25.0, 10.0)
  sites = sites_of(List.filled_by(36, i => (spacing * F64(i % 6), spacing * F64(i / 6), 1.0)))
  bins = bins_of(sites, default_max_distance(sites), 15)
  expect bins.map(bin => bin.pairs) == [60, 50, 48, 80, 68, 60]
}

// On a small lattice, pairs are often exactly on a border, or exactly `max_distance` apart.
type Steps = Int where 0 <= it <= 8
type Millimeters = Int where 1 <= it <= 1_000_000_000

test "each pair is in the bin that exact arithmetic gives it" (
  places: List<(Steps, Steps)>,
  spacing: Millimeters,
  reach: (Steps, Steps),
  bin_count: BinCount,
) {
  reach_squared = reach.0.pow(2) + reach.1.pow(2)
  if reach_squared == 0 { return }

  var expected = List.filled(bin_count, 0)
  for i, (x, y) in places {
    for (other_x, other_y) in places[..i] {
      squared = (x - other_x).pow(2) + (y - other_y).pow(2)
      if squared > reach_squared { continue }
      expected[min((squared * bin_count.pow(2) / reach_squared).isqrt(), bin_count - 1)] += 1
    }
  }

  step = F64(spacing) / 1000.0
  sites = sites_of(places.map(((x, y)) => (step * F64(x), step * F64(y), 1.0)))
  var tally = Tally.new(step * F64(reach_squared).sqrt(), bin_count)
  tally.add_sites(Scale.linear.applied_to(sites), sites.size)
  expect tally.sums.map(sums => sums.pairs) == expected
}

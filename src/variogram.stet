// The empirical variogram: how much thicknesses differ, by the distance between their sites.
import json { Json }
import ./plane { Bounds }
import ./scale { ScaledSite }
import ./site { Site }

pub type BinCount = Int where 1 <= it <= 100
pub type Distance = F64 where 0.001 <= it <= 1e9

// The pairs of sites that are at least `from` apart and less than `to`. The last bin includes `to`.
pub data Bin is Json {
  from: F64,
  to: F64,
  pairs: Int,
  mean_distance: F64,
  semivariance: F64,  // half of the mean squared difference, on the run's scale
}

// Pairs that span over half of a survey only compare its margins, so they're usually left out. A
// small survey has too few pairs to spare any.
pub fn default_max_distance(sites: [Site]) -> Distance {
  require sites.size >= 2

  bounds = Bounds.around(sites.map(site => site.at))
  diagonal = bounds.low.distance_to(bounds.high)
  if sites.size < 30 { diagonal } else { diagonal / 2.0 }
}

pub fn farthest_from_mean(sites: [Site]) -> Site {
  require sites.size > 0

  x = sites.sum(site => F64(site.at.x)) / F64(sites.size)
  y = sites.sum(site => F64(site.at.y)) / F64(sites.size)
  sites.max_by(site => (F64(site.at.x) - x).hypot(F64(site.at.y) - y)) else panic("there's a site")
}

pub data Sums { pairs: Int = 0, distance: F64 = 0.0, squared_difference: F64 = 0.0 }

// A dense survey has hundreds of millions of pairs, so they're added up a part at a time.
pub data Tally { max_distance: Distance, sums: List<Sums>, sites_done: Int = 0 }

pub fn Tally.new(max_distance: Distance, bin_count: BinCount) -> Tally {
  Tally { max_distance, sums: List.filled(bin_count, Sums {}) }
}

// On a lattice, many pairs are exactly on a bin's border, and rounding mustn't choose their side.
// So a distance that's within this fraction of a border is on it.
const border_margin = 1e-12

// Pairs each of the next `count` sites with every site before it.
pub fn Tally.add_sites(edit self, sites: [ScaledSite], count: Size) {
  end = min(@sites_done + count, sites.size)
  bin_count = @sums.size
  reach = @max_distance * (1.0 + border_margin)
  bins_per_meter = F64(bin_count) / @max_distance * (1.0 + border_margin)
  for i in @sites_done..end {
    site = sites[i]
    for earlier in sites[..i] {
      distance = site.at.distance_to(earlier.at)
      if distance > reach { continue }
      difference = site.value - earlier.value

      // A pair that's exactly `max_distance` apart goes in the last bin.
      edit sums = @sums[(distance * bins_per_meter).to_int_clamped(0, bin_count - 1)]
      sums.pairs += 1
      sums.distance += distance
      sums.squared_difference += difference * difference
    }
  }

  @sites_done = end
}

// Leaves out the bins that have no pairs.
pub fn Tally.bins(self) -> List<Bin> {
  var bins = List<Bin>()
  for index, sums in @sums {
    if sums.pairs == 0 { continue }
    bins.push(Bin {
      from: @max_distance * F64(index) / F64(@sums.size),
      to: @max_distance * F64(index + 1) / F64(@sums.size),
      pairs: sums.pairs,
      mean_distance: sums.distance / F64(sums.pairs),
      semivariance: sums.squared_difference / F64(2 * sums.pairs),
    })
  }

  bins
}

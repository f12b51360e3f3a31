// Finds the sites that are nearest to a point, without measuring to all of a dense survey's.
import ./plane { Bounds, Point }
import ./site { Site }

// Sites that lie close together.
type Patch { bounds: Bounds, sites: List<Site> }

pub type SiteIndex { patches: List<Patch> }

// Cuts the survey into strips from west to east, and each strip into patches from south to north.
// There are about as many patches as there are sites in each.
pub fn SiteIndex.new(sites: [Site]) -> SiteIndex {
  patch_size = sites.size.isqrt() + 1
  strip_size = patch_size * (patch_size.isqrt() + 1)
  from_west = sites.sorted_by(site => site.at.x)
  var patches = List<Patch>()
  for strip in from_west.chunks(strip_size) {
    from_south = strip.sorted_by(site => site.at.y)
    for patch in from_south.chunks(patch_size) {
      patches.push(Patch { bounds: Bounds.around(patch.map(site => site.at)), sites: patch })
    }
  }

  SiteIndex { patches }
}

// Returns `count` sites, or all of them if there are fewer, with the nearest first. A tie goes to
// the earlier line of the survey.
pub fn SiteIndex.nearest(self, target: Point, count: Size) -> List<Site> {
  require count > 0

  var by_distance = List.filled_by(@patches.size, i => (@patches[i].bounds.distance_to(target), i))
  by_distance.sort_by(((distance, _)) => distance)

  var found = List<(F64, Site)>(), reach = F64.infinity()
  for (patch_distance, i) in by_distance {
    if patch_distance > reach { break }
    for site in @patches[i].sites {
      distance = site.at.distance_to(target)
      if distance > reach { continue }
      place = found.partition_point(((other_distance, other)) => {
        other_distance < distance or (other_distance == distance and other.line < site.line)
      })

      found.insert(place, (distance, site))
      found.truncate(count)
      if found.size == count { reach = found[count - 1].0 }
    }
  }

  found.map(((_, site)) => site)
}

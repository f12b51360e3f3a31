// Finds where a submitted edge disagrees with its survey, by leaving out sites that found ash.
part conflicts_spec

import ./edge { Edge }
import ./grid { Grid }
import ./site { Site }

// The sites that found ash where the edge says that there's none.
pub fn ash_beyond_edge(sites: [Site], edge: Edge) -> List<Site> {
  sites.filter(site => site.thickness > 0.0 and not edge.encloses(site.at))
}

// Finds a site whose cell would have to be both its measurement and zero.
pub fn contradiction(sites: [Site], edge: Edge, grid: Grid) -> Site? {
  claim if result is none { are_compatible(sites, edge, grid) }
  claim if result is some(site) {
    sites.has(site)
      and site.thickness > 0.0
      and not edge.surrounds(site.at)
      and grid.has_center(site.at)
  }

  try sites.first_where(site => {
    site.thickness > 0.0 and grid.has_center(site.at) and not edge.encloses(site.at)
  })
}

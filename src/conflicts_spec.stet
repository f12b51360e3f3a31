// What it means for an edge to agree with a survey. Only proofs use this.
part of conflicts

// No cell has to be both a site's measurement and zero.
pub spec fn are_compatible(sites: [Site], edge: Edge, grid: Grid) -> Bool {
  opaque
  every number in 0..grid.cell_count() {
    every site in sites {
      if site.at == grid.center(number) and not edge.surrounds(site.at) { site.thickness == 0.0 }
    }
  }
}

// Some site found ash, and none of those that did is within the edge.
pub spec fn misses_the_ash(sites: [Site], edge: Edge) -> Bool {
  opaque
  (any site in sites { site.thickness > 0.0 }) and every site in sites {
    if site.thickness > 0.0 { not edge.surrounds(site.at) }
  }
}

// Sites that are equal may still differ in the sign of a zero, so a proof can't just swap them.
pub proof fn equal_sites_are_compatible(sites: [Site], others: [Site], edge: Edge, grid: Grid) {
  claim if sites == others and are_compatible(sites, edge, grid) {
    are_compatible(others, edge, grid)
  }
}

import ./samples { point, sites_of, square }

test "ash beyond the edge is a contradiction only at a cell's center" {
  sites = sites_of([(50.0, 50.0, 9.0), (150.0, 0.0, 0.0), (125.0, 0.0, 2.0)])
  edge = square(100.0)
  expect ash_beyond_edge(sites, edge) == [sites[2]]
  expect contradiction(sites, edge, Grid(point(0.0, 0.0), 50, 4, 4)) is none
  expect contradiction(sites, edge, Grid(point(0.0, 0.0), 25, 8, 8)) == sites[2]
}

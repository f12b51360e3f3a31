import ./samples { deposit, point, sites_of }

fn by_sorting(sites: [Site], target: Point, count: Size) -> List<Site> {
  copy sites.sorted_by(site => site.at.distance_to(target)).first_items(count)
}

// There are few positions, so that distances often tie.
type Small = Int where -6 <= it <= 6
type Count = Int where 1 <= it <= 12

test "finds what sorting every site would" (
  places: List<(Small, Small)>,
  x: Small,
  y: Small,
  count: Count,
) {
  sites = sites_of(places.map(place => (F64(place.0), F64(place.1), 1.0)))
  target = point(F64(x), F64(y))
  expect SiteIndex.new(sites).nearest(target, count) == by_sorting(sites, target, count)
}

test "does so in a dense survey, from inside it and from far away" {
  sites = deposit(2_000)
  target = point(each(-5e4, 3.0, 512.0), each(0.0, 700.0, 1e6))
  expect SiteIndex.new(sites).nearest(target, 32) == by_sorting(sites, target, 32)
}

// What it means to be within the edge. Only proofs use this.
part of edge

// The point is on a side, or an odd number of sides pass to its north. `encloses` looks east and
// shares no code with this, so one slip can't be in both.
pub spec fn Edge.surrounds(self, point: Point) -> Bool {
  sides_through(@corners, point, @corners.size) > 0
    or sides_north_of(@corners, point, @corners.size) % 2 == 1
}

// How many millimeters east and north of some point a corner is.
spec data Offset { east: Int, north: Int }

// Corner -1 is the last one, so side `i` always goes from corner `i - 1` to corner `i`.
spec fn offset(corners: [Point], number: Int, point: Point) -> Offset {
  corner = corners.get(if number < 0 { corners.size - 1 } else { number }) else point
  Offset { east: corner.x.units - point.x.units, north: corner.y.units - point.y.units }
}

spec fn passes_through(a: Offset, b: Offset) -> Bool {
  a.east * b.north == a.north * b.east
    and min(a.east, b.east) <= 0 <= max(a.east, b.east)
    and min(a.north, b.north) <= 0 <= max(a.north, b.north)
}

spec fn passes_north(a: Offset, b: Offset) -> Bool {
  (a.east <= 0 < b.east and a.north * b.east > a.east * b.north)
    or (b.east <= 0 < a.east and b.north * a.east > b.east * a.north)
}

// These two look at the first `count` sides.
spec fn sides_through(corners: [Point], point: Point, count: Int) -> Int {
  range_list(0, count)
    .count(i => passes_through(offset(corners, i - 1, point), offset(corners, i, point)))
}

spec fn sides_north_of(corners: [Point], point: Point, count: Int) -> Int {
  range_list(0, count)
    .count(i => passes_north(offset(corners, i - 1, point), offset(corners, i, point)))
}

spec fn passes_east(a: Offset, b: Offset) -> Bool {
  (a.north <= 0 < b.north and a.east * b.north > a.north * b.east)
    or (b.north <= 0 < a.north and b.east * a.north > b.north * a.east)
}

spec fn is_northeast(corner: Offset) -> Bool { corner.east > 0 and corner.north > 0 }

// Why looking east and looking north agree. Those two lines bound the quarter of the map that's
// northeast of the point, and a side enters or leaves it if it crosses just one of them. The edge
// ends where it began, so it does that an even number of times.
proof fn crosses_a_border(a: Offset, b: Offset) {
  claim if not passes_through(a, b) {
    (passes_east(a, b) != passes_north(a, b)) == (is_northeast(a) != is_northeast(b))
  }
}

// On the one shape where the answer is obvious, it's the obvious one.
pub proof fn a_rectangle_surrounds_its_area(edge: Edge, low: Point, high: Point, point: Point) {
  require low.x <= high.x and low.y <= high.y
  require edge.corners == [low, Point { x: high.x, y: low.y }, high, Point { x: low.x, y: high.y }]

  claim edge.surrounds(point) == (low.x <= point.x <= high.x and low.y <= point.y <= high.y)
}

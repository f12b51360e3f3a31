// The deposit's mapped edge: a polygon, whose last corner joins its first.
part edge_spec

import ./plane { Point }

pub const max_corners = 10_000

pub data Edge { corners: List<Point> } where 3 <= corners.size <= max_corners

// A point on the edge itself is part of the deposit. Any other is inside if a line going east from
// it crosses the edge an odd number of times.
pub fn Edge.encloses(self, point: Point) -> Bool {
  claim result == @surrounds(point)

  // Whatever the shape, its own corners are in, and a point that's past all of them is out.
  claim if @corners.has(point) { result }
  claim if @corners.all(corner => corner.x < point.x) { not result }
  claim if @corners.all(corner => corner.x > point.x) { not result }
  claim if @corners.all(corner => corner.y < point.y) { not result }
  claim if @corners.all(corner => corner.y > point.y) { not result }

  var is_inside = false, from = @corners[@corners.size - 1]
  for i, to in @corners {
    invariant from == @corners[if i == 0 { @corners.size - 1 } else { i - 1 }]
    invariant sides_through(@corners, point, i) == 0
    invariant (is_inside != (sides_north_of(@corners, point, i) % 2 == 1))
      == (is_northeast(offset(@corners, -1, point)) != is_northeast(offset(@corners, i - 1, point)))

    spec a = offset(@corners, i - 1, point)
    spec b = offset(@corners, i, point)
    proof crosses_a_border(a, b)  // edge_spec.stet says why this matters.
    (south, north) = if from.y <= to.y { (from, to) } else { (to, from) }
    from = to
    if point.y < south.y or point.y > north.y { continue }
    turn = cross_product(south, north, point)
    spec area = a.east * b.north - a.north * b.east
    prove turn == if a.north <= b.north { area } else { -area }
    if turn == 0 and min(south.x, north.x) <= point.x <= max(south.x, north.x) { return true }

    // A side doesn't include its northern end, so a line through a corner isn't counted twice.
    if turn > 0 and point.y < north.y { is_inside = not is_inside }
  }

  is_inside
}

// This is positive if `point` is to the left of the line from `from` to `to`, and 0 if it's on it.
fn cross_product(from: Point, to: Point, point: Point) -> i128 {
  i128((to.x - from.x).units) * i128((point.y - from.y).units)
    - i128((to.y - from.y).units) * i128((point.x - from.x).units)
}

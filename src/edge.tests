import math { tau }
import ./samples { point }

test "a notched polygon encloses its inside and its outline, whichever way it's listed" {
  var corners = [(0, 0), (6, 0), (8, 2), (6, 4), (5, 4), (3, 2), (1, 4), (0, 4)].map(
    ((x, y)) => point(F64(x), F64(y))
  )
  if each(false, true) { corners.reverse() }
  if each(false, true) { corners.push(corners[0]) }

  edge = Edge { corners }
  picture = List.filled_by(7, row => {
    List
      .filled_by(11, column => edge.encloses(point(F64(column - 1), F64(5 - row))))
      .map(is_inside => if is_inside { "#" } else { "." })
      .join("")
  })

  expect picture == [
    "...........",
    ".##...##...",
    ".###.####..",
    ".#########.",
    ".########..",
    ".#######...",
    "...........",
  ]
}

test "a millimeter counts, on the longest side there can be" {
  edge = Edge { corners: [point(-1e8, -1e8), point(1e8, 1e8), point(1e8, -1e8)] }
  expect edge.encloses(point(0.007, 0.007)) and not edge.encloses(point(0.007, 0.008))
}

type Small = Int where -4 <= it <= 4
type Place = (Small, Small)

fn area(a: Place, b: Place, c: Place) -> Int {
  (a.0 * (b.1 - c.1) + b.0 * (c.1 - a.1) + c.0 * (a.1 - b.1)).abs()
}

test "a point is in a triangle if the three that it makes add up to it" (
  a: Place,
  b: Place,
  c: Place,
  p: Place,
) {
  if area(a, b, c) == 0 { return }
  edge = Edge { corners: [a, b, c].map(((x, y)) => point(F64(x), F64(y))) }
  adds_up = area(p, b, c) + area(a, p, c) + area(a, b, p) == area(a, b, c)
  expect edge.encloses(point(F64(p.0), F64(p.1))) == adds_up
}

// How many times the outline goes around `p`, by adding up angles. It's none if `p` is on it.
fn times_circled(outline: [Place], p: Place) -> Int? {
  var angle = 0.0
  for i, from in outline {
    to = outline[(i + 1) % outline.size]
    a = (from.0 - p.0, from.1 - p.1)
    b = (to.0 - p.0, to.1 - p.1)
    (cross, dot) = (a.0 * b.1 - a.1 * b.0, a.0 * b.0 + a.1 * b.1)
    if cross == 0 and dot <= 0 { return none }
    angle += F64(cross).atan2(F64(dot))
  }

  (angle / tau).round().to_int() else panic("an angle is finite")
}

// These outlines may cross themselves, double back, repeat a corner or have no area.
test "any outline encloses what it touches or circles an odd number of times" (
  first: [Place; 3],
  rest: List<Place>,
) {
  outline = rest + first
  edge = Edge { corners: outline.map(((x, y)) => point(F64(x), F64(y))) }
  for x in -4..=4 {
    for y in -4..=4 {
      is_within = if times_circled(outline, (x, y)) is some(times) { times % 2 != 0 } else { true }
      expect edge.encloses(point(F64(x), F64(y))) == is_within
    }
  }
}

test "the middle of a five-pointed star is circled twice, and so is outside" {
  corners = [(0, 10), (6, -8), (-10, 3), (10, 3), (-6, -8)].map(((x, y)) => point(F64(x), F64(y)))
  star = Edge { corners }
  expect star.encloses(point(0.0, 7.0)) and not star.encloses(point(0.0, 0.0))
}

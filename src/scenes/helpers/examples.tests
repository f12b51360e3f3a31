// The surveys that the scenes about several subjects share.

// The sites are `step` meters apart from (0, 0), row by row from the south.
pub fn lattice(columns: Size, rows: Size, step: Int, thickness_at: fn(Int, Int) -> F64) -> Text {
  var file = "x,y,thickness\n"
  for number in 0..columns * rows {
    (x, y) = (number % columns * step, number / columns * step)
    file.add("{x},{y},{thickness_at(x, y)}\n")
  }

  file
}

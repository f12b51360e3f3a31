// The surveys and runs that the scenes about several subjects share.
import ./api { Grid, NewRun, square_edge }

// The square's corners have 0, 2, 6 and 14, times `unit`.
pub fn square_survey(unit: F64 = 1.0) -> Text {
  "x,y,thickness\n0,0,0\n100,0,{2.0 * unit}\n0,100,{6.0 * unit}\n100,100,{14.0 * unit}\n"
}

// The four corner cells are on the square's sites, and the edge is the border of the cells.
pub const square_run = NewRun {
  grid: Grid { x: 0.0, y: 0.0, cell_size: 50.0, columns: 3, rows: 3 },
  edge: square_edge(from: -25.0, to: 125.0),
  bins: 1,
  max_distance: 150.0,
}

pub const square_log_run = NewRun { ..square_run, scale: "log" }

// The ash thins to nothing toward the east.
pub const transect_survey =
  "x,y,thickness\n0,0,40\n100,0,10\n200,0,2.5\n300,0,0\n400,0,0\n100,100,4\n300,100,0"

// The cells are between the transect's sites, and the last is beyond the edge.
pub const transect_log_run = NewRun {
  grid: Grid { x: 50.0, y: 0.0, cell_size: 100.0, columns: 5, rows: 1 },
  edge: [(-20.0, -50.0), (420.0, -50.0), (420.0, 120.0), (-20.0, 120.0)],
  scale: "log",
}

// The thinnest ash is at a distal site, far from the other four.
pub const distal_survey = "x,y,thickness\n0,0,12\n100,0,7.5\n0,100,6\n100,100,2\n500,500,0.25\n"

// The edge leaves out the distal site, and the cell size isn't a whole number of millimeters.
pub const distal_log_run = NewRun {
  grid: Grid { x: 0.0, y: 0.0, cell_size: 33.3333, columns: 4, rows: 1 },
  edge: square_edge(from: -20.0, to: 180.0),
  scale: "log",
}

// The sites are `step` meters apart from (0, 0), row by row from the south.
pub fn lattice(columns: Size, rows: Size, step: Int, thickness_at: fn(Int, Int) -> F64) -> Text {
  var file = "x,y,thickness\n"
  for number in 0..columns * rows {
    (x, y) = (number % columns * step, number / columns * step)
    file.add("{x},{y},{thickness_at(x, y)}\n")
  }

  file
}

import sim
import ./samples { deposit, point, sites_of, square }
import ./scale { ScaleName }
import ./survey_file

fn plan_for(sites: [Site], grid: Grid, shape: Shape? = none, scale: ScaleName = :linear) -> Plan {
  Plan {
    grid,
    shape,
    bin_count: 15,
    max_distance: variogram.default_max_distance(sites),
    scale: Scale(scale, sites),
    is_assessed: true,
  }
}

fn one_cell() -> Grid { Grid(point(0.0, 0.0), 1, 1, 1) }

// A run's last stage, and all that its turns returned to be saved.
data Outcome { stage: Stage, cells: List<Cell>, predictions: List<F64> }

fn finish(plan: Plan, sites: [Site], edge: Edge) -> Outcome {
  var stage = plan.first_stage(), cells = List<Cell>(), predictions = List<F64>()
  while not stage.is_finished() {
    turn = take_turn(plan, stage, sites, edge)
    if turn.block is some(block) {
      expect block.first == cells.size and block.cells.size <= cells_per_turn
      cells.extend(block.cells)
    }

    if turn.predictions is some(more) { predictions.extend(more.thicknesses) }
    stage = turn.next
  }

  Outcome { stage, cells, predictions }
}

// The run has to be done.
fn Outcome.analysis(self) -> Analysis {
  :done(analysis) = @stage else panic("the run failed")
  analysis
}

// Sites and cells share a small lattice, so they're often in line, tied or on top of each other.
type Small = Int where 0 <= it <= 5

// Reads drawn rows as a file, so that a repeated position is dropped. Each has x, y and a thickness
// in multiples of `unit`. Returns none if that leaves too few sites for a run.
fn drawn_survey<Meters: Shown + Plain>(
  rows: [(Meters, Meters, u8)],
  unit: F64 = 1.0,
) -> List<Site>? {
  lines = rows.map(((x, y, thickness)) => "\n{x},{y},{F64(thickness) * unit}")
  sites = survey_file.read("x,y,thickness{lines.join("")}").sites
  if sites.size < min_sites { none } else { sites }
}

// Whether the sites differ, and some pairs are binned, but none of those pairs differs. A
// difference that's too small to square counts as none.
fn bins_miss_every_difference(plan: Plan, sites: [Site]) -> Bool {
  if sites.all(site => site.thickness == sites[0].thickness) { return false }
  scaled = plan.scale.applied_to(sites)
  var squares = List<F64>()
  for i, site in scaled {
    for other in scaled[..i] {
      if site.at.distance_to(other.at) > plan.max_distance { continue }
      squares.push((site.value - other.value).powi(2))
    }
  }

  squares.max() == 0.0
}

test "the map of a noisy survey is close to the deposit that it came from" {
  sites = deposit(600)
  grid = Grid(point(50.0, 50.0), 100, 10, 10)
  run = finish(plan_for(sites, grid, scale: each(ScaleName.all)), sites, square(1000.0))
  expect run.stage is :done(_) and run.cells.size == 100
  for number, cell in run.cells {
    center = grid.center(number)
    truth = 50.0 * (-((F64(center.x) - 200.0) / 2.0).hypot(F64(center.y) - 500.0) / 150.0).exp()
    expect cell.thickness.is_near(truth, 0.15 * truth)
  }
}

test "a grid that takes several turns has each cell once, in its place" {
  sites = deposit(5)
  grid = Grid(point(0.0, 0.0), 25, each(40, 41), 50)
  run = finish(plan_for(sites, grid), sites, square(1000.0))
  analysis = run.analysis()
  centers = List.filled_by(grid.cell_count(), number => grid.center(number))
  expect run.cells
    == prediction.predict(sites, :linear, analysis.used.model, square(1000.0), centers)
}

test "the totals count each cell once, however many turns the grid takes" {
  sites = deposit(5)
  grid = Grid(point(0.0, 0.0), 25, each(1, 40, 41), 50)
  plan = Plan { ..plan_for(sites, grid, scale: each(ScaleName.all)), isopachs: [0.1, 5.0, 9.0] }
  run = finish(plan, sites, square(1000.0))
  totals = run.analysis().totals else panic("the run has no totals")
  expect totals.volume.is_near(625.0 * run.cells.sum(cell => cell.thickness), 1e-12 * totals.volume)
  expect totals.isopachs.map(isopach => isopach.cells)
    == plan.isopachs.map(thickness => run.cells.count(cell => cell.thickness >= thickness))
}

test "the check has each site once, in its place, and ignores the edge" {
  sites = deposit(each(3, 500, 501))
  plan = plan_for(sites, one_cell(), scale: :log)
  run = finish(plan, sites, square(9.0))
  (analysis, predicted) = (run.analysis(), run.predictions)
  expect predicted == prediction.predict_from_others(sites, plan.scale, analysis.used.model, sites)
  squares = List.filled_by(sites.size, i => (predicted[i] - sites[i].thickness).powi(2))
  score = analysis.score else panic("the run has no score")
  expect score.rmse().is_near((squares.sum() / F64(sites.size)).sqrt(), 1e-12)
  expect score.with_ash == sites.size
}

test "the shape that's asked for is used, and otherwise the better fit" {
  sites = deposit(40, each(1, 2, 3))
  wanted: Shape? = each(none, some(Shape.spherical), some(Shape.exponential))
  analysis = finish(plan_for(sites, one_cell(), wanted), sites, square(9.0)).analysis()
  expect analysis.fits.map(fit => fit.model.shape) == [:spherical, :exponential]
  match wanted {
    some(shape) => expect analysis.used.model.shape == shape
    none => expect analysis.fits.all(fit => analysis.used.error <= fit.error)
  }
}

test "a run fails if no pair is near enough to bin" {
  sites = deposit(5)
  plan = Plan { ..plan_for(sites, one_cell()), max_distance: 0.5 }
  expect finish(plan, sites, square(9.0)).stage == :failed(:no_pairs)
}

test "a run fails if its sites differ by too little to give a sill" {
  (name, first, second) =
    each((ScaleName.linear, 1e-200, 2e-200), (ScaleName.log, 1e6, 999_999.9999999999))
  sites = sites_of([(0.0, 0.0, first), (1.0, 0.0, second), (0.0, 900.0, 1e-200)])
  plan = Plan { ..plan_for(sites, one_cell(), scale: name), max_distance: 5.0 }
  expect finish(plan, sites, square(9.0)).stage == :failed(:no_difference)
}

test "any survey's map keeps the spec's rules" (rows: List<(Small, Small, u8)>, shape: Shape?) {
  unit = sim.one_of([0.0, 1e-160, 1.0, 3000.0])
  sites = drawn_survey(rows, unit) else return
  grid = Grid(point(0.0, 0.0), 1, 7, 7)
  run = finish(plan_for(sites, grid, shape), sites, square(5.0))
  analysis = run.analysis()
  expect analysis.fits.all(
    fit => 0.0 <= fit.model.nugget <= fit.model.sill() and fit.model.range > 0.0
  )
  for number, cell in run.cells {
    expect 0.0 <= cell.thickness < 1e7 and 0.0 <= cell.variance < 1e14
    if number % 7 == 6 or number / 7 == 6 {
      expect cell.thickness == 0.0
    } else {
      expect cell.weight_sum is some(sum) and sum.is_near(1.0, 1e-9)
    }

    expect sites.all(site => site.at != grid.center(number) or site.thickness == cell.thickness)
  }
}

// There are few thicknesses, so that the near pairs often agree.
type Level = Int where 0 <= it <= 2
type Reach = Int where 1 <= it <= 8

test "a map is certain between its sites just if they all agree" (
  rows: List<(Small, Small, Level)>,
  reach: Reach,
  shape: Shape?,
  name: ScaleName,
) {
  sites = drawn_survey(rows.map(((x, y, level)) => (x, y, u8(level)))) else return
  grid = Grid(point(0.5, 0.5), 1, 5, 5)
  plan = Plan { ..plan_for(sites, grid, shape, name), max_distance: F64(reach) }
  run = finish(plan, sites, square(5.0))
  if bins_miss_every_difference(plan, sites) {
    expect run.stage == :failed(:no_difference)
    return
  }

  expect run.stage is :done(_) | :failed(:no_pairs)
  all_agree = sites.all(site => site.thickness == sites[0].thickness)
  for cell in run.cells {
    bounds = cell.bounds(plan.scale)
    expect (cell.variance == 0.0) == all_agree and (bounds.low == bounds.high) == all_agree
  }
}

// Only the first bin is within the spherical model's range, so many ranges fit equally well.
test "a survey in millimeters gives the same map as in centimeters" {
  rows = [
    (790.0, 750.0, 11.0),
    (130.0, 780.0, 13.0),
    (20.0, 370.0, 19.0),
    (380.0, 260.0, 2.0),
    (900.0, 590.0, 23.0),
  ]

  cells = [1.0, 10.0].map(unit => {
    sites = sites_of(rows.map(((x, y, thickness)) => (x, y, unit * thickness)))
    finish(plan_for(sites, Grid(point(900.0, 600.0), 1, 1, 1)), sites, square(1000.0)).cells[0]
  })

  expect cells[1].thickness.is_near(10.0 * cells[0].thickness, 1e-6)
  expect cells[1].variance.is_near(100.0 * cells[0].variance, 1e-6)
}

test "if both shapes fit exactly, the spherical one is used" {
  sites =
    sites_of([(200.0, 100.0, 15.0), (0.0, 300.0, 6.0), (300.0, 500.0, 14.0), (0.0, 200.0, 5.0)])
  plan = Plan { ..plan_for(sites, one_cell()), bin_count: 2 }
  analysis = finish(plan, sites, square(9.0)).analysis()
  expect analysis.fits.all(fit => fit.error < 1e-9) and analysis.used.model.shape is :spherical
}

// Every one of these sites is a neighbor of every cell, so no tie for the last place is involved.
type FewRows = List<(u8, u8, u8)> where 3 <= it.size <= 32

test "neither the unit of thickness nor the order of the rows changes the fits or the map" (
  rows: FewRows,
  bin_count: BinCount,
) {
  sites = drawn_survey(rows) else return
  unit = sim.one_of([1e-3, 0.1, 2.54, 10.0])
  converted = sites.reversed().map(site => Site { ..site, thickness: unit * site.thickness })
  plan = Plan { ..plan_for(sites, Grid(point(0.5, 0.5), 100, 3, 3)), bin_count }
  (run, converted_run) =
    (finish(plan, sites, square(255.0)), finish(plan, converted, square(255.0)))

  // This is seldom drawn, since every pair of a survey with under 30 sites is binned.
  if bins_miss_every_difference(plan, sites) {
    expect run.stage == :failed(:no_difference) and converted_run.stage == run.stage
    return
  }

  (first, second) = (run.analysis(), converted_run.analysis())
  expect second.used.model.shape == first.used.model.shape
  for i, fit in first.fits {
    (model, other) = (fit.model, second.fits[i].model)
    expect other.range.is_near(model.range, 1e-4 * model.range)
    expect (other.nugget / unit.powi(2)).is_near(model.nugget, 1e-4 * model.sill())
    expect (other.sill() / unit.powi(2)).is_near(model.sill(), 1e-4 * model.sill())
  }

  for i, cell in run.cells {
    other = converted_run.cells[i]
    expect (other.thickness / unit).is_near(cell.thickness, 0.01)
    expect (other.variance / unit.powi(2)).is_near(cell.variance, 1e-4 * first.used.model.sill())
  }
}

test "on either scale, a cell is between its bounds, which at a site are its measurement" (
  rows: List<(Small, Small, u8)>,
  name: ScaleName,
) {
  unit = sim.one_of([0.0, 1e-320, 1e-160, 1.0, 3000.0])
  sites = drawn_survey(rows, unit) else return
  plan = plan_for(sites, Grid(point(0.0, 0.0), 1, 7, 7), scale: name)
  run = finish(plan, sites, square(5.0))
  if bins_miss_every_difference(plan, sites) {
    expect run.stage == :failed(:no_difference)
    return
  }

  expect run.stage is :done(_)
  for number, cell in run.cells {
    bounds = cell.bounds(plan.scale)
    expect 0.0 <= bounds.low <= cell.thickness <= bounds.high and bounds.high.is_finite()
    if sites.first_where(site => site.at == plan.grid.center(number)) is some(site) {
      expect [bounds.low, cell.thickness, bounds.high].all(value => value == site.thickness)
    }
  }
}

test "a log run is a linear run of the logarithms, turned back into thicknesses" {
  sites = deposit(each(5, 501))
  offset = sites.map(site => site.thickness).min() else panic("there's no site")
  logarithms = sites.map(site => Site { ..site, thickness: (1.0 + site.thickness / offset).ln() })
  grid = Grid(point(50.0, 50.0), 300, 4, 4)
  on_log_scale = finish(plan_for(sites, grid, scale: :log), sites, square(1000.0)).cells
  of_logarithms = finish(plan_for(sites, grid), logarithms, square(1000.0)).cells
  expect on_log_scale.size == 16
  for i, cell in on_log_scale {
    expect cell.thickness.is_near(offset * (of_logarithms[i].thickness.exp() - 1.0), 1e-4)
    expect cell.variance.is_near(of_logarithms[i].variance, 1e-6)
  }
}

test "a trace zeroes the thin cells between the sites, and changes nothing else" (
  rows: List<(Small, Small, u8)>,
  name: ScaleName,
  pick: u8,
) {
  unit = sim.one_of([1e-320, 1.0, 3000.0])
  sites = drawn_survey(rows, unit) else return
  plan = Plan { ..plan_for(sites, Grid(point(0.0, 0.0), 1, 7, 7), scale: name), isopachs: [unit] }
  plain = finish(plan, sites, square(5.0))
  if bins_miss_every_difference(plan, sites) {
    expect plain.stage == :failed(:no_difference)
    return
  }

  // It's often some cell's own thickness, so that there's a tie.
  least = Trace.of(plain.cells[Int(pick) % 49].thickness) else (F64(pick) + 1.0) * unit
  traced = finish(Plan { ..plan, trace: least }, sites, square(5.0))
  totals = traced.analysis().totals
  expect traced.analysis() == Analysis { ..plain.analysis(), totals }
  expect totals?.volume == traced.cells.sum(cell => cell.thickness)
  expect totals?.isopachs[0].cells == traced.cells.count(cell => cell.thickness >= unit)

  for number, was in plain.cells {
    cell = traced.cells[number]
    is_on_site = sites.any(site => site.at == plan.grid.center(number))
    if is_on_site or was.thickness == 0.0 or was.thickness >= least {
      expect cell == was
    } else {
      expect cell.basis.label() == "trace" and cell.thickness == 0.0
      expect cell.variance == was.variance and cell.weight_sum == was.weight_sum
      expect cell.bounds(plan.scale).low == 0.0
      expect cell.bounds(plan.scale).high == was.bounds(plan.scale).high
    }
  }
}

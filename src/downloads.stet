// The routes that send results as spreadsheets.
import csv
import error
import server/http { Request, Response, SignedIn }
import server/sheets
import server/verbs { Verbs }
import ./access
import ./cell { Cell }
import ./plane { Point }
import ./run_view
import ./scale { Scale }
import ./shares
import ./state { database }

pub fn add_routes(edit router: http.Router<Text>) {
  router.read("GET /surveys/:survey/fits.csv", fits_sheet)
  router.read("GET /surveys/:survey/runs/:run/variogram.csv", variogram_sheet)
  router.with(http.Options { time_limit: shares.time_limit }, group => {
    group.read("GET /surveys/:survey/runs/:run/check.csv", check_sheet)
  })

  router.with(http.Options { time_limit: 1h }, group => {
    group.stream("GET /surveys/:survey/runs/:run/grid.csv", grid_sheet)
  })
}

fn not_ready() -> error.Error {
  error.conflict("The run hasn't got that far. See its status.", code: "not_ready")
}

// A row for each model of each run that has been fitted.
fn fits_sheet(caller: SignedIn<Text>, request: Request, survey: Str) -> Response {
  database.read(request, state => {
    var sheet = csv.Writer.for_people(',')
    sheet.write_row([
      "run", "bins", "max_distance", "model", "nugget", "sill", "range", "error", "is_used",
      "scale",
    ])
    for (id, run) in access.viewer_for(caller).runs(state, survey) {
      for fit in run_view.fits(run.stage.analysis() else continue) {
        sheet.write_row([
          id,
          "{run.plan.bin_count}",
          "{run.plan.max_distance}",
          fit.model.name,
          "{fit.nugget}",
          "{fit.sill}",
          "{fit.range}",
          "{fit.error}",
          "{fit.is_used}",
          run.plan.scale.name().name,
        ])
      }
    }

    sheets.download("{survey}-fits.csv", sheet)
  })
}

// A row for each bin, with each model's value beside the measured one, ready to be plotted.
fn variogram_sheet(caller: SignedIn<Text>, request: Request, survey: Str, run: Str) -> Response {
  database.read(request, state => {
    stage = access.viewer_for(caller).run(state, survey, run).stage
    analysis = stage.analysis() else fail not_ready()
    var sheet = csv.Writer.for_people(',')
    for name in ["from", "to", "pairs", "mean_distance", "semivariance"] { sheet.write_cell(name) }
    for fit in analysis.fits { sheet.write_cell(fit.model.shape.name) }
    sheet.end_row()
    for bin in analysis.bins {
      for number in [bin.from, bin.to, F64(bin.pairs), bin.mean_distance, bin.semivariance] {
        sheet.write_cell("{number}")
      }

      for fit in analysis.fits {
        sheet.write_cell("{fit.model.semivariance(bin.mean_distance)}")
      }

      sheet.end_row()
    }

    sheets.download("{survey}-{run}-variogram.csv", sheet)
  })
}

// A row for each site, with what the others predict there.
fn check_sheet(caller: SignedIn<Text>, request: Request, survey: Str, run: Str) -> Response {
  shares.one_at_a_time(caller.id, () => database.read(request, state => {
    viewer = access.viewer_for(caller)
    found = viewer.run(state, survey, run)
    if not found.plan.is_assessed {
      fail error.conflict("The run is older than checks are. Submit it again.", code: "no_check")
    }

    if found.stage is not :done(_) { fail not_ready() }
    predicted = viewer.predictions(state, survey, run)
    var sheet = csv.Writer.for_people(',')
    sheet.write_row(["line", "x", "y", "thickness", "predicted"])
    for i, site in viewer.survey_rows(state, survey).sites {
      sheet.write_row([
        "{site.line}",
        "{site.at.x}",
        "{site.at.y}",
        "{site.thickness}",
        "{predicted[i]}",
      ])
    }

    sheets.download("{survey}-{run}-check.csv", sheet)
  }))
}

// A row for each cell. Part of a grid could pass for a whole one, so the run has to be done, and
// the response breaks off if it's deleted meanwhile.
//
// This may be 120 MB, so it's read and sent a block at a time.
fn grid_sheet(
  caller: SignedIn<Text>,
  edit out: http.Stream,
  request: Request,
  survey: Str,
  run: Str,
) {
  found = database.read(request, state => access.viewer_for(caller).run(state, survey, run))
  if found.stage is not :done(_) { fail not_ready() }

  head = http.bytes(200, sheets.content_type, []).as_attachment("{survey}-{run}-grid.csv")
  out.send_with(head, body => {
    var sheet = csv.Writer.for_people(','), number = 0
    body.add("\u{feff}")  // Every sheet begins with this mark, for Excel.
    sheet.write_row(["x", "y", "thickness", "variance", "weight_sum", "basis", "low", "high"])
    while number < found.plan.grid.cell_count() {
      shares.one_at_a_time(caller.id, () => {
        block = database.read(
          request,
          state => access.viewer_for(caller).block(state, survey, run, number),
        )
        for cell in block {
          sheet.write_row(grid_row(found.plan.grid.center(number), cell, found.plan.scale))
          number += 1
        }
      })

      // A client may be slow to take this, so it's sent outside the group's turn.
      body.add(sheet.take_text())
    }
  })
}

// Floats are written in full, so a measurement comes back exactly as it was read.
fn grid_row(center: Point, cell: Cell, scale: Scale) -> [Text; 8] {
  weight_sum = if cell.weight_sum is some(sum) { "{sum}" } else { "" }
  bounds = cell.bounds(scale)
  [
    "{center.x}",
    "{center.y}",
    "{cell.thickness}",
    "{cell.variance}",
    weight_sum,
    cell.basis.label(),
    "{bounds.low}",
    "{bounds.high}",
  ]
}

// Downloading results as spreadsheets. check.tests has what's in the check's.
import tasks
import server/scenarios
import /src/grid
import /src/job { Plan }
import /src/main { with_server }
import /src/prediction
import /src/samples { point, square }
import /src/survey_file
import ./helpers/api { Grid, NewRun, group_with_survey, long_run, run_until, small_run, start_run }
import ./helpers/examples { distal_log_run, distal_survey }
import ./helpers/results { BinRow, bin_rows, fit_rows, grid_rows }

test "each sheet is named for its survey, and has one byte order mark and CR LF endings"
    with scenarios {
  with_server(() => {
    etna = group_with_survey("etna", distal_survey)
    run = run_until("done", etna, distal_log_run)
    sheets = [
      (run.download("grid.csv"), "may-{run.id}-grid.csv"),
      (run.download("check.csv"), "may-{run.id}-check.csv"),
      (run.download("variogram.csv"), "may-{run.id}-variogram.csv"),
      (etna.get("/surveys/may/fits.csv"), "may-fits.csv"),
    ]

    for (sheet, name) in sheets {
      expect sheet.header("content-disposition").contains("filename=\"{name}\"")
      text = sheet.body
      expect text.starts_with("\u{feff}") and text.count("\u{feff}") == 1
      expect text.ends_with("\r\n")
      expect text.count("\r") == text.count("\r\n") and text.count("\n") == text.count("\r\n")
    }

    // The survey's own file gets neither.
    file = etna.get("/surveys/may/file")
    expect file.header("content-disposition").contains(`filename="may.csv"`)
    expect file.body == distal_survey
  })
}

// The other tests find a column by its name, so only this one would notice if it moved.
test "each sheet has its columns in order, whatever the run's options" with scenarios {
  with_server(() => {
    etna = group_with_survey("etna")
    new = NewRun { ..small_run, scale: each(none, "log"), trace: each(none, 6.0) }
    run = run_until("done", etna, new)
    expect run.download("grid.csv").body.lines()[0]
      == "x,y,thickness,variance,weight_sum,basis,low,high"
    expect run.download("check.csv").body.lines()[0] == "line,x,y,thickness,predicted"
    expect run.download("variogram.csv").body.lines()[0]
      == "from,to,pairs,mean_distance,semivariance,spherical,exponential"
    expect etna.get("/surveys/may/fits.csv").body.lines()[0]
      == "run,bins,max_distance,model,nugget,sill,range,error,is_used,scale"
  })
}

test "the grid's sheet has every cell, and keeps the spec's rules" with scenarios {
  with_server(() => {
    grid = Grid { x: -10.0, y: -10.0, cell_size: 5.0, columns: 45, rows: 50 }
    run = start_run(group_with_survey("etna"), NewRun { ..small_run, grid })
    expect run.download("grid.csv").text_at("error") == "not_ready"
    expect run.reaches("done")

    cells = grid_rows(run)
    expect cells.size == 45 * 50
    measured = cells.filter(cell => cell.basis == "measured")
    expect measured.map(cell => "{cell.center()},{cell.values()}") == [
      "0.000,0.000,12,0,1,measured,12,12",
      "100.000,0.000,7.5,0,1,measured,7.5,7.5",
      "0.000,100.000,6,0,1,measured,6,6",
      "100.000,100.000,2,0,1,measured,2,2",
    ]

    for number, cell in cells {
      (x, y) = (-10 + 5 * (number % 45), -10 + 5 * (number / 45))
      expect cell.center() == "{x}.000,{y}.000"
      if 0 <= x <= 150 and 0 <= y <= 150 {
        expect cell.thickness.to_float() is some(thickness) and thickness >= 0.0
        expect cell.variance.to_float() is some(variance) and variance >= 0.0
        expect cell.weight_sum.to_float() is some(sum) and sum.is_near(1.0, 1e-9)
      } else {
        expect cell.values() == "0,0,,beyond_edge,0,0"
      }
    }
  })
}

// The proofs stop at the saved cells. This follows them into the sheet, across two blocks, with
// numbers that are awkward to write.
test "the grid's sheet has exactly the numbers that were predicted" with scenarios {
  with_server(() => {
    unit = each(1.0, 1e-9, 1e5)
    file = "x,y,thickness\n0,0,{unit / 3.0}\n100,0,{0.1 * unit}\n0,100,0\n140,140,{9.9 * unit}\n"
    run = run_until("done", group_with_survey("etna", file), NewRun {
      grid: Grid { x: 0.0, y: 0.0, cell_size: 5.0, columns: 35, rows: 30 },
      edge: small_run.edge,
      max_distance: 200.0,
    })

    same_grid = grid.Grid(point(0.0, 0.0), cell_size: 5, columns: 35, rows: 30)
    plan = Plan { grid: same_grid, shape: none, bin_count: 15, max_distance: 200.0 }
    sites = survey_file.read(file).sites
    analysis = job.take_turn(plan, plan.first_stage(), sites, square(150.0)).next.analysis()
    centers = List.filled_by(same_grid.cell_count(), number => same_grid.center(number))
    fitted = analysis?.used.model else panic("the survey wasn't fitted")
    cells = prediction.predict(sites, :linear, fitted, square(150.0), centers)

    rows = grid_rows(run)
    expect rows.size == cells.size
    for number, cell in cells {
      row = rows[number]
      expect row.thickness.to_float() == cell.thickness and row.variance.to_float() == cell.variance
      expect row.weight_sum.to_float() == cell.weight_sum and row.basis == cell.basis.label()
    }
  })
}

test "a grid whose run is deleted meanwhile never arrives as a shorter one" with scenarios {
  with_server(() => {
    run = run_until("done", group_with_survey("etna"), long_run(turns: 4))
    (sheet, _) =
      simulate(only: [], () => tasks.all(() => run.download("grid.csv"), () => run.delete()))
    if sheet.end is :status(200) { expect sheet.body.lines().size == 4_001 }
  })
}

test "the fit tables compare the models of a survey's runs" with scenarios {
  with_server(() => {
    etna = group_with_survey("etna")
    first =
      start_run(etna, NewRun { ..small_run, model: "spherical", bins: 2, max_distance: 220.0 })
    failing = start_run(etna, NewRun { ..small_run, max_distance: 1.0 })
    second = start_run(etna, NewRun { ..small_run, model: "exponential" })
    expect first.reaches("done") and second.reaches("done")

    fits = fit_rows(etna)
    expect fits.map(fit => "{fit.bins} {fit.model} {fit.is_used}")
      == ["2 spherical true", "2 exponential false", "15 spherical false", "15 exponential true"]

    (used, shown) = (fits[3], second.show())
    expect used.run == shown.text_at("id")
    expect [used.nugget, used.sill, used.range, used.error]
      == ["nugget", "sill", "range", "error"].map(name => shown.json_at("fits.1.{name}"))

    bins = bin_rows(first)
    expect bins.size == 2
    expect bins[0]
      == BinRow { from: "0", to: "110", pairs: "4", mean_distance: "100", semivariance: "12.8125" }
    expect failing.download("variogram.csv").text_at("error") == "not_ready"
  })
}

// The linear and log scales, and a cell's bounds on each.
import server/scenarios
import /src/main { with_server }
import ./helpers/api { Grid, NewRun, group_with_survey, list_runs, run_until, submit_with_raw }
import ./helpers/examples {
  square_log_run, square_run, square_survey, transect_log_run, transect_survey,
}
import ./helpers/results { are_about, check_rows, fit_rows, grid_rows, shows_about }

test "a run is linear by default, and the fit table says which scale each is on" with scenarios {
  with_server(() => {
    etna = group_with_survey("etna", square_survey())
    _ = run_until("done", etna, square_log_run)
    run = run_until("done", etna, NewRun { ..square_run, scale: each(none, "linear") })
    expect run.show().text_at("scale") == "linear" and not run.show().contains("offset")
    north = grid_rows(run)[7]
    expect are_about([north.thickness, north.variance], [8.9464, 27.9874])
    expect are_about([north.low, north.high], [0.2438, 17.6489])
    expect fit_rows(etna).map(fit => fit.scale) == ["log", "log", "linear", "linear"]
  })
}

test "any other scale is refused" with scenarios {
  with_server(() => {
    etna = group_with_survey("etna", square_survey())
    for scale in [`"sqrt"`, `"LOG"`, "1", "null", `{"log":2}`] {
      refused = submit_with_raw(etna, square_run, "scale", scale)
      expect refused.status() == 400 and refused.text_at("field").starts_with("scale")
    }

    expect list_runs(etna).int_at("runs.size") == 0
  })
}

test "a log run of the square has the same fits and variances in any unit" with scenarios {
  with_server(() => {
    unit = each(1.0, 10.0)
    run = run_until("done", group_with_survey("etna", square_survey(unit)), square_log_run)
    shown = run.show()
    expect shown.text_at("scale") == "log" and shows_about(shown, "offset", 2.0, unit)
    expect shown.int_at("variogram.0.pairs") == 6
      and shows_about(shown, "variogram.0.semivariance", 0.8008)
    expect shown.text_at("fits.0.model") == "spherical"
      and shown.json_at("fits.0.is_used") == "true"
    fit = ["nugget", "sill", "range"].map(name => shown.json_at("fits.0.{name}"))
    expect are_about(fit, [0.0, 0.8008, 113.8071])

    cells = grid_rows(run)
    (middle, northwest, north) = (cells[4], cells[6], cells[7])
    expect are_about([middle.thickness, north.thickness], [3.6569, 7.6188], unit)
    expect are_about([middle.variance, north.variance], [0.7084, 0.5846])
    expect are_about([middle.low, middle.high], [0.0, 20.5883], unit)
    expect are_about([north.low, north.high], [0.7344, 31.8355], unit)
    expect [northwest.thickness, northwest.low, northwest.high].all(text => text == "{6.0 * unit}")
  })
}

test "a clipped cell's bounds are around zero, and beyond the edge both are zero" with scenarios {
  with_server(() => {
    run = run_until("done", group_with_survey("etna", transect_survey), transect_log_run)
    expect run.show().json_at("offset") == "2.5"
    cells = grid_rows(run)
    expect are_about(cells.map(cell => cell.thickness), [19.7490, 5.1211, 0.9810, 0.0, 0.0])

    (clipped, beyond) = (cells[3], cells[4])
    expect clipped.basis == "clipped" and are_about([clipped.variance], [0.2406])
    expect clipped.low == "0" and are_about([clipped.high], [3.1026])
    expect beyond.basis == "beyond_edge" and beyond.low == "0" and beyond.high == "0"
  })
}

test "a log run of a survey that found no ash is all zeros" with scenarios {
  with_server(() => {
    run = run_until("done", group_with_survey("etna", square_survey(unit: 0.0)), square_log_run)
    shown = run.show()
    expect shown.json_at("offset") == "1"
    expect shown.json_at("check") == `{"rmse":0}`
    expect check_rows(run).map(site => site.predicted) == ["0", "0", "0", "0"]
    expect shown.json_at("totals") == `{"volume":0,"isopachs":[],"is_partial":false}`
    expect grid_rows(run).map(cell => "{cell.thickness} {cell.low} {cell.high}")
      == List.filled(9, "0 0 0")
  })
}

test "a run fails if a bound would overflow, and says so" with scenarios {
  with_server(() => {
    file = "x,y,thickness\n0,0,1e-300\n100,0,1e-200\n200,0,1e-100\n300,0,1"
    etna = group_with_survey("etna", file)
    far_cell = NewRun {
      grid: Grid { x: 10_000.0, y: 0.0, cell_size: 50.0, columns: 1, rows: 1 },
      edge: [(-50.0, -50.0), (10_050.0, -50.0), (10_050.0, 50.0), (-50.0, 50.0)],
    }

    _ = run_until("done", etna, far_cell)
    run = run_until("failed", etna, NewRun { ..far_cell, scale: "log" })
    shown = run.show()
    expect shown.text_at("failure").contains("overflow")
    expect not shown.contains(`"check"`) and not shown.contains("totals")
    expect ["grid.csv", "check.csv"].all(sheet => run.download(sheet).status() == 409)
  })
}

test "a log run whose thicknesses are too far apart fails, and says so" with scenarios {
  with_server(() => {
    etna = group_with_survey("etna", "{square_survey()}50,50,1e-320\n")
    expect run_until("failed", etna, square_log_run).show().text_at("failure").contains("overflow")
  })
}

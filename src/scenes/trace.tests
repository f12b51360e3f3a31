// A run's `trace`, which is the least thickness that it maps.
import server/scenarios
import /src/main { with_server }
import ./helpers/api {
  Grid, NewRun, Run, group_with_survey, list_runs, run_until, submit, submit_with_raw,
}
import ./helpers/examples {
  square_log_run, square_run, square_survey, transect_log_run, transect_survey,
}
import ./helpers/results { are_about, check_rows, grid_rows, has_totals, number_at, shows_about }

// No cell of this grid is on one of the square's sites.
const between_sites = NewRun {
  ..square_run,
  grid: Grid { x: 25.0, y: 25.0, cell_size: 50.0, columns: 2, rows: 2 },
  isopachs: [1.0, 2.0, 5.0],
}

test "a trace is any number above zero" with scenarios {
  with_server(() => {
    etna = group_with_survey("etna", square_survey())
    for least in ["0", "-1", `"1"`, "[1]", "-0.0", "1e-999", "1e999", "true"] {
      refused = submit_with_raw(etna, square_run, "trace", least)
      expect refused.status() == 400 and refused.text_at("field") == "trace"
    }

    expect list_runs(etna).int_at("runs.size") == 0
    for least in [5e-324, 0.1, 1e308] {
      run = run_until("done", etna, NewRun { ..square_run, trace: least })
      expect number_at(run.show(), "trace") == least
    }
  })
}

test "a cell that's thinner than a run's trace is zero, in the sheet and in the totals"
    with scenarios {
  with_server(() => {
    etna = group_with_survey("etna", square_survey())
    submitted = submit(etna, NewRun { ..between_sites, trace: 5.0 })
    expect submitted.text_at("status") == "queued" and submitted.json_at("trace") == "5"
    run = Run(etna, submitted)
    expect run.reaches("done")
    shown = run.show()
    expect shown.json_at("trace") == "5"
    expect list_runs(etna).json_at("runs.0.trace") == "5"

    cells = grid_rows(run)
    expect cells.map(cell => cell.basis) == ["trace", "trace", "kriged", "kriged"]
    expect are_about(cells.map(cell => cell.thickness), [0.0, 0.0, 6.1074, 9.7726])
    traces = cells[..2]
    expect are_about(traces.map(cell => cell.variance), [26.2917, 26.2917])
    expect traces.map(cell => cell.low) == ["0", "0"]
    expect are_about(traces.map(cell => cell.high), [10.6163, 12.3733])
    expect has_totals(shown, volume: 39_700.0, areas: [5_000, 5_000, 5_000])
    expect shows_about(shown, "check.rmse", 7.0702)
  })
}

test "a run with no trace, or a null one, shows none and keeps its thin cells" with scenarios {
  with_server(() => {
    etna = group_with_survey("etna", square_survey())
    submitted = if each(false, true) {
      submit_with_raw(etna, between_sites, "trace", "null")
    } else {
      submit(etna, between_sites)
    }

    run = Run(etna, submitted)
    expect run.reaches("done")
    shown = run.show()
    expect [submitted, shown, list_runs(etna)].all(reply => not reply.body.contains("trace"))

    cells = grid_rows(run)
    expect are_about(cells.map(cell => cell.thickness), [2.1815, 3.9385, 6.1074, 9.7726])
    expect are_about([cells[3].low], [1.3378])
    expect has_totals(shown, volume: 55_000.0, areas: [10_000, 10_000, 5_000])
    expect shows_about(shown, "check.rmse", 7.0702)
  })
}

test "a run is done even if every cell is a trace" with scenarios {
  with_server(() => {
    etna = group_with_survey("etna", square_survey())
    run = run_until("done", etna, NewRun { ..between_sites, trace: 100.0 })
    cells = grid_rows(run)
    expect cells.map(cell => cell.basis) == ["trace", "trace", "trace", "trace"]
    expect cells.map(cell => cell.low) == ["0", "0", "0", "0"]
    expect are_about([cells[3].high], [18.2074])
    expect run.show().json_at("totals.volume") == "0"
    expect has_totals(run.show(), volume: 0.0, areas: [0, 0, 0])
  })
}

test "on the log scale, a trace is still in the survey's unit" with scenarios {
  with_server(() => {
    etna = group_with_survey("etna", square_survey())
    new = NewRun { ..square_log_run, isopachs: [1.0, 2.0, 5.0] }
    plain = run_until("done", etna, new)
    expect are_about([grid_rows(plain)[1].thickness], [1.3268])

    run = run_until("done", etna, NewRun { ..new, trace: 2.0 })
    cells = grid_rows(run)
    traces = cells.filter(cell => cell.basis == "trace")
    expect traces.map(cell => "{cell.center()},{cell.thickness}") == ["50.000,0.000,0"]
    expect are_about([cells[1].high], [9.7026])
    expect cells[2].center() == "100.000,0.000" and cells[2].values() == "2,0,1,measured,2,2"
    expect has_totals(run.show(), volume: 102_476.0, areas: [17_500, 17_500, 10_000])
  })
}

test "a trace changes neither a cell that's zero already, nor the fits or the check"
    with scenarios {
  with_server(() => {
    etna = group_with_survey("etna", transect_survey)
    new = NewRun { ..transect_log_run, isopachs: [1.0] }
    plain = run_until("done", etna, new)
    run = run_until("done", etna, NewRun { ..new, trace: 6.0 })
    (cells, plain_cells) = (grid_rows(run), grid_rows(plain))
    expect cells.map(cell => cell.basis) == ["kriged", "trace", "trace", "clipped", "beyond_edge"]
    expect are_about(cells.map(cell => cell.thickness), [19.7490, 0.0, 0.0, 0.0, 0.0])
    expect are_about(cells.map(cell => cell.high), [47.3605, 14.5835, 5.3031, 3.1026, 0.0])
    expect are_about([plain_cells[1].low], [0.8999])
    expect cells[1].low == "0"

    shown = run.show()
    expect has_totals(shown, volume: 197_490.0, areas: [10_000])
    expect shown.json_at("offset") == "2.5" and shows_about(shown, "check.rmse", 11.9154)
    bare_site = check_rows(run)[3]
    expect bare_site.line == "5" and are_about([bare_site.predicted], [0.7608])

    expect cells.map(cell => "{cell.variance} {cell.weight_sum} {cell.high}")
      == plain_cells.map(cell => "{cell.variance} {cell.weight_sum} {cell.high}")
    for field in ["variogram", "fits", "check"] {
      expect shown.json_at(field) == plain.show().json_at(field)
    }

    for sheet in ["variogram.csv", "check.csv"] {
      expect run.download(sheet).body == plain.download(sheet).body
    }
  })
}

test "a cell on a site keeps a measurement that's thinner than the trace" with scenarios {
  with_server(() => {
    new = NewRun { ..square_run, scale: each(none, "log"), isopachs: [1.0, 5.0], trace: 100.0 }
    run = run_until("done", group_with_survey("etna", square_survey()), new)
    expect grid_rows(run).filter(cell => cell.basis != "trace").map(cell => cell.values())
      == ["0,0,1,measured,0,0", "2,0,1,measured,2,2", "6,0,1,measured,6,6", "14,0,1,measured,14,14"]

    expect has_totals(run.show(), volume: 55_000.0, areas: [7_500, 5_000])
  })
}

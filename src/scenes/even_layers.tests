// Where the nearest sites all measured one thickness, rounding mustn't change what's predicted.
import server/scenarios
import /src/main { with_server }
import ./helpers/api { Grid, NewRun, group_with_survey, run_until, square_edge }
import ./helpers/examples { lattice }
import ./helpers/results { check_rows, grid_rows, has_totals }

fn even_survey(thickness: F64) -> Text {
  "{lattice(columns: 2, rows: 2, step: 100, (_, _) => thickness)}30,60,{thickness}\n"
}

const even_run = NewRun {
  grid: Grid { x: 5.0, y: 5.0, cell_size: 10.0, columns: 10, rows: 10 },
  edge: square_edge(from: 0.0, to: 100.0),
}

test "an even layer is mapped exactly, so neither an isopach nor a trace loses any of it"
    with scenarios {
  with_server(() => {
    thickness = each(1.0, 10.0, 0.3)
    run = run_until("done", group_with_survey("etna", even_survey(thickness)), NewRun {
      ..even_run,
      scale: each(none, "log"),
      isopachs: [thickness],
      trace: each(none, some(thickness)),
    })

    expect has_totals(run.show(), volume: 10_000.0, areas: [10_000], unit: thickness)
    expect grid_rows(run).map(cell => "{cell.basis} {cell.thickness} {cell.low} {cell.high}")
      == List.filled(100, "kriged {thickness} {thickness} {thickness}")
  })
}

test "an even layer that's a hair thinner than the trace is all trace" with scenarios {
  with_server(() => {
    new = NewRun { ..even_run, scale: each(none, "log"), trace: 1.000000000001 }
    run = run_until("done", group_with_survey("etna", even_survey(1.0)), new)
    expect grid_rows(run).count(cell => cell.basis == "trace") == 100
  })
}

test "far from the vent, where every pit reads 1, the isopach of 1 keeps its area" with scenarios {
  set_time_limit(5m)
  with_server(() => {
    file = lattice(columns: 20, rows: 20, step: 1000, (x, y) => {
      max(1.0, (100.0 * (-F64(x).hypot(F64(y)) / 2000.0).exp()).round())
    })

    etna = group_with_survey("etna", file)
    (scale, area, traces, volume) =
      each(("linear", 324_160_000, 921, 849_769_177.0), ("log", 324_800_000, 905, 848_348_047.0))

    new = NewRun {
      grid: Grid { x: 100.0, y: 100.0, cell_size: 200.0, columns: 95, rows: 95 },
      edge: square_edge(from: 0.0, to: 19_000.0),
      scale,
      isopachs: [1.0],
    }

    plain = run_until("done", etna, new)
    expect grid_rows(plain).count(cell => cell.thickness == "1") == 6_492
    expect plain.show().int_at("totals.isopachs.0.area") == area

    traced = run_until("done", etna, NewRun { ..new, trace: 1.0 })
    expect grid_rows(traced).count(cell => cell.basis == "trace") == traces
    expect has_totals(traced.show(), volume, areas: [area])
  })
}

test "a site among others that all measured twice as much is within a factor of two"
    with scenarios {
  with_server(() => {
    file =
      lattice(columns: 5, rows: 5, step: 100, (x, y) => if (x, y) == (0, 0) { 1.0 } else { 2.0 })
    run = run_until("done", group_with_survey("etna", file), NewRun {
      grid: Grid { x: 50.0, y: 50.0, cell_size: 100.0, columns: 4, rows: 4 },
      edge: square_edge(from: 0.0, to: 400.0),
      scale: each(none, "log"),
    })

    expect check_rows(run)[0].predicted == "2"
    expect run.show().json_at("check.within_factor_two") == "1"
  })
}

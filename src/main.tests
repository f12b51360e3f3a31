// These tests run the real server on a simulated network, disk and clock.
import csv
import json
import tasks
import server/scenarios {
  Reply, TestClient, anonymous, becomes_true, checkpoint, count_writes_containing, day, kill,
  power_loss, set_disk_fault, start, stored_rows, wait,
}
import ./scenes/helpers/api { group_with_survey, log_in, sign_up, small_survey, upload }
import ./scenes/helpers/examples { lattice }
import ./scenes/helpers/results { are_about }

pub fn with_server(scenario: fn()) { scenarios.run(main, scenario) }

const small_grid = `{"x":0,"y":0,"cell_size":50,"columns":5,"rows":4}`
const square_edge = "[[0,0],[150,0],[150,150],[0,150]]"

// `more` is any other fields, each after a comma.
fn submit(
  client: TestClient,
  survey: Str,
  cells: Str = small_grid,
  edge: Str = square_edge,
  more: Str = "",
) -> Reply {
  client.post("/surveys/{survey}/runs", "\{\"grid\":{cells},\"edge\":{edge}{more}}")
}

fn reaches(client: TestClient, run: Str, status: Str) -> Bool {
  becomes_true(1m, () => client.get(run).text_at("status") == status)
}

fn sheet_at(client: TestClient, path: Str) -> List<List<Text>> {
  reply = client.get(path)
  expect reply.status() == 200 and reply.header("content-disposition").starts_with("attachment")
  csv.rows(reply.body, ',')
}

// The square's corners have 0, 2, 6 and 14, times `unit`.
fn square_survey(unit: F64 = 1.0) -> Text {
  "x,y,thickness\n0,0,0\n100,0,{2.0 * unit}\n0,100,{6.0 * unit}\n100,100,{14.0 * unit}\n"
}

const around_square = "[[-25,-25],[125,-25],[125,125],[-25,125]]"
const on_log_scale = `,"scale":"log"`

fn submit_square(client: TestClient, more: Str, edge: Str = around_square) -> Reply {
  cells = `{"x":0,"y":0,"cell_size":50,"columns":3,"rows":3}`
  submit(client, "may", cells, edge, `,"bins":1,"max_distance":150` + more)
}

// Waits for a run of the survey "may" to have this status, and returns its path.
fn once_it_is(status: Str, client: TestClient, submitted: Reply) -> Text {
  run = "/surveys/may/runs/{submitted.text_at("id")}"
  expect reaches(client, run, status)
  run
}

fn shows(reply: Reply, path: Str, expected: F64, unit: F64 = 1.0) -> Bool {
  are_about([reply.json_at(path)], [expected], unit)
}

fn predictions(client: TestClient, run: Str) -> List<Text> {
  sheet_at(client, "{run}/check.csv")[1..].map(row => row[4])
}

const transect =
  "x,y,thickness\n0,0,40\n100,0,10\n200,0,2.5\n300,0,0\n400,0,0\n100,100,4\n300,100,0"

fn submit_transect(client: TestClient, more: Str = "") -> Reply {
  cells = `{"x":50,"y":0,"cell_size":100,"columns":5,"rows":1}`
  submit(client, "may", cells, "[[-20,-50],[420,-50],[420,120],[-20,120]]", on_log_scale + more)
}

fn with_isopachs(thicknesses: [F64]) -> Text { `,"isopachs":` + json.encode(copy thicknesses) }

// The volume is rounded to the unit.
fn has_totals(shown: Reply, volume: F64, areas: [Int], unit: F64 = 1.0) -> Bool {
  shown.json_at("totals.volume").to_float() is some(exact)
    and (exact / unit).round() == volume
    and List.filled_by(
      shown.int_at("totals.isopachs.size"),
      i => shown.int_at("totals.isopachs.{i}.area"),
    ) == areas
}

// No cell of this grid is on a site.
fn submit_inside_square(client: TestClient, more: Str) -> Reply {
  cells = `{"x":25,"y":25,"cell_size":50,"columns":2,"rows":2}`
  options = `,"bins":1,"max_distance":150,"isopachs":[1,2,5]`
  submit(client, "may", cells, around_square, options + more)
}

fn grid_column(client: TestClient, run: Str, name: Str) -> List<Text> {
  sheet = sheet_at(client, "{run}/grid.csv")
  column = sheet[0].find(name) else panic("the sheet has no such column")
  sheet[1..].map(row => row[column])
}

test "a cell that's thinner than a run's trace is zero, in the sheet and in the totals"
    with scenarios {
  with_server(() => {
    etna = group_with_survey("etna", square_survey())
    submitted = submit_inside_square(etna, `,"trace":5`)
    expect submitted.text_at("status") == "queued" and submitted.json_at("trace") == "5"
    run = once_it_is("done", etna, submitted)
    shown = etna.get(run)
    expect shown.json_at("trace") == "5"
    expect etna.get("/surveys/may/runs").json_at("runs.0.trace") == "5"

    expect grid_column(etna, run, "basis") == ["trace", "trace", "kriged", "kriged"]
    expect are_about(grid_column(etna, run, "thickness"), [0.0, 0.0, 6.1074, 9.7726])
    expect are_about(grid_column(etna, run, "variance")[..2], [26.2917, 26.2917])
    expect grid_column(etna, run, "low")[..2] == ["0", "0"]
    expect are_about(grid_column(etna, run, "high")[..2], [10.6163, 12.3733])
    expect has_totals(shown, 39_700.0, [5_000, 5_000, 5_000]) and shows(shown, "check.rmse", 7.0702)
  })
}

test "a run with no trace, or a null one, shows none and keeps its thin cells" with scenarios {
  with_server(() => {
    etna = group_with_survey("etna", square_survey())
    submitted = submit_inside_square(etna, each("", `,"trace":null`))
    run = once_it_is("done", etna, submitted)
    shown = etna.get(run)
    expect [submitted, shown, etna.get("/surveys/may/runs")].all(
      reply => not reply.body.contains("trace")
    )

    expect are_about(grid_column(etna, run, "thickness"), [2.1815, 3.9385, 6.1074, 9.7726])
    expect are_about(grid_column(etna, run, "low")[3..], [1.3378])
    expect has_totals(shown, 55_000.0, [10_000, 10_000, 5_000])
    expect shows(shown, "check.rmse", 7.0702)
  })
}

test "a run is done even if every cell is a trace" with scenarios {
  with_server(() => {
    etna = group_with_survey("etna", square_survey())
    run = once_it_is("done", etna, submit_inside_square(etna, `,"trace":100`))
    expect grid_column(etna, run, "basis") == ["trace", "trace", "trace", "trace"]
    expect grid_column(etna, run, "low") == ["0", "0", "0", "0"]
    expect are_about(grid_column(etna, run, "high")[3..], [18.2074])
    expect etna.get(run).json_at("totals.volume") == "0"
    expect has_totals(etna.get(run), 0.0, [0, 0, 0])
  })
}

test "on the log scale, a trace is still in the survey's unit" with scenarios {
  with_server(() => {
    etna = group_with_survey("etna", square_survey())
    more = on_log_scale + with_isopachs([1.0, 2.0, 5.0])
    plain = once_it_is("done", etna, submit_square(etna, more))
    expect are_about(grid_column(etna, plain, "thickness")[1..2], [1.3268])

    run = once_it_is("done", etna, submit_square(etna, more + `,"trace":2`))
    cells = sheet_at(etna, "{run}/grid.csv")[1..]
    expect cells.filter(cell => cell[5] == "trace").map(cell => cell[..3].join(" "))
      == ["50.000 0.000 0"]
    expect are_about([cells[1][7]], [9.7026])
    expect cells[2] == ["100.000", "0.000", "2", "0", "1", "measured", "2", "2"]
    expect has_totals(etna.get(run), 102_476.0, [17_500, 17_500, 10_000])
  })
}

test "a trace changes neither a cell that's zero already, nor the fits or the check"
    with scenarios {
  with_server(() => {
    etna = group_with_survey("etna", transect)
    plain = once_it_is("done", etna, submit_transect(etna, with_isopachs([1.0])))
    run = once_it_is("done", etna, submit_transect(etna, with_isopachs([1.0]) + `,"trace":6`))
    expect grid_column(etna, run, "basis") == ["kriged", "trace", "trace", "clipped", "beyond_edge"]
    expect are_about(grid_column(etna, run, "thickness"), [19.7490, 0.0, 0.0, 0.0, 0.0])
    expect are_about(grid_column(etna, run, "high"), [47.3605, 14.5835, 5.3031, 3.1026, 0.0])
    expect are_about(grid_column(etna, plain, "low")[1..2], [0.8999])
    expect grid_column(etna, run, "low")[1] == "0"

    shown = etna.get(run)
    expect has_totals(shown, 197_490.0, [10_000])
    expect shown.json_at("offset") == "2.5" and shows(shown, "check.rmse", 11.9154)
    line_5 = sheet_at(etna, "{run}/check.csv")[4]
    expect line_5[0] == "5" and are_about(line_5[4..], [0.7608])

    expect sheet_at(etna, "{run}/grid.csv")[0] == sheet_at(etna, "{plain}/grid.csv")[0]
    for name in ["variance", "weight_sum", "high"] {
      expect grid_column(etna, run, name) == grid_column(etna, plain, name)
    }

    for field in ["variogram", "fits", "check"] {
      expect shown.json_at(field) == etna.get(plain).json_at(field)
    }

    for sheet in ["variogram.csv", "check.csv"] {
      expect etna.get("{run}/{sheet}").body == etna.get("{plain}/{sheet}").body
    }
  })
}

test "a cell on a site keeps a measurement that's thinner than the trace" with scenarios {
  with_server(() => {
    etna = group_with_survey("etna", square_survey())
    more = each("", on_log_scale) + with_isopachs([1.0, 5.0]) + `,"trace":100`
    run = once_it_is("done", etna, submit_square(etna, more))
    cells = sheet_at(etna, "{run}/grid.csv")[1..]
    expect cells.filter(cell => cell[5] != "trace").map(cell => cell[2..].join(" "))
      == ["0 0 1 measured 0 0", "2 0 1 measured 2 2", "6 0 1 measured 6 6", "14 0 1 measured 14 14"]

    expect has_totals(etna.get(run), 55_000.0, [7_500, 5_000])
  })
}

test "a trace is any number above zero" with scenarios {
  with_server(() => {
    etna = group_with_survey("etna", square_survey())
    for least in ["0", "-1", `"1"`, "[1]", "-0.0", "1e-999", "1e999", "true"] {
      refused = submit_square(etna, `,"trace":` + least)
      expect refused.status() == 400 and refused.text_at("field") == "trace"
    }

    expect etna.get("/surveys/may/runs").int_at("runs.size") == 0
    for least in ["5e-324", "0.1", "1e308"] {
      run = once_it_is("done", etna, submit_square(etna, `,"trace":` + least))
      expect etna.get(run).json_at("trace").to_float() == least.to_float()
    }
  })
}

// Runs the survey "may" on `count` by `count` cells. The first is centered at (`corner`, `corner`),
// and the edge is a square from (0, 0) to (`side`, `side`).
fn submit_in_square(
  client: TestClient,
  corner: Int,
  cell_size: Int,
  count: Int,
  side: Int,
  more: Str,
) -> Reply {
  cells = json.object()
    .put("x", corner)
    .put("y", corner)
    .put("cell_size", cell_size)
    .put("columns", count)
    .put("rows", count)
    .finish()
  submit(client, "may", cells, "[[0,0],[{side},0],[{side},{side}],[0,{side}]]", more)
}

fn even_survey(thickness: F64) -> Text {
  "{lattice(2, 2, 100, (_, _) => thickness)}30,60,{thickness}\n"
}

test "an even layer is mapped exactly, so neither an isopach nor a trace loses any of it"
    with scenarios {
  with_server(() => {
    thickness = each(1.0, 10.0, 0.3)
    etna = group_with_survey("etna", even_survey(thickness))
    more = each("", on_log_scale) + with_isopachs([thickness]) + each("", ",\"trace\":{thickness}")
    run = once_it_is("done", etna, submit_in_square(etna, 5, 10, 10, 100, more))
    expect has_totals(etna.get(run), 10_000.0, [10_000], thickness)
    expect grid_column(etna, run, "basis").count(basis => basis == "kriged") == 100
    for name in ["thickness", "low", "high"] {
      expect grid_column(etna, run, name) == List.filled(100, "{thickness}")
    }
  })
}

test "an even layer that's a hair thinner than the trace is all trace" with scenarios {
  with_server(() => {
    etna = group_with_survey("etna", even_survey(1.0))
    more = each("", on_log_scale) + `,"trace":1.000000000001`
    run = once_it_is("done", etna, submit_in_square(etna, 5, 10, 10, 100, more))
    expect grid_column(etna, run, "basis").count(basis => basis == "trace") == 100
  })
}

test "far from the vent, where every pit reads 1, the isopach of 1 keeps its area" with scenarios {
  set_time_limit(5m)
  with_server(() => {
    file = lattice(20, 20, 1000, (x, y) => {
      max(1.0, (100.0 * (-F64(x).hypot(F64(y)) / 2000.0).exp()).round())
    })

    etna = group_with_survey("etna", file)
    (scale, area, traces, volume) =
      each(("linear", 324_160_000, 921, 849_769_177.0), ("log", 324_800_000, 905, 848_348_047.0))

    more = ",\"scale\":\"{scale}\"" + with_isopachs([1.0])
    plain = once_it_is("done", etna, submit_in_square(etna, 100, 200, 95, 19_000, more))
    expect grid_column(etna, plain, "thickness").count(thickness => thickness == "1") == 6_492
    expect etna.get(plain).int_at("totals.isopachs.0.area") == area

    traced =
      once_it_is("done", etna, submit_in_square(etna, 100, 200, 95, 19_000, more + `,"trace":1`))
    expect grid_column(etna, traced, "basis").count(basis => basis == "trace") == traces
    expect has_totals(etna.get(traced), volume, [area])
  })
}

test "a site among others that all measured twice as much is within a factor of two"
    with scenarios {
  with_server(() => {
    file = lattice(5, 5, 100, (x, y) => if (x, y) == (0, 0) { 1.0 } else { 2.0 })
    etna = group_with_survey("etna", file)
    run = once_it_is("done", etna, submit_in_square(etna, 50, 100, 4, 400, each("", on_log_scale)))
    expect predictions(etna, run)[0] == "2"
    expect etna.get(run).json_at("check.within_factor_two") == "1"
  })
}

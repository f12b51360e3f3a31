// These tests run the real server on a simulated network, disk and clock.
import csv
import json
import tasks
import server/scenarios {
  Reply, TestClient, anonymous, becomes_true, checkpoint, count_writes_containing, day, kill,
  power_loss, set_disk_fault, start, stored_rows, wait,
}
import ./scenes/helpers/api { group_with_survey, log_in, sign_up, small_survey, upload }
import ./scenes/helpers/examples { lattice }
import ./scenes/helpers/results { are_about }

pub fn with_server(scenario: fn()) { scenarios.run(main, scenario) }

const small_grid = `{"x":0,"y":0,"cell_size":50,"columns":5,"rows":4}`
const square_edge = "[[0,0],[150,0],[150,150],[0,150]]"

// `more` is any other fields, each after a comma.
fn submit(
  client: TestClient,
  survey: Str,
  cells: Str = small_grid,
  edge: Str = square_edge,
  more: Str = "",
) -> Reply {
  client.post("/surveys/{survey}/runs", "\{\"grid\":{cells},\"edge\":{edge}{more}}")
}

// Submits a run of the survey "may", and returns its path.
fn start_run(client: TestClient, cells: Str = small_grid, more: Str = "") -> Text {
  "/surveys/may/runs/{submit(client, "may", cells, more: more).text_at("id")}"
}

fn reaches(client: TestClient, run: Str, status: Str) -> Bool {
  becomes_true(1m, () => client.get(run).text_at("status") == status)
}

// Kriging this takes a turn for each row. The cells are all beyond the edge, which is quick to
// test.
fn grid_of_turns(turns: Int) -> Text {
  json.object()
    .put("x", 1000)
    .put("y", 0)
    .put("cell_size", 1)
    .put("columns", 1000)
    .put("rows", turns)
    .finish()
}

fn sheet_at(client: TestClient, path: Str) -> List<List<Text>> {
  reply = client.get(path)
  expect reply.status() == 200 and reply.header("content-disposition").starts_with("attachment")
  csv.rows(reply.body, ',')
}

// The square's corners have 0, 2, 6 and 14, times `unit`.
fn square_survey(unit: F64 = 1.0) -> Text {
  "x,y,thickness\n0,0,0\n100,0,{2.0 * unit}\n0,100,{6.0 * unit}\n100,100,{14.0 * unit}\n"
}

const around_square = "[[-25,-25],[125,-25],[125,125],[-25,125]]"
const on_log_scale = `,"scale":"log"`

fn submit_square(client: TestClient, more: Str, edge: Str = around_square) -> Reply {
  cells = `{"x":0,"y":0,"cell_size":50,"columns":3,"rows":3}`
  submit(client, "may", cells, edge, `,"bins":1,"max_distance":150` + more)
}

// Waits for a run of the survey "may" to have this status, and returns its path.
fn once_it_is(status: Str, client: TestClient, submitted: Reply) -> Text {
  run = "/surveys/may/runs/{submitted.text_at("id")}"
  expect reaches(client, run, status)
  run
}

fn shows(reply: Reply, path: Str, expected: F64, unit: F64 = 1.0) -> Bool {
  are_about([reply.json_at(path)], [expected], unit)
}

fn predictions(client: TestClient, run: Str) -> List<Text> {
  sheet_at(client, "{run}/check.csv")[1..].map(row => row[4])
}

test "a log run of the square has the same fits and variances in any unit" with scenarios {
  with_server(() => {
    unit = each(1.0, 10.0)
    etna = group_with_survey("etna", square_survey(unit))
    run = once_it_is("done", etna, submit_square(etna, on_log_scale))
    shown = etna.get(run)
    expect shown.text_at("scale") == "log" and shows(shown, "offset", 2.0, unit)
    expect shown.int_at("variogram.0.pairs") == 6
      and shows(shown, "variogram.0.semivariance", 0.8008)
    expect shown.text_at("fits.0.model") == "spherical"
      and shown.json_at("fits.0.is_used") == "true"
    fit = ["nugget", "sill", "range"].map(name => shown.json_at("fits.0.{name}"))
    expect are_about(fit, [0.0, 0.8008, 113.8071])

    cells = sheet_at(etna, "{run}/grid.csv")[1..]
    expect are_about([cells[4][2], cells[7][2]], [3.6569, 7.6188], unit)
    expect are_about([cells[4][3], cells[7][3]], [0.7084, 0.5846])
    expect are_about(cells[4][6..], [0.0, 20.5883], unit)
    expect are_about(cells[7][6..], [0.7344, 31.8355], unit)
    expect [2, 6, 7].all(column => cells[6][column] == "{6.0 * unit}")
  })
}

test "a run is linear by default, and the fit table says which scale each is on" with scenarios {
  with_server(() => {
    etna = group_with_survey("etna", square_survey())
    _ = once_it_is("done", etna, submit_square(etna, on_log_scale))
    run = once_it_is("done", etna, submit_square(etna, each("", `,"scale":"linear"`)))
    expect etna.get(run).text_at("scale") == "linear" and not etna.get(run).contains("offset")
    cell = sheet_at(etna, "{run}/grid.csv")[8]
    expect are_about(cell[2..4], [8.9464, 27.9874]) and are_about(cell[6..], [0.2438, 17.6489])
    expect sheet_at(etna, "/surveys/may/fits.csv").map(row => row[9..].join(","))
      == ["scale", "log", "log", "linear", "linear"]
  })
}

const transect =
  "x,y,thickness\n0,0,40\n100,0,10\n200,0,2.5\n300,0,0\n400,0,0\n100,100,4\n300,100,0"

fn submit_transect(client: TestClient, more: Str = "") -> Reply {
  cells = `{"x":50,"y":0,"cell_size":100,"columns":5,"rows":1}`
  submit(client, "may", cells, "[[-20,-50],[420,-50],[420,120],[-20,120]]", on_log_scale + more)
}

test "a clipped cell's bounds are around zero, and beyond the edge both are zero" with scenarios {
  with_server(() => {
    etna = group_with_survey("etna", transect)
    run = once_it_is("done", etna, submit_transect(etna))
    expect etna.get(run).json_at("offset") == "2.5"
    cells = sheet_at(etna, "{run}/grid.csv")[1..]
    expect are_about(cells.map(cell => cell[2]), [19.7490, 5.1211, 0.9810, 0.0, 0.0])
    expect cells[3][5] == "clipped" and are_about([cells[3][3]], [0.2406])
    expect cells[3][6] == "0" and are_about([cells[3][7]], [3.1026])
    expect cells[4][5..] == ["beyond_edge", "0", "0"]
  })
}

test "a log run of a survey that found no ash is all zeros" with scenarios {
  with_server(() => {
    etna = group_with_survey("etna", square_survey(0.0))
    run = once_it_is("done", etna, submit_square(etna, on_log_scale))
    shown = etna.get(run)
    expect shown.json_at("offset") == "1"
    expect shown.json_at("check") == `{"rmse":0}` and predictions(etna, run) == ["0", "0", "0", "0"]
    expect shown.json_at("totals") == `{"volume":0,"isopachs":[],"is_partial":false}`
    expect sheet_at(etna, "{run}/grid.csv")[1..].map(row => [row[2], row[6], row[7]].join(" "))
      == List.filled(9, "0 0 0")
  })
}

test "a run fails if a bound would overflow, and says so" with scenarios {
  with_server(() => {
    file = "x,y,thickness\n0,0,1e-300\n100,0,1e-200\n200,0,1e-100\n300,0,1"
    etna = group_with_survey("etna", file)
    far_cell = `{"x":10000,"y":0,"cell_size":50,"columns":1,"rows":1}`
    edge = "[[-50,-50],[10050,-50],[10050,50],[-50,50]]"
    _ = once_it_is("done", etna, submit(etna, "may", far_cell, edge))
    run = once_it_is("failed", etna, submit(etna, "may", far_cell, edge, on_log_scale))
    shown = etna.get(run)
    expect shown.text_at("failure").contains("overflow")
    expect not shown.contains(`"check"`) and not shown.contains("totals")
    expect ["grid", "check"].all(sheet => etna.get("{run}/{sheet}.csv").status() == 409)
  })
}

fn with_isopachs(thicknesses: [F64]) -> Text { `,"isopachs":` + json.encode(copy thicknesses) }

// The volume is rounded to the unit.
fn has_totals(shown: Reply, volume: F64, areas: [Int], unit: F64 = 1.0) -> Bool {
  shown.json_at("totals.volume").to_float() is some(exact)
    and (exact / unit).round() == volume
    and List.filled_by(
      shown.int_at("totals.isopachs.size"),
      i => shown.int_at("totals.isopachs.{i}.area"),
    ) == areas
}

test "a done run shows its volume and each isopach's area, and so does the list" with scenarios {
  with_server(() => {
    unit = each(1.0, 10.0)
    etna = group_with_survey("etna", square_survey(unit))
    isopachs = with_isopachs([2.0, 5.0, 14.0, 20.0].map(thickness => thickness * unit))
    log = etna.get(once_it_is("done", etna, submit_square(etna, on_log_scale + isopachs)))
    expect has_totals(log, 105_793.0, [17_500, 10_000, 2_500, 0], unit)
    expect shows(log, "totals.isopachs.2.thickness", 14.0, unit)
    expect log.json_at("totals.is_partial") == "false"
    linear = etna.get(once_it_is("done", etna, submit_square(etna, isopachs)))
    expect has_totals(linear, 123_750.0, [20_000, 12_500, 2_500, 0], unit)

    listed = etna.get("/surveys/may/runs")
    for field in ["scale", "offset", "check", "totals"] {
      expect listed.json_at("runs.0.{field}") == log.json_at(field)
    }
  })
}

test "the totals are partial if a corner of the edge is outside the grid's cells" with scenarios {
  with_server(() => {
    etna = group_with_survey("etna", square_survey())
    edge = around_square.replace("[125,125]", "[125.001,125]")
    isopachs = with_isopachs([2.0, 5.0, 14.0, 20.0])
    shown = etna.get(once_it_is("done", etna, submit_square(etna, isopachs, edge)))
    expect has_totals(shown, 123_750.0, [20_000, 12_500, 2_500, 0])
    expect shown.json_at("totals.is_partial") == "true"

    hekla = group_with_survey("hekla", transect)
    strip = hekla.get(once_it_is("done", hekla, submit_transect(hekla, with_isopachs([1.0]))))
    expect has_totals(strip, 258_512.0, [20_000]) and strip.json_at("totals.is_partial") == "true"
  })
}

test "isopachs are up to 20 rising thicknesses above zero" with scenarios {
  with_server(() => {
    etna = group_with_survey("etna", square_survey())
    rising = List.filled_by(21, i => F64(i + 1))
    for list in ["[0]", "[-1]", "[5,2]", "[2,2]", json.encode(rising), "[1e999]", "2", "null"] {
      expect submit_square(etna, `,"isopachs":` + list).status() == 400
    }

    expect etna.get("/surveys/may/runs").int_at("runs.size") == 0
    for count in [0, 20] {
      run = once_it_is("done", etna, submit_square(etna, with_isopachs(rising[..count])))
      expect etna.get(run).int_at("totals.isopachs.size") == count
    }
  })
}

test "a done run shows how well it predicts each site from the others" with scenarios {
  with_server(() => {
    unit = each(1.0, 10.0)
    etna = group_with_survey("etna", square_survey(unit))
    log = once_it_is("done", etna, submit_square(etna, on_log_scale))
    expect shows(etna.get(log), "check.rmse", 6.8929, unit)
    expect shows(etna.get(log), "check.within_factor_two", 0.3333)
    expect are_about(predictions(etna, log), [5.8404, 4.3071, 3.0736, 2.0814], unit)

    linear = once_it_is("done", etna, submit_square(etna, ""))
    expect shows(etna.get(linear), "check.rmse", 7.0702, unit)
    expect are_about(predictions(etna, linear), [7.1395, 6.6860, 5.4302, 2.7442], unit)

    hekla = group_with_survey("hekla", transect)
    strip = once_it_is("done", hekla, submit_transect(hekla))
    expect shows(hekla.get(strip), "check.rmse", 11.9154)
    expect hekla.get(strip).json_at("check.within_factor_two") == "0.5"
    expect are_about(predictions(hekla, strip), [
      8.8927, 9.8596, 2.5780, 0.7608, 0.0, 9.0488, 0.2862,
    ])
  })
}

test "the check's sheet has a row for each site in the file's order, until its run is deleted"
    with scenarios {
  with_server(() => {
    etna = group_with_survey("etna", "x,y,thickness\n100,0,7.5\n\n0,0,12\n0,0,1\n900,0.5,0\n")
    run = start_run(etna, grid_of_turns(4), `,"bins":2`)
    expect etna.get("{run}/check.csv").text_at("error") == "not_ready"
    expect reaches(etna, run, "done")

    sheet = sheet_at(etna, "{run}/check.csv")
    expect sheet[0] == ["line", "x", "y", "thickness", "predicted"]
    expect sheet[1..].map(row => row[..4].join(" "))
      == ["2 100.000 0.000 7.5", "4 0.000 0.000 12", "6 900.000 0.500 0"]
    expect etna.delete(run).status() == 204 and etna.get("{run}/check.csv").status() == 404
  })
}

// Checking this survey takes three turns.
test "a check goes on from where it was, and the run isn't done until it is" with scenarios {
  set_time_limit(5m)
  with_server(() => {
    rows = List.filled_by(1_001, i => "{i % 40},{i / 40},{i % 7}\n")
    etna = group_with_survey("etna", "x,y,thickness\n{rows.join("")}")
    undisturbed = start_run(etna, grid_of_turns(1), on_log_scale)
    expect reaches(etna, undisturbed, "done")

    run = start_run(etna, grid_of_turns(1), on_log_scale)
    while etna.get(run).int_at("cells_done") == 0 {}
    set_disk_fault(:full)
    wait(1m)
    shown = etna.get(run)
    expect shown.text_at("status") == "kriging" and not shown.contains("totals")
    expect ["grid", "check"].all(sheet => etna.get("{run}/{sheet}.csv").status() == 409)

    set_disk_fault(:ok)
    power_loss()
    start([])
    expect reaches(etna, run, "done")
    expect predictions(etna, run).size == 1_001
    expect etna.get("{run}/check.csv").body == etna.get("{undisturbed}/check.csv").body
    expect etna.get(run).json_at("check") == etna.get(undisturbed).json_at("check")
  })
}

test "any other scale is refused" with scenarios {
  with_server(() => {
    etna = group_with_survey("etna", square_survey())
    for scale in [`"sqrt"`, `"LOG"`, "1", "null", `{"log":2}`] {
      expect submit_square(etna, `,"scale":` + scale).status() == 400
    }

    expect etna.get("/surveys/may/runs").int_at("runs.size") == 0
  })
}

test "a log run whose thicknesses are too far apart fails, and says so" with scenarios {
  with_server(() => {
    etna = group_with_survey("etna", "{square_survey()}50,50,1e-320\n")
    run = once_it_is("failed", etna, submit_square(etna, on_log_scale))
    expect etna.get(run).text_at("failure").contains("overflow")
  })
}

// No cell of this grid is on a site.
fn submit_inside_square(client: TestClient, more: Str) -> Reply {
  cells = `{"x":25,"y":25,"cell_size":50,"columns":2,"rows":2}`
  options = `,"bins":1,"max_distance":150,"isopachs":[1,2,5]`
  submit(client, "may", cells, around_square, options + more)
}

fn grid_column(client: TestClient, run: Str, name: Str) -> List<Text> {
  sheet = sheet_at(client, "{run}/grid.csv")
  column = sheet[0].find(name) else panic("the sheet has no such column")
  sheet[1..].map(row => row[column])
}

test "a cell that's thinner than a run's trace is zero, in the sheet and in the totals"
    with scenarios {
  with_server(() => {
    etna = group_with_survey("etna", square_survey())
    submitted = submit_inside_square(etna, `,"trace":5`)
    expect submitted.text_at("status") == "queued" and submitted.json_at("trace") == "5"
    run = once_it_is("done", etna, submitted)
    shown = etna.get(run)
    expect shown.json_at("trace") == "5"
    expect etna.get("/surveys/may/runs").json_at("runs.0.trace") == "5"

    expect grid_column(etna, run, "basis") == ["trace", "trace", "kriged", "kriged"]
    expect are_about(grid_column(etna, run, "thickness"), [0.0, 0.0, 6.1074, 9.7726])
    expect are_about(grid_column(etna, run, "variance")[..2], [26.2917, 26.2917])
    expect grid_column(etna, run, "low")[..2] == ["0", "0"]
    expect are_about(grid_column(etna, run, "high")[..2], [10.6163, 12.3733])
    expect has_totals(shown, 39_700.0, [5_000, 5_000, 5_000]) and shows(shown, "check.rmse", 7.0702)
  })
}

test "a run with no trace, or a null one, shows none and keeps its thin cells" with scenarios {
  with_server(() => {
    etna = group_with_survey("etna", square_survey())
    submitted = submit_inside_square(etna, each("", `,"trace":null`))
    run = once_it_is("done", etna, submitted)
    shown = etna.get(run)
    expect [submitted, shown, etna.get("/surveys/may/runs")].all(
      reply => not reply.body.contains("trace")
    )

    expect are_about(grid_column(etna, run, "thickness"), [2.1815, 3.9385, 6.1074, 9.7726])
    expect are_about(grid_column(etna, run, "low")[3..], [1.3378])
    expect has_totals(shown, 55_000.0, [10_000, 10_000, 5_000])
    expect shows(shown, "check.rmse", 7.0702)
  })
}

test "a run is done even if every cell is a trace" with scenarios {
  with_server(() => {
    etna = group_with_survey("etna", square_survey())
    run = once_it_is("done", etna, submit_inside_square(etna, `,"trace":100`))
    expect grid_column(etna, run, "basis") == ["trace", "trace", "trace", "trace"]
    expect grid_column(etna, run, "low") == ["0", "0", "0", "0"]
    expect are_about(grid_column(etna, run, "high")[3..], [18.2074])
    expect etna.get(run).json_at("totals.volume") == "0"
    expect has_totals(etna.get(run), 0.0, [0, 0, 0])
  })
}

test "on the log scale, a trace is still in the survey's unit" with scenarios {
  with_server(() => {
    etna = group_with_survey("etna", square_survey())
    more = on_log_scale + with_isopachs([1.0, 2.0, 5.0])
    plain = once_it_is("done", etna, submit_square(etna, more))
    expect are_about(grid_column(etna, plain, "thickness")[1..2], [1.3268])

    run = once_it_is("done", etna, submit_square(etna, more + `,"trace":2`))
    cells = sheet_at(etna, "{run}/grid.csv")[1..]
    expect cells.filter(cell => cell[5] == "trace").map(cell => cell[..3].join(" "))
      == ["50.000 0.000 0"]
    expect are_about([cells[1][7]], [9.7026])
    expect cells[2] == ["100.000", "0.000", "2", "0", "1", "measured", "2", "2"]
    expect has_totals(etna.get(run), 102_476.0, [17_500, 17_500, 10_000])
  })
}

test "a trace changes neither a cell that's zero already, nor the fits or the check"
    with scenarios {
  with_server(() => {
    etna = group_with_survey("etna", transect)
    plain = once_it_is("done", etna, submit_transect(etna, with_isopachs([1.0])))
    run = once_it_is("done", etna, submit_transect(etna, with_isopachs([1.0]) + `,"trace":6`))
    expect grid_column(etna, run, "basis") == ["kriged", "trace", "trace", "clipped", "beyond_edge"]
    expect are_about(grid_column(etna, run, "thickness"), [19.7490, 0.0, 0.0, 0.0, 0.0])
    expect are_about(grid_column(etna, run, "high"), [47.3605, 14.5835, 5.3031, 3.1026, 0.0])
    expect are_about(grid_column(etna, plain, "low")[1..2], [0.8999])
    expect grid_column(etna, run, "low")[1] == "0"

    shown = etna.get(run)
    expect has_totals(shown, 197_490.0, [10_000])
    expect shown.json_at("offset") == "2.5" and shows(shown, "check.rmse", 11.9154)
    line_5 = sheet_at(etna, "{run}/check.csv")[4]
    expect line_5[0] == "5" and are_about(line_5[4..], [0.7608])

    expect sheet_at(etna, "{run}/grid.csv")[0] == sheet_at(etna, "{plain}/grid.csv")[0]
    for name in ["variance", "weight_sum", "high"] {
      expect grid_column(etna, run, name) == grid_column(etna, plain, name)
    }

    for field in ["variogram", "fits", "check"] {
      expect shown.json_at(field) == etna.get(plain).json_at(field)
    }

    for sheet in ["variogram.csv", "check.csv"] {
      expect etna.get("{run}/{sheet}").body == etna.get("{plain}/{sheet}").body
    }
  })
}

test "a cell on a site keeps a measurement that's thinner than the trace" with scenarios {
  with_server(() => {
    etna = group_with_survey("etna", square_survey())
    more = each("", on_log_scale) + with_isopachs([1.0, 5.0]) + `,"trace":100`
    run = once_it_is("done", etna, submit_square(etna, more))
    cells = sheet_at(etna, "{run}/grid.csv")[1..]
    expect cells.filter(cell => cell[5] != "trace").map(cell => cell[2..].join(" "))
      == ["0 0 1 measured 0 0", "2 0 1 measured 2 2", "6 0 1 measured 6 6", "14 0 1 measured 14 14"]

    expect has_totals(etna.get(run), 55_000.0, [7_500, 5_000])
  })
}

test "a trace is any number above zero" with scenarios {
  with_server(() => {
    etna = group_with_survey("etna", square_survey())
    for least in ["0", "-1", `"1"`, "[1]", "-0.0", "1e-999", "1e999", "true"] {
      refused = submit_square(etna, `,"trace":` + least)
      expect refused.status() == 400 and refused.text_at("field") == "trace"
    }

    expect etna.get("/surveys/may/runs").int_at("runs.size") == 0
    for least in ["5e-324", "0.1", "1e308"] {
      run = once_it_is("done", etna, submit_square(etna, `,"trace":` + least))
      expect etna.get(run).json_at("trace").to_float() == least.to_float()
    }
  })
}

// Runs the survey "may" on `count` by `count` cells. The first is centered at (`corner`, `corner`),
// and the edge is a square from (0, 0) to (`side`, `side`).
fn submit_in_square(
  client: TestClient,
  corner: Int,
  cell_size: Int,
  count: Int,
  side: Int,
  more: Str,
) -> Reply {
  cells = json.object()
    .put("x", corner)
    .put("y", corner)
    .put("cell_size", cell_size)
    .put("columns", count)
    .put("rows", count)
    .finish()
  submit(client, "may", cells, "[[0,0],[{side},0],[{side},{side}],[0,{side}]]", more)
}

fn even_survey(thickness: F64) -> Text {
  "{lattice(2, 2, 100, (_, _) => thickness)}30,60,{thickness}\n"
}

test "an even layer is mapped exactly, so neither an isopach nor a trace loses any of it"
    with scenarios {
  with_server(() => {
    thickness = each(1.0, 10.0, 0.3)
    etna = group_with_survey("etna", even_survey(thickness))
    more = each("", on_log_scale) + with_isopachs([thickness]) + each("", ",\"trace\":{thickness}")
    run = once_it_is("done", etna, submit_in_square(etna, 5, 10, 10, 100, more))
    expect has_totals(etna.get(run), 10_000.0, [10_000], thickness)
    expect grid_column(etna, run, "basis").count(basis => basis == "kriged") == 100
    for name in ["thickness", "low", "high"] {
      expect grid_column(etna, run, name) == List.filled(100, "{thickness}")
    }
  })
}

test "an even layer that's a hair thinner than the trace is all trace" with scenarios {
  with_server(() => {
    etna = group_with_survey("etna", even_survey(1.0))
    more = each("", on_log_scale) + `,"trace":1.000000000001`
    run = once_it_is("done", etna, submit_in_square(etna, 5, 10, 10, 100, more))
    expect grid_column(etna, run, "basis").count(basis => basis == "trace") == 100
  })
}

test "far from the vent, where every pit reads 1, the isopach of 1 keeps its area" with scenarios {
  set_time_limit(5m)
  with_server(() => {
    file = lattice(20, 20, 1000, (x, y) => {
      max(1.0, (100.0 * (-F64(x).hypot(F64(y)) / 2000.0).exp()).round())
    })

    etna = group_with_survey("etna", file)
    (scale, area, traces, volume) =
      each(("linear", 324_160_000, 921, 849_769_177.0), ("log", 324_800_000, 905, 848_348_047.0))

    more = ",\"scale\":\"{scale}\"" + with_isopachs([1.0])
    plain = once_it_is("done", etna, submit_in_square(etna, 100, 200, 95, 19_000, more))
    expect grid_column(etna, plain, "thickness").count(thickness => thickness == "1") == 6_492
    expect etna.get(plain).int_at("totals.isopachs.0.area") == area

    traced =
      once_it_is("done", etna, submit_in_square(etna, 100, 200, 95, 19_000, more + `,"trace":1`))
    expect grid_column(etna, traced, "basis").count(basis => basis == "trace") == traces
    expect has_totals(etna.get(traced), volume, [area])
  })
}

test "a site among others that all measured twice as much is within a factor of two"
    with scenarios {
  with_server(() => {
    file = lattice(5, 5, 100, (x, y) => if (x, y) == (0, 0) { 1.0 } else { 2.0 })
    etna = group_with_survey("etna", file)
    run = once_it_is("done", etna, submit_in_square(etna, 50, 100, 4, 400, each("", on_log_scale)))
    expect predictions(etna, run)[0] == "2"
    expect etna.get(run).json_at("check.within_factor_two") == "1"
  })
}

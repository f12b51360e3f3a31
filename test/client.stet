// What the scripts share: starting the built server, and calling it as a group.
//
// A script starts in an empty folder, with the program's path in PROGRAM and its address in URL.
import exec
import json { Json }
import math { tau }
import settings
import tasks
import web

data Login is Json { name: Text, password: Text }
data Joined is Json { token: Text }
data Grid { x: Int, y: Int, cell_size: Int, columns: Int, rows: Int }

data NewRun is Json {
  grid: Grid,
  edge: List<(F64, F64)>,
  bins: Int = 100,
  scale: Text,
  isopachs: List<F64> = [1.0, 5.0, 10.0],
}

pub data Check { rmse: F64, within_factor_two: F64 }
pub data Isopach { thickness: F64, area: F64 }
pub data Totals { volume: F64, isopachs: List<Isopach>, is_partial: Bool }
pub data Run is Json { id: Text, status: Text, cells_done: Int, check: Check?, totals: Totals? }

pub fn start() -> exec.Child {
  program = settings.program("PROGRAM") else panic("PROGRAM isn't set")
  options = exec.Start { output: :pipe, error: :inherit, overrides: exec.any_environment() }
  :started(server) = exec.start(program, options) else panic("the server didn't start")
  if Exec.stream(server, :output)?.next() is none { panic("the server didn't start") }
  server
}

pub fn sign_up(name: Str) -> web.Client {
  enter("/join", Login { name, password: "a long password" })
}

pub fn log_in(name: Str, password: Str) -> web.Client { enter("/login", Login { name, password }) }

fn enter(path: Url, login: Login) -> web.Client {
  url = settings.url("URL") else panic("URL isn't set")
  var api = web.Client { site: web.site(url) }
  api.auth = web.bearer_from_secret(api.post_json<Joined>(path, json.encode(login)).token, url)
  api
}

// Returns the report.
pub fn upload(api: web.Client, survey: Str, file: Str) -> Text {
  request = web.Request { method: "PUT", body: :bytes("text/csv", file) }
  api.request("/surveys/{survey}", request).text()
}

// The ash thins to nothing at 1.5 km from a vent at (5000, 5000).
pub fn thickness_at(x: Int, y: Int) -> F64 {
  max(15.0 - F64(x - 5000).hypot(F64(y - 5000)) / 100.0, 0.0)
}

// Uploads the survey "may". It has a site every `step` meters from west to east, and every
// 2 * `step` from south to north. `dusting` is added to each one's thickness.
pub fn upload_deposit(api: web.Client, step: Int, dusting: F64 = 0.0) {
  var file = "x,y,thickness,notes\n"
  for y in 0..10_000 / (2 * step) {
    for x in 0..10_000 / step {
      (east, north) = (x * step, y * 2 * step)
      file.add("{east},{north},{thickness_at(east, north) + dusting},{"n".repeat(390)}\n")
    }
  }

  _ = upload(api, "may", file)
  if api.get("/surveys/may/file").text() != file { panic("the file has changed") }
}

pub fn submit(
  api: web.Client,
  cell_size: Int,
  corners: Size,
  origin: Int = 0,
  scale: Str = "linear",
) -> Text {
  side = 10_000 / cell_size
  edge = List.filled_by(corners, i => {
    angle = tau * F64(i) / F64(corners)
    (5000.0 + 1505.0 * angle.cos(), 5000.0 + 1505.0 * angle.sin())
  })

  new = NewRun {
    grid: Grid { x: origin, y: origin, cell_size, columns: side, rows: side },
    edge,
    scale,
  }

  request = web.Request {
    method: "POST",
    body: :bytes("application/json", json.encode(new)),
    timeout: 5m,
  }

  json.decode<Run>(api.request("/surveys/may/runs", request).text()).id
}

pub fn run_path(id: Str, survey: Str = "may") -> Url { "/surveys/{survey}/runs/{id}" }

pub fn show(api: web.Client, id: Str, survey: Str = "may") -> Text {
  api.get(run_path(id, survey)).text()
}

// The limits allow for the largest grid.
pub fn download(
  api: web.Client,
  id: Str,
  sheet: Str,
  survey: Str = "may",
  timeout: Duration = 60s,
) -> Text {
  request = web.Request { timeout, max_body: 200 << 20 }
  api.request("{run_path(id, survey)}/{sheet}", request).text()
}

pub fn progress(api: web.Client, id: Str) -> Run { json.decode<Run>(show(api, id)) }

pub fn wait_until(api: web.Client, id: Str, is_reached: fn(Run) -> Bool) {
  for _ in 0..30_000 {
    run = progress(api, id)
    if run.status == "failed" { panic("the run failed") }
    if is_reached(run) { return }
    _ = tasks.sleep(10ms)
  }

  panic("the run took over five minutes")
}

// Adds up a grid's sheet again. `area` is one cell's.
pub fn expect_totals_match(run: Run, sheet: Str, area: F64, isopachs: [F64] = [1.0, 5.0, 10.0]) {
  totals = run.totals else panic("the run has no totals")
  thicknesses =
    sheet.lines()[1..].map(row => row.split(',').get(2)?.to_float() else panic("a row is bad"))
  if not totals.volume.is_near(area * thicknesses.sum(), 1e-9 * totals.volume) {
    panic("the volume isn't the grid's")
  }

  areas = isopachs.map(least => area * F64(thicknesses.count(thickness => thickness >= least)))
  if totals.isopachs.map(isopach => isopach.area) != areas { panic("an area isn't the grid's") }
}

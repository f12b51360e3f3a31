// Runs the largest survey, edge and grid through the built server, which is killed partway, and
// checks that a small group is served meanwhile. The largest edge goes with a small grid, since
// all three at once would take about a minute.
//
// This starts in an empty folder, with the program's path in PROGRAM and its address in URL.
import exec
import json { Json }
import math { tau }
import settings
import tasks
import unix
import web

data Login is Json { name: Text, password: Text }
data Joined is Json { token: Text }
data Grid { x: Int = 0, y: Int = 0, cell_size: Int, columns: Int, rows: Int }
data NewRun is Json { grid: Grid, edge: List<(F64, F64)>, bins: Int = 100 }
data Run is Json { id: Text, status: Text, cells_done: Int }

fn start() -> exec.Child {
  program = settings.program("PROGRAM") else panic("PROGRAM isn't set")
  options = exec.Start { output: :pipe, error: :inherit, overrides: exec.any_environment() }
  :started(server) = exec.start(program, options) else panic("the server didn't start")
  if Exec.stream(server, :output)?.next() is none { panic("the server didn't start") }
  server
}

fn sign_up(name: Str) -> web.Client {
  url = settings.url("URL") else panic("URL isn't set")
  var api = web.Client { site: web.site(url) }
  login = Login { name, password: "a long password" }
  api.auth = web.bearer_from_secret(api.post_json<Joined>("/join", json.encode(login)).token, url)
  api
}

// The ash thins to nothing at 1.5 km from a vent at (5000, 5000).
fn thickness_at(x: Int, y: Int) -> F64 {
  max(15.0 - F64(x - 5000).hypot(F64(y - 5000)) / 100.0, 0.0)
}

// There's a site every `step` meters from west to east, and every 2 * `step` from south to north.
fn upload(api: web.Client, step: Int) {
  var file = "x,y,thickness,notes\n"
  for y in 0..10_000 / (2 * step) {
    for x in 0..10_000 / step {
      (east, north) = (x * step, y * 2 * step)
      file.add("{east},{north},{thickness_at(east, north)},{"n".repeat(390)}\n")
    }
  }

  _ = api.request("/surveys/may", web.Request { method: "PUT", body: :bytes("text/csv", file) })
  if api.get("/surveys/may/file").text() != file { panic("the file has changed") }
}

fn submit(api: web.Client, cell_size: Int, corners: Size) -> Text {
  side = 10_000 / cell_size
  edge = List.filled_by(corners, i => {
    angle = tau * F64(i) / F64(corners)
    (5000.0 + 1505.0 * angle.cos(), 5000.0 + 1505.0 * angle.sin())
  })

  new = NewRun { grid: Grid { cell_size, columns: side, rows: side }, edge }
  api.post_json<Run>("/surveys/may/runs", json.encode(new)).id
}

fn progress(api: web.Client, id: Str) -> Run { api.get_json<Run>("/surveys/may/runs/{id}") }

fn wait_until(api: web.Client, id: Str, is_reached: fn(Run) -> Bool) {
  for _ in 0..3_000 {
    run = progress(api, id)
    if run.status == "failed" { panic("the run failed") }
    if is_reached(run) { return }
    _ = tasks.sleep(100ms)
  }

  panic("the run took over five minutes")
}

fn check_grid(sheet: Str) {
  rows = sheet.lines()[1..]
  if rows.size != 1_000_000 { panic("cells are missing") }
  for number, row in rows {
    (x, y) = (number % 1000 * 10, number / 1000 * 10)
    cells = row.split(',').list()
    thickness = cells[2].to_float() else panic("a thickness isn't a number")
    is_site = x % 50 == 0 and y % 100 == 0
    if thickness < 0.0
        or not thickness.is_near(thickness_at(x, y), if is_site { 0.0 } else { 0.5 }) {
      panic("a cell doesn't match the deposit")
    }
  }
}

fn main() {
  var server = start()
  (large, small) = (sign_up("large"), sign_up("small"))
  upload(large, 50)
  upload(small, 1000)

  // There are more of the large group's runs than there are workers.
  backlog = List.filled_by(20, _ => submit(large, 10, corners: 500))
  wait_until(small, submit(small, 100, corners: 10_000), run => run.status == "done")
  if backlog.any(id => progress(large, id).status == "done") { panic("the small group waited") }
  for id in backlog[1..] {
    _ = large.request("/surveys/may/runs/{id}", web.Request { method: "DELETE" })
  }

  wait_until(large, backlog[0], run => run.cells_done >= 450_000)
  _ = exec.stop(server, :kill, 0s)
  server = start()
  if progress(large, backlog[0]).cells_done < 450_000 { panic("the run started again") }
  wait_until(large, backlog[0], run => run.status == "done")

  download = web.Request { timeout: 60s, max_body: 200 << 20 }
  check_grid(large.request("/surveys/may/runs/{backlog[0]}/grid.csv", download).text())

  // On Windows, :term is a kill.
  stopped = exec.stop(server, :term, 10s)
  if stopped is not :exited(0) and Process.system() is not :windows {
    panic("the server didn't stop cleanly")
  }
}

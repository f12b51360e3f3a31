// Kills the built server during the grids of 20 dense log runs, and again during their checks. Each
// has to end as a run that was left alone does, and a small group mustn't wait for the checks.
import exec
import json { Json }
import tasks
import web
import /test/client {
  Run, download, expect_totals_match, progress, sign_up, start, submit, upload_deposit, wait_until,
}

const cell_size = 50
const cell_count = 40_000

data Runs is Json { runs: List<Run> }

fn count_being_checked(api: web.Client) -> Int {
  runs = api.get_json<Runs>("/surveys/may/runs").runs
  runs.count(run => run.status == "kriging" and run.cells_done == cell_count)
}

fn sheets_of(api: web.Client, id: Str) -> List<Text> {
  ["grid.csv", "check.csv", "variogram.csv"].map(sheet => download(api, id, sheet))
}

fn main() {
  var server = start()
  (large, small) = (sign_up("large"), sign_up("small"))
  upload_deposit(large, 50)
  upload_deposit(small, 1000)

  alone = submit(large, cell_size, corners: 8, origin: 1, scale: "log")
  wait_until(large, alone, run => run.status == "done")
  (expected, sheets) = (progress(large, alone), sheets_of(large, alone))
  expect_totals_match(expected, sheets[0], F64(cell_size * cell_size))
  if expected.check is none or sheets[1].lines().size != 20_001 { panic("sites are missing") }

  backlog = tasks.map_index(20, _ => submit(large, cell_size, corners: 8, origin: 1, scale: "log"))
  wait_until(large, backlog[0], run => run.cells_done >= 15_000)
  _ = exec.stop(server, :kill, 0s)
  server = start()
  if progress(large, backlog[0]).cells_done == cell_count { panic("the kill missed the grid") }

  for id in backlog { wait_until(large, id, run => run.cells_done == cell_count) }
  wait_until(small, submit(small, 1000, corners: 8), run => run.status == "done")
  if count_being_checked(large) < 10 { panic("the small group waited") }
  _ = exec.stop(server, :kill, 0s)
  server = start()
  if count_being_checked(large) == 0 { panic("the kill missed the checks") }

  for id in backlog {
    wait_until(large, id, run => run.status == "done")
    if progress(large, id) != (Run { ..expected, id }) or sheets_of(large, id) != sheets {
      panic("a restart changed a run's results")
    }
  }

  _ = exec.stop(server, :kill, 0s)
}

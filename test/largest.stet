// Runs the largest survey, edge and grid through the built server, which is killed partway, and
// checks that a small group is served meanwhile. The largest edge goes with a small grid, since
// all three at once would take about a minute.
import exec
import json { Json }
import unix
import web
import ./client {
  download, expect_totals_match, progress, run_path, sign_up, start, submit, thickness_at, upload,
  upload_deposit, wait_until,
}

fn expect_grid_matches_deposit(sheet: Str) {
  rows = sheet.lines()[1..]
  if rows.size != 1_000_000 { panic("cells are missing") }
  for number, row in rows {
    (x, y) = (number % 1000 * 10, number / 1000 * 10)
    cells = row.split(',').list()
    thickness = cells[2].to_float() else panic("a thickness isn't a number")
    is_site = x % 50 == 0 and y % 100 == 0
    if thickness < 0.0
        or not thickness.is_near(thickness_at(x, y), if is_site { 0.0 } else { 0.5 }) {
      panic("a cell doesn't match the deposit")
    }
  }
}

data Counts { site_count: Int, rejection_count: Int }
data Report is Json { survey: Counts }

// Half of the lines are one note. Each of the rest opens a quote that no later line validly closes.
fn expect_long_notes_are_read(api: web.Client) {
  words = "n".repeat(400)
  file =
    "x,y,thickness,note\r1,2,3,\"{"\r{words}".repeat(9_999)}\"{"\r4,5,6,\"{words}".repeat(10_000)}"
  if json.decode<Report>(upload(api, "notes", file)).survey
      != (Counts { site_count: 1, rejection_count: 10_000 }) {
    panic("the notes were misread")
  }
}

fn main() {
  var server = start()
  (large, small) = (sign_up("large"), sign_up("small"))
  upload_deposit(large, 50)
  upload_deposit(small, 1000)
  expect_long_notes_are_read(large)

  // There are more of the large group's runs than there are workers.
  backlog = List.filled_by(20, _ => submit(large, 10, corners: 500))
  wait_until(small, submit(small, 100, corners: 10_000), run => run.status == "done")
  if backlog.any(id => progress(large, id).status == "done") { panic("the small group waited") }
  for id in backlog[1..] {
    _ = large.request(run_path(id), web.Request { method: "DELETE" })
  }

  wait_until(large, backlog[0], run => run.cells_done >= 450_000)
  _ = exec.stop(server, :kill, 0s)
  server = start()
  if progress(large, backlog[0]).cells_done < 450_000 { panic("the run started again") }
  wait_until(large, backlog[0], run => run.status == "done")

  sheet = download(large, backlog[0], "grid.csv")
  expect_grid_matches_deposit(sheet)
  expect_totals_match(progress(large, backlog[0]), sheet, 100.0)
  if download(large, backlog[0], "check.csv").lines().size != 20_001 {
    panic("the check is missing sites")
  }

  // On Windows, :term is a kill.
  stopped = exec.stop(server, :term, 10s)
  if stopped is not :exited(0) and Process.system() is not :windows {
    panic("the server didn't stop cleanly")
  }
}

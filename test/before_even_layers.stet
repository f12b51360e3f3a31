// Opens the data of the last release to round even layers and to map with a sill of zero. Every
// reply has to be the one that that release gave, once it had finished the same runs.
import exec
import web
import ./client { download, log_in, show, start, upload, wait_until }
import ./old_release { expect_unchanged, restore }

const saved = embed "before_even_layers/"

// Every site measured 1, and a trace of 1 zeroed 26 of the 100 cells.
const with_holes = "06647fad50e118825939d24e164bbc33"

// Both have a sill of zero, though their sites differ. The second had kriged about half of its
// 40,000 cells.
const certain = "06647fad510440b1a1bb4aa3d2059b32"
const unfinished = "06647fad514e788f749392416b8c63cc"

// A run's own reply, which has its check and its totals, and then its three sheets.
fn replies_about(api: web.Client, survey: Str, id: Str) -> Text {
  sheets = ["grid.csv", "check.csv", "variogram.csv"].map(sheet => download(api, id, sheet, survey))
  show(api, id, survey) + sheets.join("")
}

// Line 2 would be a site now, but it was rejected then.
fn expect_old_report(api: web.Client) {
  file = "x,y,thickness\n0,0,12\r\r\n100,0,7\n"
  reports: List<Text> = [api.get("/surveys/returns").text(), upload(api, "returns", file)]
  if not reports.all(report => report.contains(`"rejections":[{"line":2,`)) {
    panic("an old report has changed")
  }
}

fn main() {
  restore(saved)
  server = start()
  etna = log_in("etna", "etna password")
  wait_until(etna, unfinished, run => run.status == "done")
  expect_unchanged(replies_about(etna, "even", with_holes), "73f3b18b9e9b9dfb")
  expect_unchanged(replies_about(etna, "may", certain), "451d23f4b52197ba")
  expect_unchanged(replies_about(etna, "may", unfinished), "828ed59076bf2bab")
  expect_old_report(etna)
  _ = exec.stop(server, :kill, 0s)
}

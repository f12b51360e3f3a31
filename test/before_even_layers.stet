// Starts the built server on data that was saved by the last release to round even layers and to
// map with a sill of zero, before it was killed. Every reply has to be the one that that release
// gave, once it had finished the same runs.
import codec
import exec
import gzip
import io
import sha256
import web
import ./client { log_in, start, wait_until }

const header: [u8] = embed "before_even_layers/state.0"
const journal: [u8] = embed "before_even_layers/state.1.gz"
const repeats: [u8] = embed "before_even_layers/state.repeats"
const uploads = embed "before_even_layers/blobs/"

// Every site measured 1, and a trace of 1 zeroed 26 of the 100 cells.
const with_holes = "06647fad50e118825939d24e164bbc33"

// Both have a sill of zero, though their sites differ. The second had kriged about half of its
// 40,000 cells.
const certain = "06647fad510440b1a1bb4aa3d2059b32"
const unfinished = "06647fad514e788f749392416b8c63cc"

fn restore() {
  io.make_folders("data/blobs")
  io.save("data/state.0", header)
  io.save("data/state.1", gzip.decompress(journal, max_output: 1 << 20))
  io.save("data/state.repeats", repeats)
  io.save("data/blobs/-kit", "")
  for (name, bytes) in uploads { io.save("data/blobs/{name}", bytes) }
}

// `hash` is how the SHA-256 of the old release's replies begins. A run's own reply has its check
// and its totals.
fn check_unchanged(api: web.Client, survey: Str, id: Str, hash: Str) {
  var replies = ""
  replies.add(api.get("/surveys/{survey}/runs/{id}").text())
  for sheet in ["grid.csv", "check.csv", "variogram.csv"] {
    replies.add(api.get("/surveys/{survey}/runs/{id}/{sheet}").text())
  }

  if not codec.hex(sha256.sha256(replies)).starts_with(hash) {
    panic("an old run's results have changed")
  }
}

// Line 2 would be a site now, but it was rejected then.
fn check_old_report(api: web.Client) {
  file = "x,y,thickness\n0,0,12\r\r\n100,0,7\n"
  again = web.Request { method: "PUT", body: :bytes("text/csv", file) }
  reports = [api.get("/surveys/returns").text(), api.request("/surveys/returns", again).text()]
  if not reports.all(report => report.contains(`"rejections":[{"line":2,`)) {
    panic("an old report has changed")
  }
}

fn main() {
  restore()
  server = start()
  etna = log_in("etna", "etna password")
  wait_until(etna, unfinished, run => run.status == "done")
  check_unchanged(etna, "even", with_holes, "73f3b18b9e9b9dfb")
  check_unchanged(etna, "may", certain, "451d23f4b52197ba")
  check_unchanged(etna, "may", unfinished, "828ed59076bf2bab")
  check_old_report(etna)
  _ = exec.stop(server, :kill, 0s)
}

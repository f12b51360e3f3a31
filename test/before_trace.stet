// Starts the built server on data that the release before `trace` saved before it was killed. Every
// reply has to be the one that that release gave, once it had finished the same runs.
import codec
import exec
import gzip
import io
import sha256
import web
import ./client { log_in, start, wait_until }

const header: [u8] = embed "before_trace/state.0"
const journal: [u8] = embed "before_trace/state.1.gz"
const repeats: [u8] = embed "before_trace/state.repeats"
const survey = "x,y,thickness\n0,0,0\n100,0,2\n0,100,6\n100,100,14\n"

// Both are log runs. The second had kriged about 4,000 of its 30,000 cells.
const done = "06647cfc5a17c81c91fe890017e24718"
const unfinished = "06647cfc5a2b5067055cbfbc040d6ab8"

fn restore() {
  io.make_folders("data/blobs")
  io.save("data/state.0", header)
  io.save("data/state.1", gzip.decompress(journal, max_output: 1 << 20))
  io.save("data/state.repeats", repeats)
  io.save("data/blobs/-kit", "")
  io.save("data/blobs/20c7a7d627a51e5f43595d204c40bd8c", survey)
}

// `hash` is how the SHA-256 of the old release's reply begins.
fn check_unchanged(api: web.Client, path: Url, hash: Str) {
  if not codec.hex(sha256.sha256(api.get(path).text())).starts_with(hash) {
    panic("an old run's results have changed")
  }
}

fn main() {
  restore()
  server = start()
  etna = log_in("etna", "etna password")
  if etna.get("/surveys/may/runs").text().contains("trace") { panic("an old run has a trace") }
  wait_until(etna, unfinished, run => run.status == "done")

  // A run's own reply has its check and its totals.
  check_unchanged(etna, "/surveys/may/runs/{done}", "fab30d8bafafdd93")
  check_unchanged(etna, "/surveys/may/runs/{done}/grid.csv", "5b8da5335e6cccfb")
  check_unchanged(etna, "/surveys/may/runs/{unfinished}", "1ad6a28578fc27dd")
  check_unchanged(etna, "/surveys/may/runs/{unfinished}/grid.csv", "fb3a45ad273a720f")
  check_unchanged(etna, "/surveys/may/fits.csv", "96f165512f9c4cf4")
  for id in [done, unfinished] {
    check_unchanged(etna, "/surveys/may/runs/{id}/check.csv", "49e6106b21c95592")
    check_unchanged(etna, "/surveys/may/runs/{id}/variogram.csv", "9b9b496ad4579f80")
  }

  _ = exec.stop(server, :kill, 0s)
}

// Opens the data of the last release to have no `trace`. Every reply has to be the one that that
// release gave, once it had finished the same runs.
import exec
import ./client { download, log_in, show, start, wait_until }
import ./old_release { expect_unchanged, restore }

const saved = embed "before_trace/"

// Both are log runs. The second had kriged about 4,000 of its 30,000 cells.
const done = "06647cfc5a17c81c91fe890017e24718"
const unfinished = "06647cfc5a2b5067055cbfbc040d6ab8"

fn main() {
  restore(saved)
  server = start()
  etna = log_in("etna", "etna password")
  if etna.get("/surveys/may/runs").text().contains("trace") { panic("an old run has a trace") }
  wait_until(etna, unfinished, run => run.status == "done")

  // A run's own reply has its check and its totals.
  expect_unchanged(show(etna, done), "fab30d8bafafdd93")
  expect_unchanged(download(etna, done, "grid.csv"), "5b8da5335e6cccfb")
  expect_unchanged(show(etna, unfinished), "1ad6a28578fc27dd")
  expect_unchanged(download(etna, unfinished, "grid.csv"), "fb3a45ad273a720f")
  expect_unchanged(etna.get("/surveys/may/fits.csv").text(), "96f165512f9c4cf4")
  for id in [done, unfinished] {
    expect_unchanged(download(etna, id, "check.csv"), "49e6106b21c95592")
    expect_unchanged(download(etna, id, "variogram.csv"), "9b9b496ad4579f80")
  }

  _ = exec.stop(server, :kill, 0s)
}

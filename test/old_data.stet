// Starts the built server on data that the release before log scales saved before it was killed.
// A scene can't, since real password hashes don't match there.
import csv
import exec
import gzip
import io
import web
import ./client { log_in, start, wait_until }

const header: [u8] = embed "old_data/state.0"
const journal: [u8] = embed "old_data/state.1.gz"
const repeats: [u8] = embed "old_data/state.repeats"
const survey = "x,y,thickness\n0,0,0\n100,0,2\n0,100,6\n100,100,14\n"

// The survey's runs. The first and last are of the same grid, and the other has 20,000 cells.
const done = "06647bea6e3108806d0c4dce72edec8b"
const half_kriged = "06647bea6e67b8ae1eb01a7630a79895"
const queued = "06647bea6e77589ee8e0de8638001453"

const old_grid = """
  x,y,thickness,variance,weight_sum,basis
  0.000,0.000,0,0,1,measured
  50.000,0.000,2.053642703416095,27.987365010070647,1,kriged
  100.000,0.000,2,0,1,measured
  0.000,50.000,3.585357057453386,27.987365010070647,1,kriged
  50.000,50.000,5.5,33.91348918120233,1,kriged
  100.000,50.000,7.414642942546615,27.987365010070647,1,kriged
  0.000,100.000,6,0,1,measured
  50.000,100.000,8.946357296583905,27.987365010070647,1,kriged
  100.000,100.000,14,0,1,measured
  """

fn restore() {
  io.make_folders("data/blobs")
  io.save("data/state.0", header)
  io.save("data/state.1", gzip.decompress(journal, max_output: 1 << 20))
  io.save("data/state.repeats", repeats)
  io.save("data/blobs/-kit", "")
  io.save("data/blobs/ccc9eb0284629d44ac7bf150c9a875ef", survey)
}

fn grid_of(api: web.Client, id: Str) -> List<List<Text>> {
  csv.rows(api.get("/surveys/may/runs/{id}/grid.csv").text(), ',')
}

fn main() {
  restore()
  server = start()
  etna = log_in("etna", "etna password")
  for id in [done, half_kriged, queued] {
    wait_until(etna, id, run => run.status == "done")
    shown = etna.get("/surveys/may/runs/{id}").text()
    if not shown.contains(`"scale":"linear"`) { panic("an old run isn't linear") }
    if shown.contains("check") or shown.contains("totals") { panic("an old run was assessed") }
    if etna.send("/surveys/may/runs/{id}/check.csv", web.Request {}).status() != 409 {
      panic("an old run's check wasn't refused")
    }
  }

  rows = grid_of(etna, done)
  if rows.map(row => row[..6].join(",")).join("\n") != old_grid { panic("an old grid has changed") }
  bounds = rows[8][6..].filter_map(text => text.to_float()?.to_fixed(4))
  if bounds != ["0.2438", "17.6489"] { panic("an old cell has the wrong bounds") }
  if grid_of(etna, queued) != rows or grid_of(etna, half_kriged).size != 20_001 {
    panic("an unfinished run gave the wrong grid")
  }

  _ = exec.stop(server, :kill, 0s)
}

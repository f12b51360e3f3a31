// Opens the data of the last release to have no scales, checks or totals. Its runs have to be
// linear, and keep their grids.
import csv
import exec
import web
import ./client { download, log_in, run_path, show, start, wait_until }
import ./old_release { restore }

const saved = embed "before_scales/"

// The survey's runs. The first and last are of the same grid, and the other has 20,000 cells.
const done = "06647bea6e3108806d0c4dce72edec8b"
const half_kriged = "06647bea6e67b8ae1eb01a7630a79895"
const queued = "06647bea6e77589ee8e0de8638001453"

const old_grid = """
  x,y,thickness,variance,weight_sum,basis
  0.000,0.000,0,0,1,measured
  50.000,0.000,2.053642703416095,27.987365010070647,1,kriged
  100.000,0.000,2,0,1,measured
  0.000,50.000,3.585357057453386,27.987365010070647,1,kriged
  50.000,50.000,5.5,33.91348918120233,1,kriged
  100.000,50.000,7.414642942546615,27.987365010070647,1,kriged
  0.000,100.000,6,0,1,measured
  50.000,100.000,8.946357296583905,27.987365010070647,1,kriged
  100.000,100.000,14,0,1,measured
  """

fn grid_of(api: web.Client, id: Str) -> List<List<Text>> {
  csv.rows(download(api, id, "grid.csv"), ',')
}

fn main() {
  restore(saved)
  server = start()
  etna = log_in("etna", "etna password")
  for id in [done, half_kriged, queued] {
    wait_until(etna, id, run => run.status == "done")
    shown = show(etna, id)
    if not shown.contains(`"scale":"linear"`) { panic("an old run isn't linear") }
    if shown.contains("check") or shown.contains("totals") { panic("an old run was assessed") }
    if etna.send("{run_path(id)}/check.csv", web.Request {}).status() != 409 {
      panic("an old run's check wasn't refused")
    }
  }

  rows = grid_of(etna, done)
  if rows.map(row => row[..6].join(",")).join("\n") != old_grid { panic("an old grid has changed") }
  bounds = rows[8][6..].filter_map(text => text.to_float()?.to_fixed(4))
  if bounds != ["0.2438", "17.6489"] { panic("an old cell has the wrong bounds") }
  if grid_of(etna, queued) != rows or grid_of(etna, half_kriged).size != 20_001 {
    panic("an unfinished run gave the wrong grid")
  }

  _ = exec.stop(server, :kill, 0s)
}

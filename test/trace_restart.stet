// Kills the built server during the largest grid of a run that has a trace. The run has to end as
// one that was left alone does.
import exec
import web
import ./client { Run, download, expect_totals_match, progress, sign_up, start, upload, wait_until }

const survey = "x,y,thickness\n0,0,0\n100,0,2\n0,100,6\n100,100,14\n"

const new_run = `{"grid":{"x":0.05,"y":0.05,"cell_size":0.1,"columns":1000,"rows":1000},`
  + `"edge":[[-25,-25],[125,-25],[125,125],[-25,125]],`
  + `"bins":1,"max_distance":150,"isopachs":[1,2,5],"trace":5}`

fn submit(api: web.Client) -> Text { api.post_json<Run>("/surveys/may/runs", new_run).id }

fn main() {
  var server = start()
  etna = sign_up("etna")
  _ = upload(etna, "may", survey)
  alone = submit(etna)
  wait_until(etna, alone, run => run.status == "done")
  (expected, sheet) = (progress(etna, alone), download(etna, alone, "grid.csv"))
  expect_totals_match(expected, sheet, 0.01, [1.0, 2.0, 5.0])

  // There are traces on both sides of the kill, since the west side is thin for most of its length.
  id = submit(etna)
  wait_until(etna, id, run => run.cells_done >= 100_000)
  _ = exec.stop(server, :kill, 0s)
  server = start()
  cells_done = progress(etna, id).cells_done
  if not (100_000 <= cells_done < 1_000_000) { panic("the kill missed the grid") }
  if not sheet.lines()[1 + cells_done..].any(row => row.contains(",trace,")) {
    panic("the kill came after the last trace")
  }

  wait_until(etna, id, run => run.status == "done")
  if progress(etna, id) != (Run { ..expected, id }) or download(etna, id, "grid.csv") != sheet {
    panic("a restart changed the run's results")
  }

  _ = exec.stop(server, :kill, 0s)
}

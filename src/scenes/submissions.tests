// Submitting a run: what's accepted, what's refused, and what a repeat gets. The scenes about
// `scale`, `isopachs` and `trace` say which values those may have.
import tasks
import server/scenarios { day, wait }
import /src/main { with_server }
import ./helpers/api {
  Grid, NewRun, Run, group_with_survey, list_runs, run_until, small_run, small_survey, square_edge,
  start_run, submit, upload,
}
import ./helpers/examples { distal_log_run, distal_survey }
import ./helpers/results { are_about, grid_rows }

test "a run is saved with its survey, which can't be deleted before it" with scenarios {
  with_server(() => {
    etna = group_with_survey("etna", "{small_survey}170,0,0.5\n")
    submitted = submit(etna, small_run)
    expect submitted.status() == 202 and submitted.text_at("status") == "queued"
    expect submitted.int_at("sites_beyond_edge") == 1

    run = Run(etna, submitted)
    expect list_runs(etna).text_at("runs.0.id") == run.id
    expect run.show().json_at("edge.1") == "[150.000,0.000]"
    refused = etna.delete("/surveys/may")
    expect refused.status() == 409 and refused.text_at("error") == "conflict"
    expect run.delete().status() == 204
    expect run.show().status() == 404
    expect etna.delete("/surveys/may").status() == 204
  })
}

test "the first reply has a log run's offset, even from a site beyond the edge" with scenarios {
  with_server(() => {
    submitted = submit(group_with_survey("etna", distal_survey), distal_log_run)
    expect submitted.status() == 202
    expect submitted.json_at("offset") == "0.25" and submitted.int_at("sites_beyond_edge") == 1
  })
}

test "a cell size is rounded to the millimeter, which can move a center off a site" with scenarios {
  with_server(() => {
    etna = group_with_survey("etna", distal_survey)
    submitted = submit(etna, distal_log_run)
    expect submitted.json_at("grid.cell_size") == "33.333"
    run = Run(etna, submitted)
    expect run.reaches("done")

    cells = grid_rows(run)
    expect cells.map(cell => cell.x) == ["0.000", "33.333", "66.666", "99.999"]
    expect are_about(cells.map(cell => cell.thickness), [12.0, 9.8666, 8.3571, 7.5])
    expect cells.map(cell => cell.basis) == ["measured", "kriged", "kriged", "kriged"]
    expect cells[0].thickness == "12" and cells[3].thickness != "7.5"
  })
}

test "a run isn't attached to a file that replaces its survey meanwhile" with scenarios {
  with_server(() => {
    etna = group_with_survey("etna")
    (submitted, replaced) = simulate(
      only: [],
      () => tasks.all(
        () => submit(etna, small_run),
        () => etna.delete("/surveys/may").status() == 204
          and upload(etna, "may", "x,y,thickness").status() == 201,
      ),
    )

    expect (submitted.status() == 202) != replaced
  })
}

test "a repeated key gets its first reply, even after the run is deleted" with scenarios {
  with_server(() => {
    etna = group_with_survey("etna")
    once = etna.with_header("idempotency-key", "k")
    first = submit(once, small_run)
    expect Run(etna, first).delete().status() == 204

    repeated = submit(once, small_run)
    expect repeated.status() == 202 and repeated.body == first.body
    expect list_runs(etna).int_at("runs.size") == 0
  })
}

test "a key is remembered for a day, but a repeat is refused once its survey is deleted"
    with scenarios {
  with_server(() => {
    etna = group_with_survey("etna")
    once = etna.with_header("idempotency-key", "k")
    first = submit(once, small_run)
    wait(day - 1m)
    expect submit(once, small_run).body == first.body
    wait(2m)
    second = submit(once, small_run)
    expect second.status() == 202 and second.text_at("id") != first.text_at("id")

    for submitted in [first, second] { expect Run(etna, submitted).delete().status() == 204 }
    expect etna.delete("/surveys/may").status() == 204 and submit(once, small_run).status() == 404
  })
}

test "a run that can't be done is refused, with the reason" with scenarios {
  with_server(() => {
    etna = group_with_survey("etna")
    expect submit(etna, small_run, survey: "june").status() == 404
    too_fine = Grid { ..small_run.grid, cell_size: 0.0004 }
    expect submit(etna, NewRun { ..small_run, grid: too_fine }).text_at("error") == "bad_grid"
    two_corners = NewRun { ..small_run, edge: [(0.0, 0.0), (1.0, 1.0)] }
    expect submit(etna, two_corners).text_at("error") == "bad_edge"
    expect submit(etna, NewRun { ..small_run, model: "gaussian" }).text_at("field") == "model"

    // The edge leaves out (100, 100), which is both a cell's center and a site with ash.
    cut_off = submit(etna, NewRun { ..small_run, edge: [(0.0, 0.0), (150.0, 0.0), (0.0, 150.0)] })
    expect cut_off.text_at("error") == "ash_beyond_edge" and cut_off.contains("Line 5 ")

    expect upload(etna, "two", "x,y,thickness\n0,0,1\n1,1,2\n").status() == 201
    expect submit(etna, small_run, survey: "two").text_at("error") == "too_few_sites"
    expect list_runs(etna).int_at("runs.size") == 0
  })
}

test "a run has 1 to 100 bins" with scenarios {
  with_server(() => {
    etna = group_with_survey("etna", distal_survey)
    for bins in [1, 100] {
      expect submit(etna, NewRun { ..distal_log_run, bins }).status() == 202
    }

    for bins in [0, 101] {
      refused = submit(etna, NewRun { ..distal_log_run, bins })
      expect refused.status() == 400 and refused.text_at("field") == "bins"
    }
  })
}

test "an edge may have 10,000 corners" with scenarios {
  with_server(() => {
    etna = group_with_survey("etna", distal_survey)
    last_corner = distal_log_run.edge[3]
    edge = distal_log_run.edge + List.filled(10_000 - 4, last_corner)
    expect submit(etna, NewRun { ..distal_log_run, edge }).status() == 202
    refused = submit(etna, NewRun { ..distal_log_run, edge: edge + [last_corner] })
    expect refused.status() == 400 and refused.text_at("error") == "bad_edge"
  })
}

// Of `small_survey`, this edge holds only the site that found no ash. No cell is on a site.
const off_the_ash = NewRun {
  grid: Grid { x: 25.0, y: 25.0, cell_size: 50.0, columns: 5, rows: 5 },
  edge: square_edge(from: 190.0, to: 300.0),
}

test "a run is refused if its edge misses every site that found ash" with scenarios {
  with_server(() => {
    etna = group_with_survey("etna")
    good = square_edge(from: -20.0, to: 180.0)
    refused = submit(etna, each(off_the_ash, NewRun { ..off_the_ash, edge: good + good }))
    expect refused.status() == 422 and refused.text_at("error") == "edge_misses_sites"

    on_the_sites = NewRun { ..off_the_ash, grid: Grid { ..off_the_ash.grid, x: 0.0, y: 0.0 } }
    expect submit(etna, on_the_sites).text_at("error") == "ash_beyond_edge"
    expect list_runs(etna).int_at("runs.size") == 0
  })
}

test "a reused key or a full quota is refused before an edge that misses" with scenarios {
  with_server(() => {
    etna = group_with_survey("etna")
    once = etna.with_header("idempotency-key", "k")
    expect submit(once, small_run).status() == 202
    expect submit(once, off_the_ash).text_at("error") == "key_reused"

    for _ in 1..200 {
      _ = start_run(etna, NewRun { ..small_run, max_distance: 1.0 })
    }

    (good, bad) = (submit(etna, small_run), submit(etna, off_the_ash))
    expect good.status() == 409 and bad.status() == 409 and bad.body == good.body
  })
}

test "one site with ash is enough for an edge, even if the grid is beyond it" with scenarios {
  with_server(() => {
    etna = group_with_survey("etna")
    near = NewRun { ..off_the_ash, edge: square_edge(from: 0.0, to: 60.0) }
    far = NewRun { ..near, grid: Grid { ..near.grid, x: 1000.0, y: 1000.0 } }
    (overlapping, beyond) = (start_run(etna, near), start_run(etna, far))
    expect overlapping.reaches("done") and beyond.reaches("done")
    expect overlapping.show().int_at("sites_beyond_edge") == 3
    expect grid_rows(beyond).count(cell => cell.basis == "beyond_edge") == 25
  })
}

test "a survey that found no ash may have any edge" with scenarios {
  with_server(() => {
    etna = group_with_survey("etna", "x,y,thickness\n0,0,0\n100,0,0\n0,100,0\n100,100,0\n200,200,0")
    _ = run_until("done", etna, off_the_ash)
  })
}

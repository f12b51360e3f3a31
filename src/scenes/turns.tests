// The background work: groups take fair turns, and a run outlasts whatever fails.
import tasks
import server/scenarios {
  TestClient, checkpoint, count_writes_containing, power_loss, set_disk_fault, start, wait,
}
import /src/main { with_server }
import ./helpers/api {
  Grid, NewRun, Run, group_with_survey, list_runs, long_run, run_until, sign_up, small_run,
  small_survey, start_run, submit, upload,
}

// How many turns of kriging the runs of the survey "may" have had.
fn turns_done(client: TestClient) -> Int {
  listed = list_runs(client)
  List.filled_by(listed.int_at("runs.size"), i => listed.int_at("runs.{i}.cells_done")).sum() / 1000
}

// First come, first served would give each of the 100 runs a turn for every one of the small run's.
test "a small group's run is done before large groups' runs have had a turn each" with scenarios {
  with_server(() => {
    large = List.filled_by(each(1, 5), i => group_with_survey("large{i}"))
    small = group_with_survey("small")
    _ = tasks.map_index(100, i => start_run(large[i % large.size], long_run(turns: 1000)))
    while large.any(group => turns_done(group) == 0) {}

    before = tasks.map(large, turns_done).sum()
    run = start_run(small, long_run(turns: 5))
    while run.status() != "done" {}
    expect 0 < tasks.map(large, turns_done).sum() - before < 100
  })
}

// Binning this survey takes three turns. If the small run's six turns each waited for one of every
// dense run's, or a run were binned all at once, most of the backlog would be fitted first.
test "a small group's run is done before most dense surveys' runs are binned" with scenarios {
  set_time_limit(5m)
  with_server(() => {
    rows = List.filled_by(1_001, i => "{1000 + i % 40},{i / 40},0\n")
    large = group_with_survey("large", "x,y,thickness\n{rows.join("")}")
    small = group_with_survey("small")
    dense = NewRun { ..long_run(turns: 1000), max_distance: 2.0 }
    _ = tasks.map_index(60, _ => start_run(large, dense))

    run = start_run(small, long_run(turns: 5))
    while run.status() != "done" {}
    listed = list_runs(large)
    statuses = List.filled_by(60, i => listed.text_at("runs.{i}.status"))
    expect statuses.has("binning") and statuses.count(status => status == "kriging") < 30
  })
}

test "a run that fails says why, and doesn't hold up the next" with scenarios {
  with_server(() => {
    etna = group_with_survey("etna")
    first = start_run(etna, NewRun { ..small_run, max_distance: 1.0 })
    second = start_run(etna, small_run)
    expect first.reaches("failed") and first.show().contains("within max_distance")
    expect second.reaches("done")
  })
}

// A turn that went on would break a rule in state.stet, and be logged.
test "deleting a run or its group stops the work" with scenarios {
  with_server(() => {
    etna = group_with_survey("etna")
    run = start_run(etna, long_run(turns: 1000))
    while turns_done(etna) < 3 {}
    since = checkpoint()
    expect etna.delete(each(run.path(), "/me")).status() == 204
    wait(2m)
    expect not since.was_logged("tried again")

    // Each turn writes its run's id.
    writes = count_writes_containing(run.id)
    wait(1m)
    expect 3 <= writes < 100 and count_writes_containing(run.id) == writes
  })
}

test "a run goes on from where it was, after a power failure or a full disk" with scenarios {
  with_server(() => {
    etna = group_with_survey("etna")
    run = start_run(etna, long_run(turns: 40))
    while turns_done(etna) < 10 {}
    power_loss()
    start([])
    expect 10 <= turns_done(etna) < 40

    set_disk_fault(:full)
    wait(1m)
    expect run.status() == "kriging" and not run.show().contains("totals")
    set_disk_fault(:ok)
    expect run.reaches("done")
  })
}

// This runs many times, each with a different fault: a crash, a power loss, a full disk or a failed
// sync, at each write in turn.
test "whatever fails, a retried upload and run are saved once, and give the same map"
    with scenarios {
  set_time_limit(5m)
  with_server(() => {
    grid = Grid { x: 140.0, y: 0.0, cell_size: 10.0, columns: 600, rows: 2 }
    new = NewRun { ..small_run, grid, scale: "log", isopachs: [1.0] }
    undisturbed = run_until("done", group_with_survey("hekla"), new)

    etna = sign_up("etna")
    once = etna.with_header("idempotency-key", "k")
    (uploaded, submitted) = simulate(() => {
      replies = (upload(etna, "may"), submit(once, new))
      wait(1s)
      replies
    })

    // A call that was cut off has no status, so these match on how it ended.
    if uploaded.end is :status(201) { expect etna.get("/surveys/may/file").body == small_survey }
    expect upload(etna, "may").status() is 200 | 201
    run = Run(etna, submit(once, new))
    if submitted.end is :status(202) { expect submitted.text_at("id") == run.id }

    expect run.reaches("done") and list_runs(etna).int_at("runs.size") == 1
    for sheet in ["grid.csv", "check.csv"] {
      expect run.download(sheet).body == undisturbed.download(sheet).body
    }

    for field in ["check", "totals"] {
      expect run.show().json_at(field) == undisturbed.show().json_at(field)
    }
  })
}

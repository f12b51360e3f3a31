// The check, which predicts each site from the others.
import server/scenarios { power_loss, set_disk_fault, start, wait }
import /src/main { with_server }
import ./helpers/api { NewRun, Run, group_with_survey, long_run, run_until, start_run }
import ./helpers/examples {
  square_log_run, square_run, square_survey, transect_log_run, transect_survey,
}
import ./helpers/results { are_about, check_rows, shows_about }

fn predictions(run: Run) -> List<Text> { check_rows(run).map(site => site.predicted) }

test "a done run shows how well it predicts each site from the others" with scenarios {
  with_server(() => {
    unit = each(1.0, 10.0)
    etna = group_with_survey("etna", square_survey(unit))
    log = run_until("done", etna, square_log_run)
    expect shows_about(log.show(), "check.rmse", 6.8929, unit)
    expect shows_about(log.show(), "check.within_factor_two", 0.3333)
    expect are_about(predictions(log), [5.8404, 4.3071, 3.0736, 2.0814], unit)

    linear = run_until("done", etna, square_run)
    expect shows_about(linear.show(), "check.rmse", 7.0702, unit)
    expect are_about(predictions(linear), [7.1395, 6.6860, 5.4302, 2.7442], unit)

    strip = run_until("done", group_with_survey("hekla", transect_survey), transect_log_run)
    expect shows_about(strip.show(), "check.rmse", 11.9154)
    expect strip.show().json_at("check.within_factor_two") == "0.5"
    expect are_about(predictions(strip), [8.8927, 9.8596, 2.5780, 0.7608, 0.0, 9.0488, 0.2862])
  })
}

test "the check's sheet has a row for each site in the file's order, until its run is deleted"
    with scenarios {
  with_server(() => {
    etna = group_with_survey("etna", "x,y,thickness\n100,0,7.5\n\n0,0,12\n0,0,1\n900,0.5,0\n")
    run = start_run(etna, NewRun { ..long_run(turns: 4), bins: 2 })
    expect run.download("check.csv").text_at("error") == "not_ready"
    expect run.reaches("done")

    expect check_rows(run).map(site => "{site.line} {site.x} {site.y} {site.thickness}")
      == ["2 100.000 0.000 7.5", "4 0.000 0.000 12", "6 900.000 0.500 0"]
    expect run.delete().status() == 204 and run.download("check.csv").status() == 404
  })
}

// Checking this survey takes three turns.
test "a check goes on from where it was, and the run isn't done until it is" with scenarios {
  set_time_limit(5m)
  with_server(() => {
    rows = List.filled_by(1_001, i => "{i % 40},{i / 40},{i % 7}\n")
    etna = group_with_survey("etna", "x,y,thickness\n{rows.join("")}")
    new = NewRun { ..long_run(turns: 1), scale: "log" }
    undisturbed = run_until("done", etna, new)

    run = start_run(etna, new)
    while run.show().int_at("cells_done") == 0 {}
    set_disk_fault(:full)
    wait(1m)
    expect run.status() == "kriging" and not run.show().contains("totals")
    expect ["grid.csv", "check.csv"].all(sheet => run.download(sheet).status() == 409)

    set_disk_fault(:ok)
    power_loss()
    start([])
    expect run.reaches("done")
    expect check_rows(run).size == 1_001
    expect run.download("check.csv").body == undisturbed.download("check.csv").body
    expect run.show().json_at("check") == undisturbed.show().json_at("check")
  })
}

// A run's volume, and the areas of its isopachs.
import json
import server/scenarios
import /src/main { with_server }
import ./helpers/api { NewRun, group_with_survey, list_runs, run_until, submit_with_raw }
import ./helpers/examples {
  square_log_run, square_run, square_survey, transect_log_run, transect_survey,
}
import ./helpers/results { has_totals, shows_about }

test "a done run shows its volume and each isopach's area, and so does the list" with scenarios {
  with_server(() => {
    unit = each(1.0, 10.0)
    etna = group_with_survey("etna", square_survey(unit))
    isopachs = [2.0, 5.0, 14.0, 20.0].map(thickness => thickness * unit)
    log = run_until("done", etna, NewRun { ..square_log_run, isopachs }).show()
    expect has_totals(log, volume: 105_793.0, areas: [17_500, 10_000, 2_500, 0], unit)
    expect shows_about(log, "totals.isopachs.2.thickness", 14.0, unit)
    expect log.json_at("totals.is_partial") == "false"
    linear = run_until("done", etna, NewRun { ..square_run, isopachs }).show()
    expect has_totals(linear, volume: 123_750.0, areas: [20_000, 12_500, 2_500, 0], unit)

    listed = list_runs(etna)
    for field in ["scale", "offset", "check", "totals"] {
      expect listed.json_at("runs.0.{field}") == log.json_at(field)
    }
  })
}

test "the totals are partial if a corner of the edge is outside the grid's cells" with scenarios {
  with_server(() => {
    etna = group_with_survey("etna", square_survey())
    stretched = NewRun {
      ..square_run,
      edge: [(-25.0, -25.0), (125.0, -25.0), (125.001, 125.0), (-25.0, 125.0)],
      isopachs: [2.0, 5.0, 14.0, 20.0],
    }

    shown = run_until("done", etna, stretched).show()
    expect has_totals(shown, volume: 123_750.0, areas: [20_000, 12_500, 2_500, 0])
    expect shown.json_at("totals.is_partial") == "true"

    hekla = group_with_survey("hekla", transect_survey)
    strip = run_until("done", hekla, NewRun { ..transect_log_run, isopachs: [1.0] }).show()
    expect has_totals(strip, volume: 258_512.0, areas: [20_000])
    expect strip.json_at("totals.is_partial") == "true"
  })
}

test "isopachs are up to 20 rising thicknesses above zero" with scenarios {
  with_server(() => {
    etna = group_with_survey("etna", square_survey())
    rising = List.filled_by(21, i => F64(i + 1))
    for list in ["[0]", "[-1]", "[5,2]", "[2,2]", json.encode(rising), "[1e999]", "2", "null"] {
      refused = submit_with_raw(etna, square_run, "isopachs", list)
      expect refused.status() == 400 and refused.text_at("field").starts_with("isopachs")
    }

    expect list_runs(etna).int_at("runs.size") == 0
    for count in [0, 20] {
      run = run_until("done", etna, NewRun { ..square_run, isopachs: rising[..count] })
      expect run.show().int_at("totals.isopachs.size") == count
    }
  })
}

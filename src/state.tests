// These tests break each rule in `State.rules` on purpose. The routes never do, so nothing else
// would notice if a rule were weakened or removed.
import ./grid { Grid }
import ./samples { point, sites_of, square }

// Returns whether the rules let `group` make this edit, when Etna has a survey "0" with no runs,
// and a survey "mapped" with one.
fn is_allowed(group: Str, make_edit: fn(edit State)) -> Bool {
  var before = State {}
  for name in ["0", "mapped"] { add_survey(edit before, "etna", name) }
  add_run(edit before, ("etna", "mapped", "0"))
  var after = copy before, tx = saved_state.fake_tx(group, Moment.epoch())
  make_edit(edit after)
  saved_state.run_rules(before, after, edit tx)
  tx.broken_rule is none
}

fn a_survey() -> Survey {
  Survey {
    file: attachments.fake_file(),
    uploaded_at: Moment.epoch(),
    site_count: 0,
    rejection_count: 0,
  }
}

fn add_survey(edit state: State, group: Str, name: Str) {
  state.surveys.put((group, name), Private(group, a_survey()))
  state.survey_rows.put((group, name), Private(group, Rows { sites: [], rejections: [] }))
}

fn add_run(edit state: State, key: RunKey) {
  plan = Plan { grid: Grid(point(0.0, 0.0), 1, 1, 1), shape: none, bin_count: 1, max_distance: 1.0 }
  run = Run { submitted_at: Moment.epoch(), plan, sites_beyond_edge: 0, stage: plan.first_stage() }
  state.runs.put(key, Private(key.0, run))
  state.edges.put(key, Private(key.0, square(1.0)))
  state.cells.put((key.0, key.1, key.2, 0), Private(key.0, []))
  state.checks.put(key, Private(key.0, []))
}

test "a group can change only its own rows" {
  expect is_allowed("etna", state => state.surveys.remove(("etna", "0")))
  expect not is_allowed("hekla", state => state.surveys.remove(("etna", "0")))
  expect not is_allowed("hekla", state => state.survey_rows.remove(("etna", "0")))
  expect not is_allowed("hekla", state => add_survey(edit state, "etna", "1"))
  expect not is_allowed("hekla", state => state.runs.remove(("etna", "mapped", "0")))
  expect not is_allowed("hekla", state => state.edges.remove(("etna", "mapped", "0")))
  expect not is_allowed("hekla", state => state.cells.remove(("etna", "mapped", "0", 0)))
  expect not is_allowed("hekla", state => state.checks.remove(("etna", "mapped", "0")))

  readable_by_etna = Private("etna", a_survey())
  expect not is_allowed("hekla", state => state.surveys.insert(("hekla", "1"), readable_by_etna))
}

test "a group has at most 1,000 surveys" {
  expect is_allowed("etna", state => for i in 2..1_000 { add_survey(edit state, "etna", "{i}") })
  expect not is_allowed(
    "etna",
    state => for i in 2..1_001 { add_survey(edit state, "etna", "{i}") },
  )
}

test "a group has at most 200 runs" {
  expect is_allowed("etna", state => for i in 1..200 { add_run(edit state, ("etna", "0", "{i}")) })
  expect not is_allowed(
    "etna",
    state => for i in 1..201 { add_run(edit state, ("etna", "0", "{i}")) },
  )
}

test "a run is never without the file that it came from" {
  expect not is_allowed("etna", state => add_run(edit state, ("etna", "unknown", "0")))
  expect not is_allowed("etna", state => state.remove_survey(("etna", "mapped")))

  other_file = Private("etna", Survey { ..a_survey(), file: attachments.fake_file("other") })
  expect not is_allowed("etna", state => state.surveys.put(("etna", "mapped"), other_file))

  other_rows = Private("etna", Rows { sites: sites_of([(0.0, 0.0, 1.0)]), rejections: [] })
  expect not is_allowed("etna", state => state.survey_rows.put(("etna", "mapped"), other_rows))
}

test "a deleted run leaves nothing behind" {
  key: RunKey = ("etna", "mapped", "0")
  expect is_allowed("etna", state => state.remove_run(key))
  expect not is_allowed("etna", state => {
    state.runs.remove(key)
    left = each("edge", "cells", "check")
    if left != "edge" { state.edges.remove(key) }
    if left != "cells" { state.cells.clear() }
    if left != "check" { state.checks.remove(key) }
  })

  expect not is_allowed("etna", state => state.checks.put(("etna", "0", "0"), Private("etna", [])))

  expect not is_allowed(
    "etna",
    state => state.cells.put(("etna", "0", "0", 0), Private("etna", [])),
  )
}

test "a removed group's rows are deleted, and nobody else's are" {
  var state = State {}, tx = saved_state.fake_tx("etna", Moment.epoch())
  for group in ["etna", "hekla"] {
    add_survey(edit state, group, "0")
    add_run(edit state, (group, "0", "0"))
  }

  while state.remove_group(edit tx, "etna") {}
  expect state.surveys.size() == 1 and state.surveys.has(("hekla", "0"))
  expect state.survey_rows.all().keys() == [("hekla", "0")]
  expect state.runs.all().keys() == [("hekla", "0", "0")] and state.edges.size() == 1
  expect state.cells.all().keys() == [("hekla", "0", "0", 0)]
  expect state.checks.all().keys() == [("hekla", "0", "0")]
}

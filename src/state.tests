// These tests break each rule in `State.rules` on purpose. The routes never do, so nothing else
// would notice if a rule were weakened or removed.

// Returns whether the rules let `group` make this edit, when Etna has one survey.
fn is_allowed(group: Str, make_edit: fn(edit State)) -> Bool {
  var before = State {}
  add_survey(edit before, "etna", "0")
  var after = copy before, tx = saved_state.fake_tx(group, Moment.epoch())
  make_edit(edit after)
  saved_state.run_rules(before, after, edit tx)
  tx.broken_rule is none
}

fn a_survey() -> Survey {
  Survey {
    file: attachments.fake_file(),
    uploaded_at: Moment.epoch(),
    site_count: 0,
    rejection_count: 0,
  }
}

fn add_survey(edit state: State, group: Str, name: Str) {
  state.surveys.put((group, name), Private(group, a_survey()))
  state.survey_rows.put((group, name), Private(group, Rows { sites: [], rejections: [] }))
}

test "a group can change only its own rows" {
  expect is_allowed("etna", state => state.surveys.remove(("etna", "0")))
  expect not is_allowed("hekla", state => state.surveys.remove(("etna", "0")))
  expect not is_allowed("hekla", state => state.survey_rows.remove(("etna", "0")))
  expect not is_allowed("hekla", state => add_survey(edit state, "etna", "1"))

  readable_by_etna = Private("etna", a_survey())
  expect not is_allowed("hekla", state => state.surveys.insert(("hekla", "1"), readable_by_etna))
}

test "a group has at most 1,000 surveys" {
  expect is_allowed("etna", state => for i in 1..1_000 { add_survey(edit state, "etna", "{i}") })
  expect not is_allowed(
    "etna",
    state => for i in 1..1_001 { add_survey(edit state, "etna", "{i}") },
  )
}

test "a removed group's rows are deleted, and nobody else's are" {
  var state = State {}, tx = saved_state.fake_tx("etna", Moment.epoch())
  for group in ["etna", "hekla"] { add_survey(edit state, group, "0") }
  while state.remove_group(edit tx, "etna") {}
  expect state.surveys.size() == 1 and state.surveys.has(("hekla", "0"))
  expect state.survey_rows.all().keys() == [("hekla", "0")]
}

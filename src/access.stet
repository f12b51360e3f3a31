// Who may see what. A group may do anything with its own rows, and nothing with another's.
import error
import server/http
import server/private_rows { Private, Reader }
import server/saved_state { Operator, Tx }
import ./cell { Cell }
import ./edge { Edge }
import ./job { Inputs }
import ./state { Run, RunKey, State, Survey, SurveyKey, inside }
import ./survey_file { Rows }

// Who is asking. The field is private, so that other modules can't read a row by themselves.
pub check Viewer { reader: Reader }

pub fn viewer_for(caller: http.SignedIn<Text>) -> Viewer {
  claim result.reader.owner == caller.id

  Viewer { reader: private_rows.read_as(caller.id) }
}

// The group that a change is made for, which a handler can't set.
pub fn writer_for(tx: Tx) -> Viewer {
  claim result.reader.owner == tx.user_id

  Viewer { reader: private_rows.read_as(tx.user_id) }
}

// For background work on a group's run. No route is given an Operator.
pub fn worker_for(_: Operator, group: Str) -> Viewer {
  claim result.reader.owner == group

  Viewer { reader: private_rows.read_as(group) }
}

pub fn Viewer.group(self) -> Str { @reader.owner }

pub fn Viewer.survey_key(self, name: Str) -> SurveyKey { (@group(), name) }

pub fn Viewer.run_key(self, survey: Str, id: Str) -> RunKey { (@group(), survey, id) }

// Returns none if there's no row, or it's another group's.
pub fn Viewer.open<T: Copy>(self, stored: read Private<T>?) -> T? {
  claim if result is not none { stored is some(row) and row.owner == @reader.owner }

  (try stored).read(@reader)
}

// Another group's survey gets 404, as if it didn't exist.
pub fn Viewer.survey(self, state: State, name: Str) -> Survey {
  error.found(@open(state.surveys.get(@survey_key(name))))
}

pub fn Viewer.survey_rows(self, state: State, name: Str) -> Rows {
  claim if succeeds {
    inside(state.survey_rows.row(@survey_key(name))) is some(rows) and identical(rows, result)
  }

  error.found(@open(state.survey_rows.get(@survey_key(name))))
}

pub fn Viewer.run(self, state: State, survey: Str, id: Str) -> Run {
  error.found(@open(state.runs.get(@run_key(survey, id))))
}

// Returns a survey's runs and their ids, oldest first.
pub fn Viewer.runs(self, state: State, survey: Str) -> List<(Text, Run)> {
  _ = @survey(state, survey)
  var found = List<(Text, Run)>()
  for (_, _, id) in state.runs.all().under(@survey_key(survey)).keys() {
    found.push((id, @run(state, survey, id)))
  }

  found
}

pub fn Viewer.edge(self, state: State, survey: Str, id: Str) -> Edge {
  error.found(@open(state.edges.get(@run_key(survey, id))))
}

pub fn Viewer.inputs(self, state: State, survey: Str, id: Str) -> Inputs {
  claim if succeeds { state.has_inputs(@run_key(survey, id), result) }

  _ = @survey(state, survey)
  Inputs {
    plan: @run(state, survey, id).plan,
    sites: @survey_rows(state, survey).sites,
    edge: @edge(state, survey, id),
  }
}

// Returns the block of a run's cells that begins with the one numbered `first`.
pub fn Viewer.block(self, state: State, survey: Str, id: Str, first: Int) -> List<Cell> {
  error.found(@open(state.cells.get((@group(), survey, id, first))))
}

// Returns what a run's check has predicted so far.
pub fn Viewer.predictions(self, state: State, survey: Str, id: Str) -> List<F64> {
  claim if succeeds {
    inside(state.checks.row(@run_key(survey, id))) is some(saved) and identical(saved, result)
  }

  error.found(@open(state.checks.get(@run_key(survey, id))))
}

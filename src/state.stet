// The stored data, and the rules that every change to it follows.
part state_spec

import error
import server/attachments
import server/private_rows { Private }
import server/saved_state { Tx }
import server/store
import ./cell { Cell }
import ./conflicts { equal_sites_are_compatible }
import ./edge { Edge }
import ./evidence { Reading, Step }
import ./job { Inputs, Plan, Stage }
import ./site { are_apart }
import ./survey_file { Rows }

// A survey never changes once it's uploaded.
pub data Survey {
  file: attachments.File,
  uploaded_at: Moment,
  site_count: Int,
  rejection_count: Int,
}

// The group's id, and the name that the group gave the survey.
pub type SurveyKey = (Text, Text)

// `sites_beyond_edge` counts only the sites that found ash.
pub data Run { submitted_at: Moment, plan: Plan, sites_beyond_edge: Int, stage: Stage }

// A survey's key, and then the run's id.
pub type RunKey = (Text, Text, Text)

// `unfinished` is by id, which is the order that runs were submitted in.
pub data RunIndexes { unfinished: store.Index<Text> }

pub RunIndexes is store.Indexes<RunKey, Private<Run>> {
  fn add_keys(edit self, key: RunKey, run: Private<Run>) {
    if not run.read_for_index(@unfinished).stage.is_finished() { @unfinished.add(key.2) }
  }
}

// A run's key, and then the number of the first cell in a block of them.
pub type BlockKey = (Text, Text, Text, Int)

// What's large is kept on disk, apart from the small rows that lists show.
pub type State {
  pub surveys: store.Table<SurveyKey, Private<Survey>> = store.Table(),
  pub survey_rows: store.Table<SurveyKey, Private<Rows>, store.OnDisk> = store.Table(),
  pub runs: store.Table<RunKey, Private<Run>, store.InMemory, RunIndexes> = store.Table(),
  pub edges: store.Table<RunKey, Private<Edge>, store.OnDisk> = store.Table(),
  pub cells: store.Table<BlockKey, Private<List<Cell>>, store.OnDisk> = store.Table(),

  // What a run's check has predicted so far, in the order of the survey's sites.
  pub checks: store.Table<RunKey, Private<List<F64>>, store.OnDisk> = store.Table(),
}

pub State is store.Tables

pub const database = saved_state.Database<State>.new()

const max_surveys_per_group = 1_000
const max_runs_per_group = 200
const too_many_runs: Literal = "A group may keep 200 runs. Delete one first."

// Gives the refusal that `State.rules` would, which only runs once a change has succeeded.
pub fn State.ensure_room_for_run(self, group: Str) {
  if @runs.count_under(group) >= max_runs_per_group { fail error.conflict("{too_many_runs}") }
}

pub fn State.add_survey(edit self, key: SurveyKey, survey: Survey, reading: Reading) {
  claim if (old self).is_valid() { @is_valid() }

  @surveys.insert(key, Private(key.0, survey))
  @survey_rows.insert(key, Private(key.0, reading.rows))
}

pub fn State.remove_survey(edit self, key: SurveyKey) {
  claim if (old self).is_valid() and @runs.count_in(:under(key)) == 0 { @is_valid() }

  @surveys.remove(key)
  @survey_rows.remove(key)
}

pub fn State.remove_run(edit self, key: RunKey) {
  claim if (old self).is_valid() { @is_valid() }

  @runs.remove(key)
  @edges.remove(key)
  @checks.remove(key)
  _ = @cells.remove_range(:under(key))
}

// Deletes some of what a removed group stored, and returns false once nothing is left. It may be
// too much for one change. The library calls this as that group.
pub fn State.remove_group(edit self, edit tx: Tx, _group: Str) -> Bool {
  // A new table won't compile until it's listed here.
  State { surveys: _, survey_rows: _, runs: _, edges: _, cells: _, checks: _ } = self
  if @runs.all().under(tx.user_id).limit(1).keys() is [run] {
    @remove_run(run)
    return true
  }

  [key] = @surveys.all().under(tx.user_id).limit(1).keys() else return false
  @remove_survey(key)
  true
}

pub State is saved_state.Stored {
  keeps_members = true
  keeps_files = true

  fn rules(before: State, after: State, edit tx: Tx) {
    // A new table won't compile until it's listed here.
    State { surveys, survey_rows, runs, edges, cells, checks } = after
    group = tx.user_id

    only_own_rows = surveys.all_changes(before.surveys, (key, _, row) => is_own(group, key.0, row))
      and survey_rows.all_changes(before.survey_rows, (key, _, row) => is_own(group, key.0, row))
      and runs.all_changes(before.runs, (key, _, row) => is_own(group, key.0, row))
      and edges.all_changes(before.edges, (key, _, row) => is_own(group, key.0, row))
      and cells.all_changes(before.cells, (key, _, row) => is_own(group, key.0, row))
      and checks.all_changes(before.checks, (key, _, row) => is_own(group, key.0, row))
    kept_own_rows = tx.keeps_rule("a group can change only its own rows", only_own_rows)
    proved require kept_own_rows

    runs_have_survey =
      runs.all_changes(before.runs, (key, _, row) => row is none or surveys.has((key.0, key.1)))
    kept_survey = tx.keeps_rule("a run is of a survey that's stored", runs_have_survey)
    proved require kept_survey

    nothing_left_behind = runs.all_changes(
      before.runs,
      (key, _, row) => row is not none
        or (not edges.has(key) and not checks.has(key) and cells.count_under(key) == 0),
    )
      and cells.all_changes(
        before.cells,
        (key, _, row) => row is none or runs.has((key.0, key.1, key.2)),
      )
      and checks.all_changes(before.checks, (key, _, row) => row is none or runs.has(key))
    kept_nothing_behind = tx.keeps_rule("a deleted run leaves nothing behind", nothing_left_behind)
    proved require kept_nothing_behind

    surveys_in_use_are_kept = surveys.all_changes(
      before.surveys,
      (key, earlier, _) => earlier is none or runs.count_under(key) == 0,
    )
      and survey_rows.all_changes(
        before.survey_rows,
        (key, earlier, _) => earlier is none or runs.count_under(key) == 0,
      )
    kept_surveys = tx.keeps_rule(
      "a survey is kept unchanged for as long as it has runs",
      surveys_in_use_are_kept,
    )
    proved require kept_surveys

    tx.guard_rule(
      "a group has at most 200 runs",
      runs.count_under(group) <= max_runs_per_group,
      message: too_many_runs,
    )

    tx.guard_rule(
      "a group has at most 1,000 surveys",
      surveys.count_under(group) <= max_surveys_per_group,
      message: "A group may keep 1,000 surveys. Delete one first.",
    )

    // Nothing tests these as the server runs. Only tests that break a rule on purpose skip them.
    if not tx.skips_proof {
      proved require if before.is_valid() { after.is_valid() }
      proved require after.new_edges_hold_ash(before)
    }
  }
}

// Whether a row that's being saved or removed is filed under this group, and readable by no other.
fn is_own<T>(group: Str, filed_under: Str, row: read Private<T>?) -> Bool {
  filed_under == group and if row is some(saved) { saved.owner == group } else { true }
}

// The stored data, and the rules that every change to it follows.
import server/attachments
import server/private_rows { Private }
import server/saved_state { Tx }
import server/store
import ./survey_file { Rows }

// A survey never changes once it's uploaded.
pub data Survey {
  file: attachments.File,
  uploaded_at: Moment,
  site_count: Int,
  rejection_count: Int,
}

// The group's id, and the name that the group gave the survey.
pub type SurveyKey = (Text, Text)

// What's large is kept on disk, apart from the small rows that lists show.
pub type State {
  pub surveys: store.Table<SurveyKey, Private<Survey>> = store.Table(),
  pub survey_rows: store.Table<SurveyKey, Private<Rows>, store.OnDisk> = store.Table(),
}

pub State is store.Tables

pub const database = saved_state.Database<State>.new()

const max_surveys_per_group = 1_000

pub fn State.remove_survey(edit self, key: SurveyKey) {
  @surveys.remove(key)
  @survey_rows.remove(key)
}

// Deletes some of what a removed group stored, and returns false once nothing is left. It may be
// too much for one change. The library calls this as that group.
pub fn State.remove_group(edit self, edit tx: Tx, _group: Str) -> Bool {
  State { surveys: _, survey_rows: _ } = self  // A new table won't compile until it's listed here.
  [key] = @surveys.all().under(tx.user_id).limit(1).keys() else return false
  @remove_survey(key)
  true
}

pub State is saved_state.Stored {
  keeps_members = true
  keeps_files = true

  fn rules(before: State, after: State, edit tx: Tx) {
    // A new table won't compile until it's listed here.
    State { surveys, survey_rows } = after
    group = tx.user_id

    only_own_rows = surveys.all_changes(before.surveys, (key, _, row) => is_own(group, key.0, row))
      and survey_rows.all_changes(before.survey_rows, (key, _, row) => is_own(group, key.0, row))
    tx.guard_rule("a group can change only its own rows", only_own_rows)

    tx.guard_rule(
      "a group has at most 1,000 surveys",
      surveys.count_under(group) <= max_surveys_per_group,
      message: "A group may keep 1,000 surveys. Delete one first.",
    )
  }
}

// Whether a row that's being saved or removed is filed under this group, and readable by no other.
fn is_own<T>(group: Str, filed_under: Str, row: read Private<T>?) -> Bool {
  filed_under == group and if row is some(saved) { saved.owner == group } else { true }
}

// The stored data, and the rules that every change to it follows.
import server/attachments
import server/private_rows { Private }
import server/saved_state { Tx }
import server/store

// A survey never changes once it's uploaded.
pub data Survey { file: attachments.File, uploaded_at: Moment }

// The group's id, and the name that the group gave the survey.
pub type SurveyKey = (Text, Text)

pub type State { pub surveys: store.Table<SurveyKey, Private<Survey>> = store.Table() }
pub State is store.Tables

pub const database = saved_state.Database<State>.new()

const max_surveys_per_group = 1_000

// Deletes what a removed group stored. The library calls it as that group.
pub fn State.remove_group(edit self, edit tx: Tx, _group: Str) {
  State { surveys: _ } = self  // A new table won't compile until it's listed here.
  _ = @surveys.remove_range(:under(tx.user_id))
}

pub State is saved_state.Stored {
  keeps_members = true
  keeps_files = true

  fn rules(before: State, after: State, edit tx: Tx) {
    State { surveys } = after  // A new table won't compile until it's listed here.
    group = tx.user_id

    only_own_rows = surveys.all_changes(before.surveys, (key, _, row) => is_own(group, key.0, row))
    tx.guard_rule("a group can change only its own rows", only_own_rows)

    tx.guard_rule(
      "a group has at most 1,000 surveys",
      surveys.count_under(group) <= max_surveys_per_group,
      message: "A group may keep 1,000 surveys. Delete one first.",
    )
  }
}

// Whether a row that's being saved or removed is filed under this group, and readable by no other.
fn is_own<T>(group: Str, filed_under: Str, row: read Private<T>?) -> Bool {
  filed_under == group and if row is some(saved) { saved.owner == group } else { true }
}

// Proves that looking up a row tells a group nothing about any other group's, not even by the way
// it's refused. Nothing calls this.
//
// The lists of surveys and of runs are left to the tests, since a proof can't compare two walks.
import error
import ./access { Viewer }
import ./cell { Cell }
import ./edge { Edge }
import ./state { BlockKey, Run, RunKey, State, Survey, SurveyKey }
import ./survey_file { Rows }

// The ways that access.stet finds one row. Add a case for each new one.
pub type Lookup = survey | survey_rows | run | edge | block(first: Int) | predictions

type Outcome =
  | survey(Survey)
  | survey_rows(Rows)
  | run(Run)
  | edge(Edge)
  | block(List<Cell>)
  | predictions(List<F64>)
  | refused(error.Error)

fn outcome(state: State, viewer: Viewer, lookup: Lookup, survey: Str, id: Str) -> Outcome {
  match lookup {
    :survey => Outcome.survey(viewer.survey(state, survey))
    :survey_rows => Outcome.survey_rows(viewer.survey_rows(state, survey))
    :run => Outcome.run(viewer.run(state, survey, id))
    :edge => Outcome.edge(viewer.edge(state, survey, id))
    :block(first) => Outcome.block(viewer.block(state, survey, id, first))
    :predictions => Outcome.predictions(viewer.predictions(state, survey, id))
  } catch refusal {
    :refused(refusal)
  }
}

// The two may differ in any way, apart from the rows that are filed under this group.
spec fn agree_for(group: Str, a: State, b: State) -> Bool {
  (every key: SurveyKey {
    if key.0 == group {
      identical(a.surveys.row(key), b.surveys.row(key))
        and identical(a.survey_rows.row(key), b.survey_rows.row(key))
    }
  })
    and (every key: RunKey {
      if key.0 == group {
        identical(a.runs.row(key), b.runs.row(key))
          and identical(a.edges.row(key), b.edges.row(key))
          and identical(a.checks.row(key), b.checks.row(key))
      }
    })
    and every key: BlockKey {
      if key.0 == group { identical(a.cells.row(key), b.cells.row(key)) }
    }
}

pub fn other_groups_change_no_lookup(
  a: State,
  b: State,
  viewer: Viewer,
  lookup: Lookup,
  survey: Str,
  id: Str,
) -> ProofOnly<Bool> fails nothing {
  claim result

  in_a = outcome(a, viewer, lookup, survey, id)
  in_b = outcome(b, viewer, lookup, survey, id)
  proof_only(not agree_for(viewer.group(), a, b) or identical(in_a, in_b))
}

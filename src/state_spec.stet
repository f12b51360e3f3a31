// What's true of the stored data as a whole. `State.rules` proves that every change keeps it so.
// Only proofs use this.
part of state

// A stored row, whoever owns it.
pub spec fn inside<T: Copy>(stored: Private<T>?) -> T? {
  row = try stored
  try row.read(private_rows.read_as(row.owner))
}

// These are the inputs that are saved for the run.
pub spec fn State.has_inputs(self, key: RunKey, inputs: Inputs) -> Bool {
  inside(@runs.row(key)) is some(run)
    and inside(@survey_rows.row((key.0, key.1))) is some(rows)
    and inside(@edges.row(key)) is some(edge)
    and identical(inputs, Inputs { plan: run.plan, sites: rows.sites, edge })
}

// No two sites of a survey share a position.
spec fn State.surveys_are_valid(self) -> Bool {
  every key: SurveyKey {
    if inside(@survey_rows.row(key)) is some(rows) { are_apart(rows.sites) }
  }
}

// Each run has its sites and its edge, and they don't contradict each other on its grid.
spec fn State.runs_are_valid(self) -> Bool {
  every key: RunKey {
    if inside(@runs.row(key)) is some(run) {
      inside(@survey_rows.row((key.0, key.1))) is some(rows)
        and inside(@edges.row(key)) is some(edge)
        and conflicts.are_compatible(rows.sites, edge, run.plan.grid)
    }
  }
}

// Each saved cell keeps the spec's rules, by the sites, edge and grid that are saved with it.
spec fn State.cells_are_valid(self) -> Bool {
  every key: BlockKey {
    if inside(@cells.row(key)) is some(cells) {
      inside(@runs.row((key.0, key.1, key.2))) is some(run)
        and inside(@survey_rows.row((key.0, key.1))) is some(rows)
        and inside(@edges.row((key.0, key.1, key.2))) is some(edge)
        and job.is_a_valid_block(cells, key.3, run.plan, rows.sites, edge)
    }
  }
}

// A run's blocks cover just the cells that it says are done. The first begins at 0, and the next
// begins where each ends, which is how a download finds them. None begins inside another.
spec fn State.has_its_cells(self, key: RunKey, run: Run) -> Bool {
  done = run.stage.cells_done(run.plan.grid)
  (run.stage is :checking(_, _) | :done(_) or 0 <= done < run.plan.grid.cell_count())
    and (done == 0 or @cells.row((key.0, key.1, key.2, 0)) is not none)
    and every first: Int {
      if inside(@cells.row((key.0, key.1, key.2, first))) is some(cells) {
        end = first + cells.size
        first < end <= done
          and (end == done or @cells.row((key.0, key.1, key.2, end)) is not none)
          and every within in first + 1..end { @cells.row((key.0, key.1, key.2, within)) is none }
      }
    }
}

spec fn State.runs_have_their_cells(self) -> Bool {
  every key: RunKey {
    if inside(@runs.row(key)) is some(run) and run.stage is not :failed(_) {
      @has_its_cells(key, run)
    }
  }
}

// A run has one prediction for each site that it says is checked, and once it's done that's all of
// them.
spec fn State.runs_have_their_checks(self) -> Bool {
  every key: RunKey {
    saved = inside(@checks.row(key))?.size else 0
    if inside(@runs.row(key)) is some(run) {
      run.stage is :failed(_)
        or (inside(@survey_rows.row((key.0, key.1))) is some(rows)
          and saved == run.stage.sites_checked(run.plan, rows.sites.size)
          and if run.stage is :checking(_, _) { run.plan.is_assessed })
    } else {
      saved == 0
    }
  }
}

pub spec fn State.is_valid(self) -> Bool {
  opaque
  @surveys_are_valid()
    and @runs_are_valid()
    and @cells_are_valid()
    and @runs_have_their_cells()
    and @runs_have_their_checks()
}

// If its survey found ash, a run that's been added since `before` has some of it within its edge.
// This isn't part of `is_valid`, since a run that an earlier release saved may not.
pub spec fn State.new_edges_hold_ash(self, before: State) -> Bool {
  every key: RunKey {
    if before.runs.row(key) is none and @runs.row(key) is not none {
      inside(@survey_rows.row((key.0, key.1))) is some(rows)
        and inside(@edges.row(key)) is some(edge)
        and not conflicts.misses_the_ash(rows.sites, edge)
    }
  }
}

pub proof fn a_new_store_is_valid() { claim State {}.is_valid() }

proof fn step_fits_equal_inputs(step: Step, inputs: Inputs) {
  require inputs == step.inputs.value

  claim if step.turn.block is some(block) and inputs.can_be_mapped() {
    job.is_a_valid_block(block.cells, block.first, inputs.plan, inputs.sites, inputs.edge)
  }

  equal_sites_are_compatible(inputs.sites, step.inputs.sites, inputs.edge, inputs.plan.grid)
}

// `after` is `before` with the step's stage, block and predictions saved under `key`.
pub proof fn a_step_keeps_it_valid(
  before: State,
  after: State,
  key: RunKey,
  step: Step,
  inputs: Inputs,
) {
  require inputs == step.inputs.value and before.has_inputs(key, inputs)
  require identical(after.survey_rows, before.survey_rows) and identical(after.edges, before.edges)
  require after.runs.differs_only_at(before.runs, key)
  require inside(before.runs.row(key)) is some(was)
    and was.stage == step.from
    and inside(after.runs.row(key)) is some(run)
    and identical(run, Run { ..was, stage: step.turn.next })
  require if step.turn.block is some(block) {
    after.cells.differs_only_at(before.cells, (key.0, key.1, key.2, block.first))
      and inside(after.cells.row((key.0, key.1, key.2, block.first))) is some(cells)
      and identical(cells, block.cells)
  } else {
    identical(after.cells, before.cells)
  }

  require if step.turn.predictions is some(predictions) {
    earlier = if predictions.first == 0 { 0 } else { inside(before.checks.row(key))?.size else 0 }
    after.checks.differs_only_at(before.checks, key)
      and inside(after.checks.row(key)) is some(predicted)
      and predicted.size == earlier + predictions.thicknesses.size
  } else {
    identical(after.checks, before.checks)
  }

  claim if before.is_valid() { after.is_valid() }

  if not before.is_valid() { return }
  step_fits_equal_inputs(step, inputs)
  prove after.cells_are_valid()

  // The block, if there is one, is just what the run's count of cells has gone up by.
  now = inside(after.runs.row(key)) else return
  if now.stage is not :failed(_) { prove after.has_its_cells(key, now) }
}

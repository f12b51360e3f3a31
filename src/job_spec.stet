// What's true of a run's turns. Only proofs use this.
part of job

pub spec fn Inputs.can_be_mapped(self) -> Bool {
  are_apart(@sites) and conflicts.are_compatible(@sites, @edge, @plan.grid)
}

// Each of these cells, which are numbered from `first` on, keeps all of the rules about a saved
// cell. The plan's trace has been applied, so some may be traces.
pub spec fn is_a_valid_block(
  cells: [Cell],
  first: Int,
  plan: Plan,
  sites: [Site],
  edge: Edge,
) -> Bool {
  opaque
  grid = plan.grid
  0 <= first and first + cells.size <= grid.cell_count() and every i, cell in cells {
    center = grid.center(first + i)
    cell.has_bounds(plan.scale)
      and cell.is_zero_if_beyond(edge, center)
      and cell.is_weighted_if_within(edge, center)
      and cell.honors(sites, center)
      and cell.keeps_the_trace(plan.trace)
  }
}

pub spec fn Stage.sites_checked(self, plan: Plan, site_count: Int) -> Int {
  match self {
    :binning(_) | :kriging(_, _) | :failed(_) => 0
    :checking(_, score) => score.sites_done
    :done(_) => if plan.is_assessed { site_count } else { 0 }
  }
}

// A turn goes on from where the last one stopped. It does some work, and never much.
pub spec fn is_a_step(turn: Turn, stage: Stage, site_count: Int, plan: Plan) -> Bool {
  cell_count = plan.grid.cell_count()
  if turn.predictions is some(predictions) {
    end = predictions.first + predictions.thicknesses.size
    return turn.block is none
      and stage is :checking(_, before)
      and predictions.first == before.sites_done
      and predictions.thicknesses.size <= 500
      and match turn.next {
        :checking(_, after) =>
          predictions.first < end and after.sites_done == end and end < site_count
        :done(_) => end == site_count
        :binning(_) | :kriging(_, _) | :failed(_) => false
      }
  }

  if turn.block is some(block) {
    end = block.first + block.cells.size
    return stage is :kriging(_, cells_done)
      and block.first == cells_done
      and block.cells.size <= 1_000
      and match turn.next {
        :kriging(_, next) => cells_done < next and next == end and end < cell_count
        :checking(_, score) => end == cell_count and plan.is_assessed and score.sites_done == 0
        :done(_) => end == cell_count and not plan.is_assessed
        :binning(_) | :failed(_) => false
      }
  }

  match (stage, turn.next) {
    (:binning(before), :binning(after)) =>
      before.sites_done < after.sites_done <= before.sites_done + 500
    (:binning(before), :kriging(_, 0) | :failed(:no_pairs | :too_few_bins(_) | :no_difference)) =>
      site_count <= before.sites_done + 500
    (:binning(_), :failed(:overflow)) => true
    (:kriging(_, _) | :checking(_, _), :failed(:unsolvable | :overflow)) => true
    (:done(_), :done(_)) | (:failed(_), :failed(_)) => true
    else => false
  }
}

// The totals start from nothing, and a turn adds just the cells that it returns to be saved.
pub spec fn counts_its_cells(turn: Turn, stage: Stage, plan: Plan) -> Bool {
  after = turn.next.analysis() else return true
  before = stage.analysis() else {
    return if after.totals is some(totals) {
      totals.is_empty(plan.isopachs)
    } else {
      not plan.is_assessed
    }
  }

  if turn.block is some(block) and before.totals is some(earlier) {
    after.totals is some(totals) and totals.is_sum_of(earlier, block.cells, plan.grid)
  } else {
    identical(after.totals, before.totals)
  }
}

// The variogram and the fits don't depend on the trace.
pub proof fn a_trace_changes_no_fit(plan: Plan, tally: Tally, sites: [Site], edge: Edge) {
  claim if bin_more(plan, tally, sites, edge) returns traced
      and bin_more(Plan { ..plan, trace: none }, tally, sites, edge) returns plain {
    identical(traced, plain)
  }
}

// Nor does the check.
pub proof fn a_trace_changes_no_check(plan: Plan, analysis: Analysis, score: Score, sites: [Site]) {
  claim if check_more(plan, analysis, score, sites) returns traced
      and check_more(Plan { ..plan, trace: none }, analysis, score, sites) returns plain {
    identical(traced, plain)
  }
}

// Each of a turn's cells follows from the one that it would have with no trace.
pub proof fn a_trace_only_zeroes_thin_cells(
  plan: Plan,
  analysis: Analysis,
  first: Int,
  sites: [Site],
  edge: Edge,
) {
  claim if krige_more(plan, analysis, first, sites, edge) returns traced
      and krige_more(Plan { ..plan, trace: none }, analysis, first, sites, edge) returns plain {
    traced.block is some(block)
      and plain.block is some(other)
      and block.cells.size == other.cells.size
      and every i, cell in block.cells { cell.follows_from(other.cells[i], plan.trace) }
  }
}

// The work of one run, from a survey's sites to its grid.
//
// It's done in short turns, each of which starts from a `Stage` and returns the next. So other
// groups' turns can come in between, and a saved stage is all that's needed to go on after a crash.
part job_spec

import ./cell { Cell, Trace }
import ./conflicts
import ./edge { Edge }
import ./grid { Grid }
import ./kriging
import ./model { Fit, Shape }
import ./prediction
import ./scale { Overflow, Scale }
import ./score { Score }
import ./site { Site, are_apart, are_even, common_thickness }
import ./totals { Isopachs, Totals }
import ./variogram { Bin, BinCount, Distance, Tally }

pub const min_sites = 3

// A model has three parameters, so it can fit fewer bins than this exactly, however wrong it is.
const min_bins = 3

// On the largest survey, each of these takes some tens of milliseconds.
const sites_per_turn = 500
const cells_per_turn = 1_000

// What a group asked for. With no `shape`, the one that fits better is used.
pub data Plan {
  grid: Grid,
  shape: Shape?,
  bin_count: BinCount,
  max_distance: Distance,
  is_distance_default: Bool = false,
  scale: Scale = :linear,
  isopachs: Isopachs = [],
  is_assessed: Bool = false,  // A run that an earlier release saved gets no totals and no check.
  trace: Trace? = none,
}

// All that a run is worked out from. None of it changes once the run is submitted.
pub data Inputs { plan: Plan, sites: List<Site>, edge: Edge }

// Every shape is fitted, so that they can be compared. `used` is the one that the grid comes from.
// `totals` is of the cells that are done so far, and is saved in the same change as they are.
// There's no `score` until the run is done.
pub data Analysis {
  bins: List<Bin>,
  fits: List<Fit>,
  used: Fit,
  totals: Totals? = none,
  score: Score? = none,
}

pub type Failure =
  | no_pairs
  | unsolvable
  | crashed
  | too_few_bins(farthest_line: Int)
  | overflow
  | no_difference

pub fn Failure.message(self) -> Text {
  match self {
    :no_pairs => "No two sites are within max_distance of each other."
    :unsolvable => "A cell's weights couldn't be made to add up to one."
    :crashed => "The server has a bug, which it has logged."
    :too_few_bins(line) =>
      "Fewer than three bins hold pairs. The site on line {line} is the farthest from the sites' "
        + "mean position, so check that row, or give max_distance."
    :overflow =>
      "A number would overflow. The thicknesses span too many powers of ten for the log scale."
    :no_difference =>
      "The binned pairs show no difference in thickness, though the survey's sites differ. "
        + "Give a larger max_distance."
  }
}

pub type Stage =
  | binning(Tally)
  | kriging(Analysis, cells_done: Int)
  | checking(Analysis, Score)
  | done(Analysis)
  | failed(Failure)

// The cells that are numbered from `first` on.
pub data Block { first: Int, cells: List<Cell> }

// What the check predicts for the sites that are numbered from `first` on, each from the others.
pub data Predictions { first: Int, thicknesses: List<F64> }

pub data Turn { next: Stage, block: Block? = none, predictions: Predictions? = none }

pub fn Plan.first_stage(self) -> Stage { :binning(Tally(@max_distance, @bin_count)) }

pub fn Stage.is_finished(self) -> Bool { self is :done(_) | :failed(_) }

pub fn Stage.cells_done(self, grid: Grid) -> Int {
  match self {
    :binning(_) | :failed(_) => 0
    :kriging(_, cells_done) => cells_done
    :checking(_, _) | :done(_) => grid.cell_count()
  }
}

pub fn Stage.analysis(self) -> Analysis? {
  match self {
    :kriging(analysis, _) | :checking(analysis, _) | :done(analysis) => analysis
    :binning(_) | :failed(_) => none
  }
}

pub fn take_turn(plan: Plan, stage: Stage, sites: [Site], edge: Edge) -> Turn {
  claim is_a_step(result, stage, sites.size, plan)
  claim counts_its_cells(result, stage, plan)

  // Once the models are fitted, no turn changes them.
  claim if stage.analysis() is some(before) and result.next.analysis() is some(after) {
    identical((after.bins, after.fits, after.used), (before.bins, before.fits, before.used))
  }

  claim if are_apart(sites) and conflicts.are_compatible(sites, edge, plan.grid) {
    if result.block is some(block) {
      is_a_valid_block(block.cells, block.first, plan, sites, edge)
    }
  }

  // By default, no model is fitted to fewer than three bins, unless that few were asked for.
  claim if plan.is_distance_default and plan.bin_count >= 3 and stage is :binning(_) {
    if result.next.analysis() is some(analysis) { analysis.bins.size >= 3 }
  }

  // A sill of zero makes every cell certain, so only sites that all agree are mapped with one.
  claim if stage is :binning(_) and result.next.analysis() is some(analysis) {
    analysis.used.model.sill() > 0.0 or are_even(sites)
  }

  claim if stage is :binning(_) and result.next is :failed(:no_difference) and sites.size > 0 {
    not are_even(sites)
  }

  match stage {
    :binning(tally) => Turn { next: bin_more(plan, tally, sites, edge) }
    :kriging(analysis, cells_done) => krige_more(plan, analysis, cells_done, sites, edge)
    :checking(analysis, score) => check_more(plan, analysis, score, sites)
    :done(_) | :failed(_) => Turn { next: stage }
  } catch e {
    match e {
      kriging.Unsolvable(_) => Turn { next: :failed(:unsolvable) }
      Overflow(_) => Turn { next: :failed(:overflow) }
    }
  }
}

fn bin_more(plan: Plan, take tally: Tally, sites: [Site], edge: Edge) -> Stage {
  tally.add_sites(plan.scale.applied_to(sites), sites_per_turn)
  if tally.sites_done < sites.size { return :binning(tally) }
  bins = tally.bins()

  // One stray site can stretch the default distance until all the others' pairs share a bin.
  if plan.is_distance_default and plan.bin_count >= min_bins and bins.size < min_bins {
    return :failed(:too_few_bins(variogram.farthest_from_mean(sites).line))
  }

  if bins.is_empty() { return :failed(:no_pairs) }

  fits = Shape.all.map(shape => model.fit(shape, bins))
  allowed = fits.filter(fit => plan.shape is none or plan.shape == fit.model.shape)
  used = model.best_shape(allowed, bins)
  if used.model.sill() == 0.0 and common_thickness(sites) is none { return :failed(:no_difference) }

  totals = if plan.is_assessed { Totals(plan.isopachs, plan.grid, edge) } else { none }
  :kriging(Analysis { bins, fits, used, totals }, 0)
}

fn krige_more(plan: Plan, analysis: Analysis, first: Int, sites: [Site], edge: Edge) -> Turn {
  claim if succeeds and are_apart(sites) and conflicts.are_compatible(sites, edge, plan.grid) {
    if result.block is some(block) {
      is_a_valid_block(block.cells, block.first, plan, sites, edge)
    }
  }

  grid = plan.grid
  end = min(first + cells_per_turn, grid.cell_count())
  centers = List.filled_by(end - first, i => grid.center(first + i))
  untraced = prediction.predict(sites, plan.scale, analysis.used.model, edge, centers)
  cells = untraced.map(cell => cell.with_trace(plan.trace))

  prove every i in 0..centers.size {
    if are_apart(sites) and conflicts.are_compatible(sites, edge, grid) {
      untraced[i].honors(sites, grid.center(first + i))
    }
  } by {
    prediction.honored_anywhere(untraced[i], plan.scale, first + i, sites, edge, grid)
  }

  so_far = Analysis { ..analysis, totals: analysis.totals.map(totals => totals.plus(cells, grid)) }

  next: Stage = if end < grid.cell_count() {
    :kriging(so_far, end)
  } else if plan.is_assessed {
    :checking(so_far, Score {})
  } else {
    :done(so_far)
  }

  Turn { next, block: Block { first, cells } }
}

fn check_more(plan: Plan, analysis: Analysis, take score: Score, sites: [Site]) -> Turn {
  first = score.sites_done
  targets = sites[first..].first_items(sites_per_turn)
  predicted = prediction.predict_from_others(sites, plan.scale, analysis.used.model, targets)
  score.add(targets, predicted)
  Turn {
    next: if score.sites_done < sites.size {
      :checking(analysis, score)
    } else {
      :done(Analysis { ..analysis, score })
    },
    predictions: Predictions { first, thicknesses: predicted },
  }
}

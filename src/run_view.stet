// How a run is shown to its group.
import format { Flat }
import json { Json }
import ./edge { Edge }
import ./grid { Grid }
import ./job { Analysis, Stage }
import ./model { Shape }
import ./plane { Coordinate }
import ./scale { ScaleName }
import ./state { Run }
import ./totals { Totals }
import ./variogram { Bin }

pub type Status = queued | binning | kriging | done | failed

pub data FitView { model: Shape, nugget: F64, sill: F64, range: F64, error: F64, is_used: Bool }

pub data CheckView { rmse: F64, within_factor_two: F64? }
pub data IsopachView { thickness: F64, area: F64 }
pub data TotalsView { volume: F64, isopachs: List<IsopachView>, is_partial: Bool }

pub data Summary is Json {
  id: Text,
  submitted_at: Moment,
  status: Status,
  failure: Text?,
  grid: Grid,
  cells_done: Int,
  bins: Int,
  max_distance: F64,
  scale: ScaleName,
  offset: F64?,
  trace: F64?,
  sites_beyond_edge: Int,
  fits: List<FitView>,
  check: CheckView?,
  totals: TotalsView?,
}

pub data Detail is Json {
  summary: Flat<Summary>,
  variogram: List<Bin>,
  edge: List<(Coordinate, Coordinate)>,
}

fn status(stage: Stage) -> Status {
  match stage {
    :binning(tally) => if tally.sites_done == 0 { :queued } else { :binning }
    :kriging(_, _) | :checking(_, _) => :kriging
    :done(_) => :done
    :failed(_) => :failed
  }
}

pub fn fits(analysis: Analysis) -> List<FitView> {
  claim result.size == analysis.fits.size
  claim every fit in result { fit.nugget >= 0.0 and fit.sill >= 0.0 and fit.range > 0.0 }

  analysis.fits.map(fit => FitView {
    model: fit.model.shape,
    nugget: fit.model.nugget,
    sill: fit.model.sill(),
    range: fit.model.range,
    error: fit.error,
    is_used: fit.model.shape == analysis.used.model.shape,
  })
}

fn totals_view(totals: Totals, grid: Grid) -> TotalsView {
  TotalsView {
    volume: totals.volume,
    isopachs: totals.isopachs.map(isopach => IsopachView {
      thickness: isopach.thickness,
      area: F64(isopach.cells) * grid.cell_area(),
    }),
    is_partial: totals.is_partial,
  }
}

pub fn summary(id: Str, run: Run) -> Summary {
  finished = if run.stage is :done(analysis) { analysis } else { none }
  Summary {
    id,
    submitted_at: run.submitted_at,
    status: status(run.stage),
    failure: if run.stage is :failed(failure) { failure.message() } else { none },
    grid: run.plan.grid,
    cells_done: run.stage.cells_done(run.plan.grid),
    bins: run.plan.bin_count,
    max_distance: run.plan.max_distance,
    scale: run.plan.scale.name(),
    offset: if run.plan.scale is :log(offset) { offset } else { none },
    trace: run.plan.trace,
    sites_beyond_edge: run.sites_beyond_edge,
    fits: if run.stage.analysis() is some(analysis) { fits(analysis) } else { [] },
    check: finished?.score.map(score => CheckView {
      rmse: score.rmse(),
      within_factor_two: score.fraction_within_factor_two(),
    }),
    totals: finished?.totals.map(totals => totals_view(totals, run.plan.grid)),
  }
}

pub fn detail(id: Str, run: Run, edge: Edge) -> Detail {
  Detail {
    summary: Flat(summary(id, run)),
    variogram: run.stage.analysis()?.bins else [],
    edge: edge.corners.map(corner => (corner.x, corner.y)),
  }
}

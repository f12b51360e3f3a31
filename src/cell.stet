// What a map says at one cell.
part cell_spec

import ./edge { Edge }
import ./plane { Point }
import ./scale { Interval, Scale }
import ./site { Site }

// How a cell got its thickness. `clipped` means that kriging gave a value below zero, and `trace`
// that it gave an `estimate` too thin to map.
pub type Basis = kriged | clipped | measured | beyond_edge | trace(estimate: F64)

pub table Basis.label(self) -> Str {
  :kriged      => "kriged"
  :clipped     => "clipped"
  :measured    => "measured"
  :beyond_edge => "beyond_edge"
  :trace(_)    => "trace"
}

// The least thickness that a map shows. Anything thinner is a trace.
pub type Trace = F64 where it > 0.0, "must be a thickness above zero"

// `variance` is on the run's scale. Nothing is weighted beyond the edge, so there `weight_sum` is
// none.
pub data Cell { basis: Basis, thickness: F64, variance: F64, weight_sum: F64? }

// Only a kriged cell can become a trace, since one at a site has to keep its measurement.
pub fn Cell.with_trace(self, least: Trace?) -> Cell {
  claim result.follows_from(self, least)

  if least is some(limit) and @basis is :kriged and 0.0 < @thickness < limit {
    Cell { ..self, basis: :trace(@thickness), thickness: 0.0 }
  } else {
    self
  }
}

// A trace keeps its estimate's `high`, which shows how much ash might be there.
pub fn Cell.bounds(self, scale: Scale) -> Interval {
  claim if @basis is :measured | :beyond_edge and @thickness >= 0.0 and @variance == 0.0 {
    result.low == @thickness and result.high == @thickness
  }

  :trace(estimate) = @basis else return scale.interval(@thickness, @variance)
  Interval { low: 0.0, high: scale.interval(estimate, @variance).high }
}

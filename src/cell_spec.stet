// The rules about a cell. Only proofs use this.
part of cell

// This rules out NaN too.
pub spec fn is_amount(number: F64) -> Bool { number >= 0.0 and number.is_finite() }

// The bounds are finite, and on either side of the thickness.
pub spec fn Cell.has_bounds(self, scale: Scale) -> Bool {
  bounds = @bounds(scale)
  0.0 <= bounds.low <= @thickness <= bounds.high and bounds.high.is_finite()
}

pub spec fn Cell.is_zero_if_beyond(self, edge: Edge, center: Point) -> Bool {
  if not edge.surrounds(center) {
    @basis is :beyond_edge and @thickness == 0.0 and @variance == 0.0
  }
}

// Within the edge, the weights add up to one, and give nothing that's negative or infinite.
pub spec fn Cell.is_weighted_if_within(self, edge: Edge, center: Point) -> Bool {
  if edge.surrounds(center) {
    is_amount(@thickness)
      and is_amount(@variance)
      and @weight_sum is some(sum)
      and sum.is_near(1.0, 1e-9)
  }
}

// At a surveyed site, the prediction is the measurement. With no variance and no estimate, so are
// its bounds.
pub spec fn Cell.honors(self, sites: [Site], center: Point) -> Bool {
  every site in sites {
    if site.at == center {
      @basis is :measured | :beyond_edge and @thickness == site.thickness and @variance == 0.0
    }
  }
}

// Only a measurement is shown as thinner than the run's trace, and only what's thinner is a trace.
pub spec fn Cell.keeps_the_trace(self, least: Trace?) -> Bool {
  limit = least else return @basis is not :trace(_)
  match @basis {
    :trace(estimate) => @thickness == 0.0 and 0.0 < estimate < limit
    :measured => true
    :kriged | :clipped | :beyond_edge => not (0.0 < @thickness < limit)
  }
}

// This cell is what a run with that trace has, where a run with none has `plain`.
pub spec fn Cell.follows_from(self, plain: Cell, least: Trace?) -> Bool {
  is_thin = least is some(limit) and plain.thickness > 0.0 and plain.thickness < limit
  if not (is_thin and plain.basis is :kriged) { return identical(self, plain) }
  @basis is :trace(estimate)
    and identical(estimate, plain.thickness)
    and @thickness == 0.0
    and identical(@variance, plain.variance)
    and identical(@weight_sum, plain.weight_sum)
}

// What a trace must never do to a cell, whatever the rule for choosing traces is.
pub proof fn a_trace_does_no_harm(cell: Cell, least: Trace, scale: Scale) {
  claim not (cell.with_trace(least).thickness > cell.thickness)
  claim if cell.thickness >= least or cell.thickness == 0.0 {
    identical(cell.with_trace(least), cell)
  }

  claim identical(cell.with_trace(least).variance, cell.variance)
  claim identical(cell.with_trace(least).bounds(scale).high, cell.bounds(scale).high)
}

// The scale that a run bins, fits and kriges on.
import json { Json }
import ./plane { Point }
import ./site { Site }

pub type ScaleName = linear | log
pub ScaleName is Json

pub type Offset = F64 where it > 0.0

// On the log scale, a thickness has the value ln(1 + thickness / offset).
pub type Scale = linear | log(offset: Offset)

// A number was too large for a float.
pub data Overflow {}

// The offset is the smallest thickness above zero, so the values don't depend on the survey's unit.
pub fn Scale.new(name: ScaleName, sites: [Site]) -> Scale {
  match name {
    :linear => :linear
    :log => :log(sites.filter_map(site => Offset.of(site.thickness)).min() else 1.0)
  }
}

pub fn Scale.name(self) -> ScaleName {
  match self {
    :linear => :linear
    :log(_) => :log
  }
}

pub fn Scale.value_of(self, thickness: F64) -> F64 {
  match self {
    :linear => thickness
    :log(offset) => (thickness / offset).log1p()
  }
}

pub fn Scale.thickness_of(self, value: F64) -> F64 {
  match self {
    :linear => value
    :log(offset) => offset * value.expm1()
  }
}

// A site as it's binned and kriged. `value` is its thickness on the run's scale.
pub data ScaledSite { at: Point, value: F64 }

pub fn Scale.applied_to(self, sites: [Site]) -> List<ScaledSite> {
  claim if self is :linear { succeeds }

  sites.map(site => {
    value = @value_of(site.thickness)
    if not value.is_finite() { fail Overflow {} }
    ScaledSite { at: site.at, value }
  })
}

// Nine tenths of a normal distribution are within this many standard deviations of its mean.
const deviations = 1.645

// The model's 90% range for a thickness.
pub data Interval { low: F64, high: F64 }

// `high` is infinite if it overflows. Intervals aren't saved, so the cells of every release have
// them.
pub fn Scale.interval(self, thickness: F64, variance: F64) -> Interval {
  claim if thickness >= 0.0 {
    0.0 <= result.low <= thickness and not (result.high < thickness)
  }

  claim if thickness >= 0.0 and variance == 0.0 {
    result.low == thickness and result.high == thickness
  }

  if variance == 0.0 { return Interval { low: thickness, high: thickness } }
  (value, margin) = (@value_of(thickness), deviations * variance.sqrt())
  (low, high) = (@thickness_of(value - margin), @thickness_of(value + margin))

  // If the margin is tiny, rounding can put either end on the wrong side of the thickness.
  Interval { low: if low > 0.0 { min(low, thickness) } else { 0.0 }, high: max(high, thickness) }
}

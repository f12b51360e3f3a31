// Variogram models, and fitting them to an empirical variogram.
import json { Json }
import ./variogram { Bin }

pub type Shape = spherical | exponential
pub Shape is Json

pub type Variance = F64 where it >= 0.0
pub type Range = F64 where it > 0.0

// An exponential model only approaches its sill, so its range is where it has risen 95% of the way.
pub data Model { shape: Shape, nugget: Variance, partial_sill: Variance, range: Range }

pub fn Model.sill(self) -> F64 { @nugget + @partial_sill }

// The nugget is a jump just after zero, and not at it, since a site doesn't differ from itself.
pub fn Model.semivariance(self, distance: F64) -> F64 {
  if distance == 0.0 { 0.0 } else { @nugget + @partial_sill * @shape.rise(distance / @range) }
}

// Goes from 0 to 1, over a distance that's measured in ranges.
fn Shape.rise(self, ranges: F64) -> F64 {
  match self {
    :spherical => if ranges >= 1.0 { 1.0 } else { ranges * (1.5 - 0.5 * ranges * ranges) }
    :exponential => -(-3.0 * ranges).expm1()
  }
}

// `error` is the root of the weighted mean squared gap between the model and the bins.
pub data Fit { model: Model, error: F64 }

// Several fits are often equally good, as when only one bin is within the range, and yet give
// different maps. Rounding mustn't choose among them, so errors that differ by less than these
// fractions of the bins' semivariance are a tie. The one for shapes also allows for each search
// stopping just short of its best range.
const tie_within_a_shape = 1e-12
const tie_between_shapes = 1e-6

// Returns the fit with the smallest error, or the first of those that tie for it.
pub fn best_shape(fits: [Fit], bins: [Bin]) -> Fit {
  first_of_the_best(fits, tie_between_shapes * typical_semivariance(bins))
}

fn first_of_the_best(fits: [Fit], margin: F64) -> Fit {
  claim any each_fit in fits { identical(each_fit, result) }

  least = fits.min_by(each_fit => each_fit.error)?.error else panic("there's no fit")
  fits.first_where(each_fit => each_fit.error <= least + margin) else panic("an error is NaN")
}

fn typical_semivariance(bins: [Bin]) -> F64 {
  weighted_mean(bins, bin => bin.semivariance.powi(2)).sqrt()
}

// Ash thins steadily, so its variogram often never levels off, and the range needs a limit. This
// one is a multiple of the farthest bin's distance.
const max_range_factor = 10.0

const search_steps = 100
const search_rounds = 4

// Fits by weighted least squares. The error may have several dips along the range, so this tries
// ranges that are evenly spaced on a log scale, and then narrows in on the best of them. A tie goes
// to the shortest range, and then to the smallest nugget.
pub fn fit(shape: Shape, bins: [Bin]) -> Fit {
  require bins.size > 0

  claim result.model.nugget >= 0.0 and result.model.sill() >= 0.0 and result.model.range > 0.0
  claim result.model.shape == shape

  margin = tie_within_a_shape * typical_semivariance(bins)
  var low = bins[0].mean_distance, high = max_range_factor * bins[bins.size - 1].mean_distance
  var best = fit_at_range(shape, low, bins, margin)
  for _ in 0..search_rounds {
    ratio = (high / low).pow(1.0 / F64(search_steps))
    ranges = List.filled_by(search_steps + 1, step => min(low * ratio.powi(step), high))
    best = first_of_the_best(ranges.map(range => fit_at_range(shape, range, bins, margin)), margin)
    (low, high) = (max(low, best.model.range / ratio), min(high, best.model.range * ratio))
  }

  best
}

// With the range fixed, the model is a straight line in `rise`. If the best line has a negative
// nugget or slope, then the best one that's allowed has a zero for one of the two.
fn fit_at_range(shape: Shape, range: Range, bins: [Bin], margin: F64) -> Fit {
  claim result.model.shape == shape

  mean_rise = weighted_mean(bins, bin => shape.rise(bin.mean_distance / range))
  mean_semivariance = weighted_mean(bins, bin => bin.semivariance)
  spread = weighted_mean(bins, bin => (shape.rise(bin.mean_distance / range) - mean_rise).powi(2))
  covariance = weighted_mean(bins, bin => {
    (shape.rise(bin.mean_distance / range) - mean_rise) * (bin.semivariance - mean_semivariance)
  })

  slope = covariance / spread
  slope_from_zero = (covariance + mean_rise * mean_semivariance) / (spread + mean_rise * mean_rise)
  lines = [
    (0.0, slope_from_zero),
    (mean_semivariance - slope * mean_rise, slope),
    (mean_semivariance, 0.0),
  ]

  // This also drops the best line if `spread` is 0, since its slope is then NaN or infinite.
  allowed = lines.filter_map(((nugget, partial_sill)) => {
    model = Model {
      shape,
      nugget: try Variance.of(nugget),
      partial_sill: try Variance.of(partial_sill),
      range,
    }

    Fit { model, error: error_of(model, bins) }
  })

  first_of_the_best(allowed, margin)
}

fn error_of(model: Model, bins: [Bin]) -> F64 {
  weighted_mean(bins, bin => (model.semivariance(bin.mean_distance) - bin.semivariance).powi(2))
    .sqrt()
}

// Kriging depends most on short distances, so near bins count for more, as full ones do. This goes
// by the bin's middle, since by its mean distance one pair of twin sites could outweigh all others.
fn weighted_mean(bins: [Bin], value: fn(Bin) -> F64) -> F64 {
  var total = 0.0, total_weight = 0.0
  for bin in bins {
    weight = F64(bin.pairs) / ((bin.from + bin.to) / 2.0).powi(2)
    total += weight * value(bin)
    total_weight += weight
  }

  total / total_weight
}

// How well a run predicts each site from the others. It's added up a part at a time.
import server/store
import ./scale { Overflow }
import ./site { Site }

// `error_norm` is the root of the sum of the squared errors.
pub data Score {
  sites_done: Size = 0,
  error_norm: F64 = 0.0,
  with_ash: Int = 0,
  within_factor_two: Int = 0,
}

pub Score is store.Row { error_norm as "distance" }

pub fn Score.add(edit self, sites: [Site], predicted: [F64]) {
  require sites.size == predicted.size

  claim if succeeds {
    @sites_done == old @sites_done + sites.size and @error_norm.is_finite()
  }

  for i, site in sites {
    // Squaring a very thin or very thick error would lose it, which `hypot` doesn't.
    @error_norm = @error_norm.hypot(predicted[i] - site.thickness)
    if site.thickness == 0.0 { continue }
    @with_ash += 1
    if site.thickness <= 2.0 * predicted[i] and predicted[i] <= 2.0 * site.thickness {
      @within_factor_two += 1
    }
  }

  if not @error_norm.is_finite() { fail Overflow {} }
  @sites_done += sites.size
}

pub fn Score.rmse(self) -> F64 { @error_norm / F64(@sites_done).sqrt() }

pub fn Score.fraction_within_factor_two(self) -> F64? {
  if @with_ash == 0 { none } else { F64(@within_factor_two) / F64(@with_ash) }
}

// Bins that are 100 m wide, with these semivariances.
fn bins_of(semivariances: [F64]) -> List<Bin> {
  List.filled_by(semivariances.size, i => {
    from = 100.0 * F64(i)
    Bin {
      from,
      to: from + 100.0,
      pairs: 10 + i,
      mean_distance: from + 50.0,
      semivariance: semivariances[i],
    }
  })
}

test "the models follow the textbook's formulas" {
  spherical = Model { shape: :spherical, nugget: 1.0, partial_sill: 16.0, range: 100.0 }
  expect [0.0, 50.0, 100.0, 500.0].map(at => spherical.semivariance(at)) == [0.0, 12.0, 17.0, 17.0]

  exponential = Model { ..spherical, shape: :exponential }
  expect exponential.semivariance(100.0).is_near(1.0 + 16.0 * 0.950212931632136, 1e-12)
}

test "a fit recovers the model that made the bins, and beats the other shape" {
  truth = Model {
    shape: each(Shape.all),
    nugget: each(0.0, 2.0),
    partial_sill: 30.0,
    range: each(420.0, 1234.0),
  }

  bins = bins_of(List.filled_by(15, i => truth.semivariance(50.0 + 100.0 * F64(i))))
  found = fit(truth.shape, bins)
  expect found.model.nugget.is_near(truth.nugget, 1e-3)
  expect found.model.sill().is_near(truth.sill(), 1e-3)
  expect found.model.range.is_near(truth.range, 1e-2)
  expect Shape.all.all(
    other => other == truth.shape or fit(other, bins).error > 100.0 * found.error
  )
}

test "a variogram that curves upward gets no nugget, and not a negative one" {
  expect fit(each(Shape.all), bins_of([1.0, 9.0, 25.0, 49.0])).model.nugget == 0.0
}

test "a variogram that falls is fitted as flat" {
  model = fit(each(Shape.all), bins_of([9.0, 6.0, 3.0])).model
  expect 3.0 < model.sill() < 9.0 and model.semivariance(50.0).is_near(model.sill(), 1e-9)
}

expect fit(each(Shape.all), bins_of([0.0, 0.0])).model.sill() == 0.0
expect fit(each(Shape.all), bins_of([4.0])).model.semivariance(50.0).is_near(4.0, 1e-9)

test "no parameter is negative, and no other nugget or sill fits better" (
  shape: Shape,
  first: u8,
  rest: List<u8>,
  nugget: u8,
  partial_sill: u8,
) {
  bins = bins_of([F64(first)] + rest.first_items(14).map(value => F64(value)))
  found = fit(shape, bins)
  expect 0.0 <= found.model.nugget <= found.model.sill() and found.model.sill().is_finite()
  expect 50.0 <= found.model.range <= 15_000.0

  other = Model { ..found.model, nugget: F64(nugget), partial_sill: F64(partial_sill) }
  expect found.error <= error_of(other, bins) + 1e-9
}

// Any range from 100 to 150 fits these exactly, with a nugget that grows with it.
test "of fits that tie, the one with the shortest range is taken" {
  model = fit(:spherical, bins_of([11.0, 16.0, 16.0])).model
  expect model.range.is_near(100.0, 1e-3) and model.nugget < 1e-4
}

test "a flat variogram has the shortest range, and no nugget if its shape allows that" {
  level = each(0.1, 3.0, 57.3)
  bins = bins_of([level, level, level])
  (spherical, exponential) = (fit(:spherical, bins).model, fit(:exponential, bins).model)
  expect spherical.range == 50.0 and spherical.nugget == 0.0
  expect exponential.range == 50.0 and exponential.nugget.is_near(level, 1e-9)
}

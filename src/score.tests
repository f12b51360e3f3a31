import ./samples { sites_of }

// Each pair is a measurement and its prediction.
fn score_of(pairs: [(F64, F64)]) -> Score {
  var score = Score {}
  for (measured, predicted) in pairs { score.add(sites_of([(0.0, 0.0, measured)]), [predicted]) }
  score
}

test "half and twice are within a factor of two, and a site with no ash doesn't count" {
  score = score_of([(4.0, 2.0), (4.0, 8.0), (4.0, 1.999), (4.0, 8.001), (0.0, 0.0), (0.0, 1.0)])
  expect score.fraction_within_factor_two() == 0.5
  expect score_of([(0.0, 0.0), (0.0, 1.0)]).fraction_within_factor_two() is none
}

test "the error is over all sites, and is right however small or large it is" {
  unit = each(1.0, 1e-200, 1e200)
  score = score_of([(0.0, 3.0 * unit), (0.0, 4.0 * unit), (5.0, 5.0), (0.0, 0.0)])
  expect (score.rmse() / unit).is_near(2.5, 1e-12)
}

expect score_of([(0.0, 1.7e308), (0.0, 1.7e308)]) fails Overflow {}

import ./samples { sites_of }
import ./site { Thickness }

fn sites_with(thicknesses: [F64]) -> List<Site> {
  sites_of(List.filled_by(thicknesses.size, i => (F64(i), 0.0, thicknesses[i])))
}

test "the offset is the smallest thickness above zero, or else one" {
  expect Scale.new(:log, sites_with([40.0, 0.0, 2.5, 4.0])) == :log(2.5)
  expect Scale.new(:log, sites_with([0.0, -0.0])) == :log(1.0)
}

test "a value turns back into its thickness" (thickness: Thickness) {
  scale = each(Scale.linear, Scale.log(1e-9), Scale.log(1.0), Scale.log(1e6))
  expect scale.thickness_of(scale.value_of(thickness))
    .is_near(thickness, 1e-13 * thickness + 1e-300)
}

test "thicknesses that are too far apart overflow on the log scale" {
  sites = sites_with([5e-324, 1.0])
  expect Scale.new(:log, sites).applied_to(sites) fails Overflow {}
}

test "an interval holds its thickness, however small the variance" (thickness: Thickness) {
  scale = each(Scale.linear, Scale.log(1e-9), Scale.log(0.3), Scale.log(1e6))
  Interval { low, high } = scale.interval(thickness, each(5e-324, 1e-40, 1e-30, 1.0, 400.0))
  expect 0.0 <= low <= thickness <= high and high.is_finite()
  expect scale.interval(thickness, 0.0) == Interval { low: thickness, high: thickness }
}

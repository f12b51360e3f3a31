test "a kriged cell that's thinner than the trace is zero, and keeps its variance and its high" {
  scale = each(Scale.linear, Scale.log(0.5))
  cell = Cell { basis: :kriged, thickness: 4.0, variance: each(0.0, 0.25), weight_sum: 1.0 }
  zeroed = cell.with_trace(each(4.000000000000001, 1e308))
  expect zeroed == Cell { ..cell, basis: :trace(4.0), thickness: 0.0 }
  expect cell.bounds(scale).low > 0.0
  expect zeroed.bounds(scale) == Interval { ..cell.bounds(scale), low: 0.0 }
}

test "a cell that's as thick as the trace, is zero already or was measured stays as it is" {
  kriged = Cell { basis: :kriged, thickness: 4.0, variance: 0.25, weight_sum: 1.0 }
  expect kriged.with_trace(none) == kriged
  expect kriged.with_trace(each(5e-324, 3.0, 4.0)) == kriged

  cell = each(
    Cell { ..kriged, thickness: 0.0 },
    Cell { ..kriged, basis: :clipped, thickness: 0.0 },
    Cell { basis: :beyond_edge, thickness: 0.0, variance: 0.0, weight_sum: none },
    Cell { ..kriged, basis: :measured, variance: 0.0 },
  )
  expect cell.with_trace(5.0) == cell
}

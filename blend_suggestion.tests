// A blend's ranges have to reach as far as its members' rounding does, or ties are split.

import ./fixtures { agree, series }

// These readings are crowded and exact, so rounding leaves wide ranges beyond their ends.
fn crowded_blend() -> Blend {
  sample = Sample.new(series([1.0, 3.0, 2.0, 4.0, 2.0, 3.0, 1.0]), 2.0)
  Blend.new(
    Kernel.smooth(),
    [5.0, 10.0].map(length => Surface.new(sample, Kernel.smooth(length), 0.0)),
  )
}

test "each end of a range of improvement is the average worth at that end of the members' ranges" {
  (blended, goal) = (crowded_blend(), each(Goal.maximize, :minimize))
  ranges = blended.members.map(member => member.surface.score_ranges([[-2.0]], goal)[0])
  range = blended.score_ranges([[-2.0]], goal)[0]
  expect agree(range.least, ln_average(ranges[0].least, ranges[1].least), 1e-12)
  expect agree(range.most, ln_average(ranges[0].most, ranges[1].most), 1e-12)
  expect range.most > blended.scores([[-2.0]], goal)[0]
}

// Takes the logs of two worths, which may be too small for a float, and returns their average's.
fn ln_average(a: F64, b: F64) -> F64 { max(a, b) + ((1.0 + (-(a - b).abs()).exp()) / 2.0).ln() }

test "a range for exploring holds the variance if rounding moves the means apart, or together" {
  (blended, outward) = (crowded_blend(), each(1.0, -1.0))
  [a, b] = blended.members.map(member => member.surface.predict_rounded([[-2.0]])[0])
    else panic("there are two members")

  gap = (a.prediction.mean - b.prediction.mean).abs() + outward * (a.mean_error + b.mean_error)
  variance = (a.prediction.variance + b.prediction.variance) / 2.0 + (gap / 2.0).powi(2)
  range = blended.score_ranges([[-2.0]], :explore)[0]
  expect range.least <= variance.ln() <= range.most
}

test "mirror images beyond the ends of crowded readings are tied" {
  (first, second) = each((-2.0, 8.0), (8.0, -2.0))
  expect crowded_blend().suggest([[first], [second]], each(Goal.all)).index == 0
}

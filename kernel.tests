import random
import ./fixtures { agree }
import ./generators { random_formula, random_location }

test "a sum's parts are the kernels that were added, however they were grouped" {
  (a, b, c) = (Kernel.smooth(), Kernel.periodic(7.0), Kernel.linear())
  expect a.plus(b).plus(c).parts() == [a, b, c]
  expect a.plus(b.plus(c)).parts() == [a, b, c]
  expect a.plus(b).times(c).parts() == [a.plus(b).times(c)]
}

test "a kernel's text shows its structure and its scales" {
  season = Kernel.periodic(12.0, smoothness: 0.123456).fixing(:period).along([1])
  trend = Kernel.linear(slope: 2.0, center: [2000.0]).plus(Kernel.smooth(30.0)).along([0])
  expect "{season}" == "periodic(amplitude 1, fixed period 12, smoothness 0.1235, along [1])"
  expect "{trend.times(Kernel.smooth_per_axis([1.5, 2.0]))}"
    == "(linear(offset 1, slope 2, center [2000], along [0])"
      + " + smooth(amplitude 1, length 30, along [0]))"
      + " * smooth(amplitude 1, length 1.5, length 2)"
}

test "a piece that has axes keeps them" {
  (a, b) = (Kernel.smooth().along([1]), Kernel.linear())
  expect a.plus(b).along([0]) == a.plus(b.along([0]))
}

test "fixing covers each scale of that kind so far, and no other" {
  kernel = Kernel.smooth().times(Kernel.periodic(3.0)).fixing(:amplitude).plus(Kernel.smooth())
  expect kernel.scales().map(scale => scale.is_fixed)
    == [true, false, true, false, false, false, false]
}

test "a scale has to be positive and finite" {
  bad = each(0.0, -1.0, F64.nan(), F64.infinity())
  kernel = Kernel.linear().plus(Kernel.smooth().times(Kernel.periodic(bad)))
  expect kernel.check(1) fails :bad_scale(Scale { kind: :period, .. })
}

test "a kernel has to suit the locations' axes" {
  expect Kernel.smooth().along([0, 2]).check(2) fails :no_such_axis(2)
  expect Kernel.smooth_per_axis([1.0, 2.0]).check(3) fails :bad_lengths
  expect Kernel.smooth_per_axis([]).check(1) fails :bad_lengths
  expect Kernel.smooth_per_axis([1.0, 2.0]).along([0, 2]).check(3) succeeds
  expect Kernel.linear(center: [1.0]).check(2) fails :bad_center
  expect Kernel.linear(center: [F64.nan()]).check(1) fails :bad_center
  expect Kernel.linear(center: [1.0]).along([1]).check(2) succeeds
}

test "covariances follow the textbook's formulas" (seed: u32) {
  var rng = random.new(seed)
  dimensions = 1 + rng.below(3)
  formula = random_formula(edit rng, dimensions, depth: 3)
  locations = List.filled_by(5, _ => random_location(edit rng, dimensions))
  expect formula.kernel().check(dimensions) succeeds
  for i, covariance in formula.kernel().covariances(locations[0], locations) {
    expect agree(covariance, formula.at(locations[0], locations[i]), 1e-12)
  }
}

test "by default a kernel looks along every axis, and a line is centered on the origin" {
  expect agree(Kernel.smooth(5.0, 3.0).covariances([0.0, 0.0], [[3.0, 4.0]])[0], 9.0 * (-0.5).exp())
  expect Kernel.linear(2.0, 3.0).covariances([1.0, 2.0], [[3.0, 4.0]]) == [9.0 + 4.0 * 11.0]
}

test "a periodic kernel still repeats exactly after a trillion cycles" {
  kernel = Kernel.periodic(2.0, smoothness: 0.01)
  expect kernel.covariances([0.0], [[2e12], [2e30]]) == [1.0, 1.0]
}

fn epsilons_allowed(kernel: Kernel, location: [F64], others: [List<F64>]) -> F64 {
  kernel.rounding_error(location, others) / F64.epsilon()
}

test "each piece of a kernel is allowed one epsilon of rounding" {
  (a, b) = (Kernel.smooth(amplitude: 2.0), Kernel.linear(slope: 4.0, offset: 3.0))
  expect agree(epsilons_allowed(a, [1.0], [[9.0]]), 2.0)
  expect agree(epsilons_allowed(a.plus(b), [1.0], [[9.0]]), 2.0 + 5.0)
  expect agree(epsilons_allowed(a.times(b).times(a), [1.0], [[9.0]]), 3.0 * (2.0 * 5.0 * 2.0))
}

test "a period is allowed more for each cycle to the furthest location, up to its whole peak" {
  // With a smoothness of 3, each cycle adds 8 / (3 + 9) epsilons.
  kernel = Kernel.periodic(0.2, smoothness: 3.0, amplitude: 5.0).along([0, 1])
  others: List<List<F64>> = [[0.1, 0.0, 0.0], [-0.5, 0.7, 99.0], [0.0, 0.2, 0.0]]
  expect agree(epsilons_allowed(kernel, [0.0, 0.0, 0.0], others), 5.0 * (1.0 + 6.0 * 8.0 / 12.0))
  expect agree(kernel.rounding_error([1e30, 0.0, 0.0], others), 5.0)
}

test "a period is allowed nothing more if its phases are exact, or its covariances nil" {
  sharp = Kernel.periodic(7.0, smoothness: 1e-20)
  expect epsilons_allowed(sharp, [0.5], [[0.5], [7.5], [7e9 + 0.5], [1.0], [3.3]]) == 1.0
  expect epsilons_allowed(sharp, [0.1, 0.0], [[7.1, 3.0]]) == 1.0

  // These only seem to be whole periods apart, after the difference or the quotient is rounded.
  expect agree(sharp.rounding_error([0.1], [[7.1]]), 1.0)
  expect agree(sharp.rounding_error([7.1], [[0.1]]), 1.0)
  expect agree(Kernel.periodic(0.1, smoothness: 1e-20).rounding_error([0.0], [[1.0]]), 1.0)
}

// The allowance for rounding has to be wide enough to hold the truth, or ties are split. And it has
// to be no wider than README.md says, or real differences are hidden.

import random
import ./fixtures { agree, on_a_line }
import ./generators { crowded_process, random_location, random_process }
import ./observations { Observation }
import ./precise { Truth }
import ./textbook { Formula, Process }

fn surface_of(process: Process) -> Surface {
  Surface.new(Sample.new(process.observations, none), process.formula.kernel(), process.noise)
}

test "the true mean and variance are within the allowance, and the true score in its range" (
  seed: u32,
) {
  var rng = random.new(seed)
  process = if rng.chance(0.7) { crowded_process(edit rng) } else { random_process(edit rng) }
  surface = surface_of(process)
  truth = Truth.new(process, surface.baseline(), surface.jitter())
  first = process.observations[0].location
  locations: List<List<F64>> = [
    first.map(x => 0.99 * x),
    random_location(edit rng, process.dimensions),
  ]

  for i, rounded in surface.predict_rounded(locations) {
    posterior = truth.at(process.formula, locations[i])
    expect rounded.prediction.mean.is_near(posterior.mean, rounded.mean_error)
    expect rounded.prediction.variance.is_near(posterior.variance, rounded.variance_error)

    for goal in Goal.all {
      range = surface.score_ranges(locations, goal)[i]
      score =
        goal.score(goal.gain(posterior.mean, surface.best_mean(goal)), max(posterior.variance, 0.0))

      // The score's own formula rounds too, which the tie margin covers many times over.
      slack = 1e-12 * max(1.0, score.abs())
      expect score == range.least or range.least - slack <= score <= range.most + slack
    }
  }
}

test "each covariance is allowed 2 + √n / 2 epsilons, and a range is just what that can do" {
  count = each(1, 4, 9, 16, 64)
  var rng = random.new(count)
  observations = List.filled_by(count, i => Observation { location: [F64(i)], value: rng.normal() })
  formula = Formula.smooth(30.0, [each(0.5, 2.0, 6.0)], [0])
  process = Process { formula, observations, noise: 0.0, dimensions: 1 }
  surface = surface_of(process)
  location: List<F64> = [each(-1.5, 0.3)]

  posterior = Truth.new(process, surface.baseline(), surface.jitter()).at(formula, location)
  allowed = (2.0 + F64(count).sqrt() / 2.0) * F64.epsilon()
  Rounded { prediction, mean_error, variance_error } = surface.predict_rounded([location])[0]
  expect mean_error.is_near(allowed * posterior.mean_sensitivity, 0.01 * mean_error)
  expect variance_error.is_near(allowed * posterior.variance_sensitivity, 0.01 * variance_error)

  for goal in Goal.all {
    gain = goal.gain(prediction.mean, surface.best_mean(goal))
    range = surface.score_ranges([location], goal)[0]
    expect range.least
      == goal.score(gain - mean_error, max(prediction.variance - variance_error, 0.0))
    expect range.most == goal.score(gain + mean_error, prediction.variance + variance_error)
  }
}

test "an observation's noise counts in its deviation" {
  // The deviations are 3 and 5, and the observation's weight is 9 / 25 in the variance, and 2 / 25
  // in the mean. Solving is allowed 1.5 epsilons of each deviation, and the kernel one of its
  // own 3.
  (noise, error) = each((4.0, 0.0), (0.0, 4.0))
  observations = [Observation { location: [0.0], value: 2.0, error }]
  surface = Surface.new(Sample.new(observations, 0.0), Kernel.smooth(amplitude: 3.0), noise)
  rounded = surface.predict_rounded([[0.0]])[0]
  (own, others) = (1.5 * 3.0 + 3.0, 0.36 * (1.5 * 5.0 + 3.0))
  expect agree(rounded.mean_error / F64.epsilon(), (own + others) * 0.08 * 5.0)
  expect agree(
    rounded.variance_error / F64.epsilon(),
    own * 3.0 + (2.0 * own + others) * 0.36 * 5.0,
  )
}

test "a period's allowance goes by the furthest observation, wherever that's listed" {
  observations = on_a_line(each([(0.3, 1.0), (1e6, 2.0)], [(1e6, 2.0), (0.3, 1.0)]))
  surface = Surface.new(Sample.new(observations, none), Kernel.periodic(1.0), 0.1)

  // A million cycles are allowed 4 epsilons each.
  expect agree(surface.magnitude([0.1], 0.0).error / F64.epsilon(), 4e6, 1e-5)
}

test "the allowance holds the truth for a sharp pattern too, where a phase's rounding matters" (
  seed: u32,
) {
  var rng = random.new(seed)
  (period, smoothness) = (0.1 + rng.float(), (10.0).pow(-1.0 - 6.0 * rng.float()))
  reach = (10).pow(rng.below(6))

  // Each is within a peak's width or so of a whole number of periods.
  positions = List.filled_by(2 + rng.below(4), _ => {
    period * (F64(rng.between(-reach, reach)) + 0.5 * smoothness * rng.normal())
  })

  formula = Formula.periodic(1.0, period, smoothness, [0])
  observations = on_a_line(positions[1..].map(x => (x, rng.normal())))
  process = Process { formula, observations, noise: 0.05 + rng.float(), dimensions: 1 }
  surface = surface_of(process)
  posterior = Truth.new(process, surface.baseline(), surface.jitter()).at(formula, [positions[0]])
  rounded = surface.predict_rounded([[positions[0]]])[0]
  expect rounded.prediction.mean.is_near(posterior.mean, rounded.mean_error)
  expect rounded.prediction.variance.is_near(posterior.variance, rounded.variance_error)
}

import math { tau }
import random
import ./fixtures { agree, on_a_line, sales }
import ./generators { crowded_process, random_formula, random_location, random_process }
import ./precise { Posterior, Truth }
import ./textbook { Process }

test "one observation gives the answer that's worked out by hand" {
  fitted = condition(on_a_line([(0.0, 10.0)]), Kernel.smooth(1.0, 2.0), noise: 1.0, baseline: 0.0)
  here = fitted.predict([0.0])
  expect agree(here.mean, 8.0) and agree(here.variance, 0.8) and here.prior_variance == 4.0
  expect agree(fitted.log_likelihood, -11.723657489421722)

  far = fitted.predict([100.0])
  expect far.mean == 0.0 and far.deviation() == 2.0
}

test "predictions and the likelihood agree with the textbook" (seed: u32) {
  var rng = random.new(seed)
  process = random_process(edit rng)
  inverse = process.inverse()
  fitted = condition(process.observations, process.formula.kernel(), process.noise)
  expect fitted.jitter() == 0.0 and fitted.jitter_deviation() == 0.0
  expect agree(fitted.log_likelihood, process.log_likelihood(inverse), 1e-8)

  locations = List.filled_by(18, _ => random_location(edit rng, process.dimensions))
  for i, prediction in fitted.predict_all(locations) {
    (mean, variance) = process.posterior(inverse, process.formula, locations[i])
    expect agree(prediction.mean, process.average() + mean, 1e-7)
    expect agree(prediction.variance, variance, 1e-6)
    expect agree(prediction.prior_variance, process.formula.at(locations[i], locations[i]))
    expect prediction == fitted.predict(locations[i])
  }
}

test "with no observations, a prediction is the prior" {
  prior = condition([], Kernel.smooth(amplitude: 3.0).plus(Kernel.linear()), 0.0, baseline: 5.0)
  prediction = prior.predict([1.0, 2.0])
  expect prediction.mean == 5.0 and prediction.variance == 15.0 and prior.jitter() == 0.0
  expect condition([], Kernel.smooth(), 0.0).baseline() == 0.0
}

test "exact observations are reproduced, with almost no variance" {
  observations = on_a_line([(3.0, 1.0), (0.0, -2.0), (1.0, 4.0)])
  fitted = condition(observations, Kernel.smooth(), noise: 0.0)
  for observation in observations {
    prediction = fitted.predict(observation.location)
    expect agree(prediction.mean, observation.value) and 0.0 <= prediction.variance < 1e-14
  }
}

test "two exact observations that disagree are averaged, and the reported jitter is what was added" {
  fitted = condition(on_a_line([(1.0, 2.0), (1.0, 4.0)]), Kernel.smooth(amplitude: 10.0), 0.0)
  expect fitted.jitter() == jitter_ladder[1] and agree(fitted.jitter_deviation() / 1e-5, 1.0)

  // Each now has a noise variance of 100 * 1e-12, and their average has half of that.
  prediction = fitted.predict([1.0])
  expect agree(prediction.mean, 3.0, 1e-3) and agree(prediction.variance / 5e-11, 1.0, 1e-2)
}

test "on crowded, exact observations, another one never adds real uncertainty" (seed: u32) {
  var rng = random.new(seed)
  kernel = random_formula(edit rng, 1).kernel()
  observations = List.filled_by(25, _ => {
    Observation { location: [F64(rng.below(30)) / 15.0], value: rng.normal() }
  })

  fewer = condition(observations[..24], kernel, 0.0)
  more = condition(observations, kernel, 0.0)
  for x in [0.1, 1.0, 1.7] {
    (before, after) = (fewer.predict([x]), more.predict([x]))
    expect 0.0 <= after.variance <= after.prior_variance
    if more.jitter() == fewer.jitter() { expect after.variance <= before.variance }
  }
}

test "input that makes no sense is refused, with the reason" {
  bad = each(F64.nan(), F64.infinity())
  good = Observation { location: [0.0], value: 1.0 }
  kernel = Kernel.smooth()
  for wrong in [
    Observation { ..good, location: [bad] },
    Observation { ..good, location: [0.0, 0.0] },
    Observation { ..good, value: bad },
    Observation { ..good, error: bad },
    Observation { ..good, error: -1.0 },
  ] {
    expect condition([good, wrong], kernel, 0.1) fails :bad_observation(1)
  }

  expect condition([good], kernel, bad) fails :bad_noise
  expect condition([good], kernel, -1.0) fails :bad_noise
  expect condition([good], kernel, 0.1, bad) fails :bad_baseline
  expect condition([], Kernel.smooth(bad), 0.1) fails :bad_scale(_)
  expect condition([good], kernel.along([1]), 0.1) fails :no_such_axis(1)
  expect condition([], kernel.along([1]), 0.1).predict([0.0]) fails :no_such_axis(1)
  expect condition([good], kernel, 0.1).predict_all([[0.0], [bad]]) fails :bad_location(1)
  expect condition([good], kernel, 0.1).predict([0.0, 0.0]) fails :bad_location(0)
  expect condition([good], kernel, 0.1).contributions([[]]) fails :bad_location(0)
}

test "numbers that floats can't hold are refused" {
  one = on_a_line([(0.0, 1.0)])
  expect condition(one, Kernel.smooth(amplitude: 1e200), 0.0) fails :out_of_range
  expect condition(one, Kernel.smooth(amplitude: 1e-200), 0.0) fails :out_of_range
  expect condition(one, Kernel.smooth(), 0.0, baseline: 1e200) fails :out_of_range
  expect condition(one, Kernel.linear(), 0.1).predict([1e200]) fails :out_of_range
  expect condition(on_a_line([(0.0, 1e308)]), Kernel.smooth(), 0.0, -1e308) fails :out_of_range
}

test "a variance too small to keep its digits is refused, and one just above that isn't" {
  one = on_a_line([(0.0, 1.0)])
  expect condition(one, Kernel.smooth(amplitude: 1e-154), 0.0) fails :out_of_range
  expect condition(one, Kernel.smooth(amplitude: 1e-153), 0.0) succeeds
}

test "a mean or an allowance for rounding that overflows is refused" {
  rising = condition(on_a_line([(1.0, 1.795e308)]), Kernel.linear(1e152), 0.0, baseline: 1.79e308)
  expect rising.predict([1.0]) succeeds
  expect rising.predict([10.0]) fails :out_of_range

  // After this many cycles, rounding could move a covariance by its whole peak of 1e308.
  huge = condition(on_a_line([(0.25, 1.0)]), Kernel.periodic(1.0, amplitude: 1e154), 0.0)
  expect huge.suggest([[0.5]]) succeeds
  expect huge.suggest([[1e30]]) fails :out_of_range
}

test "every call refuses a bad location, with or without observations" {
  surface = condition(on_a_line([(0.0, 1.0)]).first_items(each(0, 1)), Kernel.smooth(), 0.1)
  var locations: List<List<F64>> = [[0.0], [1.0]]
  match each(0..3) {
    0 => locations[1].push(1.0)
    1 => locations[1].clear()
    else => locations[1][0] = F64.infinity()
  }

  expect surface.predict_all(locations) fails :bad_location(1)
  expect surface.contributions(locations) fails :bad_location(1)
  expect surface.scores(locations, :explore) fails :bad_location(1)
  expect surface.suggest(locations) fails :bad_location(1)
}

test "covariances that rounding has made inconsistent are refused" {
  // Floats put 1e17 a whole number of cycles from both 0 and 0.5, which no jitter can mend.
  observations = on_a_line([(0.0, 1.0), (0.5, 2.0), (1e17, 3.0)])
  expect condition(observations, Kernel.periodic(1.0), 0.0) fails :unstable
}

test "a problem's text says which input is at fault" {
  expect "{Problem.bad_scale(Scale { kind: :period, value: -7.0 })}"
    == "a kernel's period must be positive and finite, but is -7"
  expect "{Problem.bad_location(3)}".starts_with("location 3 needs")
}

test "contributions agree with the textbook, and add up to the mean" (seed: u32) {
  var rng = random.new(seed)
  process = random_process(edit rng)
  inverse = process.inverse()
  fitted = condition(process.observations, process.formula.kernel(), process.noise)
  location = random_location(edit rng, process.dimensions)
  contributions = fitted.contributions([location])
  parts = process.formula.parts()
  expect contributions.map(contribution => contribution.part) == parts.map(part => part.kernel())

  var total = fitted.baseline()
  for i, contribution in contributions {
    (mean, variance) = process.posterior(inverse, parts[i], location)
    expect agree(contribution.predictions[0].mean, mean, 1e-7)
    expect agree(contribution.predictions[0].variance, variance, 1e-6)
    total += contribution.predictions[0].mean
  }

  expect agree(total, fitted.predict(location).mean)
}

test "on crowded data too, the parts' means and the baseline add up exactly" (seed: u32) {
  var rng = random.new(seed)
  process = crowded_process(edit rng)
  fitted = condition(process.observations, process.formula.kernel(), process.noise)
  locations = List.filled_by(18, _ => random_location(edit rng, process.dimensions))
  contributions = fitted.contributions(locations)
  for i, prediction in fitted.predict_all(locations) {
    expect prediction.mean
      == fitted.baseline() + contributions.sum(part => part.predictions[i].mean)
  }
}

test "the parts add up where the weights are so huge that the order of adding matters" {
  observations = on_a_line(List.filled_by(30, i => (F64(i) / 8.0, F64(i * 7 % 5))))
  fitted = condition(observations, Kernel.smooth().plus(Kernel.linear()), noise: 0.0)
  total = fitted.baseline() + fitted.contributions([[2.0]]).sum(part => part.predictions[0].mean)
  expect fitted.predict([2.0]).mean == total
}

test "contributions separate a trend from a season" {
  xs = List.filled_by(40, i => 0.37 * F64(i))
  observations = on_a_line(xs.map(x => (x, 0.5 * x + (tau * x / 2.0).sin())))
  fitted = condition(observations, Kernel.linear().plus(Kernel.periodic(2.0)), noise: 0.01)
  [trend, season] = fitted.contributions([[20.5], [21.5]]) else panic("there are two parts")

  // Either part could hold a constant, so it's their changes that the data settles.
  expect agree(trend.predictions[1].mean - trend.predictions[0].mean, 0.5, 0.01)
  expect agree(season.predictions[1].mean - season.predictions[0].mean, -2.0, 0.01)
}

test "sixteen days of sales give a forecast, its two parts and a day to measure" {
  fitted = fit(sales(), Kernel.linear().plus(Kernel.periodic(7.0).fixing(:period)))
  day_30 = fitted.predict([30.0])
  expect day_30.mean.is_near(37.7, 0.05) and (2.0 * day_30.deviation()).is_near(0.4, 0.05)

  [line, weekly] = fitted.contributions([[30.0]]) else panic("there are two parts")
  expect line.predictions[0].mean.is_near(15.0, 0.05)
  expect weekly.predictions[0].mean.is_near(-4.0, 0.05)
  expect fitted.suggest([[28.0], [29.0], [30.0]]).location == [29.0]
}

test "any numbers at all give a sound answer or a failure" (
  rows: [(F64, F64, F64); 3],
  scales: [F64; 7],
  x: F64,
  goal: Goal,
) {
  observations = rows.map(((at, value, error)) => Observation { location: [at], value, error })
  kernel = Kernel.smooth(scales[0], scales[1])
    .times(Kernel.periodic(scales[2], scales[3]))
    .plus(Kernel.linear(scales[4], scales[5], center: [scales[6]]))

  expect_sound_or_refused(observations, kernel, x, goal)
}

// Most generated floats are refused at once, so these are valid and differ wildly in size.
test "extreme sizes give a sound answer or a failure" (seed: u32, goal: Goal) {
  var rng = random.new(seed)
  reach = [2, 20, 150, 308][rng.below(4)]
  sizes = List.filled_by(12, _ => (10.0).powi(rng.between(-reach, reach)))
  observations = on_a_line([(sizes[0], sizes[1]), (-sizes[2], -sizes[3]), (sizes[0], sizes[4])])
  kernel = Kernel.smooth(sizes[5], sizes[6])
    .times(Kernel.periodic(sizes[7], sizes[8]))
    .plus(Kernel.linear(sizes[9], sizes[10]))

  expect_sound_or_refused(observations, kernel, sizes[11], goal)
}

fn expect_sound_or_refused(observations: [Observation], kernel: Kernel, x: F64, goal: Goal) {
  fitted = fit(observations, kernel, search: Search { restarts: 2, max_steps: 3 }) catch _ {
    return
  }

  expect fitted.log_likelihood.is_finite() and jitter_ladder.has(fitted.jitter())

  suggestion = fitted.suggest([[x], observations[0].location], goal) catch problem {
    expect problem == if x.is_finite() { Problem.out_of_range } else { :bad_location(0) }
    return
  }

  prediction = suggestion.prediction
  expect prediction.mean.is_finite() and 0.0 <= prediction.variance <= prediction.prior_variance
}

test "at the edge of what's solvable, answers keep three digits of 60-digit arithmetic" {
  // These values are jagged, crowded and said to be exact, which is the worst case for rounding.
  observations = on_a_line(List.filled_by(30, i => (F64(i) / 8.0, F64(i * 7 % 5))))
  fitted = condition(observations, Kernel.smooth(), noise: 0.0)
  expect fitted.jitter() == 1e-11
  for (x, mean, variance) in [
    (0.3125, 2.7930369381514146, 5.835540029704595e-12),
    (2.0, 2.108574775947184, 3.4989760441610183e-12),
    (4.5, 14141.384544798037, 0.0005858530587592326),
  ] {
    prediction = fitted.predict([x])
    expect agree(prediction.mean, mean, 1e-3) and agree(prediction.variance / variance, 1.0, 1e-3)
  }
}

test "on crowded data, the surface and its parts are as true as rounding allows" (seed: u32) {
  var rng = random.new(seed)
  process = crowded_process(edit rng)
  fitted = condition(process.observations, process.formula.kernel(), process.noise)
  truth = Truth.new(process, fitted.baseline(), fitted.jitter())
  for location in [
    process.observations[0].location.map(x => 0.99 * x),
    random_location(edit rng, process.dimensions),
  ] {
    expect_true(fitted.predict(location), fitted.baseline(), truth.at(process.formula, location))
    contributions = fitted.contributions([location])
    for i, part in process.formula.parts() {
      expect_true(contributions[i].predictions[0], 0.0, truth.at(part, location))
    }
  }
}

// Allows for each covariance to be off by eight epsilons, and the baseline by one.
fn expect_true(prediction: Prediction, baseline: F64, truth: Posterior) {
  mean_error = F64.epsilon() * (8.0 * truth.mean_sensitivity + baseline.abs())
  expect prediction.mean.is_near(baseline + truth.mean, mean_error)
  expect prediction.variance.is_near(
    truth.variance,
    8.0 * F64.epsilon() * truth.variance_sensitivity,
  )
}

test "a line whose center is far away needs jitter that matters, and the report shows it" {
  observations = on_a_line([(1.8e9, 1.0), (1.8e9 + 1.0, 2.0), (1.8e9 + 2.0, 3.0)])
  uncentered = condition(observations, Kernel.linear(), noise: 0.1)
  expect uncentered.jitter() == 1e-12 and agree(uncentered.jitter_deviation(), 1800.0, 1e-6)
  expect condition(observations, Kernel.linear(center: [1.8e9]), 0.1).jitter_deviation() == 0.0
}

test "the jitter's deviation is the most that any observation got, with its noise and error" {
  // The repeat needs jitter. Each variance is 1 + x², plus the squares of the noise and the error.
  repeated = Observation { location: [0.0], value: 1.0 }
  (largest, variance) = each(
    (Observation { location: [7.0], value: 2.0 }, 50.0),
    (Observation { location: [2.0], value: 2.0, error: 10.0 }, 105.0),
  )

  var observations: List<Observation> = [repeated, repeated]
  observations.insert(each(0..=2), largest)
  fitted = condition(observations, Kernel.linear(), noise: 0.0)
  expect fitted.jitter() == 1e-12 and agree(fitted.jitter_deviation().powi(2) / 1e-12, variance)
}

test "the jitter's deviation counts the shared noise too" {
  // Noise that's much of the variance leaves no need for jitter, unless the kernel is broken, as
  // this one is by rounding: floats put 1e17 a whole number of cycles from both 0 and 0.5.
  observations = on_a_line([(0.0, 1.0), (0.5, 2.0), (1e17, 3.0)])
  fitted = condition(observations, Kernel.periodic(1.0), noise: 0.59)
  expect fitted.jitter() == 1e-4
  expect agree(fitted.jitter_deviation().powi(2) / 1e-4, 1.0 + 0.59 * 0.59)
}

// Whether the smallest eigenvalue is above `floor`, with this jitter and a unit diagonal. Taking
// that much off the diagonal then leaves every pivot positive.
fn Process.has_eigenvalues_above(self, floor: F64, jitter: F64) -> Bool {
  @inverse(jitter - floor).ln_determinant.is_finite()
}

test "the jitter is the least that lifts the true smallest eigenvalue far enough" {
  var rng = random.new(each(0..200))
  process = crowded_process(edit rng)
  jitter = condition(process.observations, process.formula.kernel(), process.noise).jitter()
  needed = 1000.0 * F64(process.observations.size) * F64.epsilon()
  for rung in jitter_ladder.filter(rung => rung < jitter) {
    expect not process.has_eigenvalues_above(1.01 * needed, rung)
  }

  // The package only estimates that eigenvalue, and the estimate can be too high.
  expect process.has_eigenvalues_above(needed / 2.0, jitter)
}

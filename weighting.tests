// How much a reading with an error counts, as a caller sees it.

import math
import random { Rng }
import ./fixtures { agree, eight_readings, series, wild_reading }
import ./generators { random_location, random_process }
import ./surfaces { Kernel, Observation, Search, Surface, blend, condition, fit }
import ./textbook { Process, dot }

fn with_ninth(value: F64, error: F64) -> List<Observation> {
  eight_readings() + [Observation { location: [3.5], value, error }]
}

fn untuned(observations: [Observation]) -> Surface {
  condition(observations, Kernel.smooth(2.0), noise: 0.1)
}

test "a doubtful ninth reading barely moves the baseline or a prediction" {
  eight = untuned(eight_readings())
  expected = eight.predict([10.0])
  expect eight.baseline().is_near(20.1, 1e-12)
  expect expected.mean.is_near(20.213, 5e-4) and expected.deviation().is_near(0.872, 5e-4)

  (value, error, tolerance) = each((9999.0, 1e6, 0.001), (120.0, 100.0, 0.02))
  nine = untuned(with_ninth(value, error))
  expect nine.baseline().is_near(20.1, tolerance)
  expect nine.predict([10.0]).mean.is_near(expected.mean, tolerance)
  expect nine.predict([10.0]).deviation().is_near(expected.deviation(), tolerance)
}

test "a doubtful ninth reading barely moves what tuning finds" {
  observations = each(eight_readings(), with_ninth(9999.0, 1e6), with_ninth(120.0, 100.0))
  surface = fit(observations, Kernel.smooth(), noise: 0.1)
  [amplitude, length] = surface.kernel.scales() else panic("there are two scales")
  expect (amplitude.value / 0.672).is_near(1.0, 0.02) and (length.value / 2.046).is_near(1.0, 0.02)
  expect surface.predict([10.0]).mean.is_near(20.126, 0.02)
}

test "an error of 1e150 only drops its reading, but one of 1e160 is out of range" {
  (nine, kernel) = (with_ninth(9999.0, 1e150), Kernel.smooth(2.0))
  for (answer, mean, deviation) in [
    (condition(nine, kernel, 0.1).predict([10.0]), 20.213, 0.872),
    (fit(nine, kernel, 0.1).predict([10.0]), 20.126, 0.592),
    (blend(nine, kernel, 0.1).predict([10.0]), 20.216, 0.943),
  ] {
    expect answer.mean.is_near(mean, 0.001) and answer.deviation().is_near(deviation, 0.001)
  }

  beyond = with_ninth(9999.0, 1e160)
  expect condition(beyond, kernel, 0.1) fails :out_of_range
  expect fit(beyond, kernel, 0.1) fails :out_of_range
  expect blend(beyond, kernel, 0.1) fails :out_of_range
}

fn baseline_of(values: [F64], errors: [F64]) -> F64 {
  observations = List.filled_by(values.size, i => {
    Observation { location: [F64(i)], value: values[i], error: errors[i] }
  })

  condition(observations, Kernel.smooth(), noise: 0.0).baseline()
}

test "small errors and equal errors don't move the baseline, and a huge one drops its reading" {
  values = [10.0, 20.0, 30.0]
  expect baseline_of(values, [0.0, 0.01, 0.02]).is_near(20.0, 0.01)
  expect baseline_of(values, [50.0, 50.0, 50.0]) == 20.0
  expect baseline_of(values, [0.0, 0.0, 1e6]).is_near(15.0, 0.001)
}

test "the baseline doesn't depend on the units, and a given one is kept" {
  observations = with_ninth(120.0, 100.0)
  unit = each(1e6, 1e-140, 1e140)
  converted = observations.map(observation => {
    Observation { ..observation, value: unit * observation.value, error: unit * observation.error }
  })

  baseline = condition(converted, Kernel.smooth(2.0, unit), noise: 0.1 * unit).baseline()
  expect (baseline / unit / untuned(observations).baseline()).is_near(1.0, 1e-9)
  expect condition(observations, Kernel.smooth(2.0), 0.1, baseline: 25.0).baseline() == 25.0
}

// Returns the observations with up to 30 worthless ones put among them. Those may be the first or
// the majority, and their values may be ordinary or wild.
fn Process.with_worthless(self, edit rng: Rng) -> List<Observation> {
  var observations = copy @observations
  for _ in 0..=rng.below(30) {
    size = (10.0).powi(rng.below([1, 10, 130][rng.below(3)]))
    worthless = Observation {
      location: random_location(edit rng, @dimensions),
      value: 10.0 + size * rng.normal(),
      error: size * (10.0).powi(rng.between(8, 20)),
    }

    observations.insert(rng.below(observations.size + 1), worthless)
  }

  observations
}

test "readings with large enough errors make no difference to an untuned surface" (seed: u32) {
  var rng = random.new(seed)
  process = random_process(edit rng)
  kernel = process.formula.kernel()
  without = condition(process.observations, kernel, process.noise)
  surface = condition(process.with_worthless(edit rng), kernel, process.noise)
  expect agree(surface.baseline(), without.baseline())

  location = random_location(edit rng, process.dimensions)
  expect agree(surface.predict(location).mean, without.predict(location).mean, 1e-7)
  expect agree(surface.predict(location).variance, without.predict(location).variance, 1e-7)
}

test "readings with large enough errors make no difference to where tuning starts" (seed: u32) {
  var rng = random.new(seed)
  process = random_process(edit rng)
  baseline: F64? = if process.observations.size == 1 or rng.chance(0.5) { 7.0 } else { none }
  [without, surface] = [process.observations, process.with_worthless(edit rng)].map(readings => {
    fit(readings, Kernel.smooth(1.0, 1e-9), none, baseline, Search { restarts: 0, max_steps: 0 })
  }) else panic("there are two lists")

  expect agree(surface.noise, without.noise, 1e-6)
  expect agree(surface.kernel.scales()[0].value, without.kernel.scales()[0].value, 1e-6)
}

fn random_values(edit rng: Rng) -> List<F64> {
  (level, size) = (100.0 * rng.normal(), (10.0).powi(rng.between(-3, 3)))
  List.filled_by(2 + rng.below(20), _ => level + size * rng.normal())
}

test "errors that are small beside the spread barely move the baseline" (seed: u32) {
  var rng = random.new(seed)
  values = random_values(edit rng)
  count = F64(values.size)
  mean = values.sum() / count
  spread = (values.sum(value => (value - mean).powi(2)) / count).sqrt()
  var errors = values.map(_ => 0.03 * spread * rng.float())
  errors[rng.below(values.size)] = 0.0
  expect baseline_of(values, errors).is_near(mean, 0.001 * spread)
}

test "equal errors give the plain average, to the last bit" (seed: u32) {
  var rng = random.new(seed)
  values = random_values(edit rng)
  error = if rng.chance(0.3) { 0.0 } else { (10.0).powi(rng.between(-100, 100)) }
  plain = values[0] + math.sum_of(values, value => (value - values[0]) / F64(values.size))
  expect baseline_of(values, values.map(_ => error)) == plain
}

test "of two readings, the baseline is nearer to the one with the smaller error" (seed: u32) {
  var rng = random.new(seed)
  smaller = if rng.chance(0.3) { 0.0 } else { (10.0).pow(6.0 * rng.float() - 3.0) }
  larger = 1.1 * smaller + (10.0).pow(6.0 * rng.float() - 3.0)
  expect 1.0 <= baseline_of([1.0, 3.0], [smaller, larger]) < 2.0
  expect 2.0 < baseline_of([1.0, 3.0], [larger, smaller]) <= 3.0
}

test "the baseline is the textbook's, and the first noise is a tenth of the same spread" (
  seed: u32,
) {
  var rng = random.new(seed)
  var process = random_process(edit rng)
  for edit observation in process.observations {
    if rng.chance(0.7) { observation.error = (10.0).pow(4.0 * rng.float() - 2.0) }
  }

  search = Search { restarts: 0, max_steps: 0 }
  surface = fit(process.observations, Kernel.smooth(), search: search)
  expect agree(surface.baseline(), process.average(), 1e-10)

  // Under the weights that this spread gives, the values have this spread.
  spread = 10.0 * surface.noise
  if spread > 0.0 {
    weights = process.observations.map(at => 1.0 / (spread.powi(2) + at.error.powi(2)))
    squares = process.observations.map(at => (at.value - surface.baseline()).powi(2))
    expect agree((dot(weights, squares) / weights.sum()).sqrt(), spread, 1e-9)
  }
}

test "one precise reading doesn't make the surface seem flatter than the others can show" {
  rough = series([5.05, 4.95, 5.02], error: 0.1)
  precise = Observation { location: [3.0], value: 5.0, error: each(1e-2, 1e-4) }
  far = blend(rough + [precise], Kernel.smooth(), 0.0).predict([100.0])
  expect far.mean.is_near(5.0, 0.1) and 0.035 < far.deviation() < 0.2
}

test "a worthless reading barely changes a blend, even far from the others" {
  wild = Observation { location: [each(1.5, 1e4)], value: 9999.0, error: 1e9 }
  noise = each<F64?>(none, some(0.1))
  without = blend(eight_readings(), Kernel.smooth(), noise)
  beside = blend(eight_readings() + [wild], Kernel.smooth(), noise)
  expect beside.baseline().is_near(without.baseline(), 1e-3)
  for x in [2.5, 9.0, 100.0] {
    expect beside.predict([x]).mean.is_near(without.predict([x]).mean, 1e-3)
    expect beside.predict([x]).deviation().is_near(without.predict([x]).deviation(), 1e-3)
  }
}

test "a worthless reading doesn't move the mean beside a lone good one" {
  good = Observation { location: [0.0], value: 5.0, error: 0.1 }
  blended = blend([good, wild_reading(9999.0)], Kernel.smooth(), 0.0)
  expect blended.predict([1.5]).mean.is_near(5.0, 0.01) and blended.baseline().is_near(5.0, 0.01)
}

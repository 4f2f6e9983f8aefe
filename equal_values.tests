// What tuning and a blend make of values that don't vary, as a caller sees it.

import random
import ./fixtures { series, wild_reading }
import ./generators { random_formula, random_location }
import ./surfaces { Kernel, Observation, Search, blend, fit }

test "values that don't vary leave the kernel as it was given" {
  count = each(0, 1, 3)
  observations = series(List.filled(count, 0.1))
  fitted = fit(observations, Kernel.smooth(2.0, 3.0))
  expect fitted.kernel == Kernel.smooth(2.0, 3.0) and fitted.predict([100.0]).variance == 9.0
}

test "exact values that don't vary leave the kernel as it was given, beside a doubtful one" {
  flat = series(List.filled(each(1, 3), 0.1))
  (value, error) = each((9999.0, 1e6), (90.0, 100.0))
  doubtful = Observation { location: [3.5], value, error }
  surface = fit([doubtful] + flat, Kernel.smooth(2.0, 3.0))
  expect surface.baseline() == 0.1 and surface.kernel == Kernel.smooth(2.0, 3.0)
}

test "tuning keeps my kernel on equal readings, whatever their noise" {
  far = fit(series([5000.0; 3]), Kernel.smooth(), 100.0).predict([100.0])
  expect far.mean == 5000.0 and far.deviation() == 1.0
}

test "equal readings leave as much doubt as their noise or their errors could hide" {
  noisy = blend(series([5000.0; 3]), Kernel.smooth(), 100.0).predict([100.0])
  expect noisy.mean.is_near(5000.0, 30.0) and 100.0 < noisy.deviation() < 300.0

  with_errors = blend(series([5000.0; 3], error: 100.0), Kernel.smooth()).predict([100.0])
  expect 100.0 < with_errors.deviation() < 400.0
  expect 5e5 < blend(series([5e6; 4]), Kernel.smooth(), 5e5).predict([100.0]).deviation() < 1.5e6
}

test "so do two noisy readings, when the one with no error is the baseline" {
  observations = series([4610.0]) + [Observation { location: [1.0], value: 4350.0, error: 290.0 }]
  far = blend(observations, Kernel.smooth(), 300.0).predict([100.0])
  expect 4350.0 < far.mean < 4610.0 and 400.0 < far.deviation() < 1500.0
}

test "equal readings with errors leave real doubt too, beside a wild one" {
  equal = series([5.0, 5.0, 5.0, 5.0], error: 0.1)
  far = blend(equal + [wild_reading(99.0)], Kernel.smooth(), 0.0).predict([100.0])
  expect far.mean.is_near(5.0, 0.1) and 0.035 < far.deviation() < 2.0
}

test "with no size, or only one reading, the uncertainty is just my kernel's" {
  (observations, amplitude, noise) = each<(List<Observation>, F64, F64?)>(
    (series([5000.0; 3]), 1.0, none),
    (series([12.1]), 5.0, some(0.1)),
  )

  blended = blend(observations, Kernel.smooth(amplitude: amplitude), noise)
  far = blended.predict([100.0])
  expect blended.members.size == 1
  expect far.mean == observations[0].value and far.deviation() == amplitude
}

test "with no noise and no errors, values that don't vary give one member, which has my kernel" {
  (count, mean) = each((0, 0.0), (1, 5.0), (3, 5.0))
  blended = blend(series(List.filled(count, 5.0)), Kernel.smooth(amplitude: 2.0))
  expect blended.members.size == 1 and blended.members[0].surface.kernel == blended.kernel
  expect blended.predict([100.0]).mean == mean and blended.predict([100.0]).deviation() == 2.0
}

test "a blend treats equal values as it treats nearly equal ones, in any units" (seed: u32) {
  var rng = random.new(seed)
  unit = (10.0).powi(rng.between(-9, 9))
  noise: F64? = [none, some(0.0), some(unit)][rng.below(3)]
  has_errors = noise != unit or rng.chance(0.5)
  equal = List.filled_by(2 + rng.below(4), _ => Observation {
    location: random_location(edit rng, 1),
    value: 50.0 * unit,
    error: if has_errors { unit * (0.5 + rng.float()) } else { 0.0 },
  })

  var nearly = copy equal
  nearly[0].value += 1e-6 * unit

  // A free period is left where tuning puts it, and tuning keeps the kernel on equal values.
  kernel = random_formula(edit rng, 1, depth: 1).kernel().fixing(:period)
  baseline: F64? = if rng.chance(0.3) { 50.0 * unit } else { none }
  [actual, expected] = [equal, nearly].map(observations => {
    blend(observations, kernel, noise, baseline, Search { restarts: 0, max_steps: 0 })
      .predict([3.0])
  }) else panic("there are two lists")

  expect actual.mean.is_near(expected.mean, 0.01 * unit)
  expect (actual.deviation() / expected.deviation()).is_near(1.0, 0.2)
}

test "readings that are too doubtful to count change none of that" {
  worthless = Observation { location: [1.5], value: each(5.0, 9999.0), error: 1e9 }
  (count, noise) = each<(Size, F64?)>((1, some(0.1)), (1, none), (3, some(0.0)), (3, none))
  blended = blend(series(List.filled(count, 5.0)) + [worthless], Kernel.smooth(), noise)
  expect blended.members.size == 1 and blended.members[0].surface.kernel == Kernel.smooth()
}

test "beside an exact reading, errors don't give equal readings a size, but a noise does" {
  var observations = series([5000.0; 3], error: 100.0)
  observations[0].error = 0.0

  unknown = blend(observations, Kernel.smooth())
  expect unknown.members.size == 1
  expect unknown.predict([100.0]).mean == 5000.0 and unknown.predict([100.0]).deviation() == 1.0

  given = blend(observations, Kernel.smooth(), 100.0)
  far = given.predict([100.0])
  expect given.members.size == 100
  expect far.mean.is_near(5000.0, 1.0) and far.deviation().is_near(239.0, 1.0)
}

// What a blend makes of values that don't vary, as a caller sees it.

import ./surfaces { Kernel, Observation, blend, fit }

// Returns this many readings of one value, at 0, 1, 2 and so on.
fn repeated(count: Size, value: F64, error: F64 = 0.0) -> List<Observation> {
  List.filled_by(count, x => Observation { location: [F64(x)], value, error })
}

test "equal readings leave as much doubt as their noise or their errors could hide" {
  noisy = blend(repeated(3, 5000.0), Kernel.smooth(), 100.0).predict([100.0])
  expect noisy.mean.is_near(5000.0, 30.0) and 100.0 < noisy.deviation() < 300.0

  with_errors = blend(repeated(3, 5000.0, error: 100.0), Kernel.smooth()).predict([100.0])
  expect 100.0 < with_errors.deviation() < 400.0
  expect 5e5 < blend(repeated(4, 5e6), Kernel.smooth(), 5e5).predict([100.0]).deviation() < 1.5e6
}

test "so do two noisy readings, when the one with no error is the baseline" {
  observations =
    repeated(1, 4610.0) + [Observation { location: [1.0], value: 4350.0, error: 290.0 }]
  far = blend(observations, Kernel.smooth(), 300.0).predict([100.0])
  expect 4350.0 < far.mean < 4610.0 and 400.0 < far.deviation() < 1500.0
}

test "tuning keeps my kernel on equal readings, whatever their noise" {
  far = fit(repeated(3, 5000.0), Kernel.smooth(), 100.0).predict([100.0])
  expect far.mean == 5000.0 and far.deviation() == 1.0
}

test "with no size, or only one reading, the uncertainty is just my kernel's" {
  (observations, amplitude, noise) = each<(List<Observation>, F64, F64?)>(
    (repeated(3, 5000.0), 1.0, none),
    (repeated(1, 12.1), 5.0, some(0.1)),
  )

  blended = blend(observations, Kernel.smooth(amplitude: amplitude), noise)
  far = blended.predict([100.0])
  expect blended.members.size == 1
  expect far.mean == observations[0].value and far.deviation() == amplitude
}

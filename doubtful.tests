// How much a reading with an error counts, as a caller sees it.

import ./surfaces { Kernel, Observation, Surface, condition, fit }
import ./textbook { on_a_line }

fn eight_readings() -> List<Observation> {
  values = [20.1, 20.6, 21.0, 20.7, 20.2, 19.6, 19.2, 19.4]
  on_a_line(List.filled_by(8, x => (F64(x), values[x])))
}

fn with_ninth(value: F64, error: F64) -> List<Observation> {
  eight_readings() + [Observation { location: [3.5], value, error }]
}

fn untuned(observations: [Observation]) -> Surface {
  condition(observations, Kernel.smooth(2.0), noise: 0.1)
}

test "a doubtful ninth reading barely moves the baseline or a prediction" {
  eight = untuned(eight_readings())
  expected = eight.predict([10.0])
  expect eight.baseline().is_near(20.1, 1e-12)
  expect expected.mean.is_near(20.213, 5e-4) and expected.deviation().is_near(0.872, 5e-4)

  (value, error, tolerance) = each((9999.0, 1e6, 0.001), (120.0, 100.0, 0.02))
  nine = untuned(with_ninth(value, error))
  expect nine.baseline().is_near(20.1, tolerance)
  expect nine.predict([10.0]).mean.is_near(expected.mean, tolerance)
  expect nine.predict([10.0]).deviation().is_near(expected.deviation(), tolerance)
}

test "a doubtful ninth reading barely moves what tuning finds" {
  observations = each(eight_readings(), with_ninth(9999.0, 1e6), with_ninth(120.0, 100.0))
  surface = fit(observations, Kernel.smooth(), noise: 0.1)
  [amplitude, length] = surface.kernel.scales() else panic("there are two scales")
  expect (amplitude.value / 0.672).is_near(1.0, 0.02) and (length.value / 2.046).is_near(1.0, 0.02)
  expect surface.predict([10.0]).mean.is_near(20.126, 0.02)
}

fn baseline_of(values: [F64], errors: [F64]) -> F64 {
  observations = List.filled_by(values.size, i => {
    Observation { location: [F64(i)], value: values[i], error: errors[i] }
  })

  condition(observations, Kernel.smooth(), noise: 0.0).baseline()
}

test "small errors and equal errors don't move the baseline, and a huge one drops its reading" {
  values = [10.0, 20.0, 30.0]
  expect baseline_of(values, [0.0, 0.01, 0.02]).is_near(20.0, 0.01)
  expect baseline_of(values, [50.0, 50.0, 50.0]) == 20.0
  expect baseline_of(values, [0.0, 0.0, 1e6]).is_near(15.0, 0.001)
}

test "the baseline doesn't depend on the units, and a given one is kept" {
  observations = with_ninth(120.0, 100.0)
  unit = each(1e6, 1e-140, 1e140)
  converted = observations.map(observation => {
    Observation { ..observation, value: unit * observation.value, error: unit * observation.error }
  })

  baseline = condition(converted, Kernel.smooth(2.0, unit), noise: 0.1 * unit).baseline()
  expect (baseline / unit / untuned(observations).baseline()).is_near(1.0, 1e-9)
  expect condition(observations, Kernel.smooth(2.0), 0.1, baseline: 25.0).baseline() == 25.0
}

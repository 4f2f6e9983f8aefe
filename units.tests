// The values' units change nothing else, as a caller sees it.

import ./surfaces { Kernel, Observation, fit }
import ./textbook { on_a_line }

test "a drifting week is found in any units, with one factor's amplitude fixed" {
  unit = (10.0).powi(each(-9..=9))
  week = [10.0, 12.3, 12.9, 11.3, 8.7, 7.1, 7.7]
  observations = on_a_line(List.filled_by(21, day => (F64(day), unit * week[day % 7])))
  kernel = Kernel.periodic(7.0).times(Kernel.smooth(30.0).fixing(:amplitude))

  noisy = fit(observations, kernel, 0.5 * unit).predict([23.0])
  expect (noisy.mean / unit).is_near(12.86, 0.02) and (noisy.deviation() / unit).is_near(0.22, 0.02)
  expect (fit(observations, kernel).predict([23.0]).mean / unit).is_near(12.9, 0.02)
}

test "boreholes in millions are tuned by a product with a fixed amplitude and a limited length" {
  holes = [
    (0.0, 0.0, 1_210_000.0),
    (100.0, 20.0, 1_300_000.0),
    (210.0, 0.0, 1_420_000.0),
    (300.0, 40.0, 1_360_000.0),
    (40.0, 200.0, 1_240_000.0),
    (260.0, 180.0, 1_400_000.0),
  ]

  observations = holes.map(((x, y, value)) => Observation { location: [x, y], value })
  north = Kernel.smooth(200.0).limiting(:length, 150.0, 300.0).fixing(:amplitude).along([1])
  far = fit(observations, Kernel.smooth(100.0).along([0]).times(north)).predict([210.0, 600.0])
  expect far.mean.is_near(1_347_500.0, 2000.0) and far.deviation().is_near(59_200.0, 2000.0)
}

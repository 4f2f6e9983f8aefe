// The values' units change nothing else, as a caller sees it.

import ./fixtures { boreholes, in_units, three_weeks }
import ./surfaces { Kernel, Observation, fit }

test "a drifting week is found in any units, with one factor's amplitude fixed" {
  unit = (10.0).powi(each(-9..=9))
  observations = in_units(three_weeks(), 1.0, unit)
  kernel = Kernel.periodic(7.0).times(Kernel.smooth(30.0).fixing(:amplitude))

  noisy = fit(observations, kernel, 0.5 * unit).predict([23.0])
  expect (noisy.mean / unit).is_near(12.86, 0.02) and (noisy.deviation() / unit).is_near(0.22, 0.02)
  expect (fit(observations, kernel).predict([23.0]).mean / unit).is_near(12.9, 0.02)
}

test "boreholes in millions are tuned by a product with a fixed amplitude and a limited length" {
  observations = in_units(boreholes(), 1.0, 100_000.0)
  north = Kernel.smooth(200.0).limiting(:length, 150.0, 300.0).fixing(:amplitude).along([1])
  far = fit(observations, Kernel.smooth(100.0).along([0]).times(north)).predict([210.0, 600.0])
  expect far.mean.is_near(1_347_500.0, 2000.0) and far.deviation().is_near(59_200.0, 2000.0)
}

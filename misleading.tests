// The readings that README.md warns of mislead just as it says.

import ./fixtures { series }
import ./surfaces { Kernel, Observation, blend, fit }

test "a repeat that agrees shrinks an unknown noise to nothing, but not a given one" {
  observations = series([10.2, 9.6, 10.5, 10.1, 9.4, 10.3, 9.9, 10.6, 9.7, 10.0])
    + [Observation { location: [3.0], value: 10.1 }]

  unknown = blend(observations, Kernel.smooth()).predict([4.0])
  expect unknown.mean.is_near(9.4, 0.001) and unknown.deviation() < 1e-5

  given = blend(observations, Kernel.smooth(), 0.3).predict([4.0])
  expect given.mean.is_near(10.004, 0.001) and given.deviation().is_near(0.145, 0.001)
}

test "a worthless reading's location counts toward the best mean so far" {
  rising = series([1.0, 2.1, 2.9, 4.0])
  worthless = Observation { location: [10.0], value: 0.0, error: 1e9 }
  kernel = Kernel.linear().plus(Kernel.smooth(1.0, 0.5))
  candidates: List<List<F64>> = [[4.0], [5.0], [-30.0]]
  expect fit(rising, kernel, 0.1).suggest(candidates, :maximize).location == [5.0]
  expect fit(rising + [worthless], kernel, 0.1).suggest(candidates, :maximize).location == [-30.0]
}

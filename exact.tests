// A blend of exact values only holds surfaces that they leave plausible, as a caller sees it.

import ./fixtures { series }
import ./surfaces { Blend, Kernel, Observation, Search, Surface, blend, fit }

fn expect_plausible(blended: Blend, tuned: Surface) {
  for member in blended.members {
    expect member.surface.log_likelihood >= tuned.log_likelihood - 100.0
  }
}

test "a blend of a product of three lines follows an exact parabola" {
  observations =
    series([0.0, 4.9, 19.6, 44.1, 78.4, 122.5, 176.4, 240.1, 313.6, 396.9, 490.0, 592.9])
  kernel = Kernel.linear().times(Kernel.linear()).times(Kernel.linear())
  (noise, search) = (each<F64?>(some(0.0), none), Search { seed: u64(each(0..20)) })
  blended = blend(observations, kernel, noise, search: search)
  for (x, value) in [(11.0, 592.9), (12.0, 705.6)] {
    expect blended.predict([x]).mean.is_near(value, 0.1) and blended.predict([x]).deviation() < 1.0
  }

  expect_plausible(blended, fit(observations, kernel, noise, search: search))
}

test "a blend of a line times a season stays near exact values that it doesn't quite suit" {
  observations = series([1.0, 1.1, 1.2, 1.3, 1.5, 1.6, 1.8, 2.0, 2.2, 2.5, 2.7, 3.0])
  kernel = Kernel.linear().times(Kernel.periodic(4.0).fixing(:period))
  search = Search { seed: u64(each(0..20)) }
  blended = blend(observations, kernel, 0.0, search: search)
  next = blended.predict([12.0])
  expect 2.0 < next.mean < 4.0 and next.deviation() < 1.5
  expect_plausible(blended, fit(observations, kernel, 0.0, search: search))
}

test "a blend doesn't depend on how the kernel that I gave splits a product's size" {
  observations = series([1.0, 1.1, 1.2, 1.3, 1.5, 1.6, 1.8, 2.0])
  [even, lopsided] = [1.0, each(1e-100, 1e100)].map(split => {
    kernel = Kernel.linear(0.02 * split, 0.1 * split).times(Kernel.smooth(20.0, 10.0 / split))
    blend(observations, kernel, 0.02, search: Search { restarts: 0 })
  }) else panic("there are two splits")

  expect lopsided.predict([8.0]).mean.is_near(even.predict([8.0]).mean, 0.01)
  expect lopsided.members.all(
    member => member.surface.kernel.scales().all(scale => scale.value < 1e6)
  )
}

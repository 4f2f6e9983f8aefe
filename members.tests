// Which surfaces a blend holds, as a caller sees it.

import ./fixtures { agree, eight_readings, eight_sales, fixed_kernel, on_a_line, series, values_of }
import ./surfaces { Blend, Kernel, Observation, Search, Surface, blend, fit }
import ./textbook { Process, dot }

fn expect_plausible(blended: Blend, tuned: Surface) {
  for member in blended.members {
    expect member.surface.log_likelihood >= tuned.log_likelihood - 100.0
  }
}

test "a blend of a product of three lines follows an exact parabola" {
  observations =
    series([0.0, 4.9, 19.6, 44.1, 78.4, 122.5, 176.4, 240.1, 313.6, 396.9, 490.0, 592.9])
  kernel = Kernel.linear().times(Kernel.linear()).times(Kernel.linear())
  (noise, search) = (each<F64?>(some(0.0), none), Search { seed: u64(each(0..20)) })
  blended = blend(observations, kernel, noise, search: search)
  for (x, value) in [(11.0, 592.9), (12.0, 705.6)] {
    expect blended.predict([x]).mean.is_near(value, 0.1) and blended.predict([x]).deviation() < 1.0
  }

  expect_plausible(blended, fit(observations, kernel, noise, search: search))
}

test "a blend of a line times a season stays near exact values that it doesn't quite suit" {
  observations = series([1.0, 1.1, 1.2, 1.3, 1.5, 1.6, 1.8, 2.0, 2.2, 2.5, 2.7, 3.0])
  kernel = Kernel.linear().times(Kernel.periodic(4.0).fixing(:period))
  search = Search { seed: u64(each(0..20)) }
  blended = blend(observations, kernel, 0.0, search: search)
  next = blended.predict([12.0])
  expect 2.0 < next.mean < 4.0 and next.deviation() < 1.5
  expect_plausible(blended, fit(observations, kernel, 0.0, search: search))
}

test "with nothing in doubt, the only member is the tuned surface" {
  blended = blend(eight_readings(), fixed_kernel(), 0.1, 20.1)
  [only] = blended.members else panic("there should be one member")
  expect only.weight == 1.0

  prediction = blended.predict([10.0])
  expect prediction.mean.is_near(20.213, 5e-4) and prediction.deviation().is_near(0.872, 5e-4)
  expect prediction.disagreement == 0.0
  expect prediction == fit(eight_readings(), fixed_kernel(), 0.1, 20.1).predict([10.0])
}

test "doubt about the baseline alone adds its variance far from the readings" {
  blended = blend(eight_readings(), fixed_kernel(), 0.1)
  far = blended.predict([100.0])
  expect blended.baseline().is_near(20.003, 5e-4) and far.mean.is_near(20.003, 5e-4)
  expect far.disagreement.sqrt().is_near(0.647, 5e-4) and far.deviation().is_near(1.191, 5e-4)
}

test "the members come in pairs, whose baselines are a deviation to each side of the likeliest" {
  surfaces = blend(eight_readings(), Kernel.smooth()).members.map(member => member.surface)
  expect surfaces.size == 100
  for pair in surfaces.chunks(2) {
    expect pair[0].kernel == pair[1].kernel and pair[0].noise == pair[1].noise

    (likeliest, deviation) = baseline_by_hand(eight_readings(), pair[0].kernel, pair[0].noise)
    expect pair[0].baseline().is_near(likeliest - deviation, 1e-9)
    expect pair[1].baseline().is_near(likeliest + deviation, 1e-9)
  }
}

// Returns the likeliest baseline and its deviation under a smooth kernel, by generalized least
// squares on the textbook's covariances.
fn baseline_by_hand(observations: [Observation], smooth: Kernel, noise: F64) -> (F64, F64) {
  [amplitude, length] = values_of(smooth) else panic("there are two scales")
  process = Process {
    formula: :smooth(amplitude, [length], [0]),
    observations,
    noise,
    dimensions: 1,
  }

  weights = process.inverse().times(observations.map(_ => 1.0))
  total = dot(weights, observations.map(observation => observation.value))
  (total / weights.sum(), 1.0 / weights.sum().sqrt())
}

test "the members differ in every scale that's free, and a period stays near the tuned one" {
  kernel = Kernel.linear().plus(Kernel.periodic(each(6.0, 8.0)))
  surfaces = blend(eight_sales(), kernel).members.map(member => member.surface)
  expect surfaces.size == 100 and surfaces.any(surface => surface.noise != surfaces[0].noise)
  for i, first in surfaces[0].kernel.scales() {
    expect surfaces.any(surface => surface.kernel.scales()[i] != first)
  }

  // Over the 13 days, no member drifts a whole cycle from the tuned period.
  cycles = 13.0 / fit(eight_sales(), kernel).kernel.scales()[3].value
  expect surfaces.all(surface => (13.0 / surface.kernel.scales()[3].value).is_near(cycles, 0.9))
}

test "a lone amplitude is drawn as README.md's beliefs and the likelihood say" {
  // These are too far apart to be related. Their size is 5, and an unknown baseline uses one up.
  observations = on_a_line([(0.0, 5.0), (100.0, -5.0), (200.0, 5.0), (300.0, -5.0)])
  (baseline, count) = each<(F64?, F64)>((some(0.0), 4.0), (none, 3.0))
  var total = 0.0, expected = 0.0
  for step in -400..=400 {
    z = F64(step) / 100.0
    belief = if z < 0.0 { (1.0 + z * z / 3.0).powi(-2) } else { (-z * z / 2.0).exp() }
    density = belief * (-count * z - 2.0 * (-2.0 * z).exp()).exp()
    total += density
    expected += density * z
  }

  var drawn = 0.0
  for seed in 0..20 {
    search = Search { restarts: 0, seed: u64(seed) }
    blended = blend(observations, Kernel.smooth().fixing(:length), 0.0, baseline, search)
    drawn += blended.members.sum(member => {
      member.weight * (member.surface.kernel.scales()[0].value / 5.0).ln() / 20.0
    })
  }

  expect drawn.is_near(expected / total, 0.035)
}

test "a quick search on many observations ends the walk early, which leaves fewer members" {
  observations = series(List.filled_by(150, x => (F64(x) / 9.0).sin() + 0.1 * F64(x % 3)))
  blended = blend(observations, Kernel.smooth(9.0), search: Search { restarts: 0 })
  expect 10 <= blended.members.size < 100
  expect blended.predict([75.5]).mean.is_near((75.5 / 9.0).sin() + 0.1, 0.05)
}

test "members that floats can't hold are left out" {
  // An amplitude above 1.3e154 can't be squared, and many that are plausible here are above that.
  blended = blend(series([1e154, -1e154]), Kernel.smooth(amplitude: 1e154), 0.0)
  expect blended.members.size > 1
  expect agree(blended.members.sum(member => member.weight), 1.0, 1e-14)
  expect blended.members.all(member => member.surface.kernel.scales()[0].value < 1.35e154)
}

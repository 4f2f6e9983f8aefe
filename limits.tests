// Limits on a kernel's scales, as a caller sees them.

import random { Rng }
import ./fixtures { boreholes, eight_readings, on_a_line, series, three_weeks, values_of }
import ./generators { crowded_process, random_process }
import ./surfaces {
  Blend, Kernel, Observation, Problem, Scale, ScaleKind, Search, Surface, blend, condition, fit,
}

fn limits_of(kernel: Kernel) -> List<(F64?, F64?)> {
  kernel.scales().map(scale => (scale.least, scale.greatest))
}

test "limits stay with their piece, and apply to each of its scales of that kind" {
  limited = Kernel.smooth_per_axis([1.0, 2.0]).limiting(:length, 0.5, 3.0)
  kernel = Kernel.smooth().plus(limited.along([0, 1]).times(Kernel.smooth()))
  expect limits_of(kernel).map(limits => limits != (none, none))
    == [false, false, false, true, true, false, false]
  expect limits_of(kernel)[3] == (0.5, 3.0) and limits_of(kernel)[4] == (0.5, 3.0)
  expect kernel.limiting(:amplitude, 0.1).scales().count(scale => scale.least == 0.1) == 3
}

test "limits for a kind that the piece doesn't have change nothing, even if they're bad" {
  expect Kernel.smooth().limiting(:period, each(6.0, -1.0), 8.0) == Kernel.smooth()
}

test "new limits replace both of the earlier ones, for that kind alone" {
  kernel = Kernel.smooth().limiting(:amplitude, 0.1, 9.0).limiting(:length, 0.5, 3.0)
  expect limits_of(kernel.limiting(:length, least: 0.2)) == [(0.1, 9.0), (0.2, none)]
  expect limits_of(kernel.limiting(:length, greatest: 4.0)) == [(0.1, 9.0), (none, 4.0)]
  expect kernel.limiting(:length).limiting(:amplitude) == Kernel.smooth()
}

test "a kernel's text shows its limits" {
  kernel = Kernel.periodic(7.0)
    .limiting(:amplitude, greatest: 2.0)
    .limiting(:period, 6.0, 8.12345)
    .limiting(:smoothness, least: 0.5)
  expect "{kernel}"
    == "periodic(amplitude 1 (at most 2), period 7 (6 to 8.123), smoothness 1 (at least 0.5))"
}

test "every call refuses bad limits, and names their kind" {
  bad = each(0.0, -1.0, F64.nan(), F64.infinity())
  (least, greatest) = each<(F64?, F64?)>(
    (some(bad), none),
    (none, some(bad)),
    (some(bad), some(2.0)),
    (some(0.5), some(bad)),
    (some(2.0), some(0.5)),
  )

  kernel = Kernel.smooth().limiting(:length, least, greatest)
  observations = eight_readings().first_items(each(0, 8))
  expect fit(observations, kernel, 0.1) fails :bad_limits(:length)
  expect blend(observations, kernel, 0.1) fails :bad_limits(:length)
  expect condition(observations, kernel, 0.1) fails :bad_limits(:length)
  expect condition(observations, kernel.fixing(:length), 0.1) fails :bad_limits(:length)
  expect condition(observations, kernel.limiting(:length, 1.0, 1.0), 0.1) succeeds
  expect "{Problem.bad_limits(:length)}".starts_with("a kernel's length has bad limits")
}

test "sound limits don't change what conditioning answers, even if a scale is outside them" {
  kernel = Kernel.smooth(2.0).limiting(:length, each(1.0, 2.5), 3.0)
  prediction = condition(eight_readings(), kernel, 0.1).predict([10.0])
  expect prediction.mean.is_near(20.21, 0.01) and prediction.deviation().is_near(0.87, 0.01)
  expect prediction == condition(eight_readings(), Kernel.smooth(2.0), 0.1).predict([10.0])
}

fn site_kernel() -> Kernel {
  Kernel.smooth_per_axis([100.0, 100.0]).limiting(:length, 50.0, 300.0)
}

fn expect_scales(surface: Surface, expected: [F64]) {
  values = values_of(surface.kernel)
  expect values.size == expected.size
  for i, value in values { expect value.is_near(expected[i], 0.01 * expected[i]) }
}

fn expect_answer(surface: Surface, location: [F64], mean: F64, deviation: F64) {
  prediction = surface.predict(location)
  expect prediction.mean.is_near(mean, 0.01) and prediction.deviation().is_near(deviation, 0.01)
}

test "a limit stops one length, and the other scales suit it" {
  limited = fit(boreholes(), site_kernel(), 0.1)
  expect_scales(limited, [0.661, 88.5, 300.0])
  expect_answer(limited, [210.0, 600.0], 13.46, 0.60)

  free = fit(boreholes(), Kernel.smooth_per_axis([100.0, 100.0]), 0.1)
  expect_answer(free, [210.0, 600.0], 14.16, 0.09)
}

test "limits on one factor of a product don't hold back the other" {
  north = Kernel.smooth(200.0).limiting(:length, 150.0, 300.0).fixing(:amplitude).along([1])
  surface = fit(boreholes(), Kernel.smooth(100.0).along([0]).times(north), 0.1)
  expect_scales(surface, [0.661, 88.5, 1.0, 300.0])
  expect_answer(surface, [210.0, 600.0], 13.46, 0.60)
}

test "a tuned kernel keeps its limits, and can be tuned again with them or with new ones" {
  surface = fit(eight_readings(), Kernel.smooth().limiting(:length, greatest: 1.5), 0.1)
  expect_scales(surface, [0.537, 1.5])
  expect_answer(surface, [10.0], 20.09, 0.53)
  expect surface.kernel.scales()[1] == Scale { kind: :length, value: 1.5, greatest: 1.5 }

  expect_scales(fit(eight_readings(), surface.kernel, 0.1), [0.537, 1.5])
  expect_scales(fit(eight_readings(), surface.kernel.limiting(:length, 0.5), 0.1), [0.672, 2.046])
  expect_scales(fit(eight_readings(), Kernel.smooth(), 0.1), [0.672, 2.046])
}

test "a least length raises the amplitude, and a greatest amplitude shortens the length" {
  long = fit(eight_readings(), Kernel.smooth(4.0).limiting(:length, least: 3.0), 0.1)
  expect_scales(long, [1.310, 3.0])
  expect_answer(long, [10.0], 20.52, 0.79)

  faint = Kernel.smooth(amplitude: 0.2).limiting(:amplitude, greatest: 0.3)
  expect_scales(fit(eight_readings(), faint, 0.1), [0.3, 1.421])
}

test "where a limit stops a length, the noise and the amplitude are as if it were fixed there" {
  (least, greatest, end) = each((5.0, 9.0, 5.0), (0.5, 1.2, 1.2), (4.0, 4.0, 4.0))
  kernel = Kernel.smooth((least + greatest) / 2.0).limiting(:length, least, greatest)
  limited = fit(eight_readings(), kernel)
  fixed = fit(eight_readings(), Kernel.smooth(end).fixing(:length))
  expect_scales(limited, values_of(fixed.kernel))
  expect limited.noise.is_near(fixed.noise, 0.001)
}

test "a scale that's left out, or is outside its limits, starts from the nearest one" {
  kernel = Kernel.smooth_per_axis([1.0, 1.0]).limiting(:length, 50.0, 300.0)
  expect_scales(fit(boreholes(), kernel, 0.1), [0.661, 88.5, 300.0])

  // Even where there's nothing to tune.
  lone = fit(eight_readings()[..1], Kernel.smooth().limiting(:length, least: 3.0), 0.1)
  expect values_of(lone.kernel) == [1.0, 3.0]
}

test "a kernel that's more likely than any within its limits is refused, until it's moved inside" {
  noise = each<F64?>(some(0.1), none)
  tuned = fit(boreholes(), Kernel.smooth_per_axis([100.0, 100.0]), noise)
  kernel = tuned.kernel.limiting(:length, 50.0, 300.0)
  stray = kernel.scales()[2]
  expect fit(boreholes(), kernel, noise) fails :likelier_outside_limits(stray)
  expect blend(boreholes(), kernel, noise) fails :likelier_outside_limits(stray)
  expect "{Problem.likelier_outside_limits(stray)}".starts_with("a kernel's length of ")
  expect_scales(fit(boreholes(), kernel.moved_within_limits(), 0.1), [0.661, 88.5, 300.0])
}

test "that holds even for one reading, and for a scale that I left out" {
  kernel = Kernel.smooth().limiting(:amplitude, 2.0, 5.0)
  amplitude = kernel.scales()[0]
  expect fit(series([12.1]), kernel, 0.1) fails :likelier_outside_limits(amplitude)
  expect blend(series([12.1]), kernel, 0.1) fails :likelier_outside_limits(amplitude)

  far = fit(series([12.1]), kernel.moved_within_limits(), 0.1).predict([100.0])
  expect far.mean == 12.1 and far.deviation() == 2.0
}

test "a scale that's fixed outside its limits is refused, and one that's inside stays put" {
  kernel = Kernel.smooth(4.0).fixing(:length)
  outside = kernel.limiting(:length, 1.0, 3.0)
  stray = outside.scales()[1]
  expect fit(eight_readings(), outside, 0.1) fails :fixed_outside_limits(stray)
  expect blend(eight_readings(), outside, 0.1) fails :fixed_outside_limits(stray)
  expect "{Problem.fixed_outside_limits(stray)}"
    == "a kernel's length is fixed at 4, which is outside its limits"
  expect fit(eight_readings(), kernel.limiting(:length, 1.0, 4.0), 0.1).kernel.scales()[1].value
    == 4.0
}

test "limits don't excuse a scale that's bad in itself" {
  kernel = Kernel.smooth(each(-1.0, F64.nan(), F64.infinity())).limiting(:length, 1.0, 3.0)
  expect fit(eight_readings(), kernel, 0.1) fails :bad_scale(_)
}

// A drawn kernel's scales are from 0.5 to 2, so these limits leave some of them outside.
fn randomly_limited(kernel: Kernel, edit rng: Rng) -> Kernel {
  var limited = copy kernel
  for kind in ScaleKind.all {
    low = 0.2 + 1.5 * rng.float()
    high = low * [1.0, 1.001, 1.5, 10.0][rng.below(4)]
    least: F64? = if rng.chance(0.5) { low } else { none }
    greatest: F64? = if rng.chance(0.5) { high } else { none }
    limited = limited.limiting(kind, least, greatest)
  }

  limited
}

fn is_allowed(scale: Scale) -> Bool {
  (scale.least else 0.0) <= scale.value <= (scale.greatest else F64.infinity())
}

test "tuning keeps within the limits and loses no likelihood, and only refuses a start outside" (
  seed: u32,
) {
  var rng = random.new(seed)
  process = if rng.chance(0.6) { random_process(edit rng) } else { crowded_process(edit rng) }
  observations = process.observations.first_items(8)
  var kernel = randomly_limited(process.formula.kernel(), edit rng)
  if rng.chance(0.5) {
    kernel = kernel.moved_within_limits().fixing(ScaleKind.all[rng.below(6)])
  }

  noise: F64? = if rng.chance(0.5) { process.noise } else { none }
  search = Search { restarts: rng.below(3), max_steps: rng.below(6), seed }
  fitted = fit(observations, kernel, noise, search: search) catch problem {
    expect problem is :likelier_outside_limits(scale) and not is_allowed(scale)
    return
  }

  expect fitted.kernel.scales().all(is_allowed) and limits_of(fitted.kernel) == limits_of(kernel)
  expect fitted.log_likelihood >= condition(observations, kernel, fitted.noise).log_likelihood
}

test "a period stops at its limit, or finds its peak if that's within them" {
  kernel = Kernel.periodic(6.5, 2.0, 2.0).fixing(:amplitude).fixing(:smoothness)
  (greatest, period, mean) = each((6.8, 6.8, 12.39), (8.0, 7.002, 12.81))
  surface = fit(three_weeks(), kernel.limiting(:period, 6.0, greatest), 0.5)
  expect_scales(surface, [2.0, period, 2.0])
  expect surface.predict([23.0]).mean.is_near(mean, 0.01)
}

// Returns each member's value for the scale at this place in the kernel's list.
fn drawn_values(blended: Blend, place: Size) -> List<F64> {
  blended.members.map(member => values_of(member.surface.kernel)[place])
}

fn expect_spread_within(blended: Blend, place: Size, least: F64, greatest: F64) {
  values = drawn_values(blended, place)
  expect values.all(value => least <= value <= greatest)
  expect Set.of(values.map(value => value.bits())).size >= 10

  var at_an_end = 0.0
  for i, value in values {
    if value < 1.001 * least or value > 0.999 * greatest { at_an_end += blended.members[i].weight }
  }

  expect at_an_end <= 0.1
}

test "a blend's members are spread within the limits and keep them, and are repeatable" {
  blended = blend(boreholes(), site_kernel(), 0.1)
  for place in [1, 2] { expect_spread_within(blended, Size(place), 50.0, 300.0) }

  kernels = blended.members.map(member => member.surface.kernel)
  expect kernels.all(kernel => limits_of(kernel) == limits_of(site_kernel()))
  expect blend(boreholes(), site_kernel(), 0.1).members.map(member => member.surface.kernel)
    == kernels
  expect_scales(fit(boreholes(), kernels[0], 0.1), [0.661, 88.5, 300.0])
}

test "a lone amplitude is drawn as the beliefs and the likelihood say, cut off at its limits" {
  // These are too far apart to be related, and their size is 5.
  observations = on_a_line([(0.0, 5.0), (100.0, -5.0), (200.0, 5.0), (300.0, -5.0)])
  (least, greatest, center) = each((4.0, 6.0, 5.0), (1.0, 4.0, 4.0), (500.0, 5000.0, 500.0))
  var total = 0.0, expected = 0.0
  for step in 0..1000 {
    amplitude = least * (greatest / least).pow((F64(step) + 0.5) / 1000.0)
    z = (amplitude / center).ln()
    belief = if z < 0.0 { (1.0 + z * z / 3.0).powi(-2) } else { (-z * z / 2.0).exp() }
    density = belief * amplitude.powi(-4) * (-50.0 / amplitude.powi(2)).exp()
    total += density
    expected += density * amplitude.ln()
  }

  kernel = Kernel.smooth(1.0, least).fixing(:length).limiting(:amplitude, least, greatest)
  var drawn = 0.0
  for seed in 0..20 {
    blended = blend(observations, kernel, 0.0, 0.0, Search { restarts: 0, seed: u64(seed) })
    drawn += drawn_values(blended, 0).sum(amplitude => amplitude.ln()) / 2000.0
  }

  expect drawn.is_near(expected / total, 0.02)
}

test "a period that tuning leaves at its limit is still in doubt, on the side that's allowed" {
  observations =
    on_a_line([(0.0, 1.0), (1.0, 3.0), (2.5, 0.0), (3.0, -1.0), (5.0, 3.0), (7.0, -1.0)])
  kernel = Kernel.periodic(3.5).limiting(:period, 3.0, 3.9)
  expect values_of(fit(observations, kernel, 0.5).kernel)[1] == 3.9
  expect_spread_within(blend(observations, kernel, 0.5), 1, 3.0, 3.9)
}

test "a scale whose limits are equal isn't in doubt" {
  kernel = Kernel.smooth(2.0).fixing(:amplitude).limiting(:length, 2.0, 2.0)
  expect drawn_values(blend(eight_readings(), kernel, 0.1, 20.1), 1) == [2.0]
}

test "every member of a blend is within the limits, and keeps them" (seed: u32) {
  var rng = random.new(seed)
  process = if rng.chance(0.6) { random_process(edit rng) } else { crowded_process(edit rng) }
  kernel = randomly_limited(process.formula.kernel(), edit rng).moved_within_limits()
  noise: F64? = if rng.chance(0.5) { process.noise } else { none }
  search = Search { restarts: 0, max_steps: 3 }
  for member in blend(process.observations.first_items(4), kernel, noise, search: search).members {
    expect member.surface.kernel.scales().all(is_allowed)
    expect limits_of(member.surface.kernel) == limits_of(kernel)
  }
}

test "extreme limits give members that are within them, or a failure that tuning gives too" (
  seed: u32,
) {
  var rng = random.new(seed)
  reach = [2, 20, 150, 308][rng.below(4)]
  sizes = List.filled_by(17, _ => (10.0).powi(rng.between(-reach, reach)))
  observations = on_a_line([(sizes[0], sizes[1]), (-sizes[2], -sizes[3]), (sizes[0], sizes[4])])
  var kernel = Kernel.smooth().times(Kernel.periodic(1.0)).plus(Kernel.linear())
  for i, kind in ScaleKind.all {
    ends = sizes[5 + 2 * i..7 + 2 * i].sorted()
    kernel = kernel.limiting(kind, ends[0], ends[1]).moved_within_limits()
  }

  search = Search { restarts: 1, max_steps: 3 }
  blended = blend(observations, kernel, search: search) catch problem {
    expect problem is :out_of_range | :unstable
    expect fit(observations, kernel, search: search) fails problem
    return
  }

  expect blended.members.all(member => member.surface.kernel.scales().all(is_allowed))
}

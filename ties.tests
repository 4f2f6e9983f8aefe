// Which candidates are tied, and which aren't, as a caller sees it.

import random { Rng }
import ./fixtures { agree, on_a_line, series }
import ./generators { crowded_process, random_formula, random_location, random_process }
import ./surfaces { Goal, Kernel, Observation, Surface, blend, condition, fit }
import ./test/drawn/drawing { between }
import ./textbook { Formula }

fn bowl() -> List<Observation> {
  on_a_line(List.filled_by(11, x => (F64(x), F64((x - 5) * (x - 5)))))
}

// Returns the position that's suggested, of these along one axis.
fn pick(surface: Surface, positions: [F64], goal: Goal) -> F64 {
  candidates: List<List<F64>> = positions.map(x => [x])
  surface.suggest(candidates, goal).location[0]
}

test "mirror images in a bowl are tied" {
  goal = each(Goal.all)
  surface = condition(bowl(), Kernel.smooth(3.0), noise: 0.0)
  expect pick(surface, [0.5, 9.5], goal) == 0.5
  expect pick(surface, [9.5, 0.5], goal) == 9.5
  expect pick(surface, [0.5, 1.5, 4.5, 8.5, 9.5], goal) == if goal == :minimize { 4.5 } else { 0.5 }
}

test "mirror images in a tuned bowl are tied" {
  goal = each(Goal.all)
  surface = fit(bowl(), Kernel.smooth(1.0), noise: 0.0)
  for x in [4.5, 5.5, -2.0, 12.0] { expect pick(surface, [x, 10.0 - x], goal) == x }
}

test "mirror images are tied after tuning on any number of values of a symmetric curve" {
  count = each(4..=21)
  end = F64(count - 1)
  offsets = List.filled_by(count, x => F64(x) - end / 2.0)
  for values in [offsets.map(x => x * x), offsets.map(x => x.abs()), offsets.map(x => x.cos())] {
    observations = series(values)
    surface = fit(observations, Kernel.smooth(), noise: 0.0)
    for x in [-2.0, 0.5, 1.0, 1.25] { expect_tied(surface, [x], [end - x]) }
  }
}

test "mirror images in a noisy bowl are tied" {
  expect pick(fit(bowl(), Kernel.smooth(1.0), noise: 0.01), [9.5, 0.5], each(Goal.all)) == 9.5
}

test "locations that were measured exactly are tied" {
  observations = on_a_line([(0.0, 1.0), (1.0, 2.0), (2.0, 0.0), (3.0, 1.0), (4.0, 4.0)])
  surface = condition(observations, Kernel.smooth(1.0), noise: 0.0)
  expect pick(surface, [0.0, 1.0, 2.0, 3.0, 4.0], each(Goal.all)) == 0.0
}

test "the four corners of a round bowl are tied, in any order" {
  goal = each(Goal.all)
  observations = List.filled_by(25, i => {
    (x, y) = (F64(i / 5), F64(i % 5))
    Observation { location: [x, y], value: (x - 2.0).powi(2) + (y - 2.0).powi(2) }
  })

  surface = condition(observations, Kernel.smooth(4.0), noise: 0.0)
  var corners: List<List<F64>> = [[0.5, 0.5], [0.5, 3.5], [3.5, 0.5], [3.5, 3.5]]
  for i in 0..3 { corners.swap(i, each(i..4)) }
  expect surface.suggest(corners, goal).index == 0
}

test "small real differences aren't ties" {
  surface = condition(bowl(), Kernel.smooth(3.0), noise: 0.0)
  expect pick(surface, [0.5, 9.501], :explore) == 9.501
  expect pick(surface, [3.0, 4.5], :explore) == 4.5

  single = condition(on_a_line([(0.0, 0.0)]), Kernel.smooth(1.0), noise: 0.0)
  expect pick(single, [1.0, 1.000001], each(Goal.all)) == 1.000001
}

test "worths within one part in a billion are tied, and no others that are easy to tell apart" {
  // Near 1, this kernel's variance grows by the same fraction as the position does.
  prior = condition([], Kernel.linear(), noise: 0.0)
  expect pick(prior, [1.0, 1.0 + 9e-10], each(Goal.all)) == 1.0
  expect pick(prior, [1.0, 1.0 + 11e-10], :explore) > 1.0

  // A chain of ties doesn't reach the best.
  expect pick(prior, [1.0, 1.0 + 7e-10, 1.0 + 14e-10], :explore) == 1.0 + 7e-10
}

test "the tiniest real worth beats the best location that was measured exactly" {
  surface = condition(bowl(), Kernel.smooth(3.0), noise: 0.0)
  expect surface.scores([[4.5]], :minimize)[0] < -1e9
  expect pick(surface, [5.0, 3.0, 4.5, 5.5], :minimize) == 4.5
  expect pick(surface, [0.0, 10.0, 4.5, 5.5], :maximize) == 4.5
}

test "a location that was measured with noise or an error is worth measuring again" {
  (near, far) =
    (Observation { location: [0.0], value: 1.0 }, Observation { location: [9.0], value: 1.0 })
  kernel = Kernel.smooth()
  for surface in [
    condition([near, near, far], kernel, noise: 0.1),
    condition([near, Observation { ..far, error: 0.1 }], kernel, noise: 0.0),
    condition([near, Observation { ..far, error: 3e-7 }], kernel, noise: 0.0),
  ] {
    expect pick(surface, [0.0, 9.0], :explore) == 9.0
  }

  // The repeat needs stabilizing noise, which isn't noise in a measurement.
  expect_tied(condition([near, near, far], kernel, noise: 0.0), [0.0], [9.0])
}

test "a real difference still wins on a surface that barely does without stabilizing noise" {
  // The variances are 5.7e-12 and 7.1e-12, and rounding moves each by about 1e-14.
  observations = on_a_line(List.filled_by(5, x => (F64(x), 0.0)))
  surface = condition(observations, Kernel.smooth(20.63), noise: 0.0)
  expect surface.jitter() == 0.0 and pick(surface, [-0.918, -0.964], :explore) == -0.964
}

test "what's tied doesn't depend on the units" {
  (across, up) = (each(1e-100, 0.3048, 1e100), each(1e-100, 1.8, 1e100))
  observations = on_a_line(bowl().map(at => (across * at.location[0], up * at.value)))
  surface = condition(observations, Kernel.smooth(3.0 * across, up), noise: 0.0)
  expect_tied(surface, [0.5 * across], [9.5 * across])
  expect surface.suggest([[0.5 * across], [9.501 * across]]).index == 1
  expect surface.suggest([[3.0 * across], [4.5 * across]]).index == 1
}

test "neither a huge baseline nor a faint, fast pattern hides a real difference" {
  goal = each(Goal.all)
  high = condition(on_a_line([(0.0, 1e15)]), Kernel.smooth(), noise: 0.0)
  expect pick(high, [1.0, 1.000001], goal) == 1.000001

  kernel = Kernel.smooth().plus(Kernel.periodic(1e-9, amplitude: 1e-9))
  expect pick(condition(on_a_line([(0.0, 0.0)]), kernel, 0.0), [1.0, 1.000001], goal) == 1.000001
}

fn random_noise(edit rng: Rng) -> F64 {
  if rng.chance(0.5) { 0.0 } else { between(edit rng, 1e-7, 1.0) }
}

// Moves each line's center to the origin, so that the kernel is its own mirror image.
fn centered(formula: Formula) -> Formula {
  match formula {
    :smooth(_, _, _) | :periodic(_, _, _, _) => formula
    :linear(offset, slope, center, axes) => :linear(offset, slope, center.map(_ => 0.0), axes)
    :plus(a, b) => :plus(centered(a), centered(b))
    :times(a, b) => :times(centered(a), centered(b))
  }
}

fn scaled(location: [F64], factor: F64) -> List<F64> { location.map(x => factor * x) }

fn expect_tied(surface: Surface, a: List<F64>, b: List<F64>) {
  for goal in Goal.all {
    expect surface.suggest([a, b], goal).index == 0
    expect surface.suggest([b, a], goal).index == 0
  }
}

test "mirror images are tied, for any kernel, spacing, noise and size of values" (seed: u32) {
  var rng = random.new(seed)
  dimensions = 1 + rng.below(3)
  (width, height) = (between(edit rng, 0.01, 100.0), between(edit rng, 1e-6, 1e6))
  is_jagged = rng.chance(0.5)
  var observations = List<Observation>()
  for _ in 0..=rng.below(20) {
    at = random_location(edit rng, dimensions)
    value = height * if is_jagged { rng.normal() } else { at.sum(x => x * x) }
    for side in [width, -width] {
      observations.push(Observation { location: scaled(at, side), value })
    }
  }

  rng.shuffle(edit observations)
  kernel = centered(random_formula(edit rng, dimensions)).kernel()
  surface = condition(observations, kernel, random_noise(edit rng))
  var locations = observations.first_items(2).map(observation => observation.location)
  for reach in [0.5, 1.0, 3.0, 100.0] {
    locations.push(scaled(random_location(edit rng, dimensions), reach * width))
  }

  for location in locations { expect_tied(surface, location, scaled(location, -1.0)) }
}

test "locations that are whole periods apart are tied, however many" (seed: u32) {
  expect_whole_periods_tied(seed)
}

test "they're tied even where the phases' roundings all move the variance the same way" {
  expect_whole_periods_tied(1910785529)
}

test "they're tied even where the phases' roundings happen to cancel the observations' weights" {
  expect_whole_periods_tied(1962388551)
}

fn expect_whole_periods_tied(seed: u32) {
  var rng = random.new(seed)
  width = between(edit rng, 1.0, 1e4)
  observations =
    on_a_line(List.filled_by(1 + rng.below(30), _ => { (width * rng.float(), rng.normal()) }))

  weekly = Kernel.periodic(7.0, between(edit rng, 0.1, 10.0), between(edit rng, 1e-3, 1e3))
  daily = Kernel.periodic(1.0, between(edit rng, 0.1, 10.0), between(edit rng, 1e-3, 1e3))
  noise = random_noise(edit rng)
  day = F64(rng.below(7 * 64)) / 64.0
  weeks = between(edit rng, 1.0, 1e7).round()
  for kernel in [weekly, weekly.plus(daily), weekly.times(daily)] {
    expect_tied(condition(observations, kernel, noise), [day], [day + 7.0 * weeks])
  }
}

test "locations that are worth nothing are tied, whether or not they were measured" (seed: u32) {
  // Two exact observations settle a line, and nothing between them can beat both.
  var rng = random.new(seed)
  (left, right) = (-0.1 - rng.float(), 0.1 + rng.float())
  observations = on_a_line([(left, rng.normal()), (right, rng.normal())])
  kernel = Kernel.linear(between(edit rng, 0.01, 100.0), between(edit rng, 0.01, 100.0))
  surface = condition(observations, kernel, noise: 0.0)
  expect surface.jitter() == 0.0

  positions = [left, right, left * rng.float(), right * rng.float()]
  for a in positions {
    for b in positions { expect_tied(surface, [a], [b]) }
  }
}

test "on noisy data, no candidate is worth noticeably more than the suggestion" (seed: u32) {
  var rng = random.new(seed)
  process = random_process(edit rng)
  surface = condition(process.observations, process.formula.kernel(), process.noise)
  start = random_location(edit rng, process.dimensions)
  step = between(edit rng, 1e-8, 1.0)
  candidates = List.filled_by(20, _ => start.map(x => x + step * rng.normal()))
  for goal in Goal.all {
    scores = surface.scores(candidates, goal)
    chosen = scores[surface.suggest(candidates, goal).index]
    expect scores.all(score => score <= chosen + 1e-8 * max(1.0, chosen.abs()))
  }
}

test "on crowded, exact data, a clearly greater variance wins" (seed: u32) {
  var rng = random.new(seed)
  count = 4 + rng.below(18)
  observations = on_a_line(List.filled_by(count, x => (F64(x), rng.normal())))
  surface = condition(observations, Kernel.smooth(between(edit rng, 1.0, 100.0)), noise: 0.0)
  candidates: List<List<F64>> = List.filled_by(12, _ => [F64(count + 1) * rng.float() - 1.0])
  for a in candidates {
    for b in candidates {
      // Beyond the ends, the observations' weights grow quickly, and rounding grows with them.
      is_between = [a[0], b[0]].all(x => 0.0 <= x <= F64(count - 1))
      margin = if is_between { 1e-13 } else { 2e-12 }
      if surface.predict(b).variance > 1.1 * surface.predict(a).variance + margin {
        expect surface.suggest([a, b]).index == 1
      }
    }
  }
}

test "a location that was measured exactly scores as worthless, as suggest takes it to be" {
  // Rounding leaves the last of these with a variance of 3e-16.
  observations = on_a_line([(0.0, 1.0), (1.0, 2.0), (2.0, 0.0), (3.0, 1.0), (4.0, 4.0)])
  surface = condition(observations, Kernel.smooth(), noise: 0.0)
  scores = surface.scores(observations.map(observation => observation.location), each(Goal.all))
  expect scores.all(score => score == -F64.infinity())
}

test "a location only counts as measured if every coordinate matches" {
  goal = each(Goal.all)
  measured: List<F64> = [1.0, 2.0, 3.0]
  var other = copy measured
  other[each(0..3)] += 0.5
  surface = condition([Observation { location: measured, value: 1.0 }], Kernel.smooth(), 0.0)
  expect surface.suggest([measured, other], goal).index == 1
  expect surface.scores([other], goal)[0].is_finite()
}

test "scores don't depend on the baseline, if the values move with it" {
  goal = each(Goal.all)
  pairs = [(0.0, 1.0), (1.0, 2.0)].first_items(each(0, 2))
  level = each(-3.0, 5.0, 1e15)
  candidates: List<List<F64>> = [[0.5], [1.2], [1.3]]
  raised = on_a_line(pairs.map(((x, value)) => (x, level + value)))
  expect condition(raised, Kernel.smooth(), 0.1, level).scores(candidates, goal)
    == condition(on_a_line(pairs), Kernel.smooth(), 0.1, 0.0).scores(candidates, goal)
}

test "with no observations, improvement is measured from the baseline" {
  // A normal value with a deviation of 2 is expected to exceed its own mean by 2 / √(2π).
  prior = condition([], Kernel.smooth(amplitude: 2.0), 0.0, baseline: each(-7.0, 7.0))
  expect agree(prior.scores([[0.0]], each(Goal.maximize, :minimize))[0].exp(), 0.7978845608028654)
}

test "a tuned bowl that needs stabilizing noise doesn't have me repeat an exact measurement" {
  surface = fit(bowl(), Kernel.smooth(), noise: 0.0)
  expect surface.jitter() > 0.0
  for goal in Goal.all {
    expect pick(surface, [3.0, 5.0, 0.0], goal) == 3.0
    expect pick(surface, [5.0, 0.0, 4.5], goal) == 4.5
  }
}

test "on crowded data too, a location that was measured exactly is worthless" (seed: u32) {
  var rng = random.new(seed)
  process = crowded_process(edit rng)
  surface = condition(process.observations, process.formula.kernel(), noise: 0.0)
  exact = process.observations.filter(observation => observation.error == 0.0)
  candidates = exact.map(observation => observation.location)
  for goal in Goal.all {
    expect surface.scores(candidates, goal).all(score => score == -F64.infinity())
  }

  if surface.jitter() > 0.0 {
    elsewhere = random_location(edit rng, process.dimensions)
    expect surface.scores([elsewhere], :explore)[0].is_finite()
  }
}

test "a location that the kernel can't tell from a measured one is tied with it" {
  // Two weeks of exact values repeat each other, so they need stabilizing noise.
  observations = List.filled_by(14, day => {
    Observation { location: [F64(day), 0.0], value: F64(day % 7) }
  })

  weekly = Kernel.periodic(7.0).along([0])
  kernel = each(weekly, weekly.plus(Kernel.periodic(3.5)), weekly.times(Kernel.smooth().along([1])))
  surface = condition(observations, kernel, noise: 0.0)
  day = F64(each(0..7))
  expect surface.jitter() > 0.0
  expect_tied(surface, [day, 0.0], [day + 70.0, 0.0])
  expect surface.suggest([[day, 0.0], [day + 0.25, 0.0]]).index == 1
  if kernel == weekly {
    expect_tied(surface, [day, 0.0], [day, 1.0])
  } else {
    expect surface.suggest([[day, 0.0], [day, 1.0]]).index == 1
  }
}

test "half a period from an exact measurement is the best place to explore" {
  surface = condition(on_a_line([(0.0, 1.0), (1.0, 2.0)]), Kernel.periodic(7.0), noise: 0.0)
  expect surface.predict([0.5]).variance.is_near(0.02705, 1e-5)
  expect surface.predict([3.5]).variance.is_near(0.96111, 1e-5)
  expect pick(surface, [0.5, 3.5], :explore) == 3.5
}

// Gives each scale a whole value from 2 to 7, so that offsets often are whole multiples of them.
fn with_whole_scales(formula: Formula) -> Formula {
  match formula {
    :smooth(amplitude, lengths, axes) => :smooth(whole(amplitude), lengths.map(whole), axes)
    :periodic(amplitude, period, smoothness, axes) =>
      :periodic(whole(amplitude), whole(period), whole(smoothness), axes)
    :linear(offset, slope, center, axes) => :linear(whole(offset), whole(slope), center, axes)
    :plus(a, b) => :plus(with_whole_scales(a), with_whole_scales(b))
    :times(a, b) => :times(with_whole_scales(a), with_whole_scales(b))
  }
}

fn whole(scale: F64) -> F64 { (3.5 * scale).round() }

// Locations are whole numbers of ticks, so that periods can be counted exactly.
const ticks_per_unit = 1024 * 1024 * 1024 * 1024

// Whether the locations only differ by whole periods, or along axes that are ignored.
fn is_same_to(formula: Formula, a: [Int], b: [Int]) -> Bool {
  match formula {
    :smooth(_, _, axes) | :linear(_, _, _, axes) => axes.all(axis => a[axis] == b[axis])
    :periodic(_, period, _, axes) => {
      ticks = ticks_per_unit * (period.to_int() else panic("the scales are whole"))
      axes.all(axis => (a[axis] - b[axis]) % ticks == 0)
    }
    :plus(left, right) | :times(left, right) => is_same_to(left, a, b) and is_same_to(right, a, b)
  }
}

test "only whole periods and ignored axes make a location count as measured" (seed: u32) {
  var rng = random.new(seed)
  dimensions = 1 + rng.below(3)
  formula = with_whole_scales(random_formula(edit rng, dimensions, depth: rng.below(4)))
  measured = List.filled_by(dimensions, _ => rng.between(-8, 8) * ticks_per_unit / 4)

  // Each coordinate is kept or mirrored. It may move by whole units, and then by a part of one.
  others = List.filled_by(200, _ => measured.map(x => {
    units = if rng.chance(0.3) { 0 } else { rng.between(-4, 4) * [1, 1, 12, 420][rng.below(4)] }
    part = if rng.chance(0.6) { 0 } else { [-1, 1][rng.below(2)] * (2).pow(rng.below(40)) }
    (if rng.chance(0.1) { -x } else { x }) + units * ticks_per_unit + part
  }))

  observation = Observation { location: from_ticks(measured), value: 1.0 }
  surface = condition([observation], formula.kernel(), noise: 0.0)
  for other in others {
    is_same = is_same_to(formula, measured, other)
    expect formula.kernel().is_same_place(observation.location, from_ticks(other)) == is_same

    // Rounding can leave no variance at a different place that's very close, so it may score none.
    prediction = surface.predict(from_ticks(other))
    is_worthless = surface.scores([from_ticks(other)], :explore)[0] == -F64.infinity()
    expect is_worthless == (is_same or prediction.variance == 0.0)
  }
}

fn from_ticks(location: [Int]) -> List<F64> { location.map(x => F64(x) / F64(ticks_per_unit)) }

test "a tiny smoothness doesn't tie a measured location with one that's unknown" {
  (smoothness, noise) = (each(1e-15, 1e-20, 1e-100), each(0.1, 0.0))
  observations = on_a_line([(0.0, 1.0), (1.0, 2.0)])
  kernel = Kernel.periodic(7.0, smoothness)
  surface = condition(observations, kernel, noise)
  blended = blend(observations, kernel.fixing(:period).fixing(:smoothness), noise)
  for goal in Goal.all {
    expect pick(surface, [0.0, 3.0, 4.0], goal) == 3.0
    expect blended.suggest([[0.0], [3.0], [4.0]], goal).location == [3.0]
  }
}

test "however sharp a pattern is, no candidate is worth noticeably more than the suggestion" (
  seed: u32,
) {
  var rng = random.new(seed)
  season = Kernel.periodic(7.0, between(edit rng, [1e-3, 1e-20, 1e-150][rng.below(3)], 1.0))
  kernel = [season, season.plus(Kernel.smooth()), season.times(Kernel.smooth(30.0))][rng.below(3)]

  // Whole days are often whole periods apart, and other times never come close to that.
  dimensions = 1 + rng.below(2)
  is_daily = rng.chance(0.5)
  locations = List.filled_by(12, _ => List.filled_by(dimensions, _ => {
    if is_daily { F64(rng.below(30)) } else { 30.0 * rng.float() }
  }))

  observations = locations[..6].map(location => Observation { location, value: rng.normal() })
  surface = condition(observations, kernel, 0.1 + rng.float())
  for goal in Goal.all {
    scores = surface.scores(locations, goal)
    chosen = scores[surface.suggest(locations, goal).index]
    expect scores.all(score => score <= chosen + 1e-8 * max(1.0, chosen.abs()))
  }
}

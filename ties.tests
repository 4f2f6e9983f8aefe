// Which candidates are tied, and which aren't, as a caller sees it.

import random { Rng }
import ./surfaces { Goal, Kernel, Observation, Surface, condition, fit }
import ./textbook { Formula, on_a_line, random_formula, random_location, random_process }

fn bowl() -> List<Observation> {
  on_a_line(List.filled_by(11, x => (F64(x), F64((x - 5) * (x - 5)))))
}

// Returns the position that's suggested, of these along one axis.
fn pick(surface: Surface, positions: [F64], goal: Goal) -> F64 {
  candidates: List<List<F64>> = positions.map(x => [x])
  surface.suggest(candidates, goal).location[0]
}

test "mirror images in a bowl are tied" {
  goal = each(Goal.all)
  surface = condition(bowl(), Kernel.smooth(3.0), noise: 0.0)
  expect pick(surface, [0.5, 9.5], goal) == 0.5
  expect pick(surface, [9.5, 0.5], goal) == 9.5
  expect pick(surface, [0.5, 1.5, 4.5, 8.5, 9.5], goal) == if goal == :minimize { 4.5 } else { 0.5 }
}

test "mirror images in a tuned bowl are tied" {
  goal = each(Goal.all)
  surface = fit(bowl(), Kernel.smooth(1.0), noise: 0.0)
  for x in [4.5, 5.5, -2.0, 12.0] { expect pick(surface, [x, 10.0 - x], goal) == x }
}

test "mirror images in a noisy bowl are tied" {
  expect pick(fit(bowl(), Kernel.smooth(1.0), noise: 0.01), [9.5, 0.5], each(Goal.all)) == 9.5
}

test "locations that were measured exactly are tied" {
  observations = on_a_line([(0.0, 1.0), (1.0, 2.0), (2.0, 0.0), (3.0, 1.0), (4.0, 4.0)])
  surface = condition(observations, Kernel.smooth(1.0), noise: 0.0)
  expect pick(surface, [0.0, 1.0, 2.0, 3.0, 4.0], each(Goal.all)) == 0.0
}

test "the four corners of a round bowl are tied, in any order" {
  goal = each(Goal.all)
  observations = List.filled_by(25, i => {
    (x, y) = (F64(i / 5), F64(i % 5))
    Observation { location: [x, y], value: (x - 2.0).powi(2) + (y - 2.0).powi(2) }
  })

  surface = condition(observations, Kernel.smooth(4.0), noise: 0.0)
  var corners: List<List<F64>> = [[0.5, 0.5], [0.5, 3.5], [3.5, 0.5], [3.5, 3.5]]
  for i in 0..3 { corners.swap(i, each(i..4)) }
  expect surface.suggest(corners, goal).index == 0
}

test "small real differences aren't ties" {
  surface = condition(bowl(), Kernel.smooth(3.0), noise: 0.0)
  expect pick(surface, [0.5, 9.501], :explore) == 9.501
  expect pick(surface, [3.0, 4.5], :explore) == 4.5

  single = condition(on_a_line([(0.0, 0.0)]), Kernel.smooth(1.0), noise: 0.0)
  expect pick(single, [1.0, 1.000001], each(Goal.all)) == 1.000001
}

// Draws from 10 to the power of `low` up to 10 to the power of `high`, evenly on a log scale.
fn magnitude(edit rng: Rng, low: F64, high: F64) -> F64 {
  (10.0).pow(low + (high - low) * rng.float())
}

fn random_noise(edit rng: Rng) -> F64 {
  if rng.chance(0.5) { 0.0 } else { magnitude(edit rng, -7.0, 0.0) }
}

// Moves each line's center to the origin, so that the kernel is its own mirror image.
fn centered(formula: Formula) -> Formula {
  match formula {
    :smooth(_, _, _) | :periodic(_, _, _, _) => formula
    :linear(offset, slope, center, axes) => :linear(offset, slope, center.map(_ => 0.0), axes)
    :plus(a, b) => :plus(centered(a), centered(b))
    :times(a, b) => :times(centered(a), centered(b))
  }
}

fn scaled(location: [F64], factor: F64) -> List<F64> { location.map(x => factor * x) }

fn expect_tied(surface: Surface, a: List<F64>, b: List<F64>) {
  for goal in Goal.all {
    expect surface.suggest([a, b], goal).index == 0
    expect surface.suggest([b, a], goal).index == 0
  }
}

test "mirror images are tied, for any kernel, spacing, noise and size of values" (seed: u32) {
  var rng = random.new(seed)
  dimensions = 1 + rng.below(3)
  (width, height) = (magnitude(edit rng, -2.0, 2.0), magnitude(edit rng, -6.0, 6.0))
  is_jagged = rng.chance(0.5)
  var observations = List<Observation>()
  for _ in 0..=rng.below(20) {
    at = random_location(edit rng, dimensions)
    value = height * if is_jagged { rng.normal() } else { at.sum(x => x * x) }
    for side in [width, -width] {
      observations.push(Observation { location: scaled(at, side), value })
    }
  }

  rng.shuffle(edit observations)
  kernel = centered(random_formula(edit rng, dimensions)).kernel()
  surface = condition(observations, kernel, random_noise(edit rng))
  var locations = observations.first_items(2).map(observation => observation.location)
  for reach in [0.5, 1.0, 3.0, 100.0] {
    locations.push(scaled(random_location(edit rng, dimensions), reach * width))
  }

  for location in locations { expect_tied(surface, location, scaled(location, -1.0)) }
}

test "locations that are whole periods apart are tied, however many" (seed: u32) {
  var rng = random.new(seed)
  width = magnitude(edit rng, 0.0, 4.0)
  observations =
    on_a_line(List.filled_by(1 + rng.below(30), _ => { (width * rng.float(), rng.normal()) }))

  weekly = Kernel.periodic(7.0, magnitude(edit rng, -1.0, 1.0), magnitude(edit rng, -3.0, 3.0))
  daily = Kernel.periodic(1.0, magnitude(edit rng, -1.0, 1.0), magnitude(edit rng, -3.0, 3.0))
  noise = random_noise(edit rng)
  day = F64(rng.below(7 * 64)) / 64.0
  weeks = magnitude(edit rng, 0.0, 7.0).round()
  for kernel in [weekly, weekly.plus(daily), weekly.times(daily)] {
    expect_tied(condition(observations, kernel, noise), [day], [day + 7.0 * weeks])
  }
}

test "locations that are worth nothing are tied, whether or not they were measured" (seed: u32) {
  // Two exact observations settle a line, and nothing between them can beat both.
  var rng = random.new(seed)
  (left, right) = (-0.1 - rng.float(), 0.1 + rng.float())
  observations = on_a_line([(left, rng.normal()), (right, rng.normal())])
  kernel = Kernel.linear(magnitude(edit rng, -2.0, 2.0), magnitude(edit rng, -2.0, 2.0))
  surface = condition(observations, kernel, noise: 0.0)
  expect surface.jitter() == 0.0

  positions = [left, right, left * rng.float(), right * rng.float()]
  for a in positions {
    for b in positions { expect_tied(surface, [a], [b]) }
  }
}

test "on noisy data, no candidate is worth noticeably more than the suggestion" (seed: u32) {
  var rng = random.new(seed)
  process = random_process(edit rng)
  surface = condition(process.observations, process.formula.kernel(), process.noise)
  start = random_location(edit rng, process.dimensions)
  step = magnitude(edit rng, -8.0, 0.0)
  candidates = List.filled_by(20, _ => start.map(x => x + step * rng.normal()))
  for goal in Goal.all {
    scores = surface.scores(candidates, goal)
    chosen = scores[surface.suggest(candidates, goal).index]
    expect scores.all(score => score <= chosen + 1e-8 * max(1.0, chosen.abs()))
  }
}

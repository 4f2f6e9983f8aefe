// What a blend answers, as a caller sees it.

import random { Rng }
import ./fixtures { agree, eight_readings, eight_sales, fixed_kernel, on_a_line, series }
import ./generators { crowded_process, random_location, random_process }
import ./surfaces {
  Blend, Goal, Kernel, Observation, Prediction, ScaleKind, Search, Surface, blend, condition, fit,
}

test "input that tuning refuses is refused in the same way" {
  kernel = Kernel.smooth()
  expect blend(series([5.0]), kernel, -1.0) fails :bad_noise
  expect blend(series([5.0, F64.nan()]), kernel) fails :bad_observation(1)
  expect blend(eight_readings(), kernel, baseline: F64.infinity()) fails :bad_baseline
  expect blend(eight_readings(), Kernel.smooth(0.0)) fails :bad_scale(_)
  expect blend(eight_readings(), kernel.along([1])) fails :no_such_axis(1)
  expect blend(eight_readings(), Kernel.smooth(amplitude: 1e200)) fails :out_of_range
}

test "a long list of locations gets the same answers, and a bad one is named by its place in it" {
  blended = blend(eight_readings(), fixed_kernel(), 0.1)
  var locations: List<List<F64>> = List.filled_by(2500, i => [F64(i) / 100.0])
  expect blended.predict_all(locations) == locations.map(location => blended.predict(location))
  expect blended.predict_all([]).is_empty()

  locations[2000].push(0.0)
  expect blended.predict_all(locations) fails :bad_location(2000)
  expect blended.contributions(locations) fails :bad_location(2000)
  for goal in Goal.all {
    expect blended.scores(locations, goal) fails :bad_location(2000)
    expect blended.suggest(locations, goal) fails :bad_location(2000)
    expect blended.suggest([], goal) fails :no_candidates
  }
}

// The arguments of a call, and a place to ask about.
type Survey {
  observations: List<Observation>,
  kernel: Kernel,
  noise: F64?,
  baseline: F64?,
  location: List<F64>,
}

// The readings may be noisy, or crowded and exact. Anything may be given, or left in doubt.
fn random_survey(edit rng: Rng) -> Survey {
  process = if rng.chance(0.6) { random_process(edit rng) } else { crowded_process(edit rng) }
  var kernel = process.formula.kernel()
  for kind in ScaleKind.all {
    if rng.chance(0.5) { kernel = kernel.fixing(kind) }
  }

  Survey {
    observations: process.observations.first_items(6),
    kernel,
    noise: if rng.chance(0.5) { process.noise } else { none },
    baseline: if rng.chance(0.3) { 10.0 + rng.normal() } else { none },
    location: random_location(edit rng, process.dimensions),
  }
}

fn Survey.blend(self) -> Blend {
  blend(@observations, @kernel, @noise, @baseline, Search { restarts: 0, max_steps: 5 })
}

// Conditions afresh with each member's kernel, noise and baseline.
fn conditioned_again(blended: Blend, observations: [Observation]) -> List<Surface> {
  blended.members.map(member => {
    condition(observations, member.surface.kernel, member.surface.noise, member.surface.baseline())
  })
}

fn average_by_hand(blended: Blend, values: [F64]) -> F64 {
  var total = 0.0
  for i, value in values { total += blended.members[i].weight * value }
  total
}

// Expects the prediction that README.md's rules for a blend give, to one part in a billion.
fn expect_blend_of(answers: [Prediction], blended: Blend, actual: Prediction) {
  mean = average_by_hand(blended, answers.map(answer => answer.mean))
  disagreement = average_by_hand(blended, answers.map(answer => (answer.mean - mean).powi(2)))
  variance = average_by_hand(blended, answers.map(answer => answer.variance))
  prior = average_by_hand(blended, answers.map(answer => answer.prior_variance))
  expect agree(actual.mean, mean) and agree(actual.disagreement, disagreement)
  expect agree(actual.variance, variance + disagreement)
  expect agree(actual.prior_variance, prior + disagreement)
  expect 0.0 <= variance <= actual.variance <= actual.prior_variance
}

test "the members are ordinary surfaces that keep what was given, and their answers are blended" (
  seed: u32,
) {
  var rng = random.new(seed)
  survey = random_survey(edit rng)
  blended = survey.blend()
  expect 1 <= blended.members.size <= 100
  expect agree(blended.members.sum(member => member.weight), 1.0, 1e-14)

  again = conditioned_again(blended, survey.observations)
  for i, member in blended.members {
    surface = member.surface
    expect member.weight > 0.0 and surface.log_likelihood == again[i].log_likelihood
    expect surface.noise == (survey.noise else surface.noise)
    expect surface.baseline() == (survey.baseline else surface.baseline())
    expect surface.kernel.scales().filter(scale => scale.is_fixed)
      == survey.kernel.scales().filter(scale => scale.is_fixed)
  }

  expect agree(blended.baseline(), average_by_hand(blended, again.map(one => one.baseline())))
  expect blended.baseline() == (survey.baseline else blended.baseline())

  answers = again.map(surface => surface.predict(survey.location))
  expect_blend_of(answers, blended, blended.predict(survey.location))
}

fn expect_contributions_blended(blended: Blend, again: [Surface], location: List<F64>) {
  contributions = blended.contributions([location])
  expect contributions.map(contribution => contribution.part) == blended.kernel.parts()

  by_member = again.map(surface => surface.contributions([location]))
  for k, contribution in contributions {
    answers = by_member.map(parts => parts[k].predictions[0])
    expect_blend_of(answers, blended, contribution.predictions[0])
  }

  expect blended.predict(location).mean
    == blended.baseline() + contributions.sum(part => part.predictions[0].mean)
}

test "contributions are blended too and add up exactly, and the largest jitter is reported" (
  seed: u32,
) {
  var rng = random.new(seed)
  survey = random_survey(edit rng)
  blended = survey.blend()
  again = conditioned_again(blended, survey.observations)
  expect_contributions_blended(blended, again, survey.location)
  expect blended.jitter() == again.map(surface => surface.jitter()).max()
  expect blended.jitter_deviation() == again.map(surface => surface.jitter_deviation()).max()
}

fn expect_worths_blended(blended: Blend, again: [Surface], location: List<F64>) {
  expect agree(blended.scores([location], :explore)[0].exp(), blended.predict(location).variance)
  for goal in [Goal.maximize, :minimize] {
    worth = average_by_hand(blended, again.map(one => one.scores([location], goal)[0].exp()))
    expect blended.scores([location], goal)[0].exp().is_near(worth, 1e-9 * worth + 1e-300)
  }
}

test "a worth is the blend's variance, or the average of the members' improvements" (seed: u32) {
  var rng = random.new(seed)
  survey = random_survey(edit rng)
  blended = survey.blend()
  expect_worths_blended(blended, conditioned_again(blended, survey.observations), survey.location)
}

test "on noisy data, no candidate is worth noticeably more than the suggestion" (
  seed: u32,
  goal: Goal,
) {
  var rng = random.new(seed)
  survey = Survey { ..random_survey(edit rng), noise: 0.2 + rng.float() }
  blended = survey.blend()
  step = (10.0).pow(-8.0 * rng.float())
  candidates = List.filled_by(8, _ => survey.location.map(x => x + step * rng.normal()))
  scores = blended.scores(candidates, goal)
  suggestion = blended.suggest(candidates, goal)
  chosen = scores[suggestion.index]
  expect scores.all(score => score <= chosen + 1e-8 * max(1.0, chosen.abs()))
  expect suggestion.location == candidates[suggestion.index]
  expect suggestion.prediction == blended.predict(suggestion.location)
}

test "a blend of one member scores and suggests just as that surface does" (seed: u32, goal: Goal) {
  var rng = random.new(seed)
  process = crowded_process(edit rng)
  var kernel = process.formula.kernel()
  for kind in ScaleKind.all { kernel = kernel.fixing(kind) }

  blended = blend(process.observations, kernel, process.noise, 10.0, Search { restarts: 0 })
  surface = condition(process.observations, kernel, process.noise, 10.0)
  candidates = process.observations.map(observation => observation.location.map(x => 0.99 * x))
  expect blended.scores(candidates, goal) == surface.scores(candidates, goal)
  expect blended.suggest(candidates, goal) == surface.suggest(candidates, goal)
}

fn expect_tied(blended: Blend, a: F64, b: F64) {
  for goal in Goal.all {
    expect blended.suggest([[a], [b]], goal).index == 0
    expect blended.suggest([[b], [a]], goal).index == 0
  }
}

test "exact readings are reproduced, mirror images are tied, and a repeat is worthless" {
  level = each(0.0, 1e12)
  blended = blend(series([1.0, 3.0, 4.0, 3.0, 1.0].map(x => level + x)), Kernel.smooth(), 0.0)
  middle = blended.predict([2.0])
  expect middle.mean.is_near(level + 4.0, 0.001) and middle.deviation() < 0.001

  expect_tied(blended, 0.5, 3.5)
  expect_tied(blended, 0.0, 2.0)
  for goal in Goal.all {
    expect blended.suggest([[2.0], [2.5]], goal).index == 1
    expect blended.scores([[2.0]], goal)[0] == -F64.infinity()
  }

  // Neither rounding nor a huge baseline hides a small real difference.
  expect blended.suggest([[0.5], [3.500001]]).index == 1
}

test "mirror images are tied, for any spacing, noise and size of values" (seed: u32) {
  var rng = random.new(seed)
  (width, height) = ((10.0).pow(3.0 * rng.float() - 2.0), (10.0).powi(rng.between(-6, 6)))
  is_jagged = rng.chance(0.5)
  var pairs = List<(F64, F64)>()
  for _ in 0..2 + rng.below(3) {
    x = rng.float()
    value = height * if is_jagged { rng.normal() } else { x * x }
    pairs.append([(width * x, value), (-width * x, value)])
  }

  // A fixed length keeps the readings crowded, however unlikely that makes them.
  rng.shuffle(edit pairs)
  kernel = if rng.chance(0.5) { Kernel.smooth().fixing(:length) } else { Kernel.smooth() }
  noise: F64? = if rng.chance(0.7) { 0.0 } else { none }
  blended = blend(on_a_line(pairs), kernel, noise, search: Search { restarts: 0 })
  for x in [width * rng.float(), 3.0 * width * rng.float()] { expect_tied(blended, x, -x) }
}

test "a location a period from an exact reading is only worthless if the period is fixed" {
  observations = on_a_line([(0.0, 1.0), (1.0, 3.0), (2.5, 0.0), (3.0, -1.0), (5.5, 2.0)])
  fixed = blend(observations, Kernel.periodic(4.0).fixing(:period), 0.0)
  free = blend(observations, Kernel.periodic(4.0), 0.0)
  period = free.members[0].surface.kernel.scales()[1].value
  for goal in Goal.all {
    expect fixed.scores([[8.0]], goal)[0] == -F64.infinity()
    expect free.scores([[2.0 * period]], goal)[0].is_finite()
  }
}

test "candidates are still told apart when every improvement is too small for a float" {
  observations = on_a_line([(0.0, 1000.0), (10.0, 0.0), (20.0, 0.0)])
  blended = blend(observations, fixed_kernel(), 0.0)
  expect blended.scores([[15.0]], :maximize)[0] < -1e4
  expect blended.suggest([[10.1], [15.0], [10.5]], :maximize).index == 1
}

test "a blend of sales keeps its fixed period, matches a blend by hand, and is repeatable" {
  kernel = Kernel.linear().plus(Kernel.periodic(7.0).fixing(:period))
  blended = blend(eight_sales(), kernel)
  expect blended.members.all(member => member.surface.kernel.scales()[3].value == 7.0)

  again = conditioned_again(blended, eight_sales())
  for day in [14.0, 17.0, 30.0] {
    expect_blend_of(again.map(surface => surface.predict([day])), blended, blended.predict([day]))
    expect_contributions_blended(blended, again, [day])
    expect_worths_blended(blended, again, [day])
  }

  expect listing(blend(eight_sales(), kernel)) == listing(blended)
  expect listing(blend(eight_sales(), kernel, search: Search { seed: 1 })) != listing(blended)
}

fn listing(blended: Blend) -> List<(F64, Kernel, F64, F64)> {
  blended.members.map(member => {
    (member.weight, member.surface.kernel, member.surface.noise, member.surface.baseline())
  })
}

test "extreme sizes give a sound answer, or a failure that tuning gives too" (
  seed: u32,
  goal: Goal,
) {
  var rng = random.new(seed)
  reach = [2, 20, 150, 308][rng.below(4)]
  sizes = List.filled_by(12, _ => (10.0).powi(rng.between(-reach, reach)))
  observations = on_a_line([(sizes[0], sizes[1]), (-sizes[2], -sizes[3]), (sizes[0], sizes[4])])
  kernel = Kernel.smooth(sizes[5], sizes[6])
    .times(Kernel.periodic(sizes[7], sizes[8]))
    .plus(Kernel.linear(sizes[9], sizes[10]))

  search = Search { restarts: 0, max_steps: 3 }
  blended = blend(observations, kernel, search: search) catch problem {
    expect fit(observations, kernel, search: search) fails problem
    return
  }

  expect blended.baseline().is_finite() and blended.jitter_deviation().is_finite()
  suggestion = blended.suggest([[sizes[11]], observations[0].location], goal) catch problem {
    expect problem == :out_of_range
    return
  }

  prediction = suggestion.prediction
  expect prediction.mean.is_finite() and 0.0 <= prediction.variance <= prediction.prior_variance
}

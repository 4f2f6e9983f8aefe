import random
import ./fixtures { agree, on_a_line, values_of }
import ./generators { random_location, random_process }

fn exact_surface(pairs: [(F64, F64)], length: F64 = 1.0) -> Surface {
  Surface.new(Sample.new(on_a_line(pairs), none), Kernel.smooth(length), 0.0)
}

test "an explained variance that isn't a number is refused, and not taken for certainty" {
  expect Prediction.new(0.0, 1.0, each(F64.nan(), F64.infinity())) fails :out_of_range
}

test "expected improvement matches 80-digit arithmetic, far into the tail" {
  for (mean, deviation, expected) in [
    (0.0, 1.0, -0.9189385332046728),
    (3.0, 2.0, 1.1179617373222046),
    (-1.0, 0.5, -5.4619307044770595),
    (-10.0, 1.0, -55.55312203612235),
    (-29.9, 1.0, -454.72299811949625),
    (-30.1, 1.0, -460.73628739874306),
    (-500.0, 2.0, -31261.26876118568),
    (40.0, 1.0, 3.6888794541139363),
  ] {
    expect agree(ln_expected_improvement(mean, deviation), expected, 1e-12)
  }
}

test "with no uncertainty, the expected improvement is the sure one" {
  expect ln_expected_improvement(1.0, 0.0) == 0.0
  expect ln_expected_improvement(0.0, 0.0) == -F64.infinity()
  expect ln_expected_improvement(-1.0, 0.0) == -F64.infinity()
  expect ln_expected_improvement(-1.0, 1e-200) == -F64.infinity()
}

test "each goal suggests its own kind of place" {
  fitted = exact_surface([(0.0, -3.0), (1.0, -3.0), (3.0, 3.0), (4.0, 3.0)])
  candidates: List<List<F64>> = [[2.0], [0.5], [3.5], [9.0]]
  expect fitted.suggest(candidates).location == [9.0]
  expect fitted.suggest(candidates, :maximize).location == [3.5]

  lowest = fitted.suggest(candidates, :minimize)
  expect lowest.index == 1 and lowest.prediction == fitted.predict([0.5])
  expect fitted.suggest([]) fails :no_candidates
  expect fitted.suggest([[0.0], [F64.nan()]]) fails :bad_location(1)
}

test "of two mirror images, the first wins, whichever it is" {
  goal = each(Goal.all)
  x = each(-1.0, 1.0) * each(0.1, 0.6, 0.9, 1.3, 2.1)
  fitted = exact_surface([(-1.7, 1.0), (-0.3, 2.0), (0.3, 2.0), (1.7, 1.0)], length: 0.5)
  expect fitted.suggest([[x], [-x]], goal).index == 0
}

test "the first wins when nothing is known, and when nothing is left to learn" {
  goal = each(Goal.all)
  expect exact_surface([]).suggest([[3.0], [1.0], [2.0]], goal).index == 0
  expect exact_surface([(1.0, 5.0)]).suggest([[1.0], [1.0]], goal).index == 0
  expect exact_surface([(1.0, 5.0)]).suggest([[1.0], [2.0], [2.0]], goal).index == 1
}

test "candidates are still told apart when every improvement is too small for a float" {
  fitted = exact_surface([(0.0, 1000.0), (10.0, 0.0), (20.0, 0.0)])
  expect fitted.suggest([[10.1], [15.0], [10.5]], :maximize).index == 1
}

test "scores agree with an integral over the textbook's prediction" (seed: u32, goal: Goal) {
  var rng = random.new(seed)
  process = random_process(edit rng)
  inverse = process.inverse()
  location = random_location(edit rng, process.dimensions)
  (mean, variance) = process.posterior(inverse, process.formula, location)
  means = process.observations.map(observation => {
    process.posterior(inverse, process.formula, observation.location).0
  })

  expected = match goal {
    :explore => variance
    :maximize => expected_excess(mean - (means.max() else panic("no means")), variance.sqrt())
    :minimize => expected_excess((means.min() else panic("no means")) - mean, variance.sqrt())
  }

  fitted =
    Surface.new(Sample.new(process.observations, none), process.formula.kernel(), process.noise)
  expect agree(fitted.scores([location], goal)[0].exp(), expected, 1e-4)
}

fn expected_excess(mean: F64, deviation: F64) -> F64 {
  var total = 0.0
  for step in -800..=800 {
    z = F64(step) / 100.0
    total += max(mean + z * deviation, 0.0) * (-z * z / 2.0).exp() / tau.sqrt() / 100.0
  }

  total
}

test "the gradient is the slope of the likelihood" (seed: u32) {
  var rng = random.new(seed)
  process = random_process(edit rng)
  sample = Sample.new(process.observations, none)
  kernel = process.formula.kernel()
  values = values_of(kernel) + [process.noise]
  Parameters { scales, noise } = Surface.new(sample, kernel, process.noise).gradient()
  gradient = scales + [noise]
  expect gradient.size == values.size

  for i, derivative in gradient {
    [below, above] = [-1e-5, 1e-5].map(step => {
      var moved = copy values
      moved[i] *= F64(step).exp()
      Surface.new(sample, kernel.with_values(moved), moved[moved.size - 1]).log_likelihood
    }) else panic("there are two steps")

    expect agree(derivative, (above - below) / 2e-5, 1e-4)
  }
}

test "the gradient allows for jitter that grows with the amplitude" {
  // Scaling the amplitude scales the whole matrix, so with no residuals the slope is -1 for each.
  repeated = exact_surface([(0.0, 1.0), (0.0, 1.0)])
  expect repeated.jitter() > 0.0 and agree(repeated.gradient().scales[0], -2.0, 1e-3)
}

test "a baseline's estimate is as likely as conditioning there is, however far off the first was" {
  // The reading at the line's center settles the baseline, to within the offset.
  observations = on_a_line([(0.0, 0.1), (1.0, 4.9), (2.0, 19.6)])
  kernel = Kernel.linear(offset: each(1.0, 1e-8, 1e-15, 1e-40)).times(Kernel.smooth())
  surface = Surface.new(Sample.new(observations, each(0.0, 8.2, 1e6)), kernel, 0.0)
  estimate = surface.estimate_baseline(observations.map(observation => observation.value))
  there = Surface.new(Sample.new(observations, estimate.mean), kernel, 0.0)
  expect agree(estimate.log_likelihood, there.log_likelihood)
}

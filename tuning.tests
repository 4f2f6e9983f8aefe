import random
import ./fixtures { agree, noisy_wave, on_a_line, values_of }
import ./generators { crowded_process, random_process }
import ./kernel { Kernel, Scale, ScaleKind }
import ./observations { Observation }
import ./surfaces { condition, fit }

test "a lone amplitude is tuned to the value that's known in closed form" {
  // These are too far apart to be related, so the best amplitude is their root mean square.
  observations = on_a_line([(0.0, 1.0), (100.0, -7.0)])
  fitted = fit(observations, Kernel.smooth().fixing(:length), noise: 0.0, baseline: 0.0)
  expect agree(fitted.kernel.scales()[0].value, 5.0, 1e-3)
}

test "tuning finds the noise, and ends where no small change is more likely" {
  observations = noisy_wave(40, 0.1)
  fitted = fit(observations, Kernel.smooth())
  expect 0.07 < fitted.noise < 0.13

  [amplitude, length] = values_of(fitted.kernel) else panic("two scales")
  for change in [0.98, 1.02] {
    for nearby in [
      condition(observations, Kernel.smooth(length * change, amplitude), fitted.noise),
      condition(observations, Kernel.smooth(length, amplitude * change), fitted.noise),
      condition(observations, fitted.kernel, fitted.noise * change),
    ] {
      expect nearby.log_likelihood < fitted.log_likelihood
    }
  }
}

test "tuning only gains likelihood, and leaves what's fixed alone" (seed: u32, kind: ScaleKind) {
  var rng = random.new(seed)
  process = random_process(edit rng)
  observations = process.observations.first_items(8)
  kernel = process.formula.kernel().fixing(kind)
  fitted = fit(observations, kernel, process.noise, search: Search { restarts: 2, max_steps: 4 })
  expect fitted.noise == process.noise
  expect fitted.log_likelihood >= condition(observations, kernel, process.noise).log_likelihood
  for i, given in kernel.scales() {
    tuned = fitted.kernel.scales()[i]
    expect tuned == if given.kind == kind { given } else { Scale { ..given, value: tuned.value } }
  }

  // What's reported is all that's needed to make the same surface again.
  again = condition(observations, fitted.kernel, fitted.noise)
  expect again.log_likelihood == fitted.log_likelihood and again.jitter() == fitted.jitter()
}

test "a restart escapes from a length that's hopelessly wrong" {
  observations = noisy_wave(25, 0.1)
  kernel = Kernel.smooth(each(1e-9, 1e9))
  expect fit(observations, kernel, search: Search { restarts: 0 }).log_likelihood < -20.0
  expect fit(observations, kernel, search: Search { restarts: 1 }).log_likelihood > 0.0
}

test "an axis that doesn't matter gets a long length, and one that doesn't vary keeps its own" {
  var rng = random.new(2)
  observations = List.filled_by(25, _ => {
    (x, y) = (rng.float(), rng.float())
    Observation { location: [x, y, 5.0], value: (6.0 * x).sin() + 0.02 * rng.normal() }
  })

  fitted =
    fit(observations, Kernel.smooth_per_axis([1.0, 1.0, 7.0]), search: Search { restarts: 2 })
  [_, along_x, along_y, unused] = fitted.kernel.scales() else panic("there are four scales")
  expect along_x.value < 1.0 and along_y.value > 10.0 and unused.value == 7.0
}

test "a trend is found far from the origin" {
  observations = noisy_wave(20, 0.0).map(observation => {
    year = 2000.0 + observation.location[0]
    Observation { location: [year], value: 3.0 * year + 0.1 * observation.value }
  })

  prediction = fit(observations, Kernel.linear(), search: Search { restarts: 1 }).predict([2020.0])
  expect prediction.mean.is_near(6060.0, 0.3) and prediction.deviation() < 0.3
}

test "a given baseline is kept, whether or not the noise is tuned" {
  noise: F64? = each(none, some(0.1))
  observations = noisy_wave(12, 0.1)
  fitted = fit(observations, Kernel.smooth(), noise, 3.0, Search { restarts: 1 })
  expect fitted.baseline() == 3.0 and fitted.predict([1e9]).mean == 3.0

  again = condition(observations, fitted.kernel, fitted.noise, baseline: 3.0)
  expect again.log_likelihood == fitted.log_likelihood
}

test "the seed decides the random restarts, and nothing else" {
  // With no steps to climb, the result is one of the starts, and here a random one is the best.
  observations = noisy_wave(25, 0.02)
  for restarts in [0, 1, 6] {
    kernels = [0, 0, 1, 2].map(seed => {
      search = Search { restarts: Size(restarts), max_steps: 0, seed: u64(seed) }
      fit(observations, Kernel.smooth(1e-9), search: search).kernel
    })

    expect kernels[0] == kernels[1]
    for (a, b) in [(1, 2), (1, 3), (2, 3)] { expect (kernels[a] == kernels[b]) == (restarts < 2) }
  }
}

test "a short search doesn't end on a kernel that's less likely than mine, at the noise it found" {
  // One step takes these to a noise at which the given kernel is more likely by 2.2.
  (observations, kernel) = (noisy_wave(10, 0.1), Kernel.smooth(2.0))
  fitted = fit(observations, kernel, search: Search { restarts: 0, max_steps: 1 })
  expect fitted.log_likelihood >= condition(observations, kernel, fitted.noise).log_likelihood
}

test "tuning the noise too only gains likelihood, and leaves what's fixed alone" (
  seed: u32,
  kind: ScaleKind,
) {
  var rng = random.new(seed)
  process = if rng.chance(0.5) { random_process(edit rng) } else { crowded_process(edit rng) }
  observations = process.observations.first_items(8)
  kernel = process.formula.kernel().fixing(kind)
  search = Search { restarts: rng.below(3), max_steps: rng.below(4), seed }
  fitted = fit(observations, kernel, search: search)
  expect fitted.log_likelihood >= condition(observations, kernel, fitted.noise).log_likelihood
  expect fitted.kernel.scales().filter(scale => scale.is_fixed)
    == kernel.scales().filter(scale => scale.is_fixed)
}

test "with the noise or a length fixed far from its best, the other scales still reach their peak" {
  observations = noisy_wave(30, 0.1)
  (kernel, noise, free) = each<(Kernel, F64?, Int)>(
    (Kernel.smooth(), some(0.01), 1),
    (Kernel.smooth(0.2).fixing(:length), none, 0),
    (Kernel.smooth(amplitude: 0.05).fixing(:amplitude), none, 1),
  )

  fitted = fit(observations, kernel, noise, search: Search { restarts: 0 })
  for change in [0.98, 1.02] {
    var values = values_of(fitted.kernel)
    values[free] *= change
    nearby = condition(observations, kernel.with_values(values), fitted.noise)
    expect nearby.log_likelihood < fitted.log_likelihood
  }
}

test "with no steps and no restarts, only the amplitude changes, to the size of the values" {
  // The values' root mean square is 5,000, and the noise starts at a tenth of that.
  observations = on_a_line([(0.0, 1000.0), (9.0, -7000.0)])
  fitted = fit(observations, Kernel.smooth(2.0), none, 0.0, Search { restarts: 0, max_steps: 0 })
  [amplitude, length] = fitted.kernel.scales() else panic("there are two scales")
  expect agree(amplitude.value, 5000.0) and length.value == 2.0 and agree(fitted.noise, 500.0)
}

test "within limits, tuning ends where no small change that they allow is more likely" {
  var rng = random.new(each(0..60))
  process = random_process(edit rng)
  var kernel = process.formula.kernel()
  for kind in ScaleKind.all { kernel = kernel.limiting(kind, 0.5, 2.0) }

  fitted = fit(process.observations, kernel, process.noise, search: Search { restarts: 0 })
  if fitted.sample().spread() == 0.0 {
    // Values that don't vary leave nothing to tune.
    expect fitted.kernel == kernel
    return
  }

  for i in 0..kernel.scales().size {
    for change in [0.99, 1.01] {
      var values = values_of(fitted.kernel)
      values[i] *= change
      nearby = condition(process.observations, kernel.with_values(values), process.noise)
      expect nearby.log_likelihood < fitted.log_likelihood + 1e-4
    }
  }
}

import random
import ./kernel { Kernel, Scale, ScaleKind }
import ./observations { Observation }
import ./surfaces { condition, fit }
import ./textbook { agree, on_a_line, random_process }

// Noisy samples of a wave with a period of 2 pi, at scattered places between 0 and 10.
fn noisy_wave(count: Size, noise: F64) -> List<Observation> {
  var rng = random.new(1)
  List.filled_by(count, _ => {
    x = 10.0 * rng.float()
    Observation { location: [x], value: x.sin() + noise * rng.normal() }
  })
}

test "a lone amplitude is tuned to the value that's known in closed form" {
  // These are too far apart to be related, so the best amplitude is their root mean square.
  observations = on_a_line([(0.0, 1.0), (100.0, -7.0)])
  fitted = fit(observations, Kernel.smooth().fixing(:length), noise: 0.0, baseline: 0.0)
  expect agree(fitted.kernel.scales()[0].value, 5.0, 1e-3)
}

test "tuning finds the noise, and ends where no small change is more likely" {
  observations = noisy_wave(40, 0.1)
  fitted = fit(observations, Kernel.smooth())
  expect 0.07 < fitted.noise < 0.13

  [amplitude, length] = fitted.kernel.scales().map(scale => scale.value) else panic("two scales")
  for change in [0.98, 1.02] {
    for nearby in [
      condition(observations, Kernel.smooth(length * change, amplitude), fitted.noise),
      condition(observations, Kernel.smooth(length, amplitude * change), fitted.noise),
      condition(observations, fitted.kernel, fitted.noise * change),
    ] {
      expect nearby.log_likelihood < fitted.log_likelihood
    }
  }
}

test "tuning only gains likelihood, and leaves what's fixed alone" (seed: u32, kind: ScaleKind) {
  var rng = random.new(seed)
  process = random_process(edit rng)
  observations = process.observations.first_items(8)
  kernel = process.formula.kernel().fixing(kind)
  fitted = fit(observations, kernel, process.noise, search: Search { max_steps: 4 })
  expect fitted.noise == process.noise
  expect fitted.log_likelihood >= condition(observations, kernel, process.noise).log_likelihood
  for i, given in kernel.scales() {
    tuned = fitted.kernel.scales()[i]
    expect tuned == if given.kind == kind { given } else { Scale { ..given, value: tuned.value } }
  }

  // What's reported is all that's needed to make the same surface again.
  again = condition(observations, fitted.kernel, fitted.noise)
  expect again.log_likelihood == fitted.log_likelihood and again.jitter() == fitted.jitter()
}

test "values that don't vary leave the kernel as it was given" {
  count = each(0, 1, 3)
  observations = on_a_line(List.filled_by(count, i => (F64(i), 0.1)))
  fitted = fit(observations, Kernel.smooth(2.0, 3.0))
  expect fitted.kernel == Kernel.smooth(2.0, 3.0) and fitted.predict([100.0]).variance == 9.0
}

// Readings that are far from the rest don't hide a site, as a caller sees it.

import ./surfaces { Kernel, Observation, blend, fit }

// Returns 25 readings on a grid, which are `step` apart.
fn site(step: F64) -> List<Observation> {
  List.filled_by(25, n => {
    (i, j) = (F64(n / 5), F64(n % 5))
    value = (10.0 * (10.0 + i.sin() + j.cos())).round() / 10.0
    Observation { location: [i * step, j * step], value }
  })
}

test "one distant reading doesn't hide a site when the length is left out, in any units" {
  unit = each(1.0, 100.0, 100_000.0)
  (east, error) = each((3.0, 0.0), (1.0, 0.0), (3.0, 1e6))
  distant = Observation { location: [east * unit, 0.0], value: 10.0, error }
  observations = site(0.001 * unit) + [distant]
  tuned = fit(observations, Kernel.smooth())
  if east == 3.0 and error == 0.0 {
    expect tuned.log_likelihood > 3.5
    expect (tuned.kernel.scales()[1].value / (0.002266 * unit)).is_near(1.0, 0.02)
  }

  location = [0.0015 * unit, 0.0005 * unit]
  for answer in [tuned.predict(location), blend(observations, Kernel.smooth()).predict(location)] {
    expect answer.mean.is_near(11.85, 0.03) and 0.015 < answer.deviation() < 0.08
  }
}

// Draws what the trials of tuning are run on.

import random { Rng }
import surfaces { Kernel, Observation }

// Draws evenly on a log scale. Two seeds in ties.tests only reach their rare roundings if these
// draws stay the same to the last bit.
pub fn between(edit rng: Rng, low: F64, high: F64) -> F64 {
  (10.0).pow(low.log10() + (high.log10() - low.log10()) * rng.float())
}

// Draws noisy readings of a surface that the kernel describes, each one given those before it.
pub fn readings(
  kernel: Kernel,
  locations: [List<F64>],
  noise: F64,
  edit rng: Rng,
) -> List<Observation> {
  var observations = List<Observation>()
  for location in locations {
    expected = surfaces.condition(observations, kernel, noise, baseline: 10.0).predict(location)
    value = expected.mean + expected.deviation().hypot(noise) * rng.normal()
    observations.push(Observation { location, value })
  }

  observations
}

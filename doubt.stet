// Finds surfaces that the observations leave plausible, to be the members of a blend.

import ./observations { Observation, Sample }
import ./surface { Surface }

// Returns surfaces that are equally plausible, leaving out any that can't be computed.
internal fn plausible_surfaces(
  observations: [Observation],
  tuned: Surface,
  baseline: F64?,
) -> List<Surface> {
  if baseline is none { around_baseline(observations, tuned) } else { [tuned] }
}

// A mean is linear in the baseline, and a variance doesn't depend on it. So two baselines, one
// deviation to each side of the estimate, blend to just what all the possible ones would.
fn around_baseline(observations: [Observation], surface: Surface) -> List<Surface> {
  estimate = surface.estimate_baseline()
  [estimate.mean - estimate.deviation, estimate.mean + estimate.deviation].filter_map(baseline => {
    sample = Sample.new(observations, baseline) catch _ { return none }
    Surface.new(sample, surface.kernel, surface.noise) catch _ { return none }
  })
}

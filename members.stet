// Finds surfaces that the observations leave plausible, to be the members of a blend.

import ./doubt { Doubt, keeps_given }
import ./kernel { Kernel }
import ./observations { Observation, Sample }
import ./surface { Surface, most_members }
import ./tuning { Search }

// Returns surfaces that are equally plausible, leaving out any that can't be computed.
internal fn plausible_surfaces(
  observations: [Observation],
  kernel: Kernel,
  noise: F64?,
  baseline: F64?,
  tuned: Surface,
  search: Search,
) -> List<Surface> {
  proved require keeps_given(tuned, kernel, noise, baseline), tuned.sample().is_of(observations)
  claim every surface in result { keeps_given(surface, kernel, noise, baseline) }
  claim every surface in result { surface.sample().is_of(observations) }
  claim if tuned.kernel.is_within_limits() {
    every surface in result { surface.kernel.is_within_limits() }
  }

  doubt = Doubt.new(observations, kernel, tuned, noise, baseline is not none)
  count = if baseline is none { most_members / 2 } else { most_members }
  var surfaces = List<Surface>()
  for point in doubt.draw(count, search) {
    surface = doubt.surface_at(point) else continue
    if baseline is none {
      surfaces.append(around_baseline(observations, surface))
    } else {
      surfaces.push(surface)
    }
  }

  surfaces
}

// A mean is linear in the baseline, and a variance doesn't depend on it. So two baselines, one
// deviation to each side of the estimate, blend to just what all the possible ones would.
fn around_baseline(observations: [Observation], surface: Surface) -> List<Surface> {
  claim every moved in result {
    identical(moved.kernel, surface.kernel)
      and identical(moved.noise, surface.noise)
      and moved.sample().is_of(observations)
  }

  estimate = surface.estimate_baseline(observations.map(observation => observation.value))
  [estimate.mean - estimate.deviation, estimate.mean + estimate.deviation].filter_map(baseline => {
    sample = Sample.new(observations, baseline) catch _ { return none }
    Surface.attempt(sample, surface.kernel, surface.noise)
  })
}

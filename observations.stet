// The measurements that a surface is conditioned on.

import ./extent { Extent }
import ./problem { Problem }
import ./weighting

// A value that was measured at a location. If you know this one's measurement error, give it as a
// standard deviation. It's added to the noise that all the observations share.
pub data Observation { location: List<F64>, value: F64, error: F64 = 0.0 }

// Observations that have been checked. Each residual is a value less the baseline.
internal data Sample {
  locations: List<List<F64>>,
  residuals: List<F64>,
  errors: List<F64>,
  baseline: F64,
}

// With no baseline given, it's the average of the values, in which a doubtful one counts for less.
internal fn Sample.new(observations: [Observation], baseline: F64?) -> Sample fails Problem {
  claim if succeeds { result.is_of(observations) }
  claim if succeeds and baseline is some(given) { identical(result.baseline, given) }

  for i, observation in observations {
    is_sound = is_location(observation.location, observations[0].location.size)
      and observation.value.is_finite()
      and is_nonnegative(observation.error)
    if not is_sound { fail :bad_observation(i) }
  }

  if baseline is some(given) and not given.is_finite() { fail :bad_baseline }
  values = observations.map(observation => observation.value)
  errors = observations.map(observation => observation.error)
  level = baseline else weighting.average(values, weighting.weights(values, errors))
  residuals = values.map(value => value - level)
  if residuals.any(residual => not residual.is_finite()) { fail :out_of_range }

  Sample {
    locations: observations.map(observation => observation.location),
    residuals,
    errors,
    baseline: level,
  }
}

// It holds just these observations, measured from its own baseline.
internal spec fn Sample.is_of(self, observations: [Observation]) -> Bool {
  identical(@locations, observations.map(observation => observation.location))
    and identical(@residuals, observations.map(observation => observation.value - @baseline))
    and identical(@errors, observations.map(observation => observation.error))
}

// Returns how many coordinates a location has, or none if there are no observations to say.
internal fn Sample.dimensions(self) -> Size? { @locations.first()?.size }

// Returns the variance of one observation's measurement, given the noise that they all share.
internal fn Sample.noise_variance(self, index: Size, noise: F64) -> F64 {
  noise * noise + @errors[index] * @errors[index]
}

// Returns how far the values typically are from the baseline, as a root mean square in which a
// doubtful one counts for less, just as it does in the default baseline.
internal fn Sample.spread(self) -> F64 {
  weights = weighting.weights(@residuals, @errors)
  root_total = weights.sum().sqrt()
  var spread = 0.0
  for i, residual in @residuals {
    spread = spread.hypot(weights[i].sqrt() * residual / root_total)
  }

  spread
}

internal fn Sample.extent(self) -> Extent { Extent.of(@locations) }

internal fn is_location(location: [F64], dimensions: Size) -> Bool {
  location.size == dimensions and location.all(x => x.is_finite())
}

internal fn is_nonnegative(x: F64) -> Bool { x.is_finite() and x >= 0.0 }

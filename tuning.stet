// Searches for the scales and the noise under which the observations are most likely.

import ./numerics/ascent { Position }
import ./surface { Surface }

// How hard to search. A climb ends at a peak of the likelihood, or after `max_steps`.
pub data Search { max_steps: Size = 200 }

// A position in the search, whose coordinates are the logs of the scales and then of the noise.
type Trial { surface: Surface, is_noise_known: Bool }

Trial is Position {
  fn height(self) -> F64 { @surface.log_likelihood }

  fn gradient(self) -> List<F64> {
    is_fixed = @surface.kernel.scales().map(scale => scale.is_fixed) + [@is_noise_known]
    var gradient = @surface.gradient()
    for i, edit derivative in gradient {
      if is_fixed[i] { derivative = 0.0 }
    }

    gradient
  }

  fn moved_by(self, step: [F64]) -> Trial? {
    var values = @values()
    for i, edit value in values { value *= step[i].exp() }
    @with_values(values)
  }
}

// Returns the scales' values, and then the noise.
fn Trial.values(self) -> List<F64> {
  @surface.kernel.scales().map(scale => scale.value) + [@surface.noise]
}

// Anything that's fixed keeps its value. Returns none if floats can't cope with the new values,
// which only means that the search has to look elsewhere.
fn Trial.with_values(self, values: [F64]) -> Trial? {
  kernel = @surface.kernel.with_values(values[..values.size - 1])
  noise = if @is_noise_known { @surface.noise } else { values[values.size - 1] }
  surface = Surface.new(@surface.sample(), kernel, noise) catch problem {
    if problem is :bad_scale(_) | :bad_noise | :out_of_range | :unstable { return none }
    panic("a change of scales can't cause this: {problem}")
  }

  Trial { surface, is_noise_known: @is_noise_known }
}

// Returns the most likely surface that the search finds. Unless the noise is known, it's tuned too.
internal fn tune(start: Surface, is_noise_known: Bool, search: Search) -> Surface {
  claim not (result.log_likelihood < start.log_likelihood)

  // If every value is at the baseline, the likelihood grows without limit as the amplitudes shrink,
  // and the result would claim to be certain everywhere.
  if start.sample().spread() == 0.0 { return start }

  ascent.climb(Trial { surface: start, is_noise_known }, search.max_steps).surface
}

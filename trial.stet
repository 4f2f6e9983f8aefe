// One position in tuning's search, and how a climb moves from it.

import ./numerics/ascent { Position, Wall }
import ./parameters { Parameters }
import ./surface { Surface }

// A restart has to gain this much log likelihood to replace an earlier result. So when the data
// can't tell two kernels apart, the one that came from the caller's is kept.
const least_improvement = 1e-3

internal data Trial { surface: Surface, is_noise_known: Bool }

// A climb has an axis for the log of each scale, measured in its own stride, and a last one for the
// log of the noise.
pub Trial is Position {
  fn height(self) -> F64 { @surface.log_likelihood }

  fn gradient(self) -> List<F64> {
    (gradient, scales, strides) = (@surface.gradient(), @surface.kernel.scales(), @strides())
    by_scale = List.filled_by(scales.size, axis => {
      if scales[axis].is_fixed { 0.0 } else { strides[axis] * gradient.scales[axis] }
    })

    by_scale + [if @is_noise_known { 0.0 } else { gradient.noise }]
  }

  fn walls(self) -> List<Wall> {
    var walls = List<Wall>()
    for axis, scale in @surface.kernel.scales() {
      for (side, limit) in [(-1.0, scale.least), (1.0, scale.greatest)] {
        end = limit else continue
        distance = side * (end / scale.value).ln() / @strides()[axis]
        walls.push(Wall { axis, side, distance })
      }
    }

    walls
  }

  fn moved_by(self, step: [F64]) -> Trial? {
    var values = @values()
    for axis, stride in @strides() { values.scales[axis] *= (stride * step[axis]).exp() }
    values.noise *= step[values.scales.size].exp()
    @with_values(values)
  }

  spec fn shares_function_with(self, other: Trial) -> Bool {
    @is_noise_known == other.is_noise_known
      and is_tuning_of(@surface, other.surface, @is_noise_known)
  }
}

// The two have the same observations and baseline, and only differ in what's free to be tuned. If
// the start is within its limits, so is the other.
internal spec fn is_tuning_of(tuned: Surface, start: Surface, is_noise_known: Bool) -> Bool {
  identical(tuned.sample(), start.sample())
    and identical(tuned.kernel.fixed_part(), start.kernel.fixed_part())
    and (if start.kernel.is_within_limits() { tuned.kernel.is_within_limits() })
    and if is_noise_known { identical(tuned.noise, start.noise) }
}

internal fn Trial.values(self) -> Parameters { @surface.parameters() }

// Returns how far a unit step of a climb should move the log of each scale. A period only drifts by
// a quarter of a cycle over the span. A longer step could clear its peak, and land on a multiple of
// it, or on a far shorter period that evenly spaced observations can't tell from it.
fn Trial.strides(self) -> List<F64> {
  @surface.kernel.map_scales(@surface.sample().extent(), (scale, span) => {
    if scale.kind == :period { min(1.0, scale.value / (4.0 * span)) } else { 1.0 }
  })
}

// Anything that's fixed keeps its value, and a scale stops at its limits. Returns none if floats
// can't cope with the new values.
internal fn Trial.with_values(self, values: Parameters) -> Trial? {
  claim if result is some(trial) { trial.shares_function_with(self) }

  kernel = @surface.kernel.with_values(values.scales)
  noise = if @is_noise_known { @surface.noise } else { values.noise }
  surface = try Surface.attempt(@surface.sample(), kernel, noise)
  Trial { surface, is_noise_known: @is_noise_known }
}

internal fn Trial.with_scale(self, place: Size, value: F64) -> Trial? {
  var values = @values()
  values.scales[place] = value
  @with_values(values)
}

internal fn more_likely(take leader: Trial, take challenger: Trial?) -> Trial {
  claim not (result.height() < (old leader).height())
  claim identical(result, old leader) or identical(some(result), old challenger)

  rival = challenger else return leader
  if rival.height() > leader.height() + least_improvement { rival } else { leader }
}

// Which parameters are in doubt, and how plausible any values for them are. A random walk draws
// values in proportion to that.

part walk_budget, walk_start

import ./beliefs { Belief }
import ./kernel { Kernel, Scale, Trade }
import ./numerics/slice { Effort, Range }
import ./observations { Observation, Sample }
import ./parameters { Parameter, Parameters }
import ./surface { Surface, most_members }
import ./tuning { Search }

// The surface has the kernel's shape and fixed scales, and any noise and baseline that were given.
internal spec fn keeps_given(
  surface: Surface,
  kernel: Kernel,
  noise: F64?,
  baseline: F64?,
) -> Bool {
  identical(surface.kernel.fixed_part(), kernel.fixed_part())
    and (if noise is some(known) { identical(surface.noise, known) })
    and (if baseline is some(given) { identical(surface.baseline(), given) })
}

// A scale or the noise that's in doubt. `range` holds the coordinates that its limits allow.
type Unknown { parameter: Parameter, belief: Belief, range: Range = Range {} }

// Returns none if the scale is fixed, or its limits only leave it one value.
fn Unknown.of(scale: Scale, place: Size, belief: Belief) -> Unknown? {
  if scale.is_fixed or (scale.least is not none and scale.least == scale.greatest) { return none }

  var range = Range {}
  if scale.least is some(least) { range.low = belief.coordinate_of(least) }
  if scale.greatest is some(greatest) { range.high = belief.coordinate_of(greatest) }
  Unknown { parameter: :scale(place), belief, range }
}

// A point has a coordinate for each unknown.
internal type Doubt {
  sample: Sample,

  // The values as they were observed. The sample only has them less its baseline, and adding that
  // back would round them. On exact data, their last bits can decide the likelihood, so a point has
  // to be judged on the very floats that its members will be conditioned on.
  readings: List<F64>,

  kernel: Kernel,
  noise: F64?,
  is_baseline_known: Bool,
  tuned_values: Parameters,
  unknowns: List<Unknown>,
}

internal fn Doubt.new(
  observations: [Observation],
  kernel: Kernel,
  tuned: Surface,
  noise: F64?,
  is_baseline_known: Bool,
) -> Doubt {
  sample = tuned.sample()
  size = beliefs.size_of(sample, noise else 0.0, is_baseline_known)
  telling = beliefs.telling_locations(sample, size)

  // Of all that tuning found, the beliefs only go by the periods.
  scales = kernel.scales()
  tuned_values = tuned.parameters()
  guide = kernel.with_values(List.filled_by(scales.size, i => {
    if scales[i].kind == :period { tuned_values.scales[i] } else { scales[i].value }
  }))

  var unknowns = List<Unknown>()
  for place, belief in beliefs.about_scales(guide, telling, size) {
    if Unknown.of(scales[place], place, belief) is some(unknown) { unknowns.push(unknown) }
  }

  if noise is none {
    unknowns.push(Unknown { parameter: :noise, belief: beliefs.about_noise(size) })
  }

  readings = observations.map(observation => observation.value)
  Doubt { sample, readings, kernel: tuned.kernel, noise, is_baseline_known, tuned_values, unknowns }
}

// Returns up to `count` points, which are drawn in proportion to how plausible they are.
internal fn Doubt.draw(self, count: Size, search: Search) -> List<List<F64>> {
  if @unknowns.is_empty() { return [[]] }

  ranges = @unknowns.map(unknown => unknown.range)
  points = slice.walk(@start(), @budget(search), search.seed, point => @height_at(point), ranges)

  // The first fifth of the walk still depends on where it started.
  settled = points[points.size / 5..]
  kept = min(count, settled.size)
  List.filled_by(kept, i => settled[settled.size - 1 - i * settled.size / kept])
}

// Returns the log of how plausible a point is, which is its likelihood times the beliefs'
// densities.
fn Doubt.height_at(self, point: [F64]) -> F64 {
  surface = @surface_at(point) else return -F64.infinity()
  var height = if @is_baseline_known {
    surface.log_likelihood
  } else {
    // This sums the likelihood over every baseline, apart from a constant.
    estimate = surface.estimate_baseline(@readings)
    estimate.log_likelihood + estimate.deviation.ln()
  }

  for i, unknown in @unknowns { height += unknown.belief.ln_density(point[i]) }
  if height.is_finite() { height } else { -F64.infinity() }
}

// Returns none if floats can't cope with the values at this point.
internal fn Doubt.surface_at(self, point: [F64]) -> Surface? {
  claim if result is some(surface) {
    keeps_given(surface, @kernel, @noise, none) and identical(surface.sample(), @sample)
  }

  claim if result is some(surface) and @kernel.is_within_limits() {
    surface.kernel.is_within_limits()
  }

  var values = copy @tuned_values
  for i, unknown in @unknowns {
    values.set(unknown.parameter, unknown.belief.value_at(point[i]))
  }

  Surface.attempt(@sample, @kernel.with_values(values.scales), @noise else values.noise)
}

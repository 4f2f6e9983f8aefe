// Finds surfaces that the observations leave plausible, to be the members of a blend.

import ./beliefs { Belief }
import ./kernel { Kernel, Scale, Trade }
import ./numerics/slice { Effort, Range }
import ./observations { Observation, Sample }
import ./parameters { Parameter, Parameters }
import ./surface { Surface, most_members }
import ./tuning { Search }

// A walk takes this many sweeps, and each sweep redraws every scale that's in doubt.
const most_sweeps = 125

// No two floats' logs are more than 1,500 apart, so this many halvings close any gap between them.
const balancing_rounds = 11

// The beliefs overlook a reading whose error is this many times the size of the values.
const worthless_error = 1000.0

// Whether the readings have a size by which to judge the scales. If their values don't vary, that
// takes a noise or errors, and a second reading that's good enough to compare with the best.
internal fn can_judge_scales(sample: Sample, noise: F64) -> Bool {
  if sample.spread() > 0.0 { return true }

  [least, second, ..] = sample.errors.sorted() else return false
  size = noise.hypot(least)
  size > 0.0 and second <= worthless_error * size
}

// Returns surfaces that are equally plausible, leaving out any that can't be computed.
internal fn plausible_surfaces(
  observations: [Observation],
  kernel: Kernel,
  noise: F64?,
  baseline: F64?,
  tuned: Surface,
  search: Search,
) -> List<Surface> {
  proved require keeps_given(tuned, kernel, noise, baseline), tuned.sample().is_of(observations)
  claim every surface in result { keeps_given(surface, kernel, noise, baseline) }
  claim every surface in result { surface.sample().is_of(observations) }
  claim if tuned.kernel.is_within_limits() {
    every surface in result { surface.kernel.is_within_limits() }
  }

  doubt = Doubt.new(observations, kernel, tuned, noise, baseline is not none)
  count = if baseline is none { most_members / 2 } else { most_members }
  var surfaces = List<Surface>()
  for point in doubt.draw(count, search) {
    surface = doubt.surface_at(point) else continue
    if baseline is none {
      surfaces.append(around_baseline(observations, surface))
    } else {
      surfaces.push(surface)
    }
  }

  surfaces
}

// The surface has the kernel's shape and fixed scales, and any noise and baseline that were given.
internal spec fn keeps_given(
  surface: Surface,
  kernel: Kernel,
  noise: F64?,
  baseline: F64?,
) -> Bool {
  identical(surface.kernel.fixed_part(), kernel.fixed_part())
    and (if noise is some(known) { identical(surface.noise, known) })
    and (if baseline is some(given) { identical(surface.baseline(), given) })
}

// A scale or the noise that's in doubt. `range` holds the coordinates that its limits allow.
type Unknown { parameter: Parameter, belief: Belief, range: Range = Range {} }

// Returns none if the scale is fixed, or its limits only leave it one value.
fn Unknown.of(scale: Scale, place: Size, belief: Belief) -> Unknown? {
  if scale.is_fixed or (scale.least is not none and scale.least == scale.greatest) { return none }

  var range = Range {}
  if scale.least is some(least) { range.low = belief.coordinate_of(least) }
  if scale.greatest is some(greatest) { range.high = belief.coordinate_of(greatest) }
  Unknown { parameter: :scale(place), belief, range }
}

fn Unknown.nearest_allowed(self, coordinate: F64) -> F64 {
  coordinate.clamp(@range.low, @range.high)
}

// A point has a coordinate for each unknown.
type Doubt {
  sample: Sample,
  readings: List<F64>,
  kernel: Kernel,
  noise: F64?,
  is_baseline_known: Bool,
  tuned_values: Parameters,
  unknowns: List<Unknown>,
}

fn Doubt.new(
  observations: [Observation],
  kernel: Kernel,
  tuned: Surface,
  noise: F64?,
  is_baseline_known: Bool,
) -> Doubt {
  sample = tuned.sample()
  size = size_of(sample, noise else 0.0, is_baseline_known)
  var telling = List<List<F64>>()
  for i, location in sample.locations {
    if sample.errors[i] <= worthless_error * size { telling.push(location) }
  }

  // Of all that tuning found, the beliefs only go by the periods.
  scales = kernel.scales()
  tuned_values = tuned.parameters()
  guide = kernel.with_values(List.filled_by(scales.size, i => {
    if scales[i].kind == :period { tuned_values.scales[i] } else { scales[i].value }
  }))

  var unknowns = List<Unknown>()
  for place, belief in beliefs.about_scales(guide, telling, size) {
    if Unknown.of(scales[place], place, belief) is some(unknown) { unknowns.push(unknown) }
  }

  if noise is none {
    unknowns.push(Unknown { parameter: :noise, belief: beliefs.about_noise(size) })
  }

  readings = observations.map(observation => observation.value)
  Doubt { sample, readings, kernel: tuned.kernel, noise, is_baseline_known, tuned_values, unknowns }
}

// Returns how far the surface might vary, which is the values' spread and what noise could hide.
fn size_of(sample: Sample, noise: F64, is_baseline_known: Bool) -> F64 {
  errors = sample.errors.sorted()
  size = sample.spread().hypot(noise)

  // With no baseline to compare it with, the best reading shows no variation without a second.
  error = if is_baseline_known { errors[0] } else { errors.get(1) else errors[0] }
  size.hypot(min(error, worthless_error * size.hypot(errors[0])))
}

// Returns up to `count` points, which are drawn in proportion to how plausible they are.
fn Doubt.draw(self, count: Size, search: Search) -> List<List<F64>> {
  if @unknowns.is_empty() { return [[]] }

  effort = Effort { sweeps: most_sweeps, calls: max(@quick_calls(), @tuning_calls(search)) }
  ranges = @unknowns.map(unknown => unknown.range)
  points = slice.walk(@start(), effort, search.seed, point => @height_at(point), ranges)

  // The first fifth of the walk still depends on where it started.
  settled = points[points.size / 5..]
  kept = min(count, settled.size)
  List.filled_by(kept, i => settled[settled.size - 1 - i * settled.size / kept])
}

// Returns how many surfaces can be conditioned in about a quarter of a second. The cost is in
// nanoseconds. It's worked out, and not timed, so that the same arguments give the same blend.
fn Doubt.quick_calls(self) -> Size {
  // Beyond 300 observations, the walk is given more time, since it can't do with fewer calls.
  count = F64(min(@sample.locations.size, 300))
  scales = @kernel.scales()
  pieces = scales.count(scale => scale.kind is :amplitude | :offset)
  per_pair = 10.0 + 2.5 * F64(scales.size + pieces * @sample.locations[0].size)
  cost = count * (500.0 + count * (per_pair + 0.05 * count))

  // One call is for the start, and it takes another to begin a sweep.
  2 + Size((3e8 / cost).floor())
}

// Returns how many can be conditioned in about four times as long as tuning's restarts take. A
// climb needs about four steps for each unknown, and a step costs about as much as four surfaces.
fn Doubt.tuning_calls(self, search: Search) -> Size {
  15 * search.restarts * (2 + min(search.max_steps, 4 * @unknowns.size))
}

// Tuning can leave a scale absurdly large or small where that costs no likelihood, and a walk would
// take long to come back. So each one starts at its belief's center, if that's more plausible.
fn Doubt.start(self) -> List<F64> {
  var best = @balanced(@unknowns.map(unknown => {
    unknown.belief.coordinate_of(@tuned_values.get(unknown.parameter))
  }))

  var height = @height_at(best)
  for axis in 0..=@unknowns.size {
    // Last, they're all tried there together.
    point =
      List.filled_by(best.size, i => if i == axis or axis == best.size { 0.0 } else { best[i] })
    new_height = @height_at(point)
    if new_height > height { (best, height) = (point, new_height) }
  }

  best
}

// The likelihood only sees a product as a whole, so tuning can leave one factor at 1e60 and another
// at 1e-60. A walk moves one scale at a time, and would give up any amount of likelihood to get
// back from there. So this evens out each pair of factors, for as long as that's more plausible.
fn Doubt.balanced(self, take point: List<F64>) -> List<F64> {
  trades = @kernel.trades()
  for _ in 0..balancing_rounds {
    before = copy point
    for trade in trades {
      if @evened_out(point, trade) is some(moved) { point = moved }
    }

    if point == before { break }
  }

  point
}

// Returns none if they're about even already. A limit or a fixed scale may only allow part of it.
fn Doubt.evened_out(self, point: [F64], trade: Trade) -> List<F64>? {
  (first, second) = (@axes_of(trade.first), @axes_of(trade.second))
  gap = (try first.map(axis => point[axis]).max()) - (try second.map(axis => point[axis]).max())
  for halvings in 1..=balancing_rounds {
    shift = gap / (2.0).powi(halvings)
    if shift.abs() < 1.0 { break }

    var moved = copy point
    for axis in first {
      moved[axis] = @unknowns[axis].nearest_allowed(point[axis] - shift)
    }

    for axis in second {
      moved[axis] = @unknowns[axis].nearest_allowed(point[axis] + shift)
    }

    if @height_at(moved) > @height_at(point) { return moved }
  }

  none
}

// Returns a point's axes for those of these places that are in doubt.
fn Doubt.axes_of(self, places: [Int]) -> List<Int> {
  places.filter_map(place => @unknowns.find_where(unknown => unknown.parameter == :scale(place)))
}

// Returns the log of how plausible a point is, which is its likelihood times the beliefs'
// densities.
fn Doubt.height_at(self, point: [F64]) -> F64 {
  surface = @surface_at(point) else return -F64.infinity()
  var height = if @is_baseline_known {
    surface.log_likelihood
  } else {
    // This sums the likelihood over every baseline, apart from a constant.
    estimate = surface.estimate_baseline(@readings)
    estimate.log_likelihood + estimate.deviation.ln()
  }

  for i, unknown in @unknowns { height += unknown.belief.ln_density(point[i]) }
  if height.is_finite() { height } else { -F64.infinity() }
}

// Returns none if floats can't cope with the values at this point.
fn Doubt.surface_at(self, point: [F64]) -> Surface? {
  claim if result is some(surface) {
    keeps_given(surface, @kernel, @noise, none) and identical(surface.sample(), @sample)
  }

  claim if result is some(surface) and @kernel.is_within_limits() {
    surface.kernel.is_within_limits()
  }

  var values = copy @tuned_values
  for i, unknown in @unknowns {
    values.set(unknown.parameter, unknown.belief.value_at(point[i]))
  }

  Surface.attempt(@sample, @kernel.with_values(values.scales), @noise else values.noise)
}

// A mean is linear in the baseline, and a variance doesn't depend on it. So two baselines, one
// deviation to each side of the estimate, blend to just what all the possible ones would.
fn around_baseline(observations: [Observation], surface: Surface) -> List<Surface> {
  claim every moved in result {
    identical(moved.kernel, surface.kernel)
      and identical(moved.noise, surface.noise)
      and moved.sample().is_of(observations)
  }

  estimate = surface.estimate_baseline(observations.map(observation => observation.value))
  [estimate.mean - estimate.deviation, estimate.mean + estimate.deviation].filter_map(baseline => {
    sample = Sample.new(observations, baseline) catch _ { return none }
    Surface.attempt(sample, surface.kernel, surface.noise)
  })
}

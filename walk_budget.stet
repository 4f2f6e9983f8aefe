// How long a blend's walk may go on.

part of doubt

// A walk takes up to this many sweeps, and each sweep redraws every scale that's in doubt.
const most_sweeps = 125

// However quick tuning was, a walk may take about this long, which is 0.3 seconds.
const quick_nanoseconds = 3e8

// A walk may always take a moment, and may take longer if tuning did.
fn Doubt.budget(self, search: Search) -> Effort {
  Effort { sweeps: most_sweeps, calls: max(@quick_calls(), @tuning_calls(search)) }
}

// Returns how many surfaces can be conditioned in about `quick_nanoseconds`. Their cost is worked
// out, and not timed, so that the same arguments give the same blend.
fn Doubt.quick_calls(self) -> Size {
  // Beyond 300 observations, the walk is given more time, since it can't do with fewer calls.
  count = F64(min(@sample.locations.size, 300))

  // A covariance costs a little for each scale, and for each coordinate in each piece. There's one
  // for each pair of observations, and factoring them grows with the cube.
  terms = @kernel.scales().size + @kernel.piece_count() * @sample.locations[0].size
  per_pair = 10.0 + 2.5 * F64(terms)
  nanoseconds = count * (500.0 + count * (per_pair + 0.05 * count))

  // One call is for the start, and it takes another to begin a sweep.
  2 + Size((quick_nanoseconds / nanoseconds).floor())
}

// Returns how many can be conditioned in about four times as long as tuning's restarts take. A
// climb needs about four steps for each unknown, and a step costs about as much as four surfaces.
fn Doubt.tuning_calls(self, search: Search) -> Size {
  15 * search.restarts * (2 + min(search.max_steps, 4 * @unknowns.size))
}

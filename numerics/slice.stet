// Draws points from a density, by slice sampling along one coordinate at a time.

import random { Rng }

// A step looks within a window this wide, so coordinates should be scaled to vary by about 1.
const window = 4.0

// Each miss shrinks the window, and after this many it's far narrower than a float's last digit.
const most_tries = 100

// A walk ends after this many sweeps, or with the sweep that uses up these calls of the density.
pub data Effort { sweeps: Size, calls: Size }

// The values that one coordinate may take.
pub data Range { low: F64 = -F64.infinity(), high: F64 = F64.infinity() }

// Returns where the walk is after each sweep over the coordinates. `height_at` gives the log of the
// density, plus any constant. It's minus infinity where the walk mustn't go. If there are
// `ranges`, one for each coordinate, no call is spent outside them.
pub fn walk(
  start: [F64],
  effort: Effort,
  seed: u64,
  height_at: fn([F64]) -> F64,
  ranges: [Range] = [],
) -> List<List<F64>> {
  var walker = Walker { point: copy start, height: height_at(start), calls: 1 }
  var points = List<List<F64>>()
  while points.size < effort.sweeps and walker.calls < effort.calls {
    for axis in 0..start.size {
      // Each step has its own random numbers, and its window doesn't depend on exactly where the
      // walker is. So walks from starts that differ a little soon meet, and then stay together.
      var rng = random.stream(seed, points.size * start.size + axis)
      range = if ranges.is_empty() { Range {} } else { ranges[axis] }
      walker.step(axis, range, edit rng, height_at)
    }

    points.push(walker.point)
  }

  points
}

type Walker { point: List<F64>, height: F64, calls: Int }

// Draws a level under the density here, and moves to a random place where it's above that level.
fn Walker.step(edit self, axis: Size, range: Range, edit rng: Rng, height_at: fn([F64]) -> F64) {
  from = @point[axis]
  level = @height + (1.0 - rng.float()).ln()

  // The window is the cell that holds the walker, of a grid that has been shifted at random.
  shift = rng.float()
  var low = window * ((from / window - shift).floor() + shift), high = low + window
  (low, high) = (max(low, range.low), min(high, range.high))
  for _ in 0..most_tries {
    to = low + (high - low) * rng.float()
    @point[axis] = to
    height = height_at(@point)
    @calls += 1
    if height > level {
      @height = height
      return
    }

    if to < from { low = to } else { high = to }
  }

  @point[axis] = from
}

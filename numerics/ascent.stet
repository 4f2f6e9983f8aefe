// Climbs to a local maximum of a smooth function, by the BFGS method.

import math

// A climb ends once a step can't be expected to gain this much height.
const least_gain = 1e-6

// No step moves further than this in any coordinate, so that a steep start can't throw the climb
// onto a distant plateau.
const longest_step = 1.5

// A point on the function that's being climbed.
pub trait Position {
  height(self) -> F64
  gradient(self) -> List<F64>

  // Returns none if the function has no value there.
  moved_by(self, step: [F64]) -> Self?

  // Whether two points are on the same function, which a climb never leaves.
  spec shares_function_with(self, _other: Self) -> Bool { true }
}

pub fn climb<P: Position + Owned>(take start: P, max_steps: Size) -> P {
  claim not (result.height() < (old start).height())
  claim result.shares_function_with(old start)

  var position = start, gradient = position.gradient()

  // This estimates the inverse of the curvature, and turns a gradient into a step to the top.
  size = gradient.size
  var metric = List.filled_by(size, i => List.filled_by(size, j => F64(Int(i == j))))

  for _ in 0..max_steps {
    direction = times(metric, gradient)
    (next, fraction) = step_uphill(position, direction, math.dot(gradient, direction)) else break
    next_gradient = next.gradient()
    step = scaled(direction, fraction)
    drop = List.filled_by(size, i => gradient[i] - next_gradient[i])
    learn(edit metric, step, damped(drop, scaled(gradient, fraction), step))
    position = next
    gradient = next_gradient
  }

  position
}

// Tries ever shorter steps along the direction, in which the function has this slope. Returns the
// first position that's higher by a fair share of what the slope promised, and how far along it is.
fn step_uphill<P: Position + Owned>(from: P, direction: [F64], slope: F64) -> (P, F64)? {
  claim if result is some((next, _)) { next.height() > from.height() }
  claim if result is some((next, _)) { next.shares_function_with(from) }

  if not slope.is_finite() { return none }
  reach = try direction.map(x => x.abs()).max()
  var fraction = min(1.0, longest_step / reach)
  while fraction * slope >= least_gain {
    if from.moved_by(scaled(direction, fraction)) is some(next) {
      gain = next.height() - from.height()
      if next.height() > from.height() and gain >= 1e-4 * fraction * slope {
        return (next, fraction)
      }
    }

    fraction *= 0.3
  }

  none
}

// Where the function bends upward, the drop in its gradient would spoil the metric. Powell's
// damping mixes in enough of the expected drop to prevent that, which also lengthens later steps.
fn damped(drop: [F64], expected_drop: [F64], step: [F64]) -> List<F64> {
  (bend, expected_bend) = (math.dot(step, drop), math.dot(step, expected_drop))
  if bend >= 0.2 * expected_bend { return drop }
  share = 0.8 * expected_bend / (expected_bend - bend)
  List.filled_by(drop.size, i => share * drop[i] + (1.0 - share) * expected_drop[i])
}

// The BFGS update, after which the metric turns this drop in the gradient into this step.
fn learn(edit metric: [List<F64>], step: [F64], drop: [F64]) {
  bend = math.dot(step, drop)
  predicted = times(metric, drop)
  stretch = 1.0 + math.dot(drop, predicted) / bend
  for i, edit row in metric {
    for j, edit entry in row {
      entry += (stretch * step[i] * step[j] - step[i] * predicted[j] - predicted[i] * step[j])
        / bend
    }
  }
}

fn times(matrix: [List<F64>], vector: [F64]) -> List<F64> {
  matrix.map(row => math.dot(row, vector))
}

fn scaled(vector: [F64], factor: F64) -> List<F64> { vector.map(x => x * factor) }

// Climbs to a local maximum of a smooth function, by the BFGS method. Walls may hem it in.

import math

// A climb ends once a step can't be expected to gain this much height.
const least_gain = 1e-6

// No step moves further than this in any coordinate, so that a steep start can't throw the climb
// onto a distant plateau.
const longest_step = 1.5

// A wall that's this near is being touched, since rounding can leave a point just short of one.
const touching_distance = 1e-9

// One coordinate can only move this far toward `side`, which is 1 for up and -1 for down.
pub data Wall { axis: Size, side: F64, distance: F64 }

// A point on the function that's being climbed.
pub trait Position {
  height(self) -> F64
  gradient(self) -> List<F64>
  walls(self) -> List<Wall>

  // A coordinate that meets a wall stops there. Returns none if the function has no value there.
  moved_by(self, step: [F64]) -> Self?

  // Whether two points are on the same function, which a climb never leaves.
  spec shares_function_with(self, _other: Self) -> Bool { true }
}

pub fn climb<P: Position + Owned>(take start: P, max_steps: Size) -> P {
  claim not (result.height() < (old start).height())
  claim result.shares_function_with(old start)

  var position = start, footing = footing_at(position)

  // This estimates the inverse of the curvature, and turns a gradient into a step to the top. It
  // knows nothing of the walls, so it starts afresh whenever one gets in the way or lets go.
  size = footing.gradient.size
  var metric = identity(size)

  for _ in 0..max_steps {
    gradient = footing.gradient
    direction = times(metric, gradient)
    (next, fraction) = step_uphill(position, direction, math.dot(gradient, direction)) else {
      // A wall can turn the metric's step downhill, but not the gradient's own.
      if not footing.cuts_short(direction) or metric == identity(size) { break }
      metric = identity(size)
      continue
    }

    next_footing = footing_at(next)
    step = scaled(direction, fraction)
    if footing.cuts_short(step) or next_footing.blocked != footing.blocked {
      metric = identity(size)
    } else {
      drop = List.filled_by(size, i => gradient[i] - next_footing.gradient[i])
      learn(edit metric, step, damped(drop, scaled(gradient, fraction), step))
    }

    position = next
    footing = next_footing
  }

  position
}

// A coordinate is blocked if its way up is through a wall, and then its gradient counts as 0.
type Footing { gradient: List<F64>, walls: List<Wall>, blocked: List<Size> }

fn footing_at<P: Position>(position: P) -> Footing {
  var gradient = position.gradient()
  walls = position.walls()
  blocked = walls
    .filter(wall => wall.distance < touching_distance and wall.side * gradient[wall.axis] > 0.0)
    .map(wall => wall.axis)

  for axis in blocked { gradient[axis] = 0.0 }
  Footing { gradient, walls, blocked }
}

fn Footing.cuts_short(self, step: [F64]) -> Bool {
  @walls.any(wall => wall.side * step[wall.axis] > wall.distance)
}

// Tries ever shorter steps along the direction, in which the function has this slope. Returns the
// first position that's higher by a fair share of what the slope promised, and how far along it is.
fn step_uphill<P: Position + Owned>(from: P, direction: [F64], slope: F64) -> (P, F64)? {
  claim if result is some((next, _)) { next.height() > from.height() }
  claim if result is some((next, _)) { next.shares_function_with(from) }

  if not slope.is_finite() { return none }
  reach = try direction.map(x => x.abs()).max()
  var fraction = min(1.0, longest_step / reach)
  while fraction * slope >= least_gain {
    if from.moved_by(scaled(direction, fraction)) is some(next) {
      gain = next.height() - from.height()
      if next.height() > from.height() and gain >= 1e-4 * fraction * slope {
        return (next, fraction)
      }
    }

    fraction *= 0.3
  }

  none
}

// Where the function bends upward, the drop in its gradient would spoil the metric. Powell's
// damping mixes in enough of the expected drop to prevent that, which also lengthens later steps.
fn damped(drop: [F64], expected_drop: [F64], step: [F64]) -> List<F64> {
  (bend, expected_bend) = (math.dot(step, drop), math.dot(step, expected_drop))
  if bend >= 0.2 * expected_bend { return drop }
  share = 0.8 * expected_bend / (expected_bend - bend)
  List.filled_by(drop.size, i => share * drop[i] + (1.0 - share) * expected_drop[i])
}

// The BFGS update, after which the metric turns this drop in the gradient into this step.
fn learn(edit metric: [List<F64>], step: [F64], drop: [F64]) {
  bend = math.dot(step, drop)
  predicted = times(metric, drop)
  stretch = 1.0 + math.dot(drop, predicted) / bend
  for i, edit row in metric {
    for j, edit entry in row {
      entry += (stretch * step[i] * step[j] - step[i] * predicted[j] - predicted[i] * step[j])
        / bend
    }
  }
}

fn identity(size: Size) -> List<List<F64>> {
  List.filled_by(size, i => List.filled_by(size, j => F64(Int(i == j))))
}

fn times(matrix: [List<F64>], vector: [F64]) -> List<F64> {
  matrix.map(row => math.dot(row, vector))
}

fn scaled(vector: [F64], factor: F64) -> List<F64> { vector.map(x => x * factor) }

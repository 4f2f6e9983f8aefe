// Draws the kernels and the observations that the tests with a seed are run on.

import random { Rng }
import ./observations { Observation }
import ./textbook { Formula, Process }

pub fn random_formula(edit rng: Rng, dimensions: Size, depth: Int = 2) -> Formula {
  all_axes = List.filled_by(dimensions, axis => Size(axis))
  axes = rng.sample(all_axes, 1 + rng.below(dimensions))
  (a, b, c) = (random_scale(edit rng), random_scale(edit rng), random_scale(edit rng))
  match rng.below(if depth > 0 { 8 } else { 4 }) {
    0 => :smooth(a, List.filled(axes.size, b), axes)
    1 => :smooth(a, axes.map(_ => random_scale(edit rng)), axes)
    2 => :periodic(a, b, c, axes)
    3 => :linear(a, b, random_location(edit rng, axes.size), axes)
    choice => {
      left = random_formula(edit rng, dimensions, depth - 1)
      right = random_formula(edit rng, dimensions, depth - 1)
      if choice < 6 { :plus(left, right) } else { :times(left, right) }
    }
  }
}

fn random_scale(edit rng: Rng) -> F64 { 0.5 + 1.5 * rng.float() }

pub fn random_location(edit rng: Rng, dimensions: Size) -> List<F64> {
  List.filled_by(dimensions, _ => 4.0 * rng.float() - 2.0)
}

pub fn random_process(edit rng: Rng) -> Process {
  dimensions = 1 + rng.below(3)
  observations = List.filled_by(1 + rng.below(20), _ => Observation {
    location: random_location(edit rng, dimensions),
    value: 10.0 + rng.normal(),
    error: if rng.chance(0.3) { rng.float() } else { 0.0 },
  })

  formula = random_formula(edit rng, dimensions)
  Process { formula, observations, noise: 0.2 + rng.float(), dimensions }
}

// Draws jagged values at crowded places with little or no noise, so that the equations are nearly
// singular, and most need stabilizing noise. The kernel has at least two parts.
pub fn crowded_process(edit rng: Rng) -> Process {
  dimensions = 1 + rng.below(2)
  width = (10.0).pow(-2.0 * rng.float())
  observations = List.filled_by(2 + rng.below(19), _ => Observation {
    location: random_location(edit rng, dimensions).map(x => width * x),
    value: 10.0 + rng.normal(),
    error: if rng.chance(0.1) { rng.float() } else { 0.0 },
  })

  formula = Formula.plus(
    random_formula(edit rng, dimensions, depth: 1),
    random_formula(edit rng, dimensions, depth: 1),
  )

  noise = if rng.chance(0.7) { 0.0 } else { (10.0).pow(-4.0 - 4.0 * rng.float()) }
  Process { formula, observations, noise, dimensions }
}

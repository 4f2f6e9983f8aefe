// Checks that a blend of exact values only holds surfaces that they leave plausible. None may be
// more than 100 below tuning's in log likelihood, and the blend has to stay near the values.

import math { tau }
import random { Rng }
import surfaces { Kernel, Observation, Search }
import ./drawing { between }

const trial_count = 120

// The kernel needn't suit the values at all.
type Curve = line | parabola | cubic | rounded_growth | growing_season | wave

fn main() -> u8 {
  var is_passing = true
  for curve in Curve.all {
    var rng = random.new(Int(curve)), absurd = 0
    for _ in 0..trial_count {
      if is_absurd(curve, edit rng) { absurd += 1 }
    }

    Console.print("{curve.name}: {absurd} of {trial_count} blends were absurd")
    if absurd > 0 { is_passing = false }
  }

  if is_passing { 0 } else { 1 }
}

// The series mostly starts at the lines' center, where their variance can be as small as it likes.
fn is_absurd(curve: Curve, edit rng: Rng) -> Bool {
  unit = if rng.chance(0.5) { 1.0 } else { between(edit rng, 1e-6, 1e6) }
  (first, level, shape) = (Int(rng.chance(0.2)), F64(rng.below(3)) * rng.normal(), rng.normal())
  observations = List.filled_by(6 + rng.below(12), i => {
    x = F64(first + i)
    Observation { location: [x], value: unit * (level + curve.at(x, shape)) }
  })

  kernel = draw_factor(edit rng).times(draw_kernel(edit rng))
  noise: F64? = if rng.chance(0.6) { 0.0 } else { none }
  baseline: F64? = if rng.chance(0.2) { 0.0 } else { none }
  search = Search { seed: rng.next() }
  tuned = surfaces.fit(observations, kernel, noise, baseline, search)
  blended = surfaces.blend(observations, kernel, noise, baseline, search)

  // If the reading at the center is the baseline, tuning's likelihood is only limited by how small
  // a float can be, and is no measure of the members'.
  is_unbounded = first == 0 and observations[0].value == tuned.baseline()
  floor = if is_unbounded { -F64.infinity() } else { tuned.log_likelihood - 100.0 }
  if blended.members.any(member => member.surface.log_likelihood < floor) { return true }

  // Where the kernel can't pass through the values, stabilizing noise lets tuning miss them too.
  size = observations.map(reading => reading.value.abs()).max() else panic("there are readings")
  allowed = 2.0 * size + 3.0 * tuned.noise.hypot(tuned.jitter_deviation())
  observations.any(
    reading => not blended.predict(reading.location).mean.is_near(reading.value, allowed)
  )
}

fn Curve.at(self, x: F64, shape: F64) -> F64 {
  match self {
    :line => shape * x
    :parabola => shape * x * x
    :cubic => shape * x * x * x
    :rounded_growth => (10.0 * (0.1 * x).exp()).round() / 10.0
    :growing_season => x * (tau * x / 4.0 + shape).sin()
    :wave => (0.5 * x + shape).sin()
  }
}

fn draw_kernel(edit rng: Rng) -> Kernel {
  first = draw_factor(edit rng)
  match rng.below(6) {
    0 => first.plus(draw_factor(edit rng))
    1 => first.times(draw_factor(edit rng))
    2 => first.times(draw_factor(edit rng)).plus(draw_factor(edit rng))
    else => first
  }
}

fn draw_factor(edit rng: Rng) -> Kernel {
  match rng.below(10) {
    0 | 1 => Kernel.periodic(4.0).fixing(:period)
    2 => Kernel.periodic(4.0).limiting(:amplitude, greatest: 1000.0)
    3 => Kernel.smooth()
    4 => Kernel.linear().fixing(:offset)
    else => Kernel.linear()
  }
}

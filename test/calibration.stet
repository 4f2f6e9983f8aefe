// Checks that the uncertainty is honest: after tuning, about 95% of a hidden surface should be
// within two deviations of the predicted mean.

import random
import surfaces { Kernel, Observation }

const surface_count = 40
const probes_per_surface = 200

fn main() -> u8 {
  var covered = 0
  for seed in 0..surface_count {
    var rng = random.new(seed)

    // A sum of many random waves is close to a draw from a smooth kernel.
    waves = List.filled_by(50, _ => {
      Wave { x_rate: 3.0 * rng.normal(), y_rate: 0.01 * rng.normal(), shift: 100.0 * rng.float() }
    })

    observations = List.filled_by(60, _ => {
      location: List<F64> = [rng.float(), 200.0 * rng.float()]
      Observation { value: height(waves, location) + 0.5 * rng.normal(), location }
    })

    surface = surfaces.fit(observations, Kernel.smooth_per_axis([1.0, 1.0]))
    for _ in 0..probes_per_surface {
      location = [rng.float(), 200.0 * rng.float()]
      prediction = surface.predict(location)
      if prediction.mean.is_near(height(waves, location), 2.0 * prediction.deviation()) {
        covered += 1
      }
    }
  }

  percent = 100.0 * F64(covered) / F64(surface_count * probes_per_surface)
  Console.print("{percent.to_fixed(1)}% of the probes were within two deviations")
  if 91.0 <= percent <= 98.0 { 0 } else { 1 }
}

type Wave { x_rate: F64, y_rate: F64, shift: F64 }

fn height(waves: [Wave], at: [F64]) -> F64 {
  waves.sum(wave => (wave.x_rate * at[0] + wave.y_rate * at[1] + wave.shift).cos())
}

// Which period `fit` finds, as a caller sees it.

import math { tau }
import random
import ./surfaces { Kernel, Observation, Surface, fit }
import ./textbook { on_a_line }

fn periods_of(surface: Surface) -> List<F64> {
  surface.kernel.scales().filter(scale => scale.kind == :period).map(scale => scale.value)
}

test "a tiny known noise doesn't keep a period from its peak" {
  var rng = random.new(each(0..6))
  shift = tau * rng.float()
  observations = on_a_line(List.filled_by(30, _ => {
    x = 100.0 * rng.float()
    (x, 0.05 * x + (tau * x / 7.0 + shift).sin() + 0.001 * rng.normal())
  }))

  surface = fit(observations, Kernel.linear().plus(Kernel.periodic(each(6.79, 7.7))), 0.001)
  expect periods_of(surface)[0].is_near(7.0, 0.001)
}

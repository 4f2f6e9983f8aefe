import ./fixtures { on_a_line }
import ./surfaces { Kernel, condition }

test "a rival has to gain 0.001 in log likelihood to replace the leader" {
  // For one value of 1, an amplitude of 1 is best, and one of 1 + d loses about d².
  best = lone_trial(1.0)
  expect more_likely(lone_trial(1.031), best).values().scales[0] == 1.031
  expect more_likely(lone_trial(1.034), best).values().scales[0] == 1.0
}

fn lone_trial(amplitude: F64) -> Trial {
  surface = condition(on_a_line([(0.0, 1.0)]), Kernel.smooth(1.0, amplitude), 0.0, baseline: 0.0)
  Trial { surface, is_noise_known: true }
}

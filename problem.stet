// The ways in which a call can fail.

import ./kernel { Scale, ScaleKind }

pub type Problem =
  | bad_scale(Scale)
  | bad_limits(ScaleKind)
  | fixed_outside_limits(Scale)
  | likelier_outside_limits(Scale)
  | bad_lengths
  | bad_center
  | no_such_axis(Int)
  | bad_observation(Int)  // This holds its index, as `bad_location` does.
  | bad_location(Int)
  | bad_noise
  | bad_baseline
  | no_candidates
  | out_of_range
  | unstable

Problem is Shown {
  fn text(self) -> Text {
    match self {
      :bad_scale(scale) =>
        "a kernel's {scale.kind.name} must be positive and finite, but is {scale.value}"
      :bad_limits(kind) =>
        "a kernel's {kind.name} has bad limits: each must be positive and finite, "
          + "and the least can't be above the greatest"
      :fixed_outside_limits(scale) =>
        "a kernel's {scale.kind.name} is fixed at {scale.value}, which is outside its limits"
      :likelier_outside_limits(scale) =>
        "a kernel's {scale.kind.name} of {scale.value} is outside its limits, and tuning found "
          + "nothing as likely within them, so start it inside or call moved_within_limits"
      :bad_lengths => "a smooth kernel needs one length, or one for each of its axes"
      :bad_center => "a linear kernel's center needs a finite number for each of its axes"
      :no_such_axis(axis) => "the kernel looks along axis {axis}, which the locations don't have"
      :bad_observation(index) =>
        "observation {index} needs finite numbers, as many coordinates as the first, "
          + "and an error that isn't negative"
      :bad_location(index) =>
        "location {index} needs finite coordinates, and as many of them as the others"
      :bad_noise => "the noise must be finite, and can't be negative"
      :bad_baseline => "the baseline must be finite"
      :no_candidates => "there are no candidates to choose from"
      :out_of_range => "a result is too large or too small for a float, so change the units"
      :unstable => "the covariances can't be solved reliably, even with the most stabilizing noise"
    }
  }
}

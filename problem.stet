// The ways in which a call can fail.

import ./kernel { Scale }

pub type Problem = bad_scale(Scale) | bad_lengths | bad_center | no_such_axis(Int)

Problem is Shown {
  fn text(self) -> Text {
    match self {
      :bad_scale(scale) =>
        "a kernel's {scale.kind.name} must be positive and finite, but is {scale.value}"
      :bad_lengths => "a smooth kernel needs one length, or one for each of its axes"
      :bad_center => "a linear kernel's center needs a finite number for each of its axes"
      :no_such_axis(axis) => "the kernel looks along axis {axis}, which the locations don't have"
    }
  }
}

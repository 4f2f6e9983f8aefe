// Why the parts' means and the baseline add up to the surface's mean, with no rounding.
//
// Both are made of the same shifts, added in the same order. The only difference is that each
// part's mean has had zeros added to it, which can turn -0 into 0.

part of surface

proof fn Surface.parts_add_up(self, location: [F64], contributions: [Contribution], i: Int) {
  require contributions.size == @kernel.parts().size
  require every k, part in @kernel.parts() {
    0 <= i < contributions[k].predictions.size
      and identical(part.parts(), [part])
      and @relation(part.parts(), location) returns _
      and @predicts(part, 0.0, location, contributions[k].predictions[i])
  }

  claim @adds_up_at(location, contributions, i)

  parts = @kernel.parts()
  if @relation(parts, location) returns whole {
    prove every k, shift in whole.shifts { contributions[k].predictions[i].mean == shift } by {
      zeros_add_nothing(shift)
    }

    equal_terms_add_up_alike(whole.shifts, contributions, i)
    equal_sums(@baseline(), whole.shifts.sum(), total_mean(contributions, i))
  }
}

spec fn Surface.adds_up_at(self, location: [F64], contributions: [Contribution], i: Int) -> Bool {
  if @relation(@kernel.parts(), location) returns whole {
    if (@baseline() + whole.shifts.sum()).is_finite() {
      @baseline() + whole.shifts.sum() == @baseline() + total_mean(contributions, i)
    }
  }
}

// A blend's parts have the very shifts that its mean is made of.
proof fn same_terms_add_up_alike(
  baseline: F64,
  shifts: [F64],
  contributions: [Contribution],
  i: Int,
) {
  require shifts.size == contributions.size
  require every k, contribution in contributions {
    0 <= i < contribution.predictions.size
      and identical(contribution.predictions[i].mean, shifts[k])
  }

  claim if (baseline + shifts.sum()).is_finite() {
    baseline + shifts.sum() == baseline + total_mean(contributions, i)
  }

  equal_terms_add_up_alike(shifts, contributions, i)
}

proof fn zeros_add_nothing(x: F64) {
  claim if (0.0 + (0.0 + x)).is_finite() { 0.0 + (0.0 + x) == x }
}

proof fn equal_sums(baseline: F64, a: F64, b: F64) {
  claim if (baseline + a).is_finite() {
    a.is_finite() and if a == b { baseline + a == baseline + b }
  }
}

proof fn equal_terms_add_up_alike(shifts: [F64], contributions: [Contribution], i: Int) {
  require shifts.size == contributions.size
  require every k, contribution in contributions {
    0 <= i < contribution.predictions.size and contribution.predictions[i].mean == shifts[k]
  }

  claim if shifts.sum().is_finite() { shifts.sum() == total_mean(contributions, i) }

  last = shifts.size - 1
  if last >= 0 {
    equal_terms_add_up_alike(shifts[..last], contributions[..last], i)
  }
}

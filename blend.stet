// Several surfaces that answer as one.

part of surface

internal const most_members = 100

// The members answer for this many locations at a time, since all their answers are held at once.
const batch_size = 1024

// One of a blend's surfaces. The members' weights are positive, and add up to 1.
pub data Member { weight: F64, surface: Surface }

pub type Blend {
  // The kernel as it was given. Each member has its own values for the scales that aren't fixed.
  pub readonly kernel: Kernel,
  pub readonly members: List<Member>,
}
  claim 1 <= @members.size <= 100
  claim every member in @members { member.weight == 1.0 / F64(@members.size) }

  // This adds that the quotient is still positive and at most 1 once it's rounded. It's all that
  // proofs/averages.stet needs to know of the weights.
  claim every member in @members { 0.0 < member.weight <= 1.0 }

internal fn Blend.new(kernel: Kernel, take surfaces: List<Surface>) -> Blend {
  require 1 <= surfaces.size <= most_members
  claim result.members.size == (old surfaces).size
  claim every i, member in result.members { identical(member.surface, (old surfaces)[i]) }

  weight = 1.0 / F64(surfaces.size)
  var members = List<Member>()
  for surface in take surfaces { members.push(Member { weight, surface }) }
  Blend { kernel, members }
}

// Returns the average of the members' baselines.
pub fn Blend.baseline(self) -> F64 {
  @anchored_average(@members.map(member => member.surface.baseline()))
}

// Returns the highest rung of stabilizing noise that any member needed. See `Surface.jitter`.
pub fn Blend.jitter(self) -> F64 {
  claim any member in @members { result == member.surface.jitter() }
  claim every member in @members { result >= member.surface.jitter() }

  largest(@members.map(member => member.surface.jitter()))
}

// Returns the most stabilizing noise that any member added, as a deviation in the values' units.
pub fn Blend.jitter_deviation(self) -> F64 {
  largest(@members.map(member => member.surface.jitter_deviation()))
}

fn largest(values: [F64]) -> F64 { values.max() else panic("a blend has a member") }

// Returns the average of the members' means, and their average variance plus their disagreement.
pub fn Blend.predict(self, location: [F64]) -> Prediction fails Problem {
  claim if succeeds { @predicts(none, location, result) }

  @predict_all([copy location])[0]
}

// Gives the same answers as `predict` does for each location, and is much faster for many.
pub fn Blend.predict_all(self, locations: [List<F64>]) -> List<Prediction> fails Problem {
  claim if succeeds { result.size == locations.size }
  claim if succeeds {
    every i, location in locations { @predicts(none, location, result[i]) }
  }

  claim if succeeds {
    every i, location in locations {
      identical(result[i].mean, @baseline() + @shifts(location).sum())
    }
  }

  @check_locations(locations)
  baseline = @baseline()
  @predict_with(none, locations, locations.map(location => baseline + @shifts(location).sum()))
}

// Blends each added part's contributions in the same way. Their means and the baseline add up to
// the blend's mean. Each is labeled with its part of the kernel as it was given.
pub fn Blend.contributions(self, locations: [List<F64>]) -> List<Contribution> fails Problem {
  claim if succeeds {
    result.size == @kernel.parts().size and every k, contribution in result {
      contribution.predictions.size == locations.size
        and every i, location in locations { @predicts(k, location, contribution.predictions[i]) }
    }
  }

  claim if succeeds and @predict_all(locations) returns predictions {
    every i, prediction in predictions { prediction.mean == @baseline() + total_mean(result, i) }
  }

  @check_locations(locations)
  shifts = locations.map(location => @shifts(location))
  parts = @kernel.parts()
  var contributions = List<Contribution>()
  for part in parts {
    invariant every k, done in contributions {
      done.predictions.size == locations.size and every i, prediction in done.predictions {
        k < shifts[i].size
          and identical(prediction.mean, shifts[i][k])
          and @predicts(k, locations[i], prediction)
      }
    }

    next = contributions.size
    predictions = @predict_with(next, locations, shifts.map(row => row[next]))
    contributions.push(Contribution { part, predictions })
  }

  prove every i, row in shifts {
    if (@baseline() + row.sum()).is_finite() {
      @baseline() + row.sum() == @baseline() + total_mean(contributions, i)
    }
  } by {
    same_terms_add_up_alike(@baseline(), row, contributions, i)
  }

  contributions
}

// They're checked before they're split into batches, so that a bad one's index is in the whole
// list.
fn Blend.check_locations(self, locations: [List<F64>]) fails Problem {
  @members[0].surface.check_locations(locations)
}

// Predicts one part, or the whole surface if that's none, given its mean at each location.
fn Blend.predict_with(self, part: Size?, locations: [List<F64>], means: [F64]) -> List<Prediction>
    fails Problem {
  require means.size == locations.size
  claim if succeeds { result.size == locations.size }
  claim if succeeds {
    every i, prediction in result {
      identical(prediction.mean, means[i]) and @predicts(part, locations[i], prediction)
    }
  }

  var predictions = List<Prediction>()
  while predictions.size < locations.size {
    invariant every i, prediction in predictions {
      identical(prediction.mean, means[i]) and @predicts(part, locations[i], prediction)
    }

    first = predictions.size
    batch = locations[first..].first_items(batch_size)
    rows = @members.map(member => member.predict_with(part, batch))
    for i in 0..batch.size {
      answers = rows.map(row => row[i])
      predictions.push(@blended(answers, means[first + i]))
    }
  }

  predictions
}

fn Member.predict_with(self, part: Size?, locations: [List<F64>]) -> List<Prediction>
    fails Problem {
  claim if succeeds { result.size == locations.size }
  claim if succeeds {
    every i, location in locations { @predicts(part, location, result[i]) }
  }

  k = part else return @surface.predict_all(locations)
  @surface.predict_with(@surface.kernel.parts()[k], 0.0, locations)
}

spec fn Member.predicts(self, part: Size?, location: [F64], prediction: Prediction) -> Bool {
  kernel = @surface.kernel
  k = part else return @surface.predicts(kernel, @surface.baseline(), location, prediction)
  k < kernel.parts().size and @surface.predicts(kernel.parts()[k], 0.0, location, prediction)
}

// Whether this is the blend of what the members predict at a location.
spec fn Blend.predicts(self, part: Size?, location: [F64], prediction: Prediction) -> Bool {
  any answers: [Prediction] {
    @is_blend_of(answers, prediction)
      and every m, member in @members { member.predicts(part, location, answers[m]) }
  }
}

// Whether the variances and the disagreement come from these answers, one from each member.
spec fn Blend.is_blend_of(self, answers: [Prediction], prediction: Prediction) -> Bool {
  Prediction { mean, variance, prior_variance, disagreement } = prediction
  count = @members.size
  squares = answers.map(answer => (answer.mean - mean) * (answer.mean - mean))
  average_variance = weighted_total(@members, answers.map(answer => answer.variance), count)
  average_prior = weighted_total(@members, answers.map(answer => answer.prior_variance), count)
  answers.size == count
    and identical(disagreement, weighted_total(@members, squares, count))
    and identical(variance, average_variance + disagreement)
    and identical(prior_variance, average_prior + disagreement)
    // It's never surer than they are on average.
    and variance >= average_variance
}

// Returns how far each part moves the mean. As in a surface, a mean is added up from these, so that
// the contributions add up to it exactly.
fn Blend.shifts(self, location: [F64]) -> List<F64> {
  claim result.size == @kernel.parts().size

  rows = @members.map(member => {
    member.surface.relation(member.surface.kernel.parts(), location).shifts
  })

  List.filled_by(@kernel.parts().size, part => @anchored_average(rows.map(row => row[part])))
}

// Combines a prediction from each member, given the average of their means.
fn Blend.blended(self, answers: [Prediction], mean: F64) -> Prediction fails Problem {
  require answers.size == @members.size
  claim if succeeds {
    identical(result.mean, mean) and @is_blend_of(answers, result)
  }

  squares = answers.map(answer => (answer.mean - mean) * (answer.mean - mean))
  variances = answers.map(answer => answer.variance)
  priors = answers.map(answer => answer.prior_variance)
  proof total_is_not_negative(@members, squares, @members.size)
  proof totals_keep_order(@members, variances, priors, @members.size)

  disagreement = @average(squares)
  variance = @average(variances) + disagreement
  prior_variance = @average(priors) + disagreement
  if not (mean.is_finite() and prior_variance.is_finite()) { fail :out_of_range }
  Prediction { mean, variance, prior_variance, disagreement }
}

// Returns the weighted average of a number from each member.
fn Blend.average(self, values: [F64]) -> F64 {
  claim identical(result, weighted_total(@members, values, @members.size))

  var total = 0.0
  for i, member in @members { total += member.weight * values[i] }
  total
}

// This average is taken of the differences from the first value, so equal values give exactly that.
fn Blend.anchored_average(self, values: [F64]) -> F64 {
  values[0] + @average(values.map(value => value - values[0]))
}

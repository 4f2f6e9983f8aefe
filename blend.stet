// Several surfaces that answer as one.

part of surface

internal const most_members = 100

// The members answer for this many locations at a time, since all their answers are held at once.
const batch_size = 1024

// One of a blend's surfaces. The members' weights are positive, and add up to 1.
pub data Member { weight: F64, surface: Surface }

pub type Blend {
  // The kernel as it was given. Each member has its own values for the scales that aren't fixed.
  pub readonly kernel: Kernel,
  pub readonly members: List<Member>,
}
  claim 1 <= @members.size <= 100
  claim every member in @members { 0.0 < member.weight <= 1.0 }
  claim every member in @members { member.weight == 1.0 / F64(@members.size) }

internal fn Blend.new(kernel: Kernel, take surfaces: List<Surface>) -> Blend {
  require 1 <= surfaces.size <= most_members
  claim result.members.size == (old surfaces).size
  claim every i, member in result.members { identical(member.surface, (old surfaces)[i]) }

  weight = 1.0 / F64(surfaces.size)
  var members = List<Member>()
  for surface in take surfaces { members.push(Member { weight, surface }) }
  Blend { kernel, members }
}

// Returns the average of the members' baselines.
pub fn Blend.baseline(self) -> F64 { @center(@members.map(member => member.surface.baseline())) }

// Returns the highest rung of stabilizing noise that any member needed. See `Surface.jitter`.
pub fn Blend.jitter(self) -> F64 { largest(@members.map(member => member.surface.jitter())) }

// Returns the most stabilizing noise that any member added, as a deviation in the values' units.
pub fn Blend.jitter_deviation(self) -> F64 {
  largest(@members.map(member => member.surface.jitter_deviation()))
}

fn largest(values: [F64]) -> F64 { values.max() else panic("a blend has a member") }

// Returns the average of the members' means, and their average variance plus their disagreement.
pub fn Blend.predict(self, location: [F64]) -> Prediction fails Problem {
  @predict_all([copy location])[0]
}

// Gives the same answers as `predict` does for each location, and is much faster for many.
pub fn Blend.predict_all(self, locations: [List<F64>]) -> List<Prediction> fails Problem {
  baseline = @baseline()
  @gather(
    locations,
    (surface, batch) => surface.predict_all(batch),
    (location, answers) => @blended(answers, baseline + @shifts(location).sum()),
  )
}

// Blends each added part's contributions in the same way. Their means and the baseline add up to
// the blend's mean. Each is labeled with its part of the kernel as it was given.
pub fn Blend.contributions(self, locations: [List<F64>]) -> List<Contribution> fails Problem {
  parts = @kernel.parts()
  List.filled_by(parts.size, k => {
    Contribution { part: parts[k], predictions: @predict_part(k, locations) }
  })
}

fn Blend.predict_part(self, part: Size, locations: [List<F64>]) -> List<Prediction> fails Problem {
  @gather(
    locations,
    (surface, batch) => surface.predict_with(surface.kernel.parts()[part], 0.0, batch),
    (_, answers) => @blended(answers, @center(answers.map(answer => answer.mean))),
  )
}

// Asks each member about the locations, and combines the members' answers for each one.
fn Blend.gather<Answer: Plain, Result: Plain>(
  self,
  locations: [List<F64>],
  ask: fn(Surface, [List<F64>]) -> List<Answer> fails Problem,
  combine: fn([F64], [Answer]) -> Result fails Problem,
) -> List<Result> fails Problem {
  // They're checked together, so that a bad one's index is its place in the whole list.
  @members[0].surface.check_locations(locations)

  var results = List<Result>()
  while results.size < locations.size {
    batch = locations[results.size..].first_items(batch_size)
    answers = @members.map(member => ask(member.surface, batch))
    for i, location in batch { results.push(combine(location, answers.map(row => row[i]))) }
  }

  results
}

// Returns how far each part moves the mean. As in a surface, a mean is added up from these, so that
// the contributions add up to it exactly.
fn Blend.shifts(self, location: [F64]) -> List<F64> {
  rows = @members.map(member => {
    member.surface.relation(member.surface.kernel.parts(), location).shifts
  })

  List.filled_by(rows[0].size, part => @center(rows.map(row => row[part])))
}

// Combines a prediction from each member, given the average of their means.
fn Blend.blended(self, answers: [Prediction], mean: F64) -> Prediction fails Problem {
  require answers.size == @members.size

  disagreement = @disagreement(answers.map(answer => answer.mean), mean)
  variances = answers.map(answer => answer.variance)
  priors = answers.map(answer => answer.prior_variance)
  proof totals_keep_order(@members, variances, priors, @members.size)
  variance = @average(variances) + disagreement
  prior_variance = @average(priors) + disagreement
  if not (mean.is_finite() and prior_variance.is_finite()) { fail :out_of_range }
  Prediction { mean, variance, prior_variance, disagreement }
}

fn Blend.disagreement(self, means: [F64], center: F64) -> F64 {
  claim not (result < 0.0)

  squares = means.map(mean => (mean - center) * (mean - center))
  proof total_is_not_negative(@members, squares, @members.size)
  @average(squares)
}

// Returns the weighted average of a number from each member.
fn Blend.average(self, values: [F64]) -> F64 {
  claim identical(result, weighted_total(@members, values, @members.size))

  var total = 0.0
  for i, member in @members {
    invariant identical(total, weighted_total(@members, values, i))

    total += member.weight * values[i]
  }

  total
}

// This average is taken of the differences from the first value, so equal values give exactly that.
fn Blend.center(self, values: [F64]) -> F64 {
  values[0] + @average(values.map(value => value - values[0]))
}

// A Gaussian process that has been conditioned on observations.

part blend, blend_suggestion, proofs/averages, proofs/contributions, rounding, suggestion

import math { tau }
import ./kernel { Kernel }
import ./numerics/cholesky { Triangle, lane_count }
import ./numerics/ladder { Stabilized }
import ./observations { Sample, is_nonnegative, is_location }
import ./parameters { Parameters }
import ./problem { Problem }

pub type Surface {
  pub readonly kernel: Kernel,

  // The standard deviation of the measurement noise that all the observations share.
  pub readonly noise: F64,

  // The natural log of the observations' marginal likelihood. A larger one is a better fit.
  pub readonly log_likelihood: F64,

  sample: Sample,
  stabilized: Stabilized,

  // The residuals times the inverse of the observations' covariance matrix.
  weights: List<F64>,
}
  claim ladder.is_least_that_works(covariance_matrix(@sample, @kernel, @noise), @stabilized)
  claim @log_likelihood.is_finite()

// What's known about the surface at one location. The variance leaves out measurement noise, and
// `prior_variance` is what it was before seeing any data.
pub type Prediction {
  pub readonly mean: F64,
  pub readonly variance: F64,
  pub readonly prior_variance: F64,

  // How much of both variances comes from a blend's members having different means. For a single
  // surface, it's 0.
  pub readonly disagreement: F64 = 0.0,
}
  claim 0.0 <= @variance <= @prior_variance
  claim @mean.is_finite() and @prior_variance.is_finite()

Prediction is Equal

// Returns the standard deviation. About 95% of the time, the surface is within two of the mean.
pub fn Prediction.deviation(self) -> F64 { @variance.sqrt() }

// One of the kernel's added parts, and what's known about that part alone at each location.
pub data Contribution { part: Kernel, predictions: List<Prediction> }

internal fn Surface.new(sample: Sample, kernel: Kernel, noise: F64) -> Surface fails Problem {
  claim if succeeds {
    identical(result.kernel, kernel)
      and identical(result.noise, noise)
      and identical(result.sample, sample)
  }

  if not is_nonnegative(noise) { fail :bad_noise }
  if sample.dimensions() is some(dimensions) {
    kernel.check(dimensions)
  } else {
    kernel.check_scales()
  }

  matrix = covariance_matrix(sample, kernel, noise)
  if not is_in_range(matrix) { fail :out_of_range }
  stabilized = ladder.stabilize(matrix) else fail :unstable

  weights = stabilized.factor.solve(sample.residuals)
  misfit = math.dot(sample.residuals, weights)
  log_likelihood = log_likelihood_of(misfit, stabilized.factor.ln_determinant(), weights.size)
  if not log_likelihood.is_finite() { fail :out_of_range }

  Surface { kernel, noise, log_likelihood, sample, stabilized, weights }
}

// Conditions again, on input that has worked before with other scales or another noise. Returns
// none if floats can't cope with these ones, which only means that a search has to look elsewhere.
internal fn Surface.attempt(sample: Sample, kernel: Kernel, noise: F64) -> Surface? {
  Surface.new(sample, kernel, noise) catch problem {
    if problem is :bad_scale(_) | :bad_noise | :out_of_range | :unstable { return none }
    panic("a change of scales can't cause this: {problem}")
  }
}

fn log_likelihood_of(misfit: F64, ln_determinant: F64, count: Size) -> F64 {
  -0.5 * (misfit + ln_determinant + F64(count) * tau.ln())
}

fn covariance_matrix(sample: Sample, kernel: Kernel, noise: F64) -> Triangle {
  List.filled_by(sample.locations.size, i => {
    var row = kernel.covariances(sample.locations[i], sample.locations[..i + 1])
    row[i] += sample.noise_variance(i, noise)
    row
  })
}

// A variance below the smallest normal float has lost some of its digits, or all of them.
fn is_in_range(matrix: Triangle) -> Bool {
  matrix.all(row => row.all(x => x.is_finite()) and row[row.size - 1] >= F64.smallest_normal())
}

// Returns the derivative of the log likelihood by the log of each scale, and of the noise.
// For covariances A and weights w, each is ½ trace((w wᵀ - A⁻¹) dA).
internal fn Surface.gradient(self) -> Parameters {
  var by_scale = List.filled(@kernel.scales().size, 0.0), by_noise = 0.0
  for i, inverse_row in @stabilized.factor.inverse() {
    // An entry below the diagonal stands for its mirror image too, which cancels the half.
    var row = List.filled_by(i + 1, j => @weights[i] * @weights[j] - inverse_row[j])
    row[i] *= 0.5 * (1.0 + @jitter())

    by_noise += 2.0 * row[i] * @noise * @noise
    for k, derivative in @kernel.gradient(@sample.locations[i], @sample.locations[..i + 1], row) {
      by_scale[k] += derivative
    }
  }

  Parameters { scales: by_scale, noise: by_noise }
}

// What the observations say about the baseline, if any value was as likely as another beforehand.
internal data BaselineEstimate {
  mean: F64,
  deviation: F64,

  // The log likelihood with the baseline at that mean.
  log_likelihood: F64,
}

// The log likelihood is a parabola in the baseline, and this finds its peak and its width.
internal fn Surface.estimate_baseline(self, values: [F64]) -> BaselineEstimate {
  factor = @stabilized.factor
  precision = factor.solve(values.map(_ => 1.0)).sum()
  mean = @baseline() + @weights.sum() / precision

  // The peak's height is worked out afresh. This surface's own baseline can be so far from the peak
  // that adding the difference to its log likelihood would leave nothing but rounding.
  residuals = values.map(value => value - mean)
  misfit = math.dot(residuals, factor.solve(residuals))
  BaselineEstimate {
    mean,
    deviation: 1.0 / precision.sqrt(),
    log_likelihood: log_likelihood_of(misfit, factor.ln_determinant(), values.size),
  }
}

internal fn Surface.sample(self) -> read Sample { @sample }

internal fn Surface.parameters(self) -> Parameters {
  Parameters { scales: @kernel.scales().map(scale => scale.value), noise: @noise }
}

// Returns the value that's expected before seeing any data.
pub fn Surface.baseline(self) -> F64 { @sample.baseline }

// Returns the stabilizing noise that was added, which is a rung of the ladder and is usually 0.
// Each observation's variance, which is the kernel's there plus its noise, grew by this fraction.
pub fn Surface.jitter(self) -> F64 {
  claim identical(result, @stabilized.jitter)

  @stabilized.jitter
}

// Returns the most stabilizing noise that any observation got, as a standard deviation in the
// values' units. Compare it with `noise`, since a tiny fraction of a huge variance can matter.
pub fn Surface.jitter_deviation(self) -> F64 {
  var largest = 0.0
  for i, location in @sample.locations {
    largest = max(largest, @kernel.variance(location) + @sample.noise_variance(i, @noise))
  }

  @jitter().sqrt() * largest.sqrt()
}

// Returns the mean and the variance of the surface at a location.
pub fn Surface.predict(self, location: [F64]) -> Prediction fails Problem {
  claim if succeeds { result.prior_variance == @kernel.variance(location) }
  claim if succeeds { @predicts(@kernel, @baseline(), location, result) }

  @predict_all([copy location])[0]
}

// Gives the same answers as `predict` does for each location, and is much faster for many.
pub fn Surface.predict_all(self, locations: [List<F64>]) -> List<Prediction> fails Problem {
  claim if succeeds { is_bounded_by_prior(result, @kernel, locations) }
  claim if succeeds {
    every i, location in locations { @predicts(@kernel, @baseline(), location, result[i]) }
  }

  // The proof that the parts add up needs this.
  claim if succeeds {
    every location in locations { @relation(@kernel.parts(), location) returns _ }
  }

  @check_locations(locations)
  @predict_with(@kernel, @baseline(), locations)
}

// Returns a contribution for each of the kernel's added parts, in order. Their means and the
// baseline add up to the surface's mean. Their variances don't add up, since the data can pin down
// a sum and still leave it open which part is responsible.
pub fn Surface.contributions(self, locations: [List<F64>]) -> List<Contribution> fails Problem {
  claim if succeeds {
    result.size == @kernel.parts().size and every i, contribution in result {
      identical(contribution.part, @kernel.parts()[i])
        and is_bounded_by_prior(contribution.predictions, contribution.part, locations)
    }
  }

  claim if succeeds and @predict_all(locations) returns predictions {
    every i, prediction in predictions { prediction.mean == @baseline() + total_mean(result, i) }
  }

  @check_locations(locations)
  parts = @kernel.parts()
  contributions =
    parts.map(part => Contribution { part, predictions: @predict_with(part, 0.0, locations) })

  prove every i, location in locations { @adds_up_at(location, contributions, i) } by {
    @parts_add_up(location, contributions, i)
  }

  contributions
}

// The parts' means at the ith location, added up in order.
spec fn total_mean(contributions: [Contribution], i: Int) -> F64 {
  contributions.sum(contribution => contribution.predictions.get(i)?.mean else F64.nan())
}

// There's a prediction for each location, whose variance is between zero and the kernel's there.
spec fn is_bounded_by_prior(
  predictions: [Prediction],
  kernel: Kernel,
  locations: [List<F64>],
) -> Bool {
  predictions.size == locations.size and every i, prediction in predictions {
    0.0 <= prediction.variance <= prediction.prior_variance
      and prediction.prior_variance == kernel.variance(locations[i])
  }
}

// Whether this is the prediction at a location, as it would be worked out for that one alone.
spec fn Surface.predicts(
  self,
  kernel: Kernel,
  baseline: F64,
  location: [F64],
  prediction: Prediction,
) -> Bool {
  relation = @relation(kernel.parts(), location)
  explained = @stabilized.factor.inverse_form(relation.covariances)
  prior = kernel.variance(location)
  identical(prediction.mean, baseline + relation.shifts.sum())
    and identical(prediction.prior_variance, prior)
    and identical(prediction.variance, if explained < prior { prior - explained } else { 0.0 })
    and identical(prediction.disagreement, 0.0)
}

fn Surface.check_locations(self, locations: [List<F64>]) fails Problem {
  first = locations.first() else return
  dimensions = @sample.dimensions() else first.size
  for i, location in locations {
    if not is_location(location, dimensions) { fail :bad_location(i) }
  }

  // With no observations, these are the first locations that the kernel has met.
  if @sample.locations.is_empty() { @kernel.check(dimensions) }
}

fn Surface.predict_with(
  self,
  kernel: Kernel,
  baseline: F64,
  locations: [List<F64>],
) -> List<Prediction> fails Problem {
  claim if succeeds { is_bounded_by_prior(result, kernel, locations) }
  claim if succeeds {
    every i, location in locations { @predicts(kernel, baseline, location, result[i]) }
  }

  claim if succeeds {
    every location in locations { @relation(kernel.parts(), location) returns _ }
  }

  parts = kernel.parts()
  var predictions = List<Prediction>()
  while predictions.size < locations.size {
    invariant every i in 0..predictions.size { @relation(parts, locations[i]) returns _ }
    invariant every i, prediction in predictions {
      @predicts(kernel, baseline, locations[i], prediction)
    }

    batch = locations[predictions.size..].first_items(lane_count)
    relations = batch.map(location => @relation(parts, location))
    explained = @stabilized.factor.inverse_forms(relations.map(relation => relation.covariances))
    for i, location in batch {
      mean = relations[i].mean(baseline)
      predictions.push(Prediction.new(mean, kernel.variance(location), explained[i]))
    }
  }

  predictions
}

// A location's covariances with the observations, and how far each part moves its mean.
type Relation { covariances: List<F64>, shifts: List<F64> }

// A mean is added up a part at a time, so that contributions add up to the mean exactly. On
// crowded data the weights are huge, and adding the covariances first would miss it by 1e-4.
fn Surface.relation(self, parts: [Kernel], location: [F64]) -> Relation {
  claim result.shifts.size == parts.size
  claim every k, part in parts {
    @shift(part.covariances(location, @sample.locations)) returns _
      and identical(result.shifts[k], @shift(part.covariances(location, @sample.locations)))
  }

  rows = parts.map(part => part.covariances(location, @sample.locations))
  var covariances = List.filled(@weights.size, 0.0)
  for row in rows {
    for i, covariance in row { covariances[i] += covariance }
  }

  Relation { covariances, shifts: rows.map(row => @shift(row)) }
}

fn Surface.shift(self, covariances: [F64]) -> F64 { math.dot(covariances, @weights) }

fn Relation.mean(self, baseline: F64) -> F64 fails Problem {
  mean = baseline + @shifts.sum()
  if not mean.is_finite() { fail :out_of_range }
  mean
}

// `explained` is how much of the prior variance the observations account for.
fn Prediction.new(mean: F64, prior_variance: F64, explained: F64) -> Prediction fails Problem {
  require mean.is_finite()
  claim if succeeds { result.prior_variance == prior_variance }

  if not (is_nonnegative(prior_variance) and is_nonnegative(explained)) { fail :out_of_range }

  // At an exact observation the two are equal, and rounding can leave either one the larger.
  variance = if explained < prior_variance { prior_variance - explained } else { 0.0 }
  Prediction { mean, variance, prior_variance }
}

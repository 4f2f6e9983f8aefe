// Works out how far rounding could have moved a prediction.
//
// Suppose that each covariance with an observation is off by a few float epsilons of the two
// locations' deviations multiplied together, which stands for the rounding in the solve as well.
// To first order, that moves a prediction by each error times the weights that it's multiplied by.
// Those weights are huge where observations are crowded, so no fixed tolerance could do this job.
// A variance is also allowed the square of its errors, as the solve magnifies it. That only matters
// after very many cycles of a period, where the errors are large enough to change the weights.

part of surface

// A prediction whose mean is measured from the baseline, so that adding a large one loses nothing.
// In exact arithmetic, its mean and its variance would differ by no more than these errors.
type Rounded { prediction: Prediction, mean_error: F64, variance_error: F64 }
  claim @mean_error.is_finite() and @variance_error.is_finite()

fn Surface.predict_rounded(self, locations: [List<F64>]) -> List<Rounded> fails Problem {
  claim if succeeds { result.size == locations.size }
  claim if succeeds {
    every i, location in locations { @predicts(@kernel, 0.0, location, result[i].prediction) }
  }

  @check_locations(locations)
  observed = List.filled_by(@sample.locations.size, i => {
    @magnitude(@sample.locations[i], @sample.noise_variance(i, @noise))
  })

  residual_size = weighted(observed, @weights).deviation
  magnification = ladder.inverse_norm(observed.map(it => it.deviation), @stabilized.factor)
  parts = @kernel.parts()
  var all = List<Rounded>()
  while all.size < locations.size {
    invariant all.size <= locations.size
    invariant every i, rounded in all { @predicts(@kernel, 0.0, locations[i], rounded.prediction) }

    batch = locations[all.size..].first_items(lane_count)
    relations = batch.map(location => @relation(parts, location))
    solutions = @stabilized.factor.solve_all(relations.map(relation => relation.covariances))
    for i, location in batch {
      mean = relations[i].mean(0.0)
      prediction = Prediction.new(mean, @kernel.variance(location), solutions[i].inverse_form)

      (own, others) = (@magnitude(location, 0.0), weighted(observed, solutions[i].x))
      mean_error = (own.error + others.error) * residual_size

      // The variance has each covariance with this location in it twice, and only the location's
      // own error allows for the cycles that those span.
      between = own.error * others.deviation
      variance_error = own.error * own.deviation
        + others.error * others.deviation
        + between
        + max(between, others.error * own.deviation)
        + own.error * (own.error * magnification)
      if not (mean_error.is_finite() and variance_error.is_finite()) { fail :out_of_range }
      all.push(Rounded { prediction, mean_error, variance_error })
    }
  }

  all
}

// A location's deviation before seeing any data. Its covariance with an observation may be off by
// `error` times that observation's deviation.
type Magnitude { deviation: F64, error: F64 }

fn Surface.magnitude(self, location: [F64], noise_variance: F64) -> Magnitude {
  deviation = (@kernel.variance(location) + noise_variance).sqrt()

  // The solve's errors grow as the root of the length of its sums. These constants were measured:
  // much smaller ones split exact ties, and much larger ones hide real differences.
  solving = (1.0 + F64(@sample.locations.size).sqrt() / 2.0) * F64.epsilon() * deviation
  Magnitude { deviation, error: solving + @kernel.rounding_error(location, @sample.locations) }
}

// Returns the magnitude of a weighted sum, if nothing in it cancels.
fn weighted(magnitudes: [Magnitude], weights: [F64]) -> Magnitude {
  var total = Magnitude { deviation: 0.0, error: 0.0 }
  for i, magnitude in magnitudes {
    total.deviation += weights[i].abs() * magnitude.deviation
    total.error += weights[i].abs() * magnitude.error
  }

  total
}

// Chooses where to measure next.

part of surface

// What makes a location worth measuring.
pub type Goal =
  | explore   // Its variance, to learn about the whole surface.
  | maximize  // How far it's expected to rise above the highest mean at any observed location.
  | minimize  // How far it's expected to fall below the lowest.

// `index` is the location's place among the candidates.
pub data Suggestion { index: Size, location: List<F64>, prediction: Prediction }

// The natural log of a location's worth, which is minus infinity if it has none. Expected
// improvements are often too small for a float, and would then all tie at zero.
pub type Score = F64 where not it.is_nan()

// Scores this close are tied, since rounding alone separates those of mirror-image locations.
const tie_margin = 1e-9

// Returns the candidate that's most worth measuring next. A tie goes to the first.
pub fn Surface.suggest(self, candidates: [List<F64>], goal: Goal = :explore) -> Suggestion
    fails Problem {
  claim if candidates.is_empty() { fails }
  claim if succeeds {
    result.index < candidates.size and identical(result.location, candidates[result.index])
  }

  claim if succeeds { is_first_best(@scores(candidates, goal), result.index) }

  index = first_best(@scores(candidates, goal)) else fail :no_candidates
  Suggestion { index, location: candidates[index], prediction: @predict(candidates[index]) }
}

// Returns the scores that `suggest` goes by. Use them to weigh a candidate against its cost, or to
// stop once nothing is worth measuring.
pub fn Surface.scores(self, candidates: [List<F64>], goal: Goal) -> List<Score> fails Problem {
  claim if succeeds { result.size == candidates.size }

  predictions = @predict_all(candidates)
  match goal {
    :explore => predictions.map(prediction => Score(prediction.variance.ln()))
    :maximize => @improvement_scores(predictions, 1.0)
    :minimize => @improvement_scores(predictions, -1.0)
  }
}

// `direction` is 1 if higher is better, and -1 if lower is.
fn Surface.improvement_scores(self, predictions: [Prediction], direction: F64) -> List<Score> {
  // Means are compared, and not the observed values, since the best of those may just be noise.
  means = @sample.locations.map(location => {
    direction * @mean_from(@baseline(), @kernel.covariances(location, @sample.locations))
  })

  best = means.max() else { direction * @baseline() }
  predictions.map(prediction => {
    Score(ln_expected_improvement(direction * prediction.mean - best, prediction.deviation()))
  })
}

// Returns the log of the expected value of max(X, 0), for a normal X with this mean and deviation.
fn ln_expected_improvement(mean: F64, deviation: F64) -> F64 {
  z = mean / deviation
  if not z.is_finite() { return max(mean, 0.0).ln() }

  ln_density = -0.5 * (z * z + tau.ln())
  if z > -30.0 {
    probability = 0.5 * (-z / (2.0).sqrt()).erfc()
    return deviation.ln() + (ln_density.exp() + z * probability).ln()
  }

  // Further into the tail those terms underflow, so this is the asymptotic series of their sum.
  t = 1.0 / (z * z)
  series = 1.0 - 3.0 * t * (1.0 - 5.0 * t * (1.0 - 7.0 * t * (1.0 - 9.0 * t)))
  deviation.ln() + ln_density + (t * series).ln()
}

fn first_best(scores: [Score]) -> Size? {
  claim (result is none) == scores.is_empty()
  claim if result is some(chosen) { is_first_best(scores, chosen) }

  top = try scores.max()
  scores.find_where(score => score >= top - tie_margin)
}

// Nothing beats the chosen score by more than the margin, but something does beat each earlier one.
// So an earlier score is never as high as the chosen one.
spec fn is_first_best(scores: [Score], chosen: Int) -> Bool {
  0 <= chosen < scores.size
    and (every score in scores { scores[chosen] >= score - 1e-9 })
    and (every i in 0..chosen {
      any score in scores { scores[i] < score - 1e-9 }
    })
    and every i in 0..chosen { scores[i] < scores[chosen] }
}

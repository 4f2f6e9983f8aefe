// Chooses where to measure next.

part of surface

// What makes a location worth measuring.
pub type Goal =
  | explore   // Its variance, to learn about the whole surface.
  | maximize  // How far it's expected to rise above the highest mean at any observed location.
  | minimize  // How far it's expected to fall below the lowest.

// `index` is the location's place among the candidates.
pub data Suggestion { index: Size, location: List<F64>, prediction: Prediction }

// The natural log of a location's worth, which is minus infinity if it has none. Expected
// improvements are often too small for a float, and would then all tie at zero.
pub type Score = F64 where not it.is_nan()

const worthless: Score = -F64.infinity()

// The least and the most that a score could be, were it worked out without rounding.
type ScoreRange { least: Score, most: Score }
  claim @least <= @most

const worthless_range = ScoreRange { least: worthless, most: worthless }

// Scores that are very close can come out in either order, so either end may be the score itself.
fn ScoreRange.around(score: Score, low: Score, high: Score) -> ScoreRange {
  ScoreRange { least: min(low, score), most: max(score, high) }
}

// Worths within one part in a billion are tied, even where the arithmetic can tell them apart.
const tie_margin = 1e-9

// Returns the candidate that's most worth measuring next. A tie goes to the first, and a difference
// that rounding could account for is a tie.
pub fn Surface.suggest(self, candidates: [List<F64>], goal: Goal = :explore) -> Suggestion
    fails Problem {
  claim if candidates.is_empty() { fails }
  claim if succeeds {
    result.index < candidates.size and identical(result.location, candidates[result.index])
  }

  claim if succeeds { identical(result.prediction, @predict(result.location)) }
  claim if succeeds { is_first_best(@score_ranges(candidates, goal), result.index) }

  // No candidate is passed over in order to repeat an exact measurement.
  claim if succeeds and @was_measured_exactly(result.location) { result.index == 0 }

  claim if succeeds and @scores(candidates, goal) returns scores {
    are_earlier_beaten(scores, result.index)
  }

  Suggestion.among(candidates, @score_ranges(candidates, goal), location => @predict(location))
}

// Makes a surface's or a blend's suggestion, given a range for each candidate.
fn Suggestion.among(
  candidates: [List<F64>],
  ranges: [ScoreRange],
  predict: fn([F64]) -> Prediction fails Problem,
) -> Suggestion fails Problem {
  index = first_best(ranges) else fail :no_candidates
  Suggestion { index, location: candidates[index], prediction: predict(candidates[index]) }
}

// Whether the caller gave an observation here, with no noise and no error.
spec fn Surface.was_measured_exactly(self, location: [F64]) -> Bool {
  @noise == 0.0 and any i in 0..@sample.locations.size {
    @sample.errors.get(i) is some(error) and error == 0.0 and @sample.locations[i] == location
  }
}

// Returns each candidate's score, rounding and all, so those that `suggest` finds tied may differ.
// Use them to weigh a candidate against its cost, or to stop once nothing is worth measuring.
pub fn Surface.scores(self, candidates: [List<F64>], goal: Goal) -> List<Score> fails Problem {
  claim if succeeds { result.size == candidates.size }
  claim if succeeds {
    every i, score in result {
      identical(
        score,
        if @is_known_exactly(candidates[i]) {
          worthless
        } else {
          goal.score_of(@predict_with(@kernel, 0.0, candidates)[i], @best_mean(goal))
        },
      )
    }
  }

  // Means are measured from the baseline, so that adding a large one loses nothing.
  @check_locations(candidates)
  predictions = @predict_with(@kernel, 0.0, candidates)
  best = @best_mean(goal)
  List.filled_by(candidates.size, i => {
    if @is_known_exactly(candidates[i]) { return worthless }
    goal.score_of(predictions[i], best)
  })
}

fn Surface.score_ranges(self, candidates: [List<F64>], goal: Goal) -> List<ScoreRange>
    fails Problem {
  claim if succeeds { result.size == candidates.size }
  claim if succeeds and @scores(candidates, goal) returns scores { ranges_hold(result, scores) }

  claim if succeeds {
    every i, range in result {
      if @is_known_exactly(candidates[i]) {
        range.most == worthless
      } else {
        is_within_allowance(range, goal, @predict_rounded(candidates)[i], @best_mean(goal))
      }
    }
  }

  estimates = @predict_rounded(candidates)

  // Every candidate is measured from this same number, so its rounding can't split a tie.
  best = @best_mean(goal)
  List.filled_by(candidates.size, i => {
    // Without this, a doubt about its worth would tie it with candidates that have a tiny real one.
    if @is_known_exactly(candidates[i]) { return worthless_range }
    goal.score_range(estimates[i], best)
  })
}

fn Goal.score_range(self, estimate: Rounded, best: F64) -> ScoreRange {
  Rounded { prediction, mean_error, variance_error } = estimate
  gain = @gain(prediction.mean, best)
  score = @score_of(prediction, best)
  low = @score(gain - mean_error, max(prediction.variance - variance_error, 0.0))
  high = @score(gain + mean_error, prediction.variance + variance_error)
  ScoreRange.around(score, low, high)
}

// Each end is the score itself, or what it becomes when the prediction moves by its allowance.
spec fn is_within_allowance(range: ScoreRange, goal: Goal, estimate: Rounded, best: F64) -> Bool {
  prediction = estimate.prediction
  gain = goal.gain(prediction.mean, best)
  score = goal.score_of(prediction, best)
  low = goal.score(
    gain - estimate.mean_error,
    max(prediction.variance - estimate.variance_error, 0.0),
  )
  high = goal.score(gain + estimate.mean_error, prediction.variance + estimate.variance_error)
  (range.least == score or range.least == low) and (range.most == score or range.most == high)
}

// Whether the location was observed with no noise, which leaves it worth nothing. Stabilizing noise
// doesn't count, since it isn't in the measurement, and another one would give the same value.
fn Surface.is_known_exactly(self, location: [F64]) -> Bool {
  claim if @was_measured_exactly(location) { result }
  claim if result {
    any i, observed in @sample.locations {
      @sample.noise_variance(i, @noise) == 0.0
        and (observed == location or @kernel.is_same_place(observed, location))
    }
  }

  for i, observed in @sample.locations {
    if @sample.noise_variance(i, @noise) != 0.0 { continue }

    // A location that's whole periods away is worth the same, so it has to be tied with this one.
    if observed == location or @kernel.is_same_place(observed, location) { return true }
  }

  false
}

// Returns the mean that improvement is measured from, less the baseline.
fn Surface.best_mean(self, goal: Goal) -> F64 fails Problem {
  if goal == :explore { return 0.0 }

  // Means are compared, and not the observed values, since the best of those may just be noise.
  parts = @kernel.parts()
  means = @sample.locations.map(location => @relation(parts, location).mean(0.0))
  (if goal == :maximize { means.max() } else { means.min() }) else 0.0
}

// Returns how much better a mean is than the best so far.
fn Goal.gain(self, mean: F64, best: F64) -> F64 {
  if self == :minimize { best - mean } else { mean - best }
}

fn Goal.score_of(self, prediction: Prediction, best: F64) -> Score {
  @score(@gain(prediction.mean, best), prediction.variance)
}

// A score never falls as the gain or the variance grows.
fn Goal.score(self, gain: F64, variance: F64) -> Score {
  match self {
    :explore => Score(variance.ln())
    :maximize | :minimize => Score(ln_expected_improvement(gain, variance.sqrt()))
  }
}

// Returns the log of the expected value of max(X, 0), for a normal X with this mean and deviation.
fn ln_expected_improvement(mean: F64, deviation: F64) -> F64 {
  z = mean / deviation
  if not z.is_finite() { return max(mean, 0.0).ln() }

  ln_density = -0.5 * (z * z + tau.ln())
  if z > -30.0 {
    probability = 0.5 * (-z / (2.0).sqrt()).erfc()
    return deviation.ln() + (ln_density.exp() + z * probability).ln()
  }

  // Further into the tail those terms underflow, so this is the asymptotic series of their sum.
  t = 1.0 / (z * z)
  series = 1.0 - 3.0 * t * (1.0 - 5.0 * t * (1.0 - 7.0 * t * (1.0 - 9.0 * t)))
  deviation.ln() + ln_density + (t * series).ln()
}

fn first_best(ranges: [ScoreRange]) -> Size? {
  claim (result is none) == ranges.is_empty()
  claim if result is some(chosen) { is_first_best(ranges, chosen) }
  claim every scores: [Score] {
    if result is some(chosen) and ranges_hold(ranges, scores) { are_earlier_beaten(scores, chosen) }
  } by {
    if result is some(chosen) and ranges_hold(ranges, scores) {
      earlier_scores_are_beaten(ranges, scores, chosen)
    }
  }

  top = try ranges.map(range => range.least).max()
  ranges.find_where(range => range.most >= top - tie_margin)
}

// Nothing surely beats the chosen one by more than the margin, but something does beat each earlier
// one. So if an earlier one's range holds the highest true score, it isn't passed over.
spec fn is_first_best(ranges: [ScoreRange], chosen: Int) -> Bool {
  0 <= chosen < ranges.size
    and (every range in ranges { ranges[chosen].most >= range.least - 1e-9 })
    and (every i in 0..chosen {
      any range in ranges { ranges[i].most < range.least - 1e-9 }
    })
    and every i in 0..chosen { ranges[i].most < ranges[chosen].most }
}

spec fn ranges_hold(ranges: [ScoreRange], scores: [Score]) -> Bool {
  ranges.size == scores.size and every i, range in ranges { range.least <= scores[i] <= range.most }
}

// An earlier candidate is only passed over for one that has a higher score.
spec fn are_earlier_beaten(scores: [Score], chosen: Int) -> Bool {
  chosen < scores.size and every i in 0..chosen {
    any score in scores { score > scores[i] }
  }
}

proof fn earlier_scores_are_beaten(ranges: [ScoreRange], scores: [Score], chosen: Int) {
  require ranges_hold(ranges, scores), is_first_best(ranges, chosen)
  claim are_earlier_beaten(scores, chosen)

  prove every range in ranges { range.least - 1e-9 <= range.least }
}

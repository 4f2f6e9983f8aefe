// Chooses where to measure next, going by all the members of a blend.

part of surface

// Returns the candidate that's most worth measuring next. Ties are settled as they are for a
// surface.
pub fn Blend.suggest(self, candidates: [List<F64>], goal: Goal = :explore) -> Suggestion
    fails Problem {
  claim if candidates.is_empty() { fails }
  claim if succeeds {
    result.index < candidates.size and identical(result.location, candidates[result.index])
  }

  claim if succeeds { identical(result.prediction, @predict(result.location)) }
  claim if succeeds { is_first_best(@score_ranges(candidates, goal), result.index) }

  // No candidate is passed over in order to repeat an exact measurement.
  claim if succeeds and @was_measured_exactly(result.location) { result.index == 0 }

  claim if succeeds and @scores(candidates, goal) returns scores {
    are_earlier_beaten(scores, result.index)
  }

  Suggestion.among(candidates, @score_ranges(candidates, goal), location => @predict(location))
}

spec fn Blend.was_measured_exactly(self, location: [F64]) -> Bool {
  every member in @members { member.surface.was_measured_exactly(location) }
}

// Returns the log of each candidate's worth. For exploring, that's the blend's variance. Otherwise
// it's the average of the members' expected improvements, each over its own best mean.
pub fn Blend.scores(self, candidates: [List<F64>], goal: Goal) -> List<Score> fails Problem {
  claim if succeeds { result.size == candidates.size }

  var scores = List<Score>()
  if goal == :explore {
    @gather(
      candidates,
      (surface, batch) => surface.predict_with(surface.kernel, 0.0, batch),
      answers => scores.push(Score(@predict_relative(answers).variance.ln())),
    )
  } else {
    @gather(
      candidates,
      (surface, batch) => surface.scores(batch, goal),
      answers => scores.push(@average_score(answers)),
    )
  }

  List.filled_by(candidates.size, i => {
    if @is_known_exactly(candidates[i]) { worthless } else { scores[i] }
  })
}

fn Blend.score_ranges(self, candidates: [List<F64>], goal: Goal) -> List<ScoreRange> fails Problem {
  claim if succeeds { result.size == candidates.size }
  claim if succeeds and @scores(candidates, goal) returns scores { ranges_hold(result, scores) }

  claim if succeeds {
    every i, range in result {
      if @was_measured_exactly(candidates[i]) { range.most == worthless }
    }
  }

  scores = @scores(candidates, goal)
  var ranges = List<ScoreRange>()
  if goal == :explore {
    @gather(
      candidates,
      (surface, batch) => surface.predict_rounded(batch),
      answers => {
        invariant ranges.size <= scores.size and ranges_hold(ranges, scores[..ranges.size])

        ranges.push(@variance_bounds(answers, scores[ranges.size]))
      },
    )
  } else {
    @gather(
      candidates,
      (surface, batch) => surface.score_ranges(batch, goal),
      answers => {
        invariant ranges.size <= scores.size and ranges_hold(ranges, scores[..ranges.size])

        ranges.push(@improvement_bounds(answers, scores[ranges.size]))
      },
    )
  }

  List.filled_by(candidates.size, i => {
    if @is_known_exactly(candidates[i]) { worthless_range } else { ranges[i] }
  })
}

// Asks each member about the candidates, and passes on the members' answers for each one in turn.
fn Blend.gather<Answer: Plain>(
  self,
  candidates: [List<F64>],
  ask: fn(Surface, [List<F64>]) -> List<Answer> fails Problem,
  receive: fn([Answer]) fails Problem,
) fails Problem {
  @check_locations(candidates)
  for batch in candidates.chunks(batch_size) {
    rows = @members.map(member => ask(member.surface, batch))
    for i in 0..batch.size { receive(rows.map(row => row[i])) }
  }
}

// Members whose periods differ have to agree that a location was measured.
fn Blend.is_known_exactly(self, location: [F64]) -> Bool {
  claim if @was_measured_exactly(location) { result }

  @members.all(member => member.surface.is_known_exactly(location))
}

// Blends predictions whose means are measured from the members' own baselines. The result's is
// measured from the first member's, so that a large baseline can't round their disagreement.
fn Blend.predict_relative(self, answers: [Prediction]) -> Prediction fails Problem {
  moved = List.filled_by(answers.size, i => {
    mean = answers[i].mean + @baseline_gap(i)
    if not mean.is_finite() { fail Problem.out_of_range }
    Prediction { ..answers[i], mean }
  })

  @blended(moved, @anchored_average(moved.map(answer => answer.mean)))
}

fn Blend.baseline_gap(self, index: Size) -> F64 {
  @members[index].surface.baseline() - @members[0].surface.baseline()
}

// Returns how far rounding in the members' predictions could move this score for exploring.
fn Blend.variance_bounds(self, estimates: [Rounded], score: Score) -> ScoreRange fails Problem {
  prediction = @predict_relative(estimates.map(estimate => estimate.prediction))

  // Errors e in the means can move the root of the disagreement by their own standard deviation.
  // For weights w, that's at most the root of 2 Σ w (1 - w) e², which is 0 if there's only one
  // member.
  squares = List.filled_by(estimates.size, i => {
    error = estimates[i].mean_error + F64.epsilon() * @baseline_gap(i).abs()
    2.0 * (1.0 - @members[i].weight) * error * error
  })

  drift = @average(squares).sqrt()
  error = @average(estimates.map(estimate => estimate.variance_error))
    + drift * (2.0 * prediction.disagreement.sqrt() + drift)
  if not error.is_finite() { fail :out_of_range }

  low = Score(max(prediction.variance - error, 0.0).ln())
  high = Score((prediction.variance + error).ln())
  ScoreRange.around(score, low, high)
}

// Each end is the average worth at that end of the members' ranges.
fn Blend.improvement_bounds(self, ranges: [ScoreRange], score: Score) -> ScoreRange {
  low = @average_score(ranges.map(range => range.least))
  high = @average_score(ranges.map(range => range.most))
  ScoreRange.around(score, low, high)
}

// Returns the log of the average worth. The worths themselves are often too small for a float.
fn Blend.average_score(self, scores: [Score]) -> Score {
  top = scores.max() else panic("a blend has a member")
  if not top.is_finite() { return top }
  Score(top + @average(scores.map(score => (score - top).exp())).ln())
}

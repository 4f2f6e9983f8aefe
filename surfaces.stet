// Predicts values between scattered observations, and says how uncertain each prediction is.

pub module

import ./beliefs
import ./doubt
import ./kernel as kernels
import ./members
import ./numerics/ladder
import ./observations as observed { Sample }
import ./problem
import ./surface
import ./tuning

pub type Kernel = kernels.Kernel
pub type Scale = kernels.Scale
pub type ScaleKind = kernels.ScaleKind
pub type Observation = observed.Observation
pub type Surface = surface.Surface
pub type Blend = surface.Blend
pub type Member = surface.Member
pub type Prediction = surface.Prediction
pub type Contribution = surface.Contribution
pub type Goal = surface.Goal
pub type Score = surface.Score
pub type Suggestion = surface.Suggestion
pub type Search = tuning.Search
pub type Problem = problem.Problem

// The amounts of stabilizing noise that are tried, in order. See `Surface.jitter`.
pub const jitter_ladder: List<F64> = ladder.rungs

// Tunes the kernel's scales by marginal likelihood, within any limits that they have, and
// conditions on the observations. The noise is tuned too, unless you give it. `condition` explains
// the noise and the baseline.
pub fn fit(
  observations: [Observation],
  kernel: Kernel,
  noise: F64? = none,
  baseline: F64? = none,
  search: Search = Search {},
) -> Surface fails Problem {
  // Only the free scales change, and the noise if it isn't given.
  claim if succeeds { identical(result.kernel.fixed_part(), kernel.fixed_part()) }
  claim if succeeds {
    identical(result.sample(), Sample.new(observations, baseline))
  }

  claim if succeeds { result.kernel.is_within_limits() }
  claim if succeeds and baseline is some(given) { identical(result.baseline(), given) }
  claim if succeeds and noise is some(known) { identical(result.noise, known) }

  claim if noise is some(known) and condition(observations, kernel, known, baseline) succeeds {
    succeeds or not kernel.is_within_limits()
  }

  claim if fails problem and problem is :fixed_outside_limits(_) | :likelier_outside_limits(_) {
    not kernel.is_within_limits()
  }

  // Whether or not the noise was tuned, the given kernel is no more likely with the same noise.
  claim if succeeds and condition(observations, kernel, result.noise, baseline) returns untuned {
    result.log_likelihood >= untuned.log_likelihood
  }

  // With a known noise, that comparison can always be made.
  claim if succeeds and noise is some(known) {
    condition(observations, kernel, known, baseline) succeeds
  }

  sample = Sample.new(observations, baseline)
  given = Surface.new(sample, kernel, noise else { 0.1 * sample.spread() })
  tuned = tuning.tune(tuning.start_within_limits(given), noise is not none, search)

  // A search that's cut short can end at a noise that suits the given kernel better than its own.
  untuned = Surface.new(sample, kernel, tuned.noise) catch _ { return tuned }
  if untuned.log_likelihood <= tuned.log_likelihood { return tuned }

  // An answer can be neither less likely than the given kernel, nor outside the limits.
  if kernel.stray_scale() is some(scale) { fail :likelier_outside_limits(scale) }
  untuned
}

// Blends several surfaces that the observations leave plausible. Where `fit` takes what it tunes as
// known, this allows for doubt about it, which matters when the observations are few.
pub fn blend(
  observations: [Observation],
  kernel: Kernel,
  noise: F64? = none,
  baseline: F64? = none,
  search: Search = Search {},
) -> Blend fails Problem {
  claim succeeds == (fit(observations, kernel, noise, baseline, search) succeeds)
  claim if fails problem and fit(observations, kernel, noise, baseline, search) fails refusal {
    identical(problem, refusal)
  }

  claim if succeeds {
    every member in result.members { doubt.keeps_given(member.surface, kernel, noise, baseline) }
  }

  claim if succeeds {
    every member in result.members { member.surface.sample().is_of(observations) }
  }

  claim if succeeds {
    every member in result.members { member.surface.kernel.is_within_limits() }
  }

  tuned = fit(observations, kernel, noise, baseline, search)

  if not beliefs.can_judge_scales(tuned.sample(), noise else 0.0) {
    return Blend.new(kernel, [tuned])
  }

  plausible = members.plausible_surfaces(observations, kernel, noise, baseline, tuned, search)
  Blend.new(kernel, if plausible.is_empty() { [tuned] } else { plausible })
}

// Conditions on the observations, and uses the kernel just as it's given. `noise` is the standard
// deviation of a measurement, which is 0 if they're exact. The baseline is the value that's
// expected before seeing any data, and by default it's the average of the observed values, in which
// one whose error is large beside their spread counts for less.
pub fn condition(
  observations: [Observation],
  kernel: Kernel,
  noise: F64,
  baseline: F64? = none,
) -> Surface fails Problem {
  claim if succeeds {
    identical(result.kernel, kernel) and identical(result.noise, noise)
  }

  claim if succeeds and baseline is some(given) { identical(result.baseline(), given) }

  Surface.new(Sample.new(observations, baseline), kernel, noise)
}

// Checks how often `fit` ends on a wrong period, on kinds of data whose likelihood has several high
// peaks. A miss is a log likelihood that's more than 3 below the true period's.

import math { tau }
import random { Rng }
import surfaces { Kernel, Observation }
import ./drawing { between }
import ./misses { Outcome }

const trial_count = 100

// When the readings are taken.
type Schedule =
  | four_visits  // Daily for ten days, every 100 days.
  | any_visits   // Evenly spaced visits, of any number and length.
  | scattered
  | precise  // Evenly spaced over a few cycles, with almost no noise.

type Pattern = one_peak | two_peaks | two_spikes | three_peaks

const kinds: List<(Schedule, Pattern)> = [
  (:four_visits, :one_peak),
  (:any_visits, :one_peak),
  (:scattered, :two_peaks),
  (:scattered, :two_spikes),
  (:four_visits, :two_peaks),
  (:any_visits, :two_peaks),
  (:scattered, :three_peaks),
  (:precise, :two_peaks),
]

fn main() -> u8 {
  var is_passing = true
  for (schedule, pattern) in kinds {
    var rng = random.new(0)
    missed = misses.among(trial_count, () => draw_and_fit(schedule, pattern, edit rng))
    Console.print("{schedule.name}, {pattern.name}: {missed}")
    if missed.are_too_many() { is_passing = false }
  }

  if is_passing { 0 } else { 1 }
}

// Draws a weekly pattern, which may be on a trend and may have a known noise, and a rough guess.
fn draw_and_fit(schedule: Schedule, pattern: Pattern, edit rng: Rng) -> Outcome {
  (start, shift, imbalance) = (7.0 * rng.float(), tau * rng.float(), 0.1 + 0.6 * rng.float())
  slope = if rng.chance(0.3) { between(edit rng, 0.01, 1.0) } else { 0.0 }
  (least, most) = if schedule == :precise { (1e-5, 0.01) } else { (0.02, 0.3) }
  noise = between(edit rng, least, most)
  observations = schedule.days(edit rng).map(day => {
    height = pattern.at(tau * (day - start) / 7.0, shift, imbalance)
    Observation { location: [day], value: height + slope * day + noise * rng.normal() }
  })

  known_noise: F64? = if rng.chance(0.3) { noise } else { none }

  // Half of the guesses are so short that half the period is within their reach too.
  longest = if rng.chance(0.5) { 0.75 } else { 1.5 }
  guess = 7.0 * between(edit rng, 1.0 / 1.5, longest)
  [guessed, told] = [Kernel.periodic(guess), Kernel.periodic(7.0).fixing(:period)].map(season => {
    kernel = if slope > 0.0 { Kernel.linear().plus(season) } else { season }
    surfaces.fit(observations, kernel, known_noise).log_likelihood
  }) else panic("there are two kernels")

  Outcome { actual: guessed, expected: told }
}

fn Schedule.days(self, edit rng: Rng) -> List<F64> {
  match self {
    :four_visits => List.filled_by(40, i => F64(100 * (i / 10) + i % 10))
    :any_visits => {
      (visits, each_visit) = (3 + rng.below(4), 8 + rng.below(4))
      (length, gap) = (between(edit rng, 6.0, 20.0), between(edit rng, 35.0, 365.0))
      List.filled_by(visits * each_visit, i => gap * F64(i / each_visit) + length * rng.float())
    }
    :precise => {
      step = between(edit rng, 0.7, 1.4)
      List.filled_by(40, i => step * F64(i))
    }
    :scattered => {
      width = between(edit rng, 28.0, 280.0)
      List.filled_by(30 + rng.below(30), _ => width * rng.float())
    }
  }
}

// `imbalance` is how much the peaks in a cycle differ, and `shift` varies the shape.
fn Pattern.at(self, angle: F64, shift: F64, imbalance: F64) -> F64 {
  match self {
    :one_peak => angle.sin() + 0.5 * imbalance * (2.0 * angle + shift).sin()
    :two_peaks => (2.0 * angle + shift).sin() + imbalance * angle.sin()
    :three_peaks => (3.0 * angle + shift).sin() + imbalance * angle.sin()
    :two_spikes => {
      (sharpness, across) = (2.0 + shift, angle.cos())
      2.0 * (sharpness * (across - 1.0)).exp()
        + 2.0 * (1.0 - imbalance) * (sharpness * (-across - 1.0)).exp()
    }
  }
}

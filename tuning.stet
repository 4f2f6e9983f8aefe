// Searches for the scales and the noise under which the observations are most likely.

import random { Rng }
import ./kernel { Guess, Guesses }
import ./numerics/ascent
import ./periods
import ./problem { Problem }
import ./surface { Surface }
import ./trial { Trial, is_tuning_of, more_likely }

// How hard to search. One climb starts from the kernel that's given, and with no restarts, that's
// all. Each restart climbs from scales that are guessed from the data. The first takes the middle
// of each guess, and the others use random numbers that the seed fixes. A search with restarts also
// scans for each free period, and if the locations are gathered in sites, it makes one more climb,
// from lengths that suit them. A climb ends at a peak of the likelihood, or after `max_steps`.
pub data Search { restarts: Size = 6, max_steps: Size = 200, seed: u64 = 0 }

// A random restart begins at the most likely of this many draws, which cost far less than a climb.
const draws_per_restart = 4

// Returns where tuning starts, which is this surface with its scales moved within their limits.
internal fn start_within_limits(take given: Surface) -> Surface fails Problem {
  claim if succeeds {
    result.kernel.is_within_limits() and is_tuning_of(result, old given, true)
  }

  claim if (old given).kernel.is_within_limits() { succeeds and identical(result, old given) }

  if given.kernel.stray_scale() is none { return given }

  kernel = given.kernel.moved_within_limits()
  if kernel.stray_scale() is some(fixed) { fail :fixed_outside_limits(fixed) }
  Surface.new(given.sample(), kernel, given.noise)
}

// Returns the most likely surface that the search finds. Unless the noise is known, it's tuned too.
internal fn tune(start: Surface, is_noise_known: Bool, search: Search) -> Surface {
  claim not (result.log_likelihood < start.log_likelihood)
  claim is_tuning_of(result, start, is_noise_known)

  // If every value is at the baseline, the likelihood grows without limit as the amplitudes shrink,
  // and the result would claim to be certain everywhere.
  spread = start.sample().spread()
  if spread == 0.0 { return start }

  given = Trial { surface: start, is_noise_known }
  var best = ascent.climb(more_likely(given, resized(given, spread)), search.max_steps)
  if search.restarts == 0 { return best.surface }

  rough = Guesses.new(start.kernel, start.sample().locations, spread)
  guesses = periods.settle(start, rough, search)
  within_sites = start_within_sites(given, guesses)
  best = more_likely(best, within_sites.map(first => ascent.climb(first, search.max_steps)))

  var rng = random.new(search.seed)
  for restart in 0..search.restarts {
    // No restart loses likelihood, or changes anything that's fixed.
    invariant not (best.height() < start.log_likelihood)
    invariant best.shares_function_with(given)

    trial = if restart == 0 {
      given.with_values(guesses.pick(guess => guess.middle()))
    } else {
      draw_start(given, guesses, edit rng)
    }

    best = more_likely(best, trial.map(first => ascent.climb(first, search.max_steps)))
  }

  periods.try_multiples(best, start.kernel, search.max_steps).surface
}

// Keeps the caller's lengths and periods, but brings the amplitudes to the values' spread. Callers
// often leave those at 1, and a climb from so far off would lose their lengths on the way.
fn resized(given: Trial, spread: F64) -> Trial? {
  kernel = given.surface.kernel
  guesses = kernel.guesses(given.surface.sample().extent(), spread)
  var values = given.values()
  for place, scale in kernel.scales() {
    if scale.kind.sets_size() { values.scales[place] = guesses[place].middle() }
  }

  given.with_values(values)
}

// Returns a start whose lengths suit the sites, or none if there are no sites. From a length that
// suits the distances between them, a climb would take all that varies within one for noise.
fn start_within_sites(given: Trial, guesses: Guesses) -> Trial? {
  claim if result is some(trial) { trial.shares_function_with(given) }

  if guesses.scales.all(guess => guess.sites.is_empty()) { return none }

  given.with_values(guesses.pick(guess => {
    main = guess.sites.max_by(site => site.share) else return guess.middle()
    main.guess.middle()
  }))
}

fn draw_start(given: Trial, guesses: Guesses, edit rng: Rng) -> Trial? {
  claim if result is some(trial) { trial.shares_function_with(given) }

  var best: Trial? = none
  for _ in 0..draws_per_restart {
    drawn = given.with_values(guesses.pick(guess => draw_value(guess, edit rng)))
    best = if best is some(leader) { more_likely(leader, drawn) } else { drawn }
  }

  best
}

// Draws from the guess's own range or from one of its sites', by their shares.
fn draw_value(guess: Guess, edit rng: Rng) -> F64 {
  if not guess.sites.is_empty() {
    var left = rng.float()
    for site in guess.sites {
      left -= site.share
      if left < 0.0 { return site.guess.at(rng.float()) }
    }
  }

  guess.at(rng.float())
}

// Searches for the scales and the noise under which the observations are most likely.

import random { Rng }
import ./kernel { Guess, Guesses, SiteGuess }
import ./numerics/ascent
import ./parameters { Parameters }
import ./periods
import ./problem { Problem }
import ./surface { Surface }
import ./trial { Trial, is_tuning_of, more_likely }

// How hard to search. One climb starts from the kernel that's given, and each restart from scales
// that are guessed from the data, by random numbers that the seed fixes. A climb ends at a peak of
// the likelihood, or after `max_steps`.
pub data Search { restarts: Size = 6, max_steps: Size = 200, seed: u64 = 0 }

// A random restart begins at the most likely of this many draws, which cost far less than a climb.
const draws_per_restart = 4

// Returns where tuning starts, which is this surface with its scales moved within their limits.
internal fn start_within_limits(take given: Surface) -> Surface fails Problem {
  claim if succeeds {
    result.kernel.is_within_limits() and is_tuning_of(result, old given, true)
  }

  claim if (old given).kernel.is_within_limits() { succeeds and identical(result, old given) }

  if given.kernel.stray_scale() is none { return given }

  kernel = given.kernel.moved_within_limits()
  if kernel.stray_scale() is some(fixed) { fail :fixed_outside_limits(fixed) }
  Surface.new(given.sample(), kernel, given.noise)
}

// Returns the most likely surface that the search finds. Unless the noise is known, it's tuned too.
internal fn tune(start: Surface, is_noise_known: Bool, search: Search) -> Surface {
  claim not (result.log_likelihood < start.log_likelihood)
  claim is_tuning_of(result, start, is_noise_known)

  // If every value is at the baseline, the likelihood grows without limit as the amplitudes shrink,
  // and the result would claim to be certain everywhere.
  if start.sample().spread() == 0.0 { return start }

  given = Trial { surface: start, is_noise_known }
  var guesses = Guesses.new(start.kernel, start.sample().extent(), start.sample().spread())
  var best = ascent.climb(more_likely(given, resized(given, guesses)), search.max_steps)
  if search.restarts == 0 { return best.surface }

  guesses = periods.settle(start, guesses, search)
  sites = start.kernel.site_guesses(start.sample().locations)
  within_sites = start_within_sites(given, guesses, sites)
  best = more_likely(best, within_sites.map(first => ascent.climb(first, search.max_steps)))

  var rng = random.new(search.seed)
  for restart in 0..search.restarts {
    // No restart loses likelihood, or changes anything that's fixed.
    invariant not (best.height() < start.log_likelihood)
    invariant best.shares_function_with(given)

    trial = if restart == 0 {
      given.with_values(guesses.pick(guess => guess.at(0.5)))
    } else {
      draw_start(given, guesses, sites, edit rng)
    }

    best = more_likely(best, trial.map(first => ascent.climb(first, search.max_steps)))
  }

  periods.try_multiples(best, start.kernel, search.max_steps).surface
}

// Keeps the caller's lengths and periods, but brings the amplitudes to the size of the values.
// Callers often leave those at 1, and a climb from so far off would lose their lengths on the way.
fn resized(given: Trial, guesses: Guesses) -> Trial? {
  var values = given.values()
  for i, scale in given.surface.kernel.scales() {
    if scale.kind.sets_size() { values.scales[i] = guesses.scales[i].at(0.5) }
  }

  given.with_values(values)
}

// Returns a start whose lengths suit the sites, or none if there are no sites. From a length that
// suits the distances between them, a climb would take all that varies within one for noise.
fn start_within_sites(given: Trial, guesses: Guesses, sites: [List<SiteGuess>]) -> Trial? {
  claim if result is some(trial) { trial.shares_function_with(given) }

  if sites.all(own => own.is_empty()) { return none }

  var values = guesses.pick(guess => guess.at(0.5))
  for place, own in sites {
    if own.max_by(site => site.share) is some(main) { values.scales[place] = main.guess.at(0.5) }
  }

  given.with_values(values)
}

// Draws a length's guess from among its sites' and the one that it has, by their shares.
fn draw_guess(whole: Guess, sites: [SiteGuess], edit rng: Rng) -> Guess {
  if sites.is_empty() { return whole }

  var left = rng.float()
  for site in sites {
    left -= site.share
    if left < 0.0 { return site.guess }
  }

  whole
}

fn draw_start(given: Trial, guesses: Guesses, sites: [List<SiteGuess>], edit rng: Rng) -> Trial? {
  claim if result is some(trial) { trial.shares_function_with(given) }

  var best: Trial? = none
  for _ in 0..draws_per_restart {
    scales = List.filled_by(sites.size, i => {
      draw_guess(guesses.scales[i], sites[i], edit rng).at(rng.float())
    })

    drawn = given.with_values(Parameters { scales, noise: guesses.noise.at(rng.float()) })
    best = if best is some(leader) { more_likely(leader, drawn) } else { drawn }
  }

  best
}

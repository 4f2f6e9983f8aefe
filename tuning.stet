// Searches for the scales and the noise under which the observations are most likely.

import random { Rng }
import ./kernel { Guess, Kernel, SiteGuess }
import ./numerics/ascent
import ./parameters { Parameter, Parameters }
import ./problem { Problem }
import ./surface { Surface }
import ./trial { Trial, is_tuning_of, more_likely }

// How hard to search. One climb starts from the kernel that's given, and each restart from scales
// that are guessed from the data, by random numbers that the seed fixes. A climb ends at a peak of
// the likelihood, or after `max_steps`.
pub data Search { restarts: Size = 6, max_steps: Size = 200, seed: u64 = 0 }

// A random restart begins at the most likely of this many draws, which cost far less than a climb.
const draws_per_restart = 4

// A scan only ranks periods roughly, and observations that come in bursts give a row of peaks that
// are almost equally high. So up to this many runners-up get a climb of this many steps.
const most_rivals = 3
const steps_per_rival = 10

// Periods are compared at this smoothness. A much greater one only sees a sine wave, and overlooks
// a pattern that has several peaks in each cycle. A smaller one lets a wrong period fit the data.
const scan_smoothness = 1.5

// A multiple of a period is tried up to this many times the guess. A guess has to be within a
// factor of about 1.5, and the period that's multiplied may be a little off.
const longest_multiple = 1.6

// Returns where tuning starts, which is this surface with its scales moved within their limits.
internal fn start_within_limits(take given: Surface) -> Surface fails Problem {
  claim if succeeds {
    result.kernel.is_within_limits() and is_tuning_of(result, old given, true)
  }

  claim if (old given).kernel.is_within_limits() { succeeds and identical(result, old given) }

  if given.kernel.stray_scale() is none { return given }

  kernel = given.kernel.moved_within_limits()
  if kernel.stray_scale() is some(fixed) { fail :fixed_outside_limits(fixed) }
  Surface.new(given.sample(), kernel, given.noise)
}

// Returns the most likely surface that the search finds. Unless the noise is known, it's tuned too.
internal fn tune(start: Surface, is_noise_known: Bool, search: Search) -> Surface {
  claim not (result.log_likelihood < start.log_likelihood)
  claim is_tuning_of(result, start, is_noise_known)

  // If every value is at the baseline, the likelihood grows without limit as the amplitudes shrink,
  // and the result would claim to be certain everywhere.
  if start.sample().spread() == 0.0 { return start }

  given = Trial { surface: start, is_noise_known }
  var guesses = guesses_for(start)
  var best = ascent.climb(more_likely(given, resized(given, guesses)), search.max_steps)
  if search.restarts == 0 { return best.surface }

  guesses = choose_alternatives(given, guesses, search)
  sites = start.kernel.site_guesses(start.sample().locations)
  within_sites = start_within_sites(given, guesses, sites)
  best = more_likely(best, within_sites.map(first => ascent.climb(first, search.max_steps)))

  var rng = random.new(search.seed)
  for restart in 0..search.restarts {
    // No restart loses likelihood, or changes anything that's fixed.
    invariant not (best.height() < start.log_likelihood)
    invariant best.shares_function_with(given)

    trial = if restart == 0 {
      given.with_values(guesses.pick(guess => guess.at(0.5)))
    } else {
      draw_start(given, guesses, sites, edit rng)
    }

    best = more_likely(best, trial.map(first => ascent.climb(first, search.max_steps)))
  }

  try_multiples(best, start.kernel, search.max_steps).surface
}

// A pattern with two or three unequal peaks in each cycle can pass for one with a half or two
// thirds of its period. So this climbs from those multiples, if they're close enough to the guess.
fn try_multiples(take tuned: Trial, given: Kernel, max_steps: Size) -> Trial {
  claim not (result.height() < (old tuned).height())
  claim result.shares_function_with(old tuned)

  var best = tuned
  for place, guess in given.scales() {
    if guess.kind != :period or guess.is_fixed { continue }
    for multiple in [2.0, 1.5] {
      // The smoothness comes next. It's relative to the period, so this keeps the peaks' width.
      var values = best.values()
      values.scales[place] *= multiple
      values.scales[place + 1] /= multiple
      if values.scales[place] > longest_multiple * guess.value { continue }

      start = best.with_values(values)
      best = challenged(best, start, max_steps)
    }
  }

  best
}

// A guess for each parameter.
type Guesses { scales: List<Guess>, noise: Guess }

fn guesses_for(surface: Surface) -> Guesses {
  spread = surface.sample().spread()
  Guesses {
    scales: surface.kernel.guesses(surface.sample().extent(), spread),
    noise: Guess { low: spread / 100.0, high: spread / 2.0 },
  }
}

// Takes a value from each guess.
fn Guesses.pick(self, choose: fn(Guess) -> F64) -> Parameters {
  Parameters { scales: @scales.map(guess => choose(guess)), noise: choose(@noise) }
}

// Keeps the caller's lengths and periods, but brings the amplitudes to the size of the values.
// Callers often leave those at 1, and a climb from so far off would lose their lengths on the way.
fn resized(given: Trial, guesses: Guesses) -> Trial? {
  var values = given.values()
  for i, scale in given.surface.kernel.scales() {
    if scale.kind.sets_size() { values.scales[i] = guesses.scales[i].at(0.5) }
  }

  given.with_values(values)
}

// Settles each guess that has alternatives on the most likely of them.
fn choose_alternatives(given: Trial, take guesses: Guesses, search: Search) -> Guesses {
  if guesses.scales.all(guess => guess.alternatives.is_empty()) { return guesses }

  stiffest = stiffest_trial(given.surface, guesses) else return guesses

  // A trend can be most of the values' spread, and that much noise would drown a season. So the
  // noise and the seasons shrink together, to the size of what the other parts leave unexplained.
  var noise_and_seasons: List<Parameter> = [:noise], lengths = List<List<Parameter>>()
  for i, scale in given.surface.kernel.scales() {
    if guesses.scales[i].is_season { noise_and_seasons.push(:scale(i)) }
    if scale.kind == :length { lengths.push([:scale(i)]) }
  }

  var found = scan(shrunk(stiffest, [noise_and_seasons]), guesses, search)

  // A trend that winds needs a shorter length. That waits until the seasons have had their chance,
  // since a short length would explain them too. The second scan also finds a season that a
  // stronger one hid from the first.
  scanned = found.at_best_periods(guesses)
  looser = shrunk(scanned, [noise_and_seasons] + lengths)
  if looser.height() > scanned.height() { found = scan(looser, guesses, search) }

  for rival in found.rivals {
    start = found.at_best_periods(guesses).with_scale(rival.place, rival.period)
    found.best = challenged(found.best, start, search.max_steps)
  }

  chosen = found.best.values()
  for i, edit guess in guesses.scales {
    if not guess.alternatives.is_empty() {
      guess = Guess { low: chosen.scales[i], high: chosen.scales[i] }
    }
  }

  guesses
}

// Returns where periods are first compared. That's the high end of the guesses, where the kernel is
// stiffest and the noise is greatest, even if the real noise is known. Otherwise a wrong period
// could bend to fit the data, and beat one that's only a little off.
fn stiffest_trial(given: Surface, guesses: Guesses) -> Trial? {
  values = List.filled_by(guesses.scales.size, i => {
    if given.kernel.scales()[i].kind == :smoothness {
      scan_smoothness
    } else {
      guesses.scales[i].high
    }
  })

  // The smoothness stays fixed in the climbs too. If it could shrink, a period could slide to a
  // whole number of the steps between evenly spaced observations, where any jagged shape repeats.
  kernel = given.kernel.with_values(values).fixing(:smoothness)
  surface = try Surface.attempt(given.sample(), kernel, guesses.noise.high)
  Trial { surface, is_noise_known: false }
}

// Halves all the values in one of the groups, for as long as that gains any likelihood. An earlier
// group comes first.
fn shrunk(take trial: Trial, groups: [List<Parameter>]) -> Trial {
  var best = trial, next = 0
  while next < groups.size {
    var values = best.values()
    for parameter in groups[next] { values.set(parameter, values.get(parameter) / 2.0) }
    (before, halved) = (best.height(), best.with_values(values))
    best = more_likely(best, halved)
    next = if best.height() > before { 0 } else { next + 1 }
  }

  best
}

// A scan compares periods with the other scales at `lenient`, and then climbs to the `best`.
type Scan { lenient: Trial, best: Trial, rivals: List<Rival> }

// A period that a scan ranked lower, and its place among the scales.
type Rival { place: Size, period: F64 }

// Tries each guess that has alternatives, and all of those, taking one scale at a time.
fn scan(take trial: Trial, guesses: Guesses, search: Search) -> Scan {
  var lenient = trial, rivals = List<Rival>()
  for place, guess in guesses.scales {
    if guess.alternatives.is_empty() { continue }
    peaks = peaks_among([guess.high] + guess.alternatives, period => {
      lenient.with_scale(place, period)?.height() else -F64.infinity()
    })

    highest = peaks.first() else continue
    moved = lenient.with_scale(place, highest.period)
    lenient = more_likely(lenient, moved)

    // A caller who asks for few restarts wants a quick search.
    for peak in peaks[1..].first_items(min(most_rivals, search.restarts)) {
      rivals.push(Rival { place, period: peak.period })
    }
  }

  // The highest can still be a little off its peak, which dwarfs a small known noise.
  Scan { best: ascent.climb(lenient, search.max_steps), lenient, rivals }
}

type Peak { period: F64, height: F64 }

// Returns the peaks among periods that are evenly spaced in frequency, with the highest first.
fn peaks_among(periods: [F64], height_at: fn(F64) -> F64) -> List<Peak> {
  ordered = periods.sorted()
  heights = ordered.map(period => height_at(period))
  var peaks = List<Peak>()
  for i, height in heights {
    left = heights.get(i - 1) else -F64.infinity()
    right = heights.get(i + 1) else -F64.infinity()
    if not (left < height and height >= right) { continue }

    // Falling between two of the periods can cost a peak more than being the wrong one would. So
    // it's measured again, at the top of the parabola through these three heights.
    var peak = Peak { period: ordered[i], height }
    if left.is_finite() and right.is_finite() {
      shift = 0.5 * (right - left) / (2.0 * height - left - right)
      period = 1.0 / ((1.0 - shift) / ordered[i] + shift / ordered[i + 1])
      top = Peak { period, height: height_at(period) }
      if top.height > height { peak = top }
    }

    peaks.push(peak)
  }

  peaks.sorted_by(peak => -peak.height)
}

// Returns the best periods so far, with the other scales as lenient as they were.
fn Scan.at_best_periods(self, guesses: Guesses) -> Trial {
  var values = @lenient.values()
  for i, value in @best.values().scales {
    if not guesses.scales[i].alternatives.is_empty() { values.scales[i] = value }
  }

  @lenient.with_values(values) else @lenient
}

// Gives a rival period a short climb. If it passes the leader, it climbs on and takes its place.
fn challenged(take leader: Trial, take rival: Trial?, max_steps: Size) -> Trial {
  claim not (result.height() < (old leader).height())
  claim identical(result, old leader)
    or (old rival is some(start) and result.shares_function_with(start))

  climbed = ascent.climb(rival else return leader, min(steps_per_rival, max_steps))
  if climbed.height() < leader.height() { return leader }
  more_likely(leader, ascent.climb(climbed, max_steps))
}

// Returns a start whose lengths suit the sites, or none if there are no sites. From a length that
// suits the distances between them, a climb would take all that varies within one for noise.
fn start_within_sites(given: Trial, guesses: Guesses, sites: [List<SiteGuess>]) -> Trial? {
  claim if result is some(trial) { trial.shares_function_with(given) }

  if sites.all(own => own.is_empty()) { return none }

  var values = guesses.pick(guess => guess.at(0.5))
  for place, own in sites {
    if own.max_by(site => site.share) is some(main) { values.scales[place] = main.guess.at(0.5) }
  }

  given.with_values(values)
}

// Draws a length's guess from among its sites' and the one that it has, by their shares.
fn draw_guess(whole: Guess, sites: [SiteGuess], edit rng: Rng) -> Guess {
  if sites.is_empty() { return whole }

  var left = rng.float()
  for site in sites {
    left -= site.share
    if left < 0.0 { return site.guess }
  }

  whole
}

fn draw_start(given: Trial, guesses: Guesses, sites: [List<SiteGuess>], edit rng: Rng) -> Trial? {
  claim if result is some(trial) { trial.shares_function_with(given) }

  var best: Trial? = none
  for _ in 0..draws_per_restart {
    scales = List.filled_by(sites.size, i => {
      draw_guess(guesses.scales[i], sites[i], edit rng).at(rng.float())
    })

    drawn = given.with_values(Parameters { scales, noise: guesses.noise.at(rng.float()) })
    best = if best is some(leader) { more_likely(leader, drawn) } else { drawn }
  }

  best
}

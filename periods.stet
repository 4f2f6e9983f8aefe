// Searches for the periods that are free. A period's likelihood has many narrow peaks, and a climb
// only finds the one that it starts on. So tuning's restarts begin from the periods that `settle`
// finds by a scan, and `try_multiples` comes after them.

import ./extent { Extent }
import ./kernel { Guesses, Kernel, Scale, exactly }
import ./numerics/ascent
import ./parameters { Parameter }
import ./surface { Surface }
import ./trial { Trial, more_likely }
import ./tuning { Search }

// However few the observations are, the scan for a period may try this many on each side of the
// guess, which is enough for 500 cycles. Each costs a factoring, so there has to be a limit.
const least_scan = 1000

// A scan only ranks periods roughly, and observations that come in bursts give a row of peaks that
// are almost equally high. So up to this many runners-up get a climb of this many steps.
const most_rivals = 3
const steps_per_rival = 10

// Periods are compared at this smoothness. A much greater one only sees a sine wave, and overlooks
// a pattern that has several peaks in each cycle. A smaller one lets a wrong period fit the data.
const scan_smoothness = 1.5

// A multiple of a period is tried up to this many times the guess. A guess has to be within a
// factor of about 1.5, and the period that's multiplied may be a little off.
const longest_multiple = 1.6

// Returns the guesses, with each free period's narrowed to the most likely one that a scan finds.
internal fn settle(given: Surface, take guesses: Guesses, search: Search) -> Guesses {
  choices = choices_for(given.kernel, given.sample().extent())
  if choices.is_empty() { return guesses }

  stiffest = stiffest_trial(given, guesses) else return guesses

  // A trend can be most of the values' spread, and that much noise would drown a season. So the
  // noise and the seasons shrink together, to the size of what the other parts leave unexplained.
  sizes = noise_and_amplitudes(given.kernel, guesses)
  var found = scan(shrunk(stiffest, [sizes]), choices, search)

  // A trend that winds needs a shorter length. That waits until the seasons have had their chance,
  // since a short length would explain them too. The second scan also finds a season that a
  // stronger one hid from the first.
  scanned = found.at_best_periods(choices)
  looser = shrunk(scanned, [sizes] + each_length(given.kernel))
  if looser.height() > scanned.height() { found = scan(looser, choices, search) }

  for rival in found.rivals {
    start = found.at_best_periods(choices).with_scale(rival.place, rival.period)
    found.best = challenged(found.best, start, search.max_steps)
  }

  chosen = found.best.values()
  for choice in choices {
    guesses.scales[choice.place] = exactly(chosen.scales[choice.place])
  }

  guesses
}

// A pattern with two or three unequal peaks in each cycle can pass for one with a half or two
// thirds of its period. So this climbs from those multiples, if they're close enough to the guess.
internal fn try_multiples(take tuned: Trial, given: Kernel, max_steps: Size) -> Trial {
  claim not (result.height() < (old tuned).height())
  claim result.shares_function_with(old tuned)

  var best = tuned
  for season in given.seasons() {
    longest = longest_multiple * given.scales()[season.period].value
    for multiple in [2.0, 1.5] {
      // The smoothness is relative to the period, so this keeps the peaks' width.
      var values = best.values()
      values.scales[season.period] *= multiple
      values.scales[season.smoothness] /= multiple
      if values.scales[season.period] > longest { continue }

      start = best.with_values(values)
      best = challenged(best, start, max_steps)
    }
  }

  best
}

// The periods to choose from for the scale at one place, starting with the one that was given.
type Choice { place: Size, periods: List<F64> }

// Returns a choice for each free period, unless its span or its limits leave no other to try.
fn choices_for(kernel: Kernel, extent: Extent) -> List<Choice> {
  kernel.seasons().filter_map(season => {
    given = kernel.scales()[season.period]
    span = kernel.spans(extent)[season.period]
    others = allowed_among(nearby_periods(given.value, span, max(extent.count, least_scan)), given)
    if others.is_empty() { return none }
    Choice { place: season.period, periods: [given.value] + others }
  })
}

// Returns periods within a factor of 1.5 of this one, which stops short of its half and its double.
// The nearest come first, and each drifts from the last by a quarter of a cycle over the span, so
// that no peak falls between them. There are at most `max_each_way` shorter and longer ones.
fn nearby_periods(period: F64, span: F64, max_each_way: Size) -> List<F64> {
  var periods = List<F64>()
  for step in 1..=max_each_way {
    drift = F64(step) * period / (4.0 * span)
    for speed in [1.0 + drift, 1.0 - drift] {
      if 1.0 / 1.5 <= speed <= 1.5 { periods.push(period / speed) }
    }
  }

  periods
}

// Leaves out the values that are beyond a limit, and has that limit stand for them all.
fn allowed_among(values: [F64], scale: Scale) -> List<F64> {
  var allowed = List<F64>()
  for value in values {
    nearest = scale.nearest_allowed(value)
    if nearest == value or not (nearest == scale.value or allowed.has(nearest)) {
      allowed.push(nearest)
    }
  }

  allowed
}

// Returns where periods are first compared. That's the high end of the guesses, where the kernel is
// stiffest and the noise is greatest, even if the real noise is known. Otherwise a wrong period
// could bend to fit the data, and beat one that's only a little off.
fn stiffest_trial(given: Surface, guesses: Guesses) -> Trial? {
  values = List.filled_by(guesses.scales.size, i => {
    if given.kernel.scales()[i].kind == :smoothness {
      scan_smoothness
    } else {
      guesses.scales[i].high
    }
  })

  // The smoothness stays fixed in the climbs too. If it could shrink, a period could slide to a
  // whole number of the steps between evenly spaced observations, where any jagged shape repeats.
  kernel = given.kernel.with_values(values).fixing(:smoothness)
  surface = try Surface.attempt(given.sample(), kernel, guesses.noise.high)
  Trial { surface, is_noise_known: false }
}

// Returns the noise and the seasons' amplitudes, apart from any that there was no size to guess at.
fn noise_and_amplitudes(kernel: Kernel, guesses: Guesses) -> List<Parameter> {
  var group: List<Parameter> = [:noise]
  for season in kernel.seasons() {
    guess = guesses.scales[season.amplitude]
    if guess.low < guess.high { group.push(:scale(season.amplitude)) }
  }

  group
}

// Returns each length as a group of its own.
fn each_length(kernel: Kernel) -> List<List<Parameter>> {
  var groups = List<List<Parameter>>()
  for place, scale in kernel.scales() {
    if scale.kind == :length { groups.push([:scale(place)]) }
  }

  groups
}

// Halves all the values in one of the groups, for as long as that gains any likelihood. An earlier
// group comes first.
fn shrunk(take trial: Trial, groups: [List<Parameter>]) -> Trial {
  var best = trial, next = 0
  while next < groups.size {
    var values = best.values()
    for parameter in groups[next] { values.set(parameter, values.get(parameter) / 2.0) }
    (before, halved) = (best.height(), best.with_values(values))
    best = more_likely(best, halved)
    next = if best.height() > before { 0 } else { next + 1 }
  }

  best
}

// A scan compares periods with the other scales at `lenient`, and then climbs to the `best`.
type Scan { lenient: Trial, best: Trial, rivals: List<Rival> }

// A period that a scan ranked lower, and its place among the scales.
type Rival { place: Size, period: F64 }

// Tries all the periods of each choice, taking one choice at a time.
fn scan(take trial: Trial, choices: [Choice], search: Search) -> Scan {
  var lenient = trial, rivals = List<Rival>()
  for choice in choices {
    place = choice.place
    peaks = peaks_among(choice.periods, period => {
      lenient.with_scale(place, period)?.height() else -F64.infinity()
    })

    highest = peaks.first() else continue
    moved = lenient.with_scale(place, highest.period)
    lenient = more_likely(lenient, moved)

    // A caller who asks for few restarts wants a quick search.
    for peak in peaks[1..].first_items(min(most_rivals, search.restarts)) {
      rivals.push(Rival { place, period: peak.period })
    }
  }

  // The highest can still be a little off its peak, which dwarfs a small known noise.
  Scan { best: ascent.climb(lenient, search.max_steps), lenient, rivals }
}

// Returns the best periods so far, with the other scales as lenient as they were.
fn Scan.at_best_periods(self, choices: [Choice]) -> Trial {
  var values = @lenient.values()
  best = @best.values()
  for choice in choices { values.scales[choice.place] = best.scales[choice.place] }
  @lenient.with_values(values) else @lenient
}

type Peak { period: F64, height: F64 }

// Returns the peaks among periods that are evenly spaced in frequency, with the highest first.
fn peaks_among(periods: [F64], height_at: fn(F64) -> F64) -> List<Peak> {
  ordered = periods.sorted()
  heights = ordered.map(period => height_at(period))
  var peaks = List<Peak>()
  for i, height in heights {
    left = heights.get(i - 1) else -F64.infinity()
    right = heights.get(i + 1) else -F64.infinity()
    if not (left < height and height >= right) { continue }

    // Falling between two of the periods can cost a peak more than being the wrong one would. So
    // it's measured again, at the top of the parabola through these three heights.
    var peak = Peak { period: ordered[i], height }
    if left.is_finite() and right.is_finite() {
      shift = 0.5 * (right - left) / (2.0 * height - left - right)
      period = 1.0 / ((1.0 - shift) / ordered[i] + shift / ordered[i + 1])
      top = Peak { period, height: height_at(period) }
      if top.height > height { peak = top }
    }

    peaks.push(peak)
  }

  peaks.sorted_by(peak => -peak.height)
}

// Gives a rival period a short climb. If it passes the leader, it climbs on and takes its place.
fn challenged(take leader: Trial, take rival: Trial?, max_steps: Size) -> Trial {
  claim not (result.height() < (old leader).height())
  claim identical(result, old leader)
    or (old rival is some(start) and result.shares_function_with(start))

  climbed = ascent.climb(rival else return leader, min(steps_per_rival, max_steps))
  if climbed.height() < leader.height() { return leader }
  more_likely(leader, ascent.climb(climbed, max_steps))
}

// What a blend assumes about each scale, before it looks at the likelihood. README.md lists these.

import ./extent { Extent }
import ./kernel { Guess, Guesses, Kernel, Scale, SiteGuess }
import ./observations { Sample }

// The beliefs overlook a reading whose error is over this many times the size of the values.
const worthless_error = 1000.0

// A scale is expected to be near `center`. Its coordinate is how many widths its log is from there.
// It may be near one of the `other_centers` instead.
internal data Belief {
  center: F64,
  width: F64 = 1.0,
  tails: Tails,
  other_centers: List<OtherCenter> = [],
}

// This one takes a share of the belief, and `center` has what the others leave of 1.
internal data OtherCenter { coordinate: F64, share: F64 }

// A light tail is normal, and a heavy one is Student's t with 3 degrees of freedom.
internal type Tails = light | heavy_below | heavy

internal fn Belief.value_at(self, coordinate: F64) -> F64 { @center * (@width * coordinate).exp() }

internal fn Belief.coordinate_of(self, value: F64) -> F64 { (value.ln() - @center.ln()) / @width }

internal fn Belief.ln_density(self, coordinate: F64) -> F64 {
  own = @tails.ln_density(coordinate)
  if @other_centers.is_empty() { return own }

  var density = (1.0 - @other_centers.sum(other => other.share)) * own.exp()
  for other in @other_centers {
    density += other.share * @tails.ln_density(coordinate - other.coordinate).exp()
  }

  density.ln()
}

fn Tails.ln_density(self, coordinate: F64) -> F64 {
  is_heavy = match self {
    :light => false
    :heavy_below => coordinate < 0.0
    :heavy => true
  }

  square = coordinate * coordinate
  if is_heavy { -2.0 * (square / 3.0).log1p() } else { -0.5 * square }
}

// Returns the belief about an unknown noise, for values that vary by about `size`.
internal fn about_noise(size: F64) -> Belief { Belief { center: size / 4.0, tails: :heavy_below } }

// Returns a belief for each scale, if the surface is to vary by about `size` over the locations.
internal fn about_scales(kernel: Kernel, locations: [List<F64>], size: F64) -> List<Belief> {
  (scales, spans) = (kernel.scales(), kernel.spans(Extent.of(locations)))
  guesses = Guesses.new(kernel, locations, size).scales
  List.filled_by(scales.size, place => about_scale(scales[place], guesses[place], spans[place]))
}

fn about_scale(scale: Scale, guess: Guess, span: F64) -> Belief {
  // A tail that reached the limits from far outside would crowd the members at the nearer one.
  center = scale.nearest_allowed(guess.middle())

  // A part may well be faint. But a heavy upper tail would let a rare, huge member dominate.
  if scale.kind.sets_size() { return Belief { center, tails: :heavy_below } }
  if scale.kind != :period {
    return Belief { center, tails: :heavy }.allowing_for(guess.sites, scale)
  }

  // A period only drifts by about a quarter of a cycle over the span, so it stays on its peak.
  Belief { center, width: min(0.2, center / (4.0 * span)), tails: :light }
}

// Returns this belief about a length, with a share of it moved to what each site suggests.
fn Belief.allowing_for(self, sites: [SiteGuess], scale: Scale) -> Belief {
  other_centers = sites.map(site => OtherCenter {
    coordinate: @coordinate_of(scale.nearest_allowed(site.guess.middle())),
    share: site.share,
  })

  Belief { ..self, other_centers }
}

// Returns how far the surface might vary, which is the values' spread and what noise could hide.
internal fn size_of(sample: Sample, noise: F64, is_baseline_known: Bool) -> F64 {
  errors = sample.errors.sorted()
  scatter = sample.spread().hypot(noise)

  // With no baseline to compare it with, the best reading shows no variation without a second, so
  // it's the second's error that could hide some. A worthless second mustn't set the size, though.
  error = if is_baseline_known { errors[0] } else { errors.get(1) else errors[0] }
  scatter.hypot(min(error, greatest_useful_error(scatter, errors[0])))
}

// Whether the readings have a size by which to judge the scales. If their values don't vary, that
// takes a noise or errors, and a second reading that's good enough to compare with the best.
internal fn can_judge_scales(sample: Sample, noise: F64) -> Bool {
  if sample.spread() > 0.0 { return true }

  [least, second, ..] = sample.errors.sorted() else return false
  greatest = greatest_useful_error(noise, least)
  greatest > 0.0 and second <= greatest
}

// Returns how large the second best reading's error can be before it's worthless. This can't go by
// `size_of`, which has that very error in it, and so would grow to excuse it. It goes by the least
// error instead. If that and the scatter are 0, nothing but the units would tell a real error from
// a worthless one, so none is useful.
fn greatest_useful_error(scatter: F64, least_error: F64) -> F64 {
  worthless_error * scatter.hypot(least_error)
}

// Returns the locations of the readings that aren't worthless, for values of this size.
internal fn telling_locations(sample: Sample, size: F64) -> List<List<F64>> {
  var telling = List<List<F64>>()
  for i, location in sample.locations {
    if sample.errors[i] <= worthless_error * size { telling.push(location) }
  }

  telling
}

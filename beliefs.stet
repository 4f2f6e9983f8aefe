// What a blend assumes about each scale, before it looks at the likelihood. README.md lists these.

import ./extent { Extent }
import ./kernel { Guess, Guesses, Kernel, Scale, SiteGuess }

// A scale is expected to be near `center`. Its coordinate is how many widths its log is from there.
// It may be near one of the `other_centers` instead.
internal data Belief {
  center: F64,
  width: F64 = 1.0,
  tails: Tails,
  other_centers: List<OtherCenter> = [],
}

// This one takes a share of the belief, and `center` has what the others leave of 1.
internal data OtherCenter { coordinate: F64, share: F64 }

// A light tail is normal, and a heavy one is Student's t with 3 degrees of freedom.
internal type Tails = light | heavy_below | heavy

internal fn Belief.value_at(self, coordinate: F64) -> F64 { @center * (@width * coordinate).exp() }

internal fn Belief.coordinate_of(self, value: F64) -> F64 { (value.ln() - @center.ln()) / @width }

internal fn Belief.ln_density(self, coordinate: F64) -> F64 {
  own = @tails.ln_density(coordinate)
  if @other_centers.is_empty() { return own }

  var density = (1.0 - @other_centers.sum(other => other.share)) * own.exp()
  for other in @other_centers {
    density += other.share * @tails.ln_density(coordinate - other.coordinate).exp()
  }

  density.ln()
}

fn Tails.ln_density(self, coordinate: F64) -> F64 {
  is_heavy = match self {
    :light => false
    :heavy_below => coordinate < 0.0
    :heavy => true
  }

  square = coordinate * coordinate
  if is_heavy { -2.0 * (square / 3.0).log1p() } else { -0.5 * square }
}

// Returns the belief about an unknown noise, for values that vary by about `size`.
internal fn about_noise(size: F64) -> Belief { Belief { center: size / 4.0, tails: :heavy_below } }

// Returns a belief for each scale, if the surface is to vary by about `size` over the locations.
internal fn about_scales(kernel: Kernel, locations: [List<F64>], size: F64) -> List<Belief> {
  (scales, spans) = (kernel.scales(), kernel.spans(Extent.of(locations)))
  guesses = Guesses.new(kernel, locations, size).scales
  List.filled_by(scales.size, place => about_scale(scales[place], guesses[place], spans[place]))
}

fn about_scale(scale: Scale, guess: Guess, span: F64) -> Belief {
  // A tail that reached the limits from far outside would crowd the members at the nearer one.
  center = scale.nearest_allowed(guess.middle())

  // A part may well be faint. But a heavy upper tail would let a rare, huge member dominate.
  if scale.kind.sets_size() { return Belief { center, tails: :heavy_below } }
  if scale.kind != :period {
    return Belief { center, tails: :heavy }.allowing_for(guess.sites, scale)
  }

  // A period only drifts by about a quarter of a cycle over the span, so it stays on its peak.
  Belief { center, width: min(0.2, center / (4.0 * span)), tails: :light }
}

// Returns this belief about a length, with a share of it moved to what each site suggests.
fn Belief.allowing_for(self, sites: [SiteGuess], scale: Scale) -> Belief {
  other_centers = sites.map(site => OtherCenter {
    coordinate: @coordinate_of(scale.nearest_allowed(site.guess.middle())),
    share: site.share,
  })

  Belief { ..self, other_centers }
}

// What a blend assumes about each scale, before it looks at the likelihood. README.md lists these.

part of kernel

// A scale is expected to be near `center`. Its coordinate is how many widths its log is from there.
// It may be near one of the `other_centers` instead.
internal data Belief {
  center: F64,
  width: F64 = 1.0,
  tails: Tails,
  other_centers: List<OtherCenter> = [],
}

// This one takes a share of the belief, and `center` has what the others leave of 1.
internal data OtherCenter { coordinate: F64, share: F64 }

// A light tail is normal, and a heavy one is Student's t with 3 degrees of freedom.
internal type Tails = light | heavy_below | heavy

internal fn Belief.value_at(self, coordinate: F64) -> F64 { @center * (@width * coordinate).exp() }

internal fn Belief.coordinate_of(self, value: F64) -> F64 { (value.ln() - @center.ln()) / @width }

internal fn Belief.ln_density(self, coordinate: F64) -> F64 {
  own = @tails.ln_density(coordinate)
  if @other_centers.is_empty() { return own }

  var density = (1.0 - @other_centers.sum(other => other.share)) * own.exp()
  for other in @other_centers {
    density += other.share * @tails.ln_density(coordinate - other.coordinate).exp()
  }

  density.ln()
}

fn Tails.ln_density(self, coordinate: F64) -> F64 {
  is_heavy = match self {
    :light => false
    :heavy_below => coordinate < 0.0
    :heavy => true
  }

  if is_heavy { -2.0 * (square(coordinate) / 3.0).log1p() } else { -0.5 * square(coordinate) }
}

// Returns this belief about a length, with a share of it moved to what each site suggests.
internal fn Belief.allowing_for(self, sites: [SiteGuess], scale: Scale) -> Belief {
  other_centers = sites.map(site => OtherCenter {
    coordinate: @coordinate_of(scale.nearest_allowed(site.guess.at(0.5))),
    share: site.share,
  })

  Belief { ..self, other_centers }
}

// Returns the belief about an unknown noise, for values that vary by about `size`.
internal fn noise_belief(size: F64) -> Belief { Belief { center: size / 4.0, tails: :heavy_below } }

// Returns a belief for each scale, if the surface is to vary by about `size` over the extent.
internal fn Kernel.beliefs(self, extent: Extent, size: F64) -> List<Belief> {
  (scales, guesses) = (@scales(), @guesses(extent, size))
  spans = @spans(extent)
  List.filled_by(scales.size, place => Belief.about(scales[place], guesses[place], spans[place]))
}

fn Belief.about(scale: Scale, guess: Guess, span: F64) -> Belief {
  // A tail that reached the limits from far outside would crowd the members at the nearer one.
  center = scale.nearest_allowed(guess.at(0.5))

  // A part may well be faint. But a heavy upper tail would let a rare, huge member dominate.
  if scale.kind.sets_size() { return Belief { center, tails: :heavy_below } }
  if scale.kind != :period { return Belief { center, tails: :heavy } }

  // A period only drifts by about a quarter of a cycle over the span, so it stays on its peak.
  Belief { center, width: min(0.2, center / (4.0 * span)), tails: :light }
}

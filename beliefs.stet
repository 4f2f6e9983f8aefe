// What a blend assumes about each scale, before it looks at the likelihood. README.md lists these.

part of kernel

// A scale is expected to be near `center`. Its coordinate is how many widths its log is from there.
// It may be near one of the `other_centers` instead.
internal data Belief {
  center: F64,
  width: F64 = 1.0,
  tails: Tails,
  other_centers: List<OtherCenter> = [],
}

// This one takes a share of the belief, and `center` has what the others leave of 1.
internal data OtherCenter { coordinate: F64, share: F64 }

// A light tail is normal, and a heavy one is Student's t with 3 degrees of freedom.
internal type Tails = light | heavy_below | heavy

internal fn Belief.value_at(self, coordinate: F64) -> F64 { @center * (@width * coordinate).exp() }

internal fn Belief.coordinate_of(self, value: F64) -> F64 { (value.ln() - @center.ln()) / @width }

internal fn Belief.ln_density(self, coordinate: F64) -> F64 {
  own = @tails.ln_density(coordinate)
  if @other_centers.is_empty() { return own }

  var density = (1.0 - @other_centers.sum(other => other.share)) * own.exp()
  for other in @other_centers {
    density += other.share * @tails.ln_density(coordinate - other.coordinate).exp()
  }

  density.ln()
}

fn Tails.ln_density(self, coordinate: F64) -> F64 {
  is_heavy = match self {
    :light => false
    :heavy_below => coordinate < 0.0
    :heavy => true
  }

  if is_heavy { -2.0 * (square(coordinate) / 3.0).log1p() } else { -0.5 * square(coordinate) }
}

// Returns this belief about a length, with a share of it moved to what each site suggests.
internal fn Belief.allowing_for(self, sites: [SiteGuess], scale: Scale) -> Belief {
  other_centers = sites.map(site => OtherCenter {
    coordinate: @coordinate_of(scale.nearest_allowed(site.guess.at(0.5))),
    share: site.share,
  })

  Belief { ..self, other_centers }
}

// Returns the belief about an unknown noise, for values that vary by about `size`.
internal fn noise_belief(size: F64) -> Belief { Belief { center: size / 4.0, tails: :heavy_below } }

// Returns a belief for each scale, if the surface is to vary by about `size` over the extent.
internal fn Kernel.beliefs(self, extent: Extent, size: F64) -> List<Belief> {
  match @form {
    :basic(basic) => basic.beliefs(extent, size)
    :sum(parts) => parts.flat_map(part => part.beliefs(extent, size))
    :product(factors) => {
      shares = shares_of(factors, extent, size)
      List.filled_by(factors.size, i => factors[i].beliefs(extent, shares[i])).flatten()
    }
  }
}

// Splits a product's size among its factors. One that has a fixed scale keeps the size that this
// gives it. One whose limits rule out its share is held at a size that they allow.
fn shares_of(factors: [Kernel], extent: Extent, size: F64) -> List<F64> {
  limits = factors.map(factor => factor.size_limits(extent))
  growing_count = factors.count(factor => factor.can_grow(extent))
  var held_sizes = factors.map(factor => factor.fixed_size(extent))
  var shares = shares_beside(held_sizes, growing_count, size)

  // Holding one factor changes the others' shares, which may take another past its own limits.
  for _ in factors {
    for i, (least, greatest) in limits {
      if held_sizes[i] is none and (shares[i] < least or shares[i] > greatest) {
        // At the very limit, it could only stray one way, and the product would be off center.
        margin = min((1.0).exp(), (greatest / least).sqrt())
        held_sizes[i] = if shares[i] < least { least * margin } else { greatest / margin }
        shares = shares_beside(held_sizes, growing_count, size)
      }
    }
  }

  shares
}

// The factors that aren't held share what the others leave. If all are held, those that still have
// a part that can grow have to make it up.
fn shares_beside(held_sizes: [F64?], growing_count: Size, size: F64) -> List<F64> {
  var left = size, free_count = 0
  for held_size in held_sizes {
    if held_size is some(own) { left /= own } else { free_count += 1 }
  }

  held_sizes.map(held_size => {
    own = held_size else return left.pow(1.0 / F64(free_count))
    if free_count == 0 { own * left.pow(1.0 / F64(max(growing_count, 1))) } else { own }
  })
}

// Whether some scale that sets the surface's size may be as large as it needs to be.
fn Kernel.can_grow(self, extent: Extent) -> Bool {
  @basics().any(basic => basic.scales.any(scale => {
    basic.size_per_unit(scale.kind, extent) is not none
      and not scale.is_fixed
      and scale.greatest is none
  }))
}

// Returns about how little and how far the limited scales let the surface vary. A free scale beside
// them doesn't count, since it would have to drown them out to go further.
fn Kernel.size_limits(self, extent: Extent) -> (F64, F64) {
  match @form {
    :basic(basic) => largest_limits(basic.scales.filter_map(scale => {
      unit = try basic.size_per_unit(scale.kind, extent)
      (unit * (scale.least else 0.0), unit * (scale.greatest else F64.infinity()))
    }))
    :sum(parts) => largest_limits(parts.map(part => part.size_limits(extent)))
    :product(factors) => {
      var least = 1.0, greatest = 1.0
      for factor in factors {
        (low, high) = factor.size_limits(extent)
        (least, greatest) = (least * low, greatest * high)
      }

      (least, greatest)
    }
  }
}

// Returns the limits on a sum's size, given those on its terms.
fn largest_limits(terms: [(F64, F64)]) -> (F64, F64) {
  least = terms.map(term => term.0).max() else 0.0
  greatest = terms.map(term => term.1).filter(limit => limit.is_finite()).max() else F64.infinity()
  (least, max(least, greatest))
}

// Two factors of a product, each given by the places in `scales()` of the free scales that set its
// size. If one grows just as the other shrinks, the product stays the same.
internal data Trade { first: List<Int>, second: List<Int> }

// Returns every pair of factors. This kernel's own scales begin at the place `start`.
internal fn Kernel.trades(self, start: Int = 0) -> List<Trade> {
  var trades = List<Trade>(), earlier = List<List<Int>>(), next = start
  for inner in @inner_kernels() {
    trades.append(inner.trades(next))
    if @form is :product(_) {
      second = inner.size_places(next)
      for first in earlier { trades.push(Trade { first, second }) }
      earlier.push(second)
    }

    next += inner.scales().size
  }

  trades
}

// Returns the places of free scales that make the surface twice as large if they're all doubled.
fn Kernel.size_places(self, start: Int) -> List<Int> {
  var places = List<Int>(), next = start
  if @form is :basic(basic) {
    for i, scale in basic.scales {
      if not scale.is_fixed and scale.kind is :amplitude | :offset | :slope {
        places.push(start + i)
      }
    }
  }

  for inner in @inner_kernels() {
    // That takes every part of a sum, but only one factor of a product.
    if @form is :sum(_) or places.is_empty() { places.append(inner.size_places(next)) }
    next += inner.scales().size
  }

  places
}

fn Kernel.inner_kernels(self) -> [Kernel] {
  if @form is :sum(kernels) | :product(kernels) { kernels } else { [] }
}

// Returns how far the surface varies for each unit of a scale, or none if that kind sets no size.
fn Basic.size_per_unit(self, kind: ScaleKind, extent: Extent) -> F64? {
  match kind {
    :amplitude | :offset => 1.0
    :slope => if @span(extent) > 0.0 { @span(extent) } else { none }
    :length | :period | :smoothness => none
  }
}

// Returns about how far the fixed scales make the surface vary, or none if that's left free.
fn Kernel.fixed_size(self, extent: Extent) -> F64? {
  match @form {
    :basic(basic) => basic.scales
      .filter_map(scale => {
        if not scale.is_fixed { return none }
        basic.size_per_unit(scale.kind, extent).map(unit => scale.value * unit)
      })
      .max()
    :sum(parts) => parts.filter_map(part => part.fixed_size(extent)).max()
    :product(factors) => {
      var size = 1.0
      for factor in factors { size *= try factor.fixed_size(extent) }
      size
    }
  }
}

fn Basic.span(self, extent: Extent) -> F64 { diagonal(extent.widths(@axes_in(extent.lows.size))) }

fn Basic.beliefs(self, extent: Extent, size: F64) -> List<Belief> {
  guesses = @guesses(extent, size)
  span = @span(extent)
  List.filled_by(@scales.size, i => {
    // A tail that reached the limits from far outside would crowd the members at the nearer one.
    center = @scales[i].nearest_allowed(guesses[i].at(0.5))
    match @scales[i].kind {
      // A part may well be faint. But a heavy upper tail would let a rare, huge member dominate.
      :amplitude | :offset | :slope => Belief { center, tails: :heavy_below }
      :length | :smoothness => Belief { center, tails: :heavy }

      // A period only drifts by about a quarter of a cycle over the span, so it stays on its peak.
      :period => Belief { center, width: min(0.2, center / (4.0 * span)), tails: :light }
    }
  })
}

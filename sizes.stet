// How far a kernel lets the surface vary, which is its size, and how a product's factors share
// that. Tuning's guesses and a blend's beliefs both go by it.

part of kernel

// Whether the surface grows with a scale of this kind. The other kinds only set its shape.
internal fn ScaleKind.sets_size(self) -> Bool {
  match self {
    :amplitude | :offset | :slope => true
    :length | :period | :smoothness => false
  }
}

// Returns how far the surface varies for each unit of a scale, or none if it sets no size here.
fn Basic.size_per_unit(self, kind: ScaleKind, extent: Extent) -> F64? {
  if not kind.sets_size() { return none }

  unit = if kind == :slope { @span(extent) } else { 1.0 }
  if unit > 0.0 { unit } else { none }
}

// Splits a product's size among its factors. One that has a fixed scale keeps the size that this
// gives it. One whose limits rule out its share is held at a size that they allow.
fn shares_of(factors: [Kernel], extent: Extent, size: F64) -> List<F64> {
  limits = factors.map(factor => factor.size_limits(extent))
  growing_count = factors.count(factor => factor.can_grow(extent))
  var held_sizes = factors.map(factor => factor.fixed_size(extent))
  var shares = shares_beside(held_sizes, growing_count, size)

  // Holding one factor changes the others' shares, which may take another past its own limits.
  for _ in factors {
    for i, (least, greatest) in limits {
      if held_sizes[i] is none and (shares[i] < least or shares[i] > greatest) {
        // At the very limit, it could only stray one way, and the product would be off center.
        margin = min((1.0).exp(), (greatest / least).sqrt())
        held_sizes[i] = if shares[i] < least { least * margin } else { greatest / margin }
        shares = shares_beside(held_sizes, growing_count, size)
      }
    }
  }

  shares
}

// The factors that aren't held share what the others leave. If all are held, those that still have
// a part that can grow have to make it up.
fn shares_beside(held_sizes: [F64?], growing_count: Size, size: F64) -> List<F64> {
  var left = size, free_count = 0
  for held_size in held_sizes {
    if held_size is some(own) { left /= own } else { free_count += 1 }
  }

  held_sizes.map(held_size => {
    own = held_size else return left.pow(1.0 / F64(free_count))
    if free_count == 0 { own * left.pow(1.0 / F64(max(growing_count, 1))) } else { own }
  })
}

// Returns about how far the fixed scales make the surface vary, or none if that's left free.
fn Kernel.fixed_size(self, extent: Extent) -> F64? {
  match @form {
    :basic(basic) => basic.scales
      .filter_map(scale => {
        if not scale.is_fixed { return none }
        basic.size_per_unit(scale.kind, extent).map(unit => scale.value * unit)
      })
      .max()
    :sum(parts) => parts.filter_map(part => part.fixed_size(extent)).max()
    :product(factors) => {
      var size = 1.0
      for factor in factors { size *= try factor.fixed_size(extent) }
      size
    }
  }
}

// Whether some scale that sets the surface's size may be as large as it needs to be.
fn Kernel.can_grow(self, extent: Extent) -> Bool {
  @basics().any(basic => basic.scales.any(scale => {
    basic.size_per_unit(scale.kind, extent) is not none
      and not scale.is_fixed
      and scale.greatest is none
  }))
}

// Returns about how little and how far the limited scales let the surface vary. A free scale beside
// them doesn't count, since it would have to drown them out to go further.
fn Kernel.size_limits(self, extent: Extent) -> (F64, F64) {
  match @form {
    :basic(basic) => largest_limits(basic.scales.filter_map(scale => {
      unit = try basic.size_per_unit(scale.kind, extent)
      (unit * (scale.least else 0.0), unit * (scale.greatest else F64.infinity()))
    }))
    :sum(parts) => largest_limits(parts.map(part => part.size_limits(extent)))
    :product(factors) => {
      var least = 1.0, greatest = 1.0
      for factor in factors {
        (low, high) = factor.size_limits(extent)
        (least, greatest) = (least * low, greatest * high)
      }

      (least, greatest)
    }
  }
}

// Returns the limits on a sum's size, given those on its terms.
fn largest_limits(terms: [(F64, F64)]) -> (F64, F64) {
  least = terms.map(term => term.0).max() else 0.0
  greatest = terms.map(term => term.1).filter(limit => limit.is_finite()).max() else F64.infinity()
  (least, max(least, greatest))
}

// Two factors of a product, each given by the places in `scales()` of the free scales that set its
// size. If one grows just as the other shrinks, the product stays the same.
internal data Trade { first: List<Int>, second: List<Int> }

// Returns every pair of factors. This kernel's own scales begin at the place `start`.
internal fn Kernel.trades(self, start: Int = 0) -> List<Trade> {
  var trades = List<Trade>(), earlier = List<List<Int>>(), next = start
  for inner in @inner_kernels() {
    trades.append(inner.trades(next))
    if @form is :product(_) {
      second = inner.size_places(next)
      for first in earlier { trades.push(Trade { first, second }) }
      earlier.push(second)
    }

    next += inner.scales().size
  }

  trades
}

// Returns the places of free scales that make the surface twice as large if they're all doubled.
fn Kernel.size_places(self, start: Int) -> List<Int> {
  var places = List<Int>(), next = start
  if @form is :basic(basic) {
    for i, scale in basic.scales {
      if not scale.is_fixed and scale.kind.sets_size() { places.push(start + i) }
    }
  }

  for inner in @inner_kernels() {
    // That takes every part of a sum, but only one factor of a product.
    if @form is :sum(_) or places.is_empty() { places.append(inner.size_places(next)) }
    next += inner.scales().size
  }

  places
}

fn Kernel.inner_kernels(self) -> [Kernel] {
  if @form is :sum(kernels) | :product(kernels) { kernels } else { [] }
}

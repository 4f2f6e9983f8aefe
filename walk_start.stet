// Where a blend's walk starts, which is what tuning found, with anything absurd brought back.

part of doubt

// No two floats' logs are more than 1,500 apart, so this many halvings close any gap between them.
const balancing_rounds = 11

// Tuning can leave a scale absurdly large or small where that costs no likelihood, and a walk would
// take long to come back. So each one starts at its belief's center, if that's more plausible.
fn Doubt.start(self) -> List<F64> {
  var best = @balanced(@unknowns.map(unknown => {
    unknown.belief.coordinate_of(@tuned_values.get(unknown.parameter))
  }))

  var height = @height_at(best)
  for axis in 0..=@unknowns.size {
    // Last, they're all tried there together.
    point =
      List.filled_by(best.size, i => if i == axis or axis == best.size { 0.0 } else { best[i] })
    new_height = @height_at(point)
    if new_height > height { (best, height) = (point, new_height) }
  }

  best
}

// The likelihood only sees a product as a whole, so tuning can leave one factor at 1e60 and another
// at 1e-60. A walk moves one scale at a time, and would give up any amount of likelihood to get
// back from there. So this evens out each pair of factors, for as long as that's more plausible.
fn Doubt.balanced(self, take point: List<F64>) -> List<F64> {
  trades = @kernel.trades()
  for _ in 0..balancing_rounds {
    before = copy point
    for trade in trades {
      if @evened_out(point, trade) is some(moved) { point = moved }
    }

    if point == before { break }
  }

  point
}

// Returns none if they're about even already. A limit or a fixed scale may only allow part of it.
fn Doubt.evened_out(self, point: [F64], trade: Trade) -> List<F64>? {
  (first, second) = (@axes_of(trade.first), @axes_of(trade.second))
  gap = (try first.map(axis => point[axis]).max()) - (try second.map(axis => point[axis]).max())
  for halvings in 1..=balancing_rounds {
    shift = gap / (2.0).powi(halvings)
    if shift.abs() < 1.0 { break }

    var moved = copy point
    for axis in first {
      moved[axis] = @unknowns[axis].nearest_allowed(point[axis] - shift)
    }

    for axis in second {
      moved[axis] = @unknowns[axis].nearest_allowed(point[axis] + shift)
    }

    if @height_at(moved) > @height_at(point) { return moved }
  }

  none
}

// Returns a point's axes for those of these places that are in doubt.
fn Doubt.axes_of(self, places: [Int]) -> List<Int> {
  places.filter_map(place => @unknowns.find_where(unknown => unknown.parameter == :scale(place)))
}

fn Unknown.nearest_allowed(self, coordinate: F64) -> F64 {
  coordinate.clamp(@range.low, @range.high)
}

// Decides how much each value counts in an average, given its measurement error.
//
// A value's weight is in proportion to 1 / (s² + error²), where s is the values' own standard
// deviation under those same weights. So an error only matters once it's comparable to that spread.

import math

// Returns a weight for each value. Those with the least error get exactly 1.
internal fn weights(values: [F64], errors: [F64]) -> List<F64> {
  require errors.size == values.size

  if errors.all(error => error == errors[0]) { return List.filled(errors.size, 1.0) }
  weights_at(own_spread(values, errors), errors)
}

// It averages differences from the first value that counts most. So equal values have exactly that
// average, and a wild one that barely counts can't round the others away.
internal fn average(values: [F64], weights: [F64]) -> F64 {
  first = values[weights.find(1.0) else return 0.0]
  total = weights.sum()
  first + math.sum_of_pairs(values, weights, (value, weight) => weight * (value - first) / total)
}

fn weights_at(spread: F64, errors: [F64]) -> List<F64> {
  least = errors.min() else return []
  best = spread.hypot(least)
  errors.map(error => if error == least { 1.0 } else { (best / spread.hypot(error)).powi(2) })
}

// Returns the spread s that the values have under the weights that s gives them, or 0 if there's
// none. For distances d from the average, that's where Σ (d² - s²) / (s² + error²) is 0. The sum is
// rising and concave in 1 / s², so there's one such s at most, and Newton's method reaches it from
// above, in a few steps and without passing it.
fn own_spread(values: [F64], errors: [F64]) -> F64 {
  var spread = (values.max() else 0.0) - (values.min() else 0.0)
  while spread > 0.0 {
    level = average(values, weights_at(spread, errors))
    var shortfall = 0.0, slope = 0.0
    for i, error in errors {
      // Only ratios are squared, so that the units can't cause an overflow.
      deviation = spread.hypot(error)
      (share, distance) = ((spread / deviation).powi(2), ((values[i] - level) / deviation).powi(2))
      shortfall += share - distance
      slope += share * (distance + (error / deviation).powi(2))
    }

    next = spread * (slope / (slope + shortfall)).sqrt()
    if not (next < (1.0 - 1e-12) * spread) { break }
    spread = next
  }

  spread
}

import random
import ./fixtures { agree, values_of }
import ./generators { random_formula, random_location }

test "a kernel at the middle of its guesses varies about as much as the values do" {
  extent = Extent { lows: [1000.0], highs: [1010.0], count: 20 }
  (wave, line) = (Kernel.periodic(3.0), Kernel.linear(center: [1000.0]))
  kernel = each(Kernel.smooth(), wave, line, wave.times(Kernel.smooth()).times(line))
  guessed = kernel.with_values(kernel.guesses(extent, 1e6).map(guess => guess.at(0.5)))
  expect agree(guessed.variance([1000.0]).sqrt(), 1e6)
}

test "a product's guesses make up for the limits on any of its factors" {
  extent = Extent { lows: [0.0], highs: [10.0], count: 20 }
  faint = Kernel.smooth().limiting(:amplitude, greatest: 1e-3)
  strong = Kernel.smooth().limiting(:amplitude, least: 1e9)
  free = Kernel.smooth()
  kernel = each(
    faint.times(free),
    free.times(strong),
    faint.times(strong),
    strong.times(faint).times(free),
    free.limiting(:amplitude, greatest: 500.0).times(faint).times(free),
    free.times(faint.times(faint).plus(faint.limiting(:amplitude, greatest: 1e-9))),
  )

  guessed = kernel.with_values(kernel.guesses(extent, 1e6).map(guess => guess.at(0.5)))
  expect agree(guessed.variance([0.0]).sqrt(), 1e6, 1e-5)
}

// Returns a piece, or a sum of two, with a scale that sets its size fixed at `value`. A line keeps
// its other one free.
fn fixed_factor(form: Int, value: F64) -> Kernel {
  match form {
    0 => Kernel.smooth(amplitude: value).fixing(:amplitude)
    1 => Kernel.linear(offset: value).fixing(:offset)
    2 => Kernel.linear(slope: value).fixing(:slope)
    else => Kernel.smooth(amplitude: value).fixing(:amplitude).plus(Kernel.periodic(3.0))
  }
}

test "whatever is fixed in a product, what's free is guessed so as to make up the values' size" {
  (form, value) = (each(0..4), each(1e-6, 1.0))
  (other, spread) = each(
    (Kernel.smooth(), 1e-9),
    (Kernel.smooth(), 1e9),
    (Kernel.linear(), 1e9),
    (fixed_factor(1, 1e-3), 1e9),
    (fixed_factor(3, 1.0), 1e9),
    (fixed_factor(0, 1e3).times(fixed_factor(2, 1.0)), 1e9),
    (Kernel.linear().along([1]), 1e9),
  )

  // The locations don't vary along the second axis.
  extent = Extent { lows: [0.0, 0.0], highs: [10.0, 0.0], count: 20 }
  kernel = fixed_factor(form, value).times(other)
  guessed = kernel.with_values(kernel.guesses(extent, spread).map(guess => guess.at(0.5)))
  expect 0.5 < guessed.variance([10.0, 0.0]).sqrt() / spread < 3.0
}

test "doubling one factor of a trade and halving the other leaves the covariances as they were" (
  seed: u32,
) {
  var rng = random.new(seed)
  kernel = random_formula(edit rng, 2, depth: 3).kernel()
  locations = List.filled_by(3, _ => random_location(edit rng, 2))
  for trade in kernel.trades() {
    var values = values_of(kernel)
    for place in trade.first { values[place] *= 2.0 }
    for place in trade.second { values[place] /= 2.0 }
    expect kernel.with_values(values) != kernel
    expect kernel.with_values(values).covariances(locations[0], locations)
      == kernel.covariances(locations[0], locations)
  }
}

test "each pair of a product's factors is a trade, which leaves out what's fixed" {
  (line, smooth) = (Kernel.linear().fixing(:offset), Kernel.smooth())
  trades = smooth.plus(line.times(smooth).times(smooth.plus(smooth))).trades()
  expect trades.map(trade => (trade.first, trade.second))
    == [([3], [4]), ([3], [6, 8]), ([4], [6, 8])]
}

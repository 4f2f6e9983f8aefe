// Checks that the values' units don't change what `fit` finds. A miss is a log likelihood that's
// more than 3 below that of the same fit in plain units, once that's converted.

import random { Rng }
import surfaces { Kernel, Observation }
import ./drawing { between }
import ./misses { Outcome }

const trial_count = 100

// How the size of a factor is given. In every product, one factor is left free to make it up.
type Sizing = free | fixed | limited

const kinds: List<List<Sizing>> = [[:free], [:fixed], [:limited], [:free, :fixed, :limited]]

fn main() -> u8 {
  var is_passing = true
  for seed, sizings in kinds {
    for (least, greatest) in [(1e-9, 1e-3), (1e3, 1e9)] {
      var rng = random.new(seed)
      missed = misses.among(
        trial_count,
        () => draw_and_fit(sizings, between(edit rng, least, greatest), edit rng),
      )
      Console.print("{sizings}, from {least} to {greatest}: {missed}")
      if missed.are_too_many() { is_passing = false }
    }
  }

  if is_passing { 0 } else { 1 }
}

fn draw_and_fit(sizings: [Sizing], unit: F64, edit rng: Rng) -> Outcome {
  product = draw_product(sizings, edit rng)
  kernel = if rng.chance(0.3) { product.plus(draw_piece(edit rng)) } else { product }
  locations: List<List<F64>> = List.filled_by(15 + rng.below(15), _ => [28.0 * rng.float()])
  noise = between(edit rng, 0.03, 0.3)
  plain = drawing.readings(kernel, locations, noise, edit rng)
  converted = plain.map(reading => Observation { ..reading, value: unit * reading.value })

  known: F64? = if rng.chance(0.5) { noise } else { none }
  expected = surfaces.fit(plain, kernel, known).log_likelihood - F64(plain.size) * unit.ln()
  actual = surfaces.fit(converted, kernel, known.map(it => unit * it)).log_likelihood
  Outcome { actual, expected }
}

fn draw_product(sizings: [Sizing], edit rng: Rng) -> Kernel {
  var factors: List<Kernel> = [draw_piece(edit rng)]
  for _ in 0..1 + rng.below(2) {
    piece = draw_piece(edit rng)
    factor = if rng.chance(0.2) { piece.plus(draw_piece(edit rng)) } else { piece }
    factors.push(match sizings[rng.below(sizings.size)] {
      :free => factor
      :fixed => factor.fixing(:amplitude).fixing(if rng.chance(0.5) { :offset } else { :slope })
      :limited => factor.limiting(:amplitude, 0.5, 2.0).limiting(:offset, 0.5, 2.0)
    })
  }

  rng.shuffle(edit factors)
  pair = factors[0].times(factors[1])
  if factors.get(2) is some(third) { pair.times(third) } else { pair }
}

fn draw_piece(edit rng: Rng) -> Kernel {
  match rng.below(5) {
    0 => Kernel.periodic(7.0)
    1 => Kernel.periodic(7.0).fixing(:period)
    2 => Kernel.linear(0.05, center: [14.0])
    else => Kernel.smooth(between(edit rng, 5.0, 50.0))
  }
}

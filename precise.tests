// The textbook's formulas in about 30-digit arithmetic. On nearly singular data, plain floats keep
// only a few digits, so it takes this to say what the true answer is.

import ./fixtures { agree, on_a_line }
import ./textbook { Formula, Process }

// A number that's the exact sum of two floats, the second of which holds what the first rounds off.
pub data Wide { high: F64, low: F64 = 0.0 }

const two_pi = Wide { high: 6.283185307179586, low: 2.4492935982947064e-16 }

fn wide(x: F64) -> Wide { Wide { high: x } }

// This is Knuth's two-sum.
fn exact_sum(a: F64, b: F64) -> Wide {
  high = a + b
  from_b = high - a
  Wide { high, low: (a - (high - from_b)) + (b - from_b) }
}

fn Wide.plus(self, other: Wide) -> Wide {
  sum = exact_sum(@high, other.high)
  exact_sum(sum.high, sum.low + @low + other.low)
}

fn Wide.minus(self, other: Wide) -> Wide { @plus(Wide { high: -other.high, low: -other.low }) }

fn Wide.times(self, other: Wide) -> Wide {
  high = @high * other.high
  exact_sum(high, @high.mul_add(other.high, -high) + @high * other.low + @low * other.high)
}

fn Wide.squared(self) -> Wide { @times(self) }

fn Wide.over(self, other: Wide) -> Wide {
  quotient = @high / other.high
  exact_sum(quotient, @minus(other.times(wide(quotient))).high / other.high)
}

// Returns e to a power that isn't positive. It's halved until Taylor's series is quick.
fn Wide.exp(self) -> Wide {
  if @high < -0.1 { return @times(wide(0.5)).exp().squared() }

  var total = wide(1.0)
  for n in reverse 1..18 { total = wide(1.0).plus(total.times(self).over(wide(F64(n)))) }
  total
}

// Returns the cosine of this many whole turns.
fn Wide.cos_of_turns(self) -> Wide {
  square = @minus(wide(@high.round())).times(two_pi).squared()
  var total = wide(1.0)
  for n in reverse 1..22 {
    total = wide(1.0).minus(total.times(square).over(wide(F64(2 * n * (2 * n - 1)))))
  }

  total
}

fn covariance(formula: Formula, x: [F64], y: [F64]) -> Wide {
  match formula {
    :smooth(amplitude, lengths, axes) => {
      var power = wide(0.0)
      for i, d in axes {
        power = power.minus(exact_sum(x[d], -y[d]).over(wide(lengths[i])).squared())
      }

      wide(amplitude).squared().times(power.times(wide(0.5)).exp())
    }
    :periodic(amplitude, period, smoothness, axes) => {
      var power = wide(0.0)
      for d in axes {
        power =
          power.plus(exact_sum(x[d], -y[d]).over(wide(period)).cos_of_turns()).minus(wide(1.0))
      }

      wide(amplitude).squared().times(power.over(wide(smoothness).squared()).exp())
    }
    :linear(offset, slope, center, axes) => {
      var k = wide(offset).squared()
      for i, d in axes {
        product = exact_sum(x[d], -center[i]).times(exact_sum(y[d], -center[i]))
        k = k.plus(wide(slope).squared().times(product))
      }

      k
    }
    :plus(a, b) => covariance(a, x, y).plus(covariance(b, x, y))
    :times(a, b) => covariance(a, x, y).times(covariance(b, x, y))
  }
}

fn dot(a: [Wide], b: [Wide]) -> Wide {
  var total = wide(0.0)
  for i, x in a { total = total.plus(x.times(b[i])) }
  total
}

// Solves positive definite equations by Gaussian elimination.
fn solve(matrix: [List<Wide>], b: [Wide]) -> List<Wide> {
  n = matrix.size
  var rows = List.filled_by(n, i => matrix[i] + [b[i]])
  for i in 0..n {
    for below in i + 1..n {
      multiple = rows[below][i].over(rows[i][i])
      for j in i..=n {
        rows[below][j] = rows[below][j].minus(multiple.times(rows[i][j]))
      }
    }
  }

  var x = List.filled(n, wide(0.0))
  for i in reverse 0..n {
    x[i] = rows[i][n].minus(dot(rows[i][..n], x)).over(rows[i][i])
  }

  x
}

// A process that has been conditioned on its observations.
pub type Truth { locations: List<List<F64>>, matrix: List<List<Wide>>, weights: List<Wide> }

pub fn Truth.new(process: Process, baseline: F64, jitter: F64) -> Truth {
  locations = process.observations.map(observation => observation.location)
  var matrix = locations.map(x => locations.map(y => covariance(process.formula, x, y)))
  for i, observation in process.observations {
    noise = wide(process.noise).squared().plus(wide(observation.error).squared())
    matrix[i][i] = matrix[i][i].plus(noise).times(exact_sum(1.0, jitter))
  }

  residuals = process.observations.map(observation => exact_sum(observation.value, -baseline))
  weights = solve(matrix, residuals)
  Truth { locations, matrix, weights }
}

// What's true of one part at one location. The mean is measured from the baseline.
pub data Posterior {
  mean: F64,
  variance: F64,

  // To first order, this is the most that each would move if every covariance were off by its two
  // locations' deviations multiplied together. So epsilon times this is what one rounding can do.
  mean_sensitivity: F64,
  variance_sensitivity: F64,
}

pub fn Truth.at(self, part: Formula, x: [F64]) -> Posterior {
  k = @locations.map(location => covariance(part, x, location))
  prior = covariance(part, x, x)
  shares = solve(@matrix, k)
  reach = prior.high.sqrt() + @total_deviation(shares)
  Posterior {
    mean: dot(k, @weights).high,
    variance: prior.minus(dot(k, shares)).high,
    mean_sensitivity: reach * @total_deviation(@weights),
    variance_sensitivity: reach * reach,
  }
}

fn Truth.total_deviation(self, weights: [Wide]) -> F64 {
  var total = 0.0
  for i, weight in weights { total += weight.high.abs() * @matrix[i][i].high.sqrt() }
  total
}

test "the model's functions match 60-digit arithmetic to 28 digits" {
  for (actual, expected) in [
    (wide(-7.25).exp(), Wide { high: 0.000710174388842549, low: 3.546078199295509e-20 }),
    (wide(2.375).cos_of_turns(), Wide { high: -0.7071067811865476, low: 4.833646656726457e-17 }),
  ] {
    expect actual.minus(expected).over(expected).high.abs() < 1e-28
  }
}

test "the model matches 60-digit arithmetic on a nearly singular case" {
  formula = Formula.smooth(1.0, [1.0], [0])
  observations = on_a_line(List.filled_by(30, i => (F64(i) / 8.0, F64(i * 7 % 5))))
  truth = Truth.new(Process { formula, observations, noise: 0.0, dimensions: 1 }, 2.0, 1e-11)
  posterior = truth.at(formula, [0.3125])
  expect agree(2.0 + posterior.mean, 2.7930369381514146, 1e-13)
  expect agree(posterior.variance / 5.835540029704595e-12, 1.0, 1e-13)
}

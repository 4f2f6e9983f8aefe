// A slow model to compare the package with, written from the textbook's formulas. It only uses the
// package to build the kernel that's under test.

import math { pi }
import ./kernel { Kernel }
import ./observations { Observation }

pub type Formula =
  | smooth(F64, List<F64>, List<Size>)       // An amplitude, a length for each axis, and the axes.
  | periodic(F64, F64, F64, List<Size>)      // An amplitude, a period, a smoothness and the axes.
  | linear(F64, F64, List<F64>, List<Size>)  // An offset, a slope, a center and the axes.
  | plus(Formula, Formula)
  | times(Formula, Formula)

pub fn Formula.at(self, x: [F64], y: [F64]) -> F64 {
  match self {
    :smooth(amplitude, lengths, axes) => {
      var k = amplitude.powi(2)
      for i, d in axes {
        k *= (-(x[d] - y[d]).powi(2) / (2.0 * lengths[i].powi(2))).exp()
      }

      k
    }
    :periodic(amplitude, period, smoothness, axes) => {
      var k = amplitude.powi(2)
      for d in axes {
        k *= (((2.0 * pi * (x[d] - y[d]) / period).cos() - 1.0) / smoothness.powi(2)).exp()
      }

      k
    }
    :linear(offset, slope, center, axes) => {
      var k = offset.powi(2)
      for i, d in axes { k += slope.powi(2) * (x[d] - center[i]) * (y[d] - center[i]) }
      k
    }
    :plus(a, b) => a.at(x, y) + b.at(x, y)
    :times(a, b) => a.at(x, y) * b.at(x, y)
  }
}

pub fn Formula.parts(self) -> List<Formula> {
  if self is :plus(a, b) { a.parts() + b.parts() } else { [self] }
}

pub fn Formula.kernel(self) -> Kernel {
  match self {
    :smooth(amplitude, lengths, axes) => if lengths.all(length => length == lengths[0]) {
      Kernel.smooth(lengths[0], amplitude).along(axes)
    } else {
      Kernel.smooth_per_axis(lengths, amplitude).along(axes)
    }
    :periodic(amplitude, period, smoothness, axes) =>
      Kernel.periodic(period, smoothness, amplitude).along(axes)
    :linear(offset, slope, center, axes) => Kernel.linear(slope, offset, center).along(axes)
    :plus(a, b) => a.kernel().plus(b.kernel())
    :times(a, b) => a.kernel().times(b.kernel())
  }
}

pub fn dot(a: [F64], b: [F64]) -> F64 {
  var total = 0.0
  for i, x in a { total += x * b[i] }
  total
}

pub data Inverse { rows: List<List<F64>>, ln_determinant: F64 }

pub fn Inverse.times(self, b: [F64]) -> List<F64> { @rows.map(row => dot(row, b)) }

// Inverts a whole positive definite matrix by Gauss-Jordan elimination.
pub fn invert(matrix: [List<F64>]) -> Inverse {
  n = matrix.size
  var rows = List.filled_by(n, i => matrix[i] + List.filled_by(n, j => F64(Int(i == j))))
  var ln_determinant = 0.0
  for i in 0..n {
    pivot = rows[i][i]
    ln_determinant += pivot.ln()
    pivot_row = rows[i].map(x => x / pivot)
    for edit row in rows {
      multiple = row[i]
      for j, x in pivot_row { row[j] -= multiple * x }
    }

    rows[i] = pivot_row
  }

  Inverse { rows: rows.map(row => copy row[n..]), ln_determinant }
}

pub data Process { formula: Formula, observations: List<Observation>, noise: F64, dimensions: Size }

// Each value has a weight of 1 / (s² + error²), for the s that's their standard deviation under
// those weights. It's found by bisection, and no drawn values are as far as 100 apart.
pub fn Process.average(self) -> F64 {
  var low = 0.0, high = 100.0, mean = 0.0
  values = @observations.map(observation => observation.value)
  for _ in 0..60 {
    s = (low + high) / 2.0
    weights = @observations.map(observation => 1.0 / (s.powi(2) + observation.error.powi(2)))
    shares = weights.map(weight => weight / weights.sum())
    mean = dot(shares, values)
    variance = dot(shares, values.map(value => (value - mean).powi(2)))
    if variance > s.powi(2) { low = s } else { high = s }
  }

  mean
}

fn Process.residuals(self) -> List<F64> {
  average = @average()
  @observations.map(observation => observation.value - average)
}

pub fn Process.inverse(self, jitter: F64 = 0.0) -> Inverse {
  invert(List.filled_by(@observations.size, i => {
    a = @observations[i]
    var row = @observations.map(b => @formula.at(a.location, b.location))
    row[i] = (row[i] + @noise.powi(2) + a.error.powi(2)) * (1.0 + jitter)
    row
  }))
}

pub fn Process.log_likelihood(self, inverse: Inverse) -> F64 {
  y = @residuals()
  -dot(y, inverse.times(y)) / 2.0
    - inverse.ln_determinant / 2.0
    - F64(y.size) * (2.0 * pi).ln() / 2.0
}

// Returns the mean and the variance at x of one part of the process, without the baseline.
pub fn Process.posterior(self, inverse: Inverse, part: Formula, x: [F64]) -> (F64, F64) {
  k = @observations.map(observation => part.at(x, observation.location))
  (dot(k, inverse.times(@residuals())), part.at(x, x) - dot(k, inverse.times(k)))
}

// Adds the least stabilizing noise ("jitter") that lets a covariance matrix be solved reliably.

import math
import random
import ./cholesky { Factor, Triangle }

// Each rung is a fraction of an observation's own variance, so units don't affect which one works.
pub const rungs: List<F64> = [0.0, 1e-12, 1e-11, 1e-10, 1e-9, 1e-8, 1e-7, 1e-6, 1e-5, 1e-4, 1e-3]

// How many times the smallest eigenvalue has to exceed the rounding error of a solve. Even in the
// worst direction, that leaves about three good digits.
const safety_margin = 1000.0

// The factor of a matrix to which this fraction of its diagonal was added.
pub type Stabilized { pub readonly jitter: F64, pub readonly factor: Factor }

// Returns none if no rung works.
pub fn stabilize(matrix: Triangle) -> Stabilized? {
  claim (result is none) == every rung in rungs { try_rung(matrix, rung) is none }
  claim if result is some(stabilized) { is_least_that_works(matrix, stabilized) }

  for jitter in rungs {
    if try_rung(matrix, jitter) is some(factor) { return Stabilized { jitter, factor } }
  }

  none
}

// The jitter is on the ladder, it's what the factor was made with, and nothing smaller works.
pub spec fn is_least_that_works(matrix: Triangle, stabilized: Stabilized) -> Bool {
  rungs.has(stabilized.jitter)
    and identical(try_rung(matrix, stabilized.jitter), some(stabilized.factor))
    and every rung in rungs {
      if rung < stabilized.jitter { try_rung(matrix, rung) is none }
    }
}

// Returns the factor if this much jitter works. It isn't enough that a factor exists, since
// rounding can leave a singular matrix with positive pivots, and the answers are then mostly noise.
fn try_rung(matrix: Triangle, jitter: F64) -> Factor? {
  factor = try cholesky.factor(matrix, jitter)
  rounding = F64(matrix.size) * F64.epsilon()
  deviations = List.filled_by(matrix.size, i => matrix[i][i].sqrt())
  if inverse_norm(deviations, factor) * rounding * safety_margin <= 1.0 { factor } else { none }
}

// Estimates 1 over the smallest eigenvalue of a matrix, once that's scaled by the roots of its
// diagonal. This is inverse iteration, from a fixed start that shares no symmetry with any data.
pub fn inverse_norm(deviations: [F64], factor: Factor) -> F64 {
  var rng = random.new(0)
  var vector = deviations.map(_ => rng.float() - 0.5)
  for _ in 0..3 {
    length = norm(vector)
    for i, deviation in deviations { vector[i] *= deviation / length }
    vector = factor.solve(vector)
    for i, deviation in deviations { vector[i] *= deviation }
  }

  norm(vector)
}

fn norm(vector: [F64]) -> F64 { math.dot(vector, vector).sqrt() }

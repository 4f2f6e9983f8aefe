fn jitter_for(matrix: Triangle) -> F64? { stabilize(matrix)?.jitter }

test "a healthy matrix gets no jitter" {
  expect jitter_for([]) == 0.0
  expect jitter_for([[4.0], [1.0, 9.0]]) == 0.0
  expect jitter_for([[1e-200], [0.0, 1e200]]) == 0.0
}

test "a matrix that's just short of positive definite gets the next rung up, in any units" {
  rung = each(1..rungs.size)
  unit = each(1e-100, 1.0, 1e100)

  // The smaller eigenvalue is minus a third of the rung.
  expect jitter_for([[unit], [unit * (1.0 + rungs[rung] / 3.0), unit]]) == rungs[rung]
}

test "a matrix that the top rung can't mend is refused" {
  expect jitter_for([[1.0], [1.01, 1.0]]) is none
  expect jitter_for([[0.0]]) is none
  expect jitter_for([[F64.nan()]]) is none
}

test "large pivots don't hide a matrix that's nearly singular" {
  // These are a smooth kernel's covariances on a grid. Its smallest eigenvalue is about 1e-13.
  matrix = List.filled_by(60, i => List.filled_by(i + 1, j => (-(F64(i - j) / 3.6).powi(2)).exp()))
  expect cholesky.factor(matrix, 0.0) is not none

  // Sixty rows need an eigenvalue of 60 * 2.2e-16 * 1000 = 1.3e-11.
  expect jitter_for(matrix) == 1e-10
}

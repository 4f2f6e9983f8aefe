fn jitter_for(matrix: Triangle) -> F64? { stabilize(matrix)?.jitter }

test "the ladder is 0, and then each power of ten from 1e-12 to 1e-3" {
  expect rungs.size == 11 and rungs[0] == 0.0
  for i, rung in rungs[1..] { expect (rung / (10.0).powi(i - 12)).is_near(1.0, 1e-12) }
}

test "a healthy matrix gets no jitter" {
  expect jitter_for([]) == 0.0
  expect jitter_for([[4.0], [1.0, 9.0]]) == 0.0
  expect jitter_for([[1e-200], [0.0, 1e200]]) == 0.0
}

test "a matrix that's just short of positive definite gets the next rung up, in any units" {
  rung = each(1..rungs.size)
  unit = each(1e-100, 1.0, 1e100)

  // The smaller eigenvalue is minus a third of the rung.
  expect jitter_for([[unit], [unit * (1.0 + rungs[rung] / 3.0), unit]]) == rungs[rung]
}

test "a matrix that the top rung can't mend is refused" {
  expect jitter_for([[1.0], [1.01, 1.0]]) is none
  expect jitter_for([[0.0]]) is none
  expect jitter_for([[F64.nan()]]) is none
}

test "large pivots don't hide a matrix that's nearly singular" {
  // These are a smooth kernel's covariances on a grid. Its smallest eigenvalue is about 1e-13.
  matrix = List.filled_by(60, i => List.filled_by(i + 1, j => (-(F64(i - j) / 3.6).powi(2)).exp()))
  expect cholesky.factor(matrix, 0.0) is not none

  // Sixty rows need an eigenvalue of 60 * 2.2e-16 * 1000 = 1.3e-11.
  expect jitter_for(matrix) == 1e-10
}

// NOTES.md gives this as the smallest eigenvalue with which a rung works.
fn needed_eigenvalue(size: Size) -> F64 { 1000.0 * F64(size) * F64.epsilon() }

// Makes a matrix of unrelated pairs, each in its own units. Once it's scaled to a unit diagonal,
// these are the pairs' smaller eigenvalues, and a rung adds itself to each.
fn pairs_with(eigenvalues: [F64]) -> Triangle {
  var matrix = Triangle()
  for i, eigenvalue in eigenvalues {
    unit = (10.0).powi(i % 7 - 3)
    zeros = List.filled(2 * i, 0.0)
    matrix.push(zeros + [unit * unit])
    matrix.push(zeros + [3.0 * unit * unit * (1.0 - eigenvalue), 9.0 * unit * unit])
  }

  matrix
}

test "a rung works just when the smallest eigenvalue is as large as the size needs" {
  count = each(1, 4, 20)
  needed = needed_eigenvalue(2 * count)
  rung = each(0..rungs.size - 1)
  var eigenvalues = List.filled(count, 0.5)
  weakest = each(0, count - 1)

  eigenvalues[weakest] = 1.02 * needed - rungs[rung]
  expect jitter_for(pairs_with(eigenvalues)) == rungs[rung]
  eigenvalues[weakest] = 0.98 * needed - rungs[rung]
  expect jitter_for(pairs_with(eigenvalues)) == rungs[rung + 1]
}

test "the weakest pair is found wherever it is, even among others that are nearly as weak" {
  // The estimate closes in on the weakest pair step by step, and these cases need every step.
  (count, others) = each((8, 2.0), (20, 100.0))
  needed = needed_eigenvalue(2 * count)
  var eigenvalues = List.filled(count, others * needed)
  expect try_rung(pairs_with(eigenvalues), 0.0) is not none

  eigenvalues[each(0..count)] = 0.5 * needed
  expect try_rung(pairs_with(eigenvalues), 0.0) is none
}

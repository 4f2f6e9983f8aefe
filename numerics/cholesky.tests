import random { Rng }
import ../fixtures { agree }
import ../generators { random_location }
import ../textbook { dot, invert }

fn random_matrix(edit rng: Rng, size: Size) -> List<List<F64>> {
  vectors = List.filled_by(size, _ => random_location(edit rng, size + 4))
  vectors.map(a => vectors.map(b => dot(a, b)))
}

fn lower_triangle(matrix: [List<F64>]) -> Triangle {
  List.filled_by(matrix.size, i => copy matrix[i][..i + 1])
}

test "a factor agrees with elimination, on each side of a batch's size" {
  size = each(0, 1, 2, 15, 16, 17, 32, 37)
  var rng = random.new(size)
  matrix = random_matrix(edit rng, size)
  expected = invert(matrix)
  factored = factor(lower_triangle(matrix), 0.0) else panic("the matrix is positive definite")
  expect agree(factored.ln_determinant(), expected.ln_determinant)
  for i, row in factored.inverse() {
    expect row.size == i + 1
    for j, entry in row { expect agree(entry, expected.rows[i][j]) }
  }

  vectors = List.filled_by(lane_count, _ => random_location(edit rng, size))
  forms = factored.inverse_forms(vectors)
  solutions = factored.solve_all(vectors)
  for lane, b in vectors {
    x = expected.times(b)
    for i, entry in factored.solve(b) { expect agree(entry, x[i]) }
    expect agree(forms[lane], dot(b, x))
    expect factored.inverse_forms([b]) == [forms[lane]]
    expect solutions[lane].x.size == size and solutions[lane].inverse_form == forms[lane]
    for i, entry in solutions[lane].x { expect agree(entry, x[i]) }
  }
}

test "a matrix that isn't positive definite has no factor" {
  corner = each(1.0, 0.5, F64.nan(), F64.infinity())
  expect factor([[1.0], [1.0, corner]], 0.0) is none
}

test "the boost is in proportion to each diagonal entry" {
  boosted = factor([[1.0], [2.0, 4.0]], 3.0) else panic("the boost makes it positive definite")
  expect agree(boosted.ln_determinant(), (4.0 * 16.0 - 2.0 * 2.0).ln())
}

// The covariances of a smooth kernel, with a little noise.
fn smooth_triangle(locations: [List<F64>], length: F64, amplitude: F64) -> Triangle {
  List.filled_by(locations.size, i => List.filled_by(i + 1, j => {
    gap = List.filled_by(locations[i].size, k => (locations[i][k] - locations[j][k]) / length)
    amplitude * amplitude * if i == j { 1.01 } else { (-0.5 * dot(gap, gap)).exp() }
  }))
}

// Subnormal arithmetic is slow. This looks for it directly, since a time depends on the machine.
fn Factor.has_subnormal_products(self) -> Bool {
  @rows.any(row => row.any(entry => entry != 0.0 and entry * entry < F64.smallest_normal()))
}

test "scattered locations with a short length don't make the arithmetic subnormal" {
  var rng = random.new(0)
  locations = List.filled_by(200, _ => random_location(edit rng, 2))
  factored = factor(smooth_triangle(locations, 0.05, 1.0), 0.0) else panic("there's noise")
  expect not factored.has_subnormal_products()
}

test "for any length, order and units, a factor is accurate and has no subnormal products" (
  seed: u32,
) {
  var rng = random.new(seed)
  dimensions = 1 + rng.below(3)
  var locations = List.filled_by(1 + rng.below(50), _ => random_location(edit rng, dimensions))
  if rng.chance(0.5) { locations.sort_by(location => location[0]) }
  amplitude = (10.0).powi(rng.between(-30, 30))
  matrix = smooth_triangle(locations, (10.0).pow(-3.0 * rng.float()), amplitude)
  factored = factor(matrix, 0.0) else panic("there's noise")
  expect not factored.has_subnormal_products()

  for i, row in matrix {
    for j, entry in row {
      // Rounding is allowed in proportion to the terms, so that tiny entries are checked too.
      terms = List.filled_by(j + 1, k => factored.rows[i][k] * factored.rows[j][k])
      allowed = 1e-13 * terms.sum(term => term.abs()) + 1e-40 * amplitude * amplitude
      expect terms.sum().is_near(entry, allowed)
    }
  }
}

// Solves equations in a symmetric, positive definite matrix A, by factoring it as A = L Lᵀ.
//
// The hot loops work on 16 vectors side by side, one in each lane. A lane's arithmetic is the same
// whatever is in the others, so an answer doesn't depend on which batch it was computed in.

import math

pub const lane_count = 16

// No entry is taken to be smaller than this, for a matrix with ones on its diagonal. That's far
// less than rounding can show. Without it, the entries of L between distant locations dwindle until
// their products are subnormal, and many processors take about 30 times as long over each of those.
const least_entry = 1e-50

type Lanes = [F64; lane_count]

// The lower triangle of a matrix, in which row i has i + 1 entries.
pub type Triangle = List<List<F64>>

pub type Factor { rows: Triangle }

// Factors the matrix after enlarging each diagonal entry by `boost` times itself. Returns none if
// the result isn't positive definite, as far as floats can tell.
pub fn factor(matrix: Triangle, boost: F64) -> Factor? {
  deviations = List.filled_by(matrix.size, i => matrix[i][i].sqrt())
  var rows = Triangle()
  for first in 0..matrix.size by lane_count {
    end = min(first + lane_count, matrix.size)

    // Row i of L solves an equation in the rows above it, so a batch of rows is solved together,
    // and each one is used as soon as it's complete.
    var block =
      interleave(List.filled_by(end - first, i => lifted(matrix[first + i], deviations)), end)
    substitute_forward(rows, edit block, 0, 0)
    for i in first..end {
      lane = i - first
      var row = List.filled_by(i + 1, column => block[column][lane])
      pivot = matrix[i][i] + boost * matrix[i][i] - math.dot(row[..i], row[..i])
      if not (pivot > 0.0 and pivot.is_finite()) { return none }
      row[i] = pivot.sqrt()
      rows.push(row)
      substitute_forward(rows, edit block, 0, i)
    }
  }

  Factor { rows }
}

// Returns a row of a triangle, with each negligible entry raised to the least that's allowed.
fn lifted(row: [F64], deviations: [F64]) -> List<F64> {
  floor = least_entry * deviations[row.size - 1]
  List.filled_by(row.size, j => {
    least = floor * deviations[j]
    if row[j].abs() < least { least } else { row[j] }
  })
}

// Returns the x for which A x = b.
pub fn Factor.solve(self, b: [F64]) -> List<F64> {
  require b.size == @rows.size

  var x = List<F64>()
  for i, row in @rows { x.push((b[i] - math.dot(row[..i], x)) / row[i]) }
  for i, row in reverse @rows {
    solved = x[i] / row[i]
    x[i] = solved
    for column in 0..i { x[column] -= row[column] * solved }
  }

  x
}

// Returns bᵀ A⁻¹ b for each of up to 16 vectors b. It's found as a sum of squares, so rounding
// can't make it negative.
pub fn Factor.inverse_forms(self, vectors: [List<F64>]) -> List<F64> {
  require vectors.size <= lane_count, vectors.all(b => b.size == @rows.size)
  claim result.size == vectors.size
    and every lane, b in vectors { identical(result[lane], @inverse_form(b)) }

  squared_lengths(@forward_block(vectors), vectors.size)
}

// The x for which A x = b, and bᵀ A⁻¹ b just as `inverse_forms` gives it.
pub data Solution { x: List<F64>, inverse_form: F64 }

// Solves for each of up to 16 vectors b.
pub fn Factor.solve_all(self, vectors: [List<F64>]) -> List<Solution> {
  require vectors.size <= lane_count, vectors.all(b => b.size == @rows.size)
  claim result.size == vectors.size
    and every lane, b in vectors { identical(result[lane].inverse_form, @inverse_form(b)) }

  var block = @forward_block(vectors)
  forms = squared_lengths(block, vectors.size)
  substitute_backward(@rows, edit block, 0)
  List.filled_by(vectors.size, lane => {
    Solution { x: lane_of(block, lane), inverse_form: forms[lane] }
  })
}

// Returns the lower triangle of A⁻¹.
pub fn Factor.inverse(self) -> Triangle {
  size = @rows.size
  var inverse = List.filled_by(size, i => List.filled(i + 1, 0.0))
  for first in 0..size by lane_count {
    // Each lane solves for one column, and skips the entries above the batch.
    end = min(first + lane_count, size)
    var block = List.filled(size, [0.0; lane_count])
    for column in first..end { block[column][column - first] = 1.0 }
    substitute_forward(@rows, edit block, first, first)
    substitute_backward(@rows, edit block, first)
    for i in first..size {
      for column in first..min(end, i + 1) { inverse[i][column] = block[i][column - first] }
    }
  }

  inverse
}

pub fn Factor.ln_determinant(self) -> F64 {
  var total = 0.0
  for i, row in @rows { total += 2.0 * row[i].ln() }
  total
}

// Returns L⁻¹ b for each vector b, in its own lane.
fn Factor.forward_block(self, vectors: [List<F64>]) -> List<Lanes> {
  require vectors.size <= lane_count, vectors.all(b => b.size == @rows.size)
  claim every lane, b in vectors { identical(lane_of(result, lane), plain_forward(@rows, b)) }

  var block = interleave(vectors, @rows.size)
  spec start = block
  substitute_forward(@rows, edit block, 0, 0)
  prove every lane, b in vectors { identical(start.map(entry => entry[lane]), b) }
  block
}

// Puts each vector in its own lane, and zeros in the rest of the block.
fn interleave(vectors: [List<F64>], size: Size) -> List<Lanes> {
  require vectors.size <= lane_count, vectors.all(vector => vector.size <= size)
  claim result.size == size and every lane, vector in vectors {
    every i, x in vector { identical(result[i][lane], x) }
  }

  var block = List.filled(size, [0.0; lane_count])
  for lane, vector in vectors {
    for i, x in vector { block[i][lane] = x }
  }

  block
}

fn lane_of(block: [Lanes], lane: Size) -> List<F64> {
  require lane < lane_count

  block.map(entry => entry[lane])
}

// Returns the sum of squares in each of the first `count` lanes.
fn squared_lengths(block: [Lanes], count: Size) -> List<F64> {
  List.filled_by(count, lane => squared_length(lane_of(block, lane)))
}

fn squared_length(vector: [F64]) -> F64 { math.sum_of(vector, x => x * x) }

// Replaces b by L⁻¹ b in each lane. The entries before `solved` are already done, and those before
// `zeros` are known to be zero.
simd fn substitute_forward(rows: [List<F64>], edit block: [Lanes], zeros: Size, solved: Size) {
  claim block.size == old block.size
  claim if zeros == 0 and solved == 0 { is_substituted(rows, old block, block, rows.size) }

  for i in solved..rows.size {
    invariant if zeros == 0 and solved == 0 { is_substituted(rows, old block, block, i) }

    row = rows[i][zeros..i]
    known = block[zeros..i]
    var rest = block[i]
    for column, weight in row {
      invariant if zeros == 0 and solved == 0 {
        every lane in 0..lane_count {
          identical(rest[lane], remainder(rows, (old block).map(entry => entry[lane]), i, column))
        }
      }

      for lane in 0..lane_count { rest[lane] -= weight * known[column][lane] }
    }

    diagonal = rows[i][i]
    for lane in 0..lane_count { rest[lane] /= diagonal }
    block[i] = rest
  }
}

// Replaces b by L⁻ᵀ b in each lane, but only from entry `first` on.
simd fn substitute_backward(rows: [List<F64>], edit block: [Lanes], first: Size) {
  for i in reverse first..rows.size {
    diagonal = rows[i][i]
    var solved = block[i]
    for lane in 0..lane_count { solved[lane] /= diagonal }
    block[i] = solved

    edit unknown = block[first..i]
    for column, weight in rows[i][first..i] {
      var rest = unknown[column]
      for lane in 0..lane_count { rest[lane] -= weight * solved[lane] }
      unknown[column] = rest
    }
  }
}

// bᵀ A⁻¹ b for one vector alone. The batches are proved to give this, bit for bit.
pub spec fn Factor.inverse_form(self, b: [F64]) -> F64 { squared_length(plain_forward(@rows, b)) }

// L⁻¹ b, by plain forward substitution.
spec fn plain_forward(rows: [List<F64>], b: [F64]) -> [F64] {
  range_list(0, b.size).map(i => remainder(rows, b, i, i) / entry_of(rows, i, i))
}

// What's left of b[i], once the first `count` entries of L⁻¹ b have been accounted for.
spec fn remainder(rows: [List<F64>], b: [F64], i: Int, count: Int) -> F64 {
  decreases count

  if count <= 0 { return b.get(i) else 0.0 }
  column = count - 1
  solved = remainder(rows, b, column, column) / entry_of(rows, column, column)
  remainder(rows, b, i, column) - entry_of(rows, i, column) * solved
}

spec fn entry_of(rows: [List<F64>], i: Int, column: Int) -> F64 {
  if 0 <= i < rows.size and 0 <= column < rows[i].size { rows[i][column] } else { 0.0 }
}

// In each lane, the first `count` entries are solved, and the rest are as they were at the start.
spec fn is_substituted(rows: [List<F64>], start: [Lanes], block: [Lanes], count: Int) -> Bool {
  block.size == start.size and every i in 0..block.size {
    every lane in 0..lane_count {
      identical(
        block[i][lane],
        if i < count {
          remainder(rows, start.map(entry => entry[lane]), i, i) / entry_of(rows, i, i)
        } else {
          start[i][lane]
        },
      )
    }
  }
}

// A symmetric matrix whose entries all lie near its diagonal, so that solving takes linear time.

// A row has this many entries up to and including the diagonal.
const band = 8

// `rows[i][k]` is the entry in row i and column i - k.
pub type Banded { rows: List<[F64; band]> }

// The same layout, for the L and D of L * D * transpose(L). D takes the place of L's diagonal.
pub type Factors { rows: List<[F64; band]> }

pub fn Banded.zero(size: Size) -> Banded { Banded { rows: List.filled(size, [0.0; band]) } }

// Adds weight * v * transpose(v), where v is zero apart from `values`, which begin at `first`.
pub fn Banded.add_outer(edit self, first: Size, values: [F64], weight: F64) {
  require values.size <= band, first + values.size <= @rows.size

  for i, value in values {
    for k in 0..=i { @rows[first + i][k] += weight * value * values[i - k] }
  }
}

// Returns Cholesky's factors, or none if the matrix isn't positive definite to within rounding.
pub fn Banded.factor(take self) -> Factors? {
  var rows = take @rows
  for i in 0..rows.size {
    reach = min(i, band - 1)
    var row = rows[i]
    for k in reverse 0..=reach {
      above = if k == 0 { row } else { rows[i - k] }
      for j in k + 1..=reach { row[k] -= row[j] * above[j - k] * rows[i - j][0] }
      if k > 0 { row[k] /= above[0] }
    }

    if not row[0] > 0.0 { return none }
    rows[i] = row
  }

  Factors { rows }
}

// Replaces b with the x for which the matrix times x is b.
pub fn Factors.solve(self, edit b: [F64]) {
  require b.size == @rows.size

  for i, row in @rows {
    for k in 1..=min(i, band - 1) { b[i] -= row[k] * b[i - k] }
  }

  for i, row in @rows { b[i] /= row[0] }

  for i, row in reverse @rows {
    for k in 1..=min(i, band - 1) { b[i - k] -= row[k] * b[i] }
  }
}

pub fn Banded.times(self, x: [F64]) -> List<F64> {
  require x.size == @rows.size

  var product = List.filled(x.size, 0.0)
  for i, row in @rows {
    product[i] += row[0] * x[i]
    for k in 1..=min(i, band - 1) {
      product[i] += row[k] * x[i - k]
      product[i - k] += row[k] * x[i]
    }
  }

  product
}

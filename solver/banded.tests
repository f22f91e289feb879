import random

type Small = Int where 0 <= it <= 30

test "multiplying and solving agree with a full matrix" (size: Small, seed: u32) {
  var rng = random.new(seed), matrix = Banded.zero(size)
  var full = List.filled(size, List.filled(size, 0.0))
  for first in 0..size {
    values = List.filled_by(min(band, size - first), _ => rng.normal())
    matrix.add_outer(first, values, 3.0)
    for i, a in values {
      for j, b in values { full[first + i][first + j] += 3.0 * a * b }
    }

    matrix.add_outer(first, [1.0], 1.0)
    full[first][first] += 1.0
  }

  x = List.filled_by(size, _ => rng.normal())
  var b = List.filled(size, 0.0)
  for i in 0..size {
    for j in 0..size { b[i] += full[i][j] * x[j] }
  }

  for i, entry in matrix.times(x) { expect entry.is_near(b[i], 1e-9) }

  factors = matrix.factor() else panic("it's positive definite")
  factors.solve(edit b)
  for i, entry in b { expect entry.is_near(x[i], 1e-9) }
}

test "a matrix that's singular, negative or not a number has no factors" {
  var matrix = Banded.zero(2)
  matrix.add_outer(0, [1.0, 2.0], each(1.0, -1.0, F64.nan()))
  expect matrix.factor() is none
}

import random

fn any_row(edit rng: random.Rng) -> [F64; 3] { [rng.normal(), 900.0 * rng.normal(), rng.normal()] }

fn dot(a: [F64; 3], b: [F64; 3]) -> F64 { a[0] * b[0] + a[1] * b[1] + a[2] * b[2] }

test "exact targets give their unknowns back" (seed: u32) {
  var rng = random.new(seed), squares = Equations<3>.new()
  truth = [rng.normal(), rng.normal(), rng.normal()]
  for _ in 0..10 {
    row = any_row(edit rng)
    squares.add(row, dot(row, truth))
  }

  reduced = squares.reduce() else panic("ten rows settle three unknowns")
  for i, unknown in reduced.solve() { expect unknown.is_near(truth[i], 1e-9) }
}

test "an unknown that the rows can't tell from another has no answer" {
  var squares = Equations<2>.new()
  for _ in 0..each(0, 1, 5) { squares.add([0.1, 0.3], 1.0) }
  expect squares.reduce() is none
}

test "an unknown weighs less if one before it can make up for it" {
  var squares = Equations<2>.new()
  for _ in 0..4 { squares.add([0.0, 1.0], 7.0) }
  for _ in 0..4 { squares.add([1.0, 1.0], 7.0) }
  expect squares.reduce()?.weight_of(1) == 4.0
}

test "if the last unknown is out of range, it stops there, and the others make up for it" {
  var squares = Equations<2>.new()
  squares.add([0.0, 1.0], 7.0)
  squares.add([1.0, 1.0], 10.0)
  reduced = squares.reduce() else panic("two rows settle two unknowns")

  expect reduced.solve(0.0, 9.0) == [3.0, 7.0] and reduced.left_with(7.0) == 0.0
  expect reduced.solve(0.0, 5.0) == [5.0, 5.0] and reduced.left_with(5.0) == 4.0
}

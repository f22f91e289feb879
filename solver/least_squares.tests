import random

// The walls that keep every unknown between -half and half.
fn cube(half: F64) -> List<Wall> {
  axes = [vec3(1.0, 0.0, 0.0), vec3(0.0, 1.0, 0.0), vec3(0.0, 0.0, 1.0)]
  axes.map(axis => axis / half) + axes.map(axis => -axis / half)
}

test "with nothing to pull them, the unknowns stay at zero" {
  count = each(0, 1, 5)
  expect Squares.new(count).minimize(cube(1.0)) == List.filled(count, vec3(0.0, 0.0, 0.0))
}

test "an unknown settles between zero and its target, unless a wall is in the way" {
  var squares = Squares.new(1)
  squares.add(0, [1.0], 4.0, 3.0)
  squares.add(0, [0.0, 1.0], -400.0, 3.0)
  expect (squares.minimize(cube(10.0))[0] - vec3(3.0, -10.0, 0.0)).length() < 1e-6
}

test "a term over blocks is that term over each of their three unknowns" {
  var by_block = Squares.new(4), by_unknown = Squares.new(4)
  by_block.add_blocks(1, [1.0, -2.0, 3.0], vec3(4.0, 5.0, 6.0), 7.0)
  for axis, target in [4.0, 5.0, 6.0] {
    by_unknown.add(3 + axis, [1.0, 0.0, 0.0, -2.0, 0.0, 0.0, 3.0], target, 7.0)
  }

  expect by_block.minimize(cube(10.0)) == by_unknown.minimize(cube(10.0))
}

test "a force moves its own block by as much" {
  var squares = Squares.new(2)
  squares.pull_on(1, vec3(1.0, -2.0, 3.0))
  blocks = squares.minimize(cube(10.0))
  expect blocks[0].length() < 1e-6 and (blocks[1] - vec3(1.0, -2.0, 3.0)).length() < 1e-6
}

test "a block slides along a slanted wall" {
  var squares = Squares.new(1)
  squares.add(0, [1.0, 0.0, 0.0], 8.0, 1.0)
  squares.add(0, [0.0, 0.0, 1.0], 4.0, 1.0)
  expect (squares.minimize([vec3(0.25, 0.0, 0.25)])[0] - vec3(3.0, 0.0, 1.0)).length() < 1e-6
}

data Term { first: Size, factors: List<F64>, target: F64, weight: F64 }

// The plain way: move one unknown at a time to its best place in the cube, until they all settle.
fn one_at_a_time(terms: [Term], size: Size, half: F64) -> List<F64> {
  var x = List.filled(size, 0.0), moved = 1.0
  while moved > 1e-9 {
    moved = 0.0
    for i in 0..size {
      var slope = x[i], curve = 1.0
      for term in terms {
        factor = term.factors.get(i - term.first) else continue
        var miss = -term.target
        for k, other in term.factors { miss += other * x[term.first + k] }
        slope += term.weight * factor * miss
        curve += term.weight * factor * factor
      }

      best = (x[i] - slope / curve).clamp(-half, half)
      moved = max(moved, (best - x[i]).abs())
      x[i] = best
    }
  }

  x
}

test "it finds what moving one unknown at a time does" (seed: u32) {
  var rng = random.new(seed), squares = Squares.new(6)
  terms = List.filled_by(10, _ => Term {
    first: rng.below(11),
    factors: List.filled_by(8, _ => rng.normal()),
    target: rng.normal() * 10.0,
    weight: rng.float(),
  })

  for term in terms {
    squares.add(term.first, term.factors, term.target, term.weight)
  }

  half = each(0.1, 2.0, 100.0)
  expected = one_at_a_time(terms, 18, half)
  for i, block in squares.minimize(cube(half)) {
    expect (block - block_at(expected, i)).length() < 1e-4
  }
}

test "a rough answer is the best one within the walls, and is drawn straight in from beyond them" {
  var squares = Squares.new(2)
  squares.pull_on(0, vec3(1.0, -2.0, 3.0))
  squares.pull_on(1, vec3(40.0, -8.0, 0.0))
  expect squares.minimize_roughly(cube(10.0)) == [vec3(1.0, -2.0, 3.0), vec3(10.0, -2.0, 0.0)]
}

// Least squares over a long chain of unknowns, which come in blocks of three that each have to stay
// within the same walls.
//
// It's solved by a primal-dual interior-point method. That starts at zero and never leaves the
// walls, so its answer is within them however early it stops.

import vectors { Vec3, vec3 }
import ./banded { Banded, Factors }

// A block b is within a wall if `wall.dot(b) <= 1`, so zero is within every wall.
pub type Wall = Vec3<F64>
pub type Block = Vec3<F64>

// A sum of squares. Its slope at x is twice `curvature * x - pull`.
pub type Squares { curvature: Banded, pull: List<F64> }

// Begins with the sum of the squares of the unknowns themselves, so there's always one best answer.
pub fn Squares.new(blocks: Size) -> Squares {
  var curvature = Banded.zero(3 * blocks)
  for i in 0..3 * blocks { curvature.add_outer(i, [1.0], 1.0) }
  Squares { curvature, pull: List.filled(3 * blocks, 0.0) }
}

// Adds weight * (factors . unknowns - target)^2, for the unknowns from number `first` on.
pub fn Squares.add(edit self, first: Size, factors: [F64], target: F64, weight: F64) {
  @curvature.add_outer(first, factors, weight)
  for i, factor in factors { @pull[first + i] += weight * target * factor }
}

// Adds the same square for each of a block's three unknowns. Here there's one factor for each of up
// to three blocks, from number `first` on.
pub inline fn Squares.add_blocks(
  edit self,
  first: Size,
  factors: [F64],
  target: Block,
  weight: F64,
) {
  require 1 <= factors.size <= 3

  var row = [0.0; 7]
  for i, factor in factors { row[3 * i] = factor }
  for axis in 0..3 {
    @add(3 * first + axis, row[..3 * factors.size - 2], target.component(axis), weight)
  }
}

// Subtracts 2 * (force . block) from the sum, which pulls that block in the force's direction.
pub fn Squares.pull_on(edit self, block: Size, force: Block) {
  @pull[3 * block] += force.x
  @pull[3 * block + 1] += force.y
  @pull[3 * block + 2] += force.z
}

// Searches take 10 to 70 steps. This only bounds the time of one that rounding has stalled.
const max_steps = 200

// The search ends when the walls' pressure has fallen to this fraction of what it began with.
const precision = 1e-14

// Returns the blocks within the walls that make the sum least.
pub fn Squares.minimize(self, walls: [Wall]) -> List<Block> {
  require not walls.is_empty()

  var search = Search.new(self, walls)
  enough = precision * search.pressure()
  var stride = 0.0
  for _ in 0..max_steps {
    if not search.pressure() > enough { break }

    // Close to the answer, the walls can be so stiff that rounding leaves nothing more to gain.
    factors = search.stiffened(copy @curvature, walls).factor() else break

    // A short stride means that the search is crowding a wall, so it then aims to gain less.
    aim = search.pressure() * max(0.02, 0.5 * (1.0 - stride) * (1.0 - stride))
    stride = search.advance(search.direction(self, walls, factors, aim), walls, aim)
  }

  List.filled_by(@pull.size / 3, i => block_at(search.x, i))
}

// Returns the blocks that make the sum least, each drawn in toward zero until it's within the
// walls. That takes one step, and is the same as `minimize` if the walls aren't reached.
pub fn Squares.minimize_roughly(take self, walls: [Wall]) -> List<Block> {
  var x = take @pull
  factors = (take @curvature).factor() else panic("each unknown's own square is in the sum")
  factors.solve(edit x)
  List.filled_by(x.size / 3, i => {
    var excess = 1.0
    for wall in walls { excess = max(excess, wall.dot(block_at(x, i))) }
    block_at(x, i) / excess
  })
}

// How far one block is from one wall, and how hard that wall pushes it. Both stay positive, and at
// the answer their product is zero.
data Contact { slack: F64, force: F64 }

// There's a contact for each block and wall, a block at a time.
type Search { x: List<F64>, contacts: List<Contact> }

fn Search.new(squares: Squares, walls: [Wall]) -> Search {
  // Start with walls that push as hard as anything pulls.
  var strongest = 0.0
  for pull in squares.pull { strongest = max(strongest, pull.abs()) }
  force = strongest * F64(walls.size) / walls.sum(wall => wall.length())

  Search {
    x: List.filled(squares.pull.size, 0.0),
    contacts: List.filled(squares.pull.size / 3 * walls.size, Contact { slack: 1.0, force }),
  }
}

fn Search.pressure(self) -> F64 {
  @contacts.sum(contact => contact.slack * contact.force) / F64(@contacts.size)
}

fn Search.stiffened(self, take curvature: Banded, walls: [Wall]) -> Banded {
  for block in 0..@x.size / 3 {
    for i, wall in walls {
      contact = @contacts[block * walls.size + i]
      curvature.add_outer(3 * block, [wall.x, wall.y, wall.z], contact.force / contact.slack)
    }
  }

  curvature
}

// Returns Newton's step toward the point where each contact's slack times its force is `aim`.
fn Search.direction(
  self,
  squares: Squares,
  walls: [Wall],
  factors: Factors,
  aim: F64,
) -> List<F64> {
  var step = squares.curvature.times(@x)
  for i, pull in squares.pull { step[i] = pull - step[i] }
  for block in 0..@x.size / 3 {
    for i, wall in walls {
      push = wall * (aim / @contacts[block * walls.size + i].slack)
      step[3 * block] -= push.x
      step[3 * block + 1] -= push.y
      step[3 * block + 2] -= push.z
    }
  }

  factors.solve(edit step)
  step
}

// Takes as much of a step as keeps every slack and force positive, and returns that fraction.
fn Search.advance(edit self, step: [F64], walls: [Wall], aim: F64) -> F64 {
  var steepest_fall = 0.0
  for block in 0..@x.size / 3 {
    for i, wall in walls {
      contact = @contacts[block * walls.size + i]
      change = contact.change(wall.dot(block_at(step, block)), aim)
      fall = max(-change.slack / contact.slack, -change.force / contact.force)
      steepest_fall = max(steepest_fall, fall)
    }
  }

  stride = 0.99 / max(steepest_fall, 0.99)
  for block in 0..@x.size / 3 {
    for i, wall in walls {
      edit contact = @contacts[block * walls.size + i]
      change = contact.change(wall.dot(block_at(step, block)), aim)
      contact.slack += stride * change.slack
      contact.force += stride * change.force
    }
  }

  for i, change in step { @x[i] += stride * change }
  stride
}

// Returns how a contact changes over a whole step, which takes its block `approach` toward the
// wall.
fn Contact.change(self, approach: F64, aim: F64) -> Contact {
  Contact { slack: -approach, force: (aim + @force * approach) / @slack - @force }
}

fn block_at(x: [F64], block: Size) -> Block {
  vec3(x[3 * block], x[3 * block + 1], x[3 * block + 2])
}

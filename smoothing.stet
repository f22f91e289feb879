// Chooses each frame's correction, so that the picture moves as evenly as the crop allows.
//
// Over a whole shot at once, this minimizes the sum of three squares for each frame: its
// correction, the steadied picture's velocity, and that picture's acceleration. The crop's limits
// are part of the problem, so the path eases up to them and doesn't hit them. room.stet has
// those limits, and ends.stet decides what happens where a run of known moves ends.
//
// Velocity is measured in the steadied picture's own directions, so a move that's the same in every
// frame is left alone. Each term compares neighboring frames only. Nothing adds up the camera's
// whole path, whose zoom would grow without bound on a long walk.

import math { pi }
import vectors { Vec3, vec2 }
import ./crop { Correction, Crop }
import ./ends
import ./motion { Motion }
import ./pace { Side }
import ./room
import ./solver/least_squares { Block, Squares, Wall }

// A sway that takes this many frames is halved. Faster ones are removed, and slower ones are kept.
pub type Period = Int where 2 <= it <= 1000

// Returns a correction for each frame. `moves[i]` is the motion from frame i to the next, about the
// frame's center, or none where the path is broken.
//
// This solves twice. A shaky roll makes a straight pan look crooked, and a turn or a zoom moves a
// crop that's off center, so how a move looks depends on the corrections. If the sum itself allowed
// for that, it could slow a pan that also turns, as a tilted camera's does, by pushing the crop
// toward the center of the turn. So a rough answer shows how each move will look, and the real one
// is found for those moves.
pub fn corrections(moves: [Motion?], crop: Crop, period: Period) -> List<Correction> {
  claim result.size == moves.size + 1

  walls = room.walls(crop)
    else return List.filled(moves.size + 1, Correction { shift: vec2(0.0, 0.0), sin: 0.0 })

  radius = crop.frame.radius()
  rough = cost_of(moves, radius, walls, period).minimize_roughly(walls)
  seen = List.filled_by(
    moves.size,
    i => moves[i].map(move => as_seen(move, rough[i], rough[i + 1], radius)),
  )
  blocks = cost_of(seen, radius, walls, period).minimize(walls)
  blocks.map(block => Correction { shift: block.xy(), sin: (block.z / radius).sin() })
}

// Returns a move with the shift that it seems to have in the steadied picture, between two frames
// with roughly these corrections.
fn as_seen(move: Motion, from: Block, to: Block, radius: F64) -> Motion {
  velocity = move.shift + from.xy().rotate(move.spin) - to.xy()
  upright = velocity.rotate(vec2((to.z / radius).cos(), -(to.z / radius).sin()))
  Motion { ..move, shift: upright + to.xy() - from.xy() }
}

fn cost_of(moves: [Motion?], radius: F64, walls: [Wall], period: Period) -> Squares {
  var cost = Cost.new(moves.size + 1, radius, copy walls, period)
  var run = List<Motion>()
  for frame, move in moves {
    if move is some(known) {
      run.push(known)
    } else {
      cost.add_run(frame - run.size, run)
      cost.add_hold(frame)
      run.clear()
    }
  }

  cost.add_run(moves.size - run.size, run)
  for frame, distance in ends.distances_from(cost.anchors, moves) { cost.add_fade(frame, distance) }
  cost.squares
}

// A frame's three unknowns are its shift in x and y, and its angle times `radius`, which is how far
// a typical pixel is from the center. So all three are in pixels.
type Cost {
  squares: Squares,
  frames: Size,
  radius: F64,
  walls: List<Wall>,
  period: Period,
  lag: F64,
  anchors: List<Size> = [],  // The frames that are to be left as they were filmed.
}

fn Cost.new(frames: Size, radius: F64, take walls: List<Wall>, period: Period) -> Cost {
  Cost { squares: Squares.new(frames), frames, radius, walls, period, lag: lag_for(period) }
}

// Returns the lag, which is about how many frames the steadied picture takes to follow the camera.
//
// Away from the limits, the sum keeps 1 / (1 + (lag * w)^2)^2 of a sway of n frames, where w is
// 2 * sin(pi / n). For that to be a half when n is the period, (lag * w)^2 has to be sqrt(2) - 1.
fn lag_for(period: Period) -> F64 { (2.0.sqrt() - 1.0).sqrt() / (2.0 * (pi / F64(period)).sin()) }

// The weights of velocity and of acceleration, which make the path critically damped. With less
// tension, the picture would swing backward before a pan and overshoot after it.
fn Cost.tension(self) -> F64 { 2.0 * @lag.powi(2) }
fn Cost.stiffness(self) -> F64 { @lag.powi(4) }

// Adds an unbroken run of moves, which begins at frame `start`.
fn Cost.add_run(edit self, start: Size, run: [Motion]) {
  if run.is_empty() { return }

  for i, move in run { @add_velocity(start + i, move, Vec3.zero(), @tension()) }
  for i in 1..run.size {
    weight = @stiffness() / @strain(run[..i], run[i..]).powi(2)
    @add_acceleration(start + i - 1, run[i - 1], run[i], weight)
  }

  // Tension would shorten a pan by drawing its ends in. These forces hold them out, as if the
  // camera had gone on as it was going.
  end = start + run.size
  opening = Side.of_run(run.first_items(@period / 2), @radius)
  closing = Side.of_run(run.last_items(@period / 2).reversed(), @radius)
  @squares.pull_on(start, ends.pace_beyond(opening, @lag, @radius) * @tension())
  @squares.pull_on(end, -ends.pace_beyond(closing, @lag, @radius) * @tension())

  if start > 0 { @add_break(start, start, opening) }
  if end < @frames - 1 { @add_break(end, end - 1, closing) }
}

// Ends a run at a break. The nearest of the moves beside it begins at frame `nearest`.
fn Cost.add_break(edit self, frame: Size, nearest: Size, side: Side) {
  match ends.pace_at_break(side) {
    some(pace) => @add_velocity(nearest, side.edge(), pace.in_pixels(@radius), @stiffness())
    none => @anchors.push(frame)
  }
}

// Fades the correction out toward an anchor. One that's `distance` known moves from it is weighed
// as if the lag were only a third of that.
fn Cost.add_fade(edit self, frame: Size, distance: F64) {
  lag = (distance + 0.5) / 3.0
  if lag >= @lag { return }

  @squares.add_blocks(frame, [1.0], Vec3.zero(), (@lag / lag).powi(4) - 1.0)
}

// Returns how many times the crop's room it would take to round off the change of pace between two
// parts of a run, or 1 if there's enough. A path that stayed stiff at the start of a whip pan would
// swing backward to take a run at it.
fn Cost.strain(self, before: [Motion], after: [Motion]) -> F64 {
  frames = @period.ceil_div(8)
  needed = (@pace(after.first_items(frames)) - @pace(before.last_items(frames))) * (0.75 * @lag)

  var strain = 1.0
  for wall in @walls { strain = max(strain, wall.dot(needed)) }
  strain
}

fn Cost.pace(self, moves: [Motion]) -> Block { motion.trend(moves).in_pixels(@radius) }

// The steadied picture's velocity is `move + c0 - c1`, where c0 and c1 are the corrections of this
// frame and the next. This term draws it toward a pace.
fn Cost.add_velocity(edit self, frame: Size, move: Motion, pace: Block, weight: F64) {
  @squares.add_blocks(frame, [-1.0, 1.0], move.in_pixels(@radius) - pace, weight)
}

// The acceleration over this frame and the next two is `jolt - c0 + 2 * c1 - c2`.
fn Cost.add_acceleration(edit self, frame: Size, first: Motion, second: Motion, weight: F64) {
  jolt = second.in_pixels(@radius) - first.in_pixels(@radius)
  @squares.add_blocks(frame, [1.0, -2.0, 1.0], jolt, weight)
}

// Keeps the correction nearly the same across a break. If the break is only lost tracking and not a
// cut, a jump there would show. This has to outweigh the terms beside it, or it would give way.
fn Cost.add_hold(edit self, frame: Size) {
  @squares.add_blocks(frame, [-1.0, 1.0], Vec3.zero(), 10.0 * (@tension() + @stiffness()))
}

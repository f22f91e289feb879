// Decides how a run of known moves ends, at a shot's start or end or at a break in its path.

import vectors { Vec3 }
import ./motion { Motion }
import ./pace { Side }

// Returns the pace, in pixels, at which the camera would go on past a run's end, given its moves
// there. `lag` is the smoothing's, in frames, and `radius` is the frame's.
//
// If a pan starts or stops among those moves, their trend can be faster than the end itself, and
// would draw the pan out. So it's at most the pace that leaves the end where it was filmed. Fixing
// the end there instead would make the path swing backward before a whip pan.
pub fn pace_beyond(end: Side, lag: F64, radius: F64) -> Vec3<F64> {
  pace = end.pace().in_pixels(radius)
  if end.is_even() { return pace }

  // Each weight is the share of that move that an end would give up if no force held it out.
  var sum: Vec3<F64> = Vec3.zero(), total = 0.0
  for i, move in end.known {
    lags = (F64(i) + 0.5) / lag
    weight = (1.0 + lags / 3.0) * (-lags).exp()
    sum += move.in_pixels(radius) * weight
    total += weight
  }

  most = sum / total
  pace.max(most.min(Vec3.zero())).min(most.max(Vec3.zero()))
}

// Returns the pace that a run keeps up to a break, so that just its shake comes off. Returns none
// if the frame there has to be an anchor, which is left as it was filmed.
//
// A break's own move is shown as it was filmed. So easing a pan beside it would make a lurch, or
// after a cut would carry the pan into the next shot.
pub fn pace_at_break(end: Side) -> Motion? {
  pace = end.pace()
  if end.is_even() and end.ends_near(pace) { pace } else { none }
}

// Returns how many known moves each frame is from the nearest anchor. A break doesn't count, since
// the correction is held across it, and a path that was free beyond one would be jerked back.
pub fn distances_from(anchors: [Size], moves: [Motion?]) -> List<F64> {
  var distances = List.filled(moves.size + 1, F64.infinity())
  for frame in anchors { distances[frame] = 0.0 }

  steps = moves.map(move => if move is none { 0.0 } else { 1.0 })
  for i, step in steps {
    distances[i + 1] = min(distances[i + 1], distances[i] + step)
  }

  for i, step in reverse steps { distances[i] = min(distances[i], distances[i + 1] + step) }
  distances
}

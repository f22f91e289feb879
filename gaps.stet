// Decides how the camera's path continues over frames that had too little to go on.
//
// Points alone can't tell a cut from a blurred frame, so the moves on a gap's two sides decide. The
// gap is bridged if the camera keeps to one pace on both, or if a pan or a sway goes on across it,
// since short pieces can't be smoothed well. Otherwise the path is left broken, so that one shot's
// pan doesn't leak into the next.
//
// Whatever a bridge misses the filmed move by shows in the picture, so a doubtful one isn't built.
// Nor is one that would draw a sway out into a pan.

import vectors { vec2 }
import ./motion { Motion, trend }
import ./pace { Side }

const at_rest = Motion { spin: vec2(1.0, 0.0), shift: vec2(0.0, 0.0) }

// Returns the moves, with each gap filled if the camera's pace carries on across it. Each side is
// judged by up to `window` of its nearest known moves. `radius` is the frame's.
pub fn bridge(moves: [Motion?], window: Size, radius: F64) -> List<Motion?> {
  require window >= 1

  claim result.size == moves.size

  // A move that was tracked is never replaced by a guess.
  claim every i, move in moves { move is none or identical(result[i], move) }

  var known = List<Size>()
  for i, move in moves {
    invariant every k in 1..known.size { are_neighbors(moves, known[k - 1], known[k]) }

    if move is not none { known.push(i) }
  }

  var bridged = copy moves
  for k in 1..known.size {
    (start, end) = (known[k - 1] + 1, known[k])
    if start == end { continue }

    (first, last) = (known[max(k - window, 0)], known[min(k + window, known.size) - 1])
    before = Side(moves[first..start].reversed(), radius)
    after = Side(copy moves[end..=last], radius)
    fill(edit bridged[start..end], before, after)
  }

  bridged
}

// Fills a gap with a guess at its moves, or leaves it a break if there's no good one.
fn fill(edit gap: [Motion?], before: Side, after: Side) {
  guesses = guess_across(gap.size, before, after) else return
  for i, guess in guesses { gap[i] = guess }
}

// A camera that's even on just one side has changed its pace in the gap, and nothing shows when.
fn guess_across(frames: Size, before: Side, after: Side) -> List<Motion>? {
  match (before.is_even(), after.is_even()) {
    (true, true) => across_even_pace(frames, before, after)
    (false, false) => across_changing_pace(frames, before, after)
    (true, false) | (false, true) => none
  }
}

// If both sides have the same pace, the camera is taken to have kept to it. Where going straight to
// that pace would be a lurch, the sway about it goes on instead.
fn across_even_pace(frames: Size, before: Side, after: Side) -> List<Motion>? {
  if not before.has_pace_of(after) or before.begins_other_shot_than(after) { return none }

  pace = trend(before.known.reversed() + after.known)
  if before.ends_near(pace) and after.ends_near(pace) { return List.filled(frames, pace) }
  sway_about(pace, frames, before, after)
}

// Each side is a pan that's speeding up or slowing down, or else a slow sway. A pan that doesn't go
// on across the gap may belong to another shot, and a bridge would ease it into this one.
fn across_changing_pace(frames: Size, before: Side, after: Side) -> List<Motion>? {
  if before.ends_at_rest() or after.ends_at_rest() { return none }

  is_sway = before.turns_back() and after.turns_back()
  if is_sway { sway_about(at_rest, frames, before, after) } else { blend(frames, before, after) }
}

// Blends two moves that are only a sway about a pace. Drawn out over a long gap, they would become
// a pan, so this returns none if they'd take the camera further from that pace than it sways.
fn sway_about(pace: Motion, frames: Size, before: Side, after: Side) -> List<Motion>? {
  guesses = try blend(frames, before, after)
  is_within_sway = before.sways_as_far_as(guesses, pace) or after.sways_as_far_as(guesses, pace)
  if is_within_sway { guesses } else { none }
}

// Returns an even change from the move before the gap to the move after it, or none if they're too
// far apart for one to have led to the other.
fn blend(frames: Size, before: Side, after: Side) -> List<Motion>? {
  if not (before.leads_to(after.edge()) and after.leads_to(before.edge())) { return none }

  List.filled_by(frames, i => before.edge().mix(after.edge(), F64(i + 1) / F64(frames + 1)))
}

// Whether no move is known between two frames.
spec fn are_neighbors(moves: [Motion?], first: Int, last: Int) -> Bool {
  0 <= first < last < moves.size and every i in first + 1..last { moves[i] is none }
}

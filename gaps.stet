// Decides how the camera's path continues over frames that had too little to go on.
//
// Points alone can't tell a cut from a blurred frame. But it only matters if the camera's pace
// differs on the two sides. If it does, the path is left broken, so that one shot's pan doesn't
// leak into the next. If it doesn't, the gap is bridged, since short pieces can't be smoothed well.

import ./motion { Motion, trend }

// Returns the moves, with each gap filled by the camera's pace if that's the same on both sides.
// Each side is judged by up to `window` of its nearest known moves. `radius` is the frame's.
pub fn bridge(moves: [Motion?], window: Size, radius: F64) -> List<Motion?> {
  require window >= 1

  claim result.size == moves.size

  known = moves.filter_map(move => move)
  var bridged = List<Motion?>(), passed = 0, guess: Motion? = none
  for i, move in moves {
    if move is not none {
      bridged.push(move)
      passed += 1
      continue
    }

    is_new_gap = i > 0 and moves[i - 1] is not none
    if is_new_gap {
      (before, after) = (known[..passed].last_items(window), known[passed..].first_items(window))
      guess = shared_pace(before, after, radius)
    }

    bridged.push(guess)
  }

  bridged
}

// Returns the pace of two stretches, unless theirs differ by over half the calmer one's shake.
fn shared_pace(before: [Motion], after: [Motion], radius: F64) -> Motion? {
  if before.is_empty() or after.is_empty() { return none }

  change = trend(after).in_pixels(radius) - trend(before).in_pixels(radius)
  if change.length() > min(shake(before, radius), shake(after, radius)) / 2.0 { return none }
  trend(before + after)
}

// Returns how far a typical move is from the trend, in pixels.
fn shake(moves: [Motion], radius: F64) -> F64 {
  pace = trend(moves).in_pixels(radius)
  (moves.sum(move => (move.in_pixels(radius) - pace).length_squared()) / F64(moves.size)).sqrt()
}

// Decides how the camera's path continues over frames that had too little to go on.
//
// Points alone can't tell a cut from a blurred frame. But it only matters if the camera's pace
// differs on the two sides. If it does, the path is left broken, so that one shot's pan doesn't
// leak into the next. If it doesn't, the gap is bridged, since short pieces can't be smoothed well.
// Whatever a bridge misses the filmed move by shows in the picture, so a doubtful one isn't built.

import vectors { vec2 }
import ./motion { Motion, trend }
import ./pace { Side }

const at_rest = Motion { spin: vec2(1.0, 0.0), shift: vec2(0.0, 0.0) }

// Returns the moves, with each gap filled if the camera's pace carries on across it. Each side is
// judged by up to `window` of its nearest known moves. `radius` is the frame's.
pub fn bridge(moves: [Motion?], window: Size, radius: F64) -> List<Motion?> {
  require window >= 1

  claim result.size == moves.size

  // A move that was tracked is never replaced by a guess.
  claim every i, move in moves { move is none or identical(result[i], move) }

  var known = List<Size>()
  for i, move in moves {
    invariant every k in 1..known.size { are_neighbors(moves, known[k - 1], known[k]) }

    if move is not none { known.push(i) }
  }

  var bridged = copy moves
  for k in 1..known.size {
    (start, end) = (known[k - 1] + 1, known[k])
    if start == end { continue }

    (first, last) = (known[max(k - window, 0)], known[min(k + window, known.size) - 1])
    before = Side(moves[first..start].reversed(), radius)
    after = Side(copy moves[end..=last], radius)
    fill(edit bridged[start..end], before, after)
  }

  bridged
}

// Fills a gap with the pace that both sides keep to, or else with an even change from the move
// before it to the move after it, or else leaves it a break.
fn fill(edit gap: [Motion?], before: Side, after: Side) {
  match (before.is_even(), after.is_even()) {
    (true, true) => {
      if not before.has_pace_of(after) or before.begins_other_shot_than(after) { return }

      pace = trend(before.known.reversed() + after.known)
      if before.ends_near(pace) and after.ends_near(pace) {
        for edit move in gap { move = pace }
      } else {
        join(edit gap, before, after, pace)
      }
    }
    // A pan that doesn't go on across the gap may belong to another shot, and a bridge would ease
    // it into this one.
    (false, false) => if not (before.ends_at_rest() or after.ends_at_rest()) {
      is_sway = before.turns_back() and after.turns_back()
      join(edit gap, before, after, if is_sway { at_rest } else { none })
    }
    (true, false) | (false, true) => {}
  }
}

// If the moves beside the gap are only shake, `under_shake` is the pace that they sway about. A
// sway that was drawn out over a long gap would become a pan, so the camera is never taken further
// from that pace than its shake took it.
fn join(edit gap: [Motion?], before: Side, after: Side, under_shake: Motion?) {
  if not (before.leads_to(after.edge()) and after.leads_to(before.edge())) { return }

  steps = F64(gap.size + 1)
  guesses = List.filled_by(gap.size, i => before.edge().mix(after.edge(), F64(i + 1) / steps))
  if under_shake is some(pace)
      and not [before, after].any(side => side.sways_as_far_as(guesses, pace)) {
    return
  }

  for i, guess in guesses { gap[i] = guess }
}

// Whether no move is known between two frames.
spec fn are_neighbors(moves: [Motion?], first: Int, last: Int) -> Bool {
  0 <= first < last < moves.size and every i in first + 1..last { moves[i] is none }
}

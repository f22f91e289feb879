import vectors { vec2 }

// Twenty moves at a pace, with 3 pixels of jitter.
fn shot(speed: F64, roll: F64 = 0.0) -> List<Motion?> {
  List.filled_by(
    20,
    i => some(Motion.of(roll, 1.0, vec2(speed, if i % 2 == 0 { 3.0 } else { -3.0 }))),
  )
}

fn gap(frames: Size) -> List<Motion?> { List.filled_by(frames, _ => none) }

test "a gap in a pan is filled with the pan" {
  frames = each(1, 50)
  bridged = bridge(shot(8.0) + gap(frames) + shot(8.0), 10, 600.0)
  for move in bridged[20..20 + frames] {
    expect move is some(guess) and (guess.shift - vec2(8.0, 0.0)).length() < 1e-9
  }
}

test "a gap where the pan or the roll changes stays a break" {
  moves = shot(8.0) + gap(2) + each(shot(10.0), shot(8.0, roll: 0.01))
  expect bridge(moves, 10, 600.0) == moves
}

test "each gap is judged by itself" {
  bridged = bridge(shot(8.0) + gap(1) + shot(8.0) + gap(1) + shot(0.0), 10, 600.0)
  expect bridged[20] is not none and bridged[41] is none
}

test "a gap at either end of the clip, or over all of it, stays" {
  moves = gap(each(0, 3)) + each(shot(8.0), gap(0)) + gap(each(0, 3))
  expect bridge(moves, 10, 600.0) == moves
}

test "a known move is never changed" (speeds: List<i8?>) {
  moves = speeds.map(speed => speed.map(x => Motion.of(0.0, 1.0, vec2(F64(x), 0.0))))
  bridged = bridge(moves, 3, 600.0)
  for i, move in moves { expect move is none or bridged[i] == move }
}

fn shift_by(speed: F64) -> Motion? { Motion.of(0.0, 1.0, vec2(speed, 0.0)) }

// A pan that gains 4 pixels a frame up to move 30, and then loses them.
fn peak() -> List<Motion?> {
  List.filled_by(61, i => shift_by(4.0 * F64(max(0, 15 - (i - 30).abs()))))
}

test "a gap in a pan that's speeding up is filled with what was filmed" {
  var moves = peak()
  moves[23] = none
  expect bridge(moves, 45, 600.0) == peak()
}

test "a gap at a pan's fastest is filled from its neighbors, and not with the pan's average" {
  var moves = peak()
  moves[30] = none
  expect bridge(moves, 45, 600.0)[30] == shift_by(56.0)
}

test "a gap stays a break unless a pan goes on across it" {
  (under_way, just_ended) = (peak()[..30], peak()[..47])
  (slower, about_to_start, still) = (peak()[22..], peak()[13..], List.filled(20, shift_by(0.0)))
  moves = each(under_way, just_ended) + gap(1) + each(slower, about_to_start, still[..])
  expect bridge(moves, 45, 600.0) == moves
}

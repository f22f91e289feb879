// Tells a pan from shake, in the moves on one side of a frame that had too little to go on.
// This file has the questions that other modules ask, and its part has the measures behind them.

part pace_measures

import vectors { Vec3 }
import ./motion { Motion, trend }

// A shorter run of frames than this may be only a part of one sway, so it doesn't show a pace.
const shortest_shot = 12

// A step to a pace isn't a lurch if it's at most this many times the worst jolt beside the gap.
const jolts_in_a_step = 1.25

// The camera may be at rest if its nearest move is within this many typical jolts of nothing.
const jolts_from_rest = 2.0

// One move may lead to another that's this many typical jolts off. Even one lost frame spans two.
const jolts_across_gap = 3.0

// Paces are the same if they differ by at most this share of the calmer side's shake.
const shake_in_one_pace = 0.5

// They belong to two shots if they differ by over this many times the rougher side's shake. The two
// halves of a walker's stride differ by about their shake, and mustn't count.
const shake_between_shots = 1.5

// The moves on one side of a gap, nearest first, and those of them that are known. `radius` is the
// frame's.
pub type Side { moves: List<Motion?>, pub readonly known: List<Motion>, radius: F64 }
  where not known.is_empty()

pub fn Side.new(take moves: List<Motion?>, radius: F64) -> Side {
  known = moves.filter_map(move => move)
  Side { moves, known, radius }
}

// Makes a side whose moves are all known.
pub fn Side.of_run(run: [Motion], radius: F64) -> Side {
  Side { moves: run.map(move => some(move)), known: copy run, radius }
}

pub fn Side.edge(self) -> Motion { @known[0] }
pub fn Side.pace(self) -> Motion { trend(@known) }

// Whether the camera keeps to one pace, apart from shake.
pub fn Side.is_even(self) -> Bool {
  strays = @strays()
  [0, 1, 2].all(axis => is_shake(strays.map(stray => stray.component(axis))))
}

// Whether the nearest move is so close to a pace that a step between them isn't a lurch. It may be
// about as large as a jolt that was filmed beside the gap, however rough the rest of the side is.
pub fn Side.ends_near(self, pace: Motion) -> Bool {
  @distance(@edge(), pace) <= jolts_in_a_step * @worst_jolt() + @leeway() / 4.0
}

// Whether the pace is changing fast enough, beside the gap, to lead on to a move beyond it.
pub fn Side.leads_to(self, move: Motion) -> Bool {
  @distance(@edge(), move) <= jolts_across_gap * @mean_jolt() + @leeway()
}

// Whether the camera may be at rest beside the gap, for all that its shake shows.
pub fn Side.ends_at_rest(self) -> Bool {
  @edge().in_pixels(@radius).length() <= jolts_from_rest * @mean_jolt() + @leeway()
}

// Whether the camera has also gone the opposite way to the nearest move, at half its speed or more.
// A sway that's too slow to count as even still does, and a pan doesn't.
pub fn Side.turns_back(self) -> Bool {
  heading = @edge().in_pixels(@radius)
  @known.any(move => move.in_pixels(@radius).dot(heading) <= -0.5 * heading.length_squared())
}

// Whether the camera sways as far from its middle as some moves would stray from a pace.
pub fn Side.sways_as_far_as(self, moves: [Motion], pace: Motion) -> Bool {
  reach = @sway()
  path(moves.map(move => move.in_pixels(@radius) - pace.in_pixels(@radius)))
    .all(place => place.length() <= reach)
}

// Whether two sides' paces differ by so little that the shake could hide it.
pub fn Side.has_pace_of(self, other: Side) -> Bool {
  @distance(@pace(), other.pace()) <= shake_in_one_pace * min(@shake(), other.shake())
}

// Whether the moves from this gap to the next differ in pace, on its two sides, by well over their
// shake. Over a whole side, the pans of some short shots can look like one shot's shake.
pub fn Side.begins_other_shot_than(self, other: Side) -> Bool {
  (ours, theirs) = (@unbroken(), other.unbroken())
  min(ours.known.size, theirs.known.size) >= shortest_shot
    and @distance(ours.pace(), theirs.pace())
      > shake_between_shots * max(ours.shake(), theirs.shake())
}

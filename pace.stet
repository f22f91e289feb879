// Tells a pan from shake, in the moves on one side of a frame that had too little to go on.

import vectors { Vec3 }
import ./motion { Motion, trend }

// A pace that strays by less than this many pixels a frame is as good as even.
const negligible = 0.1

// How many frames beside a gap show how fast the pace is changing there.
const nearby = 6

// A shorter run of frames than this may be only a part of one sway, so it doesn't show a pace.
const shortest_shot = 12

// The moves on one side of a gap, nearest first, and those of them that are known. `radius` is the
// frame's.
pub type Side { moves: List<Motion?>, pub readonly known: List<Motion>, radius: F64 }
  where not known.is_empty()

pub fn Side.new(take moves: List<Motion?>, radius: F64) -> Side {
  known = moves.filter_map(move => move)
  Side { moves, known, radius }
}

pub fn Side.edge(self) -> Motion { @known[0] }
pub fn Side.pace(self) -> Motion { trend(@known) }

// Whether the camera keeps to one pace, apart from shake.
pub fn Side.is_even(self) -> Bool {
  strays = @strays()
  [0, 1, 2].all(axis => is_shake(strays.map(stray => stray.component(axis))))
}

// Whether the nearest move is so close to a pace that a step between them isn't a lurch. It may be
// about as large as a jolt that was filmed beside the gap, however rough the rest of the side is.
pub fn Side.ends_near(self, pace: Motion) -> Bool {
  @distance(@edge(), pace) <= 1.25 * (@jolts().max() else 0.0) + @leeway() / 4.0
}

// Whether the pace is changing fast enough, beside the gap, to lead on to a move beyond it. Even
// one lost frame spans two jolts.
pub fn Side.leads_to(self, move: Motion) -> Bool {
  @distance(@edge(), move) <= 3.0 * @mean_jolt() + @leeway()
}

// Whether the camera may be at rest beside the gap, for all that its shake shows.
pub fn Side.ends_at_rest(self) -> Bool {
  @edge().in_pixels(@radius).length() <= 2.0 * @mean_jolt() + @leeway()
}

// Whether the camera has also gone the opposite way to the nearest move, at half its speed or more.
// A sway that's too slow to count as even still does, and a pan doesn't.
pub fn Side.turns_back(self) -> Bool {
  heading = @edge().in_pixels(@radius)
  @known.any(move => move.in_pixels(@radius).dot(heading) <= -0.5 * heading.length_squared())
}

// Whether the camera sways as far from its middle as some moves would stray from a pace.
pub fn Side.sways_as_far_as(self, moves: [Motion], pace: Motion) -> Bool {
  sway = path(@strays())
  var middle: Vec3<F64> = Vec3.zero()
  for place in sway { middle += place / F64(sway.size) }

  reach = sway.map(place => (place - middle).length()).max() else panic("a side has a move")
  path(moves.map(move => move.in_pixels(@radius) - pace.in_pixels(@radius)))
    .all(place => place.length() <= reach)
}

// A slow sway strays this far with hardly a jolt. It's 3 pixels in a frame of 1920 by 1080.
fn Side.leeway(self) -> F64 { @radius / 200.0 }

// Whether two sides' paces differ by no more than half the calmer one's shake.
pub fn Side.has_pace_of(self, other: Side) -> Bool {
  @distance(@pace(), other.pace()) <= min(@shake(), other.shake()) / 2.0
}

// Whether the moves from this gap to the next differ in pace, on its two sides, by well over their
// shake. Over a whole side, the pans of some short shots can look like one shot's shake. The two
// halves of a walker's stride differ by about their shake, and mustn't count.
pub fn Side.begins_other_shot_than(self, other: Side) -> Bool {
  (ours, theirs) = (@unbroken(), other.unbroken())
  min(ours.known.size, theirs.known.size) >= shortest_shot
    and @distance(ours.pace(), theirs.pace()) > 1.5 * max(ours.shake(), theirs.shake())
}

fn Side.unbroken(self) -> Side {
  end = @moves.find_where(move => move is none) else @moves.size
  Side(copy @moves[..end], @radius)
}

// Returns how far a typical move is from the pace, in pixels.
fn Side.shake(self) -> F64 {
  (@strays().sum(stray => stray.length_squared()) / F64(@known.size)).sqrt()
}

fn Side.strays(self) -> List<Vec3<F64>> {
  pace = @pace().in_pixels(@radius)
  @known.map(move => move.in_pixels(@radius) - pace)
}

// Returns the changes of pace beside the gap, between those neighboring frames that are known.
fn Side.jolts(self) -> List<F64> {
  var jolts = List<F64>()
  for i in 1..min(nearby, @moves.size) {
    if @moves[i - 1] is some(first) and @moves[i] is some(second) {
      jolts.push(@distance(first, second))
    }
  }

  jolts
}

fn Side.mean_jolt(self) -> F64 {
  jolts = @jolts()
  if jolts.is_empty() { 0.0 } else { jolts.sum() / F64(jolts.size) }
}

fn Side.distance(self, a: Motion, b: Motion) -> F64 {
  (a.in_pixels(@radius) - b.in_pixels(@radius)).length()
}

// Shake keeps swinging to and fro by its own size. A pan speeds up and slows down, so however large
// it is, and whichever of its frames are missing, it swings only twice.
fn is_shake(strays: [F64]) -> Bool {
  size = (strays.sum(stray => stray * stray) / F64(strays.size)).sqrt()
  var low = strays[0], high = low, heading = 0, swings = 0
  for stray in strays {
    low = min(low, stray)
    high = max(high, stray)
    rises = heading != 1 and stray - low > size
    falls = heading != -1 and high - stray > size
    if rises or falls {
      heading = if rises { 1 } else { -1 }
      low = stray
      high = stray
      swings += 1
    }
  }

  size <= negligible or swings > 2
}

// Returns where each step ends.
fn path(take steps: List<Vec3<F64>>) -> List<Vec3<F64>> {
  for i in 1..steps.size { steps[i] += steps[i - 1] }
  steps
}

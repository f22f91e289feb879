// Measures a side's shake, its sway and its jolts, which pace.stet's questions are judged by.

part of pace

// A pace that strays by less than this many pixels a frame is as good as even.
const negligible = 0.1

// How many frames beside a gap show how fast the pace is changing there.
const nearby = 6

// Returns how far a typical move is from the pace, in pixels.
fn Side.shake(self) -> F64 {
  (@strays().sum(stray => stray.length_squared()) / F64(@known.size)).sqrt()
}

// Returns the furthest that the camera gets from its middle, once the pace is taken out.
fn Side.sway(self) -> F64 {
  places = path(@strays())
  var middle: Vec3<F64> = Vec3.zero()
  for place in places { middle += place / F64(places.size) }
  places.map(place => (place - middle).length()).max() else panic("a side has a move")
}

fn Side.strays(self) -> List<Vec3<F64>> {
  pace = @pace().in_pixels(@radius)
  @known.map(move => move.in_pixels(@radius) - pace)
}

// Returns the changes of pace beside the gap, between those neighboring frames that are known.
fn Side.jolts(self) -> List<F64> {
  var jolts = List<F64>()
  for i in 1..min(nearby, @moves.size) {
    if @moves[i - 1] is some(first) and @moves[i] is some(second) {
      jolts.push(@distance(first, second))
    }
  }

  jolts
}

fn Side.worst_jolt(self) -> F64 { @jolts().max() else 0.0 }

fn Side.mean_jolt(self) -> F64 {
  jolts = @jolts()
  if jolts.is_empty() { 0.0 } else { jolts.sum() / F64(jolts.size) }
}

// A slow sway strays this far with hardly a jolt. It's 3 pixels in a frame of 1920 by 1080.
fn Side.leeway(self) -> F64 { @radius / 200.0 }

fn Side.distance(self, a: Motion, b: Motion) -> F64 {
  (a.in_pixels(@radius) - b.in_pixels(@radius)).length()
}

// Returns the part of this side that comes before the next gap.
fn Side.unbroken(self) -> Side {
  end = @moves.find_where(move => move is none) else @moves.size
  Side.of_run(@known[..end], @radius)
}

// Shake keeps swinging to and fro by its own size. A pan speeds up and slows down, so however large
// it is, and whichever of its frames are missing, it swings only twice.
fn is_shake(strays: [F64]) -> Bool {
  size = (strays.sum(stray => stray * stray) / F64(strays.size)).sqrt()
  var low = strays[0], high = low, heading = 0, swings = 0
  for stray in strays {
    low = min(low, stray)
    high = max(high, stray)
    rises = heading != 1 and stray - low > size
    falls = heading != -1 and high - stray > size
    if rises or falls {
      heading = if rises { 1 } else { -1 }
      low = stray
      high = stray
      swings += 1
    }
  }

  size <= negligible or swings > 2
}

// Returns where each step ends.
fn path(take steps: List<Vec3<F64>>) -> List<Vec3<F64>> {
  for i in 1..steps.size { steps[i] += steps[i - 1] }
  steps
}

// The part of a frame that's kept, and the transforms that keep it filled.
//
// A pixel is at its center, so a frame covers x from 0 to width - 1 and y from 0 to height - 1.
// Anywhere in that, a warp has real pixels on all sides to interpolate between.

import vectors { vec2 }
import ./motion { Point }

// A frame's width or height. Any positive C int will do.
pub type Length = Int where 1 <= it <= 2_147_483_647

pub data FrameSize { width: Length, height: Length }

pub fn FrameSize.center(self) -> Point { vec2(F64(@width - 1) / 2.0, F64(@height - 1) / 2.0) }
pub fn FrameSize.diagonal(self) -> F64 { vec2(F64(@width), F64(@height)).length() }

// How far a typical pixel is from the center, as a root mean square.
pub fn FrameSize.radius(self) -> F64 { @diagonal() / 12.0.sqrt() }

// An encoder only takes a picture whose width and height are multiples of its block size.
pub type BlockSize = Int where it is 1 | 2 | 4 | 8 | 16 | 32 | 64

// A centered crop of an odd length is odd too, so it's only ever a multiple of 1.
pub fn FrameSize.can_center(self, block: BlockSize) -> Bool {
  block == 1 or (@width % 2 == 0 and @height % 2 == 0)
}

// The steadied frame's pixel (x, y) shows the original frame at (xx * x + xy * y + x0,
// yx * x + yy * y + y0). The fields are in the order of a 2 by 3 matrix's rows.
pub data Transform { xx: F64, xy: F64, x0: F64, yx: F64, yy: F64, y0: F64 }

const identity = Transform { xx: 1.0, xy: 0.0, x0: 0.0, yx: 0.0, yy: 1.0, y0: 0.0 }

// How far the crop is turned about the frame's center, and then shifted, to follow the picture in
// the original frame. `sin` is the sine of the turn.
pub data Correction { shift: Point, sin: F64 }

// The pixels from (left, top) to (left + width - 1, top + height - 1).
pub data Rect { left: Int, top: Int, width: Int, height: Int }

// A frame with `left` columns cut from each side, and `top` rows from the top and the bottom.
pub data Crop { frame: FrameSize, left: Size, top: Size }
  where 2 * left < frame.width and 2 * top < frame.height

// Cuts a fraction of the frame from each edge, rounded down to whole pixels.
pub fn Crop.of(frame: FrameSize, fraction: F64) -> Crop {
  require 0.0 <= fraction < 0.5

  claim result.frame == frame
  claim F64(result.left) <= fraction * F64(frame.width)
  claim F64(result.top) <= fraction * F64(frame.height)
  claim fraction * F64(frame.width) <= F64(result.left) + 1.0001
  claim fraction * F64(frame.height) <= F64(result.top) + 1.0001

  Crop { frame, left: margin(frame.width, fraction), top: margin(frame.height, fraction) }
}

fn margin(length: Length, fraction: F64) -> Size {
  (fraction * F64(length)).floor().to_int(0, length) else panic("the fraction is under a half")
}

pub fn Crop.rect(self) -> Rect {
  Rect { left: @left, top: @top, width: @frame.width - 2 * @left, height: @frame.height - 2 * @top }
}

// Rounds the width and the height up to whole blocks, or returns none if the frame is too small.
pub fn Crop.rounded_up(self, block: BlockSize) -> Crop? {
  require @frame.can_center(block)

  claim (result is not none) == @has_room_to_round(block)
  claim if result is some(rounded) {
    rounded.frame == @frame
      and rounded.rect().is_in_blocks(block)
      and 0 <= 2 * (@left - rounded.left) < block
      and 0 <= 2 * (@top - rounded.top) < block
  }

  (width, height) = (@rect().width.round_up(block), @rect().height.round_up(block))
  if width > @frame.width or height > @frame.height { return none }

  Crop { ..self, left: (@frame.width - width) / 2, top: (@frame.height - height) / 2 }
}

// Whether a crop is no larger than the whole blocks that fit in its frame.
pub spec fn Crop.has_room_to_round(self, block: BlockSize) -> Bool {
  @rect().width <= @frame.width - @frame.width % block
    and @rect().height <= @frame.height - @frame.height % block
}

// Returns the largest crop that some transforms all keep filled, of those that the fractions up to
// this crop's give once they're rounded up. This one is taken to be rounded up, and filled.
pub fn Crop.widened(self, transforms: [Transform], block: BlockSize = 1) -> Crop {
  require @frame.can_center(block)

  claim result.frame == @frame and result.left <= @left and result.top <= @top
  claim if @rect().is_in_blocks(block) { result.rect().is_in_blocks(block) }
  claim every t in transforms {
    if is_rigid(t) and @rect().is_filled_by(t, @frame) { result.rect().is_filled_by(t, @frame) }
  }

  // Each step's crop contains the next one's, rounded up or not, so a binary search will do.
  var low = 0, high = max(@left * @frame.height, @top * @frame.width), best = self
  while low < high {
    middle = (low + high) / 2
    if @at_step(middle).rounded_up(block) is some(tried)
        and transforms.all(t => tried.has_corners_filled_by(t)) {
      high = middle
      best = tried
    } else {
      low = middle + 1
    }
  }

  best
}

// Cuts exactly `step / (width * height)` from each edge, rounded down. A margin only grows at such
// a fraction, so the steps give every crop. None cuts more than this one, whose fraction was a
// float, and may have fallen just short of a pixel in one direction and not in the other.
fn Crop.at_step(self, step: Int) -> Crop {
  require step >= 0

  Crop { ..self, left: min(step / @frame.height, @left), top: min(step / @frame.width, @top) }
}

// Rounding never changes the order of two numbers, so no pixel comes from further out than a
// corner.
fn Crop.has_corners_filled_by(self, t: Transform) -> Bool {
  claim if is_rigid(t) { result == @rect().is_filled_by(t, @frame) }

  (right, bottom) = (@frame.width - 1 - @left, @frame.height - 1 - @top)
  are_filled = t.fills(@left, @top, @frame)
    and t.fills(right, @top, @frame)
    and t.fills(@left, bottom, @frame)
    and t.fills(right, bottom, @frame)

  prove if is_rigid(t) and are_filled { @rect().is_filled_by(t, @frame) } by {
    corners_suffice(self, t)
  }

  are_filled
}

fn Transform.fills(self, x: Int, y: Int, frame: FrameSize) -> Bool {
  0.0 <= @xx * F64(x) + @xy * F64(y) + @x0 <= F64(frame.width - 1)
    and 0.0 <= @yx * F64(x) + @yy * F64(y) + @y0 <= F64(frame.height - 1)
}

// The crop stays this far, in pixels, from the frame's edge, which is more than rounding can use
// up.
const clearance = 0.01

// The crop in one direction: the frame's last pixel, and how much is cut from each end.
data Span { last: F64, margin: F64 } where 1.0 <= margin <= 2e9 and 2.0 * margin <= last <= 4e9

fn Span.center(self) -> F64 { @last / 2.0 }

// The limit on a correction in one direction: |shift| + lever * |sin| <= room.
pub data Limit { room: F64, lever: F64 }

// Returns the limits across and down, or none if the crop leaves no room to move in.
pub fn Crop.limits(self) -> (Limit, Limit)? {
  (across, down) = try @spans()
  (across.limit(down), down.limit(across))
}

fn Crop.spans(self) -> (Span, Span)? {
  if @left == 0 or @top == 0 { return none }
  across = Span { last: F64(@frame.width - 1), margin: F64(@left) }
  down = Span { last: F64(@frame.height - 1), margin: F64(@top) }
  (across, down)
}

// A turn moves a corner sideways by its sine times the crop's half size in the other direction. A
// lever of at least twice the margin keeps even a tiny crop's turn under 30 degrees.
fn Span.limit(self, other: Span) -> Limit {
  Limit { room: @margin - clearance, lever: max(other.center() - other.margin, 2.0 * @margin) }
}

// Returns the transform that makes a correction, or as much of it as keeps the crop filled.
pub fn Crop.transform(self, wanted: Correction) -> Transform {
  require wanted.shift.is_finite(), wanted.sin.is_finite()

  claim @rect().is_filled_by(result, @frame)
  claim is_rigid(result)

  (across, down) = @spans() else {
    proof identity_fills(self)
    return identity
  }

  most = min(across.greatest_sin(down), down.greatest_sin(across))
  sin = wanted.sin.clamp(-most, most)
  cos = cos_of(sin)
  x0 = across.offset(down, cos, -sin, wanted.shift.x)
  y0 = down.offset(across, cos, sin, wanted.shift.y)

  prove every x in @left..@frame.width - @left { across.has(F64(x)) }
  prove every y in @top..@frame.height - @top { down.has(F64(y)) }
  Transform { xx: cos, xy: -sin, x0, yx: sin, yy: cos, y0 }
}

fn cos_of(sin: F64) -> F64 {
  require -0.5 <= sin <= 0.5

  claim 0.0 <= result <= 1.0
  claim (result * result + sin * sin - 1.0).abs() <= 1e-12

  (1.0 - sin * sin).sqrt()
}

fn Span.greatest_sin(self, other: Span) -> F64 {
  claim 0.0 <= result <= 0.5
  claim result * @limit(other).lever <= @limit(other).room + 0.0001

  limit = @limit(other)
  limit.room / limit.lever
}

// Returns the constant term of this direction's row of a transform.
fn Span.offset(self, other: Span, cos: F64, sin: F64, wanted: F64) -> F64 {
  require 0.0 <= cos <= 1.0, -0.5 <= sin <= 0.5, wanted.is_finite()
  require sin.abs() * @limit(other).lever <= @limit(other).room + 0.001

  claim every along: F64 {
    every aside: F64 {
      if @has(along) and other.has(aside) { 0.0 <= cos * along + sin * aside + result <= @last }
    }
  }

  limit = @limit(other)
  most = max(limit.room - limit.lever * sin.abs(), 0.0)
  shift = wanted.clamp(-most, most)
  offset = @center() + shift - (cos * @center() + sin * other.center())

  prove shift.abs() <= 2e9
  prove shift.abs() + sin.abs() * (other.center() - other.margin) <= @margin - 0.008
  prove every along: F64 {
    every aside: F64 {
      if @has(along) and other.has(aside) { 0.0 <= cos * along + sin * aside + offset <= @last }
    }
  } by {
    stays_inside(self, other, cos, sin, shift, along, aside)
  }

  offset
}

// Measured from the center, a turn can't lengthen `along`, and adds at most the sine times `aside`.
proof fn stays_inside(
  span: Span,
  other: Span,
  cos: F64,
  sin: F64,
  shift: F64,
  along: F64,
  aside: F64,
) {
  require 0.0 <= cos <= 1.0, -0.5 <= sin <= 0.5, shift.abs() <= 2e9
  require shift.abs() + sin.abs() * (other.center() - other.margin) <= span.margin - 0.008
  require span.has(along), other.has(aside)

  spec offset = span.center() + shift - (cos * span.center() + sin * other.center())
  claim 0.0 <= cos * along + sin * aside + offset <= span.last

  prove 0.0 <= along <= 4e9 and 0.0 <= aside <= 4e9
  prove (along - span.center()).abs() <= span.center() - span.margin + 0.00001
  prove (aside - other.center()).abs() <= other.center() - other.margin + 0.00001
  prove (cos * along - cos * span.center()).abs() <= span.center() - span.margin + 0.0001
  prove (sin * aside - sin * other.center()).abs()
    <= sin.abs() * (other.center() - other.margin) + 0.0001
}

spec fn Span.has(self, at: F64) -> Bool { @margin <= at <= @last - @margin }

// Whether every pixel of the crop shows a place inside the original frame.
pub spec fn Rect.is_filled_by(self, t: Transform, frame: FrameSize) -> Bool {
  every x in @left..@left + @width {
    every y in @top..@top + @height {
      0.0 <= t.xx * F64(x) + t.xy * F64(y) + t.x0 <= F64(frame.width - 1)
        and 0.0 <= t.yx * F64(x) + t.yy * F64(y) + t.y0 <= F64(frame.height - 1)
    }
  }
}

pub spec fn Rect.is_in_blocks(self, block: BlockSize) -> Bool {
  @width % block == 0 and @height % block == 0
}

pub spec fn Rect.is_centered_in(self, frame: FrameSize) -> Bool {
  @left >= 0
    and @top >= 0
    and 2 * @left + @width == frame.width
    and 2 * @top + @height == frame.height
}

pub spec fn Rect.contains(self, other: Rect) -> Bool {
  @left <= other.left
    and @top <= other.top
    and other.left + other.width <= @left + @width
    and other.top + other.height <= @top + @height
}

// Whether a transform only shifts, and turns by at most 30 degrees, with no zoom, stretch or
// mirror.
pub spec fn is_rigid(t: Transform) -> Bool {
  t.xx == t.yy
    and t.xy == -t.yx
    and (t.xx * t.xx + t.yx * t.yx - 1.0).abs() <= 1e-12
    and t.xx >= 0.0
    and t.yx.abs() <= 0.5
}

proof fn identity_fills(crop: Crop) {
  claim crop.rect().is_filled_by(identity, crop.frame)

  prove every x in 0..crop.frame.width {
    every y in 0..crop.frame.height {
      1.0 * F64(x) + 0.0 * F64(y) + 0.0 == F64(x) and 0.0 * F64(x) + 1.0 * F64(y) + 0.0 == F64(y)
    }
  }
}

proof fn corners_suffice(crop: Crop, t: Transform) {
  spec right = crop.frame.width - 1 - crop.left
  spec bottom = crop.frame.height - 1 - crop.top

  require is_rigid(t)
  require t.fills(crop.left, crop.top, crop.frame), t.fills(right, crop.top, crop.frame)
  require t.fills(crop.left, bottom, crop.frame), t.fills(right, bottom, crop.frame)

  claim crop.rect().is_filled_by(t, crop.frame)

  (low, high) = (vec2(F64(crop.left), F64(crop.top)), vec2(F64(right), F64(bottom)))
  prove every x in crop.left..right + 1 {
    every y in crop.top..bottom + 1 { t.fills(x, y, crop.frame) }
  } by {
    lies_between_corners(t.xx, t.xy, t.x0, F64(crop.frame.width - 1), low, high, F64(x), F64(y))
    lies_between_corners(t.yx, t.yy, t.y0, F64(crop.frame.height - 1), low, high, F64(x), F64(y))
  }
}

// `a`, `b` and `c` are one row of a transform, and `low` and `high` are opposite corners.
proof fn lies_between_corners(
  a: F64,
  b: F64,
  c: F64,
  last: F64,
  low: Point,
  high: Point,
  x: F64,
  y: F64,
) {
  require a.abs() <= 2.0, b.abs() <= 2.0, last <= 4e9
  require 0.0 <= low.x <= x <= high.x <= 4e9, 0.0 <= low.y <= y <= high.y <= 4e9
  require 0.0 <= a * low.x + b * low.y + c <= last, 0.0 <= a * high.x + b * low.y + c <= last
  require 0.0 <= a * low.x + b * high.y + c <= last, 0.0 <= a * high.x + b * high.y + c <= last

  claim 0.0 <= a * x + b * y + c <= last

  (least_x, most_x) = if a >= 0.0 { (low.x, high.x) } else { (high.x, low.x) }
  (least_y, most_y) = if b >= 0.0 { (low.y, high.y) } else { (high.y, low.y) }
  prove a * least_x <= a * x <= a * most_x
  prove b * least_y <= b * y <= b * most_y
  prove a * least_x + b * least_y <= a * x + b * y <= a * most_x + b * most_y
  prove a * least_x + b * least_y + c <= a * x + b * y + c <= a * most_x + b * most_y + c
}

// Tests clips with marked cuts, and what a plan says of each shot. It uses only what a caller can.

import math { tau }
import random
import vectors { vec2 }
import ./crop { Rect }
import ./motion { Point, Track }
import ./steady { Clip, Frame, Plan }
import ./tests/helpers/geometry { as_filmed, hd_center, source }
import ./tests/helpers/tracking { Slide, exact_tracks, grid }

// The tracks into each frame of a shot but its first.
type Footage = List<List<Track>>

fn clip_of(shots: [Footage], seed: u64 = 1, width: Int = 1920, height: Int = 1080) -> Clip {
  var clip = Clip.new(width, height, seed)
  for i, shot in shots {
    if i > 0 { clip.add_frame_after_cut() }
    for tracks in shot { clip.add_frame(tracks) }
  }

  clip
}

// Returns 25 exact tracks over the frame with that middle, which turns about it and then shifts.
fn sliding_tracks(shift: Point, degrees: F64 = 0.0, middle: Point = hd_center) -> List<Track> {
  slide = Slide { shift, angle: degrees.to_radians(), center: middle }
  exact_tracks(slide, grid(middle * 0.125, middle * 0.4375, 5, 5))
}

// A still shot of 61 frames, whose picture moves in frame 30 and back in 31.
fn jump(x: F64, y: F64, degrees: F64 = 0.0, middle: Point = hd_center) -> Footage {
  var shot = List.filled(60, sliding_tracks(vec2(0.0, 0.0), 0.0, middle))
  shot[29] = sliding_tracks(vec2(x, y), degrees, middle)
  shot[30] = shot[29].map(track => Track { before: track.after, after: track.before })
  shot
}

fn extents(plan: Plan) -> List<(Int, Int)> {
  plan.shots.map(shot => (Int(shot.first_frame), Int(shot.frame_count)))
}

fn frames_where(plan: Plan, is_wanted: fn(Frame) -> Bool) -> List<Int> {
  List.filled_by(plan.frames.size, i => i).filter(i => is_wanted(plan.frames[i]))
}

fn flagged(plan: Plan) -> List<Int> { frames_where(plan, frame => frame.status.is_flagged()) }
fn held_back(plan: Plan) -> List<Int> { frames_where(plan, frame => frame.is_held_back) }

fn crops(plan: Plan) -> List<Rect> { plan.shots.map(shot => shot.crop) }

fn rect(left: Int, top: Int, width: Int, height: Int) -> Rect { Rect { left, top, width, height } }

test "a clip with no marks is one shot, which is cropped only as much as it needs" {
  clip = clip_of([jump(40.0, 0.0)])
  plan = clip.steady(0.08, 90)
  expect extents(plan) == [(0, 61)]
  expect crops(plan) == [rect(39, 21, 1842, 1038)] and plan.crop == rect(153, 86, 1614, 908)
  expect held_back(plan) == [] and clip.needed_edges(90) == [some(0.03)]
}

test "an upright shot's crop keeps its shape" {
  clip = clip_of([jump(40.0, 0.0, middle: vec2(539.5, 959.5))], width: 1080, height: 1920)
  expect crops(clip.steady(0.08, 90)) == [rect(39, 69, 1002, 1782)]
}

test "an edge of 0 keeps the whole frame, and holds back every frame without flagging it" {
  plan = clip_of([jump(40.0, 0.0)]).steady(0.0, 90)
  expect crops(plan) == [rect(0, 0, 1920, 1080)] and flagged(plan) == []
  expect held_back(plan).size == 61
}

test "a still frame is held back if there's no room down, and not if there's a pixel" {
  expect held_back(clip_of([[]]).steady(0.0009, 90)) == [0]
  expect held_back(clip_of([[]]).steady(0.001, 90)) == []
}

test "a tight edge holds back only the frame that jumps" {
  expect held_back(clip_of([jump(40.0, 0.0)]).steady(0.02, 90)) == [30]
}

// The edge leaves 153 pixels across, and within those the crop follows a fixed share of a jump.
test "a frame is held back within half a pixel of the edge" {
  share = clip_of([jump(1.0, 0.0)]).steady(0.08, 90).frames[30].transform.x0
  (spare, expected) = each((0.55, false), (0.45, true))
  frame = clip_of([jump((153.0 - spare) / share, 0.0)]).steady(0.08, 90).frames[30]
  expect frame.transform.x0.is_near(153.0 - spare, 0.01)
  expect frame.is_held_back == expected
}

test "a roll is held back by each edge that's too small for it" {
  clip = clip_of([jump(0.0, 0.0, each(12.0, -12.0))])
  expect held_back(clip.steady(each(0.08, 0.12, 0.13), 90)) == [30]
  expect clip.needed_edges(90) == [some(0.14)]
}

test "a shot may need 0.25, or more than any edge that's offered" {
  expect clip_of([jump(480.0, 0.0), jump(700.0, 0.0)]).needed_edges(90) == [some(0.25), none]
}

test "asking with a bad smoothing is refused" {
  expect clip_of([jump(40.0, 0.0)]).needed_edges(each(1, 1001)) fails :bad_smoothing
}

test "a shift and a roll that each have room are held back together" {
  (x, y) = each((-135.0, 0.0), (0.0, -55.0))
  plan = clip_of([jump(x, y), jump(0.0, 0.0, 4.0), jump(x, y, 4.0)]).steady(0.08, 90)
  expect held_back(plan) == [152]
}

test "three jumps with marked cuts are three shots" {
  clip = clip_of([jump(40.0, 0.0), jump(0.0, 40.0), jump(200.0, 0.0)])
  plan = clip.steady(0.08, 90)
  expect plan.frames.size == 183 and flagged(plan) == []
  expect extents(plan) == [(0, 61), (61, 61), (122, 61)]
  expect frames_where(plan, frame => frame.status == :first) == [0, 61, 122]
  expect held_back(plan) == [152]
  expect clip.needed_edges(90) == [some(0.03), some(0.04), some(0.11)]
  expect crops(plan)
    == [rect(39, 21, 1842, 1038), rect(69, 39, 1782, 1002), rect(153, 86, 1614, 908)]
}

test "marks in a row make shots of one frame, which are left as they were filmed" {
  clip = clip_of([[], [], []])
  plan = clip.steady(0.08, 90)
  expect extents(plan) == [(0, 1), (1, 1), (2, 1)]
  expect plan.frames
    == List.filled(3, Frame { transform: as_filmed, status: :first, is_held_back: false })
  expect crops(plan) == List.filled(3, rect(0, 0, 1920, 1080))
  expect clip.needed_edges(90) == List.filled(3, some(0.01))
}

test "frames with no tracks don't begin a shot" {
  plan = clip_of([[[], []]]).steady(0.08, 90)
  expect extents(plan) == [(0, 3)] and flagged(plan) == [1, 2]
}

test "a block size rounds both crops up" {
  (block, whole_clip, own) = each(
    (1, rect(153, 86, 1614, 908), rect(39, 21, 1842, 1038)),
    (2, rect(153, 86, 1614, 908), rect(39, 21, 1842, 1038)),
    (16, rect(152, 84, 1616, 912), rect(40, 20, 1840, 1040)),
    (64, rect(128, 60, 1664, 960), rect(64, 28, 1792, 1024)),
  )

  clip = clip_of([jump(40.0, 0.0)])
  plan = clip.steady(0.08, 90, block)
  expect plan.crop == whole_clip and crops(plan) == [own] and held_back(plan) == []
}

test "each of three shots has its own crop in whole blocks" {
  clip = clip_of([jump(40.0, 0.0), jump(0.0, 40.0), jump(200.0, 0.0)])
  plan = clip.steady(0.08, 90, 16)
  expect crops(plan)
    == [rect(40, 20, 1840, 1040), rect(72, 44, 1776, 992), rect(152, 84, 1616, 912)]
  expect held_back(plan) == [152] and flagged(plan) == []
}

test "it's the rounded crop's room that holds a frame back" {
  clip = clip_of([jump(0.0, 87.0)])
  expect held_back(clip.steady(0.08, 90, 1)) == []

  plan = clip.steady(0.08, 90, 16)
  expect held_back(plan) == [30] and crops(plan) == [rect(144, 84, 1632, 912)]
}

test "an upright frame's crops are rounded up too" {
  clip = clip_of([jump(40.0, 0.0, middle: vec2(539.5, 959.5))], width: 1080, height: 1920)
  plan = clip.steady(0.08, 90, 16)
  expect plan.crop == rect(84, 152, 912, 1616) and crops(plan) == [rect(44, 72, 992, 1776)]
}

fn jump_in_720p() -> Clip {
  clip_of([jump(40.0, 0.0, middle: vec2(639.5, 359.5))], width: 1280, height: 720)
}

test "a plan's crop that's in whole blocks already keeps its transforms" {
  clip = jump_in_720p()
  plan = clip.steady(0.1, 90, 16)
  expect plan.crop == rect(128, 72, 1024, 576) and crops(plan) == [rect(40, 16, 1200, 688)]
  expect bits(plan.frames) == bits(clip.steady(0.1, 90, 1).frames)
}

test "if rounding up leaves no room, or none across, nothing is steadied" {
  (clip, edge, kept) = each(
    (jump_in_720p(), 0.005, rect(0, 0, 1280, 720)),
    (clip_of([jump(40.0, 0.0)]), 0.004, rect(0, 4, 1920, 1072)),
  )

  plan = clip.steady(edge, 90, 16)
  expect plan.crop == kept and crops(plan) == [kept] and held_back(plan).size == 61
  expect plan.frames.all(frame => frame.transform == as_filmed)
}

test "an edge of 0.005 leaves room to steady in blocks of 16" {
  starts = grid(vec2(60.0, 60.0), vec2(120.0, 120.0), 16, 9)
  shot = List.filled_by(60, i => {
    shift = vec2(if i == 29 { 3.0 } else if i == 30 { -3.0 } else { 0.0 }, 0.0)
    exact_tracks(Slide { shift }, starts)
  })

  plan = clip_of([shot]).steady(0.005, 90, 16)
  expect plan.crop == rect(8, 4, 1904, 1072) and held_back(plan) == []
  expect (source(plan.frames[30].transform, hd_center) - hd_center - vec2(2.9, 0.0)).length() <= 0.1
}

test "the needed edges are those of plans with the block size" {
  clip = clip_of([jump(40.0, 0.0), jump(0.0, 40.0), jump(200.0, 0.0), jump(0.0, 87.0)])
  expect clip.needed_edges(90, 16) == [some(0.03), some(0.05), some(0.11), some(0.09)]
  expect clip.needed_edges(90, 1) == [some(0.03), some(0.04), some(0.11), some(0.08)]
}

test "an edge whose plan would be refused is never the one that's needed" {
  expect clip_of([[]]).needed_edges(90, 64) == [some(0.03)]
  expect clip_of([[]], 1, 62, 62).needed_edges(90, 64) == [none]
}

test "a bad block size is refused, and the clip can still be planned" {
  (clip, block) = (clip_of([jump(40.0, 0.0)]), each(0, -16, 3, 24, 128))
  expect clip.steady(0.08, 90, block) fails :bad_block_size
  expect clip.needed_edges(90, block) fails :bad_block_size
  expect clip.steady(0.08, 90, 16).frames.size == 61
}

test "a frame with an odd width or height only takes a block size of 1" {
  (width, height) = each((853, 480), (480, 853))
  clip = clip_of([[]], 1, width, height)
  expect clip.steady(0.08, 90, 2) fails :odd_frame_size
  expect clip.needed_edges(90, 2) fails :odd_frame_size
  expect clip.steady(0.08, 90, 1).frames.size == 1 and clip.needed_edges(90, 1) == [some(0.01)]
}

test "a plan is refused if its crop would be rounded up past the frame" {
  (block, too_small, enough) = each((16, 0.0037, 0.0038), (32, 0.0111, 0.0112), (64, 0.0259, 0.026))
  clip = clip_of([[]])
  expect clip.steady(each(0.0, too_small), 90, block) fails :crop_outgrows_frame
  expect clip.steady(enough, 90, block).crop.height == 1080 / block * block
}

test "a still shot keeps the largest crop that's inside the frame" {
  expect crops(clip_of([[]]).steady(0.08, 90, 16)) == [rect(0, 4, 1920, 1072)]
  expect crops(clip_of([[]]).steady(0.08, 90, 64)) == [rect(32, 28, 1856, 1024)]
}

fn swaying(frames: Int, pan: F64) -> Footage {
  path = List.filled_by(frames, i => 20.0 * (tau * F64(i) / 30.0).sin() + pan * F64(i))
  List.filled_by(frames - 1, i => sliding_tracks(vec2(path[i + 1] - path[i], 0.0)))
}

// Returns how far the steadied picture goes in a swaying shot of 45 frames, from frame 90 on.
fn glide(clip: Clip) -> F64 {
  frames = clip.steady(0.08, 180).frames
  followed = source(frames[134].transform, hd_center) - source(frames[90].transform, hd_center)
  (vec2(20.0 * (tau * 44.0 / 30.0).sin(), 0.0) - followed).length()
}

test "a still shot between slow pans only glides if its cuts aren't marked" {
  (pan, still) = (swaying(90, 3.0), swaying(45, 0.0))
  lost: Footage = [[]]
  expect glide(clip_of([pan + lost + still + lost + pan])).is_near(34.0, 1.0)
  expect glide(clip_of([pan, still, pan])) < 1.0
}

// A shaky pan with noisy tracks. In each frame two are mismatched, and the last `on_bus` are on a
// bus.
fn rough(frames: Int, on_bus: Int, edit rng: random.Rng, middle: Point = hd_center) -> Footage {
  (pan, shake) = (vec2(rng.normal(), rng.normal()) * 8.0, 40.0.pow(rng.float()))
  List.filled_by(frames - 1, _ => {
    shift = pan + vec2(rng.normal(), rng.normal()) * shake
    var tracks = sliding_tracks(shift, 0.05 * shake * rng.normal(), middle)
    for i in 0..tracks.size {
      tracks[i].after += vec2(rng.normal(), rng.normal()) * if i < 2 { 80.0 } else { 0.3 }
      if i >= tracks.size - on_bus { tracks[i].after += vec2(25.0, 0.0) }
    }

    tracks
  })
}

// Unlike `==`, these tell zero from minus zero.
fn bits(frames: [Frame]) -> List<u64> {
  frames.flat_map(frame => {
    t = frame.transform
    [t.xx, t.xy, t.x0, t.yx, t.yy, t.y0].map(x => x.bits())
  })
}

fn expect_each_as_if_alone(shots: [Footage], seed: u64, edge: F64, smoothing: Int, block: Int = 1) {
  clip = clip_of(shots, seed)
  (plan, edges) = (clip.steady(edge, smoothing, block), clip.needed_edges(smoothing, block))
  expect plan.shots.size == shots.size
  for i, shot in plan.shots {
    own_clip = clip_of([shots[i]], seed)
    own = own_clip.steady(edge, smoothing, block)
    frames = plan.frames[shot.first_frame..shot.first_frame + shot.frame_count]
    expect frames == own.frames and bits(frames) == bits(own.frames)
    expect crops(own) == [shot.crop] and own_clip.needed_edges(smoothing, block) == [edges[i]]
  }
}

test "each shot matches a clip of its own, however the others are trimmed or ordered" {
  var rng = random.new(1)
  lost: Footage = [[]]
  first = rough(40, 0, edit rng) + lost
  second = lost + rough(30, 8, edit rng) + lost
  third = lost + rough(35, 0, edit rng)

  expect flagged(clip_of([first, second, third], 7).steady(0.08, 90)) == [40, 42, 72, 74]
  expect_each_as_if_alone([first, second, third], 7, 0.08, 90)
  expect_each_as_if_alone([copy first[10..], second, third], 7, 0.08, 90)
  expect_each_as_if_alone([third, first, second], 7, 0.08, 90)
}

fn any_shots(edit rng: random.Rng) -> List<Footage> {
  List.filled_by(rng.between(1, 4), _ => {
    var shot = rough(rng.between(1, 12), rng.below(12), edit rng)
    for edit tracks in shot {
      if rng.chance(0.15) { tracks.clear() }
    }

    shot
  })
}

test "so do any shots, with any settings" (seed: u64) {
  var rng = random.new(seed)
  (edge, smoothing) = (0.5 * rng.float().powi(3), rng.between(2, 200))
  expect_each_as_if_alone(any_shots(edit rng), seed, edge, smoothing)
}

fn any_block(edit rng: random.Rng) -> Int { 1 << rng.below(7) }

// Every block size fits the frame from an edge of 0.026 on.
test "and with any block size" (seed: u64) {
  var rng = random.new(seed)
  (edge, block) = (0.026 + 0.47 * rng.float().powi(3), any_block(edit rng))
  expect_each_as_if_alone(any_shots(edit rng), seed, edge, 90, block)
}

// A slow model of rounding a crop up, which grows it by a pixel on each side at a time.
fn grown(kept: Rect, block: Int) -> Rect {
  var across = 0, down = 0
  while (kept.width + 2 * across) % block != 0 { across += 1 }
  while (kept.height + 2 * down) % block != 0 { down += 1 }
  rect(kept.left - across, kept.top - down, kept.width + 2 * across, kept.height + 2 * down)
}

// A slow model of a shot's crop, which tries each fraction at which a margin grows by a pixel.
fn largest_filled(frames: [Frame], width: Int, height: Int, edge: F64, block: Int = 1) -> Rect? {
  var filled = List<Rect>()
  for whole in [width, height] {
    for part in 0..whole {
      if F64(part) > edge * F64(whole) { break }

      (left, top) = (width * part / whole, height * part / whole)
      tried = grown(rect(left, top, width - 2 * left, height - 2 * top), block)
      if not frames.any(frame => shows_blank(frame, tried, width, height)) { filled.push(tried) }
    }
  }

  filled.max_by(kept => kept.width * kept.height)
}

fn shows_blank(frame: Frame, kept: Rect, width: Int, height: Int) -> Bool {
  [kept.left, kept.left + kept.width - 1].any(x => [kept.top, kept.top + kept.height - 1].any(y => {
    at = source(frame.transform, vec2(F64(x), F64(y)))
    at.x < 0.0 or at.y < 0.0 or at.x > F64(width - 1) or at.y > F64(height - 1)
  }))
}

test "in a frame of any shape, a shot's crop is the largest with no blank pixel" (seed: u32) {
  var rng = random.new(seed)
  (width, height, edge) = (rng.between(1, 2000), rng.between(1, 2000), 0.5 * rng.float().powi(2))
  shot = rough(8, 0, edit rng, vec2(F64(width - 1), F64(height - 1)) / 2.0)
  plan = clip_of([shot], 1, width, height).steady(edge, 90)
  expect plan.shots[0].crop == largest_filled(plan.frames, width, height, edge)
}

test "with any block size, the crops are those of the slow models" (seed: u32) {
  var rng = random.new(seed)
  (width, height) = (2 * rng.between(1, 1000), 2 * rng.between(1, 1000))
  (edge, block) = (0.5 * rng.float().powi(2), any_block(edit rng))
  shot = rough(8, 0, edit rng, vec2(F64(width - 1), F64(height - 1)) / 2.0)
  clip = clip_of([shot], 1, width, height)
  kept = grown(clip.steady(edge, 90).crop, block)
  if kept.left < 0 or kept.top < 0 {
    expect clip.steady(edge, 90, block) fails :crop_outgrows_frame
    return
  }

  plan = clip.steady(edge, 90, block)
  expect plan.crop == kept
  expect plan.shots[0].crop == largest_filled(plan.frames, width, height, edge, block)
}

// Returns the furthest apart that two plans put the top left corner of any frame.
fn difference(a: Plan, b: Plan) -> F64 {
  var most = 0.0
  for i, frame in a.frames {
    (ours, theirs) = (frame.transform, b.frames[i].transform)
    most = max(most, vec2(ours.x0 - theirs.x0, ours.y0 - theirs.y0).length())
  }

  most
}

test "a jump is held back if a wider edge would take more of it out" (seed: u32) {
  var rng = random.new(seed)
  clip = clip_of([copy jump(60.0 * rng.normal(), 40.0 * rng.normal(), 5.0 * rng.normal())[15..45]])
  plan = clip.steady(0.2 * rng.float(), 90)
  expect held_back(plan).has(15) or difference(plan, clip.steady(0.25, 90)) < 1.0
}

test "a shot's needed edge is the first whose plan holds none of it back" (seed: u32) {
  var rng = random.new(seed)
  (clip, smoothing) = (clip_of([rough(8, 0, edit rng)]), rng.between(2, 1000))
  block = each(1, any_block(edit rng))
  offered = List.filled_by(25, i => "0.{(i + 1).zero_pad(2)}".to_float() else panic("not a number"))
  enough = offered.first_where(edge => {
    plan = clip.steady(edge, smoothing, block) catch problem {
      if problem == :crop_outgrows_frame { return false }
      panic("the other settings are good")
    }

    held_back(plan) == []
  })

  expect clip.needed_edges(smoothing, block)[0] == enough
}

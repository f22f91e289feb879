// A block size rounds each crop up to a size that the encoder takes, or else is refused.
// shot_crops.tests also checks that rounding against a slow model.

import vectors { vec2 }
import /steady { Clip }
import ./helpers/geometry { as_filmed, hd_center, source }
import ./helpers/shots { bits, clip_of, crops, flagged, held_back, jump, rect }
import ./helpers/tracking { Slide, exact_tracks, grid }

test "a block size rounds both crops up" {
  (block, whole_clip, own) = each(
    (1, rect(153, 86, 1614, 908), rect(39, 21, 1842, 1038)),
    (2, rect(153, 86, 1614, 908), rect(39, 21, 1842, 1038)),
    (16, rect(152, 84, 1616, 912), rect(40, 20, 1840, 1040)),
    (64, rect(128, 60, 1664, 960), rect(64, 28, 1792, 1024)),
  )

  clip = clip_of([jump(40.0, 0.0)])
  plan = clip.steady(0.08, 90, block)
  expect plan.crop == whole_clip and crops(plan) == [own] and held_back(plan) == []
}

test "each of three shots has its own crop in whole blocks" {
  clip = clip_of([jump(40.0, 0.0), jump(0.0, 40.0), jump(200.0, 0.0)])
  plan = clip.steady(0.08, 90, 16)
  expect crops(plan)
    == [rect(40, 20, 1840, 1040), rect(72, 44, 1776, 992), rect(152, 84, 1616, 912)]
  expect held_back(plan) == [152] and flagged(plan) == []
}

test "it's the rounded crop's room that holds a frame back" {
  clip = clip_of([jump(0.0, 87.0)])
  expect held_back(clip.steady(0.08, 90, 1)) == []

  plan = clip.steady(0.08, 90, 16)
  expect held_back(plan) == [30] and crops(plan) == [rect(144, 84, 1632, 912)]
}

test "a block size rounds an upright frame's crops up" {
  clip = clip_of([jump(40.0, 0.0, middle: vec2(539.5, 959.5))], width: 1080, height: 1920)
  plan = clip.steady(0.08, 90, 16)
  expect plan.crop == rect(84, 152, 912, 1616) and crops(plan) == [rect(44, 72, 992, 1776)]
}

fn jump_in_720p() -> Clip {
  clip_of([jump(40.0, 0.0, middle: vec2(639.5, 359.5))], width: 1280, height: 720)
}

test "a plan's crop that's in whole blocks already keeps its transforms" {
  clip = jump_in_720p()
  plan = clip.steady(0.1, 90, 16)
  expect plan.crop == rect(128, 72, 1024, 576) and crops(plan) == [rect(40, 16, 1200, 688)]
  expect bits(plan.frames) == bits(clip.steady(0.1, 90, 1).frames)
}

test "if rounding up leaves no room, or none across, nothing is steadied" {
  (clip, edge, kept) = each(
    (jump_in_720p(), 0.005, rect(0, 0, 1280, 720)),
    (clip_of([jump(40.0, 0.0)]), 0.004, rect(0, 4, 1920, 1072)),
  )

  plan = clip.steady(edge, 90, 16)
  expect plan.crop == kept and crops(plan) == [kept] and held_back(plan).size == 61
  expect plan.frames.all(frame => frame.transform == as_filmed)
}

test "an edge of 0.005 leaves room to steady in blocks of 16" {
  starts = grid(vec2(60.0, 60.0), vec2(120.0, 120.0), 16, 9)
  shot = List.filled_by(60, i => {
    shift = vec2(if i == 29 { 3.0 } else if i == 30 { -3.0 } else { 0.0 }, 0.0)
    exact_tracks(Slide { shift }, starts)
  })

  plan = clip_of([shot]).steady(0.005, 90, 16)
  expect plan.crop == rect(8, 4, 1904, 1072) and held_back(plan) == []
  expect (source(plan.frames[30].transform, hd_center) - hd_center - vec2(2.9, 0.0)).length() <= 0.1
}

test "the needed edges are those of plans with the block size" {
  clip = clip_of([jump(40.0, 0.0), jump(0.0, 40.0), jump(200.0, 0.0), jump(0.0, 87.0)])
  expect clip.needed_edges(90, 16) == [some(0.03), some(0.05), some(0.11), some(0.09)]
  expect clip.needed_edges(90, 1) == [some(0.03), some(0.04), some(0.11), some(0.08)]
}

test "an edge whose plan would be refused is never the one that's needed" {
  expect clip_of([[]]).needed_edges(90, 64) == [some(0.03)]
  expect clip_of([[]], 1, 62, 62).needed_edges(90, 64) == [none]
}

test "a bad block size is refused, and the clip can still be planned" {
  (clip, block) = (clip_of([jump(40.0, 0.0)]), each(0, -16, 3, 24, 128))
  expect clip.steady(0.08, 90, block) fails :bad_block_size
  expect clip.needed_edges(90, block) fails :bad_block_size
  expect clip.steady(0.08, 90, 16).frames.size == 61
}

test "a frame with an odd width or height only takes a block size of 1" {
  (width, height) = each((853, 480), (480, 853))
  clip = clip_of([[]], 1, width, height)
  expect clip.steady(0.08, 90, 2) fails :odd_frame_size
  expect clip.needed_edges(90, 2) fails :odd_frame_size
  expect clip.steady(0.08, 90, 1).frames.size == 1 and clip.needed_edges(90, 1) == [some(0.01)]
}

test "a plan is refused if its crop would be rounded up past the frame" {
  (block, too_small, enough) = each((16, 0.0037, 0.0038), (32, 0.0111, 0.0112), (64, 0.0259, 0.026))
  clip = clip_of([[]])
  expect clip.steady(each(0.0, too_small), 90, block) fails :crop_outgrows_frame
  expect clip.steady(enough, 90, block).crop.height == 1080 / block * block
}

test "a still shot keeps the largest crop that's inside the frame" {
  expect crops(clip_of([[]]).steady(0.08, 90, 16)) == [rect(0, 4, 1920, 1072)]
  expect crops(clip_of([[]]).steady(0.08, 90, 64)) == [rect(32, 28, 1856, 1024)]
}

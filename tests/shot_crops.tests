// A shot's crop is the largest that shows no blank pixel in any of its frames.

import random
import vectors { vec2 }
import /crop { Rect }
import /steady { Frame }
import ./helpers/geometry { source }
import ./helpers/shots { any_block, clip_of, crops, extents, held_back, jump, rect, rough }

test "a clip with no marks is one shot, which is cropped only as much as it needs" {
  clip = clip_of([jump(40.0, 0.0)])
  plan = clip.steady(0.08, 90)
  expect extents(plan) == [(0, 61)]
  expect crops(plan) == [rect(39, 21, 1842, 1038)] and plan.crop == rect(153, 86, 1614, 908)
  expect held_back(plan) == [] and clip.needed_edges(90) == [some(0.03)]
}

test "an upright shot's crop keeps its shape" {
  clip = clip_of([jump(40.0, 0.0, middle: vec2(539.5, 959.5))], width: 1080, height: 1920)
  expect crops(clip.steady(0.08, 90)) == [rect(39, 69, 1002, 1782)]
}

// A slow model of rounding a crop up, which grows it by a pixel on each side at a time.
fn grown(kept: Rect, block: Int) -> Rect {
  var across = 0, down = 0
  while (kept.width + 2 * across) % block != 0 { across += 1 }
  while (kept.height + 2 * down) % block != 0 { down += 1 }
  rect(kept.left - across, kept.top - down, kept.width + 2 * across, kept.height + 2 * down)
}

// A slow model of a shot's crop, which tries each fraction at which a margin grows by a pixel.
fn largest_filled(frames: [Frame], width: Int, height: Int, edge: F64, block: Int = 1) -> Rect? {
  var filled = List<Rect>()
  for whole in [width, height] {
    for part in 0..whole {
      if F64(part) > edge * F64(whole) { break }

      (left, top) = (width * part / whole, height * part / whole)
      tried = grown(rect(left, top, width - 2 * left, height - 2 * top), block)
      if not frames.any(frame => shows_blank(frame, tried, width, height)) { filled.push(tried) }
    }
  }

  filled.max_by(kept => kept.width * kept.height)
}

fn shows_blank(frame: Frame, kept: Rect, width: Int, height: Int) -> Bool {
  [kept.left, kept.left + kept.width - 1].any(x => [kept.top, kept.top + kept.height - 1].any(y => {
    at = source(frame.transform, vec2(F64(x), F64(y)))
    at.x < 0.0 or at.y < 0.0 or at.x > F64(width - 1) or at.y > F64(height - 1)
  }))
}

test "in a frame of any shape, a shot's crop is the largest with no blank pixel" (seed: u32) {
  var rng = random.new(seed)
  (width, height, edge) = (rng.between(1, 2000), rng.between(1, 2000), 0.5 * rng.float().powi(2))
  shot = rough(8, 0, edit rng, vec2(F64(width - 1), F64(height - 1)) / 2.0)
  plan = clip_of([shot], 1, width, height).steady(edge, 90)
  expect plan.shots[0].crop == largest_filled(plan.frames, width, height, edge)
}

test "with any block size, the crops are those of the slow models" (seed: u32) {
  var rng = random.new(seed)
  (width, height) = (2 * rng.between(1, 1000), 2 * rng.between(1, 1000))
  (edge, block) = (0.5 * rng.float().powi(2), any_block(edit rng))
  shot = rough(8, 0, edit rng, vec2(F64(width - 1), F64(height - 1)) / 2.0)
  clip = clip_of([shot], 1, width, height)
  kept = grown(clip.steady(edge, 90).crop, block)
  if kept.left < 0 or kept.top < 0 {
    expect clip.steady(edge, 90, block) fails :crop_outgrows_frame
    return
  }

  plan = clip.steady(edge, 90, block)
  expect plan.crop == kept
  expect plan.shots[0].crop == largest_filled(plan.frames, width, height, edge, block)
}

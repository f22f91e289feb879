// Which frames a plan's edge holds back, and which edge each shot needs.

import random
import vectors { vec2 }
import /steady { Plan }
import ./helpers/shots { any_block, clip_of, crops, flagged, held_back, jump, rect, rough }

test "an edge of 0 keeps the whole frame, and holds back every frame without flagging it" {
  plan = clip_of([jump(40.0, 0.0)]).steady(0.0, 90)
  expect crops(plan) == [rect(0, 0, 1920, 1080)] and flagged(plan) == []
  expect held_back(plan).size == 61
}

test "a still frame is held back if there's no room down, and not if there's a pixel" {
  expect held_back(clip_of([[]]).steady(0.0009, 90)) == [0]
  expect held_back(clip_of([[]]).steady(0.001, 90)) == []
}

test "a tight edge holds back only the frame that jumps" {
  expect held_back(clip_of([jump(40.0, 0.0)]).steady(0.02, 90)) == [30]
}

// The edge leaves 153 pixels across, and within those the crop follows a fixed share of a jump.
test "a frame is held back within half a pixel of the edge" {
  share = clip_of([jump(1.0, 0.0)]).steady(0.08, 90).frames[30].transform.x0
  (spare, expected) = each((0.55, false), (0.45, true))
  frame = clip_of([jump((153.0 - spare) / share, 0.0)]).steady(0.08, 90).frames[30]
  expect frame.transform.x0.is_near(153.0 - spare, 0.01)
  expect frame.is_held_back == expected
}

test "a roll is held back by each edge that's too small for it" {
  clip = clip_of([jump(0.0, 0.0, each(12.0, -12.0))])
  expect held_back(clip.steady(each(0.08, 0.12, 0.13), 90)) == [30]
  expect clip.needed_edges(90) == [some(0.14)]
}

test "a shift and a roll that each have room are held back together" {
  (x, y) = each((-135.0, 0.0), (0.0, -55.0))
  plan = clip_of([jump(x, y), jump(0.0, 0.0, 4.0), jump(x, y, 4.0)]).steady(0.08, 90)
  expect held_back(plan) == [152]
}

// Returns the furthest apart that two plans put the top left corner of any frame.
fn difference(a: Plan, b: Plan) -> F64 {
  var most = 0.0
  for i, frame in a.frames {
    (ours, theirs) = (frame.transform, b.frames[i].transform)
    most = max(most, vec2(ours.x0 - theirs.x0, ours.y0 - theirs.y0).length())
  }

  most
}

test "a jump is held back if a wider edge would take more of it out" (seed: u32) {
  var rng = random.new(seed)
  clip = clip_of([copy jump(60.0 * rng.normal(), 40.0 * rng.normal(), 5.0 * rng.normal())[15..45]])
  plan = clip.steady(0.2 * rng.float(), 90)
  expect held_back(plan).has(15) or difference(plan, clip.steady(0.25, 90)) < 1.0
}

test "a shot may need 0.25, or more than any edge that's offered" {
  expect clip_of([jump(480.0, 0.0), jump(700.0, 0.0)]).needed_edges(90) == [some(0.25), none]
}

test "asking for the needed edges with a bad smoothing is refused" {
  expect clip_of([jump(40.0, 0.0)]).needed_edges(each(1, 1001)) fails :bad_smoothing
}

test "a shot's needed edge is the first whose plan holds none of it back" (seed: u32) {
  var rng = random.new(seed)
  (clip, smoothing) = (clip_of([rough(8, 0, edit rng)]), rng.between(2, 1000))
  block = each(1, any_block(edit rng))
  offered = List.filled_by(25, i => "0.{(i + 1).zero_pad(2)}".to_float() else panic("not a number"))
  enough = offered.first_where(edge => {
    plan = clip.steady(edge, smoothing, block) catch problem {
      if problem == :crop_outgrows_frame { return false }
      panic("the other settings are good")
    }

    held_back(plan) == []
  })

  expect clip.needed_edges(smoothing, block)[0] == enough
}

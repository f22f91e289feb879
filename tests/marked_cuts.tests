// A marked cut begins a shot, which comes out bit for bit as it would in a clip of its own.

import math { tau }
import random
import vectors { vec2 }
import /steady { Clip, Frame }
import ./helpers/geometry { as_filmed, hd_center, source }
import ./helpers/shots {
  Footage, any_block, bits, clip_of, crops, extents, flagged, frames_where, held_back, jump, rect,
  rough, sliding_tracks,
}

test "three jumps with marked cuts are three shots" {
  clip = clip_of([jump(40.0, 0.0), jump(0.0, 40.0), jump(200.0, 0.0)])
  plan = clip.steady(0.08, 90)
  expect plan.frames.size == 183 and flagged(plan) == []
  expect extents(plan) == [(0, 61), (61, 61), (122, 61)]
  expect frames_where(plan, frame => frame.status == :first) == [0, 61, 122]
  expect held_back(plan) == [152]
  expect clip.needed_edges(90) == [some(0.03), some(0.04), some(0.11)]
  expect crops(plan)
    == [rect(39, 21, 1842, 1038), rect(69, 39, 1782, 1002), rect(153, 86, 1614, 908)]
}

test "marks in a row make shots of one frame, which are left as they were filmed" {
  clip = clip_of([[], [], []])
  plan = clip.steady(0.08, 90)
  expect extents(plan) == [(0, 1), (1, 1), (2, 1)]
  expect plan.frames
    == List.filled(3, Frame { transform: as_filmed, status: :first, is_held_back: false })
  expect crops(plan) == List.filled(3, rect(0, 0, 1920, 1080))
  expect clip.needed_edges(90) == List.filled(3, some(0.01))
}

test "frames with no tracks don't begin a shot" {
  plan = clip_of([[[], []]]).steady(0.08, 90)
  expect extents(plan) == [(0, 3)] and flagged(plan) == [1, 2]
}

fn swaying(frames: Int, pan: F64) -> Footage {
  path = List.filled_by(frames, i => 20.0 * (tau * F64(i) / 30.0).sin() + pan * F64(i))
  List.filled_by(frames - 1, i => sliding_tracks(vec2(path[i + 1] - path[i], 0.0)))
}

// Returns how far the steadied picture goes in a swaying shot of 45 frames, from frame 90 on.
fn glide(clip: Clip) -> F64 {
  frames = clip.steady(0.08, 180).frames
  followed = source(frames[134].transform, hd_center) - source(frames[90].transform, hd_center)
  (vec2(20.0 * (tau * 44.0 / 30.0).sin(), 0.0) - followed).length()
}

test "a still shot between slow pans only glides if its cuts aren't marked" {
  (pan, still) = (swaying(90, 3.0), swaying(45, 0.0))
  lost: Footage = [[]]
  expect glide(clip_of([pan + lost + still + lost + pan])).is_near(34.0, 1.0)
  expect glide(clip_of([pan, still, pan])) < 1.0
}

fn expect_each_as_if_alone(shots: [Footage], seed: u64, edge: F64, smoothing: Int, block: Int = 1) {
  clip = clip_of(shots, seed)
  (plan, edges) = (clip.steady(edge, smoothing, block), clip.needed_edges(smoothing, block))
  expect plan.shots.size == shots.size
  for i, shot in plan.shots {
    own_clip = clip_of([shots[i]], seed)
    own = own_clip.steady(edge, smoothing, block)
    frames = plan.frames[shot.first_frame..shot.first_frame + shot.frame_count]
    expect frames == own.frames and bits(frames) == bits(own.frames)
    expect crops(own) == [shot.crop] and own_clip.needed_edges(smoothing, block) == [edges[i]]
  }
}

test "each shot matches a clip of its own, however the others are trimmed or ordered" {
  var rng = random.new(1)
  lost: Footage = [[]]
  first = rough(40, 0, edit rng) + lost
  second = lost + rough(30, 8, edit rng) + lost
  third = lost + rough(35, 0, edit rng)

  expect flagged(clip_of([first, second, third], 7).steady(0.08, 90)) == [40, 42, 72, 74]
  expect_each_as_if_alone([first, second, third], 7, 0.08, 90)
  expect_each_as_if_alone([copy first[10..], second, third], 7, 0.08, 90)
  expect_each_as_if_alone([third, first, second], 7, 0.08, 90)
}

fn any_shots(edit rng: random.Rng) -> List<Footage> {
  List.filled_by(rng.between(1, 4), _ => {
    var shot = rough(rng.between(1, 12), rng.below(12), edit rng)
    for edit tracks in shot {
      if rng.chance(0.15) { tracks.clear() }
    }

    shot
  })
}

test "with any edge and smoothing, each of any shots matches a clip of its own" (seed: u64) {
  var rng = random.new(seed)
  (edge, smoothing) = (0.5 * rng.float().powi(3), rng.between(2, 200))
  expect_each_as_if_alone(any_shots(edit rng), seed, edge, smoothing)
}

// Every block size fits the frame from an edge of 0.026 on.
test "with any block size, each of any shots matches a clip of its own" (seed: u64) {
  var rng = random.new(seed)
  (edge, block) = (0.026 + 0.47 * rng.float().powi(3), any_block(edit rng))
  expect_each_as_if_alone(any_shots(edit rng), seed, edge, 90, block)
}

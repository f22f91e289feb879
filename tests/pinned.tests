// Pins every bit of two clips' plans, since a preview and its export may come from different
// builds. hosts/cpp/pinned.cpp makes the same clips, and expects the same digests of each kind of
// build.
//
// If a change is meant to give other plans, put the new digests in both files, and say in its
// commit that a preview from before it won't match an export from after it.

import fnv
import vectors { vec2 }
import /motion { Track }
import /steady { Clip, Plan }

// The clips are invented in whole 64ths of a pixel, so that no language or compiler rounds it.
fn track(x: Int, y: Int, dx: Int, dy: Int) -> Track {
  before = vec2(F64(960 + x), F64(540 + y))
  Track { before, after: before + vec2(F64(dx), F64(dy)) / 64.0 }
}

// Returns a number from -reach to reach.
fn draw(edit state: Int, reach: Int) -> Int {
  state = state * 48271 % 2_147_483_647
  state % (2 * reach + 1) - reach
}

// A shaky walk with a pan through a lens and a bus, and then a cut to an even pan. Some frames of
// each are lost, and once the bus has gone, some tracks are mismatched.
fn tracks_into(frame: Int, edit state: Int) -> List<Track> {
  pan = if frame < 120 { 128 * max(0, 30 - (frame - 70).abs()) } else { -400 }
  across = pan + 32 * ((frame % 24 - 12).abs() - 6) + draw(edit state, 100)
  down = draw(edit state, 200)
  roll = draw(edit state, 200)

  count = if frame % 29 == 0 or 200 <= frame < 206 { 5 } else { 40 }
  reach = if frame == 160 { 1 } else { 60 }
  noise = if frame == 120 { 9000 } else { 20 }
  List.filled_by(count, i => {
    x = draw(edit state, 16 * reach)
    y = draw(edit state, 9 * reach)
    bus = if 30 <= frame < 80 and i < 17 { 900 } else { 0 }
    bend = across * x / 1400
    dx = across + bus + (40 * x - roll * y + bend * x) / 1400 + draw(edit state, noise)
    dy = down + (40 * y + roll * x + bend * y) / 1400 + draw(edit state, noise)
    track(x, y, dx, dy + if frame >= 80 and i % 8 == 0 { 500 * (i - 20) } else { 0 })
  })
}

fn pinned_clip(seed: u64, marks_cut: Bool = false) -> Clip {
  var clip = Clip.new(1920, 1080, seed), state = 1
  for frame in 1..240 {
    tracks = tracks_into(frame, edit state)
    if marks_cut and frame == 120 { clip.add_frame_after_cut() } else { clip.add_frame(tracks) }
  }

  clip
}

fn digest(plan: Plan) -> Text {
  var bytes = List<u8>()
  for n in [plan.crop.left, plan.crop.top, plan.crop.width, plan.crop.height] {
    bytes.put_le64(u64(n))
  }

  for frame in plan.frames {
    t = frame.transform
    for x in [t.xx, t.xy, t.x0, t.yx, t.yy, t.y0] { bytes.put_le64(x.bits()) }
    bytes.put_le64(u64(Int(frame.status)))
  }

  fnv.hash_64(bytes).hex(16)
}

test "the pinned clip has a frame of every status" {
  statuses = pinned_clip(7).steady(0.08, 90).frames.map(frame => frame.status)
  expect statuses[120] == :no_consensus and statuses[160] == :too_clustered
  expect statuses.count(status => status == :too_few_points) == 13
  expect statuses.count(status => status == :tracked) == 224
}

test "a clip and a seed give the same bits as in every other build" {
  clip = pinned_clip(7)
  digests = [
    digest(clip.steady(0.08, 90)),
    digest(clip.steady(0.005, 20)),
    digest(pinned_clip(0xfedc_ba98_7654_3210).steady(0.2, 1000)),
  ]

  expect digests == ["081d2d94aff5f49a", "6e99e1353c98ccc2", "dcb7456a9847e408"]
}

fn shots_digest(plan: Plan, edges: [F64?]) -> Text {
  var bytes = List<u8>()
  for i, shot in plan.shots {
    for n in [shot.crop.left, shot.crop.top] { bytes.put_le64(u64(n)) }
    bytes.put_le64((edges[i] else panic("no edge is enough")).bits())
  }

  for frame in plan.frames { bytes.put_le64(u64(Int(frame.is_held_back))) }
  fnv.hash_64(bytes).hex(16)
}

test "a clip with a marked cut gives the same shots as in every other build" {
  clip = pinned_clip(7, marks_cut: true)
  plan = clip.steady(0.02, 90)
  expect plan.frames.any(frame => frame.is_held_back) and plan.shots[1].crop != plan.crop
  expect [digest(plan), shots_digest(plan, clip.needed_edges(90))]
    == ["a1d34cea6aa9d35b", "e23a764ba3fe802e"]
}

// Rounds a move, which is still in 64ths afterward.
fn in_whole_pixels(move: Int) -> Int { ((move + 32) >> 6) * 64 }

// A shaky shot in whole pixels, with 85 of its 100 tracks on one patch and the rest all over the
// frame. From frame 40 on, a third of those are on a bus.
fn crowded_tracks_into(frame: Int, edit state: Int) -> List<Track> {
  across = draw(edit state, 300)
  down = draw(edit state, 200)
  roll = draw(edit state, 600)
  List.filled_by(100, i => {
    x = if i < 85 { 620 + draw(edit state, 30) } else { draw(edit state, 960) }
    y = if i < 85 { -360 + draw(edit state, 30) } else { draw(edit state, 540) }
    bus = if frame >= 40 and i >= 95 { 400 } else { 0 }
    track(
      x,
      y,
      in_whole_pixels(across + bus - roll * y / 1400),
      in_whole_pixels(down + roll * x / 1400),
    )
  })
}

// A shaky walk over ground, with the camera tilted down by 25 degrees. From frame 80 on there's a
// bus at the left, and from frame 100 on some tracks are mismatched.
fn ground_tracks_into(frame: Int, edit state: Int) -> List<Track> {
  across = draw(edit state, 300)
  down = draw(edit state, 200)
  List.filled_by(100, i => {
    x = draw(edit state, 960)
    y = draw(edit state, 540)
    below_horizon = y + 640
    bus = if frame >= 80 and x < -400 { 1600 } else { 0 }
    dx = across + bus + x * below_horizon / 840 + draw(edit state, 20)
    dy = down + below_horizon * below_horizon / 840 + draw(edit state, 20)
    track(x, y, dx, dy + if frame >= 100 and i % 8 == 0 { 200 * (i - 50) } else { 0 })
  })
}

test "a crowded patch and a tilted walk give the same bits as in every other build" {
  var clip = Clip.new(1920, 1080, 1), state = 1
  for frame in 1..60 { clip.add_frame(crowded_tracks_into(frame, edit state)) }
  for frame in 60..120 { clip.add_frame(ground_tracks_into(frame, edit state)) }

  // In frame 104, the bus and the mismatches have exactly half of the tracks.
  plan = clip.steady(0.08, 90)
  for i, frame in plan.frames { expect frame.status.is_flagged() == (i == 104) }
  expect digest(plan) == "63c202eb39507cd9"
}

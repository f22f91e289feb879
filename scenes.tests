// Films scenes with a camera that may be tilted, and may travel over flat ground. It uses only what
// a caller can.

import math { tau }
import random
import vectors { vec2 }
import /motion { Point, Track }
import /steady { Clip, Status }
import ./tests/helpers/camera { Camera, Pose, any_camera, facing, ordinary, turning_path }
import ./tests/helpers/scene {
  Scene, any_starts, largest, offsets, starts_over, unflagged_plan, wobbling,
}
import ./tests/helpers/tracking { Slide, exact_tracks, grid }

test "a smooth walk with the camera tilted down stays smooth and centered" {
  (tilt, seed) = each((25.0, 1), (25.0, 2), (25.0, 3), (15.0, 1), (35.0, 1))
  walk = Scene { path: List.filled(300, facing(0.0, tilt)), speed: 1.4 }
  plan = unflagged_plan(walk.film(u64(seed)))
  expect largest(offsets(plan)) <= 1.0 and largest(walk.jolts(plan)) <= 0.5
}

test "a shaky one loses its shake" {
  var rng = random.new(1)
  path = wobbling(List.filled(300, facing(0.0, 25.0)), each(4.0, 1.2))
  walk = Scene { path, speed: 1.4, noise: 0.3 }
  clip = walk.film_with(1, frame => walk.tracks_into(frame, any_starts(edit rng), edit rng))
  expect walk.shake(unflagged_plan(clip)) <= 0.2
}

// Half of these have the horizon near the middle, and the rest look anywhere up to straight down.
fn any_tilt(edit rng: random.Rng) -> F64 {
  if rng.chance(0.5) { 20.0 * rng.float() } else { -30.0 + 120.0 * rng.float() }
}

test "at any tilt and pace, through any lens, a smooth walk gains no jolt" (seed: u32) {
  var rng = random.new(seed)
  camera = any_camera(edit rng)
  pose = facing(0.0, any_tilt(edit rng), camera)
  walk = Scene { camera, path: List.filled(12, pose), speed: 0.3 + 2.0 * rng.float() }
  plan = unflagged_plan(walk.film(u64(seed)))
  expect largest(offsets(plan, camera)) <= 1.0 and largest(walk.jolts(plan)) <= 0.5
}

// The camera sees only ground, and may look a little to one side. From frame 6 on, a bus has 20% to
// 45% of the tracks, along any side of the frame, and goes in any direction at 20 to 120 pixels a
// frame. Returns the most that any frame is then moved.
fn drag_on_a_walk(seed: u32) -> F64 {
  var rng = random.new(seed)
  pose = facing(10.0 * rng.normal(), 22.0 + 60.0 * rng.float())
  walk = Scene { path: List.filled(12, pose), speed: 1.4, noise: 0.3 }
  (side, heading) = (tau * F64(rng.below(4)) / 4.0, tau * rng.float())
  pace = vec2(heading.cos(), heading.sin()) * (20.0 * 6.0.pow(rng.float()))
  on_bus = rng.between(40, 90)

  clip = walk.film_with(1, frame => {
    starts = any_starts(edit rng).sorted_by(start => start.dot(vec2(side.cos(), side.sin())))
    var tracks = walk.tracks_into(frame, starts, edit rng)
    if frame >= 6 {
      for edit track in tracks[..on_bus] { track.after += pace }
    }

    tracks
  })

  largest(offsets(unflagged_plan(clip)))
}

test "no bus drags a tilted walk" (seed: u32) { expect drag_on_a_walk(seed) < 1.0 }

fn expect_walk_left_as_filmed(clip: Clip) {
  plan = unflagged_plan(clip)
  expect largest(offsets(plan)) <= 0.1 and not plan.frames.any(frame => frame.is_held_back)
  expect clip.needed_edges(90) == [some(0.01)]
}

fn is_on_child(start: Point) -> Bool { 780.0 <= start.x <= 1140.0 and start.y >= 420.0 }

test "a child who rides ahead at the walker's own speed doesn't move the picture" {
  var rng = random.new(1)
  walk = Scene { path: List.filled(90, facing(0.0, 25.0)), speed: 1.4 }
  tracks = walk.tracks_into(1, starts_over(ordinary), edit rng).map(track => {
    if is_on_child(track.before) { Track { ..track, after: track.before } } else { track }
  })

  expect starts_over(ordinary).count(is_on_child) == 24
  expect_walk_left_as_filmed(walk.film_with(1, _ => tracks))
}

test "a smooth walk backward stays where it was filmed" {
  expect_walk_left_as_filmed(Scene { path: List.filled(90, facing(0.0, 25.0)), speed: -1.4 }.film())
}

fn expect_left_as_filmed(clip: Clip) {
  plan = unflagged_plan(clip)
  expect largest(offsets(plan)) <= 1.0 and not plan.frames.any(frame => frame.is_held_back)
  expect clip.needed_edges(90) == [some(0.01)]
}

test "an even pan with the camera tilted stays where it was filmed" {
  expect_left_as_filmed(Scene { path: turning_path(90, each(2.0, 3.0), each(25.0, -25.0)) }.film())
}

test "so does a flat picture that turns and slides alike in each frame" {
  tracks = exact_tracks(Slide { shift: vec2(43.0, 0.0), angle: 0.015 }, starts_over(ordinary))
  expect_left_as_filmed(Scene { path: turning_path(90, 0.0, 0.0) }.film_with(1, _ => tracks))
}

test "a tilted pan's wobble needs hardly more edge than a level one's" {
  level = Scene { path: wobbling(turning_path(180, 2.0, 0.0), 3.5) }
  expect level.film().needed_edges(90) == [some(0.02)]

  path = level.path.map(pose => Pose { ..pose, aim: pose.aim + facing(0.0, 25.0).aim })
  clip = Scene { path }.film()
  expect not unflagged_plan(clip).frames.any(frame => frame.is_held_back)
  expect clip.needed_edges(90)[0] is some(edge) and edge <= 0.03
}

fn quarter_turn(tilt: F64) -> List<Point> {
  path = List.filled_by(210, i => {
    facing(45.0 * (1.0 - (tau * F64((i - 60).clamp(0, 90)) / 180.0).cos()), tilt)
  })

  offsets(unflagged_plan(Scene { path }.film()))
}

test "a tilted quarter turn is eased as a level one is, and doesn't dip" {
  (level, tilted) = (quarter_turn(0.0), quarter_turn(25.0))
  expect largest(level) > 100.0
  for i, offset in tilted {
    // The picture's center goes more slowly, by the cosine of the tilt.
    expect offset.x.is_near(level[i].x * 25.0.to_radians().cos(), 2.0) and offset.y.abs() <= 10.0
  }
}

// Its pace may change once, at any frame, and either pace may be up to 4 degrees a frame.
test "at any tilt, through any lens, a pan isn't moved up or down" (seed: u32) {
  var rng = random.new(seed)
  (camera, tilt) = (any_camera(edit rng), -60.0 + 120.0 * rng.float())
  first = 8.0 * rng.float() - 4.0
  (second, change) = (if rng.chance(0.5) { first } else { 8.0 * rng.float() - 4.0 }, rng.below(40))
  path = List.filled_by(40, i => {
    facing(first * F64(min(i, change)) + second * F64(max(i - change, 0)), tilt, camera)
  })

  scene = Scene { camera, path }
  starts = starts_over(camera).chunks(7).map(chunk => chunk[0])
  plan = unflagged_plan(scene.film_with(1, frame => scene.tracks_into(frame, starts, edit rng)))
  for offset in offsets(plan, camera) {
    expect if first == second { offset.length() <= 0.1 } else { offset.y.abs() <= 10.0 }
  }
}

// 144 starts on one detailed patch, and 96 all over the frame.
const on_patch = grid(vec2(1500.0, 100.0), vec2(15.0, 15.0), 12, 12)
const all_over = grid(vec2(80.0, 50.0), vec2(160.0, 140.0), 12, 8)

fn rounded(tracks: [Track]) -> List<Track> {
  tracks.map(track => Track { ..track, after: track.after.map(x => x.round()) })
}

fn status_of(tracks: [Track], seed: Int) -> Status {
  var clip = Clip.new(1920, 1080, u64(seed))
  clip.add_frame(tracks)
  clip.steady(0.08, 90).frames[1].status
}

test "tracks that agree all over the frame aren't clustered, though most are on one patch" {
  slide = Slide { shift: vec2(3.0, 2.0), angle: 0.002 }
  tracks = rounded(exact_tracks(slide, all_over + on_patch))
  seed = each(1..=100)
  expect status_of(tracks, seed) == :tracked
  expect status_of(tracks[96..], seed) == :too_clustered
}

// The patch and some other tracks move alike, and a stray one doesn't.
fn status_beside_patch(others: [Point], has_stray: Bool, seed: Int) -> Status {
  var tracks = exact_tracks(Slide { shift: vec2(3.0, 2.0) }, on_patch + others)
  if has_stray {
    tracks.push(Track { before: vec2(900.0, 600.0), after: vec2(960.0, 600.0) })
  }

  status_of(tracks, seed)
}

test "it takes three tracks near a patch to lift its flag, or two if there's no stray" {
  (near, seed) = ([vec2(1200.0, 200.0), vec2(1600.0, 600.0), vec2(1300.0, 500.0)], each(1..=20))
  expect status_beside_patch(near[..2], has_stray: true, seed: seed) == :too_clustered
  expect status_beside_patch(near, has_stray: true, seed: seed) == :tracked
  expect status_beside_patch(near[..2], has_stray: false, seed: seed) == :tracked
}

test "one track that's far enough from a patch lifts its flag, even beside a stray" {
  expect status_beside_patch([vec2(200.0, 200.0)], has_stray: true, seed: each(1..=20)) == :tracked
}

test "a zoom that doesn't quite halve or double the picture is tracked" {
  (center, zoom) = (ordinary.center(), each(0.51, 1.99))
  tracks =
    starts_over(ordinary).map(before => Track { before, after: center + (before - center) * zoom })
  expect status_of(tracks, 1) == :tracked
}

test "a swing through a wide lens is clustered in one corner, and tracked in two" {
  var rng = random.new(1)
  camera = Camera { ..ordinary, focal_length: 806.0 }
  swing = Scene { camera, path: [facing(0.0, 0.0, camera), facing(0.0, 2.0, camera)] }
  corner = grid(vec2(20.0, 20.0), vec2(15.0, 15.0), 10, 10)
  opposite = corner.map(start => vec2(1919.0, 1079.0) - start)

  seed = each(1..=20)
  expect status_of(swing.tracks_into(1, corner, edit rng), seed) == :too_clustered
  expect status_of(swing.tracks_into(1, corner + opposite, edit rng), seed) == :tracked
}

test "a shaky walk with those starts has no frame flagged, and loses its shake" {
  var rng = random.new(1)
  walk = Scene { path: wobbling(turning_path(300, 0.0, 0.0), 4.0) }
  is_rounded = each(false, true)
  clip = walk.film_with(1, frame => {
    tracks = walk.tracks_into(frame, all_over + on_patch, edit rng)
    if is_rounded { rounded(tracks) } else { tracks }
  })

  expect walk.shake(unflagged_plan(clip)) <= if is_rounded { 0.8 } else { 0.1 }
}

test "a swing through a wide lens is tracked by the trees at its two sides" {
  var rng = random.new(1)
  camera = Camera { ..ordinary, focal_length: 806.0 }
  starts = [30.0, 1769.0].flat_map(x => grid(vec2(x, 120.0), vec2(60.0, 60.0), 3, 15))
  swing = Scene { camera, path: [facing(0.0, 0.0, camera), facing(0.0, 2.0, camera)] }
  expect status_of(swing.tracks_into(1, starts, edit rng), each(1..=100)) == :tracked
}

test "an upright pan is steadied by tracks along its top and bottom" {
  var rng = random.new(1)
  camera = Camera { width: 1080, height: 1920, focal_length: 540.0 / 32.5.to_radians().tan() }
  scene = Scene {
    camera,
    path: wobbling(turning_path(180, 1.0, 0.0, camera), 2.5, camera),
    noise: 0.3,
  }

  clip = scene.film_with(1, frame => {
    starts = List.filled_by(200, _ => {
      vec2(1079.0 * rng.float(), 191.0 * rng.float() + if rng.chance(0.5) { 1728.0 } else { 0.0 })
    })

    scene.tracks_into(frame, starts, edit rng)
  })

  expect scene.shake(unflagged_plan(clip)) <= 2.5 / 10.0
}

test "a shot that goes nowhere doesn't glide around a long flagged stretch" {
  (first, count) = each((116, 60), (each(100..140), each(30, 60, 90)))
  left = List.filled_by(301, i => {
    12.0 * (tau * F64(i) / 16.0).sin() + 2.0 * (tau * F64(i) / 5.0).sin()
  })

  // These few exact tracks give the same moves as the whole grid, and sooner.
  starts = starts_over(ordinary).chunks(16).map(chunk => chunk[chunk.size / 3])
  var clip = Clip.new(1920, 1080, 1)
  for i in 1..=300 {
    shift = vec2(left[i - 1] - left[i], 0.0)
    is_lost = first <= i < first + count
    clip.add_frame(if is_lost { [] } else { exact_tracks(Slide { shift }, starts) })
  }

  plan = clip.steady(0.08, 90)
  for i, offset in offsets(plan) {
    expect plan.frames[i].status.is_flagged() == (first <= i < first + count)
    expect (vec2(left[i], 0.0) + offset).length() <= 30.0
  }
}

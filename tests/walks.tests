// A walk over ground stays smooth and centered, however the camera is tilted, and loses its shake.

import random
import /motion { Point, Track }
import ./helpers/camera { any_camera, facing, ordinary }
import ./helpers/scene {
  Scene, any_starts, expect_left_as_filmed, largest, offsets, starts_over, unflagged_plan, wobbling,
}

test "a smooth walk with the camera tilted down stays smooth and centered" {
  (tilt, seed) = each((25.0, 1), (25.0, 2), (25.0, 3), (15.0, 1), (35.0, 1))
  walk = Scene { path: List.filled(300, facing(0.0, tilt)), speed: 1.4 }
  plan = unflagged_plan(walk.film(u64(seed)))
  expect largest(offsets(plan)) <= 1.0 and largest(walk.jolts(plan)) <= 0.5
}

test "a shaky walk with the camera tilted down loses its shake" {
  var rng = random.new(1)
  path = wobbling(List.filled(300, facing(0.0, 25.0)), each(4.0, 1.2))
  walk = Scene { path, speed: 1.4, noise: 0.3 }
  clip = walk.film_with(1, frame => walk.tracks_into(frame, any_starts(edit rng), edit rng))
  expect walk.shake(unflagged_plan(clip)) <= 0.2
}

// Half of these have the horizon near the middle, and the rest look anywhere up to straight down.
fn any_tilt(edit rng: random.Rng) -> F64 {
  if rng.chance(0.5) { 20.0 * rng.float() } else { -30.0 + 120.0 * rng.float() }
}

test "at any tilt and pace, through any lens, a smooth walk gains no jolt" (seed: u32) {
  var rng = random.new(seed)
  camera = any_camera(edit rng)
  pose = facing(0.0, any_tilt(edit rng), camera)
  walk = Scene { camera, path: List.filled(12, pose), speed: 0.3 + 2.0 * rng.float() }
  plan = unflagged_plan(walk.film(u64(seed)))
  expect largest(offsets(plan, camera)) <= 1.0 and largest(walk.jolts(plan)) <= 0.5
}

test "a smooth walk backward stays where it was filmed" {
  expect_left_as_filmed(
    Scene { path: List.filled(90, facing(0.0, 25.0)), speed: -1.4 }.film(),
    pixels: 0.1,
  )
}

fn is_on_child(start: Point) -> Bool { 780.0 <= start.x <= 1140.0 and start.y >= 420.0 }

test "a child who rides ahead at the walker's own speed doesn't move the picture" {
  var rng = random.new(1)
  walk = Scene { path: List.filled(90, facing(0.0, 25.0)), speed: 1.4 }
  tracks = walk.tracks_into(1, starts_over(ordinary), edit rng).map(track => {
    if is_on_child(track.before) { Track { ..track, after: track.before } } else { track }
  })

  expect starts_over(ordinary).count(is_on_child) == 24
  expect_left_as_filmed(walk.film_with(1, _ => tracks), pixels: 0.1)
}

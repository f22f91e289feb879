// A deliberate pan survives as a pan, at any tilt, and the shake on top of it goes.
// These go from the tracks to the plan. smoothing.tests has pans that are given as exact moves.

import math { tau }
import random
import vectors { vec2 }
import /motion { Point }
import ./helpers/camera { Pose, any_camera, facing, ordinary, shaken, turning_path }
import ./helpers/footage { any_setup, differences, even_pan, frame_count, steadied_path }
import ./helpers/scene {
  Scene, expect_left_as_filmed, largest, offsets, starts_over, unflagged_plan, wobbling,
}
import ./helpers/tracking { Slide, exact_tracks }

// Returns how far apart two paths' paces are, into each frame but the first.
fn pace_errors(a: [Pose], b: [Pose]) -> List<F64> {
  apart = differences(a, b)
  List.filled_by(apart.size - 1, i => (apart[i + 1] - apart[i]).length())
}

test "any even pan keeps its pace in every frame, and loses a walker's shake" (seed: u32) {
  var rng = random.new(seed)
  (camera, pace) = any_setup(edit rng)
  meant = even_pan(pace)
  filmed = shaken(meant, edit rng)

  expect pace_errors(filmed, meant).any(error => error > 2.0)
  for error in pace_errors(steadied_path(camera, filmed, seed), meant) { expect error < 1.0 }
}

test "any pan that starts and stops goes its whole way, and loses a walker's shake" (seed: u32) {
  var rng = random.new(seed)
  (camera, pace) = any_setup(edit rng)
  (start, length) = (rng.between(35, 45), rng.between(10, 40))
  meant = List.filled_by(frame_count, i => Pose { aim: pace * F64((i - start).clamp(0, length)) })
  filmed = shaken(meant, edit rng)
  seen = steadied_path(camera, filmed, seed)

  // The pace at each end of the clip is judged from 45 frames, which can take in some of the pan.
  // That lengthens it by a frame or two's worth.
  way = pace * F64(length)
  expect (seen[frame_count - 1].aim - seen[0].aim - way).length() < 20.0 + 2.0 * pace.length()
  for i in 1..frame_count {
    expect (seen[i].aim - seen[i - 1].aim).dot(pace) >= -pace.length()
  }

  // The easing isn't shake, so this compares with the same pan from a tripod.
  shake_left = pace_errors(seen, steadied_path(camera, meant, seed)).sum()
  expect shake_left < pace_errors(filmed, meant).sum() / 4.0
}

test "an even pan with the camera tilted stays where it was filmed" {
  clip = Scene { path: turning_path(90, each(2.0, 3.0), each(25.0, -25.0)) }.film()
  expect_left_as_filmed(clip, pixels: 1.0)
}

test "a flat picture that turns and slides alike in each frame stays where it was filmed" {
  tracks = exact_tracks(Slide { shift: vec2(43.0, 0.0), angle: 0.015 }, starts_over(ordinary))
  clip = Scene { path: turning_path(90, 0.0, 0.0) }.film_with(1, _ => tracks)
  expect_left_as_filmed(clip, pixels: 1.0)
}

test "a tilted pan's wobble needs hardly more edge than a level one's" {
  level = Scene { path: wobbling(turning_path(180, 2.0, 0.0), 3.5) }
  expect level.film().needed_edges(90) == [some(0.02)]

  path = level.path.map(pose => Pose { ..pose, aim: pose.aim + facing(0.0, 25.0).aim })
  clip = Scene { path }.film()
  expect not unflagged_plan(clip).frames.any(frame => frame.is_held_back)
  expect clip.needed_edges(90)[0] is some(edge) and edge <= 0.03
}

fn quarter_turn(tilt: F64) -> List<Point> {
  path = List.filled_by(210, i => {
    facing(45.0 * (1.0 - (tau * F64((i - 60).clamp(0, 90)) / 180.0).cos()), tilt)
  })

  offsets(unflagged_plan(Scene { path }.film()))
}

test "a tilted quarter turn is eased as a level one is, and doesn't dip" {
  (level, tilted) = (quarter_turn(0.0), quarter_turn(25.0))
  expect largest(level) > 100.0
  for i, offset in tilted {
    // The picture's center goes more slowly, by the cosine of the tilt.
    expect offset.x.is_near(level[i].x * 25.0.to_radians().cos(), 2.0) and offset.y.abs() <= 10.0
  }
}

// Its pace may change once, at any frame, and either pace may be up to 4 degrees a frame.
test "at any tilt, through any lens, a pan isn't moved up or down" (seed: u32) {
  var rng = random.new(seed)
  (camera, tilt) = (any_camera(edit rng), -60.0 + 120.0 * rng.float())
  first = 8.0 * rng.float() - 4.0
  (second, change) = (if rng.chance(0.5) { first } else { 8.0 * rng.float() - 4.0 }, rng.below(40))
  path = List.filled_by(40, i => {
    facing(first * F64(min(i, change)) + second * F64(max(i - change, 0)), tilt, camera)
  })

  scene = Scene { camera, path }
  starts = starts_over(camera).chunks(7).map(chunk => chunk[0])
  plan = unflagged_plan(scene.film_with(1, frame => scene.tracks_into(frame, starts, edit rng)))
  for offset in offsets(plan, camera) {
    expect if first == second { offset.length() <= 0.1 } else { offset.y.abs() <= 10.0 }
  }
}

// Draws whole clips, and checks what a viewer would see of them, from the tracks to the plan. It
// uses only what a caller can.

import math { tau }
import random
import vectors { vec2 }
import ./tests/helpers/camera { Pose, shaken }
import ./tests/helpers/footage {
  Bus, any_setup, differences, even_pan, frame_count, path_seen, plan_with_bus, steadied_path,
}
import ./tests/helpers/geometry { turned }

// Returns how far apart two paths' paces are, into each frame but the first.
fn pace_errors(a: [Pose], b: [Pose]) -> List<F64> {
  apart = differences(a, b)
  List.filled_by(apart.size - 1, i => (apart[i + 1] - apart[i]).length())
}

test "any even pan keeps its pace in every frame, and loses a walker's shake" (seed: u32) {
  var rng = random.new(seed)
  (camera, pace) = any_setup(edit rng)
  meant = even_pan(pace)
  filmed = shaken(meant, edit rng)

  expect pace_errors(filmed, meant).any(error => error > 2.0)
  for error in pace_errors(steadied_path(camera, filmed, seed), meant) { expect error < 1.0 }
}

test "any pan that starts and stops goes its whole way, and loses a walker's shake" (seed: u32) {
  var rng = random.new(seed)
  (camera, pace) = any_setup(edit rng)
  (start, length) = (rng.between(35, 45), rng.between(10, 40))
  meant = List.filled_by(frame_count, i => Pose { aim: pace * F64((i - start).clamp(0, length)) })
  filmed = shaken(meant, edit rng)
  seen = steadied_path(camera, filmed, seed)

  // The pace at each end of the clip is judged from 45 frames, which can take in some of the pan.
  // That lengthens it by a frame or two's worth.
  way = pace * F64(length)
  expect (seen[frame_count - 1].aim - seen[0].aim - way).length() < 20.0 + 2.0 * pace.length()
  for i in 1..frame_count {
    expect (seen[i].aim - seen[i - 1].aim).dot(pace) >= -pace.length()
  }

  // The easing isn't shake, so this compares with the same pan from a tripod.
  shake_left = pace_errors(seen, steadied_path(camera, meant, seed)).sum()
  expect shake_left < pace_errors(filmed, meant).sum() / 4.0
}

// Returns the speed of a bus with up to 29 of the 60 points, and the most that it moves any
// steadied frame of a shaky pan.
fn speed_and_drag(seed: u32) -> (F64, F64) {
  var rng = random.new(seed)
  (camera, pace) = any_setup(edit rng)
  filmed = shaken(even_pan(pace), edit rng)

  // It goes in any direction at 4 to 120 pixels a frame, and it may come or go during the clip.
  speed = vec2(4.0 * 30.0.pow(rng.float()), 0.0)
  bus = Bus { top: 0.6 * rng.float(), pace: turned(speed, tau * rng.float()) }
  middle = rng.below(frame_count)
  plan = plan_with_bus(camera, filmed, seed, frame => {
    Bus { ..bus, points: (70 - (frame - middle).abs()).clamp(0, 29) }
  })

  drags = differences(path_seen(camera, filmed, plan), steadied_path(camera, filmed, seed))
  (speed.x, drags.map(drag => drag.length()).max() else panic("no frames"))
}

// With this few tracks, a slight turn may now and then fit a slow bus and part of the background as
// closely as the noise allows. README.md has that limit.
test "no bus drags a shaky pan, and a slow one nudges it by under a frame's worth" (seed: u32) {
  set_time_limit(120s)
  (speed, drag) = speed_and_drag(seed)
  expect drag < if speed < 8.0 { speed } else { 1.5 }
}

test "a slow bus that wins one frame doesn't carry the picture off" {
  (speed, drag) = speed_and_drag(5)
  expect speed < 4.4 and drag < 3.0
}

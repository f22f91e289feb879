// A bus that crosses the foreground doesn't drag the picture along. These are whole clips, and
// consensus.tests has single frames.

import math { tau }
import random
import vectors { vec2 }
import ./helpers/camera { facing, shaken }
import ./helpers/footage {
  Bus, any_setup, differences, even_pan, frame_count, path_seen, plan_with_bus, steadied_path,
}
import ./helpers/geometry { turned }
import ./helpers/scene { Scene, any_starts, largest, offsets, unflagged_plan }

// Returns the speed of a bus with up to 29 of the 60 points, and the most that it moves any
// steadied frame of a shaky pan.
fn speed_and_drag(seed: u32) -> (F64, F64) {
  var rng = random.new(seed)
  (camera, pace) = any_setup(edit rng)
  filmed = shaken(even_pan(pace), edit rng)

  // It goes in any direction at 4 to 120 pixels a frame, and it may come or go during the clip.
  speed = vec2(4.0 * 30.0.pow(rng.float()), 0.0)
  bus = Bus { top: 0.6 * rng.float(), pace: turned(speed, tau * rng.float()) }
  middle = rng.below(frame_count)
  plan = plan_with_bus(camera, filmed, seed, frame => {
    Bus { ..bus, points: (70 - (frame - middle).abs()).clamp(0, 29) }
  })

  drags = differences(path_seen(camera, filmed, plan), steadied_path(camera, filmed, seed))
  (speed.x, drags.map(drag => drag.length()).max() else panic("no frames"))
}

// With this few tracks, a slight turn may now and then fit a slow bus and part of the background as
// closely as the noise allows. README.md has that limit.
test "no bus drags a shaky pan, and a slow one nudges it by under a frame's worth" (seed: u32) {
  set_time_limit(120s)
  (speed, drag) = speed_and_drag(seed)
  expect drag < if speed < 8.0 { speed } else { 1.5 }
}

test "a slow bus that wins one frame doesn't carry the picture off" {
  (speed, drag) = speed_and_drag(5)
  expect speed < 4.4 and drag < 3.0
}

// The camera sees only ground, and may look a little to one side. From frame 6 on, a bus has 20% to
// 45% of the tracks, along any side of the frame, and goes in any direction at 20 to 120 pixels a
// frame. Returns the most that any frame is then moved.
fn drag_on_a_walk(seed: u32) -> F64 {
  var rng = random.new(seed)
  pose = facing(10.0 * rng.normal(), 22.0 + 60.0 * rng.float())
  walk = Scene { path: List.filled(12, pose), speed: 1.4, noise: 0.3 }
  (side, heading) = (tau * F64(rng.below(4)) / 4.0, tau * rng.float())
  pace = vec2(heading.cos(), heading.sin()) * (20.0 * 6.0.pow(rng.float()))
  on_bus = rng.between(40, 90)

  clip = walk.film_with(1, frame => {
    starts = any_starts(edit rng).sorted_by(start => start.dot(vec2(side.cos(), side.sin())))
    var tracks = walk.tracks_into(frame, starts, edit rng)
    if frame >= 6 {
      for edit track in tracks[..on_bus] { track.after += pace }
    }

    tracks
  })

  largest(offsets(unflagged_plan(clip)))
}

test "no bus drags a tilted walk" (seed: u32) { expect drag_on_a_walk(seed) < 1.0 }

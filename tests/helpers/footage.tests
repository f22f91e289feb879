// Draws a whole clip of a distant scene, which a bus may cross, and works out the path of a camera
// that would have filmed the steadied clip.

import math { tau }
import random
import vectors { Vec2, Vec3, vec2 }
import /motion { Point, Track }
import /steady { Clip, Plan }
import ./camera { Camera, Pose }
import ./geometry { source, turned }

pub const frame_count = 120

// A camera, and the pace of a pan with it, in pixels a frame. Through a lens, the pan is sideways.
pub fn any_setup(edit rng: random.Rng) -> (Camera, Point) {
  (width, height) = [(1920, 1080), (1080, 1920), (1280, 720), (3840, 2160)][rng.below(4)]
  speed = 40.0 * rng.float()
  if rng.chance(0.5) {
    return (
      Camera { width, height, focal_length: 1e7 },
      turned(vec2(speed, 0.0), tau * rng.float()),
    )
  }

  focal_length = F64(max(width, height)) * (0.6 + rng.float())
  (Camera { width, height, focal_length }, vec2(if rng.chance(0.5) { speed } else { -speed }, 0.0))
}

pub fn even_pan(pace: Point) -> List<Pose> {
  List.filled_by(frame_count, i => Pose { aim: pace * F64(i) })
}

// It has `points` of a frame's tracks, in the part of the frame from `top` of its height down.
pub data Bus { points: Size = 0, top: F64 = 0.0, pace: Point = vec2(0.0, 0.0) }

// Tracks 60 points into each frame, with 0.3 pixels of noise, and plans the clip.
pub fn plan_with_bus(camera: Camera, path: [Pose], seed: u32, bus_in: fn(Int) -> Bus) -> Plan {
  var rng = random.new(seed), clip = Clip.new(camera.width, camera.height, u64(seed))
  for frame in 1..path.size {
    bus = bus_in(frame)
    clip.add_frame(List.filled_by(60, i => {
      (top, pace) = if i < bus.points { (bus.top, bus.pace) } else { (0.0, Vec2.zero()) }
      before = camera.center() * 2.0 * vec2(rng.float(), top + (1.0 - top) * rng.float())
      after = camera.pixel(path[frame], camera.ray(path[frame - 1], before))
      Track { before, after: after + pace + vec2(rng.normal(), rng.normal()) * 0.3 }
    }))
  }

  plan = clip.steady(0.1, 90)
  expect plan.frames.all(frame => not frame.status.is_flagged())
  plan
}

// Returns the poses that would have filmed the steadied clip.
pub fn path_seen(camera: Camera, path: [Pose], plan: Plan) -> List<Pose> {
  center = camera.center()
  List.filled_by(path.size, i => {
    t = plan.frames[i].transform
    ray = camera.ray(Pose { ..path[i], aim: vec2(0.0, path[i].aim.y) }, source(t, center))
    angles = vec2(ray.x.atan2(ray.z), ray.y.atan2(vec2(ray.x, ray.z).length()))
    Pose {
      aim: vec2(path[i].aim.x, 0.0) + angles * camera.focal_length,
      roll: path[i].roll + t.yx.asin(),
    }
  })
}

pub fn steadied_path(camera: Camera, path: [Pose], seed: u32) -> List<Pose> {
  path_seen(camera, path, plan_with_bus(camera, path, seed, _ => Bus {}))
}

// Returns each frame's difference in aim, and in how far the roll moves a point 600 pixels out.
pub fn differences(a: [Pose], b: [Pose]) -> List<Vec3<F64>> {
  List.filled_by(a.size, i => Vec3.of(a[i].aim - b[i].aim, 600.0 * (a[i].roll - b[i].roll)))
}

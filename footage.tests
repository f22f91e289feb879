// Draws whole clips, and checks what a viewer would see of them, from the tracks to the plan. It
// uses only what a caller can, and its camera shares no code with the library.

import math { tau }
import random
import vectors { Vec2, Vec3, vec2, vec3 }
import ./motion { Point, Track }
import ./steady { Clip, Plan }
import ./tests/helpers/geometry { source, turned }

const frame_count = 120

// A pinhole camera. One with a very long focal length sees a flat picture slide.
pub data Camera { width: Int, height: Int, focal_length: F64 }

// Where the camera points, as its two angles times its focal length, and its roll in radians.
pub data Pose { aim: Point, roll: F64 = 0.0 }

pub fn Camera.center(self) -> Point { vec2(F64(@width - 1), F64(@height - 1)) / 2.0 }

// Returns the direction in the scene that a pixel shows.
pub fn Camera.ray(self, pose: Pose, pixel: Point) -> Vec3<F64> {
  level = turned(pixel - @center(), pose.roll)
  tilted = turned(vec2(@focal_length, level.y), pose.aim.y / @focal_length)
  panned = turned(vec2(tilted.x, level.x), pose.aim.x / @focal_length)
  vec3(panned.y, tilted.y, panned.x)
}

pub fn Camera.pixel(self, pose: Pose, ray: Vec3<F64>) -> Point {
  unpanned = turned(vec2(ray.z, ray.x), -pose.aim.x / @focal_length)
  untilted = turned(vec2(unpanned.x, ray.y), -pose.aim.y / @focal_length)
  @center() + turned(vec2(unpanned.y, untilted.y) * (@focal_length / untilted.x), -pose.roll)
}

// A camera, and the pace of a pan with it, in pixels a frame. Through a lens, the pan is sideways.
fn any_setup(edit rng: random.Rng) -> (Camera, Point) {
  (width, height) = [(1920, 1080), (1080, 1920), (1280, 720), (3840, 2160)][rng.below(4)]
  speed = 40.0 * rng.float()
  if rng.chance(0.5) {
    return (
      Camera { width, height, focal_length: 1e7 },
      turned(vec2(speed, 0.0), tau * rng.float()),
    )
  }

  focal_length = F64(max(width, height)) * (0.6 + rng.float())
  (Camera { width, height, focal_length }, vec2(if rng.chance(0.5) { speed } else { -speed }, 0.0))
}

fn even_pan(pace: Point) -> List<Pose> {
  List.filled_by(frame_count, i => Pose { aim: pace * F64(i) })
}

// Adds a walker's sway, bob, roll and tremor.
pub fn shaken(path: [Pose], edit rng: random.Rng) -> List<Pose> {
  (stride, phase, size) = (16.0 + 16.0 * rng.float(), tau * rng.float(), 0.5 + rng.float())
  List.filled_by(path.size, i => {
    at = phase + tau * F64(i) / stride
    sway = vec2(10.0 * at.sin() + rng.normal(), 8.0 * (2.0 * at).sin() + rng.normal())
    Pose { aim: path[i].aim + sway * size, roll: (0.005 * at.cos() + 0.001 * rng.normal()) * size }
  })
}

// It has `points` of a frame's tracks, in the part of the frame from `top` of its height down.
data Bus { points: Size = 0, top: F64 = 0.0, pace: Point = vec2(0.0, 0.0) }

// Tracks 60 points into each frame, with 0.3 pixels of noise, and plans the clip.
fn plan_with_bus(camera: Camera, path: [Pose], seed: u32, bus_in: fn(Int) -> Bus) -> Plan {
  var rng = random.new(seed), clip = Clip.new(camera.width, camera.height, u64(seed))
  for frame in 1..path.size {
    bus = bus_in(frame)
    clip.add_frame(List.filled_by(60, i => {
      (top, pace) = if i < bus.points { (bus.top, bus.pace) } else { (0.0, Vec2.zero()) }
      before = camera.center() * 2.0 * vec2(rng.float(), top + (1.0 - top) * rng.float())
      after = camera.pixel(path[frame], camera.ray(path[frame - 1], before))
      Track { before, after: after + pace + vec2(rng.normal(), rng.normal()) * 0.3 }
    }))
  }

  plan = clip.steady(0.1, 90)
  expect plan.frames.all(frame => not frame.status.is_flagged())
  plan
}

// Returns the poses that would have filmed the steadied clip.
fn path_seen(camera: Camera, path: [Pose], plan: Plan) -> List<Pose> {
  center = camera.center()
  List.filled_by(path.size, i => {
    t = plan.frames[i].transform
    ray = camera.ray(Pose { ..path[i], aim: vec2(0.0, path[i].aim.y) }, source(t, center))
    angles = vec2(ray.x.atan2(ray.z), ray.y.atan2(vec2(ray.x, ray.z).length()))
    Pose {
      aim: vec2(path[i].aim.x, 0.0) + angles * camera.focal_length,
      roll: path[i].roll + t.yx.asin(),
    }
  })
}

fn steadied_path(camera: Camera, path: [Pose], seed: u32) -> List<Pose> {
  path_seen(camera, path, plan_with_bus(camera, path, seed, _ => Bus {}))
}

// Returns each frame's difference in aim, and in how far the roll moves a point 600 pixels out.
fn differences(a: [Pose], b: [Pose]) -> List<Vec3<F64>> {
  List.filled_by(a.size, i => Vec3.of(a[i].aim - b[i].aim, 600.0 * (a[i].roll - b[i].roll)))
}

// Returns how far apart two paths' paces are, into each frame but the first.
fn pace_errors(a: [Pose], b: [Pose]) -> List<F64> {
  apart = differences(a, b)
  List.filled_by(apart.size - 1, i => (apart[i + 1] - apart[i]).length())
}

test "any even pan keeps its pace in every frame, and loses a walker's shake" (seed: u32) {
  var rng = random.new(seed)
  (camera, pace) = any_setup(edit rng)
  meant = even_pan(pace)
  filmed = shaken(meant, edit rng)

  expect pace_errors(filmed, meant).any(error => error > 2.0)
  for error in pace_errors(steadied_path(camera, filmed, seed), meant) { expect error < 1.0 }
}

test "any pan that starts and stops goes its whole way, and loses a walker's shake" (seed: u32) {
  var rng = random.new(seed)
  (camera, pace) = any_setup(edit rng)
  (start, length) = (rng.between(35, 45), rng.between(10, 40))
  meant = List.filled_by(frame_count, i => Pose { aim: pace * F64((i - start).clamp(0, length)) })
  filmed = shaken(meant, edit rng)
  seen = steadied_path(camera, filmed, seed)

  // The pace at each end of the clip is judged from 45 frames, which can take in some of the pan.
  // That lengthens it by a frame or two's worth.
  way = pace * F64(length)
  expect (seen[frame_count - 1].aim - seen[0].aim - way).length() < 20.0 + 2.0 * pace.length()
  for i in 1..frame_count {
    expect (seen[i].aim - seen[i - 1].aim).dot(pace) >= -pace.length()
  }

  // The easing isn't shake, so this compares with the same pan from a tripod.
  shake_left = pace_errors(seen, steadied_path(camera, meant, seed)).sum()
  expect shake_left < pace_errors(filmed, meant).sum() / 4.0
}

// Returns the speed of a bus with up to 29 of the 60 points, and the most that it moves any
// steadied frame of a shaky pan.
fn speed_and_drag(seed: u32) -> (F64, F64) {
  var rng = random.new(seed)
  (camera, pace) = any_setup(edit rng)
  filmed = shaken(even_pan(pace), edit rng)

  // It goes in any direction at 4 to 120 pixels a frame, and it may come or go during the clip.
  speed = vec2(4.0 * 30.0.pow(rng.float()), 0.0)
  bus = Bus { top: 0.6 * rng.float(), pace: turned(speed, tau * rng.float()) }
  middle = rng.below(frame_count)
  plan = plan_with_bus(camera, filmed, seed, frame => {
    Bus { ..bus, points: (70 - (frame - middle).abs()).clamp(0, 29) }
  })

  drags = differences(path_seen(camera, filmed, plan), steadied_path(camera, filmed, seed))
  (speed.x, drags.map(drag => drag.length()).max() else panic("no frames"))
}

// With this few tracks, a slight turn may now and then fit a slow bus and part of the background as
// closely as the noise allows. README.md has that limit.
test "no bus drags a shaky pan, and a slow one nudges it by under a frame's worth" (seed: u32) {
  set_time_limit(120s)
  (speed, drag) = speed_and_drag(seed)
  expect drag < if speed < 8.0 { speed } else { 1.5 }
}

test "a slow bus that wins one frame doesn't carry the picture off" {
  (speed, drag) = speed_and_drag(5)
  expect speed < 4.4 and drag < 3.0
}

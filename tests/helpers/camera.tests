// A pinhole camera, and paths for it to follow. It shares no code with the library.

import math { tau }
import random
import vectors { Vec3, vec2, vec3 }
import /motion { Point }
import ./geometry { turned }

// A pinhole camera. One with a very long focal length sees a flat picture slide.
pub data Camera { width: Int, height: Int, focal_length: F64 }

// It sees 70 degrees across.
pub const ordinary = Camera { width: 1920, height: 1080, focal_length: 1371.0 }

// A wide or an upright frame, through a lens that sees 45 to 110 degrees from corner to corner.
pub fn any_camera(edit rng: random.Rng) -> Camera {
  (width, height) = if rng.chance(0.5) { (1920, 1080) } else { (1080, 1920) }
  view = (45.0 + 65.0 * rng.float()).to_radians()
  Camera { width, height, focal_length: 1101.5 / (view / 2.0).tan() }
}

// Where the camera points, as its two angles times its focal length, and its roll in radians.
pub data Pose { aim: Point, roll: F64 = 0.0 }

pub fn Camera.center(self) -> Point { vec2(F64(@width - 1), F64(@height - 1)) / 2.0 }

// Returns the direction in the scene that a pixel shows.
pub fn Camera.ray(self, pose: Pose, pixel: Point) -> Vec3<F64> {
  level = turned(pixel - @center(), pose.roll)
  tilted = turned(vec2(@focal_length, level.y), pose.aim.y / @focal_length)
  panned = turned(vec2(tilted.x, level.x), pose.aim.x / @focal_length)
  vec3(panned.y, tilted.y, panned.x)
}

pub fn Camera.pixel(self, pose: Pose, ray: Vec3<F64>) -> Point {
  unpanned = turned(vec2(ray.z, ray.x), -pose.aim.x / @focal_length)
  untilted = turned(vec2(unpanned.x, ray.y), -pose.aim.y / @focal_length)
  @center() + turned(vec2(unpanned.y, untilted.y) * (@focal_length / untilted.x), -pose.roll)
}

// Returns the pose that's turned right and tilted down by some degrees.
pub fn facing(right: F64, down: F64, camera: Camera = ordinary) -> Pose {
  Pose { aim: vec2(right.to_radians(), down.to_radians()) * camera.focal_length }
}

pub fn turning_path(
  frames: Int,
  degrees_a_frame: F64,
  tilt: F64,
  camera: Camera = ordinary,
) -> List<Pose> {
  List.filled_by(frames, i => facing(degrees_a_frame * F64(i), tilt, camera))
}

// Adds a walker's sway, bob, roll and tremor.
pub fn shaken(path: [Pose], edit rng: random.Rng) -> List<Pose> {
  (stride, phase, size) = (16.0 + 16.0 * rng.float(), tau * rng.float(), 0.5 + rng.float())
  List.filled_by(path.size, i => {
    at = phase + tau * F64(i) / stride
    sway = vec2(10.0 * at.sin() + rng.normal(), 8.0 * (2.0 * at).sin() + rng.normal())
    Pose { aim: path[i].aim + sway * size, roll: (0.005 * at.cos() + 0.001 * rng.normal()) * size }
  })
}

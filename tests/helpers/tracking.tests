// Stands in for a tracker: it chooses where tracks start, and follows them through a known move.

import random
import vectors { vec2 }
import /motion { Motion, Point, Track }
import ./geometry { hd_center, turned }

// Anything that takes each point of one frame to its place in the next.
pub trait Move { follow(self, point: Point) -> Point }

pub Motion is Move {
  fn follow(self, point: Point) -> Point { @apply(point) }
}

// A flat picture that turns by some radians about the frame's center, and then shifts.
pub data Slide { shift: Point, angle: F64 = 0.0, center: Point = hd_center }

pub Slide is Move {
  fn follow(self, point: Point) -> Point { @center + turned(point - @center, @angle) + @shift }
}

pub fn exact_tracks(move: any Move, starts: [Point]) -> List<Track> {
  starts.map(before => Track { before, after: move.follow(before) })
}

// Returns evenly spaced points, a column at a time.
pub fn grid(first: Point, step: Point, across: Size, down: Size) -> List<Point> {
  List.filled_by(across * down, i => first + step * vec2(F64(i / down), F64(i % down)))
}

// A part of the frame, by its top left corner and its size.
pub data Area { corner: Point, size: Point }

// These are in a frame of 1920 by 1080 whose origin is at its center, as it is inside the library.
pub const whole = Area { corner: vec2(-960.0, -540.0), size: vec2(1920.0, 1080.0) }
pub const upper = Area { corner: vec2(-960.0, -540.0), size: vec2(1920.0, 540.0) }
pub const lower = Area { corner: vec2(-960.0, 0.0), size: vec2(1920.0, 540.0) }

pub fn Area.any_point(self, edit rng: random.Rng) -> Point {
  @corner + @size * vec2(rng.float(), rng.float())
}

pub fn Area.any_points(self, count: Size, edit rng: random.Rng) -> List<Point> {
  List.filled_by(count, _ => @any_point(edit rng))
}

// Returns tracks that start anywhere in an area, and whose ends are off by about `noise` pixels.
pub fn scatter(
  move: any Move,
  area: Area,
  count: Size,
  noise: F64,
  edit rng: random.Rng,
) -> List<Track> {
  List.filled_by(count, _ => {
    before = area.any_point(edit rng)
    Track { before, after: move.follow(before) + vec2(rng.normal(), rng.normal()) * noise }
  })
}

// The frame that most tests use, and geometry that shares no code with the library.

import vectors { vec2 }
import /crop { FrameSize, Transform }
import /motion { Point }

pub const hd = FrameSize { width: 1920, height: 1080 }
pub const hd_center: Point = vec2(959.5, 539.5)
pub const diagonal = 2203.0

pub const as_filmed = Transform { xx: 1.0, xy: 0.0, x0: 0.0, yx: 0.0, yy: 1.0, y0: 0.0 }

// Turns a point about the origin by some radians, from the x axis toward the y axis.
pub fn turned(point: Point, angle: F64) -> Point { point.rotate(vec2(angle.cos(), angle.sin())) }

// Returns the place in the original frame that a pixel of the steadied frame shows.
pub fn source(t: Transform, pixel: Point) -> Point {
  vec2(t.xx * pixel.x + t.xy * pixel.y + t.x0, t.yx * pixel.x + t.yy * pixel.y + t.y0)
}

// Fits the motion of flat ground as the camera travels over it, which is a free perspective.
//
// A camera that's tilted down sees the ground go by much faster at the bottom of the frame than at
// the top, so no turn, zoom and shift fits more than a band of it.

import vectors { vec2 }
import ./motion { Motion, Track }
import ./solver/dense { Equations, Reduced }

// Returns the motion that best fits some tracks, which are measured from the center of a frame with
// that diagonal. Returns none if they don't settle it, as when they're all on one line, or if it
// leans so far that a usable track could be sent off to infinity.
pub fn fit(tracks: [Track], diagonal: F64) -> Motion? {
  found = (try equations(tracks)).solve()
  (lean, shift) = (vec2(found[4], found[5]), vec2(found[6], found[7]))
  if not lean.length() * diagonal < 0.5 { return none }

  // Motion.apply makes half of its shift after the lean, so this puts back what that leaves out.
  quarter = shift * 0.25
  Motion {
    spin: vec2(1.0 + found[0] + lean.dot(quarter), found[1] + lean.cross(quarter)),
    stretch: vec2(found[2], found[3]) + lean.rotate(quarter),
    shift,
    lean,
  }
}

// Whether some tracks' fit would give the shift at least as well as one track at the center would.
// A strip or a corner says little of how the ground moves elsewhere.
pub fn shows_center(tracks: [Track]) -> Bool {
  reduced = equations(tracks) else return false
  min(reduced.weight_of(6), reduced.weight_of(7)) >= 0.5
}

// The unknowns are a spin, a stretch, a lean and a shift. With the perspective's fraction
// multiplied out, a track's move is linear in them.
simd fn equations(tracks: [Track]) -> Reduced<8>? {
  var squares = Equations<8>.new()
  for track in tracks {
    (x, y, end) = (track.before.x, track.before.y, track.after)
    squares.add([x, -y, x, y, end.x * x, end.x * y, 1.0, 0.0], end.x - x)
    squares.add([y, x, -y, x, end.y * x, end.y * y, 0.0, 1.0], end.y - y)
  }

  squares.reduce()
}

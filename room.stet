// The room that a crop gives a correction. The smoothing stays within it, and a frame that uses it
// all is held back. Both are judged by the same bounds.

import vectors { vec2, vec3 }
import ./crop { Correction, Crop }
import ./motion { Point }
import ./solver/least_squares { Wall }

// A correction is within a bound if `toward.dot(shift) + lever * angle <= room`. A crop's limit is
// on a turn's sine, and its angle is a little more, so this errs on the safe side.
data Bound { toward: Point, lever: F64, room: F64 }

// Each of a crop's two limits, with its two absolute values, makes four bounds. Returns none if the
// crop leaves no room to move in. It allocates nothing, since it's asked for every frame.
fn bounds(crop: Crop) -> [Bound; 8]? {
  (across, down) = try crop.limits()
  [
    Bound { toward: vec2(-1.0, 0.0), lever: -across.lever, room: across.room },
    Bound { toward: vec2(0.0, -1.0), lever: -down.lever, room: down.room },
    Bound { toward: vec2(-1.0, 0.0), lever: across.lever, room: across.room },
    Bound { toward: vec2(0.0, -1.0), lever: down.lever, room: down.room },
    Bound { toward: vec2(1.0, 0.0), lever: -across.lever, room: across.room },
    Bound { toward: vec2(0.0, 1.0), lever: -down.lever, room: down.room },
    Bound { toward: vec2(1.0, 0.0), lever: across.lever, room: across.room },
    Bound { toward: vec2(0.0, 1.0), lever: down.lever, room: down.room },
  ]
}

// Returns the bounds as the solver takes them, with an angle measured by how far it moves a point
// at the frame's radius. Returns none if there's no room.
pub fn walls(crop: Crop) -> List<Wall>? {
  radius = crop.frame.radius()
  (try bounds(crop)).map(bound => {
    vec3(bound.toward.x, bound.toward.y, bound.lever / radius) / bound.room
  })
}

// Whether a correction has used up the room that a crop gives, to within half a pixel.
pub fn is_held_back(fix: Correction, crop: Crop) -> Bool {
  claim if crop.left == 0 or crop.top == 0 { result }

  all = bounds(crop) else return true
  angle = fix.sin.asin()
  all.any(bound => bound.room - bound.toward.dot(fix.shift) - bound.lever * angle <= 0.5)
}

// Fits a motion that may be bent by the lens.
//
// The focal length isn't given, so it's one more unknown. The bend's direction isn't: it follows
// the shift. A free perspective would fit a pan as well, but could also lean toward a bus.

import vectors { vec2 }
import ./motion { Motion, Track }
import ./solver/dense { Equations }

// Some bend always fits noise or parallax a little better than none, and would move the shift. So
// it's only believed if it explains this share of the squared misses.
const least_gain = 0.25

// Each round comes many times closer. This only bounds the time for tracks that no motion fits.
const max_rounds = 12

// Returns the motion that best fits some tracks, with its shift found to within about `precision`
// pixels. They're measured from the center of a frame with that diagonal. Returns none if they all
// start in one place.
pub fn fit(tracks: [Track], diagonal: F64, precision: F64) -> Motion? {
  flat = try motion.fit(tracks)
  (greatest, allowed) = (greatest_bend(diagonal), (1.0 - least_gain) * flat.missed(tracks))
  found = bent(flat, tracks, greatest, allowed, precision) else flat
  if greatest * motion.mean(tracks).before.length_squared() < 0.5 { return found }

  // Toward a corner, the flat fit's shift can point the wrong way, so the widest lens is tried too.
  widest = Motion { ..flat, bend: greatest }
  start = improved(widest, tracks, greatest, greatest, F64.infinity()) else return found
  other = bent(start, tracks, greatest, allowed, precision) else return found
  if other.missed(tracks) < found.missed(tracks) { other } else { found }
}

// Improves a motion until it settles. Returns none if its squared misses wouldn't come to less than
// `allowed`.
fn bent(start: Motion, tracks: [Track], greatest: F64, allowed: F64, precision: F64) -> Motion? {
  var found = start
  for _ in 0..max_rounds {
    last = found.shift
    found = try improved(found, tracks, 0.0, greatest, allowed)
    if (found.shift - last).length() < precision { break }
  }

  found
}

// The widest lens has a focal length of a third of the diagonal, and sees 112 degrees along it.
fn greatest_bend(diagonal: F64) -> F64 { (3.0 / diagonal).powi(2) }

// Takes a Gauss-Newton step in the spin, the shift and the bend at once, which leaves the bend from
// `least` to `greatest`. Far out in a wide lens, the bend moves a point as much as the shift does,
// so neither can be found with the other held still.
simd fn improved(
  guide: Motion,
  tracks: [Track],
  least: F64,
  greatest: F64,
  allowed: F64,
) -> Motion? {
  var squares = Equations<5>.new()
  for track in tracks {
    // This comes from multiplying out the fraction in Motion.apply.
    (start, reach) = (track.before, track.after - guide.shift * 0.5)
    spun = start.rotate(guide.spin)
    (bulge, gain) = (reach * guide.shift.dot(spun), spun * guide.bend)
    miss = track.after - spun - guide.shift - bulge * guide.bend
    squares.add([start.x, -start.y, 1.0 + reach.x * gain.x, reach.x * gain.y, bulge.x], miss.x)
    squares.add([start.y, start.x, reach.y * gain.x, 1.0 + reach.y * gain.y, bulge.y], miss.y)
  }

  reduced = try squares.reduce()
  step = reduced.solve(least - guide.bend, greatest - guide.bend)
  if not reduced.left_with(step[4]) < allowed { return none }

  Motion {
    spin: guide.spin + vec2(step[0], step[1]),
    shift: guide.shift + vec2(step[2], step[3]),
    bend: (guide.bend + step[4]).clamp(least, greatest),
  }
}

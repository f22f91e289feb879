// Fits a motion that may be bent by the lens.
//
// The focal length isn't given, so it's one more unknown. The bend's direction isn't: it follows
// the shift. A free perspective would fit a pan as well, but could also lean toward a bus.

import ./motion { Motion, Point, Track }

// Some bend always fits noise or parallax a little better than none, and would move the shift. So
// it's only believed if it explains this share of the squared misses.
const least_gain = 0.25

// Each round takes the bend's direction from the last one's shift, and comes several times closer.
// This only bounds the time for tracks that no motion fits.
const max_rounds = 12

// Returns the motion that best fits some tracks, with its shift found to within about `precision`
// pixels. They're measured from the center of a frame with that diagonal. Returns none if they all
// start in one place.
pub fn fit(tracks: [Track], diagonal: F64, precision: F64) -> Motion? {
  flat = try motion.fit(tracks)
  var found = flat
  for _ in 0..max_rounds {
    last = found.shift
    found = bent(flat, found, tracks, greatest_bend(diagonal)) else return flat
    if (found.shift - last).length() < precision { break }
  }

  found
}

// The widest lens has a focal length of a third of the diagonal, and sees 112 degrees along it.
fn greatest_bend(diagonal: F64) -> F64 { (3.0 / diagonal).powi(2) }

// Each track's end is its unbent end plus the bend times its bulge. A turn, a zoom and a shift can
// mimic part of the bulges, so the bend is the multiple of the rest that best matches what the flat
// fit missed. Returns none if that gains too little.
fn bent(flat: Motion, guide: Motion, tracks: [Track], greatest: F64) -> Motion? {
  bulges = tracks.map(track => Track { ..track, after: bulge(guide, track) })
  mimic = try motion.fit(bulges)

  var overlap = 0.0, size = 0.0, missed = 0.0
  for i, track in tracks {
    rest = bulges[i].after - mimic.apply(track.before)
    miss = track.after - flat.apply(track.before)
    overlap += rest.dot(miss)
    size += rest.length_squared()
    missed += miss.length_squared()
  }

  if not overlap > 0.0 { return none }
  bend = min(overlap / size, greatest)
  if bend * (2.0 * overlap - bend * size) < least_gain * missed { return none }
  Motion { spin: flat.spin - mimic.spin * bend, shift: flat.shift - mimic.shift * bend, bend }
}

// This comes from multiplying out the fraction in Motion.apply.
fn bulge(guide: Motion, track: Track) -> Point {
  (track.after - guide.shift * 0.5) * guide.shift.dot(track.before.rotate(guide.spin))
}

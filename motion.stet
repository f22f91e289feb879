// How the picture moves from one frame to the next, and the motion that best fits some tracks.

import vectors { Vec2, Vec3, vec2, vec3 }

// A position or a displacement in pixels. x grows to the right, and y grows downward.
pub type Point = Vec2<F64>

// Where one feature was in the frame before, and where it is in this one.
pub data Track { before: Point, after: Point }

// A turn and a zoom about the origin, and then a shift. `spin` is the turn's cosine and sine, times
// the zoom.
//
// If the shift comes from swinging the camera, the picture spreads on the side that's leaving and
// gathers on the other. `bend` is then one over the square of the focal length, and the origin is
// the frame's center. It's 0 for a picture that slides as a whole.
//
// If the camera travels over flat ground, the nearer part goes by faster. The picture is then drawn
// out one way and squeezed the other by `stretch`, and grows more toward the side that `lean`
// points to.
pub data Motion {
  spin: Point,
  shift: Point,
  bend: F64 = 0.0,
  stretch: Point = vec2(0.0, 0.0),
  lean: Point = vec2(0.0, 0.0),
}

pub fn Motion.of(angle: F64, zoom: F64, shift: Point) -> Motion {
  Motion { spin: vec2(angle.cos(), angle.sin()) * zoom, shift }
}

pub fn Motion.angle(self) -> F64 { @spin.y.atan2(@spin.x) }
pub fn Motion.zoom(self) -> F64 { @spin.length() }

pub fn Motion.apply(self, point: Point) -> Point {
  (across, down, half) = (@spin + @stretch, (@spin - @stretch).perpendicular(), @shift * 0.5)
  slope = @lean + vec2(@spin.dot(@shift), @spin.cross(@shift)) * @bend
  (across * point.x + down * point.y + half) * (1.0 / (1.0 - slope.dot(point))) + half
}

// Returns the sum of some tracks' squared misses.
pub fn Motion.missed(self, tracks: [Track]) -> F64 { tracks.sum(track => @squared_miss(track)) }

// Returns the turn, zoom and shift that are a share of the way from this motion's to another's.
pub fn Motion.mix(self, other: Motion, share: F64) -> Motion {
  angle = @angle() + (other.angle() - @angle()) * share
  Motion.of(angle, @zoom() + (other.zoom() - @zoom()) * share, @shift.mix(other.shift, share))
}

// Returns the shift, and then how far the turn moves a point that's `radius` from the origin.
pub fn Motion.in_pixels(self, radius: F64) -> Vec3<F64> {
  vec3(@shift.x, @shift.y, @angle() * radius)
}

// Returns the square of the distance between where a track ends and where this motion takes it.
pub fn Motion.squared_miss(self, track: Track) -> F64 {
  (@apply(track.before) - track.after).length_squared()
}

// Returns the sum of the squared distances of the tracks' starts from their center.
pub fn spread(tracks: [Track]) -> F64 {
  center = mean(tracks).before
  tracks.sum(track => (track.before - center).length_squared())
}

// Returns the unbent motion with the least sum of squared misses. Returns none if the tracks all
// start within about a pixel of each other, since they then say nothing of a turn or a zoom.
pub fn fit(tracks: [Track]) -> Motion? {
  center = mean(tracks)
  var moment: Point = Vec2.zero(), weight = 0.0
  for track in tracks {
    (before, after) = (track.before - center.before, track.after - center.after)
    moment += vec2(before.dot(after), before.cross(after))
    weight += before.length_squared()
  }

  if weight < 1.0 { return none }
  spin = moment / weight
  Motion { spin, shift: center.after - center.before.rotate(spin) }
}

// Returns the steady turn and shift that lie under some shaky moves, which can't be empty. It's the
// slope of the straight line that best fits their path, so shake at the path's ends counts little.
pub fn trend(moves: [Motion]) -> Motion {
  require not moves.is_empty()

  var angle = 0.0, shift: Point = Vec2.zero(), total = 0.0
  for i, move in moves {
    weight = F64(i + 1) * F64(moves.size - i)
    angle += weight * move.angle()
    shift += weight * move.shift
    total += weight
  }

  Motion.of(angle / total, 1.0, shift / total)
}

// Returns the centers of the tracks' starts and of their ends.
pub fn mean(tracks: [Track]) -> Track {
  var before: Point = Vec2.zero(), after: Point = Vec2.zero()
  for track in tracks {
    before += track.before
    after += track.after
  }

  Track { before: before / F64(tracks.size), after: after / F64(tracks.size) }
}

import random
import ./motion { Point }
import ./tests/helpers/geometry { diagonal }
import ./tests/helpers/tracking { Area, exact_tracks, whole }

// A camera with a focal length of 1371 pixels steps over any plane, by a share of the way to it.
fn stepped(starts: [Point], share: F64, edit rng: random.Rng) -> List<Track> {
  (slope, aside) = (vec2(rng.float(), rng.float()), vec2(rng.float() - 0.5, rng.float() - 0.5))
  starts.map(before => {
    nearness = share * (1.0 + slope.dot(before) / 1371.0)
    Track { before, after: (before - aside * (1371.0 * nearness)) / (1.0 - nearness) }
  })
}

test "exact tracks on any plane are fitted exactly" (seed: u32) {
  var rng = random.new(seed)
  tracks = stepped(whole.any_points(100, edit rng), 0.03, edit rng)
  found = fit(tracks, diagonal) else panic("no fit")
  expect found.missed(tracks) < 1e-9 and shows_center(tracks)
}

test "a turn, a zoom and a shift have no stretch and no lean" {
  var rng = random.new(1)
  truth = Motion.of(0.02, 1.01, vec2(30.0, -8.0))
  starts = whole.any_points(100, edit rng)
  found = fit(exact_tracks(truth, starts), diagonal) else panic("no fit")

  expect (found.spin - truth.spin).length() < 1e-9 and (found.shift - truth.shift).length() < 1e-9
  expect found.stretch.length() < 1e-9 and found.lean.length() < 1e-12
}

test "tracks on one line have no fit, and a thin strip doesn't show the center" {
  var rng = random.new(1)
  line = Area { corner: vec2(-960.0, 300.0), size: vec2(1920.0, 0.0) }
  strip = Area { ..line, size: vec2(1920.0, 20.0) }
  expect fit(stepped(line.any_points(100, edit rng), 0.03, edit rng), diagonal) is none
  expect not shows_center(stepped(strip.any_points(100, edit rng), 0.03, edit rng))
}

test "no ground leans so far that a usable track could be sent off to infinity" {
  var rng = random.new(1)
  steep = Motion { ..Motion.of(0.0, 1.0, vec2(0.0, 0.0)), lean: vec2(0.0, 0.6 / diagonal) }
  starts = whole.any_points(100, edit rng)
  expect fit(exact_tracks(steep, starts), diagonal) is none
}

import random
import ./tests/helpers/tracking { exact_tracks }

test "a positive angle turns the x axis toward the y axis, before the zoom and the shift" {
  moved = Motion.of(90.0.to_radians(), 2.0, vec2(10.0, 20.0)).apply(vec2(1.0, 0.0))
  expect moved.x.is_near(10.0, 1e-9) and moved.y.is_near(22.0, 1e-9)
}

test "two exact tracks give their motion back" (turn: i8, zoom: i8, x: i8, y: i8) {
  (angle, scale) = (F64(turn) / 100.0, 1.0 + F64(zoom) / 1000.0)
  truth = Motion.of(angle, scale, vec2(F64(x), F64(y)))
  found = fit(exact_tracks(truth, [vec2(-300.0, 40.0), vec2(500.0, 250.0)])) else panic("no fit")

  expect found.angle().is_near(angle, 1e-9) and found.zoom().is_near(scale, 1e-9)
  expect (found.shift - truth.shift).length() < 1e-9
}

test "no nearby motion fits noisy tracks better" (seed: u32) {
  var rng = random.new(seed)
  tracks = List.filled_by(12, _ => Track {
    before: vec2(rng.normal(), rng.normal()) * 100.0,
    after: vec2(rng.normal(), rng.normal()) * 100.0,
  })

  found = fit(tracks) else panic("no fit")
  nearby = Motion {
    spin: found.spin + vec2(rng.normal(), rng.normal()) * 0.001,
    shift: found.shift + vec2(rng.normal(), rng.normal()) * 0.1,
  }

  expect tracks.sum(t => found.squared_miss(t)) < tracks.sum(t => nearby.squared_miss(t))
}

test "tracks that start in one place have no fit" {
  track = Track { before: vec2(5.0, 5.0), after: vec2(7.0, 5.0) }
  expect fit(List.filled(each(0, 1, 2, 50), track)) is none
}

test "spread is measured from the tracks' own center" {
  still = Motion.of(0.0, 1.0, Vec2.zero())
  expect spread(exact_tracks(still, [vec2(100.0, 100.0), vec2(106.0, 108.0)])) == 50.0
}

test "the trend of a pan is its speed, however it jitters" {
  moves = List.filled_by(each(2, 30), i => {
    jitter = if i % 2 == 0 { 1.0 } else { -1.0 }
    Motion.of(0.01 + 0.02 * jitter, 1.0, vec2(6.0 + 9.0 * jitter, -2.0))
  })

  expect (trend(moves).shift - vec2(6.0, -2.0)).length() < 1e-9
  expect trend(moves).angle().is_near(0.01, 1e-9)
}

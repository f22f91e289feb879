import random
import vectors { vec2 }
import ./tests/helpers/geometry { diagonal }
import ./tests/helpers/tracking { scatter, whole }

fn pan(bend: F64) -> Motion { Motion { ..Motion.of(0.01, 1.02, vec2(-70.0, 20.0)), bend } }

test "exact tracks give their motion and their focal length back" (seed: u32) {
  var rng = random.new(seed)
  truth = pan(each(800.0, 1371.0, 9000.0).powi(-2))
  tracks = scatter(truth, whole, 200, 0.0, edit rng)
  found = fit(tracks, diagonal, 1e-4) else panic("no fit")

  expect (found.shift - truth.shift).length() < 1e-3 and (found.spin - truth.spin).length() < 1e-6
  expect (found.bend / truth.bend).is_near(1.0, 1e-4)
}

test "neither noise nor a bend that no lens makes is taken for a lens" (seed: u32) {
  var rng = random.new(seed)
  tracks = scatter(pan(each(0.0, -1e-6)), whole, 200, 0.5, edit rng)
  expect fit(tracks, diagonal, 1e-4) == motion.fit(tracks)
}

test "no lens is wider than the widest" {
  var rng = random.new(1)
  tracks = scatter(pan(500.0.powi(-2)), whole, 200, 0.0, edit rng)
  found = fit(tracks, diagonal, 1e-4) else panic("no fit")
  expect found.bend == greatest_bend(diagonal)
}

import ./tests/helpers/geometry { hd, source }

test "a crop is rounded down to whole pixels" {
  expect Crop.of(hd, 0.1) == Crop { frame: hd, left: 192, top: 108 }
  expect Crop.of(hd, 0.0009) == Crop { frame: hd, left: 1, top: 0 }
}

test "the largest crop still leaves a pixel" (frame: FrameSize) {
  crop = Crop.of(frame, 0.5.nextafter(0.0))
  expect 1 <= frame.width - 2 * crop.left <= 2 and 1 <= frame.height - 2 * crop.top <= 2
}

test "a crop is rounded up to whole blocks about its center, unless it's a multiple already" {
  expect Crop.of(hd, 0.08).rounded_up(16) == Crop { frame: hd, left: 152, top: 84 }
  expect Crop.of(hd, 0.1).rounded_up(each(1, 2, 16, 32)) == Crop.of(hd, 0.1)
}

test "a crop can be rounded up as far as the frame, and no further" {
  expect Crop { frame: hd, left: 7, top: 4 }.rounded_up(16) == Crop { frame: hd, left: 0, top: 4 }
  expect Crop { frame: hd, left: 7, top: 3 }.rounded_up(16) is none
  expect Crop { frame: FrameSize { width: 1080, height: 1920 }, left: 3, top: 7 }.rounded_up(16)
    is none
}

test "a correction that fits is made in full, about the frame's center" {
  t = Crop.of(hd, 0.1).transform(Correction { shift: vec2(30.0, -20.0), sin: 0.02 })
  expect (source(t, vec2(959.5, 539.5)) - vec2(989.5, 519.5)).length() < 1e-9
  expect t.yx == 0.02 and t.xy == -0.02
}

test "a shift that's too large stops at the frame's edge" {
  t = Crop.of(hd, 0.1).transform(Correction { shift: vec2(-5000.0, 5000.0), sin: 0.0 })
  expect (source(t, vec2(192.0, 971.0)) - vec2(0.01, 1078.99)).length() < 1e-9
}

test "a correction right at the limits is made in full" {
  crop = Crop.of(hd, each(0.01, 0.1, 0.45))
  (across, down) = crop.limits() else panic("no room")
  shift = vec2(across.room - across.lever * 0.005, down.room - down.lever * 0.005)
  t = crop.transform(Correction { shift, sin: -0.005 })
  expect (source(t, vec2(959.5, 539.5)) - hd.center() - shift).length() < 1e-9 and t.yx == -0.005
}

test "with nothing cropped, nothing moves" {
  crop = Crop.of(hd, each(0.0, 0.0009))
  expect crop.limits() is none
  expect crop.transform(Correction { shift: vec2(3.0, 3.0), sin: 0.1 }) == identity
}

fn shifted(x: F64, y: F64) -> Transform { Transform { ..identity, x0: x, y0: y } }

test "a widened crop goes right up to the frame's edge, and no further" {
  crop = Crop.of(hd, 0.1)
  expect crop.widened([shifted(each(-16.0, 16.0), 0.0)]) == Crop { frame: hd, left: 16, top: 9 }
  expect crop.widened([shifted(16.000001, 0.0)]) == Crop { frame: hd, left: 17, top: 9 }
  expect crop.widened([shifted(0.0, -9.000001)]) == Crop { frame: hd, left: 17, top: 10 }
}

test "a crop is widened by whole blocks, and never past the frame" {
  crop = Crop.of(hd, 0.1)
  expect crop.widened([shifted(16.0, 0.0)], 16) == Crop { frame: hd, left: 16, top: 4 }
  expect crop.widened([shifted(16.000001, 0.0)], 16) == Crop { frame: hd, left: 24, top: 12 }
  expect crop.widened([identity], 16) == Crop { frame: hd, left: 0, top: 4 }
}

test "each margin can be reached, even if its fraction as a float falls short of it" {
  for pixels in 0..500 {
    widened = Crop.of(hd, 0.49).widened([shifted(F64(pixels), 0.0)])
    expect widened.left == pixels and widened.top == pixels * 9 / 16
  }
}

test "widening cuts no more than a crop that no exact fraction gives" {
  crop = Crop.of(FrameSize { width: 1280, height: 720 }, 0.35)
  expect crop.left == 448 and crop.top == 251
  expect crop.widened([shifted(447.5, 0.0)]) == crop
}

test "the smallest crop of any frame can be widened to all of it" (frame: FrameSize) {
  expect Crop.of(frame, 0.5.nextafter(0.0)).widened([identity]) == Crop { frame, left: 0, top: 0 }
}

import vectors { vec2 }

// A grid of points over a 640 by 360 frame, which all move by `shift`.
fn grid(shift: Point) -> List<Track> {
  List.filled_by(12, i => {
    before = vec2(80.0 + 160.0 * F64(i % 4), 60.0 + 120.0 * F64(i / 4))
    Track { before, after: before + shift }
  })
}

fn statuses(clip: Clip) -> List<Status> { clip.steady(0.1, 90).frames.map(frame => frame.status) }

test "a clip of one frame is left as it is" {
  plan = Clip.new(640, 360, 1).steady(0.1, default_smoothing)
  still = Transform { xx: 1.0, xy: 0.0, x0: 0.0, yx: 0.0, yy: 1.0, y0: 0.0 }
  expect plan.crop == Rect { left: 64, top: 36, width: 512, height: 288 }
  expect plan.frames == [Frame { transform: still, status: :first }]
}

test "when the picture jumps for one frame, the crop goes with it" {
  var clip = Clip.new(640, 360, 1)
  for frame in 1..=60 {
    jump = if frame == 30 { 1.0 } else if frame == 31 { -1.0 } else { 0.0 }
    clip.add_frame(grid(vec2(10.0, -5.0) * jump))
  }

  frames = clip.steady(0.1, 90).frames
  expect (frames[30].transform.x0 - frames[29].transform.x0).is_near(10.0, 0.1)
  expect (frames[30].transform.y0 - frames[29].transform.y0).is_near(-5.0, 0.1)
}

test "each frame says why it had too little to go on" {
  good = grid(vec2(1.0, 0.0))
  var clip = Clip.new(640, 360, 1)
  clip.add_frame(good)
  clip.add_frame([])
  clip.add_frame(good.map(track => Track { ..track, after: vec2(0.0, 0.0) }))
  clip.add_frame(List.filled(20, good[0]))

  expect statuses(clip) == [:first, :tracked, :too_few_points, :no_consensus, :too_clustered]
  expect statuses(clip).map(status => status.is_flagged()) == [false, false, true, true, true]
}

test "lost tracks neither outvote the good ones nor make up their number" {
  far = each(F64.nan(), F64.infinity(), -1e300, 1300.0)
  (here, away) = (vec2(5.0, 5.0), each(vec2(far, 5.0), vec2(5.0, far)))
  lost =
    List.filled(30, each(Track { before: here, after: away }, Track { before: away, after: here }))
  var clip = Clip.new(640, 360, 1)
  clip.add_frame(lost + grid(vec2(1.0, 0.0)))
  clip.add_frame(lost + grid(vec2(1.0, 0.0))[..7])

  expect statuses(clip) == [:first, :tracked, :too_few_points]
}

test "bad settings are refused" {
  expect Clip.new(each(0, -1, 1 << 31), 360, 1) fails :bad_frame_size
  expect Clip.new(640, 0, 1) fails :bad_frame_size
  expect Clip.new(640, 360, 1).steady(each(-0.01, 0.5, F64.nan()), 90) fails :bad_crop
  expect Clip.new(640, 360, 1).steady(0.1, each(1, 1001)) fails :bad_smoothing
}

test "any tracks at all give a plan" (size: FrameSize, pairs: List<List<Track>>, period: Period) {
  var clip = Clip.new(size.width, size.height, 1)
  for tracks in pairs { clip.add_frame(tracks) }
  expect clip.steady(0.1, period).frames.size == pairs.size + 1
}

// Random tracks seldom agree, so these are real moves, up to the largest that can be believed.
test "the wildest moves give a plan" (size: FrameSize, seed: u64, percent: u8, period: Period) {
  var rng = random.new(seed), clip = Clip.new(size.width, size.height, seed)
  whole = size.center() * 2.0
  for _ in 0..12 {
    shift = whole * vec2(rng.float() - 0.5, rng.float() - 0.5)
    move = Motion.of(rng.normal() * 2.0, 0.5 + 1.5 * rng.float(), shift)
    clip.add_frame(List.filled_by(12, _ => {
      start = whole * vec2(rng.float() - 0.5, rng.float() - 0.5)
      Track { before: size.center() + start, after: size.center() + move.apply(start) }
    }))
  }

  expect clip.steady(F64(percent % 50) / 100.0, period).frames.size == 13
}

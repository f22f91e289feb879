import vectors { vec2 }
import ./tests/helpers/geometry { as_filmed }
import ./tests/helpers/tracking { Slide, exact_tracks, grid }

// They're spread over a 640 by 360 frame, and all move by `shift`.
fn twelve_tracks(shift: Point) -> List<Track> {
  exact_tracks(Slide { shift }, grid(vec2(80.0, 60.0), vec2(160.0, 120.0), 4, 3))
}

fn statuses(clip: Clip) -> List<Status> { clip.steady(0.1, 90).frames.map(frame => frame.status) }

test "a clip of one frame is left as it is" {
  plan = Clip.new(640, 360, 1).steady(0.1, default_smoothing)
  expect plan.crop == Rect { left: 64, top: 36, width: 512, height: 288 }
  expect plan.frames == [Frame { transform: as_filmed, status: :first, is_held_back: false }]
}

test "when the picture jumps for one frame, the crop goes with it" {
  var clip = Clip.new(640, 360, 1)
  for frame in 1..=60 {
    jump = if frame == 30 { 1.0 } else if frame == 31 { -1.0 } else { 0.0 }
    clip.add_frame(twelve_tracks(vec2(10.0, -5.0) * jump))
  }

  frames = clip.steady(0.1, 90).frames
  expect (frames[30].transform.x0 - frames[29].transform.x0).is_near(10.0, 0.1)
  expect (frames[30].transform.y0 - frames[29].transform.y0).is_near(-5.0, 0.1)
}

test "each frame says why it had too little to go on" {
  good = twelve_tracks(vec2(1.0, 0.0))
  var clip = Clip.new(640, 360, 1)
  clip.add_frame(good)
  clip.add_frame([])
  clip.add_frame(good.map(track => Track { ..track, after: vec2(0.0, 0.0) }))
  clip.add_frame(List.filled(20, good[0]))

  expect statuses(clip) == [:first, :tracked, :too_few_points, :no_consensus, :too_clustered]
  expect statuses(clip).map(status => status.is_flagged()) == [false, false, true, true, true]
}

test "lost tracks neither outvote the good ones nor make up their number" {
  far = each(F64.nan(), F64.infinity(), -1e300, 1300.0)
  (here, away) = (vec2(5.0, 5.0), each(vec2(far, 5.0), vec2(5.0, far)))
  lost =
    List.filled(30, each(Track { before: here, after: away }, Track { before: away, after: here }))
  var clip = Clip.new(640, 360, 1)
  clip.add_frame(lost + twelve_tracks(vec2(1.0, 0.0)))
  clip.add_frame(lost + twelve_tracks(vec2(1.0, 0.0))[..7])

  expect statuses(clip) == [:first, :tracked, :too_few_points]
}

test "a track is usable up to a whole frame outside the frame, and no further" {
  (inside, outside) = each(
    (vec2(-640.5, 5.0), vec2(-640.6, 5.0)),
    (vec2(1279.5, 5.0), vec2(1279.6, 5.0)),
    (vec2(5.0, -360.5), vec2(5.0, -360.6)),
    (vec2(5.0, 719.5), vec2(5.0, 719.6)),
  )

  var clip = Clip.new(640, 360, 1)
  for eighth in [inside, outside] {
    clip.add_frame(twelve_tracks(vec2(0.0, 0.0))[..7] + [Track { before: eighth, after: eighth }])
  }

  expect statuses(clip) == [:first, :tracked, :too_few_points]
}

test "bad settings are refused" {
  expect Clip.new(each(0, -1, 1 << 31), 360, 1) fails :bad_frame_size
  expect Clip.new(640, 0, 1) fails :bad_frame_size
  expect Clip.new(640, 360, 1).steady(each(-0.01, 0.5, F64.nan()), 90) fails :bad_crop
  expect Clip.new(640, 360, 1).steady(0.1, each(1, 1001)) fails :bad_smoothing
}

test "any tracks at all give a plan" (size: FrameSize, pairs: List<List<Track>>, period: Period) {
  var clip = Clip.new(size.width, size.height, 1)
  for tracks in pairs { clip.add_frame(tracks) }
  expect clip.steady(0.1, period).frames.size == pairs.size + 1
}

// Random tracks seldom agree, so these are real moves, up to the largest that can be believed.
test "the wildest moves give a plan" (size: FrameSize, seed: u64, percent: u8, period: Period) {
  var rng = random.new(seed), clip = Clip.new(size.width, size.height, seed)
  whole = size.center() * 2.0
  for _ in 0..12 {
    shift = whole * vec2(rng.float() - 0.5, rng.float() - 0.5)
    move = Motion.of(rng.normal() * 2.0, 0.5 + 1.5 * rng.float(), shift)
    clip.add_frame(List.filled_by(12, _ => {
      start = whole * vec2(rng.float() - 0.5, rng.float() - 0.5)
      Track { before: size.center() + start, after: size.center() + move.apply(start) }
    }))
  }

  expect clip.steady(F64(percent % 50) / 100.0, period).frames.size == 13
}

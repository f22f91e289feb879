// Makes clips out of shots with marked cuts, and reads what a plan says of them.

import random
import vectors { vec2 }
import /crop { Rect }
import /motion { Point, Track }
import /steady { Clip, Frame, Plan }
import ./geometry { hd_center }
import ./tracking { Slide, exact_tracks, grid }

// The tracks into each frame of a shot but its first.
pub type Footage = List<List<Track>>

pub fn clip_of(shots: [Footage], seed: u64 = 1, width: Int = 1920, height: Int = 1080) -> Clip {
  var clip = Clip.new(width, height, seed)
  for i, shot in shots {
    if i > 0 { clip.add_frame_after_cut() }
    for tracks in shot { clip.add_frame(tracks) }
  }

  clip
}

// Returns 25 exact tracks over the frame with that middle, which turns about it and then shifts.
pub fn sliding_tracks(shift: Point, degrees: F64 = 0.0, middle: Point = hd_center) -> List<Track> {
  slide = Slide { shift, angle: degrees.to_radians(), center: middle }
  exact_tracks(slide, grid(middle * 0.125, middle * 0.4375, 5, 5))
}

// A still shot of 61 frames, whose picture moves in frame 30 and back in 31.
pub fn jump(x: F64, y: F64, degrees: F64 = 0.0, middle: Point = hd_center) -> Footage {
  var shot = List.filled(60, sliding_tracks(vec2(0.0, 0.0), 0.0, middle))
  shot[29] = sliding_tracks(vec2(x, y), degrees, middle)
  shot[30] = shot[29].map(track => Track { before: track.after, after: track.before })
  shot
}

// A shaky pan with noisy tracks. In each frame two are mismatched, and the last `on_bus` are on a
// bus.
pub fn rough(frames: Int, on_bus: Int, edit rng: random.Rng, middle: Point = hd_center) -> Footage {
  (pan, shake) = (vec2(rng.normal(), rng.normal()) * 8.0, 40.0.pow(rng.float()))
  List.filled_by(frames - 1, _ => {
    shift = pan + vec2(rng.normal(), rng.normal()) * shake
    var tracks = sliding_tracks(shift, 0.05 * shake * rng.normal(), middle)
    for i in 0..tracks.size {
      tracks[i].after += vec2(rng.normal(), rng.normal()) * if i < 2 { 80.0 } else { 0.3 }
      if i >= tracks.size - on_bus { tracks[i].after += vec2(25.0, 0.0) }
    }

    tracks
  })
}

pub fn any_block(edit rng: random.Rng) -> Int { 1 << rng.below(7) }

pub fn frames_where(plan: Plan, is_wanted: fn(Frame) -> Bool) -> List<Int> {
  List.filled_by(plan.frames.size, i => i).filter(i => is_wanted(plan.frames[i]))
}

pub fn flagged(plan: Plan) -> List<Int> { frames_where(plan, frame => frame.status.is_flagged()) }
pub fn held_back(plan: Plan) -> List<Int> { frames_where(plan, frame => frame.is_held_back) }

pub fn extents(plan: Plan) -> List<(Int, Int)> {
  plan.shots.map(shot => (Int(shot.first_frame), Int(shot.frame_count)))
}

pub fn crops(plan: Plan) -> List<Rect> { plan.shots.map(shot => shot.crop) }

pub fn rect(left: Int, top: Int, width: Int, height: Int) -> Rect {
  Rect { left, top, width, height }
}

// Unlike `==`, these tell zero from minus zero.
pub fn bits(frames: [Frame]) -> List<u64> {
  frames.flat_map(frame => {
    t = frame.transform
    [t.xx, t.xy, t.x0, t.yx, t.yy, t.y0].map(x => x.bits())
  })
}

// Steadies handheld video. Give a Clip the points that were tracked from each frame to the next,
// and it returns a transform for each frame that takes the shake out and keeps the crop filled.

import random
import ./consensus { Doubt }
import ./crop { BlockSize, Crop, FrameSize, Length, Rect, Transform, is_rigid }
import ./gaps
import ./motion { Motion, Point, Track }
import ./room { is_held_back }
import ./smoothing { Period, corrections }

// At 30 frames a second, this removes a walker's bob and nearly all of their sway.
export const default_smoothing = 90

// What was learned of the camera's move into a frame. The last three are flags, which say that
// there was too little to go on.
pub type Status =
  | first           // There's no frame before this one in its shot.
  | tracked         // Most of the tracks agreed on the camera's motion.
  | too_few_points  // There were fewer than 8 usable tracks.
  | no_consensus    // No majority of the tracks agreed on a plausible motion, as at a scene cut.
  | too_clustered   // The tracks that agreed were all in one small patch.

export fn Status.is_flagged(self) -> Bool {
  claim result == (self is :too_few_points | :no_consensus | :too_clustered)

  self is not (:first | :tracked)
}

// A frame is held back if its shift and its turn have used up the room that the plan's crop gives,
// to within half a pixel, so some shake may have had to stay. That isn't a flag.
pub data Frame { transform: Transform, status: Status, is_held_back: Bool }

// The frames from the clip's start or a marked cut, up to the next one or the clip's end. `crop`
// is centered, and cuts only as much of the chosen edge as it takes to show no blank pixel in them.
pub data Shot { first_frame: Size, frame_count: Size, crop: Rect }

// How to steady a clip: warp each frame by its transform, and keep the pixels in its shot's crop.
// For an export at one size, keep those in `crop`.
pub data Plan { crop: Rect, frames: List<Frame>, shots: List<Shot> }

pub type Problem =
  | bad_frame_size
  | bad_crop
  | bad_smoothing
  | bad_block_size
  | odd_frame_size
  | crop_outgrows_frame

export fn Problem.message(self) -> Str {
  match self {
    :bad_frame_size => "the width and height must be from 1 to 2147483647"
    :bad_crop => "the crop must be at least 0 and less than 0.5"
    :bad_smoothing => "the smoothing must be from 2 to 1000 frames"
    :bad_block_size => "the block size must be 1, 2, 4, 8, 16, 32 or 64"
    :odd_frame_size => "the block size must be 1 if the frame's width or height is odd"
    :crop_outgrows_frame =>
      "the block size rounds the crop up past the frame, so use a wider edge or a smaller block"
  }
}

// The camera's move into a frame, about the frame's center.
type Estimate = found(Motion) | doubted(Doubt)

fn Estimate.status(self) -> Status {
  // A frame whose motion wasn't found is always flagged.
  claim result != :first and (result == :tracked) == (self is :found(_))

  match self {
    :found(_) => :tracked
    :doubted(:too_few_points) => :too_few_points
    :doubted(:no_consensus) => :no_consensus
    :doubted(:too_clustered) => :too_clustered
  }
}

// The camera's motion through a clip so far. It keeps no tracks. Each shot has an estimate for each
// of its frames but the first.
pub type Clip { size: FrameSize, seed: u64, shots: List<List<Estimate>> } where shots.size >= 1

spec fn Clip.last_shot(self) -> [Estimate] { @shots[@shots.size - 1] }

// Begins a clip, which already has its first frame.
export fn Clip.new(width: Int, height: Int, seed: u64) -> Clip fails Problem uses nothing {
  claim succeeds == (1 <= width <= 2_147_483_647 and 1 <= height <= 2_147_483_647)
  claim if succeeds {
    result.size.width == width and result.size.height == height and result.seed == seed
  }

  claim if succeeds { result.shots.size == 1 and result.shots[0].is_empty() }

  size = FrameSize {
    width: Length.of(width) else fail :bad_frame_size,
    height: Length.of(height) else fail :bad_frame_size,
  }

  Clip { size, seed, shots: [[]] }
}

// Adds the next frame, given the points that were tracked into it from the frame before. A track is
// taken as lost, and left out, if an end isn't finite or is over a whole frame outside the frame.
export fn Clip.add_frame(edit self, tracks: [Track]) uses nothing {
  spec known = (old self).last_shot().size

  claim @size == old @size and @seed == old @seed and @shots.size == old @shots.size
  claim every i in 0..@shots.size - 1 { identical(@shots[i], (old @shots)[i]) }
  claim @last_shot().size == known + 1 and identical(@last_shot()[..known], (old self).last_shot())

  // **A frame has too few points exactly when it has fewer than 8 usable tracks.**
  claim (@last_shot()[known].status() == :too_few_points)
    == (tracks.count(track => is_usable(track, @size)) < 8)

  // **A tracked frame's motion is one that most of its usable tracks agree with.**
  claim if @last_shot()[known] is :found(move) { is_backed_by_most(move, tracks, @size) }

  // **A frame's estimate depends on no other frame's tracks, and on no other shot.**
  claim identical(@last_shot()[known], estimate(tracks, @size, @seed, known))

  edit shot = @shots[@shots.size - 1]
  shot.push(estimate(tracks, @size, @seed, shot.size))
}

// Marks a cut, by adding the next frame as the first of a new shot. It takes the place of
// `add_frame` for that frame.
export fn Clip.add_frame_after_cut(edit self) uses nothing {
  claim @size == old @size and @seed == old @seed and @shots.size == old @shots.size + 1
  claim identical(@shots[..@shots.size - 1], old @shots) and @last_shot().is_empty()

  @shots.push([])
}

// `place` counts the moves before this one in its shot, and picks its random numbers.
fn estimate(tracks: [Track], size: FrameSize, seed: u64, place: Size) -> Estimate {
  claim (result.status() == :too_few_points) == (tracks.count(track => is_usable(track, size)) < 8)
  claim if result is :found(move) { is_backed_by_most(move, tracks, size) }

  center = size.center()
  usable = tracks
    .filter(track => is_in_reach(track.before, size) and is_in_reach(track.after, size))
    .map(track => Track { before: track.before - center, after: track.after - center })

  prove usable.size == tracks.count(track => is_usable(track, size))
  var rng = random.stream(seed, place)
  found = consensus.camera_motion(usable, size.diagonal(), edit rng) catch doubt {
    return :doubted(doubt)
  }

  // Centering the usable tracks changes none of their votes.
  prove usable.count(track => consensus.agrees(track, found, size.diagonal()))
    == tracks.count(track => backs(track, found, size))
  :found(found)
}

// This is false for a NaN too.
fn is_in_reach(point: Point, size: FrameSize) -> Bool {
  (width, height) = (F64(size.width), F64(size.height))
  -width - 0.5 <= point.x <= 2.0 * width - 0.5 and -height - 0.5 <= point.y <= 2.0 * height - 0.5
}

// Plans each shot by itself. `edge` is the fraction of the width to crop from the left and from the
// right, and of the height from the top and from the bottom. `smoothing` is the length, in frames,
// of a sway that's halved. Each crop's width and height are rounded up to multiples of
// `block_size`. The clip is unchanged, so it can be planned again with other settings.
export fn Clip.steady(self, edge: F64, smoothing: Int, block_size: Int = 1) -> Plan fails Problem
    uses nothing {
  claim succeeds
    == (0.0 <= edge < 0.5
      and 2 <= smoothing <= 1000
      and is_good_block(block_size, @size)
      and Crop.of(@size, edge).has_room_to_round(block_size))

  // **No blank corners.**
  claim if succeeds {
    every frame in result.frames { result.crop.is_filled_by(frame.transform, @size) }
  }

  claim if succeeds {
    every shot in result.shots {
      every frame in shot.frames_in(result.frames) {
        shot.crop.is_filled_by(frame.transform, @size)
      }
    }
  }

  // **No more is lost than was chosen.**
  claim if succeeds {
    every shot in result.shots { shot.crop.contains(result.crop) }
  }

  claim if succeeds {
    chosen = Crop.of(@size, edge).rect()
    is_cut_within(chosen.left, chosen.width, @size.width, edge)
      and is_cut_within(chosen.top, chosen.height, @size.height, edge)
      and result.crop.contains(chosen)
  }

  claim if succeeds {
    every frame in result.frames { is_rigid(frame.transform) }
  }

  // **Each crop is in whole blocks.**
  claim if succeeds { result.crop.is_in_blocks(block_size) }
  claim if succeeds {
    every shot in result.shots { shot.crop.is_in_blocks(block_size) }
  }

  // The plan's crop is rounded up by less than a block, so not at all if it's a multiple already.
  claim if succeeds {
    chosen = Crop.of(@size, edge).rect()
    result.crop.width < chosen.width + block_size
      and result.crop.height < chosen.height + block_size
  }

  // Each crop is centered, and no larger than the frame.
  claim if succeeds { result.crop.is_centered_in(@size) }
  claim if succeeds {
    every shot in result.shots { shot.crop.is_centered_in(@size) }
  }

  // **Every shot is there, and every frame is in exactly one.**
  claim if succeeds {
    result.shots.size == @shots.size and are_end_to_end(result.shots, result.frames.size)
  }

  // **Every frame is there, with its own status.**
  claim if succeeds {
    every i, shot in result.shots { has_statuses_of(shot.frames_in(result.frames), @shots[i]) }
  }

  // **A shot's plan comes from its own estimates, the frame's size and the settings alone.**
  claim if succeeds {
    every i, shot in result.shots {
      Crop.of(@size, edge).rounded_up(block_size) is some(rounded)
        and identical(shot.frames_in(result.frames), steady_shot(@shots[i], rounded, smoothing))
        and shot.crop == crop_for(steady_shot(@shots[i], rounded, smoothing), rounded, block_size)
    }
  }

  if not 0.0 <= edge < 0.5 { fail :bad_crop }
  period = Period.of(smoothing) else fail :bad_smoothing
  block = block_for(@size, block_size)

  // Past the frame a crop would show blank pixels, and rounded down it would lose more than `edge`.
  kept = Crop.of(@size, edge).rounded_up(block) else fail :crop_outgrows_frame

  var frames = List<Frame>(), shots = List<Shot>()
  for estimates in @shots {
    steadied = steady_shot(estimates, kept, period)
    crop = crop_for(steadied, kept, block)
    shots.push(Shot { first_frame: frames.size, frame_count: steadied.size, crop })
    frames.extend(steadied)
  }

  Plan { crop: kept.rect(), frames, shots }
}

// Returns the edge that each shot needs, which is the smallest of 0.01, 0.02 and so on to 0.25 at
// which a plan holds back none of its frames, or none if no such edge is enough. An edge doesn't
// count if its plan would be refused, for a crop that's rounded up past the frame.
export fn Clip.needed_edges(self, smoothing: Int, block_size: Int = 1) -> List<F64?> fails Problem
    uses nothing {
  claim succeeds == (2 <= smoothing <= 1000 and is_good_block(block_size, @size))
  claim if succeeds { result.size == @shots.size }
  claim if succeeds {
    every i, edge in result {
      identical(edge, needed_edge(@shots[i], @size, smoothing, block_size))
    }
  }

  // **An edge that's needed is never one whose plan would be refused.**
  claim if succeeds {
    every needed in result {
      if needed is some(edge) {
        0.0 <= edge < 0.5 and Crop.of(@size, edge).has_room_to_round(block_size)
      }
    }
  }

  period = Period.of(smoothing) else fail :bad_smoothing
  block = block_for(@size, block_size)
  @shots.map(estimates => needed_edge(estimates, @size, period, block))
}

// This tries each edge in turn, since a wider one doesn't always give more room for a turn.
fn needed_edge(estimates: [Estimate], size: FrameSize, period: Period, block: BlockSize) -> F64? {
  require size.can_center(block)

  for hundredths in 1..=25 {
    edge = F64(hundredths) / 100.0
    kept = Crop.of(size, edge).rounded_up(block) else continue
    frames = steady_shot(estimates, kept, period)
    if not frames.any(frame => frame.is_held_back) { return edge }
  }

  none
}

fn block_for(size: FrameSize, block_size: Int) -> BlockSize fails Problem {
  block = BlockSize.of(block_size) else fail :bad_block_size
  if not size.can_center(block) { fail :odd_frame_size }

  block
}

fn steady_shot(estimates: [Estimate], kept: Crop, period: Period) -> List<Frame> {
  moves = estimates.map(estimate => if estimate is :found(move) { some(move) } else { none })
  fixes = corrections(gaps.bridge(moves, period / 2, kept.frame.radius()), kept, period)
  List.filled_by(fixes.size, i => Frame {
    transform: kept.transform(fixes[i]),
    status: if i == 0 { :first } else { estimates[i - 1].status() },
    is_held_back: is_held_back(fixes[i], kept),
  })
}

fn crop_for(frames: [Frame], kept: Crop, block: BlockSize) -> Rect {
  kept.widened(frames.map(frame => frame.transform), block).rect()
}

spec fn Shot.end(self) -> Int { @first_frame + @frame_count }

spec fn Shot.frames_in(self, frames: [Frame]) -> [Frame] {
  if @end() <= frames.size { frames[@first_frame..@end()] } else { [] }
}

// Whether some shots take up that many frames, in order, with no gap or overlap.
spec fn are_end_to_end(shots: [Shot], frame_count: Int) -> Bool {
  (every i, shot in shots {
    shot.first_frame == if i == 0 { 0 } else { shots[i - 1].end() }
  }) and frame_count == if shots.is_empty() { 0 } else { shots[shots.size - 1].end() }
}

spec fn has_statuses_of(frames: [Frame], estimates: [Estimate]) -> Bool {
  frames.size == estimates.size + 1
    and frames[0].status == :first
    and every i, estimate in estimates { frames[i + 1].status == estimate.status() }
}

// Whether that fraction of a length, rounded down, is cut from both of its ends.
spec fn is_cut_within(cut: Int, kept: Int, whole: Length, fraction: F64) -> Bool {
  0 <= cut <= whole
    and kept == whole - 2 * cut
    and kept >= 1
    and F64(cut) <= fraction * F64(whole) <= F64(cut) + 1.0001
}

spec fn is_good_block(block: Int, size: FrameSize) -> Bool {
  block == 1 or (block is 2 | 4 | 8 | 16 | 32 | 64 and size.width % 2 == 0 and size.height % 2 == 0)
}

// **So a tracked frame never follows a bus alone.** If most of the tracks are on the background,
// some of those agree with the motion that was found.
pub proof fn never_follows_a_bus_alone(
  found: Motion,
  background: Motion,
  tracks: [Track],
  size: FrameSize,
) {
  require is_backed_by_most(found, tracks, size), is_backed_by_most(background, tracks, size)

  claim any track in tracks { backs(track, background, size) and backs(track, found, size) }

  usable = tracks.filter(track => is_usable(track, size))
  counts_overlap(
    usable,
    track => backs(track, background, size),
    track => backs(track, found, size),
  )
}

spec fn is_backed_by_most(move: Motion, tracks: [Track], size: FrameSize) -> Bool {
  2 * tracks.count(track => backs(track, move, size))
    > tracks.count(track => is_usable(track, size))
}

// Whether a track is usable, and agrees with a motion about the frame's center.
spec fn backs(track: Track, move: Motion, size: FrameSize) -> Bool {
  centered = Track { before: track.before - size.center(), after: track.after - size.center() }
  is_usable(track, size) and consensus.agrees(centered, move, size.diagonal())
}

// Whether neither end of a track is more than a whole frame outside the frame.
spec fn is_usable(track: Track, size: FrameSize) -> Bool {
  is_near_frame(track.before.x, size.width)
    and is_near_frame(track.before.y, size.height)
    and is_near_frame(track.after.x, size.width)
    and is_near_frame(track.after.y, size.height)
}

// A frame's first pixel begins at -0.5, and its last ends at `length - 0.5`.
spec fn is_near_frame(at: F64, length: Length) -> Bool {
  -F64(length) - 0.5 <= at <= 2.0 * F64(length) - 0.5
}

// Finds the camera's motion between two frames, in four stages.
//
// 1. Elect the motion that a majority of the tracks agree with most closely (election.stet). It's
//    that of a distant scene: a turn, a zoom and a shift, which the lens may bend.
// 2. Refine it by all the tracks that follow it. If those crowd into one patch, look for a motion
//    that they share with tracks outside it (patch.stet).
// 3. Look for flat ground going by, and take its motion if that fits plainly better
//    (ground_search.stet).
// 4. Doubt the answer if most tracks don't agree with it, if no camera moves so, or if only one
//    patch bears it out.
//
// These stages choose which tracks to believe. Fitting a motion to given tracks is the job of
// lens.stet for a distant scene, and of ground.stet for the ground.

part election, ground_search, patch

import random
import sorted
import vectors { vec2 }
import ./ground
import ./lens
import ./motion { Motion, Point, Track }

// Why some tracks are too little to go on.
pub type Doubt = too_few_points | no_consensus | too_clustered

// Distances are compared as their squares, which saves a root for each track.
type SquaredPixels = F64

// Any two tracks fit some motion, and a third may nearly, so a majority has to be more than that.
const min_tracks = 8

// A fit's precision in pixels. A rough one will tell the background from a bus, and only the answer
// has to be fine.
const rough = 1.0
const fine = 0.001

// The tracker's noise explains a miss of this many times what the closest quarter are within.
const noise_reach = 3.0

// Rounding to whole pixels moves a track's end by up to half a pixel each way.
const whole_pixel_miss: SquaredPixels = 0.5

// An election's winner, the tracks that are taken for the background, and their closest fit.
data Finding { winner: Candidate, background: List<Track>, refined: Motion }

// Returns the motion of most of the tracks, in a frame whose diagonal is that many pixels.
pub fn camera_motion(tracks: [Track], diagonal: F64, edit rng: random.Rng) -> Motion fails Doubt {
  claim (fails :too_few_points) == (tracks.size < 8)
  claim if succeeds {
    2 * tracks.count(track => agrees(track, result, diagonal)) > tracks.size
  }

  if tracks.size < min_tracks { fail :too_few_points }

  winner = elect(tracks, diagonal, edit rng) else fail :too_clustered
  distant = refine(winner, tracks, diagonal, edit rng)
  best = over_ground(distant, tracks, diagonal, edit rng) else distant

  if best.winner.squared_radius.sqrt() > tolerance(diagonal) { fail :no_consensus }

  // With a poor tracker, the inliers may take in some of a bus, and their fit lose the majority.
  fits = [best.refined, best.winner.motion]
  found = fits.first_where(fit => count_agreeing(fit, tracks, diagonal) >= majority(tracks.size))
    else fail :no_consensus

  if not is_plausible(found) { fail :no_consensus }
  if Patch.around(best.background, diagonal) is some(patch)
      and not patch.is_borne_out(found, tracks, diagonal) {
    fail :too_clustered
  }

  found
}

// Fits all the tracks that follow the winner, or if they're in one patch, as many more as it can.
fn refine(winner: Candidate, tracks: [Track], diagonal: F64, edit rng: random.Rng) -> Finding {
  background = background_of(winner, tracks)
  refined = match Patch.around(background, diagonal) {
    some(patch) => patch.fit_outward(winner, background, tracks, diagonal, edit rng)
    none => lens.fit(background, diagonal, fine)
  }

  Finding { winner, background, refined: refined else winner.motion }
}

// With whole-pixel tracks, neighbors that were rounded alike agree exactly, so the winner's radius
// may be nothing. The rest of the background may then be off by twice the rounding.
fn background_of(winner: Candidate, tracks: [Track]) -> List<Track> {
  inliers(winner.motion, max(winner.squared_radius, 2.0.powi(2) * rounding(tracks)), tracks)
}

// A bare majority leaves out good tracks, and makes a noisy fit. This adds all that miss by no more
// than the tracker's noise explains. That's judged from the closest quarter, which is well within
// the background even when a bus has nearly half.
fn inliers(guess: Motion, squared_radius: SquaredPixels, tracks: [Track]) -> List<Track> {
  noise = noise_reach * noise_reach * nth_miss(guess, tracks, tracks.size / 4)
  within(guess, max(squared_radius, noise), tracks)
}

// Returns the greatest squared miss that comes of rounding, if the tracks all move by whole pixels,
// as a block matcher's do.
fn rounding(tracks: [Track]) -> SquaredPixels {
  are_whole = tracks.all(track => {
    move = track.after - track.before
    move == move.map(x => x.round())
  })

  if are_whole { whole_pixel_miss } else { 0.0 }
}

// Whether a track ends within a squared distance of where a motion takes it.
fn is_within(guess: Motion, squared_radius: SquaredPixels, track: Track) -> Bool {
  guess.squared_miss(track) <= squared_radius
}

fn within(guess: Motion, squared_radius: SquaredPixels, tracks: [Track]) -> List<Track> {
  tracks.filter(track => is_within(guess, squared_radius, track))
}

fn count_agreeing(guess: Motion, tracks: [Track], diagonal: F64) -> Int {
  allowed = tolerance(diagonal) * tolerance(diagonal)
  tracks.count(track => is_within(guess, allowed, track))
}

// Returns the squared miss that n others are less than.
fn nth_miss(guess: Motion, tracks: [Track], n: Size) -> SquaredPixels {
  var misses = tracks.map(track => guess.squared_miss(track))
  sorted.select_nth(edit misses, n, (a, b) => a < b)
  misses[n]
}

fn majority(count: Size) -> Size { count / 2 + 1 }

// How far, in pixels, a track may be from a motion that it agrees with. This allows for a tracker's
// noise, and in a large frame for parallax and a lens's distortion.
fn tolerance(diagonal: F64) -> F64 { max(3.0, diagonal / 400.0) }

// No lens halves or doubles the picture in one frame, but a tracker that has failed can seem to,
// as when it puts every point at the origin.
fn is_plausible(found: Motion) -> Bool { 0.5 <= found.zoom() <= 2.0 }

// Whether a track ends within 3 pixels of where a motion takes it, or within 1/400 of the diagonal
// if that's more.
pub spec fn agrees(track: Track, move: Motion, diagonal: F64) -> Bool {
  miss = move.apply(track.before) - track.after
  allowed = max(3.0, diagonal / 400.0)
  miss.x * miss.x + miss.y * miss.y <= allowed * allowed
}

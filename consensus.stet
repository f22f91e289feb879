// Finds the camera's motion between two frames by random sample consensus.
//
// The usual form counts the tracks within a fixed distance of each sample's motion. A bus that
// moves by less than twice that distance defeats it, since a motion halfway between the bus and the
// background then has every track's vote. So here the distance shrinks: the winner is the motion
// that a majority of the tracks agree with most closely.

import random
import sorted
import ./motion { Motion, Track }

// Why some tracks are too little to go on.
pub type Doubt = too_few_points | no_consensus | too_clustered

// Any two tracks fit some motion, so a majority has to be several more than two to mean anything.
const min_tracks = 8

// With a bare majority on the background, one sample in four is all background. The chance that
// none is comes to 1e-16, and there are enough of them to include some that are far apart.
const sample_count = 128

const refit_count = 4

// A motion, and the squared distance within which a majority of the tracks agree with it.
data Candidate { motion: Motion, squared_radius: F64 }

// Returns the motion of most of the tracks, in a frame whose diagonal is that many pixels.
pub fn camera_motion(tracks: [Track], diagonal: F64, edit rng: random.Rng) -> Motion fails Doubt {
  claim (fails :too_few_points) == (tracks.size < 8)

  if tracks.size < min_tracks { fail :too_few_points }

  sample = best_sample(tracks, edit rng) else fail :too_clustered
  best = refit(sample, tracks)

  if best.squared_radius.sqrt() > tolerance(diagonal) { fail :no_consensus }

  background = inliers(best, tracks)
  found = motion.fit(background) else fail :too_clustered
  if not is_plausible(found) { fail :no_consensus }
  if is_clustered(background, diagonal) { fail :too_clustered }
  found
}

// Returns none if each sample's two tracks started in the same place.
fn best_sample(tracks: [Track], edit rng: random.Rng) -> Candidate? {
  var best: Candidate? = none
  for _ in 0..sample_count {
    first = rng.below(tracks.size)
    second = (first + rng.between(1, tracks.size - 1)) % tracks.size
    guess = motion.fit([tracks[first], tracks[second]]) else continue

    to_beat = best?.squared_radius else F64.infinity()
    if tracks.count(track => guess.squared_miss(track) < to_beat) >= majority(tracks.size) {
      best = candidate(guess, tracks)
    }
  }

  best
}

// Two tracks are a noisy guide, so this fits all that agree with them. It repeats, since that may
// change which ones do.
fn refit(sample: Candidate, tracks: [Track]) -> Candidate {
  var best = sample
  for _ in 0..refit_count {
    better = motion.fit(supporters(best, tracks)) else break
    best = candidate(better, tracks)
  }

  best
}

fn candidate(guess: Motion, tracks: [Track]) -> Candidate {
  Candidate { motion: guess, squared_radius: nth_miss(guess, tracks, majority(tracks.size) - 1) }
}

// A bare majority leaves out good tracks, and makes a noisy fit. This adds all that miss by no more
// than the tracker's noise explains. That's judged from the closest quarter, which is well within
// the background even when a bus has nearly half.
fn inliers(best: Candidate, tracks: [Track]) -> List<Track> {
  noise = 9.0 * nth_miss(best.motion, tracks, tracks.size / 4)
  supporters(Candidate { ..best, squared_radius: max(best.squared_radius, noise) }, tracks)
}

fn supporters(best: Candidate, tracks: [Track]) -> List<Track> {
  tracks.filter(track => best.motion.squared_miss(track) <= best.squared_radius)
}

// Returns the squared miss that n others are less than.
fn nth_miss(guess: Motion, tracks: [Track], n: Size) -> F64 {
  var misses = tracks.map(track => guess.squared_miss(track))
  sorted.select_nth(edit misses, n, (a, b) => a < b)
  misses[n]
}

fn majority(count: Size) -> Size { count / 2 + 1 }

// How far, in pixels, a track may be from a motion that it agrees with. This allows for a tracker's
// noise, and in a large frame for parallax and the lens.
fn tolerance(diagonal: F64) -> F64 { max(3.0, diagonal / 400.0) }

// No lens halves or doubles the picture in one frame, but a tracker that has failed can seem to,
// as when it puts every point at the origin.
fn is_plausible(found: Motion) -> Bool { 0.5 <= found.zoom() <= 2.0 }

// A turn that's measured in one small patch is mostly noise by the time it reaches the corners. The
// error there is about a track's own, times half the diagonal, over the root of the spread, and
// this allows it to be four times a track's own.
fn is_clustered(tracks: [Track], diagonal: F64) -> Bool {
  motion.spread(tracks).sqrt() < diagonal / 8.0
}

// Finds the camera's motion between two frames by random sample consensus.
//
// The usual form counts the tracks within a fixed distance of each sample's motion. A bus that
// moves by less than twice that distance defeats it, since a motion halfway between the bus and the
// background then has every track's vote. So here the distance shrinks: the winner is the motion
// that a majority of the tracks agree with most closely.
//
// Mismatched tracks can leave the background short of a majority, and such a halfway motion would
// then win after all. So there's a second vote without them.

part depth, patch

import random
import sorted
import vectors { vec2 }
import ./ground
import ./lens
import ./motion { Motion, Point, Track }

// Why some tracks are too little to go on.
pub type Doubt = too_few_points | no_consensus | too_clustered

// Any two tracks fit some motion, and a third may nearly, so a majority has to be more than that.
const min_tracks = 8

// With a bare majority on the background, one sample in eight is all background. The chance that
// none is comes to 1e-7, and there are enough of them to include some that are far apart.
const sample_count = 128

const refit_count = 4

// A majority of fewer than this is so few tracks that a second vote would mostly fit their noise.
const min_voters = 16

// A fit's precision in pixels. A rough one will tell the background from a bus, and only the answer
// has to be fine.
const rough = 1.0
const fine = 0.001

// A motion, and the squared distance within which a quorum of the tracks agree with it. Unless it
// says otherwise, that's a majority.
data Candidate { motion: Motion, squared_radius: F64 }

// An election's winner, the tracks that are taken for the background, and their closest fit.
data Finding { winner: Candidate, background: List<Track>, refined: Motion }

// Returns the motion of most of the tracks, in a frame whose diagonal is that many pixels.
pub fn camera_motion(tracks: [Track], diagonal: F64, edit rng: random.Rng) -> Motion fails Doubt {
  claim (fails :too_few_points) == (tracks.size < 8)
  claim if succeeds {
    2 * tracks.count(track => agrees(track, result, diagonal)) > tracks.size
  }

  if tracks.size < min_tracks { fail :too_few_points }

  guesses = sample_motions(tracks, diagonal, edit rng)
  winner = elect(guesses, tracks, diagonal) else fail :too_clustered
  distant = through_lens(winner, tracks, diagonal, edit rng)
  best = over_ground(distant, tracks, diagonal, edit rng) else distant
  if best.winner.squared_radius.sqrt() > tolerance(diagonal) { fail :no_consensus }

  // With a poor tracker, the inliers may take in some of a bus, and their fit lose the majority.
  found = [best.refined, best.winner.motion].first_where(
    fit => agreeing(fit, tracks, diagonal).size >= majority(tracks.size)
  ) else fail :no_consensus

  if not is_plausible(found) { fail :no_consensus }
  if Patch.around(best.background, diagonal) is some(patch)
      and not patch.is_borne_out(found, tracks, diagonal) {
    fail :too_clustered
  }

  found
}

// Returns the winner's motion, refined by all the tracks that follow it.
fn through_lens(
  winner: Candidate,
  tracks: [Track],
  diagonal: F64,
  edit rng: random.Rng,
) -> Finding {
  // Neighbors that were rounded alike agree exactly, and the rest may be a pixel off each way.
  least = 4.0 * rounding(tracks)
  background = inliers(winner.motion, max(winner.squared_radius, least), tracks)
  refined = match Patch.around(background, diagonal) {
    some(patch) => patch.fit_outward(winner, background, tracks, diagonal, edit rng)
    none => lens.fit(background, diagonal, fine)
  }

  Finding { winner, background, refined: refined else winner.motion }
}

// Returns the greatest squared miss that comes of rounding, if the tracks all move by whole pixels,
// as a block matcher's do.
fn rounding(tracks: [Track]) -> F64 {
  are_whole = tracks.all(track => {
    move = track.after - track.before
    move == move.map(x => x.round())
  })

  if are_whole { 0.5 } else { 0.0 }
}

// A sample whose tracks all start in the same place gives no motion.
fn sample_motions(tracks: [Track], diagonal: F64, edit rng: random.Rng) -> List<Motion> {
  var guesses = List<Motion>()
  for _ in 0..sample_count {
    guesses.push(lens.fit(three_of(tracks, edit rng), diagonal, rough) else continue)
  }

  guesses
}

// Returns the winner among the tracks that aren't mismatched, or none if there are no guesses.
fn elect(guesses: [Motion], tracks: [Track], diagonal: F64) -> Candidate? {
  leader = try vote(guesses, tracks, diagonal)
  voters = well_matched(leader, guesses, tracks, diagonal)
  if min_voters <= voters.size < tracks.size { vote(guesses, voters, diagonal) } else { leader }
}

fn vote(guesses: [Motion], tracks: [Track], diagonal: F64) -> Candidate? {
  refit(try closest(guesses, tracks, majority(tracks.size), F64.infinity()), tracks, diagonal)
}

// Returns the guess that `quorum` of the tracks agree with most closely, or none if no guess has
// that many closer than `squared_limit`. Of two that tie, the first wins.
fn closest(guesses: [Motion], tracks: [Track], quorum: Size, squared_limit: F64) -> Candidate? {
  columns = Columns(tracks)
  var best: Candidate? = none
  for guess in guesses {
    to_beat = best?.squared_radius else squared_limit
    if columns.count_closer(guess, to_beat) >= quorum { best = Candidate(guess, tracks, quorum) }
  }

  best
}

// Returns the tracks that are near the leader, or agree with its strongest rival among the rest.
// The leader may lie between the background and a bus, or take in only a part of the background,
// and this has to keep all of both.
fn well_matched(
  leader: Candidate,
  guesses: [Motion],
  tracks: [Track],
  diagonal: F64,
) -> List<Track> {
  allowed = tolerance(diagonal).powi(2)
  near = max(allowed, leader.squared_reach(2.0))
  rest = Columns(tracks.filter(track => leader.motion.squared_miss(track) > near))
  rival = guesses.max_by(guess => rest.count_closer(guess, allowed)) else leader.motion
  tracks.filter(track => {
    leader.motion.squared_miss(track) <= near or rival.squared_miss(track) < allowed
  })
}

// Two tracks give a turn, a zoom and a shift, and it takes a third to show the lens.
fn three_of(tracks: [Track], edit rng: random.Rng) -> [Track; 3] {
  first = rng.below(tracks.size)
  (step, other) = (rng.between(1, tracks.size - 1), rng.between(1, tracks.size - 2))
  other_step = if other < step { other } else { other + 1 }
  [tracks[first], tracks[(first + step) % tracks.size], tracks[(first + other_step) % tracks.size]]
}

// Trying each sample on every track takes the most time, and in this layout it's vectorized.
type Columns { x0: List<F64>, y0: List<F64>, x1: List<F64>, y1: List<F64> }
  where x0.size == y0.size == x1.size == y1.size

fn Columns.new(tracks: [Track]) -> Columns {
  Columns {
    x0: tracks.map(track => track.before.x),
    y0: tracks.map(track => track.before.y),
    x1: tracks.map(track => track.after.x),
    y1: tracks.map(track => track.after.y),
  }
}

// Unlike `within`, this leaves out a track that's exactly that far, since a tie beats nothing.
simd fn Columns.count_closer(self, guess: Motion, squared_radius: F64) -> Int {
  var count = 0
  for i in 0..@x0.size {
    track = Track { before: vec2(@x0[i], @y0[i]), after: vec2(@x1[i], @y1[i]) }
    count += Int(guess.squared_miss(track) < squared_radius)
  }

  count
}

// Three tracks are a noisy guide, so this fits all that agree with them. It repeats, since that may
// change which ones do.
fn refit(sample: Candidate, tracks: [Track], diagonal: F64) -> Candidate {
  var best = sample
  for _ in 0..refit_count {
    better = lens.fit(within(best.motion, best.squared_radius, tracks), diagonal, rough) else break
    best = Candidate(better, tracks, majority(tracks.size))
  }

  best
}

fn Candidate.new(guess: Motion, tracks: [Track], quorum: Size) -> Candidate {
  Candidate { motion: guess, squared_radius: nth_miss(guess, tracks, quorum - 1) }
}

// Returns the square of some times the radius.
fn Candidate.squared_reach(self, times: F64) -> F64 { times * times * @squared_radius }

// A bare majority leaves out good tracks, and makes a noisy fit. This adds all that miss by no more
// than the tracker's noise explains. That's judged from the closest quarter, which is well within
// the background even when a bus has nearly half.
fn inliers(guess: Motion, squared_radius: F64, tracks: [Track]) -> List<Track> {
  noise = 9.0 * nth_miss(guess, tracks, tracks.size / 4)
  within(guess, max(squared_radius, noise), tracks)
}

// Returns the tracks that end within a squared distance of where a motion takes them.
fn within(guess: Motion, squared_radius: F64, tracks: [Track]) -> List<Track> {
  tracks.filter(track => guess.squared_miss(track) <= squared_radius)
}

fn agreeing(guess: Motion, tracks: [Track], diagonal: F64) -> List<Track> {
  within(guess, tolerance(diagonal) * tolerance(diagonal), tracks)
}

// Returns the squared miss that n others are less than.
fn nth_miss(guess: Motion, tracks: [Track], n: Size) -> F64 {
  var misses = tracks.map(track => guess.squared_miss(track))
  sorted.select_nth(edit misses, n, (a, b) => a < b)
  misses[n]
}

fn majority(count: Size) -> Size { count / 2 + 1 }

// How far, in pixels, a track may be from a motion that it agrees with. This allows for a tracker's
// noise, and in a large frame for parallax and a lens's distortion.
fn tolerance(diagonal: F64) -> F64 { max(3.0, diagonal / 400.0) }

// No lens halves or doubles the picture in one frame, but a tracker that has failed can seem to,
// as when it puts every point at the origin.
fn is_plausible(found: Motion) -> Bool { 0.5 <= found.zoom() <= 2.0 }

// Whether a track ends within 3 pixels of where a motion takes it, or within 1/400 of the diagonal
// if that's more.
pub spec fn agrees(track: Track, move: Motion, diagonal: F64) -> Bool {
  miss = move.apply(track.before) - track.after
  allowed = max(3.0, diagonal / 400.0)
  miss.x * miss.x + miss.y * miss.y <= allowed * allowed
}

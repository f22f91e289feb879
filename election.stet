// Elects the motion that most of a frame's tracks follow, from samples of them.
//
// The usual form of random sample consensus counts the tracks within a fixed distance of each
// sample's motion. A bus that moves by less than twice that distance defeats it, since a motion
// halfway between the bus and the background then has every track's vote. So here the distance
// shrinks: the winner is the motion that a majority of the tracks agree with most closely.
//
// Mismatched tracks can leave the background short of a majority, and such a halfway motion would
// then win after all. So there's a second vote without them.

part of consensus

// With a bare majority on the background, one sample in eight is all background. The chance that
// none is comes to 1e-7, and there are enough of them to include some that are far apart.
const sample_count = 128

const refit_count = 4

// A majority of fewer than this is so few tracks that a second vote would mostly fit their noise.
const min_voters = 16

// A track within this many times a candidate's radius is near enough to be on the same surface.
const near_reach = 2.0

// A motion, and the squared distance within which a quorum of the tracks agree with it. An
// election's quorum is a majority.
data Candidate { motion: Motion, squared_radius: SquaredPixels }

fn Candidate.new(guess: Motion, tracks: [Track], quorum: Size) -> Candidate {
  Candidate { motion: guess, squared_radius: nth_miss(guess, tracks, quorum - 1) }
}

// Returns the square of some times the radius.
fn Candidate.squared_reach(self, times: F64) -> SquaredPixels { times * times * @squared_radius }

// Returns the winner among the tracks that aren't mismatched, or none if no sample gives a motion.
fn elect(tracks: [Track], diagonal: F64, edit rng: random.Rng) -> Candidate? {
  guesses = sample_motions(tracks, diagonal, edit rng)
  leader = try vote(guesses, tracks, diagonal)
  voters = well_matched(leader, guesses, tracks, diagonal)
  if min_voters <= voters.size < tracks.size { vote(guesses, voters, diagonal) } else { leader }
}

// A sample whose tracks all start in the same place gives no motion.
fn sample_motions(tracks: [Track], diagonal: F64, edit rng: random.Rng) -> List<Motion> {
  var guesses = List<Motion>()
  for _ in 0..sample_count {
    guesses.push(lens.fit(three_of(tracks, edit rng), diagonal, rough) else continue)
  }

  guesses
}

// Two tracks give a turn, a zoom and a shift, and it takes a third to show the lens.
fn three_of(tracks: [Track], edit rng: random.Rng) -> [Track; 3] {
  first = rng.below(tracks.size)
  (step, other) = (rng.between(1, tracks.size - 1), rng.between(1, tracks.size - 2))
  other_step = if other < step { other } else { other + 1 }
  [tracks[first], tracks[(first + step) % tracks.size], tracks[(first + other_step) % tracks.size]]
}

fn vote(guesses: [Motion], tracks: [Track], diagonal: F64) -> Candidate? {
  refit(try closest(guesses, tracks, majority(tracks.size), F64.infinity()), tracks, diagonal)
}

// Returns the guess that `quorum` of the tracks agree with most closely, or none if no guess has
// that many closer than `squared_limit`. Of two that tie, the first wins.
fn closest(
  guesses: [Motion],
  tracks: [Track],
  quorum: Size,
  squared_limit: SquaredPixels,
) -> Candidate? {
  columns = Columns(tracks)
  var best: Candidate? = none
  for guess in guesses {
    to_beat = best?.squared_radius else squared_limit
    if columns.count_closer(guess, to_beat) >= quorum { best = Candidate(guess, tracks, quorum) }
  }

  best
}

// Three tracks are a noisy guide, so this fits all that agree with them. It repeats, since that may
// change which ones do.
fn refit(sample: Candidate, tracks: [Track], diagonal: F64) -> Candidate {
  var best = sample
  for _ in 0..refit_count {
    better = lens.fit(within(best.motion, best.squared_radius, tracks), diagonal, rough) else break
    best = Candidate(better, tracks, majority(tracks.size))
  }

  best
}

// Returns the tracks that are near the leader, or agree with its strongest rival among the rest.
// The leader may lie between the background and a bus, or take in only a part of the background,
// and this has to keep all of both.
fn well_matched(
  leader: Candidate,
  guesses: [Motion],
  tracks: [Track],
  diagonal: F64,
) -> List<Track> {
  allowed = tolerance(diagonal).powi(2)
  near = max(allowed, leader.squared_reach(near_reach))
  rest = Columns(tracks.filter(track => leader.motion.squared_miss(track) > near))
  rival = guesses.max_by(guess => rest.count_closer(guess, allowed)) else leader.motion
  tracks.filter(track => {
    is_within(leader.motion, near, track) or rival.squared_miss(track) < allowed
  })
}

// Trying each sample on every track takes the most time, and in this layout it's vectorized.
type Columns { x0: List<F64>, y0: List<F64>, x1: List<F64>, y1: List<F64> }
  where x0.size == y0.size == x1.size == y1.size

fn Columns.new(tracks: [Track]) -> Columns {
  Columns {
    x0: tracks.map(track => track.before.x),
    y0: tracks.map(track => track.before.y),
    x1: tracks.map(track => track.after.x),
    y1: tracks.map(track => track.after.y),
  }
}

// Unlike `is_within`, this leaves out a track that's exactly that far, since a tie beats nothing.
simd fn Columns.count_closer(self, guess: Motion, squared_radius: SquaredPixels) -> Int {
  var count = 0
  for i in 0..@x0.size {
    track = Track { before: vec2(@x0[i], @y0[i]), after: vec2(@x1[i], @y1[i]) }
    count += Int(guess.squared_miss(track) < squared_radius)
  }

  count
}

// Looks for the ground going by, as it does on a walk with the camera tilted down. This chooses
// which tracks are on it, and ground.stet fits a motion to those.
//
// A motion through the lens fits only a band of the ground, and which band wins is chance. The
// ground's own motion fits it all, but is free enough to lean between the background and a bus. So
// it's found one close-fitting surface at a time, and only wins if it's plainly the closer.

part of consensus

// Any four tracks fit some ground, so a majority has to be well over that.
const min_ground_tracks = 12

// The first surface that's found may be a bus, and the next may lean between it and the ground.
const search_count = 4
const ground_sample_count = 32

// A surface is never judged by fewer tracks than this, since four of them may be its own sample.
const least_core = 6

// If the distant motion fits a majority within a twentieth of a pixel, there's nothing to gain.
const exact_fit: SquaredPixels = 0.0025

// A ground that has a majority within a pixel isn't leaning toward a bus.
const trusted_fit: SquaredPixels = 1.0

// With a majority within half a pixel and few tracks far off, there's no other surface to find.
const sole_surface_fit: SquaredPixels = 0.25

// Searching is slow, so it stops once the ground or the distant motion is within about a pixel.
const good_ground_fit: SquaredPixels = 0.5
const good_distant_fit: SquaredPixels = 1.5

// A surface grows to this many times its core's radius, first among its voters and then everywhere.
const first_reach = 1.4
const second_reach = 2.5

// A freer motion fits the noise a little better too. By chance it may take off a share of the
// squared misses, which is this over the root of the number of tracks.
const chance_gain = 2.5

// Returns the ground's motion, if a majority agree with it more closely than with `distant`.
fn over_ground(distant: Finding, tracks: [Track], diagonal: F64, edit rng: random.Rng) -> Finding? {
  rival = Candidate(distant.refined, tracks, majority(tracks.size))
  if not is_worth_searching(rival, tracks) { return none }

  winner = closest_surface(rival, tracks, diagonal, edit rng)
  if is_plainly_less(winner.squared_radius, radius_to_beat(distant, rival, diagonal), tracks.size) {
    confirmed(winner, rival.motion, tracks, diagonal)
  } else {
    none
  }
}

fn is_worth_searching(rival: Candidate, tracks: [Track]) -> Bool {
  is_exact = rival.squared_radius < max(exact_fit, rounding(tracks))
  tracks.size >= min_ground_tracks and not is_exact
}

// If mismatched tracks leave the background without a close majority, a ground that leans toward a
// bus could have one. So it then has to be close enough to trust, or well within what the
// background won without them.
fn radius_to_beat(distant: Finding, rival: Candidate, diagonal: F64) -> SquaredPixels {
  is_loose = rival.squared_radius.sqrt() > tolerance(diagonal) / 2.0
  if is_loose {
    max(trusted_fit, distant.winner.squared_radius / 2.0)
  } else {
    rival.squared_radius
  }
}

fn is_plainly_less(ours: SquaredPixels, theirs: SquaredPixels, track_count: Size) -> Bool {
  ours < (1.0 - chance_gain / F64(track_count).sqrt()) * theirs
}

// Refits a surface to all the tracks on it. Returns none unless they show how the frame's center
// moves, and fit it plainly better than they fit the rival.
fn confirmed(winner: Candidate, rival: Motion, tracks: [Track], diagonal: F64) -> Finding? {
  background = on_surface(winner, tracks)
  if ground.shows_center(background)
      and ground.fit(background, diagonal) is some(refined)
      and is_plainly_less(refined.missed(background), rival.missed(background), tracks.size) {
    Finding { winner, background, refined }
  } else {
    none
  }
}

// Begins from the rival's own tracks, and then searches those that the last surface left out.
fn closest_surface(
  rival: Candidate,
  tracks: [Track],
  diagonal: F64,
  edit rng: random.Rng,
) -> Candidate {
  start =
    ground.fit(inliers(rival.motion, rival.squared_radius, tracks), diagonal) else rival.motion
  var best = grown(start, tracks, tracks, diagonal), last = best
  if is_sole_surface(best, tracks) { return best }

  for _ in 0..search_count {
    rest = tracks.filter(track => last.motion.squared_miss(track) > last.squared_radius)
    if sample_ground(rest, best.squared_radius, diagonal, edit rng) is some(guess) {
      last = grown(guess, rest, tracks, diagonal)
      if last.squared_radius < best.squared_radius { best = last }
    }

    if best.squared_radius < good_ground_fit or rival.squared_radius < good_distant_fit { break }
  }

  best
}

// Whether a surface fits closely, and has three quarters of the tracks on it.
fn is_sole_surface(surface: Candidate, tracks: [Track]) -> Bool {
  surface.squared_radius < sole_surface_fit
    and 4 * on_surface(surface, tracks).size >= 3 * tracks.size
}

// Returns the sample's motion that a third of some tracks agree with most closely, if that's within
// a squared distance. Four tracks are too noisy a guide to be judged by a bare majority.
fn sample_ground(
  tracks: [Track],
  squared_radius: SquaredPixels,
  diagonal: F64,
  edit rng: random.Rng,
) -> Motion? {
  if tracks.size < least_core { return none }

  var guesses = List<Motion>()
  for _ in 0..ground_sample_count {
    guesses.push(ground.fit(four_of(tracks, edit rng), diagonal) else continue)
  }

  closest(guesses, tracks, third(tracks.size), squared_radius)?.motion
}

// A track may be drawn twice, which only wastes that sample.
fn four_of(tracks: [Track], edit rng: random.Rng) -> [Track; 4] {
  var sample = [tracks[0]; 4]
  for edit track in sample { track = tracks[rng.below(tracks.size)] }
  sample
}

// Refits a guess to its core, which is the third of the voters that are closest to it, and then to
// all the tracks that are nearly as close.
fn grown(guess: Motion, voters: [Track], tracks: [Track], diagonal: F64) -> Candidate {
  reach = Candidate(guess, voters, third(voters.size)).squared_reach(first_reach)
  first = ground.fit(within(guess, reach, voters), diagonal) else guess

  wider = Candidate(first, voters, third(voters.size)).squared_reach(second_reach)
  second = ground.fit(within(first, wider, tracks), diagonal) else first
  Candidate(second, tracks, majority(tracks.size))
}

fn third(count: Size) -> Size { max(count / 3, least_core) }

fn on_surface(surface: Candidate, tracks: [Track]) -> List<Track> {
  within(surface.motion, surface.squared_reach(near_reach), tracks)
}

// Looks for the ground going by, as it does on a walk with the camera tilted down. This chooses
// which tracks are on it, and ground.stet fits a motion to those.
//
// A motion through the lens fits only a band of the ground, and which band wins is chance. The
// ground's own motion fits it all, but is free enough to lean between the background and a bus. So
// it's found one close-fitting surface at a time, and only wins if it's plainly the closer.

part of consensus

// Any four tracks fit some ground, so a majority has to be well over that.
const min_ground_tracks = 12

// The first surface that's found may be a bus, and the next may lean between it and the ground.
const search_count = 4
const ground_sample_count = 32

// A surface is never judged by fewer tracks than this, since four of them may be its own sample.
const least_core = 6

// Returns the ground's motion, if a majority agree with it more closely than with `distant`.
fn over_ground(distant: Finding, tracks: [Track], diagonal: F64, edit rng: random.Rng) -> Finding? {
  // Within a twentieth of a pixel, or the tracks' own rounding, there's nothing to gain.
  rival = Candidate(distant.refined, tracks, majority(tracks.size))
  if tracks.size < min_ground_tracks or rival.squared_radius < max(0.0025, rounding(tracks)) {
    return none
  }

  best = closest_surface(rival, tracks, diagonal, edit rng)

  // If mismatched tracks leave the background without a close majority, a ground that leans toward
  // a bus could have one. So it then has to be within a pixel, or well within what the background
  // won without them.
  is_loose = rival.squared_radius.sqrt() > tolerance(diagonal) / 2.0
  to_beat = if is_loose {
    max(1.0, distant.winner.squared_radius / 2.0)
  } else {
    rival.squared_radius
  }

  // A freer motion fits the noise a little better too, and more so the fewer the tracks are.
  by_chance = 2.5 / F64(tracks.size).sqrt()
  if not best.squared_radius < (1.0 - by_chance) * to_beat { return none }

  background = on_surface(best, tracks)
  if not ground.shows_center(background) { return none }
  refined = try ground.fit(background, diagonal)
  if not refined.missed(background) < (1.0 - by_chance) * rival.motion.missed(background) {
    return none
  }

  Finding { winner: best, background, refined }
}

// Begins from the rival's own tracks, and then searches those that the last surface left out.
fn closest_surface(
  rival: Candidate,
  tracks: [Track],
  diagonal: F64,
  edit rng: random.Rng,
) -> Candidate {
  start =
    ground.fit(inliers(rival.motion, rival.squared_radius, tracks), diagonal) else rival.motion
  var best = grown(start, tracks, tracks, diagonal), last = best

  // With a majority within half a pixel and few tracks far off, there's no other surface to find.
  if best.squared_radius < 0.25 and 4 * on_surface(best, tracks).size >= 3 * tracks.size {
    return best
  }

  for _ in 0..search_count {
    rest = tracks.filter(track => last.motion.squared_miss(track) > last.squared_radius)
    if sample_ground(rest, best.squared_radius, diagonal, edit rng) is some(guess) {
      last = grown(guess, rest, tracks, diagonal)
      if last.squared_radius < best.squared_radius { best = last }
    }

    // Searching is slow, so it only goes on while both motions are out by about a pixel or more.
    if best.squared_radius < 0.5 or rival.squared_radius < 1.5 { break }
  }

  best
}

// Returns the sample's motion that a third of some tracks agree with most closely, if that's within
// a squared distance. Four tracks are too noisy a guide to be judged by a bare majority.
fn sample_ground(
  tracks: [Track],
  squared_radius: F64,
  diagonal: F64,
  edit rng: random.Rng,
) -> Motion? {
  if tracks.size < least_core { return none }

  var guesses = List<Motion>()
  for _ in 0..ground_sample_count {
    guesses.push(ground.fit(four_of(tracks, edit rng), diagonal) else continue)
  }

  closest(guesses, tracks, third(tracks.size), squared_radius)?.motion
}

// A track may be drawn twice, which only wastes that sample.
fn four_of(tracks: [Track], edit rng: random.Rng) -> [Track; 4] {
  var sample = [tracks[0]; 4]
  for edit track in sample { track = tracks[rng.below(tracks.size)] }
  sample
}

// Refits a guess to the voters that are closest to it, and then to all the tracks that are nearly
// as close.
fn grown(guess: Motion, voters: [Track], tracks: [Track], diagonal: F64) -> Candidate {
  core = Candidate(guess, voters, third(voters.size))
  first = ground.fit(within(guess, core.squared_reach(1.4), voters), diagonal) else guess

  closer = Candidate(first, voters, third(voters.size))
  second = ground.fit(within(first, closer.squared_reach(2.5), tracks), diagonal) else first
  Candidate(second, tracks, majority(tracks.size))
}

fn third(count: Size) -> Size { max(count / 3, least_core) }

fn on_surface(surface: Candidate, tracks: [Track]) -> List<Track> {
  within(surface.motion, surface.squared_reach(2.0), tracks)
}

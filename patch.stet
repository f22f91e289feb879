// Looks beyond one small patch of the frame, when the closest tracks all crowd into it.
//
// A detailed patch may hold a majority by itself. It's then the background, but it's a poor guide
// to the rest of the frame, so the election can't say whether the other tracks are on it too.

part of consensus

// A turn and a zoom about a patch can bring any one track into line, and with a lens nearly any
// two.
const min_witnesses = 3

const witness_sample_count = 32

// Neighbors share their errors, so more of a patch's tracks than this would only outweigh the rest.
const most_neighbors = 64

// However closely a patch agrees with itself, a track that's within a pixel each way is near.
const least_near: SquaredPixels = 2.0

// A motion that's shared may have this many times the squared misses of the patch's own.
const shared_miss_ratio = 2.0

data Patch { center: Point, radius: F64 }

// Returns the patch that some tracks crowd into, or none if they're spread widely enough. A few of
// them may be outside it.
//
// A turn that's measured in one small patch is mostly noise by the time it reaches the corners. The
// error there is about a track's own, times half the diagonal, over the root of the spread, and
// this allows it to be four times a track's own. Neighboring tracks can't show the lens, so a patch
// also has to be wide enough for its place in the frame, however many of them it has.
fn Patch.around(tracks: [Track], diagonal: F64) -> Patch? {
  (center, count) = (motion.mean(tracks).before, F64(tracks.size))
  least = max(diagonal / 8.0 / count.sqrt(), (diagonal / 2.0 + center.length()) / 14.0)
  if (motion.spread(tracks) / count).sqrt() >= least { return none }

  // A rectangle's corners are this many times as far from its center as a typical point is.
  Patch { center, radius: 3.0.sqrt() * least }
}

fn Patch.has(self, track: Track) -> Bool { (track.before - @center).length() <= @radius }

// Whether enough tracks outside the patch agree with a motion. One or two will do if they're all
// that there are, since a motion is never fitted to so few.
fn Patch.is_borne_out(self, found: Motion, tracks: [Track], diagonal: F64) -> Bool {
  outside = tracks.filter(track => not @has(track))
  count_agreeing(found, outside, diagonal) >= outside.size.clamp(1, min_witnesses)
}

// Returns the motion that the patch shares with tracks outside it, or else the patch's own.
fn Patch.fit_outward(
  self,
  winner: Candidate,
  background: [Track],
  tracks: [Track],
  diagonal: F64,
  edit rng: random.Rng,
) -> Motion? {
  inside = background.filter(track => @has(track))
  outside = tracks.filter(track => not @has(track))
  own = lens.fit(inside, diagonal, fine)
  near = max(least_near, winner.squared_reach(near_reach))
  shared = shared_motion(inside, outside, near, diagonal, edit rng) else return own

  // A slight turn about the patch can follow a part of a bus, but then fits the patch worse than
  // its noise and its rounding explain.
  noise = (own else winner.motion).missed(inside)
  allowed = shared_miss_ratio * noise + rounding(tracks) * F64(inside.size) + near
  if shared.missed(inside) <= allowed { shared } else { own }
}

// Returns the motion that most of a patch's tracks and the most others are within a squared
// distance of. Returns none if that's too few others, or just the fringe of a group of them.
fn shared_motion(
  inside: [Track],
  outside: [Track],
  near: SquaredPixels,
  diagonal: F64,
  edit rng: random.Rng,
) -> Motion? {
  if inside.is_empty() or outside.size < min_witnesses { return none }

  (patch, rest) = (Columns(inside), Columns(outside))
  var guesses = List<Motion>()
  for _ in 0..witness_sample_count {
    var sample = three_of(outside, edit rng)
    sample[0] = inside[rng.below(inside.size)]
    guess = lens.fit(sample, diagonal, rough) else continue
    if patch.count_closer(guess, near) >= majority(inside.size) { guesses.push(guess) }
  }

  var shared = try guesses.max_by(guess => rest.count_closer(guess, near))
  for _ in 0..2 {
    var both = within(shared, near, outside)
    for i in 0..inside.size by inside.size.ceil_div(most_neighbors) { both.push(inside[i]) }
    shared = try lens.fit(both, diagonal, fine)
  }

  needed = max(min_witnesses, majority(count_agreeing(shared, outside, diagonal)))
  if rest.count_closer(shared, near) >= needed { shared } else { none }
}

// A cut that isn't marked doesn't carry one shot's pan into the next.

import random
import vectors { Vec3, vec3 }
import ./helpers/paces { Pace, any_heading, any_pan, steadied_paces, swayed, with_shake }

test "wherever in a pan a cut comes, the shot on its other side keeps its own pace" (seed: u32) {
  var rng = random.new(seed)
  (pan, own) = (any_pan(edit rng)[..rng.between(50, 120)], vec3(each(0.0, -12.0), 0.0, 0.0))
  var filmed = pan + List.filled(60, own)
  var is_lost = List.filled_by(filmed.size, i => i == pan.size)
  ends_with_pan = each(false, true)
  if ends_with_pan {
    filmed.reverse()
    is_lost.reverse()
  }

  seen = steadied_paces(filmed, is_lost, 0.08, 90)
  other = if ends_with_pan { seen[..60] } else { seen[pan.size..] }
  for pace in other { expect (pace - own).length() <= 1.5 }
}

// Returns the steadied paces of two shots. The move between them is lost, and levels the camera.
fn across_cut(first: [Pace], second: [Pace]) -> (List<Pace>, List<Pace>) {
  filmed = first + [vec3(0.0, 0.0, -first.sum(pace => pace.z))] + second
  seen = steadied_paces(filmed, List.filled_by(filmed.size, i => i == first.size), 0.08, 90)
  (copy seen[..first.size], copy seen[first.size + 1..])
}

fn worst_difference(a: [Pace], b: [Pace]) -> F64 {
  List.filled_by(a.size, i => (a[i] - b[i]).length()).max() else panic("no frames")
}

// Returns how much of either shot's steadied pace comes from the other one. That's half of what it
// changes by when the other goes the opposite way.
fn leak(first: [Pace], second: [Pace]) -> F64 {
  (one, two) = across_cut(first, second)
  max(
    worst_difference(one, across_cut(first, second.map(pace => -pace)).0),
    worst_difference(two, across_cut(first.map(pace => -pace), second).1),
  ) / 2.0
}

// A shaky shot, in order from the cut. Its pace begins at `near`, and changes evenly to `far`.
fn shot_from_cut(near: Pace, far: Pace, edit rng: random.Rng) -> List<Pace> {
  frames = F64(rng.between(15, 40))
  pan = List.filled_by(60, i => near.mix(far, min(F64(i) / frames, 1.0)))
  with_shake(pan, :walking, edit rng)
}

// Each shot may keep its pace, speed up or slow down. At the cut, one is at least 30 pixels a frame
// faster than the other, since shots at about the same pace can't be told from one.
fn leak_between_pans(seed: u32, roll_chance: F64) -> F64 {
  var rng = random.new(seed), shots = List<List<Pace>>()
  slower = 5.0 + 25.0 * rng.float()
  heading = any_heading(roll_chance, edit rng)
  for speed in [slower, slower + 30.0 + 20.0 * rng.float()] {
    near = (if rng.chance(0.5) { heading } else { any_heading(roll_chance, edit rng) }) * speed
    shots.push(
      shot_from_cut(near, near * if rng.chance(0.3) { 1.0 } else { 2.0 * rng.float() }, edit rng)
    )
  }

  rng.shuffle(edit shots)
  leak(shots[0].reversed(), shots[1])
}

// A shot may start off center by the other's shake, and then drifts back. In a fast roll, that
// offset also turns with the picture.
test "at a cut between two shaky pans, neither takes on the other's pace" (seed: u32) {
  (roll_chance, allowed) = each((0.0, 2.5), (0.2, 4.0))
  expect leak_between_pans(seed, roll_chance) <= allowed
}

// The paces do match at this cut, so it's only the rest that shows that no pan goes on across it.
fn leak_at_rest(seed: u32) -> F64 {
  var rng = random.new(seed)
  heading = any_heading(0.2, edit rng)
  ending = shot_from_cut(Vec3.zero(), heading * (40.0 + 40.0 * rng.float()), edit rng)
  starting = shot_from_cut(Vec3.zero(), heading * (40.0 + 40.0 * rng.float()), edit rng)
  leak(ending.reversed(), starting)
}

test "a shaky pan that ends at a cut doesn't run on into one that starts there" (seed: u32) {
  expect leak_at_rest(seed) <= 0.5
}

test "some cuts at rest that the shake hid" { expect leak_at_rest(each(10, 55, 198)) <= 0.5 }

// Steadies shots that are by turns still and a pan, with a cut between each two. Returns the
// furthest that a still one travels.
fn drift_between_pans(lengths: [Int], pan: Pace, smoothing: Int, edit rng: random.Rng) -> F64 {
  var filmed = List<Pace>(), cuts = List<Size>()
  for i, length in lengths {
    own = List.filled(length, if i % 2 == 0 { pan } else { Vec3.zero() })
    filmed += swayed(own, 4.0, rng.between(6, 12), edit rng)
    cuts.push(filmed.size)
    filmed.push(Vec3.zero())
  }

  seen = steadied_paces(filmed, List.filled_by(filmed.size, i => cuts.has(i)), 0.08, smoothing)
  var worst = 0.0
  for i in 1..cuts.size by 2 {
    var way: Vec3<F64> = Vec3.zero()
    for pace in seen[cuts[i - 1] + 1..cuts[i]] { way += pace }
    worst = max(worst, way.length())
  }

  worst
}

test "a short, still shot between two pans stays still" {
  var rng = random.new(1)
  (length, smoothing) = each((20, 90), (40, 180))
  expect drift_between_pans(List.filled(7, length), vec3(8.0, 0.0, 0.0), smoothing, edit rng) < 30.0
}

fn drift_in_any_cuts(seed: u32, smoothing: Int) -> F64 {
  var rng = random.new(seed)
  lengths = List.filled_by(7, _ => rng.between(15, 60))
  pan = any_heading(0.0, edit rng) * (6.0 + 14.0 * rng.float())
  drift_between_pans(lengths, pan, smoothing, edit rng)
}

// A still shot may travel by the width of its own sway, which is up to 16 pixels.
test "among shots as short as half a second, no still one takes on a pan" (seed: u32) {
  expect drift_in_any_cuts(seed, each(90, 180, 400)) < 30.0
}

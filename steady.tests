import math { tau }
import vectors { Vec3, vec2, vec3 }
import ./tests/helpers/geometry { as_filmed, hd, hd_center, source, turned }
import ./tests/helpers/tracking { Slide, exact_tracks, grid }

// They're spread over a 640 by 360 frame, and all move by `shift`.
fn twelve_tracks(shift: Point) -> List<Track> {
  exact_tracks(Slide { shift }, grid(vec2(80.0, 60.0), vec2(160.0, 120.0), 4, 3))
}

fn statuses(clip: Clip) -> List<Status> { clip.steady(0.1, 90).frames.map(frame => frame.status) }

test "a clip of one frame is left as it is" {
  plan = Clip.new(640, 360, 1).steady(0.1, default_smoothing)
  expect plan.crop == Rect { left: 64, top: 36, width: 512, height: 288 }
  expect plan.frames == [Frame { transform: as_filmed, status: :first, is_held_back: false }]
}

test "when the picture jumps for one frame, the crop goes with it" {
  var clip = Clip.new(640, 360, 1)
  for frame in 1..=60 {
    jump = if frame == 30 { 1.0 } else if frame == 31 { -1.0 } else { 0.0 }
    clip.add_frame(twelve_tracks(vec2(10.0, -5.0) * jump))
  }

  frames = clip.steady(0.1, 90).frames
  expect (frames[30].transform.x0 - frames[29].transform.x0).is_near(10.0, 0.1)
  expect (frames[30].transform.y0 - frames[29].transform.y0).is_near(-5.0, 0.1)
}

test "each frame says why it had too little to go on" {
  good = twelve_tracks(vec2(1.0, 0.0))
  var clip = Clip.new(640, 360, 1)
  clip.add_frame(good)
  clip.add_frame([])
  clip.add_frame(good.map(track => Track { ..track, after: vec2(0.0, 0.0) }))
  clip.add_frame(List.filled(20, good[0]))

  expect statuses(clip) == [:first, :tracked, :too_few_points, :no_consensus, :too_clustered]
  expect statuses(clip).map(status => status.is_flagged()) == [false, false, true, true, true]
}

test "lost tracks neither outvote the good ones nor make up their number" {
  far = each(F64.nan(), F64.infinity(), -1e300, 1300.0)
  (here, away) = (vec2(5.0, 5.0), each(vec2(far, 5.0), vec2(5.0, far)))
  lost =
    List.filled(30, each(Track { before: here, after: away }, Track { before: away, after: here }))
  var clip = Clip.new(640, 360, 1)
  clip.add_frame(lost + twelve_tracks(vec2(1.0, 0.0)))
  clip.add_frame(lost + twelve_tracks(vec2(1.0, 0.0))[..7])

  expect statuses(clip) == [:first, :tracked, :too_few_points]
}

test "a track is usable up to a whole frame outside the frame, and no further" {
  (inside, outside) = each(
    (vec2(-640.5, 5.0), vec2(-640.6, 5.0)),
    (vec2(1279.5, 5.0), vec2(1279.6, 5.0)),
    (vec2(5.0, -360.5), vec2(5.0, -360.6)),
    (vec2(5.0, 719.5), vec2(5.0, 719.6)),
  )

  var clip = Clip.new(640, 360, 1)
  for eighth in [inside, outside] {
    clip.add_frame(twelve_tracks(vec2(0.0, 0.0))[..7] + [Track { before: eighth, after: eighth }])
  }

  expect statuses(clip) == [:first, :tracked, :too_few_points]
}

test "bad settings are refused" {
  expect Clip.new(each(0, -1, 1 << 31), 360, 1) fails :bad_frame_size
  expect Clip.new(640, 0, 1) fails :bad_frame_size
  expect Clip.new(640, 360, 1).steady(each(-0.01, 0.5, F64.nan()), 90) fails :bad_crop
  expect Clip.new(640, 360, 1).steady(0.1, each(1, 1001)) fails :bad_smoothing
}

test "any tracks at all give a plan" (size: FrameSize, pairs: List<List<Track>>, period: Period) {
  var clip = Clip.new(size.width, size.height, 1)
  for tracks in pairs { clip.add_frame(tracks) }
  expect clip.steady(0.1, period).frames.size == pairs.size + 1
}

// Random tracks seldom agree, so these are real moves, up to the largest that can be believed.
test "the wildest moves give a plan" (size: FrameSize, seed: u64, percent: u8, period: Period) {
  var rng = random.new(seed), clip = Clip.new(size.width, size.height, seed)
  whole = size.center() * 2.0
  for _ in 0..12 {
    shift = whole * vec2(rng.float() - 0.5, rng.float() - 0.5)
    move = Motion.of(rng.normal() * 2.0, 0.5 + 1.5 * rng.float(), shift)
    clip.add_frame(List.filled_by(12, _ => {
      start = whole * vec2(rng.float() - 0.5, rng.float() - 0.5)
      Track { before: size.center() + start, after: size.center() + move.apply(start) }
    }))
  }

  expect clip.steady(F64(percent % 50) / 100.0, period).frames.size == 13
}

// The tests below give a clip its exact moves, since they're about what's made of the lost ones.

// How far a camera moves in one frame: its shift across, its shift down, and its roll times the
// frame's radius. So all three are in pixels.
type Pace = Vec3<F64>

// Returns the pace into each frame but the first, once a clip with the given ones is steadied.
fn steadied_paces(paces: [Pace], is_lost: [Bool], edge: F64, smoothing: Int) -> List<Pace> {
  radius = hd.radius()
  var clip = Clip.new(hd.width, hd.height, 1), places: List<Vec3<F64>> = [Vec3.zero()]
  for i, pace in paces {
    places.push(places[i] + pace)
    move = Motion.of(pace.z / radius, 1.0, turned(-pace.xy(), places[i + 1].z / radius))
    clip.shots[0].push(if is_lost[i] { :doubted(:too_few_points) } else { :found(move) })
  }

  for i, frame in clip.steady(edge, smoothing).frames {
    t = frame.transform
    shift = source(t, hd_center) - hd_center
    places[i] = places[i] + Vec3.of(turned(shift, -places[i].z / radius), -t.yx.asin() * radius)
  }

  List.filled_by(paces.size, i => places[i + 1] - places[i])
}

fn jolts(paces: [Pace]) -> List<F64> {
  List.filled_by(paces.size - 1, i => (paces[i + 1] - paces[i]).length())
}

fn worst_jolt(paces: [Pace]) -> F64 { jolts(paces).max() else panic("no frames") }

// A pan, a tilt, a roll or a slanting pan, which speeds up evenly, may hold its pace, and slows
// down evenly. It may be under way when the clip starts or ends.
fn any_pan(edit rng: random.Rng) -> List<Pace> {
  headings = [vec3(1.0, 0.0, 0.0), vec3(0.0, 1.0, 0.0), vec3(0.0, 0.0, 1.0), vec3(-0.8, 0.6, 0.0)]
  top = headings[rng.below(4)] * (5.0 + 75.0 * rng.float())
  (start, rise, fall) = (rng.between(-20, 80), rng.between(5, 40), rng.between(5, 40))
  end = start + rise + rng.below(2) * rng.below(40) + fall
  List.filled_by(120, i => {
    top * min(F64(i - start) / F64(rise), F64(end - i) / F64(fall)).clamp(0.0, 1.0)
  })
}

// From a frame or two to nearly all of them, scattered or in stretches.
fn any_losses(edit rng: random.Rng) -> List<Bool> {
  (losing, finding) = (0.01.pow(rng.float()), 0.03.pow(rng.float()))
  var is_lost: List<Bool> = [rng.chance(0.2)]
  for i in 1..120 {
    is_lost.push(rng.chance(if is_lost[i - 1] { 1.0 - finding } else { losing }))
  }

  is_lost
}

// Adds a sway of `period` frames, which changes the pace by up to `size` pixels.
fn swayed(paces: [Pace], size: F64, period: Int, edit rng: random.Rng) -> List<Pace> {
  (phase, slant) = (tau * rng.float(), tau * rng.float())
  List.filled_by(paces.size, i => {
    paces[i]
      + vec3(slant.cos(), slant.sin(), 0.0) * (size * (phase + tau * F64(i) / F64(period)).sin())
  })
}

test "whichever frames are lost, no pan, tilt or roll gains a lurch" (seed: u32) {
  var rng = random.new(seed)
  (filmed, is_lost) = (any_pan(edit rng), any_losses(edit rng))
  (edge, smoothing) = each((0.08, 90), (0.01, 90), (0.08, 10), (0.2, 400))
  expect worst_jolt(steadied_paces(filmed, is_lost, edge, smoothing)) <= 2.5 * worst_jolt(filmed)
}

test "in a shaky pan, lost frames add no more than their shake to that" (seed: u32) {
  var rng = random.new(seed)
  filmed = swayed(any_pan(edit rng), 4.0, rng.between(6, 30), edit rng)
  seen = steadied_paces(filmed, any_losses(edit rng), 0.08, 90)
  expect worst_jolt(seen) <= 2.5 * worst_jolt(filmed) + 4.0
}

// Adds a random jitter of about `size` pixels, either to where the camera points or to its pace.
fn jittered(paces: [Pace], size: F64, edit rng: random.Rng) -> List<Pace> {
  offsets = List.filled_by(paces.size + 1, _ => vec3(rng.normal(), rng.normal(), 0.0) * size)
  comes_back = rng.chance(0.5)
  List.filled_by(paces.size, i => {
    paces[i] + offsets[i + 1] - if comes_back { offsets[i] } else { Vec3.zero() }
  })
}

type Shake = walking | swaying | rough_in_part

fn with_shake(paces: [Pace], shake: Shake, edit rng: random.Rng) -> List<Pace> {
  match shake {
    :walking => jittered(swayed(paces, 4.0, rng.between(6, 30), edit rng), 1.0, edit rng)
    :swaying => {
      sway = swayed(paces, 2.0 + 18.0 * rng.float(), rng.between(6, 40), edit rng)
      jittered(sway, rng.float(), edit rng)
    }
    :rough_in_part => {
      calm = jittered(swayed(paces, 3.0, rng.between(6, 40), edit rng), 0.2, edit rng)
      rough = jittered(swayed(paces, 12.0, 15, edit rng), 3.0, edit rng)
      (start, end) = (rng.below(paces.size), rng.below(paces.size))
      List.filled_by(paces.size, i => if (i < start) == (i < end) { calm[i] } else { rough[i] })
    }
  }
}

// Returns the most by which any steadied jolt is over what the frames around it excuse, so a rough
// part of the clip can't excuse a lurch in a calm one. A lost frame keeps its own jolt, and the
// shake that comes off its neighbor may be a quarter more than one. Both are taken as the worst
// that was filmed within five frames. The easing that's there when no frame is lost is excused too.
fn worst_lurch(filmed: [Pace], is_lost: [Bool], edge: F64, smoothing: Int) -> F64 {
  seen = jolts(steadied_paces(filmed, is_lost, edge, smoothing))
  eased = jolts(steadied_paces(filmed, List.filled(filmed.size, false), edge, smoothing))
  filmed_jolts = jolts(filmed)
  lurches = List.filled_by(seen.size, i => {
    seen[i] - 2.25 * worst_near(filmed_jolts, i) - worst_near(eased, i)
  })

  lurches.max() else panic("no frames")
}

fn worst_near(sizes: [F64], at: Size) -> F64 {
  sizes[max(at - 5, 0)..min(at + 6, sizes.size)].max() else panic("no frames")
}

// The pan may be slow, and half of the clips lose just one frame.
fn lurch_in(seed: u32, shake: Shake, edge: F64, smoothing: Int) -> F64 {
  var rng = random.new(seed)
  scale = if rng.chance(0.5) { 1.0 } else { 0.25 }
  filmed = with_shake(any_pan(edit rng).map(pace => pace * scale), shake, edit rng)
  only = rng.below(120)
  is_lost = if rng.chance(0.5) { any_losses(edit rng) } else { List.filled_by(120, i => i == only) }
  worst_lurch(filmed, is_lost, edge, smoothing)
}

test "no jolt is much worse than those filmed around it, whatever the shake" (seed: u32) {
  expect lurch_in(seed, each(Shake.all), 0.08, 90) <= 1.5
}

test "nor is it with a tight crop, or with little or much smoothing" (seed: u32, shake: Shake) {
  (edge, smoothing) = each((0.01, 90), (0.08, 10), (0.2, 400))
  expect lurch_in(seed, shake, edge, smoothing) <= 1.5
}

test "nor is it in the calm around a pan that has no shake" (seed: u32) {
  var rng = random.new(seed)
  expect worst_lurch(any_pan(edit rng), any_losses(edit rng), 0.08, 90) <= 1.5
}

test "some lost frames that made a lurch" {
  (seed, shake) = each((77, Shake.swaying), (53, Shake.swaying), (102, Shake.rough_in_part))
  expect lurch_in(u32(seed), shake, 0.08, 90) <= 1.0
}

test "a pan that starts within a very rough shake, at about the worst that's allowed" {
  expect lurch_in(3811710995, :rough_in_part, 0.2, 400) <= 0.0
}

// With a long smoothing, these need a short run to end at its own pace.
test "some clips with many short runs, in which one took up a far anchor's pull" {
  (seed, shake) = each((763, Shake.swaying), (1423, Shake.rough_in_part))
  expect lurch_in(u32(seed), shake, 0.2, 400) <= 1.5
}

// The pan slows from 20 pixels a frame to 10, and under the shake each side can look even.
fn lurch_in_slow_pan(seed: u32, lost: Size) -> F64 {
  var rng = random.new(seed)
  pan = List.filled_by(120, i => vec3(F64((75 - i).clamp(10, 20)), 0.0, 0.0))
  filmed = jittered(swayed(pan, 4.0, 20, edit rng), 1.0, edit rng)
  worst_lurch(filmed, List.filled_by(120, i => i == lost), 0.08, 90)
}

test "one lost frame, anywhere near a change in a slow and jittery pan, makes no lurch" {
  expect lurch_in_slow_pan(each(4, 6, 22), each(50..70)) <= 1.0
}

test "wherever in a pan a cut comes, the shot on its other side keeps its own pace" (seed: u32) {
  var rng = random.new(seed)
  (pan, own) = (any_pan(edit rng)[..rng.between(50, 120)], vec3(each(0.0, -12.0), 0.0, 0.0))
  var filmed = pan + List.filled(60, own)
  var is_lost = List.filled_by(filmed.size, i => i == pan.size)
  ends_with_pan = each(false, true)
  if ends_with_pan {
    filmed.reverse()
    is_lost.reverse()
  }

  seen = steadied_paces(filmed, is_lost, 0.08, 90)
  other = if ends_with_pan { seen[..60] } else { seen[pan.size..] }
  for pace in other { expect (pace - own).length() <= 1.5 }
}

// Returns the steadied paces of two shots. The move between them is lost, and levels the camera.
fn across_cut(first: [Pace], second: [Pace]) -> (List<Pace>, List<Pace>) {
  filmed = first + [vec3(0.0, 0.0, -first.sum(pace => pace.z))] + second
  seen = steadied_paces(filmed, List.filled_by(filmed.size, i => i == first.size), 0.08, 90)
  (copy seen[..first.size], copy seen[first.size + 1..])
}

fn worst_difference(a: [Pace], b: [Pace]) -> F64 {
  List.filled_by(a.size, i => (a[i] - b[i]).length()).max() else panic("no frames")
}

// Returns how much of either shot's steadied pace comes from the other one. That's half of what it
// changes by when the other goes the opposite way.
fn leak(first: [Pace], second: [Pace]) -> F64 {
  (one, two) = across_cut(first, second)
  max(
    worst_difference(one, across_cut(first, second.map(pace => -pace)).0),
    worst_difference(two, across_cut(first.map(pace => -pace), second).1),
  ) / 2.0
}

// A shaky shot, in order from the cut. Its pace begins at `near`, and changes evenly to `far`.
fn shot_from_cut(near: Pace, far: Pace, edit rng: random.Rng) -> List<Pace> {
  frames = F64(rng.between(15, 40))
  pan = List.filled_by(60, i => near.mix(far, min(F64(i) / frames, 1.0)))
  with_shake(pan, :walking, edit rng)
}

fn any_heading(roll_chance: F64, edit rng: random.Rng) -> Pace {
  angle = tau * rng.float()
  if rng.chance(roll_chance) { vec3(0.0, 0.0, 1.0) } else { vec3(angle.cos(), angle.sin(), 0.0) }
}

// Each shot may keep its pace, speed up or slow down. At the cut, one is at least 30 pixels a frame
// faster than the other, since shots at about the same pace can't be told from one.
fn leak_between_pans(seed: u32, roll_chance: F64) -> F64 {
  var rng = random.new(seed), shots = List<List<Pace>>()
  slower = 5.0 + 25.0 * rng.float()
  heading = any_heading(roll_chance, edit rng)
  for speed in [slower, slower + 30.0 + 20.0 * rng.float()] {
    near = (if rng.chance(0.5) { heading } else { any_heading(roll_chance, edit rng) }) * speed
    shots.push(
      shot_from_cut(near, near * if rng.chance(0.3) { 1.0 } else { 2.0 * rng.float() }, edit rng)
    )
  }

  rng.shuffle(edit shots)
  leak(shots[0].reversed(), shots[1])
}

// A shot may start off center by the other's shake, and then drifts back. In a fast roll, that
// offset also turns with the picture.
test "at a cut between two shaky pans, neither takes on the other's pace" (seed: u32) {
  (roll_chance, allowed) = each((0.0, 2.5), (0.2, 4.0))
  expect leak_between_pans(seed, roll_chance) <= allowed
}

// The paces do match at this cut, so it's only the rest that shows that no pan goes on across it.
fn leak_at_rest(seed: u32) -> F64 {
  var rng = random.new(seed)
  heading = any_heading(0.2, edit rng)
  ending = shot_from_cut(Vec3.zero(), heading * (40.0 + 40.0 * rng.float()), edit rng)
  starting = shot_from_cut(Vec3.zero(), heading * (40.0 + 40.0 * rng.float()), edit rng)
  leak(ending.reversed(), starting)
}

test "a shaky pan that ends at a cut doesn't run on into one that starts there" (seed: u32) {
  expect leak_at_rest(seed) <= 0.5
}

test "some cuts at rest that the shake hid" { expect leak_at_rest(each(10, 55, 198)) <= 0.5 }

test "a frame lost at the height of a pan doesn't bring back the shake around it" (seed: u32) {
  var rng = random.new(seed)
  pan = List.filled_by(150, i => vec3(F64(max(0, 30 - (i - 75).abs())), 0.0, 0.0))
  seen = steadied_paces(swayed(pan, 4.0, 10, edit rng), List.filled_by(150, i => i == 75), 0.08, 90)
  expect worst_jolt(seen[..75]) < 1.0 and worst_jolt(seen[76..]) < 1.0
}

// Steadies shots that are by turns still and a pan, with a cut between each two. Returns the
// furthest that a still one travels.
fn drift_between_pans(lengths: [Int], pan: Pace, smoothing: Int, edit rng: random.Rng) -> F64 {
  var filmed = List<Pace>(), cuts = List<Size>()
  for i, length in lengths {
    own = List.filled(length, if i % 2 == 0 { pan } else { Vec3.zero() })
    filmed += swayed(own, 4.0, rng.between(6, 12), edit rng)
    cuts.push(filmed.size)
    filmed.push(Vec3.zero())
  }

  seen = steadied_paces(filmed, List.filled_by(filmed.size, i => cuts.has(i)), 0.08, smoothing)
  var worst = 0.0
  for i in 1..cuts.size by 2 {
    var way: Vec3<F64> = Vec3.zero()
    for pace in seen[cuts[i - 1] + 1..cuts[i]] { way += pace }
    worst = max(worst, way.length())
  }

  worst
}

test "a short, still shot between two pans stays still" {
  var rng = random.new(1)
  (length, smoothing) = each((20, 90), (40, 180))
  expect drift_between_pans(List.filled(7, length), vec3(8.0, 0.0, 0.0), smoothing, edit rng) < 30.0
}

fn drift_in_any_cuts(seed: u32, smoothing: Int) -> F64 {
  var rng = random.new(seed)
  lengths = List.filled_by(7, _ => rng.between(15, 60))
  pan = any_heading(0.0, edit rng) * (6.0 + 14.0 * rng.float())
  drift_between_pans(lengths, pan, smoothing, edit rng)
}

// A still shot may travel by the width of its own sway, which is up to 16 pixels.
test "among shots as short as half a second, no still one takes on a pan" (seed: u32) {
  expect drift_in_any_cuts(seed, each(90, 180, 400)) < 30.0
}

// Steadies an even pan, which is often at rest, with a sway of up to two seconds and a tremor.
// Returns how far the picture then gets from that pan, as a multiple of how far it was filmed.
fn widening(seed: u32, stretches: Int, smoothing: Int) -> F64 {
  var rng = random.new(seed), is_lost = List.filled(240, false)
  (size, period) = (3.0 + 30.0 * rng.float(), 6.0 + 50.0 * rng.float())
  (tremor, tremor_period) = (0.3 * size * rng.float(), 3.0 + 7.0 * rng.float())
  (heading, phase) = (any_heading(0.0, edit rng), tau * rng.float())
  sway = List.filled_by(241, i => {
    at = tau * F64(i)
    heading * (size * (phase + at / period).sin() + tremor * (at / tremor_period).sin())
  })

  for _ in 0..stretches {
    first = rng.below(240)
    for edit frame in is_lost[first..min(first + rng.between(1, 100), 240)] { frame = true }
  }

  // A sway that's slower than this isn't known to be shake on top of a pan.
  pan = any_heading(0.0, edit rng) * if period < 30.0 and rng.chance(0.3) { 10.0 } else { 0.0 }
  filmed = List.filled_by(240, i => pan + sway[i + 1] - sway[i])

  // Where the steadied picture begins isn't known here, so this measures the whole width.
  var seen: List<Vec3<F64>> = [Vec3.zero()]
  for i, pace in steadied_paces(filmed, is_lost, 0.08, smoothing) {
    seen.push(seen[i] + pace - pan)
  }

  width(seen, heading) / width(sway, heading)
}

fn width(places: [Vec3<F64>], heading: Pace) -> F64 {
  along = places.map(place => place.dot(heading)).sorted_by(x => x)
  along[along.size - 1] - along[0]
}

test "whichever stretches are lost, a sway isn't drawn out into a pan" (seed: u32) {
  expect widening(seed, each(1, 3), each(90, 180)) <= 2.0
}

import vectors { vec2 }
import ./motion { Point }
import ./tests/helpers/geometry { diagonal }
import ./tests/helpers/tracking { Area, Move, lower, scatter, upper, whole }

fn any_camera_move(edit rng: random.Rng) -> Motion {
  Motion.of(rng.normal() * 0.01, 1.0 + rng.normal() * 0.005, vec2(rng.normal(), rng.normal()) * 9.0)
}

fn bus_in(camera: Motion, speed: F64) -> Motion {
  Motion { ..camera, shift: camera.shift + vec2(speed, 0.0) }
}

// The furthest apart that two motions put a corner of the frame.
fn worst_error(found: Motion, truth: Motion) -> F64 {
  corners = [vec2(-960.0, -540.0), vec2(960.0, -540.0), vec2(-960.0, 540.0), vec2(960.0, 540.0)]
  corners.map(c => (found.apply(c) - truth.apply(c)).length()).max() else panic("no corners")
}

fn error_with_noise(seed: u32) -> F64 {
  var rng = random.new(seed)
  truth = any_camera_move(edit rng)
  found = camera_motion(scatter(truth, whole, 200, 0.3, edit rng), diagonal, edit rng)
  worst_error(found, truth)
}

test "noisy tracks give the camera's motion to within a fraction of a pixel" (seed: u32) {
  expect error_with_noise(seed) < 0.4
}

test "a case that a fit of only the closest half got wrong" {
  expect error_with_noise(1691405773) < 0.4
}

test "with exact tracks, a majority of one outvotes a bus at any speed" (seed: u32, size: u8) {
  var rng = random.new(seed)
  truth = any_camera_move(edit rng)
  on_bus = 4 + Int(size) / 4
  var tracks = scatter(truth, whole, on_bus + 1, 0.0, edit rng)
  tracks += scatter(bus_in(truth, each(0.1, 2.0, 80.0)), lower, on_bus, 0.0, edit rng)
  rng.shuffle(edit tracks)

  expect worst_error(camera_motion(tracks, diagonal, edit rng), truth) < 1e-6
}

// A slight turn could please both halves of this frame, and the bus's tracks are the cleaner ones.
test "a bus that fills the lower half doesn't pull a noisy estimate" (seed: u32) {
  var rng = random.new(seed)
  truth = any_camera_move(edit rng)
  var tracks = scatter(truth, upper, 110, 0.3, edit rng)
  tracks += scatter(bus_in(truth, each(4.0, 30.0)), lower, 90, 0.05, edit rng)

  expect worst_error(camera_motion(tracks, diagonal, edit rng), truth) < 0.6
}

test "seven tracks are too few, and eight will do" {
  var rng = random.new(1)
  truth = any_camera_move(edit rng)
  tracks = scatter(truth, whole, 8, 0.0, edit rng)

  expect camera_motion(tracks[..each(0, 1, 7)], diagonal, edit rng) fails :too_few_points
  expect worst_error(camera_motion(tracks, diagonal, edit rng), truth) < 1e-6
}

test "tracks that wander at random, as across a cut, have no consensus" (seed: u32) {
  var rng = random.new(seed)
  tracks = scatter(any_camera_move(edit rng), whole, 100, each(10.0, 500.0), edit rng)
  expect camera_motion(tracks, diagonal, edit rng) fails :no_consensus
}

test "a tie between the background and a fast bus is no consensus" (seed: u32) {
  var rng = random.new(seed)
  truth = any_camera_move(edit rng)
  var tracks = scatter(truth, whole, 50, 0.0, edit rng)
  tracks += scatter(bus_in(truth, 40.0), whole, 50, 0.0, edit rng)

  expect camera_motion(tracks, diagonal, edit rng) fails :no_consensus
}

test "a picture that collapses or explodes is no camera move" {
  var rng = random.new(1)
  truth = Motion.of(0.0, each(0.0, 0.49, 2.01), vec2(0.0, 0.0))
  tracks = scatter(truth, whole, 50, 0.0, edit rng)
  expect camera_motion(tracks, diagonal, edit rng) fails :no_consensus
}

test "tracks in one small patch, or at one point, are too clustered" {
  var rng = random.new(1)
  patch = Area { corner: vec2(300.0, 200.0), size: vec2(1.0, 1.0) * each(0.0, 40.0) }
  tracks = scatter(any_camera_move(edit rng), patch, 60, 0.3, edit rng)
  expect camera_motion(tracks, diagonal, edit rng) fails :too_clustered
}

// A pinhole camera that rolls, and then swings on the spot toward `heading`. Angles are in radians.
data Swing { focal_length: F64, roll: F64, heading: Point, angle: F64 }

Swing is Move {
  // Turns a point's ray in space, and projects it again.
  fn follow(self, point: Point) -> Point {
    rolled = point.rotate(vec2(@roll.cos(), @roll.sin()))
    (along, aside) = (rolled.dot(@heading), @heading.cross(rolled))
    ray = vec2(@focal_length, along).rotate(vec2(@angle.cos(), -@angle.sin()))
    (vec2(ray.y, aside) * (@focal_length / ray.x)).rotate(@heading)
  }
}

// Up to 5 degrees a frame, through a lens that sees 20 to 110 degrees from corner to corner.
fn any_swing(edit rng: random.Rng) -> Swing {
  (view, heading) = (20.0 + 90.0 * rng.float(), 360.0 * rng.float())
  Swing {
    focal_length: diagonal / 2.0 / (view / 2.0).to_radians().tan(),
    roll: rng.normal() * 0.01,
    heading: vec2(heading.to_radians().cos(), heading.to_radians().sin()),
    angle: (5.0 * rng.float()).to_radians(),
  }
}

// How far a motion is from a swing, in what's steadied: the shift of the center, and the roll.
fn swing_error(found: Motion, truth: Swing) -> F64 {
  shift = found.shift - truth.follow(vec2(0.0, 0.0))
  max(shift.length(), (found.angle() - truth.roll).abs() * diagonal / 2.0)
}

test "a swing in any direction, through any lens, is found in a wide or upright frame" (seed: u32) {
  var rng = random.new(seed)
  truth = any_swing(edit rng)
  upright = Area { corner: vec2(-540.0, -960.0), size: vec2(1080.0, 1920.0) }
  (noise, allowed) = each((0.0, 0.2), (0.3, 0.8))
  tracks = scatter(truth, each(whole, upright), 150, noise, edit rng)
  expect swing_error(camera_motion(tracks, diagonal, edit rng), truth) < allowed
}

test "a bus with nearly half of the tracks doesn't pull any swing" (seed: u32) {
  var rng = random.new(seed)
  truth = any_swing(edit rng)
  speed = vec2(each(-8.0, 25.0, 80.0), 0.0)
  bus = scatter(truth, lower, 90, 0.3, edit rng).map(t => Track { ..t, after: t.after + speed })
  tracks = scatter(truth, each(whole, upper), 110, 0.3, edit rng) + bus
  expect swing_error(camera_motion(tracks, diagonal, edit rng), truth) < 1.5
}

test "even a few tracks that match at random have no consensus" (seed: u32) {
  var rng = random.new(seed)
  points = whole.any_points(2 * each(8, 9, 20), edit rng)
  tracks =
    List.filled_by(points.size / 2, i => Track { before: points[2 * i], after: points[2 * i + 1] })
  expect camera_motion(tracks, diagonal, edit rng) fails :no_consensus
}

test "a swing through a wide lens that a rough fit got wrong" {
  var rng = random.new(u32(845704424))
  truth = any_swing(edit rng)
  found = camera_motion(scatter(truth, whole, 150, 0.0, edit rng), diagonal, edit rng)
  expect swing_error(found, truth) < 0.01
}

// The tracker's noise is close to the 5.5 pixels that are allowed, so it's often touch and go.
fn follows_a_minority(seed: u32, count: Size, noise: F64) -> Bool {
  var rng = random.new(seed)
  truth = any_camera_move(edit rng)
  on_bus = count * 45 / 100
  var tracks = scatter(truth, whole, count - on_bus, noise, edit rng)
  tracks += scatter(bus_in(truth, 12.0), lower, on_bus, noise, edit rng)

  found = camera_motion(tracks, diagonal, edit rng) catch _ { return false }
  2 * tracks.count(track => (found.apply(track.before) - track.after).length() <= 5.51) <= count
}

test "with a poor tracker and a bus, a motion that's returned still has a majority" {
  expect not follows_a_minority(u32(each(0..40)), each(9, 30), each(3.0, 5.0))
}

// Sends every nth track astray, as a tracker does that has matched the wrong feature.
fn mismatched(tracks: [Track], every_nth: Int, edit rng: random.Rng) -> List<Track> {
  List.filled_by(tracks.size, i => {
    heading = (360.0 * rng.float()).to_radians()
    astray = vec2(heading.cos(), heading.sin()) * (10.0 + 90.0 * rng.float())
    if i % every_nth == 0 {
      Track { ..tracks[i], after: tracks[i].after + astray }
    } else {
      tracks[i]
    }
  })
}

// How far some tracks move the frame's center from where it should be. A flagged frame moves none.
fn drag(tracks: [Track], truth: Motion, edit rng: random.Rng) -> F64 {
  found = camera_motion(tracks, diagonal, edit rng) catch _ { return 0.0 }
  (found.shift - truth.shift).length()
}

// A zoom about the trees roughly fits both them and the bus.
test "a bus doesn't drag the picture when a few of the background's points are mismatched" {
  var rng = random.new(1)
  truth = any_camera_move(edit rng)
  trees = Area { corner: vec2(-800.0, -250.0), size: vec2(300.0, 300.0) }
  road = Area { corner: vec2(400.0, 50.0), size: vec2(400.0, 250.0) }
  var tracks = scatter(truth, trees, 110, 0.3, edit rng)
  tracks += scatter(bus_in(truth, each(12.0, 20.0, 40.0)), road, 90, 0.3, edit rng)

  expect drag(mismatched(tracks, 10, edit rng), truth, edit rng) < 1.0
}

fn any_area(edit rng: random.Rng) -> Area {
  size = whole.size * vec2(0.2 + 0.6 * rng.float(), 0.2 + 0.6 * rng.float())
  Area { corner: whole.corner + (whole.size - size) * vec2(rng.float(), rng.float()), size }
}

// The background is in two places, and has 110 to 130 of the 200 points. The bus is anywhere, and
// goes in any direction at 12 to 120 pixels a frame. Returns the mean over ten frames.
fn drag_with_mismatches(seed: u32) -> F64 {
  var rng = random.new(seed)
  (near, far, road) = (any_area(edit rng), any_area(edit rng), any_area(edit rng))
  (half, every_nth) = (rng.between(55, 65), rng.between(4, 12))
  heading = (360.0 * rng.float()).to_radians()
  pace = vec2(heading.cos(), heading.sin()) * (12.0 * 10.0.pow(rng.float()))

  var total = 0.0
  for _ in 0..10 {
    truth = any_camera_move(edit rng)
    var tracks =
      scatter(truth, near, half, 0.3, edit rng) + scatter(truth, far, half, 0.3, edit rng)
    bus = Motion { ..truth, shift: truth.shift + pace }
    tracks += scatter(bus, road, 200 - 2 * half, 0.3, edit rng)
    total += drag(mismatched(tracks, every_nth, edit rng), truth, edit rng)
  }

  total / 10.0
}

test "wherever a bus and the background are, mismatched points don't let it drag" (seed: u32) {
  expect drag_with_mismatches(seed) < 0.5
}

test "mismatched points don't get a frame flagged while the background has a majority" (seed: u32) {
  var rng = random.new(seed)
  truth = any_camera_move(edit rng)
  var tracks = scatter(truth, whole, 140, 0.3, edit rng)
  tracks += scatter(bus_in(truth, each(0.0, 12.0, 60.0)), any_area(edit rng), 60, 0.3, edit rng)
  found = camera_motion(mismatched(tracks, each(4, 10), edit rng), diagonal, edit rng)
  expect worst_error(found, truth) < 1.0
}

test "a crowd of tracks in one small patch is as clustered as a few" {
  var rng = random.new(1)
  patch = Area { corner: vec2(-860.0, -440.0), size: vec2(1.0, 1.0) * each(60.0, 150.0) }
  tracks = scatter(any_camera_move(edit rng), patch, each(200, 2000), 0.3, edit rng)
  expect camera_motion(tracks, diagonal, edit rng) fails :too_clustered
}

// From 50 to 400 tracks, in a part of the frame of any size, shape and place. Returns the median
// error at the center, over nine frames, as a multiple of a track's own. A flagged frame has none,
// since nothing is made of it. One frame may be further off, as README.md says of the lens.
fn gain_in_noise(seed: u32) -> F64 {
  var rng = random.new(seed)
  size = whole.size * vec2(0.02.pow(rng.float()), 0.02.pow(rng.float()))
  area = Area { corner: whole.corner + (whole.size - size) * vec2(rng.float(), rng.float()), size }
  count = rng.between(50, 400)
  errors = List.filled_by(9, _ => {
    truth = any_camera_move(edit rng)
    drag(scatter(truth, area, count, 0.3, edit rng), truth, edit rng)
  })

  errors.sorted_by(error => error)[4] / 0.3
}

test "wherever a frame's tracks are, it's flagged or its motion is about as good as they are" (
  seed: u32,
) {
  expect gain_in_noise(seed) < 2.5
}

test "some thin strips in which one frame's noise passed for a lens" {
  expect gain_in_noise(each(29287, 38161)) < 2.5
}

test "one house against the sky is enough to go on" (seed: u32) {
  var rng = random.new(seed)
  house = Area { corner: vec2(-760.0, -340.0), size: vec2(400.0, 300.0) }
  tracks = scatter(any_camera_move(edit rng), house, 200, 0.3, edit rng)
  expect camera_motion(tracks, diagonal, edit rng) succeeds
}

// It's up to 150 pixels each way.
fn any_patch(edit rng: random.Rng) -> Area {
  size = vec2(0.1 + 0.9 * rng.float(), 0.1 + 0.9 * rng.float()) * 150.0
  Area { corner: whole.corner + (whole.size - size) * vec2(rng.float(), rng.float()), size }
}

type Tracker = exact | noisy | whole_pixels

fn Tracker.film(self, swing: Swing, area: Area, count: Size, edit rng: random.Rng) -> List<Track> {
  scatter(swing, area, count, if self == :noisy { 0.3 } else { 0.0 }, edit rng).map(track => {
    if self != :whole_pixels { return track }

    before = track.before.map(x => x.round())
    Track { before, after: swing.follow(before).map(x => x.round()) }
  })
}

// As in a walker's shake, the swing may be so slight that a whole patch is rounded alike.
fn any_slight_swing(edit rng: random.Rng) -> Swing {
  (swing, share) = (any_swing(edit rng), 0.01.pow(rng.float()))
  Swing { ..swing, roll: swing.roll * share.sqrt(), angle: swing.angle * share }
}

test "however many tracks are on one patch, a few all over the frame will do" (seed: u32) {
  var rng = random.new(seed)
  (truth, tracker) = (any_slight_swing(edit rng), each(Tracker.all))
  var tracks = tracker.film(truth, any_patch(edit rng), rng.between(100, 600), edit rng)
  tracks += tracker.film(truth, whole, rng.between(8, 90), edit rng)
  rng.shuffle(edit tracks)

  found = camera_motion(tracks, diagonal, edit rng)
  allowed = match tracker {
    :exact => 0.5
    :noisy => 3.0
    :whole_pixels => 5.0
  }

  expect swing_error(found, truth) < allowed
}

test "a stray track or two doesn't make a patch enough to go on" (seed: u32) {
  var rng = random.new(seed)
  (truth, tracker) = (any_slight_swing(edit rng), each(Tracker.all))
  patch = tracker.film(truth, any_patch(edit rng), 100, edit rng)
  strays = tracker.film(truth, whole, each(1, 2), edit rng).map(track => {
    Track {
      ..track,
      after: track.after + vec2(rng.normal(), rng.normal()).normalize_or_zero() * 60.0,
    }
  })

  expect camera_motion(patch + strays, diagonal, edit rng) fails :too_clustered
}

// It may be a thin strip or a small square, and is often against an edge or in a corner.
fn any_outer_area(frame: Point, edit rng: random.Rng) -> Area {
  size = frame * vec2(0.05.pow(rng.float()), 0.05.pow(rng.float()))
  place = vec2(rng.float(), rng.float()).map(x => (3.0 * x - 1.0).clamp(0.0, 1.0))
  Area { corner: (frame - size).times(place) - frame * 0.5, size }
}

fn expect_found_or_in_a_patch(tracks: [Track], truth: Swing, edit rng: random.Rng) {
  found = camera_motion(tracks, diagonal, edit rng) catch doubt {
    expect doubt == :too_clustered
    expect tracks.all(track => (track.before - tracks[0].before).length() < 550.0)
    return
  }

  expect swing_error(found, truth) < 1.0
}

// Two areas are opposite each other, or each is anywhere. Half of the lenses are the widest.
test "wherever its tracks are, a swing through any lens is found, or they're in a patch" (
  seed: u32,
) {
  var rng = random.new(seed), truth = any_swing(edit rng)
  if rng.chance(0.5) {
    truth.focal_length = diagonal / 2.0 / 55.0.to_radians().tan()
  }

  frame = each(whole.size, vec2(1080.0, 1920.0))
  first = any_outer_area(frame, edit rng)
  opposite = Area { ..first, corner: -(first.corner + first.size) }
  second = if rng.chance(0.5) { opposite } else { any_outer_area(frame, edit rng) }
  var tracks = scatter(truth, first, rng.between(15, 100), 0.0, edit rng)
  tracks += scatter(truth, second, rng.between(15, 100), 0.0, edit rng)

  expect_found_or_in_a_patch(tracks, truth, edit rng)
}

// A draw only rarely puts all of its tracks in one patch.
test "a swing that's only tracked in one corner is found, or its tracks are in a patch" {
  var rng = random.new(1)
  truth = Swing { focal_length: 806.0, roll: 0.0, heading: vec2(0.0, 1.0), angle: 2.0.to_radians() }
  corner = Area { corner: vec2(-940.0, -520.0), size: vec2(135.0, 135.0) }
  expect_found_or_in_a_patch(scatter(truth, corner, 100, 0.0, edit rng), truth, edit rng)
}

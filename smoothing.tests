import math { tau }
import random
import ./motion { Point }
import ./tests/helpers/geometry { hd, turned }

const roomy = Crop.of(hd, 0.1)

// Where the scene's origin is in a frame, and how far the scene is turned there.
data Placement { at: Point, angle: F64 = 0.0 }

fn moves_of(places: [Placement]) -> List<Motion?> {
  List.filled_by(places.size - 1, i => {
    angle = places[i + 1].angle - places[i].angle
    some(Motion.of(angle, 1.0, places[i + 1].at - turned(places[i].at, angle)))
  })
}

// Returns the scene's placement in each steadied frame.
fn corrected(places: [Placement], crop: Crop, period: Period = 90) -> List<Placement> {
  fixes = corrections(moves_of(places), crop, period)
  List.filled_by(places.size, i => {
    angle = fixes[i].sin.asin()
    Placement { at: turned(places[i].at - fixes[i].shift, -angle), angle: places[i].angle - angle }
  })
}

// The largest change in velocity from one frame to the next, in pixels.
fn sharpest_change(places: [Placement]) -> F64 {
  var worst = 0.0
  for i in 2..places.size {
    worst = max(worst, (places[i].at - places[i - 1].at * 2.0 + places[i - 2].at).length())
    worst =
      max(worst, (places[i].angle - 2.0 * places[i - 1].angle + places[i - 2].angle).abs() * 600.0)
  }

  worst
}

fn jarred(at: Point, edit rng: random.Rng) -> Placement {
  angle = rng.normal() * 0.005
  Placement { at: turned(at, angle) + vec2(rng.normal(), rng.normal()) * 5.0, angle }
}

fn wave(frame: Int, period: F64) -> F64 { (tau * F64(frame) / period).sin() }

test "an even pan, roll or zoom is left alone, from the first frame to the last" {
  pan = Motion.of(0.0, each(1.0, 1.01), vec2(25.0, -4.0))
  move = each(pan, Motion.of(0.01, 1.0, vec2(0.0, 0.0)))
  for fix in corrections(List.filled(each(0, 1, 2, 100), some(move)), roomy, 90) {
    expect fix.shift.length() < 1e-6 and fix.sin.abs() < 1e-9
  }
}

test "the shake comes off a pan, and the pan stays" (seed: u32) {
  var rng = random.new(seed)
  speed = each(0.0, 12.0)
  places = List.filled_by(90, i => jarred(vec2(speed * F64(i - 45), 0.0), edit rng))
  after = corrected(places, roomy)

  expect sharpest_change(places) > 15.0 and sharpest_change(after) < 0.1
  expect (after[89].at.x - after[0].at.x).is_near(speed * 89.0, 15.0)
}

// Returns how far the steadied picture strays outside a pan that begins and ends at rest.
fn overshoot(speed: F64, frames: Int) -> F64 {
  places = List.filled_by(200 + frames, i => {
    Placement { at: vec2(speed * F64((i - 100).clamp(0, frames)), 0.0) }
  })

  strays = corrected(places, roomy).map(place => max(-place.at.x, place.at.x - speed * F64(frames)))
  strays.max() else panic("no frames")
}

test "even a whip pan doesn't swing backward before it starts, or overshoot its end" {
  expect overshoot(each(2.0, 25.0, 100.0), each(5, 60)) < 0.1
  expect overshoot(200.0, 5) < 3.0
}

test "a sway of the period is halved, a faster one nearly goes, and a slower one stays" {
  (period, share) = each((15.0, 0.004), (90.0, 0.5), (360.0, 0.95))
  places = List.filled_by(720, i => Placement { at: vec2(0.0, 20.0 * wave(i, period)) })
  after = corrected(places, roomy)
  for i in 240..480 { expect after[i].at.y.is_near(share * places[i].at.y, 0.02) }
}

test "when the crop is too small, the correction uses all of it and adds no jolt" {
  tight = Crop.of(hd, 0.01)
  places = List.filled_by(200, i => Placement { at: vec2(40.0 * wave(i, 30.0), 0.0) })
  widest = corrections(moves_of(places), tight, 90).map(fix => fix.shift.x.abs()).max()

  expect widest is some(shift) and 18.98 < shift <= 18.99
  expect sharpest_change(corrected(places, tight)) < sharpest_change(places)
}

test "any shake's corrections are within the crop's limits" (seed: u32) {
  var rng = random.new(seed)
  tight = Crop.of(hd, each(0.001, 0.01))
  (across, down) = tight.limits() else panic("no room")
  places = List.filled_by(40, _ => jarred(vec2(rng.normal(), rng.normal()) * 100.0, edit rng))
  for fix in corrections(moves_of(places), tight, each(2, 1000)) {
    expect fix.shift.x.abs() + across.lever * fix.sin.abs() <= across.room + 1e-6
    expect fix.shift.y.abs() + down.lever * fix.sin.abs() <= down.room + 1e-6
  }
}

test "the correction doesn't jump where the path is broken, even around a lone move" {
  var moves = moves_of(List.filled_by(120, i => Placement { at: vec2(20.0 * wave(i, 30.0), 0.0) }))
  at = each(45..75)
  moves[at] = none
  moves[at + 2] = none
  fixes = corrections(moves, roomy, 90)
  for i in at..at + 3 { expect (fixes[i + 1].shift - fixes[i].shift).length() < 1.5 }
}

// A sway, with a pan that starts somewhere in it, so that a break may have an even pace on just one
// side. Returns the most that the correction moves across any break.
fn worst_jump(seed: u32, period: Period) -> F64 {
  var rng = random.new(seed)
  (size, sway, start) = (60.0 * rng.float(), 8.0 + 30.0 * rng.float(), rng.below(120))
  places = List.filled_by(120, i => {
    Placement { at: vec2(size * wave(i, sway) + 20.0 * F64(max(0, i - start)), 0.0) }
  })

  losing = 0.01.pow(rng.float()) / 2.0
  moves = moves_of(places).map(move => if rng.chance(losing) { none } else { move })
  fixes = corrections(moves, roomy, period)
  var worst = 0.0
  for i, move in moves {
    if move is none {
      worst = max(worst, (fixes[i + 1].shift - fixes[i].shift).length())
    }
  }

  worst
}

test "the correction doesn't jump at any break in a sway or a pan" (seed: u32) {
  expect worst_jump(seed, each(90, 400)) < 1.5
}

test "some breaks at which the correction jumped" {
  expect worst_jump(each(53, 205, 1950500309), each(90, 400)) < 1.5
}

test "with no room, there's no correction" {
  places = List.filled_by(9, i => Placement { at: vec2(wave(i, 4.0), 0.0) })
  expect corrected(places, Crop.of(hd, 0.0)) == places
}

// Returns how far the steadied picture goes, for a pan that's filmed from rest to rest.
fn travel(start: Int, length: Int, frames: Int, pace: Point, period: Period = 90) -> Point {
  places = List.filled_by(frames, i => Placement { at: pace * F64((i - start).clamp(0, length)) })
  after = corrected(places, roomy, period)
  after[frames - 1].at - after[0].at
}

test "a pan soon after the clip starts, or just before it ends, goes no further than it did" {
  (start, frames) = each((15, 300), (255, 300), (15, 61))
  expect travel(start, 30, frames, vec2(10.0, 0.0)).x < 310.0
}

// Returns how much further a pan goes once it's steadied, as a share of its length. It may be under
// way at either end of the clip, and it's slow enough for the crop to have room to ease it.
fn share_gained(seed: u32, period: Period) -> F64 {
  var rng = random.new(seed)
  pace = turned(vec2((300.0 + 700.0 * rng.float()) / F64(period), 0.0), tau * rng.float())
  frames = rng.between(10, 200)
  start = rng.below(frames - 1)
  length = rng.between(1, frames - 1 - start)
  way = pace * F64(length)
  travel(start, length, frames, pace, period).dot(way) / way.length_squared() - 1.0
}

test "wherever a pan is in a clip of any length, it goes no further than it did" (seed: u32) {
  expect share_gained(seed, each(30, 90, 180)) < 0.01
}

// Returns the share that's kept of a sway as long as the smoothing, far from the clip's ends.
fn share_kept(period: Period) -> F64 {
  places = List.filled_by(4 * period + 1, i => {
    Placement { at: vec2(20.0 * (tau * F64(i) / F64(period)).cos(), 0.0) }
  })

  corrected(places, roomy, period)[2 * period].at.x / 20.0
}

test "even the shortest smoothing halves a sway of its length" {
  expect share_kept(each(2, 3, 4)).is_near(0.5, 0.01)
}

test "any smoothing halves a sway of its length" (period: Period) {
  expect share_kept(period).is_near(0.5, 0.01)
}

test "any move that's the same in every frame is left alone" (seed: u32, period: Period) {
  var rng = random.new(seed)
  shift = vec2(rng.normal(), rng.normal()) * 40.0
  move = Motion.of(rng.normal() * 0.03, 1.0 + rng.normal() * 0.01, shift)
  for fix in corrections(List.filled(rng.below(100), some(move)), roomy, period) {
    expect fix.shift.length() < 1e-3 and fix.sin.abs() < 1e-6
  }
}

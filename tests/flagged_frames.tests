// Whichever frames are flagged, steadying adds no lurch to a pan, and never turns a shot that goes
// nowhere into a pan.

import math { tau }
import random
import vectors { Vec3, vec2, vec3 }
import /steady { Clip }
import ./helpers/camera { ordinary }
import ./helpers/paces {
  Pace, Shake, any_heading, any_pan, jittered, steadied_paces, swayed, with_shake,
}
import ./helpers/scene { offsets, starts_over }
import ./helpers/tracking { Slide, exact_tracks }

fn jolts(paces: [Pace]) -> List<F64> {
  List.filled_by(paces.size - 1, i => (paces[i + 1] - paces[i]).length())
}

fn worst_jolt(paces: [Pace]) -> F64 { jolts(paces).max() else panic("no frames") }

// From a frame or two to nearly all of them, scattered or in stretches.
fn any_losses(edit rng: random.Rng) -> List<Bool> {
  (losing, finding) = (0.01.pow(rng.float()), 0.03.pow(rng.float()))
  var is_lost: List<Bool> = [rng.chance(0.2)]
  for i in 1..120 {
    is_lost.push(rng.chance(if is_lost[i - 1] { 1.0 - finding } else { losing }))
  }

  is_lost
}

test "whichever frames are lost, no pan, tilt or roll gains a lurch" (seed: u32) {
  var rng = random.new(seed)
  (filmed, is_lost) = (any_pan(edit rng), any_losses(edit rng))
  (edge, smoothing) = each((0.08, 90), (0.01, 90), (0.08, 10), (0.2, 400))
  expect worst_jolt(steadied_paces(filmed, is_lost, edge, smoothing)) <= 2.5 * worst_jolt(filmed)
}

test "whichever frames of a shaky pan are lost, no lurch is added beyond their own shake" (
  seed: u32,
) {
  var rng = random.new(seed)
  filmed = swayed(any_pan(edit rng), 4.0, rng.between(6, 30), edit rng)
  seen = steadied_paces(filmed, any_losses(edit rng), 0.08, 90)
  expect worst_jolt(seen) <= 2.5 * worst_jolt(filmed) + 4.0
}

// Returns the most by which any steadied jolt is over what the frames around it excuse, so a rough
// part of the clip can't excuse a lurch in a calm one. A lost frame keeps its own jolt, and the
// shake that comes off its neighbor may be a quarter more than one. Both are taken as the worst
// that was filmed within five frames. The easing that's there when no frame is lost is excused too.
fn worst_lurch(filmed: [Pace], is_lost: [Bool], edge: F64, smoothing: Int) -> F64 {
  seen = jolts(steadied_paces(filmed, is_lost, edge, smoothing))
  eased = jolts(steadied_paces(filmed, List.filled(filmed.size, false), edge, smoothing))
  filmed_jolts = jolts(filmed)
  lurches = List.filled_by(seen.size, i => {
    seen[i] - 2.25 * worst_near(filmed_jolts, i) - worst_near(eased, i)
  })

  lurches.max() else panic("no frames")
}

fn worst_near(sizes: [F64], at: Size) -> F64 {
  sizes[max(at - 5, 0)..min(at + 6, sizes.size)].max() else panic("no frames")
}

// The pan may be slow, and half of the clips lose just one frame.
fn lurch_in(seed: u32, shake: Shake, edge: F64, smoothing: Int) -> F64 {
  var rng = random.new(seed)
  scale = if rng.chance(0.5) { 1.0 } else { 0.25 }
  filmed = with_shake(any_pan(edit rng).map(pace => pace * scale), shake, edit rng)
  only = rng.below(120)
  is_lost = if rng.chance(0.5) { any_losses(edit rng) } else { List.filled_by(120, i => i == only) }
  worst_lurch(filmed, is_lost, edge, smoothing)
}

test "no jolt is much worse than those filmed around it, whatever the shake" (seed: u32) {
  expect lurch_in(seed, each(Shake.all), 0.08, 90) <= 1.5
}

test "lost frames add no lurch with a tight crop, or with little or much smoothing" (
  seed: u32,
  shake: Shake,
) {
  (edge, smoothing) = each((0.01, 90), (0.08, 10), (0.2, 400))
  expect lurch_in(seed, shake, edge, smoothing) <= 1.5
}

test "lost frames add no lurch to the calm around a pan that has no shake" (seed: u32) {
  var rng = random.new(seed)
  expect worst_lurch(any_pan(edit rng), any_losses(edit rng), 0.08, 90) <= 1.5
}

test "some lost frames that made a lurch" {
  (seed, shake) = each((77, Shake.swaying), (53, Shake.swaying), (102, Shake.rough_in_part))
  expect lurch_in(u32(seed), shake, 0.08, 90) <= 1.0
}

test "a pan that starts within a very rough shake, at about the worst that's allowed" {
  expect lurch_in(3811710995, :rough_in_part, 0.2, 400) <= 0.0
}

// With a long smoothing, these need a short run to end at its own pace.
test "some clips with many short runs, in which one took up a far anchor's pull" {
  (seed, shake) = each((763, Shake.swaying), (1423, Shake.rough_in_part))
  expect lurch_in(u32(seed), shake, 0.2, 400) <= 1.5
}

// The pan slows from 20 pixels a frame to 10, and under the shake each side can look even.
fn lurch_in_slow_pan(seed: u32, lost: Size) -> F64 {
  var rng = random.new(seed)
  pan = List.filled_by(120, i => vec3(F64((75 - i).clamp(10, 20)), 0.0, 0.0))
  filmed = jittered(swayed(pan, 4.0, 20, edit rng), 1.0, edit rng)
  worst_lurch(filmed, List.filled_by(120, i => i == lost), 0.08, 90)
}

test "one lost frame, anywhere near a change in a slow and jittery pan, makes no lurch" {
  expect lurch_in_slow_pan(each(4, 6, 22), each(50..70)) <= 1.0
}

test "a frame lost at the height of a pan doesn't bring back the shake around it" (seed: u32) {
  var rng = random.new(seed)
  pan = List.filled_by(150, i => vec3(F64(max(0, 30 - (i - 75).abs())), 0.0, 0.0))
  seen = steadied_paces(swayed(pan, 4.0, 10, edit rng), List.filled_by(150, i => i == 75), 0.08, 90)
  expect worst_jolt(seen[..75]) < 1.0 and worst_jolt(seen[76..]) < 1.0
}

// Steadies an even pan, which is often at rest, with a sway of up to two seconds and a tremor.
// Returns how far the picture then gets from that pan, as a multiple of how far it was filmed.
fn widening(seed: u32, stretches: Int, smoothing: Int) -> F64 {
  var rng = random.new(seed), is_lost = List.filled(240, false)
  (size, period) = (3.0 + 30.0 * rng.float(), 6.0 + 50.0 * rng.float())
  (tremor, tremor_period) = (0.3 * size * rng.float(), 3.0 + 7.0 * rng.float())
  (heading, phase) = (any_heading(0.0, edit rng), tau * rng.float())
  sway = List.filled_by(241, i => {
    at = tau * F64(i)
    heading * (size * (phase + at / period).sin() + tremor * (at / tremor_period).sin())
  })

  for _ in 0..stretches {
    first = rng.below(240)
    for edit frame in is_lost[first..min(first + rng.between(1, 100), 240)] { frame = true }
  }

  // A sway that's slower than this isn't known to be shake on top of a pan.
  pan = any_heading(0.0, edit rng) * if period < 30.0 and rng.chance(0.3) { 10.0 } else { 0.0 }
  filmed = List.filled_by(240, i => pan + sway[i + 1] - sway[i])

  // Where the steadied picture begins isn't known here, so this measures the whole width.
  var seen: List<Vec3<F64>> = [Vec3.zero()]
  for i, pace in steadied_paces(filmed, is_lost, 0.08, smoothing) {
    seen.push(seen[i] + pace - pan)
  }

  width(seen, heading) / width(sway, heading)
}

fn width(places: [Vec3<F64>], heading: Pace) -> F64 {
  along = places.map(place => place.dot(heading)).sorted_by(x => x)
  along[along.size - 1] - along[0]
}

test "whichever stretches are lost, a sway isn't drawn out into a pan" (seed: u32) {
  expect widening(seed, each(1, 3), each(90, 180)) <= 2.0
}

test "a shot that goes nowhere doesn't glide around a long flagged stretch" {
  (first, count) = each((116, 60), (each(100..140), each(30, 60, 90)))
  left = List.filled_by(301, i => {
    12.0 * (tau * F64(i) / 16.0).sin() + 2.0 * (tau * F64(i) / 5.0).sin()
  })

  // These few exact tracks give the same moves as the whole grid, and sooner.
  starts = starts_over(ordinary).chunks(16).map(chunk => chunk[chunk.size / 3])
  var clip = Clip.new(1920, 1080, 1)
  for i in 1..=300 {
    shift = vec2(left[i - 1] - left[i], 0.0)
    is_lost = first <= i < first + count
    clip.add_frame(if is_lost { [] } else { exact_tracks(Slide { shift }, starts) })
  }

  plan = clip.steady(0.08, 90)
  for i, offset in offsets(plan) {
    expect plan.frames[i].status.is_flagged() == (first <= i < first + count)
    expect (vec2(left[i], 0.0) + offset).length() <= 30.0
  }
}

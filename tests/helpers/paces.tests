// Draws pans and shakes, and steadies them. It gives a clip its exact moves and no tracks, for the
// tests that are about what's made of the lost ones.

import math { tau }
import random
import vectors { Vec3, vec3 }
import /motion { Motion }
import /steady { clip_of_moves }
import ./geometry { hd, hd_center, source, turned }

// How far a camera moves in one frame: its shift across, its shift down, and its roll times the
// frame's radius. So all three are in pixels.
pub type Pace = Vec3<F64>

// Returns the pace into each frame but the first, once a clip with the given ones is steadied.
pub fn steadied_paces(paces: [Pace], is_lost: [Bool], edge: F64, smoothing: Int) -> List<Pace> {
  radius = hd.radius()
  var moves = List<Motion?>(), places: List<Vec3<F64>> = [Vec3.zero()]
  for i, pace in paces {
    places.push(places[i] + pace)
    move = Motion.of(pace.z / radius, 1.0, turned(-pace.xy(), places[i + 1].z / radius))
    moves.push(if is_lost[i] { none } else { move })
  }

  for i, frame in clip_of_moves(hd, moves).steady(edge, smoothing).frames {
    t = frame.transform
    shift = source(t, hd_center) - hd_center
    places[i] = places[i] + Vec3.of(turned(shift, -places[i].z / radius), -t.yx.asin() * radius)
  }

  List.filled_by(paces.size, i => places[i + 1] - places[i])
}

pub fn any_heading(roll_chance: F64, edit rng: random.Rng) -> Pace {
  angle = tau * rng.float()
  if rng.chance(roll_chance) { vec3(0.0, 0.0, 1.0) } else { vec3(angle.cos(), angle.sin(), 0.0) }
}

// A pan, a tilt, a roll or a slanting pan, which speeds up evenly, may hold its pace, and slows
// down evenly. It may be under way when the clip starts or ends.
pub fn any_pan(edit rng: random.Rng) -> List<Pace> {
  headings = [vec3(1.0, 0.0, 0.0), vec3(0.0, 1.0, 0.0), vec3(0.0, 0.0, 1.0), vec3(-0.8, 0.6, 0.0)]
  top = headings[rng.below(4)] * (5.0 + 75.0 * rng.float())
  (start, rise, fall) = (rng.between(-20, 80), rng.between(5, 40), rng.between(5, 40))
  end = start + rise + rng.below(2) * rng.below(40) + fall
  List.filled_by(120, i => {
    top * min(F64(i - start) / F64(rise), F64(end - i) / F64(fall)).clamp(0.0, 1.0)
  })
}

// Adds a sway of `period` frames, which changes the pace by up to `size` pixels.
pub fn swayed(paces: [Pace], size: F64, period: Int, edit rng: random.Rng) -> List<Pace> {
  (phase, slant) = (tau * rng.float(), tau * rng.float())
  List.filled_by(paces.size, i => {
    paces[i]
      + vec3(slant.cos(), slant.sin(), 0.0) * (size * (phase + tau * F64(i) / F64(period)).sin())
  })
}

// Adds a random jitter of about `size` pixels, either to where the camera points or to its pace.
pub fn jittered(paces: [Pace], size: F64, edit rng: random.Rng) -> List<Pace> {
  offsets = List.filled_by(paces.size + 1, _ => vec3(rng.normal(), rng.normal(), 0.0) * size)
  comes_back = rng.chance(0.5)
  List.filled_by(paces.size, i => {
    paces[i] + offsets[i + 1] - if comes_back { offsets[i] } else { Vec3.zero() }
  })
}

pub type Shake = walking | swaying | rough_in_part

pub fn with_shake(paces: [Pace], shake: Shake, edit rng: random.Rng) -> List<Pace> {
  match shake {
    :walking => jittered(swayed(paces, 4.0, rng.between(6, 30), edit rng), 1.0, edit rng)
    :swaying => {
      sway = swayed(paces, 2.0 + 18.0 * rng.float(), rng.between(6, 40), edit rng)
      jittered(sway, rng.float(), edit rng)
    }
    :rough_in_part => {
      calm = jittered(swayed(paces, 3.0, rng.between(6, 40), edit rng), 0.2, edit rng)
      rough = jittered(swayed(paces, 12.0, 15, edit rng), 3.0, edit rng)
      (start, end) = (rng.below(paces.size), rng.below(paces.size))
      List.filled_by(paces.size, i => if (i < start) == (i < end) { calm[i] } else { rough[i] })
    }
  }
}

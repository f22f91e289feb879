// Tracks that agree are `tracked`, wherever they are and through any lens, unless they're all in
// one patch. These use only what a caller can, and consensus.tests has drawn frames.

import random
import vectors { vec2 }
import /motion { Point, Track }
import /steady { Clip, Status }
import ./helpers/camera { Camera, facing, ordinary, turning_path }
import ./helpers/scene { Scene, starts_over, unflagged_plan, wobbling }
import ./helpers/tracking { Slide, exact_tracks, grid }

fn status_of(tracks: [Track], seed: Int) -> Status {
  var clip = Clip.new(1920, 1080, u64(seed))
  clip.add_frame(tracks)
  clip.steady(0.08, 90).frames[1].status
}

// 144 starts on one detailed patch, and 96 all over the frame.
const on_patch = grid(vec2(1500.0, 100.0), vec2(15.0, 15.0), 12, 12)
const all_over = grid(vec2(80.0, 50.0), vec2(160.0, 140.0), 12, 8)

fn rounded(tracks: [Track]) -> List<Track> {
  tracks.map(track => Track { ..track, after: track.after.map(x => x.round()) })
}

test "tracks that agree all over the frame aren't clustered, though most are on one patch" {
  slide = Slide { shift: vec2(3.0, 2.0), angle: 0.002 }
  tracks = rounded(exact_tracks(slide, all_over + on_patch))
  seed = each(1..=100)
  expect status_of(tracks, seed) == :tracked
  expect status_of(tracks[96..], seed) == :too_clustered
}

test "a shaky walk with most tracks on one patch has no frame flagged, and loses its shake" {
  var rng = random.new(1)
  walk = Scene { path: wobbling(turning_path(300, 0.0, 0.0), 4.0) }
  is_rounded = each(false, true)
  clip = walk.film_with(1, frame => {
    tracks = walk.tracks_into(frame, all_over + on_patch, edit rng)
    if is_rounded { rounded(tracks) } else { tracks }
  })

  expect walk.shake(unflagged_plan(clip)) <= if is_rounded { 0.8 } else { 0.1 }
}

// The patch and some other tracks move alike, and a stray one doesn't.
fn status_beside_patch(others: [Point], has_stray: Bool, seed: Int) -> Status {
  var tracks = exact_tracks(Slide { shift: vec2(3.0, 2.0) }, on_patch + others)
  if has_stray {
    tracks.push(Track { before: vec2(900.0, 600.0), after: vec2(960.0, 600.0) })
  }

  status_of(tracks, seed)
}

test "it takes three tracks near a patch to lift its flag, or two if there's no stray" {
  (near, seed) = ([vec2(1200.0, 200.0), vec2(1600.0, 600.0), vec2(1300.0, 500.0)], each(1..=20))
  expect status_beside_patch(near[..2], has_stray: true, seed: seed) == :too_clustered
  expect status_beside_patch(near, has_stray: true, seed: seed) == :tracked
  expect status_beside_patch(near[..2], has_stray: false, seed: seed) == :tracked
}

test "one track that's far enough from a patch lifts its flag, even beside a stray" {
  expect status_beside_patch([vec2(200.0, 200.0)], has_stray: true, seed: each(1..=20)) == :tracked
}

test "a swing through a wide lens is tracked by the trees at its two sides" {
  var rng = random.new(1)
  camera = Camera { ..ordinary, focal_length: 806.0 }
  starts = [30.0, 1769.0].flat_map(x => grid(vec2(x, 120.0), vec2(60.0, 60.0), 3, 15))
  swing = Scene { camera, path: [facing(0.0, 0.0, camera), facing(0.0, 2.0, camera)] }
  expect status_of(swing.tracks_into(1, starts, edit rng), each(1..=100)) == :tracked
}

test "a swing through a wide lens is clustered in one corner, and tracked in two" {
  var rng = random.new(1)
  camera = Camera { ..ordinary, focal_length: 806.0 }
  swing = Scene { camera, path: [facing(0.0, 0.0, camera), facing(0.0, 2.0, camera)] }
  corner = grid(vec2(20.0, 20.0), vec2(15.0, 15.0), 10, 10)
  opposite = corner.map(start => vec2(1919.0, 1079.0) - start)

  seed = each(1..=20)
  expect status_of(swing.tracks_into(1, corner, edit rng), seed) == :too_clustered
  expect status_of(swing.tracks_into(1, corner + opposite, edit rng), seed) == :tracked
}

test "an upright pan is steadied by tracks along its top and bottom" {
  var rng = random.new(1)
  camera = Camera { width: 1080, height: 1920, focal_length: 540.0 / 32.5.to_radians().tan() }
  scene = Scene {
    camera,
    path: wobbling(turning_path(180, 1.0, 0.0, camera), 2.5, camera),
    noise: 0.3,
  }

  clip = scene.film_with(1, frame => {
    starts = List.filled_by(200, _ => {
      vec2(1079.0 * rng.float(), 191.0 * rng.float() + if rng.chance(0.5) { 1728.0 } else { 0.0 })
    })

    scene.tracks_into(frame, starts, edit rng)
  })

  expect scene.shake(unflagged_plan(clip)) <= 2.5 / 10.0
}

test "a zoom that doesn't quite halve or double the picture is tracked" {
  (center, zoom) = (ordinary.center(), each(0.51, 1.99))
  tracks =
    starts_over(ordinary).map(before => Track { before, after: center + (before - center) * zoom })
  expect status_of(tracks, 1) == :tracked
}

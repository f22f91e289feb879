// Films a scene with a camera that may be tilted, and may travel over flat ground, and measures how
// the steadied picture moves.

import random
import vectors { vec2, vec3 }
import /motion { Point, Track }
import /steady { Clip, Plan }
import ./camera { Camera, Pose, ordinary, shaken }
import ./geometry { source }
import ./tracking { Area, grid }

// Points below the horizon are on the ground, 1.5 m down, and the rest are too far off to move as
// the camera travels. It goes ahead at `speed` meters a second, and takes 30 frames in each.
pub data Scene { camera: Camera = ordinary, path: List<Pose>, speed: F64 = 0.0, noise: F64 = 0.0 }

// Returns a start every 120 pixels.
pub fn starts_over(camera: Camera) -> List<Point> {
  grid(vec2(60.0, 60.0), vec2(120.0, 120.0), (camera.width + 59) / 120, (camera.height + 59) / 120)
}

pub fn any_starts(edit rng: random.Rng) -> List<Point> {
  Area { corner: vec2(0.0, 0.0), size: vec2(1919.0, 1079.0) }.any_points(200, edit rng)
}

pub fn Scene.tracks_into(self, frame: Int, starts: [Point], edit rng: random.Rng) -> List<Track> {
  starts.map(before => {
    ray = @camera.ray(@path[frame - 1], before)
    nearer = ray - vec3(0.0, 0.0, @speed / 30.0 * max(ray.y, 0.0) / 1.5)
    noise = vec2(rng.normal(), rng.normal()) * @noise
    Track { before, after: @camera.pixel(@path[frame], nearer) + noise }
  })
}

pub fn Scene.film_with(self, seed: u64, tracks_into: fn(Int) -> List<Track>) -> Clip {
  var clip = Clip.new(@camera.width, @camera.height, seed)
  for frame in 1..@path.size { clip.add_frame(tracks_into(frame)) }
  clip
}

pub fn Scene.film(self, seed: u64 = 1) -> Clip {
  var rng = random.new(seed)
  @film_with(seed, frame => @tracks_into(frame, starts_over(@camera), edit rng))
}

pub fn unflagged_plan(clip: Clip) -> Plan {
  plan = clip.steady(0.08, 90)
  expect plan.frames.all(frame => not frame.status.is_flagged())
  plan
}

// Returns how far each frame's center is moved.
pub fn offsets(plan: Plan, camera: Camera = ordinary) -> List<Point> {
  plan.frames.map(frame => source(frame.transform, camera.center()) - camera.center())
}

// Expects that no frame of a shot is flagged, held back or moved by over some pixels, and that the
// least edge will do.
pub fn expect_left_as_filmed(clip: Clip, pixels: F64) {
  plan = unflagged_plan(clip)
  expect largest(offsets(plan)) <= pixels and not plan.frames.any(frame => frame.is_held_back)
  expect clip.needed_edges(90) == [some(0.01)]
}

// Returns each change in the pace of the steadied picture's center. An even walk adds the same to
// every pace, so this leaves it out.
pub fn Scene.jolts(self, plan: Plan) -> List<Point> {
  center = @camera.center()
  paces = List.filled_by(@path.size - 1, i => {
    (from, to) = (plan.frames[i].transform, plan.frames[i + 1].transform)
    moved = @camera.pixel(@path[i + 1], @camera.ray(@path[i], source(from, center)))
    (moved - source(to, center)).rotate(vec2(to.xx, to.xy))
  })

  List.filled_by(paces.size - 1, i => paces[i + 1] - paces[i])
}

pub fn largest(pairs: [Point]) -> F64 {
  pairs.map(pair => pair.length()).max() else panic("no frames")
}

pub fn Scene.shake(self, plan: Plan) -> F64 {
  jolts = @jolts(plan)
  (jolts.sum(jolt => jolt.length_squared()) / F64(jolts.size)).sqrt()
}

// Adds a walker's wobble to a path, so that it's filmed with that many pixels of shake.
pub fn wobbling(path: [Pose], shake: F64, camera: Camera = ordinary) -> List<Pose> {
  var rng = random.new(1)
  scene = Scene { camera, path: shaken(path, edit rng) }

  // Scene.shake measures a plan. At an edge of 0 nothing is steadied, whatever the tracks are, so
  // this one shows the path as it was filmed, and needs none.
  unsteadied = scene.film_with(1, _ => []).steady(0.0, 90)
  share = shake / scene.shake(unsteadied)
  List.filled_by(path.size, i => Pose {
    aim: path[i].aim.mix(scene.path[i].aim, share),
    roll: path[i].roll + scene.path[i].roll * share,
  })
}

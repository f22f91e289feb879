// Steadies an invented film of three shots: standing, a walk with a pan and a bus, and a run.
#include <algorithm>
#include <cstdio>

#include "footage.hpp"
#include "steady.hpp"

int main() {
  const int walk = 90, run = 300;  // The frames after the two cuts.
  footage::Path path = footage::walk(walk, 0, /*roughness=*/0.2);
  for (const footage::Camera &camera : footage::walk(run - walk, 6.0)) path.push_back(camera);
  for (const footage::Camera &camera : footage::walk(120, 0, 7)) path.push_back(camera);

  steady::Clip clip(footage::width, footage::height, /*seed=*/1);
  footage::Tracker tracker;
  for (int i = 1; i < int(path.size()); i++) {
    if (i == walk || i == run) {
      clip.add_frame_after_cut();
      continue;
    }

    tracker.on_bus = 150 <= i && i < 240 ? 80 : 0;
    tracker.points = i == 45 ? 3 : 200;
    clip.add_frame(tracker.track(path[i - 1], path[i]));
  }

  const int smoothing = 90, block_size = 16;  // The encoder takes multiples of 16 pixels.
  steady::Plan plan = clip.steady(/*edge=*/0.08, smoothing, block_size);
  std::vector<std::optional<double>> edges = clip.needed_edges(smoothing, block_size);

  std::printf("at one size, keeping %d x %d pixels\n", int(plan.crop.width), int(plan.crop.height));
  for (std::size_t i = 0; i < plan.frames.size(); i++) {
    if (plan.frames[i].is_flagged()) std::printf("frame %zu had too little to go on\n", i);
  }

  footage::Path seen = footage::as_seen(path, plan);
  for (std::size_t i = 0; i < plan.shots.size(); i++) {
    const steady::Shot &shot = plan.shots[i];
    int first = shot.first_frame, last = first + shot.frame_count - 1;
    int held_back = std::count_if(plan.frames.begin() + first, plan.frames.begin() + last + 1,
                                  [](const steady::Frame &frame) { return frame.is_held_back; });

    std::printf("frames %d to %d\n", first, last);
    std::printf("  keeping %d x %d pixels\n", int(shot.crop.width), int(shot.crop.height));
    std::printf("  shake: %.2f before, %.2f after\n", shake(path, first, last),
                shake(seen, first, last));
    if (edges[i]) {
      std::printf("  %d held back, and needs an edge of %.2f\n", held_back, *edges[i]);
    } else {
      std::printf("  %d held back, and no edge up to 0.25 is enough\n", held_back);
    }
  }

  std::printf("the walk's pan: %.0f pixels meant, %.0f kept\n", 6.0 * (run - 1 - walk),
              (seen[run - 1].aim - seen[walk].aim).real());
}

// Steadies ten invented seconds: a walk with a pan, a bus that crosses it, and a cut.
#include <cstdio>

#include "footage.hpp"
#include "steady.hpp"

int main() {
  const int cut = 210;
  footage::Path path = footage::walk(cut, 6.0);
  for (const footage::Camera &camera : footage::walk(90)) path.push_back(camera);

  steady::Clip clip(footage::width, footage::height, /*seed=*/1);
  footage::Tracker tracker;
  for (int i = 1; i < int(path.size()); i++) {
    tracker.on_bus = 60 <= i && i < 150 ? 80 : 0;
    tracker.points = i == cut ? 3 : 200;
    clip.add_frame(tracker.track(path[i - 1], path[i]));
  }

  steady::Plan plan = clip.steady(/*edge=*/0.08);

  std::printf("keeping %d x %d pixels\n", int(plan.crop.width), int(plan.crop.height));
  for (std::size_t i = 0; i < plan.frames.size(); i++) {
    if (plan.frames[i].is_flagged()) std::printf("frame %zu had too little to go on\n", i);
  }

  footage::Path seen = footage::as_seen(path, plan);
  std::printf("shake: %.2f before, %.2f after\n", shake(path, 0, cut - 1), shake(seen, 0, cut - 1));
  std::printf("pan: %.0f pixels meant, %.0f kept\n", 6.0 * (cut - 1),
              (seen[cut - 1].aim - seen[0].aim).real());
}

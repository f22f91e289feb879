// Tests the built library from C++, on tracks that are invented from known camera moves.
#include <algorithm>
#include <atomic>
#include <climits>
#include <cstdio>
#include <cstdlib>
#include <cstring>
#include <future>

#include "footage.hpp"
#include "steady.hpp"

using namespace footage;

static int failures = 0;

#define EXPECT(condition) \
  ((condition) ? 0 : (std::printf("line %d: expected %s\n", __LINE__, #condition), ++failures))

template <class Error, class Call>
static bool throws(Call call) {
  try {
    call();
  } catch (const Error &) {
    return true;
  }

  return false;
}

// Tracks a path. `adjust` may change the tracker before each frame.
template <class Adjust>
static steady::Clip film(const Path &path, Adjust adjust, std::uint64_t seed = 1) {
  steady::Clip clip(width, height, seed);
  Tracker tracker;
  for (int i = 1; i < int(path.size()); i++) {
    adjust(i, tracker);
    clip.add_frame(tracker.track(path[i - 1], path[i]));
  }

  return clip;
}

static void as_it_is(int, Tracker &) {}

static std::vector<int> flagged(const steady::Plan &plan) {
  std::vector<int> frames;
  for (int i = 0; i < int(plan.frames.size()); i++) {
    if (plan.frames[i].is_flagged()) frames.push_back(i);
  }

  return frames;
}

// Returns how close any corner of the crop comes to the frame's edge. It's negative if one is past.
static double clearance(const steady::Plan &plan) {
  double least = INFINITY;
  for (const steady::Frame &frame : plan.frames) {
    for (auto x : {plan.crop.left, plan.crop.left + plan.crop.width - 1}) {
      for (auto y : {plan.crop.top, plan.crop.top + plan.crop.height - 1}) {
        steady::Point at = frame.source({double(x), double(y)});
        if (std::isnan(at.x + at.y)) return -INFINITY;
        least = std::min({least, at.x, at.y, width - 1 - at.x, height - 1 - at.y});
      }
    }
  }

  return least;
}

// Returns just one shot's frames, with its own crop.
static steady::Plan only(const steady::Shot &shot, const steady::Plan &plan) {
  auto first = plan.frames.begin() + shot.first_frame;
  return {shot.crop, {first, first + shot.frame_count}, {}};
}

static bool is_identical(const steady::Plan &a, const steady::Plan &b) {
  auto is_same = [](const steady::Frame &x, const steady::Frame &y) {
    return x.status == y.status && x.is_held_back == y.is_held_back &&
           !std::memcmp(&x.transform, &y.transform, sizeof x.transform);
  };

  return std::equal(a.frames.begin(), a.frames.end(), b.frames.begin(), b.frames.end(), is_same);
}

static void a_walk_is_steadied_and_its_pan_survives() {
  for (Point pan : {Point{0, 0}, Point{2, 0}, Point{-15, 4}, Point{60, 0}}) {
    Path path = walk(300, pan);
    steady::Plan plan = film(path, as_it_is).steady(0.08);
    Path seen = as_seen(path, plan);

    EXPECT(plan.frames.size() == 300 && flagged(plan).empty());
    EXPECT(shake(seen, 0, 299) < shake(path, 0, 299) / 20);
    EXPECT(std::abs(seen[299].aim - seen[0].aim - pan * 299.0) < 25);
    for (int i = 30; i < 270; i++) EXPECT(std::abs(seen[i + 1].aim - seen[i].aim - pan) < 0.6);
  }
}

static void a_zoom_survives() {
  Path path = walk(300);
  for (int i = 0; i < 300; i++) path[i].zoom = std::pow(1.002, i);
  Path seen = as_seen(path, film(path, as_it_is).steady(0.08));

  EXPECT(shake(seen, 0, 299) < shake(path, 0, 299) / 20);
  for (int i = 0; i < 300; i++) EXPECT(std::abs(seen[i].zoom - path[i].zoom) < 1e-9);
}

static void a_street_with_depth_is_steadied() {
  Path path = walk(300);
  auto forward = [](int, Tracker &tracker) { tracker.step = 0.05, tracker.on_bus = 60; };
  steady::Plan plan = film(path, forward).steady(0.08);

  EXPECT(flagged(plan).empty());
  EXPECT(shake(as_seen(path, plan), 0, 299) < shake(path, 0, 299) / 10);
}

static void a_bus_does_not_drag_the_picture() {
  Path path = walk(240, 3.0);
  Path without = as_seen(path, film(path, as_it_is).steady(0.08));
  for (double speed : {4.0, -25.0, 120.0}) {
    // The bus enters, comes to have 98 of the 200 points, and leaves.
    auto cross = [&](int frame, Tracker &tracker) {
      tracker.on_bus = std::clamp(180 - 3 * std::abs(frame - 120), 0, 98);
      tracker.bus_speed = speed;
    };

    steady::Plan plan = film(path, cross).steady(0.08);
    Path with = as_seen(path, plan);
    EXPECT(flagged(plan).empty());
    for (int i = 0; i < 240; i++) EXPECT(std::abs(with[i].aim - without[i].aim) < 1);
  }
}

static void no_corner_is_blank_though_shake_has_to_stay() {
  Path path = walk(200, 5.0, /*roughness=*/12);
  steady::Clip clip = film(path, as_it_is);
  double shake_left = shake(path, 0, 199);
  for (double edge : {0.002, 0.02, 0.1}) {
    steady::Plan plan = clip.steady(edge);
    EXPECT(0 <= clearance(plan) && clearance(plan) < 1);

    // Each larger crop takes out more.
    double with_this_crop = shake(as_seen(path, plan), 0, 199);
    EXPECT(with_this_crop < shake_left);
    shake_left = with_this_crop;
  }

  EXPECT(clearance(clip.steady(0)) == 0 && clearance(clip.steady(0.499)) >= 0);
}

static void the_next_shot_does_not_inherit_a_pan() {
  Path path = walk(120, 20.0);
  for (const Camera &camera : walk(120)) path.push_back(camera);

  // Across the cut, a tracker either loses its points or matches them to anything.
  for (bool loses_points : {true, false}) {
    auto cut = [&](int frame, Tracker &tracker) {
      tracker.points = frame == 120 && loses_points ? 2 : 200;
      tracker.noise = frame == 120 ? 200 : 0.3;
    };

    steady::Plan plan = film(path, cut).steady(0.08);
    Path seen = as_seen(path, plan);
    EXPECT(flagged(plan) == std::vector<int>{120});
    EXPECT(shake(seen, 120, 239) < shake(path, 120, 239) / 20);
    for (int i = 90; i < 119; i++) EXPECT(std::abs(seen[i + 1].aim - seen[i].aim - 20.0) < 1.5);
    for (int i = 120; i < 150; i++) EXPECT(std::abs(seen[i + 1].aim - seen[i].aim) < 1.5);
  }
}

static void blur_at_each_footfall_does_not_bring_the_sway_back() {
  Path path = walk(300, 5.0);
  auto blur = [](int frame, Tracker &tracker) { tracker.points = frame % 15 == 0 ? 0 : 200; };
  steady::Plan plan = film(path, blur).steady(0.08);
  Path seen = as_seen(path, plan);

  EXPECT(flagged(plan).size() == 19);
  for (int i = 45; i < 255; i++) {
    // A flagged frame keeps its own shake, and gains next to none.
    double own = plan.frames[i].is_flagged() ? std::abs(path[i].aim - path[i - 1].aim - 5.0) : 0;
    EXPECT(std::abs(seen[i].aim - seen[i - 1].aim - 5.0) < own + 1);
  }
}

static std::vector<steady::Track> grid_into(const Path &path, int i) {
  return grid([&](Point start) { return path[i].to_frame(path[i - 1].to_scene(start)); });
}

// Steadies a path whose tracks are exact, apart from some frames that have none.
static Path seen_without(const Path &path, const std::vector<int> &lost) {
  steady::Clip clip(width, height, 1);
  for (int i = 1; i < int(path.size()); i++) {
    bool is_lost = std::count(lost.begin(), lost.end(), i) > 0;
    clip.add_frame(is_lost ? std::vector<steady::Track>{} : grid_into(path, i));
  }

  steady::Plan plan = clip.steady(0.08);
  EXPECT(flagged(plan) == lost && clearance(plan) >= 0);
  return as_seen(path, plan);
}

static void lost_frames_add_no_lurch_to_a_pan() {
  std::vector<std::vector<int>> choices = {
      {75}, {70, 72}, {66, 68, 70, 72}, {70, 71, 72, 73, 74, 75, 76, 77, 78, 79, 80}};
  for (Point heading : {Point{1, 0}, Point{0, 1}}) {
    auto peak = [&](int i) { return heading * (4.0 * std::max(0, 15 - std::abs(i - 75))); };
    Path path = slide(150, peak);
    for (const auto &lost : choices) EXPECT(worst_jolt(seen_without(path, lost), 1, 150) <= 10);
  }
}

static void a_mostly_lost_pan_does_not_stall_where_it_is_tracked() {
  Path path = slide(160, [](int i) { return 61 <= i && i <= 100 ? 70.0 : 0.0; });
  std::vector<int> lost;
  for (int i = 61; i <= 100; i++) {
    if (i != 70 && i != 80 && i != 90) lost.push_back(i);
  }

  EXPECT(worst_jolt(seen_without(path, lost), 61, 100) <= 10);
}

static void both_shots_keep_their_pace_at_a_cut() {
  Path path = slide(239, [](int i) { return i < 120 ? 20.0 : 0.0; });
  std::mt19937 rng(1);
  std::uniform_real_distribution<double> unit;
  auto anywhere = [&](Point) { return Point{(width - 1) * unit(rng), (height - 1) * unit(rng)}; };
  steady::Clip clip(width, height, 1);
  for (int i = 1; i <= 239; i++) clip.add_frame(i == 120 ? grid(anywhere) : grid_into(path, i));

  steady::Plan plan = clip.steady(0.08);
  Path seen = as_seen(path, plan);
  EXPECT(flagged(plan) == std::vector<int>{120});
  for (int i = 1; i <= 239; i++) EXPECT(i == 120 || std::abs(pace(seen, i) - pace(path, i)) <= 1.5);
}

static void a_marked_cut_begins_a_shot() {
  Path path = walk(60, 20.0);
  steady::Clip clip = film(path, as_it_is);
  steady::Plan alone = clip.steady(0.08);
  clip.add_frame_after_cut();
  Tracker tracker;
  for (int i = 1; i < 60; i++) clip.add_frame(tracker.track(path[i - 1], path[i]));

  steady::Plan plan = clip.steady(0.08), twice = alone;
  twice.frames.insert(twice.frames.end(), alone.frames.begin(), alone.frames.end());
  EXPECT(is_identical(plan, twice) && plan.shots.size() == 2);
  EXPECT(plan.shots.at(1).first_frame == 60 && plan.shots.at(1).frame_count == 60);
}

// Films a walk of each roughness, with a marked cut between each two.
static steady::Clip film_shots(int frames, const std::vector<double> &roughnesses) {
  steady::Clip clip(width, height, 1);
  Tracker tracker;
  tracker.points = 30;
  for (std::size_t shot = 0; shot < roughnesses.size(); shot++) {
    if (shot > 0) clip.add_frame_after_cut();
    Path path = walk(frames, 0, roughnesses[shot]);
    for (int i = 1; i < frames; i++) clip.add_frame(tracker.track(path[i - 1], path[i]));
  }

  return clip;
}

static void a_calmer_shot_keeps_more_of_the_picture() {
  steady::Plan plan = film_shots(120, {0.2, 1, 8}).steady(0.08);
  auto kept = [](steady::Rect crop) { return double(crop.width * crop.height) / (width * height); };
  EXPECT(kept(plan.shots.at(0).crop) > 0.97 && kept(plan.shots.at(1).crop) > 0.9);
  EXPECT(kept(plan.shots.at(2).crop) < 0.72);
  for (const steady::Shot &shot : plan.shots) {
    EXPECT(0 <= clearance(only(shot, plan)) && clearance(only(shot, plan)) < 1.1);
  }
}

static bool holds_back(const steady::Plan &plan, int shot) {
  std::vector<steady::Frame> frames = only(plan.shots.at(shot), plan).frames;
  return std::any_of(frames.begin(), frames.end(), [](auto &frame) { return frame.is_held_back; });
}

static void the_edge_holds_back_a_run_and_not_a_walk() {
  steady::Plan plan = film_shots(120, {1, 6}).steady(0.08);
  EXPECT(!holds_back(plan, 0) && holds_back(plan, 1) && flagged(plan).empty());
}

static void each_shot_says_what_edge_it_needs() {
  steady::Clip clip = film_shots(120, {0.2, 6, 30});
  auto ask = [&] { return clip.needed_edges(); };
  auto meanwhile = std::async(std::launch::async, ask);
  std::vector<std::optional<double>> edges = ask();
  EXPECT(edges == meanwhile.get());
  EXPECT(edges.size() == 3 && edges[0] == 0.01 && edges[2] == std::nullopt);

  double for_the_run = edges.at(1).value();
  EXPECT(!holds_back(clip.steady(for_the_run), 1));
  EXPECT(holds_back(clip.steady(for_the_run - 0.01), 1));
}

static void each_crop_is_in_whole_blocks() {
  steady::Clip clip = film_shots(120, {0.2, 1, 8});
  EXPECT(is_identical(clip.steady(0.08, 90, 1), clip.steady(0.08)));
  for (int block : {2, 16, 64}) {
    auto is_whole = [&](steady::Rect crop) {
      return crop.width % block == 0 && crop.height % block == 0;
    };

    steady::Plan plan = clip.steady(0.08, 90, block);
    EXPECT(is_whole(plan.crop) && clearance(plan) >= 0 && plan.shots.size() == 3);
    for (const steady::Shot &shot : plan.shots) {
      EXPECT(is_whole(shot.crop) && clearance(only(shot, plan)) >= 0);
    }
  }
}

static void a_larger_block_needs_a_wider_edge() {
  steady::Clip clip = film_shots(120, {6});
  double edge = clip.needed_edges(90, 64).at(0).value();
  EXPECT(edge > clip.needed_edges().at(0).value());
  EXPECT(!holds_back(clip.steady(edge, 90, 64), 0));
  EXPECT(holds_back(clip.steady(edge - 0.01, 90, 64), 0));
}

// Steadies a pinhole's turn, in which no frame may be flagged. A bus fills the frame below y = 700.
static Path seen_turning(const Path &path, double bus_speed = 0) {
  steady::Clip clip(width, height, 1);
  for (int i = 1; i < int(path.size()); i++) {
    clip.add_frame(grid([&](Point start) {
      return pinhole::follow(path[i - 1], path[i], start) + (start.imag() > 700 ? bus_speed : 0);
    }));
  }

  steady::Plan plan = clip.steady(0.08);
  EXPECT(flagged(plan).empty() && clearance(plan) >= 0);
  return pinhole::as_seen(path, plan);
}

static Path shaky_turn(double degrees_a_frame) {
  auto degrees = [&](int i) { return degrees_a_frame * i + 0.25 * std::sin(tau * i / 10); };
  return pinhole::turn(120, degrees);
}

static void a_brisk_quarter_turn_is_tracked() {
  auto degrees = [](int i) { return 45 * (1 - std::cos(tau * std::clamp(i - 60, 0, 45) / 90)); };
  EXPECT(worst_jolt(seen_turning(pinhole::turn(165, degrees)), 1, 165) <= 10);
}

static void the_shake_comes_off_a_brisk_turn() {
  Path path = shaky_turn(3), seen = seen_turning(path);
  double mean_pace = 0;
  for (int i = 1; i <= 120; i++) mean_pace += pace(seen, i) / 120;

  EXPECT(typical_jolt(path) > 1.6 && typical_jolt(seen) <= 0.8);
  EXPECT(std::abs(mean_pace - 71.8) <= 1);
}

static void a_bus_does_not_drag_a_turn() {
  Path path = shaky_turn(1), with = seen_turning(path, 25), without = seen_turning(path);
  EXPECT(typical_jolt(with) <= 0.8);
  for (int i = 0; i <= 120; i++) EXPECT(std::abs(with[i].aim - without[i].aim) <= 10);
}

static void the_export_matches_the_preview() {
  Path path = walk(120, 4.0);
  auto with_bus = [](int, Tracker &tracker) { tracker.on_bus = 70; };
  steady::Clip clip = film(path, with_bus, 7);
  steady::Plan preview = clip.steady(0.05);

  // Neither other settings in between, nor other threads at the same time, change anything.
  clip.steady(0.2, 30);
  std::vector<std::future<steady::Plan>> exports;
  for (int i = 0; i < 3; i++) {
    exports.push_back(std::async(std::launch::async, [&] { return clip.steady(0.05); }));
    exports.push_back(
        std::async(std::launch::async, [&] { return film(path, with_bus, 7).steady(0.05); }));
  }

  for (auto &each : exports) EXPECT(is_identical(each.get(), preview));
  EXPECT(!is_identical(film(path, with_bus, 8).steady(0.05), preview));
}

// Walking forward is a zoom in every frame, which over an hour comes to far more than 1e100.
static void an_hour_ends_as_steady_as_it_began() {
  const int frames = 30 * 3600;
  Path path = walk(frames, 1.0);
  auto forward = [](int, Tracker &tracker) { tracker.step = 0.05; };
  steady::Plan plan = film(path, forward).steady(0.03);
  Path seen = as_seen(path, plan);

  EXPECT(flagged(plan).empty() && clearance(plan) >= 0);
  EXPECT(shake(seen, frames - 300, frames - 1) < shake(path, frames - 300, frames - 1) / 10);
}

static void an_hour_may_have_a_cut_every_two_seconds() {
  steady::Clip clip = film_shots(60, std::vector<double>(1800, 0.8));
  steady::Plan plan = clip.steady(0.08);

  EXPECT(plan.frames.size() == 30 * 3600 && plan.shots.size() == 1800 && flagged(plan).empty());
  for (const steady::Shot &shot : plan.shots) EXPECT(clearance(only(shot, plan)) >= 0);
  EXPECT(clip.needed_edges() == std::vector<std::optional<double>>(1800, 0.02));
}

static void a_track_for_every_pixel_will_do() {
  Path path = walk(2);
  auto dense = [](int, Tracker &tracker) { tracker.points = width * height; };
  EXPECT(flagged(film(path, dense).steady(0.08)).empty());
}

static void bad_settings_throw() {
  EXPECT(throws<std::invalid_argument>([] { steady::Clip(0, height, 1); }));
  steady::Clip clip(width, height, 1);
  EXPECT(throws<std::invalid_argument>([&] { clip.steady(NAN); }));
  EXPECT(throws<std::invalid_argument>([&] { clip.steady(0.1, 1); }));
  EXPECT(throws<std::invalid_argument>([&] { clip.needed_edges(1001); }));

  clip.add_frame({});
  steady::Clip moved = std::move(clip);
  EXPECT(moved.steady(0.1).frames.at(1).status == steady::Status::too_few_points);
}

// Whether a call is refused with a message that has some words in it.
template <class Call>
static bool is_refused_with(const char *words, Call call) {
  try {
    call();
  } catch (const std::invalid_argument &error) {
    return std::strstr(error.what(), words) != nullptr;
  }

  return false;
}

static void a_refused_block_size_says_why_and_keeps_the_clip() {
  steady::Clip clip(width, height, 1), odd(853, 480, 1);
  for (int block : {0, -16, 3, 24, 128}) {
    EXPECT(is_refused_with("1, 2, 4, 8, 16, 32 or 64", [&] { clip.steady(0.08, 90, block); }));
    EXPECT(is_refused_with("1, 2, 4, 8, 16, 32 or 64", [&] { clip.needed_edges(90, block); }));
  }

  EXPECT(is_refused_with("is odd", [&] { odd.steady(0.08, 90, 2); }));
  EXPECT(is_refused_with("is odd", [&] { odd.needed_edges(90, 2); }));
  EXPECT(is_refused_with("past the frame", [&] { clip.steady(0, 90, 16); }));
  EXPECT(clip.steady(0.08, 90, 16).crop.width == 1616 && odd.steady(0.08).crop.width == 717);
}

static std::atomic<bool> is_out_of_memory;
static std::atomic<long> blocks_held, blocks_left{LONG_MAX};

static bool has_room() { return !is_out_of_memory && blocks_left-- > 0; }

static void *held(void *block) {
  blocks_held += block != nullptr;
  return block;
}

static const steady_Allocator allocator = {
    [](size_t size) { return has_room() ? held(std::malloc(size)) : nullptr; },
    [](size_t size) { return has_room() ? held(std::calloc(size, 1)) : nullptr; },
    [](void *block, size_t size) {
      if (!has_room()) return static_cast<void *>(nullptr);
      return block ? std::realloc(block, size) : held(std::malloc(size));
    },
    [](void *block) {
      blocks_held -= block != nullptr;
      std::free(block);
    },
};

static void a_lack_of_memory_throws() {
  steady::Clip clip = film(walk(10), as_it_is);
  is_out_of_memory = true;
  EXPECT(throws<std::bad_alloc>([&] { clip.steady(0.1); }));
  EXPECT(throws<std::bad_alloc>([&] { clip.needed_edges(); }));
  is_out_of_memory = false;
  EXPECT(clip.steady(0.1).frames.size() == 10);

  is_out_of_memory = true;
  EXPECT(throws<std::bad_alloc>([&] { clip.add_frame(Tracker().track({}, {})); }));
  is_out_of_memory = false;
  EXPECT(throws<std::bad_optional_access>([&] { clip.steady(0.1); }));
}

// A mark only allocates when the list of shots is full.
static void a_lack_of_memory_at_a_mark_loses_the_clip() {
  steady::Clip clip = film(walk(10), as_it_is);
  is_out_of_memory = true;
  EXPECT(throws<std::bad_alloc>([&] {
    for (int i = 0; i < 10000; i++) clip.add_frame_after_cut();
  }));

  is_out_of_memory = false;
  EXPECT(throws<std::bad_optional_access>([&] { clip.add_frame_after_cut(); }));
}

// Memory runs out at each of the calls' allocations in turn, until there's enough for them all.
static void a_lack_of_memory_leaks_none() {
  const long held_before = blocks_held;
  bool ran_out = true;
  for (long room = 0; ran_out && blocks_held == held_before; room++) {
    steady::Clip clip = film(walk(30), as_it_is);
    blocks_left = room;
    ran_out = throws<std::bad_alloc>([&] {
      clip.steady(0.1);
      clip.add_frame(Tracker().track({}, {}));
      for (int i = 0; i < 10000; i++) clip.add_frame_after_cut();
    });

    blocks_left = LONG_MAX;
  }

  EXPECT(blocks_held == held_before);
}

static void asking_keeps_the_clip_wherever_memory_runs_out() {
  steady::Clip clip = film_shots(10, {1, 3});
  const steady::Plan before = clip.steady(0.08);
  const long held_before = blocks_held;
  bool ran_out = true;
  for (long room = 0; ran_out; room++) {
    blocks_left = room;
    ran_out = throws<std::bad_alloc>([&] { clip.needed_edges(); });
    blocks_left = LONG_MAX;
    EXPECT(blocks_held == held_before && is_identical(clip.steady(0.08), before));
  }
}

int main() {
  steady_use_allocator(&allocator);
  a_walk_is_steadied_and_its_pan_survives();
  a_zoom_survives();
  a_street_with_depth_is_steadied();
  a_bus_does_not_drag_the_picture();
  no_corner_is_blank_though_shake_has_to_stay();
  the_next_shot_does_not_inherit_a_pan();
  blur_at_each_footfall_does_not_bring_the_sway_back();
  lost_frames_add_no_lurch_to_a_pan();
  a_mostly_lost_pan_does_not_stall_where_it_is_tracked();
  both_shots_keep_their_pace_at_a_cut();
  a_marked_cut_begins_a_shot();
  a_calmer_shot_keeps_more_of_the_picture();
  the_edge_holds_back_a_run_and_not_a_walk();
  each_shot_says_what_edge_it_needs();
  each_crop_is_in_whole_blocks();
  a_larger_block_needs_a_wider_edge();
  a_brisk_quarter_turn_is_tracked();
  the_shake_comes_off_a_brisk_turn();
  a_bus_does_not_drag_a_turn();
  the_export_matches_the_preview();
  an_hour_ends_as_steady_as_it_began();
  an_hour_may_have_a_cut_every_two_seconds();
  a_track_for_every_pixel_will_do();
  bad_settings_throw();
  a_refused_block_size_says_why_and_keeps_the_clip();
  a_lack_of_memory_throws();
  a_lack_of_memory_at_a_mark_loses_the_clip();
  a_lack_of_memory_leaks_none();
  asking_keeps_the_clip_wherever_memory_runs_out();
  std::printf("%d failed\n", failures);
  return failures != 0;
}

// Expects the plans that tests/pinned.tests does, bit for bit, in any floating-point mode.
// That file describes the clips. test/builds.sh runs this against each kind of build.
#include <algorithm>
#include <cfenv>
#include <cstdio>
#include <cstdlib>
#include <cstring>

#include "steady.hpp"

static steady::Track track(std::int64_t x, std::int64_t y, std::int64_t dx, std::int64_t dy) {
  steady::Point before{double(960 + x), double(540 + y)};
  return {before, {before.x + dx / 64.0, before.y + dy / 64.0}};
}

static std::int64_t draw(std::int64_t &state, int reach) {
  state = state * 48271 % 2147483647;
  return state % (2 * reach + 1) - reach;
}

static std::vector<steady::Track> tracks_into(int frame, std::int64_t &state) {
  int pan = frame < 120 ? 128 * std::max(0, 30 - std::abs(frame - 70)) : -400;
  auto across = pan + 32 * (std::abs(frame % 24 - 12) - 6) + draw(state, 100);
  auto down = draw(state, 200);
  auto roll = draw(state, 200);

  int count = frame % 29 == 0 || (200 <= frame && frame < 206) ? 5 : 40;
  int reach = frame == 160 ? 1 : 60;
  int noise = frame == 120 ? 9000 : 20;
  std::vector<steady::Track> tracks;
  for (int i = 0; i < count; i++) {
    auto x = draw(state, 16 * reach);
    auto y = draw(state, 9 * reach);
    int bus = 30 <= frame && frame < 80 && i < 17 ? 900 : 0;
    auto bend = across * x / 1400;
    auto dx = across + bus + (40 * x - roll * y + bend * x) / 1400 + draw(state, noise);
    auto dy = down + (40 * y + roll * x + bend * y) / 1400 + draw(state, noise);
    if (frame >= 80 && i % 8 == 0) dy += 500 * (i - 20);
    tracks.push_back(track(x, y, dx, dy));
  }

  return tracks;
}

static steady::Clip pinned_clip(std::uint64_t seed, bool marks_cut = false) {
  steady::Clip clip(1920, 1080, seed);
  std::int64_t state = 1;
  for (int frame = 1; frame < 240; frame++) {
    std::vector<steady::Track> tracks = tracks_into(frame, state);
    if (marks_cut && frame == 120) {
      clip.add_frame_after_cut();
    } else {
      clip.add_frame(tracks);
    }
  }

  return clip;
}

static std::int64_t in_whole_pixels(std::int64_t move) { return ((move + 32) >> 6) * 64; }

static std::vector<steady::Track> crowded_tracks_into(int frame, std::int64_t &state) {
  auto across = draw(state, 300);
  auto down = draw(state, 200);
  auto roll = draw(state, 600);
  std::vector<steady::Track> tracks;
  for (int i = 0; i < 100; i++) {
    auto x = i < 85 ? 620 + draw(state, 30) : draw(state, 960);
    auto y = i < 85 ? -360 + draw(state, 30) : draw(state, 540);
    int bus = frame >= 40 && i >= 95 ? 400 : 0;
    auto dx = in_whole_pixels(across + bus - roll * y / 1400);
    auto dy = in_whole_pixels(down + roll * x / 1400);
    tracks.push_back(track(x, y, dx, dy));
  }

  return tracks;
}

static std::vector<steady::Track> ground_tracks_into(int frame, std::int64_t &state) {
  auto across = draw(state, 300);
  auto down = draw(state, 200);
  std::vector<steady::Track> tracks;
  for (int i = 0; i < 100; i++) {
    auto x = draw(state, 960);
    auto y = draw(state, 540);
    auto below_horizon = y + 640;
    int bus = frame >= 80 && x < -400 ? 1600 : 0;
    auto dx = across + bus + x * below_horizon / 840 + draw(state, 20);
    auto dy = down + below_horizon * below_horizon / 840 + draw(state, 20);
    if (frame >= 100 && i % 8 == 0) dy += 200 * (i - 50);
    tracks.push_back(track(x, y, dx, dy));
  }

  return tracks;
}

static steady::Clip patch_and_ground_clip() {
  steady::Clip clip(1920, 1080, 1);
  std::int64_t state = 1;
  for (int frame = 1; frame < 60; frame++) clip.add_frame(crowded_tracks_into(frame, state));
  for (int frame = 60; frame < 120; frame++) clip.add_frame(ground_tracks_into(frame, state));
  return clip;
}

// This is FNV-1a.
struct Hash {
  std::uint64_t value = 0xcbf29ce484222325;

  void add(std::uint64_t word) {
    for (int i = 0; i < 8; i++) value = (value ^ (word >> 8 * i & 0xff)) * 0x100000001b3;
  }
};

static std::uint64_t digest(const steady::Plan &plan) {
  Hash hash;
  for (auto n : {plan.crop.left, plan.crop.top, plan.crop.width, plan.crop.height}) hash.add(n);
  for (const steady::Frame &frame : plan.frames) {
    std::uint64_t words[6];
    std::memcpy(words, &frame.transform, sizeof words);
    for (std::uint64_t word : words) hash.add(word);
    hash.add(static_cast<std::uint64_t>(frame.status));
  }

  return hash.value;
}

static std::uint64_t shots_digest(const steady::Plan &plan,
                                  const std::vector<std::optional<double>> &edges) {
  Hash hash;
  for (std::size_t i = 0; i < plan.shots.size(); i++) {
    for (auto n : {plan.shots[i].crop.left, plan.shots[i].crop.top}) hash.add(n);
    std::uint64_t word;
    std::memcpy(&word, &edges.at(i).value(), sizeof word);
    hash.add(word);
  }

  for (const steady::Frame &frame : plan.frames) hash.add(frame.is_held_back);
  return hash.value;
}

static int failures = 0;

static void expect_digest(unsigned long long found, unsigned long long expected) {
  if (found == expected) return;

  std::printf("in rounding mode %d, got %016llx for %016llx\n", std::fegetround(), found, expected);
  failures++;
}

int main() {
  for (int mode : {FE_TONEAREST, FE_UPWARD, FE_DOWNWARD, FE_TOWARDZERO}) {
    std::fesetround(mode);
    steady::Clip clip = pinned_clip(7);
    expect_digest(digest(clip.steady(0.08, 90)), 0x081d2d94aff5f49a);
    expect_digest(digest(clip.steady(0.005, 20)), 0x6e99e1353c98ccc2);
    expect_digest(digest(pinned_clip(0xfedcba9876543210).steady(0.2, 1000)), 0xdcb7456a9847e408);

    steady::Clip marked = pinned_clip(7, /*marks_cut=*/true);
    steady::Plan plan = marked.steady(0.02, 90);
    expect_digest(digest(plan), 0xa1d34cea6aa9d35b);
    expect_digest(shots_digest(plan, marked.needed_edges(90)), 0xe23a764ba3fe802e);

    expect_digest(digest(patch_and_ground_clip().steady(0.08, 90)), 0x63c202eb39507cd9);
  }

  return failures != 0;
}

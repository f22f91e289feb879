// Invents point tracks from known camera moves, and measures what a viewer would see of them.
// It stands in for the video tool's decoder and tracker.
#pragma once

#include <algorithm>
#include <cmath>
#include <complex>
#include <random>
#include <vector>

#include "steady.hpp"

namespace footage {

// A point is x + iy, so that multiplying turns and zooms it.
using Point = std::complex<double>;

constexpr int width = 1920, height = 1080;
constexpr Point center{(width - 1) / 2.0, (height - 1) / 2.0};
constexpr double tau = 6.283185307179586;

struct Camera {
  Point aim;  // The point of the scene that's at the frame's center.
  double roll = 0, zoom = 1;

  Point to_frame(Point scene) const { return center + (scene - aim) * std::polar(zoom, roll); }
  Point to_scene(Point pixel) const { return aim + (pixel - center) / std::polar(zoom, roll); }
};

using Path = std::vector<Camera>;

// A walker at 30 frames a second, who bobs at each step, sways at each stride and trembles, while
// panning by `pan` pixels a frame.
inline Path walk(int frames, Point pan = 0, double roughness = 1) {
  std::mt19937 rng(1);
  std::normal_distribution<double> tremor;
  Path path;
  for (int i = 0; i < frames; i++) {
    double stride = tau * i / 31;
    Point shake{14 * std::sin(stride) + tremor(rng), 11 * std::sin(2 * stride) + tremor(rng)};
    double roll = 0.008 * std::cos(stride) + 0.001 * tremor(rng);
    path.push_back({pan * double(i) + roughness * shake, roughness * roll});
  }

  return path;
}

// Returns the distance in meters to a point that's a fraction of the way down the frame. Houses and
// trees are at any depth, and the road comes closer toward the bottom.
inline double depth(double down, double chance) {
  double house = 5 * std::pow(20.0, chance);
  return down > 0.5 ? std::min(house, 2 / (down - 0.5)) : house;
}

struct Tracker {
  int points = 200;
  double noise = 0.3;  // In pixels.
  int on_bus = 0;      // This many of the points are on a bus, in the frame's lower half.
  double bus_speed = 25;
  double step = 0;     // How far the camera walks forward each frame, in meters.
  std::mt19937 rng{2};

  std::vector<steady::Track> track(const Camera &from, const Camera &to) {
    std::uniform_real_distribution<double> unit;
    std::normal_distribution<double> normal;
    std::vector<steady::Track> tracks;
    for (int i = 0; i < points; i++) {
      bool is_on_bus = i < on_bus;
      double down = is_on_bus ? 0.5 + 0.5 * unit(rng) : unit(rng);
      Point before{(width - 1) * unit(rng), (height - 1) * down};
      Point after = to.to_frame(from.to_scene(before) + (is_on_bus ? bus_speed : 0));
      if (step != 0) after += (after - center) * step / depth(down, unit(rng));
      after += noise * Point{normal(rng), normal(rng)};
      tracks.push_back({{before.real(), before.imag()}, {after.real(), after.imag()}});
    }

    return tracks;
  }
};

// A camera that moves by `pace(i)` into each frame i, from 1 to `last`.
template <class Pace>
Path slide(int last, Pace pace) {
  Path path(1);
  for (int i = 1; i <= last; i++) path.push_back({path.back().aim + Point(pace(i))});
  return path;
}

// Returns exact tracks from a grid of points to `follow(point)`, but none that leave the frame.
template <class Follow>
std::vector<steady::Track> grid(Follow follow) {
  std::vector<steady::Track> tracks;
  for (double y = 60; y < height; y += 120) {
    for (double x = 60; x < width; x += 120) {
      Point end = follow(Point{x, y});
      if (end.real() < 0 || end.real() > width - 1) continue;
      if (end.imag() < 0 || end.imag() > height - 1) continue;
      tracks.push_back({{x, y}, {end.real(), end.imag()}});
    }
  }

  return tracks;
}

// Returns the camera that would have filmed the steadied clip.
inline Path as_seen(const Path &path, const steady::Plan &plan) {
  Path seen;
  for (std::size_t i = 0; i < path.size(); i++) {
    auto scene_at = [&](Point pixel) {
      steady::Point source = plan.frames.at(i).source({pixel.real(), pixel.imag()});
      return path[i].to_scene({source.x, source.y});
    };

    Point spin = 100.0 / (scene_at(center + 100.0) - scene_at(center));
    seen.push_back({scene_at(center), std::arg(spin), std::abs(spin)});
  }

  return seen;
}

// Returns the typical acceleration of the picture at its top left, in pixels per frame per frame.
inline double shake(const Path &path, int first, int last) {
  double sum = 0;
  for (int i = first + 1; i < last; i++) {
    Point scene = path[i].to_scene(center / 2.0);
    sum += std::norm(path[i - 1].to_frame(scene) + path[i + 1].to_frame(scene) - center);
  }

  return std::sqrt(sum / (last - first - 1));
}

// A pinhole camera that sees 70 degrees across, and turns to the right on the spot. Its path's aims
// are its angles times its focal length.
namespace pinhole {

constexpr double focal_length = 1371;

// `degrees(i)` is its angle in each frame i, from 0 to `last`.
template <class Degrees>
Path turn(int last, Degrees degrees) {
  Path path;
  for (int i = 0; i <= last; i++) path.push_back({degrees(i) * tau / 360 * focal_length});
  return path;
}

inline Point follow(const Camera &from, const Camera &to, Point pixel) {
  double angle = (to.aim - from.aim).real() / focal_length;
  Point ray = (pixel - center) / focal_length;
  double ahead = std::cos(angle) + ray.real() * std::sin(angle);
  Point aside{ray.real() * std::cos(angle) - std::sin(angle), ray.imag()};
  return center + aside / ahead * focal_length;
}

// Returns where the center of each steadied frame looks.
inline Path as_seen(const Path &path, const steady::Plan &plan) {
  Path seen;
  for (std::size_t i = 0; i < path.size(); i++) {
    steady::Point source = plan.frames.at(i).source({center.real(), center.imag()});
    double aside = focal_length * std::atan((source.x - center.real()) / focal_length);
    seen.push_back({path[i].aim + Point{aside, source.y - center.imag()}});
  }

  return seen;
}

}  // namespace pinhole

// Returns how far the view at the picture's center moves into a frame.
inline double pace(const Path &path, int i) { return std::abs(path[i].aim - path[i - 1].aim); }

// Returns the largest change of pace between two neighbors among some frames.
inline double worst_jolt(const Path &path, int first, int last) {
  double worst = 0;
  for (int i = first; i < last; i++) {
    worst = std::max(worst, std::abs(pace(path, i + 1) - pace(path, i)));
  }

  return worst;
}

// Returns the root mean square of the changes of pace.
inline double typical_jolt(const Path &path) {
  double sum = 0;
  for (int i = 2; i < int(path.size()); i++) sum += std::pow(pace(path, i) - pace(path, i - 1), 2);
  return std::sqrt(sum / (path.size() - 2));
}

}  // namespace footage

// The library for C++17: a class that frees itself, vectors, and exceptions.
// The generated steady.h documents the types, and what each call does.
#pragma once

#include <cstdint>
#include <memory>
#include <new>
#include <optional>
#include <stdexcept>
#include <string>
#include <utility>
#include <vector>

// Otherwise the C types have hidden visibility, and GCC warns of each class that holds one.
#ifndef STET_HIDES_NOTHING
#define STET_HIDES_NOTHING
#endif
#include "steady.h"

namespace steady {

using Point = steady_Vec2F64;        // {x, y}, in pixels
using Track = steady_Track;          // {before, after}
using Transform = steady_Transform;  // {xx, xy, x0, yx, yy, y0}
using Rect = steady_Rect;            // {left, top, width, height}
using Shot = steady_Shot;            // {first_frame, frame_count, crop}

enum class Status : steady_Status {
  first = steady_Status_first,
  tracked = steady_Status_tracked,
  too_few_points = steady_Status_too_few_points,
  no_consensus = steady_Status_no_consensus,
  too_clustered = steady_Status_too_clustered,
};

struct Frame {
  Transform transform;
  Status status;
  bool is_held_back;  // Whether it has used up the room that the plan's crop gives.

  // Whether there was too little to go on for the camera's move into this frame.
  bool is_flagged() const { return steady_Status_is_flagged(static_cast<steady_Status>(status)); }

  // Returns the place in the original frame that a pixel of the steadied frame shows.
  Point source(Point pixel) const {
    const Transform &t = transform;
    return {t.xx * pixel.x + t.xy * pixel.y + t.x0, t.yx * pixel.x + t.yy * pixel.y + t.y0};
  }
};

struct Plan {
  Rect crop;
  std::vector<Frame> frames;
  std::vector<Shot> shots;
};

// Bad settings throw std::invalid_argument, and a lack of memory throws std::bad_alloc.
// Several threads may call `steady` and `needed_edges` at once, but none may use a clip while one
// adds a frame to it.
class Clip {
 public:
  // Begins a clip, which already has its first frame.
  Clip(int width, int height, std::uint64_t seed) : heap_(new steady_Heap{}) {
    steady_ClipOrProblem made;
    attempt(heap_, [&] { made = steady_Clip_new(width, height, seed); });
    if (made.kind != steady_ClipOrProblem_ok) refuse(made.failed);
    clip_ = made.ok;
  }

  Clip(Clip &&other) noexcept
      : heap_(std::move(other.heap_)), clip_(std::exchange(other.clip_, std::nullopt)) {}

  Clip &operator=(Clip other) noexcept {
    std::swap(heap_, other.heap_);
    std::swap(clip_, other.clip_);
    return *this;
  }

  // Adds the next frame, given the points that were tracked into it from the frame before.
  // If this throws, the clip is lost, and later calls throw std::bad_optional_access.
  void add_frame(const std::vector<Track> &tracks) {
    edit([&](steady_Clip *clip) { steady_Clip_add_frame(clip, {tracks.data(), tracks.size()}); });
  }

  // Marks a cut, by adding the next frame as the first of a new shot. It takes the place of
  // `add_frame` for that frame, and loses the clip in the same way if it throws.
  void add_frame_after_cut() {
    edit([](steady_Clip *clip) { steady_Clip_add_frame_after_cut(clip); });
  }

  // Plans the clip, cropping the fraction `edge` from each of the frame's four sides. Each crop's
  // width and height are rounded up to multiples of `block_size`, and if the plan's crop would then
  // be larger than the frame, that's a bad setting.
  Plan steady(double edge, int smoothing = steady_default_smoothing, int block_size = 1) const {
    const steady_Clip &clip = clip_.value();

    // The plan has its own heap, so that the clip outlives a call that stops.
    Heap heap(new steady_Heap{});
    steady_PlanOrProblem made;
    attempt(heap, [&] { made = steady_Clip_steady(&clip, edge, smoothing, block_size); });
    if (made.kind != steady_PlanOrProblem_ok) refuse(made.failed);

    const steady_ShotList &shots = made.ok.shots;
    Plan plan{made.ok.crop, {}, {shots.data, shots.data + shots.size}};
    plan.frames.reserve(made.ok.frames.size);
    for (std::size_t i = 0; i < made.ok.frames.size; i++) {
      const steady_Frame &frame = made.ok.frames.data[i];
      plan.frames.push_back(
          {frame.transform, static_cast<Status>(frame.status), frame.is_held_back});
    }

    return plan;
  }

  // Returns the edge that each shot needs, which is the smallest of 0.01, 0.02 and so on to 0.25
  // whose plan with that block size holds back none of its frames, or std::nullopt if there's none.
  std::vector<std::optional<double>> needed_edges(int smoothing = steady_default_smoothing,
                                                  int block_size = 1) const {
    const steady_Clip &clip = clip_.value();

    Heap heap(new steady_Heap{});
    steady_F64OrNoneListOrProblem made;
    attempt(heap, [&] { made = steady_Clip_needed_edges(&clip, smoothing, block_size); });
    if (made.kind != steady_F64OrNoneListOrProblem_ok) refuse(made.failed);

    std::vector<std::optional<double>> edges(made.ok.size);
    for (std::size_t i = 0; i < made.ok.size; i++) {
      if (made.ok.data[i].is_some) edges[i] = made.ok.data[i].value;
    }

    return edges;
  }

 private:
  // A heap owns all that its calls allocate, even if one stops partway.
  struct FreeHeap {
    void operator()(steady_Heap *heap) const {
      steady_free_heap(heap);
      delete heap;
    }
  };

  using Heap = std::unique_ptr<steady_Heap, FreeHeap>;

  [[noreturn]] static void refuse(steady_Problem problem) {
    steady_Str message = steady_Problem_message(problem);
    throw std::invalid_argument(std::string(message.data, message.size));
  }

  // Without this, a call that can't go on would abort the whole program. It's left by longjmp, so
  // it mustn't have anything to destroy.
  template <class Call>
  static void attempt(const Heap &heap, Call call) {
    steady_TryStatus status = steady_TRY(heap.get(), call());
    if (status == steady_OUT_OF_MEMORY) throw std::bad_alloc();
    if (status != steady_RETURNED) throw std::runtime_error(steady_stopped());
  }

  // A call that stops takes the clip's heap with it, so the clip is only put back afterward.
  template <class Call>
  void edit(Call call) {
    steady_Clip clip = std::exchange(clip_, std::nullopt).value();
    attempt(heap_, [&] { call(&clip); });
    clip_ = clip;
  }

  Heap heap_;
  std::optional<steady_Clip> clip_;
};

}  // namespace steady

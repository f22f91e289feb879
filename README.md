# Steady
A library for C++ that steadies handheld video. Give it the points that you tracked between neighboring frames, the frame's size and how much edge to crop. It returns a transform for each frame, and flags those where it had too little to go on. If you mark your cuts, it steadies each shot by itself. It crops a shot only as much as it needs, in sizes that your encoder takes, and says where your edge was too small. Decoding, tracking and warping are yours.

## Using it
Save this as example.cpp. The tracks here are a grid that jumps 6 pixels in frame 30, and is lost in frame 50. There's a cut at frame 60, and a jump of 200 pixels in frame 90.
```cpp
#include <cstdio>
#include "steady.hpp"

int main() {
  steady::Clip clip(1920, 1080, /*seed=*/1);  // It begins with frame 0.
  for (int frame = 1; frame < 120; frame++) {
    if (frame == 60) {
      clip.add_frame_after_cut();
      continue;
    }

    double jump = frame == 30 ? 6 : frame == 31 ? -6 : frame == 90 ? 200 : frame == 91 ? -200 : 0;
    std::vector<steady::Track> tracks;  // Each is {in the frame before, in this frame}.
    for (double x = 100; x < 1900 && frame != 50; x += 200) {
      for (double y = 100; y < 1000; y += 200) tracks.push_back({{x, y}, {x + jump, y}});
    }
    clip.add_frame(tracks);
  }

  // Crop at most 8% from each side, for an encoder that takes multiples of 16 pixels.
  const int smoothing = 90, block_size = 16;
  steady::Plan plan = clip.steady(/*edge=*/0.08, smoothing, block_size);
  for (int frame : {29, 30, 50, 90}) {
    const steady::Frame &f = plan.frames[frame];
    steady::Point corner = f.source({double(plan.crop.left), double(plan.crop.top)});
    std::printf("frame %d starts at x = %.0f%s%s\n", frame, corner.x,
                f.is_flagged() ? ", flagged" : "", f.is_held_back ? ", held back" : "");
  }

  std::vector<std::optional<double>> edges = clip.needed_edges(smoothing, block_size);
  for (std::size_t i = 0; i < plan.shots.size(); i++) {
    const steady::Shot &shot = plan.shots[i];
    std::printf("%d frames from %d keep %d x %d, and ", int(shot.frame_count),
                int(shot.first_frame), int(shot.crop.width), int(shot.crop.height));
    if (edges[i]) std::printf("need an edge of %.2f\n", *edges[i]);
    else std::printf("no edge up to 0.25 is enough\n");
  }
}
```
```sh
stet release steady.stet --lib c -o out
cc -O2 -c out/steady_rt.c -o out/steady_rt.o
c++ -std=c++17 -O2 -iquote out -iquote hosts/cpp example.cpp out/steady_rt.o out/libsteady.a -pthread -o out/example
out/example
```
```text
frame 29 starts at x = 152
frame 30 starts at x = 158
frame 50 starts at x = 152, flagged
frame 90 starts at x = 304, held back
60 frames from 0 keep 1904 x 1072, and need an edge of 0.01
60 frames from 60 keep 1616 x 912, and need an edge of 0.11
```
hosts/cpp/demo.cpp builds the same way, and steadies an invented film of three shots: standing, a walk with a pan and a bus, and a run. test/hosts.sh builds and runs it and the C++ tests.

- **A transform goes from the steadied frame to the original.** Warp by it, as OpenCV's `warpAffine` does with `WARP_INVERSE_MAP`, and then keep its shot's crop, or `plan.crop` for an export at one size. Its six fields are that matrix's rows. The top left pixel's center is (0, 0).
- **`steady(edge, smoothing, block_size)`** takes an edge from 0 up to but not including 0.5. `smoothing` is the length of a sway that's halved, from 2 to 1000 frames. The default of 90 suits 30 frames a second, so double it for 60. You can call it again with other settings, without tracking again.
- **`block_size`** is 1, 2, 4, 8, 16, 32 or 64, and 1 by default. It has to be 1 if the frame's width or height is odd, since crops are centered. `plan.crop` is what your edge leaves, with its width and its height each rounded up to a multiple of it, and the steadying works within that. The block size changes no status and no shot's frames.
- **`add_frame_after_cut()`** adds a frame as the first of a new shot, so call it in place of `add_frame` for that frame. Its status is `first`, which isn't a flag. Each shot comes out bit for bit as it would in a clip of its own, so trimming one never changes another.
- **`plan.shots`** lists the shots in order, and a clip with no marks is one. A shot's `crop` is the largest that shows no blank pixel in any of its frames, of those that the edges from 0 up to yours give, once each is rounded up to the block size. It's centered, and contains `plan.crop`.
- **A frame that `is_held_back`** has used up the room that `plan.crop` gives, to within half a pixel, by its shift, its turn or both. So some shake may have had to stay. If that crop leaves no room, every frame is held back. This isn't a flag.
- **`needed_edges(smoothing, block_size)`** gives, for each shot, the smallest of 0.01, 0.02 and so on to 0.25 at which a plan with those settings holds back none of its frames, or `std::nullopt` if no such edge is enough. An edge whose plan would be refused doesn't count. It leaves the clip as it was.
- **A flagged frame** still has a safe transform, but may keep the shake of the move into it. Its `status` says why: `too_few_points`, `no_consensus` or `too_clustered`. If every other frame is flagged, next to nothing is steadied.
- **Errors.** Bad settings throw `std::invalid_argument`, which says what was wrong and leaves the clip as it was. A lack of memory throws `std::bad_alloc`.

An hour at 30 frames a second with 200 tracks a frame takes about 25 seconds to add, or 35 if each frame has mismatched tracks, and 1 to 7 seconds and under 100 MB to plan, on one core. Marked cuts and a block size make it no slower. `needed_edges` plans a shot at each edge until one is enough, so that hour takes about 10 seconds for a walk, 45 for a run, and two minutes if none is.

## Limits
- **The lens may see up to 110 degrees from corner to corner, and turn up to 5 degrees a frame** in any direction. That's 100 degrees across a 16:9 frame, or 70 across an upright one. You don't give the focal length, but the lens's axis has to be at the frame's center, and a fisheye's distortion isn't allowed for. Beyond that, frames may be flagged.
- **Where too little is known to tell a pan from shake, the move stays about as it was filmed,** shake included. That's so beside flagged frames where a pan starts, stops or changes its pace unseen, and where too few frames are tracked to show the pace. The steadying fades back in over about a third of `smoothing`, in frames.
- **A change of pace that's no larger than the shake around it is taken for shake.** A flagged frame there keeps it, as it keeps its own shake. The step to its steadied neighbors is usually no worse than the jolts that were filmed within five frames, and at worst is a little over twice those, plus a pixel or so. With 2% of a walk's frames flagged, 15% to 45% of its shake stays, against under 10% with none.
- **A camera that's at rest on both sides of a flagged stretch, to within its shake, isn't taken to have traveled during it.** The stretch keeps its own sway, and it isn't known where in that sway it ends. So the picture may get about twice as far from where it began as the filmed one did, or up to three times with several stretches and a `smoothing` of 180 or more. A sway that takes longer than about `smoothing` counts as a pan, and may be carried on across the stretch.
- **An unmarked cut and lost tracking are flagged alike,** since points alone can't tell them apart, and neither begins a shot. If you know your cuts, mark them, and the shots will be fully independent. Otherwise two shots that are both mid-pan, at paces within about three frames' jolts of each other, are smoothed as one. So may shots that are shorter than half of `smoothing`, if their paces differ by under 1.5 times their shake. With a `smoothing` of 180, a still shot between slow pans glided by up to 130 pixels.
- **A bus with most of the points is taken for the background,** and the picture follows it.
- **A bus too slow to tell from the tracker's noise may pull the picture a little,** by part of its own speed. In trials with points all over the frame, it had to move about 5 times the noise each frame when it had 30% of them, and 10 times when it had 49%. With the background in just a patch or two, that's 15 and 30 times. Parallax counts as noise, and so do tracks that are only a few pixels wrong. One with 45% of the points, at 4 pixels a frame, moved the picture by 14 pixels when the background was just two trees.
- **Mismatched tracks count against the background's majority.** If they and a bus come to half of the tracks, the frame is usually flagged, even if the background is the largest group. With under about 60 tracks, the bus may pull it instead.
- **Tracks in one part of the frame are a noisier guide to the rest,** above all if there are only a dozen. The lens is judged afresh in each frame, so a pan may also flicker by about the tracker's noise, or by up to 7 times that if the tracks are all in one corner. With whole-pixel tracks that are mostly on one patch, about 15% of a walk's shake stays.
- **A walk over ground is only as smooth as the ground is flat, and its tracks are many and spread out.** With under about 40 tracks, or with noisy ones in a strip or 70% of them on one patch, a tilted walk may still judder by several pixels. Rough ground leaves jolts of 1 or 2 pixels, and a horizon near the frame's center about 1.
- **On a walk over ground, a bus has to be faster to be told apart.** At under about 12 pixels a frame it may pull the picture by part of its speed, and more so with the sky in view. In trials, a faster one did so in about one frame in 70,000.
- **A level pan during which the camera also keeps rolling is a curve in the picture,** and is eased as one. At 1 degree a frame, with a roll of 0.3 degrees a frame, it was about 20 pixels off center.
- **A pan that's under way in a shot's first or last frame, and lasts only a moment, is partly taken for a bump.** By default it loses up to 6 frames' worth at that end.
- **A plan is refused if its crop would be rounded up past the frame.** That takes a small edge, and a frame that isn't a multiple of the block size. At 1920 by 1080, use an edge of at least 0.004 with a block size of 16, 0.012 with 32, and 0.026 with 64. No shot keeps all of such a frame either, so with 16 a still one keeps 1920 by 1072.
- **The room for a turn is measured cautiously,** so a turned frame may be held back while its corners are still some way inside the original. Its shot's crop may then be larger than the plan's.
- **With a very long `smoothing`, the edge may cost a frame a few pixels without holding it back,** since the path can stop over half a pixel short of the crop's limit. For one jump in a shot of 3,000 frames, that was up to 1 pixel with a `smoothing` of 600, and 12 with 1000. With 90 or 180 it was under a tenth of a pixel.
- **A preview and its export match bit for bit if they use the same version of this library.** A version that changes any plan should change the digests in pinned.tests, and its commit says so. `Frame::source` is compiled with your flags, so its last bit may vary. `plan.crop` leaves room for that, but a shot's crop may go right up to the original's edge.

## How it works
| File | Its job |
|-|-|
| steady.stet | The calls that C++ sees, which hosts/cpp/steady.hpp wraps. It takes each shot through the files below by itself |
| consensus.stet, election.stet, motion.stet, lens.stet | Find each frame's turn, zoom and shift, and how the lens bends that shift, by random sample consensus. The winner is the motion that a majority of the tracks agree with most closely, once the mismatched ones are set aside |
| ground_search.stet, ground.stet | Look for flat ground going by, as on a walk with the camera tilted down, and take its motion if it fits plainly better |
| patch.stet | When the closest tracks crowd into one patch, looks for a motion that it shares with tracks outside it |
| gaps.stet, pace.stet | Bridge flagged frames if the camera keeps to one pace on both sides, or if a pan goes on across them, but never draw a sway out into a pan. Otherwise the path starts afresh, as after an unmarked cut |
| smoothing.stet, solver/ | Find the smoothest path that stays within the crop, over a whole shot at once, and say which frames the crop held back. Where it starts afresh near a pan, the correction fades out |
| crop.stet | Makes the transforms, rounds a crop up to whole blocks, and finds a shot's crop |

## What's proved
For any tracks and settings, in every plan that's returned:
- **No blank corner shows.** In every frame, every pixel of the plan's crop and of its shot's comes from inside the original frame. That's for the transform worked out in doubles, rounding included, and it's enough for a nearest or bilinear warp. A bicubic or Lanczos warp also reads pixels further out, which may be past the edge, so have it repeat the border (OpenCV's `BORDER_REPLICATE`).
- **No more is lost than you chose.** The plan's crop cuts at most `edge` from each side, and each shot's crop contains the plan's. They're all centered, and none is larger than the frame. A transform only shifts the picture and turns it, by at most 30 degrees.
- **Each crop's width and height are multiples of the block size.** The plan's crop is what your edge leaves, in whole pixels, rounded up to the nearest such size.
- **Every frame is there,** with the status that it got when it was added, and is in exactly one shot. A shot begins at each mark, and nowhere else but frame 0.
- **No shot depends on another.** A shot's transforms, statuses, crop, held-back frames and needed edge come from just its own tracks, the frame's size, the seed and the settings.
- **A frame gets `too_few_points` exactly when it has fewer than 8 usable tracks.** A track is usable if neither end is more than a whole frame outside the frame.

These hold too:
- **Settings are refused in just three cases:** one is out of range, the block size is above 1 for an odd width or height, or the plan's crop would be rounded up past the frame. An edge from `needed_edges` is never refused with the same settings.
- **Guessing at a flagged frame's motion never replaces a tracked frame's.**
- **The library uses no clock, file or outside randomness.** That different builds give the same bits is only tested.

The proofs cover the Stet code, in calls that return, and not the C++ wrapper. They don't say that any shake comes off, that none is added, or that a frame with good tracks is `tracked`. That a shot's crop is the largest is only tested. So are which frames are held back, and which edge is needed.

## What's checked on every call
- **Most of a `tracked` frame's usable tracks agree with its motion,** to within 3 pixels, or 1/400 of the diagonal if that's more. The library counts them, and it's proved that no frame is `tracked` otherwise. So if most tracks are on the background, at least one of those agrees with the motion that was found. That still allows a motion part of the way toward a bus, at any speed, so it's only tested that a bus doesn't drag the picture. The geometry behind the count is only tested too: where a motion takes a point, and the frame's center and diagonal.
- **The solver's answer is finite.** If it weren't, `steady` would throw `std::runtime_error`.

## What's only tested
All the tests use invented tracks, and none uses real footage.

| That | How |
|-|-|
| The shake goes, and a pan survives | Drawn clips from tracks to plan, with various frames and lenses (footage.tests), and fixed ones from C++ |
| A bus doesn't drag the picture | The same, with a drawn bus on up to 29 of 60 points, and drawn single frames, with and without mismatched tracks (consensus.tests) |
| A smooth walk stays smooth and centered at any tilt, a shaky one loses its shake, and a bus doesn't drag one | Fixed walks over flat ground, drawn ones with any tilt, pace and lens, and drawn buses at 20 pixels a frame or more with only ground in view (scenes.tests) |
| An even pan stays where it was filmed at any tilt, and an uneven one doesn't dip | Fixed pans and drawn ones with any tilt and lens (scenes.tests), and any repeated move, given exactly (smoothing.tests) |
| A pan near a clip's end goes no further than it did, and `smoothing` halves its sway | Drawn pans that the crop has room to ease, and drawn settings, as exact moves (smoothing.tests) |
| Flagged frames add no lurch | Drawn pans, shakes and losses, given as exact moves. Each jolt is compared with those filmed within five frames (steady.tests) |
| Flagged frames don't turn a sway into a pan | Drawn sways and lost stretches, as exact moves (steady.tests), and one sway with 120 different stretches (scenes.tests) |
| An unmarked cut doesn't carry a pan into the next shot | Drawn cuts, also as exact moves: between a pan and an even shot, between two shaky pans that differ by 30 pixels a frame or more, between two that are at rest there, and among many short shots (steady.tests) |
| A shot's crop is the largest with no blank pixel | Drawn shots in frames of any shape, with any block size, against a slow model that tries every crop (shots.tests) |
| The right frames are held back, and a needed edge is the smallest | Fixed jumps, drawn ones against a plan with a wider edge, and drawn shots against a plan at each edge, with any block size (shots.tests) |
| Different builds give the same bits | Two clips' plans are pinned, in Stet (pinned.tests) and from C++ (test/builds.sh). That tries four kinds of build, each rounding mode and a caller with `-ffast-math`. It has only been run on x86-64, so run it on any other machine that you ship to |
| Tracks that agree are `too_clustered` only if they're all in one patch | Drawn patches with 8 to 90 tracks elsewhere, whether exact, noisy or in whole pixels (consensus.tests), and a fixed frame and walk (scenes.tests) |
| A turn through a wide lens is tracked, and the other two flags | Drawn and fixed frames, with tracks all over or in any two strips or patches (consensus.tests), and at two opposite edges (scenes.tests) |
| A zoom survives, and the C++ wrapper works, on several threads too, and leaks nothing when memory runs out. Asking for the needed edges keeps the clip even then | Fixed clips (hosts/cpp/tests.cpp) |

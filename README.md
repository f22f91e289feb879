# Steady
Steady is a library for C++ that takes the shake out of handheld video. You give it the points that you tracked between neighboring frames, the frame's size and how much edge you're willing to crop. It returns a transform for each frame that keeps the crop filled, and flags the frames where it had too little to go on. A deliberate pan stays a pan, and a passing bus doesn't drag the picture along. Decoding, tracking and warping are yours.

## Using it
Save this as example.cpp. The tracks here are a grid that jumps 6 pixels in frame 30, and is lost in frame 50. There's a cut at frame 60, and a jump of 200 pixels in frame 90.
```cpp
#include <cstdio>
#include "steady.hpp"

int main() {
  steady::Clip clip(1920, 1080, /*seed=*/1);  // It begins with frame 0.
  for (int frame = 1; frame < 120; frame++) {
    if (frame == 60) {
      clip.add_frame_after_cut();
      continue;
    }

    double jump = frame == 30 ? 6 : frame == 31 ? -6 : frame == 90 ? 200 : frame == 91 ? -200 : 0;
    std::vector<steady::Track> tracks;  // Each is {in the frame before, in this frame}.
    for (double x = 100; x < 1900 && frame != 50; x += 200) {
      for (double y = 100; y < 1000; y += 200) tracks.push_back({{x, y}, {x + jump, y}});
    }
    clip.add_frame(tracks);
  }

  // Crop at most 8% from each side, for an encoder that takes multiples of 16 pixels.
  const int smoothing = 90, block_size = 16;
  steady::Plan plan = clip.steady(/*edge=*/0.08, smoothing, block_size);
  for (int frame : {29, 30, 50, 90}) {
    const steady::Frame &f = plan.frames[frame];
    steady::Point corner = f.source({double(plan.crop.left), double(plan.crop.top)});
    std::printf("frame %d starts at x = %.0f%s%s\n", frame, corner.x,
                f.is_flagged() ? ", flagged" : "", f.is_held_back ? ", held back" : "");
  }

  std::vector<std::optional<double>> edges = clip.needed_edges(smoothing, block_size);
  for (std::size_t i = 0; i < plan.shots.size(); i++) {
    const steady::Shot &shot = plan.shots[i];
    std::printf("%d frames from %d keep %d x %d, and ", int(shot.frame_count),
                int(shot.first_frame), int(shot.crop.width), int(shot.crop.height));
    if (edges[i]) std::printf("need an edge of %.2f\n", *edges[i]);
    else std::printf("no edge up to 0.25 is enough\n");
  }
}
```
```sh
stet release steady.stet --lib c -o out
cc -O2 -c out/steady_rt.c -o out/steady_rt.o
c++ -std=c++17 -O2 -iquote out -iquote hosts/cpp example.cpp out/steady_rt.o out/libsteady.a -pthread -o out/example
out/example
```
```text
frame 29 starts at x = 152
frame 30 starts at x = 158
frame 50 starts at x = 152, flagged
frame 90 starts at x = 304, held back
60 frames from 0 keep 1904 x 1072, and need an edge of 0.01
60 frames from 60 keep 1616 x 912, and need an edge of 0.11
```
hosts/cpp/demo.cpp builds the same way, and steadies an invented film of three shots: standing, a walk with a pan and a bus, and a run. test/hosts.sh builds and runs it and the C++ tests.

### Adding frames
Call `add_frame` with each frame's tracks. At a cut, call `add_frame_after_cut` in its place. That frame begins a new shot, and its status is `first`, so marks in a row make shots of one frame. Each shot is steadied by itself, and trimming one never changes another.

### Planning
`steady(edge, smoothing, block_size)` returns a plan. You can call it again with other settings, without tracking again.
- `edge` is the most that may be cropped from each side, from 0 up to but not including 0.5.
- `smoothing` is the length of a sway that's halved, from 2 to 1000 frames. The default of 90 suits 30 frames a second, so double it for 60.
- `block_size` is the number that your encoder needs the width and the height to be multiples of. It's 1, 2, 4, 8, 16, 32 or 64, and 1 by default. Crops are centered, so it has to be 1 if the frame's width or height is odd.

`needed_edges(smoothing, block_size)` gives, for each shot, the smallest of 0.01, 0.02 and so on to 0.25 at which none of its frames is held back, or `std::nullopt` if none is enough. An edge whose plan would be refused doesn't count.

Bad settings throw `std::invalid_argument`, which says what was wrong and leaves the clip as it was. A lack of memory throws `std::bad_alloc`.

### Reading a plan
- **A transform goes from the steadied frame to the original.** Warp by it, as OpenCV's `warpAffine` does with `WARP_INVERSE_MAP`. Its six fields are that matrix's rows, and the top left pixel's center is (0, 0).
- **Then keep a crop.** `plan.crop` is what your edge leaves, with each side's cut rounded down to whole pixels and its size then rounded up to the block size. Use it for an export at one size. Each of `plan.shots` also has its own crop, which is the largest that shows no blank pixel in that shot.
- **A frame that `is_held_back`** has used up the room that `plan.crop` gives, to within half a pixel across or down, by its shift, its turn or both. Some shake may have had to stay. If that crop leaves no room across, or none down, nothing is steadied and every frame is held back.
- **A frame that `is_flagged()`** still has a safe transform, but may keep the shake of the move into it. Its `status` is `too_few_points`, `no_consensus` or `too_clustered`.

### Speed
On one core, an hour at 30 frames a second with 200 tracks a frame takes about 25 seconds to add, or 35 with mismatched tracks. Planning it takes 1 to 7 seconds and under 100 MB. `needed_edges` plans a shot at each edge in turn, so it takes from about 10 seconds for a walk to two minutes if no edge is enough.

## Limits
Only shift and roll are corrected. A zoom, a rolling shutter's wobble and parallax all stay.

### What you can do something about
- **Mark your cuts.** Points alone can't tell a cut from lost tracking, so an unmarked one is only flagged, and two shots at about the same pace may be smoothed as one. With a `smoothing` of 180, a still shot between slow pans glided by up to 130 pixels.
- **Leave out tracks on a burned-in logo or date.** They stand still, so they act as a slow bus. With 45% of the tracks on one, a walk keeps about a third of its shake.
- **Give it many tracks, all over the frame.** With under about 40, or with noisy ones in a strip or 70% of them on one patch, a walk with the camera tilted down may judder by several pixels. A pan may flicker by about the tracker's noise, or by up to 7 times that if the tracks are all in one corner. With whole-pixel tracks that are mostly on one patch, about 15% of a walk's shake stays.
- **Drop the tracks that you know are mismatched.** If they and a bus come to half of the tracks, the frame is usually flagged. With under about 60 tracks, the bus may pull it instead.
- **Keep flagged frames rare.** With 2% of a walk's frames flagged, 15% to 45% of its shake stays, against under 10% with none. If every other frame is flagged, next to nothing is steadied.
- **Use an ordinary lens.** The lens may see up to 110 degrees from corner to corner, which is 100 across a 16:9 frame, and turn up to 5 degrees a frame. Its axis has to be at the frame's center. Beyond that, frames may be flagged. A fisheye may go unflagged, and gain jolts of a pixel or two in a pan.
- **Leave enough edge for your block size.** A plan is refused if its crop would be rounded up past the frame. At 1920 by 1080, use at least 0.005 with a block size of 16, 0.012 with 32, and 0.026 with 64. With 16, an edge of 0.004 is accepted but steadies nothing, and even a still shot keeps only 1920 by 1072.
- **Don't rely on `is_held_back` with a very long `smoothing`.** The edge can then cost a frame some pixels without holding it back. For one jump in 3,000 frames, that was under a tenth of a pixel at 90 or 180, up to 1 at 600, and 12 at 1000.
- **Preview whole shots, with the version of this library that exports them.** A preview of only a shot's first part differs from the export near that part's end, and the same tracks in another order count as another clip. `Frame::source` is compiled with your flags, so its last bit may vary. `plan.crop` leaves room for that, but a shot's crop may go right up to the original's edge.

### Buses and ground
- **A bus with most of the points is taken for the background,** and the picture follows it.
- **A slow bus may pull the picture by part of its speed.** In trials, it had to move about 5 times the tracker's noise each frame to be told apart when it had 30% of the points, and 10 times when it had 49%. With the background in just a patch or two, that's 15 and 30 times. Parallax counts as noise. On a walk over ground, it has to move about 12 pixels a frame, and a faster one still pulled about one frame in 70,000.
- **A walk is only as smooth as the ground is flat.** Rough ground leaves jolts of 1 or 2 pixels, and a horizon near the frame's center about 1.

### Around flagged frames
- **Where too little is known to tell a pan from shake, the move stays about as it was filmed.** That's so where a pan starts, stops or changes its pace unseen. The steadying fades back in over about a third of `smoothing`.
- **A flagged frame keeps its own shake,** and any change of pace that's no larger. The step to its neighbors is usually no worse than the jolts that were filmed within five frames, and at worst is a little over twice those, plus a pixel or so.
- **A flagged stretch keeps its own sway.** So the picture may get about twice as far from where it began as the filmed one did, or three times with several stretches and a `smoothing` of 180 or more. A sway that takes longer than about `smoothing` counts as a pan, and may be carried on across the stretch.

### Pans and turns
- **A brief pan that's under way in a shot's first or last frame is partly taken for a bump.** By default it loses up to 6 frames' worth.
- **A level pan during which the camera keeps rolling is eased as a curve.** At 1 degree a frame, with a roll of 0.3 degrees a frame, it was about 20 pixels off center.
- **The room for a turn is measured cautiously,** so a turned frame may be held back while its corners are still some way inside the original.

## What's proved
For any tracks and settings, in every plan that's returned:
- **No blank corner shows.** In every frame, every pixel of the plan's crop and of its shot's comes from inside the original frame. That's for the transform worked out in doubles, rounding included, and it's enough for a nearest or bilinear warp. A bicubic or Lanczos warp also reads pixels further out, which may be past the edge, so have it repeat the border (OpenCV's `BORDER_REPLICATE`).
- **No more is lost than you chose.** The plan's crop cuts at most `edge` from each side, and each shot's crop contains the plan's. They're all centered, and none is larger than the frame. A transform only shifts the picture and turns it, by at most 30 degrees.
- **Each crop's width and height are multiples of the block size.** The plan's crop is what your edge leaves, in whole pixels, rounded up to the nearest such size.
- **Every frame is there,** with the status that it got when it was added, and is in exactly one shot. A shot begins at each mark, and nowhere else but frame 0.
- **No shot depends on another.** A shot's transforms, statuses, crop, held-back frames and needed edge come from just its own tracks, the frame's size, the seed and the settings.
- **A frame gets `too_few_points` exactly when it has fewer than 8 usable tracks.** A track is usable if both of its ends are finite, and neither is more than a whole frame outside the frame. The rest are left out.

These hold too:
- **Settings are refused in just three cases:** one is out of range, the block size is above 1 for an odd width or height, or the plan's crop would be rounded up past the frame. An edge from `needed_edges` is never refused with the same settings.
- **Guessing at a flagged frame's motion never replaces a tracked frame's.**
- **The library uses no clock, file or outside randomness.** That different builds give the same bits is only tested.

The proofs cover the Stet code, in calls that return, and not the C++ wrapper. They don't say that any shake comes off, that none is added, or that a frame with good tracks is `tracked`. That a shot's crop is the largest is only tested. So are which frames are held back, and which edge is needed.

## What's checked on every call
- **Most of a `tracked` frame's usable tracks agree with its motion,** to within 3 pixels, or 1/400 of the diagonal if that's more. The library counts them, and it's proved that no frame is `tracked` otherwise. So if most tracks are on the background, at least one of those agrees with the motion that was found. That still allows a motion part of the way toward a bus, at any speed, so it's only tested that a bus doesn't drag the picture. The geometry behind the count is only tested too: where a motion takes a point, and the frame's center and diagonal.
- **The solver's answer is finite.** If it weren't, `steady` would throw `std::runtime_error`.

## What's only tested
All the tests use invented tracks, and none uses real footage. Most rules have both fixed cases and drawn ones. Each rule's tests are in the file of tests/ that's named here, and each module's own tests are beside it.
- The shake goes and a pan survives, and an even pan stays where it was filmed at any tilt (pans.tests).
- A smooth walk over flat ground stays smooth and centered at any tilt, and a shaky one loses its shake (walks.tests).
- A bus doesn't drag the picture (buses.tests). The drawn ones have up to 29 of 60 points, and on a walk they move at least 20 pixels a frame.
- Tracks that agree are `tracked` through any lens within the limits, unless they're all in one patch (statuses.tests).
- Flagged frames add no lurch, and don't turn a sway into a pan (flagged_frames.tests). An unmarked cut doesn't carry a pan into the next shot (unmarked_cuts.tests). Most of these give exact moves in place of tracks.
- A shot's crop is the largest with no blank pixel, as a slow model finds it (shot_crops.tests).
- The right frames are held back, and a needed edge is the smallest (held_back.tests).
- Different builds give the same bits for two clips (pinned.tests). test/builds.sh tries them from C++ with four kinds of build, each rounding mode and `-ffast-math`. It has only been run on x86-64, so run it on any other machine that you ship to.

tests/marked_cuts.tests and tests/block_sizes.tests add worked cases to the proofs above. hosts/cpp/tests.cpp tests that a zoom survives, and that the C++ wrapper works, on several threads too, and leaks nothing when memory runs out.

To check all of this, run `stet prove --thorough`, and then `stet test --thorough --scripts`.

## How it works
steady.stet has the calls that C++ sees, and hosts/cpp/steady.hpp wraps them. Each shot goes through four steps.
1. consensus.stet finds each frame's motion by random sample consensus, and lists its stages at its top. Its parts choose which tracks to believe, and motion.stet, lens.stet and ground.stet fit a motion to them.
2. gaps.stet bridges flagged frames where it safely can, by asking pace.stet whether the moves beside them are a pan or shake.
3. smoothing.stet finds the smoothest path over the whole shot, with the least squares in solver/. room.stet keeps it within the crop and says which frames are held back, and ends.stet decides how it ends at a break.
4. crop.stet makes the transforms, rounds a crop up to whole blocks, and finds each shot's crop.

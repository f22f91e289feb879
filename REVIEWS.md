# Reviews

## 2027-01-07, at 5941ad1
Two bugs were found, both through a C++ caller of the release build. Unless it says otherwise, frames are 1920 by 1080, the seed is 1, the edge is 0.08, the smoothing is 90 and the block size is 1. The center is c = (959.5, 539.5).

### Bug 1: steadying adds a judder to a walk with the camera tilted down
**Input.** A camera that sees 70 degrees across is 1.5 m above flat ground, and tilted down by 25 degrees, as it is behind a small child. It moves ahead at 1.4 m/s with no shake at all. Add these same exact tracks for each of 299 frames:
```cpp
double a = 25 * M_PI / 180, f = 1371, step = 1.4 / 30;
for (double x = 60; x < 1920; x += 120) {
  for (double y = 60; y < 1080; y += 120) {
    double u = (x - 959.5) / f, v = (y - 539.5) / f;
    double k = step * (v * cos(a) + sin(a)) / 1.5, scale = f / (1 - k * cos(a));
    tracks.push_back({{x, y}, {959.5 + u * scale, 539.5 + (v + k * sin(a)) * scale}});
  }
}
```
**Right answer.** Every frame moves alike, so there's no shake to remove, and the picture should stay as smooth as it was filmed. It does with the camera level. This is the spec's own scene, and NOTES.md says that parallax stays, not that it becomes shake. README.md counts parallax as noise only in its limit on a slow bus.

**What it did.** Every frame is `tracked` and none is held back, but the picture jumps up and down at random. The correction at the center wanders from -6.8 to 6.2 pixels, and changes by over a pixel in 135 of the 299 frames. In frames 106 to 110 it's -3.7, -4.8, -6.0, -3.5 and -2.5. Jolts reach 3.9 pixels, against 0 as filmed, and the shot is cropped to 1878 by 1056. They reach 2.3 pixels at a tilt of 15 degrees, and 5.5 at 35. Seeds 2 and 3 are alike.

Shaky walks suffer too. With 200 scattered tracks and 0.3 pixels of noise, a gentle walk's typical jolt rises from 1.3 pixels to 2.1. An ordinary walk keeps 47% of its shake, against 3% with the camera level.

### Bug 2: tracks that agree all over the frame are flagged `too_clustered`
**Input.** 96 tracks cover the frame, starting at (80 + 160 i, 50 + 140 j) for i below 12 and j below 8. Another 144 are on one detailed patch of the same background, at (1500 + 15 i, 100 + 15 j) for i and j below 12. Each is turned about c by 0.002 radians (x toward y) and shifted by (3, 2), and its end is rounded to whole pixels, as a block matcher's is. Add them as one frame.

**Right answer.** `tracked`. All 240 tracks are within 0.71 pixels of one motion, where 5.5 counts as agreeing. NOTES.md says that `too_clustered` means that the tracks that agree are in one small patch.

**What it did.** `too_clustered`, for each seed from 1 to 100. With the same starts through `footage::walk(300)`, 78 frames are flagged and 77% of the shake stays. Even with exact ends, 4 frames are flagged, and 13% stays.

### For the owner to decide
These are gaps that README.md or NOTES.md names or implies, and that could hurt. The six that you've settled aren't asked again, but the first below follows from one.
- **Is a jolt acceptable when the majority changes sides for a frame?** A smooth sideways shot had a near fence across the bottom 45% of the frame, at 30 pixels a frame, and the background at 1. Of 200 scattered tracks, most fell on the fence in a few frames. The steadied picture jolted by up to 29 pixels.
- **Should crops leave room for a bicubic or Lanczos warp?** On a walk, a shot's crop came within 0.56 pixels of the original's edge, and at an edge of 0.01 it was within a pixel in 99 frames of 300. Such a warp reads past the edge there, so a black border would tint the outermost pixels. No warp was run.
- **Should a block size refuse a small edge?** This is NOTES.md's open question, and an edge of 0 with 16 is refused as it says. But the 0.004 that README.md advises for 16 steadies nothing, since its crop is 1920 by 1072. A jump of 3 pixels stayed, with every frame held back. At 0.005 it came off.
- **Should a very short shot be allowed to travel further than it was filmed?** Marked shots of 8 to 30 frames of walking on the spot did. At worst, one of 16 frames moved 37 pixels, where none was filmed moving over 27.
- **Should "not held back" be exact with a very long smoothing?** With 1000, a jump of 160 pixels in 3,000 frames was corrected by 152.5, and wasn't held back.

### Tried, and found nothing more
- 1,500 drawn shots, of many sizes and settings, against a slow model of the plan's crop, the shot's crop, the refusals and the needed edge. No wider edge up to 0.25 held a frame back again.
- Buses on 30% and 45% of 20 to 200 tracks, pans of 3 to 100 pixels a frame, and 6,000 drawn pans with lost frames. Any pull or lurch was within README.md's limits. So were rolls of up to 12 degrees, and lenses of up to 140.
- Two million tracks in a frame, tied or not (under 2 s), 100,000 clips at once, an hour of marks, and frames from 1 to 2,147,483,646 pixels across.
- An hour with six patterns of lost frames. It planned in under 2 s, or under 10 with a smoothing of 1000.
- README.md's example, which prints what it says.

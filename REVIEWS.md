# Reviews
Bugs 1 to 4 are fixed, and scenes.tests has their cases. The owner has decided that none of the nine gaps needs a change.

## 2027-01-07, at 5941ad1
Two bugs were found, both through a C++ caller of the release build. Unless it says otherwise, frames are 1920 by 1080, the seed is 1, the edge is 0.08, the smoothing is 90 and the block size is 1. The center is c = (959.5, 539.5).

### Bug 1: steadying adds a judder to a walk with the camera tilted down
**Input.** A camera that sees 70 degrees across is 1.5 m above flat ground, and tilted down by 25 degrees, as it is behind a small child. It moves ahead at 1.4 m/s with no shake at all. Add these same exact tracks for each of 299 frames:
```cpp
double a = 25 * M_PI / 180, f = 1371, step = 1.4 / 30;
for (double x = 60; x < 1920; x += 120) {
  for (double y = 60; y < 1080; y += 120) {
    double u = (x - 959.5) / f, v = (y - 539.5) / f;
    double k = step * (v * cos(a) + sin(a)) / 1.5, scale = f / (1 - k * cos(a));
    tracks.push_back({{x, y}, {959.5 + u * scale, 539.5 + (v + k * sin(a)) * scale}});
  }
}
```
**Right answer.** Every frame moves alike, so there's no shake to remove, and the picture should stay as smooth as it was filmed. It does with the camera level. This is the spec's own scene, and NOTES.md says that parallax stays, not that it becomes shake. README.md counts parallax as noise only in its limit on a slow bus.

**What it did.** Every frame is `tracked` and none is held back, but the picture jumps up and down at random. The correction at the center wanders from -6.8 to 6.2 pixels, and changes by over a pixel in 135 of the 299 frames. In frames 106 to 110 it's -3.7, -4.8, -6.0, -3.5 and -2.5. Jolts reach 3.9 pixels, against 0 as filmed, and the shot is cropped to 1878 by 1056. They reach 2.3 pixels at a tilt of 15 degrees, and 5.5 at 35. Seeds 2 and 3 are alike.

Shaky walks suffer too. With 200 scattered tracks and 0.3 pixels of noise, a gentle walk's typical jolt rises from 1.3 pixels to 2.1. An ordinary walk keeps 47% of its shake, against 3% with the camera level.

### Bug 2: tracks that agree all over the frame are flagged `too_clustered`
**Input.** 96 tracks cover the frame, starting at (80 + 160 i, 50 + 140 j) for i below 12 and j below 8. Another 144 are on one detailed patch of the same background, at (1500 + 15 i, 100 + 15 j) for i and j below 12. Each is turned about c by 0.002 radians (x toward y) and shifted by (3, 2), and its end is rounded to whole pixels, as a block matcher's is. Add them as one frame.

**Right answer.** `tracked`. All 240 tracks are within 0.71 pixels of one motion, where 5.5 counts as agreeing. NOTES.md says that `too_clustered` means that the tracks that agree are in one small patch.

**What it did.** `too_clustered`, for each seed from 1 to 100. With the same starts through `footage::walk(300)`, 78 frames are flagged and 77% of the shake stays. Even with exact ends, 4 frames are flagged, and 13% stays.

### For the owner to decide
These are gaps that README.md or NOTES.md names or implies, and that could hurt. The six that you've settled aren't asked again, but the first below follows from one.
- **Is a jolt acceptable when the majority changes sides for a frame?** A smooth sideways shot had a near fence across the bottom 45% of the frame, at 30 pixels a frame, and the background at 1. Of 200 scattered tracks, most fell on the fence in a few frames. The steadied picture jolted by up to 29 pixels.
- **Should crops leave room for a bicubic or Lanczos warp?** On a walk, a shot's crop came within 0.56 pixels of the original's edge, and at an edge of 0.01 it was within a pixel in 99 frames of 300. Such a warp reads past the edge there, so a black border would tint the outermost pixels. No warp was run.
- **Should a block size refuse a small edge?** This is NOTES.md's open question, and an edge of 0 with 16 is refused as it says. But the 0.004 that README.md advises for 16 steadies nothing, since its crop is 1920 by 1072. A jump of 3 pixels stayed, with every frame held back. At 0.005 it came off.
- **Should a very short shot be allowed to travel further than it was filmed?** Marked shots of 8 to 30 frames of walking on the spot did. At worst, one of 16 frames moved 37 pixels, where none was filmed moving over 27.
- **Should "not held back" be exact with a very long smoothing?** With 1000, a jump of 160 pixels in 3,000 frames was corrected by 152.5, and wasn't held back.

### Tried, and found nothing more
- 1,500 drawn shots, of many sizes and settings, against a slow model of the plan's crop, the shot's crop, the refusals and the needed edge. No wider edge up to 0.25 held a frame back again.
- Buses on 30% and 45% of 20 to 200 tracks, pans of 3 to 100 pixels a frame, and 6,000 drawn pans with lost frames. Any pull or lurch was within README.md's limits. So were rolls of up to 12 degrees, and lenses of up to 140.
- Two million tracks in a frame, tied or not (under 2 s), 100,000 clips at once, an hour of marks, and frames from 1 to 2,147,483,646 pixels across.
- An hour with six patterns of lost frames. It planned in under 2 s, or under 10 with a smoothing of 1000.
- README.md's example, which prints what it says.

## 2027-01-07, at de04459
A second look at the same code found two more bugs, again through a C++ caller of the release build. The settings are as above, and bugs 1 and 2 weren't tried again.

### Bug 3: an even pan with the camera tilted is pushed off center, cropped and held back
**Input.** A camera that sees 70 degrees across is tilted down by 25 degrees. It turns on the spot about the vertical by 2 degrees a frame, as on a tripod, with no shake. Unlike bug 1, there's no parallax. Add these same exact tracks for each of 89 frames:
```cpp
double a = 25 * M_PI / 180, w = 2 * M_PI / 180, f = 1371;
for (double x = 60; x < 1920; x += 120) {
  for (double y = 60; y < 1080; y += 120) {
    double u = (x - 959.5) / f, v = (y - 539.5) / f;
    double down = v * cos(a) + sin(a), ahead = cos(a) - v * sin(a);
    double right = u * cos(w) - ahead * sin(w), next = u * sin(w) + ahead * cos(w);
    double k = f / (down * sin(a) + next * cos(a));
    tracks.push_back({{x, y}, {959.5 + right * k, 539.5 + (down * cos(a) - next * sin(a)) * k}});
  }
}
```
**Right answer.** Every frame moves alike, so there's no shake to remove and no start or stop to ease. The picture should stay where it was filmed, since the spec says that a pan survives, and README.md that a shot is cropped only as much as it needs. With the camera level it does: no frame is held back, the shot keeps 1918 by 1078, and it needs an edge of 0.01.

**What it did.** No frame is flagged, but each one's crop is moved down by 68 to 86 pixels. 71 of the 90 are held back, the shot keeps only 1616 by 908, and it needs 0.11.

| Tilt | Degrees a frame | Moved down by up to | Shot's crop | Needs |
|-|-|-|-|-|
| 25 | 1 | 28 | 1822 by 1024 | 0.03 |
| 10 | 2 | 50 | 1744 by 980 | 0.05 |
| 25 | 3 | 86 | 1616 by 908 | 0.23 |
| 25 | 0.5, for 299 frames with a smoothing of 360 | 86 | 1616 by 908 | 0.11 |

A camera that's tilted up is moved up. A smooth quarter turn in 90 frames, from rest to rest, dips by 56 pixels and comes back, where a level one doesn't dip at all. A flat picture that turns about c by 0.015 radians and slides by 43 pixels in each frame is moved by 86 too, though neither move does that alone.

### Bug 4: a swing through a wide lens is flagged `no_consensus` if the tracks are along two opposite edges
**Input.** A camera sees 100 degrees across, and 108 from corner to corner. It tilts down by 2 degrees, and its 90 exact tracks are at the left and the right, as with trees on both sides of a blank sky. Add them as one frame:
```cpp
double w = 2 * M_PI / 180, f = 806;
for (double x : {30, 90, 150, 1769, 1829, 1889}) {
  for (double y = 120; y <= 960; y += 60) {
    double u = (x - 959.5) / f, v = (y - 539.5) / f, k = f / (cos(w) + v * sin(w));
    tracks.push_back({{x, y}, {959.5 + u * k, 539.5 + (v * cos(w) - sin(w)) * k}});
  }
}
```
**Right answer.** `tracked`. The lens and the turn are within README.md's limits, and NOTES.md says that the motion may be a swing through any lens up to the widest. All 90 tracks are within 0.63 pixels of the library's own `Motion` for that swing, where 5.5 counts as agreeing.

**What it did.** `no_consensus`, for 75 of the seeds from 1 to 100. With seed 1 and these tracks in each of 59 frames, 42 are flagged. None is with `f = 850`, or with one more column of tracks at x = 960.

The same happens to a sideways pan in an upright frame of 1080 by 1920, with 200 tracks in its top and bottom tenths and 0.3 pixels of noise. In a walk that pans by 1 degree a frame, 46 of 180 frames are flagged and 81% of the shake stays, against 2% with tracks all over. Frames that are `tracked` can be wrong too. An even tilt of 0.5 degrees a frame, with exact tracks scattered over the left and right tenths, had no flag and gained jolts of up to 3.6 pixels.

### For the owner to decide
These are more gaps that README.md names or implies, and that could hurt.
- **Should a fisheye's frames be flagged, or allowed for?** README.md says that they may be flagged, but none was. An even pan through one that sees 100 degrees across, with 200 scattered tracks, gained jolts of up to 1.4 pixels at 2 degrees a frame. At 4 degrees they reached 2.4, and the picture wandered by 12.
- **Is a burned-in logo or date a slow bus?** Its tracks stand still, so it acts as one whenever the camera is slow. With 45% of the tracks on one, a walk kept 35% of its shake, against 2% without, and nothing was flagged. With 20%, it kept no more, though a gentle walk kept 14% against 6%. README.md could tell callers to mask such things out.
- **Should slow motion cope with flagged frames as well as 30 frames a second does?** README.md says that 15% to 45% of a walk's shake stays with 2% of its frames flagged. At 240 frames a second, with a smoothing of 720, about 67% of a smooth walk's sway stayed. Its typical jolt was nearly four times what was filmed, though each was under a pixel.
- **Is a pixel of judder acceptable with whole-pixel tracks?** An even pan of 0.5 or 2.5 pixels a frame, where half of the tracks round each way, gained jolts of 1 pixel and wandered by 3.

### Tried, and found nothing more
- Tracks on a horizon, a pole, a strip or a ring, each in five kinds of frame and lens. Exact tracks on two trees far apart were flagged `too_clustered` in up to 82% of a pan's frames, so try that with bug 2. With 0.3 pixels of noise they weren't.
- A bus among 8 to 30 tracks, and one across the middle of a turning frame. It only moved the picture by over 3 pixels in bug 4's upright case, where that reached 16.
- About 3,000 drawn smooth pans, with smoothings from 10 to 1000. None swung backward, or had a worse jolt than was filmed. Walks and runs kept at most about 1% of their shake at their needed edge.
- Zooms in and out during a shaky pan, turning the camera upright, repeated frames, and gaps of up to 300 frames at a shot's start, middle and end.
- The C++ wrapper, with a clip handed between threads, between source files and into a shared library, clips used in turn and moved, flush-to-zero and floating-point traps. The plans that were compared were the same bit for bit, and 5,000 plans and refusals didn't grow the memory.
- An hour that's still, has one jump, whips or vibrates. Each planned in under 3 s, with a smoothing of 2, 90 or 1000.

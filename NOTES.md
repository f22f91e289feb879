# Notes

## Rules that must always hold
1. No blank corner ever shows inside the plan's crop or a shot's, even if some shake has to stay.
2. I never lose more of the picture than the crop that I chose, and a shot's crop contains all of it.
3. A bus crossing the foreground doesn't drag the picture along while most points sit on the background.
4. My deliberate pan through an ordinary lens is still a pan, and the shake on top of it is gone.
5. The same clip and seed give the same result, so the export matches the preview.
6. Every frame gets a transform, and one with too little to go on is flagged.
7. Steadying never adds a lurch to my pan, whichever frames are flagged.
8. A scene cut doesn't carry one shot's pan into the next.
9. Each shot's transforms, statuses, crop, held-back frames and needed edge are, bit for bit, those of a clip with only that shot, given the same size, seed and settings. Trimming one shot never changes another.
10. In every plan that I get, each crop's width and height are multiples of my block size.
11. A block size of 1, or none, rounds nothing. No block size changes a status or a shot's frames.
12. A smooth walk or an even pan stays smooth and centered, however I tilt the camera.
13. Tracks that agree, and that aren't all in one small patch, are tracked through any lens within the limits.
14. Flagged frames never turn a shot that goes nowhere into a pan.

## Other rules
- Only a marked cut begins a shot. The mark is itself a frame, whose status is `first`, so marks in a row make shots of one frame.
- The block size is 1, 2, 4, 8, 16, 32 or 64, and has to be 1 if the frame's width or height is odd. Any other is refused, both in planning and in asking for the needed edges.
- The plan's crop is the edge's, with its width and its height each rounded up to a multiple of the block size. It stays centered, and the steadying works within it. If it would be wider or taller than the frame, the plan is refused.
- A shot's crop is the largest with no blank pixel, among the plan's own and those that the exact fractions from 0 up to the edge give, once each is rounded up in the same way. One that rounds up past the frame is left out, so a still shot of 1920 by 1080 keeps 1920 by 1072 with a block size of 16. Any overshoot counts as blank, so a correction that's only rounding, as in a perfectly even pan, can cost a pixel or two.
- A frame is held back if its shift and its turn come within half a pixel of using up the room that the plan's crop gives, across or down. That's the room that the smoothing works within, which is cautious about a turn. So a turned frame may be held back while its corners are still some way inside the original.
- The edge that a shot needs is the smallest of 0.01, 0.02 and so on to 0.25 whose plan with that block size holds back none of its frames, or none if there's no such edge. An edge whose plan would be refused doesn't count, so at 1920 by 1080 with a block size of 64, even a still shot needs 0.03.
- What the edge cuts is rounded down to whole pixels, and then to suit the block size. If that leaves none in either direction, nothing is steadied, and every frame is held back.
- Only shift and roll are corrected. A zoom, a rolling shutter's wobble and parallax all stay. It's the picture's center that's steadied, so through a wide lens some shake stays toward the edges. When most tracks are on the ground, and so is the center, that's the ground at the center.
- A frame that's steadied is turned by at most 30 degrees, and the plan's crop stays at least 0.01 pixels inside the original. A shot's crop may go right up to the original's edge.
- A track is left out as lost if an end isn't finite, or is more than a whole frame outside the frame.
- `no_consensus` means that the best motion found doesn't have a majority of the tracks within 3 pixels, or 1/400 of the diagonal if that's more, or that it more than halves or doubles the picture. A bare majority that's close to that distance may be missed. The motion may be a flat slide, a swing through any lens up to the widest, or flat ground going by.
- `too_clustered` means that the tracks that agree are in one small patch, however many there are. In a frame of 1920 by 1080, that's about 190 pixels square at the center, and 330 in a corner. It takes three agreeing tracks outside the patch to lift the flag, or one or two if there are no others outside it.
- If every track in a frame moves by whole pixels, that rounding is taken for the tracker's noise.
- A pan is eased in and out, so it starts a little early and ends a little late. Beside a flagged frame that isn't bridged, it's eased less or not at all. Near a shot's start or end, one that's too fast for the crop to ease may be lengthened by up to the crop's margin, and a slow one that's lost in its shake by about that shake.
- If the camera is within its shake of being at rest on both sides of a flagged stretch, it isn't taken to have traveled during it. Likewise, one that keeps to an even pan is taken to have kept to it. A short stretch is bridged if that takes the camera no further than it sways, and otherwise the path starts afresh.
- If one side of a flagged frame has to stay as it was filmed, both sides do. So after an unmarked cut from a pan, even a level shot keeps its shake for a moment.
- The correction doesn't jump at a flagged frame. So after an unmarked cut, a shot may start slightly off center, and drift back over about a second.
- An unmarked cut is smoothed over as if the two shots were one when their even paces differ by under half their shake, or when both are mid-pan at about the same pace. A pan that's within its shake of being at rest doesn't count as mid-pan.
- A whole shot is planned at once, so a preview of only its first part differs from the export near that part's end. The same tracks in another order count as another clip.
- If adding a frame runs out of memory, marked or not, the clip is lost. If planning it or asking for its needed edges does, it's kept.

# Notes

## Rules that must always hold
1. No blank corner ever shows inside the plan's crop or a shot's, even if some shake has to stay.
2. I never lose more of the picture than the crop that I chose, and a shot's crop contains all of it.
3. In every plan that I get, each crop's width and height are multiples of my block size, which changes no status and no shot's frames.
4. A bus crossing the foreground doesn't drag the picture along while most points sit on the background.
5. My deliberate pan through an ordinary lens is still a pan, and the shake on top of it is gone. A smooth walk or an even pan stays smooth and centered, however I tilt the camera.
6. Every frame gets a transform, and one with too little to go on is flagged. Tracks that agree, and that aren't all in one small patch, are tracked through any lens within the limits.
7. Whichever frames are flagged, steadying never adds a lurch to my pan, and never turns a shot that goes nowhere into a pan.
8. A scene cut doesn't carry one shot's pan into the next. If I mark it, each shot's transforms, statuses, crop, held-back frames and needed edge are, bit for bit, those of a clip with only that shot, given the same size, seed and settings.
9. The same clip and seed give the same result, so the export matches the preview.

## Other rules
- A shot's crop is chosen among the plan's own and those that the exact fractions from 0 up to the edge give, once each is rounded up to the block size. One that rounds up past the frame is left out. Any overshoot counts as blank, so a correction that's only rounding, as in a perfectly even pan, can cost a pixel or two.
- In a frame that's steadied, the plan's crop stays at least 0.01 pixels inside the original.
- It's the picture's center that's steadied, so through a wide lens some shake stays toward the edges. When most tracks are on the ground, and so is the center, that's the ground at the center.
- `no_consensus` means that the best motion found doesn't have a majority of the tracks agreeing with it, or that it more than halves or doubles the picture. A bare majority that only just agrees may be missed. The motion may be a flat slide, a swing through any lens up to the widest, or flat ground going by.
- `too_clustered` means that the tracks that agree are in one small patch, however many there are. In a frame of 1920 by 1080, that's about 190 pixels square at the center, and 330 in a corner. Three agreeing tracks outside the patch lift the flag, and so do one or two if there are no others outside it. Even among strays, one is enough if it's so far off that the tracks that agree no longer count as a patch.
- If every track in a frame moves by whole pixels, that rounding is taken for the tracker's noise.
- A pan is eased in and out, so it starts a little early and ends a little late. Near a shot's start or end, one that's too fast for the crop to ease may be lengthened by up to the crop's margin, and a slow one that's lost in its shake by about that shake.
- If the camera is within its shake of being at rest on both sides of a flagged stretch, or of keeping to one even pan, it's taken to have stayed so. A short stretch is bridged if that takes the camera no further than it sways, and otherwise the path starts afresh.
- Beside a flagged frame that isn't bridged, a pan is eased less or not at all, and the correction doesn't jump. If one side has to stay as it was filmed, both sides do. So after an unmarked cut, a shot may start slightly off center and drift back over about a second, and after a pan even a level shot keeps its shake for a moment.
- An unmarked cut is smoothed over as if the two shots were one when their even paces differ by under half their shake, or when both are mid-pan at paces within about three frames' jolts of each other. A pan that's within its shake of being at rest doesn't count as mid-pan. Shots that are shorter than half of `smoothing` may be joined too, if their paces differ by under 1.5 times their shake.
- If adding a frame runs out of memory, marked or not, the clip is lost. If planning it or asking for its needed edges does, it's kept.

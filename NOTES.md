# Notes

## Open questions
None.

## Rules that must always hold
1. No blank corner ever shows inside the crop, even if some shake has to stay.
2. I never lose more of the picture than the crop that I chose.
3. A bus crossing the foreground doesn't drag the picture along while most points sit on the background.
4. My deliberate pan through an ordinary lens is still a pan, and the shake on top of it is gone.
5. The same clip and seed give the same result, so the export matches the preview.
6. Every frame gets a transform, and one with too little to go on is flagged.
7. Steadying never adds a lurch to my pan, whichever frames are flagged.
8. A scene cut doesn't carry one shot's pan into the next.

## Other rules
- The crop is rounded down to whole pixels. If that leaves none in either direction, nothing is steadied.
- Only shift and roll are corrected. A zoom, a rolling shutter's wobble and parallax all stay. It's the picture's center that's steadied, so through a wide lens some shake stays toward the edges.
- A frame that's steadied stays at least 0.01 pixels inside the original, and is turned by at most 30 degrees.
- A track is left out as lost if an end isn't finite, or is more than a whole frame outside the frame.
- `no_consensus` means that no majority of the tracks is within 3 pixels of one motion, or 1/400 of the diagonal if that's more, or that the motion more than halves or doubles the picture. The motion may be a flat slide, or a swing through any lens up to the widest.
- A pan is eased in and out, so it starts a little early and ends a little late. Beside a flagged frame that isn't bridged, it's eased less or not at all. One that starts or stops within half of `smoothing` of the clip's end may be lengthened by a frame or two's worth.
- If one side of a flagged frame has to stay as it was filmed, both sides do. So after a cut from a pan, even a level shot keeps its shake for a moment.
- The correction doesn't jump at a flagged frame. So after a cut, a shot may start slightly off center, and drift back over about a second.
- A cut is smoothed over as if the two shots were one when their even paces differ by under half their shake, or when both are mid-pan at about the same pace. A pan that's within its shake of being at rest doesn't count as mid-pan.
- The whole clip is planned at once, so a preview of only its first part differs from the export near that part's end. The same tracks in another order count as another clip.
- If `add_frame` runs out of memory, the clip is lost. If `steady` does, it's kept.

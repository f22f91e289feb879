# Notes

## Open questions
Each gives what the library does today, and the alternative. README.md's limits have the details.
1. **Should the largest group of tracks be followed when it isn't a majority?** With 45% of the points on a bus and one track in ten mismatched, about 60% of frames are flagged and keep their shake. Following the largest group would steady them, but would sometimes follow the bus.
2. **Is some pull from a slow bus acceptable?** One with 45% of the points, at 4 pixels a frame, moved the picture by 14 pixels when the background was just two trees. While walking, parallax hides a bus of up to about 12 pixels a frame. Telling them apart needs tracks that are followed over several frames, which the caller doesn't give.
3. **Should the caller mark its cuts?** They're guessed. Two shots that are both mid-pan at about one pace are eased as one, which changed the pace by up to 9 pixels a frame. With a `smoothing` of 180, a still shot of 30 to 60 frames between slow pans glided by up to 130 pixels. A Clip for each shot avoids both.
4. **Is a short move at a clip's very start or end a pan or a bump?** It's partly removed, as the bump from pressing the button should be. A pan in just the first 15 frames loses a third of its length.
5. **Should the caller give the focal length?** It's guessed in each frame, which can add a flicker to a pan. That reached 7 pixels with a pixel of noise and all the tracks in one corner.
6. **Should a flagged frame's shake be guessed at?** It's kept, so a step beside it can be a little over twice the nearby jolts. With 2% of a walk's frames flagged, 15% to 45% of its shake stays, against under 10% with none.

## Rules that must always hold
1. No blank corner ever shows inside the crop, even if some shake has to stay.
2. I never lose more of the picture than the crop that I chose.
3. A bus crossing the foreground doesn't drag the picture along while most points sit on the background.
4. My deliberate pan through an ordinary lens is still a pan, and the shake on top of it is gone.
5. The same clip and seed give the same result, so the export matches the preview.
6. Every frame gets a transform, and one with too little to go on is flagged.
7. Steadying never adds a lurch to my pan, whichever frames are flagged.
8. A scene cut doesn't carry one shot's pan into the next.

## Other rules
- The crop is rounded down to whole pixels. If that leaves none in either direction, nothing is steadied.
- Only shift and roll are corrected. A zoom, a rolling shutter's wobble and parallax all stay. It's the picture's center that's steadied, so through a wide lens some shake stays toward the edges.
- A frame that's steadied stays at least 0.01 pixels inside the original, and is turned by at most 30 degrees.
- A track is left out as lost if an end isn't finite, or is more than a whole frame outside the frame.
- `no_consensus` means that the best motion found doesn't have a majority of the tracks within 3 pixels, or 1/400 of the diagonal if that's more, or that it more than halves or doubles the picture. A bare majority that's close to that distance may be missed. The motion may be a flat slide, or a swing through any lens up to the widest.
- `too_clustered` means that the tracks that agree are in one small patch, however many there are. In a frame of 1920 by 1080, that's about 190 pixels square at the center, and 330 in a corner.
- A pan is eased in and out, so it starts a little early and ends a little late. Beside a flagged frame that isn't bridged, it's eased less or not at all. Near a clip's start or end, one that's too fast for the crop to ease may be lengthened by up to the crop's margin, and a slow one that's lost in its shake by about that shake.
- If one side of a flagged frame has to stay as it was filmed, both sides do. So after a cut from a pan, even a level shot keeps its shake for a moment.
- The correction doesn't jump at a flagged frame. So after a cut, a shot may start slightly off center, and drift back over about a second.
- A cut is smoothed over as if the two shots were one when their even paces differ by under half their shake, or when both are mid-pan at about the same pace. A pan that's within its shake of being at rest doesn't count as mid-pan.
- The whole clip is planned at once, so a preview of only its first part differs from the export near that part's end. The same tracks in another order count as another clip.
- If `add_frame` runs out of memory, the clip is lost. If `steady` does, it's kept.

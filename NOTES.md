# Notes

## Open questions
- **Can a scene cut be told from lost tracking?** Not from points alone, so both are flagged alike, and the recovery has to be harmless for both.
- **What if the bus has most of the points?** The spec promises nothing then. The library takes the majority for the background, and follows it.

## Rules that must always hold
1. No blank corner ever shows inside the crop, even if some shake has to stay.
2. I never lose more of the picture than the crop that I chose.
3. A bus crossing the foreground doesn't drag the picture along while most points sit on the background.
4. My deliberate pan is still a pan, and the shake on top of it is gone.
5. The same clip and seed give the same result, so the export matches the preview.
6. Every frame gets a transform, and one with too little to go on is flagged.

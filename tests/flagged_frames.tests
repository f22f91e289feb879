// Flagged frames never turn a shot that goes nowhere into a pan.

import math { tau }
import vectors { vec2 }
import /steady { Clip }
import ./helpers/camera { ordinary }
import ./helpers/scene { offsets, starts_over }
import ./helpers/tracking { Slide, exact_tracks }

test "a shot that goes nowhere doesn't glide around a long flagged stretch" {
  (first, count) = each((116, 60), (each(100..140), each(30, 60, 90)))
  left = List.filled_by(301, i => {
    12.0 * (tau * F64(i) / 16.0).sin() + 2.0 * (tau * F64(i) / 5.0).sin()
  })

  // These few exact tracks give the same moves as the whole grid, and sooner.
  starts = starts_over(ordinary).chunks(16).map(chunk => chunk[chunk.size / 3])
  var clip = Clip.new(1920, 1080, 1)
  for i in 1..=300 {
    shift = vec2(left[i - 1] - left[i], 0.0)
    is_lost = first <= i < first + count
    clip.add_frame(if is_lost { [] } else { exact_tracks(Slide { shift }, starts) })
  }

  plan = clip.steady(0.08, 90)
  for i, offset in offsets(plan) {
    expect plan.frames[i].status.is_flagged() == (first <= i < first + count)
    expect (vec2(left[i], 0.0) + offset).length() <= 30.0
  }
}

import math { tau }
import vectors { vec2 }

fn side_of(speeds: [F64]) -> Side {
  Side.of_run(speeds.map(speed => Motion.of(0.0, 1.0, vec2(speed, 0.0))), 636.0)
}

fn sway(size: F64, period: Int, phase: Int) -> List<F64> {
  List.filled_by(45, i => 20.0 + size * (tau * F64(i + phase) / F64(period)).sin())
}

test "a sway of up to a second is shake, whatever its size and phase" {
  expect side_of(sway(each(0.0, 1.0, 50.0), each(4, 10, 30), each(0..30))).is_even()
}

test "a pace that rises and then falls is never shake" (rise: List<u8>, fall: List<u8>) {
  speeds = (rise.sorted() + [u8(255)] + fall.sorted().reversed() + [u8(0)]).map(speed => F64(speed))
  expect not side_of(speeds).is_even()
}

test "a large, smooth sway isn't near its pace at its height" {
  (small, large) = (side_of(sway(0.8, 28, 7)), side_of(sway(each(3.0, 30.0), 28, 7)))
  expect small.ends_near(small.pace()) and not large.ends_near(large.pace())
}

test "a jitter is near its pace, unless it has died down beside the gap" {
  jitter = List.filled_by(45, i => if i % 2 == 0 { 25.0 } else { 15.0 })
  (rough, calmed) = (side_of(jitter), side_of(List.filled(6, 25.0) + jitter))
  expect rough.ends_near(rough.pace()) and not calmed.ends_near(calmed.pace())
}

test "a change of pace over lost frames isn't taken for a jolt" {
  (slow, fast) = (Motion.of(0.0, 1.0, vec2(0.0, 0.0)), Motion.of(0.0, 1.0, vec2(40.0, 0.0)))
  expect Side([slow, fast], 636.0).leads_to(fast)
  expect not Side([slow, none, fast], 636.0).leads_to(fast)
}

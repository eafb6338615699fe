// What a missed interrupt does. On a Bench, times are in ms from the first poll, pins 3 and 5 have
// keys, and each transfer takes 1 ms.

import keyscan { Scanner }
import ./bench { Bench, two_keys }

test "a missed interrupt can swap two presses" {
  var bench = Bench(), scanner = Scanner(two_keys)
  misses = each(0, 1)
  bench.fake.miss_interrupts(misses)
  bench.fake.press(5, after: 93ms)
  bench.fake.press(3, after: 118ms)
  expect bench.run_until(edit scanner, 500)
    == if misses == 0 {
      [(117, :pressed(5)), (142, :pressed(3))]
    } else {
      [(144, :pressed(3)), (144, :pressed(5))]
    }
}

test "a missed interrupt can make one press of two" {
  var bench = Bench(), scanner = Scanner(two_keys)
  bench.hold(3, 100, 215)
  bench.hold(3, 260, 360)
  expect bench.run_until(edit scanner, 124) == [(124, :pressed(3))]
  bench.fake.miss_interrupts(1)
  expect bench.run_until(edit scanner, 900) == [(284, :blip(3)), (384, :released(3))]
}

// Presses, releases and blips on a bus that works: when they come, and in what order. On a Bench,
// times are in ms from the first poll, pins 3 and 5 have keys, and each transfer takes 1 ms.

import keyscan { Scanner }
import ./bench { Bench, two_keys }

test "a poll ends when the keys that it first found have settled, and leaves a later one" {
  var bench = Bench(), scanner = Scanner(two_keys)
  bench.fake.press(3, after: 100ms)
  bench.fake.press(5, after: 102ms)
  expect bench.run_until(edit scanner, 101) == [(124, :pressed(3))] and bench.now() == 124
  expect bench.run_until(edit scanner, 125) == [(126, :pressed(5))] and bench.now() == 126
}

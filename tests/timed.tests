// The events that come from timing a key, to the millisecond. Times are in ms from the first poll,
// pins 3 and 5 have keys, and each transfer takes 1 ms.

import keyscan { Event, Expander, PositiveTime, Scanner, Settings }
import tasks
import ./bench { Bench }

const settings = Settings { pins: 0b10_1000, long_press_time: 500ms }

fn Bench.run(edit self, end: Int, chosen: Settings = settings) -> List<(Int, Event)> {
  var scanner = Scanner(chosen)
  @poll_until(edit scanner, end)
}

test "a long press comes on time, whatever the poll interval" {
  var bench = Bench()
  bench.hold(3, 100, 800)
  expect bench.run(2000, Settings { ..settings, poll_interval: each(30ms, 10s) })
    == [(124, :pressed(3)), (624, :long_press(3)), (824, :released(3))]
}

test "a key that rises just before its long press gets none" {
  var bench = Bench()
  bench.hold(3, 100, 615)
  expect bench.run(2000, Settings { ..settings, poll_interval: each(30ms, 10s) })
    == [(124, :pressed(3)), (639, :released(3))]
}

test "each press has its own long press" {
  var bench = Bench()
  bench.hold(3, 100, 700)
  bench.hold(3, 800, 1400)
  expect bench.run(2000) == [
    (124, :pressed(3)),
    (624, :long_press(3)),
    (724, :released(3)),
    (824, :pressed(3)),
    (1324, :long_press(3)),
    (1424, :released(3)),
  ]
}

test "a blip pauses the held time, and doesn't start it again" {
  var bench = Bench()
  bench.hold(3, 100, 800)
  bench.fake.release(3, after: 310ms)
  bench.fake.press(3, after: 310.5ms)
  expect bench.run(2000)
    == [(124, :pressed(3)), (334, :blip(3)), (654, :long_press(3)), (824, :released(3))]
}

test "a scan gives its presses before its long presses" {
  var bench = Bench()
  bench.hold(3, 100, 700)
  bench.hold(5, 600, 750)
  expect bench.run(2000) == [
    (124, :pressed(3)),
    (624, :pressed(5)),
    (624, :long_press(3)),
    (724, :released(3)),
    (774, :released(5)),
  ]
}

test "a poll doesn't go on just because a key is held" {
  var bench = Bench(), scanner = Scanner(settings)
  bench.hold(3, 100, 800)
  expect bench.poll_until(edit scanner, 101) == [(124, :pressed(3))] and bench.now() == 124
  expect bench.poll_until(edit scanner, 125) == [] and bench.now() == 154
}

test "a canceled scan pauses the held time though it unsettles no key, and a failed wait doesn't" {
  var bench = Bench(), scanner = Scanner(settings)
  bench.hold(3, 100, 700)
  expect bench.poll_until(edit scanner, 150) == [(124, :pressed(3))]
  is_in_scan = each(false, true)
  with Expander = edit bench {
    // The deadline comes as the scan at 182 reads the levels, or else in the wait before that scan.
    expect tasks.limit_waits(if is_in_scan { 29.5ms } else { 10ms }, () => {
      scanner.poll(_ => {})
    }) fails :timed_out
  }

  expect bench.poll_until(edit scanner, 2000)
    == [(if is_in_scan { 659 } else { 624 }, :long_press(3)), (724, :released(3))]
}

test "the times have to be positive" {
  expect PositiveTime.of(each(0s, -1us)) is none and PositiveTime.of(1us) is not none
}

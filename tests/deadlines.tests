// Polls and scans that have a deadline. Times are in ms from the first of them, pins 3 and 5 have
// keys, and each transfer takes 1 ms unless a test says otherwise.

import keyscan { Event, Expander, Scanner, Settings }
import tasks
import ./bench { Bench }

const settings = Settings { pins: 0b10_1000 }

// A user's own loop, which scans at each interrupt and whenever a scan is due, and gives each scan
// 20 ms. Returns each event with its time.
fn Bench.scan_until(edit self, edit scanner: Scanner, end: Int) -> List<(Int, Event)> {
  var events = List<(Int, Event)>()
  with Expander = edit self {
    while Expander.now() < end {
      _ = Expander.wait_for_interrupt(max(scanner.next_scan - Clock.monotonic(), 0s))
      found = tasks.limit_waits(20ms, () => scanner.scan()) catch :timed_out { continue }
      for event in found { events.push((Expander.now(), event)) }
    }
  }

  events
}

test "a key that's low on both sides of an outage isn't pressed, though a deadline hid the failures" {
  var bench = Bench(), scanner = Scanner(settings)
  bench.hang_time = 25ms
  bench.hold(3, 100, 110)
  bench.hold(3, 395, 410)
  bench.fake.press(5, after: 105ms)

  // The scan at 105 reads the capture, and then hangs on the levels.
  bench.go_dark(106.5ms, 400ms)
  expect bench.scan_until(edit scanner, 1000) == [(430, :pressed(5)), (434, :blip(3))]
}

test "a tap in an outage is a blip, though a deadline hid the failures" {
  var bench = Bench(), scanner = Scanner(settings)
  bench.hang_time = 25ms
  bench.hold(3, 200, 400)
  bench.go_dark(121.5ms, 600ms)
  expect bench.scan_until(edit scanner, 1000) == [(625, :blip(3)), (625, :blip(5))]
}

test "so is a tap of a key that was turned on in that outage, after the last scan that met it" {
  var bench = Bench(), scanner = Scanner(settings)
  bench.hang_time = 25ms
  bench.hold(3, 592, 598)
  bench.go_dark(121.5ms, 600ms)
  scanner.set_keys_on(1 << 5)
  expect bench.scan_until(edit scanner, 590) == [] and bench.now() == 590
  scanner.set_keys_on(settings.pins)
  expect bench.scan_until(edit scanner, 1000) == [(625, :blip(3)), (625, :blip(5))]
}

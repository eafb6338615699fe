// Polls and scans that have a deadline. On a Bench, times are in ms from the first of them, pins 3
// and 5 have keys, and each transfer takes 1 ms unless a test says otherwise.

import keyscan { Event, Expander, Scanner, Settings, poll_for }
import tasks
import ./bench { Bench, two_keys, without_times }
import ./helpers { poll_once, running_scanner }

with keyscan

test "a held key is pressed and released, though each poll has a deadline" {
  var bench = Bench(), scanner = Scanner(two_keys)
  bench.fake.transfer_time = 2ms
  bench.hold(3, 103, 2103)
  events = bench.run_until(edit scanner, 2500, :polls_within(10))
  expect without_times(events) == [:pressed(3), :released(3)]
  expect events[0].0 <= 180 and events[1].0 <= 2180
}

test "an 80 ms tap is heard whenever it comes, with any deadline longer than three transfers" {
  transfer_time = each(1, 2)
  deadline = each(3 * transfer_time + 1..=50)
  for from in 100..160 {
    var bench = Bench(), scanner = Scanner(two_keys)
    bench.fake.transfer_time = transfer_time * 1ms
    bench.hold(3, from, from + 80)
    expect without_times(bench.run_until(edit scanner, from + 160, :polls_within(deadline)))
      == [:pressed(3), :released(3)]
  }
}

test "a long press still comes when each poll has a deadline" {
  var bench = Bench(), scanner = Scanner(Settings { ..two_keys, long_press_time: 500ms })
  bench.hold(3, 100, 800)
  expect bench.run_until(edit scanner, 2000, :polls_within(10))
    == [(124, :pressed(3)), (626, :long_press(3)), (828, :released(3))]
}

test "a scan that's put off keeps its interrupt, and its poll ends at the deadline or a cancel" {
  var bench = Bench(), scanner = Scanner(Settings { ..two_keys, poll_interval: 10s })
  bench.hold(3, 9, 100)
  expect bench.run_until(edit scanner, 1) == [] and bench.now() == 3
  is_canceled = each(false, true)

  // The interrupt comes with the time of four transfers left.
  with Expander = edit bench {
    expect tasks.cancel_when(
      () => tasks.limit_waits(10ms, () => some(scanner.poll(_ => {})) catch reason {
        expect reason == if is_canceled { :canceled } else { :timed_out }
        none
      }),
      () => {
        _ = tasks.sleep(if is_canceled { 8ms } else { 1s })
      },
    ) is none
  }

  ended = bench.now()
  expect ended == if is_canceled { 11 } else { 13 }
  expect bench.run_until(edit scanner, 50) == [(ended + 24, :pressed(3)), (124, :released(3))]
}

test "a tap is heard if one deadline covers several polls and a slow handler" {
  var bench = Bench(), scanner = Scanner(Settings { ..two_keys, poll_interval: 1ms })
  var events = List<Event>()
  deadline = each(4..=30) * 1ms
  bench.hold(3, 100, 180)
  with Expander = edit bench {
    while Expander.now() < 300 {
      tasks.limit_waits(deadline, () => {
        loop {
          scanner.poll(event => {
            events.push(event)
            _ = tasks.sleep(1ms)
          })
        }
      }) catch _ {}
    }
  }

  expect events == [:pressed(3), :released(3)]
}

test "one slow scan puts off the next by just one deadline" {
  var bench = Bench(), scanner = Scanner(two_keys)
  bench.fake.transfer_time = 100ms
  expect bench.run_until(edit scanner, 1) == [] and bench.now() == 300
  bench.fake.transfer_time = 1ms
  bench.fake.press(3)
  expect bench.run_until(edit scanner, 400, :polls_within(50)) == [(374, :pressed(3))]
}

test "a retry isn't put off because the bus hung for a whole deadline" {
  var bench = Bench(), scanner = Scanner(two_keys)
  bench.hang_time = 1s
  bench.go_dark(0ms, 400ms)
  expect bench.run_until(edit scanner, 600, :polls_within(500))
    == [(525, :blip(3)), (525, :blip(5))]
}

test "a deadline that no scan fits in still ends each poll on time, and loses no edge" {
  var bench = Bench(), scanner = Scanner(two_keys)
  bench.hold(3, 100, 200)
  expect bench.run_until(edit scanner, 300, :polls_within(each(1, 2))) == [] and bench.now() == 300
  expect without_times(bench.run_until(edit scanner, 400)) == [:blip(3), :blip(5)]
}

type Few = Int where 0 <= it <= 5
type Millis = Int where 1 <= it <= 70

// A while in which the transfers and the deadlines have any length, and the bus may be dead.
data Spell { length: Millis, transfer_time: Millis?, deadline: Millis, hang_time: Millis? }

test "whatever the bus and the deadlines were before, a held key is heard once they're steady" (
  spells: List<Spell>,
  transfer_time: Few,
  spare_time: Millis,
  pause: Millis,
) {
  var bench = Bench(), scanner = Scanner(two_keys)
  for spell in spells {
    bench.fake.transfer_time = (spell.transfer_time else 0) * 1ms
    bench.hang_time = (spell.hang_time else 0) * 1ms
    if spell.hang_time is not none { bench.go_dark(0ms, spell.length * 1ms) }
    _ = bench.run_until(edit scanner, bench.now() + spell.length, :polls_within(spell.deadline))
  }

  bench.fake.transfer_time = transfer_time * 1ms
  bench.hold(3, pause, pause + 400)
  events =
    bench.run_until(edit scanner, bench.now() + 600, :polls_within(3 * transfer_time + spare_time))
  expect without_times(events).filter(event => event is not :blip(_)) == [:pressed(3), :released(3)]
}

test "a key that's low on both sides of an outage isn't pressed, though a deadline hid the failures" {
  var bench = Bench(), scanner = Scanner(two_keys)
  bench.hang_time = 25ms
  bench.hold(3, 100, 110)
  bench.hold(3, 395, 410)
  bench.fake.press(5, after: 105ms)

  // The scan at 105 reads the capture, and then hangs on the levels.
  bench.go_dark(106.5ms, 400ms)
  expect bench.run_until(edit scanner, 1000, :scans_within(20))
    == [(430, :pressed(5)), (434, :blip(3))]
}

test "a tap in an outage is a blip, though a deadline hid the failures" {
  var bench = Bench(), scanner = Scanner(two_keys)
  bench.hang_time = 25ms
  bench.hold(3, 200, 400)
  bench.go_dark(121.5ms, 600ms)
  expect bench.run_until(edit scanner, 1000, :scans_within(20))
    == [(625, :blip(3)), (625, :blip(5))]
}

test "a tap is a blip if its key was turned on late in an outage whose failures a deadline hid" {
  var bench = Bench(), scanner = Scanner(two_keys)
  bench.hang_time = 25ms
  bench.hold(3, 592, 598)
  bench.go_dark(121.5ms, 600ms)
  scanner.set_keys_on(1 << 5)
  expect bench.run_until(edit scanner, 590, :scans_within(20)) == [] and bench.now() == 590
  scanner.set_keys_on(two_keys.pins)
  expect bench.run_until(edit scanner, 1000, :scans_within(20))
    == [(625, :blip(3)), (625, :blip(5))]
}

test "a deadline at any point of a poll ends it, and loses no press" {
  var scanner = running_scanner(Settings { pins: 1 }), events = List<Event>()
  Expander.transfer_time = 2ms
  Expander.press(0, after: 5ms)
  expect tasks.limit_waits(each(1..60) * 1ms, () => {
    loop { scanner.poll(event => events.push(event)) }
  }) fails :timed_out

  events.append(poll_for(edit scanner, 200ms))
  expect events.filter(event => event is not :blip(_)) == [:pressed(0)]
}

// A board whose wait ends at the deadline as if nothing were wrong. On a real clock, any can.
type QuietLine {}

QuietLine is Expander {
  forward read_levels, read_capture, write_interrupt_mask

  fn wait_for_interrupt(self, limit: Duration) -> Expander.wait_for_interrupt {
    _ = tasks.sleep(limit)
    :no_interrupt
  }
}

test "a scan that's put off because its wait ended at the deadline isn't taken to be canceled" {
  var scanner = running_scanner()
  with Expander = QuietLine {} {
    expect tasks.limit_waits(10ms, () => poll_once(edit scanner)) fails :timed_out
  }

  expect poll_for(edit scanner, 100ms) == []
}

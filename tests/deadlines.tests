// Polls and scans that have a deadline. Times are in ms from the first of them, pins 3 and 5 have
// keys, and each transfer takes 1 ms unless a test says otherwise.

import keyscan { Event, Expander, Scanner, Settings }
import tasks
import ./bench { Bench }

const settings = Settings { pins: 0b10_1000 }

// A program with other work, which gives each poll a deadline and polls again at once.
fn Bench.poll_briefly(
  edit self,
  edit scanner: Scanner,
  end: Int,
  deadline: Int,
) -> List<(Int, Event)> {
  var events = List<(Int, Event)>()
  with Expander = edit self {
    while Expander.now() < end {
      tasks.limit_waits(deadline * 1ms, () => {
        scanner.poll(event => events.push((Expander.now(), event)))
      }) catch reason {
        expect reason is not :canceled
      }
    }
  }

  events
}

fn untimed(events: [(Int, Event)]) -> List<Event> { events.map(((_, event)) => event) }

test "a held key is pressed and released, though each poll has a deadline" {
  var bench = Bench(), scanner = Scanner(settings)
  bench.fake.transfer_time = 2ms
  bench.hold(3, 103, 2103)
  events = bench.poll_briefly(edit scanner, 2500, deadline: 10)
  expect untimed(events) == [:pressed(3), :released(3)]
  expect events[0].0 <= 180 and events[1].0 <= 2180
}

test "so is an 80 ms tap, whenever it comes, with any deadline longer than three transfers" {
  transfer_time = each(1, 2)
  deadline = each(3 * transfer_time + 1..=50)
  for from in 100..160 {
    var bench = Bench(), scanner = Scanner(settings)
    bench.fake.transfer_time = transfer_time * 1ms
    bench.hold(3, from, from + 80)
    expect untimed(bench.poll_briefly(edit scanner, from + 160, deadline))
      == [:pressed(3), :released(3)]
  }
}

test "a long press still comes when each poll has a deadline" {
  var bench = Bench(), scanner = Scanner(Settings { ..settings, long_press_time: 500ms })
  bench.hold(3, 100, 800)
  expect bench.poll_briefly(edit scanner, 2000, deadline: 10)
    == [(124, :pressed(3)), (626, :long_press(3)), (828, :released(3))]
}

test "a scan that's put off keeps its interrupt, and its poll ends at the deadline or a cancel" {
  var bench = Bench(), scanner = Scanner(Settings { ..settings, poll_interval: 10s })
  bench.hold(3, 9, 100)
  expect bench.poll_until(edit scanner, 1) == [] and bench.now() == 3
  is_canceled = each(false, true)

  // The interrupt comes with the time of four transfers left.
  with Expander = edit bench {
    expect tasks.cancel_when(
      () => tasks.limit_waits(10ms, () => some(scanner.poll(_ => {})) catch reason {
        expect reason == if is_canceled { :canceled } else { :timed_out }
        none
      }),
      () => {
        _ = tasks.sleep(if is_canceled { 8ms } else { 1s })
      },
    ) is none
  }

  ended = bench.now()
  expect ended == if is_canceled { 11 } else { 13 }
  expect bench.poll_until(edit scanner, 50) == [(ended + 24, :pressed(3)), (124, :released(3))]
}

test "a tap is heard if one deadline covers several polls and a slow handler" {
  var bench = Bench(), scanner = Scanner(Settings { ..settings, poll_interval: 1ms })
  var events = List<Event>()
  deadline = each(4..=30) * 1ms
  bench.hold(3, 100, 180)
  with Expander = edit bench {
    while Expander.now() < 300 {
      tasks.limit_waits(deadline, () => {
        loop {
          scanner.poll(event => {
            events.push(event)
            _ = tasks.sleep(1ms)
          })
        }
      }) catch _ {}
    }
  }

  expect events == [:pressed(3), :released(3)]
}

test "one slow scan puts off the next by just one deadline" {
  var bench = Bench(), scanner = Scanner(settings)
  bench.fake.transfer_time = 100ms
  expect bench.poll_until(edit scanner, 1) == [] and bench.now() == 300
  bench.fake.transfer_time = 1ms
  bench.fake.press(3)
  expect bench.poll_briefly(edit scanner, 400, deadline: 50) == [(374, :pressed(3))]
}

test "a retry isn't put off because the bus hung for a whole deadline" {
  var bench = Bench(), scanner = Scanner(settings)
  bench.hang_time = 1s
  bench.go_dark(0ms, 400ms)
  expect bench.poll_briefly(edit scanner, 600, deadline: 500) == [(525, :blip(3)), (525, :blip(5))]
}

test "a deadline that no scan fits in still ends each poll on time, and loses no edge" {
  var bench = Bench(), scanner = Scanner(settings)
  bench.hold(3, 100, 200)
  expect bench.poll_briefly(edit scanner, 300, deadline: each(1, 2)) == [] and bench.now() == 300
  expect untimed(bench.poll_until(edit scanner, 400)) == [:blip(3), :blip(5)]
}

type Few = Int where 0 <= it <= 5
type Millis = Int where 1 <= it <= 70

// A while in which the transfers and the deadlines have any length, and the bus may be dead.
data Spell { length: Millis, transfer_time: Millis?, deadline: Millis, hang_time: Millis? }

test "whatever the bus and the deadlines were before, a held key is heard once they're steady" (
  spells: List<Spell>,
  transfer_time: Few,
  spare_time: Millis,
  pause: Millis,
) {
  var bench = Bench(), scanner = Scanner(settings)
  for spell in spells {
    bench.fake.transfer_time = (spell.transfer_time else 0) * 1ms
    bench.hang_time = (spell.hang_time else 0) * 1ms
    if spell.hang_time is not none { bench.go_dark(0ms, spell.length * 1ms) }
    _ = bench.poll_briefly(edit scanner, bench.now() + spell.length, spell.deadline)
  }

  bench.fake.transfer_time = transfer_time * 1ms
  bench.hold(3, pause, pause + 400)
  events = bench.poll_briefly(edit scanner, bench.now() + 600, 3 * transfer_time + spare_time)
  expect untimed(events).filter(event => event is not :blip(_)) == [:pressed(3), :released(3)]
}

// A user's own loop, which scans at each interrupt and whenever a scan is due, and gives each scan
// 20 ms. Returns each event with its time.
fn Bench.scan_until(edit self, edit scanner: Scanner, end: Int) -> List<(Int, Event)> {
  var events = List<(Int, Event)>()
  with Expander = edit self {
    while Expander.now() < end {
      _ = Expander.wait_for_interrupt(max(scanner.next_scan - Clock.monotonic(), 0s))
      found = tasks.limit_waits(20ms, () => scanner.scan()) catch :timed_out { continue }
      for event in found { events.push((Expander.now(), event)) }
    }
  }

  events
}

test "a key that's low on both sides of an outage isn't pressed, though a deadline hid the failures" {
  var bench = Bench(), scanner = Scanner(settings)
  bench.hang_time = 25ms
  bench.hold(3, 100, 110)
  bench.hold(3, 395, 410)
  bench.fake.press(5, after: 105ms)

  // The scan at 105 reads the capture, and then hangs on the levels.
  bench.go_dark(106.5ms, 400ms)
  expect bench.scan_until(edit scanner, 1000) == [(430, :pressed(5)), (434, :blip(3))]
}

test "a tap in an outage is a blip, though a deadline hid the failures" {
  var bench = Bench(), scanner = Scanner(settings)
  bench.hang_time = 25ms
  bench.hold(3, 200, 400)
  bench.go_dark(121.5ms, 600ms)
  expect bench.scan_until(edit scanner, 1000) == [(625, :blip(3)), (625, :blip(5))]
}

test "so is a tap of a key that was turned on in that outage, after the last scan that met it" {
  var bench = Bench(), scanner = Scanner(settings)
  bench.hang_time = 25ms
  bench.hold(3, 592, 598)
  bench.go_dark(121.5ms, 600ms)
  scanner.set_keys_on(1 << 5)
  expect bench.scan_until(edit scanner, 590) == [] and bench.now() == 590
  scanner.set_keys_on(settings.pins)
  expect bench.scan_until(edit scanner, 1000) == [(625, :blip(3)), (625, :blip(5))]
}

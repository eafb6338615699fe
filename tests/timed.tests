// The events that come from timing a key, to the millisecond. Times are in ms from the first poll,
// pins 3 and 5 have keys, and each transfer takes 1 ms.

import keyscan { Event, Expander, PositiveTime, Repeat, Scanner, Settings }
import tasks
import ./bench { Bench, two_keys, without_times }

const settings = Settings {
  ..two_keys,
  long_press_time: 500ms,
  repeat: Repeat { pins: 0b10_0000, delay: 300ms, interval: 100ms },
  stuck_time: 750ms,
  chatter_time: 200ms,
}

test "a long press comes on time, whatever the poll interval" {
  var bench = Bench()
  bench.hold(3, 100, 800)
  expect bench.run(2000, Settings { ..settings, poll_interval: each(30ms, 10s) })
    == [(124, :pressed(3)), (624, :long_press(3)), (824, :released(3))]
}

test "a key that rises just before its long press gets none" {
  var bench = Bench()
  bench.hold(3, 100, 615)
  expect bench.run(2000, Settings { ..settings, poll_interval: each(30ms, 10s) })
    == [(124, :pressed(3)), (639, :released(3))]
}

test "each press has its own long press" {
  var bench = Bench()
  bench.hold(3, 100, 700)
  bench.hold(3, 800, 1400)
  expect bench.run(2000, settings) == [
    (124, :pressed(3)),
    (624, :long_press(3)),
    (724, :released(3)),
    (824, :pressed(3)),
    (1324, :long_press(3)),
    (1424, :released(3)),
  ]
}

test "a blip costs only the held time since the last scan" {
  var bench = Bench()
  bench.hold(3, 100, 800)
  bench.fake.release(3, after: 310ms)
  bench.fake.press(3, after: 310.5ms)
  expect bench.run(2000, settings)
    == [(124, :pressed(3)), (334, :blip(3)), (632, :long_press(3)), (824, :released(3))]
}

test "a long press that falls due in the wait before a blip follows it, unless the key is lifted" {
  var bench = Bench()
  until = each(800, 625)
  bench.hold(3, 100, until)
  bench.fake.release(3, after: 610ms)
  bench.fake.press(3, after: 610.5ms)
  expect bench.run(2000, Settings { ..two_keys, long_press_time: 500ms })
    == if until == 800 {
      [(124, :pressed(3)), (634, :blip(3)), (634, :long_press(3)), (824, :released(3))]
    } else {
      [(124, :pressed(3)), (649, :released(3))]
    }
}

test "with a long poll interval, one glitch can lose a long press" {
  var bench = Bench()
  bench.hold(3, 100, 1600)
  bench.fake.release(3, after: 1000ms)
  bench.fake.press(3, after: 1000.5ms)
  poll_interval = each(30ms, 10s)
  events = bench.run(2000, Settings { ..two_keys, long_press_time: 1s, poll_interval })
  expect events.any(((_, event)) => event == :long_press(3)) == (poll_interval == 30ms)
}

// The key goes down at 100, and then opens for 0.5 ms every 40 ms.
fn run_poor_contact(chosen: Settings) -> List<(Int, Event)> {
  var bench = Bench()
  bench.fake.press(3, after: 100ms)
  for at in 140..2000 by 40 {
    bench.fake.release(3, after: at * 1ms)
    bench.fake.press(3, after: at * 1ms + 500us)
  }

  bench.run(2000, chosen)
}

test "a jammed key with a poor contact gets its long press, and is reported stuck" {
  plain = run_poor_contact(two_keys)
  expect plain[0] == (124, :pressed(3)) and plain.count(((_, event)) => event == :blip(3)) == 47
  expect plain.has((1044, :blip(3)))

  // The sort is stable, so the long press follows its scan's blip.
  timed: List<(Int, Event)> = [(1044, :long_press(3)), (1486, :stuck(3))]
  expect run_poor_contact(settings) == (plain + timed).sorted_by(((at, _)) => at)
}

type Gap = Int where 1 <= it <= 70

test "however a jammed key glitches, it's reported stuck or chattering" (
  gaps: List<Gap>,
  last: Gap,
) {
  var bench = Bench(), at = 130
  bench.fake.press(3, after: 100ms)
  while at < 4000 {
    for gap in gaps + [last] {
      at += gap
      bench.fake.release(3, after: at * 1ms)
      bench.fake.press(3, after: at * 1ms + 500us)
    }
  }

  // It blips within each chatter time or so, and each blip follows a debounce time of being held.
  events = bench.run(4000, Settings { ..settings, stuck_time: 250ms })
  expect events.any(((_, event)) => event is :stuck(3) | :chattering(3))
}

test "a scan gives its presses before its long presses" {
  var bench = Bench()
  bench.hold(3, 100, 700)
  bench.hold(5, 600, 750)
  expect bench.run(2000, settings) == [
    (124, :pressed(3)),
    (624, :pressed(5)),
    (624, :long_press(3)),
    (724, :released(3)),
    (774, :released(5)),
  ]
}

test "a poll doesn't go on just because a key is held" {
  var bench = Bench(), scanner = Scanner(settings)
  bench.hold(3, 100, 800)
  expect bench.run_until(edit scanner, 101) == [(124, :pressed(3))] and bench.now() == 124
  expect bench.run_until(edit scanner, 125) == [] and bench.now() == 154
}

test "a scan that's cut short unsettles each key and pauses its held time, and a wait doesn't" {
  var bench = Bench(), scanner = Scanner(settings)
  bench.hold(3, 100, 700)
  expect bench.run_until(edit scanner, 150) == [(124, :pressed(3))]
  is_in_scan = each(false, true)
  with Expander = edit bench {
    // The deadline comes as the scan at 182 reads the levels, or else in the wait before that scan.
    if is_in_scan {
      _ = tasks.sleep(28ms)
      expect tasks.limit_waits(1.5ms, () => scanner.scan()) fails :timed_out
    } else {
      expect tasks.limit_waits(10ms, () => scanner.poll(_ => {})) fails :timed_out
    }
  }

  expect bench.run_until(edit scanner, 2000)
    == if is_in_scan {
      [(212, :blip(3)), (212, :blip(5)), (659, :long_press(3)), (724, :released(3))]
    } else {
      [(624, :long_press(3)), (724, :released(3))]
    }
}

test "a key that repeats gets no long press, and each press starts with the delay" {
  var bench = Bench()
  bench.hold(5, 100, 750)
  bench.hold(5, 800, 1150)

  // With the long interval, the last repeat's scan is also the one that writes the mask again.
  (poll_interval, last_repeat) = each((30ms, 1124), (10s, 1125))
  expect bench.run(2000, Settings { ..settings, poll_interval }) == [
    (124, :pressed(5)),
    (424, :repeat(5)),
    (524, :repeat(5)),
    (624, :repeat(5)),
    (724, :repeat(5)),
    (774, :released(5)),
    (824, :pressed(5)),
    (last_repeat, :repeat(5)),
    (1174, :released(5)),
  ]
}

test "nothing repeats once the finger has lifted, even if that interrupt is missed" {
  var bench = Bench(), scanner = Scanner(settings)
  bench.hold(5, 100, 520)
  expect bench.run_until(edit scanner, 400) == [(124, :pressed(5)), (424, :repeat(5))]
  bench.fake.miss_interrupts(1)
  expect bench.run_until(edit scanner, 2000) == [(546, :released(5))]
  expect bench.scans.has(522) and not bench.scans.has(520)
}

test "an outage pauses the held time, and nothing repeats on a dead bus" {
  var bench = Bench()
  bench.hold(3, 100, 2300)
  bench.hold(5, 100, 1000)
  bench.go_dark(440ms, 2000ms)
  expect bench.run(3000, settings) == [
    (124, :pressed(3)),
    (124, :pressed(5)),
    (424, :repeat(5)),
    (2042, :blip(3)),
    (2042, :released(5)),
    (2219, :long_press(3)),
    (2324, :released(3)),
  ]
}

// The events of a user's own loop, and when it was told to scan next after each of its scans.
data OwnLoop { events: List<(Int, Event)> = [], due: List<Int> = [] }

// Scans only at the given times, with a poll interval of 10 s.
fn run_own_loop(edit bench: Bench, times: [Int]) -> OwnLoop {
  var scanner = Scanner(Settings { ..settings, poll_interval: 10s }), own = OwnLoop {}
  for at in times {
    for event in bench.scan_at(edit scanner, at) { own.events.push((bench.now(), event)) }
    own.due.push(bench.time_of(scanner.next_scan))
  }

  own
}

test "a late scan gives one repeat, and a user's own loop is told when the next is due" {
  var bench = Bench()
  bench.fake.press(5, after: 100ms)
  own = run_own_loop(edit bench, [0, 100, 122, 700, 750, 800])
  expect own.events == [(124, :pressed(5)), (702, :repeat(5)), (802, :repeat(5))]
  expect own.due == [10_000, 122, 422, 800, 800, 872]
}

test "a stuck key stops repeating, and is stuck until its release" {
  var bench = Bench(), scanner = Scanner(settings)
  bench.hold(5, 100, 1500)
  bench.hold(5, 1600, 1980)
  expect bench.run_until(edit scanner, 1000) == [
    (124, :pressed(5)),
    (424, :repeat(5)),
    (524, :repeat(5)),
    (624, :repeat(5)),
    (724, :repeat(5)),
    (824, :repeat(5)),
    (874, :stuck(5)),
  ]

  expect scanner.is_pressed(5) and scanner.is_stuck(5) and not scanner.is_stuck(3)
  expect bench.run_until(edit scanner, 1700) == [(1524, :released(5)), (1624, :pressed(5))]
  expect scanner.is_pressed(5) and not scanner.is_stuck(5)
  expect bench.run_until(edit scanner, 3000) == [(1924, :repeat(5)), (2004, :released(5))]
}

test "a stuck report takes the place of a long press or a repeat that's due in the same scan" {
  pin = each(3, 5)
  var bench = Bench()
  bench.fake.press(pin, after: 100ms)
  own = run_own_loop(edit bench, [0, 100, 122, 900, 950])
  expect own.events == [(124, :pressed(pin)), (902, :stuck(pin))]
  expect own.due[3..] == [10_900, 10_950]
}

test "a key stays stuck through an outage, and isn't reported so again" {
  var bench = Bench(), scanner = Scanner(Settings { ..settings, pins: 0b1000, stuck_time: 100ms })
  bench.fake.press(3, after: 100ms)
  bench.go_dark(300ms, 400ms)
  expect bench.run_until(edit scanner, 350) == [(124, :pressed(3)), (224, :stuck(3))]
  expect scanner.is_stuck(3)
  expect bench.run_until(edit scanner, 2000) == [(432, :blip(3))] and scanner.is_stuck(3)
}

test "a key is reported chattering once until it settles, and holds up no other" {
  var bench = Bench(), scanner = Scanner(settings)
  bench.rattle(3, 100, 595, step: 15)
  bench.hold(5, 150, 520)
  bench.rattle(3, 1000, 1495, step: 15)
  expect bench.run_until(edit scanner, 500)
    == [(174, :pressed(5)), (312, :chattering(3)), (474, :repeat(5))]
  expect scanner.is_chattering(3) and not scanner.is_chattering(5)
  expect bench.run_until(edit scanner, 700) == [(544, :released(5)), (619, :blip(3))]
  expect not scanner.is_chattering(3)
  expect bench.run_until(edit scanner, 2000) == [(1212, :chattering(3)), (1519, :blip(3))]
}

test "no extra scan is made for chatter" {
  var watched = Bench()
  watched.rattle(3, 100, 595, step: 15)
  expect watched.run(1000, settings) == [(312, :chattering(3)), (619, :blip(3))]
  var unwatched = Bench()
  unwatched.rattle(3, 100, 595, step: 15)
  expect unwatched.run(1000, Settings { ..settings, chatter_time: none }) == [(619, :blip(3))]
  expect watched.scans == unwatched.scans
}

test "two ordinary edges look like chatter to a caller who leaves the chatter time between scans" {
  var bench = Bench()
  bench.hold(3, 100, 200)
  if each(false, true) {
    expect run_own_loop(edit bench, [0, 100, 299, 321]).events == [(323, :blip(3))]
  } else {
    expect run_own_loop(edit bench, [0, 100, 300, 322]).events
      == [(302, :chattering(3)), (324, :blip(3))]
  }
}

test "a bus that keeps failing makes no still key chattering, however long it's unsettled" {
  var bench = Bench(), scanner = Scanner(Settings { ..settings, debounce: 100ms })
  bench.fake.press(3)

  // Each gap has room for several scans, but not for the debounce time.
  for from in 50..3000 by 120 { bench.go_dark(from * 1ms, (from + 40) * 1ms) }
  expect without_times(bench.run_until(edit scanner, 3200)) == [:pressed(3), :blip(5)]
}

test "an outage pauses the unsettled time, and doesn't start it again" {
  var bench = Bench()
  bench.rattle(3, 100, 595, step: 15)

  // The scans from 100 to 190 count, and those from 300 on.
  bench.go_dark(205.5ms, 300ms)
  expect bench.run(1000, Settings { ..settings, pins: 0b1000 })
    == [(417, :chattering(3)), (619, :blip(3))]
}

test "sixteen keys' timed events come in the order of their pins, and not of their presses" {
  var bench = Bench(), scanner = Scanner(Settings { ..settings, pins: 0xffff, stuck_time: 1s })
  for pin in 0..16 { bench.fake.press(pin, after: (15 - pin) * 3ms) }
  expect bench.run_until(edit scanner, 100).size == 16
  _ = tasks.sleep(500ms)
  expect (with Expander = edit bench { scanner.scan() })
    == List.filled_by(16, pin => if pin == 5 { Event.repeat(5) } else { Event.long_press(pin) })
}

test "the shortest times give one event in a scan, and the longest give none" {
  var quick = Bench()
  quick.hold(3, 100, 130)
  repeat = Repeat { pins: 0xffff, delay: 1us, interval: 1us }
  expect quick.run(500, Settings { ..settings, repeat })
    == [(124, :pressed(3)), (126, :repeat(3)), (128, :repeat(3)), (154, :released(3))]

  var slow = Bench()
  slow.hold(3, 100, 900)
  slow.hold(5, 100, 900)
  forever = Duration.from_ms(Int.max_value())
  expect slow.run(1000, Settings {
    ..settings,
    long_press_time: forever,
    repeat: Repeat { pins: 0b10_0000, delay: 300ms, interval: forever },
    stuck_time: forever,
  })
    == [
      (124, :pressed(3)),
      (124, :pressed(5)),
      (424, :repeat(5)),
      (924, :released(3)),
      (924, :released(5)),
    ]
}

test "the timed events' settings have to be positive" {
  expect PositiveTime.of(each(0s, -1us)) is none and PositiveTime.of(1us) is not none
}

// Presses, releases and blips on a bus that works: when they come, and in what order. On a Bench,
// times are in ms from the first poll, pins 3 and 5 have keys, and each transfer takes 1 ms.

import keyscan { DebounceTime, Event, Expander, PollInterval, Scanner, Settings, poll_for }
import tasks
import ./bench { Bench, two_keys }
import ./helpers { all_pins, poll_once, running_scanner, scan_after, timeline, use_exact_times }

with keyscan

test "a poll ends when the keys that it first found have settled, and leaves a later one" {
  var bench = Bench(), scanner = Scanner(two_keys)
  bench.fake.press(3, after: 100ms)
  bench.fake.press(5, after: 102ms)
  expect bench.run_until(edit scanner, 101) == [(124, :pressed(3))] and bench.now() == 124
  expect bench.run_until(edit scanner, 125) == [(126, :pressed(5))] and bench.now() == 126
}

test "a press counts from the last bounce" {
  var scanner = Scanner()
  Expander.bounce_time = 4ms
  Expander.press(3, bounces: 2)
  expect scanner.scan() == []
  expect scan_after(edit scanner, 20ms) == [] and not scanner.is_pressed(3)
  expect scan_after(edit scanner, 20ms) == [:pressed(3)] and scanner.is_pressed(3)
}

test "a tap is reported one debounce time after each end stops bouncing" {
  use_exact_times()
  var scanner = running_scanner()
  Expander.tap(3, after: 5ms, hold: 80ms, bounces: 3)
  expect timeline(edit scanner, 1s) == [(31ms, :pressed(3)), (117ms, :released(3))]
}

test "a whole tap between two scans is a blip" {
  var scanner = Scanner()
  expect scanner.scan() == []
  Expander.tap(3, hold: 5ms)
  expect scan_after(edit scanner, 10ms) == []
  expect scan_after(edit scanner, 20ms) == [:blip(3)]
}

test "a hold just short of the debounce time is never a press" {
  use_exact_times()
  var scanner = running_scanner()
  Expander.miss_interrupts(each(0, 1, 1000))
  Expander.tap(3, after: each(0..=30) * 1ms, hold: 19999us)
  expect poll_for(edit scanner, 1s) == [:blip(3)]
}

test "the debounce time is used exactly, however short, odd or long it is" {
  use_exact_times()
  debounce = each(1us, 500us, 1500us, 20001us, 101ms, 2.5s, 25h)
  var scanner = running_scanner(Settings { debounce, poll_interval: 100h })
  Expander.tap(3, hold: debounce - 1us)
  expect poll_for(edit scanner, 3 * debounce + 3ms) == [:blip(3)]

  start = Clock.monotonic()
  Expander.press(4)
  expect scanner.scan() == [] and scanner.next_scan == start + debounce
  expect poll_once(edit scanner) == [:pressed(4)]

  // The simulated clock rounds a wait up to a whole millisecond.
  expect debounce <= Clock.monotonic() - start < debounce + 1ms
}

test "the debounce time can be zero but not negative, and the poll interval has to be positive" {
  expect DebounceTime.of(-1us) is none and PollInterval.of(0s) is none
  var scanner = running_scanner(Settings { debounce: 0s, poll_interval: 1us })
  Expander.press(3)
  expect poll_once(edit scanner) == [:pressed(3)]
}

test "a slow scan that finds an edge doesn't count toward the debounce time" {
  use_exact_times()
  var scanner = running_scanner()

  // The key closes just as this scan reads the capture, and the later scans take no time.
  Expander.transfer_time = 5ms
  Expander.tap(3, after: 5ms, hold: 19ms)
  expect scanner.scan() == []
  Expander.transfer_time = 0ms
  expect poll_for(edit scanner, 100ms) == [:blip(3)]
}

test "a slow scan that finds a key still doesn't count toward the debounce time" {
  use_exact_times()
  var scanner = running_scanner()
  Expander.press(3)
  expect scanner.scan() == []

  // The key opens after this scan has read the capture, and closes again before it reads the level.
  Expander.transfer_time = 15ms
  Expander.release(3, after: 16ms)
  Expander.press(3, after: 29ms)
  expect scanner.scan() == [] and not scanner.is_pressed(3)
}

test "a key that's held from the start is pressed by the first poll" {
  Expander.start_at(0xfffe)
  var scanner = Scanner()
  expect poll_once(edit scanner) == [:pressed(0)]
}

test "a late scan keeps the order in which keys were typed" {
  use_exact_times()
  var scanner = running_scanner()
  for pin in [9, 2, 5] {
    Expander.press(pin)
    expect scan_after(edit scanner, 1ms) == []
  }

  expect scan_after(edit scanner, 1s) == [:pressed(9), :pressed(2), :pressed(5)]
}

test "a poll passes on all sixteen events of a scan, whether that's its first scan or a later one" {
  use_exact_times()
  var scanner = running_scanner()
  for pin in all_pins { Expander.press(pin) }
  if each(false, true) {
    expect scanner.scan() == []
    _ = tasks.sleep(20ms)
  }

  expect poll_once(edit scanner) == all_pins.map(pin => Event.pressed(pin))
}

test "a key that chatters holds up neither a poll nor another key" {
  use_exact_times()
  var scanner = running_scanner()
  Expander.press(0, bounces: 1000)
  Expander.tap(1, after: 10ms)
  start = Clock.monotonic()
  expect timeline(edit scanner, 1s) == [(30ms, :pressed(1)), (110ms, :released(1))]
  expect Clock.monotonic() - start == 1s
}

test "a slow handler loses no edge" {
  var scanner = running_scanner(), events = List<Event>()
  Expander.tap(1)
  Expander.tap(2, after: 200ms)
  for _ in 0..2 {
    scanner.poll(event => {
      events.push(event)
      _ = tasks.sleep(3s)
    })
  }

  expect events == [:pressed(1), :released(1), :blip(2)]
}

test "a program's own loop is told when to scan next" {
  use_exact_times()
  var scanner = running_scanner()
  expect scanner.next_scan == Clock.monotonic() + 30ms
  Expander.press(4)
  expect scanner.scan() == []
  expect scanner.next_scan == Clock.monotonic() + 20ms
  expect scan_after(edit scanner, 20ms) == [:pressed(4)]
}

test "a press between a scan's two reads is reported" {
  var scanner = running_scanner()
  Expander.miss_interrupts(each(0, 1))
  Expander.change_between_reads(6, :low)
  expect poll_for(edit scanner, 200ms) == [:pressed(6)]
}

test "a release between the reads of the scan that would confirm a press stops it" {
  var scanner = running_scanner()
  Expander.press(6)
  expect scanner.scan() == []
  Expander.change_between_reads(6, :high)
  expect scan_after(edit scanner, 20ms) == []
  expect poll_for(edit scanner, 200ms) == [:blip(6)]
}

test "a pulse between a scan's two reads is a blip" {
  var scanner = running_scanner()
  Expander.change_between_reads(6, :low)
  Expander.change_between_reads(6, :high)
  expect poll_for(edit scanner, 200ms) == [:blip(6)]
}

test "an edge between a scan's reads doesn't cost its key a second debounce time" {
  use_exact_times()
  var scanner = running_scanner()
  Expander.press(0)
  Expander.change_between_reads(1, :low)
  expect timeline(edit scanner, 100ms) == [(20ms, :pressed(0)), (20ms, :pressed(1))]
}

import tasks
import ./tests/helpers {
  all_pins, poll_once, running_scanner, scan_after, timeline, use_exact_times,
}

with keyscan

// These reach into the fake, as no user's test can.

// The interrupt mask, once all that's scripted up to now has happened.
pub fn FakeExpander.mask(edit self) -> u16 {
  @catch_up()
  @interrupt_mask
}

pub fn FakeExpander.clear_mask(edit self) { @interrupt_mask = 0 }

pub fn FakeExpander.unread_edges(self) -> u16 { @capture }

// The host loses an interrupt that it had already noticed.
pub fn FakeExpander.forget_interrupt(edit self) { @has_interrupt = false }

test "a press counts from the last bounce" {
  var scanner = Scanner()
  Expander.bounce_time = 4ms
  Expander.press(3, bounces: 2)
  expect scanner.scan() == []
  expect scan_after(edit scanner, 20ms) == [] and not scanner.is_pressed(3)
  expect scan_after(edit scanner, 20ms) == [:pressed(3)] and scanner.is_pressed(3)
}

test "a whole tap between two scans is a blip" {
  var scanner = Scanner()
  expect scanner.scan() == []
  Expander.tap(3, hold: 5ms)
  expect scan_after(edit scanner, 10ms) == []
  expect scan_after(edit scanner, 20ms) == [:blip(3)]
}

test "the first scan enables the interrupt for the pins that have keys" {
  var scanner = Scanner(Settings { pins: 0x0fff })
  expect scanner.scan() == [] and scanner.scan() == []
  expect Expander.interrupt_mask == 0x0fff and Expander.write_interrupt_mask.calls.size == 1
}

test "a tap is reported one debounce time after each end stops bouncing" {
  use_exact_times()
  var scanner = running_scanner()
  Expander.tap(3, after: 5ms, hold: 80ms, bounces: 3)
  expect timeline(edit scanner, 1s) == [(31ms, :pressed(3)), (117ms, :released(3))]
}

test "missed interrupts only delay a tap, until the timer's next scan" {
  use_exact_times()
  var scanner = running_scanner()
  Expander.miss_interrupts(2)
  Expander.tap(3, after: 5ms, hold: 80ms, bounces: 3)
  expect timeline(edit scanner, 1s) == [(50ms, :pressed(3)), (130ms, :released(3))]
}

test "after a missed interrupt, one poll brings every key back in line" {
  use_exact_times()
  var scanner = running_scanner()
  Expander.press(0)
  expect poll_once(edit scanner) == [:pressed(0)]

  Expander.miss_interrupts()
  Expander.release(0, after: 1ms, bounces: 2)
  Expander.press(7, after: 2ms, bounces: 4)
  Expander.tap(9, after: 3ms, hold: 10ms)
  Expander.press(15, after: 20ms)
  expect poll_once(edit scanner) == [:released(0), :pressed(7), :blip(9), :pressed(15)]
  expect Expander.wait_for_interrupt.calls.count(call => call.result is :interrupt) == 1
}

test "after a missed interrupt, one poll brings a lone key back in line, on any pin" {
  use_exact_times()
  pin = each(0..16)
  var scanner = running_scanner()
  Expander.miss_interrupts(2)
  Expander.press(pin, after: 1ms)
  expect timeline(edit scanner, 1ms) == [(50ms, :pressed(pin))]
  Expander.release(pin, after: 1ms)
  expect timeline(edit scanner, 1ms) == [(50ms, :released(pin))]
}

test "a poll passes on all sixteen events of a scan, whether that's its first scan or a later one" {
  use_exact_times()
  var scanner = running_scanner()
  for pin in all_pins { Expander.press(pin) }
  if each(false, true) {
    expect scanner.scan() == []
    _ = tasks.sleep(20ms)
  }

  expect poll_once(edit scanner) == all_pins.map(pin => Event.pressed(pin))
}

test "a late scan keeps the order in which keys were typed" {
  use_exact_times()
  var scanner = running_scanner()
  for pin in [9, 2, 5] {
    Expander.press(pin)
    expect scan_after(edit scanner, 1ms) == []
  }

  expect scan_after(edit scanner, 1s) == [:pressed(9), :pressed(2), :pressed(5)]
}

test "with no interrupts, a hold longer than the poll interval and debounce time is a press" {
  use_exact_times()
  var scanner = running_scanner()
  Expander.miss_interrupts(1000)
  Expander.tap(3, after: each(0..=60) * 1ms, hold: 51ms, bounces: each(0, 3))
  expect poll_for(edit scanner, 1s) == [:pressed(3), :released(3)]
}

test "a hold just short of the debounce time is never a press" {
  use_exact_times()
  var scanner = running_scanner()
  Expander.miss_interrupts(each(0, 1, 1000))
  Expander.tap(3, after: each(0..=30) * 1ms, hold: 19999us)
  expect poll_for(edit scanner, 1s) == [:blip(3)]
}

test "the debounce time is used exactly, however short, odd or long it is" {
  use_exact_times()
  debounce = each(1us, 500us, 1500us, 20001us, 101ms, 2.5s, 25h)
  var scanner = running_scanner(Settings { debounce, poll_interval: 100h })
  Expander.tap(3, hold: debounce - 1us)
  expect poll_for(edit scanner, 3 * debounce + 3ms) == [:blip(3)]

  start = Clock.monotonic()
  Expander.press(4)
  expect scanner.scan() == [] and scanner.next_scan == start + debounce
  expect poll_once(edit scanner) == [:pressed(4)]

  // The simulated clock rounds a wait up to a whole millisecond.
  expect debounce <= Clock.monotonic() - start < debounce + 1ms
}

test "the debounce time can be zero but not negative, and the poll interval has to be positive" {
  expect DebounceTime.of(-1us) is none and PollInterval.of(0s) is none
  var scanner = running_scanner(Settings { debounce: 0s, poll_interval: 1us })
  Expander.press(3)
  expect poll_once(edit scanner) == [:pressed(3)]
}

test "a slow scan that finds an edge doesn't count toward the debounce time" {
  use_exact_times()
  var scanner = running_scanner()

  // The key closes just as this scan reads the capture, and the later scans take no time.
  Expander.transfer_time = 5ms
  Expander.tap(3, after: 5ms, hold: 19ms)
  expect scanner.scan() == []
  Expander.transfer_time = 0ms
  expect poll_for(edit scanner, 100ms) == [:blip(3)]
}

test "a slow scan that finds a key still doesn't count toward the debounce time" {
  use_exact_times()
  var scanner = running_scanner()
  Expander.press(3)
  expect scanner.scan() == []

  // The key opens after this scan has read the capture, and closes again before it reads the level.
  Expander.transfer_time = 15ms
  Expander.release(3, after: 16ms)
  Expander.press(3, after: 29ms)
  expect scanner.scan() == [] and not scanner.is_pressed(3)
}

test "a key that's held from the start is pressed by the first poll" {
  Expander.levels = 0xfffe
  var scanner = Scanner()
  expect poll_once(edit scanner) == [:pressed(0)]
}

test "a key that chatters holds up neither a poll nor another key" {
  use_exact_times()
  var scanner = running_scanner()
  Expander.press(0, bounces: 1000)
  Expander.tap(1, after: 10ms)
  start = Clock.monotonic()
  expect timeline(edit scanner, 1s) == [(30ms, :pressed(1)), (110ms, :released(1))]
  expect Clock.monotonic() - start == 1s
}

test "an idle keypad is scanned once in each poll interval" {
  use_exact_times()
  var scanner = running_scanner(Settings { poll_interval: 100ms })
  expect poll_for(edit scanner, 1s) == []
  expect Expander.read_capture.calls.size == 11
}

test "a slow handler loses no edge" {
  var scanner = running_scanner(), events = List<Event>()
  Expander.tap(1)
  Expander.tap(2, after: 200ms)
  for _ in 0..2 {
    scanner.poll(event => {
      events.push(event)
      _ = tasks.sleep(3s)
    })
  }

  expect events == [:pressed(1), :released(1), :blip(2)]
}

test "a program's own loop is told when to scan next" {
  use_exact_times()
  var scanner = running_scanner()
  expect scanner.next_scan == Clock.monotonic() + 30ms
  Expander.press(4)
  expect scanner.scan() == []
  expect scanner.next_scan == Clock.monotonic() + 20ms
  expect scan_after(edit scanner, 20ms) == [:pressed(4)]
}

test "a press between a scan's two reads is reported" {
  var scanner = running_scanner()
  Expander.miss_interrupts(each(0, 1))
  Expander.change_between_reads(6, :low)
  expect poll_for(edit scanner, 200ms) == [:pressed(6)]
}

test "a release between the reads of the scan that would confirm a press stops it" {
  var scanner = running_scanner()
  Expander.press(6)
  expect scanner.scan() == []
  Expander.change_between_reads(6, :high)
  expect scan_after(edit scanner, 20ms) == []
  expect poll_for(edit scanner, 200ms) == [:blip(6)]
}

test "a pulse between a scan's two reads is a blip" {
  var scanner = running_scanner()
  Expander.change_between_reads(6, :low)
  Expander.change_between_reads(6, :high)
  expect poll_for(edit scanner, 200ms) == [:blip(6)]
}

test "an edge between a scan's reads doesn't cost its key a second debounce time" {
  use_exact_times()
  var scanner = running_scanner()
  Expander.press(0)
  Expander.change_between_reads(1, :low)
  expect timeline(edit scanner, 100ms) == [(20ms, :pressed(0)), (20ms, :pressed(1))]
}

test "typing is reported in order, with or without interrupts" {
  var scanner = running_scanner()
  Expander.miss_interrupts(each(0, 3, 1000))
  time = Expander.tap_each([9, 9, 2], bounces: 3)
  expect poll_for(edit scanner, time + 100ms)
    == [:pressed(9), :released(9), :pressed(9), :released(9), :pressed(2), :released(2)]
}

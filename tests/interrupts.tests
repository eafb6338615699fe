// The interrupt and the timer, and what happens when an interrupt is missed. On a Bench, times are
// in ms from the first poll, pins 3 and 5 have keys, and each transfer takes 1 ms.

import keyscan { Expander, Scanner, Settings, poll_for }
import ./bench { Bench, two_keys }
import ./helpers { poll_once, running_scanner, timeline, use_exact_times }

with keyscan

test "a missed interrupt can swap two presses" {
  var bench = Bench(), scanner = Scanner(two_keys)
  misses = each(0, 1)
  bench.fake.miss_interrupts(misses)
  bench.fake.press(5, after: 93ms)
  bench.fake.press(3, after: 118ms)
  expect bench.run_until(edit scanner, 500)
    == if misses == 0 {
      [(117, :pressed(5)), (142, :pressed(3))]
    } else {
      [(144, :pressed(3)), (144, :pressed(5))]
    }
}

test "a missed interrupt can make one press of two" {
  var bench = Bench(), scanner = Scanner(two_keys)
  bench.hold(3, 100, 215)
  bench.hold(3, 260, 360)
  expect bench.run_until(edit scanner, 124) == [(124, :pressed(3))]
  bench.fake.miss_interrupts(1)
  expect bench.run_until(edit scanner, 900) == [(284, :blip(3)), (384, :released(3))]
}

test "the first scan enables the interrupt for the pins that have keys" {
  var scanner = Scanner(Settings { pins: 0x0fff })
  expect scanner.scan() == [] and scanner.scan() == []
  expect Expander.mask() == 0x0fff and Expander.write_interrupt_mask.calls.size == 1
}

test "an idle keypad is scanned once in each poll interval" {
  use_exact_times()
  var scanner = running_scanner(Settings { poll_interval: 100ms })
  expect poll_for(edit scanner, 1s) == []
  expect Expander.read_capture.calls.size == 11
}

test "missed interrupts only delay a tap, until the timer's next scan" {
  use_exact_times()
  var scanner = running_scanner()
  Expander.miss_interrupts(2)
  Expander.tap(3, after: 5ms, hold: 80ms, bounces: 3)
  expect timeline(edit scanner, 1s) == [(50ms, :pressed(3)), (130ms, :released(3))]
}

test "after a missed interrupt, one poll brings every key back in line" {
  use_exact_times()
  var scanner = running_scanner()
  Expander.press(0)
  expect poll_once(edit scanner) == [:pressed(0)]

  Expander.miss_interrupts()
  Expander.release(0, after: 1ms, bounces: 2)
  Expander.press(7, after: 2ms, bounces: 4)
  Expander.tap(9, after: 3ms, hold: 10ms)
  Expander.press(15, after: 20ms)
  expect poll_once(edit scanner) == [:released(0), :pressed(7), :blip(9), :pressed(15)]
  expect Expander.wait_for_interrupt.calls.count(call => call.result is :interrupt) == 1
}

test "after a missed interrupt, one poll brings a lone key back in line, on any pin" {
  use_exact_times()
  pin = each(0..16)
  var scanner = running_scanner()
  Expander.miss_interrupts(2)
  Expander.press(pin, after: 1ms)
  expect timeline(edit scanner, 1ms) == [(50ms, :pressed(pin))]
  Expander.release(pin, after: 1ms)
  expect timeline(edit scanner, 1ms) == [(50ms, :released(pin))]
}

test "with no interrupts, a hold longer than the poll interval and debounce time is a press" {
  use_exact_times()
  var scanner = running_scanner()
  Expander.miss_interrupts(1000)
  Expander.tap(3, after: each(0..=60) * 1ms, hold: 51ms, bounces: each(0, 3))
  expect poll_for(edit scanner, 1s) == [:pressed(3), :released(3)]
}

test "typing is reported in order, with or without interrupts" {
  var scanner = running_scanner()
  Expander.miss_interrupts(each(0, 3, 1000))
  time = Expander.tap_each([9, 9, 2], bounces: 3)
  expect poll_for(edit scanner, time + 100ms)
    == [:pressed(9), :released(9), :pressed(9), :released(9), :pressed(2), :released(2)]
}

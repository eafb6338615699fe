// How the scanner reports bus faults, and rides them and a loss of power out. On a Bench, times are
// in ms from the first poll, pins 3 and 5 have keys, and each transfer takes 1 ms.

import keyscan { Event, Expander, PollInterval, ScanError, Scanner, Settings, poll_for }
import tasks
import ./bench { Bench, two_keys, without_times }
import ./faults { Fault, FaultyBus }
import ./helpers {
  all_pins, poll_error, poll_once, running_scanner, scan_after, timeline, use_exact_times,
}

with keyscan

test "one failed read doesn't leave the keypad deaf for a long poll interval" {
  var bench = Bench()
  bench.hold(3, 100, 300)
  bench.failing_captures = [100]
  expect bench.run(11_000, Settings { ..two_keys, poll_interval: 10s })
    == [(130, :pressed(3)), (130, :blip(5)), (324, :released(3))]
  expect bench.scans[..3] == [0, 100, 105]
}

test "one failed read doesn't cost a 65 ms tap its press" {
  var bench = Bench()
  bench.hold(3, 100, 165)
  bench.failing_captures = [122]
  expect bench.run(500) == [(152, :pressed(3)), (152, :blip(5)), (189, :released(3))]
}

test "a key that was lifted in an outage isn't pressed" {
  var bench = Bench()
  bench.hold(3, 100, 110)
  bench.hold(3, 128, 140)
  bench.fake.press(5, after: 105ms)

  // The scan at 105 reads the capture, and then fails on the levels.
  bench.go_dark(106.5ms, 130ms)
  expect bench.run(500) == [(165, :blip(3)), (165, :pressed(5))]
}

test "a key that's low on both sides of an outage isn't taken to have been held" {
  var bench = Bench()
  bench.hold(3, 100, 110)
  bench.hold(3, 128, 147)
  bench.fake.press(5, after: 105ms)
  bench.go_dark(106.5ms, 130ms)
  expect bench.run(500) == [(165, :pressed(5)), (171, :blip(3))]
}

test "a tap in an outage that began between a scan's reads is a blip" {
  var bench = Bench()
  bench.go_dark(121.5ms, 149ms)
  bench.hold(3, 125, 147)
  expect bench.run(500) == [(180, :blip(3)), (180, :blip(5))]
}

test "an outage that only the mask's writes meet gives blips, and the retries then start afresh" {
  var bench = Bench()
  bench.go_dark(0ms, 140ms)
  bench.failing_captures = [208]
  expect bench.run(240) == [(180, :blip(3)), (180, :blip(5)), (238, :blip(3)), (238, :blip(5))]
  expect bench.scans == [0, 5, 15, 35, 65, 95, 125, 155, 178, 208, 213, 236, 266]
}

test "the interrupts come back after a reset that no transfer meets" {
  var bench = Bench()
  bench.go_dark(20ms, 20ms)
  bench.hold(3, 1512, 1542)
  expect bench.run(2000) == [(1536, :pressed(3)), (1566, :released(3))]
  expect bench.mask_writes == [0, 1020]
}

test "an idle keypad has its mask written each second, with no extra scan and no event" {
  var bench = Bench()
  expect bench.run(2500) == []
  expect bench.scans == List.filled_by(85, index => index * 30)
  expect bench.mask_writes == [0, 1020, 2040]
}

type Millis = Int where 0 <= it <= 1500
type Brief = Int where 0 <= it <= 70
data Outage { start: Millis, length: Brief }
type Outages = List<Outage> where it.size <= 3

test "a second and a poll interval after any outages, a short tap is heard at once" (
  outages: Outages,
  poll_gap: Millis,
  wait: Brief,
) {
  var bench = Bench(), power_is_back = 0
  for Outage { start, length } in outages {
    bench.go_dark(start * 1ms, (start + length) * 1ms)
    power_is_back = max(power_is_back, start + length)
  }

  // A scan takes at most 3 ms, and an edge is reported within four of them and the debounce time.
  poll_interval = poll_gap + 1
  tap = power_is_back + 1000 + poll_interval + 3 + wait
  bench.hold(3, tap, tap + 40)
  settings = Settings { ..two_keys, poll_interval: poll_interval * 1ms }
  events = bench.run(tap + 100, settings).filter(((at, _)) => at >= tap)
  expect without_times(events) == [:pressed(3), :released(3)]
  expect events[0].0 <= tap + 32 and events[1].0 <= tap + 40 + 32
}

test "the edges that a failed transfer left in the expander are found later" {
  var scanner = running_scanner(Settings { pins: 0b110 })
  Expander.tap(1, hold: 1ms)
  Expander.press(2)
  _ = tasks.sleep(5ms)
  Expander.fail_transfers(2)
  expect poll_once(edit scanner) fails :bus_failed
  expect poll_once(edit scanner) fails :bus_failed
  expect poll_once(edit scanner) == [:blip(1), :pressed(2)]
}

test "a lost capture counts as an edge on every key" {
  var scanner = running_scanner(Settings { pins: 0b111 })
  Expander.press(0)
  expect scanner.scan() == []

  // The capture that's lost is the only sign that key 0 bounced, and that key 1 was tapped.
  Expander.release(0, after: 15ms)
  Expander.press(0, after: 16ms)
  Expander.tap(1, after: 15ms, hold: 1ms)
  Expander.lose_captures()
  expect scan_after(edit scanner, 20ms) fails :bus_failed
  expect scanner.scan() == []
  expect scan_after(edit scanner, 20ms) == [:pressed(0), :blip(1), :blip(2)]
}

test "a capture's edges are kept when the levels then can't be read" {
  var scanner = running_scanner()
  Expander.tap(1, hold: 1ms)
  Expander.press(2)
  (answer, error) = each(
    (Expander.read_levels.failed, ScanError.bus_failed),
    (Expander.read_levels.canceled, ScanError.canceled),
  )

  Expander.read_levels.answer_next(answer)
  _ = tasks.sleep(5ms)
  expect poll_error(edit scanner) == error
  expect Expander.unread_edges() == 0
  expect poll_for(edit scanner, 100ms)
    == all_pins.map(pin => if pin == 2 { Event.pressed(2) } else { Event.blip(pin) })
}

test "an edge between a scan's reads can't confirm a level that was never read" {
  var scanner = running_scanner(Settings { pins: 1 })
  Expander.press(0)
  expect scanner.scan() == []
  Expander.release(0)
  Expander.lose_captures()
  expect scanner.scan() fails :bus_failed
  Expander.change_between_reads(0, :low)
  expect scan_after(edit scanner, 20ms) == []
}

test "each way in which a capture's read can go wrong is reported, and counts as an edge" {
  (answer, error) = each(
    (Expander.read_capture.failed, ScanError.bus_failed),
    (Expander.read_capture.malformed, ScanError.bus_failed),
    (Expander.read_capture.timed_out, ScanError.timed_out),
    (Expander.read_capture.canceled, ScanError.canceled),
  )

  var scanner = running_scanner(Settings { pins: 1 })
  Expander.read_capture.answer_next(answer)
  expect (some(scanner.scan()) catch e {
    expect e == error
    none
  }) is none

  expect poll_once(edit scanner) == [:blip(0)]
}

test "each way in which the levels' read can go wrong is reported, and isn't taken for a level" {
  (answer, error) = each(
    (Expander.read_levels.failed, ScanError.bus_failed),
    (Expander.read_levels.malformed, ScanError.bus_failed),
    (Expander.read_levels.timed_out, ScanError.timed_out),
    (Expander.read_levels.canceled, ScanError.canceled),
  )

  var scanner = running_scanner()
  Expander.press(0)
  expect poll_once(edit scanner) == [:pressed(0)]
  Expander.read_levels.answer_next(answer)
  expect poll_error(edit scanner) == error

  // A guess at the levels would start some key's debounce time before the bus had answered.
  expect scan_after(edit scanner, 20ms) == []
  expect poll_for(edit scanner, 100ms) == all_pins.map(pin => Event.blip(pin))
  expect scanner.is_pressed(0)
}

test "each way in which the mask's write can go wrong is reported, and it's written again" {
  (answer, error) = each(
    (Expander.write_interrupt_mask.failed, ScanError.bus_failed),
    (Expander.write_interrupt_mask.malformed, ScanError.bus_failed),
    (Expander.write_interrupt_mask.timed_out, ScanError.timed_out),
    (Expander.write_interrupt_mask.canceled, ScanError.canceled),
  )

  var scanner = Scanner(Settings { pins: 0b101 })
  Expander.press(2)
  Expander.write_interrupt_mask.answer_next(answer)
  expect poll_error(edit scanner) == error
  expect Expander.read_capture never called
  expect poll_once(edit scanner) == [:blip(0), :pressed(2)]
  expect Expander.mask() == 0b101
}

test "each way in which the wait can go wrong is reported, and loses no edge" {
  (answer, error) = each(
    (Expander.wait_for_interrupt.malformed, ScanError.bus_failed),
    (Expander.wait_for_interrupt.timed_out, ScanError.timed_out),
    (Expander.wait_for_interrupt.canceled, ScanError.canceled),
  )

  var scanner = running_scanner()
  Expander.press(2)

  // The fault is in either the poll's first wait, or the one for the debounce time.
  if each(false, true) { Expander.wait_for_interrupt.answer_next(:interrupt) }
  Expander.wait_for_interrupt.answer_next(answer)
  expect poll_error(edit scanner) == error
  expect poll_once(edit scanner) == [:pressed(2)]
}

test "each error has its own message" {
  expect "{ScanError.bus_failed}" == "a transfer to the key expander failed"
  expect "{ScanError.timed_out}" == "the key scan ran out of time"
  expect "{ScanError.canceled}" == "the key scan was canceled"
}

// A board whose bus works, but whose interrupt line can't be waited for.
type BrokenLine {}

BrokenLine is Expander {
  forward read_levels, read_capture, write_interrupt_mask

  fn wait_for_interrupt(self, _limit: Duration) -> Expander.wait_for_interrupt { :malformed }
}

test "the timer still scans while every wait for the interrupt goes wrong" {
  use_exact_times()
  var scanner = running_scanner(), events = List<Event>(), failures = 0
  Expander.tap(3, after: 5ms)

  // A program that pauses after each failure, and then polls again.
  while failures < 20 {
    with Expander = BrokenLine {} {
      scanner.poll(event => events.push(event)) catch :bus_failed {
        failures += 1
        _ = tasks.sleep(10ms)
      }
    }
  }

  expect events == [:pressed(3), :released(3)]

  // One scan sets up, five are the timer's, and two end a debounce time.
  expect Expander.read_capture.calls.size == 8
}

test "a poll that fails keeps the events that it had reported, and what's pending" {
  use_exact_times()
  var scanner = running_scanner(), events = List<Event>()
  Expander.press(1)
  expect scanner.scan() == []
  Expander.miss_interrupts(9)
  Expander.forget_interrupt()
  Expander.press(2, after: 10ms)
  expect scanner.poll(event => {
    events.push(event)
    Expander.read_levels.answer_next(:failed)
  }) fails :bus_failed

  expect events == [:pressed(1)]
  expect poll_once(edit scanner)
    == all_pins.map(pin => if pin == 2 { Event.pressed(2) } else { Event.blip(pin) })
}

test "whatever the simulator does to the bus, a held key ends up pressed, once" {
  var scanner = Scanner(Settings { pins: 1 }), events = List<Event>()
  Expander.press(0, after: 5ms, bounces: 3)
  simulate(() => {
    for _ in 0..6 {
      tasks.limit_waits(1s, () => scanner.poll(event => events.push(event))) catch _ {}
    }
  })

  events.append(poll_for(edit scanner, 200ms))
  expect events.filter(event => event is not :blip(_)) == [:pressed(0)]
}

test "a dead bus is tried less and less often, and set up again when it's back" {
  use_exact_times()
  var scanner = running_scanner(Settings { pins: 0b10 })
  Expander.press(1)
  expect poll_once(edit scanner) == [:pressed(1)]
  Expander.release(1)
  expect scanner.scan() == []
  Expander.forget_interrupt()
  Expander.clear_mask()
  Expander.fail_transfers(10)
  start = Clock.monotonic()
  for _ in 0..10 { expect poll_once(edit scanner) fails :bus_failed }
  expect Clock.monotonic() - start == 20ms + 5ms + 10ms + 20ms + 6 * 30ms
  expect poll_once(edit scanner) == [:released(1)] and Expander.mask() == 0b10
}

test "however long the bus stays dead, it's tried at the poll interval" {
  use_exact_times()
  poll_interval = each(1ms, 30ms, 10s, 1000h)
  var scanner = running_scanner(Settings { poll_interval })
  Expander.fail_transfers(200)
  for _ in 0..200 { expect poll_once(edit scanner) fails :bus_failed }
  expect scanner.next_scan == Clock.monotonic() + poll_interval
}

test "a canceled scan is tried again after 5 ms, but a wait that fails leaves the timer alone" {
  use_exact_times()
  var scanner = running_scanner()
  Expander.wait_for_interrupt.answer_next(each(:malformed, :timed_out, :canceled))
  expect poll_error(edit scanner) is not none and scanner.next_scan == Clock.monotonic() + 30ms
  Expander.read_levels.answer_next(:canceled)
  expect scanner.scan() fails :canceled
  expect scanner.next_scan == Clock.monotonic() + 5ms
}

test "an interrupt starts a scan before the retry is due" {
  use_exact_times()
  var scanner = running_scanner(Settings { pins: 1 })
  Expander.fail_transfers()
  expect scanner.scan() fails :bus_failed
  Expander.press(0, after: 2ms)
  expect timeline(edit scanner, 1ms) == [(22ms, :pressed(0))]
}

type Pause = Int where 0 <= it <= 700

// A scan that's made `pause` after the one before, whether or not it's due.
data Attempt { pause: Pause, fault: Fault? }

test "each failure in a row doubles the time to the next scan, from 5 ms to the poll interval" (
  attempts: List<Attempt>,
  poll_interval: PollInterval,
) {
  use_exact_times()
  Expander.transfer_time = 1ms

  // With no keys, no debounce time can bring a scan forward.
  var scanner = Scanner(Settings { pins: 0, poll_interval }), failures = 0
  for Attempt { pause, fault } in attempts {
    _ = tasks.sleep(pause * 1ms)
    began = Clock.monotonic()
    with Expander = FaultyBus { fault } {
      failures = {
        _ = scanner.scan()
        0
      } catch _ {
        failures + 1
      }
    }

    delay = if failures == 0 { poll_interval } else { 5ms * 2.pow(min(failures - 1, 62)) }
    expect scanner.next_scan == began + min(delay, poll_interval)
  }
}

test "a scan writes the mask just if it's the first, follows a failure, or the mask is a second old" (
  attempts: List<Attempt>,
) {
  use_exact_times()
  var scanner = Scanner(), written: MonotonicTime? = none
  for Attempt { pause, fault } in attempts {
    _ = tasks.sleep(pause * 1ms)
    began = Clock.monotonic()
    is_due = written is not some(at) or began - at >= 1s
    if is_due { written = began }

    // A reset that the scanner can't see.
    Expander.lose_power()
    with Expander = FaultyBus { fault } {
      _ = scanner.scan() catch _ { written = none }
    }

    expect Expander.mask() == if is_due and fault?.transfer != :mask { 0xffff } else { 0 }
  }
}

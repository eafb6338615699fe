import sim
import tasks
import ./tests/faults { Fault, FaultyBus }

with keyscan

// The simulator normally adds about 2 ms to each call of a fake, which would blur an exact time.
fn use_exact_times() { sim.set_max_delay(0ms) }

fn Scanner.scan_after(edit self, time: Duration) -> List<Event> {
  _ = tasks.sleep(time)
  @scan()
}

test "the fake latches a change until the capture is read" {
  use_exact_times()
  Expander.tap(2, after: 1ms, hold: 1ms)
  Expander.press(5, after: 1ms)
  expect Expander.read_capture() == :value(0)
  _ = tasks.sleep(10ms)
  expect Expander.read_levels() == :value(0xffdf)
  expect Expander.read_capture() == :value(0b10_0100)
  expect Expander.read_capture() == :value(0)
}

test "a press counts from the last bounce" {
  var scanner = Scanner()
  Expander.bounce_time = 4ms
  Expander.press(3, bounces: 2)
  expect scanner.scan() == []
  expect scanner.scan_after(20ms) == [] and not scanner.is_pressed(3)
  expect scanner.scan_after(20ms) == [:pressed(3)] and scanner.is_pressed(3)
}

test "a whole tap between two scans is a blip" {
  var scanner = Scanner()
  expect scanner.scan() == []
  Expander.tap(3, hold: 5ms)
  expect scanner.scan_after(10ms) == []
  expect scanner.scan_after(20ms) == [:blip(3)]
}

test "the first scan enables the interrupt for the pins that have keys" {
  var scanner = Scanner(Settings { pins: 0x0fff })
  expect scanner.scan() == [] and scanner.scan() == []
  expect Expander.interrupt_mask == 0x0fff and Expander.write_interrupt_mask.calls.size == 1
}

// A scanner that has had its first poll, which sets up the expander and doesn't wait.
fn running_scanner(settings: Settings = Settings {}) -> Scanner {
  var scanner = Scanner(settings)
  expect scanner.poll_once() == []
  scanner
}

fn Scanner.poll_once(edit self) -> List<Event> {
  var events = List<Event>()
  @poll(event => events.push(event))
  events
}

// Polls for `time`, and returns each event with how long after the start it was reported.
fn Scanner.timeline(edit self, time: Duration) -> List<(Duration, Event)> {
  start = Clock.monotonic()
  var events = List<(Duration, Event)>()
  while Clock.monotonic() - start < time {
    @poll(event => events.push((Clock.monotonic() - start, event)))
  }

  events
}

test "a tap is reported one debounce time after each end stops bouncing" {
  use_exact_times()
  var scanner = running_scanner()
  Expander.tap(3, after: 5ms, hold: 80ms, bounces: 3)
  expect scanner.timeline(1s) == [(31ms, :pressed(3)), (117ms, :released(3))]
}

test "missed interrupts only delay a tap, until the timer's next scan" {
  use_exact_times()
  var scanner = running_scanner()
  Expander.miss_interrupts(2)
  Expander.tap(3, after: 5ms, hold: 80ms, bounces: 3)
  expect scanner.timeline(1s) == [(50ms, :pressed(3)), (130ms, :released(3))]
}

test "after a missed interrupt, one poll brings every key back in line" {
  use_exact_times()
  var scanner = running_scanner()
  Expander.press(0)
  expect scanner.poll_once() == [:pressed(0)]

  Expander.miss_interrupts()
  Expander.release(0, after: 1ms, bounces: 2)
  Expander.press(7, after: 2ms, bounces: 4)
  Expander.tap(9, after: 3ms, hold: 10ms)
  Expander.press(15, after: 20ms)
  expect scanner.poll_once() == [:released(0), :pressed(7), :blip(9), :pressed(15)]
  expect Expander.wait_for_interrupt.calls.count(call => call.result is :interrupt) == 1
}

test "after a missed interrupt, one poll brings a lone key back in line, on any pin" {
  use_exact_times()
  pin = each(0..16)
  var scanner = running_scanner()
  Expander.miss_interrupts(2)
  Expander.press(pin, after: 1ms)
  expect scanner.timeline(1ms) == [(50ms, :pressed(pin))]
  Expander.release(pin, after: 1ms)
  expect scanner.timeline(1ms) == [(50ms, :released(pin))]
}

const all_pins: List<Pin> = [0, 1, 2, 3, 4, 5, 6, 7, 8, 9, 10, 11, 12, 13, 14, 15]

test "a poll passes on all sixteen events of a scan, whether that's its first scan or a later one" {
  use_exact_times()
  var scanner = running_scanner()
  for pin in all_pins { Expander.press(pin) }
  if each(false, true) {
    expect scanner.scan() == []
    _ = tasks.sleep(20ms)
  }

  expect scanner.poll_once() == all_pins.map(pin => Event.pressed(pin))
}

test "a late scan keeps the order in which keys were typed" {
  use_exact_times()
  var scanner = running_scanner()
  for pin in [9, 2, 5] {
    Expander.press(pin)
    expect scanner.scan_after(1ms) == []
  }

  expect scanner.scan_after(1s) == [:pressed(9), :pressed(2), :pressed(5)]
}

test "with no interrupts, a hold longer than the poll interval and debounce time is a press" {
  use_exact_times()
  var scanner = running_scanner()
  Expander.miss_interrupts(1000)
  Expander.tap(3, after: each(0..=60) * 1ms, hold: 51ms, bounces: each(0, 3))
  expect poll_for(edit scanner, 1s) == [:pressed(3), :released(3)]
}

test "a hold just short of the debounce time is never a press" {
  use_exact_times()
  var scanner = running_scanner()
  Expander.miss_interrupts(each(0, 1, 1000))
  Expander.tap(3, after: each(0..=30) * 1ms, hold: 19999us)
  expect poll_for(edit scanner, 1s) == [:blip(3)]
}

test "the debounce time is used exactly, however short, odd or long it is" {
  use_exact_times()
  debounce = each(1us, 500us, 1500us, 20001us, 101ms, 2.5s, 25h)
  var scanner = running_scanner(Settings { debounce, poll_interval: 100h })
  Expander.tap(3, hold: debounce - 1us)
  expect poll_for(edit scanner, 3 * debounce + 3ms) == [:blip(3)]

  start = Clock.monotonic()
  Expander.press(4)
  expect scanner.scan() == [] and scanner.next_scan == start + debounce
  expect scanner.poll_once() == [:pressed(4)]

  // The simulated clock rounds a wait up to a whole millisecond.
  expect debounce <= Clock.monotonic() - start < debounce + 1ms
}

test "the debounce time can be zero but not negative, and the poll interval has to be positive" {
  expect DebounceTime.of(-1us) is none and PollInterval.of(0s) is none
  var scanner = running_scanner(Settings { debounce: 0s, poll_interval: 1us })
  Expander.press(3)
  expect scanner.poll_once() == [:pressed(3)]
}

test "a slow scan that finds an edge doesn't count toward the debounce time" {
  use_exact_times()
  var scanner = running_scanner()

  // The key closes just as this scan reads the capture, and the later scans take no time.
  Expander.transfer_time = 5ms
  Expander.tap(3, after: 5ms, hold: 19ms)
  expect scanner.scan() == []
  Expander.transfer_time = 0ms
  expect poll_for(edit scanner, 100ms) == [:blip(3)]
}

test "a slow scan that finds a key still doesn't count toward the debounce time" {
  use_exact_times()
  var scanner = running_scanner()
  Expander.press(3)
  expect scanner.scan() == []

  // The key opens after this scan has read the capture, and closes again before it reads the level.
  Expander.transfer_time = 15ms
  Expander.release(3, after: 16ms)
  Expander.press(3, after: 29ms)
  expect scanner.scan() == [] and not scanner.is_pressed(3)
}

test "a key that's held from the start is pressed by the first poll" {
  Expander.levels = 0xfffe
  var scanner = Scanner()
  expect scanner.poll_once() == [:pressed(0)]
}

test "a key that chatters holds up neither a poll nor another key" {
  use_exact_times()
  var scanner = running_scanner()
  Expander.press(0, bounces: 1000)
  Expander.tap(1, after: 10ms)
  start = Clock.monotonic()
  expect scanner.timeline(1s) == [(30ms, :pressed(1)), (110ms, :released(1))]
  expect Clock.monotonic() - start == 1s
}

test "an idle keypad is scanned once in each poll interval" {
  use_exact_times()
  var scanner = running_scanner(Settings { poll_interval: 100ms })
  expect poll_for(edit scanner, 1s) == []
  expect Expander.read_capture.calls.size == 11
}

test "a slow handler loses no edge" {
  var scanner = running_scanner(), events = List<Event>()
  Expander.tap(1)
  Expander.tap(2, after: 200ms)
  for _ in 0..2 {
    scanner.poll(event => {
      events.push(event)
      _ = tasks.sleep(3s)
    })
  }

  expect events == [:pressed(1), :released(1), :blip(2)]
}

test "a program's own loop is told when to scan next" {
  use_exact_times()
  var scanner = running_scanner()
  expect scanner.next_scan == Clock.monotonic() + 30ms
  Expander.press(4)
  expect scanner.scan() == []
  expect scanner.next_scan == Clock.monotonic() + 20ms
  expect scanner.scan_after(20ms) == [:pressed(4)]
}

test "a press between a scan's two reads is reported" {
  var scanner = running_scanner()
  Expander.miss_interrupts(each(0, 1))
  Expander.change_between_reads(6, :low)
  expect poll_for(edit scanner, 200ms) == [:pressed(6)]
}

test "a release between the reads of the scan that would confirm a press stops it" {
  var scanner = running_scanner()
  Expander.press(6)
  expect scanner.scan() == []
  Expander.change_between_reads(6, :high)
  expect scanner.scan_after(20ms) == []
  expect poll_for(edit scanner, 200ms) == [:blip(6)]
}

test "a pulse between a scan's two reads is a blip" {
  var scanner = running_scanner()
  Expander.change_between_reads(6, :low)
  Expander.change_between_reads(6, :high)
  expect poll_for(edit scanner, 200ms) == [:blip(6)]
}

test "the edges that a failed transfer left in the expander are found later" {
  var scanner = running_scanner(Settings { pins: 0b110 })
  Expander.tap(1, hold: 1ms)
  Expander.press(2)
  _ = tasks.sleep(5ms)
  Expander.fail_transfers(2)
  expect scanner.poll_once() fails :bus_failed
  expect scanner.poll_once() fails :bus_failed
  expect scanner.poll_once() == [:blip(1), :pressed(2)]
}

test "a lost capture counts as an edge on every key" {
  var scanner = running_scanner(Settings { pins: 0b111 })
  Expander.press(0)
  expect scanner.scan() == []

  // The capture that's lost is the only sign that key 0 bounced, and that key 1 was tapped.
  Expander.release(0, after: 15ms)
  Expander.press(0, after: 16ms)
  Expander.tap(1, after: 15ms, hold: 1ms)
  Expander.lose_captures()
  expect scanner.scan_after(20ms) fails :bus_failed
  expect scanner.scan() == []
  expect scanner.scan_after(20ms) == [:pressed(0), :blip(1), :blip(2)]
}

test "each way in which a capture's read can go wrong is reported, and counts as an edge" {
  (answer, error) = each(
    (Expander.read_capture.failed, ScanError.bus_failed),
    (Expander.read_capture.malformed, ScanError.bus_failed),
    (Expander.read_capture.timed_out, ScanError.timed_out),
    (Expander.read_capture.canceled, ScanError.canceled),
  )

  var scanner = running_scanner(Settings { pins: 1 })
  Expander.read_capture.answer_next(answer)
  expect (some(scanner.scan()) catch e {
    expect e == error
    none
  }) is none

  expect scanner.poll_once() == [:blip(0)]
}

// Polls once, and returns how that failed. It mustn't have reported anything.
fn Scanner.poll_error(edit self) -> ScanError? {
  var events = List<Event>(), error: ScanError? = none
  @poll(event => events.push(event)) catch reason { error = reason }
  expect events == []
  error
}

test "each way in which the levels' read can go wrong is reported, and isn't taken for a level" {
  (answer, error) = each(
    (Expander.read_levels.failed, ScanError.bus_failed),
    (Expander.read_levels.malformed, ScanError.bus_failed),
    (Expander.read_levels.timed_out, ScanError.timed_out),
    (Expander.read_levels.canceled, ScanError.canceled),
  )

  var scanner = running_scanner()
  Expander.press(0)
  expect scanner.poll_once() == [:pressed(0)]
  Expander.read_levels.answer_next(answer)
  expect scanner.poll_error() == error

  // A guess at the levels would start some key's debounce time before the bus had answered.
  expect scanner.scan_after(20ms) == []
  expect poll_for(edit scanner, 100ms) == all_pins.map(pin => Event.blip(pin))
  expect scanner.is_pressed(0)
}

test "each way in which the mask's write can go wrong is reported, and it's written again" {
  (answer, error) = each(
    (Expander.write_interrupt_mask.failed, ScanError.bus_failed),
    (Expander.write_interrupt_mask.malformed, ScanError.bus_failed),
    (Expander.write_interrupt_mask.timed_out, ScanError.timed_out),
    (Expander.write_interrupt_mask.canceled, ScanError.canceled),
  )

  var scanner = Scanner(Settings { pins: 0b101 })
  Expander.press(2)
  Expander.write_interrupt_mask.answer_next(answer)
  expect scanner.poll_error() == error
  expect Expander.read_capture never called
  expect scanner.poll_once() == [:blip(0), :pressed(2)]
  expect Expander.interrupt_mask == 0b101
}

test "each way in which the wait can go wrong is reported, and loses no edge" {
  (answer, error) = each(
    (Expander.wait_for_interrupt.malformed, ScanError.bus_failed),
    (Expander.wait_for_interrupt.timed_out, ScanError.timed_out),
    (Expander.wait_for_interrupt.canceled, ScanError.canceled),
  )

  var scanner = running_scanner()
  Expander.press(2)

  // The fault is in either the poll's first wait, or the one for the debounce time.
  if each(false, true) { Expander.wait_for_interrupt.answer_next(:interrupt) }
  Expander.wait_for_interrupt.answer_next(answer)
  expect scanner.poll_error() == error
  expect scanner.poll_once() == [:pressed(2)]
}

// A board whose bus works, but whose interrupt line can't be waited for.
type BrokenLine {}

BrokenLine is Expander {
  forward read_levels, read_capture, write_interrupt_mask

  fn wait_for_interrupt(self, _limit: Duration) -> Expander.wait_for_interrupt { :malformed }
}

test "the timer still scans while every wait for the interrupt goes wrong" {
  use_exact_times()
  var scanner = running_scanner(), events = List<Event>(), failures = 0
  Expander.tap(3, after: 5ms)

  // A program that pauses after each failure, and then polls again.
  while failures < 20 {
    with Expander = BrokenLine {} {
      scanner.poll(event => events.push(event)) catch :bus_failed {
        failures += 1
        _ = tasks.sleep(10ms)
      }
    }
  }

  expect events == [:pressed(3), :released(3)]

  // One scan sets up, five are the timer's, and two end a debounce time.
  expect Expander.read_capture.calls.size == 8
}

test "each error has its own message" {
  expect "{ScanError.bus_failed}" == "a transfer to the key expander failed"
  expect "{ScanError.timed_out}" == "the key scan ran out of time"
  expect "{ScanError.canceled}" == "the key scan was canceled"
}

test "a poll that fails keeps the events that it had reported, and what's pending" {
  use_exact_times()
  var scanner = running_scanner(), events = List<Event>()
  Expander.press(1)
  expect scanner.scan() == []
  Expander.miss_interrupts(9)
  Expander.has_interrupt = false
  Expander.press(2, after: 10ms)
  expect scanner.poll(event => {
    events.push(event)
    Expander.read_levels.answer_next(:failed)
  }) fails :bus_failed

  expect events == [:pressed(1)]
  expect scanner.poll_once()
    == all_pins.map(pin => if pin == 2 { Event.pressed(2) } else { Event.blip(pin) })
}

test "a dead bus is tried less and less often, and set up again when it's back" {
  use_exact_times()
  var scanner = running_scanner(Settings { pins: 0b10 })
  Expander.press(1)
  expect scanner.poll_once() == [:pressed(1)]
  Expander.release(1)
  expect scanner.scan() == []
  Expander.has_interrupt = false
  Expander.interrupt_mask = 0
  Expander.fail_transfers(10)
  start = Clock.monotonic()
  for _ in 0..10 { expect scanner.poll_once() fails :bus_failed }
  expect Clock.monotonic() - start == 20ms + 5ms + 10ms + 20ms + 6 * 30ms
  expect scanner.poll_once() == [:released(1)] and Expander.interrupt_mask == 0b10
}

test "however long the bus stays dead, it's tried at the poll interval" {
  use_exact_times()
  poll_interval = each(1ms, 30ms, 10s, 1000h)
  var scanner = running_scanner(Settings { poll_interval })
  Expander.fail_transfers(200)
  for _ in 0..200 { expect scanner.poll_once() fails :bus_failed }
  expect scanner.next_scan == Clock.monotonic() + poll_interval
}

test "a canceled scan is tried again after 5 ms, but a wait that fails leaves the timer alone" {
  use_exact_times()
  var scanner = running_scanner()
  Expander.wait_for_interrupt.answer_next(each(:malformed, :timed_out, :canceled))
  expect scanner.poll_error() is not none and scanner.next_scan == Clock.monotonic() + 30ms
  Expander.read_levels.answer_next(:canceled)
  expect scanner.scan() fails :canceled
  expect scanner.next_scan == Clock.monotonic() + 5ms
}

test "an interrupt starts a scan before the retry is due" {
  use_exact_times()
  var scanner = running_scanner(Settings { pins: 1 })
  Expander.fail_transfers()
  expect scanner.scan() fails :bus_failed
  Expander.press(0, after: 2ms)
  expect scanner.timeline(1ms) == [(22ms, :pressed(0))]
}

type Millis = Int where 0 <= it <= 700

// A scan that's made `pause` after the one before, whether or not it's due.
data Attempt { pause: Millis, fault: Fault? }

test "each failure in a row doubles the time to the next scan, from 5 ms to the poll interval" (
  attempts: List<Attempt>,
  poll_interval: PollInterval,
) {
  use_exact_times()
  Expander.transfer_time = 1ms

  // With no keys, no debounce time can bring a scan forward.
  var scanner = Scanner(Settings { pins: 0, poll_interval }), failures = 0
  for Attempt { pause, fault } in attempts {
    _ = tasks.sleep(pause * 1ms)
    began = Clock.monotonic()
    with Expander = FaultyBus { fault } {
      failures = {
        _ = scanner.scan()
        0
      } catch _ {
        failures + 1
      }
    }

    delay = if failures == 0 { poll_interval } else { 5ms * 2.pow(min(failures - 1, 62)) }
    expect scanner.next_scan == began + min(delay, poll_interval)
  }
}

test "a scan writes the mask just if it's the first, follows a failure, or the mask is a second old" (
  attempts: List<Attempt>,
) {
  use_exact_times()
  var scanner = Scanner(), written: MonotonicTime? = none
  for Attempt { pause, fault } in attempts {
    _ = tasks.sleep(pause * 1ms)
    began = Clock.monotonic()
    is_due = written is not some(at) or began - at >= 1s
    if is_due { written = began }

    // A reset that the scanner can't see.
    Expander.lose_power()
    Expander.catch_up()
    with Expander = FaultyBus { fault } {
      _ = scanner.scan() catch _ { written = none }
    }

    expect Expander.interrupt_mask == if is_due and fault?.transfer != :mask { 0xffff } else { 0 }
  }
}

test "a deadline at any point of a poll ends it, and loses no press" {
  var scanner = running_scanner(Settings { pins: 1 }), events = List<Event>()
  Expander.transfer_time = 2ms
  Expander.press(0, after: 5ms)
  expect tasks.limit_waits(each(1..60) * 1ms, () => {
    loop { scanner.poll(event => events.push(event)) }
  }) fails :timed_out

  events.append(poll_for(edit scanner, 200ms))
  expect events.filter(event => event is not :blip(_)) == [:pressed(0)]
}

// A board whose wait ends at the deadline as if nothing were wrong. On a real clock, any can.
type QuietLine {}

QuietLine is Expander {
  forward read_levels, read_capture, write_interrupt_mask

  fn wait_for_interrupt(self, limit: Duration) -> Expander.wait_for_interrupt {
    _ = tasks.sleep(limit)
    :no_interrupt
  }
}

test "a scan that's put off because its wait ended at the deadline isn't taken to be canceled" {
  var scanner = running_scanner()
  with Expander = QuietLine {} {
    expect tasks.limit_waits(10ms, () => scanner.poll_once()) fails :timed_out
  }

  expect poll_for(edit scanner, 100ms) == []
}

test "an edge between a scan's reads doesn't cost its key a second debounce time" {
  use_exact_times()
  var scanner = running_scanner()
  Expander.press(0)
  Expander.change_between_reads(1, :low)
  expect scanner.timeline(100ms) == [(20ms, :pressed(0)), (20ms, :pressed(1))]
}

test "a capture's edges are kept when the levels then can't be read" {
  var scanner = running_scanner()
  Expander.tap(1, hold: 1ms)
  Expander.press(2)
  (answer, error) = each(
    (Expander.read_levels.failed, ScanError.bus_failed),
    (Expander.read_levels.canceled, ScanError.canceled),
  )

  Expander.read_levels.answer_next(answer)
  _ = tasks.sleep(5ms)
  expect scanner.poll_error() == error
  expect Expander.capture == 0
  expect poll_for(edit scanner, 100ms)
    == all_pins.map(pin => if pin == 2 { Event.pressed(2) } else { Event.blip(pin) })
}

test "an edge between a scan's reads can't confirm a level that was never read" {
  var scanner = running_scanner(Settings { pins: 1 })
  Expander.press(0)
  expect scanner.scan() == []
  Expander.release(0)
  Expander.lose_captures()
  expect scanner.scan() fails :bus_failed
  Expander.change_between_reads(0, :low)
  expect scanner.scan_after(20ms) == []
}

test "typing is reported in order, with or without interrupts" {
  var scanner = running_scanner()
  Expander.miss_interrupts(each(0, 3, 1000))
  time = Expander.tap_each([9, 9, 2], bounces: 3)
  expect poll_for(edit scanner, time + 100ms)
    == [:pressed(9), :released(9), :pressed(9), :released(9), :pressed(2), :released(2)]
}

test "whatever the simulator does to the bus, a held key ends up pressed, once" {
  var scanner = Scanner(Settings { pins: 1 }), events = List<Event>()
  Expander.press(0, after: 5ms, bounces: 3)
  simulate(() => {
    for _ in 0..6 {
      tasks.limit_waits(1s, () => scanner.poll(event => events.push(event))) catch _ {}
    }
  })

  events.append(poll_for(edit scanner, 200ms))
  expect events.filter(event => event is not :blip(_)) == [:pressed(0)]
}

test "a canceled scan begins an outage, or carries one on, for a key that's then turned on" {
  var scanner = running_scanner(Settings { pins: 1 })
  scanner.set_keys_on(0)
  if each(false, true) {
    Expander.fail_transfers()
    expect scanner.scan() fails :bus_failed
  }

  Expander.read_capture.answer_next(:canceled)
  expect scanner.scan() fails :canceled
  scanner.set_keys_on(1)
  expect poll_for(edit scanner, 100ms) == [:blip(0)]
}

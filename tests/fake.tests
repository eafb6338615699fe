// Tests the shipped fake by itself, through the port. A scanner hides bounce by design, so a test
// that goes through one can't tell whether the fake made any.

import keyscan { Expander, Pin, Scanner, poll_for }
import sim
import tasks

with keyscan

// Reads the levels now and after each millisecond. Returns a trace of each pin, with `_` for low
// and `-` for high. The other pins have to stay high.
fn traces(pins: [Pin], millis: Int) -> List<Text> {
  var lines = List.filled(pins.size, Text())
  for _ in 0..millis {
    :value(levels) = Expander.read_levels() else panic("no fault was scripted")
    for pin in 0..16 {
      is_high = (levels & u16(1 << pin)) != 0
      if pins.find(pin) is some(line) {
        lines[line].add(if is_high { "-" } else { "_" })
      } else {
        expect is_high
      }
    }

    _ = tasks.sleep(1ms)
  }

  lines
}

// Waits for the interrupt, and returns how that ended and how long it took.
fn timed_wait(limit: Duration) -> (Expander.wait_for_interrupt, Duration) {
  start = Clock.monotonic()
  answer = Expander.wait_for_interrupt(limit)
  (answer, Clock.monotonic() - start)
}

test "a press and a release each bounce as often as they're told to" {
  sim.set_max_delay(0ms)
  pin = each(0..16)
  Expander.press(pin, after: 2ms, bounces: 2)
  Expander.release(pin, after: 10ms, bounces: 3)
  expect traces([pin], 20) == ["--_-_-____-_-_-_----"]
}

test "by default a key moves at once and cleanly, and a tap lasts 80 ms" {
  sim.set_max_delay(0ms)
  Expander.press(0)
  Expander.tap(1)
  expect traces([0, 1], 82) == ["_".repeat(82), "_".repeat(80) + "--"]
  Expander.release(0)
  expect traces([0], 3) == ["---"]
}

test "a tap bounces at both ends, and its hold counts from the last bounce" {
  sim.set_max_delay(0ms)
  Expander.bounce_time = 2ms
  Expander.tap(4, after: 1ms, hold: 5ms, bounces: 1)
  expect traces([4], 18) == ["-__--_____--__----"]
}

test "each tap of a sequence bounces, and the gap counts from the last bounce" {
  sim.set_max_delay(0ms)
  expect Expander.tap_each([7, 12, 7], hold: 3ms, gap: 2ms, bounces: 1) == 27ms
  expect traces([7, 12], 30) == [
    "--_-___-_-----------_-___-_---",
    "-----------_-___-_------------",
  ]
}

test "by default a sequence has clean taps and gaps of 80 ms" {
  sim.set_max_delay(0ms)
  expect Expander.tap_each([3]) == 160ms
  expect traces([3], 161) == ["-".repeat(80) + "_".repeat(80) + "-"]
}

type Millis = Int where 1 <= it <= 5
type Bounces = Int where 0 <= it <= 6
type Typing = List<Pin> where it.size <= 6

test "any typing has the waveform that it was given" (
  pins: Typing,
  hold: Millis,
  gap: Millis,
  bounces: Bounces,
  bounce_time: Millis,
) {
  sim.set_max_delay(0ms)
  Expander.bounce_time = bounce_time * 1ms
  time = Expander.tap_each(pins, hold * 1ms, gap * 1ms, bounces)

  low = "_".repeat(bounce_time)
  high = "-".repeat(bounce_time)
  tap = "-".repeat(gap)
    + (low + high).repeat(bounces)
    + "_".repeat(hold)
    + (high + low).repeat(bounces)
  idle = "-".repeat(tap.size)
  expect time == tap.size * pins.size * 1ms
  used = Set.of(pins).keys()
  expect traces(used, tap.size * pins.size + 1)
    == used.map(pin => pins.map(typed => if typed == pin { tap } else { idle }).join("") + "-")
}

test "changes at the same moment happen in the order in which they were scripted" {
  Expander.press(0)
  Expander.release(0)
  Expander.release(1)
  Expander.press(1)
  expect Expander.read_levels() == :value(0xfffd) and Expander.read_capture() == :value(0b11)
}

test "the interrupt comes with the first edge of a pin in the mask" {
  sim.set_max_delay(0ms)
  Expander.tap(1, after: 2ms, hold: 1ms)
  expect timed_wait(10ms) == (:no_interrupt, 10ms)
  expect Expander.read_capture() == :value(0b10) and Expander.write_interrupt_mask(0b10) == :done
  Expander.press(0, after: 2ms)
  Expander.press(1, after: 5ms, bounces: 2)
  expect timed_wait(10ms) == (:interrupt, 5ms)

  // The bounces raise no other, since the capture hasn't been read.
  expect timed_wait(10ms) == (:no_interrupt, 10ms)
}

test "an edge that was captured before its pin was in the mask raises the interrupt" {
  Expander.press(0)
  expect Expander.write_interrupt_mask(0b11) == :done
  Expander.press(1, after: 10ms)
  expect Expander.wait_for_interrupt(100ms) == :interrupt
}

// With so few pins, the edges and the masks often overlap.
type FewPins = Int where 0 <= it < 3
type Mask = u16 where it < 8
type Misses = Int where 0 <= it <= 2
type Action = tap(FewPins) | tap_between_reads(FewPins) | write_mask(Mask) | read | miss(Misses)

test "whatever gives a pin in the mask an unread edge interrupts, unless that's to be missed" (
  actions: List<Action>,
) {
  var unread: u16 = 0, mask: u16 = 0, misses = 0
  for action in actions {
    var was_waiting = (unread & mask) != 0
    match action {
      :tap(pin) => {
        Expander.tap(pin, hold: 0ms)
        unread |= u16(1 << pin)
      }
      :tap_between_reads(pin) => {
        Expander.change_between_reads(pin, :low)
        Expander.change_between_reads(pin, :high)
        expect Expander.read_capture() == :value(unread)
        unread = u16(1 << pin)
        was_waiting = false
      }
      :write_mask(pins) => {
        expect Expander.write_interrupt_mask(pins) == :done
        mask = pins
      }
      :read => expect Expander.read_capture() == :value(replace(edit unread, 0))
      :miss(count) => {
        Expander.miss_interrupts(count)
        misses = count
      }
    }

    is_raised = (unread & mask) != 0 and not was_waiting
    expect (Expander.wait_for_interrupt(0s) == :interrupt) == (is_raised and misses == 0)
    if is_raised and misses > 0 { misses -= 1 }
  }
}

test "exactly the given number of interrupts are missed, however many edges each has" {
  sim.set_max_delay(0ms)
  count = each(0..4)
  expect Expander.write_interrupt_mask(0xffff) == :done
  Expander.miss_interrupts(count)
  for index in 0..5 {
    Expander.press(index, after: 1ms, bounces: 2)
    expect Expander.wait_for_interrupt(10ms)
      == if index < count { :no_interrupt } else { :interrupt }
    _ = tasks.sleep(10ms)
    expect Expander.read_capture() == :value(u16(1 << index))
  }
}

test "an interrupt that came before the host began to miss them still arrives" {
  expect Expander.write_interrupt_mask(1) == :done
  Expander.press(0)
  Expander.miss_interrupts()
  expect Expander.wait_for_interrupt(10ms) == :interrupt
}

test "a change between reads comes after the next capture, and only once" {
  Expander.change_between_reads(9, :low)
  expect Expander.read_levels() == :value(0xffff) and Expander.read_capture() == :value(0)
  expect Expander.read_levels() == :value(0xfdff)
  Expander.release(9)
  expect Expander.read_capture() == :value(0x0200) and Expander.read_levels() == :value(0xffff)
}

test "a failed transfer doesn't reach the expander" {
  Expander.press(0)
  Expander.fail_transfers(3)
  expect Expander.write_interrupt_mask(0xffff) == :failed
  expect Expander.read_capture() == :failed and Expander.read_levels() == :failed
  expect Expander.read_capture() == :value(1)
  Expander.release(0, after: 10ms)
  expect Expander.wait_for_interrupt(50ms) == :no_interrupt
}

test "a lost capture clears the register, and the other transfers still work" {
  Expander.press(0)
  Expander.lose_captures(2)
  expect Expander.write_interrupt_mask(1) == :done and Expander.read_levels() == :value(0xfffe)
  expect Expander.read_capture() == :failed and Expander.read_capture() == :failed
  expect Expander.read_capture() == :value(0)
}

test "an outage clears the capture and the mask, even if it has no length" {
  sim.set_max_delay(0ms)
  expect Expander.write_interrupt_mask(0b11) == :done
  Expander.press(0)
  Expander.lose_power(after: 1ms, length: each(0ms, 5ms))
  Expander.press(1, after: 10ms)

  // The host had noticed this interrupt before the power went.
  _ = tasks.sleep(2ms)
  expect timed_wait(20ms) == (:interrupt, 0ms)
  expect timed_wait(20ms) == (:no_interrupt, 20ms)
  expect Expander.read_capture() == :value(0b10) and Expander.read_levels() == :value(0xfffc)
}

test "in an outage the keys move, but every transfer fails and nothing is latched or raised" {
  sim.set_max_delay(0ms)
  expect Expander.write_interrupt_mask(0xffff) == :done
  Expander.lose_power(length: 10ms)
  Expander.tap(0, after: 1ms, hold: 2ms)
  Expander.press(1, after: 5ms)
  expect Expander.write_interrupt_mask(0xffff) == :failed
  expect Expander.read_capture() == :failed and Expander.read_levels() == :failed
  expect timed_wait(10ms) == (:no_interrupt, 10ms)
  expect Expander.read_capture() == :value(0) and Expander.read_levels() == :value(0xfffd)
}

test "an outage and an edge at the same moment happen in the order in which they were scripted" {
  Expander.press(0)
  Expander.lose_power()
  Expander.press(1)
  expect Expander.read_capture() == :value(0b10)
}

test "a transfer fails if it ends in an outage, and counts as one of those that were to fail" {
  sim.set_max_delay(0ms)
  Expander.transfer_time = 5ms
  Expander.lose_power(after: 4ms, length: 10ms)
  Expander.fail_transfers(1)
  expect Expander.read_levels() == :failed and Expander.read_levels() == :failed
  expect Expander.read_levels() == :value(0xffff)
}

type Instant = Int where 0 <= it < 16
data Outage { start: Instant, length: Instant }
type Outages = List<Outage> where it.size <= 4

test "the expander is dark just while any of its outages lasts, however they overlap" (
  outages: Outages,
  first_read: Instant,
) {
  sim.set_max_delay(0ms)
  for Outage { start, length } in outages { Expander.lose_power(start * 1ms, length * 1ms) }

  // Pin n goes low at n ms.
  for pin in 0..16 { Expander.press(pin, after: pin * 1ms) }

  var unread: u16 = 0
  for now in 0..32 {
    is_dark = outages.any(outage => outage.start <= now < outage.start + outage.length)
    if outages.any(outage => outage.start == now) { unread = 0 }
    if now < 16 and not is_dark { unread |= u16(1 << now) }
    if now >= first_read {
      expect Expander.read_capture()
        == if is_dark { :failed } else { :value(replace(edit unread, 0)) }
      expect Expander.read_levels()
        == if is_dark { :failed } else { :value(u16.wrap(0xfffe << now)) }
    }

    _ = tasks.sleep(1ms)
  }
}

test "a register is accessed at the end of its transfer" {
  sim.set_max_delay(0ms)
  start = Clock.monotonic()
  Expander.transfer_time = 5ms
  for pin, after in [5ms, 10ms, 11ms] { Expander.press(pin, after) }
  expect Expander.read_capture() == :value(0b1) and Expander.read_levels() == :value(0xfffc)
  expect Expander.write_interrupt_mask(1) == :done and Clock.monotonic() - start == 15ms
}

test "poll_for polls until its time is over, and lets the last poll finish" {
  sim.set_max_delay(0ms)
  var scanner = Scanner()
  Expander.press(0, after: 99ms)
  Expander.press(1, after: 120ms)
  expect poll_for(edit scanner, 100ms) == [:pressed(0)]
}

test "a soak test can script 25,000 bouncy taps" {
  sim.set_max_delay(0ms)
  pins = List.filled_by(25_000, index => Pin(index % 16))
  time = Expander.tap_each(pins, bounces: 4)
  _ = tasks.sleep(time - 20ms)
  expect Expander.read_levels() == :value(~u16(1 << 7))
}

test "a long script is quick to write and to play, in whatever order it's given" {
  sim.set_max_delay(0ms)
  count = 200_000

  // These go through the taps forward, backward and scattered.
  stride = each(1, count - 1, 77_777)
  for index in 0..count {
    slot = index * stride % count
    Expander.tap(slot % 16, after: slot * 2ms, hold: 1ms)
  }

  // Only the tap that's under way is low, each time that the pins are read.
  for slot in 0..count by 1001 {
    expect Expander.read_levels() == :value(~u16(1 << (slot % 16)))
    _ = tasks.sleep(1001 * 2ms)
  }
}

test "the fake latches a change until the capture is read" {
  sim.set_max_delay(0ms)
  Expander.tap(2, after: 1ms, hold: 1ms)
  Expander.press(5, after: 1ms)
  expect Expander.read_capture() == :value(0)
  _ = tasks.sleep(10ms)
  expect Expander.read_levels() == :value(0xffdf)
  expect Expander.read_capture() == :value(0b10_0100)
  expect Expander.read_capture() == :value(0)
}

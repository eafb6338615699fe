// Tests the door against the package's fake expander, as you would your own keypad logic.

import keyscan { Expander, Scanner, poll_for }
import sim
import tasks

with keyscan

fn keys(typed: Str) -> List<Pin> {
  typed.bytes.map(label => pin_of(label) else panic("the panel has no such key"))
}

fn verdicts_within(time: Duration) -> List<Verdict> {
  var door = Door("2580"), scanner = Scanner()
  poll_for(edit scanner, time + 100ms).filter_map(event => door.handle(event))
}

test "the code opens the door, though keys bounce and interrupts are missed" {
  Expander.miss_interrupts(each(0, 1, 1000))
  time = Expander.tap_each(keys("1111#25*2580#"), bounces: each(0, 4))
  expect verdicts_within(time) == [:refused, :opened]
}

test "noise on a key doesn't enter its digit" {
  time = Expander.tap_each(keys("2580#"))
  Expander.tap(keys("7")[0], after: 300ms, hold: 2ms, bounces: 3)
  expect verdicts_within(time) == [:opened]
}

// This is the lockout that README.md shows.

// Returns once the right code is entered. Every third wrong one locks the keypad for 30 seconds.
fn wait_for_code(edit scanner: Scanner, edit door: Door) {
  var is_open = false, wrong_codes = 0, locked_until: MonotonicTime? = none
  while not is_open {
    // Giving the same keys again costs nothing, so this can come before every poll.
    is_time_up = locked_until is some(end) and Clock.monotonic() >= end
    scanner.set_keys_on(if locked_until is none or is_time_up { 0xffff } else { 0 })
    scanner.poll(event => {
      if locked_until is not none { return }
      match door.handle(event) {
        some(:opened) => is_open = true
        some(:refused) => {
          wrong_codes += 1
          if wrong_codes % 3 == 0 { locked_until = Clock.monotonic() + 30s }
        }
        none => {}
      }
    }) catch :bus_failed {
      _ = tasks.sleep(10ms)
      continue
    }

    // A key that's still down is pressed by the first poll after it's turned on, so that poll's
    // events are ignored too.
    if is_time_up { locked_until = none }
  }
}

test "after three wrong codes, even the right one does nothing for 30 seconds" {
  var door = Door("2580"), scanner = Scanner()
  start = Clock.monotonic()
  _ = Expander.tap_each(keys("1#2#3#2580#"), bounces: 2)
  for index, pin in keys("2580#") { Expander.tap(pin, after: 32s + index * 200ms) }
  wait_for_code(edit scanner, edit door)
  expect 32.8s < Clock.monotonic() - start < 33s
}

test "a visitor who tries the right code every 10 seconds gets in once the 30 are over" {
  var door = Door("2580"), scanner = Scanner()
  start = Clock.monotonic()
  _ = Expander.tap_each(keys("1#2#3#"))
  for seconds in 5..120 by 10 {
    for index, pin in keys("2580#") { Expander.tap(pin, after: seconds * 1s + index * 200ms) }
  }

  tasks.limit_waits(2m, () => wait_for_code(edit scanner, edit door))
  expect 35.8s < Clock.monotonic() - start < 36s
}

test "a lockout whose time ends in an outage still ignores a key that's down when the bus is back" {
  sim.set_max_delay(0ms)
  var door = Door("2580"), scanner = Scanner()
  start = Clock.monotonic()
  _ = Expander.tap_each(keys("1#2#3#"))
  Expander.lose_power(after: 30s, length: 3s)
  Expander.tap(keys("7")[0], after: 30.5s, hold: 3s)
  for index, pin in keys("2580#") { Expander.tap(pin, after: 34s + index * 200ms) }
  tasks.limit_waits(1m, () => wait_for_code(edit scanner, edit door))
  expect Clock.monotonic() - start == 34.82s
}

// The third # is pressed at 900 ms. A touch begins in the 30 seconds from then, and may outlast
// them.
type Locked = Int where 900 < it < 30_900
type Millis = Int where 0 <= it <= 300
data Touch { pin: Pin, from: Locked, hold: Millis }

test "nothing that's typed in the lockout is entered, counts as a try or makes it longer" (
  touches: List<Touch>,
  last_key: Pin,
  is_right_first: Bool,
) {
  sim.set_max_delay(0ms)
  var door = Door("2580"), scanner = Scanner()
  _ = Expander.tap_each(keys("1#2#3#"))
  for Touch { pin, from, hold } in touches { Expander.tap(pin, from * 1ms, hold * 1ms) }

  // The right digits come at the very end, and then a key that's still down when the time is up.
  for index, pin in keys("2580") { Expander.tap(pin, after: 30_050ms + index * 200ms) }
  Expander.tap(last_key, after: 30_850ms, hold: 200ms)

  // A key that had been entered would spoil the first try, and one more wrong code would lock it.
  typed = keys(if is_right_first { "2580#" } else { "1#2#2580#" })
  for index, pin in typed { Expander.tap(pin, after: 31_250ms + index * 200ms) }
  last_tap = Clock.monotonic() + 31_250ms + (typed.size - 1) * 200ms
  tasks.limit_waits(1m, () => wait_for_code(edit scanner, edit door))
  expect Clock.monotonic() == last_tap + 20ms
}

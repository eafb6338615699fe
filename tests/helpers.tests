// Helpers for tests that use the fake directly, by `with keyscan`, and not through a Bench.

import keyscan { Event, Pin, ScanError, Scanner, Settings }
import sim
import tasks

// The simulator normally adds about 2 ms to each call of a fake, which would blur an exact time.
pub fn use_exact_times() { sim.set_max_delay(0ms) }

pub const all_pins: List<Pin> = [0, 1, 2, 3, 4, 5, 6, 7, 8, 9, 10, 11, 12, 13, 14, 15]

// A scanner that has had its first poll, which sets up the expander and doesn't wait.
pub fn running_scanner(settings: Settings = Settings {}) -> Scanner {
  var scanner = Scanner(settings)
  expect poll_once(edit scanner) == []
  scanner
}

pub fn scan_after(edit scanner: Scanner, time: Duration) -> List<Event> {
  _ = tasks.sleep(time)
  scanner.scan()
}

pub fn poll_once(edit scanner: Scanner) -> List<Event> {
  var events = List<Event>()
  scanner.poll(event => events.push(event))
  events
}

// Polls once, and returns how that failed. It mustn't have reported anything.
pub fn poll_error(edit scanner: Scanner) -> ScanError? {
  var events = List<Event>(), error: ScanError? = none
  scanner.poll(event => events.push(event)) catch reason { error = reason }
  expect events == []
  error
}

// Polls for `time`, and returns each event with how long after the start it was reported.
pub fn timeline(edit scanner: Scanner, time: Duration) -> List<(Duration, Event)> {
  start = Clock.monotonic()
  var events = List<(Duration, Event)>()
  while Clock.monotonic() - start < time {
    scanner.poll(event => events.push((Clock.monotonic() - start, event)))
  }

  events
}

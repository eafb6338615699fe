// Remembers how the last scan went, and works out what that means for the next. Nothing here
// touches the bus or the clock.

must not panic

import ./keypad { Keypad, Reading }
import ./timers { PositiveTime, Timers }

// How soon a scan that failed is tried again, if it's the first failure in a row.
const first_retry_delay = 5ms

// A reset that no transfer meets clears the interrupt mask unseen, so it's written again this
// often.
const mask_lifetime = 1s

// A scan that failed may have met an outage, and that's taken to last until one succeeds.
pub type LastScan = none_yet | succeeded(Success) | failed(Failure)

pub data Success {
  began: MonotonicTime,

  // When the last scan that wrote the interrupt mask began, or none if the keys that are on have
  // changed since.
  mask_written: MonotonicTime?,
}

// The retry is due `retry_delay` after the scan began.
pub data Failure { retry_delay: Duration }

pub type Schedule {
  pub readonly poll_interval: PositiveTime,
  pub readonly last_scan: LastScan = :none_yet,

  // A poll puts off a scan unless more than this is left before its deadline. It's twice what the
  // last reading took, which leaves room for the mask and a transfer to spare.
  pub readonly allowance: Duration = 0s,
}
  // No run of failures makes the delay shorter than it starts.
  claim if @last_scan is :failed(failure) { failure.retry_delay >= min(5ms, @poll_interval) }

pub fn Schedule.new(poll_interval: PositiveTime) -> Schedule { Schedule { poll_interval } }

// When the mask was written, if a scan that begins `now` can still rely on it. An expander that
// stops answering may have lost power, and its mask with it.
fn Schedule.trusted_mask(self, now: MonotonicTime) -> MonotonicTime? {
  :succeeded(success) = @last_scan else return none
  written = try success.mask_written
  if now - written < mask_lifetime { written } else { none }
}

pub fn Schedule.needs_mask(self, now: MonotonicTime) -> Bool { @trusted_mask(now) is none }

// Has the next scan write the mask.
pub fn Schedule.forget_mask(edit self) {
  if edit @last_scan is :succeeded(success) { success.mask_written = none }
}

// Lets the next poll make its scan however little time it has.
pub fn Schedule.forget_allowance(edit self) { @allowance = 0s }

// The time from the start of the last scan to `now`. The time around a failed scan doesn't count,
// since the keys weren't watched in it.
pub fn Schedule.time_watched(self, now: MonotonicTime) -> Duration {
  if @last_scan is :succeeded(success) { now - success.began } else { 0s }
}

pub fn Schedule.note_success(edit self, began: MonotonicTime, reading: Reading) {
  @last_scan = :succeeded(Success { began, mask_written: @trusted_mask(began) else began })
  @allowance = (reading.ended - reading.started) * 2
}

// When the next scan is due after one that succeeded. That's within the poll interval, and as soon
// as any key could settle or have a timed event.
pub fn Schedule.next_due(
  self,
  began: MonotonicTime,
  keypad: Keypad,
  timers: Timers,
) -> MonotonicTime {
  due = began + min(@poll_interval, timers.time_to_next(keypad.keys) else @poll_interval)
  if keypad.oldest_pending() is some(since) { min(due, since + keypad.debounce) } else { due }
}

// Returns when to try again. A failed read can leave the interrupt line asserted, so the retry
// mustn't wait for an interrupt.
pub fn Schedule.note_failure(
  edit self,
  began: MonotonicTime,
  ended: MonotonicTime,
) -> MonotonicTime {
  delay = if @last_scan is :failed(last) { last.retry_delay * 2 } else { first_retry_delay }
  retry_delay = min(delay, @poll_interval)
  @last_scan = :failed(Failure { retry_delay })

  // A whole scan may take longer than this one got, so the allowance grows until one fits.
  @allowance = max(@allowance, (ended - began) * 2)
  began + retry_delay
}

// Times how long each key has been held or unsettled. Nothing here touches the bus or the clock.

must not panic

import ./debounce { Key, Sample }
import ./keypad { Event, Pin, Reading, has_pin, pin_count }
import ./rules/timed_rules { KeyScan, due_at, is_enabled }

pub type PositiveTime = Duration where it > 0s

// Bit n of `pins` is set if the key on pin n repeats.
pub data Repeat { pins: u16, delay: PositiveTime, interval: PositiveTime }

// When each timed event comes, or none if it's turned off.
pub data Timing {
  long_press: PositiveTime?,
  repeat: Repeat?,
  stuck: PositiveTime?,
  chatter: PositiveTime?,
}

fn Timing.repeat_of(self, pin: Pin) -> Repeat? {
  if @repeat is some(repeat) and has_pin(repeat.pins, pin) { repeat } else { none }
}

// A key's present press. `time` leaves out any part of it that the scanner can't vouch for.
pub data Hold {
  time: Duration = 0s,
  last_repeat: Duration? = none,  // What `time` was at the latest repeat.
  has_long_press: Bool = false,
  is_stuck: Bool = false,
}

// The held time at which the key's long press or next repeat is due, if it has one to come.
fn Hold.next_action(self, pin: Pin, timing: Timing) -> Duration? {
  if timing.repeat_of(pin) is some(repeat) {
    // Counting from when the last was given, and not from when it was due, rules out a burst.
    return if @last_repeat is some(last) { last + repeat.interval } else { repeat.delay }
  }

  if @has_long_press { none } else { timing.long_press }
}

// How much longer the key has to be held for its next event, if it has one to come.
fn Hold.time_to_next(self, pin: Pin, timing: Timing) -> Duration? {
  if @is_stuck { return none }
  (try sooner(@next_action(pin, timing), timing.stuck)) - @time
}

// Returns the event that's due at this held time, and notes that it has been given.
fn Hold.give(edit self, pin: Pin, timing: Timing) -> Event? {
  if @is_stuck { return none }
  if has_reached(@time, timing.stuck) {
    @is_stuck = true
    return :stuck(pin)
  }

  if not has_reached(@time, @next_action(pin, timing)) { return none }
  if timing.repeat_of(pin) is none {
    @has_long_press = true
    return :long_press(pin)
  }

  @last_repeat = @time
  :repeat(pin)
}

fn has_reached(time: Duration, due: Duration?) -> Bool { due is some(limit) and time >= limit }

fn is_pressed_and_settled(key: Key) -> Bool {
  key.is_pressed and key.pending is none and not key.is_deferred
}

// A key's edges since it was last settled.
pub data Unrest { time: Duration = 0s, is_chattering: Bool = false }

// Adds to the unsettled time, and returns the event that's then due.
fn Unrest.grow(edit self, change: Change, pin: Pin, timing: Timing) -> Event? {
  @time += change.elapsed
  if @is_chattering or not change.has_moved() or not has_reached(@time, timing.chatter) {
    return none
  }

  @is_chattering = true
  :chattering(pin)
}

pub data Timer { hold: Hold = Hold {}, unrest: Unrest = Unrest {} }

fn Timer.restarted(self) -> Timer {
  Timer { hold: Hold { ..@hold, time: 0s, last_repeat: none } }
}

// What a successful scan did to one key. `elapsed` is the time since the scan before it began, or
// zero if that one failed.
data Change { was: Key, now: Key, sample: Sample, elapsed: Duration }

// Whether the scan found that an unsettled key had moved again. A failed transfer leaves the key
// with no level, and reading one afterward restarts its debounce time but isn't a move.
fn Change.has_moved(self) -> Bool {
  @sample.has_edge or (@was.pending?.is_low is some(was_low) and @sample.is_low != was_low)
}

// Whether a pressed key's pin was seen to stay low since the scan before, settled or not.
fn Change.has_stayed_down(self) -> Bool {
  @was.is_pressed
    and not @was.is_deferred
    and (@was.pending is none or @was.pending?.is_low == true)
    and @sample.is_low == true
    and not @sample.has_edge
}

data Tick { timer: Timer, event: Event? }

// Returns the timer as it is after a successful scan, and what to report of it.
fn Timer.step(self, change: Change, pin: Pin, timing: Timing) -> Tick {
  Change { was, now, elapsed, .. } = change

  // Most keys are released and settled, and have neither time.
  if not now.is_pressed and now.pending is none { return Tick { timer: Timer {}, event: none } }

  var hold = if now.is_pressed { @hold } else { Hold {} }
  if now.is_pressed and change.has_stayed_down() { hold.time += elapsed }
  if now.pending is none {
    event = if is_pressed_and_settled(now) { hold.give(pin, timing) } else { none }
    return Tick { timer: Timer { hold }, event }
  }

  var unrest = @unrest
  event = if was.pending is not none { unrest.grow(change, pin, timing) } else { none }
  Tick { timer: Timer { hold, unrest }, event }
}

pub type Timers { pub readonly timing: Timing, pub readonly keys: [Timer; pin_count] }

pub fn Timers.new(timing: Timing) -> Timers { Timers { timing, keys: [Timer {}; pin_count] } }

// Starts the times of these keys again. A press goes on, so it gets no second long press or stuck
// report.
pub fn Timers.restart(edit self, pins: u16) {
  claim @timing == old @timing
  claim every pin: Pin {
    @keys[pin] == if has_pin(pins, pin) { (old @keys[pin]).restarted() } else { old @keys[pin] }
  }

  for pin in 0..pin_count {
    if has_pin(pins, pin) { @keys[pin] = @keys[pin].restarted() }
  }
}

// Takes in a successful scan, and returns the events that are due, in the order of their pins.
pub fn Timers.advance(
  edit self,
  was: [Key; pin_count],
  now: [Key; pin_count],
  reading: Reading,
  elapsed: Duration,
) -> List<Event> {
  spec start = old self
  claim @timing == old @timing
  claim every pin: Pin {
    @key_scan(start, was, now, reading, elapsed, pin).keeps_time()
  }

  claim every event: Event {
    result.has(event) == @key_scan(start, was, now, reading, elapsed, event.pin()).gives(event)
  }

  claim every event in result { event.is_timed() and is_enabled(event, @timing) }
  claim every later in 0..result.size {
    every earlier in 0..later { result[earlier].pin() < result[later].pin() }
  }

  var events = List<Event>()
  for pin in 0..pin_count {
    invariant every other: Pin {
      if other < pin {
        @key_scan(start, was, now, reading, elapsed, other).keeps_time()
      } else {
        @keys[other] == start.keys[other]
      }
    }

    invariant every event: Event {
      events.has(event)
        == (event.pin() < pin
          and @key_scan(start, was, now, reading, elapsed, event.pin()).gives(event))
    }

    change = Change { was: was[pin], now: now[pin], sample: reading.sample(pin), elapsed }
    tick = @keys[pin].step(change, pin, @timing)
    @keys[pin] = tick.timer
    if tick.event is some(event) { events.push(event) }
  }

  events
}

// One key's part in an `advance` from `start` to this.
pub spec fn Timers.key_scan(
  self,
  start: Timers,
  was: [Key; pin_count],
  now: [Key; pin_count],
  reading: Reading,
  elapsed: Duration,
  pin: Pin,
) -> KeyScan {
  KeyScan {
    pin,
    timing: start.timing,
    reading,
    elapsed,
    was: was[pin],
    now: now[pin],
    before: start.keys[pin],
    after: @keys[pin],
  }
}

// How much longer the key has to be held for this event, if it's pressed and settled, and has that
// to come.
pub spec fn Timers.time_until(self, event: Event, keys: [Key; pin_count]) -> Duration? {
  (key, hold) = (keys[event.pin()], @keys[event.pin()].hold)
  if not key.is_pressed or key.is_owed() { return none }
  (try due_at(event, hold, @timing)) - hold.time
}

// How much longer the keys have to be held until one has an event, or none if no key that's
// pressed and settled has one to come.
pub fn Timers.time_to_next(self, keys: [Key; pin_count]) -> Duration? {
  claim every event: Event {
    if @time_until(event, keys) is some(left) { result is some(time) and time <= left }
  }

  var soonest: Duration? = none
  for pin in 0..pin_count {
    invariant every event: Event {
      if event.pin() < pin and @time_until(event, keys) is some(left) {
        soonest is some(time) and time <= left
      }
    }

    if is_pressed_and_settled(keys[pin]) {
      soonest = sooner(soonest, @keys[pin].hold.time_to_next(pin, @timing))
    }
  }

  soonest
}

fn sooner(first: Duration?, second: Duration?) -> Duration? {
  if first is some(a) and second is some(b) { min(a, b) } else { first else second }
}

// Merges what's read from the expander into the state of all its keys.

must not panic

import ./debounce { Key, Outcome, Sample, Step }

pub const pin_count = 16

pub type Pin = Int where 0 <= it < pin_count

// A blip says that a pin moved, or may have, and came to rest where it was before. That's noise, or
// a tap or a lift that was too short to be confirmed. Those three settle a key, and timers.stet
// gives the others.
pub type Event =
  | pressed(Pin)
  | released(Pin)
  | blip(Pin)
  | long_press(Pin)
  | repeat(Pin)
  | stuck(Pin)
  | chattering(Pin)

pub fn Event.pin(self) -> Pin {
  match self {
    :pressed(pin) | :released(pin) | :blip(pin) => pin
    :long_press(pin) | :repeat(pin) | :stuck(pin) | :chattering(pin) => pin
  }
}

// It comes from timing a key, and doesn't settle it.
pub spec fn Event.is_timed(self) -> Bool { self is not :pressed(_) | :released(_) | :blip(_) }

// The two registers, as they were read between `started` and `ended`. Bit n is for pin n.
// `levels` is none if it couldn't be read.
pub data Reading { edges: u16, levels: u16?, started: MonotonicTime, ended: MonotonicTime }

pub fn Reading.sample(self, pin: Pin) -> Sample {
  Sample {
    is_low: @levels.map(levels => not has_pin(levels, pin)),
    has_edge: has_pin(@edges, pin),
    started: @started,
    ended: @ended,
  }
}

pub fn has_pin(bits: u16, pin: Pin) -> Bool { ((bits >> pin) & 1) == 1 }

// A reading whose edges the expander has forgotten, so that this is the only record of them. The
// only way to be rid of one is `Keypad.merge`.
pub unique type Capture { pub readonly reading: Reading } must finish

pub fn Capture.new(reading: Reading) -> Capture { Capture { reading } }

pub type Keypad {
  pub readonly wired: u16,
  pub readonly on: u16,  // The wired pins whose keys are on.
  pub readonly debounce: Duration,
  pub readonly keys: [Key; pin_count],
}

pub fn Keypad.new(wired: u16, debounce: Duration) -> Keypad {
  Keypad { wired, on: wired, debounce, keys: [Key {}; pin_count] }
}

// Turns on the keys of these pins, and suspends the others. An outage could hide a tap of a key
// that's turned on during it, so that key is owed an event, like those that were on all along.
pub fn Keypad.set_on(edit self, pins: u16, is_in_outage: Bool) {
  claim @wired == old @wired and @on == (pins & @wired) and @debounce == old @debounce
  claim every pin: Pin { @keys[pin] == (old self).switched(pin, @on, is_in_outage) }

  was_on = replace(edit @on, pins & @wired)
  for pin in 0..pin_count {
    if not has_pin(@on, pin) {
      @keys[pin] = @keys[pin].suspend()
    } else if is_in_outage and not has_pin(was_on, pin) {
      @keys[pin].is_deferred = true
    }
  }
}

spec fn Keypad.switched(self, pin: Pin, on: u16, is_in_outage: Bool) -> Key {
  key = @keys[pin]
  if not has_pin(on, pin) { return key.suspend() }
  Key { ..key, is_deferred: key.is_deferred or (is_in_outage and not has_pin(@on, pin)) }
}

// What a reading does to one key. A pin with no key, or whose key is off, is ignored.
pub fn Keypad.step(self, pin: Pin, reading: Reading) -> Step {
  key = @keys[pin]
  if has_pin(@on, pin) { key.step(reading.sample(pin), @debounce) } else { Step { key } }
}

pub spec fn Keypad.gives(self, event: Event, reading: Reading) -> Bool {
  match event {
    :pressed(pin) => @step(pin, reading).outcome == :pressed
    :released(pin) => @step(pin, reading).outcome == :released
    :blip(pin) => @step(pin, reading).outcome == :blip
    :long_press(_) | :repeat(_) | :stuck(_) | :chattering(_) => false
  }
}

// If the key was owed an event, it still is, or it has one.
pub spec fn keeps_owed(was: Key, now: Key, pin: Pin, events: [Event]) -> Bool {
  not was.is_owed() or now.is_owed() or has_event(pin, events)
}

pub spec fn has_event(pin: Pin, events: [Event]) -> Bool {
  events.has(:pressed(pin)) or events.has(:released(pin)) or events.has(:blip(pin))
}

// The key has one press if it went down and one release if it came up, and no others.
pub spec fn reports_change(was_pressed: Bool, is_pressed: Bool, pin: Pin, events: [Event]) -> Bool {
  events.count(each => each == :pressed(pin)) == one_if(is_pressed and not was_pressed)
    and events.count(each => each == :released(pin)) == one_if(was_pressed and not is_pressed)
}

// The key's presses and releases cancel out, apart from one for any change in its state.
pub spec fn accounts_for(was_pressed: Bool, is_pressed: Bool, pin: Pin, events: [Event]) -> Bool {
  events.count(each => each == :pressed(pin)) - events.count(each => each == :released(pin))
    == one_if(is_pressed) - one_if(was_pressed)
}

// Presses, releases and blips go by when their pins came to rest, and timed events follow by pin.
pub spec fn Keypad.comes_before(self, first: Event, second: Event) -> Bool {
  if second.is_timed() {
    not first.is_timed() or first.pin() < second.pin()
  } else {
    not first.is_timed() and @rested_before(first.pin(), second.pin())
  }
}

spec fn Keypad.rested_before(self, first: Pin, second: Pin) -> Bool {
  @keys[first].pending is some(a)
    and @keys[second].pending is some(b)
    and (a.since < b.since or (a.since == b.since and first < second))
}

spec fn one_if(condition: Bool) -> Int {
  if condition { 1 } else { 0 }
}

// An event, and when its pin came to rest.
data Settled { event: Event, since: MonotonicTime }

// Returns the events of the keys that have now settled, in the order in which they came to rest.
pub fn Keypad.merge(edit self, take capture: Capture) -> List<Event> {
  // Each key takes its own step, whatever the others do.
  claim @wired == old @wired and @on == old @on and @debounce == old @debounce
  claim every pin: Pin { @keys[pin] == (old self).step(pin, old capture.reading).key }

  // Each outcome is reported once, and nothing else is.
  claim every event: Event {
    result.count(each => each == event) == one_if((old self).gives(event, old capture.reading))
  }

  claim every event in result { not event.is_timed() and @keys[event.pin()].pending is none }
  claim every pin: Pin { keeps_owed(old @keys[pin], @keys[pin], pin, result) }
  claim every pin: Pin {
    reports_change(old @keys[pin].is_pressed, @keys[pin].is_pressed, pin, result)
  }

  // The events are in the order in which their pins came to rest, and then in the pins' order.
  claim every later in 0..result.size {
    every earlier in 0..later {
      (old self).rested_before(result[earlier].pin(), result[later].pin())
    }
  }

  Capture { reading } = take capture
  var settled = List<Settled>()
  for pin in 0..pin_count {
    invariant @wired == old @wired and @on == old @on and @debounce == old @debounce
    invariant every other: Pin {
      @keys[other]
        == if other < pin { (old self).step(other, reading).key } else { old @keys[other] }
    }

    invariant every event: Event {
      settled.count(each => each.event == event)
        == one_if(event.pin() < pin and (old self).gives(event, reading))
    }

    invariant every each in settled {
      @keys[each.event.pin()].pending is none
        and each.event.pin() < pin
        and (old self).keys[each.event.pin()].pending?.since == each.since
    }

    invariant every later in 0..settled.size {
      every earlier in 0..later { settled[earlier].event.pin() < settled[later].event.pin() }
    }

    step = @step(pin, reading)
    if step.outcome is some(outcome) and @keys[pin].pending is some(pending) {
      settled.push(Settled { event: event_of(outcome, pin), since: pending.since })
    }

    @keys[pin] = step.key
  }

  // A late scan can settle several keys at once, and mustn't swap the digits of a code.
  settled.sort_by(each => each.since)
  settled.map(each => each.event)
}

fn event_of(outcome: Outcome, pin: Pin) -> Event {
  match outcome {
    :pressed => :pressed(pin)
    :released => :released(pin)
    :blip => :blip(pin)
  }
}

// When the pin that has been pending longest came to rest, or none if no key is pending.
pub fn Keypad.oldest_pending(self) -> MonotonicTime? {
  claim every pin: Pin {
    if @keys[pin].pending is some(pending) { result is some(since) and since <= pending.since }
  }

  claim if result is some(since) {
    any pin: Pin { @keys[pin].pending?.since == since }
  }

  @keys.filter_map(key => key.pending?.since).min()
}

// What a scanner's readings so far say about each key. This is only for proofs. It reads the bits
// and times for itself, so that a slip in the code can't change what's claimed of it.

import ../debounce { Key }
import ../keypad { Keypad, Pin, Reading }

pub spec fn is_set(bits: u16, pin: Pin) -> Bool { ((bits >> pin) & 1) == 1 }

// Every reading so far. A key's own history is those from index `on_since[pin]` on, which are the
// ones since it was last turned on.
pub spec data History { readings: List<Reading>, on_since: List<Int> }

pub spec fn empty() -> History {
  History { readings: [], on_since: range_list(0, 16).map(_ => 0) }
}

pub spec fn History.with_reading(self, reading: Reading) -> History {
  History { ..self, readings: @readings + [reading] }
}

// The keys that aren't in `on` have no history of their own yet.
pub spec fn History.only_of(self, on: u16) -> History {
  on_since =
    range_list(0, 16).map(pin => if is_set(on, pin) { @on_since[pin] } else { @readings.size })
  History { ..self, on_since }
}

spec fn saw_level(reading: Reading, pin: Pin, is_low: Bool) -> Bool {
  reading.levels is some(levels) and is_set(levels, pin) != is_low
}

// Reading `first` saw the pin at this level, and none since has seen an edge or the other level.
pub spec fn kept_level(readings: [Reading], pin: Pin, is_low: Bool, first: Int) -> Bool {
  0 <= first < readings.size
    and saw_level(readings[first], pin, is_low)
    and every at in first + 1..readings.size {
      not is_set(readings[at].edges, pin) and not saw_level(readings[at], pin, not is_low)
    }
}

// The pin kept this level for at least `time`, from the end of one reading in its key's history to
// the start of the last.
pub spec fn held_level(
  readings: [Reading],
  on_since: Int,
  pin: Pin,
  is_low: Bool,
  time: Duration,
) -> Bool {
  any first in on_since..readings.size - 1 {
    kept_level(readings, pin, is_low, first)
      and readings[readings.size - 1].started - readings[first].ended >= time
  }
}

// It stands for a time in which any pin may have done anything.
pub spec fn is_blind(reading: Reading) -> Bool {
  reading.edges == 0xffff and reading.levels is none
}

// The clock never went back from one reading to the next. The prover doesn't know that of a Clock.
pub spec fn is_in_order(readings: [Reading]) -> Bool {
  every later in 0..readings.size {
    every earlier in 0..later { readings[earlier].ended <= readings[later].ended }
  }
}

// A key that's pending at a level has been seen to keep it since the time that it gives.
spec fn is_justified(key: Key, pin: Pin, readings: [Reading], on_since: Int) -> Bool {
  if key.pending is some(pending) and pending.is_low is some(is_low) {
    any first in on_since..readings.size {
      kept_level(readings, pin, is_low, first) and pending.since == readings[first].ended
    }
  } else {
    true
  }
}

// If a pin has kept a level since some reading, its key has either settled at that level or been
// pending at it since then, or longer.
spec fn is_current(key: Key, pin: Pin, readings: [Reading], on_since: Int) -> Bool {
  every first in on_since..readings.size {
    every is_low: Bool {
      if kept_level(readings, pin, is_low, first) {
        match key.pending {
          some(pending) => pending.is_low == is_low
            and any at in 0..=first { pending.since == readings[at].ended }
          none => key.is_pressed == is_low
        }
      }
    }
  }
}

// The readings account for the key's state. A key that's off is neither settling nor held.
spec fn explains(readings: [Reading], on_since: Int, on: u16, pin: Pin, key: Key) -> Bool {
  0 <= on_since <= readings.size
    and if is_set(on, pin) {
      is_justified(key, pin, readings, on_since)
        and is_current(key, pin, readings, on_since)
        and (not key.is_deferred or on_since == readings.size)
        and (key.is_deferred or not key.is_pressed or on_since < readings.size)
    } else {
      key.pending is none and (key.is_deferred or not key.is_pressed)
    }
}

pub spec fn History.explains_keys(self, keypad: Keypad) -> Bool {
  @on_since.size == 16 and every pin: Pin {
    explains(@readings, @on_since[pin], keypad.on, pin, keypad.keys[pin])
  }
}

// After a new reading, the key is still accounted for, and has an event only if its pin held.
spec fn steps_soundly(
  keypad: Keypad,
  pin: Pin,
  readings: [Reading],
  on_since: Int,
  reading: Reading,
) -> Bool {
  step = keypad.step(pin, reading)
  explains(readings + [reading], on_since, keypad.on, pin, step.key)
    and (step.outcome is none
      or held_level(readings + [reading], on_since, pin, step.key.is_pressed, keypad.debounce))
}

// A new reading that has the levels settles the key, if its pin has held for long enough.
spec fn steps_promptly(
  keypad: Keypad,
  pin: Pin,
  readings: [Reading],
  on_since: Int,
  reading: Reading,
) -> Bool {
  key = keypad.step(pin, reading).key
  every is_low: Bool {
    if is_set(keypad.on, pin)
        and reading.levels is not none
        and is_in_order(readings + [reading])
        and held_level(readings + [reading], on_since, pin, is_low, keypad.debounce) {
      key.is_pressed == is_low and not key.is_owed()
    }
  }
}

// After one more reading, the readings still account for every key, and it settles just when it
// should.
pub proof fn reading_keeps_keys_explained(keypad: Keypad, history: History, reading: Reading) {
  require history.explains_keys(keypad)
  claim every pin: Pin {
    steps_soundly(keypad, pin, history.readings, history.on_since[pin], reading)
      and steps_promptly(keypad, pin, history.readings, history.on_since[pin], reading)
  }
}

// The key was on for the last two readings, and its pin was seen to stay low from one to the other.
pub spec fn stayed_low(readings: [Reading], on_since: Int, on: u16, pin: Pin) -> Bool {
  is_set(on, pin)
    and on_since <= readings.size - 2
    and kept_level(readings, pin, true, readings.size - 2)
}

// A pressed key's state says whether the last reading saw its pin low.
pub proof fn state_shows_if_pin_stayed_low(keypad: Keypad, history: History, reading: Reading) {
  require history.explains_keys(keypad)
  claim every pin: Pin {
    key = keypad.keys[pin]
    if key.is_pressed and reading.levels is some(levels) {
      stayed_low(history.readings + [reading], history.on_since[pin], keypad.on, pin)
        == (history.readings.last()?.levels is not none
          and not key.is_deferred
          and (key.pending is not some(pending) or pending.is_low == true)
          and not is_set(levels, pin)
          and not is_set(reading.edges, pin))
    }
  }
}

// If a key that's on has kept a level since reading `first`, it has settled at that level unless it
// has been pending since then or longer.
pub proof fn is_in_line(keypad: Keypad, history: History, first: Int) {
  require history.explains_keys(keypad)
  require every pin: Pin { history.on_since[pin] <= first }
  claim every pin: Pin {
    every is_low: Bool {
      if is_in_order(history.readings)
          and is_set(keypad.on, pin)
          and kept_level(history.readings, pin, is_low, first) {
        match keypad.keys[pin].pending {
          some(pending) => pending.since <= history.readings[first].ended
          none => keypad.keys[pin].is_pressed == is_low and not keypad.keys[pin].is_deferred
        }
      }
    }
  }
}

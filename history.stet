// What a scanner's readings so far say about each key. This is only for proofs. It reads the bits
// and times for itself, so that a slip in the code can't change what's claimed of it.

import ./debounce { Key }
import ./keypad { Keypad, Pin, Reading }

pub spec fn is_set(bits: u16, pin: Pin) -> Bool { ((bits >> pin) & 1) == 1 }

// A key's own history is the readings from `first` on, which are those since it was last turned on.
pub spec data Watch { first: Int }

spec fn saw_level(reading: Reading, pin: Pin, is_low: Bool) -> Bool {
  reading.levels is some(levels) and is_set(levels, pin) != is_low
}

// Reading `first` saw the pin at this level, and none since has seen an edge or the other level.
pub spec fn kept_level(readings: [Reading], pin: Pin, is_low: Bool, first: Int) -> Bool {
  0 <= first < readings.size
    and saw_level(readings[first], pin, is_low)
    and every at in first + 1..readings.size {
      not is_set(readings[at].edges, pin) and not saw_level(readings[at], pin, not is_low)
    }
}

// The pin kept this level for at least `time`, from the end of one reading in the watch to the
// start of the last.
pub spec fn held_level(
  readings: [Reading],
  watch: Watch,
  pin: Pin,
  is_low: Bool,
  time: Duration,
) -> Bool {
  any first in watch.first..readings.size - 1 {
    kept_level(readings, pin, is_low, first)
      and readings[readings.size - 1].started - readings[first].ended >= time
  }
}

// It stands for a time in which any pin may have done anything.
pub spec fn is_blind(reading: Reading) -> Bool {
  reading.edges == 0xffff and reading.levels is none
}

// The clock never went back from one reading to the next. The prover doesn't know that of a Clock.
pub spec fn is_in_order(readings: [Reading]) -> Bool {
  every later in 0..readings.size {
    every earlier in 0..later { readings[earlier].ended <= readings[later].ended }
  }
}

// A key that's pending at a level has been seen to keep it since the time that it gives.
spec fn is_justified(key: Key, pin: Pin, readings: [Reading], watch: Watch) -> Bool {
  if key.pending is some(pending) and pending.is_low is some(is_low) {
    any first in watch.first..readings.size {
      kept_level(readings, pin, is_low, first) and pending.since == readings[first].ended
    }
  } else {
    true
  }
}

// If a pin has kept a level since some reading, its key has either settled at that level or been
// pending at it since then, or longer.
spec fn is_current(key: Key, pin: Pin, readings: [Reading], watch: Watch) -> Bool {
  every first in watch.first..readings.size {
    every is_low: Bool {
      if kept_level(readings, pin, is_low, first) {
        match key.pending {
          some(pending) => pending.is_low == is_low
            and any at in 0..=first { pending.since == readings[at].ended }
          none => key.is_pressed == is_low
        }
      }
    }
  }
}

// The readings account for the key's state. A key that's off is neither settling nor held.
pub spec fn explains(readings: [Reading], watch: Watch, on: u16, pin: Pin, key: Key) -> Bool {
  0 <= watch.first <= readings.size
    and if is_set(on, pin) {
      is_justified(key, pin, readings, watch)
        and is_current(key, pin, readings, watch)
        and (not key.is_deferred or watch.first == readings.size)
        and (key.is_deferred or not key.is_pressed or watch.first < readings.size)
    } else {
      key.pending is none and (key.is_deferred or not key.is_pressed)
    }
}

// After a new reading, the key is still accounted for, and has an event only if its pin held.
spec fn steps_soundly(
  keypad: Keypad,
  pin: Pin,
  readings: [Reading],
  watch: Watch,
  reading: Reading,
) -> Bool {
  step = keypad.step(pin, reading)
  explains(readings + [reading], watch, keypad.on, pin, step.key)
    and (step.outcome is none
      or held_level(readings + [reading], watch, pin, step.key.is_pressed, keypad.debounce))
}

// A new reading that has the levels settles the key, if its pin has held for long enough.
spec fn steps_promptly(
  keypad: Keypad,
  pin: Pin,
  readings: [Reading],
  watch: Watch,
  reading: Reading,
) -> Bool {
  key = keypad.step(pin, reading).key
  every is_low: Bool {
    if is_set(keypad.on, pin)
        and reading.levels is not none
        and is_in_order(readings + [reading])
        and held_level(readings + [reading], watch, pin, is_low, keypad.debounce) {
      key.is_pressed == is_low and not key.is_owed()
    }
  }
}

pub proof fn add_reading(keypad: Keypad, readings: [Reading], watches: [Watch], reading: Reading) {
  require watches.size == 16
  require every pin: Pin {
    explains(readings, watches[pin], keypad.on, pin, keypad.keys[pin])
  }

  claim every pin: Pin {
    steps_soundly(keypad, pin, readings, watches[pin], reading)
      and steps_promptly(keypad, pin, readings, watches[pin], reading)
  }
}

// The key was on for the last two readings, and its pin was seen to stay low from one to the other.
pub spec fn stayed_low(readings: [Reading], watch: Watch, on: u16, pin: Pin) -> Bool {
  is_set(on, pin)
    and watch.first <= readings.size - 2
    and kept_level(readings, pin, true, readings.size - 2)
}

// A pressed key's state says whether the last reading saw its pin low.
pub proof fn add_levels(keypad: Keypad, readings: [Reading], watches: [Watch], reading: Reading) {
  require watches.size == 16
  require every pin: Pin {
    explains(readings, watches[pin], keypad.on, pin, keypad.keys[pin])
  }

  claim every pin: Pin {
    key = keypad.keys[pin]
    if key.is_pressed and reading.levels is some(levels) {
      stayed_low(readings + [reading], watches[pin], keypad.on, pin)
        == (readings.last()?.levels is not none
          and not key.is_deferred
          and (key.pending is not some(pending) or pending.is_low == true)
          and not is_set(levels, pin)
          and not is_set(reading.edges, pin))
    }
  }
}

// If a key that's on has kept a level since reading `first`, it has settled at that level unless it
// has been pending since then or longer.
pub proof fn is_in_line(keypad: Keypad, readings: [Reading], watches: [Watch], first: Int) {
  require watches.size == 16
  require every pin: Pin {
    watches[pin].first <= first
      and explains(readings, watches[pin], keypad.on, pin, keypad.keys[pin])
  }

  claim every pin: Pin {
    every is_low: Bool {
      if is_in_order(readings)
          and is_set(keypad.on, pin)
          and kept_level(readings, pin, is_low, first) {
        match keypad.keys[pin].pending {
          some(pending) => pending.since <= readings[first].ended
          none => keypad.keys[pin].is_pressed == is_low and not keypad.keys[pin].is_deferred
        }
      }
    }
  }
}

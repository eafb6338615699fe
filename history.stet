// What a scanner's readings so far say about each key. This is only for proofs. It reads the bits
// and times for itself, so that a slip in the code can't change what's claimed of it.

import ./debounce { Key }
import ./keypad { Keypad, Pin, Reading }

pub spec fn is_set(bits: u16, pin: Pin) -> Bool { ((bits >> pin) & 1) == 1 }

spec fn saw_level(reading: Reading, pin: Pin, is_low: Bool) -> Bool {
  reading.levels is some(levels) and is_set(levels, pin) != is_low
}

// Reading `first` saw the pin at this level, and none since has seen an edge or the other level.
pub spec fn kept_level(readings: [Reading], pin: Pin, is_low: Bool, first: Int) -> Bool {
  0 <= first < readings.size
    and saw_level(readings[first], pin, is_low)
    and every at in first + 1..readings.size {
      not is_set(readings[at].edges, pin) and not saw_level(readings[at], pin, not is_low)
    }
}

// The pin kept this level for at least `time`, from the end of one reading to the start of the
// last.
pub spec fn held_level(readings: [Reading], pin: Pin, is_low: Bool, time: Duration) -> Bool {
  any first in 0..readings.size - 1 {
    kept_level(readings, pin, is_low, first)
      and readings[readings.size - 1].started - readings[first].ended >= time
  }
}

// A key that's pending at a level has been seen to keep it since the time that it gives.
spec fn is_justified(key: Key, pin: Pin, readings: [Reading]) -> Bool {
  if key.pending is some(pending) and pending.is_low is some(is_low) {
    any first in 0..readings.size {
      kept_level(readings, pin, is_low, first) and pending.since == readings[first].ended
    }
  } else {
    true
  }
}

// The readings account for the key's state. A pin with no key stays as it began.
pub spec fn explains(readings: [Reading], wired: u16, pin: Pin, key: Key) -> Bool {
  if is_set(wired, pin) {
    is_justified(key, pin, readings)
  } else {
    not key.is_pressed and key.pending is none
  }
}

// What holds of the step that each key takes for a new reading.
spec fn steps_soundly(keypad: Keypad, pin: Pin, readings: [Reading], reading: Reading) -> Bool {
  step = keypad.step(pin, reading)
  explains(readings + [reading], keypad.wired, pin, step.key)
    and (step.outcome is none
      or held_level(readings + [reading], pin, step.key.is_pressed, keypad.debounce))
}

pub proof fn add_reading(keypad: Keypad, readings: [Reading], reading: Reading) {
  require every pin: Pin { explains(readings, keypad.wired, pin, keypad.keys[pin]) }
  claim every pin: Pin { steps_soundly(keypad, pin, readings, reading) } by {
    add_reading_to_key(keypad, pin, readings, reading)
  }
}

proof fn add_reading_to_key(keypad: Keypad, pin: Pin, readings: [Reading], reading: Reading) {
  require explains(readings, keypad.wired, pin, keypad.keys[pin])
  claim steps_soundly(keypad, pin, readings, reading)
}

// Rules about a key's whole history. These functions are only here to be proved. Each makes the
// same steps that `Keypad.merge` is proved to make for every key.

import ./debounce { Key, Outcome, Sample }

// The pin was read as low in scan `first`, and no scan after it, up to `last`, saw it move.
spec fn stayed_low(samples: [Sample], first: Int, last: Int) -> Bool {
  0 <= first <= last < samples.size
    and samples[first].is_low == true
    and every at in first + 1..=last { not samples[at].has_edge and samples[at].is_low != false }
}

// Runs a new key through any scans, and returns the outcome of each.
pub fn outcomes(samples: [Sample], debounce: Duration) -> List<Outcome?> {
  claim result.size == samples.size

  // A press comes only after the pin has stayed low for the debounce time.
  claim every last in 0..samples.size {
    if result[last] == :pressed {
      any first in 0..last {
        stayed_low(samples, first, last)
          and samples[last].started - samples[first].ended >= debounce
      }
    }
  }

  var key = Key {}, found = List<Outcome?>()
  spec var rested = 0
  for at, sample in samples {
    invariant if key.pending is some(pending) and pending.is_low == true {
      stayed_low(samples, rested, at - 1) and pending.since == samples[rested].ended
    }

    step = key.step(sample, debounce)
    if step.key != key or sample.has_edge {
      spec rested = at
    }

    key = step.key
    found.push(step.outcome)
  }

  found
}

// Whatever a key's state was, a scan and a quiet one a debounce time later leave it as its pin is.
// The scans between them, which other keys may cause, don't delay that.
pub fn catches_up(
  start: Key,
  first: Sample,
  between: [Sample],
  last: Sample,
  debounce: Duration,
) -> Key {
  require first.is_low is not none
  require start.pending is not some(pending) or pending.since <= first.ended
  require between.all(sample => not sample.has_edge and sample.is_low == first.is_low)
  require not last.has_edge and last.is_low == first.is_low
  require last.started - first.ended >= debounce
  claim result.pending is none and first.is_low == result.is_pressed

  var key = start.step(first, debounce).key
  for sample in between {
    // The key has either settled at the pin's level, or been pending at it since the first scan.
    invariant match key.pending {
      some(pending) => pending.is_low == first.is_low and pending.since <= first.ended
      none => first.is_low == key.is_pressed
    }

    key = key.step(sample, debounce).key
  }

  key.step(last, debounce).key
}

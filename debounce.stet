// Debounces one key. Nothing here touches the bus or the clock.

must not panic

// What one scan learned about one pin. The registers were read between `started` and `ended`.
pub data Sample {
  is_low: Bool?,   // It's none if the level couldn't be read.
  has_edge: Bool,  // The pin may have changed since the scan before.
  started: MonotonicTime,
  ended: MonotonicTime,
}

// How a key's edges turned out, once its pin had kept still for the debounce time.
pub type Outcome = pressed | released | blip

// Edges that haven't been reported yet. The pin has been seen at this level ever since `since`. A
// level that wasn't read is never guessed, since an edge between two later reads could confirm it.
pub data Pending { is_low: Bool?, since: MonotonicTime }

// A key is owed an event in one of two ways. It's pending while its debounce time runs, and
// deferred while that can't start.
pub data Key {
  is_pressed: Bool = false,
  pending: Pending? = none,

  // It's owed a press, a release or a blip, but nothing is known of its pin and nothing is being
  // timed. Its next sample counts as an edge.
  is_deferred: Bool = false,
}

// It's pending or deferred, so it has a press, a release or a blip to come.
pub spec fn Key.is_owed(self) -> Bool { @pending is not none or @is_deferred }

// Returns the key as it has to be kept while it gets no samples. One that's released and settled is
// as good as new. Any other can't start afresh, since that would lose its edge or its release.
pub fn Key.suspend(self) -> Key {
  Key { is_pressed: @is_pressed, is_deferred: @is_deferred or @is_pressed or @pending is not none }
}

pub data Step { key: Key, outcome: Outcome? = none }

// Returns the key as it is after a sample, and what to report of it.
pub fn Key.step(self, sample: Sample, debounce: Duration) -> Step {
  // An edge becomes pending, and what's pending stays so until it's reported.
  claim if sample.has_edge or @is_deferred { result.key.pending is not none }
  claim if @pending is not none { result.key.pending is not none or result.outcome is not none }

  // The reported state changes exactly when a press or a release says so.
  claim (result.outcome == :pressed) == (not @is_pressed and result.key.is_pressed)
  claim (result.outcome == :released) == (@is_pressed and not result.key.is_pressed)

  // A level can differ with no edge, if the pin moved after the capture was read, or the key is
  // held down from the start.
  was_low = if @pending is some(pending) { pending.is_low } else { some(@is_pressed) }
  if sample.has_edge or @is_deferred or (sample.is_low is not none and sample.is_low != was_low) {
    // The edge may have come at any time until the scan ended.
    restarted = Pending { is_low: sample.is_low, since: sample.ended }
    return Step { key: Key { is_pressed: @is_pressed, pending: restarted } }
  }

  // The pin is only known to have kept still until the scan started.
  if @pending is some(pending)
      and sample.is_low is some(is_low)
      and sample.started - pending.since >= debounce {
    return Step { key: Key { is_pressed: is_low }, outcome: outcome_of(@is_pressed, is_low) }
  }

  Step { key: self }
}

table outcome_of(was_pressed: Bool, is_low: Bool) -> Outcome {
  false | true  => :pressed
  true  | false => :released
  _     | _     => :blip
}

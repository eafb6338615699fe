// The transfers of one scan. Nothing here knows the keys' state.

part of keyscan

// The edges that a failed transfer counts as. The expander may have lost power, and then it forgets
// what it had captured and latches nothing. A transfer that's cut short has failed too, since a
// dead bus can hang for longer than the caller will wait.
const every_edge: u16 = 0xffff

// Writes the interrupt mask if it's given one, and then reads both registers. Reading the capture
// clears it, so this can't fail. It returns any error beside a capture that stands for the edges
// that may have been hidden.
fn take_reading(mask: u16?) -> (Capture, ScanError?) {
  // After any write, it reads the clock, the capture, the levels and the clock again, in that
  // order. So however long each transfer takes, both registers were read between the reading's two
  // times. One that failed has just the time of its end.
  claim before Expander.write_interrupt_mask(_) { Clock.monotonic never called } except [Expander]
  claim before Expander.read_capture() {
    Clock.monotonic.calls.size == 1 and Expander.read_capture never called
  } except [Expander]

  claim before Expander.read_levels() {
    Clock.monotonic.calls.size == 1
      and Expander.read_capture returned _
      and Expander.read_levels never called
  } except [Expander]

  claim Clock.monotonic.calls.size == 1 + Expander.read_capture.calls.size except [Expander]
  claim Clock.monotonic.calls.last()?.result == result.0.reading.ended except [Expander]
  claim if result.1 is none {
    Clock.monotonic.calls.first()?.result == result.0.reading.started
  } else {
    result.0.reading.started == result.0.reading.ended
  } except [Expander]

  claim is_as_answered(result.0.reading) except [Expander]

  // It gives an error exactly when a transfer goes wrong, and says how.
  claim (result.1 is none) == (result.0.reading.levels is not none)
  claim (result.1 == :bus_failed) == has_bus_fault() except [Expander]
  claim (result.1 == :timed_out) == has_timeout() except [Expander]
  claim (result.1 == :canceled) == has_cancel() except [Expander]

  // It writes the mask just if it's given one.
  claim match mask {
    some(pins) => Expander.write_interrupt_mask called
      and (result.1 is not none or Expander.write_interrupt_mask(pins) returned :done)
    none => Expander.write_interrupt_mask never called
  } except [Expander]

  reading = {
    if mask is some(pins) { write_mask(pins) }
    read_registers()
  } catch reason {
    now = Clock.monotonic()
    return (Capture(Reading { edges: every_edge, levels: none, started: now, ended: now }), reason)
  }

  (Capture(reading), none)
}

fn write_mask(pins: u16) fails ScanError {
  answer = Expander.write_interrupt_mask(pins)
  if answer is not :done { fail error_for(answer is :timed_out, answer is :canceled) }
}

fn read_registers() -> Reading fails ScanError {
  started = Clock.monotonic()

  // The capture comes first. A pin that moves between the two reads then has its edge in the next
  // capture and raises an interrupt. The other way round, a stale level would delay its key.
  first = Expander.read_capture()
  :value(edges) = first else fail error_for(first is :timed_out, first is :canceled)
  second = Expander.read_levels()
  :value(levels) = second else fail error_for(second is :timed_out, second is :canceled)
  Reading { edges, levels, started, ended: Clock.monotonic() }
}

// The error for a call that went wrong. Each operation's answers are a type of their own, so this
// can't take the answer itself.
table error_for(is_timed_out: Bool, is_canceled: Bool) -> ScanError {
  true  | _     => :timed_out
  false | true  => :canceled
  false | false => :bus_failed
}

// The terms that the scanner's rules share. This is only for proofs.

part of keyscan

spec fn Scanner.is_owed(self, pin: Pin) -> Bool { @keypad.keys[pin].is_owed() }

spec fn Scanner.is_settled(self, pin: Pin, is_low: Bool) -> Bool {
  @is_pressed(pin) == is_low and not @is_owed(pin)
}

spec fn Scanner.held_time(self, pin: Pin) -> Duration { @timers.keys[pin].hold.time }

spec fn Scanner.due_at(self, event: Event) -> Duration? {
  timed_rules.due_at(event, @timers.keys[event.pin()].hold, @timers.timing)
}

// The last scan succeeded.
spec fn Scanner.has_succeeded(self) -> Bool { @schedule.last_scan is :succeeded(_) }

// When the last scan began, if it succeeded.
spec fn Scanner.last_began(self) -> MonotonicTime? {
  if @schedule.last_scan is :succeeded(success) { success.began } else { none }
}

// When the last scan that wrote the mask began, or none if a scan has failed or the keys that are
// on have changed since.
spec fn Scanner.mask_written(self) -> MonotonicTime? {
  if @schedule.last_scan is :succeeded(success) { success.mask_written } else { none }
}

// The history has one more reading, which has the levels and ended during this call.
spec fn Scanner.adds_reading_to(self, earlier: [Reading]) -> Bool {
  @history.readings.size == earlier.size + 1
    and earlier.is_prefix_of(@history.readings)
    and @history.readings[earlier.size].levels is not none
    and any Clock.monotonic() returned now { now == @history.readings[earlier.size].ended }
}

spec fn may_have_edge(answer: Expander.read_capture, pin: Pin) -> Bool {
  if answer is :value(edges) { is_set(edges, pin) } else { true }
}

// The reading has the expander's answers. If any transfer went wrong, it has an edge on every pin
// and no levels.
spec fn is_as_answered(reading: Reading) -> Bool {
  match reading.levels {
    some(levels) => not has_failed_transfer()
      and Expander.read_capture returned _
      and (every Expander.read_capture() returned answer { answer == :value(reading.edges) })
      and any Expander.read_levels() returned :value(bits) { bits == levels }
    none => has_failed_transfer()
      and reading.edges == 0xffff
      and not Expander.read_levels returned :value(_)
  }
}

// Some transfer ended without its answer, whatever the reason.
spec fn has_failed_transfer() -> Bool {
  (any Expander.read_capture() returned answer { answer is not :value(_) })
    or (any Expander.read_levels() returned answer { answer is not :value(_) })
    or any Expander.write_interrupt_mask(_) returned answer { answer is not :done }
}

spec fn has_bus_fault() -> Bool {
  Expander.read_capture returned :failed | :malformed
    or Expander.read_levels returned :failed | :malformed
    or Expander.write_interrupt_mask returned :failed | :malformed
    or any Expander.wait_for_interrupt(limit) returned :malformed { limit > 0s }
}

spec fn has_timeout() -> Bool {
  Expander.read_capture returned :timed_out
    or Expander.read_levels returned :timed_out
    or Expander.write_interrupt_mask returned :timed_out
    or Expander.wait_for_interrupt returned :timed_out
    or Scanner.put_off_scan returned :timed_out
}

spec fn has_cancel() -> Bool {
  Expander.read_capture returned :canceled
    or Expander.read_levels returned :canceled
    or Expander.write_interrupt_mask returned :canceled
    or Expander.wait_for_interrupt returned :canceled
    or Scanner.put_off_scan returned :canceled
}

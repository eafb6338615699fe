// The rules that `Scanner.scan` claims, in the same order. This is only for proofs. In each,
// `start` is the scanner before the scan, `self` is the scanner after it, and `events` is what it
// returned.

part of keyscan

// The mask is written if this is the first scan, follows a failure or a change of the keys that are
// on, or begins a second or more after the last that wrote it. No other scan writes it.
spec fn Scanner.keeps_mask_fresh(self, start: Scanner, has_failed: Bool) -> Bool {
  scan_began() is some(began)
    and if start.mask_written() is not some(written) or began - written >= 1s {
      Expander.write_interrupt_mask called
        and (has_failed
          or (@mask_written() == began
            and Expander.write_interrupt_mask(start.keypad.on) returned :done))
    } else {
      Expander.write_interrupt_mask never called
        and (has_failed or @mask_written() == start.mask_written())
    }
}

// A scan begins by reading the clock.
spec fn scan_began() -> MonotonicTime? { Clock.monotonic.calls.first()?.result }

// The history has gained just the reading that was taken.
spec fn Scanner.records_reading(self, start: Scanner) -> Bool {
  every take_reading(_) returned taken {
    @history.readings == start.history.readings + [taken.0.reading]
  }
}

// A key that's on and has an edge read is then owed an event.
spec fn Scanner.owes_for_edges_read(self, start: Scanner) -> Bool {
  every Expander.read_capture() returned answer {
    every pin: Pin {
      if is_set(start.keypad.on, pin) and may_have_edge(answer, pin) { @is_owed(pin) }
    }
  }
}

// A key that was owed an event still is, unless this scan reports it.
spec fn Scanner.keeps_or_reports_owed(self, start: Scanner, events: [Event]) -> Bool {
  every pin: Pin {
    keypad.keeps_owed(start.keypad.keys[pin], @keypad.keys[pin], pin, events)
  }
}

// A key's state changes exactly when one event says so, so presses and releases alternate.
spec fn Scanner.reports_each_change(self, start: Scanner, events: [Event]) -> Bool {
  every pin: Pin {
    keypad.reports_change(start.is_pressed(pin), @is_pressed(pin), pin, events)
  }
}

// A key is never pressed by a scan that saw its pin high or moving.
spec fn Scanner.presses_only_still_keys(self, start: Scanner) -> Bool {
  every pin: Pin {
    if @is_pressed(pin) and not start.is_pressed(pin) { has_read_low_and_still(pin) }
  }
}

spec fn has_read_low_and_still(pin: Pin) -> Bool {
  (any Expander.read_levels() returned :value(levels) { not is_set(levels, pin) })
    and any Expander.read_capture() returned :value(edges) { not is_set(edges, pin) }
}

// A key settles only once its pin has kept the reported level for the debounce time.
spec fn Scanner.settles_only_after_debounce(self, events: [Event]) -> Bool {
  every event in events {
    event.is_timed() or @has_held_level(event.pin(), @is_pressed(event.pin()))
  }
}

// And once it has, the key is reported as its pin is, whatever the other pins do.
spec fn Scanner.settles_once_debounced(self) -> Bool {
  every pin: Pin {
    every is_low: Bool {
      if is_set(@keypad.on, pin) and @has_held_level(pin, is_low) { @is_settled(pin, is_low) }
    }
  }
}

// The pin has been seen to keep this level for the debounce time, since its key was last turned on.
spec fn Scanner.has_held_level(self, pin: Pin, is_low: Bool) -> Bool {
  held_level(@history.readings, @history.on_since[pin], pin, is_low, @keypad.debounce)
}

// Presses, releases and blips are in the order in which their pins came to rest, and then in the
// pins' order. The timed events follow in the pins' order, so each key has at most one.
spec fn are_in_order(start: Scanner, events: [Event]) -> Bool {
  every later in 0..events.size {
    every earlier in 0..later { start.keypad.comes_before(events[earlier], events[later]) }
  }
}

// Nothing that's read or fails changes a key that's off.
spec fn Scanner.leaves_off_keys_alone(self, start: Scanner) -> Bool {
  every pin: Pin {
    is_set(@keypad.on, pin)
      or (@keypad.keys[pin] == start.keypad.keys[pin]
        and @timers.keys[pin] == start.timers.keys[pin])
  }
}

// Each key's times grow by the rules, and a timed event is given exactly when it's due.
spec fn Scanner.follows_timed_rules(self, start: Scanner, events: [Event]) -> Bool {
  scan_began() is some(began)
    and @history.readings.last() is some(reading)
    and @last_began() == began
    and (every pin: Pin { @key_scan(start, began, reading, pin).keeps_time() })
    and every event: Event {
      if event.is_timed() {
        events.has(event) == @key_scan(start, began, reading, event.pin()).gives(event)
      }
    }
}

// One key's part in a successful scan from `start` to this. No time counts if the one before
// failed.
spec fn Scanner.key_scan(
  self,
  start: Scanner,
  began: MonotonicTime,
  reading: Reading,
  pin: Pin,
) -> KeyScan {
  elapsed = if start.last_began() is some(began_before) { began - began_before } else { 0s }
  @timers.key_scan(start.timers, start.keypad.keys, @keypad.keys, reading, elapsed, pin)
}

// By the readings alone: a pressed key's held time grows by the time since the scan before, just if
// it was on for both, and its pin was seen to stay low from one to the other.
spec fn Scanner.counts_time_seen_low(self, start: Scanner) -> Bool {
  every pin: Pin {
    if @is_pressed(pin) {
      has_stayed_low = start.is_pressed(pin)
        and history.stayed_low(@history.readings, @history.on_since[pin], @keypad.on, pin)

      if has_stayed_low {
        @last_began() is some(began)
          and start.last_began() is some(began_before)
          and @held_time(pin) == start.held_time(pin) + (began - began_before)
      } else {
        @held_time(pin) == start.held_time(pin)
      }
    }
  }
}

// A key is stuck from that report until its release, and chattering from that one until it settles.
spec fn Scanner.tracks_faulty_keys(self, start: Scanner, events: [Event]) -> Bool {
  every pin: Pin {
    @is_stuck(pin)
        == (events.has(:stuck(pin)) or (start.is_stuck(pin) and not events.has(:released(pin))))
      and @is_chattering(pin)
        == (events.has(:chattering(pin))
          or (start.is_chattering(pin) and not keypad.has_event(pin, events)))
  }
}

// Nothing repeats once the finger has lifted, or is reported as held before its press or after it's
// stuck.
spec fn Scanner.reports_holds_only_in_a_press(self, start: Scanner, events: [Event]) -> Bool {
  every event in events {
    if event is :long_press(pin) | :repeat(pin) | :stuck(pin) {
      start.is_pressed(pin)
        and @is_pressed(pin)
        and not start.is_stuck(pin)
        and has_read_low_and_still(pin)
    }
  }
}

// Each key that's on and owed an event is pending, and a scan is due as soon as it could settle.
spec fn Scanner.is_due_for_debounce(self) -> Bool {
  every pin: Pin {
    if @keypad.keys[pin].pending is some(pending) {
      @next_scan <= pending.since + @keypad.debounce
    } else {
      not (is_set(@keypad.on, pin) and @is_owed(pin))
    }
  }
}

// A scan is due as soon as any settled key's long press, repeat or stuck report is.
spec fn Scanner.is_due_for_timed_events(self) -> Bool {
  every event: Event {
    if @timers.time_until(event, @keypad.keys) is some(left) {
      @last_began() is some(began) and @next_scan <= began + left
    }
  }
}

// However a scan fails, it may have met an outage. Every key that's on is then owed a press, a
// release or a blip, and the blind reading rules one out until the bus has worked for the debounce
// time.
spec fn Scanner.counts_an_outage(self, start: Scanner) -> Bool {
  earlier = start.history.readings
  @schedule.last_scan is :failed(_)
    and @history.readings.size == earlier.size + 1
    and earlier.is_prefix_of(@history.readings)
    and history.is_blind(@history.readings[earlier.size])
    and every pin: Pin { not is_set(@keypad.on, pin) or @is_owed(pin) }
}

spec fn Scanner.settles_no_key(self, start: Scanner) -> Bool {
  every pin: Pin {
    @is_pressed(pin) == start.is_pressed(pin) and (@is_owed(pin) or not start.is_owed(pin))
  }
}

// One failure doesn't leave the keypad deaf, and no run of them has the bus tried in a tight loop.
spec fn Scanner.is_due_for_retry(self, start: Scanner) -> Bool {
  soonest = min(5ms, start.schedule.poll_interval)
  scan_began() is some(began)
    and @next_scan >= began + soonest
    and (not start.has_succeeded() or @next_scan == began + soonest)
}

// Only the first list settles keys, and only the second has timed events.
proof fn join_keeps_kinds_apart(settled: [Event], timed: [Event]) {
  require every event in settled { not event.is_timed() }
  require every event in timed { event.is_timed() }
  claim every event: Event {
    (settled + timed).has(event)
      == if event.is_timed() { timed.has(event) } else { settled.has(event) }
  }
}

// The rules that `Scanner.poll` claims. This is only for proofs.

part of keyscan

spec fn reported(calls: [CallOf<report_one>]) -> [Event] { calls.filter_map(call => call.result) }

spec fn scanned(calls: [CallOf<Scanner.scan>]) -> [Event] {
  calls.flat_map(call => call.result else [])
}

// Each key that was owed an event at the start, or has had an edge read since, still is or has had
// one reported. So has each whose edge a failed transfer may have hidden.
spec fn Scanner.has_kept_edges(self, start: Keypad) -> Bool {
  every pin: Pin {
    if start.keys[pin].is_owed() or (is_set(start.on, pin) and may_have_moved(pin)) {
      @is_owed(pin) or keypad.has_event(pin, reported(report_one.calls))
    }
  }
}

spec fn may_have_moved(pin: Pin) -> Bool {
  has_failed_transfer()
    or any Expander.read_capture() returned answer { may_have_edge(answer, pin) }
}

spec fn Scanner.has_reported_changes(self, start: Keypad) -> Bool {
  events = reported(report_one.calls)
  every pin: Pin {
    keypad.accounts_for(start.keys[pin].is_pressed, @is_pressed(pin), pin, events)
  }
}

// A scan at `time` is no later than it was `due`, or else within `interval` of this call's scans.
spec fn is_on_time(time: MonotonicTime, due: MonotonicTime, interval: Duration) -> Bool {
  time <= due
    or (Scanner.scan called and any Clock.monotonic() returned now { time <= now + interval })
}

// At some point of this call, `time` hadn't come yet.
spec fn was_before(time: MonotonicTime) -> Bool {
  any Clock.monotonic() returned now { now < time }
}

// The clock didn't go back during this call.
spec fn is_clock_steady() -> Bool {
  after Clock.monotonic() returned earlier {
    every Clock.monotonic() returned later { earlier <= later }
  }
}

// Each key that's on, and whose pin has kept still from reading `first` on, is reported as that is.
spec fn Scanner.is_in_line_since(self, first: Int) -> Bool {
  every pin: Pin {
    every is_low: Bool {
      if is_set(@keypad.on, pin) and kept_level(@history.readings, pin, is_low, first) {
        @is_settled(pin, is_low)
      }
    }
  }
}

// The rules that `Scanner.set_keys_on` claims. This is only for proofs. In each, `start` is the
// scanner before the call, and `self` is the scanner after it.

part of keyscan

// The next scan writes the mask, and is due at once unless it's a retry.
spec fn Scanner.is_due_for_mask(self, start: Scanner) -> Bool {
  @mask_written() is none
    and @next_scan
      == if start.has_succeeded() { MonotonicTime.distant_past() } else { start.next_scan }
}

// All that the keys' times and the retry are worked out from is left alone.
spec fn Scanner.keeps_last_scan(self, start: Scanner) -> Bool {
  @history.readings == start.history.readings and match start.schedule.last_scan {
    :succeeded(success) => @last_began() == success.began
    last_scan => @schedule.last_scan == last_scan
  }
}

// No edge is lost, and no key is pressed or released without an event.
spec fn Scanner.keeps_each_press_and_edge(self, start: Scanner) -> Bool {
  every pin: Pin {
    @is_pressed(pin) == start.is_pressed(pin)
      and @is_stuck(pin) == start.is_stuck(pin)
      and (@is_owed(pin) or not start.is_owed(pin))
  }
}

// No key gains a second long press, or loses one that it has to come.
spec fn Scanner.keeps_long_presses(self, start: Scanner) -> Bool {
  every pin: Pin { @due_at(:long_press(pin)) == start.due_at(:long_press(pin)) }
}

spec fn Scanner.follows_switch(self, start: Scanner, pin: Pin) -> Bool {
  if not is_set(@keypad.on, pin) {
    @is_suspended(start, pin)
  } else if is_set(start.keypad.on, pin) {
    @is_left_alone(start, pin)
  } else {
    @starts_afresh(start, pin) and @is_timed_afresh(pin)
  }
}

// A key that's off is owed an event just if it was already, or is pressed.
spec fn Scanner.is_suspended(self, start: Scanner, pin: Pin) -> Bool {
  @is_owed(pin) == (start.is_owed(pin) or @is_pressed(pin)) and not @is_chattering(pin)
}

// One that stays on keeps its state, its times and its history.
spec fn Scanner.is_left_alone(self, start: Scanner, pin: Pin) -> Bool {
  @keypad.keys[pin] == start.keypad.keys[pin]
    and @timers.keys[pin] == start.timers.keys[pin]
    and @history.on_since[pin] == start.history.on_since[pin]
}

// One that's turned on has no history, so nothing that its pin did before can press it. It's as
// good as new, unless it's owed an event from before or for an outage.
spec fn Scanner.starts_afresh(self, start: Scanner, pin: Pin) -> Bool {
  @history.on_since[pin] == @history.readings.size
    and if start.is_owed(pin) or @schedule.last_scan is :failed(_) {
      @is_owed(pin)
    } else {
      @keypad.keys[pin] == Key {} and @timers.keys[pin] == timers.Timer {}
    }
}

// The finger on it may be a new one, so it has no held time, and any repeat waits for its delay.
spec fn Scanner.is_timed_afresh(self, pin: Pin) -> Bool {
  @held_time(pin) == 0s
    and if @due_at(:repeat(pin)) is some(due) { due == @timers.timing.repeat?.delay }
}

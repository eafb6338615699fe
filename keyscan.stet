// Scans the keys behind a serial I/O expander, debounces them, and reports presses and releases.
//
// This file has the public calls and their claims. A claim with `except [Expander]` is about the
// scanner's own calls. That leaves a board's provider free to make others, such as to read the
// clock.

pub module

must not panic

part bus, polling, rules/poll_rules, rules/scan_rules, rules/switch_rules, rules/terms

import tasks
import ./debounce { Key }
import ./keypad { Capture, Keypad, Reading }
import ./rules/history { History, held_level, is_in_order, is_set, kept_level }
import ./rules/timed_rules { KeyScan }
import ./schedule { Schedule }
import ./timers { Timers, Timing }

// One of the expander's pins, from 0 to 15.
pub type Pin = keypad.Pin

// `:pressed(pin)`, `:released(pin)` or `:blip(pin)`. A blip says that a pin moved, or may have, and
// came to rest where it was before.
//
// `:long_press(pin)`, `:repeat(pin)`, `:stuck(pin)` and `:chattering(pin)` are the timed events.
// Each comes only if its setting is on.
pub type Event = keypad.Event

// The bus to one expander, which your board provides. Bit n of each register is for pin n.
//
// A provider returns `:failed` if a transfer goes wrong or takes too long. However a call ends, its
// transfer has to be over by then, and a provider must never retry `read_capture` by itself. The
// edges that were cleared would otherwise be lost without the scanner knowing.
pub port Expander {
  // A bit is set if its pin is high. The pins are pulled up, and a key pulls its pin low.
  read_levels() within forever -> value(u16) | failed

  // A bit is set if its pin has changed since the last read. Reading clears the register.
  read_capture() within forever -> value(u16) | failed

  // Chooses the pins whose captured edges raise the interrupt. At power-on there are none.
  write_interrupt_mask(pins: u16) within forever -> done | failed

  // Waits until the expander raises an interrupt, or returns `:no_interrupt` once `limit` has
  // passed. A board with no interrupt line just sleeps. It's safe to miss an interrupt, or to
  // return early without one.
  wait_for_interrupt(limit: Duration) within forever -> interrupt | no_interrupt
}

// Reading the capture clears it, so it's only read for a call that always returns a Capture.
claim never uses Expander.read_capture except [take_reading]

pub type DebounceTime = Duration where it >= 0s
pub type PollInterval = Duration where it > 0s
pub type PositiveTime = timers.PositiveTime

// `Repeat { pins, delay, interval }`. Bit n of `pins` is set if the key on pin n repeats. It first
// does so once it has been held for `delay`, and then after each further `interval`.
pub type Repeat = timers.Repeat

pub data Settings {
  pins: u16 = 0xffff,  // Bit n is set if pin n has a key.
  debounce: DebounceTime = 20ms,
  poll_interval: PollInterval = 30ms,  // The longest time from one scan to the next.

  // How long a key has to be held for a long press. A key that repeats gets none.
  long_press_time: PositiveTime? = none,
  repeat: Repeat? = none,

  // How long a key has to be held to be stuck. It then gets no long press or repeat in that press.
  stuck_time: PositiveTime? = none,

  // How long a key has to be unsettled before another move means that it's chattering.
  chatter_time: PositiveTime? = none,
}

// The scanner can still be used after any of these, and has lost no edge.
pub type ScanError = bus_failed | timed_out | canceled

ScanError is Shown {
  fn text(self) -> Text {
    match self {
      :bus_failed => "a transfer to the key expander failed"
      :timed_out => "the key scan ran out of time"
      :canceled => "the key scan was canceled"
    }
  }
}

// Use just one for each expander. It's unique because a second would take edges from the expander
// that the first never sees.
pub unique type Scanner {
  keypad: Keypad,
  timers: Timers,
  schedule: Schedule,

  // Only proofs see this, and a build keeps none of it.
  history: ProofOnly<History> = proof_only(history.empty()),

  // When to scan again if no interrupt comes first. `poll` sees to that for you.
  pub readonly next_scan: MonotonicTime = MonotonicTime.distant_past(),
}
  // Each key's state follows from the readings since it was turned on.
  claim @history.explains_keys(@keypad)

  // A pin with no key is never on, and never leaves its first state.
  claim every pin: Pin {
    is_set(@keypad.wired, pin)
      or not (is_set(@keypad.on, pin)
        or @keypad.keys[pin].is_pressed
        or @keypad.keys[pin].is_owed())
  }

  // Only a pressed key can be stuck, and only an unsettled one can be chattering.
  claim every pin: Pin { timed_rules.fits(@timers.keys[pin], @keypad.keys[pin]) }

  // The last reading has the levels just if its scan succeeded.
  claim (@schedule.last_scan is :succeeded(_)) == (@history.readings.last()?.levels is not none)

  // The settings never change.
  claim every method {
    @keypad.wired == old @keypad.wired
      and @keypad.debounce == old @keypad.debounce
      and @schedule.poll_interval == old @schedule.poll_interval
      and @timers.timing == old @timers.timing
  }

  // Nothing else turns a key off or on.
  claim every method except [set_keys_on] {
    @keypad.on == old @keypad.on and identical(@history.on_since, old @history.on_since)
  }

// Every key starts as released. The bus isn't touched until the first scan.
pub fn Scanner.new(settings: Settings = Settings {}) -> Scanner {
  claim result.keypad.wired == settings.pins
    and result.keypad.debounce == settings.debounce
    and result.schedule.poll_interval == settings.poll_interval

  claim result.timers.timing.long_press == settings.long_press_time
    and result.timers.timing.repeat == settings.repeat
    and result.timers.timing.stuck == settings.stuck_time
    and result.timers.timing.chatter == settings.chatter_time

  claim result.keys_on() == settings.pins
  claim result.history.readings.is_empty() and result.schedule.last_scan is :none_yet
  claim every pin: Pin { not result.is_pressed(pin) and not result.is_owed(pin) }

  Scanner {
    keypad: Keypad(settings.pins, settings.debounce),
    timers: Timers(Timing {
      long_press: settings.long_press_time,
      repeat: settings.repeat,
      stuck: settings.stuck_time,
      chatter: settings.chatter_time,
    }),
    schedule: Schedule(settings.poll_interval),
  }
}

// Whether the key's latest press or release was a press.
pub fn Scanner.is_pressed(self, pin: Pin) -> Bool { @keypad.keys[pin].is_pressed }

// Whether the key has been reported stuck, and not yet released.
pub fn Scanner.is_stuck(self, pin: Pin) -> Bool { @timers.keys[pin].hold.is_stuck }

// Whether the key has been reported chattering, and hasn't since settled or been turned off.
pub fn Scanner.is_chattering(self, pin: Pin) -> Bool { @timers.keys[pin].unrest.is_chattering }

// Bit n is set if pin n has a key, and that key is on.
pub fn Scanner.keys_on(self) -> u16 { @keypad.on }

// Turns on the keys whose bits are set, and turns off the rest. Bits for pins with no key are
// dropped. A key that's off gives no events, and the next scan leaves it out of the interrupt mask.
//
// A key that's turned back on starts as it did at the first scan, unless it was pressed or
// unsettled when it was turned off, or the bus is failing. Then it's owed a press, a release or a
// blip, and gets that once its pin has kept still for the debounce time. Its held time always
// starts from zero.
pub fn Scanner.set_keys_on(edit self, pins: u16) uses nothing {
  claim @keys_on() == (pins & old @keypad.wired)

  // rules/switch_rules.stet spells out each rule that's named here.
  spec start = old self
  claim if @keys_on() == start.keys_on() { identical(self, start) } else { @is_due_for_mask(start) }
  claim @keeps_last_scan(start)
  claim @keeps_each_press_and_edge(start)
  claim @keeps_long_presses(start)
  claim every pin: Pin { @follows_switch(start, pin) }

  if (pins & @keypad.wired) == @keypad.on { return }
  @history = proof_only(@history.only_of(@keypad.on))
  was_on = @keypad.on
  @keypad.set_on(pins, is_in_outage: @schedule.last_scan is :failed(_))
  @timers.restart(was_on ^ @keypad.on)
  @schedule.forget_mask()

  // After a failure, the retry keeps its time.
  if @schedule.last_scan is :succeeded(_) { @next_scan = MonotonicTime.distant_past() }
}

// Waits for an interrupt or the timer, and scans. If any keys are then unsettled, it goes on
// scanning for up to the debounce time, until each has settled or moved again. So when it succeeds,
// every key that's on and kept still during the call is reported as its pin is. Call it in a loop.
//
// Each event goes to `report` as soon as it's known, so a later failure loses none. A poll can fail
// without having waited, so pause before the next.
//
// A scan that the task's deadline might cut short is left to the next poll, and this one fails with
// `:timed_out` when the deadline comes.
pub fn Scanner.poll(edit self, report: fn(Event)) fails ScanError uses Clock, Expander, tasks {
  // rules/poll_rules.stet spells out each rule that's named here.

  // `report` gets every event of every scan, once and in order, even if the poll then fails.
  claim reported(report_one.calls) == scanned(Scanner.scan.calls) except [report]

  // However it ends, it has lost no edge, and changed no key's state without reporting that.
  claim @has_kept_edges(old @keypad) except [report, Expander]
  claim @has_reported_changes(old @keypad) except [report]

  // It fails exactly when a transfer goes wrong or a wait that it needs does, and says how.
  claim (fails :bus_failed) == has_bus_fault() except [report, Expander]
  claim (fails :timed_out) == has_timeout() except [report, Expander]
  claim (fails :canceled) == has_cancel() except [report, Expander]

  // It never waits for an interrupt past the time of a scan, or leaves the next one due later.
  spec due = old @next_scan
  spec interval = old @schedule.poll_interval
  claim before Expander.wait_for_interrupt(limit) {
    last Clock.monotonic() returned now and (limit == 0s or is_on_time(now + limit, due, interval))
  } except [report, Expander]

  claim is_on_time(@next_scan, due, interval) except [report, Expander]

  // Whatever becomes of the interrupt, a scan that's due is made, unless the task has to stop.
  claim Scanner.scan called or has_timeout() or has_cancel() or was_before(old @next_scan) except [
    report,
    Expander,
  ]

  // One poll brings each key in line with a pin that kept still from its first scan on. Nothing
  // here depends on an interrupt, or on what the key's state was.
  spec first = old @history.readings.size
  claim if succeeds {
    @history.readings.size > first and @history.readings[first].levels is not none
  }

  claim if succeeds and is_clock_steady() and is_in_order(@history.readings) {
    @is_in_line_since(first)
  } except [report, Expander]

  first_events = @wait_and_scan()
  first_ended = Clock.monotonic()
  report_all(first_events, report)

  while @keypad.oldest_pending() is some(since) and since <= first_ended {
    invariant reported(report_one.calls) == scanned(Scanner.scan.calls)
    invariant @has_kept_edges(old @keypad)
    invariant @has_reported_changes(old @keypad)
    invariant Scanner.scan called
    invariant any Clock.monotonic() returned now { @next_scan <= now + interval }
    invariant not (has_bus_fault() or has_timeout() or has_cancel())
    invariant @history.readings.size > first and @history.readings[first].levels is not none
    invariant if is_clock_steady() { @history.readings[first].ended <= first_ended }
    invariant every pin: Pin { @history.on_since[pin] <= first }

    report_all(@wait_and_scan(), report)
  }

  proof history.is_in_line(@keypad, @history, first)
}

// Reads the expander once, and returns the events of the keys that have settled, and then the timed
// events that are due. It's for a program with an event loop of its own, which has to call it on
// each interrupt and at `next_scan`.
pub fn Scanner.scan(edit self) -> List<Event> fails ScanError uses Clock, Expander {
  // rules/scan_rules.stet spells out each rule that's named here.
  spec start = old self

  // It writes the mask when that's needed, and then takes one reading.
  claim @keeps_mask_fresh(start, has_failed: fails) except [Expander]
  claim before Expander.write_interrupt_mask(_) { Expander.read_capture never called } except [
    Expander,
  ]
  claim before Expander.read_capture() {
    start.has_succeeded() or Expander.write_interrupt_mask(start.keypad.on) returned :done
  } except [Expander]

  claim take_reading.calls.size == 1 and @records_reading(start)
  claim if succeeds { @adds_reading_to(start.history.readings) } except [Expander]

  // No edge is lost.
  claim @owes_for_edges_read(start)
  claim if succeeds { @keeps_or_reports_owed(start, result) }

  // Presses and releases alternate, wait just for the debounce time, and come in order.
  claim if succeeds { @reports_each_change(start, result) }
  claim if succeeds { @presses_only_still_keys(start) }
  claim if succeeds { @settles_only_after_debounce(result) }
  claim if succeeds and is_in_order(@history.readings) { @settles_once_debounced() }
  claim if succeeds { are_in_order(start, result) }

  // A key that's off gives no event, and doesn't change.
  claim if succeeds {
    every event in result { is_set(@keypad.on, event.pin()) }
  }

  claim @leaves_off_keys_alone(start)

  // A timed event comes exactly when it's due, and never if its setting is off.
  claim if succeeds { @follows_timed_rules(start, result) } except [Expander]
  claim if succeeds { @counts_time_seen_low(start) }
  claim if succeeds { @tracks_faulty_keys(start, result) }
  claim if succeeds { @reports_holds_only_in_a_press(start, result) }
  claim if succeeds {
    every event in result { timed_rules.is_enabled(event, start.timers.timing) }
  }

  // The next scan is due within the poll interval, and as soon as any key could have an event.
  spec interval = start.schedule.poll_interval
  claim any Clock.monotonic() returned now { @next_scan <= now + interval } except [Expander]
  claim if succeeds { @is_due_for_debounce() }
  claim if succeeds { @is_due_for_timed_events() }

  // It fails exactly when a transfer goes wrong, and says how. That counts as an edge on every key
  // that's on, settles none, and brings none nearer to being stuck or chattering.
  claim (fails :bus_failed) == has_bus_fault() except [Expander]
  claim (fails :timed_out) == has_timeout() except [Expander]
  claim (fails :canceled) == has_cancel() except [Expander]
  claim @has_succeeded() == succeeds
  claim if fails { @counts_an_outage(start) }
  claim if fails { @settles_no_key(start) and identical(@timers, start.timers) }
  claim if fails { @is_due_for_retry(start) } except [Expander]

  began = Clock.monotonic()
  (capture, error) = take_reading(if @schedule.needs_mask(began) { @keypad.on } else { none })
  reading = capture.reading
  proof history.reading_keeps_keys_explained(@keypad, @history, reading)
  proof history.state_shows_if_pin_stayed_low(@keypad, @history, reading)
  @history = proof_only(@history.with_reading(reading))

  keys_before = @keypad.keys
  settled = @keypad.merge(capture)

  // After an error the levels are unknown, so no key settled and there's no event to lose here.
  if error is some(reason) {
    @next_scan = @schedule.note_failure(began, reading.ended)
    fail reason
  }

  timed = @timers.advance(keys_before, @keypad.keys, reading, @schedule.time_watched(began))
  @schedule.note_success(began, reading)
  @next_scan = @schedule.next_due(began, @keypad, @timers)

  proof join_keeps_kinds_apart(settled, timed)
  settled + timed
}

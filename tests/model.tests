// Compares the timed events with a slow model, which works each out from a key's whole history.
// The model takes its presses, releases and blips from a second scanner that has the timed events
// turned off, so this also shows that they change nothing else. It follows keys that are turned off
// and on, too.

import keyscan { Event, Expander, Pin, Repeat, Scanner, Settings }
import sim
import ./faults { Fault, FaultyBus, Transfer, pass_time }

// Times are a few ticks of some round length, so that they often tie.
type Ticks = Int where 1 <= it <= 12

data Setup {
  first_pin: Pin,
  debounce: Ticks,
  long_press: Ticks?,
  repeat: (u16, Ticks, Ticks)?,
  stuck: Ticks?,
  chatter: Ticks?,
}

fn Setup.pins(self) -> List<Pin> { [@first_pin, Pin((@first_pin + 7) % 16)].sorted() }

fn Setup.plain_settings(self) -> Settings {
  Settings {
    pins: u16(@pins().sum(pin => 1 << pin)),
    debounce: (@debounce - 1) * 2.5ms,
    poll_interval: 10s,
  }
}

fn Setup.settings(self) -> Settings {
  var settings = @plain_settings()
  if @long_press is some(ticks) { settings.long_press_time = ticks * 10ms }
  if @stuck is some(ticks) { settings.stuck_time = ticks * 20ms }
  if @chatter is some(ticks) { settings.chatter_time = ticks * 5ms }
  if @repeat is some((pins, delay, interval)) {
    settings.repeat = Repeat { pins, delay: delay * 10ms, interval: interval * 5ms }
  }

  settings
}

// What the expander holds for one scan.
data Registers { edges: u16, levels: u16 }

Registers is Expander {
  fn read_levels(self) -> Expander.read_levels { :value(@levels) }
  fn read_capture(self) -> Expander.read_capture { :value(@edges) }
  fn write_interrupt_mask(self, _pins: u16) -> Expander.write_interrupt_mask { :done }
  fn wait_for_interrupt(self, _limit: Duration) -> Expander.wait_for_interrupt { :no_interrupt }
}

// One scan, with its times from the start of the run. `events` is none if it failed.
data Scan {
  switched: List<Pin>,  // The keys that were turned off or on just before it.
  began: Duration,
  registers: Registers,
  transfers: List<Transfer>,
  events: List<Event>?,
  next_due: Duration,
  stuck: List<Pin>,
  chattering: List<Pin>,
}

// How one scan left one key.
data Entry {
  began: Duration,
  succeeded: Bool,
  is_pressed: Bool,
  is_settled: Bool,
  is_low: Bool = false,    // It read the pin low.
  has_edge: Bool = false,  // It found or counted an edge.
  events: List<Event>,
}

// `level` is the last that was read, unless a scan has failed since.
data Model {
  pin: Pin,
  settings: Settings,
  entries: List<Entry> = [],
  level: Bool? = true,
  is_on: Bool = true,
  is_owed: Bool = false,  // Its first scan once it's on counts an edge.
  is_in_outage: Bool = false,
  first_on: Int = 0,  // The first entry since the key was last turned on.
}

// Turns the key off or on. To its two times, being off is like a failed scan that leaves it
// settled.
fn Model.switch(edit self, at: Duration) {
  @is_on = not @is_on
  if @is_on {
    if @is_in_outage { @is_owed = true }
    @first_on = @entries.size
    return
  }

  is_pressed = @press() is not none
  if is_pressed or @unsettled_from() < @entries.size { @is_owed = true }
  @level = true
  @entries.push(Entry { began: at, succeeded: false, is_pressed, is_settled: true, events: [] })
}

// The time between the neighboring successful scans from `first` to `last` that `count`.
fn Model.time(self, first: Int, last: Int, count: fn(Entry, Entry) -> Bool) -> Duration {
  var time = 0s
  for at in first..last {
    (earlier, later) = (@entries[at], @entries[at + 1])
    if earlier.succeeded and later.succeeded and count(earlier, later) {
      time += later.began - earlier.began
    }
  }

  time
}

// The scan that last gave an event, as long as it's scan `since` or a later one.
fn Model.latest(self, event: Event, since: Int = 0) -> Int? {
  at = try @entries.find_last_where(entry => entry.events.has(event))
  if at >= since { at } else { none }
}

fn Model.held_since(self, first: Int) -> Duration {
  @time(first, @entries.size - 1, (earlier, later) => {
    earlier.is_pressed and earlier.is_low and later.is_low and not later.has_edge
  })
}

fn Model.press(self) -> Int? {
  @latest(:pressed(@pin), since: @latest(:released(@pin)) else 0)
}

fn Model.is_stuck(self) -> Bool {
  @press() is some(press) and @latest(:stuck(@pin), press) is not none
}

fn Model.unsettled_from(self) -> Int {
  (@entries.find_last_where(entry => entry.is_settled) else -1) + 1
}

fn Model.is_chattering(self) -> Bool { @latest(:chattering(@pin), @unsettled_from()) is not none }

// The events that a settled key has to come, each with the held time that's left until it's due. A
// stuck report is first.
fn Model.coming(self) -> List<(Event, Duration)> {
  press = @press() else return []
  if @is_stuck() or @is_owed or @unsettled_from() < @entries.size { return [] }
  var coming = List<(Event, Duration)>()
  first = max(press, @first_on)
  held = @held_since(first)
  if @settings.stuck_time is some(time) { coming.push((:stuck(@pin), time - held)) }
  if @settings.repeat is some(repeat) and (repeat.pins >> @pin) % 2 == 1 {
    coming.push(
      (
        :repeat(@pin),
        match @latest(:repeat(@pin), first) {
          some(last) => repeat.interval - @held_since(last)
          none => repeat.delay - held
        },
      )
    )
  } else if @settings.long_press_time is some(time) and @latest(:long_press(@pin), press) is none {
    coming.push((:long_press(@pin), time - held))
  }

  coming
}

// Records a scan that had the timed events turned off, and returns the one that it should add.
fn Model.add(edit self, scan: Scan) -> Event? {
  Scan { began, registers, transfers, events: plain, .. } = scan
  for pin in scan.switched {
    if pin == @pin { @switch(began) }
  }

  @is_in_outage = plain is none
  events = (plain else []).filter(event => event.pin() == @pin)
  if not @is_on {
    expect events == []
    return none
  }

  was_owed = replace(edit @is_owed, false)
  has_edge = transfers.has(:capture) and (registers.edges >> @pin) % 2 == 1
  level = (registers.levels >> @pin) % 2 == 1
  has_moved = plain is not none and (has_edge or @level == not level)
  is_counted = was_owed or plain is none

  @level = if plain is none { none } else { level }
  was_settled = @entries.last()?.is_settled else true
  expect events == [] or not (was_settled or has_moved or is_counted)
  @entries.push(Entry {
    began,
    succeeded: plain is not none,
    is_pressed: events.has(:pressed(@pin))
      or (@press() is not none and not events.has(:released(@pin))),
    is_settled: not events.is_empty() or (was_settled and not has_moved and not is_counted),
    is_low: not level,
    has_edge: has_moved or is_counted,
    events,
  })

  if plain is none { return none }
  last = @entries.size - 1
  unsettled = @time(@unsettled_from(), last, (earlier, later) => {
    not earlier.is_settled and not later.is_settled
  })

  event = if has_moved
      and not @is_chattering()
      and @settings.chatter_time is some(time)
      and unsettled >= time {
    Event.chattering(@pin)
  } else {
    (try @coming().first_where(((_, left)) => left <= 0s)).0
  }

  @entries[last].events.push(event)
  event
}

// A key can flip with or without an edge, since it may do so between two reads or in an outage.
type Move = still | flip | pulse | flip_unseen
type Few = Int where 1 <= it <= 6

// The keys move, and then there are some scans, of which the first may have a fault.
data Step { moves: [Move; 2], fault: Fault?, scans: Few, pause: Ticks, is_slow: Bool }

// One of the two keys is turned off or on just before a scan. A count past the last wraps around.
data Switch { scan: u8, is_second: Bool }

fn play(settings: Settings, pins: [Pin], steps: [Step], switches: [Switch] = []) -> List<Scan> {
  scan_count = steps.sum(step => step.scans)
  start = Clock.monotonic()
  var scanner = Scanner(settings), scans = List<Scan>(), levels: u16 = 0xffff
  for step in steps {
    var edges: u16 = 0, fault = step.fault
    for at, pin in pins {
      if step.moves[at] is :flip | :flip_unseen { levels ^= u16(1 << pin) }
      if step.moves[at] is :flip | :pulse { edges |= u16(1 << pin) }
    }

    for _ in 0..step.scans {
      pass_time((step.pause - 1) * 5ms)
      switched = switches
        .filter(each => each.scan % scan_count == scans.size)
        .map(each => pins[if each.is_second { 1 } else { 0 }])
      for pin in switched { scanner.set_keys_on(scanner.keys_on() ^ u16(1 << pin)) }
      began = Clock.monotonic() - start
      registers = Registers { edges: replace(edit edges, 0), levels }
      var bus = FaultyBus {
        fault: fault.take(),
        transfer_time: if step.is_slow { 5ms } else { 0ms },
      }

      events = with Expander = registers {
        with Expander = edit bus {
          some(scanner.scan()) catch _ { none }
        }
      }

      scans.push(Scan {
        switched,
        began,
        registers,
        transfers: bus.transfers,
        events,
        next_due: scanner.next_scan - start,
        stuck: pins.filter(pin => scanner.is_stuck(pin)),
        chattering: pins.filter(pin => scanner.is_chattering(pin)),
      })
    }
  }

  scans
}

fn expect_model(setup: Setup, steps: [Step], switches: [Switch] = []) {
  sim.set_max_delay(0ms)
  scans = play(setup.settings(), setup.pins(), steps, switches)
  var models = setup.pins().map(pin => Model { pin, settings: setup.settings() })
  for at, plain in play(setup.plain_settings(), setup.pins(), steps, switches) {
    var timed = List<Event>(), next_due = plain.next_due
    for edit model in models {
      if model.add(plain) is some(event) { timed.push(event) }
      if plain.events is none { continue }
      for (_, left) in model.coming() { next_due = min(next_due, plain.began + left) }
    }

    expect scans[at] == Scan {
      ..plain,
      events: plain.events.map(first => first + timed),
      next_due,
      stuck: models.filter(model => model.is_stuck()).map(model => model.pin),
      chattering: models.filter(model => model.is_chattering()).map(model => model.pin),
    }
  }
}

test "the timed events agree with a model, and change no other event or transfer" (
  setup: Setup,
  steps: List<Step>,
) {
  expect_model(setup, steps)
}

test "the timed events agree with a model while keys are turned off and on" (
  setup: Setup,
  steps: List<Step>,
  switches: List<Switch>,
) {
  expect_model(setup, steps, switches)
}

// Each scan's events for one key, or none if it failed.
fn events_of(pin: Pin, scans: [Scan]) -> List<List<Event>?> {
  scans.map(scan => scan.events.map(events => events.filter(event => event.pin() == pin)))
}

test "turning one key off and on changes none of another's events" (
  setup: Setup,
  steps: List<Step>,
  switched_scans: List<u8>,
) {
  sim.set_max_delay(0ms)

  // Only one run has the mask's extra writes, so they can't take time or fail if both are to match.
  even = steps.map(step => Step {
    ..step,
    is_slow: false,
    fault: if step.fault?.transfer == :mask { none } else { step.fault },
  })

  switches = switched_scans.map(scan => Switch { scan, is_second: true })
  pins = setup.pins()
  expect events_of(pins[0], play(setup.settings(), pins, even, switches))
    == events_of(pins[0], play(setup.settings(), pins, even))
}

test "the timed events agree with a model over many scans that take no time" {
  setup = Setup {
    first_pin: 0,
    debounce: 1,
    long_press: none,
    repeat: none,
    stuck: none,
    chatter: none,
  }

  step = Step { moves: [:still, :still], fault: none, scans: 6, pause: 1, is_slow: false }
  switches = List.filled_by(8, at => Switch { scan: u8(at + 1), is_second: false })
  expect_model(setup, List.filled(136, step), switches)
}

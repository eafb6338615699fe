// Plays generated waveforms through the fake, and judges the events by what the pins really did.
// These tests see only what a user of the package would.

import keyscan { Event, Expander, FakeExpander, Pin, Repeat, Scanner, Settings }
import sim
import tasks

// With so few keys, their edges often overlap. Each script wires them to pins of its own.
type Wire = Int where 0 <= it < 3
type Millis = Int where 0 <= it <= 70
type Few = Int where 0 <= it <= 3

type Fault =
  | miss_interrupts(Few)
  | fail_transfers(Few)
  | lose_captures(Few)
  | lose_power(Outage)
  | cut_short(Outage)  // The transfers that meet this outage hang until the poll's deadline.
  | deadline(Millis)
  | cancel(Millis)

// It begins after `transfers` more have been made, and lasts `length` past the one that meets it.
data Outage { transfers: Few, length: Millis }

// Each toggle comes `wait` after the one before it, and each fault comes before one of the polls.
data Toggle { wait: Millis, wire: Wire }

data Script {
  toggles: List<Toggle>,
  first_pin: Pin,
  debounce: Millis,
  poll_gap: Millis,
  transfer_time: Few,
}

fn Script.pin_of(self, wire: Wire) -> Pin { (@first_pin + 5 * wire) % 16 }

// A stretch of time in which a pin kept one level.
data Stretch { pin: Pin, is_low: Bool, from: MonotonicTime, until: MonotonicTime }

// `captured` is when the scan that gave the event read the capture.
data Report { event: Event, at: MonotonicTime, captured: MonotonicTime }

// A bus whose transfers are uneven. Before and after each, it stalls for the next of `stalls`.
type Bus {
  fake: FakeExpander,
  stalls: Deque<Millis>,
  captured: MonotonicTime = MonotonicTime.distant_past(),
  outage: Outage? = none,
  dark_until: MonotonicTime = MonotonicTime.distant_past(),
  hangs: Bool = false,
  failures: List<MonotonicTime> = [],  // When each transfer that failed or was cut short ended.
}

// Notes a transfer that got no answer. Returns true if it hung until it was cut short.
fn Bus.fail_transfer(edit self) -> Bool {
  has_hung = @hangs and tasks.sleep(1h) is not :woke
  @failures.push(Clock.monotonic())
  has_hung
}

fn Bus.begin_transfer(edit self) {
  Outage { transfers, length } = @outage.take() else return
  if transfers > 0 {
    @outage = Outage { transfers: transfers - 1, length }
  } else {
    time = @fake.transfer_time + length * 1ms + 1us
    @fake.lose_power(length: time)
    @dark_until = max(@dark_until, Clock.monotonic() + time)
  }
}

fn Bus.stall(edit self) {
  millis = @stalls.pop_front() else return
  @stalls.push_back(millis)
  _ = tasks.sleep(millis * 1ms)
}

Bus is Expander {
  fn read_levels(edit self) -> Expander.read_levels {
    @stall()
    @begin_transfer()
    answer = with Expander = edit @fake { Expander.read_levels() }
    if answer is not :value(_) and @fail_transfer() { return :canceled }
    @stall()
    answer
  }

  fn read_capture(edit self) -> Expander.read_capture {
    @stall()
    @begin_transfer()
    answer = with Expander = edit @fake { Expander.read_capture() }
    if answer is not :value(_) and @fail_transfer() { return :canceled }
    @captured = Clock.monotonic()
    @stall()
    answer
  }

  fn write_interrupt_mask(edit self, pins: u16) -> Expander.write_interrupt_mask {
    @begin_transfer()
    answer = with Expander = edit @fake { Expander.write_interrupt_mask(pins) }
    if answer is not :done and @fail_transfer() { return :canceled }
    answer
  }

  fn wait_for_interrupt(edit self, limit: Duration) -> Expander.wait_for_interrupt {
    with Expander = edit @fake { Expander.wait_for_interrupt(limit) }
  }
}

// A time for which a key was off.
data Break { pin: Pin, from: MonotonicTime, until: MonotonicTime = MonotonicTime.distant_future() }

data Run {
  settings: Settings,
  stretches: List<Stretch>,
  reports: List<Report>,
  failures: List<MonotonicTime> = [],
  polls: List<MonotonicTime> = [],  // When each poll that succeeded began.
  breaks: List<Break> = [],
  switches: Deque<Pin?> = Deque(),       // The key to turn off or on before each of the next polls.
  deadlines: Deque<Duration> = Deque(),  // The polls have each of these in turn, again and again.
}

fn Run.is_off(self, pin: Pin) -> Bool {
  @breaks.any(each => each.pin == pin and each.until == MonotonicTime.distant_future())
}

fn Run.switch(edit self, edit scanner: Scanner, pin: Pin) {
  now = Clock.monotonic()
  if @is_off(pin) {
    last = @breaks.find_last_where(each => each.pin == pin) else panic("it's off")
    @breaks[last].until = now
  } else {
    @breaks.push(Break { pin, from: now })
  }

  scanner.set_keys_on(scanner.keys_on() ^ u16(1 << pin))
}

// The key was on at `time`, and stayed on until a poll that began later had succeeded.
fn Run.was_watched(self, pin: Pin, time: MonotonicTime) -> Bool {
  @breaks.all(
    each => each.pin != pin or each.until < time or @polls.any(poll => time < poll < each.from)
  )
}

// The key was on for the whole of `time` before `captured`.
fn Run.was_on_for(self, pin: Pin, time: Duration, captured: MonotonicTime) -> Bool {
  @breaks.all(each => each.pin != pin or each.until <= captured - time or each.from >= captured)
}

fn script_pins(edit fake: FakeExpander, script: Script) -> List<Stretch> {
  var stretches = List.filled_by(3, wire => Stretch {
    pin: script.pin_of(wire),
    is_low: false,
    from: MonotonicTime.distant_past(),
    until: MonotonicTime.distant_future(),
  })

  var after = 0ms
  for Toggle { wait, wire } in script.toggles {
    pin = script.pin_of(wire)
    after += wait * 1ms
    at = Clock.monotonic() + after
    previous = stretches.find_last_where(stretch => stretch.pin == pin) else panic("each has one")
    stretches[previous].until = at
    is_low = not stretches[previous].is_low
    stretches.push(Stretch { pin, is_low, from: at, until: MonotonicTime.distant_future() })
    if is_low { fake.press(pin, after) } else { fake.release(pin, after) }
  }

  stretches
}

// Polls once, and checks that if it succeeds, each pin that kept still is reported as it is.
fn Run.poll(edit self, edit scanner: Scanner, edit bus: Bus) {
  if @switches.pop_front() is some(next) and next is some(pin) { @switch(edit scanner, pin) }
  deadline = @deadlines.pop_front()
  if deadline is some(time) { @deadlines.push_back(time) }
  start = Clock.monotonic()
  with Expander = edit bus {
    tasks.limit_waits(deadline else forever, () => scanner.poll(event => {
      expect not @is_off(event.pin())
      @reports.push(Report { event, at: Clock.monotonic(), captured: Expander.captured })
    })) catch _ {
      return
    }
  }

  @polls.push(start)
  for stretch in @stretches {
    if stretch.from <= start and Clock.monotonic() < stretch.until and not @is_off(stretch.pin) {
      expect scanner.is_pressed(stretch.pin) == stretch.is_low
    }
  }
}

// Polls until the script and the faults are over and every key has had time to settle. Any key
// that `switches` leaves off is turned back on for the last poll, which has no deadline.
fn play(
  script: Script,
  faults: [Fault],
  stalls: [Millis] = [],
  has_interrupts: Bool = true,
  timed: Settings = Settings {},
  switches: [Wire?] = [],
  deadlines: [Duration] = [],
) -> Run {
  sim.set_max_delay(0ms)
  settings = Settings {
    ..timed,
    pins: u16((1 << script.pin_of(0)) | (1 << script.pin_of(1)) | (1 << script.pin_of(2))),
    debounce: script.debounce * 1ms,
    poll_interval: (script.poll_gap + 1) * 1ms,
  }

  var fake = FakeExpander.new(), scanner = Scanner(settings)
  fake.transfer_time = script.transfer_time * 1ms
  if not has_interrupts { fake.miss_interrupts(1_000_000) }
  stretches = script_pins(edit fake, script)
  var run = Run { settings, stretches, reports: [] }
  for next in switches {
    run.switches.push_back(next.map(wire => script.pin_of(wire)))
  }

  for time in deadlines { run.deadlines.push_back(time) }
  var bus = Bus { fake, stalls: Deque() }
  for millis in stalls { bus.stalls.push_back(millis) }
  end = Clock.monotonic() + script.toggles.sum(toggle => toggle.wait) * 1ms

  for fault in faults {
    bus.hangs = fault is :cut_short(_)
    match fault {
      :miss_interrupts(count) => bus.fake.miss_interrupts(count)
      :fail_transfers(count) => bus.fake.fail_transfers(count)
      :lose_captures(count) => bus.fake.lose_captures(count)
      :lose_power(outage) | :cut_short(outage) => bus.outage = outage
      :deadline(_) | :cancel(_) => {}
    }

    match fault {
      :cut_short(_) => tasks.limit_waits(100ms, () => run.poll(edit scanner, edit bus))
      :deadline(millis) => tasks.limit_waits(millis * 1ms, () => run.poll(edit scanner, edit bus))
      :cancel(millis) => tasks.cancel_when(
        () => run.poll(edit scanner, edit bus),
        () => { _ = tasks.sleep(millis * 1ms) },
      )
      else => run.poll(edit scanner, edit bus)
    }
  }

  bus.hangs = false
  bus.fake.fail_transfers(0)
  bus.fake.lose_captures(0)
  while Clock.monotonic() <= max(end, bus.dark_until)
      or bus.outage is not none
      or not run.switches.is_empty() {
    run.poll(edit scanner, edit bus)
  }

  for wire in 0..3 {
    if run.is_off(script.pin_of(wire)) { run.switch(edit scanner, script.pin_of(wire)) }
  }

  run.deadlines = Deque()
  run.poll(edit scanner, edit bus)
  run.failures = bus.failures
  run
}

fn Run.expect_rules(self) {
  // No edge is lost.
  for stretch in @stretches {
    if stretch.from == MonotonicTime.distant_past() { continue }
    if not @was_watched(stretch.pin, stretch.from) { continue }
    expect @reports.any(report => report.event.pin() == stretch.pin and report.at >= stretch.from)
  }

  // After a transfer has failed or been cut short, every key that's on gets an event, but none
  // within the debounce time.
  for failed in @failures {
    later = @reports.filter(report => report.at > failed)
    expect later.all(report => report.captured - failed >= @settings.debounce)
    for stretch in @stretches[..3] {
      if @breaks.any(each => each.pin == stretch.pin and each.from <= failed <= each.until) {
        continue
      }

      expect @reports.any(report => report.event.pin() == stretch.pin and report.at >= failed)
    }
  }

  var is_pressed = [false; 16]
  for Report { event, captured, .. } in @reports {
    pin = event.pin()
    match event {
      :pressed(_) => expect not replace(edit is_pressed[pin], true)
      :released(_) => expect replace(edit is_pressed[pin], false)
      :blip(_) => {}
      else => panic("{event} is turned off")
    }

    // When the capture was read, the key had been on and its pin had held the reported level for
    // the debounce time. So a tap while it was off is never a press.
    expect @was_on_for(pin, @settings.debounce, captured)
    expect @stretches.any(
      stretch => stretch.pin == pin
        and stretch.is_low == is_pressed[pin]
        and stretch.from <= captured - @settings.debounce
        and captured < stretch.until
    )
  }
}

test "no edge is lost and no press is false, for any waveform and any faults" (
  script: Script,
  faults: List<Fault>,
) {
  play(script, faults).expect_rules()
}

test "no edge is lost and no press is false, however uneven the transfers are" (
  script: Script,
  faults: List<Fault>,
  stalls: List<Millis>,
) {
  play(script, faults, stalls).expect_rules()
}

test "no edge is lost and no press is false, however keys are turned off and on" (
  script: Script,
  faults: List<Fault>,
  stalls: List<Millis>,
  switches: List<Wire?>,
) {
  play(script, faults, stalls, switches: switches).expect_rules()
}

// Each poll has one of these deadlines, if there are any.
fn expect_in_time(script: Script, has_interrupts: Bool, deadlines: [Duration] = []) {
  run = play(script, [], [], has_interrupts, deadlines: deadlines)
  run.expect_rules()
  expect run.failures == []

  // The edge can just miss a scan. One more finds it, and another is under way when it's due.
  scan_time = 2ms * script.transfer_time
  wait = if has_interrupts { 0ms } else { run.settings.poll_interval }

  // A deadline can put off the scan that finds it, and the one that confirms it, by four transfers.
  put_off = if deadlines.is_empty() { 0ms } else { 8ms * script.transfer_time }
  delay = wait + run.settings.debounce + 4 * scan_time + put_off

  for stretch in run.stretches {
    deadline = stretch.from + delay
    if stretch.from == MonotonicTime.distant_past() or stretch.until <= deadline { continue }
    latest = run.reports.last_where(
      report => report.event.pin() == stretch.pin
        and report.event is not :blip(_)
        and report.at <= deadline
    )
    expect (latest?.event is some(:pressed(_))) == stretch.is_low
  }
}

test "a level that holds long enough is reported in time" (script: Script, has_interrupts: Bool) {
  expect_in_time(script, has_interrupts)
}

test "a level is reported in time, with no transfer cut short, under deadlines over three transfers" (
  script: Script,
  has_interrupts: Bool,
  spare_times: List<Millis>,
) {
  shortest = 3 * script.transfer_time + 1
  expect_in_time(script, has_interrupts, spare_times.map(spare => (shortest + spare) * 1ms))
}

data Times {
  long_press: Millis,
  repeating: u16,
  delay: Millis,
  interval: Millis,
  stuck: Millis,
  chatter: Millis,
}

fn Times.settings(self) -> Settings {
  Settings {
    long_press_time: (@long_press + 1) * 1ms,
    repeat: Repeat { pins: @repeating, delay: (@delay + 1) * 1ms, interval: (@interval + 1) * 1ms },
    stuck_time: (@stuck + 1) * 3ms,
    chatter_time: (@chatter + 1) * 1ms,
  }
}

// The report came in a press, while the finger was still on the key, and at least `time` after the
// scanner could first have known of that press, and after the key was last turned on.
fn Run.expect_held(self, index: Int, time: Duration) {
  Report { event, captured, .. } = @reports[index]
  pin = event.pin()
  press = @reports[..index].last_where(
    report => report.event.pin() == pin and report.event is :pressed(_) | :released(_) | :stuck(_)
  ) else panic("{event} came before any press")

  expect press.event is :pressed(_)
  closed = @stretch_at(pin, press.captured).from
  expect captured - closed >= @settings.debounce + time

  stretch = @stretch_at(pin, captured)
  expect @was_on_for(pin, max(@settings.debounce, time), captured)
  expect stretch.is_low and captured - stretch.from >= @settings.debounce
  expect @failures.all(failed => failed >= captured or captured - failed >= @settings.debounce)
}

fn Run.stretch_at(self, pin: Pin, time: MonotonicTime) -> Stretch {
  @stretches.first_where(stretch => stretch.pin == pin and stretch.from <= time < stretch.until)
    else panic("a pin always has a level")
}

fn Run.expect_timed_rules(take self, times: Times) {
  var run = self
  for index, report in run.reports {
    match report.event {
      :long_press(_) => run.expect_held(index, (times.long_press + 1) * 1ms)
      :repeat(_) => run.expect_held(index, (times.delay + 1) * 1ms)
      :stuck(_) => run.expect_held(index, (times.stuck + 1) * 3ms)

      // Whatever the bus did, the pin itself has moved since the key last settled.
      :chattering(pin) => {
        settled = run.reports[..index].last_where(each => each.event.pin() == pin)?.captured
        expect run.stretch_at(pin, report.at).from > (settled else MonotonicTime.distant_past())
      }
      :pressed(_) | :released(_) | :blip(_) => {}
    }
  }

  run.reports.retain(report => report.event is :pressed(_) | :released(_) | :blip(_))
  run.expect_rules()
}

test "a timed event is true of the pin, and loses no edge and makes no false press" (
  script: Script,
  faults: List<Fault>,
  stalls: List<Millis>,
  times: Times,
) {
  play(script, faults, stalls, timed: times.settings()).expect_timed_rules(times)
}

test "a timed event is true of the pin when keys are turned off and on" (
  script: Script,
  faults: List<Fault>,
  times: Times,
  switches: List<Wire?>,
) {
  play(script, faults, timed: times.settings(), switches: switches).expect_timed_rules(times)
}

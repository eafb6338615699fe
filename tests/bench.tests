// A bench for tests that are exact to the millisecond. Times are in ms from the bench's start, and
// each transfer takes 1 ms.

import keyscan { Event, Expander, FakeExpander, Pin, ScanError, Scanner, Settings }
import sim
import tasks

// Pins 3 and 5 have keys.
pub const two_keys = Settings { pins: 0b10_1000 }

// The fake, with a record of what the scanner does to it.
pub type Bench {
  pub fake: FakeExpander,
  start: MonotonicTime,
  pub hang_time: Duration = 0s,  // How long a transfer that's going to fail hangs first.
  pub failing_captures: List<Int> = [],  // A read that begins at one of these times doesn't arrive.
  pub scans: List<Int> = [],  // When each scan began.
  pub mask_writes: List<Int> = [],  // When each write of the mask began.
  pub masks: List<u16> = [],  // What each of those writes held.
  is_mid_scan: Bool = false,  // The mask has just been written, and the reads are to come.
}

pub fn Bench.new() -> Bench {
  sim.set_max_delay(0ms)
  var fake = FakeExpander.new()
  fake.transfer_time = 1ms
  Bench { fake, start: Clock.monotonic() }
}

pub fn Bench.time_of(self, time: MonotonicTime) -> Int { (time - @start).ms() }

pub fn Bench.now(self) -> Int { @time_of(Clock.monotonic()) }

pub fn Bench.hold(edit self, pin: Pin, from: Int, until: Int) {
  @fake.tap(pin, after: from * 1ms, hold: (until - from) * 1ms)
}

// The pin changes every `step` ms from `from`, and is left high by `until`.
pub fn Bench.rattle(edit self, pin: Pin, from: Int, until: Int, step: Int) {
  for low in from..until by 2 * step { @hold(pin, low, low + step) }
}

pub fn Bench.go_dark(edit self, from: Duration, until: Duration) {
  @fake.lose_power(from, until - from)
}

// Returns false if the task was canceled or reached its deadline first.
fn Bench.hang(self) -> Bool { @hang_time == 0s or tasks.sleep(@hang_time) is :woke }

pub Bench is Expander {
  fn read_levels(edit self) -> Expander.read_levels {
    answer = with Expander = edit @fake { Expander.read_levels() }
    if answer is :failed and not @hang() { :canceled } else { answer }
  }

  fn read_capture(edit self) -> Expander.read_capture {
    if not replace(edit @is_mid_scan, false) { @scans.push(@now()) }
    if @failing_captures.has(@now()) { @fake.fail_transfers() }
    answer = with Expander = edit @fake { Expander.read_capture() }
    if answer is :failed and not @hang() { :canceled } else { answer }
  }

  fn write_interrupt_mask(edit self, pins: u16) -> Expander.write_interrupt_mask {
    @scans.push(@now())
    @mask_writes.push(@now())
    @masks.push(pins)
    answer = with Expander = edit @fake { Expander.write_interrupt_mask(pins) }
    @is_mid_scan = answer is :done
    if answer is :failed and not @hang() { :canceled } else { answer }
  }

  fn wait_for_interrupt(edit self, limit: Duration) -> Expander.wait_for_interrupt {
    with Expander = edit @fake { Expander.wait_for_interrupt(limit) }
  }
}

// How a program drives the scanner. It goes on at once after each call, even one that failed.
pub type Caller =
  | polls
  | polls_within(Int)  // It has other work, and gives each poll this deadline.
  | scans_within(Int)  // It has its own loop, and gives each scan this deadline.

fn Caller.take_turn(self, edit scanner: Scanner, report: fn(Event)) {
  match self {
    :polls => scanner.poll(report)
    :polls_within(deadline) => tasks.limit_waits(deadline * 1ms, () => scanner.poll(report))
    :scans_within(deadline) => {
      _ = Expander.wait_for_interrupt(max(scanner.next_scan - Clock.monotonic(), 0s))
      for event in tasks.limit_waits(deadline * 1ms, () => scanner.scan()) { report(event) }
    }
  }
}

table is_expected(caller: Caller, error: ScanError) -> Bool {
  :polls           | :bus_failed               => true
  :polls_within(_) | :bus_failed or :timed_out => true
  :scans_within(_) | :timed_out                => true
  _                | _                         => false
}

// Drives the scanner until `end`, and lets the last call finish. Returns each event with its time.
pub fn Bench.run_until(
  edit self,
  edit scanner: Scanner,
  end: Int,
  caller: Caller = :polls,
) -> List<(Int, Event)> {
  var events = List<(Int, Event)>()
  with Expander = edit self {
    while Expander.now() < end {
      caller.take_turn(edit scanner, event => events.push((Expander.now(), event))) catch reason {
        expect is_expected(caller, reason)
      }
    }
  }

  events
}

// Polls a new scanner until `end`. Each switch gives the keys that are on from the poll that ends
// at its time.
pub fn Bench.run(
  edit self,
  end: Int,
  settings: Settings = two_keys,
  switches: [(Int, u16)] = [],
) -> List<(Int, Event)> {
  var scanner = Scanner(settings), events = List<(Int, Event)>()
  for (at, pins) in switches {
    events.append(@run_until(edit scanner, at))
    expect @now() == at
    scanner.set_keys_on(pins)
  }

  events + @run_until(edit scanner, end)
}

// Waits until `at` and scans once, as a user's own loop would.
pub fn Bench.scan_at(edit self, edit scanner: Scanner, at: Int) -> List<Event> {
  _ = tasks.sleep((at - @now()) * 1ms)
  with Expander = edit self { scanner.scan() }
}

pub fn without_times(events: [(Int, Event)]) -> List<Event> { events.map(((_, event)) => event) }

// A bench for tests that are exact to the millisecond. Times are in ms from the bench's start, and
// each transfer takes 1 ms.

import keyscan { Event, Expander, FakeExpander, Pin, Scanner }
import sim
import tasks

// The fake, with a record of what the scanner does to it.
pub type Bench {
  pub fake: FakeExpander,
  start: MonotonicTime,
  pub hang_time: Duration = 0s,          // How long a transfer that's going to fail hangs first.
  pub failing_captures: List<Int> = [],  // A read that begins at one of these times doesn't arrive.
  pub scans: List<Int> = [],             // When each scan began.
  pub mask_writes: List<Int> = [],       // When each write of the mask began.
  pub masks: List<u16> = [],             // What each of those writes held.
}

pub fn Bench.new() -> Bench {
  sim.set_max_delay(0ms)
  var fake = FakeExpander.new()
  fake.transfer_time = 1ms
  Bench { fake, start: Clock.monotonic() }
}

pub fn Bench.now(self) -> Int { (Clock.monotonic() - @start).ms() }

pub fn Bench.hold(edit self, pin: Pin, from: Int, until: Int) {
  @fake.tap(pin, after: from * 1ms, hold: (until - from) * 1ms)
}

pub fn Bench.go_dark(edit self, from: Duration, until: Duration) {
  @fake.lose_power(from, until - from)
}

// Returns false if the task was canceled or reached its deadline first.
fn Bench.hang(self) -> Bool { @hang_time == 0s or tasks.sleep(@hang_time) is :woke }

pub Bench is Expander {
  fn read_levels(edit self) -> Expander.read_levels {
    answer = with Expander = edit @fake { Expander.read_levels() }
    if answer is :failed and not @hang() { :canceled } else { answer }
  }

  fn read_capture(edit self) -> Expander.read_capture {
    if @failing_captures.has(@now()) { @fake.fail_transfers() }
    answer = with Expander = edit @fake { Expander.read_capture() }
    if answer is :failed and not @hang() { :canceled } else { answer }
  }

  fn write_interrupt_mask(edit self, pins: u16) -> Expander.write_interrupt_mask {
    @mask_writes.push(@now())
    @masks.push(pins)
    answer = with Expander = edit @fake { Expander.write_interrupt_mask(pins) }
    if answer is :failed and not @hang() { :canceled } else { answer }
  }

  // In a poll, a scan follows each wait.
  fn wait_for_interrupt(edit self, limit: Duration) -> Expander.wait_for_interrupt {
    answer = with Expander = edit @fake { Expander.wait_for_interrupt(limit) }
    @scans.push(@now())
    answer
  }
}

// Polls until `end`, and again at once after a failure. Returns each event with its time.
pub fn Bench.poll_until(edit self, edit scanner: Scanner, end: Int) -> List<(Int, Event)> {
  var events = List<(Int, Event)>()
  with Expander = edit self {
    while Expander.now() < end {
      scanner.poll(event => events.push((Expander.now(), event))) catch :bus_failed {}
    }
  }

  events
}

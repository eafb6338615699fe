// A fake expander for testing keypad logic. Say `with keyscan` after a test's title, and script it
// through the port's name, as in `Expander.tap(3, after: 10ms, hold: 80ms, bounces: 2)`.
//
// It runs on the test's simulated clock, which rounds each wait up to a whole millisecond, and
// adds about 2 ms to each call unless the test begins with `sim.set_max_delay(0ms)`. Each `after`
// counts from the call that it's given to.

import tasks

with Expander = replaceable(FakeExpander.new())

pub type Level = low | high

// A time that can't be negative.
pub type Span = Duration where it >= 0s

type Effect = contact(Pin, Level) | outage(Span)

// `number` is how many changes were scripted before this one.
data Change { at: MonotonicTime, number: Int, effect: Effect }

// Changes at the same moment happen in the order in which they were scripted.
fn comes_before(a: Change, b: Change) -> Bool { (a.at, a.number) < (b.at, b.number) }

pub type FakeExpander {
  // How long the contact stays open, and then closed, in each bounce.
  pub bounce_time: Span = 1ms,

  // How long a register takes to read or write. It's accessed at the end of that time.
  pub transfer_time: Span = 0s,

  levels: u16 = 0xffff,
  capture: u16 = 0,
  interrupt_mask: u16 = 0,
  has_interrupt: Bool = false,  // The host has noticed an interrupt, and not yet waited for it.
  interrupts_to_miss: Size = 0,
  transfers_to_fail: Size = 0,
  captures_to_lose: Size = 0,
  dark_until: MonotonicTime = MonotonicTime.distant_past(),  // When the outages so far are over.

  // The changes to make as soon as the capture has next been read.
  between_reads: List<(Pin, Level)> = [],

  // The changes that are still to come.
  script: Heap<Change> = Heap(),
  changes_scripted: Int = 0,
}

// Every key starts open.
pub fn FakeExpander.new() -> FakeExpander { FakeExpander {} }

// Closes a key. With each bounce, it then opens and closes once more.
pub fn FakeExpander.press(edit self, pin: Pin, after: Span = 0s, bounces: Size = 0) {
  @move_contact(pin, :low, :high, after, bounces)
}

// Opens a key. With each bounce, it then closes and opens once more.
pub fn FakeExpander.release(edit self, pin: Pin, after: Span = 0s, bounces: Size = 0) {
  @move_contact(pin, :high, :low, after, bounces)
}

// Presses a key and releases it. `hold` is how long it stays closed once it has stopped bouncing.
pub fn FakeExpander.tap(
  edit self,
  pin: Pin,
  after: Span = 0s,
  hold: Span = 80ms,
  bounces: Size = 0,
) {
  @press(pin, after, bounces)
  @release(pin, after + @bounce_time * 2 * bounces + hold, bounces)
}

// Taps each key in turn, as someone typing would. `gap` is how long all of them stay open between
// two taps, and before the first. Returns how long the typing will take.
pub fn FakeExpander.tap_each(
  edit self,
  pins: [Pin],
  hold: Span = 80ms,
  gap: Span = 80ms,
  bounces: Size = 0,
) -> Span {
  period = gap + hold + @bounce_time * 4 * bounces
  for index, pin in pins { @tap(pin, period * index + gap, hold, bounces) }
  period * pins.size
}

// The host misses the next `count` interrupts. The line stays asserted until the capture is read,
// so the edges that follow a missed interrupt raise no other.
pub fn FakeExpander.miss_interrupts(edit self, count: Size = 1) {
  @catch_up()
  @interrupts_to_miss = count
}

// Moves a pin in the middle of the next scan, after the capture is read and before the levels are.
pub fn FakeExpander.change_between_reads(edit self, pin: Pin, level: Level) {
  @between_reads.push((pin, level))
}

// The next `count` reads and writes fail without reaching the expander.
pub fn FakeExpander.fail_transfers(edit self, count: Size = 1) { @transfers_to_fail = count }

// The next `count` reads of the capture clear the register, and then fail.
pub fn FakeExpander.lose_captures(edit self, count: Size = 1) { @captures_to_lose = count }

// The expander loses power for `length`, which clears its capture and its mask even if that's zero.
// Until it's over, nothing is latched, no interrupt is raised, and each transfer that ends fails.
// The keys still move. Outages that overlap are one outage.
pub fn FakeExpander.lose_power(edit self, after: Span = 0s, length: Span = 0s) {
  @schedule(Clock.monotonic() + after, :outage(length))
}

fn FakeExpander.move_contact(
  edit self,
  pin: Pin,
  to: Level,
  from: Level,
  after: Span,
  bounces: Size,
) {
  start = Clock.monotonic() + after
  for step in 0..=2 * bounces {
    level = if step % 2 == 0 { to } else { from }
    @schedule(start + @bounce_time * step, :contact(pin, level))
  }
}

fn FakeExpander.schedule(edit self, at: MonotonicTime, effect: Effect) {
  @script.push(Change { at, number: @changes_scripted, effect }, comes_before)
  @changes_scripted += 1
}

// Plays the script up to the present.
fn FakeExpander.catch_up(edit self) {
  now = Clock.monotonic()
  while @script.peek() is some(change) and change.at <= now {
    match change.effect {
      :contact(pin, level) => @set_level(pin, level, change.at)
      :outage(length) => {
        @capture = 0
        @interrupt_mask = 0
        @dark_until = max(@dark_until, change.at + length)
      }
    }

    @script.pop(comes_before)
  }
}

fn FakeExpander.set_level(edit self, pin: Pin, level: Level, at: MonotonicTime) {
  bit = u16(1 << pin)
  levels = if level is :high { @levels | bit } else { @levels & ~bit }
  was_asserted = @is_asserted()
  if at >= @dark_until { @capture |= levels ^ @levels }
  @levels = levels
  @interrupt_if_newly_asserted(was_asserted)
}

fn FakeExpander.interrupt_if_newly_asserted(edit self, was_asserted: Bool) {
  if was_asserted or not @is_asserted() { return }
  if not use_fault(edit @interrupts_to_miss) { @has_interrupt = true }
}

fn FakeExpander.is_asserted(self) -> Bool { (@capture & @interrupt_mask) != 0 }

// Uses up one of a scripted number of faults. Returns false if none was left.
fn use_fault(edit count: Size) -> Bool {
  if count == 0 { return false }
  count -= 1
  true
}

// Whether the transfer that's ending fails without reaching its register.
fn FakeExpander.drops_transfer(edit self) -> Bool {
  use_fault(edit @transfers_to_fail) or Clock.monotonic() < @dark_until
}

// Lets time pass. Returns false if the task was canceled or reached its deadline first.
fn FakeExpander.pass_time(edit self, time: Duration) -> Bool {
  if tasks.sleep(time) is not :woke { return false }
  @catch_up()
  true
}

pub FakeExpander is Expander {
  fn read_levels(edit self) -> Expander.read_levels {
    if not @pass_time(@transfer_time) { return :canceled }
    if @drops_transfer() { return :failed }
    :value(@levels)
  }

  fn read_capture(edit self) -> Expander.read_capture {
    if not @pass_time(@transfer_time) { return :canceled }
    if @drops_transfer() { return :failed }
    edges = replace(edit @capture, 0)
    for (pin, level) in replace(edit @between_reads, []) {
      @set_level(pin, level, Clock.monotonic())
    }

    if use_fault(edit @captures_to_lose) { :failed } else { :value(edges) }
  }

  fn write_interrupt_mask(edit self, pins: u16) -> Expander.write_interrupt_mask {
    if not @pass_time(@transfer_time) { return :canceled }
    if @drops_transfer() { return :failed }
    was_asserted = @is_asserted()
    @interrupt_mask = pins
    @interrupt_if_newly_asserted(was_asserted)
    :done
  }

  fn wait_for_interrupt(edit self, limit: Duration) -> Expander.wait_for_interrupt {
    deadline = Clock.monotonic() + limit
    @catch_up()
    while not replace(edit @has_interrupt, false) {
      now = Clock.monotonic()
      if now >= deadline { return :no_interrupt }
      wake = min(deadline, @script.peek()?.at else deadline)
      if not @pass_time(wake - now) { return :canceled }
    }

    :interrupt
  }
}

// Polls until `time` has passed, and returns the events. The last poll is allowed to finish, so
// this can take up to a poll interval and a debounce time longer. If a poll fails, so does this,
// and the events so far aren't returned.
pub fn poll_for(edit scanner: Scanner, time: Span) -> List<Event> fails ScanError {
  end = Clock.monotonic() + time
  var events = List<Event>()
  while Clock.monotonic() < end { scanner.poll(event => events.push(event)) }
  events
}

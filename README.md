# keyscan

A Stet package that scans up to 16 keys behind a serial I/O expander, debounces them, and reports
presses and releases. It listens for the expander's interrupt and also polls on a timer, so a missed
interrupt only delays an edge, though a very short tap may then be a blip and not a press (see
below). It can also report long presses, repeats, and stuck or chattering keys, and turn keys off and
on while it runs. It comes with a fake expander for testing your keypad logic.

## Using it

Add it with `stet add DIR acme/keyscan`, and write `may use Clock, tasks` under its entry in
package.stet. It needs `tasks` because `poll` looks at your deadline, and may sleep until it. So a
function of yours that polls and lists what it `uses` has to list `tasks` too.

```stet
import acme/keyscan { Expander, Repeat, Scanner, Settings }
import tasks

fn watch_keys() {
  var scanner = Scanner(Settings {
    pins: 0x0fff,
    long_press_time: 1s,
    repeat: Repeat { pins: 0b11, delay: 400ms, interval: 100ms },  // The arrows, on pins 0 and 1.
    stuck_time: 30s,
    chatter_time: 500ms,
  })

  loop {
    scanner.poll(event => match event {
      :pressed(pin) => Console.print("key {pin} down")
      :released(pin) => Console.print("key {pin} up")
      :blip(_) => {}
      :long_press(pin) => Console.print("key {pin} held")
      :repeat(pin) => Console.print("key {pin} again")
      :stuck(pin) => Log.line("key {pin} is jammed")
      :chattering(pin) => Log.line("key {pin} is worn")
    }) catch :bus_failed {
      Log.line("the keypad didn't answer")
      _ = tasks.sleep(10ms)  // A poll can fail at once, so don't retry in a tight loop.
    }
  }
}
```

Call that inside `with Expander = …`, with your board's provider of the port. demo/board.stet is one
to start from, and `stet run demo/main.stet -- '1111#2580#'` runs a door panel on it.

Use just one `Scanner` for each expander, even if two would have different `pins`. Each read clears
the edges of all sixteen, so two scanners would hide each other's bounce.

| Call | What it does |
|-|-|
| `poll(report)` | Waits for an interrupt or the timer, scans, and goes on for up to the debounce time if it found edges. |
| `scan()` | Reads once and returns the events, for an event loop of your own. Call it on each interrupt and at `next_scan`. |
| `is_pressed(pin)` | Gives a key's reported state. |
| `is_stuck(pin)` | Is true from a key's stuck report until its release. |
| `is_chattering(pin)` | Is true from a key's chattering report until it settles or is turned off. |
| `set_keys_on(pins)` | Turns on the keys whose bits are set, and turns off the rest. |
| `keys_on()` | Gives the bits of the keys that are on. |

`poll` and `scan` fail with `:bus_failed`, `:timed_out` or `:canceled`, and can then be called again.

| Setting | Default | Meaning |
|-|-|-|
| `pins` | `0xffff` | Bit n is set if pin n has a key. The others are ignored. |
| `debounce` | `20ms` | How long a pin has to keep still before it's reported. |
| `poll_interval` | `30ms` | How long to go between scans if no interrupt comes. |
| `long_press_time` | off | How long a key has to be held for a long press. |
| `repeat` | off | The `pins` whose keys repeat, the `delay` before the first repeat, and the `interval` between them. |
| `stuck_time` | off | How long a key has to be held to be stuck. |
| `chatter_time` | off | How long a key has to be unsettled before another move means that it's chattering. |

A **blip** says that a pin moved, or may have, and came to rest where it was. The expander doesn't
record how long a pin was low, so a tap that ends before it's confirmed is a blip and not a press. A
key is sure to be pressed if it's held still for longer than `debounce`, plus `poll_interval` if its
interrupt is missed, plus the time of four scans. With the defaults, that's about 20 ms, or 50 ms
after a missed interrupt. It assumes that you keep polling, so hand slow work to another task, and
that the bus works. A deadline adds a little to those times.

## Deadlines and cancels

A program with other work can give each poll a deadline:

```stet
tasks.limit_waits(10ms, () => scanner.poll(handle)) catch reason {
  // A deadline that passes just as a transfer ends can come as `:canceled`.
  if reason is :bus_failed or tasks.is_canceled() { fail reason }
}
```

If the bus works and its transfers take a steady time, a key that's held still is pressed, and then
released, with **any deadline longer than three transfers**. A transfer that's cut short would restart
every key's debounce time, so `poll` doesn't begin a scan with the time of four transfers or less
left, going by how long the last scan took. It waits for the deadline and fails with `:timed_out`, and
the next poll makes that scan at once. So each scan can come up to four transfers late, plus the time
that you take to poll again. A press or a release needs two scans.

Each of these can still cut a transfer short. That loses no edge, but every key that's on gets a blip,
and a short tap may be one too. **If it happens within every debounce time, no key is ever pressed.**

- **A deadline of three transfers or less.** A scan that writes the mask doesn't fit, and once one has
  failed, every retry has to write it. Time that you spend under the deadline before the poll counts
  against it, and so does any that your provider takes over a wait of no length.
- **Uneven transfers.** A scan can be cut short if it takes over twice as long as the last one's reads.
  And after one slow scan, the next can be put off by up to twice that time, though only once.
- **A cancel,** which `poll` can't see coming. So use a deadline, and not a cancel, to end each poll.
- **A deadline on `scan`,** which always reads at once. Give each call more than three transfers of
  its own, after any wait for the interrupt.

## Long presses, repeats, and stuck or chattering keys

Each of these four *timed events* comes only if its setting is on.

| Event | When it comes |
|-|-|
| `:long_press(pin)` | Once in a press, when the held time reaches `long_press_time`. A key that repeats gets none. |
| `:repeat(pin)` | When the held time reaches `delay`, and then whenever it has grown by `interval` since the last repeat. A late scan gives just one. |
| `:stuck(pin)` | Once in a press, when the held time reaches `stuck_time`. No long press or repeat comes with it or after it. The key stays pressed until its release. |
| `:chattering(pin)` | When a scan finds that the key has moved again, and its unsettled time has reached `chatter_time`. It comes once until the key settles. |

A key is *unsettled* from the scan that finds an edge, or counts one for a failed transfer, until its
press, release or blip. Two times grow from the start of one successful scan to the start of the
next, if none failed between them:

- **Held time** grows if the first scan left the key on and pressed, both read its pin low, and the
  second neither found nor counted an edge. So the wait before a blip counts, and a jammed key with a
  poor contact is still reported stuck. It starts from zero at the press, and when the key is turned
  back on.
- **Unsettled time** grows if both left the key unsettled. It goes back to zero when the key settles.

A long press, a repeat or a stuck report comes only from a scan that leaves the key pressed and
settled, which may be the one that gives its blip. A scan gives its presses, releases and blips first,
and then its timed events in the order of their pins. `next_scan` allows for a settled key's next long
press, repeat or stuck report, so a steady hold gets them on time whatever the poll interval. No extra
scan is made for chatter.

**A glitch or a failed transfer costs the held time since the last scan,** which can be as much as the
poll interval. With a long one, that can lose a long press: if it's 10 s, a glitch 0.9 s into a 1.5 s
hold leaves too little for a long press of 1 s. Keep the poll interval well under your timed settings.

**Two ordinary edges look like chatter to a caller who leaves the chatter time between scans.** So
can just one, if it comes between a scan's two reads, or while a bus that keeps failing has left the
key unsettled for that long.

## Turning keys off and on

Call `set_keys_on` between polls or scans. It doesn't touch the bus, and can't fail. Every key starts
on, and bits for pins with no key are dropped. Here is a lockout for the `Door` in demo/door.stet:

```stet
// Returns once the right code is entered. Every third wrong one locks the keypad for 30 seconds.
fn wait_for_code(edit scanner: Scanner, edit door: Door) {
  var is_open = false, wrong_codes = 0, locked_until: MonotonicTime? = none
  while not is_open {
    // Giving the same keys again costs nothing, so this can come before every poll.
    is_time_up = locked_until is some(end) and Clock.monotonic() >= end
    scanner.set_keys_on(if locked_until is none or is_time_up { 0xffff } else { 0 })
    scanner.poll(event => {
      if locked_until is not none { return }
      match door.handle(event) {
        some(:opened) => is_open = true
        some(:refused) => {
          wrong_codes += 1
          if wrong_codes % 3 == 0 { locked_until = Clock.monotonic() + 30s }
        }
        none => {}
      }
    }) catch :bus_failed {
      _ = tasks.sleep(10ms)
      continue
    }

    // A key that's still down is pressed by the first poll after it's turned on, so that poll's
    // events are ignored too.
    if is_time_up { locked_until = none }
  }
}
```

- **A key that's off** is like a pin with no key. It's left out of the interrupt mask, causes no scan
  and gives no events, not even a blip for a failed transfer. Any edge that's read for it is dropped.
  With every key off, the timer's scans go on.
- **A key that's turned back on** starts as it did at the first scan. If it's held down, it's pressed
  after the debounce time, and an edge that's still in the capture is reported like any other. A tap
  that began and ended while it was off is at most a blip.
- **After a change,** the next scan is due at once, unless the last one failed, when the retry keeps
  its time. That scan writes the mask before it reads, and until then the old mask can still raise an
  interrupt. Giving the keys that are already on changes nothing.
- **The other keys** lose no edge, and none of their times restarts or pauses.

So that no edge is lost and presses and releases still alternate, a key doesn't start afresh in three
cases. Each gets its event once it's on, and its pin has kept still for the debounce time.

| The key | What it gets |
|-|-|
| Was pressed when it was turned off | Its release, or a blip if it's down. It stays pressed until its release, and stuck if it was. Its held time starts from zero, and a repeat waits for `delay` again. A long press or stuck report that it has had doesn't come again. |
| Was unsettled when it was turned off | A press, a release or a blip. Its unsettled time starts from zero. |
| Is turned on after a failed transfer, before any scan has succeeded | A press, a release or a blip, as the other keys do. |

**No release comes while a key is off.** So if a press starts something, such as a motor, stop it
yourself when you turn that key off.

## Bus faults and loss of power

- A failed or malformed transfer may mean that the expander lost power, so it counts as an edge on
  every key that's on. Each one's debounce time starts again once the bus answers, and a key that
  hasn't changed gets a blip. Keys that were waiting to be reported then come in the order of their
  pins.
- A transfer that a cancel or a deadline cuts short counts as a failed one, here and everywhere else
  on this page, since a dead bus may only hang. The error is still `:canceled` or `:timed_out`. A wait
  that's cut short counts as no edge.
- After a scan that fails, for any reason, the next is due 5 ms after it began, or at an interrupt
  if that's sooner. Each further failure in a row doubles that time, up to the poll interval.
  `next_scan` gives it too.
- A loss of power clears the interrupt mask. So a scan first writes the mask if the one before it
  failed, or if the mask was last written a second or more ago. No extra scan is made for that.
- **The scanner can't know what the pins did in an outage that no transfer met.** A tap in it, or an
  edge that hadn't been read when it began, can go unmentioned, and a key that moved and came back
  can be taken to have kept still. There are then no interrupts for up to a second and a poll
  interval, so a short tap can be a blip. The timer's scans still bring each key in line with its pin.

## The expander

A key pulls its pin low. Bit n of each register is for pin n.

| Operation | Register |
|-|-|
| `read_capture()` | The pins that have changed since it was last read. Reading clears it, so never retry this in a provider. |
| `read_levels()` | The pins that are high now. |
| `write_interrupt_mask(pins)` | The pins whose captured edges raise the interrupt. |
| `wait_for_interrupt(limit)` | None. It waits for the interrupt line, or just sleeps on a board without one. |

## Testing your keypad logic

In a .tests file, `with keyscan` provides the fake. Time is simulated, so nothing really waits.

```stet
import acme/keyscan { Expander, Scanner, poll_for }

test "a bouncy tap is one press, even if its interrupt is missed" with keyscan {
  var scanner = Scanner()
  Expander.miss_interrupts(1)
  Expander.tap(3, after: 50ms, hold: 80ms, bounces: 4)
  expect poll_for(edit scanner, 300ms) == [:pressed(3), :released(3)]
}
```

| To script | Call on `Expander` |
|-|-|
| Keys, with bounce | `press(pin)`, `release(pin)`, `tap(pin)` and `tap_each(pins)`, each with `bounces: n` |
| Missed interrupts | `miss_interrupts(count)` |
| Edges between two scans | `tap(pin, hold: 2ms)`, with its interrupt missed |
| An edge between one scan's two reads | `change_between_reads(pin, :low)` |
| Bus faults | `fail_transfers(count)`, and `lose_captures(count)`, which clears the register and then fails |
| A loss of power | `lose_power(after: 20ms, length: 5ms)`, which clears the capture and the mask even if its length is zero |

keyscan.fakes describes each, and demo/door.tests uses them on a door's logic.

- Script the fake on the test's own lines, and not in a helper or a closure. Poll it from the test's
  own task, which includes the first function of a `tasks.all`. The compiler refuses the others.
- `poll_for` returns no events if a poll fails. To test a bus fault, call `poll` yourself.

## What's proved

These are proved of the `Scanner` that you call, for all sixteen pins, any settings and any answers
from the expander.

- **No edge is lost.** When a scan reads an edge for a key that's on, the scanner keeps it until a
  scan returns that key's press, release or blip, even if a scan fails or the key is turned off. If
  any transfer fails or is cut short, that counts as an edge on every key that's
  on. `poll` passes on every event of its scans, once and in order, even if it then fails.
- **Presses and releases alternate.** Keys start as released, and a scan returns a press or a release
  exactly when the key's state changes. Turning keys off or on changes no key's state.
- **A press needs the debounce time that you set.** A key is pressed only if an earlier scan saw its
  pin low, and no scan since saw it move, saw it high or failed. The time counts from
  after that scan's reads to before this one's, however long each transfer takes. Releases and
  blips wait likewise.
- **One poll brings the keys back in line.** When a poll succeeds, each key that's on and whose pin
  it saw keep still is reported as its pin is, with or without an interrupt. A successful `scan` does
  the same for a key that has been on, and seen to keep still, for the debounce time. What the other
  pins do makes no difference.
- **A key that's off gives no events,** and no scan changes its state. Only `set_keys_on` turns keys
  off or on, and it changes nothing if it's given the keys that are on.
- **A tap that begins and ends while its key is off is never a press.** A key that's turned back on
  starts afresh, apart from the three cases above, and its debounce time always starts again. A
  released key that went down while it was off is still pressed if it then stays down for that time.
- **Held time never includes any from before a key was last turned on.** A repeat then waits for its
  delay again, and a long press or stuck report that the key has had doesn't come again in that press.
- **Turning one key off or on leaves the others alone.** They keep their edges, and their debounce,
  held and unsettled times.
- **A scan gives keys in the order in which they were seen to come to rest.** Keys that were first
  seen at rest in the same scan come by pin, whichever really moved first. So a missed interrupt, a
  late scan or a failed transfer can swap two keys. The scan's timed events come last, by pin.
- **Timed events come exactly when they're due.** Each `scan` keeps the held and unsettled times as
  described above, and returns a timed event exactly when their table calls for it. One whose setting
  is off never comes. `is_stuck` and `is_chattering` are true for as long as the table of calls says.
- **A pressed key's held time grows just while its pin is seen to stay low.** That's from one scan to
  the next, if the key was on for both, both read it low, and the second had no edge. It counts from
  the start of the first, so it can include the moments before that scan's reads.
- **Nothing repeats once the finger has lifted, or on a dead bus.** A long press, a repeat or a stuck
  report comes only between a key's press and its release, from a scan that read its pin low and
  with no edge. A failed scan adds to neither time, and makes no key stuck or chattering.
- **A missed interrupt can't put off a scan.** The next one is always due within the poll interval.
  After a successful scan, it's also due as soon as any key could settle, or a settled key could get
  a long press, a repeat or a stuck report. `poll` asks to wait no longer than that for an interrupt.
  If it puts off a scan for a deadline, that changes no key, and the scan is then due at once.
- **Bus faults are reported.** `poll` and `scan` fail exactly when a transfer or a wait goes wrong,
  with the error for that fault, or when `poll` puts off a scan. But if a scan was already due, `poll`
  ignores a malformed answer to its wait. A failed scan settles no key.
- **The first retry is due in 5 ms.** That counts from when the failed `scan` began, if the one before
  it succeeded. No scan asks for a retry sooner. A poll interval under 5 ms takes the place of that time.
- **The mask is kept fresh.** `scan` writes the mask of the keys that are on before it reads if it's
  the first, follows a failure or a change of those keys, or begins a second or more after the last
  that did. No other scan writes it. A change makes a scan due at once, unless the last one failed.
- The scanner's own code never panics.

The compiler also refuses a copy of a `Scanner`, and any scanner code that reads the capture and
doesn't merge it into the keys.

### Where the proofs stop

- They're about what the expander answered. That this is true of the real pins depends on the
  expander latching every change unless a transfer fails, on nothing else reading its capture, and
  on your provider keeping to the port's rules. An outage that no transfer met breaks the first.
- They don't say that an edge that's kept is ever reported. That needs the debounce time to pass with
  no transfer failed or cut short.
- Bringing keys back in line assumes that the monotonic clock never goes back.
- The proofs about `poll` are checked with the demo's handler and provider, and not with yours. They
  follow each event as far as the one-line helper that calls your handler.
- They don't say that a poll ever ends, or that a scan isn't due sooner than it has to be.

## What's only tested

These are tested on the fake, with examples and with generated waveforms, faults, outages and
uneven transfers. Nothing has run on real hardware.

- That the rules hold of the pins themselves, and that the events reach your handler.
- That a poll ends, even while a key chatters, and that an idle or dead bus isn't scanned too often.
  A dead bus is still tried at each interrupt, so a line that stays asserted needs the pause above.
- That the time to a retry doubles with each failure in a row, and that `poll` keeps to `scan`'s
  times for retries and for the mask.
- That keys are heard when each poll has a deadline, and which scans are put off for one.
- That the interrupts come back after an outage that no transfer met.
- That `poll` gives the timed events on time, and doesn't go on just because a key is held.
- That a jammed key is reported stuck or chattering, however it glitches.
- That the timed events change no other event, and bring a scan forward only for a long press, a
  repeat or a stuck report. With their settings off, nothing changes.
- That a key that's off causes no scan, and that another key's events are the same whether or not
  it's turned off and on.
- The lockout above, whatever is typed during it.
- How soon events come, and their order from one scan to the next.
- The fake itself: its waveforms to the millisecond, its interrupts, its faults and its outages.

At run time, `Settings` is checked for a negative debounce time or any other time that isn't
positive, unless the compiler can rule those out.

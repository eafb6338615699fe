# keyscan

keyscan is a Stet package for people who make keypads, such as those on door panels, lab instruments
and vending machines. It reads up to 16 keys through a serial I/O expander, debounces them, and
tells your program when each is pressed and released. It polls on a timer as well as listening for
the expander's interrupt, so a missed interrupt never loses an edge. It comes with a fake expander,
so you can test your keypad logic with no hardware.

## Getting presses and releases

Add the package with `stet add DIR acme/keyscan`, and write `may use Clock, tasks` under its entry
in package.stet. Then make a `Scanner`, provide the `Expander` port, and call `poll` in a loop. Save
this program as src/main.stet, and start it with `stet run`.

```stet
import acme/keyscan { Expander, Scanner }
import tasks

fn main() {
  var scanner = Scanner()
  start = Clock.monotonic()
  with Expander = Board { start } {
    while Clock.monotonic() - start < 500ms {
      scanner.poll(event => match event {
        :pressed(pin) => Console.print("key {pin} down")
        :released(pin) => Console.print("key {pin} up")
        else => {}
      }) catch :bus_failed {
        Log.line("the keypad didn't answer")
        _ = tasks.sleep(10ms)  // A poll can fail at once, so don't retry in a tight loop.
      }
    }
  }
}

// This stands in for your hardware. The key on pin 3 pulls it low from 100 ms to 300 ms.
type Board { start: MonotonicTime, last_levels: u16 = 0xffff }

fn Board.levels(self) -> u16 {
  if 100ms <= Clock.monotonic() - @start < 300ms { 0xfff7 } else { 0xffff }
}

Board is Expander {
  fn read_levels(self) -> Expander.read_levels { :value(@levels()) }

  fn read_capture(edit self) -> Expander.read_capture {
    before = replace(edit @last_levels, @levels())
    :value(before ^ @last_levels)
  }

  fn write_interrupt_mask(self, _pins: u16) -> Expander.write_interrupt_mask { :done }

  fn wait_for_interrupt(self, limit: Duration) -> Expander.wait_for_interrupt {
    if tasks.sleep(limit) is :woke { :no_interrupt } else { :canceled }
  }
}
```

It prints this:

```text
key 3 down
key 3 up
```

Each `poll` waits for an interrupt or the timer, and then *scans*, which means that it reads the
expander once. If a pin has moved, it goes on for up to the debounce time, and gives your handler
each event as soon as it's known. Every key starts as released.

You'll also get `:blip(pin)`, which most programs ignore. A *blip* says that a pin moved, or may
have, and came to rest where it was. That's noise, or a tap that ended before a scan could confirm
it.

On real hardware, each of the board's first three functions is one transfer on your serial bus, and
returns `:failed` if that goes wrong. Bit n of each register is for pin n, and a key pulls its pin
low.

| Operation | What your board does |
|-|-|
| `read_levels()` | It returns the pins that are high now. |
| `read_capture()` | It returns the pins that have changed since the last read. Reading clears them, so never retry this yourself. |
| `write_interrupt_mask(pins)` | It chooses the pins whose captured edges raise the interrupt. |
| `wait_for_interrupt(limit)` | It waits for the interrupt line, or just sleeps if there's none. |

Use just one `Scanner` for each expander, even if two would have different keys. Each read clears
the edges of all sixteen pins, so two scanners would hide each other's bounce.

For a larger example, run `stet run demo/main.stet -- '1111#2580#'` in this package's folder. It's a
door panel that opens for a code.

## What's proved

These are proved of the `Scanner` that you call, for all sixteen pins, any settings and any answers
from the expander. The sections further down give the rules that they name.

- **No edge is lost.** An edge that's read for a key that's on is kept until a scan returns that
  key's press, release or blip, even if a scan fails or the key is turned off. `poll` passes on
  every event of its scans, once and in order, even if it then fails.
- **Presses and releases alternate.** One is reported exactly when a key's state changes.
- **A press needs the debounce time.** Its pin must have been seen to stay low, with no scan failed,
  from after one scan's reads to before another's. Releases and blips wait likewise.
- **One poll brings the keys back in line,** with or without an interrupt. When it succeeds, each
  key that's on and whose pin it saw keep still is reported as its pin is, whatever the other pins
  do. A `scan` does the same for a key that has been on, and seen to keep still, for the debounce
  time.
- **A missed interrupt can't put off a scan.** `next_scan` is never later than its rule allows, and
  `poll` asks to wait no longer than that. If it puts off a scan for a deadline, no key changes and
  the scan is due at once.
- **Each scan gives its events in order,** by when it saw their pins come to rest. Timed events
  follow.
- **Timed events come from just the scans that their rules call for.** Held and unsettled times grow
  as described, and `is_stuck` and `is_chattering` follow the events. So nothing repeats once a scan
  sees the finger lift, and a failed scan brings no key nearer to being stuck or chattering.
- **A key that's off gives no events, and a tap that begins and ends while it's off is never a
  press.** One that's turned back on starts afresh, apart from the three cases below, and its
  debounce and held times always start again. The other keys are left alone. Only `set_keys_on`
  turns keys off or on.
- **Bus faults are reported.** A call fails, with the right error, just when a transfer or a wait
  that it needs goes wrong or a scan is put off. A failed scan settles no key, and counts as an edge
  on every key that's on. If the scan before it succeeded, `scan` asks for the retry on time, and it
  never asks for one sooner.
- **`scan` writes the interrupt mask just when it should.**
- **The scanner's own code never panics.**

The compiler also refuses a copy of a `Scanner`, and any scanner code that takes a reading and
doesn't merge it into the keys.

The proofs have these limits:

- They're about what the expander answered. That's true of the real pins only if the expander
  latches every change unless a transfer fails, nothing else reads its capture, and your board keeps
  to the port's rules. An outage that no transfer met breaks the first of those.
- They don't say that an edge that's kept is ever reported. That needs the debounce time to pass
  with no transfer failed or cut short.
- They don't say that a poll ever ends, or that a scan isn't due sooner than it has to be.
- Bringing keys back in line assumes that the monotonic clock never goes back.
- Those about `poll` are checked with the demos' handlers and boards, and not with yours. They
  follow each event as far as the one-line helper that calls your handler.

## What's only tested

Nothing has run on real hardware. These are tested on the fake, with examples and with generated
waveforms, faults, outages and uneven transfers.

- The rules hold of the pins themselves, and the events reach your handler.
- Events come as soon as this page says, timed ones included, and in order from one scan to the
  next.
- A poll ends, even while a key chatters, and doesn't go on just because a key is held.
- An idle or dead bus isn't scanned too often, the time to a retry doubles, and `poll` keeps to
  `scan`'s times for retries and for the mask.
- Keys are heard when each poll has a deadline, and the right scans are put off for one.
- The interrupts come back after an outage that no transfer met.
- A jammed key is reported stuck or chattering, however it glitches.
- Turning timed events on changes no other event, and brings a scan forward only for a long press, a
  repeat or a stuck report.
- A key that's off causes no scan, and turning one key off and on changes none of another's events.
- The lockout below ignores whatever is typed during it.
- The fake's waveforms, interrupts, faults and outages are as they were scripted.

## Testing your keypad logic

In a .tests file, `with keyscan` provides the fake. Time is simulated, so nothing really waits.

```stet
import acme/keyscan { Expander, Scanner, poll_for }

test "a bouncy tap is one press, even if its interrupt is missed" with keyscan {
  var scanner = Scanner()
  Expander.miss_interrupts(1)
  Expander.tap(3, after: 50ms, hold: 80ms, bounces: 4)
  expect poll_for(edit scanner, 300ms) == [:pressed(3), :released(3)]
}
```

| To script | Call on `Expander` |
|-|-|
| Keys, with bounce | `press(pin)`, `release(pin)`, `tap(pin)` and `tap_each(pins)`, each with `bounces: n` |
| Missed interrupts | `miss_interrupts(count)` |
| Edges between two scans | `tap(pin, hold: 2ms)`, with its interrupt missed |
| An edge between one scan's two reads | `change_between_reads(pin, :low)` |
| Bus faults | `fail_transfers(count)`, and `lose_captures(count)`, which clears the register and then fails |
| A loss of power | `lose_power(after: 20ms, length: 5ms)`, which clears the capture and the mask even if its length is zero |

keyscan.fakes describes each, and demo/door.tests uses them on a door's logic.

- Script the fake on the test's own lines, and not in a helper or a closure. Poll it from the test's
  own task, which includes the first function of a `tasks.all`. The compiler refuses the others.
- `poll_for` returns no events if a poll fails. To test a bus fault, call `poll` yourself.

## Settings and calls

To change a setting, write `Scanner(Settings { pins: 0x0fff, debounce: 10ms })`. The debounce time
can be zero, and every other time has to be positive. That's checked at run time, unless the
compiler can tell.

| Setting | Default | Meaning |
|-|-|-|
| `pins` | `0xffff` | Bit n is set if pin n has a key. The others are ignored. |
| `debounce` | `20ms` | A pin has to keep still for this long before it's reported. |
| `poll_interval` | `30ms` | This is the time between scans if no interrupt comes. |
| `long_press_time`, `repeat`, `stuck_time`, `chatter_time` | off | Each turns on one of the [timed events](#timed-events). |

| Call | What it does |
|-|-|
| `poll(report)` | It waits, scans and reports, as above. It looks at your deadline, so a function of yours that polls and lists what it `uses` has to list `tasks`. |
| `scan()` | It reads once and returns the events, for an event loop of your own. Call it on each interrupt and at `next_scan`. |
| `next_scan` | This field says when the next scan is due. That's within the poll interval, and after a successful scan it's as soon as a key could settle or get a long press, a repeat or a stuck report. |
| `is_pressed(pin)` | It gives a key's reported state. |
| `is_stuck(pin)` | It's true from a key's stuck report until its release. |
| `is_chattering(pin)` | It's true from a key's chattering report until it settles or is turned off. |
| `set_keys_on(pins)`, `keys_on()` | They set and give the bits of the [keys that are on](#turning-keys-off-and-on). |

## Short taps and missed interrupts

A key is sure to be pressed if it's held still for longer than `debounce`, plus `poll_interval` if
its interrupt is missed, plus the time of four scans. With the defaults, that's about 20 ms, or
50 ms after a missed interrupt. A shorter tap may be a blip, since the expander doesn't record how
long a pin was low. This assumes that the bus works and that you keep polling, so hand slow work to
another task.

**A missed interrupt can make one press of two,** because a lift needs that long too. Say that a key
is tapped twice with 45 ms between the taps, and the interrupt for that lift is missed. It may then
get a press, a blip and one release.

**A missed interrupt, a late scan or a failed transfer can swap two keys.** A scan gives its
presses, releases and blips in the order in which their pins were seen to come to rest. Those that
were first seen at rest in the same scan come by pin, whichever really moved first. Its timed events
come last, by pin.

## Bus faults and loss of power

`poll` and `scan` fail with `:bus_failed` if the board's answer is failed or malformed, and with
`:timed_out` or `:canceled` if they're cut short. You can call them again after any of those. If a
scan was already due, `poll` ignores a malformed answer to its wait.

- A transfer that fails or is cut short may mean that the expander lost power, since a dead bus may
  only hang. So it counts as an edge on every key that's on. Each one's debounce time starts again
  once the bus answers, and a key that hasn't changed gets a blip.
- After a scan fails, the next is due 5 ms after it began. Each further failure in a row doubles
  that time, but it's never more than the poll interval. An interrupt still starts a scan sooner, so
  pause after a failure in case the line stays asserted.
- A loss of power clears the interrupt mask. So a scan writes the mask before it reads if it's the
  first, follows a failure or a change of the keys that are on, or begins a second or more after the
  last that wrote it. No extra scan is made for the mask's age.
- **The scanner can't know what the pins did in an outage that no transfer met.** A tap in it, or an
  edge that hadn't been read when it began, can go unmentioned, and a key that moved and came back
  can be taken to have kept still. There are then no interrupts for up to a second and a poll
  interval, so a short tap can be a blip. The timer's scans still bring each key in line with its
  pin.

## Deadlines and cancels

A program with other work can give each poll a deadline:

```stet
tasks.limit_waits(10ms, () => scanner.poll(handle)) catch reason {
  // A deadline that passes just as a transfer ends can come as `:canceled`.
  if reason is :bus_failed or tasks.is_canceled() { fail reason }
}
```

If the bus works and its transfers take a steady time, keys are heard with **any deadline longer
than three transfers**. To avoid cutting a transfer short, `poll` doesn't begin a scan with the time
of four transfers or less left, going by how long the last scan took. It waits for the deadline and
fails with `:timed_out`, and the next poll makes that scan at once. So each scan can come up to four
transfers late, plus the time that you take to poll again. A press or a release needs two scans.

Each of these can still cut a transfer short, which counts as a bus fault. **If that happens within
every debounce time, no key is ever pressed.**

- **A deadline of three transfers or less** has no room for a scan that writes the mask, as every
  retry does. Time that you spend under the deadline before the poll counts against it, and so does
  any that your board takes over a wait of no length.
- **Uneven transfers** can make a scan take over twice as long as the last one's reads. And after
  one slow scan, the next can be put off by up to twice that time, though only once.
- **A cancel** comes with no warning. So use a deadline, and not a cancel, to end each poll.
- **A deadline on `scan`** never puts it off. Give each call more than three transfers of its own,
  after any wait for the interrupt.

## Timed events

Each of these four events comes only if its setting is on. For example, this has the keys on pins 0
and 1 repeat: `repeat: Repeat { pins: 0b11, delay: 400ms, interval: 100ms }`.

| Event | When it comes |
|-|-|
| `:long_press(pin)` | It comes once in a press, when the held time reaches `long_press_time`. A key that repeats gets none. |
| `:repeat(pin)` | It comes when the held time reaches `delay`, and then whenever that has grown by `interval` since the last repeat. A late scan gives just one. |
| `:stuck(pin)` | It comes once in a press, when the held time reaches `stuck_time`. No long press or repeat comes with it or after it. The key stays pressed until its release. |
| `:chattering(pin)` | It comes when a scan finds that the key has moved again, and its unsettled time has reached `chatter_time`. It comes once until the key settles, and no extra scan is made for it. |

A key is *unsettled* from the scan that finds or counts an edge until its press, release or blip.
The first three events come only from a scan that leaves the key pressed and settled, which may be
the one that gives its blip. A steady hold gets them on time, whatever the poll interval.

Both times grow from the start of one successful scan to the start of the next, if none failed
between them.

- **Held time** starts from zero at the press. It grows if the first scan left the key on and
  pressed, both read its pin low, and the second neither found nor counted an edge. So it includes
  the wait before a blip, and can include the moments before the first scan's reads.
- **Unsettled time** grows if both left the key unsettled. It goes back to zero when the key
  settles.

**A glitch or a failed transfer costs the held time since the last scan,** which can be as much as
the poll interval. If that's 10 s, a glitch 0.9 s into a 1.5 s hold leaves too little for a long
press of 1 s. Keep the poll interval well under your timed settings.

**Two ordinary edges look like chatter to a caller who leaves the chatter time between scans.** So
can just one, if it comes between a scan's two reads, or while a bus that keeps failing has left the
key unsettled for that long.

## Turning keys off and on

Every key starts on. Between polls or scans, `set_keys_on` turns on the keys whose bits are set, and
turns off the rest. It doesn't touch the bus and can't fail, and it drops bits for pins with no key.

- **A key that's off** is like a pin with no key. It's left out of the interrupt mask, causes no
  scan and gives no events, and any edge that's read for it is dropped. With every key off, the
  timer's scans go on.
- **No release comes while a key is off.** So if a press starts something, such as a motor, stop it
  yourself when you turn that key off.
- **A key that's turned back on** starts as it did at the first scan. If it's held down, it's
  pressed after the debounce time. An edge that's still in the capture is reported like any other,
  so a tap while it was off can be a blip.
- **After a change,** the next scan is due at once, unless the last one failed, when the retry keeps
  its time. Until that scan, the old mask can still raise an interrupt. Giving the keys that are
  already on changes nothing.
- **The other keys** lose no edge, and none of their times restarts or pauses.

In three cases a key doesn't start afresh. It gets an event once it's on, and its pin has kept still
for the debounce time.

| The key | What it gets |
|-|-|
| It was pressed when it was turned off. | It gets its release, or a blip if it's down. It stays pressed until its release, and stuck if it was. Its held time starts from zero, and a repeat waits for `delay` again. A long press or stuck report that it has had doesn't come again. |
| It was unsettled when it was turned off. | It gets a press, a release or a blip. Its unsettled time starts from zero. |
| It's turned on after a failed transfer, before any scan has succeeded. | It gets a press, a release or a blip, as the other keys do. |

Here is a lockout for the `Door` in demo/door.stet:

```stet
// Returns once the right code is entered. Every third wrong one locks the keypad for 30 seconds.
fn wait_for_code(edit scanner: Scanner, edit door: Door) {
  var is_open = false, wrong_codes = 0, locked_until: MonotonicTime? = none
  while not is_open {
    // Giving the same keys again costs nothing, so this can come before every poll.
    is_time_up = locked_until is some(end) and Clock.monotonic() >= end
    scanner.set_keys_on(if locked_until is none or is_time_up { 0xffff } else { 0 })
    scanner.poll(event => {
      if locked_until is not none { return }
      match door.handle(event) {
        some(:opened) => is_open = true
        some(:refused) => {
          wrong_codes += 1
          if wrong_codes % 3 == 0 { locked_until = Clock.monotonic() + 30s }
        }
        none => {}
      }
    }) catch :bus_failed {
      _ = tasks.sleep(10ms)
      continue
    }

    // A key that's still down is pressed by the first poll after it's turned on, so that poll's
    // events are ignored too.
    if is_time_up { locked_until = none }
  }
}
```

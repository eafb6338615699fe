# Reviews

Since these two reviews, the first one's bug and its item 1 have been fixed, and so have the second's
items 1, 2 and 4. README.md now gives that one's item 3 as a limit. The owner wants the rest as they are.

## 2027-01-07, of 2decbf0

One bug was found.

### Bug: a held key is never pressed if each poll is given a deadline

A program that has other work to do gives each poll a deadline, and polls again at once. The bus has
no faults, no interrupt is missed, and the key doesn't bounce.

```stet
test "a held key is pressed, though each poll has a deadline" with keyscan {
  sim.set_max_delay(0ms)
  var scanner = Scanner(Settings { pins: 1 << 3 }), events = List<Event>()
  Expander.transfer_time = 2ms
  Expander.tap(3, after: 103ms, hold: 60s)
  end = Clock.monotonic() + 61s
  while Clock.monotonic() < end {
    tasks.limit_waits(10ms, () => scanner.poll(event => events.push(event))) catch :timed_out {}
  }

  expect events.has(:pressed(3))
}
```

- **The right answer** is a press of key 3, and then its release. README.md says that a key "is sure
  to be pressed" if it's held still for about 20 ms, as long as you keep polling and the bus works,
  and that a poll can be called again after `:timed_out`. It does warn that a deadline can restart
  the debounce time, but not that a key may then never be heard.
- **The program** gave no event in 61 s, not even a blip. The only failure was `:timed_out`, which
  this caller also gets from an idle keypad. With a deadline of 11 ms, the key is pressed.
- **How often.** It depends on the deadline, and on when the key goes down. Deadlines of 5 to 50 ms
  were tried, with a 2 s hold that began at each ms from 100 to 159. Of those 60 holds, these were
  never pressed:

  | Transfer time | Deadline, and holds lost |
  |-|-|
  | 1 ms | 5 ms: 60. 6 ms: 1. 14 ms: 13. 28 ms: 8. |
  | 2 ms | 5 to 7 ms: 60. 10 ms: 24. 31 ms: 12. |

  With 2 ms transfers, deadlines of 8, 9, 15, 16, 30 and 32 ms also lost some presses of 80 ms taps.
- **It isn't just the simulator.** In a built program on the real clock, with a provider that sleeps
  1 ms in each transfer and has no interrupt line, a key held for 2 s wasn't pressed in 10 of 10 tries
  with a deadline of 14 ms, and in 6 of 10 with 28 ms. With 20 ms, it always was within 52 ms.

### For the owner to decide

README.md or NOTES.md allows each of these, but they could hurt a user. Times are in ms, transfers
take 1 ms, and the settings are the defaults unless they're given.

1. **A new press can be taken for an old one, and get its long press early.** The long-press time is
   500. Key 3 is low from 100 to 700, is turned off at 574 and on at 30,006, and is low again from
   30,000 to 30,200. That second tap gets no press, but a blip at 30,031 and a long press at 30,081,
   when the finger has been down for 81 ms. The ticket asks for a press. This is part of the first
   question in NOTES.md.
2. **A missed interrupt can swap two digits.** Key 5 goes down at 93 and key 3 at 118, and the first
   interrupt is missed. The presses come as 3 and then 5. One failed read does the same: key 5 goes
   down at 100 and key 3 at 115, and the capture's read at 122 fails.
3. **A missed interrupt can make one digit of two.** Key 3 is low from 100 to 215 and from 260 to
   360, and the interrupt at 215 is missed. It gets a press, a blip and a release.
4. **An outage that no transfer meets can make a press, and then lose one.** Key 3 is low from 100 to
   105 and from 119 to 125, and the expander is dark from 104 to 120. It's pressed at 124, though it
   was never low for 20 ms. A 40 ms tap of key 5 at 305 is then only a blip.

### What else was tried, with nothing found

- README.md's `watch_keys` and its sample test, from a separate project that adds the package, and
  the demo.
- About 70,000 generated runs of taps and gaps just over the promised length, with and without
  interrupts, while another key rattled and was turned off and on. Every tap was one press and one
  release, and the key that was off gave nothing.
- No keys and all sixteen, a debounce time of zero or 1 µs, a poll interval of 1 µs, and the longest
  times that can be set.
- A key that's pushed while it's off and held until it's on, and sleeping until `next_scan` just
  after a change of keys.

## 2027-01-07, of 5042283

This second review looked where the first didn't, and found no new bug. The code hasn't changed, so
the bug above is still open.

### For the owner to decide

README.md or NOTES.md allows each of these, but they could hurt a user. The worst is first. Times are
in ms, transfers take 1 ms, and the settings are the defaults unless they're given.

1. **A deadline can hide an outage, and give a false press or lose a tap.** Pins 3 and 5 have keys.
   While the expander is dark, the provider's transfers hang for 25 ms and then return `:failed`, or
   `:canceled` if they're cut short. The user's own loop gives each `scan` a deadline of 20 ms.
   - Key 3 is low from 100 to 110 and from 395 to 410, key 5 goes low at 105, and the expander is dark
     from 106.5 to 400. Key 3 is pressed at 408, though it was never low for 20 ms.
   - Key 3 is low from 200 to 400, and the expander is dark from 121.5 to 600. There's no event at all.

   Both outages begin between a scan's two reads, and then 11 and 17 scans in a row fail with
   `:timed_out`. With a deadline of 100 ms, key 3 gets a blip in both. SPEC.md rules out such a press.
   But the ticket on bus faults asked that a deadline count as an edge only where it did before, which
   is in the capture's read. README.md gives this harm only for an outage that no transfer met.
2. **A jammed key with a poor contact is never reported stuck or chattering.** The long-press time is
   1 s, the stuck time 30 s and the chatter time 500 ms. Key 3 goes low at 100, and then opens for
   0.5 ms every 25, 40 or 50 ms. In five minutes it gets its press and thousands of blips, and nothing
   else, so an operator is never told. With a poll interval of 10 s, a glitch every 9 s is enough to
   keep it from being stuck.
3. **With a long poll interval, one glitch starts a long press again.** The poll interval is 10 s and
   the long-press time 1 s. Key 3 is low from 100 to 2,000, except from 1,100 to 1,100.5. It gets no
   long press, though with the default interval it gets one at 1,164. One failed read of the capture,
   at 1,122, loses it too. This and item 2 follow from the definition of held time, which leaves out
   all the time since the last scan. But README.md also says that a blip only pauses it, and that
   these events come on time whatever the poll interval.
4. **README.md's lockout can keep out someone who has the right code.** `#` stays on while the digits
   are locked, so each try counts as a wrong code, and every third starts the 30 s again. After
   `1#2#3#`, a visitor who types `2580#` every 10 s is still locked out 20 minutes later. One who
   types it every 12 s is let in after 37 s.
5. **A tap that ended while its key was on is dropped if the key is turned off before the next scan.**
   Key 3 is low from 100 to 300, while the caller is busy from 62 to 462 and then turns it off. It
   gets no event, even once it's back on. If it's left on, it gets a blip.

### What else was tried, with nothing found

- A separate project's `stet release` under `must only panic explicitly`, with a provider that wraps
  another, and a handler that sleeps and polls a second expander. It made 20 million polls of sixteen
  busy keys in 16 s, and its memory didn't grow.
- 96,000 generated holds of known length, sixteen at a time, through `scan` in a user's own loop, with
  bounce of under 1 ms, transfers of 0 to 3 ms and poll intervals of 7 ms to 10 s. Each was one press
  and one release, and no long press or stuck report was early, missing or repeated.
- 4,000 generated runs in which another task canceled polls at random, among failed transfers, lost
  captures, missed interrupts and keys turned off and on. No press was false, no key that stayed on
  moved without an event, and every key ended in line with its pin.
- The project's own generated tests, for four minutes.
- The fake with no taps, with holds, gaps and bounces of no length, with the longest times, and with
  the simulator's default delays.
- The demo with empty, odd and repeated codes.
- Scripting the fake from a helper or a closure, polling it from another task, and using the scanner
  inside its own handler. The compiler refuses each.

# Reviews

## 2027-01-07, of 2decbf0

One bug was found.

### Bug: a held key is never pressed if each poll is given a deadline

A program that has other work to do gives each poll a deadline, and polls again at once. The bus has
no faults, no interrupt is missed, and the key doesn't bounce.

```stet
test "a held key is pressed, though each poll has a deadline" with keyscan {
  sim.set_max_delay(0ms)
  var scanner = Scanner(Settings { pins: 1 << 3 }), events = List<Event>()
  Expander.transfer_time = 2ms
  Expander.tap(3, after: 103ms, hold: 60s)
  end = Clock.monotonic() + 61s
  while Clock.monotonic() < end {
    tasks.limit_waits(10ms, () => scanner.poll(event => events.push(event))) catch :timed_out {}
  }

  expect events.has(:pressed(3))
}
```

- **The right answer** is a press of key 3, and then its release. README.md says that a key "is sure
  to be pressed" if it's held still for about 20 ms, as long as you keep polling and the bus works,
  and that a poll can be called again after `:timed_out`. It does warn that a deadline can restart
  the debounce time, but not that a key may then never be heard.
- **The program** gave no event in 61 s, not even a blip. The only failure was `:timed_out`, which
  this caller also gets from an idle keypad. With a deadline of 11 ms, the key is pressed.
- **How often.** It depends on the deadline, and on when the key goes down. Deadlines of 5 to 50 ms
  were tried, with a 2 s hold that began at each ms from 100 to 159. Of those 60 holds, these were
  never pressed:

  | Transfer time | Deadline, and holds lost |
  |-|-|
  | 1 ms | 5 ms: 60. 6 ms: 1. 14 ms: 13. 28 ms: 8. |
  | 2 ms | 5 to 7 ms: 60. 10 ms: 24. 31 ms: 12. |

  With 2 ms transfers, deadlines of 8, 9, 15, 16, 30 and 32 ms also lost some presses of 80 ms taps.
- **It isn't just the simulator.** In a built program on the real clock, with a provider that sleeps
  1 ms in each transfer and has no interrupt line, a key held for 2 s wasn't pressed in 10 of 10 tries
  with a deadline of 14 ms, and in 6 of 10 with 28 ms. With 20 ms, it always was within 52 ms.

### For the owner to decide

README.md or NOTES.md allows each of these, but they could hurt a user. Times are in ms, transfers
take 1 ms, and the settings are the defaults unless they're given.

1. **A new press can be taken for an old one, and get its long press early.** The long-press time is
   500. Key 3 is low from 100 to 700, is turned off at 574 and on at 30,006, and is low again from
   30,000 to 30,200. That second tap gets no press, but a blip at 30,031 and a long press at 30,081,
   when the finger has been down for 81 ms. The ticket asks for a press. This is part of the first
   question in NOTES.md.
2. **A missed interrupt can swap two digits.** Key 5 goes down at 93 and key 3 at 118, and the first
   interrupt is missed. The presses come as 3 and then 5. One failed read does the same: key 5 goes
   down at 100 and key 3 at 115, and the capture's read at 122 fails.
3. **A missed interrupt can make one digit of two.** Key 3 is low from 100 to 215 and from 260 to
   360, and the interrupt at 215 is missed. It gets a press, a blip and a release.
4. **An outage that no transfer meets can make a press, and then lose one.** Key 3 is low from 100 to
   105 and from 119 to 125, and the expander is dark from 104 to 120. It's pressed at 124, though it
   was never low for 20 ms. A 40 ms tap of key 5 at 305 is then only a blip.

### What else was tried, with nothing found

- README.md's `watch_keys` and its sample test, from a separate project that adds the package, and
  the demo.
- About 70,000 generated runs of taps and gaps just over the promised length, with and without
  interrupts, while another key rattled and was turned off and on. Every tap was one press and one
  release, and the key that was off gave nothing.
- No keys and all sixteen, a debounce time of zero or 1 µs, a poll interval of 1 µs, and the longest
  times that can be set.
- A key that's pushed while it's off and held until it's on, and sleeping until `next_scan` just
  after a change of keys.

# Notes

## Open questions about the spec

None.

## Rules that must always hold

1. No edge is lost. Each one that was read is either in a reported press, release or blip, or still
   pending for its key.
2. A key is reported pressed or released only after its pin has been seen to keep still at that
   level for the debounce time, with no failed transfer in that time.
3. Each key's presses and releases alternate, starting with a press.
4. After a missed interrupt, the next poll brings every key's reported state back in line with its pin.
5. A key that chatters or sticks never holds up the other keys.
6. Once a transfer has failed, every key gets a press, a release or a blip when the bus works again
   and its pin keeps still, so no tap in that outage goes unmentioned.
7. On a bus with no faults and no outages, riding them out costs only the mask's write each second.
8. A long press, a repeat or a stuck report comes only between a key's press and its release, from a
   scan that read its pin low and still, and never before its time.
9. A dead bus never makes a key chattering or stuck.
10. With long presses, repeats, stuck keys and chatter turned off, they change no event or transfer.

## Other rules

- Every key starts as released. One that's held from the start is pressed after the debounce time,
  and an edge that was captured before the first scan is reported like any other.
- A tap that no scan confirmed is a blip, and never a press. The default poll interval is 30 ms, so
  a missed interrupt can make a blip of a tap under 50 ms.
- A blip waits for the debounce time, as a press does.
- A poll that finds an edge lasts through the debounce time, and reads again. A pin that moves again
  during the poll is left to the next one.
- Presses, releases and blips are reported in the order in which the scanner saw their keys come to
  rest. Those that it first saw at rest in the same scan are in the order of their pins. The scan's
  other events follow, in the order of their pins.
- A key is unsettled from the scan that finds or counts an edge until its press, release or blip.
  Held time and unsettled time grow from the start of one successful scan to the start of the next,
  if both left the key pressed and settled, or both left it unsettled. A scan starts before it writes
  the mask. Any failed scan between them, even a canceled one, pauses both. A failed wait doesn't.
- Held time starts from zero at each press, and unsettled time goes back to zero when the key settles.
- A long press comes once in a press, when the held time reaches its time, unless the key repeats.
- A key first repeats when its held time reaches the delay, and then whenever that has grown by the
  interval since the last repeat was given.
- A stuck report comes once in a press, when the held time reaches its time. No long press or repeat
  comes with it or after it. The key is stuck until its release, even through a blip.
- A key is reported chattering by the first successful scan that finds it has moved again once its
  unsettled time has reached the chatter time. It's chattering until it settles.
- For chatter, a key has moved if the scan read an edge, or a level other than the one that the key
  was settling at. The edge that a failed transfer counts as isn't a move, and nor is the first level
  that's read after it.
- After a successful scan, the next is due by the time of any settled key's next long press, repeat
  or stuck report. No scan is made for chatter, and a poll doesn't go on for a held key.
- A failed or malformed transfer, of the capture, the levels or the mask, counts as an edge on every
  key. Its debounce time starts again once the bus answers, and a key that hasn't changed gets a
  blip. A cancel or a deadline counts so only in the read of the capture, and a broken wait never.
- After a scan that fails, for any reason, the next is due 5 ms after that scan began. Each further
  failure in a row doubles that, up to the poll interval, and a successful scan sets it back. An
  interrupt still starts a scan sooner. A wait that fails isn't a failed scan.
- A scan first writes the interrupt mask if it's the first, follows a failed one, or begins a second
  or more after the last that wrote it began. No extra scan is made for that.
- A failed or malformed answer from the expander is `:bus_failed`. If the wait for the interrupt is
  malformed, `poll` fails at once, unless a scan was already due. Then it scans as usual.
- The debounce time can be zero but not negative, and every other time in the settings has to be
  positive. They needn't be in any order, so a stuck time can be shorter than the long-press time.
- The fake's outage includes its start and not its end, and a transfer fails if it ends in that
  time. Such a transfer counts toward `fail_transfers`. An interrupt that the host had noticed
  before the outage still arrives.
- The fake needn't work from helpers or other tasks. README.md gives that limit.

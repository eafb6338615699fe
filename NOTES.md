# Notes

## Open questions about the spec

The ticket says that held time never includes a stretch in which the pin was seen to move. Its cases
also count held time from the start of the scan that found the move, and the pin may have moved just
after that start, before the scan's reads. The cases were followed, so rule 17 is about the time from
one scan's reads to the next's. Is that what you want? A glitch can then add up to one scan's length.

## Rules that must always hold

1. No edge is lost. Each one that was read while its key was on is either in a reported press,
   release or blip, or still pending for its key, even if that has since been turned off.
2. A key is reported pressed or released only after its pin has been seen to keep still at that
   level for the debounce time, with no transfer failed or cut short in that time.
3. Each key's presses and releases alternate, starting with a press, however it's turned off and on.
4. After a missed interrupt, the next poll brings every key that's on back in line with its pin.
5. A key that chatters or sticks never holds up the other keys.
6. Once a transfer has failed, every key that's on gets a press, a release or a blip when the bus
   works again and its pin keeps still, so no tap in that outage goes unmentioned.
7. On a bus with no faults and no outages, riding them out costs only the mask's write each second.
8. A long press, a repeat or a stuck report comes only between a key's press and its release, from a
   scan that read its pin low and leaves it settled, and never before its time.
9. A dead bus never makes a key chattering or stuck.
10. With long presses, repeats, stuck keys and chatter turned off, they change no event or transfer.
11. A key that's off gives no event, and once the mask has been written it causes no scan.
12. A tap that begins and ends while its key is off is never a press.
13. Turning one key off or on never loses another key's edge, and never restarts or pauses its
    debounce time, held time or unsettled time.
14. For a program that never turns a key off, being able to changes no event or transfer.
15. If the bus works and its transfers take a steady time, a key that's held still is pressed, and
    then released, with any deadline on each poll that's longer than three transfers.
16. With no deadline, no scan is put off.
17. Held time never includes a stretch between two scans' reads in which the pin was seen to move, or
    any time before the key was last turned on.

## Other rules

- Every key starts as released. One that's held from the start is pressed after the debounce time,
  and an edge that was captured before the first scan is reported like any other.
- Every key starts on. The user gives all the keys that are on at once, and bits for pins with no key
  are dropped. That touches no register and can't fail. Giving the same keys again changes nothing.
- An edge that's read while its key is off is dropped, even if the pin moved before it was turned off.
  One that's still in the capture when the key is back on is reported like any other.
- A key that's turned back on starts as at the first scan, apart from the next three cases. Its
  debounce time always starts again, even if no scan was made while it was off.
- One that was pressed when it was turned off stays pressed. Once it's back on, it gets its release,
  or a blip in place of a second press if it's down.
- One that was unsettled when it was turned off gets a press, a release or a blip once it's back on.
- One that's turned on after a failed transfer, before any scan has succeeded, gets a press, a release
  or a blip with the other keys.
- Turning a key off ends its unsettled time and its chattering. If it's pressed, its press goes on: it
  stays stuck if it was, and gets no second long press or stuck report. When it's back on, its held
  time starts from zero, and a repeat waits for the delay again.
- After the keys that are on change, the next scan is due at once, unless the last one failed, when
  the retry keeps its time. With every key off, the timer's scans go on.
- A tap that no scan confirmed is a blip, and never a press. The default poll interval is 30 ms, so
  a missed interrupt can make a blip of a tap under 50 ms.
- A blip waits for the debounce time, as a press does.
- A poll that finds an edge lasts through the debounce time, and reads again. A pin that moves again
  during the poll is left to the next one.
- Presses, releases and blips are reported in the order in which the scanner saw their keys come to
  rest. Those that it first saw at rest in the same scan are in the order of their pins. The scan's
  other events follow, in the order of their pins.
- A key is unsettled from the scan that finds or counts an edge until its press, release or blip.
- Held time and unsettled time grow from the start of one successful scan to the start of the next.
  A scan starts before it writes the mask. Any failed scan between them pauses both. A failed wait
  doesn't.
- Held time grows if the first scan left the key on and pressed, both read its pin low, and the second
  neither found nor counted an edge. Unsettled time grows if both left the key unsettled. So both grow
  in the wait before a blip.
- Held time starts from zero at each press, and unsettled time goes back to zero when the key settles.
- A long press comes once in a press, when the held time reaches its time, unless the key repeats.
- A key first repeats when its held time reaches the delay, and then whenever that has grown by the
  interval since the last repeat was given.
- A stuck report comes once in a press, when the held time reaches its time. No long press or repeat
  comes with it or after it. The key is stuck until its release, even through a blip.
- A key is reported chattering by the first successful scan that finds it has moved again once its
  unsettled time has reached the chatter time. It's chattering until it settles.
- For chatter, a key has moved if the scan read an edge, or a level other than the one that the key
  was settling at. The edge that a failed transfer counts as isn't a move, and nor is the first level
  that's read after it.
- After a successful scan, the next is due by the time of any settled key's next long press, repeat
  or stuck report. No scan is made for chatter, and a poll doesn't go on for a held key.
- A failed or malformed transfer, of the capture, the levels or the mask, counts as an edge on every
  key that's on. Its debounce time starts again once the bus answers, and a key that hasn't changed
  gets a blip. A transfer that a cancel or a deadline cuts short has failed too, in every rule here,
  though the caller's error is `:canceled` or `:timed_out`. A wait that's broken or cut short is no edge.
- After a scan that fails, for any reason, the next is due 5 ms after that scan began. Each further
  failure in a row doubles that, up to the poll interval, and a successful scan sets it back. An
  interrupt still starts a scan sooner. A wait that fails isn't a failed scan.
- A poll puts off a scan unless the time to its deadline is more than twice what the last successful
  scan's two reads took, and more than twice what any failed scan since took. It then waits for the
  deadline, and fails with `:timed_out`, or `:canceled` if that comes first. That's no failed scan,
  and no edge. The scan is due at once, even if it's a retry that an interrupt brought forward.
- Those times are forgotten when a scan is put off, so the next poll makes it if it has any time at
  all. The first scan isn't put off, nor is a retry that's due when its poll begins, or a `scan` call.
- The interrupt mask has the keys that are on. A scan first writes it if it's the first, follows a
  failed one or a change of those keys, or begins a second or more after the last that wrote it
  began. No extra scan is made for its age.
- A failed or malformed answer from the expander is `:bus_failed`. If the wait for the interrupt is
  malformed, `poll` fails at once, unless a scan was already due. Then it scans as usual.
- The debounce time can be zero but not negative, and every other time in the settings has to be
  positive. They needn't be in any order, so a stuck time can be shorter than the long-press time.
- README.md's lockout turns every key off. Nothing that's typed in its 30 seconds is entered, counts as
  a try or makes them longer, even a key that's still down at their end. It's over with the first poll
  to begin after them and succeed.
- The fake's outage includes its start and not its end, and a transfer fails if it ends in that
  time. Such a transfer counts toward `fail_transfers`. An interrupt that the host had noticed
  before the outage still arrives.
- The fake needn't work from helpers or other tasks. README.md gives that limit.

# Notes

## Open questions about the spec

1. **What is a whole tap between two reads?** The spec says that no edge is dropped, and also that
   a key is reported pressed only after its pin has stayed low for the debounce time. A capture bit
   doesn't say how long the pin was low, so such a tap looks just like noise. It's reported as a
   third kind of event, a blip, and never as a press. So is a tap that one scan saw but that ended
   before the next confirmed it. A missed interrupt can therefore cost a press: with the defaults,
   a 40 ms tap is a blip one time in three, and one over 50 ms never is. A shorter default poll
   interval would narrow that, for more bus traffic.
2. **How can the next poll bring a key back in line, if a press needs the debounce time first?** The
   poll that finds an edge lasts until that time is over, and reads again. A pin that moves again
   during the poll is left to the next one.
5. **Does the fake have to work from helpers and other tasks?** It doesn't, as README.md says. That
   would need a second port to script it through, in place of `Expander.tap` and the like.

## Rules that must always hold

1. No edge is lost. Each one that was read is either in a reported event or still pending for its key.
2. A key is reported pressed or released only after its pin has been seen to keep still for the
   debounce time, with no failed transfer in that time.
3. Each key's presses and releases alternate, starting with a press.
4. After a missed interrupt, the next poll brings every key's reported state back in line with its pin.
5. A key that chatters or sticks never holds up the other keys.
6. Once a transfer has failed, every key gets an event when the bus works again and its pin keeps
   still, so no tap in that outage goes unmentioned.
7. On a bus with no faults and no outages, riding them out costs only the mask's write each second.

## Other rules

- Every key starts as released. One that's held from the start is pressed after the debounce time,
  and an edge that was captured before the first scan is reported like any other.
- A blip waits for the debounce time, as a press does.
- Keys are reported in the order in which the scanner saw them come to rest. Those that it first saw
  at rest in the same scan are in the order of their pins.
- A failed or malformed transfer, of the capture, the levels or the mask, counts as an edge on every
  key. Its debounce time starts again once the bus answers, and a key that hasn't changed gets a
  blip. A cancel or a deadline counts so only in the read of the capture, and a broken wait never.
- After a scan that fails, for any reason, the next is due 5 ms after that scan began. Each further
  failure in a row doubles that, up to the poll interval, and a successful scan sets it back. An
  interrupt still starts a scan sooner. A wait that fails isn't a failed scan.
- A scan first writes the interrupt mask if it's the first, follows a failed one, or begins a second
  or more after the last that wrote it began. No extra scan is made for that.
- A failed or malformed answer from the expander is `:bus_failed`. If the wait for the interrupt is
  malformed, `poll` fails at once, unless a scan was already due. Then it scans as usual.
- The debounce time can be zero but not negative, and the poll interval has to be positive.
- The fake's outage includes its start and not its end, and a transfer fails if it ends in that
  time. Such a transfer counts toward `fail_transfers`. An interrupt that the host had noticed
  before the outage still arrives.

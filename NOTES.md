# Notes

## Rules that must always hold

1. No edge is lost. Each one that was read while its key was on is either in a reported press,
   release or blip, or its key is still owed one, even if it has since been turned off.
2. A key is reported pressed or released only after its pin has been seen to keep still at that
   level for the debounce time, with no transfer failed or cut short in that time.
3. Each key's presses and releases alternate, starting with a press, however it's turned off and on.
4. After a missed interrupt, the next poll brings every key that's on back in line with its pin.
5. One key never disturbs another. A key that chatters or sticks holds up no other, and turning one
   off or on never loses another's edge, or restarts or pauses its debounce, held or unsettled time.
6. Once a transfer has failed, every key that's on gets a press, a release or a blip when the bus
   works again and its pin keeps still, so no tap in that outage goes unmentioned.
7. A long press, a repeat or a stuck report comes only between a key's press and its release, from a
   scan that read its pin low and leaves it settled, and never before its time.
8. A dead bus never makes a key chattering or stuck.
9. A key that's off gives no event, and once the mask has been written it causes no scan. A tap that
   begins and ends while it's off is never a press.
10. If the bus works and its transfers take a steady time, a key that's held still is pressed, and
    then released, with any deadline on each poll that's longer than three transfers.
11. Held time never includes a stretch between two scans' reads in which the pin was seen to move, or
    any time before the key was last turned on. It counts from a scan's start, which comes before any
    write of the mask, so it can include the moments before that scan's reads.

## Other rules

These are the ones that neither SPEC.md nor README.md gives.

- A key that's held from the start is pressed after the debounce time, and an edge that was captured
  before the first scan is reported like any other.
- A pin that moves again during a poll is left to the next one.
- Turning a key off takes effect at once. An edge that's read afterward is dropped even if the pin
  moved before, and the key's debounce time starts again even if no scan is made while it's off.
- For chatter, a key has moved if the scan read an edge, or a level other than the one that the key
  was settling at. The edge that a failed transfer counts as isn't a move, and nor is the first level
  that's read after it.
- A wait that fails, or a scan that's put off, isn't a failed scan. It counts as no edge, pauses no
  key's times and doesn't lengthen the time to a retry.
- A poll also puts off a scan if the time to its deadline is no more than twice what any scan took
  that has failed since the last success. The first scan is never put off, and nor is a retry that's
  due when its poll begins. One that is put off is due at once, even if it's a retry that an interrupt
  brought forward, and its poll fails with `:canceled` if a cancel comes before the deadline.
- The times in the settings needn't be in any order, so a stuck time can be shorter than the
  long-press time.
- In README.md's lockout, nothing that's typed is entered, counts as a try or makes it longer, even a
  key that's still down at its end. It's over with the first poll to begin after its 30 seconds and
  succeed.
- The fake's outage includes its start and not its end, and a transfer fails if it ends in that
  time. Such a transfer counts toward `fail_transfers`. An interrupt that the host had noticed
  before the outage still arrives.

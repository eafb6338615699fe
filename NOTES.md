# Notes

## Open questions about the spec

1. **What is a whole tap between two reads?** The spec says that no edge is dropped, and also that
   a key is reported pressed only after its pin has stayed low for the debounce time. A capture bit
   doesn't say how long the pin was low, so such a tap looks just like noise. It's reported as a
   third kind of event, a blip, and never as a press.
2. **How can the next poll bring a key back in line, if a press needs the debounce time first?** The
   poll that finds an edge lasts until that time is over, and reads again. A pin that moves again
   during the poll is left to the next one.

## Rules that must always hold

1. No edge is lost. Each one that was read is either in a reported event or still pending for its key.
2. A key is reported pressed only after its pin has stayed low for the debounce time.
3. Each key's presses and releases alternate, starting with a press.
4. After a missed interrupt, the next poll brings every key's reported state back in line with its pin.
5. A key that chatters or sticks never holds up the other keys.

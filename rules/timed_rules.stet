// The rules for the timed events. This is only for proofs. It works out the times and reads the
// bits for itself, so that a slip in timers.stet can't change what's claimed of it.

import ../debounce { Key }
import ./history { is_set }
import ../keypad { Event, Pin, Reading }
import ../timers { Hold, Timer, Timing, Unrest }

// One key and its timer, on each side of a successful scan.
pub data KeyScan {
  pin: Pin,
  timing: Timing,
  reading: Reading,
  elapsed: Duration,
  was: Key,
  now: Key,
  before: Timer,
  after: Timer,
}

// Only a pressed key has a held time or is stuck, and only an unsettled one has an unsettled time
// or is chattering. So each starts afresh with the next press or edge.
pub spec fn fits(timer: Timer, key: Key) -> Bool {
  (key.is_pressed
      or timer.hold == Hold { time: 0s, last_repeat: none, has_long_press: false, is_stuck: false })
    and (key.pending is not none or timer.unrest == Unrest { time: 0s, is_chattering: false })
}

// The settings allow this event.
pub spec fn is_enabled(event: Event, timing: Timing) -> Bool {
  match event {
    :long_press(_) => timing.long_press is not none
    :repeat(pin) => timing.repeat is some(repeat) and is_set(repeat.pins, pin)
    :stuck(_) => timing.stuck is not none
    :chattering(_) => timing.chatter is not none
    :pressed(_) | :released(_) | :blip(_) => true
  }
}

// The scan before left the key on and pressed, both read its pin low, and this one neither found
// nor counted an edge.
spec fn KeyScan.stayed_held(self) -> Bool {
  @was.is_pressed
    and not @was.is_deferred
    and (@was.pending is not some(pending) or pending.is_low == true)
    and @reading.levels is some(levels)
    and not is_set(levels, @pin)
    and not is_set(@reading.edges, @pin)
}

spec fn KeyScan.stayed_unsettled(self) -> Bool {
  @was.pending is not none and @now.pending is not none
}

spec fn KeyScan.has_moved(self) -> Bool {
  is_set(@reading.edges, @pin)
    or (@was.pending?.is_low is some(was_low)
      and not (@reading.levels is some(levels) and is_set(levels, @pin) != was_low))
}

// The held time at which this event is due, or none if the rest of the press has no such event.
pub spec fn due_at(event: Event, hold: Hold, timing: Timing) -> Duration? {
  if hold.is_stuck { return none }
  repeats = timing.repeat is some(repeat) and is_set(repeat.pins, event.pin())
  match event {
    :stuck(_) => timing.stuck
    :long_press(_) if not repeats and not hold.has_long_press => timing.long_press
    :repeat(_) if repeats => match hold.last_repeat {
      none => (try timing.repeat).delay
      some(last) => last + (try timing.repeat).interval
    }
    else => none
  }
}

spec fn KeyScan.has_reached(self, event: Event) -> Bool {
  @now.is_pressed
    and not @now.is_owed()
    and due_at(event, @before.hold, @timing) is some(due)
    and @after.hold.time >= due
}

// Whether the scan has to give this timed event of its key.
pub spec fn KeyScan.gives(self, event: Event) -> Bool {
  match event {
    :stuck(_) => @has_reached(event)
    :long_press(_) | :repeat(_) => @has_reached(event) and not @has_reached(:stuck(@pin))
    :chattering(_) => @stayed_unsettled()
      and @has_moved()
      and not @before.unrest.is_chattering
      and @timing.chatter is some(time)
      and @after.unrest.time >= time
    :pressed(_) | :released(_) | :blip(_) => false
  }
}

// The key's two times have grown as they should, and its timer remembers the event that it gave.
pub spec fn KeyScan.keeps_time(self) -> Bool {
  (hold, unrest) = (@before.hold, @before.unrest)
  held = if @stayed_held() { hold.time + @elapsed } else { hold.time }
  fits(@after, @now)
    and (not @now.is_pressed
      or @after.hold == Hold {
        time: held,
        last_repeat: if @gives(:repeat(@pin)) { held } else { hold.last_repeat },
        has_long_press: hold.has_long_press or @gives(:long_press(@pin)),
        is_stuck: hold.is_stuck or @gives(:stuck(@pin)),
      })
    and (@now.pending is none
      or @after.unrest == Unrest {
        time: if @stayed_unsettled() { unrest.time + @elapsed } else { unrest.time },
        is_chattering: unrest.is_chattering or @gives(:chattering(@pin)),
      })
}

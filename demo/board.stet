// Stands in for a board that has no interrupt line, while a visitor types on its bouncy keys. On
// real hardware, each read or write here would be one transfer on the serial bus.

import keyscan { Expander, Pin }
import tasks

// When a key's contact flips, from the start of its tap. It bounces as it closes and as it opens.
const flips: List<Duration> = [0ms, 1ms, 3ms, 100ms, 102ms, 103ms]
const tap_time = 200ms

pub type Board {
  pub readonly typed_by: MonotonicTime,
  coming: Deque<(MonotonicTime, Pin)>,
  levels: u16 = 0xffff,
  capture: u16 = 0,
}

pub fn Board.new(taps: [Pin]) -> Board {
  start = Clock.monotonic()
  var coming = Deque<(MonotonicTime, Pin)>()
  for index, pin in taps {
    for offset in flips { coming.push_back((start + tap_time * index + offset, pin)) }
  }

  Board { typed_by: start + tap_time * taps.size, coming }
}

fn Board.catch_up(edit self) {
  now = Clock.monotonic()
  while @coming.first() is some((at, pin)) and at <= now {
    @levels ^= u16(1 << pin)
    @capture |= u16(1 << pin)
    _ = @coming.pop_front()
  }
}

pub Board is Expander {
  fn read_levels(edit self) -> Expander.read_levels {
    @catch_up()
    :value(@levels)
  }

  fn read_capture(edit self) -> Expander.read_capture {
    @catch_up()
    :value(replace(edit @capture, 0))
  }

  fn write_interrupt_mask(self, _pins: u16) -> Expander.write_interrupt_mask { :done }

  fn wait_for_interrupt(self, limit: Duration) -> Expander.wait_for_interrupt {
    if tasks.sleep(limit) is :woke { :no_interrupt } else { :canceled }
  }
}

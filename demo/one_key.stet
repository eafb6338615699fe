// This is the first example in README.md.

import keyscan { Expander, Scanner }
import tasks

fn main() {
  var scanner = Scanner()
  start = Clock.monotonic()
  with Expander = Board { start } {
    while Clock.monotonic() - start < 500ms {
      scanner.poll(event => match event {
        :pressed(pin) => Console.print("key {pin} down")
        :released(pin) => Console.print("key {pin} up")
        else => {}
      }) catch :bus_failed {
        Log.line("the keypad didn't answer")
        _ = tasks.sleep(10ms)  // A poll can fail at once, so don't retry in a tight loop.
      }
    }
  }
}

// This stands in for your hardware. The key on pin 3 pulls it low from 100 ms to 300 ms.
type Board { start: MonotonicTime, last_levels: u16 = 0xffff }

fn Board.levels(self) -> u16 {
  if 100ms <= Clock.monotonic() - @start < 300ms { 0xfff7 } else { 0xffff }
}

Board is Expander {
  fn read_levels(self) -> Expander.read_levels { :value(@levels()) }

  fn read_capture(edit self) -> Expander.read_capture {
    before = replace(edit @last_levels, @levels())
    :value(before ^ @last_levels)
  }

  fn write_interrupt_mask(self, _pins: u16) -> Expander.write_interrupt_mask { :done }

  fn wait_for_interrupt(self, limit: Duration) -> Expander.wait_for_interrupt {
    if tasks.sleep(limit) is :woke { :no_interrupt } else { :canceled }
  }
}

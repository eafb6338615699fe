// A bus for tests that choose which transfer of a scan goes wrong, and how.

import keyscan { Expander }
import tasks

pub type Transfer = mask | capture | levels
pub type Mishap = failed | malformed | timed_out | canceled
pub data Fault { transfer: Transfer, mishap: Mishap }

// Makes each transfer after `transfer_time`, and lists them. Those that don't go wrong reach the
// enclosing provider. Stet turns a provider's `:canceled` into `:timed_out` unless the task was
// canceled, so a test has to use `answer_next` to be sure of a cancel.
pub data FaultyBus { fault: Fault?, transfer_time: Duration = 0s, transfers: List<Transfer> = [] }

// The simulator moves its clock on after a few thousand sleeps of no length, which would put two
// runs out of step.
pub fn pass_time(time: Duration) {
  if time > 0s { _ = tasks.sleep(time) }
}

// Returns how the transfer goes wrong, if it does.
fn FaultyBus.begin(edit self, transfer: Transfer) -> Mishap? {
  pass_time(@transfer_time)
  @transfers.push(transfer)
  if @fault?.transfer == transfer { @fault?.mishap } else { none }
}

pub FaultyBus is Expander {
  forward wait_for_interrupt

  fn read_levels(edit self) -> Expander.read_levels {
    match @begin(:levels) {
      none => Expander.read_levels()
      some(:failed) => :failed
      some(:malformed) => :malformed
      some(:timed_out) => :timed_out
      some(:canceled) => :canceled
    }
  }

  fn read_capture(edit self) -> Expander.read_capture {
    match @begin(:capture) {
      none => Expander.read_capture()
      some(:failed) => :failed
      some(:malformed) => :malformed
      some(:timed_out) => :timed_out
      some(:canceled) => :canceled
    }
  }

  fn write_interrupt_mask(edit self, pins: u16) -> Expander.write_interrupt_mask {
    match @begin(:mask) {
      none => Expander.write_interrupt_mask(pins)
      some(:failed) => :failed
      some(:malformed) => :malformed
      some(:timed_out) => :timed_out
      some(:canceled) => :canceled
    }
  }
}

// The scanner's tests are in tests/, with a file for each subject. AGENTS.md lists them. This only
// lets them reach into the fake, as no user's test can.

// The interrupt mask, once all that's scripted up to now has happened.
pub fn FakeExpander.mask(edit self) -> u16 {
  @catch_up()
  @interrupt_mask
}

pub fn FakeExpander.clear_mask(edit self) { @interrupt_mask = 0 }

pub fn FakeExpander.unread_edges(self) -> u16 { @capture }

// The host loses an interrupt that it had already noticed.
pub fn FakeExpander.forget_interrupt(edit self) { @has_interrupt = false }

// Gives the pins the levels that they had at power-on, so that there's no edge.
pub fn FakeExpander.start_at(edit self, levels: u16) { @levels = levels }

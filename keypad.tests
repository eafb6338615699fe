fn time(ms: Int) -> MonotonicTime { MonotonicTime.distant_past() + ms * 1ms }

fn Keypad.scan(edit self, ms: Int, low: u16, edges: u16 = 0) -> List<Event> {
  @merge(Capture(Reading { levels: ~low, edges, started: time(ms), ended: time(ms) }))
}

test "each pin has its own bit" {
  pin = each(0..pin_count)
  bit = u16(1 << pin)
  var keypad = Keypad(0xffff, 20ms)
  expect keypad.scan(0, low: bit, edges: bit) == []
  expect keypad.scan(20, low: bit) == [:pressed(pin)]
  expect keypad.scan(30, low: 0, edges: bit) == []
  expect keypad.scan(50, low: 0) == [:released(pin)]
}

test "a pin with no key is ignored" {
  var keypad = Keypad(0b10, 20ms)
  expect keypad.scan(0, low: 0xffff, edges: 0xffff) == []
  expect keypad.scan(20, low: 0xffff) == [:pressed(1)]
  expect keypad.oldest_pending() is none
}

test "keys that settle in one scan are reported in the order in which they came to rest" {
  var keypad = Keypad(0xffff, 20ms)
  expect keypad.scan(0, low: 0b1000, edges: 0b1000) == []
  expect keypad.scan(5, low: 0b1011, edges: 0b0111) == []
  expect keypad.oldest_pending() == time(0)
  expect keypad.scan(90, low: 0b1011) == [:pressed(3), :pressed(0), :pressed(1), :blip(2)]
}

test "a key that chatters doesn't hold up another" {
  var keypad = Keypad(0xffff, 20ms)
  expect keypad.scan(0, low: 0b11, edges: 0b11) == []
  expect keypad.scan(20, low: 0b11, edges: 0b01) == [:pressed(1)]
  expect keypad.oldest_pending() == time(20)
}

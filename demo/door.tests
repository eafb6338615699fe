// Tests the door against the package's fake expander, as you would your own keypad logic.

import keyscan { Expander, Scanner, poll_for }

with keyscan

fn keys(typed: Str) -> List<Pin> {
  typed.bytes.map(label => pin_of(label) else panic("the panel has no such key"))
}

fn verdicts_within(time: Duration) -> List<Verdict> {
  var door = Door("2580"), scanner = Scanner()
  poll_for(edit scanner, time + 100ms).filter_map(event => door.handle(event))
}

test "the code opens the door, though keys bounce and interrupts are missed" {
  Expander.miss_interrupts(each(0, 1, 1000))
  time = Expander.tap_each(keys("1111#25*2580#"), bounces: each(0, 4))
  expect verdicts_within(time) == [:refused, :opened]
}

test "noise on a key doesn't enter its digit" {
  time = Expander.tap_each(keys("2580#"))
  Expander.tap(keys("7")[0], after: 300ms, hold: 2ms, bounces: 3)
  expect verdicts_within(time) == [:opened]
}

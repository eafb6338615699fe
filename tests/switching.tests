// Turning keys off and on. On a Bench, times are in ms from the first poll, pins 3 and 5 have keys,
// and each transfer takes 1 ms. So a write of the mask lands 1 ms after it begins.

import keyscan { Event, Expander, PositiveTime, Repeat, Scanner, Settings, poll_for }
import ./bench { Bench, two_keys, without_times }
import ./helpers { all_pins, running_scanner }

with keyscan

const key_3: u16 = 1 << 3
const key_5: u16 = 1 << 5
const both = key_3 | key_5
const long_presses = Settings { pins: both, long_press_time: 500ms }

test "a key that's off is left out of the mask, and gives no events" {
  var bench = Bench()
  bench.hold(3, 100, 200)
  bench.hold(5, 300, 400)
  expect bench.run(900, switches: [(62, key_5)]) == [(324, :pressed(5)), (424, :released(5))]
  expect bench.mask_writes == [0, 62] and bench.masks == [both, key_5]
}

test "a key that's off causes no scan, and the timer's scans go on even if all are off" {
  var bench = Bench()
  on = each(key_5, 0)
  bench.rattle(3, 100, 900, step: 1)
  if on == 0 { bench.rattle(5, 100, 900, step: 1) }
  expect bench.run(1200, switches: [(62, on)]) == []
  expect bench.scans == [0, 30, 60] + List.filled_by(39, index => 62 + index * 30)
  expect bench.mask_writes == [0, 62, 1082] and bench.masks == [both, on, on]
}

test "a key that's held down when it's turned back on is pressed after the debounce time" {
  var bench = Bench()
  bench.hold(3, 100, 400)
  expect bench.run(900, switches: [(62, key_5), (214, both)])
    == [(239, :pressed(3)), (424, :released(3))]
  expect bench.mask_writes == [0, 62, 214] and bench.masks == [both, key_5, both]
}

test "a tap that was read while its key was off is never reported" {
  var bench = Bench()
  bench.hold(3, 100, 150)
  expect bench.run(900, switches: [(62, key_5), (214, both)]) == []
}

test "an edge that's still in the capture when its key is turned back on is a blip" {
  var bench = Bench(), scanner = Scanner(two_keys)
  bench.hold(3, 100, 150)
  expect bench.scan_at(edit scanner, 0) == []
  scanner.set_keys_on(key_5)
  expect bench.scan_at(edit scanner, 62) == []
  scanner.set_keys_on(both)
  expect bench.scan_at(edit scanner, 200) == []
  expect bench.scan_at(edit scanner, 223) == [:blip(3)] and bench.now() == 225
}

test "a tap that ended while its key was on is dropped if the key is off at the next scan" {
  var bench = Bench(), scanner = Scanner(two_keys), events = List<(Int, Event)>()
  is_switched = each(false, true)
  bench.hold(3, 100, 300)
  for at in [0, 30, 60, 462, 492, 600, 630, 660] {
    for event in bench.scan_at(edit scanner, at) { events.push((bench.now(), event)) }
    if is_switched and at == 60 { scanner.set_keys_on(key_5) }
    if is_switched and at == 492 { scanner.set_keys_on(both) }
  }

  expect events == if is_switched { [] } else { [(494, :blip(3))] }
}

test "turning a key off and on doesn't pause another's held time" {
  var bench = Bench()
  bench.hold(5, 100, 800)
  expect bench.run(2000, long_presses, switches: [(304, key_5), (426, both)])
    == [(124, :pressed(5)), (624, :long_press(5)), (824, :released(5))]
}

test "a key that's off gets no blip for a failed transfer" {
  var bench = Bench()
  bench.go_dark(80ms, 140ms)
  expect bench.run(900, switches: [(62, key_5)]) == [(182, :blip(5))]
  expect bench.scans[..9] == [0, 30, 60, 62, 92, 97, 107, 127, 157]
  expect bench.mask_writes == [0, 62, 97, 107, 127, 157] and bench.masks.last() == key_5
}

test "a retry keeps its time when a key is turned on" {
  var bench = Bench()
  bench.go_dark(80ms, 140ms)
  expect bench.run(900, switches: [(62, key_5), (108, both)]) == [(182, :blip(3)), (182, :blip(5))]
  expect bench.scans[..9] == [0, 30, 60, 62, 92, 97, 107, 127, 157]
  expect bench.mask_writes == [0, 62, 97, 107, 127, 157] and bench.masks.last() == both
}

test "a tap isn't lost if its key was turned on in an outage, after the last failed scan" {
  var bench = Bench()
  bench.go_dark(80ms, 140ms)
  bench.hold(3, 130, 138)
  expect bench.run(900, switches: [(62, key_5), (128, both)]) == [(182, :blip(3)), (182, :blip(5))]
}

test "a key that's turned on once the bus works again gets no blip for the outage" {
  var bench = Bench()
  bench.go_dark(80ms, 140ms)
  expect bench.run(900, switches: [(62, key_5), (182, both)]) == [(182, :blip(5))]
}

test "giving the keys that are already on changes nothing, even with a pin that has no key" {
  var bench = Bench(), scanner = Scanner(two_keys)
  expect scanner.keys_on() == both
  expect bench.run_until(edit scanner, 62) == []
  scanner.set_keys_on(both | (1 << 7))
  expect scanner.keys_on() == both
  expect bench.run_until(edit scanner, 92) == []
  expect bench.scans == [0, 30, 60, 90] and bench.mask_writes == [0]
}

test "a key can be turned off before the first scan" {
  var bench = Bench()
  bench.hold(3, 0, 100)
  expect bench.run(200, switches: [(0, ~key_3)]) == []
  expect bench.masks == [key_5]
}

test "a key that's turned off while it's pressed is released only once it's back on" {
  var bench = Bench(), scanner = Scanner(two_keys)
  bench.hold(3, 100, 200)
  bench.hold(3, 400, 500)
  expect bench.run_until(edit scanner, 124) == [(124, :pressed(3))]
  scanner.set_keys_on(key_5)
  expect bench.run_until(edit scanner, 306) == [] and scanner.is_pressed(3)
  scanner.set_keys_on(both)
  expect bench.run_until(edit scanner, 900)
    == [(331, :released(3)), (424, :pressed(3)), (524, :released(3))]
}

test "a key that's held while it's turned off and on isn't pressed twice, and is timed afresh" {
  var bench = Bench()
  bench.hold(3, 100, 1500)

  // Its held time counts from the scan at 906.
  expect bench.run(2000, long_presses, switches: [(304, key_5), (906, both)])
    == [(124, :pressed(3)), (931, :blip(3)), (1408, :long_press(3)), (1524, :released(3))]

  expect bench.scans.filter(at => 304 <= at <= 906)
    == List.filled_by(21, at => 304 + at * 30) + [906]
}

// Key 3 is turned off in a press and lifted, and goes down again just before it's turned on.
fn run_second_touch(until: Int, long_press_time: PositiveTime) -> List<(Int, Event)> {
  var bench = Bench()
  bench.hold(3, 100, 700)
  bench.hold(3, 30_000, until)
  bench.run(31_000, Settings { ..two_keys, long_press_time }, switches: [
    (574, key_5),
    (30_006, both),
  ])
}

test "a short tap isn't a long press because its key was turned off in an earlier press" {
  expect run_second_touch(30_200, 500ms)
    == [(124, :pressed(3)), (30_031, :blip(3)), (30_224, :released(3))]
}

test "a long hold of a key that was turned off in a press is a long press, unless that had one" {
  expect run_second_touch(30_800, 500ms)
    == [(124, :pressed(3)), (30_031, :blip(3)), (30_508, :long_press(3)), (30_824, :released(3))]
  expect run_second_touch(30_800, 300ms)
    == [(124, :pressed(3)), (424, :long_press(3)), (30_031, :blip(3)), (30_824, :released(3))]
}

test "a repeating key waits for its delay again when it's turned back on" {
  var bench = Bench()
  repeat = Repeat { pins: key_3, delay: 300ms, interval: 100ms }
  bench.hold(3, 100, 1500)
  expect bench.run(2000, Settings { ..two_keys, repeat }, switches: [(554, key_5), (1006, both)])
    == [
      (124, :pressed(3)),
      (424, :repeat(3)),
      (524, :repeat(3)),
      (1031, :blip(3)),
      (1308, :repeat(3)),
      (1408, :repeat(3)),
      (1524, :released(3)),
    ]
}

test "a key that's unsettled when it's turned off keeps its edge, but not its debounce time" {
  var bench = Bench(), scanner = Scanner(two_keys)
  (until, event) = each((150, Event.blip(3)), (900, Event.pressed(3)))
  bench.hold(3, 100, until)
  expect bench.scan_at(edit scanner, 100) == []
  scanner.set_keys_on(key_5)
  if each(false, true) { expect bench.scan_at(edit scanner, 160) == [] }
  scanner.set_keys_on(both)
  expect bench.scan_at(edit scanner, 200) == []
  expect bench.scan_at(edit scanner, 223) == [event]
}

test "a worn key stops chattering when it's turned off, and starts from zero when it's back on" {
  var bench = Bench(), scanner = Scanner(Settings { ..two_keys, chatter_time: 50ms })
  bench.fake.press(3, after: 100ms, bounces: 1000)
  expect without_times(bench.run_until(edit scanner, 200)) == [:chattering(3)]
  scanner.set_keys_on(key_5)
  expect not scanner.is_chattering(3)
  expect bench.run_until(edit scanner, 480) == []
  scanner.set_keys_on(both)
  expect bench.scan_at(edit scanner, 600) == [] and bench.scan_at(edit scanner, 649) == []
  expect bench.scan_at(edit scanner, 652) == [:chattering(3)]
}

test "a jammed key is still stuck after it's turned off and on, and doesn't repeat again" {
  repeat = Repeat { pins: key_3, delay: 100ms, interval: 100ms }
  var bench = Bench(), scanner = Scanner(Settings { ..two_keys, repeat, stuck_time: 150ms })
  bench.hold(3, 100, 800)
  expect bench.run_until(edit scanner, 274)
    == [(124, :pressed(3)), (224, :repeat(3)), (274, :stuck(3))]
  scanner.set_keys_on(key_5)
  expect bench.run_until(edit scanner, 306) == [] and scanner.is_stuck(3)
  scanner.set_keys_on(both)
  expect bench.run_until(edit scanner, 900) == [(331, :blip(3)), (824, :released(3))]
  expect not scanner.is_stuck(3)
}

test "any of sixteen keys can be turned off and on, and the others are still heard" {
  var bench = Bench(), scanner = Scanner()
  off = each(0..16)
  for pin in all_pins { bench.hold(pin, 100, 400) }
  scanner.set_keys_on(~u16(1 << off))
  expect without_times(bench.run_until(edit scanner, 200))
    == all_pins.filter(pin => pin != off).map(pin => Event.pressed(pin))

  scanner.set_keys_on(0xffff)
  expect without_times(bench.run_until(edit scanner, 900))
    == [Event.pressed(off)] + all_pins.map(pin => Event.released(pin))
}

test "a key that's turned off and on before every poll doesn't hold up another" {
  var bench = Bench(), scanner = Scanner(long_presses), events = List<Event>()
  bench.hold(5, 100, 800)
  while bench.now() < 1000 {
    scanner.set_keys_on(scanner.keys_on() ^ key_3)
    events.append(without_times(bench.run_until(edit scanner, bench.now() + 1)))
  }

  expect events == [:pressed(5), :long_press(5), :released(5)]
}

test "a canceled scan begins an outage, or carries one on, for a key that's then turned on" {
  var scanner = running_scanner(Settings { pins: 1 })
  scanner.set_keys_on(0)
  if each(false, true) {
    Expander.fail_transfers()
    expect scanner.scan() fails :bus_failed
  }

  Expander.read_capture.answer_next(:canceled)
  expect scanner.scan() fails :canceled
  scanner.set_keys_on(1)
  expect poll_for(edit scanner, 100ms) == [:blip(0)]
}

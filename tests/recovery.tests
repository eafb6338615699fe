// How the scanner rides out bus faults and a loss of power, to the millisecond. Times are in ms
// from the first poll, pins 3 and 5 have keys, and each transfer takes 1 ms.

import keyscan { Settings }
import ./bench { Bench, two_keys, without_times }

test "one failed read doesn't leave the keypad deaf for a long poll interval" {
  var bench = Bench()
  bench.hold(3, 100, 300)
  bench.failing_captures = [100]
  expect bench.run(11_000, Settings { ..two_keys, poll_interval: 10s })
    == [(130, :pressed(3)), (130, :blip(5)), (324, :released(3))]
  expect bench.scans[..3] == [0, 100, 105]
}

test "one failed read doesn't cost a 65 ms tap its press" {
  var bench = Bench()
  bench.hold(3, 100, 165)
  bench.failing_captures = [122]
  expect bench.run(500) == [(152, :pressed(3)), (152, :blip(5)), (189, :released(3))]
}

test "a key that was lifted in an outage isn't pressed" {
  var bench = Bench()
  bench.hold(3, 100, 110)
  bench.hold(3, 128, 140)
  bench.fake.press(5, after: 105ms)

  // The scan at 105 reads the capture, and then fails on the levels.
  bench.go_dark(106.5ms, 130ms)
  expect bench.run(500) == [(165, :blip(3)), (165, :pressed(5))]
}

test "a key that's low on both sides of an outage isn't taken to have been held" {
  var bench = Bench()
  bench.hold(3, 100, 110)
  bench.hold(3, 128, 147)
  bench.fake.press(5, after: 105ms)
  bench.go_dark(106.5ms, 130ms)
  expect bench.run(500) == [(165, :pressed(5)), (171, :blip(3))]
}

test "a tap in an outage that began between a scan's reads is a blip" {
  var bench = Bench()
  bench.go_dark(121.5ms, 149ms)
  bench.hold(3, 125, 147)
  expect bench.run(500) == [(180, :blip(3)), (180, :blip(5))]
}

test "an outage that only the mask's writes meet gives blips, and the retries then start afresh" {
  var bench = Bench()
  bench.go_dark(0ms, 140ms)
  bench.failing_captures = [208]
  expect bench.run(240) == [(180, :blip(3)), (180, :blip(5)), (238, :blip(3)), (238, :blip(5))]
  expect bench.scans == [0, 5, 15, 35, 65, 95, 125, 155, 178, 208, 213, 236, 266]
}

test "the interrupts come back after a reset that no transfer meets" {
  var bench = Bench()
  bench.go_dark(20ms, 20ms)
  bench.hold(3, 1512, 1542)
  expect bench.run(2000) == [(1536, :pressed(3)), (1566, :released(3))]
  expect bench.mask_writes == [0, 1020]
}

test "an idle keypad has its mask written each second, with no extra scan and no event" {
  var bench = Bench()
  expect bench.run(2500) == []
  expect bench.scans == List.filled_by(85, index => index * 30)
  expect bench.mask_writes == [0, 1020, 2040]
}

type Millis = Int where 0 <= it <= 1500
type Brief = Int where 0 <= it <= 70
data Outage { start: Millis, length: Brief }
type Outages = List<Outage> where it.size <= 3

test "a second and a poll interval after any outages, a short tap is heard at once" (
  outages: Outages,
  poll_gap: Millis,
  wait: Brief,
) {
  var bench = Bench(), power_is_back = 0
  for Outage { start, length } in outages {
    bench.go_dark(start * 1ms, (start + length) * 1ms)
    power_is_back = max(power_is_back, start + length)
  }

  // A scan takes at most 3 ms, and an edge is reported within four of them and the debounce time.
  poll_interval = poll_gap + 1
  tap = power_is_back + 1000 + poll_interval + 3 + wait
  bench.hold(3, tap, tap + 40)
  settings = Settings { ..two_keys, poll_interval: poll_interval * 1ms }
  events = bench.run(tap + 100, settings).filter(((at, _)) => at >= tap)
  expect without_times(events) == [:pressed(3), :released(3)]
  expect events[0].0 <= tap + 32 and events[1].0 <= tap + 40 + 32
}

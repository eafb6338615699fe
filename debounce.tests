type Seen = low | high | low_after_edge | high_after_edge | unread | unread_after_edge | off

// Runs a new key through scans that each start at the given millisecond and take `scan_time`.
// Returns each outcome with the time of its scan. The debounce time is 20 ms. At an `:off`, the key
// is suspended and gets no sample.
fn outcomes(scans: [(Int, Seen)], scan_time: Duration = 0ms) -> List<(Int, Outcome)> {
  var key = Key {}, found = List<(Int, Outcome)>()
  for (ms, seen) in scans {
    if seen is :off {
      key = key.suspend()
      continue
    }

    started = MonotonicTime.distant_past() + ms * 1ms
    sample = Sample {
      is_low: if seen is :unread | :unread_after_edge {
        none
      } else {
        seen is :low | :low_after_edge
      },
      has_edge: seen is :low_after_edge | :high_after_edge | :unread_after_edge,
      started,
      ended: started + scan_time,
    }

    step = key.step(sample, 20ms)
    key = step.key
    if step.outcome is some(outcome) { found.push((ms, outcome)) }
  }

  found
}

test "a press and a release are each reported once, after exactly the debounce time" {
  expect outcomes([
    (0, :low_after_edge),
    (19, :low),
    (20, :low),
    (50, :low),
    (60, :high_after_edge),
    (79, :high),
    (80, :high),
    (200, :high),
  ]) == [(20, :pressed), (80, :released)]
}

test "an edge starts the debounce time again, even if the level looks the same" {
  expect outcomes([(0, :low_after_edge), (20, :low_after_edge), (39, :low), (40, :low)])
    == [(40, :pressed)]
}

test "the time that a scan takes doesn't count toward the debounce time" {
  expect outcomes([(0, :low_after_edge), (24, :low), (30, :low)], scan_time: 5ms)
    == [(30, :pressed)]
}

test "a pin that comes back to where it was is a blip" {
  expect outcomes([(0, :high_after_edge), (20, :high)]) == [(20, :blip)]
  expect outcomes([(0, :low_after_edge), (20, :low), (30, :low_after_edge), (50, :low)])
    == [(20, :pressed), (50, :blip)]
}

test "a key that's held from the start is pressed, though it had no edge" {
  expect outcomes([(0, :low), (20, :low)]) == [(20, :pressed)]
}

test "one wrong reading of the level isn't a press" {
  expect outcomes([(0, :high_after_edge), (20, :low), (40, :high), (60, :high)]) == [(60, :blip)]
}

test "a scan that couldn't read the level keeps its edge, and settles nothing" {
  expect outcomes([(0, :low_after_edge), (20, :unread), (21, :low)]) == [(21, :pressed)]
  expect outcomes([(0, :unread_after_edge), (20, :high), (40, :high)]) == [(40, :blip)]
  expect outcomes([(0, :unread_after_edge), (20, :low), (40, :low)]) == [(40, :pressed)]
}

test "a released key that's suspended is as good as new" { expect Key {}.suspend() == Key {} }

test "a pressed key that's suspended gets its release, and never a second press" {
  (seen, outcome) = each((Seen.high, Outcome.released), (Seen.low, Outcome.blip))
  expect outcomes([(0, :low), (20, :low), (30, :off), (90, seen), (109, seen), (110, seen)])
    == [(20, :pressed), (110, outcome)]
}

test "a pending key that's suspended keeps its edge, but not its debounce time" {
  (seen, outcome) = each((Seen.high, Outcome.blip), (Seen.low, Outcome.pressed))
  expect outcomes([(0, :low_after_edge), (10, :off), (20, :off), (90, seen), (110, seen)])
    == [(110, outcome)]
}

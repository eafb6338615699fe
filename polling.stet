// The steps of a poll: waiting for a scan, putting one off, and passing on its events.

part of keyscan

fn Scanner.wait_and_scan(edit self) -> List<Event> {
  // A wait ends when the next scan is due, whether or not an interrupt comes.
  claim before Expander.wait_for_interrupt(limit) {
    last Clock.monotonic() returned now and limit == max(old @next_scan - now, 0s)
  } except [Expander]

  claim if succeeds { @adds_reading_to(old @history.readings) } except [Expander]

  // A scan is only put off if the deadline is near.
  claim before Scanner.put_off_scan(_) {
    last time_to_deadline() returned left and left <= old @schedule.allowance
  } except [Expander]

  limit = max(@next_scan - Clock.monotonic(), 0s)
  match Expander.wait_for_interrupt(limit) {
    :interrupt | :no_interrupt => {}

    // There was nothing to wait for, and a broken interrupt line mustn't stop the timer's scans.
    :malformed if limit == 0s => {}
    answer => fail error_for(answer is :timed_out, answer is :canceled)
  }

  // A retry that's due as its poll begins has all the time that the next poll could give it.
  is_retry_due = @schedule.last_scan is not :succeeded(_) and limit == 0s
  if not is_retry_due and time_to_deadline() <= @schedule.allowance { fail @put_off_scan() }
  @scan()
}

// A claim can't name the functions of `tasks`, but it can name this.
fn time_to_deadline() -> Duration { tasks.deadline_left() }

// Leaves a scan to the next poll, since cutting it short would restart every key's debounce time.
// Waits for the deadline, and returns how that ended.
fn Scanner.put_off_scan(edit self) -> ScanError {
  claim result is :timed_out | :canceled

  // The scan is due at once, and the next poll makes it however little time it has. So an allowance
  // that's too large, as it is after one slow scan, can't put it off for good.
  claim identical(self, Scanner { ..old self, next_scan: @next_scan, schedule: @schedule })
  claim @schedule.allowance == 0s and @schedule.last_scan == old @schedule.last_scan
  claim @next_scan <= old @next_scan and any Clock.monotonic() returned now { @next_scan <= now }

  @next_scan = min(@next_scan, Clock.monotonic())
  @schedule.forget_allowance()

  // If an earlier wait ended at the deadline, this one calls that a cancel, so ask for the reason.
  _ = tasks.sleep(forever)
  if tasks.cancel_reason() is none | some(:timed_out) { :timed_out } else { :canceled }
}

fn report_all(events: [Event], report: fn(Event)) {
  claim reported(report_one.calls) == events except [report]

  for at, event in events {
    invariant reported(report_one.calls) == events[..at]

    _ = report_one(event, report)
  }
}

// A claim can't name the calls of `report`, so they all go through here. It can list this one's
// results, which is why the event is returned.
fn report_one(event: Event, report: fn(Event)) -> Event {
  report(event)
  event
}

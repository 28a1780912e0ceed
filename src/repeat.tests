// Readings in a stretch of time that the log has already covered neither raise nor clear a flag.
import ./legs {
  Cycle, Leg, blocked, delayed, fill, leg, legs_of, log_of, p1, p2, played, run, trio_source,
}
import ./monitor { Monitor }

const leaky_stop: List<Leg> = [leg([], 20, 7), leg([], 380, 2)]

test "a clean stop from before a valve failed doesn't clear its flag" {
  log = log_of([fill, run, fill, run] + leaky_stop)
  expect played(log + log[..=1000 / 5]).monitor.runbacks.keys() == [p1]
}

test "a clean stop that's sent twice counts once" {
  log = log_of([fill, run] + leaky_stop + [run, fill], 10)
  expect played(log + log[800 / 10..]).monitor.runbacks.get(p1) == 1
}

test "a fault from before a repair isn't flagged again" {
  log = log_of([fill, blocked, leg([p1], 300, -4)] + leaky_stop + [run, fill, leg([p2], 200, -4)])
  monitor = played(log + log[..=1300 / 5]).monitor
  expect monitor.struggling.is_empty() and monitor.runbacks.is_empty()
}

fn have_same_flags(one: Monitor, other: Monitor) -> Bool {
  one.struggling == other.struggling
    and one.runbacks == other.runbacks
    and one.ratings.map(pump => pump.outputs) == other.ratings.map(pump => pump.outputs)
}

// After one line, so many are sent again, which end so far back.
data Resend { after: u8, count: u8, back: u8 }

test "whatever is sent again, and whenever, the flags and ratings are those of the plain log" (
  cycles: [Cycle; 4],
  resends: [Resend; 3],
  is_doubled: Bool,
) {
  log = log_of(legs_of(cycles), from: 2400)
  var resent = played([], trio_source).monitor, plain = copy resent
  for at, reading in log {
    plain.record(reading)
    resent.record(reading)
    if is_doubled { resent.record(reading) }
    for resend in resends {
      if resend.after % log.size != at { continue }
      for again in log[..=at - resend.back % (at + 1)].last_items(resend.count) {
        resent.record(again)
        expect have_same_flags(resent, plain)
      }
    }

    expect have_same_flags(resent, plain)
  }
}

test "after the clock is set back, no flag changes until it has caught up" (
  before: [Cycle; 4],
  after: [Cycle; 4],
  back: u16,
) {
  log = log_of(legs_of(before), from: 2400)
  end = log[log.size - 1].time
  settled = played(log, trio_source).monitor
  var monitor = copy settled
  for reading in delayed(log_of(legs_of(after), from: 2400), 1s * (back % end.seconds())) {
    if reading.time > end { break }
    monitor.record(reading)
    expect have_same_flags(monitor, settled)
  }
}

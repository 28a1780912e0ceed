// Readings in a stretch of time that the log has already covered neither raise nor clear a flag.
import ./legs { Leg, blocked, fill, leg, log_of, p1, p2, played, run }

const leaky_stop: List<Leg> = [leg([], 20, 7), leg([], 380, 2)]

test "a clean stop from before a valve failed doesn't clear its flag" {
  log = log_of([fill, run, fill, run] + leaky_stop)
  expect played(log + log[..=1000 / 5]).monitor.runbacks.keys() == [p1]
}

test "a clean stop that's sent twice counts once" {
  log = log_of([fill, run] + leaky_stop + [run, fill], 10)
  expect played(log + log[800 / 10..]).monitor.runbacks.get(p1) == 1
}

test "a fault from before a repair isn't flagged again" {
  log = log_of([fill, blocked, leg([p1], 300, -4)] + leaky_stop + [run, fill, leg([p2], 200, -4)])
  monitor = played(log + log[..=1300 / 5]).monitor
  expect monitor.struggling.is_empty() and monitor.runbacks.is_empty()
}

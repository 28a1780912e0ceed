import ./kit/logs { Leg, fill, leaky_stop, leg, log_of, run }
import ./kit/monitors { events_of, last_event, played }
import ./kit/rig { Rig }
import ./kit/stations { Setup, p1, p2, twin }
import ./reading { Running }

// The pumps stop, and so many liters run back over 20 seconds, on top of an inflow of 20 L/s.
fn Rig.stop_with_runback(edit self, liters: Int) {
  @fill(20, 5s)
  @fill(20 + liters / 20, 20s)
  @fill(20)
}

fn after_run(running: Running) -> Rig {
  var rig = Rig.new()
  rig.fill(20)
  rig.run(running, -40, 3m)
  rig
}

test "runback is measured, and blamed on the pump that stopped" {
  var rig = after_run([p1])
  rig.stop_with_runback(800)
  expect last_event(rig.monitor) == :ran_back([p1], 800_000)
  expect rig.monitor.judge.valves.runbacks.keys() == [p1]
}

test "runback isn't counted as inflow, or in the rating" {
  var rig = after_run([p1])
  rig.stop_with_runback(800)
  expect rig.monitor.judge.ratings[p1].flow() == 60_000 and rig.monitor.gauge.inflow?.flow == 20_000
}

test "a rise of 30 mm after a stop is taken for a ripple" {
  var rig = after_run([p1])
  liters = each(0, 300, 320)
  rig.stop_with_runback(liters)
  expect rig.monitor.judge.valves.runbacks.has(p1) == (liters > 300)
}

test "RUNBACK stays until that same pump stops cleanly" {
  var rig = after_run([p1])
  rig.stop_with_runback(800)
  rig.cycle(p2, 80)
  expect rig.monitor.judge.valves.runbacks.has(p1)
  rig.cycle(p1, 60)
  expect rig.monitor.judge.valves.runbacks.is_empty()
}

test "a slow log, which can miss runback, takes more clean stops to clear the flag" {
  var rig = after_run([p1])
  rig.stop_with_runback(800)
  for _ in 0..4 {
    expect rig.monitor.judge.valves.runbacks.has(p1)
    rig.run([p1], -40, 3m)
    rig.time += 15s
    rig.fill(20, 6m)
  }

  expect rig.monitor.judge.valves.runbacks.is_empty()
}

test "pumps that stop together, or nearly, are named for runback but not flagged" {
  var rig = after_run([p1, p2])
  rig.run([p2], -40, each(0s, 10s))
  rig.stop_with_runback(800)
  expect last_event(rig.monitor) == :ran_back([p1, p2], 800_000)
    and rig.monitor.judge.valves.runbacks.is_empty()
}

test "a pump that carried on alone takes the blame for runback" {
  var rig = after_run([p1, p2])
  rig.run([p2], -40, 1m)
  rig.stop_with_runback(800)
  expect rig.monitor.judge.valves.runbacks.keys() == [p2]
}

test "rain that eases off just after a stop isn't runback" {
  var rig = Rig.new()
  rig.fill(50)
  rig.run([p1], -10, 3m)
  rig.fill(50, 30s)
  rig.fill(10)
  expect rig.monitor.judge.valves.runbacks.is_empty()
}

test "a shower that comes during a run, and ends soon after the stop, isn't runback" {
  var rig = Rig.new()
  rig.cycle(p1, 60)
  rig.run([p1], 20 - 60, 3m)
  rig.run([p1], 55 - 60, 3m)
  rig.fill(55, 5s * each(1..=24))
  rig.fill(20)
  expect rig.monitor.judge.valves.runbacks.is_empty()
}

test "runback is found though the pump slows as the pit empties" {
  var rig = Rig.new()
  rig.fill(20)
  for output in [64, 60, 56] { rig.run([p1], 20 - output, 3m) }
  rig.stop_with_runback(500)
  expect last_event(rig.monitor) == :ran_back([p1], 500_000)
}

test "runback is listed however many quick switches came before the stop" {
  var rig = after_run([p1, p2])
  for running in [[p1][..], [p1, p2][..], [p2][..]] { rig.run(copy running, -40, 10s) }
  rig.stop_with_runback(800)
  expect last_event(rig.monitor) == :ran_back([p1, p2], 800_000)
}

test "a downpour that ends just after the flow has settled isn't runback" {
  var rig = Rig.new()
  for pump, output in [60, 80] { rig.cycle(pump, output) }
  rig.run([p1, p2], 130 - 140, 4m)
  rig.fill(130, 5s * each(6..=11))
  rig.fill(20)
  expect last_event(rig.monitor) is not some(:ran_back(_, _))
}

test "a stop that's neither clean nor plainly runback leaves RUNBACK up" {
  var rig = after_run([p1])
  rig.stop_with_runback(800)
  rig.run([p1], -40, 3m)
  liters = each(140, 200)
  rig.stop_with_runback(liters)
  expect rig.monitor.judge.valves.runbacks.has(p1) == (liters == 200)
}

test "runback is found though it's so great that a pump has to start again at once" {
  var rig = after_run([p1])
  rig.fill(20 + 200, 30s)
  rig.run([p2], -60, 3m)
  expect rig.monitor.judge.valves.runbacks.keys() == [p1]
}

test "a quick restart is put down to runback only if the water far outran the inflow" {
  var rig = after_run([p1])

  // At 80 L/s it gains 3,000 L, which is three times the inflow's 900 L and a ripple's 300 L.
  rise = each(80, 82)
  rig.fill(rise, 45s)
  rig.run([p1], -40, 3m)
  expect rig.monitor.judge.valves.runbacks.has(p1) == (rise == 82)
}

test "a cloudburst that begins at a stop, and starts a pump at once, isn't runback" {
  var rig = after_run([p1])
  rig.fill(220, 30s)
  rig.run([p2], 220 - 80, 3m)
  expect rig.monitor.judge.valves.runbacks.is_empty()
}

test "one stray echo is neither runback nor a storm" {
  var log = log_of([fill, run, fill])
  log[each(600, 630) / 5].level -= 200
  monitor = played(log)
  expect events_of(monitor) == [:rated(p1, 60_000)]
  expect not monitor.judge.is_flagged(p1)
}

test "runback that lasts 20 seconds is found, and all of it is measured" {
  monitor = played(log_of([fill, run] + leaky_stop))
  expect monitor.judge.ratings[p1].flow() == 60_000 and monitor.judge.valves.runbacks.keys() == [p1]
  expect last_event(monitor) == :ran_back([p1], 1_000_000)
}

test "another pump's clean stops don't count toward clearing RUNBACK" {
  plain = leg([], 20, 390s)
  var legs: List<Leg> = [plain, leg([p1], -40, 195s), leg([], 60, 30s), leg([], 20, 300s)]
  for pump in [p2, p2, p1] { legs.extend([leg([pump], -40, 195s), plain]) }
  monitor = played(log_of(legs, 15s))
  expect monitor.judge.valves.runbacks.get(p1) == 1
  expect monitor.judge.ratings[p2].health() == :good and not monitor.judge.is_flagged(p2)
}

test "a pump that stops just before another doesn't get the other's clean stop" {
  var rig = after_run([p1])
  rig.stop_with_runback(800)
  rig.run([p1, p2], -120, 2m)

  // P1's valve lets 800 L back again, but that's over by the time that P2 stops.
  rig.run([p2], -60 + 40, 20s)
  rig.run([p2], -60, 5s)
  rig.stop_with_runback(0)
  expect rig.monitor.judge.valves.runbacks.keys() == [p1]
}

test "pumps that stop cleanly at the same reading each get a clean stop" {
  var rig = after_run([p1])
  rig.stop_with_runback(800)
  rig.run([p1, p2], -120, 2m)
  rig.stop_with_runback(0)
  expect rig.monitor.judge.valves.runbacks.is_empty()
}

// Two pumps move 102 L/s, so the inflow is 18 L/s less than their ratings would have it.
const shared_main = Setup { ..twin, together_percent: [85] }

test "a shared main doesn't pass for a shower that would explain runback" {
  rated = [fill, run, fill, leg([p2], -40, 200s), fill]
  log = log_of(rated + [leg([p1, p2], -80, 150s), leg([], 60, 20s), leg([], 20, 380s)])
  expect last_event(played(log, shared_main)) == :ran_back([p1, p2], 800_000)
}

test "a pump that isn't rated still sets the share in the least inflow before a stop" {
  // The least is 21 L/s with P1 at 85%. With its whole rating, 30 L/s would explain the rise.
  log = log_of([fill, run, fill, leg([p1, p2], -30, 150s), leg([], 50, 20s), leg([], 20, 380s)])
  expect last_event(played(log, shared_main)) == :ran_back([p1, p2], 600_000)
}

test "a quick restart on a shared main is judged by the inflow at the pumps' share" {
  // At 22 L/s, three times the inflow and a ripple come to 3,270 L.
  rise = each(70, 80)
  log = log_of([leg([p1, p2], -80, 150s), leg([], rise, 45s), leg([p1, p2], -80, 160s)], from: 2400)
  entries = played(log, shared_main).journal.entries
  expect entries.any(entry => entry.event is :ran_back(_, _)) == (rise == 80)
}

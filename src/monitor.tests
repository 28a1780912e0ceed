import ./inflow { Basis }
import ./rig { Rig, a, b }

fn inflow_of(rig: Rig) -> (Flow, Basis)? {
  rig.monitor.inflow.map(estimate => (estimate.flow, estimate.basis))
}

test "inflow is measured while the pit fills" {
  var rig = Rig.new()
  rig.fill(12, 50s)
  expect inflow_of(rig) is none
  rig.fill(12, 5s)
  expect inflow_of(rig) == (12_000, :measured)
}

test "while pumps run, it's the rise plus their ratings" {
  var rig = Rig.new()
  rig.run([a], -40, 2m)
  expect inflow_of(rig) == (20_000, :from_ratings)
  rig.run([a, b], 10, 2m)
  expect inflow_of(rig) == (150_000, :from_ratings)
}

test "a pump that beats its rating doesn't make the inflow negative" {
  var rig = Rig.new()
  rig.run([a], -70, 2m)
  expect inflow_of(rig) == (0, :from_ratings)
}

test "an estimate keeps its basis while the flow settles" {
  var rig = Rig.new()
  rig.run([a], -40, 2m)
  rig.fill(18, 50s)
  expect inflow_of(rig) == (20_000, :from_ratings)
  rig.fill(18, 5s)
  expect inflow_of(rig) == (18_000, :measured)
}

test "an estimate isn't held for long if the pumps keep switching" {
  var rig = Rig.new()
  rig.fill(12)
  for _ in 0..5 {
    rig.run([a], -40, 30s)
    rig.fill(40, 30s)
  }

  expect inflow_of(rig) is none
}

test "nothing is carried over a gap, or a clock that's set back" {
  var rig = Rig.new()
  rig.fill(12)
  rig.time += each(116s, -1h, -6s)
  rig.fill(30, 5s)
  expect inflow_of(rig) is none
  rig.fill(30, 1m)
  expect inflow_of(rig) == (30_000, :measured)
}

test "a level that stands at the overflow isn't taken for no inflow" {
  var rig = Rig.new()
  rig.liters = each(100_000, 130_000)
  rig.fill(0)
  expect inflow_of(rig) is none
}

test "the same inflow is found at every depth of a shaped pit" {
  station = Station.sample()
  var monitor = Monitor.new(station), level = 0
  for second in 0..=2400 by 5 {
    while station.pit.volume(level) < 20_000 * second { level += 1 }
    monitor.record(Reading { time: Moment.from_seconds(second), level, running: [] })
    if second >= 55 {
      expect monitor.inflow is some(found) and 19_700 < found.flow < 20_300
    }
  }

  expect level > 4000
}

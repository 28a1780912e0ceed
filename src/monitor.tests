import ./kit/logs { leg, log_of }
import ./kit/monitors { inflow_of, last_event, new_monitor, played, ratings_of }
import ./kit/rig { Rig }
import ./kit/stations { Setup, deep, p1, p2, pumps_of }
import ./pit { Surveyed }
import ./reading { Running }
import ./units { Thousandths }

test "inflow is measured while the pit fills" {
  var rig = Rig.new()
  rig.fill(12, 50s)
  expect inflow_of(rig.monitor) is none
  rig.fill(12, 5s)
  expect inflow_of(rig.monitor) == (12_000, :measured)
}

test "while pumps run, it's the rise plus their ratings" {
  var rig = Rig.new()
  rig.run([p1], -40, 2m)
  expect inflow_of(rig.monitor) == (20_000, :from_ratings)
  rig.run([p1, p2], 10, 2m)
  expect inflow_of(rig.monitor) == (150_000, :from_ratings)
}

test "a pump that beats its rating doesn't make the inflow negative" {
  var rig = Rig.new()
  rig.run([p1], -70, 2m)
  expect inflow_of(rig.monitor) == (0, :from_ratings)
}

test "an estimate keeps its basis while the flow settles" {
  var rig = Rig.new()
  rig.run([p1], -40, 2m)
  rig.fill(18, 50s)
  expect inflow_of(rig.monitor) == (20_000, :from_ratings)
  rig.fill(18, 5s)
  expect inflow_of(rig.monitor) == (18_000, :measured)
}

test "an estimate isn't held for long if the pumps keep switching" {
  var rig = Rig.new()
  rig.fill(12)
  for _ in 0..5 {
    rig.run([p1], -40, 30s)
    rig.fill(40, 30s)
  }

  expect inflow_of(rig.monitor) is none
}

test "nothing is carried over a gap, or a clock that's set back" {
  var rig = Rig.new()
  rig.fill(12)
  rig.time += each(116s, -1h, -6s)
  rig.fill(30, 5s)
  expect inflow_of(rig.monitor) is none
  rig.fill(30, 1m)
  expect inflow_of(rig.monitor) == (30_000, :measured)
}

test "a level that stands at the overflow isn't taken for no inflow" {
  var rig = Rig.new()
  rig.liters = each(100_000, 130_000)
  rig.fill(0)
  expect inflow_of(rig.monitor) is none
}

test "the same inflow is found at every depth of a shaped pit" {
  station = Station.sample()
  var monitor = Monitor.new(station), level = 0
  for second in 0..=2400 by 5 {
    while station.pit.volume(level) < 20_000 * second { level += 1 }
    monitor.record(Reading { time: Moment.from_seconds(second), level, running: [] })
    if second >= 55 {
      expect monitor.gauge.inflow is some(found) and 19_700 < found.flow < 20_300
    }
  }

  expect level > 4000
}

test "a cycle alone rates that pump and no other" {
  var rig = Rig.new()
  rig.cycle(p2, 70)
  expect ratings_of(rig.monitor) == [60_000, 70_000]
    and not rig.monitor.judge.ratings[p1].is_measured()
  expect last_event(rig.monitor) == :rated(p2, 70_000) and rig.monitor.journal.entries.size == 1
}

test "a rating waits for the end of its cycle" {
  var rig = Rig.new()
  rig.fill(20)
  rig.run([p1], -30, 10m)
  expect ratings_of(rig.monitor) == [60_000, 80_000]
  rig.fill(20, 1m)
  rig.run([p2], -60, 5s)
  expect ratings_of(rig.monitor) == [50_000, 80_000]
}

test "later inflow rests on the measured rating" {
  var rig = Rig.new()
  rig.cycle(p1, 44)
  rig.run([p1], -10, 1m)
  expect inflow_of(rig.monitor) == (34_000, :from_ratings)
}

test "another pump at a single reading spoils the cycle" {
  var rig = Rig.new()
  others: List<Size> = if each(false, true) { [p1, p2] } else { [p2] }
  position = each(0..3)
  rig.fill(20)
  for part in 0..3 {
    if part == position { rig.run(others, -30, 5s) }
    if part < 2 { rig.run([p1], -30, 3m) }
  }

  rig.fill(20)
  expect rig.monitor.judge.ratings.all(pump => not pump.is_measured())
  expect last_event(rig.monitor) == :shared_cycle
}

test "a run with an unseen start or middle rates nothing" {
  var rig = Rig.new()
  has_gap = each(false, true)
  if has_gap {
    rig.fill(20)
    rig.run([p1], -30, 3m)
    rig.time += 10m
  }

  rig.run([p1], -30, 3m)
  rig.fill(20)
  expect ratings_of(rig.monitor) == [60_000, 80_000]
  expect last_event(rig.monitor) == if has_gap { some(:gap(10m + 5s)) } else { none }
}

test "a run that's too brief rates nothing" {
  var rig = Rig.new()
  rig.fill(20)
  rig.run([p1], -30, 40s)
  rig.fill(20)
  expect ratings_of(rig.monitor) == [60_000, 80_000] and last_event(rig.monitor) == :too_brief(p1)
}

test "a burst of rain at the start isn't blamed on the pump" {
  var rig = Rig.new()
  rig.fill(10)
  rig.run([p1], 40 - 60, 3m)
  rig.fill(40)
  expect ratings_of(rig.monitor) == [60_000, 80_000] and last_event(rig.monitor) == :unsteady(p1)
}

test "a shower from just before the start until the stop isn't blamed on the pump" {
  var rig = Rig.new()
  rig.fill(20)
  rig.fill(45, 5s * each(2..=12))
  rig.run([p1], 45 - 60, 5m)
  rig.fill(20)
  expect ratings_of(rig.monitor) == [60_000, 80_000] and last_event(rig.monitor) == :unsteady(p1)
}

test "a shower from soon after the start until the stop isn't blamed on the pump" {
  var rig = Rig.new()
  rig.fill(20)
  rig.run([p1], 20 - 60, 1m)
  rig.run([p1], 55 - 60, 5m)
  rig.fill(20)
  expect ratings_of(rig.monitor) == [60_000, 80_000] and last_event(rig.monitor) == :unsteady(p1)
}

test "a pump that's quick or slow to get going is still rated" {
  var rig = Rig.new()
  rig.fill(20)
  rig.run([p1], each(-90, 20), 25s)
  rig.run([p1], 20 - 54, 3m)
  rig.fill(20)
  expect ratings_of(rig.monitor) == [54_000, 80_000]
}

test "a storm in the middle of a long run doesn't affect its rating" {
  var rig = Rig.new()
  rig.fill(10)
  for inflow_now in [10, 70, 40] { rig.run([p1], inflow_now - 54, 4m) }
  rig.fill(40)
  expect last_event(rig.monitor) == :rated(p1, 54_000)
}

test "one odd cycle doesn't move a settled rating, but two do" {
  var rig = Rig.new()
  for output in [58, 58, 58, 30] { rig.cycle(p1, output) }
  expect ratings_of(rig.monitor)[p1] == 58_000
  rig.cycle(p1, 32)
  expect ratings_of(rig.monitor)[p1] == 32_000
}

test "a pump is reported once as it becomes weak" {
  var rig = Rig.new()
  for output in [60, 60, 60, 44, 44] { rig.cycle(p1, output) }
  expect last_event(rig.monitor) == :flagged(p1, :weak)
  rig.cycle(p1, 44)
  expect last_event(rig.monitor) == :rated(p1, 44_000) and rig.monitor.judge.struggling.is_empty()
}

test "a blocked pump is flagged though it never ends a cycle alone" {
  var rig = Rig.new()
  rig.fill(20)
  rig.run([p1], 16, 2m)
  rig.run([p1, p2], -64, 3m)
  rig.fill(20)
  expect rig.monitor.judge.struggling.keys() == [p1] and ratings_of(rig.monitor) == [60_000, 80_000]

  rig.cycle(p1, 60)
  expect rig.monitor.judge.struggling.is_empty()
}

test "a pump that hardly moves the level of a pond isn't judged" {
  // In two minutes, P1's design flow is 30 mm of 240 m².
  area = each(240, 250, 10_000)
  pond = Setup { ..deep, pit: [:surveyed(Surveyed { height_m: 12, area_m2: Thousandths(area) })] }
  var monitor = new_monitor(pond), liters = 5000 * area
  for step in 0..300 {
    running: Running = if 100 <= step < 200 { [p1] } else { [] }
    liters += 5 * (20 - 60 * running.size)
    monitor.record(Reading { time: Moment.from_seconds(5 * step), level: liters / area, running })
  }

  expect not monitor.judge.is_flagged(p1)
    and monitor.judge.ratings[p1].is_measured() == (area == 240)
  expect (last_event(monitor) == :too_slow(p1)) == (area > 240)
}

type Puddle = Int where 0 <= it <= 150
type RunSeconds = Int where 60 <= it <= 600

// The pump takes out what there is in its first half minute, and the sensor wavers at the floor.
test "a sound pump that's tried out in a dry pit isn't judged" (
  puddle: Puddle,
  length: RunSeconds,
) {
  var log = log_of([leg([], 0, 400s), leg([p1], 0, 1s * length), leg([], 0, 400s)])
  for at, edit reading in log {
    reading.level = max(puddle - 6 * max(reading.time.seconds() - 400, 0) + 2 - at % 5, 0)
  }

  monitor = played(log)
  expect not monitor.judge.is_flagged(p1) and not monitor.judge.ratings[p1].is_measured()
  expect monitor.journal.entries.any(entry => entry.event == :ran_dry(p1))
}

type Depth = Int where 0 <= it <= 3000
type FallMm = Int where 1 <= it <= 20
type TrialSeconds = Int where 35 <= it <= 400
type Intake = Int where 0 <= it <= 30

// The pump moves its design flow until the water is down to its intake.
test "wherever in a run the pit empties, a sound pump is rated rightly or not at all" (
  depth: Depth,
  fall: FallMm,
  length: TrialSeconds,
  intake: Intake,
) {
  var log = log_of([leg([], 10, 200s), leg([p1], 0, 1s * length), leg([], 0, 200s)], from: depth)
  for edit reading in log[200 / 5..] {
    age = reading.time.seconds() - 200
    reading.level = max(depth + 200 - fall * min(age, length), intake) + max(age - length, 0)
  }

  design = 10 * (fall + 1)
  monitor = played(log, Setup { pumps: pumps_of([Thousandths(design), Thousandths(design)]) })
  is_dry = log[230 / 5..].any(reading => reading.running == [p1] and reading.level <= 30)
  expect monitor.journal.entries.any(entry => entry.event == :ran_dry(p1)) == is_dry
  expect monitor.judge.ratings[p1].outputs
    == if is_dry or length <= 50 { [] } else { [1000 * design] }
  expect not monitor.judge.is_flagged(p1)
}

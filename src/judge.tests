// Which cycles rate a pump, and how a rating moves.
import ./kit/monitors { last_event, new_monitor, ratings_of }
import ./kit/rig { Rig }
import ./kit/stations { Setup, deep, p1, p2 }
import ./pit { Surveyed }
import ./reading { Running }
import ./units { Thousandths }

test "a cycle alone rates that pump and no other" {
  var rig = Rig.new()
  rig.cycle(p2, 70)
  expect ratings_of(rig.monitor) == [60_000, 70_000]
    and not rig.monitor.judge.ratings[p1].is_measured()
  expect last_event(rig.monitor) == :rated(p2, 70_000) and rig.monitor.journal.entries.size == 1
}

test "a rating waits for the end of its cycle" {
  var rig = Rig.new()
  rig.fill(20)
  rig.run([p1], -30, 10m)
  expect ratings_of(rig.monitor) == [60_000, 80_000]
  rig.fill(20, 1m)
  rig.run([p2], -60, 5s)
  expect ratings_of(rig.monitor) == [50_000, 80_000]
}

test "another pump at a single reading spoils the cycle" {
  var rig = Rig.new()
  others: List<Size> = if each(false, true) { [p1, p2] } else { [p2] }
  position = each(0..3)
  rig.fill(20)
  for part in 0..3 {
    if part == position { rig.run(others, -30, 5s) }
    if part < 2 { rig.run([p1], -30, 3m) }
  }

  rig.fill(20)
  expect rig.monitor.judge.ratings.all(pump => not pump.is_measured())
  expect last_event(rig.monitor) == :shared_cycle
}

test "a run with an unseen start or middle rates nothing" {
  var rig = Rig.new()
  has_gap = each(false, true)
  if has_gap {
    rig.fill(20)
    rig.run([p1], -30, 3m)
    rig.time += 10m
  }

  rig.run([p1], -30, 3m)
  rig.fill(20)
  expect ratings_of(rig.monitor) == [60_000, 80_000]
  expect last_event(rig.monitor) == if has_gap { some(:gap(10m + 5s)) } else { none }
}

test "a run that's too brief rates nothing" {
  var rig = Rig.new()
  rig.fill(20)
  rig.run([p1], -30, 40s)
  rig.fill(20)
  expect ratings_of(rig.monitor) == [60_000, 80_000] and last_event(rig.monitor) == :too_brief(p1)
}

test "a burst of rain at the start isn't blamed on the pump" {
  var rig = Rig.new()
  rig.fill(10)
  rig.run([p1], 40 - 60, 3m)
  rig.fill(40)
  expect ratings_of(rig.monitor) == [60_000, 80_000] and last_event(rig.monitor) == :unsteady(p1)
}

test "a shower from just before the start until the stop isn't blamed on the pump" {
  var rig = Rig.new()
  rig.fill(20)
  rig.fill(45, 5s * each(2..=12))
  rig.run([p1], 45 - 60, 5m)
  rig.fill(20)
  expect ratings_of(rig.monitor) == [60_000, 80_000] and last_event(rig.monitor) == :unsteady(p1)
}

test "a shower from soon after the start until the stop isn't blamed on the pump" {
  var rig = Rig.new()
  rig.fill(20)
  rig.run([p1], 20 - 60, 1m)
  rig.run([p1], 55 - 60, 5m)
  rig.fill(20)
  expect ratings_of(rig.monitor) == [60_000, 80_000] and last_event(rig.monitor) == :unsteady(p1)
}

test "a pump that's quick or slow to get going is still rated" {
  var rig = Rig.new()
  rig.fill(20)
  rig.run([p1], each(-90, 20), 25s)
  rig.run([p1], 20 - 54, 3m)
  rig.fill(20)
  expect ratings_of(rig.monitor) == [54_000, 80_000]
}

test "a storm in the middle of a long run doesn't affect its rating" {
  var rig = Rig.new()
  rig.fill(10)
  for inflow_now in [10, 70, 40] { rig.run([p1], inflow_now - 54, 4m) }
  rig.fill(40)
  expect last_event(rig.monitor) == :rated(p1, 54_000)
}

test "one odd cycle doesn't move a settled rating, but two do" {
  var rig = Rig.new()
  for output in [58, 58, 58, 30] { rig.cycle(p1, output) }
  expect ratings_of(rig.monitor)[p1] == 58_000
  rig.cycle(p1, 32)
  expect ratings_of(rig.monitor)[p1] == 32_000
}

test "a pump is reported once as it becomes weak" {
  var rig = Rig.new()
  for output in [60, 60, 60, 44, 44] { rig.cycle(p1, output) }
  expect last_event(rig.monitor) == :flagged(p1, :weak)
  rig.cycle(p1, 44)
  expect last_event(rig.monitor) == :rated(p1, 44_000) and rig.monitor.judge.struggling.is_empty()
}

test "a blocked pump is flagged though it never ends a cycle alone" {
  var rig = Rig.new()
  rig.fill(20)
  rig.run([p1], 16, 2m)
  rig.run([p1, p2], -64, 3m)
  rig.fill(20)
  expect rig.monitor.judge.struggling.keys() == [p1] and ratings_of(rig.monitor) == [60_000, 80_000]

  rig.cycle(p1, 60)
  expect rig.monitor.judge.struggling.is_empty()
}

test "a pump that hardly moves the level of a pond isn't judged" {
  // In two minutes, P1's design flow is 30 mm of 240 m².
  area = each(240, 250, 10_000)
  pond = Setup { ..deep, pit: [:surveyed(Surveyed { height_m: 12, area_m2: Thousandths(area) })] }
  var monitor = new_monitor(pond), liters = 5000 * area
  for step in 0..300 {
    running: Running = if 100 <= step < 200 { [p1] } else { [] }
    liters += 5 * (20 - 60 * running.size)
    monitor.record(Reading { time: Moment.from_seconds(5 * step), level: liters / area, running })
  }

  expect not monitor.judge.is_flagged(p1)
    and monitor.judge.ratings[p1].is_measured() == (area == 240)
  expect (last_event(monitor) == :too_slow(p1)) == (area > 240)
}

// The monitor sees only the simulation's noisy readings, and has to find the flows behind them.
import ./kit/monitors { events_of }
import ./monitor { Monitor }

type Worn = Int where 55 <= it <= 100
type Position = Int where 0 <= it <= 2

data Trial { plant: Simulation, monitor: Monitor }

fn Trial.new(seed: u16) -> Trial {
  plant = Simulation.new(Station.sample(), Moment.from_seconds(Int(seed)), u64(seed))
  Trial { plant, monitor: Monitor.new(Station.sample()) }
}

fn Trial.step(edit self) { @monitor.record(@plant.next_reading()) }

fn Trial.run(edit self, length: Duration) {
  for _ in 0..length / reading_interval { @step() }
}

fn is_within(percent: Int, found: Int, truth: Int) -> Bool {
  (found - truth).abs() * 100 <= truth * percent
}

test "each pump's real output is found" (seed: u16, strengths: [Worn; 3]) {
  var trial = Trial.new(seed)
  for pump, strength in strengths { trial.plant.machines[pump].strength = strength }
  trial.run(150m)
  for pump, rating in trial.monitor.judge.ratings {
    expect rating.is_measured() and is_within(2, rating.flow(), trial.plant.output(pump))
    if strengths[pump] < 78 { expect rating.health() == :weak }
    if strengths[pump] > 82 { expect rating.health() == :good }
  }
}

test "a bad valve is found, and no other" (seed: u16, pump: Position) {
  var trial = Trial.new(seed)
  trial.plant.machines[pump].has_bad_valve = true
  trial.run(1h)
  expect trial.monitor.judge.valves.runbacks.keys() == [pump]

  // Up to five seconds of it can run back before the first reading after the stop.
  for entry in trial.monitor.journal.entries {
    if entry.event is :ran_back(_, volume) { expect 600_000 < volume < pipe_volume * 105 / 100 }
  }

  expect is_within(3, trial.monitor.judge.ratings[pump].flow(), trial.plant.output(pump))
}

test "a sound station is never flagged, even through a storm" (seed: u16, delay: u8) {
  var trial = Trial.new(seed)
  trial.run(40m + reading_interval * Int(delay))
  trial.plant.start_storm()
  trial.run(90m)
  events = events_of(trial.monitor)
  expect events.has(:storm_began) and events.has(:storm_ended)
  expect not events.any(event => event is :flagged(_, _) | :struggled(_) | :ran_back(_, _))
}

test "a storm that sets in as a pump starts isn't taken for a blockage" {
  var trial = Trial.new(0)
  trial.run(1h)
  trial.plant.start_storm()
  trial.run(10m)
  expect trial.monitor.judge.struggling.is_empty()
}

test "the inflow is followed through a storm, with a worn pump" {
  var trial = Trial.new(1)
  trial.plant.machines[1].strength = 70
  trial.run(2h)
  trial.plant.start_storm()
  trial.run(20m)
  expect trial.monitor.gauge.inflow is some(found)
    and found.basis == :from_ratings
    and is_within(2, found.flow, trial.plant.inflow())
}

test "the countdown with one pump lost comes true when that pump trips" (seed: u16) {
  var trial = Trial.new(seed)
  trial.run(1h)
  trial.plant.start_storm()
  trial.run(19m)
  found = trial.monitor.forecast() else panic("there's no forecast")
  :overflow_in(promised) = found.with_one_lost else panic("it's said to be holding")

  trial.plant.machines[found.lost else panic("no pump is on")].is_tripped = true
  tripped = trial.plant.time
  while not trial.monitor.is_spilling() { trial.step() }
  expect is_within(5, (trial.plant.time - tripped).seconds(), promised)
}

// Takes a reading after this inflow, in place of the simulation's own.
fn Trial.step_with(edit self, inflow: Flow) {
  @plant.volume += (inflow - @plant.inflow()) * reading_interval.seconds()
  @step()
}

test "a cloudburst soon after a start isn't taken for a blockage" {
  var trial = Trial.new(0)
  for _ in 0..each(1..=3) {
    while not trial.plant.running().is_empty() { trial.step_with(15_000) }
    while trial.plant.running().is_empty() { trial.step_with(15_000) }
  }

  for _ in 0..each(0..30) { trial.step_with(15_000) }
  for _ in 0..60 { trial.step_with(190_000) }
  expect trial.monitor.judge.struggling.is_empty()
}

test "an ordinary storm is without a countdown for a minute at most" (seed: u16, delay: u8) {
  var trial = Trial.new(seed), unknown = 0s
  trial.run(40m + reading_interval * Int(delay))
  trial.plant.start_storm()
  while trial.plant.is_raining() {
    trial.step()
    if trial.monitor.forecast() is none { unknown += reading_interval }
  }

  expect unknown <= 1m
}

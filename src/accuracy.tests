// The monitor has to find the flows and the faults at drawn stations, from their readings alone.
import ./site { PeakPercent, Shares, Site, Storm, StormSeconds, Trial }
import ./units { Flow }

type Worn = Int where 55 <= it <= 100
type Blocked = Int where 0 <= it <= 30

// A short run may have only two readings in a slow log, and the first isn't used.
fn is_sparse(site: Site) -> Bool { site.interval > 45 and site.emptying == 3 }

fn error_of(found: Flow, truth: F64) -> F64 { (F64(found) / 1000.0 - truth).abs() }

// Every pump has had its turn.
fn worn_trial(site: Site, strengths: [Worn; 4], shares: Shares? = none) -> Trial {
  var trial = Trial.new(site, shares)
  for pump, edit unit in trial.plant.units { unit.strength = F64(strengths[pump]) / 100.0 }
  trial.run_cycles(site.pump_count)
  trial
}

test "each pump's real output is found at any station" (site: Site, strengths: [Worn; 4]) {
  trial = worn_trial(site, strengths)
  for pump, rating in trial.monitor.judge.ratings {
    if is_sparse(site) and trial.events.has(:too_brief(pump)) { continue }

    // A cycle is set aside if its four rates disagree by 20%, which noise can do in a wide pit.
    if site.is_noisy(pump) and trial.events.has(:unsteady(pump)) { continue }

    expect rating.outputs.size == 1
    expect error_of(rating.flow(), trial.plant.output(pump)) <= site.tolerance(1.6)
  }

  expect not trial.events.any(event => event is :ran_back(_, _))
}

test "the inflow is found at any station, once it and the pumps have been steady" (
  site: Site,
  strengths: [Worn; 4],
  peak_percent: PeakPercent,
  rise: StormSeconds,
) {
  check_inflow(worn_trial(site, strengths), peak_percent, rise)
}

test "the inflow is found at any station whose pumps share a main" (
  site: Site,
  strengths: [Worn; 4],
  shares: Shares,
  peak_percent: PeakPercent,
  rise: StormSeconds,
) {
  check_inflow(worn_trial(site, strengths, shares), peak_percent, rise)
}

fn check_inflow(take settled: Trial, peak_percent: PeakPercent, rise: StormSeconds) {
  var trial = settled
  site = trial.plant.site
  storm = Storm { peak_percent, rise, hold: 1500, fall: 0 }
  trial.plant.storm = (trial.plant.second + 600, storm)
  var conditions = (trial.plant.running(), trial.plant.inflow()), since = trial.plant.second
  for _ in 0..(1200 + storm.seconds()) / site.interval {
    trial.step()
    (running, truth) = (trial.plant.running(), trial.plant.inflow())
    if (running, truth) != conditions or trial.monitor.is_spilling() or trial.monitor.is_stuck() {
      (conditions, since) = ((running, truth), trial.plant.second)
    }

    if trial.plant.second - since < 150 + 2 * site.interval { continue }

    // An error in the ratings is passed on, and that's what the screen warns of.
    misrated = trial.plant.share() * running.sum(pump => {
      F64(trial.monitor.judge.ratings[pump].flow()) / 1000.0 - trial.plant.output(pump)
    })

    found = trial.monitor.gauge.inflow else panic("there's no estimate")
    expect error_of(found.flow, truth + misrated) <= site.tolerance(max(trial.plant.level, 2.0))
    expect (found.basis == :measured) == running.is_empty()
  }
}

test "on a shared main, the spill is foreseen before the third pump starts" (seed: u16) {
  // The inflow is 159 L/s, and pumps of 198 L/s in all move 139.
  var trial = worn_trial(Site { seed }, [100; 4], [85, 70, 60])
  storm = Storm { peak_percent: 240, rise: 0, hold: 1500, fall: 0 }
  trial.plant.storm = (trial.plant.second, storm)
  while trial.plant.level < 2.35 { trial.step() }
  expect trial.plant.running().size == 2
  found = trial.monitor.forecast() else panic("there's no forecast")
  :overflow_in(promised) = found.with_every_pump else panic("it's said to be holding")

  // The third pump starts now, as the row supposes.
  began = trial.plant.second
  for edit unit in trial.plant.units { unit.started = began }
  while trial.plant.level < 4.2 and trial.plant.second < began + 1500 { trial.step() }
  expect (trial.plant.second - began - promised).abs() * 100 <= 15 * promised
}

// The level, in meters, that the countdown says the water will reach in so many seconds.
fn Trial.promised_level(self, from: F64, seconds: Int) -> F64 {
  found = @monitor.forecast() else panic("there's an estimate")
  :overflow_in(left) = found.as_things_stand else return from
  room = @monitor.station.room(@monitor.last?.level else panic("there's a reading"))
  from + F64(room) / 1e6 / @plant.site.area(from) * F64(seconds) / F64(max(left, 1))
}

test "no countdown is held once the water has plainly outrun it" (
  site: Site,
  storm: Storm,
  delay: u8,
) {
  var trial = worn_trial(site, [100; 4])
  onset = max(trial.plant.next_switch(true) + Int(delay) - 128, trial.plant.second)
  trial.plant.storm = (onset, Storm { ..storm, rise: storm.rise / 15 })
  var switched = copy trial.plant
  while trial.plant.second < onset + 600 {
    trial.step()
    if trial.plant.running() != switched.running() { switched = trial.plant }
    is_held =
      trial.monitor.gauge.inflow is some(found) and found.time.seconds() < trial.plant.second
    if not is_held or trial.plant.running().is_empty() { continue }

    // It may rise twice as fast as promised, and by a ripple and the noise of two readings.
    limit = trial.promised_level(switched.level, 2 * (trial.plant.second - switched.second))
    expect trial.plant.level <= limit + 0.031 + 0.008 * F64(site.noise_mm)
  }
}

// Runback that lasts 20 seconds is mostly over before a slow log's next reading.
test "a bad valve is found at any station with a quick log, and no other" (site: Site, choice: u8) {
  var trial = Trial.new(Site { ..site, interval: site.interval.ceil_div(6) })
  pump: Size = choice % site.pump_count
  trial.plant.units[pump].runback_mm = 100.0
  trial.run_cycles(site.pump_count)
  expect trial.monitor.judge.valves.runbacks.keys() == [pump]
}

type RunbackMm = Int where 100 <= it <= 1200

// The pumps start a meter above where they stop, so the largest of these refill the pit.
test "a bad valve is found however much runs back" (site: Site, millimeters: RunbackMm) {
  var trial = Trial.new(Site { ..site, interval: site.interval.ceil_div(6) })
  trial.plant.units[0].runback_mm = F64(millimeters) * site.area(1.0) / site.area(0.6)
  trial.run_cycles(1)
  expect trial.monitor.judge.valves.runbacks.keys() == [0]
}

// The pumps that are flagged five minutes after the first one starts.
fn flagged_at_start(site: Site, strength: Blocked) -> List<Size> {
  var trial = Trial.new(site)
  trial.plant.units[0].strength = F64(strength) / 100.0
  trial.plant.level -= 0.3 * trial.rng.float()  // No two starts fall alike between readings.
  trial.run(trial.plant.next_switch(true) + 300)
  trial.monitor.judge.struggling.keys()
}

test "a blocked pump is found at any station" (site: Site, strength: Blocked) {
  // Noise, or rounding to a millimeter, can make a start look unsteady, and then it takes another.
  // With 3 mm of noise, one reading in a thousand is far enough out to look like a bend.
  is_clear = site.tolerance(1.6) <= site.design(0) * 0.02 and not is_sparse(site)
  starts = if not is_clear { 100 } else if site.noise_mm == 3 { 2 } else { 1 }
  seeds = List.filled_by(starts, start => site.seed +% u16(start))
  expect seeds.any(seed => flagged_at_start(Site { ..site, seed }, strength) == [0])
}

test "rounding to a millimeter doesn't hide a blockage in a wide pit" {
  site = Site { shape: :ledge, emptying: 14, interval: 11, noise_mm: 0, dry_percent: 27 }
  expect flagged_at_start(site, 19) == [0]
}

// How far off a minute's climb may be, in liters a second, from noise and from rounding the level.
fn climb_tolerance(site: Site, level: F64) -> F64 {
  site.area(max(level, 2.0)) * (0.3 + F64(site.noise_mm)) * 0.15
}

type ClimbPercent = Int where 0 <= it <= 20

// The pumps haven't been rated, so each delivers less than it's counted for.
test "the climb is found at any station with a quick log, through worn pumps and bad valves" (
  drawn: Site,
  strengths: [Worn; 4],
  percent: ClimbPercent,
) {
  site = Site { ..drawn, interval: drawn.interval.ceil_div(12) }
  var trial = Trial.new(site)
  for pump, edit unit in trial.plant.units {
    (unit.strength, unit.runback_mm) = (F64(strengths[pump]) / 100.0, 100.0)
  }

  if percent > 0 {
    trial.plant.storm = (0, Storm { peak_percent: 20 * percent, rise: 1200, hold: 0, fall: 0 })
  }

  truth = F64(site.design_lps * percent) / 100.0
  steady_limit = F64(site.design_lps) / 20.0
  var began = 0
  while trial.plant.second < 1190 and trial.plant.level < 4.1 {
    trial.step()
    if trial.monitor.is_stuck() { began = trial.plant.second }
    tolerance = climb_tolerance(site, trial.plant.level)
    expect match trial.monitor.climb() {
      some(:climbing(change)) => error_of(change, truth) <= tolerance
      some(:easing(change)) => error_of(-change, truth) <= tolerance
      some(:steady) => truth <= steady_limit + tolerance
      none => trial.plant.second < began + 420 or trial.monitor.gauge.inflow is none
    }
  }
}

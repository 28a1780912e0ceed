// Stations of many shapes and sizes, for tests to draw. Their water is worked out in floats from
// the formulas for solids, so they share nothing with the monitor but a station's file.
import math { pi }
import random
import ./journal { Event }
import ./monitor { Monitor }
import ./reading { Reading, Running }
import ./rising_main { Share }
import ./station { Station }

pub type Shape = tank | cone | hopper | ledge
pub type PumpCount = Int where 1 <= it <= 4
pub type DesignLps = Int where 10 <= it <= 2000
pub type EmptyingMinutes = Int where 3 <= it <= 15
pub type Interval = Int where 1 <= it <= 60
pub type NoiseMm = Int where 0 <= it <= 3
pub type SpinUp = Int where 0 <= it <= 10
pub type DryPercent = Int where 15 <= it <= 45

pub data Site {
  shape: Shape = :tank,
  pump_count: PumpCount = 3,
  design_lps: DesignLps = 60,     // of the first pump, and each of the others has 10% more
  emptying: EmptyingMinutes = 3,  // about how long the first would run with no inflow
  interval: Interval = 5,         // seconds between readings
  noise_mm: NoiseMm = 2,
  spin_up: SpinUp = 0,           // seconds from a start to full flow
  dry_percent: DryPercent = 25,  // the inflow in dry weather, against the first pump's flow
  stops_together: Bool = true,
  seed: u16 = 0,
}

pub type PeakPercent = Int where 10 <= it <= 400
pub type StormSeconds = Int where 0 <= it <= 1500

// The peak is on top of the dry inflow. A rise or a fall of 0 seconds is a jump.
pub data Storm {
  peak_percent: PeakPercent,
  rise: StormSeconds,
  hold: StormSeconds,
  fall: StormSeconds,
}

pub fn Storm.seconds(self) -> Int { @rise + @hold + @fall }

// From 0 in dry weather to 1 at the peak.
fn Storm.share(self, age: Int) -> F64 {
  if age < 0 or age >= @seconds() { return 0.0 }
  if age < @rise { return F64(age) / F64(@rise) }
  if age < @rise + @hold { 1.0 } else { F64(@seconds() - age) / F64(@fall) }
}

const stop_level = 0.6
const start_level = 1.6
const stage = 0.4  // between the levels at which pumps start
const brim = 4.25

// The area in m² at a level of one meter.
fn Site.base_area(self) -> F64 { F64(@design_lps * @emptying) * 0.06 }

pub fn Site.area(self, level: F64) -> F64 {
  @base_area() * match @shape {
    :tank => 1.0
    :cone => (0.75 + 0.25 * level).powi(2)
    :hopper => 0.4 + 0.6 * min(level, 1.2)
    :ledge => if level < 1.3 { 1.0 } else { 2.0 }
  }
}

fn section(shape: Str, height: F64, sizes: [(Str, F64)]) -> Text {
  fields = sizes.map(((name, size)) => "\"{name}\": {size.to_fixed(3)}").join(", ")
  "\{ \"shape\": \"{shape}\", \"height_m\": {height}, {fields} }"
}

fn Site.sections(self) -> List<Text> {
  area = @base_area()
  diameter = 2.0 * (area / pi).sqrt()
  match @shape {
    :tank => [section("round", 4.5, [("diameter_m", diameter)])]
    :cone => [
      section("round", 4.5, [
        ("diameter_m", 0.75 * diameter),
        ("top_diameter_m", 1.875 * diameter),
      ]),
    ]
    :hopper => [
      section("surveyed", 1.2, [("area_m2", 0.4 * area), ("top_area_m2", 1.12 * area)]),
      section("surveyed", 3.3, [("area_m2", 1.12 * area)]),
    ]
    :ledge => [
      section("rectangular", 1.3, [("width_m", area.sqrt()), ("length_m", area.sqrt())]),
      section("rectangular", 3.2, [("width_m", area.sqrt()), ("length_m", 2.0 * area.sqrt())]),
    ]
  }
}

// In liters a second, as are all the flows here.
pub fn Site.design(self, pump: Size) -> F64 { F64(@design_lps * (10 + pump)) / 10.0 }

// How far off one rate may be: 0.5% of the design flow, and what the sensor's noise can hide.
pub fn Site.tolerance(self, level: F64) -> F64 {
  millimeters = 1.0 + F64(@noise_mm) * F64(@interval).sqrt()
  @design(0) * 0.005 + millimeters * @area(level) / 60.0
}

// Whether noise alone can put a rate out by a tenth of this pump's flow.
pub fn Site.is_noisy(self, pump: Size) -> Bool { @tolerance(start_level) > @design(pump) * 0.1 }

// The shares for two, three and four pumps on one main.
pub type Shares = [Share; 3]

fn Site.station(self, shares: Shares?) -> Station {
  pumps = List.filled_by(@pump_count, pump => {
    "\{ \"name\": \"P{pump}\", \"design_lps\": {@design(pump)} }"
  })

  together = if shares is some(all) {
    "\"together_percent\": {all[..@pump_count - 1]},"
  } else {
    ""
  }

  source = """
    \{
      "name": "Drawn", "pit": [{@sections().join(", ")}], "pumps": [{pumps.join(", ")}],
      {together} "overflow_m": 4.2, "high_level_m": 3, "storm_inflow_lps": {@design_lps}
    }
    """

  Station.parse(source) catch e { panic("the site is invalid: {e.reason}") }
}

pub data Unit {
  strength: F64 = 1.0,
  runback_mm: F64 = 0.0,  // how far the level rises after each stop, over 20 seconds
  started: Int? = none,
  stopped: Int? = none,
}

// The water and the pumps, second by second.
pub data Plant {
  site: Site,
  units: List<Unit>,
  shares: Shares?,
  second: Int = 0,
  level: F64 = 1.0,
  next_lead: Size = 0,
  storm: (Int, Storm)? = none,  // with the second at which it begins
}

pub fn Plant.running(self) -> Running {
  var running: Running = []
  for pump, unit in @units {
    if unit.started is not none { running.push(pump) }
  }

  running
}

pub fn Plant.inflow(self) -> F64 { @inflow_at(@second) }

pub fn Plant.inflow_at(self, second: Int) -> F64 {
  rain = if @storm is some((onset, storm)) {
    F64(storm.peak_percent) * storm.share(second - onset)
  } else {
    0.0
  }

  F64(@site.design_lps) * (F64(@site.dry_percent) + rain) / 100.0
}

pub fn Plant.output(self, pump: Size) -> F64 { @site.design(pump) * @units[pump].strength }

// How much of its output each running pump moves.
pub fn Plant.share(self) -> F64 {
  count = @units.count(unit => unit.started is not none)
  if @shares is some(shares) and count > 1 { F64(shares[count - 2]) / 100.0 } else { 1.0 }
}

// The pumps take turns to start.
fn Plant.switch_pumps(edit self) {
  count = @units.count(unit => unit.started is not none)
  if count < @units.size and @level >= start_level + stage * F64(count) {
    while @units[@next_lead].started is not none { @next_lead = (@next_lead + 1) % @units.size }
    @units[@next_lead].started = @second
    @next_lead = (@next_lead + 1) % @units.size
  }

  early = if @site.stops_together { 0.0 } else { stage / 2.0 * F64(count - 1) }
  if @level > stop_level + early { return }
  for edit unit in @units {
    if unit.started is none { continue }
    (unit.started, unit.stopped) = (none, @second)
    if not @site.stops_together { return }
  }
}

pub fn Plant.tick(edit self) {
  @switch_pumps()
  var flow = @inflow()
  for pump, unit in @units {
    if unit.started is some(started) {
      speed = min(F64(@second - started + 1) / F64(@site.spin_up + 1), 1.0)
      flow -= @output(pump) * @share() * speed
    } else if unit.stopped is some(stopped) and @second - stopped < 20 {
      flow += unit.runback_mm * @site.area(stop_level) / 20.0
    }
  }

  // The steps are small, since the area can double within a second.
  for _ in 0..10 {
    @level = min(@level + flow / 10_000.0 / @site.area(@level), brim)
  }

  @second += 1
}

// A plant with a monitor that reads its level. `events` has all that the monitor has noticed.
pub data Trial { plant: Plant, monitor: Monitor, rng: random.Rng, events: List<Event> = [] }

pub fn Trial.new(site: Site, shares: Shares? = none) -> Trial {
  plant = Plant { site, units: List.filled(site.pump_count, Unit {}), shares }
  Trial { plant, monitor: Monitor.new(site.station(shares)), rng: random.new(site.seed) }
}

// The reading is out by `echo_mm`, as well as by the noise.
pub fn Trial.step(edit self, echo_mm: Int = 0) {
  for _ in 0..@plant.site.interval { @plant.tick() }
  time = Moment.from_seconds(@plant.second)
  millimeters = @plant.level * 1000.0 + F64(@plant.site.noise_mm) * @rng.normal()
  level = (millimeters + F64(echo_mm)).round().to_int_clamped(0, 4500)
  @monitor.record(Reading { time, level, running: @plant.running() })
  entries = @monitor.journal.entries
  if entries.last()?.time == time {
    @events.extend(entries.filter(entry => entry.time == time).map(entry => entry.event))
  }
}

pub fn Trial.run(edit self, seconds: Int) {
  end = @plant.second + seconds
  while @plant.second < end { @step() }
}

// The second at which some pump will next be on, or none will be.
pub fn Plant.next_switch(self, is_on: Bool) -> Int {
  var ahead = copy self
  while ahead.units.any(unit => unit.started is not none) == is_on { ahead.tick() }
  while ahead.units.any(unit => unit.started is not none) != is_on { ahead.tick() }
  ahead.second - 1
}

// Runs until the pumps have all stopped so many times, and the last stop has been judged.
pub fn Trial.run_cycles(edit self, count: Int) {
  for _ in 0..count { @run(@plant.next_switch(false) + 1 - @plant.second) }
  @run(300)
}

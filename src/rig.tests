// A test rig that feeds a monitor exact readings, five seconds apart.
//
// Its pit is 10 m² at every depth, so 10 L is a millimeter and tests can do their sums by hand.
import ./journal { Event }
import ./monitor { Monitor }
import ./reading { Reading, Running }
import ./station { Station }

pub const station_source = """
  \{
    "name": "Rig",
    "pit": [\{ "shape": "surveyed", "height_m": 12, "area_m2": 10 }],
    "overflow_m": 10,
    "high_level_m": 8,
    "storm_inflow_lps": 100,
    "pumps": [\{ "name": "A", "design_lps": 60 }, \{ "name": "B", "design_lps": 80 }]
  }
  """

pub const a: Size = 0
pub const b: Size = 1

pub data Rig { monitor: Monitor, time: Moment = Moment.epoch(), liters: Int = 50_000 }

pub fn rig_station() -> Station {
  Station.parse(station_source) catch e { panic("the rig is invalid: {e.reason}") }
}

pub fn Rig.new() -> Rig { Rig { monitor: Monitor.new(rig_station()) } }

// Lets the volume rise by so many liters a second, with these pumps on.
pub fn Rig.run(edit self, running: Running, rise: Int, length: Duration) {
  for _ in 0..length / 5s {
    @time += 5s
    @liters += 5 * rise
    @monitor.record(Reading { time: @time, level: @liters / 10, running })
  }
}

pub fn Rig.fill(edit self, rise: Int, length: Duration = 3m) { @run([], rise, length) }

// A pump runs alone against an inflow of 20 L/s, and then the pit fills to where it was.
pub fn Rig.cycle(edit self, pump: Size, output: Int) {
  liters_before = @liters
  @fill(20)
  @run([pump], 20 - output, 3m)
  @fill(20)
  @fill(20, 1s * max((liters_before - @liters) / 20, 0))
}

pub fn Rig.last_event(self) -> Event? { @monitor.journal.entries.last().map(entry => entry.event) }

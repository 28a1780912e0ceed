// Logs that are made of straight legs, at a station with two pumps of 60 L/s. Its pit is 2 m by
// 5 m, so a millimeter is 10 L.
import ./monitor { Monitor, Reading }
import ./rig { Rig }
import ./spell { Running }
import ./station { Station }

pub const twin_source = """
  \{
    "name": "Twin",
    "pit": [\{ "shape": "rectangular", "height_m": 5, "width_m": 2, "length_m": 5 }],
    "overflow_m": 4.2,
    "high_level_m": 2.6,
    "storm_inflow_lps": 50,
    "pumps": [\{ "name": "P1", "design_lps": 60 }, \{ "name": "P2", "design_lps": 60 }]
  }
  """

pub const p1: Size = 0
pub const p2: Size = 1

// `rise` is in millimeters a second.
pub data Leg { running: Running, seconds: Int, rise: Int }

pub fn leg(take running: Running, seconds: Int, rise: Int) -> Leg { Leg { running, seconds, rise } }

pub const fill = leg([], 400, 2)
pub const run = leg([p1], 200, -4)
pub const blocked = leg([p2], 200, 2)

// The log begins at second 0 at 0.800 m, and the reading at a switch shows the new pumps.
pub fn log_of(legs: [Leg], interval: Int = 5) -> List<Reading> {
  var readings = List<Reading>(), second = 0, level = 800
  for at, part in legs {
    for _ in 0..part.seconds + if at == legs.size - 1 { 1 } else { 0 } {
      if second % interval == 0 {
        readings.push(Reading { time: Moment.from_seconds(second), level, running: part.running })
      }

      second += 1
      level += part.rise
    }
  }

  readings
}

pub fn played(readings: [Reading], source: Str = twin_source) -> Rig {
  station = Station.parse(source) catch e { panic("the station is invalid: {e.reason}") }
  var rig = Rig { monitor: Monitor.new(station) }
  for reading in readings {
    rig.monitor.record(reading)
    rig.time = reading.time
  }

  rig
}

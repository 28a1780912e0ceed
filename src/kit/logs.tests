// Logs that are made of straight or evenly curved legs.
import ../reading { Reading, Running }
import ./stations { p1, p2, p3 }

// With these pumps on, the volume rises by so many liters a second. The rise gains `climb` liters a
// second in each minute.
pub data Leg { running: Running, rise: Int, length: Duration, climb: Int }

// The millimeters that the level has gained after so many seconds, to the nearest one.
fn Leg.gain(self, seconds: Int) -> Int {
  (120 * @rise * seconds + @climb * seconds * seconds + 600).floor_div(1200)
}

pub fn leg(take running: Running, rise: Int, length: Duration, climb: Int = 0) -> Leg {
  Leg { running, rise, length, climb }
}

// Against an inflow of 20 L/s: a filling, a sound run of P1, and a run in which P2 moves nothing.
pub const fill = leg([], 20, 400s)
pub const run = leg([p1], -40, 200s)
pub const blocked = leg([p2], 20, 200s)

// A filling that begins with 1,000 L running back.
pub const leaky_stop: List<Leg> = [leg([], 70, 20s), leg([], 20, 380s)]

// P1 lowers the water, and then the inflow jumps to 160 L/s.
pub const storm_on_p1: List<Leg> = [leg([p1], -40, 300s), leg([p1], 100, 300s)]

pub type Fault = sound | weak | blockage | bad_valve | shower
pub type Seconds = Int where 10 <= it <= 240

// A run and the filling after it, against an inflow of 20 L/s. P3 may join in before the stop.
pub data Cycle { is_second: Bool, fault: Fault, on: Seconds, is_joined: Bool, off: Seconds }

// From 2.4 m, four cycles stay above the floor.
pub fn legs_of(cycles: [Cycle]) -> List<Leg> {
  var legs: List<Leg> = [leg([], 20, 200s)]
  for cycle in cycles {
    pump = if cycle.is_second { p2 } else { p1 }
    (rise, surge) = match cycle.fault {
      :sound => (-40, 20)
      :weak => (-20, 20)
      :blockage => (20, 20)
      :bad_valve => (-40, 120)
      :shower => (-10, 50)
    }

    legs.push(leg([pump], rise, 1s * (cycle.on / 2 + 30)))
    if cycle.is_joined { legs.push(leg([pump, p3], rise - 80, 10s)) }
    legs.extend([leg([], surge, 20s), leg([], 20, 1s * cycle.off)])
  }

  legs
}

// The log begins at second 0, `from` millimeters above the floor. Pumps switch just as a reading is
// taken, and it shows the new ones.
pub fn log_of(legs: [Leg], interval: Duration = 5s, from: Int = 800) -> List<Reading> {
  var readings = List<Reading>(), second = 0, start = from
  for at, part in legs {
    for age in 0..part.length.seconds() + if at == legs.size - 1 { 1 } else { 0 } {
      if second % interval.seconds() == 0 {
        level = start + part.gain(age)
        readings.push(Reading { time: Moment.from_seconds(second), level, running: part.running })
      }

      second += 1
    }

    start += part.gain(part.length.seconds())
  }

  readings
}

pub fn delayed(log: [Reading], delay: Duration) -> List<Reading> {
  log.map(reading => Reading { ..reading, time: reading.time + delay })
}

// A level under zero is read as the floor.
pub fn with_echo(log: [Reading], at: Size, echo_mm: Int) -> List<Reading> {
  var echoed = copy log
  echoed[at].level = max(log[at].level + echo_mm, 0)
  echoed
}

// Logs that are made of straight or evenly curved legs.
import ./kit/stations { p1, p2, p3 }
import ./reading { Reading, Running }

// After u seconds, the level has gained `rise` × u + `bend` × u² / 200 millimeters. So each unit of
// bend is a climb of 6 L/s a minute.
pub data Leg { running: Running, seconds: Int, rise: Int, bend: Int = 0 }

fn Leg.gain(self, seconds: Int) -> Int {
  @rise * seconds + (@bend * seconds * seconds + 100).floor_div(200)
}

pub fn leg(take running: Running, seconds: Int, rise: Int) -> Leg { Leg { running, seconds, rise } }

pub fn curved(take running: Running, seconds: Int, rise: Int, bend: Int) -> Leg {
  Leg { running, seconds, rise, bend }
}

pub const fill = leg([], 400, 2)
pub const run = leg([p1], 200, -4)
pub const blocked = leg([p2], 200, 2)

pub type Fault = sound | weak | blockage | bad_valve | shower
pub type Seconds = Int where 10 <= it <= 240

// A run and the filling after it, against an inflow of 20 L/s. P3 may join in before the stop.
pub data Cycle { is_second: Bool, fault: Fault, on: Seconds, is_joined: Bool, off: Seconds }

// From 2.4 m, four cycles stay above the floor.
pub fn legs_of(cycles: [Cycle]) -> List<Leg> {
  var legs: List<Leg> = [leg([], 200, 2)]
  for cycle in cycles {
    pump = if cycle.is_second { p2 } else { p1 }
    (rise, surge) = match cycle.fault {
      :sound => (-4, 2)
      :weak => (-2, 2)
      :blockage => (2, 2)
      :bad_valve => (-4, 12)
      :shower => (-1, 5)
    }

    legs.push(leg([pump], cycle.on / 2 + 30, rise))
    if cycle.is_joined { legs.push(leg([pump, p3], 10, rise - 8)) }
    legs.extend([leg([], 20, surge), leg([], cycle.off, 2)])
  }

  legs
}

// The log begins at second 0, and the reading at a switch shows the new pumps.
pub fn log_of(legs: [Leg], interval: Int = 5, from: Int = 800) -> List<Reading> {
  var readings = List<Reading>(), second = 0, start = from
  for at, part in legs {
    for age in 0..part.seconds + if at == legs.size - 1 { 1 } else { 0 } {
      if second % interval == 0 {
        level = start + part.gain(age)
        readings.push(Reading { time: Moment.from_seconds(second), level, running: part.running })
      }

      second += 1
    }

    start += part.gain(part.seconds)
  }

  readings
}

// Storms that are building or easing. The numbers are those of the owner's cases.
pub fn case_1() -> List<Reading> { log_of([curved([p1, p2], 300, 0, 2)], from: 2000) }

pub fn case_2() -> List<Reading> { log_of([curved([p1], 400, 0, 1)], from: 1000) }

pub fn case_4(seconds: Int) -> List<Reading> {
  log_of([curved([p1], 400, 0, 1), curved([p1, p2], seconds, -2, 1)], from: 1000)
}

pub fn case_5() -> List<Reading> {
  log_of([fill, blocked, leg([p1], 300, -4), curved([p1], 400, 0, 1)])
}

pub fn case_7() -> List<Reading> { log_of([curved([p1, p2], 300, 6, -1)], from: 1000) }

pub fn case_8(end: Int) -> List<Reading> {
  case_1() + delayed(log_of([leg([p1, p2], end - 500, -1)], from: 3000), 500s)
}

pub fn delayed(log: [Reading], delay: Duration) -> List<Reading> {
  log.map(reading => Reading { ..reading, time: reading.time + delay })
}

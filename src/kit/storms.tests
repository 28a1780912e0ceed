// Storms that several tests look at. They're at the station `twin`, unless they say otherwise.
import ../monitor { Monitor }
import ../reading { Reading }
import ./logs { blocked, delayed, fill, leg, log_of }
import ./rig { Rig }
import ./stations { p1, p2, p3 }

// Both pumps run, and the inflow climbs by 12 L/s a minute. It ends at 2.900 m, at second 300.
pub fn fast_climb() -> List<Reading> { log_of([leg([p1, p2], 0, 300s, climb: 12)], from: 2000) }

const p1_falling_behind = leg([p1], 0, 400s, climb: 6)

// P1 runs alone, and the inflow climbs by 6 L/s a minute.
pub fn slow_climb() -> List<Reading> { log_of([p1_falling_behind], from: 1000) }

// The slow climb, which goes on after P2 has joined in for this long.
pub fn climb_with_start(length: Duration) -> List<Reading> {
  log_of([p1_falling_behind, leg([p1, p2], -20, length, climb: 6)], from: 1000)
}

// The slow climb, after P2 has been flagged as struggling.
pub fn climb_after_blockage() -> List<Reading> {
  log_of([fill, blocked, leg([p1], -40, 300s), p1_falling_behind])
}

// Both pumps run, and the inflow eases by 6 L/s a minute.
pub fn easing_storm() -> List<Reading> { log_of([leg([p1, p2], 60, 300s, climb: -6)], from: 1000) }

// The fast climb, and then a gap. From second 500 to `end`, the pumps beat a steady inflow.
pub fn steady_after_gap(end: Int) -> List<Reading> {
  fast_climb() + delayed(log_of([leg([p1, p2], -10, 1s * (end - 500))], from: 3000), 500s)
}

// At `trio`, with every pump on, the level rises to 3.000 m at second 300, and sticks there.
pub fn stuck_until(second: Int) -> List<Reading> {
  log_of([leg([p1, p2, p3], 60, 300s), leg([p1, p2, p3], 0, 1s * (second - 300))], from: 1200)
}

// A monitor at `deep`, where the inflow is 160 L/s against both pumps.
pub fn in_storm() -> Monitor {
  var rig = Rig.new()
  rig.run([p1, p2], 20, 5m)
  rig.monitor
}

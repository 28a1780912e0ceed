// Makes monitors, and reads back what they've found.
import ../inflow { Basis }
import ../journal { Event }
import ../monitor { Monitor }
import ../reading { Reading }
import ../units { Flow }
import ./stations { Setup, twin }

pub fn new_monitor(setup: Setup = twin) -> Monitor { Monitor.new(setup.station()) }

// A monitor that has read this log.
pub fn played(log: [Reading], setup: Setup = twin) -> Monitor {
  var monitor = new_monitor(setup)
  for reading in log { monitor.record(reading) }
  monitor
}

pub fn events_of(monitor: Monitor) -> List<Event> {
  monitor.journal.entries.map(entry => entry.event)
}

pub fn last_event(monitor: Monitor) -> Event? {
  monitor.journal.entries.last().map(entry => entry.event)
}

pub fn inflow_of(monitor: Monitor) -> (Flow, Basis)? {
  monitor.gauge.inflow.map(estimate => (estimate.flow, estimate.basis))
}

pub fn ratings_of(monitor: Monitor) -> List<Flow> { monitor.judge.ratings.map(pump => pump.flow()) }

// All that has been worked out from the readings so far. It uses no clock and no files.
import ./inflow { Inflow }
import ./spell { Running, Spell }
import ./station { Station }
import ./trend { Sample }
import ./units { Flow, Level }

pub data Reading { time: Moment, level: Level, running: Running }

pub type Monitor {
  pub readonly station: Station,
  pub readonly last: Reading? = none,
  pub readonly inflow: Inflow? = none,
  spell: Spell? = none,
}

pub fn Monitor.new(take station: Station) -> Monitor { Monitor { station } }

pub fn Monitor.record(edit self, reading: Reading) {
  // A new estimate is called measured exactly when every pump is off.
  claim if @inflow is some(estimate) and @inflow != old @inflow {
    estimate.time == reading.time and (estimate.basis is :measured) == reading.running.is_empty()
  }

  // Water that spills isn't seen in the level, so nothing can be deduced while it does.
  is_spilling = reading.level >= @station.overflow
  if is_spilling or not @follows_on(reading.time) { @start_afresh() }
  @last = reading
  if is_spilling { return }

  sample = Sample { time: reading.time, volume: @station.pit.volume(reading.level) }
  if edit @spell is some(current) and current.running == reading.running {
    current.add(sample, @station.settle)
  } else {
    @spell = Spell.new(reading.running, sample)
  }

  @update_inflow(reading)
}

// This is false after a gap in the readings, or if their clock was set back.
fn Monitor.follows_on(self, time: Moment) -> Bool {
  @last is some(last) and last.time <= time <= last.time + @station.max_gap
}

fn Monitor.start_afresh(edit self) {
  @spell = none
  @inflow = none
}

// Until a new spell has a rate, the last estimate is held, but not for longer than that should
// take.
fn Monitor.update_inflow(edit self, reading: Reading) {
  if @spell is some(current) and current.recent_rise() is some(rise) {
    pumped: Flow? = if reading.running.is_empty() { none } else { @pumped_by(reading.running) }
    @inflow = Inflow.of(rise, pumped, reading.time)
  } else if @inflow is some(held) {
    max_hold = @station.settle + spell.window + @station.max_gap
    if reading.time - held.time > max_hold { @inflow = none }
  }
}

fn Monitor.pumped_by(self, running: Running) -> Flow {
  running.sum(pump => @station.pumps[pump].design)
}

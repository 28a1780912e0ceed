// Stands in for the flow meter: works out the inflow and its climb from every reading, old or new.
//
// The spec functions at the end spell out the rules that are proved of it.
import ./capacity { flow_with }
import ./climb { Curve }
import ./cycle { Seen, Spells, ends_with }
import ./inflow { Inflow }
import ./judge { Judge }
import ./rating { Rating, pumped_by }
import ./reading { Reading, Running }
import ./rising_main { Share }
import ./spell
import ./station { Station }
import ./trend { Sample }
import ./units { Flow }

pub type Gauge {
  pub readonly inflow: Inflow? = none,
  pub readonly spells: Spells = Spells.new(),
  curve: Curve = Curve.new(),
  on_since_estimate: Running = [],  // the pumps that have been on ever since the inflow's figure
}

pub fn Gauge.new() -> Gauge { Gauge {} }

// `last` is the reading before this one.
pub fn Gauge.follow(edit self, reading: Reading, last: Reading?, judge: Judge, station: Station) {
  proved require reading.level < station.overflow
  claim @has_followed(reading, old self, last, judge, station)

  if last is some(before) and before.gap_until(reading.time, station.max_gap) is not none {
    @start_afresh()
  }

  @spells.add(reading.running, reading.sample(station.pit), station.settle)
  current = @spells.current else panic("a reading was just added")
  @curve.follow(current)
  if current.recent_rise() is some(rise) {
    pumped: Flow? = if current.is_filling() {
      none
    } else {
      pumped_by(reading.running, judge.ratings, station.shares)
    }

    @inflow = Inflow.of(rise, pumped, reading.time, current.recent_lag())
    if @on_since_estimate != reading.running { @on_since_estimate = reading.running }
  } else if @inflow is some(held) {
    // Until a new spell has a rate, the last estimate is held, but not for longer than that should
    // take, nor once the water shows that it's too low.
    max_hold = station.settle + spell.window + station.max_gap
    if reading.time - held.time > max_hold or @has_outrun(held, reading, last, judge, station) {
      @inflow = none
    }

    @on_since_estimate.retain(pump => reading.running.has(pump))
  }
}

// Drops the estimate, and every reading that a later one could have gone by.
pub fn Gauge.start_afresh(edit self) {
  @spells.forget()
  @curve = Curve.new()
  @inflow = none
}

// How much the inflow changes in a minute. It's none while the trend isn't known.
pub fn Gauge.change(self, now: Moment) -> Flow? {
  if @inflow is none { none } else { @curve.change(now) }
}

// Whether the flow is still settling after this pump was among the last to stop.
pub fn Gauge.has_just_stopped(self, pump: Size) -> Bool {
  @spells.current is some(current)
    and current.is_filling()
    and current.opening.is_empty()
    and @spells.last_running().has(pump)
}

// The running pumps that the countdowns count on. A struggling one may move nothing. That's
// harmless once the inflow's figure has its rating in it too, since the two cancel.
pub fn Gauge.find_counted_on(self, running: Running, struggling: Set<Size>) -> Running {
  claim result == @counted_on(running, struggling)

  running.filter(pump => not struggling.has(pump) or @on_since_estimate.has(pump))
}

// Whether the water has outrun an estimate, since the pumps switched or since the last reading.
fn Gauge.has_outrun(
  self,
  held: Inflow,
  reading: Reading,
  last: Reading?,
  judge: Judge,
  station: Station,
) -> Bool {
  // A filling may begin with runback, which says nothing about the inflow.
  if reading.running.is_empty() { return false }
  (some(before), some(run)) = (last, @spells.current) else panic("an estimate is being held")

  // A pump may have started just before this reading, or stopped just after the last.
  pumped = @flow_counted_on(reading.running, judge, station)
  least_pumped = if before.running == reading.running {
    pumped
  } else {
    min(pumped, @flow_counted_on(before.running, judge, station))
  }

  now = reading.sample(station.pit)
  held.is_outrun(run.first, now, pumped, station.pit)
    or held.is_outrun(before.sample(station.pit), now, least_pumped, station.pit)
}

fn Gauge.flow_counted_on(self, running: Running, judge: Judge, station: Station) -> Flow {
  pumped_by(@find_counted_on(running, judge.struggling), judge.ratings, station.shares)
}

pub spec fn Gauge.history(self) -> [Seen] { @spells.seen }

// The running pumps, but for any that's struggling and has started since the inflow's figure. It's
// kept apart from `find_counted_on`, which it checks.
pub spec fn Gauge.counted_on(self, running: [Size], struggling: Set<Size>) -> [Size] {
  running.filter(pump => not (struggling.has(pump) and not @on_since_estimate.has(pump)))
}

spec fn flow_of(running: [Size], ratings: [Rating], shares: [Share]) -> Int {
  flow_with(ratings.map(pump => pump.flow()), shares, running)
}

// Whether there's no estimate, and no reading so far that a later one could go by.
pub spec fn Gauge.has_started_afresh(self) -> Bool {
  @inflow is none and @spells.current is none and @history().last() is some(:unknown)
}

// Whether this is `before` with one more reading.
pub spec fn Gauge.has_followed(
  self,
  reading: Reading,
  before: Gauge,
  last: Reading?,
  judge: Judge,
  station: Station,
) -> Bool {
  is_after_gap = last is some(earlier) and not 0s <= reading.time - earlier.time <= station.max_gap
  max_hold = station.settle + spell.window + station.max_gap
  @has_added(reading, before, is_after_gap, station)
    and @has_estimated(reading, flow_of(reading.running, judge.ratings, station.shares))
    and @holds_only_briefly(reading, before, is_after_gap, max_hold)
    and @holds_through_runback(reading, before, is_after_gap, max_hold)
    and @says_its_basis(reading, before)
    and @knows_what_has_run(reading, before)
}

// The history has every reading, and a mark for each gap. No sample from before a gap or a fresh
// start is kept for a later rise.
spec fn Gauge.has_added(
  self,
  reading: Reading,
  before: Gauge,
  is_after_gap: Bool,
  station: Station,
) -> Bool {
  ends_with(@history(), reading, station)
    and @history()[..@history().size - 1]
      == before.history() + (if is_after_gap { [:unknown] } else { [] })
    and (not is_after_gap or @inflow is none)
    and @spells.current is some(current)
    and every sample: Sample {
      if (is_after_gap or before.spells.current is none) and current.holds(sample) {
        sample.time == reading.time
      }
    }
}

// The inflow is the rise since these pumps have been on, plus their share of their ratings.
spec fn Gauge.has_estimated(self, reading: Reading, pumped: Int) -> Bool {
  current = @spells.current else return true
  rise = current.recent_rise() else return true
  current.running == reading.running
    and @inflow is some(estimate)
    and estimate.time == reading.time
    and estimate.flow == max(rise + pumped, 0)
}

// While there's no rise, the last estimate may be held for a time, but not across a gap.
spec fn Gauge.holds_only_briefly(
  self,
  reading: Reading,
  before: Gauge,
  is_after_gap: Bool,
  max_hold: Duration,
) -> Bool {
  if @spells.current is some(current) and current.recent_rise() is not none { return true }
  held = @inflow else return true
  @inflow == before.inflow and not is_after_gap and reading.time - held.time <= max_hold
}

// However the water rises with every pump off, that may be runback, and drops no estimate.
spec fn Gauge.holds_through_runback(
  self,
  reading: Reading,
  before: Gauge,
  is_after_gap: Bool,
  max_hold: Duration,
) -> Bool {
  if not reading.running.is_empty() or @inflow is not none { return true }
  held = before.inflow else return true
  is_after_gap or reading.time - held.time > max_hold
}

// A new estimate is called measured exactly when every pump is off.
spec fn Gauge.says_its_basis(self, reading: Reading, before: Gauge) -> Bool {
  if @inflow == before.inflow { return true }
  estimate = @inflow else return true
  estimate.time == reading.time and (estimate.basis is :measured) == reading.running.is_empty()
}

// A pump that starts while the inflow is held isn't among those that its figure has seen running.
spec fn Gauge.knows_what_has_run(self, reading: Reading, before: Gauge) -> Bool {
  (some(_), some(current)) = (@inflow, @spells.current) else return true
  every pump: Size {
    @on_since_estimate.has(pump)
      == (reading.running.has(pump)
        and (current.recent_rise() is not none or before.on_since_estimate.has(pump)))
  }
}

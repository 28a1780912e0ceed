// All that has been worked out from the readings so far. It uses no clock and no files.
import ./chart { Chart }
import ./climb { Climb, Curve }
import ./cycle { Spells, ends_with }
import ./forecast {
  Countdown, Forecast, Growth, TimeLeft, dependable_flow, flow_without, is_exact, is_no_later,
  is_safe, promises_no_more, running_flow,
}
import ./inflow { Inflow }
import ./journal { Journal }
import ./judge { Judge }
import ./rating { pumped_by }
import ./reading { Reading, Running }
import ./spell
import ./station { Station }
import ./stillness { Stillness }
import ./storm { Storm }
import ./trend { Sample }
import ./units { Flow }

pub type Monitor {
  pub readonly station: Station,
  pub readonly last: Reading? = none,
  pub readonly inflow: Inflow? = none,
  pub readonly judge: Judge,
  pub readonly storm: Storm = Storm.new(),
  pub readonly journal: Journal = Journal.new(),
  pub readonly chart: Chart = Chart.new(),
  // The inflow follows every reading.
  spells: Spells = Spells.new(),
  stillness: Stillness = Stillness.new(),
  curve: Curve = Curve.new(),
  on_since_estimate: Running = [],  // the pumps that have been on ever since the inflow's figure
}
  claim every method {
    @judge.keeps_rules(old @judge) and @judge.counts_no_cycle_twice(old @judge)
  }

pub fn Monitor.new(take station: Station) -> Monitor {
  Monitor { judge: Judge.new(station), station }
}

pub fn Monitor.record(edit self, reading: Reading) {
  spec is_after_gap =
    (old @last) is some(last) and not 0s <= reading.time - last.time <= old @station.max_gap

  // The inflow's history has every reading, with the volume of the pit's layers up to its level. It
  // has a mark for each gap, and for each reading at the overflow or from a stuck sensor.
  claim if reading.level >= @station.overflow {
    @spells.seen == old @spells.seen + [:unknown]
  } else if @is_stuck() {
    @spells.seen.last() is some(:unknown)
  } else {
    ends_with(@spells.seen, reading, @station)
      and @spells.seen[..@spells.seen.size - 1]
        == old @spells.seen + if is_after_gap { [:unknown] } else { [] }
  }

  claim @judge.has_recorded(reading, old @judge, @station)
  claim @last == reading and identical(@station, old @station)
  claim (@spells.current is none) == (reading.level >= @station.overflow or @is_stuck())
  claim if @is_stuck() { @inflow is none }

  // The inflow is the rise since these pumps have been on, plus their share of their ratings. While
  // there's no rise, the last estimate may be held for a time, but not across a gap or an overflow.
  claim if @spells.current is some(current) and current.recent_rise() is some(rise) {
    current.running == reading.running
      and @inflow is some(estimate)
      and estimate.time == reading.time
      and estimate.flow == max(rise + @flow_of(reading.running), 0)
  } else if @inflow is some(held) {
    @inflow == old @inflow
      and not is_after_gap
      and reading.level < @station.overflow
      and reading.time - held.time <= @station.settle + spell.window + @station.max_gap
  }

  // A pump that starts while the inflow is held isn't among those that its figure has seen running.
  claim if @inflow is not none and @spells.current is some(current) {
    every pump: Size {
      @on_since_estimate.has(pump)
        == (reading.running.has(pump)
          and (current.recent_rise() is not none or (old @on_since_estimate).has(pump)))
    }
  }

  // The inflow and the countdowns count the same pumps at the same flow. So whatever the shares,
  // the countdown as things stand goes by the very rise that was seen.
  claim if @forecast() returns first {
    if first is some(found)
        and @spells.current is some(current)
        and current.recent_rise() is some(rise)
        and rise >= 0 {
      room = @station.pit.layers[reading.level..@station.overflow].sum()
      is_exact(found.as_things_stand, room, rise, none)
    }
  }

  // However the water rises with every pump off, that may be runback, and drops no estimate.
  claim if reading.running.is_empty() and (old @inflow) is some(held) and @inflow is none {
    is_after_gap
      or reading.level >= @station.overflow
      or reading.time - held.time > @station.settle + spell.window + @station.max_gap
  }

  // No sample from before a gap is kept for a later rise.
  claim if is_after_gap and @spells.current is some(current) {
    @inflow is none and every sample: Sample {
      if current.holds(sample) { sample.time == reading.time }
    }
  }

  // Nor is one from an overflow or a stuck sensor, or from before it.
  claim if (old @spells.current) is none and @spells.current is some(current) {
    every sample: Sample {
      if current.holds(sample) { sample.time == reading.time }
    }
  }

  // A new estimate is called measured exactly when every pump is off.
  claim if @inflow is some(estimate) and @inflow != old @inflow {
    estimate.time == reading.time and (estimate.basis is :measured) == reading.running.is_empty()
  }

  // High water or heavy inflow is a storm, which doesn't end until both are known to be low.
  claim if not @is_storm() {
    reading.level < @station.high_level and match @inflow {
      some(estimate) => estimate.flow < @station.storm_inflow
      none => not (old self).is_storm()
    }
  }

  // The warning is up whenever a storm has too little time with every pump on. Otherwise it's up
  // just if it already was, the storm goes on, and the trend isn't known or the level hasn't moved.
  claim (@storm.warning is :up)
    == (@is_storm()
      and (is_under(@forecast(), @station.warn_seconds)
        or is_under(@climbing_forecast(), @station.warn_seconds)
        or ((old @storm.warning) is :up
          and (@climb() is none or (old @last)?.level == reading.level))))

  // The inflow can't be deduced while water spills unseen, or from a sensor that may be stuck.
  @stillness.follow(reading, @station.overflow)
  is_spilling = reading.level >= @station.overflow
  is_blind = is_spilling or @is_stuck()
  gap = @gap_before(reading.time)
  ended_cycle = @spells.cycle_ended_by(reading)
  if gap is some(length) { @journal.add(reading.time, :gap(length)) }
  is_new = @judge.record(reading, @station, edit @journal)
  if not is_new and ended_cycle is some(pump) { @journal.add(reading.time, :repeated(pump)) }
  if is_blind or gap is not none { @start_afresh() }
  if not is_blind { @deduce(reading) }
  @storm.follow(reading, @inflow?.flow, @station, edit @journal)
  if not is_blind and @is_stuck() { @start_afresh() }  // The storm began with this reading.
  if is_spilling and not @is_spilling() { @journal.add(reading.time, :overflowed) }
  @chart.add(reading.time, reading.level, not reading.running.is_empty())
  has_moved = @last?.level != reading.level
  @last = reading
  @update_warning(reading.time, has_moved)

  // A new figure has every running pump in it, so the countdowns leave none of those out.
  prove if @spells.current is some(current) and current.recent_rise() is not none {
    @counted_on(reading) == reading.running
  }
}

// A line was damaged.
pub fn Monitor.miss_reading(edit self) {
  claim @judge.has_missed_reading(old @judge)
  claim identical(self, Monitor { ..old self, judge: @judge })

  @judge.miss_reading()
}

// The header was wrong, or the log goes on in another file.
pub fn Monitor.break_off(edit self) {
  claim @judge.history() == (old @judge).history() + [:unknown]

  @judge.break_off()
}

spec fn is_under(found: Forecast?, seconds: Int) -> Bool {
  found is some(forecast) and forecast.with_every_pump is :overflow_in(left) and left < seconds
}

// The running pumps, but for any that's struggling and has started since the inflow's figure.
spec fn Monitor.counted_on(self, last: Reading) -> [Size] {
  last.running.filter(
    pump => not (@judge.struggling.has(pump) and not @on_since_estimate.has(pump))
  )
}

spec fn Monitor.flow_of(self, running: [Size]) -> Int {
  running_flow(@judge.ratings.map(pump => pump.flow()), @station.shares, running)
}

pub fn Monitor.is_spilling(self) -> Bool { @last is some(last) and last.level >= @station.overflow }

pub fn Monitor.is_current(self, now: Moment) -> Bool {
  @last is some(last) and (now - last.time).abs() <= @station.max_gap
}

pub fn Monitor.is_on(self, pump: Size) -> Bool { @last is some(last) and last.running.has(pump) }

// Whether the flow is still settling after this pump was among the last to stop.
pub fn Monitor.has_just_stopped(self, pump: Size) -> Bool {
  @spells.current is some(current)
    and current.is_filling()
    and current.opening.is_empty()
    and @spells.last_running().has(pump)
}

pub fn Monitor.is_storm(self) -> Bool { @storm.is_under_way() }

// The log can't tell a sensor that's stuck from water that really holds.
pub fn Monitor.is_stuck(self) -> Bool { @is_storm() and @stillness.is_long() }

// It's none while the trend isn't known.
pub fn Monitor.climb(self) -> Climb? {
  if @inflow is none { return none }
  Climb.of(try @curve.change((try @last).time), @station.storm_inflow)
}

// Counts from the time of the last reading. It's none while there's no estimate of the inflow.
pub fn Monitor.forecast(self) -> Forecast? {
  claim (result is none) == (@last is none or @inflow is none)

  // They go by the room above the last level, the inflow, and the pumps' ratings and shares.
  claim if result is some(found) and @last is some(last) and @inflow is some(estimate) {
    room = @station.pit.layers[min(last.level, @station.overflow)..@station.overflow].sum()
    rated = @judge.ratings.map(pump => pump.flow())
    running = @counted_on(last)
    net = estimate.flow - @flow_of(running)
    dependable = dependable_flow(rated, @station.shares, running, @judge.struggling)
    is_exact(found.as_things_stand, room, net, none)
      and is_exact(found.with_every_pump, room, estimate.flow - dependable, none)
      and match found.lost {
        some(pump) => {
          rise = estimate.flow - flow_without(rated, @station.shares, running, pump)
          running.has(pump) and is_exact(found.with_one_lost, room, max(rise, net), none)
        }
        none => running.is_empty() and found.with_one_lost == found.as_things_stand
      }
      and (every pump in running {
        rise = estimate.flow - flow_without(rated, @station.shares, running, pump)
        is_safe(found.with_one_lost, room, rise, none)
      })
      and is_no_later(found.with_one_lost, found.as_things_stand)
  }

  (some(last), some(estimate)) = (@last, @inflow) else return none
  flows = @judge.ratings.map(pump => pump.flow())
  room_left = @station.room(last.level)
  Forecast.of(room_left, estimate.flow, flows, @station.shares, @relied_on(last), @judge.struggling)
}

// The same countdowns if the inflow keeps climbing. It's none unless it's known to be climbing.
pub fn Monitor.climbing_forecast(self) -> Forecast? {
  claim (result is not none) == (@climb() is some(:climbing(_)))

  // They go by the same room and pumps, and by the estimate as it has grown up to the last reading.
  claim if result is some(found)
      and @last is some(last)
      and @inflow is some(estimate)
      and @climb() is some(:climbing(per_minute)) {
    room = @station.pit.layers[min(last.level, @station.overflow)..@station.overflow].sum()
    age = last.time - estimate.time + estimate.lag
    inflow = estimate.flow + (per_minute * age.ms()).ceil_div(60_000)
    growth = Growth { per_minute, seconds: @station.climb_seconds }
    rated = @judge.ratings.map(pump => pump.flow())
    running = @counted_on(last)
    net = inflow - @flow_of(running)
    dependable = dependable_flow(rated, @station.shares, running, @judge.struggling)
    is_exact(found.as_things_stand, room, net, growth)
      and is_exact(found.with_every_pump, room, inflow - dependable, growth)
      and match found.lost {
        some(pump) => {
          rise = inflow - flow_without(rated, @station.shares, running, pump)
          running.has(pump) and is_exact(found.with_one_lost, room, max(rise, net), growth)
        }
        none => running.is_empty() and found.with_one_lost == found.as_things_stand
      }
      and (every pump in running {
        rise = inflow - flow_without(rated, @station.shares, running, pump)
        is_safe(found.with_one_lost, room, rise, growth)
      })
  }

  // None promises more time than the one beside it, and losing a pump never buys any.
  claim if result is some(found) { is_no_later(found.with_one_lost, found.as_things_stand) }
  claim if @forecast() returns first {
    if result is some(found) { first is some(beside) and promises_no_more(found, beside) }
  }

  (some(last), some(estimate)) = (@last, @inflow) else return none
  some(:climbing(per_minute)) = @climb() else return none
  inflow = estimate.grown_to(last.time, per_minute)
  growth = Growth { per_minute, seconds: @station.climb_seconds }
  flows = @judge.ratings.map(pump => pump.flow())
  room_left = @station.room(last.level)
  prove inflow >= estimate.flow
  Forecast.of(
    room_left,
    inflow,
    flows,
    @station.shares,
    @relied_on(last),
    @judge.struggling,
    growth,
  )
}

// The running pumps that the countdowns count on. A struggling one may move nothing. That's
// harmless once the inflow's figure has its rating in it too, since the two cancel.
fn Monitor.relied_on(self, reading: Reading) -> Running {
  claim result == @counted_on(reading)

  reading.running.filter(pump => not @judge.struggling.has(pump) or @on_since_estimate.has(pump))
}

// A countdown keeps going between readings, and after they've stopped. It's below zero once it's
// overdue.
pub fn Monitor.time_left(self, countdown: Countdown, now: Moment) -> TimeLeft {
  claim match (countdown, @last) {
    (:holding, some(last)) if -@station.max_gap <= now - last.time <= @station.max_gap =>
      result is :holding
    (:overflow_in(seconds), some(last)) =>
      result is :at_most(left) and left == Duration.from_seconds(seconds) - max(now - last.time, 0s)
    else => result is :not_known
  }

  // Waiting never puts off the overflow, and a reading that's stamped in the future adds no time.
  claim if result is :at_most(left) and countdown is :overflow_in(seconds) and @last is some(last) {
    promised = Duration.from_seconds(seconds)
    left <= promised and left <= promised - (now - last.time)
  }

  last = @last else return :not_known
  match countdown {
    :holding => if @is_current(now) { :holding } else { :not_known }
    :overflow_in(seconds) => :at_most(Duration.from_seconds(seconds) - max(now - last.time, 0s))
  }
}

fn Monitor.deduce(edit self, reading: Reading) {
  @spells.add(reading.running, reading.sample(@station.pit), @station.settle)
  @curve.follow(@spells.current else panic("a reading was just added"))
  @update_inflow(reading)
}

// The time since the last reading, if that's too long, or negative because a clock was set back.
pub fn Monitor.gap_before(self, time: Moment) -> Duration? {
  (try @last).gap_until(time, @station.max_gap)
}

fn Monitor.start_afresh(edit self) {
  @spells.forget()
  @curve = Curve.new()
  @inflow = none
}

// Until a new spell has a rate, the last estimate is held, but not for longer than that should
// take, nor once the water shows that it's too low.
fn Monitor.update_inflow(edit self, reading: Reading) {
  if @spells.current is some(current) and current.recent_rise() is some(rise) {
    pumped: Flow? = if reading.running.is_empty() {
      none
    } else {
      pumped_by(reading.running, @judge.ratings, @station.shares)
    }

    @inflow = Inflow.of(rise, pumped, reading.time, current.recent_lag())
    @on_since_estimate = reading.running
  } else if @inflow is some(held) {
    max_hold = @station.settle + spell.window + @station.max_gap
    if reading.time - held.time > max_hold or @has_outrun(held, reading) { @inflow = none }
    @on_since_estimate.retain(pump => reading.running.has(pump))
  }
}

// Whether the water has outrun an estimate, since the pumps switched or since the last reading.
fn Monitor.has_outrun(self, held: Inflow, reading: Reading) -> Bool {
  // A filling may begin with runback, which says nothing about the inflow.
  if reading.running.is_empty() { return false }
  (some(last), some(run)) = (@last, @spells.current) else panic("an estimate is being held")

  // A pump may have started just before this reading, or stopped just after the last.
  pumped = pumped_by(@relied_on(reading), @judge.ratings, @station.shares)
  least_pumped = min(pumped, pumped_by(@relied_on(last), @judge.ratings, @station.shares))
  now = reading.sample(@station.pit)
  held.is_outrun(run.first, now, pumped, @station.pit)
    or held.is_outrun(last.sample(@station.pit), now, least_pumped, @station.pit)
}

fn Monitor.update_warning(edit self, time: Moment, has_moved: Bool) {
  if not @is_storm() { return }
  if @is_short(@forecast()) or @is_short(@climbing_forecast()) {
    @storm.raise_warning(time, edit @journal)
  } else if @storm.warning is :up and has_moved and @climb() is not none {
    @storm.lift_warning()
  }
}

fn Monitor.is_short(self, found: Forecast?) -> Bool {
  found?.with_every_pump is some(:overflow_in(seconds)) and seconds < @station.warn_seconds
}

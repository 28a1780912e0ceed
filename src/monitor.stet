// All that has been worked out from the readings so far. It uses no clock and no files.
//
// It hands each reading to its parts, and works out the countdowns from what they've found. The
// spec functions at the end spell out the rules that are proved of the whole.
import ./capacity { Capacity, flow_with, flow_with_every_pump, flow_without }
import ./chart { Chart }
import ./climb { Climb }
import ./countdown { Countdown, Growth, TimeLeft, is_exact, is_no_later, is_safe }
import ./forecast { Forecast, promises_no_more }
import ./gauge { Gauge }
import ./journal { Journal }
import ./judge { Judge }
import ./reading { Reading }
import ./station { Station }
import ./stillness { Stillness }
import ./storm { Storm }
import ./units { Flow }

pub type Monitor {
  pub readonly station: Station,
  pub readonly last: Reading? = none,
  pub readonly judge: Judge,                // the pumps' ratings and flags
  pub readonly gauge: Gauge = Gauge.new(),  // the inflow and its climb
  pub readonly storm: Storm = Storm.new(),
  stillness: Stillness = Stillness.new(),
  pub readonly journal: Journal = Journal.new(),
  pub readonly chart: Chart = Chart.new(),
}
  claim every method {
    @judge.keeps_rules(old @judge) and @judge.counts_no_cycle_twice(old @judge)
  }

pub fn Monitor.new(take station: Station) -> Monitor {
  Monitor { judge: Judge.new(station), station }
}

pub fn Monitor.record(edit self, reading: Reading) {
  claim @last == reading and identical(@station, old @station)
  claim @judge.has_recorded(reading, old @judge, @station)
  claim if reading.level >= @station.overflow {
    @gauge.has_started_afresh() and @gauge.history() == (old @gauge).history() + [:unknown]
  } else if @is_stuck() {
    @gauge.has_started_afresh() and not reading.running.is_empty()
  } else {
    @gauge.has_followed(reading, old @gauge, old @last, @judge, @station)
  }

  claim if @forecast() returns first { @goes_by_the_rise(first, reading) }
  claim @is_storm() or @may_be_calm(reading, old self)
  claim (@storm.warning is :up) == @should_warn(reading, old self)

  // These compare the reading with what came before it.
  gap = @gap_before(reading.time)
  ended_cycle = @gauge.spells.cycle_ended_by(reading)
  has_moved = @last?.level != reading.level
  begins_spill = reading.level >= @station.overflow and not @is_spilling()

  if gap is some(length) { @journal.add(reading.time, :gap(length)) }
  is_new = @judge.record(reading, @station, edit @journal)
  if not is_new and ended_cycle is some(pump) { @journal.add(reading.time, :repeated(pump)) }
  @follow_water(reading)
  if begins_spill { @journal.add(reading.time, :overflowed) }
  @chart.add(reading.time, reading.level, not reading.running.is_empty())
  @last = reading
  @update_warning(reading.time, has_moved)

  // A new figure has every running pump in it, so the countdowns leave none of those out.
  prove if @gauge.spells.current is some(current) and current.recent_rise() is not none {
    @gauge.counted_on(reading.running, @judge.struggling) == reading.running
  }
}

// A line was damaged.
pub fn Monitor.miss_reading(edit self) {
  claim @judge.has_missed_reading(old @judge)
  claim identical(self, Monitor { ..old self, judge: @judge })

  @judge.miss_reading()
}

// The header was wrong, or the log goes on in another file.
pub fn Monitor.break_off(edit self) {
  claim @judge.history() == (old @judge).history() + [:unknown]

  @judge.break_off()
}

pub fn Monitor.is_spilling(self) -> Bool { @last is some(last) and last.level >= @station.overflow }

pub fn Monitor.is_current(self, now: Moment) -> Bool {
  @last is some(last) and (now - last.time).abs() <= @station.max_gap
}

pub fn Monitor.is_on(self, pump: Size) -> Bool { @last is some(last) and last.running.has(pump) }

pub fn Monitor.is_storm(self) -> Bool { @storm.is_under_way() }

// The log can't tell a sensor that's stuck from water that really holds.
pub fn Monitor.is_stuck(self) -> Bool { @is_storm() and @stillness.is_long() }

// It's none while the trend isn't known.
pub fn Monitor.climb(self) -> Climb? {
  Climb.of(try @gauge.change((try @last).time), @station.storm_inflow)
}

// Counts from the time of the last reading. It's none while there's no estimate of the inflow.
pub fn Monitor.forecast(self) -> Forecast? {
  claim (result is none) == (@last is none or @gauge.inflow is none)
  claim if result is some(found) and @last is some(last) and @gauge.inflow is some(estimate) {
    @is_right(found, last, estimate.flow, none)
  }

  @forecast_for(try @last, (try @gauge.inflow).flow, none)
}

// The same countdowns if the inflow keeps climbing. It's none unless it's known to be climbing.
pub fn Monitor.climbing_forecast(self) -> Forecast? {
  claim (result is not none) == (@climb() is some(:climbing(_)))

  // They go by the estimate as it has grown up to the last reading.
  claim if result is some(found)
      and @last is some(last)
      and @gauge.inflow is some(estimate)
      and @climb() is some(:climbing(per_minute)) {
    age = last.time - estimate.time + estimate.lag
    inflow = estimate.flow + (per_minute * age.ms()).ceil_div(60_000)
    @is_right(found, last, inflow, Growth { per_minute, seconds: @station.climb_seconds })
  }

  // None promises more time than the one beside it.
  claim if @forecast() returns first {
    if result is some(found) { first is some(beside) and promises_no_more(found, beside) }
  }

  (some(last), some(estimate)) = (@last, @gauge.inflow) else return none
  some(:climbing(per_minute)) = @climb() else return none
  inflow = estimate.grown_to(last.time, per_minute)
  @forecast_for(last, inflow, Growth { per_minute, seconds: @station.climb_seconds })
}

fn Monitor.forecast_for(self, last: Reading, inflow: Flow, growth: Growth?) -> Forecast {
  claim @is_right(result, last, inflow, growth)

  // Nor is it later than the forecast for any constant inflow up to this one.
  claim every less: Int {
    every other: Forecast {
      if less <= inflow and @is_right(other, last, less, none) { promises_no_more(result, other) }
    }
  }

  (flows, shares) = (@judge.ratings.map(pump => pump.flow()), @station.shares)
  counted_on = @gauge.find_counted_on(last.running, @judge.struggling)
  capacity = Capacity.of(flows, shares, counted_on, @judge.struggling)
  spec fastest = inflow - capacity.with_one_lost
  room = @station.room(last.level)
  found = Forecast.of(room, inflow, capacity, growth)

  // A countdown for the worst loss is safe for any other.
  prove every pump in counted_on {
    rise = inflow - flow_without(flows, shares, counted_on, pump)
    is_safe(found.with_one_lost, room, rise, growth)
  } by {
    slower = inflow - flow_without(flows, shares, counted_on, pump)
    countdown.faster_is_sooner(found.with_one_lost, room, slower, fastest, growth)
  }

  found
}

// A countdown keeps going between readings, and after they've stopped. It's below zero once it's
// overdue.
pub fn Monitor.time_left(self, countdown: Countdown, now: Moment) -> TimeLeft {
  claim match (countdown, @last) {
    (:holding, some(last)) if -@station.max_gap <= now - last.time <= @station.max_gap =>
      result is :holding
    (:overflow_in(seconds), some(last)) =>
      result is :at_most(left) and left == Duration.from_seconds(seconds) - max(now - last.time, 0s)
    else => result is :not_known
  }

  // Waiting never puts off the overflow, and a reading that's stamped in the future adds no time.
  claim if result is :at_most(left) and countdown is :overflow_in(seconds) and @last is some(last) {
    promised = Duration.from_seconds(seconds)
    left <= promised and left <= promised - (now - last.time)
  }

  last = @last else return :not_known
  match countdown {
    :holding => if @is_current(now) { :holding } else { :not_known }
    :overflow_in(seconds) => :at_most(Duration.from_seconds(seconds) - max(now - last.time, 0s))
  }
}

// The time since the last reading, if that's too long, or negative because a clock was set back.
pub fn Monitor.gap_before(self, time: Moment) -> Duration? {
  (try @last).gap_until(time, @station.max_gap)
}

// Follows the inflow and the storm. A still level only blinds the gauge in a storm, which this very
// reading may begin, so that's settled last.
fn Monitor.follow_water(edit self, reading: Reading) {
  @stillness.follow(reading, @station.overflow)
  var flow: Flow? = none
  if not @is_blind(reading) {
    @gauge.follow(reading, @last, @judge, @station)
    flow = @gauge.inflow?.flow
  }

  @storm.follow(reading, flow, @station, edit @journal)
  if @is_blind(reading) { @gauge.start_afresh() }
}

// The inflow can't be deduced while water spills unseen, or from a sensor that may be stuck.
fn Monitor.is_blind(self, reading: Reading) -> Bool {
  reading.level >= @station.overflow or @is_stuck()
}

fn Monitor.update_warning(edit self, time: Moment, has_moved: Bool) {
  if not @is_storm() { return }
  if @is_short(@forecast()) or @is_short(@climbing_forecast()) {
    @storm.raise_warning(time, edit @journal)
  } else if @storm.warning is :up and has_moved and @climb() is not none {
    @storm.lift_warning()
  }
}

fn Monitor.is_short(self, found: Forecast?) -> Bool {
  found?.with_every_pump is some(:overflow_in(seconds)) and seconds < @station.warn_seconds
}

// Each countdown is right to the second for the room above the last level, this inflow, and the
// ratings and shares of its pumps. Whichever pump is lost, there's at least as much time as was
// promised, and no more than before.
spec fn Monitor.is_right(
  self,
  found: Forecast,
  last: Reading,
  inflow: Int,
  growth: Growth?,
) -> Bool {
  room = @station.pit.layers[min(last.level, @station.overflow)..@station.overflow].sum()
  (rated, shares) = (@judge.ratings.map(pump => pump.flow()), @station.shares)
  counted_on = @gauge.counted_on(last.running, @judge.struggling)
  net = inflow - flow_with(rated, shares, counted_on)
  with_every_pump = flow_with_every_pump(rated, shares, counted_on, @judge.struggling)
  is_exact(found.as_things_stand, room, net, growth)
    and is_exact(found.with_every_pump, room, inflow - with_every_pump, growth)
    and match found.lost {
      some(pump) => {
        rise = inflow - flow_without(rated, shares, counted_on, pump)
        counted_on.has(pump) and is_exact(found.with_one_lost, room, max(rise, net), growth)
      }
      none => counted_on.is_empty() and found.with_one_lost == found.as_things_stand
    }
    and (every pump in counted_on {
      rise = inflow - flow_without(rated, shares, counted_on, pump)
      is_safe(found.with_one_lost, room, rise, growth)
    })
    and is_no_later(found.with_one_lost, found.as_things_stand)
}

// The inflow and the countdowns count the same pumps at the same flow. So whatever the shares, the
// countdown as things stand goes by the very rise that was seen.
spec fn Monitor.goes_by_the_rise(self, first: Forecast?, reading: Reading) -> Bool {
  (some(found), some(current)) = (first, @gauge.spells.current) else return true
  rise = current.recent_rise() else return true
  room = @station.pit.layers[min(reading.level, @station.overflow)..@station.overflow].sum()
  rise < 0 or is_exact(found.as_things_stand, room, rise, none)
}

// High water or heavy inflow is a storm, which doesn't end until both are known to be low.
spec fn Monitor.may_be_calm(self, reading: Reading, before: Monitor) -> Bool {
  reading.level < @station.high_level and match @gauge.inflow {
    some(estimate) => estimate.flow < @station.storm_inflow
    none => not before.is_storm()
  }
}

// The warning is up whenever a storm has too little time with every pump on. Otherwise it's up just
// if it already was, the storm goes on, and the trend isn't known or the level hasn't moved.
spec fn Monitor.should_warn(self, reading: Reading, before: Monitor) -> Bool {
  @is_storm()
    and (is_under(@forecast(), @station.warn_seconds)
      or is_under(@climbing_forecast(), @station.warn_seconds)
      or (before.storm.warning is :up
        and (@climb() is none or before.last?.level == reading.level)))
}

spec fn is_under(found: Forecast?, seconds: Int) -> Bool {
  found is some(forecast) and forecast.with_every_pump is :overflow_in(left) and left < seconds
}

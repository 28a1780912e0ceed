// Rates the pumps and flags their faults, from the log's new readings alone.
//
// The spec functions at the end spell out the rules that are proved of it.
import ./coverage { Coverage }
import ./cycle { Seen, Spells, ends_with, ends_with_solo_cycle }
import ./journal { Event, Journal }
import ./pit { Pit }
import ./rating { Health, Rating, has_one_more }
import ./reading { Reading }
import ./station { Station }
import ./tally { overlap }
import ./units { Flow }
import ./valves { Valves }

// What a cycle in which one pump ran alone shows of its output.
type Outcome = moved(Flow) | set_aside(why: Event)

pub type Judge {
  pub readonly ratings: List<Rating>,          // one for each of the station's pumps
  pub readonly struggling: Set<Size> = Set(),  // pumps whose last start alone did little
  pub readonly valves: Valves,
  coverage: Coverage = Coverage.new(),
  spells: Spells = Spells.new(),
}
  claim every method { @keeps_rules(old self) }
  claim every pub method { @counts_no_cycle_twice(old self) }

pub fn Judge.new(station: Station) -> Judge {
  ratings = station.pumps.map(pump => Rating.new(pump.design))
  Judge { ratings, valves: Valves.new(ratings) }
}

pub fn Judge.is_flagged(self, pump: Size) -> Bool {
  @ratings[pump].health() is :weakening | :weak
    or @struggling.has(pump)
    or @valves.runbacks.has(pump)
}

// Returns false for an old reading, which counts as if it weren't there. A level that isn't moving
// is still judged, since a pump that's partly blocked can hold it.
pub fn Judge.record(edit self, reading: Reading, station: Station, edit journal: Journal) -> Bool {
  claim @has_recorded(reading, old self, station)

  arrival = @coverage.add(reading, station.max_gap)
  if arrival is :covered { return false }
  is_spilling = reading.level >= station.overflow
  if is_spilling or arrival is :apart { @spells.forget() }
  if is_spilling { return true }

  if @spells.is_due(reading.running, reading.time) {
    @check_start(reading.time, station.pit, edit journal)
    @rate_cycle(reading.time, station.pit, edit journal)
    if @valves.check_stop(@spells, station) is some(event) { journal.add(reading.time, event) }
    if @valves.check_restart(@spells, station) is some(event) { journal.add(reading.time, event) }
  }

  @spells.add(reading.running, reading.sample(station.pit), station.settle)
  true
}

// A line was damaged.
pub fn Judge.miss_reading(edit self) { @spells.miss_reading() }

// The header was wrong, or the log goes on in another file.
pub fn Judge.break_off(edit self) { @spells.break_off() }

fn Judge.check_start(edit self, time: Moment, pit: Pit, edit journal: Journal) {
  (pump, start) = @spells.solo_start() else return
  is_struggling = start.is_struggling(@ratings[pump].design, pit) else return
  if is_struggling {
    @struggling.add(pump)
    journal.add(time, :struggled(pump))
  } else {
    _ = @struggling.swap_remove(pump)
  }
}

// If a damaged cycle has another reason not to be rated, both are listed.
fn Judge.rate_cycle(edit self, time: Moment, pit: Pit, edit journal: Journal) {
  proved require @spells.current is some(current) and not current.is_opening_over

  if @spells.was_shared() { journal.add(time, :shared_cycle) }
  pump = @spells.solo_pump() else return
  outcome = @measure(pump, pit)
  if not @spells.is_whole() {
    journal.add(time, :damaged(pump))
  } else if outcome is :moved(output) {
    journal.add(time, :rated(pump, output))
    if add_output(edit @ratings[pump], output) is some(health) {
      journal.add(time, :flagged(pump, health))
    }
  }

  match outcome {
    :moved(output) => @valves.note_output(pump, output)
    :set_aside(why) => journal.add(time, why)
  }
}

// Measures the cycle that this pump has just run alone. Its time can't then be counted again.
fn Judge.measure(edit self, pump: Size, pit: Pit) -> Outcome {
  rating = @ratings[pump]
  run = @spells.previous else panic("a pump ran alone")
  if run.has_reached_floor { return :set_aside(:ran_dry(pump)) }
  (start, at_stop) = @spells.steps() else return :set_aside(:too_brief(pump))
  if not start.can_measure(rating.design, pit) { return :set_aside(:too_slow(pump)) }
  if start.is_disturbed(rating.design, pit) { return :set_aside(:unsteady(pump)) }
  output = rating.output_from(start.step, at_stop) else return :set_aside(:unsteady(pump))
  if @coverage.count_run(run) { :moved(output) } else { :set_aside(:overlapped(pump)) }
}

// Returns the pump's health if this output has made it weakening or weak.
fn add_output(edit rating: Rating, output: Flow) -> Health? {
  before = rating.health()
  rating.add(output)
  after = rating.health()
  if after != before and after is :weakening | :weak { after } else { none }
}

pub spec fn Judge.history(self) -> [Seen] { @spells.seen }

// The rules for any change from `before`.
pub spec fn Judge.keeps_rules(self, before: Judge) -> Bool {
  @rates_only_solo_cycles(before)
    and @counts_no_time_twice(before)
    and @clears_struggling_only_by_a_start(before)
    and @valves.clears_only_by_a_stop(before.valves, before.spells)
}

// A pump's rating changes only after a cycle in which it ran alone, with no reading missing. It
// then gains just one output, and the cycle stopped after the last one that was judged.
spec fn Judge.rates_only_solo_cycles(self, before: Judge) -> Bool {
  @ratings.size == before.ratings.size and every pump in 0..@ratings.size {
    @ratings[pump] == before.ratings[pump]
      or (has_one_more(@ratings[pump], before.ratings[pump])
        and ends_with_solo_cycle(before.history(), pump, before.spells.judged.at))
  }
}

// A cycle that's been rated is behind that mark for good, so it's never counted again.
pub spec fn Judge.counts_no_cycle_twice(self, before: Judge) -> Bool {
  @spells.judged.at >= before.spells.judged.at
    and (@ratings == before.ratings or @spells.judged.at >= before.history().size)
    and before.history().is_prefix_of(@history())
}

// Nor is it if the log repeats it, since no two runs that are counted overlap in time.
spec fn Judge.counts_no_time_twice(self, before: Judge) -> Bool {
  (every span in before.coverage.runs.spans { @coverage.runs.spans.has(span) })
    and (@ratings == before.ratings
      or (before.spells.previous is some(run) and any span in @coverage.runs.spans {
        span.from == run.first.time
          and span.to == run.last.time
          and not before.coverage.runs.spans.any(counted => overlap(counted, span))
      }))
}

// A pump stops being flagged as struggling only by starting alone after a filling.
spec fn Judge.clears_struggling_only_by_a_start(self, before: Judge) -> Bool {
  every pump: Size {
    if before.struggling.has(pump) and not @struggling.has(pump) {
      before.spells.previous is some(filling)
        and filling.running.is_empty()
        and before.spells.current is some(run)
        and run.running == [pump]
    }
  }
}

// Whether this is `before` with one more reading. An old one changes no rating and no flag, and is
// no clean stop. The history has just the new ones, with a mark for each one at the overflow, and
// wherever they don't follow on from one another.
pub spec fn Judge.has_recorded(self, reading: Reading, before: Judge, station: Station) -> Bool {
  @coverage.has_taken(reading, before.coverage, station.max_gap)
    and if before.coverage.is_old(reading) {
      @history() == before.history()
        and identical(@ratings, before.ratings)
        and identical(@struggling, before.struggling)
        and identical(@valves.runbacks, before.valves.runbacks)
    } else if reading.level >= station.overflow {
      @history() == before.history() + [:unknown]
    } else {
      ends_with(@history(), reading, station)
        and (@history()[..@history().size - 1] == before.history() + [:unknown]
          or (@history()[..@history().size - 1] == before.history()
            and before.coverage.is_within(reading.time, station.max_gap)))
    }
}

// Whether this is `before` with a mark in its history. The flags, and all that starts and stops are
// judged from, are as they were.
pub spec fn Judge.has_missed_reading(self, before: Judge) -> Bool {
  @history() == before.history() + [:unknown]
    and identical(self, Judge { ..before, spells: @spells })
    and @spells.earlier == before.spells.earlier
    and @spells.previous == before.spells.previous
    and @spells.current == before.spells.current
}

// The last three spells, which is enough to hold a whole cycle: a filling, a run and a filling.
import ./reading { Reading, Running }
import ./spell { Spell }
import ./start { Start }
import ./station { Station }
import ./trend { Sample }
import ./units { Flow }

// A step in the history that the proofs are about. `unknown` stands for a line that wasn't read, a
// change of file, a gap, or a reading that shows nothing.
pub spec type Seen = reading(Running, Sample) | unknown

pub spec fn shows(seen: Seen, running: [Size]) -> Bool { seen is :reading(on, _) and on == running }

// Whether the history ends with this reading, and the volume of the pit's layers up to its level.
pub spec fn ends_with(seen: [Seen], reading: Reading, station: Station) -> Bool {
  seen.last() is some(:reading(running, sample))
    and running == reading.running
    and sample.time == reading.time
    and sample.level == reading.level
    and reading.level < station.overflow
    and sample.volume == station.pit.layers[..reading.level].sum()
}

// Whether all of a spell's samples are from readings at which its pumps were on.
pub spec fn is_drawn_from(seen: [Seen], spell: Spell) -> Bool {
  every sample: Sample {
    if spell.holds(sample) { seen.has(:reading(spell.running, sample)) }
  }
}

// Whether the history ends with a cycle in which `pump` ran alone, and which stopped at or after
// `since`: every pump was off, then only that one was on, and every pump has been off since.
pub spec fn ends_with_solo_cycle(seen: [Seen], pump: Size, since: Int) -> Bool {
  any start in 1..seen.size {
    any stop in start + 1..seen.size { stop >= since and is_solo_cycle(seen, pump, start, stop) }
  }
}

pub spec fn is_solo_cycle(seen: [Seen], pump: Size, start: Int, stop: Int) -> Bool {
  0 < start < stop < seen.size
    and shows(seen[start - 1], [])
    and (every at in start..stop { shows(seen[at], [pump]) })
    and (every at in stop..seen.size { shows(seen[at], []) })
}

// What has come between two readings.
type Interruption =
  | damaged_line  // No cycle is rated across it.
  | broken_log    // Nothing is judged across it.

pub data Rate { running: Running, rise: Flow }

// For the proofs, `seen` is the whole history, and the two starts say where in it those spells
// began. `judged` is how long it was when a start or a stop was last due to be judged.
pub type Spells {
  pub readonly earlier: Spell? = none,
  pub readonly previous: Spell? = none,
  pub readonly current: Spell? = none,
  pub readonly inflow_before: Flow? = none,  // at the end of the last filling that has ended
  pub readonly last_rate: Rate? = none,      // at the end of the last spell that ended with one
  interruption: Interruption? = none,        // since the last reading
  // Whether that spell had no interruption, either among its readings or just before the first.
  is_previous_whole: Bool = true,
  is_current_whole: Bool = true,
  pub readonly seen: ProofOnly<List<Seen>> = proof_only([]),
  pub readonly judged: ProofOnly<Position> = proof_only(Position { at: 0 }),
  previous_start: ProofOnly<Position> = proof_only(Position { at: 0 }),
  current_start: ProofOnly<Position> = proof_only(Position { at: 0 }),
}
  claim 0 <= @judged.at <= @seen.size
  claim if @current is some(current) {
    0 <= @current_start.at < @seen.size
      and (@interruption is not none or shows(@seen[@seen.size - 1], current.running))
      and (current.is_opening_over or @judged.at <= @current_start.at)
  }
  claim if @previous is some(previous) and @is_current_whole and @interruption is none {
    @current is some(current)
      and 0 < @current_start.at < @seen.size
      and shows(@seen[@current_start.at - 1], previous.running)
      and every at in @current_start.at..@seen.size { shows(@seen[at], current.running) }
  }
  claim if @earlier is some(earlier) and @is_whole() {
    @previous is some(previous)
      and 0 < @previous_start.at < @current_start.at < @seen.size
      and shows(@seen[@previous_start.at - 1], earlier.running)
      and every at in @previous_start.at..@current_start.at { shows(@seen[at], previous.running) }
  }
  // Every sample that a rate is taken from is one in the history.
  claim if @current is some(current) { is_drawn_from(@seen[@current_start.at..], current) }
  claim if @previous is some(previous) { is_drawn_from(@seen, previous) }
  claim if @earlier is some(earlier) { is_drawn_from(@seen, earlier) }
  // The current spell's are from since the pumps last switched.
  claim if @current is some(current) {
    every at in @current_start.at..@seen.size {
      @seen[at] is :unknown or shows(@seen[at], current.running)
    }
  }

pub spec data Position { at: Int }

pub fn Spells.new() -> Spells { Spells {} }

pub fn Spells.add(edit self, running: Running, sample: Sample, settle: Duration) {
  claim @seen == old @seen + [:reading(running, sample)]
  claim @judged.at
    == if (old self).is_due(running, sample.time) { old @seen.size } else { old @judged.at }

  spec judged = if @is_due(running, sample.time) { @seen.size } else { @judged.at }
  if edit @current is some(current) and current.running == running {
    current.add(sample, settle)
  } else {
    if @current is some(ended) {
      rise = ended.recent_rise()
      if ended.is_filling() { @inflow_before = rise }
      if rise is some(found) { @last_rate = Rate { running: ended.running, rise: found } }
    }

    @earlier = @previous.take()
    @previous = if @interruption is some(:broken_log) { none } else { @current.take() }
    @current = Spell.new(running, sample)
    (@is_previous_whole, @is_current_whole) = (@is_current_whole, true)
    @previous_start = proof_only(@current_start)
    @current_start = proof_only(Position { at: @seen.size })
  }

  @judged = proof_only(Position { at: judged })
  @seen = proof_only(@seen + [:reading(running, sample)])
  if @interruption.take() is not none { @is_current_whole = false }
}

// A reading that was lost could have shown any pump running, so no cycle that reaches across it is
// rated. That goes for the spell before it and the one after. Starts and stops are still judged.
pub fn Spells.miss_reading(edit self) {
  if @interruption is none { @interruption = :damaged_line }
  @seen = proof_only(@seen + [:unknown])
}

// Nothing is judged across a wrong header or a change of file. A spell's own rate survives.
pub fn Spells.break_off(edit self) {
  (@earlier, @previous, @interruption) = (none, none, :broken_log)
  @seen = proof_only(@seen + [:unknown])
}

// After a gap or an overflow, not even a spell's own rate survives.
pub fn Spells.forget(edit self) {
  self = Spells { seen: proof_only(@seen + [:unknown]), judged: proof_only(@judged) }
}

// Whether no reading has been lost since the last one of the earliest spell.
pub fn Spells.is_whole(self) -> Bool {
  @is_previous_whole and @is_current_whole and @interruption is none
}

// Whether a reading like this is the first that can add nothing to the current spell's opening,
// which makes it the time to judge the start or stop that began the spell. It's true once for each
// spell.
pub fn Spells.is_due(self, running: Running, time: Moment) -> Bool {
  @current is some(current)
    and not current.is_opening_over
    and (current.running != running or current.is_past_opening(time))
}

// The start of the current spell, and its pump, if that's one pump running after a filling.
pub fn Spells.solo_start(self) -> (Size, Start)? {
  (some(before), some(run)) = (@previous, @current) else return none
  [pump] = run.running else return none
  if not before.is_filling() { return none }
  (pump, try Start.of(before, run))
}

// The pump that ran between two fillings with no other, if the last three spells were such a cycle.
pub fn Spells.solo_pump(self) -> Size? {
  claim if result is some(pump)
      and @is_whole()
      and @current is some(after)
      and not after.is_opening_over {
    ends_with_solo_cycle(@seen, pump, @judged.at)
  }

  (some(before), some(run), some(after)) = (@earlier, @previous, @current) else return none
  [pump] = run.running else return none
  if not before.is_filling() or not after.is_filling() { return none }
  pump
}

// The pump that ran alone in the cycle which this reading ends, if it ends one.
pub fn Spells.cycle_ended_by(self, reading: Reading) -> Size? {
  if @is_due(reading.running, reading.time) { @solo_pump() } else { none }
}

// Whether more than one pump is known to have run before the filling that's under way.
pub fn Spells.was_shared(self) -> Bool {
  (some(run), some(after)) = (@previous, @current) else return false
  after.is_filling()
    and (run.running.size > 1 or (@earlier is some(before) and not before.is_filling()))
}

// The pumps that were on just before the current spell. That includes any that stopped so shortly
// before the last one that the flow hadn't settled in between.
pub fn Spells.last_running(self) -> Running {
  run = @previous else return []
  var pumps = copy run.running
  if run.opening.is_empty() and @earlier is some(before) {
    for pump in before.running { pumps.push_unique(pump) }
  }

  pumps.sorted()
}

// The last run's start, and how much the rise quickened when that run ended. Each step is a measure
// of what was pumped, and neither needs a rating.
pub fn Spells.steps(self) -> (Start, Flow)? {
  (some(before), some(run), some(after)) = (@earlier, @previous, @current) else return none
  (try Start.of(before, run), (try after.opening_rise()) - (try run.recent_rise()))
}

// The last three spells, which is enough to hold a whole cycle: a filling, a run and a filling.
import ./spell { Running, Spell }
import ./start { Start }
import ./trend { Sample }
import ./units { Flow }

// Whether these readings end with a cycle in which `pump` ran alone: every pump was off, then only
// that one was on, and every pump has been off since.
pub spec fn ends_with_solo_cycle(seen: [Running], pump: Int) -> Bool {
  any start in 1..seen.size {
    any stop in start + 1..seen.size { is_solo_cycle(seen, pump, start, stop) }
  }
}

pub spec fn is_solo_cycle(seen: [Running], pump: Int, start: Int, stop: Int) -> Bool {
  0 < start < stop < seen.size
    and seen[start - 1].size == 0
    and (every at in start..stop { seen[at].size == 1 and seen[at][0] == pump })
    and (every at in stop..seen.size { seen[at].size == 0 })
}

// For the proofs, `seen` has the pumps that were on at each reading, and the two starts say where
// in it those spells began.
pub type Spells {
  pub readonly earlier: Spell? = none,
  pub readonly previous: Spell? = none,
  pub readonly current: Spell? = none,
  pub readonly inflow_before: Flow? = none,  // at the end of the last filling that has ended
  is_after_miss: Bool = false,
  pub readonly seen: ProofOnly<List<Running>> = proof_only([]),
  previous_start: ProofOnly<Position> = proof_only(Position { at: 0 }),
  current_start: ProofOnly<Position> = proof_only(Position { at: 0 }),
}
  claim if @current is some(current) {
    0 <= @current_start.at < @seen.size
      and every at in @current_start.at..@seen.size { @seen[at] == current.running }
  }
  claim if @previous is some(previous) {
    @current is not none
      and 0 <= @previous_start.at < @current_start.at < @seen.size
      and every at in @previous_start.at..@current_start.at { @seen[at] == previous.running }
  }
  claim if @earlier is some(earlier) {
    @previous is not none
      and 0 < @previous_start.at < @seen.size
      and @seen[@previous_start.at - 1] == earlier.running
  }

spec data Position { at: Int }

pub fn Spells.new() -> Spells { Spells {} }

pub fn Spells.add(edit self, running: Running, sample: Sample, settle: Duration) {
  claim @seen == old @seen + [running]

  if edit @current is some(current) and current.running == running {
    current.add(sample, settle)
  } else {
    if @current is some(ended) and ended.is_filling() { @inflow_before = ended.recent_rise() }
    @earlier = @previous.take()
    @previous = @current.take()
    @current = Spell.new(running, sample)
    @previous_start = proof_only(@current_start)
    @current_start = proof_only(Position { at: @seen.size })
  }

  @seen = proof_only(@seen + [running])
  if @is_after_miss { (@earlier, @previous, @is_after_miss) = (none, none, false) }
}

// A reading that was lost could have shown any pump running, so no cycle may reach across it. That
// goes for the spell before it and the one after. A spell's own rate survives a missing sample.
pub fn Spells.miss_reading(edit self) { (@earlier, @previous, @is_after_miss) = (none, none, true) }

// Whether a reading like this is the first that can add nothing to the current spell's opening,
// which makes it the time to judge the start or stop that began the spell. It's true once for each
// spell.
pub fn Spells.is_due(self, running: Running, time: Moment) -> Bool {
  @current is some(current)
    and not current.is_opening_over
    and (current.running != running or current.is_past_opening(time))
}

// The start of the current spell, and its pump, if that's one pump running after a filling.
pub fn Spells.solo_start(self) -> (Size, Start)? {
  (some(before), some(run)) = (@previous, @current) else return none
  [pump] = run.running else return none
  if not before.is_filling() { return none }
  (pump, try Start.of(before, run))
}

// The pump that ran between two fillings with no other, if the last three spells were such a cycle.
pub fn Spells.solo_pump(self) -> Size? {
  claim if result is some(pump) { ends_with_solo_cycle(@seen, pump) }

  (some(before), some(run), some(after)) = (@earlier, @previous, @current) else return none
  [pump] = run.running else return none
  if not before.is_filling() or not after.is_filling() { return none }
  pump
}

// Whether more than one pump is known to have run before the filling that's under way.
pub fn Spells.was_shared(self) -> Bool {
  (some(run), some(after)) = (@previous, @current) else return false
  after.is_filling()
    and (run.running.size > 1 or (@earlier is some(before) and not before.is_filling()))
}

// The pumps that were on just before the current spell. That includes any that stopped so shortly
// before the last one that the flow hadn't settled in between.
pub fn Spells.last_running(self) -> Running {
  run = @previous else return []
  var pumps = copy run.running
  if run.opening.is_empty() and @earlier is some(before) {
    for pump in before.running { pumps.push_unique(pump) }
  }

  pumps.sorted()
}

// The last run's start, and how much the rise quickened when that run ended. Each step is a measure
// of what was pumped, and neither needs a rating.
pub fn Spells.steps(self) -> (Start, Flow)? {
  (some(before), some(run), some(after)) = (@earlier, @previous, @current) else return none
  (try Start.of(before, run), (try after.opening_rise()) - (try run.recent_rise()))
}

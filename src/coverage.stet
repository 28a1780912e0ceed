// Keeps any stretch of time from counting twice in the pumps' ratings and flags.
//
// `add` tells a new reading from an old one, which may be a line that the logger has sent again, or
// come from a clock that was set back. That's nearly always enough, and `count_run` has the rest.
import ./reading { Reading }
import ./spell { Spell }
import ./tally { Span, Tally }

pub type Arrival =
  | covered     // It's old.
  | follows_on  // It comes straight after the last new reading, whatever old ones came between.
  | apart       // It's new, but there's no telling what happened just before it.

pub type Coverage {
  // The time between each new reading and the next, unless that's a gap.
  covered: Tally = Tally.new(),
  latest: Deque<Reading> = Deque(),  // the new readings of the last `max_gap`, one for each moment
  last_old: Reading? = none,  // the last reading, if the log has gone back from those
  pub readonly runs: Tally = Tally.new(),  // those that `count_run` has accepted
}

pub fn Coverage.new() -> Coverage { Coverage {} }

// The only new readings in covered time are those that come straight after one at the same moment.
pub spec fn Coverage.is_old(self, reading: Reading) -> Bool {
  @latest.last() == reading
    or (@covered.covers(reading.time)
      and not (@latest.last()?.time == reading.time and @last_old is none))
}

// Whether there's no gap between the last new reading and this time.
pub spec fn Coverage.is_within(self, time: Moment, max_gap: Duration) -> Bool {
  @latest.last() is some(newest) and 0s <= time - newest.time <= max_gap
}

// Whether this is `before` with one more reading. A new one covers the time since the last, unless
// that's a gap. Nothing else is covered, and nothing stops being.
pub spec fn Coverage.has_taken(
  self,
  reading: Reading,
  before: Coverage,
  max_gap: Duration,
) -> Bool {
  is_new = not before.is_old(reading)
  @latest.last() == (if is_new { some(reading) } else { before.latest.last() })
    and every time: Moment {
      @covered.covers(time)
        == (before.covered.covers(time)
          or (is_new
            and before.latest.last() is some(newest)
            and 0s < reading.time - newest.time <= max_gap
            and newest.time <= time <= reading.time))
    }
}

pub fn Coverage.add(edit self, reading: Reading, max_gap: Duration) -> Arrival {
  claim (result is :covered) == (old self).is_old(reading)
  claim if result is :follows_on { (old self).is_within(reading.time, max_gap) }
  claim @has_taken(reading, old self, max_gap)

  if @latest.last() == reading {
    @last_old = none
    return :covered
  }

  // A logger that's quicker than its timestamps gives several new readings at one moment.
  newest = @latest.last()?.time
  shares_moment = newest == reading.time and @last_old is none
  if @covered.has(reading.time) and not shares_moment {
    @last_old = reading
    return :covered
  }

  var arrival = Arrival.apart
  if newest is some(from) and 0s <= reading.time - from <= max_gap {
    if from < reading.time { @covered.merge(Span { from, to: reading.time }) }
    if not @is_catching_up(reading.time, max_gap) { arrival = :follows_on }
  }

  if arrival is :apart { @latest.clear() }
  if shares_moment { @latest.pop_back() }
  @latest.push_back(reading)
  while reading.time - @latest[0].time > max_gap { @latest.pop_front() }
  @last_old = none
  arrival
}

// Returns false if the run overlaps one whose output has been counted. A run's readings can all be
// new and still step over such a run, if the clock was set back and `max_gap` is longer than the
// whole of the earlier cycle.
pub fn Coverage.count_run(edit self, run: Spell) -> Bool {
  @runs.add(Span { from: run.first.time, to: run.last.time })
}

// Whether old readings lead up to this time that aren't the ones which the log had there. The clock
// was set back, then, and more time has passed since the last new reading than it says.
fn Coverage.is_catching_up(self, time: Moment, max_gap: Duration) -> Bool {
  @last_old is some(before) and time - before.time <= max_gap and not @latest.has(before)
}

// The stretches of time that the log has covered, which tell a new reading from an old one.
//
// An old one may be a line that the logger has sent again, or come from a clock that was set back.
import ./monitor { Reading }
import ./tally { Span, Tally }

pub type Arrival =
  | covered     // It's old.
  | follows_on  // It comes straight after the last new reading, whatever old ones came between.
  | apart       // It's new, but there's no telling what happened just before it.

pub type Coverage {
  // The time between each new reading and the next, unless that's a gap.
  pub readonly covered: Tally = Tally.new(),
  latest: Deque<Reading> = Deque(),  // the new readings of the last `max_gap`, one for each moment
  last_old: Reading? = none,         // the last reading, if the log has gone back from those
}

pub fn Coverage.new() -> Coverage { Coverage {} }

pub fn Coverage.add(edit self, reading: Reading, max_gap: Duration) -> Arrival {
  if @latest.last() == reading {
    @last_old = none
    return :covered
  }

  // A logger that's quicker than its timestamps gives several new readings at one moment.
  newest = @latest.last()?.time
  shares_moment = newest == reading.time and @last_old is none
  if @covered.has(reading.time) and not shares_moment {
    @last_old = reading
    return :covered
  }

  var arrival = Arrival.apart
  if newest is some(from) and 0s <= reading.time - from <= max_gap {
    if from < reading.time { @covered.merge(Span { from, to: reading.time }) }
    if not @is_catching_up(reading.time, max_gap) { arrival = :follows_on }
  }

  if arrival is :apart { @latest.clear() }
  if shares_moment { @latest.pop_back() }
  @latest.push_back(reading)
  while reading.time - @latest[0].time > max_gap { @latest.pop_front() }
  @last_old = none
  arrival
}

// Whether old readings lead up to this time that aren't the ones which the log had there. The clock
// was set back, then, and more time has passed since the last new reading than it says.
fn Coverage.is_catching_up(self, time: Moment, max_gap: Duration) -> Bool {
  @last_old is some(before) and time - before.time <= max_gap and not @latest.has(before)
}

// A spell is a stretch of readings in which the same pumps are running. One with no pump running is
// a filling.
//
// A pump starts or stops at some unknown time between two readings, so no rate is ever taken across
// the end of a spell.
import ./floor { is_at_floor }
import ./reading { Running }
import ./trend { Sample }
import ./units { Flow }

// A rate is taken over this long.
pub const window = 2m

// `first`, `second` and `last` are those very samples. The others leave out the time that the flow
// takes to settle: `opening` has the first window of them, and `recent` the last.
pub type Spell {
  pub readonly running: Running,
  pub readonly first: Sample,
  pub readonly second: Sample? = none,
  pub readonly last: Sample,
  pub readonly opening: List<Sample> = [],
  pub readonly is_opening_over: Bool = false,
  pub readonly recent: List<Sample> = [],
  pub readonly has_reached_floor: Bool = false,  // at any reading since the flow settled
}

pub fn Spell.new(take running: Running, first: Sample) -> Spell {
  Spell { running, first, last: first }
}

pub spec fn Spell.holds(self, sample: Sample) -> Bool {
  sample == @first
    or @second == sample
    or sample == @last
    or @opening.has(sample)
    or @recent.has(sample)
}

pub fn Spell.is_filling(self) -> Bool { @running.is_empty() }

// Whether the opening has all that it needs, and a sample at this time comes after it.
pub fn Spell.is_past_opening(self, time: Moment) -> Bool {
  @opening.size >= 2 and time - @opening[0].time > window
}

pub fn Spell.add(edit self, sample: Sample, settle: Duration) {
  claim @running == old @running and @first == old @first
  claim every held: Sample {
    if @holds(held) { held == sample or (old self).holds(held) }
  }

  // The recent samples leave out the settling, keep up with the readings, and span only a window.
  claim if sample.time - @first.time < settle {
    @recent == old @recent
  } else {
    @recent.last() is some(last) and sample.time - last.time < trend.min_spacing
  }

  claim @recent == old @recent or @recent.size <= 2 or sample.time - @recent[0].time <= window

  if @second is none { @second = sample }
  @last = sample
  if @is_past_opening(sample.time) { @is_opening_over = true }
  if sample.time - @first.time < settle { return }
  if is_at_floor(sample.level) { @has_reached_floor = true }
  if @recent.last() is some(last) and sample.time - last.time < trend.min_spacing { return }

  if not @is_opening_over { @opening.push(sample) }
  @recent.push(sample)

  // Two samples are kept however old, so that a slow log still has a rate.
  while @recent.size > 2 and sample.time - @recent[0].time > window { _ = @recent.remove(0) }
}

pub fn Spell.opening_rise(self) -> Flow? { trend.rise(@opening) }

// How long before the last reading the recent rise was true, if it's changing evenly.
pub fn Spell.recent_lag(self) -> Duration {
  require not @recent.is_empty()

  trend.lag(@recent) + (@last.time - @recent[@recent.size - 1].time)
}

pub fn Spell.recent_rise(self) -> Flow? {
  // The monitor's claims about the inflow go by this, so it can't be just any figure.
  claim (result is not none)
    == (@recent.size > 0 and @recent[@recent.size - 1].time - @recent[0].time >= 20s)
  claim every low: Flow {
    every high: Flow {
      if result is some(found) and every j in 0..@recent.size {
        every i in 0..j { trend.rises_within(@recent[i], @recent[j], low, high) }
      } {
        low <= found <= high
      }
    }
  }

  trend.rise(@recent)
}

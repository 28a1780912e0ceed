// What one pump is rated to deliver, from the cycles in which it ran alone.
import ./reading { Running }
import ./rising_main { Share }
import ./station { DesignFlow }
import ./trend
import ./units { Flow }

// The rating is the median of this many cycles, so that one odd cycle doesn't move it.
const cycles_in_rating = 3

// Older outputs are only there to show the trend.
const outputs_kept = 24

// A cycle is set aside if its start and its stop disagree by more than this much of the design
// flow.
const max_disagreement_percent = 20

// A pump is weak below this share of its design flow.
const weak_percent = 80

// It's weakening below this share of its own first rating, whatever its design flow.
const weakening_percent = 90

pub type Health = unrated | good | weakening | weak

// `outputs` has what the pump delivered in its latest cycles, oldest first. `baseline` is the first
// rating that rested on a full set of cycles.
pub type Rating {
  pub readonly design: DesignFlow,
  pub readonly outputs: List<Flow> = [],
  baseline: Flow? = none,
}

pub fn Rating.new(design: DesignFlow) -> Rating { Rating { design } }

pub fn Rating.is_measured(self) -> Bool { not @outputs.is_empty() }

// The design flow stands in until there's a measurement.
pub fn Rating.flow(self) -> Flow {
  claim match @outputs.last_items(3) {
    [only] => result == only
    [first, second] => result == (first + second) / 2
    [first, second, third] => result == max(min(first, second), min(max(first, second), third))
    else => result == @design
  }

  if not @is_measured() { return @design }
  trend.middle_mean(copy @outputs.last_items(cycles_in_rating))
}

// The rating as a share of the design flow.
pub fn Rating.percent(self) -> Int { (@flow() * 100 + @design / 2) / @design }

// Returns a cycle's output, or none if the inflow changed too much for it to be trusted. An inflow
// that changes evenly errs one way at the start and the other way at the stop, so the mean is
// right.
pub fn Rating.output_from(self, at_start: Flow, at_stop: Flow) -> Flow? {
  if (at_start - at_stop).abs() * 100 > @design * max_disagreement_percent { return none }

  // Noise can take a pump that moves nothing below zero.
  max((at_start + at_stop) / 2, 0)
}

// Whether `after` is `before` with one new output, and without the oldest if there wasn't room.
pub spec fn has_one_more(after: Rating, before: Rating) -> Bool {
  dropped = if before.outputs.size < outputs_kept { 0 } else { 1 }
  after.design == before.design
    and after.outputs.size == before.outputs.size - dropped + 1
    and before.outputs[dropped..].is_prefix_of(after.outputs)
}

pub fn Rating.add(edit self, output: Flow) {
  claim has_one_more(self, old self) and @outputs.last() == output

  @outputs.push(output)
  if @outputs.size > outputs_kept { _ = @outputs.remove(0) }
  if @baseline is none and @outputs.size >= cycles_in_rating { @baseline = @flow() }
}

pub fn Rating.health(self) -> Health {
  if not @is_measured() { return :unrated }
  if @flow() * 100 < @design * weak_percent { return :weak }
  if @baseline is some(first) and @flow() * 100 < first * weakening_percent { return :weakening }
  :good
}

// What these pumps are rated to move together. `ratings` has one for each of the station's pumps.
pub fn pumped_by(running: Running, ratings: [Rating], shares: [Share]) -> Flow {
  rising_main.flow(shares, running.size, running.sum(pump => ratings[pump].flow()))
}

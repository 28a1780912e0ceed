// How fast the volume in the pit is changing, from a few noisy samples.
import ./units { Flow, Level, Volume, ripple }

// Rates go by the volume. The level is there because the sensor's errors are in millimeters.
pub data Sample { time: Moment, level: Level, volume: Volume }

// Samples have to be at least this far apart.
pub const min_spacing = 1s

// Over less time than this, the sensor's noise would swamp the trend.
const min_span = 20s

// A reading that's out of line by more than this many millimeters is a stray echo. That leaves room
// for the water's own movement to hide half of an echo of 200 mm.
const max_stray = 90

// With longer than this between readings, the water could really have moved that far. It's five
// seconds, and one more for a logger that's late.
const max_echo_spacing = 6s

// Whether the volume went from one sample to a later one at a rate within these limits.
pub spec fn rises_within(from: Sample, to: Sample, low: Flow, high: Flow) -> Bool {
  ms = (to.time - from.time).ms()
  ms > 0 and low * ms <= (to.volume - from.volume) * 1000 <= high * ms
}

// Returns the rate at which the volume rises, or none if the samples span too little time.
//
// Each sample in the first half is paired with one in the second, and only the middle half of the
// pairs' slopes is averaged, so that a stray echo from the sensor doesn't tilt the answer.
pub fn rise(samples: [Sample]) -> Flow? {
  claim (result is not none)
    == (samples.size > 0 and samples[samples.size - 1].time - samples[0].time >= min_span)

  // It's no slower than the water ever rose, and no faster. So a steady rise is found exactly.
  claim every low: Flow {
    every high: Flow {
      if result is some(found) and every j in 0..samples.size {
        every i in 0..j { rises_within(samples[i], samples[j], low, high) }
      } {
        low <= found <= high
      }
    }
  }

  first = try samples.first()
  last = try samples.last()
  if last.time - first.time < min_span { return none }

  offset = samples.size.ceil_div(2)
  var slopes = List<Flow>()
  for at in offset..samples.size { slopes.push(slope(samples[at - offset], samples[at])) }
  if pair_without_echo(samples) is some(pair) { slopes = [slopes[pair]] }
  middle_mean(slopes)
}

// How long before the last sample a rise that's changing evenly was what `rise` found. That's
// midway between the samples of the middle pair.
pub fn lag(samples: [Sample]) -> Duration {
  require not samples.is_empty()

  (last, quarter) = (samples.size - 1, samples.size / 4)
  end = samples[last].time
  ((end - samples[quarter].time) + (end - samples[last - quarter].time)) / 2
}

// A quick log's first rate has five samples, and their two pairs can't outvote an echo. So if those
// differ by one, this returns the pair that's in line with the middle sample, which is in neither.
fn pair_without_echo(samples: [Sample]) -> Size? {
  [first, second, middle, fourth, fifth] = samples else return none
  if fifth.time - first.time > 4 * max_echo_spacing { return none }
  if ((fourth.level - first.level) - (fifth.level - second.level)).abs() <= max_stray {
    return none
  }

  first_miss = surplus([middle], first, slope(first, fourth)).abs()
  second_miss = surplus([middle], second, slope(second, fifth)).abs()
  if first_miss <= second_miss { 0 } else { 1 }
}

// Returns the sample, or the one after it if it's a stray echo: far above both of its neighbors, or
// far below both. Runback makes a step in the level, which stays.
pub fn unless_echo(before: Sample, sample: Sample, after: Sample) -> Sample {
  if after.time - before.time > 2 * max_echo_spacing { return sample }
  is_low = sample.level < min(before.level, after.level) - max_stray
  is_high = sample.level > max(before.level, after.level) + max_stray
  if is_low or is_high { after } else { sample }
}

// Whether none of three samples in a row is more than two ripples from the line through the others.
// In a slower log the water's own curve can be more than that, since it grows as the time's square.
pub fn are_in_line(before: Sample, middle: Sample, after: Sample) -> Bool {
  (part, whole) = ((middle.time - before.time).ms(), (after.time - before.time).ms())
  quick = (2 * max_echo_spacing).ms()
  allowed = 2 * ripple * max(whole, quick).pow(2) / quick.pow(2)
  miss = (middle.level - before.level) * whole - (after.level - before.level) * part
  miss.abs() <= allowed * min(part, whole - part)
}

fn slope(from: Sample, to: Sample) -> Flow {
  (to.volume - from.volume) * 1000 / (to.time - from.time).ms()
}

// How much faster the rise was in the samples' second half than in their first.
pub fn drift(samples: [Sample]) -> Flow? {
  if samples.is_empty() { return none }
  middle = samples.size / 2
  (try rise(samples[middle..])) - (try rise(samples[..middle + 1]))
}

// How much more the samples hold than a steady rise through `origin` would give them.
pub fn surplus(samples: [Sample], origin: Sample, flow: Flow) -> Volume {
  require not samples.is_empty()

  middle_mean(samples.map(sample => {
    sample.volume - origin.volume - volume_in(sample.time - origin.time, flow)
  }))
}

// How far each level is from the line between its neighbors, in micrometers. What they have in
// common is taken out, since that's a curve in the water's own rise.
pub fn jitters(samples: [Sample]) -> List<Int> {
  if samples.size < 3 { return [] }
  offsets = List.filled_by(samples.size - 2, at => {
    (before, middle, after) = (samples[at], samples[at + 1], samples[at + 2])
    (part, whole) = ((middle.time - before.time).ms(), (after.time - before.time).ms())
    (middle.level - before.level) * 1000 - (after.level - before.level) * 1000 * part / whole
  })

  curve = middle_mean(offsets)
  offsets.map(offset => (offset - curve).abs())
}

pub fn volume_in(time: Duration, flow: Flow) -> Volume {
  flow.mul_div(time.ms(), 1000, :half_even) else panic("samples are a few hours apart at most")
}

// The mean of the values, without their lowest and highest quarters.
pub fn middle_mean(take values: List<Int>) -> Int {
  require not values.is_empty()
  claim any value in old values { value <= result }
  claim any value in old values { value >= result }

  values.sort()
  quarter = (values.size + 1) / 4
  middle = values[quarter..values.size - quarter]
  spec (lowest, highest) = (values[0], values[values.size - 1])
  prove every value in middle { lowest <= value <= highest }
  prove lowest * middle.size <= middle.sum() <= highest * middle.size
  prove lowest <= middle.sum() / middle.size <= highest
  prove (old values).has(lowest) and (old values).has(highest)
  middle.sum() / middle.size
}

// How long it will be until the pit overflows, if the inflow stays as it is or keeps climbing.
import ./climb { Change }
import ./spell { Running }
import ./station { OutlookSeconds }
import ./units { Flow, Volume }

pub type Countdown = overflow_in(seconds: Int) | holding

// The inflow grows evenly for so many seconds, and then stays there.
pub data Growth { per_minute: Change, seconds: OutlookSeconds }

// What a countdown has come to, some time after the reading that it was made from.
pub type TimeLeft = at_most(Duration) | holding | not_known

// `lost` is the strongest running pump, which is the worst one to lose. `left_out` has the pumps
// that `with_every_pump` doesn't count on.
pub data Forecast {
  as_things_stand: Countdown,
  with_one_lost: Countdown,
  lost: Size?,
  with_every_pump: Countdown,
  left_out: List<Size>,
}

pub spec fn is_no_later(one: Countdown, other: Countdown) -> Bool {
  match other {
    :holding => true
    :overflow_in(later) => one is :overflow_in(sooner) and sooner <= later
  }
}

// Sixty times the rise after so many seconds of growth, or zero while the pumps beat the inflow.
spec fn grown(rise: Int, growth: Growth, seconds: Int) -> Int {
  max(60 * rise + growth.per_minute * min(seconds, growth.seconds), 0)
}

// Whether the water never rises.
spec fn is_held(rise: Int, growth: Growth?) -> Bool {
  if growth is some(climb) { grown(rise, climb, climb.seconds) == 0 } else { rise <= 0 }
}

// Whether the room holds all that the water gains in so many seconds. With growth, that's the mean
// rise for the time that it took to grow from `first` to `last`, and then `last` for the rest. Both
// sides are multiplied by 120 times the growth.
spec fn fits(room: Int, rise: Int, growth: Growth?, seconds: Int) -> Bool {
  climb = growth else return seconds * rise <= room
  (first, last) = (grown(rise, climb, 0), grown(rise, climb, seconds))
  last * last - first * first + 2 * climb.per_minute * last * max(seconds - climb.seconds, 0)
    <= 120 * climb.per_minute * room
}

// Whether this is the last whole second before water that rises at this rate has filled the room.
pub spec fn is_exact(countdown: Countdown, room: Int, rise: Int, growth: Growth?) -> Bool {
  match countdown {
    :holding => is_held(rise, growth)
    :overflow_in(seconds) => not is_held(rise, growth)
      and fits(room, rise, growth, seconds)
      and not fits(room, rise, growth, seconds + 1)
  }
}

// Whether water that rises at this rate stays within the room for as long as is promised.
pub spec fn is_safe(countdown: Countdown, room: Int, rise: Int, growth: Growth?) -> Bool {
  match countdown {
    :holding => is_held(rise, growth)
    :overflow_in(seconds) => fits(room, rise, growth, seconds)
  }
}

// What every pump would move, if starting one that's struggling did nothing.
pub spec fn dependable_flow(ratings: [Flow], running: [Size], struggling: Set<Size>) -> Int {
  range_list(0, ratings.size).sum(pump => {
    if running.has(pump) or not struggling.has(pump) { ratings.get(pump) else 0 } else { 0 }
  })
}

fn countdown(room: Volume, rise: Flow, growth: Growth?) -> Countdown {
  require room >= 0
  claim is_exact(result, room, rise, growth)

  if growth is some(climb) { return climbing_countdown(room, rise, climb) }
  if rise <= 0 { :holding } else { :overflow_in(room / rise) }
}

// While `rise` is below zero, the level is taken to stay where it is.
fn climbing_countdown(room: Volume, rise: Flow, growth: Growth) -> Countdown {
  require room >= 0
  claim is_exact(result, room, rise, growth)

  // In milliliters a minute, the rise gains `pace` in each second.
  (pace, start) = (i128(growth.per_minute), 60 * i128(rise))
  peak = start + pace * growth.seconds
  if peak <= 0 { return :holding }

  // While it grows, the rise's square gains in step with the water, and the pit is full at this
  // one.
  full = max(start, 0) * max(start, 0) + 120 * pace * room
  if peak * peak <= full {
    return :overflow_in(growth.seconds + Int((full - peak * peak) / (2 * pace * peak)))
  }

  var safe = 0, late = Int(growth.seconds)
  while late - safe > 1 {
    middle = (safe + late) / 2
    reached = max(start + pace * middle, 0)
    if reached * reached <= full { safe = middle } else { late = middle }
  }

  :overflow_in(safe)
}

// `ratings` has the flow of each of the station's pumps.
pub fn Forecast.of(
  room: Volume,
  inflow: Flow,
  ratings: [Flow],
  running: Running,
  struggling: Set<Size>,
  growth: Growth? = none,
) -> Forecast {
  require room >= 0, ratings.all(rating => rating >= 0), running.all(pump => pump < ratings.size)
  spec net = inflow - running.sum(pump => ratings.get(pump) else 0)
  claim is_exact(result.as_things_stand, room, net, growth)
  claim is_exact(
    result.with_every_pump,
    room,
    inflow - dependable_flow(ratings, running, struggling),
    growth,
  )
  claim every pump in 0..ratings.size {
    result.left_out.has(pump) == (struggling.has(pump) and not running.has(pump))
  }

  claim match result.lost {
    some(pump) =>
      running.has(pump) and is_exact(result.with_one_lost, room, net + ratings[pump], growth)
    none => running.is_empty() and result.with_one_lost == result.as_things_stand
  }

  // Whichever pump is lost, there's at least as much time as was promised, and no more than before.
  claim every pump in running {
    is_safe(result.with_one_lost, room, net + ratings[pump], growth)
  }

  claim is_no_later(result.with_one_lost, result.as_things_stand)

  rise = inflow - running.sum(pump => ratings[pump])
  lost: Size? = running.max_by(pump => ratings[pump])
  lost_flow = if lost is some(pump) { ratings[pump] } else { 0 }
  var dependable = 0, left_out = List<Size>()
  for pump, rating in ratings {
    if struggling.has(pump) and not running.has(pump) {
      left_out.push(pump)
    } else {
      dependable += rating
    }
  }

  Forecast {
    as_things_stand: countdown(room, rise, growth),
    with_one_lost: countdown(room, rise + lost_flow, growth),
    lost,
    with_every_pump: countdown(room, inflow - dependable, growth),
    left_out,
  }
}

// How long it will be until the pit overflows, if the inflow stays as it is or keeps climbing.
import ./climb { Change }
import ./reading { Running }
import ./rising_main { Share, moved }
import ./station { OutlookSeconds }
import ./units { Flow, Volume }

pub type Countdown = overflow_in(seconds: Int) | holding

// The inflow grows evenly for so many seconds, and then stays there.
pub data Growth { per_minute: Change, seconds: OutlookSeconds }

// What a countdown has come to, some time after the reading that it was made from.
pub type TimeLeft = at_most(Duration) | holding | not_known

// `lost` is the strongest running pump, which is the worst one to lose. `left_out` has the pumps
// that `with_every_pump` doesn't count on.
pub data Forecast {
  as_things_stand: Countdown,
  with_one_lost: Countdown,
  lost: Size?,
  with_every_pump: Countdown,
  left_out: List<Size>,
}

pub spec fn is_no_later(one: Countdown, other: Countdown) -> Bool {
  match other {
    :holding => true
    :overflow_in(later) => one is :overflow_in(sooner) and sooner <= later
  }
}

pub spec fn promises_no_more(one: Forecast, other: Forecast) -> Bool {
  is_no_later(one.as_things_stand, other.as_things_stand)
    and is_no_later(one.with_one_lost, other.with_one_lost)
    and is_no_later(one.with_every_pump, other.with_every_pump)
}

// Sixty times the rise after so many seconds of growth, or zero while the pumps beat the inflow.
spec fn grown(rise: Int, growth: Growth, seconds: Int) -> Int {
  max(60 * rise + growth.per_minute * min(seconds, growth.seconds), 0)
}

// Whether the water never rises.
spec fn is_held(rise: Int, growth: Growth?) -> Bool {
  if growth is some(climb) { grown(rise, climb, climb.seconds) == 0 } else { rise <= 0 }
}

// What the water gains in so many seconds, multiplied by 120 times the growth. That's the mean rise
// for the time that it took to grow from `first` to `last`, and then `last` for the rest.
spec fn gain(rise: Int, growth: Growth, seconds: Int) -> Int {
  (first, last) = (grown(rise, growth, 0), grown(rise, growth, seconds))
  last * last - first * first + 2 * growth.per_minute * last * max(seconds - growth.seconds, 0)
}

// Whether the room holds all that the water gains in so many seconds.
spec fn fits(room: Int, rise: Int, growth: Growth?, seconds: Int) -> Bool {
  climb = growth else return seconds * rise <= room
  gain(rise, climb, seconds) <= 120 * climb.per_minute * room
}

// Whether this is the last whole second before water that rises at this rate has filled the room.
pub spec fn is_exact(countdown: Countdown, room: Int, rise: Int, growth: Growth?) -> Bool {
  match countdown {
    :holding => is_held(rise, growth)
    :overflow_in(seconds) => not is_held(rise, growth)
      and fits(room, rise, growth, seconds)
      and not fits(room, rise, growth, seconds + 1)
  }
}

// Whether water that rises at this rate stays within the room for as long as is promised.
pub spec fn is_safe(countdown: Countdown, room: Int, rise: Int, growth: Growth?) -> Bool {
  match countdown {
    :holding => is_held(rise, growth)
    :overflow_in(seconds) => fits(room, rise, growth, seconds)
  }
}

// Whether it's no later than the countdown for any constant rise up to this one.
pub spec fn is_cautious(countdown: Countdown, room: Int, rise: Int) -> Bool {
  every slower: Int {
    every other: Countdown {
      if slower <= rise and is_exact(other, room, slower, none) { is_no_later(countdown, other) }
    }
  }
}

// What the running pumps move. The claims about the inflow go by this too.
pub spec fn running_flow(ratings: [Flow], shares: [Share], running: [Size]) -> Int {
  moved(shares, running.size, running.sum(pump => ratings.get(pump) else 0))
}

// What the others would move if this one were lost.
pub spec fn flow_without(ratings: [Flow], shares: [Share], running: [Size], lost: Size) -> Int {
  total = running.sum(pump => ratings.get(pump) else 0)
  moved(shares, running.size - 1, total - (ratings.get(lost) else 0))
}

// What every pump would move, if those that are struggling weren't started.
pub spec fn dependable_flow(
  ratings: [Flow],
  shares: [Share],
  running: [Size],
  struggling: Set<Size>,
) -> Int {
  pumps = range_list(0, ratings.size)
  count = pumps.count(pump => running.has(pump) or not struggling.has(pump))
  total = pumps.sum(pump => {
    if running.has(pump) or not struggling.has(pump) { ratings.get(pump) else 0 } else { 0 }
  })

  moved(shares, count, total)
}

fn countdown(room: Volume, rise: Flow, growth: Growth?) -> Countdown {
  require room >= 0
  claim is_exact(result, room, rise, growth)

  if growth is some(climb) { return climbing_countdown(room, rise, climb) }
  if rise <= 0 { :holding } else { :overflow_in(room / rise) }
}

// While `rise` is below zero, the level is taken to stay where it is.
fn climbing_countdown(room: Volume, rise: Flow, growth: Growth) -> Countdown {
  require room >= 0
  claim is_exact(result, room, rise, growth)

  // In milliliters a minute, the rise gains `pace` in each second.
  (pace, start) = (i128(growth.per_minute), 60 * i128(rise))
  peak = start + pace * growth.seconds
  if peak <= 0 { return :holding }

  // While it grows, the rise's square gains in step with the water, and the pit is full at this
  // one.
  full = max(start, 0) * max(start, 0) + 120 * pace * room
  if peak * peak <= full {
    return :overflow_in(growth.seconds + Int((full - peak * peak) / (2 * pace * peak)))
  }

  var safe = 0, late = Int(growth.seconds)
  while late - safe > 1 {
    invariant 0 <= safe < late <= growth.seconds
    invariant fits(room, rise, growth, safe) and not fits(room, rise, growth, late)

    middle = (safe + late) / 2
    reached = max(start + pace * middle, 0)
    if reached * reached <= full { safe = middle } else { late = middle }
  }

  :overflow_in(safe)
}

// `ratings` has the flow of each of the station's pumps.
pub fn Forecast.of(
  room: Volume,
  inflow: Flow,
  ratings: [Flow],
  shares: [Share],
  running: Running,
  struggling: Set<Size>,
  growth: Growth? = none,
) -> Forecast {
  require room >= 0, ratings.all(rating => rating >= 0), running.all(pump => pump < ratings.size)
  spec net = inflow - running_flow(ratings, shares, running)
  claim is_exact(result.as_things_stand, room, net, growth)
  claim is_exact(
    result.with_every_pump,
    room,
    inflow - dependable_flow(ratings, shares, running, struggling),
    growth,
  )
  claim every pump in 0..ratings.size {
    result.left_out.has(pump) == (struggling.has(pump) and not running.has(pump))
  }

  claim match result.lost {
    some(pump) => running.has(pump)
      and is_exact(
        result.with_one_lost,
        room,
        max(inflow - flow_without(ratings, shares, running, pump), net),
        growth,
      )
    none => running.is_empty() and result.with_one_lost == result.as_things_stand
  }

  claim if result.lost is some(pump) {
    every other in running { ratings[other] <= ratings[pump] }
  }

  // Whichever pump is lost, there's at least as much time as was promised, and no more than before.
  claim every pump in running {
    is_safe(
      result.with_one_lost,
      room,
      inflow - flow_without(ratings, shares, running, pump),
      growth,
    )
  }

  claim is_no_later(result.with_one_lost, result.as_things_stand)

  // With every share at 100, losing a pump costs just its rating.
  claim if shares.all(share => share == 100) and result.lost is some(pump) {
    rise_without = inflow - running.sum(other => ratings.get(other) else 0) + ratings[pump]
    is_exact(result.with_one_lost, room, rise_without, growth)
  }

  // Growth never buys time.
  claim is_cautious(result.as_things_stand, room, net)
  claim is_cautious(
    result.with_one_lost,
    room,
    if result.lost is some(pump) {
      max(inflow - flow_without(ratings, shares, running, pump), net)
    } else {
      net
    },
  )
  claim is_cautious(
    result.with_every_pump,
    room,
    inflow - dependable_flow(ratings, shares, running, struggling),
  )

  total = running.sum(pump => ratings[pump])
  rise = inflow - rising_main.flow(shares, running.size, total)
  lost: Size? = running.max_by(pump => ratings[pump])

  // Some shares have fewer pumps move more, but losing one is never counted on to buy time.
  lost_rise = if lost is some(pump) {
    max(inflow - rising_main.flow(shares, running.size - 1, total - ratings[pump]), rise)
  } else {
    rise
  }

  var dependable = 0, left_out = List<Size>()
  for pump, rating in ratings {
    invariant pump - left_out.size
      == range_list(0, pump).count(other => running.has(other) or not struggling.has(other))

    if struggling.has(pump) and not running.has(pump) {
      left_out.push(pump)
    } else {
      dependable += rating
    }
  }

  every_rise = inflow - rising_main.flow(shares, ratings.size - left_out.size, dependable)
  prove every_rise == inflow - dependable_flow(ratings, shares, running, struggling)
  prove every pump in running {
    inflow - flow_without(ratings, shares, running, pump) <= lost_rise
  }

  as_things_stand = countdown(room, rise, growth)
  with_one_lost = countdown(room, lost_rise, growth)
  prove if lost is none { with_one_lost == as_things_stand } by {
    safe_is_no_later(with_one_lost, as_things_stand, room, rise, growth)
    safe_is_no_later(as_things_stand, with_one_lost, room, rise, growth)
  }

  with_every_pump = countdown(room, every_rise, growth)

  // The same lemma gives each row its claim that growth buys no time.
  proof growing_is_sooner(as_things_stand, room, rise, growth)
  proof growing_is_sooner(with_one_lost, room, lost_rise, growth)
  proof growing_is_sooner(with_every_pump, room, every_rise, growth)

  // A countdown for the worst loss is safe for any other, and for none.
  prove every pump in running {
    is_safe(with_one_lost, room, inflow - flow_without(ratings, shares, running, pump), growth)
  } by {
    slower = inflow - flow_without(ratings, shares, running, pump)
    faster_is_sooner(with_one_lost, room, slower, lost_rise, growth)
  }

  prove is_no_later(with_one_lost, as_things_stand) by {
    faster_is_sooner(with_one_lost, room, rise, lost_rise, growth)
  }

  Forecast { as_things_stand, with_one_lost, lost, with_every_pump, left_out }
}

proof fn gain_grows_with_time(rise: Int, growth: Growth, sooner: Int, later: Int) {
  require sooner <= later
  claim gain(rise, growth, sooner) <= gain(rise, growth, later)
}

proof fn gain_grows_with_rise(slower: Int, faster: Int, growth: Growth, seconds: Int) {
  require slower <= faster, seconds >= 0
  claim gain(slower, growth, seconds) <= gain(faster, growth, seconds)

  (slow_first, slow_last) = (grown(slower, growth, 0), grown(slower, growth, seconds))
  (fast_first, fast_last) = (grown(faster, growth, 0), grown(faster, growth, seconds))
  prove 0 <= slow_last - slow_first <= fast_last - fast_first
}

proof fn growth_only_adds(rise: Int, growth: Growth, seconds: Int) {
  require rise > 0, seconds >= 0
  claim gain(rise, growth, seconds) >= 120 * growth.per_minute * (seconds * rise)
}

// A countdown for a faster rise is safe for a slower one.
proof fn faster_is_sooner(
  countdown: Countdown,
  room: Int,
  slower: Int,
  rise: Int,
  growth: Growth?,
) {
  require room >= 0, slower <= rise, is_exact(countdown, room, rise, growth)
  claim is_safe(countdown, room, slower, growth)

  if growth is some(climb) and countdown is :overflow_in(seconds) {
    gain_grows_with_rise(slower, rise, climb, seconds)
  }
}

// No safe countdown is later than the exact one.
proof fn safe_is_no_later(
  safe: Countdown,
  exact: Countdown,
  room: Int,
  rise: Int,
  growth: Growth?,
) {
  require is_safe(safe, room, rise, growth), is_exact(exact, room, rise, growth)
  claim is_no_later(safe, exact)

  if growth is some(climb)
      and safe is :overflow_in(one)
      and exact is :overflow_in(other)
      and one > other {
    gain_grows_with_time(rise, climb, other + 1, one)
  }
}

proof fn growing_is_sooner(countdown: Countdown, room: Int, rise: Int, growth: Growth?) {
  require room >= 0, is_exact(countdown, room, rise, growth)
  claim is_cautious(countdown, room, rise)

  prove every slower: Int {
    every other: Countdown {
      if slower <= rise and is_exact(other, room, slower, none) { is_no_later(countdown, other) }
    }
  } by {
    faster_is_sooner(countdown, room, slower, rise, growth)
    if growth is some(climb) and countdown is :overflow_in(seconds) {
      if seconds < 0 { gain_grows_with_time(rise, climb, seconds + 1, 0) }
      if slower > 0 { growth_only_adds(slower, climb, seconds) }
    }

    safe_is_no_later(countdown, other, room, slower, none)
  }
}

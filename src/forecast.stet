// One column of countdowns: how long until the pit overflows, with each of three sets of pumps.
import ./countdown { Countdown, Growth, is_cautious, is_exact, is_no_later, is_safe }
import ./reading { Running }
import ./rising_main { Share, moved }
import ./units { Flow, Volume }

// `lost` is the strongest running pump, which is the worst one to lose. `left_out` has the pumps
// that `with_every_pump` doesn't count on.
pub data Forecast {
  as_things_stand: Countdown,
  with_one_lost: Countdown,
  lost: Size?,
  with_every_pump: Countdown,
  left_out: List<Size>,
}

pub spec fn promises_no_more(one: Forecast, other: Forecast) -> Bool {
  is_no_later(one.as_things_stand, other.as_things_stand)
    and is_no_later(one.with_one_lost, other.with_one_lost)
    and is_no_later(one.with_every_pump, other.with_every_pump)
}

// What the running pumps move. The claims about the inflow go by this too.
pub spec fn running_flow(ratings: [Flow], shares: [Share], running: [Size]) -> Int {
  moved(shares, running.size, running.sum(pump => ratings.get(pump) else 0))
}

// What the others would move if this one were lost.
pub spec fn flow_without(ratings: [Flow], shares: [Share], running: [Size], lost: Size) -> Int {
  total = running.sum(pump => ratings.get(pump) else 0)
  moved(shares, running.size - 1, total - (ratings.get(lost) else 0))
}

// What every pump would move, if those that are struggling weren't started.
pub spec fn dependable_flow(
  ratings: [Flow],
  shares: [Share],
  running: [Size],
  struggling: Set<Size>,
) -> Int {
  pumps = range_list(0, ratings.size)
  count = pumps.count(pump => running.has(pump) or not struggling.has(pump))
  total = pumps.sum(pump => {
    if running.has(pump) or not struggling.has(pump) { ratings.get(pump) else 0 } else { 0 }
  })

  moved(shares, count, total)
}

// `ratings` has the flow of each of the station's pumps.
pub fn Forecast.of(
  room: Volume,
  inflow: Flow,
  ratings: [Flow],
  shares: [Share],
  running: Running,
  struggling: Set<Size>,
  growth: Growth? = none,
) -> Forecast {
  require room >= 0, ratings.all(rating => rating >= 0), running.all(pump => pump < ratings.size)
  spec net = inflow - running_flow(ratings, shares, running)
  claim is_exact(result.as_things_stand, room, net, growth)
  claim is_exact(
    result.with_every_pump,
    room,
    inflow - dependable_flow(ratings, shares, running, struggling),
    growth,
  )
  claim every pump in 0..ratings.size {
    result.left_out.has(pump) == (struggling.has(pump) and not running.has(pump))
  }

  claim match result.lost {
    some(pump) => running.has(pump)
      and is_exact(
        result.with_one_lost,
        room,
        max(inflow - flow_without(ratings, shares, running, pump), net),
        growth,
      )
    none => running.is_empty() and result.with_one_lost == result.as_things_stand
  }

  claim if result.lost is some(pump) {
    every other in running { ratings[other] <= ratings[pump] }
  }

  // Whichever pump is lost, there's at least as much time as was promised, and no more than before.
  claim every pump in running {
    is_safe(
      result.with_one_lost,
      room,
      inflow - flow_without(ratings, shares, running, pump),
      growth,
    )
  }

  claim is_no_later(result.with_one_lost, result.as_things_stand)

  // With every share at 100, losing a pump costs just its rating.
  claim if shares.all(share => share == 100) and result.lost is some(pump) {
    rise_without = inflow - running.sum(other => ratings.get(other) else 0) + ratings[pump]
    is_exact(result.with_one_lost, room, rise_without, growth)
  }

  // Growth never buys time.
  claim is_cautious(result.as_things_stand, room, net)
  claim is_cautious(
    result.with_one_lost,
    room,
    if result.lost is some(pump) {
      max(inflow - flow_without(ratings, shares, running, pump), net)
    } else {
      net
    },
  )
  claim is_cautious(
    result.with_every_pump,
    room,
    inflow - dependable_flow(ratings, shares, running, struggling),
  )

  total = running.sum(pump => ratings[pump])
  rise = inflow - rising_main.flow(shares, running.size, total)
  lost: Size? = running.max_by(pump => ratings[pump])

  // Some shares have fewer pumps move more, but losing one is never counted on to buy time.
  lost_rise = if lost is some(pump) {
    max(inflow - rising_main.flow(shares, running.size - 1, total - ratings[pump]), rise)
  } else {
    rise
  }

  var dependable = 0, left_out = List<Size>()
  for pump, rating in ratings {
    invariant pump - left_out.size
      == range_list(0, pump).count(other => running.has(other) or not struggling.has(other))

    if struggling.has(pump) and not running.has(pump) {
      left_out.push(pump)
    } else {
      dependable += rating
    }
  }

  every_rise = inflow - rising_main.flow(shares, ratings.size - left_out.size, dependable)
  prove every_rise == inflow - dependable_flow(ratings, shares, running, struggling)
  prove every pump in running {
    inflow - flow_without(ratings, shares, running, pump) <= lost_rise
  }

  as_things_stand = Countdown.of(room, rise, growth)
  with_one_lost = Countdown.of(room, lost_rise, growth)
  with_every_pump = Countdown.of(room, every_rise, growth)

  Forecast { as_things_stand, with_one_lost, lost, with_every_pump, left_out }
}

// How long it will be until the pit overflows, if the inflow stays as it is.
import ./spell { Running }
import ./units { Flow, Volume }

pub type Countdown = overflow_in(seconds: Int) | holding

// What a countdown has come to, some time after the reading that it was made from.
pub type TimeLeft = at_most(Duration) | holding | not_known

// `lost` is the strongest running pump, which is the worst one to lose. `left_out` has the pumps
// that `with_every_pump` doesn't count on.
pub data Forecast {
  as_things_stand: Countdown,
  with_one_lost: Countdown,
  lost: Size?,
  with_every_pump: Countdown,
  left_out: List<Size>,
}

pub spec fn is_no_later(one: Countdown, other: Countdown) -> Bool {
  match other {
    :holding => true
    :overflow_in(later) => one is :overflow_in(sooner) and sooner <= later
  }
}

// Whether this is the last whole second before water that rises at this rate has filled the room.
pub spec fn is_exact(countdown: Countdown, room: Int, rise: Int) -> Bool {
  match countdown {
    :holding => rise <= 0
    :overflow_in(seconds) => rise > 0 and seconds * rise <= room < (seconds + 1) * rise
  }
}

// Whether water that rises at this rate stays within the room for as long as is promised.
pub spec fn is_safe(countdown: Countdown, room: Int, rise: Int) -> Bool {
  match countdown {
    :holding => rise <= 0
    :overflow_in(seconds) => seconds * rise <= room
  }
}

// What every pump would move, if starting one that's struggling did nothing.
pub spec fn dependable_flow(ratings: [Flow], running: [Size], struggling: Set<Size>) -> Int {
  range_list(0, ratings.size).sum(pump => {
    if running.has(pump) or not struggling.has(pump) { ratings.get(pump) else 0 } else { 0 }
  })
}

fn countdown(room: Volume, rise: Flow) -> Countdown {
  require room >= 0
  claim is_exact(result, room, rise)

  if rise <= 0 { :holding } else { :overflow_in(room / rise) }
}

// `ratings` has the flow of each of the station's pumps.
pub fn Forecast.of(
  room: Volume,
  inflow: Flow,
  ratings: [Flow],
  running: Running,
  struggling: Set<Size>,
) -> Forecast {
  require room >= 0, ratings.all(rating => rating >= 0), running.all(pump => pump < ratings.size)
  spec net = inflow - running.sum(pump => ratings.get(pump) else 0)
  claim is_exact(result.as_things_stand, room, net)
  claim is_exact(
    result.with_every_pump,
    room,
    inflow - dependable_flow(ratings, running, struggling),
  )
  claim every pump in 0..ratings.size {
    result.left_out.has(pump) == (struggling.has(pump) and not running.has(pump))
  }

  claim match result.lost {
    some(pump) => running.has(pump) and is_exact(result.with_one_lost, room, net + ratings[pump])
    none => running.is_empty() and result.with_one_lost == result.as_things_stand
  }

  // Whichever pump is lost, there's at least as much time as was promised, and no more than before.
  claim every pump in running { is_safe(result.with_one_lost, room, net + ratings[pump]) }
  claim is_no_later(result.with_one_lost, result.as_things_stand)

  rise = inflow - running.sum(pump => ratings[pump])
  lost: Size? = running.max_by(pump => ratings[pump])
  lost_flow = if lost is some(pump) { ratings[pump] } else { 0 }
  var dependable = 0, left_out = List<Size>()
  for pump, rating in ratings {
    if struggling.has(pump) and not running.has(pump) {
      left_out.push(pump)
    } else {
      dependable += rating
    }
  }

  Forecast {
    as_things_stand: countdown(room, rise),
    with_one_lost: countdown(room, rise + lost_flow),
    lost,
    with_every_pump: countdown(room, inflow - dependable),
    left_out,
  }
}

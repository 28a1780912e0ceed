// What the pumps are counted on to move, in each row of the countdowns.
//
// The pumps that are "counted on" are those that are running, less any that's flagged as struggling
// and has started since the inflow's figure. `Gauge.find_counted_on` picks them out.
import ./reading { Running }
import ./rising_main { Share, moved }
import ./units { Flow }

pub data Capacity {
  as_things_stand: Flow,  // the pumps that are counted on
  with_one_lost: Flow,    // the same, without `lost`
  lost: Size?,            // the strongest of them, which is the worst one to lose
  with_every_pump: Flow,  // all of the station's pumps, but for `left_out`
  left_out: List<Size>,   // those that are struggling and aren't counted on
} where with_one_lost <= as_things_stand

// `ratings` has the flow of each of the station's pumps.
pub fn Capacity.of(
  ratings: [Flow],
  shares: [Share],
  counted_on: Running,
  struggling: Set<Size>,
) -> Capacity {
  require ratings.all(rating => rating >= 0), counted_on.all(pump => pump < ratings.size)
  claim result.as_things_stand == flow_with(ratings, shares, counted_on)
  claim result.loses_the_worst(ratings, shares, counted_on)
  claim result.with_every_pump == flow_with_every_pump(ratings, shares, counted_on, struggling)
  claim every pump in 0..ratings.size {
    result.left_out.has(pump) == (struggling.has(pump) and not counted_on.has(pump))
  }

  // With every share at 100, losing a pump costs just its rating.
  claim if shares.all(share => share == 100) and result.lost is some(pump) {
    result.with_one_lost == counted_on.sum(other => ratings.get(other) else 0) - ratings[pump]
  }

  total = counted_on.sum(pump => ratings[pump])
  as_things_stand = rising_main.flow(shares, counted_on.size, total)
  lost: Size? = counted_on.max_by(pump => ratings[pump])

  // Some shares have fewer pumps move more, but losing one never buys time.
  with_one_lost = if lost is some(pump) {
    min(rising_main.flow(shares, counted_on.size - 1, total - ratings[pump]), as_things_stand)
  } else {
    as_things_stand
  }

  var every_total = 0, left_out = List<Size>()
  for pump, rating in ratings {
    invariant pump - left_out.size
      == range_list(0, pump).count(other => counted_on.has(other) or not struggling.has(other))

    if struggling.has(pump) and not counted_on.has(pump) {
      left_out.push(pump)
    } else {
      every_total += rating
    }
  }

  with_every_pump = rising_main.flow(shares, ratings.size - left_out.size, every_total)
  Capacity { as_things_stand, with_one_lost, lost, with_every_pump, left_out }
}

// The pump that's lost is the strongest. Whichever one is lost instead, no less flow is left.
spec fn Capacity.loses_the_worst(
  self,
  ratings: [Flow],
  shares: [Share],
  counted_on: [Size],
) -> Bool {
  worst = @lost else return counted_on.is_empty() and @with_one_lost == @as_things_stand
  counted_on.has(worst)
    and @with_one_lost == min(flow_without(ratings, shares, counted_on, worst), @as_things_stand)
    and every pump in counted_on {
      (ratings.get(pump) else 0) <= (ratings.get(worst) else 0)
        and @with_one_lost <= flow_without(ratings, shares, counted_on, pump)
    }
}

// What these pumps move. The claims about the inflow go by this too.
pub spec fn flow_with(ratings: [Flow], shares: [Share], pumps: [Size]) -> Int {
  moved(shares, pumps.size, pumps.sum(pump => ratings.get(pump) else 0))
}

// What the others would move if this one were lost.
pub spec fn flow_without(ratings: [Flow], shares: [Share], pumps: [Size], lost: Size) -> Int {
  total = pumps.sum(pump => ratings.get(pump) else 0)
  moved(shares, pumps.size - 1, total - (ratings.get(lost) else 0))
}

// What every pump would move, but for those that are struggling and aren't counted on.
pub spec fn flow_with_every_pump(
  ratings: [Flow],
  shares: [Share],
  counted_on: [Size],
  struggling: Set<Size>,
) -> Int {
  pumps = range_list(0, ratings.size)
  count = pumps.count(pump => counted_on.has(pump) or not struggling.has(pump))
  total = pumps.sum(pump => {
    if counted_on.has(pump) or not struggling.has(pump) { ratings.get(pump) else 0 } else { 0 }
  })

  moved(shares, count, total)
}

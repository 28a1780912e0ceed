// One column of countdowns: how long until the pit overflows, with each of three sets of pumps.
import ./capacity { Capacity }
import ./countdown { Countdown, Growth, is_cautious, is_exact, is_no_later }
import ./units { Flow, Volume }

// The fields match those of the `Capacity` that it goes by.
pub data Forecast {
  as_things_stand: Countdown,
  with_one_lost: Countdown,
  lost: Size?,
  with_every_pump: Countdown,
  left_out: List<Size>,
}

pub fn Forecast.of(
  room: Volume,
  inflow: Flow,
  take capacity: Capacity,
  growth: Growth? = none,
) -> Forecast {
  require room >= 0
  spec pumps = old capacity
  claim result.lost == pumps.lost and result.left_out == pumps.left_out
  claim is_exact(result.as_things_stand, room, inflow - pumps.as_things_stand, growth)
  claim is_exact(result.with_one_lost, room, inflow - pumps.with_one_lost, growth)
  claim is_exact(result.with_every_pump, room, inflow - pumps.with_every_pump, growth)

  // Growth never buys time.
  claim is_cautious(result.as_things_stand, room, inflow - pumps.as_things_stand)
  claim is_cautious(result.with_one_lost, room, inflow - pumps.with_one_lost)
  claim is_cautious(result.with_every_pump, room, inflow - pumps.with_every_pump)

  // Nor does losing a pump.
  claim is_no_later(result.with_one_lost, result.as_things_stand)
  claim if pumps.with_one_lost == pumps.as_things_stand {
    result.with_one_lost == result.as_things_stand
  }

  Forecast {
    as_things_stand: Countdown.of(room, inflow - capacity.as_things_stand, growth),
    with_one_lost: Countdown.of(room, inflow - capacity.with_one_lost, growth),
    lost: capacity.lost,
    with_every_pump: Countdown.of(room, inflow - capacity.with_every_pump, growth),
    left_out: take capacity.left_out,
  }
}

pub spec fn promises_no_more(one: Forecast, other: Forecast) -> Bool {
  is_no_later(one.as_things_stand, other.as_things_stand)
    and is_no_later(one.with_one_lost, other.with_one_lost)
    and is_no_later(one.with_every_pump, other.with_every_pump)
}

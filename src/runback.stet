// Water that runs back from the discharge pipe after a stop, as it does past a faulty check valve.
//
// It shows as a quick rise that then dies away. So the settled filling is traced back to its first
// reading, and whatever the inflow doesn't explain ran back.
import ./pit { Pit }
import ./spell { Spell, window }
import ./station { Station }
import ./trend { Sample, volume_in }
import ./units { Flow, Volume, ripple }

// Runback may be over this soon after a stop.
const briefest = 5s

// A change this early in the opening is left out of its drift, as a stray echo would be.
const unseen_in_drift = 15s

// A filling with no rate is only judged if it ended this soon after the flow should have settled,
// and the water rose this many times as fast as the inflow. Otherwise a shower could have done it.
const quick_restart = 1m
const surge_factor = 3

pub type Verdict = ran_back(Volume) | held | unclear

// `stop` is the filling's first sample that isn't an echo. `inflow_before` is the last inflow that
// was measured before the pumps started, and `inflow_at_stop` is the least that it can have been
// shortly before they stopped.
pub fn judge(
  filling: Spell,
  stop: Sample,
  inflow_before: Flow,
  inflow_at_stop: Flow,
  pit: Pit,
) -> Verdict {
  inflow = filling.opening_rise() else return :unclear
  surplus = trend.surplus(filling.opening, stop, inflow)

  // An inflow that's easing off also gives a rise that dies away.
  settling = filling.opening[0].time - stop.time
  doubt = volume_in(settling, (inflow - inflow_before).abs())
  threshold = pit.volume_above(stop.volume, ripple)
  if surplus + doubt <= threshold / 2 { return :held }

  // So does a shower that came and went while the pumps ran, and may still be easing off.
  fall = max(inflow_at_stop - inflow, 0)
  easing = (-(trend.drift(filling.opening) else -fall)).clamp(0, fall)
  shower = volume_in(settling + unseen_in_drift, fall) + volume_in(window, easing)
  if surplus - max(doubt, shower) > threshold { :ran_back(surplus) } else { :unclear }
}

// Returns what ran back between a stop and a start that came too soon for the filling to have a
// rate. `inflow` is the greater of those in the runs on either side.
pub fn before_restart(stop: Sample, start: Sample, inflow: Flow, station: Station) -> Volume? {
  length = start.time - stop.time
  if length > station.settle + quick_restart { return none }
  (risen, explained) = (start.volume - stop.volume, volume_in(length, inflow))
  threshold = station.pit.volume_above(stop.volume, ripple)
  if risen - surge_factor * explained > threshold { risen - explained } else { none }
}

// How many clean stops in a row clear a pump's flag. `unseen` is the time between the readings on
// either side of a stop. The longer it is, the likelier that a stop only looks clean.
pub fn stops_to_clear(unseen: Duration) -> Int { unseen.ms().ceil_div(briefest.ms()) }

// Water that runs back from the discharge pipe after a stop, as it does past a faulty check valve.
//
// It shows as a quick rise that then dies away. So the settled filling is traced back to its first
// reading, and whatever the inflow doesn't explain ran back.
import ./pit { Pit }
import ./spell { Spell }
import ./trend { volume_in }
import ./units { Flow, Volume }

// A rise of fewer millimeters than this could be a ripple.
const ripple = 30

// Runback may be over this soon after a stop.
const briefest = 5s

pub type Verdict = ran_back(Volume) | held | unclear

// `inflow_before` is the last inflow that was measured before the pumps started.
pub fn judge(filling: Spell, inflow_before: Flow, pit: Pit) -> Verdict {
  inflow = filling.opening_rise() else return :unclear
  stop = filling.first
  surplus = trend.surplus(filling.opening, stop, inflow)

  // An inflow that's easing off also gives a rise that dies away.
  doubt = volume_in(filling.opening[0].time - stop.time, (inflow - inflow_before).abs())
  threshold = pit.volume_above(stop.volume, ripple)
  if surplus - doubt > threshold { return :ran_back(surplus) }
  if surplus + doubt <= threshold / 2 { :held } else { :unclear }
}

// How many clean stops in a row clear a pump's flag. `unseen` is the time between the readings on
// either side of a stop. The longer it is, the likelier that a stop only looks clean.
pub fn stops_to_clear(unseen: Duration) -> Int { unseen.ms().ceil_div(briefest.ms()) }

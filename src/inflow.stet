// An estimate of the inflow, which always carries what it rests on.
import ./units { Flow }

pub type Basis =
  | measured      // from the rise, with every pump off
  | from_ratings  // from the rise, plus what the running pumps are rated to take out

// `time` is that of the last reading that went into it.
pub data Inflow { flow: Flow, basis: Basis, time: Moment }

// `pumped` is the total rating of the running pumps, or none if they're all off.
pub fn Inflow.of(rise: Flow, pumped: Flow?, time: Moment) -> Inflow {
  claim (result.basis is :measured) == (pumped is none) and result.time == time

  // The sum is below zero if a pump beats its rating, or by noise, but no water leaves by the
  // inlet.
  flow = max(rise + (pumped else 0), 0)
  Inflow { flow, basis: if pumped is none { :measured } else { :from_ratings }, time }
}

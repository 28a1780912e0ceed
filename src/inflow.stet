// An estimate of the inflow, which always carries what it rests on.
import ./climb { Change }
import ./pit { Pit }
import ./trend { Sample, volume_in }
import ./units { Flow, ripple }

pub type Basis =
  | measured      // from the rise, with every pump off
  | from_ratings  // from the rise, plus what the running pumps are rated to take out

// `time` is that of the last reading that went into it. A changing inflow had this flow `lag`
// earlier.
pub data Inflow { flow: Flow, basis: Basis, time: Moment, lag: Duration }

// `pumped` is what the running pumps are rated to move together, or none if they're all off.
pub fn Inflow.of(rise: Flow, pumped: Flow?, time: Moment, lag: Duration) -> Inflow {
  claim (result.basis is :measured) == (pumped is none) and result.time == time

  // The sum is below zero if a pump beats its rating, or by noise, but no water leaves by the
  // inlet.
  flow = max(rise + (pumped else 0), 0)
  Inflow { flow, basis: if pumped is none { :measured } else { :from_ratings }, time, lag }
}

// What the inflow has come to by this time, if it's been gaining so much in each minute.
pub fn Inflow.grown_to(self, time: Moment, per_minute: Change) -> Flow {
  require time >= @time, @lag >= 0s

  age = time - @time + @lag
  @flow
    + (per_minute.mul_div(age.ms(), 60_000, :ceiling) else panic("it's a few hours old at most"))
}

// Whether the water rose by a ripple more than twice what this inflow and these pumps explain. The
// margin is there because any estimate lags a little while a storm builds.
pub fn Inflow.is_outrun(self, from: Sample, to: Sample, pumped: Flow, pit: Pit) -> Bool {
  explained = volume_in(to.time - from.time, max(@flow - pumped, 0))
  to.volume - from.volume > 2 * explained + pit.volume_above(from.volume, ripple)
}

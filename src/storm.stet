// When a storm begins and ends, and the warning that goes with it.
import ./journal { Journal }
import ./reading { Reading }
import ./station { Station }
import ./units { Flow }

// A storm is over once neither the inflow nor the water has been high for this long.
const calm_after = 10m

// The warning that every pump may not be enough, in the storm that's under way.
pub type Warning = not_raised | up | lifted

pub type Storm {
  last_high: Moment? = none,  // when the inflow or the water was last high, or none between storms
  pub readonly warning: Warning = :not_raised,
}
  claim @is_under_way() or @warning is :not_raised

pub fn Storm.new() -> Storm { Storm {} }

pub fn Storm.is_under_way(self) -> Bool { @last_high is not none }

// A storm doesn't end while the inflow isn't known.
pub fn Storm.follow(
  edit self,
  reading: Reading,
  inflow: Flow?,
  station: Station,
  edit journal: Journal,
) {
  is_heavy = inflow is some(flow) and flow >= station.storm_inflow
  if is_heavy or reading.level >= station.high_level {
    if not @is_under_way() { journal.add(reading.time, :storm_began) }
    @last_high = reading.time
  } else if inflow is not none
      and @last_high is some(time)
      and (reading.time - time).abs() > calm_after {
    journal.add(reading.time, :storm_ended)
    self = Storm.new()
  }
}

// It's listed only once in each storm.
pub fn Storm.raise_warning(edit self, time: Moment, edit journal: Journal) {
  proved require @is_under_way()

  if @warning is :not_raised { journal.add(time, :may_not_be_enough) }
  @warning = :up
}

pub fn Storm.lift_warning(edit self) {
  proved require @warning is :up

  @warning = :lifted
}

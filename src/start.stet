// What a pump's start did to the rise of the water, and whether the inflow kept still meanwhile.
//
// Inflow that jumps near a start hides the pump's work, just as a blockage would. But unless it
// jumps at the very same moment, it leaves a second bend in the level.
import ./pit { Pit }
import ./spell { Spell, window }
import ./station { DesignFlow }
import ./trend
import ./units { Flow, Volume }

// A pump is struggling if starting it slowed the rise by less than this share of its design flow.
const struggling_percent = 50

// A start says nothing if the rise then drifts by more than this share, as when a storm sets in.
const max_drift_percent = 5

// If the rise quickens at a start, or drifts near one, by more than this share, the inflow did it.
const max_change_percent = 15

// A bend of fewer millimeters than this could be the sensor's noise.
const noise = 10

// A pump has to move the level by this many millimeters in a window, or it isn't judged.
const min_movement = 30

pub type Start {
  pub readonly step: Flow,  // how much the rise slowed
  drift_before: Flow?,      // how much it had been quickening, if there are the samples to say
  drift_after: Flow?,
  volume: Volume,  // in the pit at the filling's last sample
  lift: Volume,    // how far that sample is above the filling's trend
  dip: Volume,     // how far the run's trend is below it
}

pub fn Start.of(filling: Spell, run: Spell) -> Start? {
  (before, after) = (try filling.recent_rise(), try run.opening_rise())
  last = try filling.recent.last()
  Start {
    step: before - after,
    drift_before: trend.drift(filling.recent),
    drift_after: trend.drift(run.opening),
    volume: last.volume,
    lift: -trend.surplus(filling.recent, last, before),
    dip: -trend.surplus(run.opening, last, after),
  }
}

// Whether the design flow, or a greater one that was seen, moves the level enough to be measured.
// In a pond it may not move it at all, which would look like a pump that does nothing.
pub fn Start.can_measure(self, design: DesignFlow, pit: Pit) -> Bool {
  trend.volume_in(window, max(design, @step)) >= pit.volume_above(@volume, min_movement)
}

// Whether the inflow plainly changed close to the start. A dip isn't counted, since a sound pump
// can make one as it fills its pipe.
pub fn Start.is_disturbed(self, design: DesignFlow, pit: Pit) -> Bool {
  bend = pit.volume_above(@volume, 2 * noise)
  drift = max((@drift_before else 0).abs(), (@drift_after else 0).abs())
  @lift.abs() > bend or (drift * 100 > design * max_change_percent and drift > drift_from(bend))
}

// A pump that can't keep up never ends a cycle alone, so its rating can't show that it has failed.
// Returns none if the start doesn't tell.
pub fn Start.is_struggling(self, design: DesignFlow, pit: Pit) -> Bool? {
  if not @can_measure(design, pit) { return none }

  // In a wide pit, just rounding the level to a millimeter makes the rise seem to drift.
  rounding = drift_from(pit.volume_above(@volume, 1))
  if (@drift_after else 0).abs() > max(design * max_drift_percent / 100, rounding) { return none }
  if not is_too_little(@step, design) { return false }
  if @may_be_inflow(design, pit) { none } else { true }
}

// The drift that a bend of this size in the middle of a window would give.
fn drift_from(bend: Volume) -> Flow { bend / (window / 4).seconds() }

fn is_too_little(step: Flow, design: DesignFlow) -> Bool {
  step * 100 < design * struggling_percent
}

// Whether there's any sign that the inflow grew, and so hid what the pump did.
fn Start.may_be_inflow(self, design: DesignFlow, pit: Pit) -> Bool {
  // A filling with too few samples could hide any change.
  climb = @drift_before else return true

  // The two rates are a window apart, which is twice the time that a drift is taken over.
  -@step * 100 > design * max_change_percent
    or not is_too_little(@step + 2 * climb, design)
    or max(@lift, @dip) > pit.volume_above(@volume, noise)
}

// What a pump's start did to the rise of the water, and whether the inflow kept still meanwhile.
//
// Inflow that jumps near a start hides the pump's work, just as a blockage would. But unless it
// jumps at the very same moment, it leaves a second bend in the level.
import ./floor { is_strictly_at_floor }
import ./pit { Pit }
import ./spell { Spell, window }
import ./station { DesignFlow }
import ./trend
import ./units { Flow, Volume }

// A pump is struggling if starting it slowed the rise by less than this share of its design flow.
const struggling_percent = 50

// A start says nothing if the rise then drifts by more than this share, as when a storm sets in.
const max_drift_percent = 5

// If the rise quickens at a start, or drifts near one, by more than this share, the inflow did it.
const max_change_percent = 15

// A bend of fewer millimeters than this could be the noise of even a quiet sensor.
const noise = 10

// A sensor is noisy if its readings are typically this many millimeters out of line, which 3 mm of
// noise doesn't reach. It takes so many readings to tell that from bends in the level.
const min_scatter = 4
const min_jitters = 20

// A noisy sensor can fake a bend of this many times its scatter.
const scatters_in_bend = 4

// A pump has to move the level by this many millimeters in a window, or it isn't judged.
const min_movement = 30

pub type Start {
  pub readonly step: Flow,  // how much the rise slowed
  is_dry: Bool,             // whether the water then lay at the floor, with nothing to pump
  drift_before: Flow?,      // how much it had been quickening, if there are the samples to say
  drift_after: Flow?,
  volume: Volume,  // in the pit at the filling's last sample
  lift: Volume,    // how far that sample is above the filling's trend
  dip: Volume,     // how far the run's trend is below it
  blur: Int,       // the millimeters of bend that a noisy sensor could fake, or 0 for a quiet one
}

pub fn Start.of(filling: Spell, run: Spell) -> Start? {
  (before, after) = (try filling.recent_rise(), try run.opening_rise())
  last = try filling.recent.last()
  Start {
    step: before - after,
    is_dry: is_strictly_at_floor(trend.middle_mean(run.opening.map(sample => Int(sample.level)))),
    drift_before: trend.drift(filling.recent),
    drift_after: trend.drift(run.opening),
    volume: last.volume,
    lift: -trend.surplus(filling.recent, last, before),
    dip: -trend.surplus(run.opening, last, after),
    blur: blur_of(filling, run),
  }
}

fn blur_of(filling: Spell, run: Spell) -> Int {
  jitters = trend.jitters(filling.recent) + trend.jitters(run.opening)
  if jitters.size < min_jitters { return 0 }
  scatter = trend.middle_mean(jitters) / 1000
  if scatter < min_scatter { 0 } else { scatters_in_bend * scatter }
}

// Whether the design flow, or a greater one that was seen, moves the level enough to be measured.
// In a pond it may not move it at all, which would look like a pump that does nothing.
pub fn Start.can_measure(self, design: DesignFlow, pit: Pit) -> Bool {
  trend.volume_in(window, max(design, @step)) >= pit.volume_above(@volume, min_movement)
}

// Whether the inflow plainly changed close to the start. A dip isn't counted, since a sound pump
// can make one as it fills its pipe.
pub fn Start.is_disturbed(self, design: DesignFlow, pit: Pit) -> Bool {
  bend = pit.volume_above(@volume, 2 * noise)
  drift = max((@drift_before else 0).abs(), (@drift_after else 0).abs())
  @lift.abs() > bend or (drift * 100 > design * max_change_percent and drift > drift_from(bend))
}

// A pump that can't keep up never ends a cycle alone, so its rating can't show that it has failed.
// Returns none if the start doesn't tell.
pub fn Start.is_struggling(self, design: DesignFlow, pit: Pit) -> Bool? {
  if @is_dry or not @can_measure(design, pit) { return none }

  // In a wide pit, just rounding the level to a millimeter makes the rise seem to drift.
  millimeter = pit.volume_above(@volume, 1)
  drift = (@drift_after else 0).abs()
  is_steady = drift <= max(design * max_drift_percent / 100, drift_from(millimeter))
  if not is_too_little(@step, design) {
    return if is_steady { false } else { none }
  }

  // Noise is given the benefit of the doubt in raising the flag, but not in clearing it.
  blur = @blur * millimeter
  may_be_noise = drift <= min(drift_from(blur), design * max_change_percent / 100)
  if not is_steady and not may_be_noise { return none }
  if @may_be_inflow(design, max(pit.volume_above(@volume, noise), blur)) { none } else { true }
}

// The drift that a bend of this size in the middle of a window would give.
fn drift_from(bend: Volume) -> Flow { bend / (window / 4).seconds() }

fn is_too_little(step: Flow, design: DesignFlow) -> Bool {
  step * 100 < design * struggling_percent
}

// Whether there's any sign that the inflow grew, and so hid what the pump did. A bend of up to
// `slight_bend` isn't one.
fn Start.may_be_inflow(self, design: DesignFlow, slight_bend: Volume) -> Bool {
  // A filling with too few samples could hide any change.
  climb = @drift_before else return true

  // The two rates are a window apart, which is twice the time that a drift is taken over.
  -@step * 100 > design * max_change_percent
    or not is_too_little(@step + 2 * climb, design)
    or max(@lift, @dip) > slight_bend
}

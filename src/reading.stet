// All that a station tells the monitor: the level at some time, and which pumps are on.
import ./pit { Pit }
import ./trend { Sample }
import ./units { Level }

// The positions in the station's list of the pumps that are on, in order.
pub type Running = List<Size>

pub data Reading { time: Moment, level: Level, running: Running }

pub fn Reading.sample(self, pit: Pit) -> Sample {
  Sample { time: @time, level: @level, volume: pit.volume(@level) }
}

// The time from this reading to the next, if that's too long, or negative because a clock was set
// back.
pub fn Reading.gap_until(self, next: Moment, max_gap: Duration) -> Duration? {
  since = next - @time
  if 0s <= since <= max_gap { none } else { since }
}

// How long the level has been just the same with some pump on, as it is when the sensor sticks.
import ./floor { is_at_floor }
import ./reading { Reading }
import ./units { Level }

// In a storm, the sensor may be stuck after this long.
const stuck_after = 60s

// `last` is the last reading's time and level, if the water had a reason to move then.
pub type Stillness { last: (Moment, Level)? = none, length: Duration = 0s }

pub fn Stillness.new() -> Stillness { Stillness {} }

pub fn Stillness.follow(edit self, reading: Reading, overflow: Level) {
  should_move =
    not reading.running.is_empty() and not is_at_floor(reading.level) and reading.level < overflow
  if should_move and @last is some((time, level)) and level == reading.level {
    @length += max(reading.time - time, 0s)  // A clock that's set back frees no sensor.
  } else {
    @length = 0s
  }

  @last = if should_move { (reading.time, reading.level) } else { none }
}

pub fn Stillness.is_long(self) -> Bool { @length >= stuck_after }

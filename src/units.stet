// The program counts in whole millimeters and milliliters. People read and write meters and liters.
import time

pub const max_level = 100_000

// A rise of fewer millimeters than this could be a ripple.
pub const ripple = 30

pub type Level = Int where 0 <= it <= max_level  // millimeters above the pit's floor
pub type Volume = Int                            // milliliters
pub type Flow = Int                              // milliliters a second

// With three places, the `units` of meters are millimeters, and those of liters are milliliters.
pub type Thousandths = Decimal(3)

pub fn level_text(level: Level) -> Text { "{(F64(level) / 1000.0).to_fixed(2)} m" }

pub fn volume_text(volume: Volume) -> Text {
  liters = F64(volume) / 1000.0
  if liters < 999.5 { "{liters.to_fixed(0)} L" } else { "{(liters / 1000.0).to_fixed(1)} m³" }
}

// In liters a second.
pub fn flow_text(flow: Flow) -> Text {
  liters = F64(flow) / 1000.0
  liters.to_fixed(if liters < 999.95 { 1 } else { 0 })
}

// This rounds down, so that a countdown never shows more time than there is.
pub fn duration_text(length: Duration) -> Text {
  seconds = length.seconds()
  if length < 1m { return "{seconds}s" }
  if length < 1h { return "{seconds / 60}m {(seconds % 60).zero_pad(2)}s" }
  if length < 48h {
    return "{seconds / 3600}h {(seconds / 60 % 60).zero_pad(2)}m"
  }

  "{length / 24h} days"
}

pub fn clock_text(moment: Moment) -> Text { "{time.time_of_day(moment.round_down(1s))}" }

expect level_text(2346) == "2.35 m"
expect volume_text(420_000) == "420 L" and volume_text(12_340_000) == "12.3 m³"
expect flow_text(18_240) == "18.2" and flow_text(2_500_400) == "2500"
expect duration_text(59_999ms) == "59s" and duration_text(3599s) == "59m 59s"
expect duration_text(3719s) == "1h 01m" and duration_text(80h) == "3 days"
expect clock_text(Moment.from_ms(3_660_900)) == "01:01:00"

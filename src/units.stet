// The program counts in whole millimeters and milliliters. People read and write meters and liters.

pub const max_level = 100_000

pub type Level = Int where 0 <= it <= max_level  // millimeters above the pit's floor
pub type Volume = Int                            // milliliters
pub type Flow = Int                              // milliliters a second

// With three places, the `units` of meters are millimeters, and those of liters are milliliters.
pub type Thousandths = Decimal(3)

pub fn level_text(level: Level) -> Text { "{(F64(level) / 1000.0).to_fixed(2)} m" }

pub fn volume_text(volume: Volume) -> Text {
  liters = F64(volume) / 1000.0
  if liters < 999.5 { "{liters.to_fixed(0)} L" } else { "{(liters / 1000.0).to_fixed(1)} m³" }
}

expect level_text(2346) == "2.35 m"
expect volume_text(420_000) == "420 L" and volume_text(12_340_000) == "12.3 m³"

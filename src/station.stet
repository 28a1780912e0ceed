// What the engineer says about a station, and reading it from a JSON file.
import json { Json }
import ./pit { Pit, Section }
import ./rising_main { Share }
import ./units { Flow, Level, Thousandths, Volume }

type Meters = Thousandths where 0 < it <= 100
type LitersPerSecond = Thousandths where 0 < it <= 1_000_000
type Seconds = Int where 1 <= it <= 3600
pub type OutlookSeconds = Int where 60 <= it <= 7200

// A log has these columns, and one that's named after each pump.
pub const time_column = "time"
pub const level_column = "level_m"

data PumpEntry { name: Text, design_lps: LitersPerSecond }

data StationFile {
  name: Text,
  pit: List<Section>,
  overflow_m: Meters,
  high_level_m: Meters,
  storm_inflow_lps: LitersPerSecond,
  pumps: List<PumpEntry>,
  together_percent: List<Share>? = none,
  settle_seconds: Seconds = 30,
  max_gap_seconds: Seconds = 120,
  climb_seconds: OutlookSeconds = 1200,
  warn_seconds: OutlookSeconds = 600,
}

StationFile is Json { null_is_none = false }

pub type DesignFlow = Int where 1 <= it <= 1_000_000_000

pub data Pump { name: Text, design: DesignFlow }

pub data Station {
  name: Text,
  pit: Pit,
  overflow: Level,
  high_level: Level,
  storm_inflow: Flow,
  pumps: List<Pump>,
  shares: List<Share>,  // one for each number of pumps, from two up
  settle: Duration,  // how long the flow is disturbed after a pump starts or stops
  max_gap: Duration,  // the longest silence in which no pump could start and stop unseen
  climb_seconds: OutlookSeconds,  // how long a climbing inflow is taken to go on growing
  warn_seconds: OutlookSeconds,  // any less time with every pump on raises the warning
} where high_level < overflow <= pit.depth() and shares.size == pumps.size - 1

pub data Invalid { reason: Text }

pub fn Station.parse(source: [u8]) -> Station {
  file = json.decode_strict<StationFile>(source) catch e { fail Invalid { reason: "{e}" } }
  shape = Pit.new(file.pit) catch pit.TooDeep(_) {
    fail Invalid { reason: "the pit is more than 100 m deep" }
  }

  if file.overflow_m.units > shape.depth() {
    fail Invalid { reason: "the pit's sections have to reach up to overflow_m" }
  }

  if file.high_level_m >= file.overflow_m {
    fail Invalid { reason: "high_level_m has to be below overflow_m" }
  }

  check_pump_names(file.pumps)
  share_count = file.pumps.size - 1
  shares: List<Share> = file.together_percent else List.filled(share_count, 100)
  if shares.size != share_count {
    fail Invalid { reason: "together_percent has to have one entry fewer than there are pumps" }
  }

  Station {
    name: file.name,
    pit: shape,
    overflow: file.overflow_m.units,
    high_level: file.high_level_m.units,
    storm_inflow: file.storm_inflow_lps.units,
    pumps: file.pumps.map(entry => Pump { name: entry.name, design: entry.design_lps.units }),
    shares,
    settle: 1s * file.settle_seconds,
    max_gap: 1s * file.max_gap_seconds,
    climb_seconds: file.climb_seconds,
    warn_seconds: file.warn_seconds,
  }
}

fn check_pump_names(pumps: [PumpEntry]) {
  if pumps.is_empty() { fail Invalid { reason: "there has to be at least one pump" } }
  var names = Set<Text>()
  for pump in pumps {
    if pump.name.is_blank() { fail Invalid { reason: "every pump needs a name" } }
    if pump.name != pump.name.trim() or pump.name == time_column or pump.name == level_column {
      fail Invalid { reason: "a log's column can't be named for the pump \"{pump.name}\"" }
    }

    if names.has(pump.name) { fail Invalid { reason: "two pumps are named {pump.name}" } }
    names.add(pump.name)
  }
}

const sample_source: [u8] = embed "../examples/station.json"

pub fn Station.sample() -> Station {
  Station.parse(sample_source) catch e { panic("the sample station is invalid: {e.reason}") }
}

// How much more the pit can take before it overflows.
pub fn Station.room(self, level: Level) -> Volume {
  claim result == if level >= @overflow { 0 } else { @pit.layers[level..@overflow].sum() }

  if level >= @overflow { 0 } else { @pit.volume_between(level, @overflow) }
}

pub fn Station.names(self, pumps: [Size]) -> Text {
  pumps.map(pump => @pumps[pump].name).join(", ")
}

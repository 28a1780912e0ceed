// The stations that tests are set at. Vary one as in `Setup { ..twin, warn_seconds: 1200 }`.
//
// Their pumps are P1, P2 and P3. Their pits are 10 m² at every depth, so a millimeter is 10 L and
// tests can do their sums by hand.
import json { Json }
import ../pit { Rectangular, Section }
import ../station { Station }
import ../units { Thousandths }

pub const p1: Size = 0
pub const p2: Size = 1
pub const p3: Size = 2

pub data PumpSetup { name: Text, design_lps: Thousandths }

// A station's file. A field that's none is left out of it.
pub data Setup {
  name: Text = "Test",
  pit: List<Section> = tank(2, 5, height_m: 5),
  overflow_m: Thousandths = 4.2,
  high_level_m: Thousandths = 2.6,
  storm_inflow_lps: Thousandths = 50,
  pumps: List<PumpSetup>,
  together_percent: List<Int>? = none,
  settle_seconds: Int? = none,
  max_gap_seconds: Int? = none,
  climb_seconds: Int? = none,
  warn_seconds: Int? = none,
}

Setup is Json

pub const twin = Setup { pumps: pumps_of([60, 60]) }
pub const trio = Setup { pumps: pumps_of([60, 60, 80]) }

// It has the room for long runs without a storm.
pub const deep = Setup {
  pit: tank(2, 5, height_m: 12),
  overflow_m: 10,
  high_level_m: 8,
  storm_inflow_lps: 100,
  pumps: pumps_of([60, 80]),
}

pub fn tank(width_m: Thousandths, length_m: Thousandths, height_m: Thousandths) -> List<Section> {
  [:rectangular(Rectangular { height_m, width_m, length_m })]
}

pub fn pumps_of(designs_lps: [Thousandths]) -> List<PumpSetup> {
  List.filled_by(designs_lps.size, at => PumpSetup {
    name: "P{at + 1}",
    design_lps: designs_lps[at],
  })
}

pub fn Setup.with_name(self, pump: Size, name: Str) -> Setup {
  var renamed = copy self
  renamed.pumps[pump].name = name
  renamed
}

pub fn Setup.source(self) -> Text { json.encode(self) }

// The file with one more field, whose JSON needn't be of the right type.
pub fn Setup.source_with(self, field: Str, value: Str) -> Text {
  "\{\"{field}\":{value},{@source().trim_prefix("\{")}"
}

pub fn Setup.station(self) -> Station {
  Station.parse(@source()) catch e { panic("the station is invalid: {e.reason}") }
}

import ./legs { twin_with }

// Returns why the sample is refused once a part of it is replaced.
fn refusal(part: Str, replacement: Str) -> Text {
  _ = Station.parse(sample_source.replace(part, replacement)) catch e { return e.reason }
  "accepted"
}

test "the sample is read in millimeters and milliliters" {
  station = Station.sample()
  expect station.pit.depth() == 4500 and station.overflow == 4200 and station.high_level == 2600
  expect station.storm_inflow == 50_000
  expect station.pumps[2] == Pump { name: "P3", design: 80_000 }
}

test "the room ends at the overflow, and not at the top" {
  station = Station.sample()
  expect station.room(3700) == 10_000_000
  expect station.room(4200) == 0 and station.room(9000) == 0
}

test "levels have to fit the pit" {
  expect refusal("4.2", "4.5") == "accepted"
  expect refusal("4.2", "4.501") == "the pit's sections have to reach up to overflow_m"
  expect refusal("2.6", "4.2") == "high_level_m has to be below overflow_m"
  expect refusal("1.5", "99") == "the pit is more than 100 m deep"
}

test "pumps need names of their own" {
  expect refusal("P2", "P1") == "two pumps are named P1"
  expect refusal("P2", " ") == "every pump needs a name"
  expect refusal("P2", each("time", "level_m", "P2 ")).contains("a log's column can't be named")
}

test "a misspelled size isn't taken for a straight wall" {
  expect refusal("top_diameter_m", "top_diameter").contains("top_diameter")
}

test "a number that's out of range is named" {
  expect refusal("80", "0").contains("pumps[2].design_lps")
  expect refusal("5.0", "-5.0").contains("width_m")
}

test "a time to look ahead is a whole number from 60 to 7200" {
  field = each("climb_seconds", "warn_seconds")
  value = each("60", "7200", "59", "7201", "90.5", "-600", `"600"`, "null", "true", "1e30")
  reason = {
    _ = Station.parse(twin_with(field, value))
    "accepted"
  } catch e {
    e.reason
  }

  expect reason.contains(if value is "60" | "7200" { "accepted" } else { field })
}

import ./legs { trio_sharing, trio_source, twin_source, twin_with }

// Returns why the sample is refused once a part of it is replaced.
fn refusal(part: Str, replacement: Str) -> Text {
  _ = Station.parse(sample_source.replace(part, replacement)) catch e { return e.reason }
  "accepted"
}

test "the sample is read in millimeters and milliliters" {
  station = Station.sample()
  expect station.pit.depth() == 4500 and station.overflow == 4200 and station.high_level == 2600
  expect station.storm_inflow == 50_000
  expect station.pumps[2] == Pump { name: "P3", design: 80_000 }
}

test "the room ends at the overflow, and not at the top" {
  station = Station.sample()
  expect station.room(3700) == 10_000_000
  expect station.room(4200) == 0 and station.room(9000) == 0
}

test "levels have to fit the pit" {
  expect refusal("4.2", "4.5") == "accepted"
  expect refusal("4.2", "4.501") == "the pit's sections have to reach up to overflow_m"
  expect refusal("2.6", "4.2") == "high_level_m has to be below overflow_m"
  expect refusal("1.5", "99") == "the pit is more than 100 m deep"
}

test "pumps need names of their own" {
  expect refusal("P2", "P1") == "two pumps are named P1"
  expect refusal("P2", " ") == "every pump needs a name"
  expect refusal("P2", each("time", "level_m", "P2 ")).contains("a log's column can't be named")
}

test "a misspelled size isn't taken for a straight wall" {
  expect refusal("top_diameter_m", "top_diameter").contains("top_diameter")
}

test "a number that's out of range is named" {
  expect refusal("80", "0").contains("pumps[2].design_lps")
  expect refusal("5.0", "-5.0").contains("width_m")
}

test "a time to look ahead is a whole number from 60 to 7200" {
  field = each("climb_seconds", "warn_seconds")
  value = each("60", "7200", "59", "7201", "90.5", "-600", `"600"`, "null", "true", "1e30")
  reason = {
    _ = Station.parse(twin_with(field, value))
    "accepted"
  } catch e {
    e.reason
  }

  expect reason.contains(if value is "60" | "7200" { "accepted" } else { field })
}

test "the shares are read in order, and are all 100 if there are none" {
  expect Station.parse(trio_sharing("[100, 1]")).shares == [100, 1]
  expect Station.parse(trio_source).shares == [100, 100]
}

test "a station with one pump has no shares" {
  lone = twin_source.replace(`, { "name": "P2", "design_lps": 60 }`, "")
  with_field = lone.replace(`"pumps"`, `"together_percent": [], "pumps"`)
  expect Station.parse(each(lone, with_field)).shares.is_empty()
  expect Station.parse(with_field.replace("[]", "[85]")) fails Invalid { .. }
}

test "shares that are too few or aren't a list of numbers are refused by name" {
  shares = each("[]", "null", "85", "[85, null]", `[85, "70"]`, "[85, -70]", "[85, 1e30]")
  reason = refusal(`"pumps"`, "\"together_percent\": {shares}, \"pumps\"")
  expect reason.contains("together_percent")
}

test "a null size at a section's top is a straight wall" {
  expect refusal(`"top_diameter_m": 3.6`, `"top_diameter_m": null`) == "accepted"
}

import ./kit/stations { Setup, p2, pumps_of, tank, trio, twin }

// Returns why a station's file is refused.
fn refusal(source: [u8]) -> Text {
  _ = Station.parse(source) catch e { return e.reason }
  "accepted"
}

test "the sample is read in millimeters and milliliters" {
  station = Station.sample()
  expect station.pit.depth() == 4500 and station.overflow == 4200 and station.high_level == 2600
  expect station.storm_inflow == 50_000
  expect station.pumps[2] == Pump { name: "P3", design: 80_000 }
}

test "the room ends at the overflow, and not at the top" {
  station = Station.sample()
  expect station.room(3700) == 10_000_000
  expect station.room(4200) == 0 and station.room(9000) == 0
}

test "levels have to fit the pit" {
  expect refusal(Setup { ..twin, overflow_m: 5 }.source()) == "accepted"
  expect refusal(Setup { ..twin, overflow_m: 5.001 }.source())
    == "the pit's sections have to reach up to overflow_m"
  expect refusal(Setup { ..twin, high_level_m: 4.2 }.source())
    == "high_level_m has to be below overflow_m"
  expect refusal(Setup { ..twin, pit: twin.pit + tank(2, 5, height_m: 99) }.source())
    == "the pit is more than 100 m deep"
}

test "pumps need names of their own" {
  expect refusal(trio.with_name(p2, "P1").source()) == "two pumps are named P1"
  expect refusal(trio.with_name(p2, " ").source()) == "every pump needs a name"
  name = each("time", "level_m", "P2 ")
  expect refusal(trio.with_name(p2, name).source()).contains("a log's column can't be named")
}

test "a misspelled size isn't taken for a straight wall" {
  expect refusal(sample_source.replace("top_diameter_m", "top_diameter")).contains("top_diameter")
}

test "a number that's out of range is named" {
  expect refusal(Setup { pumps: pumps_of([60, 60, 0]) }.source()).contains("pumps[2].design_lps")
  expect refusal(sample_source.replace(`"width_m": 5.0`, `"width_m": -5.0`)).contains("width_m")
}

test "a time to look ahead is a whole number from 60 to 7200" {
  field = each("climb_seconds", "warn_seconds")
  value = each("60", "7200", "59", "7201", "90.5", "-600", `"600"`, "null", "true", "1e30")
  reason = refusal(twin.source_with(field, value))
  expect reason.contains(if value is "60" | "7200" { "accepted" } else { field })
}

test "the shares are read in order, and are all 100 if there are none" {
  expect Station.parse(trio.source_with("together_percent", "[100, 1]")).shares == [100, 1]
  expect Station.parse(trio.source()).shares == [100, 100]
}

test "a station with one pump has no shares" {
  lone = Setup { pumps: pumps_of([60]) }
  expect Station.parse(each(lone.source(), lone.source_with("together_percent", "[]"))).shares
    .is_empty()
  expect Station.parse(lone.source_with("together_percent", "[85]")) fails Invalid { .. }
}

test "shares that are too few or aren't a list of numbers are refused by name" {
  shares = each("[]", "null", "85", "[85, null]", `[85, "70"]`, "[85, -70]", "[85, 1e30]")
  expect refusal(trio.source_with("together_percent", shares)).contains("together_percent")
}

test "a null size at a section's top is a straight wall" {
  source = sample_source.replace(`"top_diameter_m": 3.6`, `"top_diameter_m": null`)
  expect refusal(source) == "accepted"
}

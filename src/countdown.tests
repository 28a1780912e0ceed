type Liters = Int where 0 <= it <= 40_000

type RiseLps = Int where -300 <= it <= 300

type Pace = Int where 1 <= it <= 60_000

// Fills the pit a tenth of a second at a time, and returns the time at which it spills.
fn slow_countdown(room: F64, rise: F64, growth: Growth) -> F64? {
  var left = room, flow = rise
  gain = F64(growth.per_minute) / 600.0
  for tenth in 0..growth.seconds * 10 {
    left -= max(flow + gain / 2.0, 0.0) / 10.0
    flow += gain
    if left < 0.0 { return F64(tenth) / 10.0 }
  }

  if flow < 0.001 { none } else { F64(growth.seconds) + left / flow }
}

test "a climbing countdown agrees with filling the pit bit by bit" (
  liters: Liters,
  rise_lps: RiseLps,
  per_minute: Pace,
  seconds: OutlookSeconds,
) {
  (room, rise, growth) = (1000 * liters, 1000 * rise_lps, Growth { per_minute, seconds })
  spills = slow_countdown(F64(room), F64(rise), growth)
  match climbing_countdown(room, rise, growth) {
    :holding => expect spills is none
    :overflow_in(found) =>
      expect spills is some(time) and time * 0.9999 - 1.1 <= F64(found) <= time * 1.0001 + 0.1
  }
}

test "pumps that keep up to the very end are holding" {
  growth = Growth { per_minute: 6000, seconds: 200 }
  expect climbing_countdown(1000, -20_000, growth) == :holding
  expect climbing_countdown(1000, -19_999, growth) == :overflow_in(1199)
}

import ./kit/logs { blocked, fill, leg, log_of, run }
import ./kit/monitors { played }
import ./kit/rig { Rig }
import ./kit/stations { p1, p2 }

// Whether P1 is flagged for a start after which the water rises at this rate. Its design flow
// is 60 L/s.
fn Rig.is_flagged_at(edit self, rise: Int) -> Bool {
  @run([p1], rise, 3m)
  @monitor.judge.struggling.has(p1)
}

fn filled() -> Rig {
  var rig = Rig.new()
  rig.fill(20)
  rig
}

test "a pump struggles if it slows the rise by less than half its design flow" {
  var rig = filled()
  rise = each(-12, -10, -8, 20)
  expect rig.is_flagged_at(rise) == (rise > -10)
}

test "a rise that quickens by more than 15% of the design flow is put down to the inflow" {
  var rig = filled()
  rise = each(28, 30, 130)
  expect rig.is_flagged_at(rise) == (rise == 28)
}

test "inflow that jumps by the pump's own flow, before or after the start, isn't a blockage" {
  var rig = filled()
  is_before = each(false, true)
  distance = 5s * each(1..=24)
  if is_before { rig.fill(80, distance) } else { rig.run([p1], -40, distance) }
  expect not rig.is_flagged_at(20)
}

test "a start that doesn't tell leaves STRUGGLING as it was" {
  var rig = filled()
  expect rig.is_flagged_at(20)
  rig.fill(20)
  expect rig.is_flagged_at(130)
}

test "a pump that fills its pipe quickly at the start still clears its flag" {
  var rig = filled()
  expect rig.is_flagged_at(20)
  rig.fill(20)
  rig.run([p1], -80, 15s)
  expect not rig.is_flagged_at(-40)
}

test "inflow that was already climbing is supposed to have carried on" {
  var rig = filled()
  climb = each(0, 1)
  for step in 0..24 { rig.fill(20 + climb * step / 2, 5s) }
  expect rig.is_flagged_at(each(2, 4)) == (climb == 0)
}

test "a blockage is found even if the next pump starts a minute later" {
  var rig = filled()
  rig.run([p1], 20, 1m)
  rig.run([p1, p2], -60, 5s)
  expect rig.monitor.judge.struggling.keys() == [p1]
}

test "a filling that's too short to show a steady inflow flags nothing" {
  var rig = Rig.new()
  length = each(70s, 75s)
  rig.fill(20, length)
  expect rig.is_flagged_at(20) == (length == 75s)
}

test "a blockage is found though every reading is 12 mm out" {
  var log = log_of([fill, blocked])
  for at, edit reading in log {
    reading.level += if at % 2 == 0 { -12 } else { 12 }
  }

  expect played(log).judge.struggling.keys() == [p2]
}

test "noise doesn't let an unsteady start clear STRUGGLING" {
  // The inflow eases by 10 L/s in the middle of the second start's first window.
  var log = log_of([fill, blocked, fill, leg([p2], -30, 90s), leg([p2], -40, 110s)])
  for at, edit reading in log {
    reading.level += if at % 2 == 0 { -12 } else { 12 }
  }

  expect played(log).judge.struggling.keys() == [p2]
}

test "another pump's good start doesn't clear STRUGGLING" {
  monitor = played(log_of([fill, blocked, leg([p1, p2], -40, 300s), fill, run, fill]))
  expect monitor.judge.ratings[p1].flow() == 60_000 and monitor.judge.ratings[p1].health() == :good
  expect not monitor.judge.is_flagged(p1) and monitor.judge.struggling.keys() == [p2]
}

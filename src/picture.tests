import ./kit/rig { Rig }
import ./kit/stations { p1, p2 }
import ./reading { Reading }
import ./station { Station }

fn drawn(shown: Monitor, beat: Int = 0, size: (Int, Int) = (26, 15)) -> Text {
  var frame = Frame.new(size)
  draw(edit frame, shown, beat)
  frame.text()
}

fn sample_at(level: Level) -> Monitor {
  var shown = Monitor.new(Station.sample())
  shown.record(Reading { time: Moment.epoch(), level, running: [1] })
  shown
}

test "the pit is drawn to its shape, with the water at its level" {
  expect drawn(sample_at(1700)).lines() == [
    "       ╔═▸╦═▸╦═▸══▸══▸══▸═",
    "  ▒╌╌╌╌║╌╌║╌╌║╌╌╌╌▒ spill",
    "  ▒    ║  ║  ║    ▒",
    "═════  ║  ▲  ║    ▒",
    "  ▒    ║  ║  ║    ▒",
    "  ▒▒▒  ║  ║  ║  ▒▒▒",
    "  ▒▒▒╌╌║╌╌▲╌╌║╌╌▒▒▒ high",
    "  ▒▒▒  ║  ║  ║  ▒▒▒",
    "  ▒▒▒▅▄║▅▅║▆▅║▄▄▒▒▒",
    "  ▒▒▒██║██▲██║██▒▒▒",
    "  ▒▒▒██║██║██║██▒▒▒",
    "  ▒▒▒▒█║██║██║█▒▒▒▒",
    "  ▒▒▒▒█○██◐██○█▒▒▒▒",
    "  ▒▒▒▒▒▒▒▒▒▒▒▒▒▒▒▒▒",
    "       P1 P2 P3",
  ]
}

test "only a running pump has water going up its pipe, and that moves" {
  var rig = Rig.new()
  rig.fill(20)
  expect not drawn(rig.monitor).contains("▲")
  rig.run([p2], -60, 5s)
  expect drawn(rig.monitor).contains("▲") and drawn(rig.monitor, 0) != drawn(rig.monitor, 1)
}

test "water goes down the pipe of a pump with runback, just after it stops" {
  var rig = Rig.new()
  rig.fill(20)
  rig.run([p1], -40, 3m)
  rig.fill(60, 25s)
  rig.fill(20)
  expect not drawn(rig.monitor).contains("▼")
  rig.run([p1], -40, 3m)
  rig.fill(60, 10s)
  expect drawn(rig.monitor).contains("▼")
}

test "any level can be drawn at any size" (level: Level, columns: u8, rows: u8, beat: u16) {
  screen = drawn(sample_at(level), beat, (Int(columns), Int(rows)))
  if columns >= 22 and rows >= 6 {
    expect screen.contains("▌") or screen.contains("▖") or level < 4200
  }
}

// What the screen says about each pump's rating and flags.
import ./kit/rig { Rig }
import ./kit/screens { has_line, screen_of }
import ./kit/stations { p1, p2 }

test "a pump shows no figure until it has been rated" {
  var rig = Rig.new()
  rig.cycle(p1, 57)
  rig.run([p2], -60, 5s)
  expect has_line(screen_of(rig.monitor), ["P1 ", "off", "57.0  95", "good"])
  expect has_line(screen_of(rig.monitor), ["P2 ", "ON", "-   -", "not rated"])
  expect screen_of(rig.monitor).contains("P1 ran alone and moved 57.0 L/s")
}

test "a pump that loses strength is flagged on the screen" {
  var rig = Rig.new()
  for output in [60, 60, 60, 52, 52] { rig.cycle(p1, output) }
  expect has_line(screen_of(rig.monitor), ["P1 ", "WEAKENING"])
    and screen_of(rig.monitor).contains("P1 is weakening")
  for output in [44, 44] { rig.cycle(p1, output) }
  expect has_line(screen_of(rig.monitor), ["P1 ", "WEAK "])
    and screen_of(rig.monitor).contains("1 flagged")
}

test "runback and a struggling start are shown together" {
  var rig = Rig.new()
  rig.fill(20)
  rig.run([p2], 10, 3m)
  rig.fill(60, 25s)
  rig.fill(20)
  expect has_line(screen_of(rig.monitor), ["P2 ", "STRUGGLING, RUNBACK"])
  expect screen_of(rig.monitor).contains("800 L ran back after P2 stopped")
}

test "each kind of flag is counted, in case its pump is scrolled out of sight" {
  var rig = Rig.new()
  rig.fill(20)
  expect not screen_of(rig.monitor).contains("flagged")
  match each(0..3) {
    0 => for output in [60, 60, 60, 52, 52] { rig.cycle(p1, output) }
    1 => rig.run([p1], 20, 3m)
    else => {
      rig.run([p1], -40, 3m)
      rig.fill(60, 25s)
      rig.fill(20)
    }
  }

  expect screen_of(rig.monitor).contains("1 flagged")
}

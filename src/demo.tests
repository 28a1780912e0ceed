// The demo, and what each key does.
import extra/term_ui as ui
import ./app { App }
import ./kit/screens { has_line, render, warning }
import ./kit/stations { PumpSetup, Setup, deep }
import ./simulation { Simulation }
import ./view

data Demo { state: App, session: ui.Session }

fn Demo.new() -> Demo {
  Demo { state: App.demo(Moment.from_seconds(1_800_000_000)), session: ui.Session.new((80, 24)) }
}

// Types the keys, lets some real time pass, and returns the screen.
fn Demo.press(edit self, keys: Str, wait: Duration = 0s) -> Text {
  @session.send_keys(keys)
  var screen = render(edit @session, edit @state)
  for _ in 0..wait / view.tick {
    @session.advance(view.tick)
    screen = render(edit @session, edit @state)
  }

  screen
}

test "the demo opens with a worn pump and a bad valve already found" {
  var demo = Demo.new()
  screen = demo.press("")
  expect has_line(screen, ["P2", "WEAKENING"]) and has_line(screen, ["P3", "good, RUNBACK"])
}

test "Tab lets the arrows scroll what has been noticed" {
  var demo = Demo.new()
  expect not demo.press("").contains("P2 is weakening")
  var is_found = false
  _ = demo.press("\t")
  for _ in 0..20 {
    if demo.press("\x1b[B").contains("P2 is weakening") { is_found = true }
  }

  expect is_found and demo.state.selected == 0
}

test "the demo can be paused and sped up" {
  var demo = Demo.new()
  expect demo.press("", 1s).contains("08:00:30 UTC  DEMO 30×")
  expect demo.press(" ", 1s).contains("08:00:30 UTC  DEMO paused")
  expect demo.press(" +", 1s).contains("08:02:10 UTC  DEMO 100×")
}

test "each press of w wears the demo's pump further, until it's renewed" {
  var demo = Demo.new()
  for output in ["51.0", "42.0", "33.0", "24.0", "15.0", "60.0"] {
    expect demo.press("w").contains("P1 moves {output} L/s")
  }
}

test "wear and a repair are found in the cycles that follow" {
  var demo = Demo.new()
  expect demo.press("ww").contains("P1 moves 42.0 L/s")
  screen = demo.press("\x1b[B\x1b[Bv++++", 2s)
  expect has_line(screen, ["P1", "WEAK "]) and not screen.contains("RUNBACK")
}

test "the demo's storm overflows only if a pump trips" {
  var demo = Demo.new()
  keys = each("s++", "st++")
  expect demo.press(keys, 3s).contains("STORM")
  _ = demo.press("", 9s)
  overflowed = demo.state.monitor.journal.entries.any(entry => entry.event is :overflowed)
  expect overflowed == keys.contains("t")
}

test "the demo's storm climbs, and is warned of before a tripped pump lets it overflow" {
  var demo = Demo.new(), screen = demo.press("st+")
  while not screen.contains(warning) {
    expect not screen.contains("OVERFLOWING")
    screen = demo.press("", view.tick)
  }

  expect screen.contains("Inflow: climbing") and screen.contains("if it keeps climbing")
}

test "no keys or clicks lose the selected pump" (choices: [u8; 12]) {
  var demo = Demo.new()
  _ = demo.press("")
  for choice in choices {
    events = demo.session.active_events()
    demo.session.send_event(events[choice % events.size])
    _ = demo.press("", view.tick)
    expect demo.state.selected < 3
  }
}

test "a station with more pumps than fit scrolls to the last" {
  many = List.filled_by(200, number => PumpSetup { name: "No. {number}", design_lps: 1 })
  crowded = Setup { ..deep, pumps: many + deep.pumps }.station()
  plant = Simulation.new(crowded, Moment.epoch(), 0)
  var demo = Demo {
    state: App.new(crowded, :demo(plant), plant.time),
    session: ui.Session.new((80, 24)),
  }

  expect demo.press("").contains("No. 0")
  expect demo.press("\x1b[F").contains("No. 199")
}

// Renders a monitor's screen without a terminal, and reads parts of it back.
import extra/term_ui as ui
import ../app { App }
import ../monitor { Monitor }
import ../reading { Reading }
import ../simulation { Simulation }
import ../station { Station }
import ../view
import ./monitors { played }
import ./stations { Setup }

pub const warning = "EVERY PUMP MAY NOT BE ENOUGH"

pub const not_moving = "LEVEL NOT MOVING"

// A window that's tall enough for the list of what has been noticed.
pub const tall = (80, 40)

pub const smallest = (52, 21)

pub fn render(edit session: ui.Session, edit state: App) -> Text {
  session.render((edit provider) => with ui.View = edit provider { view.show(edit state) }).text()
}

// The screen this long after the monitor's last reading.
pub fn screen_of(monitor: Monitor, age: Duration = 0s, size: (Int, Int) = (80, 24)) -> Text {
  time = monitor.last?.time else Moment.epoch()
  plant = Simulation.new(Station.sample(), time, 0)
  var state = App { monitor, source: :demo(plant), now: time + age }
  var session = ui.Session.new(size)
  render(edit session, edit state)
}

// Whether one line has all of these.
pub fn has_line(screen: Str, parts: [Str]) -> Bool {
  screen.lines().any(line => parts.all(part => line.contains(part)))
}

// What the screen should say for a time of under two days.
pub fn countdown_text(seconds: Int) -> Text {
  (hours, minutes) = (seconds / 3600, seconds % 3600 / 60)
  if seconds < 1 { return "due now" }
  if hours > 0 { return " {hours}h {minutes.zero_pad(2)}m" }
  if minutes > 0 { " {minutes}m {(seconds % 60).zero_pad(2)}s" } else { " {seconds}s" }
}

// What the three rows say after their titles, with single spaces.
pub fn countdown_rows(screen: Str) -> List<Text> {
  lines = screen.lines()
  top = lines.find_where(line => line.contains("if it keeps climbing")) else panic("no heading")
  lines[top + 1..top + 4].map(line => {
    row = line.trim_suffix("│").split_text("│").last() else panic("there's a row")
    figures =
      row.cut(')').1 else row.trim_prefix("As things stand").trim_prefix("With every pump on")
    figures.words().list().join(" ")
  })
}

// The inflow and the three rows, at the end of a log.
pub fn inflow_and_rows(log: [Reading], setup: Setup) -> Text {
  screen = screen_of(played(log, setup))
  line = screen.lines().first_where(line => line.contains(" L/s ") and not line.contains("Inflow"))
  (before, _) = (line else panic("no inflow")).cut_text(" L/s")
  inflow = before.split_text("│").last() else panic("there's a figure")
  "{inflow}: {countdown_rows(screen).join(", ")}"
}

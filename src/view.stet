// The layout of the screen, and what each key does.
import time
import extra/term_ui as ui
import ./app { App }
import ./findings
import ./monitor { Monitor }
import ./outlook
import ./palette { danger, strong }
import ./units { clock_text, duration_text }

pub const tick = 100ms

// Any smaller, and a figure could be shown without what it rests on.
const min_columns = 52
const min_rows = 18

pub fn show(edit app: App) {
  if ui.every("tick", tick) { app.tick(tick) }
  if ui.is_pressed(:char('q'), help: "quit") { ui.quit() }

  ui.with_size((columns, rows) => {
    if columns < min_columns or rows < min_rows {
      return ui.text("The window has to be at least {min_columns} by {min_rows}.")
    }

    header(app)
    silence_warning(app.monitor, app.now)
    outlook.inflow_panel(app.monitor)
    outlook.overflow_panel(app.monitor, app.now)
    app.selected = findings.pumps_panel(app.monitor, app.selected, max(rows - 17, 5))
    if rows >= 21 { findings.journal_panel(app.monitor, app.now) } else { ui.spacer() }
    ui.key_help()
  })
}

fn header(app: App) {
  ui.row(gap: 2, padding: (1, 0), () => {
    ui.label(app.monitor.station.name, style: strong, width: :fill)
    ui.label("{time.date(app.now)} {clock_text(app.now)} UTC")
  })
}

fn silence_warning(monitor: Monitor, now: Moment) {
  last = monitor.last else return ui.label(" NO READINGS YET", style: danger)
  if monitor.is_current(now) { return }
  distance = duration_text((now - last.time).abs())
  warning = if last.time < now {
    " NOT CURRENT: the last reading is {distance} old"
  } else {
    " CHECK THE CLOCK: readings are {distance} ahead"
  }

  ui.label(warning, style: danger)
}

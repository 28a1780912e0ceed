// The layout of the screen, and what each key does.
import time
import extra/term_ui as ui
import ./app { App }
import ./findings
import ./monitor { Monitor }
import ./outlook
import ./pace { Pace }
import ./palette { alarm, caution, danger, muted, strong }
import ./picture
import ./playback { Playback }
import ./simulation { Simulation }
import ./units { clock_text, duration_text, flow_text, level_text, volume_text }

pub const tick = 100ms

// Any smaller, and a figure could be shown without what it rests on.
const min_columns = 52
const min_rows = 21

const min_picture_columns = 24

// From this width the two warnings share a row, which leaves one for what has been noticed.
const both_warnings_columns = 76

pub fn show(edit app: App) {
  if ui.every("tick", tick) { app.tick(tick, Clock.now()) }
  if ui.is_pressed(:char('q'), help: "quit") { ui.quit() }
  if app.source is not :live(_) { pace_keys(edit app.pace) }
  if edit app.source is :demo(plant) { demo_keys(edit plant, app.selected) }

  ui.with_size((columns, rows) => {
    if columns < min_columns or rows < min_rows {
      return ui.text("The window has to be at least {min_columns} by {min_rows}.")
    }

    header(app)
    if columns >= both_warnings_columns {
      ui.row(() => warnings(app.monitor, app.now))
    } else {
      warnings(app.monitor, app.now)
    }

    ui.row(height: :fill, children: () => {
      if columns >= min_columns + min_picture_columns {
        ui.column(width: :fixed(min(columns - min_columns, columns * 2 / 5)), children: () => {
          pit_panel(app.monitor, app.beat)
          if rows >= 24 { chart_panel(app.monitor, app.now, rows / 4) }
        })
      }

      ui.column(width: :fill, children: () => figures(edit app, rows))
    })

    match app.source {
      :demo(plant) => demo_truth(plant, app.selected, app.monitor.station.pumps[app.selected].name)
      :live(playback) | :replay(playback) => log_status(playback)
    }

    ui.key_help()
  })
}

fn figures(edit app: App, rows: Size) {
  outlook.inflow_panel(app.monitor)
  outlook.overflow_panel(app.monitor, app.now)
  app.selected = findings.pumps_panel(app.monitor, app.selected, max(rows - 18, 5))
  if rows < 22 { return }

  // A storm and its warnings may leave no room for a line inside the border.
  ui.with_size((_, rows_left) => if rows_left >= 3 { findings.journal_panel(app.monitor, app.now) })
}

fn pit_panel(monitor: Monitor, beat: Int) {
  var title = "Pit"
  if monitor.last is some(last) {
    title.add(" {level_text(last.level)}")
    if not monitor.is_spilling() {
      title.add(", {volume_text(monitor.station.pit.volume(last.level))}")
    }
  }

  ui.panel(
    title,
    height: :fill,
    () => ui.canvas((edit frame) => picture.draw(edit frame, monitor, beat)),
  )
}

fn chart_panel(monitor: Monitor, now: Moment, rows: Size) {
  ui.panel("Level, by the minute", height: :fixed(rows), () => {
    ui.canvas((edit frame) => monitor.chart.draw(edit frame, now, monitor.station.overflow))
  })
}

fn pace_keys(edit pace: Pace) {
  if ui.is_pressed(:char(' '), help: "pause") { pace.is_paused = not pace.is_paused }
  if ui.is_pressed(:char('+'), help: "faster") or ui.is_pressed(:char('=')) { pace.faster() }
  if ui.is_pressed(:char('-'), help: "slower") { pace.slower() }
}

fn demo_keys(edit plant: Simulation, selected: Size) {
  if ui.is_pressed(:char('s'), help: "storm") { plant.start_storm() }
  edit machine = plant.machines[selected]
  if ui.is_pressed(:char('w'), help: "wear") { machine.wear() }
  if ui.is_pressed(:char('v'), help: "valve") { machine.has_bad_valve = not machine.has_bad_valve }
  if ui.is_pressed(:char('t'), help: "trip") { machine.is_tripped = not machine.is_tripped }
}

// What the monitor isn't told, so that its deductions can be compared with the truth.
fn demo_truth(plant: Simulation, selected: Size, name: Str) {
  machine = plant.machines[selected]
  var truth = "Really: inflow {flow_text(plant.inflow())}"
  if plant.is_raining() { truth.add(" (rain)") }
  truth.add(", ↕ {name} moves {flow_text(plant.output(selected))} L/s")
  if machine.has_bad_valve { truth.add(", bad valve") }
  if machine.is_tripped { truth.add(", tripped") }
  ui.label(truth, style: muted)
}

fn log_status(playback: Playback) {
  if playback.failure is some(reason) {
    ui.label("Can't read the log: {reason}", style: danger)
  } else if playback.skipped is some(skipped) {
    count = skipped.count.with_noun("line", "lines")
    ui.label("Skipped {count}. Line {skipped.last_line}: {skipped.why.message()}", style: caution)
  } else {
    ui.label("{playback.readings.with_noun("reading", "readings")} so far", style: muted)
  }
}

fn header(app: App) {
  mode: Text = match app.source {
    :demo(_) => "DEMO {app.pace.label()}"
    :live(playback) => if playback.is_at_end { "LIVE" } else { "CATCHING UP" }
    :replay(playback) => if playback.is_at_end {
      "REPLAY ended"
    } else {
      "REPLAY {app.pace.label()}"
    }
  }

  ui.row(gap: 2, padding: (1, 0), () => {
    ui.label(app.monitor.station.name, style: strong, width: :fill)
    ui.label("{time.date(app.now)} {clock_text(app.now)} UTC")
    ui.label(mode, style: strong)
  })
}

fn warnings(monitor: Monitor, now: Moment) {
  if monitor.storm.warning is :up { ui.label(" EVERY PUMP MAY NOT BE ENOUGH ", style: alarm) }
  silence_warning(monitor, now)
}

fn silence_warning(monitor: Monitor, now: Moment) {
  last = monitor.last else return ui.label(" NO READINGS YET", style: danger)
  if monitor.is_current(now) { return }
  distance = duration_text((now - last.time).abs())
  warning = if last.time < now {
    " NOT CURRENT: the last reading is {distance} old"
  } else {
    " CHECK THE CLOCK: readings are {distance} ahead"
  }

  ui.label(warning, style: danger)
}

// The panels that say how each pump is doing, and what the monitor has noticed.
import time
import extra/term_ui as ui
import extra/tui { Run }
import ./journal { Event }
import ./monitor { Monitor }
import ./palette { caution, danger, good, muted, plain }
import ./rating { Rating }
import ./station { Station }
import ./units { clock_text, duration_text, flow_text, volume_text }

// Returns the pump that's selected. `max_rows` is for the whole panel, whose list scrolls.
pub fn pumps_panel(monitor: Monitor, selected: Size, max_rows: Size) -> Size {
  count = monitor.judge.ratings.size
  flagged =
    List.filled_by(count, pump => monitor.judge.is_flagged(pump)).count(is_flagged => is_flagged)
  columns = [
    ui.TableColumn { title: "Pump", width: :at_most(10) },
    ui.TableColumn { title: "", width: :fixed(3) },
    ui.TableColumn { title: "L/s", width: :fixed(5), align: :right },
    ui.TableColumn { title: "%", width: :fixed(3), align: :right },
    ui.TableColumn { title: "Trend", width: :weighted(1) },
    ui.TableColumn { title: "Condition", width: :fixed(19) },
  ]

  var chosen = selected
  title = if flagged == 0 { "Pump ratings" } else { "Pump ratings: {flagged} flagged" }
  ui.panel(title, height: :fixed(min(count + 3, max_rows)), () => {
    chosen = ui.table_list("pumps", columns, count, selected, (pump, column) => {
      pump_cell(monitor, pump, column)
    })
  })

  chosen
}

fn pump_cell(monitor: Monitor, pump: Size, column: Size) {
  rated = monitor.judge.ratings[pump]
  match column {
    0 => ui.label(monitor.station.pumps[pump].name)
    1 => if monitor.is_on(pump) {
      ui.label("ON", style: good)
    } else {
      ui.label("off", style: muted)
    }
    2 => ui.label(if rated.is_measured() { flow_text(rated.flow()) } else { "-" }, align: :right)
    3 => ui.label(if rated.is_measured() { "{rated.percent()}" } else { "-" }, align: :right)
    4 => trend_bars(rated)
    else => ui.styled_text(condition(monitor, pump), wraps: false)
  }
}

// The bars start at half of the design flow, or a loss that matters would be too small to see.
fn trend_bars(rated: Rating) {
  heights = rated.outputs.map(output => Size((output * 100 / rated.design - 50).clamp(5, 60)))
  ui.sparkline(heights, max_value: 60)
}

fn condition(monitor: Monitor, pump: Size) -> List<Run> {
  strength = match monitor.judge.ratings[pump].health() {
    _ if monitor.judge.struggling.has(pump) => Run { text: "STRUGGLING", style: danger }
    :unrated => Run { text: "not rated", style: muted }
    :good => Run { text: "good", style: good }
    :weakening => Run { text: "WEAKENING", style: caution }
    :weak => Run { text: "WEAK", style: danger }
  }

  if not monitor.judge.valves.runbacks.has(pump) { return [strength] }
  [strength, Run { text: ", " }, Run { text: "RUNBACK", style: caution }]
}

// The newest entry is at the top.
pub fn journal_panel(monitor: Monitor, now: Moment) {
  entries = monitor.journal.entries
  ui.panel("Noticed", height: :fill, () => {
    ui.scroll_list("journal", entries.size, at => {
      entry = entries[entries.size - 1 - at]
      when = if now - entry.time < 24h { clock_text(entry.time) } else { "{time.date(entry.time)}" }
      line: List<Run> = [
        Run { text: "{when} ", style: muted },
        describe(entry.event, monitor.station),
      ]

      ui.styled_text(line, wraps: false)
    })
  })
}

fn describe(event: Event, station: Station) -> Run {
  (text, style) = match event {
    :rated(pump, output) =>
      ("{station.names([pump])} ran alone and moved {flow_text(output)} L/s", plain)
    :too_brief(pump) => ("{station.names([pump])} not rated: the cycle was too short", muted)
    :unsteady(pump) => ("{station.names([pump])} not rated: the inflow changed", muted)
    :too_slow(pump) => ("{station.names([pump])} not rated: the level moves too slowly", muted)
    :ran_dry(pump) => ("{station.names([pump])} not rated: the pit was empty", muted)
    :repeated(pump) | :overlapped(pump) =>
      ("{station.names([pump])} not rated: the log repeats this time", muted)
    :damaged(pump) => ("{station.names([pump])} not rated: the log had a damaged line", muted)
    :shared_cycle => ("Pumps shared a cycle, so none is rated", muted)
    :flagged(pump, health) => ("{station.names([pump])} is {health.name}", caution)
    :struggled(pump) => ("{station.names([pump])} barely slowed the rise", danger)
    :ran_back(pumps, volume) =>
      ("{volume_text(volume)} ran back after {station.names(pumps)} stopped", caution)
    :storm_began => ("A storm began", danger)
    :storm_ended => ("The storm is over", good)
    :may_not_be_enough => ("Every pump may not be enough", danger)
    :gap(length) if length < 0s => ("The log's clock went back {duration_text(-length)}", caution)
    :gap(length) => ("There was no reading for {duration_text(length)}", caution)
    :overflowed => ("The pit overflowed", danger)
  }

  Run { text, style }
}

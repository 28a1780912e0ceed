// The panels that say how much water is coming in, and when the pit will overflow.
import extra/term_ui as ui
import extra/tui { Run }
import ./climb { Climb }
import ./countdown { TimeLeft }
import ./forecast { Forecast }
import ./inflow { Inflow }
import ./monitor { Monitor }
import ./palette { alarm, caution, danger, good, muted, plain, strong }
import ./reading { Reading, Running }
import ./station { Station }
import ./units { duration_text, flow_text, volume_text }

// A countdown under this is shown as a danger.
const soon = 30m

const climbing_heading = "if it keeps climbing ↓"

// The first column doesn't shift as the minutes pass, and an empty second one keeps it off the
// arrow.
const min_first_columns = 8
const min_second_columns = 3

// Two lines that say what an estimate rests on. They're short enough for the narrowest screen.
pub fn basis_note(estimate: Inflow, running: Running) -> (Str, Str) {
  claim (estimate.basis is :from_ratings or not running.is_empty())
    == result.1.contains("earlier pump ratings")

  match estimate.basis {
    :from_ratings =>
      ("It can't be measured separately just now,", "so it rests on earlier pump ratings.")
    :measured if running.is_empty() =>
      ("Measured from the rise of the water,", "with every pump off.")
    :measured =>
      ("Measured before the start. While pumps run,", "it rests on earlier pump ratings.")
  }
}

pub fn inflow_panel(monitor: Monitor) {
  ui.panel("Inflow: {climb_text(monitor.climb())}", height: :fixed(5), () => {
    (some(last), some(estimate)) = (monitor.last, monitor.gauge.inflow) else {
      ui.label("Not known", style: strong)
      if monitor.is_stuck() { ui.label(" LEVEL NOT MOVING ", style: alarm) }
      ui.text(
        if monitor.is_spilling() {
          "The water that spills can't be seen in the level."
        } else if monitor.is_stuck() {
          "The sensor may be stuck."
        } else {
          "Waiting for a run of steady readings."
        }
      )
      return
    }

    figure: List<Run> = [
      Run { text: "{flow_text(estimate.flow)} L/s", style: strong },
      Run { text: estimate_remark(monitor, estimate, last), style: muted },
    ]

    ui.styled_text(figure, wraps: false)
    (first, second) = basis_note(estimate, last.running)
    style = if estimate.basis is :measured and last.running.is_empty() { good } else { caution }
    ui.label(first, style: style)
    ui.label(second, style: style)
  })
}

table climb_text(climb: Climb?) -> Text {
  some(:climbing(change)) => "climbing {flow_text(change)} L/s a minute"
  some(:easing(change))   => "easing {flow_text(change)} L/s a minute"
  some(:steady)           => "steady"
  none                    => "trend not known"
}

fn estimate_remark(monitor: Monitor, estimate: Inflow, last: Reading) -> Text {
  var remark = ""
  if estimate.time < last.time {
    remark.add("  held for {duration_text(last.time - estimate.time)}")
  }

  unrated = last.running.filter(pump => not monitor.judge.ratings[pump].is_measured())
  if not unrated.is_empty() {
    remark.add("  design flow used for {monitor.station.names(unrated)}")
  }

  remark
}

pub fn overflow_panel(monitor: Monitor, now: Moment) {
  is_storm = monitor.is_storm()
  (title, rows, border_style) = if is_storm {
    ("STORM: time to overflow", 6, danger)
  } else {
    ("Overflow", 5, plain)
  }

  ui.panel(title, height: :fixed(rows), border_style: border_style, () => {
    last = monitor.last else return
    if monitor.is_spilling() { return ui.label("OVERFLOWING", style: danger) }
    room = "Room for {volume_text(monitor.station.room(last.level))} more."
    if not is_storm and monitor.gauge.inflow is not none { return ui.text("No storm. {room}") }
    found =
      monitor.forecast() else return ui.text("No countdown until the inflow is known.\n{room}")

    ui.with_size((columns, _) => countdown_table(monitor, found, now, columns))
  })
}

fn countdown_table(monitor: Monitor, found: Forecast, now: Moment, columns: Int) {
  first = countdown_cells(monitor, found, now)
  second = if monitor.climbing_forecast() is some(climbing) {
    countdown_cells(monitor, climbing, now)
  } else {
    List.filled(
      3,
      if monitor.climb() is none { countdown_cell(:not_known) } else { Run { text: "" } },
    )
  }

  first_columns = max(1 + widest(first.map(cell => cell.text)), min_first_columns)
  second_columns = max(1 + widest(second.map(cell => cell.text)), min_second_columns)
  max_title = columns - first_columns - second_columns
  titles = [
    "As things stand",
    lost_title(found.lost, monitor, max_title),
    every_pump_title(found.left_out, monitor.station, max_title),
  ]

  // As far as the titles allow, the first column keeps clear of the second's heading.
  clear = columns - first_columns - tui.display_width(climbing_heading)
  title_columns = min(max(widest(titles), clear), max_title)
  ui.label(climbing_heading, align: :right)
  for row, title in titles {
    ui.row(() => {
      ui.label(title, width: :fixed(title_columns))
      ui.label(
        first[row].text,
        style: first[row].style,
        align: :right,
        width: :fixed(first_columns),
      )
      ui.label(second[row].text, style: second[row].style, align: :right, width: :fill)
    })
  }
}

fn widest(texts: [Text]) -> Size { texts.map(text => tui.display_width(text)).max() else 0 }

// The first wording that fits in so many columns, or else the last.
fn fitting(wordings: [Text], columns: Int) -> Text {
  wordings.first_where(text => tui.display_width(text) <= columns) else wordings[wordings.size - 1]
}

fn lost_title(lost: Size?, monitor: Monitor, columns: Int) -> Text {
  name: Text = match lost {
    some(pump) => monitor.station.pumps[pump].name
    none if monitor.last is some(last) and not last.running.is_empty() => "none counts"
    none => "none is on"
  }

  fitting(["With one pump lost ({name})", "One pump lost ({name})"], columns)
}

// It names the pumps that are left out if that fits, and otherwise counts them.
fn every_pump_title(left_out: [Size], station: Station, columns: Int) -> Text {
  if left_out.is_empty() { return "With every pump on" }
  names = station.names(left_out)
  wordings = [
    "With every pump on ({names} left out)",
    "With every pump on ({left_out.size.with_noun("pump", "pumps")} left out)",
    "Every pump on ({names} left out)",
    "Every pump on ({left_out.size} left out)",
  ]

  fitting(wordings, columns)
}

// In the order of the rows.
fn countdown_cells(monitor: Monitor, found: Forecast, now: Moment) -> List<Run> {
  countdowns = [found.as_things_stand, found.with_one_lost, found.with_every_pump]
  countdowns.map(countdown => countdown_cell(monitor.time_left(countdown, now)))
}

fn countdown_cell(time_left: TimeLeft) -> Run {
  match time_left {
    :holding => Run { text: "holding", style: good }
    :not_known => Run { text: "not known", style: caution }
    :at_most(left) => {
      text = if left < 1s {
        "due now"
      } else if left > 24h {
        "over a day"
      } else {
        duration_text(left)
      }

      Run { text, style: if left < soon { danger } else { caution } }
    }
  }
}

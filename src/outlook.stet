// The panels that say how much water is coming in, and when the pit will overflow.
import extra/term_ui as ui
import extra/tui { Run }
import ./climb { Climb }
import ./forecast { TimeLeft }
import ./inflow { Inflow }
import ./monitor { Monitor, Reading }
import ./palette { caution, danger, good, muted, plain, strong }
import ./spell { Running }
import ./station { Station }
import ./units { duration_text, flow_text, volume_text }

// A countdown under this is shown as a danger.
const soon = 30m

const countdown_columns = 11

// Two lines that say what an estimate rests on. They're short enough for the narrowest screen.
pub fn basis_note(estimate: Inflow, running: Running) -> (Str, Str) {
  claim (estimate.basis is :from_ratings or not running.is_empty())
    == result.1.contains("earlier pump ratings")

  match estimate.basis {
    :from_ratings =>
      ("It can't be measured separately just now,", "so it rests on earlier pump ratings.")
    :measured if running.is_empty() =>
      ("Measured from the rise of the water,", "with every pump off.")
    :measured =>
      ("Measured before the start. While pumps run,", "it rests on earlier pump ratings.")
  }
}

pub fn inflow_panel(monitor: Monitor) {
  ui.panel("Inflow: {climb_text(monitor.climb())}", height: :fixed(5), () => {
    (some(last), some(estimate)) = (monitor.last, monitor.inflow) else {
      ui.label("Not known", style: strong)
      ui.text(
        if monitor.is_spilling() {
          "The water that spills can't be seen in the level."
        } else {
          "Waiting for a run of steady readings."
        }
      )
      return
    }

    figure: List<Run> = [
      Run { text: "{flow_text(estimate.flow)} L/s", style: strong },
      Run { text: estimate_remark(monitor, estimate, last), style: muted },
    ]

    ui.styled_text(figure, wraps: false)
    (first, second) = basis_note(estimate, last.running)
    style = if estimate.basis is :measured and last.running.is_empty() { good } else { caution }
    ui.label(first, style: style)
    ui.label(second, style: style)
  })
}

table climb_text(climb: Climb?) -> Text {
  some(:climbing(change)) => "climbing {flow_text(change)} L/s a minute"
  some(:easing(change))   => "easing {flow_text(change)} L/s a minute"
  some(:steady)           => "steady"
  none                    => "trend not known"
}

fn estimate_remark(monitor: Monitor, estimate: Inflow, last: Reading) -> Text {
  var remark = ""
  if estimate.time < last.time {
    remark.add("  held for {duration_text(last.time - estimate.time)}")
  }

  unrated = last.running.filter(pump => not monitor.ratings[pump].is_measured())
  if not unrated.is_empty() {
    remark.add("  design flow used for {monitor.station.names(unrated)}")
  }

  remark
}

pub fn overflow_panel(monitor: Monitor, now: Moment) {
  is_storm = monitor.is_storm()
  title = if is_storm { "STORM: time to overflow" } else { "Overflow" }
  ui.panel(title, height: :fixed(5), border_style: if is_storm { danger } else { plain }, () => {
    last = monitor.last else return
    if monitor.is_spilling() { return ui.label("OVERFLOWING", style: danger) }
    room = "Room for {volume_text(monitor.station.room(last.level))} more."
    if not is_storm and monitor.inflow is not none { return ui.text("No storm. {room}") }
    found =
      monitor.forecast() else return ui.text("No countdown until the inflow is known.\n{room}")

    lost = if found.lost is some(pump) { monitor.station.pumps[pump].name } else { "none is on" }
    countdown_row("As things stand", monitor.time_left(found.as_things_stand, now))
    countdown_row("With one pump lost ({lost})", monitor.time_left(found.with_one_lost, now))
    ui.with_size((columns, _) => {
      row_title = every_pump_title(found.left_out, monitor.station, columns - countdown_columns)
      countdown_row(row_title, monitor.time_left(found.with_every_pump, now))
    })
  })
}

// It names the pumps that are left out if that fits in so many columns, and otherwise counts them.
fn every_pump_title(left_out: [Size], station: Station, columns: Int) -> Text {
  if left_out.is_empty() { return "With every pump on" }
  named = "With every pump on ({station.names(left_out)} left out)"
  if tui.display_width(named) <= columns { return named }
  "With every pump on ({left_out.size.with_noun("pump", "pumps")} left out)"
}

fn countdown_row(title: Str, time_left: TimeLeft) {
  shown = match time_left {
    :holding => Run { text: "holding", style: good }
    :not_known => Run { text: "not known", style: caution }
    :at_most(left) => {
      text = if left < 1s {
        "due now"
      } else if left > 24h {
        "over a day"
      } else {
        duration_text(left)
      }

      Run { text, style: if left < soon { danger } else { caution } }
    }
  }

  ui.row(() => {
    ui.label(title, width: :fill)
    ui.label(shown.text, style: shown.style, align: :right, width: :fixed(countdown_columns))
  })
}

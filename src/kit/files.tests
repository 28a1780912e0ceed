// Writes logs as CSV, and plays them from a file. A test that does so needs a fake disk.
import io
import ../feed { Feed }
import ../monitor { Monitor }
import ../playback { Playback }
import ../reading { Reading }
import ./logs { delayed, leg, log_of }
import ./monitors { new_monitor }
import ./stations { Setup, deep, p1 }

// The first line of a log for two pumps.
pub const header = csv_header(deep)

pub fn csv_header(setup: Setup) -> Text {
  "time,level_m,{setup.pumps.map(pump => pump.name).join(",")}\n"
}

pub fn csv_lines(log: [Reading], setup: Setup = deep) -> List<Text> {
  log.map(reading => {
    states =
      List.filled_by(setup.pumps.size, pump => if reading.running.has(pump) { "1" } else { "0" })
    "{reading.time},{F64(reading.level) / 1000.0},{states.join(",")}\n"
  })
}

pub fn without_level(line: Str) -> Text {
  cells = line.split(',').list()
  "{cells[0]},,{cells[2..].join(",")}"
}

// Cycles of 54 readings, 10 seconds apart, in which P1 moves so many liters a second. It's on from
// the 19th reading to the 36th of each.
pub fn cycle_lines(outputs: [Int], start: Duration = 0s) -> List<Text> {
  filling = leg([], 20, 3m)
  legs = outputs.flat_map(output => [filling, leg([p1], 20 - output, 3m), filling])
  csv_lines(delayed(log_of(legs, 10s, from: 5000)[..54 * outputs.size], start))
}

// A whole log of one such cycle.
pub fn cycle_log(start: Duration, output: Int = 50) -> Text {
  header + cycle_lines([output], start).join("")
}

// Four cycles, which can be told apart by their outputs.
pub fn varied_lines() -> List<Text> { cycle_lines([50, 51, 52, 53]) }

pub const varied_outputs: List<Int> = [50_000, 51_000, 52_000, 53_000]

// A place between two of those lines.
pub type Cut = Int where 0 <= it <= 216

pub data Player { playback: Playback, monitor: Monitor }

pub fn Player.of(text: Str) -> Player {
  io.save("log.csv", text)
  Player { playback: Playback.new(Feed.open("log.csv")), monitor: new_monitor(deep) }
}

pub fn Player.play(edit self) { @playback.play(edit @monitor) }

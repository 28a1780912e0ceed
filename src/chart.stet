// The water level over the last few hours, with a column for each minute.
import extra/tui { Frame }
import ./palette { block, good, water }
import ./units { Level }

const marks_kept = 240

// The last reading of a minute.
data Mark { minute: Moment, level: Level, is_pumping: Bool }

// The marks are in order of time.
pub type Chart { marks: List<Mark> = [] }

pub fn Chart.new() -> Chart { Chart {} }

pub fn Chart.add(edit self, time: Moment, level: Level, is_pumping: Bool) {
  minute = time.round_down(1m)
  while @marks.last() is some(last) and last.minute >= minute { _ = @marks.pop() }
  @marks.push(Mark { minute, level, is_pumping })
  if @marks.size > marks_kept { _ = @marks.remove(0) }
}

// The right edge is `now`, so a minute with no reading is left blank. The top is the level `full`.
pub fn Chart.draw(self, edit frame: Frame, now: Moment, full: Level) {
  for mark in @marks {
    column = frame.columns - 1 - (now.round_down(1m) - mark.minute) / 1m

    // Even an empty pit gets a sliver, to tell it from a gap.
    height = max((mark.level * frame.rows * 8).ceil_div(full), 1)
    style = if mark.is_pumping { good } else { water }
    for band in 0..frame.rows {
      frame.put(column, frame.rows - 1 - band, block(height - band * 8), style)
    }
  }
}

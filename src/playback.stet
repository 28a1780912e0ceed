// Passes a log's readings to the monitor, and keeps track of what went wrong with the log.
import ./feed { Feed }
import ./log_format { Problem }
import ./monitor { Monitor }
import ./reading { Reading }

// A long log is taken in batches, so that the screen and the keys keep working.
pub const batch_lines = 100_000

pub data Skipped { count: Size, last_line: Size, why: Problem }

pub type Playback {
  feed: Feed,
  pub readonly readings: Size = 0,
  pub readonly skipped: Skipped? = none,
  pub readonly failure: Text? = none,  // why the log can't be read just now
  pub readonly is_at_end: Bool = false,
  upcoming: Reading? = none,  // one that a replay has read, and whose time hasn't come
}

pub fn Playback.new(take feed: Feed) -> Playback { Playback { feed } }

pub fn Playback.play(edit self, edit monitor: Monitor, max_lines: Size = batch_lines) {
  // Whatever happens to the file, the monitor carries on from what it has seen.
  claim (old monitor).judge.history().is_prefix_of(monitor.judge.history())
  claim never uses Feed.next except [Playback.read_line]

  for _ in 0..max_lines {
    if @read_line(edit monitor) is some(reading) { @record(edit monitor, reading) }
    if @is_at_end { return }
  }
}

// Plays the readings up to `end`, and returns the time that the replay has then reached. That's the
// last reading's if the log runs out, and it jumps to the first reading, and to one after a gap.
pub fn Playback.play_until(edit self, edit monitor: Monitor, end: Moment) -> Moment {
  claim (old monitor).judge.history().is_prefix_of(monitor.judge.history())
  claim never uses Feed.next except [Playback.read_line]

  for _ in 0..batch_lines {
    if (@upcoming.take() else @read_line(edit monitor)) is some(reading) {
      follows_on = monitor.last is not none and monitor.gap_before(reading.time) is none
      if follows_on and reading.time > end {
        @upcoming = reading
        return end
      }

      @record(edit monitor, reading)
      if not follows_on { break }
    }

    if @is_at_end { break }
  }

  monitor.last?.time else end
}

fn Playback.read_line(edit self, edit monitor: Monitor) -> Reading? {
  claim Feed.next.calls.size == 1

  // A damaged line, or the seam between two files, leaves its mark in the monitor's history.
  claim every Feed.next(_, _) returned item {
    match item {
      some(:skipped(_, _)) | some(:reopened) =>
        result is none and monitor.judge.history() == (old monitor).judge.history() + [:unknown]
      some(:reading(reading)) => result == reading and identical(monitor, old monitor)
      some(:blank) | none => result is none and identical(monitor, old monitor)
    }
  }

  @failure = none
  item = @feed.next(monitor.station) catch e {
    @failure = "{e}"
    none
  }

  @is_at_end = item is none
  match try item {
    :reading(reading) => return reading
    :blank => {}
    :skipped(last_line, why) => {
      @skipped = Skipped { count: (@skipped?.count else 0) + 1, last_line, why }
      if why.is_in_header() { monitor.break_off() } else { monitor.miss_reading() }
    }
    :reopened => monitor.break_off()
  }

  none
}

fn Playback.record(edit self, edit monitor: Monitor, reading: Reading) {
  @readings += 1
  monitor.record(reading)
}

import system { FakeDisk }
import ./kit/files { header }
import ./kit/stations { deep }

with Fs, Disk, FileInfo, FileControl = FakeDisk.new()

fn line(level: Str) -> Text { "2027-01-09T00:00:00Z,{level},0,0\n" }

fn append(text: Str) { io.open_to_write("log.csv").add(text) }

fn feed_of(text: Str) -> Feed {
  append(text)
  Feed.open("log.csv")
}

// Describes all that can be read for now.
fn drain(edit feed: Feed) -> List<Text> {
  var found = List<Text>()
  while feed.next(deep.station()) is some(item) {
    match item {
      :reading(reading) => found.push("{reading.level}")
      :blank => {}
      :skipped(number, why) => found.push("line {number}: {why.message()}")
      :reopened => found.push("reopened")
    }
  }

  found
}

test "lines are read once, as they're finished" {
  run_as_written()
  var feed = feed_of("time,P1,P2,level_m\r\n2027-01-09T00:00:00Z,0,0,1")
  expect drain(edit feed).is_empty()
  append(".25\r\n")
  expect drain(edit feed) == ["1250"] and drain(edit feed).is_empty()
}

test "bad lines are reported by number, and reading goes on" {
  run_as_written()
  var feed = feed_of(header + line("x") + line("9".repeat(2 << 20)) + line("2"))
  expect drain(edit feed)
    == ["line 2: its level_m isn't valid", "line 3: it's far too long", "2000"]
}

test "a rotated log is finished before the new one is begun" {
  run_as_written()
  var feed = feed_of(header + line("1"))
  _ = drain(edit feed)
  append(line("2"))
  io.rename("log.csv", "old.csv")
  append(header + line("3") + line("4"))
  expect drain(edit feed) == ["2000", "reopened", "3000", "4000"]
}

test "a log that's cut short needs no new header" {
  run_as_written()
  var feed = feed_of(header + line("1"))
  _ = drain(edit feed)
  io.open_to_write("log.csv").resize(0)
  append(line("2"))
  expect drain(edit feed) == ["reopened", "2000"]
}

test "a new file that has the last reading is read on from there" {
  run_as_written()
  var feed = feed_of(header + line("1") + line("x") + line("2"))
  _ = drain(edit feed)
  io.save("log.csv", header + line("x") + line("2") + line("y") + line("3"))
  expect drain(edit feed) == ["line 4: its level_m isn't valid", "3000"]
}

test "a new file that lacks the last reading is read from its start, by the header that came before" {
  run_as_written()
  var feed = feed_of(header + line("1"))
  _ = drain(edit feed)
  io.save("log.csv", line("2") + "time,level_m,P1,P3\n")
  expect drain(edit feed) == ["reopened", "2000", "line 2: the header has no column named P2"]
}

test "a log that has gone is a failure, until it's back" {
  run_as_written()
  var feed = feed_of(header)
  io.remove("log.csv")
  expect drain(edit feed) fails io.Error { reason: :missing, .. }
  append(header + line("2"))
  expect drain(edit feed) == ["reopened", "2000"]
}

test "checking the header takes no reading, and waits for one that's unwritten" {
  run_as_written()
  var feed = feed_of("")
  feed.check_header(deep.station())
  append("\n" + header + line("1"))
  feed.check_header(deep.station())
  expect drain(edit feed) == ["1000"]
}

import ./kit/stations { deep, p1, p2 }

const header = "time,level_m,P1,P2"

// Parses the lines in turn, and returns what came of the last.
fn last_of(lines: [Str]) -> Reading? {
  var parser = Parser.new()
  station = deep.station()
  for line in lines[..lines.size - 1] {
    _ = parser.parse(line, station) catch _ { none }
  }

  parser.parse(lines[lines.size - 1], station)
}

test "a line gives the time, the level and the pumps that are on" {
  expect last_of([header, "1970-01-01T01:00:05+01:00,1.2346,0,1"])
    == Reading { time: Moment.from_seconds(5), level: 1235, running: [p2] }
}

test "columns are found by name, and others are ignored" {
  lines = ["\u{feff}P2, note, P1, level_m, time", `0,"wet, cold", 1, 2, 1970-01-01T00:00:00Z`]
  expect last_of(lines) == Reading { time: Moment.epoch(), level: 2000, running: [p1] }
}

test "blank lines and headers aren't readings" {
  expect last_of([header]) is none and last_of([header, " "]) is none
}

test "a later header takes over, even if it's wrong" {
  line = "1970-01-01T00:00:00Z,1,1,0"
  expect last_of([header, "time,level_m,P2,P1", line])?.running == [p2]
  expect last_of([header, "time,level_m,P2,P3", line]) fails Problem.no_column("P1")
}

test "a header may have numbers for names, or lack the level" {
  line = "1970-01-01T00:00:00Z,1,1,0,7"
  expect last_of(["{header},40001", line])?.running == [p1]
  expect last_of([header, "time,level_m,1,2", line]) fails Problem.no_column("P1")
  expect last_of([header, "time,depth,P2,P1", line]) fails Problem.no_column("level_m")
}

test "there has to be a header, with one column for each value" {
  expect last_of(["1970-01-01T00:00:00Z,1,1,0"]) fails Problem.no_column("time")
  expect last_of(["time,level_m,P1,P2,P1"]) fails Problem.two_columns("P1")
}

test "a level that no pit could have is refused" {
  level = each("", "-0.101", "100.001", "NaN", "1e400", "deep")
  expect last_of([header, "1970-01-01T00:00:00Z,{level},0,0"]) fails Problem.bad_cell("level_m")
}

test "a pump in an unknown state isn't taken to be off" {
  state = each("", "2", "?")
  expect last_of([header, "1970-01-01T00:00:00Z,1,0,{state}"]) fails Problem.bad_cell("P2")
  expect last_of([header, "1970-01-01T00:00:00Z,1,0"]) fails Problem.cell_count
}

test "other damage is refused" {
  expect last_of([header, "yesterday,1,0,0"]) fails Problem.bad_cell("time")
  expect last_of([header, `"1970-01-01T00:00:00Z,1,0,0`]) fails Problem.not_csv
}

test "every level reads back" (level: Level) {
  line = "1970-01-01T00:00:00Z,{level / 1000}.{(level % 1000).zero_pad(3)},0,0"
  expect last_of([header, line])?.level == level
}

type TenthsOfMm = Int where 0 <= it <= 2000

test "a level down to 100 mm under zero is the floor, and any lower is refused" (
  below: TenthsOfMm,
) {
  tenths = each(below, 1000, 1001)
  line = "1970-01-01T00:00:00Z,-0.{tenths.zero_pad(4)},0,0"
  if tenths <= 1000 {
    expect last_of([header, line])?.level == 0
  } else {
    expect last_of([header, line]) fails Problem.bad_cell("level_m")
  }
}

test "the word time in another column doesn't make a header of a reading" {
  lines = ["{header},trigger", "1970-01-01T00:00:00Z,1,0,0,time", "1970-01-01T00:00:05Z,2,1,0,pump"]
  expect last_of(lines[..2])?.level == 1000 and last_of(lines)?.level == 2000
}

type Word = time | level_m | other(List<u8>)

// A quoted cell, in any encoding, that stays on one line.
fn Word.cell(self) -> List<u8> {
  match self {
    :time => copy "time".bytes
    :level_m => copy "level_m".bytes
    :other(text) => concat([`"`, text.filter(byte => byte is not '"' | '\r' | '\n'), `"`])
  }
}

test "nothing in other columns changes what's read, even on a torn line" (
  title: List<u8>,
  first: Word,
  second: Word,
) {
  var parser = Parser.new()
  station = deep.station()
  odd_title = Word.other(concat(["in ", title])).cell()
  expect parser.parse(concat([header, ",first,", odd_title]), station) is none

  line = concat(["1970-01-01T00:00:00Z,1.5,0,1,", first.cell(), ",", second.cell()])
  expected = Reading { time: Moment.epoch(), level: 1500, running: [p2] }
  expect parser.parse(line, station) == expected

  // With its time torn off, a line that names both columns can't be told from a header.
  if line.contains("time") and line.contains("level_m") { return }
  expect parser.parse(line[each(1..28)..], station) fails Problem
  expect parser.parse(line, station) == expected
}

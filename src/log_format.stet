// The lines of a log, which is CSV with a column for the time, the level and each pump.
import csv
import time
import ./reading { Reading, Running }
import ./station { Station, level_column, time_column }
import ./units { Level }

// In a dry pit, the sensor may read this many meters under zero.
const below_floor = 0.1

pub type Problem =
  | not_csv
  | too_long
  | no_column(Text)
  | two_columns(Text)
  | cell_count
  | bad_cell(Text)

pub fn Problem.message(self) -> Text {
  match self {
    :not_csv => "it isn't CSV"
    :too_long => "it's far too long"
    :no_column(name) => "the header has no column named {name}"
    :two_columns(name) => "the header has two columns named {name}"
    :cell_count => "its cells don't match the header"
    :bad_cell(name) => "its {name} isn't valid"
  }
}

// Whether the header is at fault, rather than this one line.
pub fn Problem.is_in_header(self) -> Bool {
  match self {
    :no_column(_) | :two_columns(_) => true
    :not_csv | :too_long | :cell_count | :bad_cell(_) => false
  }
}

// Where each value is in a line of `count` cells.
data Columns { count: Size, time: Size, level: Size, pumps: List<Size> }

// Lines can't be read until there has been a header, or after one that's wrong.
type Header = valid(Columns) | invalid(Problem)

pub type Parser { header: Header = :invalid(:no_column(time_column)) }

pub fn Parser.new() -> Parser { Parser {} }

pub fn Parser.has_header(self) -> Bool { @header is :valid(_) }

// Returns none for a blank line or a header. A header may come again, as where logs were joined.
pub fn Parser.parse(edit self, line: [u8], station: Station) -> Reading? fails Problem {
  text = line.utf8_lossy()  // The columns that aren't used may be in any encoding.
  if text.is_blank() { return none }
  rows = csv.rows(text, ',') catch csv.ParseError(_) { fail Problem.not_csv }
  [cells] = rows else fail Problem.not_csv

  is_header = looks_like_header(cells)
  if is_header {
    @header = Header.valid(columns_of(cells, station)) catch e { :invalid(e) }
  }

  match @header {
    :invalid(problem) => fail problem
    :valid(columns) => if is_header { none } else { reading_of(cells, columns, station) }
  }
}

// A reading's other columns may hold the word "time" too. But a reading has a timestamp, and even a
// damaged one has numbers. A header may name its pumps by numbers, so those alone don't settle it.
fn looks_like_header(cells: [Text]) -> Bool {
  cells.any(cell => cell.trim() == time_column)
    and cells.all(cell => time.parse(cell.trim()) is none)
    and (cells.any(cell => cell.trim() == level_column)
      or cells.all(cell => cell.trim().to_float() is none))
}

fn columns_of(cells: [Text], station: Station) -> Columns {
  Columns {
    count: cells.size,
    time: column_named(time_column, cells),
    level: column_named(level_column, cells),
    pumps: station.pumps.map(pump => column_named(pump.name, cells)),
  }
}

fn column_named(name: Str, cells: [Text]) -> Size {
  if cells.count(cell => cell.trim() == name) > 1 { fail Problem.two_columns(name) }
  cells.find_where(cell => cell.trim() == name) else fail Problem.no_column(name)
}

fn reading_of(cells: [Text], columns: Columns, station: Station) -> Reading {
  if cells.size != columns.count { fail Problem.cell_count }
  moment = time.parse(cells[columns.time].trim()) else fail Problem.bad_cell(time_column)
  level = parse_level(cells[columns.level].trim()) else fail Problem.bad_cell(level_column)

  var running: Running = []
  for pump, column in columns.pumps {
    match cells[column].trim() {
      "1" => running.push(pump)
      "0" => {}
      else => fail Problem.bad_cell(station.pumps[pump].name)
    }
  }

  Reading { time: moment, level, running }
}

fn parse_level(cell: Str) -> Level? {
  meters = try cell.to_float()
  if -below_floor <= meters < 0.0 { return 0 }
  Level.of(try (meters * 1000.0).round().to_int())
}

// Reads a log as it grows, and carries on if it's rotated, replaced or cut short.
//
// A new file may be a copy of the old one, or of its last lines. So it's first searched for the
// last reading, and only read from its start if that isn't there.
import io
import streams
import ./log_format { Parser, Problem }
import ./reading { Reading }
import ./station { Station }

// Nothing this long is a reading, and a file with no line breaks mustn't fill the memory.
const max_line_bytes = 1 << 20

pub type Item =
  | reading(Reading)
  | blank  // a blank line, a header, or a line that was only searched
  | skipped(line: Size, why: Problem)
  | reopened  // The file is now being read from its start again.

pub type Feed {
  path: Path,
  file: io.File,
  offset: Size = 0,
  unread: List<u8> = [],
  lines: streams.LineReader = streams.LineReader.new(max_line_bytes),
  parser: Parser = Parser.new(),
  last: Reading? = none,
  // While a new file is searched, this is for going back to its start.
  before_search: Parser? = none,
}

pub fn Feed.open(take path: Path) -> Feed {
  file = open_file(path)
  Feed { path, file }
}

// Waiting on a pipe would freeze the screen.
fn open_file(path: Path) -> io.File {
  if io.stat(path) is some(found) and found.kind is not :file | :folder {
    fail io.error(path, :not_file)
  }

  io.open(path)
}

// Returns none if there's nothing more for now. A line isn't read until it has its line break,
// since half of a level may look like a whole one.
pub fn Feed.next(edit self, station: Station) -> Item? {
  loop {
    has_line = @lines.next_from_buffer(edit @unread, false) catch streams.LineTooLong(_) {
      return @pass_on(:skipped(@lines.number, :too_long))
    }

    if has_line { return @pass_on(@parse_line(station)) }
    size_before = @unread.size
    if not @file.read_more(@offset, edit @unread) { break }
    @offset += @unread.size - size_before
  }

  if @before_search.take() is some(parser) {
    @parser = parser
    @rewind()
    return :reopened
  }

  if not @is_replaced() { return none }

  // The parser is kept, because a log that's cut short may not get its header again.
  @file = open_file(@path)
  @before_search = @parser
  @rewind()
  :blank
}

fn Feed.rewind(edit self) {
  (@offset, @unread, @lines) = (0, [], streams.LineReader.new(max_line_bytes))
}

// Nothing is passed on during a search, which ends at the last reading that was.
fn Feed.pass_on(edit self, take item: Item) -> Item {
  if @before_search is not none {
    if item is :reading(reading) and @last == reading { @before_search = none }
    return :blank
  }

  if item is :reading(reading) { @last = reading }
  item
}

fn Feed.parse_line(edit self, station: Station) -> Item {
  parsed = @parser.parse(@lines.line(), station) catch why { return :skipped(@lines.number, why) }
  if parsed is some(reading) { :reading(reading) } else { :blank }
}

fn Feed.is_replaced(self) -> Bool {
  found = io.stat(@path) else fail io.error(@path, :missing)
  not found.is_same_file(@file.stat()) or found.size < @offset
}

pub data BadHeader { why: Problem }

// Reads as far as the header, if it has been written, so that a wrong file is refused at the start.
pub fn Feed.check_header(edit self, station: Station) {
  while not @parser.has_header() and @next(station) is some(item) {
    if item is :skipped(_, why) { fail BadHeader { why } }
  }
}

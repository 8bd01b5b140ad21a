// Reads CSV a cell at a time. The csv library keeps a whole row, at about 45 bytes a cell, so a
// file of commas would take hundreds of MB. This keeps nothing, and cells.tests checks that the two
// agree.
import csv

pub type Reader {
  rest: Str,
  pub readonly line: Int = 1,  // the line that the next cell begins on
}

pub fn Reader.new(text: Str) -> Reader { Reader { rest: text.trim_prefix("\u{feff}") } }

// Skips blank lines, and returns whether there's another row. Then call `read_row`.
pub fn Reader.find_row(edit self) -> Bool {
  while @skip_line_end() {}
  not @rest.is_empty()
}

// Passes each of the row's cells to `visit`, with its position, and returns how many there were.
pub fn Reader.read_row(edit self, visit: fn(Int, Str)) -> Int {
  var count = 0
  loop {
    is_quoted = @skip(`"`)
    if is_quoted { visit(count, @quoted_cell()) } else { visit(count, @plain_cell()) }
    count += 1
    if @skip(",") { continue }
    if @rest.is_empty() or @skip_line_end() { return count }

    if @rest.starts_with("\r") { fail @broken(:bare_cr) }
    fail @broken(if is_quoted { :text_after_quote } else { :bare_quote })
  }
}

const ends_plain_cell = ascii_set(",\"\r\n")

fn Reader.plain_cell(edit self) -> Text {
  end = @rest.find_in(ends_plain_cell) else @rest.size
  cell = Text(@rest[..end])
  @rest = @rest[end..]
  cell
}

// Reads from just after the opening quote to just after the closing one.
fn Reader.quoted_cell(edit self) -> Text {
  var cell = ""
  loop {
    (part, after) = @rest.cut('"')
    @rest = after else fail @broken(:unclosed_quote)
    cell.add(part)
    if not @skip(`"`) { break }
    cell.push('"')
  }

  @line += cell.count("\n")
  cell
}

fn Reader.skip(edit self, expected: Str) -> Bool {
  @rest = @rest.strip_prefix(expected) else return false
  true
}

fn Reader.skip_line_end(edit self) -> Bool {
  if not @skip("\n") and not @skip("\r\n") { return false }
  @line += 1
  true
}

fn Reader.broken(self, kind: csv.ErrorKind) -> csv.ParseError {
  csv.ParseError { line: @line, kind }
}

// Reads a CSV file as a spreadsheet saves it. In Brazil that's usually with semicolons. Headings
// and cells are given out with their spacing evened, so that a slip in it can't make a new name.
import csv
import unicode
import ./spacing

// Why a file was refused. `line` is none if the fault isn't on any one line.
pub data Problem { line: Size? = none, message: Text }

pub type Sheet {
  reader: csv.Reader,
  separator: csv.Separator,
  refuses_swallowed_rows: Bool,
  pub readonly headings: List<Text>,
}

// `known_headings` are those that the file should have, in lower case.
pub fn Sheet.new(text: Str, known_headings: [Str], refuses_swallowed_rows: Bool = false) -> Sheet {
  separator = separator_of(text, known_headings)
  reader = csv.named_reader(text, separator) catch e { fail malformed(e) }
  var headings = List<Text>(), seen = Set<Text>()
  for at, name in reader.names {
    heading = spacing.on_one_line(name)
    if heading.is_empty() { fail Problem { message: "column {at + 1} has no heading" } }
    if not seen.add(unicode.name_key(heading)) {
      fail Problem { message: "two columns are called “{heading}”" }
    }

    headings.push(heading)
  }

  Sheet { reader, separator, refuses_swallowed_rows, headings }
}

// Counting separators would be misled by questions that have commas in them.
fn separator_of(text: Str, known_headings: [Str]) -> csv.Separator {
  separators: List<csv.Separator> = [',', ';', '\t', '|']
  separators.max_by(separator => fit(text, separator, known_headings))
    else panic("there are separators")
}

// How many of the known headings a separator finds, and whether it gives the next row a cell for
// each heading. That settles it when a question lists them all, as in “race, village, age, sex, …”.
// If there's no row, the spaces in such a list give it away.
fn fit(text: Str, separator: csv.Separator, known_headings: [Str]) -> (Int, Bool) {
  var reader = csv.reader(text, separator)
  _ = reader.next() catch _ { return (0, false) }
  keys = reader.row.map(name => unicode.name_key(name))
  found = known_headings.count(known => keys.has(known))
  is_spaced = reader.row.any(name => {
    name.chars.first() is some(char)
      and char.is_space()
      and known_headings.has(unicode.name_key(name))
  })

  has_row = reader.next() catch _ { return (found, false) }
  (found, if has_row { reader.row.size == keys.size } else { not is_spaced })
}

fn malformed(error: csv.ParseError) -> Problem {
  Problem { line: error.line, message: "{error.kind.message()}" }
}

// `name` is in lower case.
pub fn Sheet.find_column(self, name: Str) -> Size? {
  @headings.find_where(heading => unicode.name_key(heading) == name)
}

pub fn Sheet.column(self, name: Str) -> Size {
  @find_column(name) else fail Problem { message: "there's no column called “{name}”" }
}

// Moves to the next row that has anything in it outside `ignored_columns`, or returns false at the
// end.
pub fn Sheet.next(edit self, ignored_columns: [Size] = []) -> Bool {
  while @read_row() {
    for column in 0..@headings.size {
      if not ignored_columns.has(column) and not unicode.trim(@reader.row[column]).is_empty() {
        return true
      }
    }
  }

  false
}

fn Sheet.read_row(edit self) -> Bool {
  has_row = @reader.next() catch e {
    // Stray quotes in different columns also leave their row with the wrong number of cells.
    if e.kind is :wrong_cell_count { @check_quotes() }
    fail malformed(e)
  }

  if has_row { @check_quotes() }
  has_row
}

// Two stray quotes, such as ditto marks, make one cell of all that's between them. This goes by the
// cells as they're written, since the tabs and line breaks at their ends count too.
fn Sheet.check_quotes(self) {
  if @refuses_swallowed_rows and @reader.row.any(cell => @could_hold_rows(cell)) {
    fail @problem("a quote seems to take in other rows")
  }
}

fn Sheet.could_hold_rows(self, cell: Str) -> Bool {
  cell.bytes.count(byte => byte == @separator) >= @headings.size - 1
    and cell.chars.any(char => spacing.is_line_break(char))
}

pub fn Sheet.cell(self, column: Size) -> Text { spacing.on_one_line(@reader.row[column]) }

// A column's heading, with its line breaks.
pub fn Sheet.wording(self, column: Size) -> Text { spacing.with_line_breaks(@reader.names[column]) }

// The line of the file on which the current row starts.
pub fn Sheet.line(self) -> Size { @reader.line }

// A problem with the current row.
pub fn Sheet.problem(self, message: Str) -> Problem { Problem { line: @line(), message } }

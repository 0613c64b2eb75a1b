// Reads a CSV file as a spreadsheet saves it. In Brazil that's usually with semicolons.
import csv
import unicode

// Why a file was refused. `line` is none if the fault isn't on any one line.
pub data Problem { line: Size? = none, message: Text }

pub type Sheet { reader: csv.Reader, pub readonly headings: List<Text> }

// `known_heading` is one that the file should have, in lower case.
pub fn Sheet.new(text: Str, known_heading: Str) -> Sheet {
  reader = csv.named_reader(text, separator_of(text, known_heading)) catch e { fail malformed(e) }
  var headings = List<Text>(), seen = Set<Text>()
  for at, name in reader.names {
    heading = unicode.trim(name)
    if heading.is_empty() { fail Problem { message: "column {at + 1} has no heading" } }
    if not seen.add(unicode.name_key(heading)) {
      fail Problem { message: "two columns are called “{heading}”" }
    }

    headings.push(heading)
  }

  Sheet { reader, headings }
}

// Counting separators would be misled by questions that have commas in them.
fn separator_of(text: Str, known_heading: Str) -> csv.Separator {
  separators: List<csv.Separator> = [',', ';', '\t']
  for separator in separators {
    reader = csv.named_reader(text, separator) catch _ { continue }
    if reader.names.any(name => unicode.name_key(name) == known_heading) { return separator }
  }

  // The file will be refused, and the likeliest separator gives the most useful reason.
  csv.guess_separator(text)
}

fn malformed(error: csv.ParseError) -> Problem {
  Problem { line: error.line, message: "{error.kind.message()}" }
}

// `name` is in lower case.
pub fn Sheet.find_column(self, name: Str) -> Size? {
  @headings.find_where(heading => unicode.name_key(heading) == name)
}

pub fn Sheet.column(self, name: Str) -> Size {
  @find_column(name) else fail Problem { message: "there's no column called “{name}”" }
}

// Moves to the next row that has anything in it, or returns false at the end.
pub fn Sheet.next(edit self) -> Bool {
  while @reader.next() catch e { fail malformed(e) } {
    if @reader.row.any(cell => not unicode.trim(cell).is_empty()) { return true }
  }

  false
}

pub fn Sheet.cell(self, column: Size) -> Str { unicode.trim(@reader.row[column]) }

// A problem with the current row.
pub fn Sheet.problem(self, message: Str) -> Problem { Problem { line: @reader.line, message } }

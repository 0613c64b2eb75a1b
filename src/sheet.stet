// Reads a CSV file as a spreadsheet saves it. In Brazil that's usually with semicolons. Headings
// and cells are given out with their spacing evened, so that a slip in it can't make a new name.
import csv
import unicode
import ./spacing

// Why a file was refused. `line` is none if the fault isn't on any one line.
pub data Problem { line: Size? = none, message: Text }

pub type Sheet {
  reader: csv.Reader,
  pub readonly separator: csv.Separator,
  pub readonly headings: List<Text>,
}

// `known_headings` are those that the file should have, in lower case.
pub fn Sheet.new(text: Str, known_headings: [Str]) -> Sheet {
  separator = separator_of(text, known_headings)
  reader = csv.named_reader(text, separator) catch e { fail malformed(e) }
  var headings = List<Text>(), seen = Set<Text>()
  for at, name in reader.names {
    heading = spacing.on_one_line(name)
    if heading.is_empty() { fail Problem { message: "column {at + 1} has no heading" } }
    if not seen.add(unicode.name_key(heading)) {
      fail Problem { message: "two columns are called “{heading}”" }
    }

    headings.push(heading)
  }

  Sheet { reader, separator, headings }
}

// Counting separators would be misled by questions that have commas in them. So this takes the one
// that finds the most known headings, and of those the first that leaves no doubt.
fn separator_of(text: Str, known_headings: [Str]) -> csv.Separator {
  separators: List<csv.Separator> = [',', ';', '\t', '|']
  separators.max_by(separator => {
    fit = Fit.of(text, separator, known_headings)
    (fit.headings_found, fit.doubt is none)
  }) else panic("there are separators")
}

// How well the start of a file reads with one separator.
type Fit { headings_found: Int, doubt: Doubt? }

// A wrong separator can find every known heading, in a question such as “race, village, age, sex,
// or what?”. Then one of these gives it away.
type Doubt =
  | not_csv
  | uneven_first_row
  | spaced_headings  // There's no row to go by, and a known heading has a space before it.

fn Fit.of(text: Str, separator: csv.Separator, known_headings: [Str]) -> Fit {
  var reader = csv.reader(text, separator)
  _ = reader.next() catch _ { return Fit { headings_found: 0, doubt: :not_csv } }
  keys = reader.row.map(name => unicode.name_key(name))
  headings_found = known_headings.count(known => keys.has(known))
  is_spaced = reader.row.any(name => {
    name.chars.first() is some(char)
      and char.is_space()
      and known_headings.has(unicode.name_key(name))
  })

  has_row = reader.next() catch _ { return Fit { headings_found, doubt: :not_csv } }
  doubt: Doubt? = if has_row and reader.row.size != keys.size {
    :uneven_first_row
  } else if not has_row and is_spaced {
    :spaced_headings
  } else {
    none
  }

  Fit { headings_found, doubt }
}

fn malformed(error: csv.ParseError) -> Problem {
  Problem { line: error.line, message: "{error.kind.message()}" }
}

// `name` is in lower case.
pub fn Sheet.find_column(self, name: Str) -> Size? {
  @headings.find_where(heading => unicode.name_key(heading) == name)
}

pub fn Sheet.column(self, name: Str) -> Size {
  @find_column(name) else fail Problem { message: "there's no column called “{name}”" }
}

// Moves to the next row that has anything in it, or returns false at the end.
pub fn Sheet.next(edit self) -> Bool {
  loop {
    match @read_row() {
      :row => if @has_text_in(_ => true) { return true }
      :uneven_row(problem) => fail problem
      :end => return false
    }
  }
}

// An uneven row has more or fewer cells than there are headings. Only `cells_as_written` may be
// used on it, for finding a better reason to refuse it.
pub type Reading = row | uneven_row(Problem) | end

// Moves on by one row, whatever is in it. Fails if that isn't CSV.
pub fn Sheet.read_row(edit self) -> Reading {
  has_row = @reader.next() catch e {
    if e.kind is :wrong_cell_count { return :uneven_row(malformed(e)) }
    fail malformed(e)
  }

  if has_row { :row } else { :end }
}

// Whether the current row has more than white space in any of the chosen columns.
pub fn Sheet.has_text_in(self, is_chosen: fn(Size) -> Bool) -> Bool {
  for column, cell in @reader.row {
    if is_chosen(column) and not unicode.trim(cell).is_empty() { return true }
  }

  false
}

pub fn Sheet.cells_as_written(self) -> [Text] { @reader.row }

pub fn Sheet.cell(self, column: Size) -> Text { spacing.on_one_line(@reader.row[column]) }

// A column's heading, with its line breaks.
pub fn Sheet.wording(self, column: Size) -> Text { spacing.with_line_breaks(@reader.names[column]) }

// The line of the file on which the current row starts.
pub fn Sheet.line(self) -> Size { @reader.line }

// A problem with the current row.
pub fn Sheet.problem(self, message: Str) -> Problem { Problem { line: @line(), message } }

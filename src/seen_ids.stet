// Finds an interview that's given twice, in one sheet or in two.
import unicode
import ./sheet { Sheet }

// `sheet` is a position and not a name, since the same file may be given twice.
type Place { sheet: Size, line: Size }

// Where each id is, by its village and the key of its name. A survey may number each village from
// 1, and those who gave no village count as one more.
pub type SeenIds { sheet_names: List<Text> = [], places: Map<(Size?, Text), Place> = Map() }

pub fn SeenIds.new() -> SeenIds { SeenIds {} }

pub fn SeenIds.start_sheet(edit self, name: Str) { @sheet_names.push(name) }

// Fails if an earlier row of any sheet had the current row's id and village.
pub fn SeenIds.add(edit self, rows: Sheet, column: Size, village: Size?) {
  id = rows.cell(column)
  if id.is_empty() { return }

  here = Place { sheet: @sheet_names.size - 1, line: rows.line() }
  first = @places.get_or_insert((village, unicode.name_key(id)), here)
  if first != here {
    of_sheet = if first.sheet == here.sheet { "" } else { " of {@sheet_names[first.sheet]}" }
    fail rows.problem("id “{id}” repeats line {first.line}{of_sheet}, with the same village")
  }
}

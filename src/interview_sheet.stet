// A sheet with a row for each interview. This knows which rows are interviews, and whom each is of.
import unicode
import ./population { Population, max_age }
import ./sheet { Sheet }
import ./spacing
import ./variable { ByVariable, Variable, for_each_variable }

pub type InterviewSheet {
  pub readonly rows: Sheet,
  group_columns: ByVariable<Size>,
  pub readonly id_column: Size?,
}

pub fn InterviewSheet.new(text: Str) -> InterviewSheet {
  rows = Sheet.new(text, ["village", "age", "sex"])
  group_columns = for_each_variable(variable => rows.column(variable.name))
  id_column = rows.find_column("id")
  InterviewSheet { rows, group_columns, id_column }
}

// Moves to the next row that's an interview, or returns false at the end.
pub fn InterviewSheet.next(edit self) -> Bool {
  loop {
    reading = @rows.read_row()
    if reading is :end { return false }

    // This comes first, since stray quotes in different columns also make their row uneven.
    if @has_stray_quotes() { fail @rows.problem("a quote seems to take in other rows") }
    if reading is :uneven_row(problem) { fail problem }
    if @is_interview() { return true }
  }
}

// Two stray quotes, such as ditto marks, make one cell of all that's between them. This goes by the
// cells as they're written, since the tabs and line breaks at their ends count too.
fn InterviewSheet.has_stray_quotes(self) -> Bool {
  @rows.cells_as_written().any(cell => {
    cell.bytes.count(byte => byte == @rows.separator) >= @rows.headings.size - 1
      and cell.chars.any(char => spacing.is_line_break(char))
  })
}

// Ids and villages may be filled in before a trip, so they alone aren't an interview.
fn InterviewSheet.is_interview(self) -> Bool {
  @rows.has_text_in(column => column != @group_columns.village and column != @id_column)
}

// The position of the current row's group, or none if that was refused or left blank. `refusals`
// has the keys of the words for a refusal.
pub fn InterviewSheet.group(
  self,
  variable: Variable,
  population: Population,
  refusals: Set<Text>,
) -> Size? {
  cell = @rows.cell(@group_columns.of(variable))

  // A survey's code for a refusal, such as 9, may also be the number of a village.
  is_refusal = refusals.has(unicode.name_key(cell)) and population.named(variable, cell) is none
  if cell.is_empty() or is_refusal { return none }
  group = match population.find(variable, cell) {
    :found(position) => position
    :unknown => fail @rows.problem("{variable.name} “{cell}” isn't in the population totals")
    :several(names) =>
      fail @rows.problem("age “{cell}” fits more than one group: “{names.join("”, “")}”")
    :too_old => fail @rows.problem(
      "age “{cell}” is above {max_age}. If it's a code for a missing age, add --refusal {cell}"
    )
  }

  if population.groups.of(variable)[group].people == 0 {
    fail @rows.problem("{variable.name} “{cell}” has a population of 0")
  }

  group
}

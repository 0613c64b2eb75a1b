// The interviews: who was asked, and what they replied to each question.
import unicode
import ./population { Population, max_age }
import ./sheet { Problem, Sheet }
import ./variable { ByVariable, Variable, for_each_variable }

// The position of someone's group for each variable, or none where that was refused or left blank.
pub type Profile = ByVariable<Size?>

// An answer is a position in its question's `answers`.
pub type Reply = answer(Size) | refused | blank

// The commonest answer comes first. `replies` has one reply for each interview.
pub data Question { title: Text, answers: List<Text>, replies: List<Reply> }

pub data Interviews { profiles: List<Profile>, questions: List<Question> }

const usual_refusals: List<Text> = ["refused", "recusa", "recusou"]

// Reads a sheet with a row for each interview. Every column is a question, apart from village, age,
// sex and id. `other_refusals` are the survey's own codes for a refusal.
pub fn Interviews.read(text: Str, population: Population, other_refusals: [Text]) -> Interviews {
  refusals = Set.of(usual_refusals + other_refusals.map(word => unicode.name_key(word)))
  var rows = Sheet.new(text, ["village", "age", "sex"])
  columns = for_each_variable(variable => rows.column(variable.name))
  id_column = rows.find_column("id")
  var coders = List<Coder>(), profiles = List<Profile>(), ids = SeenIds {}
  for column, title in rows.headings {
    if is_question(title) { coders.push(Coder.new(column, title)) }
  }

  if coders.is_empty() { fail Problem { message: "there's no column for a question" } }

  // Sheets may be numbered before they're used, so an id alone isn't an interview.
  while rows.next(ignored_column: id_column) {
    // A repeat is reported as one, whatever else is wrong with its row.
    village = read_group(rows, columns.village, :village, population, refusals)
    if id_column is some(column) { ids.add(rows, column, village) }

    age = read_group(rows, columns.age, :age, population, refusals)
    sex = read_group(rows, columns.sex, :sex, population, refusals)
    profiles.push(Profile { village, age, sex })
    for edit coder in coders { coder.add(rows.cell(coder.column), refusals) }
  }

  if profiles.is_empty() { fail Problem { message: "there are no interviews" } }
  for variable in Variable.all {
    if profiles.all(profile => profile.of(variable) is none) {
      fail Problem { message: "no interview gives its {variable.name}" }
    }
  }

  Interviews { profiles, questions: coders.map(coder => commonest_first(coder.question)) }
}

fn is_question(heading: Str) -> Bool {
  key = unicode.name_key(heading)
  key != "id" and Variable.from_name(key) is none
}

fn read_group(
  rows: Sheet,
  column: Size,
  variable: Variable,
  population: Population,
  refusals: Set<Text>,
) -> Size? {
  cell = rows.cell(column)

  // A survey's code for a refusal, such as 9, may also be the number of a village.
  is_refusal = refusals.has(unicode.name_key(cell)) and population.named(variable, cell) is none
  if cell.is_empty() or is_refusal { return none }
  group = match population.find(variable, cell) {
    :found(position) => position
    :unknown => fail rows.problem("{variable.name} “{cell}” isn't in the population totals")
    :several(names) =>
      fail rows.problem("age “{cell}” fits more than one group: “{names.join("”, “")}”")
    :too_old => fail rows.problem(
      "age “{cell}” is above {max_age}. If it's a code for a missing age, add --refusal {cell}"
    )
  }

  if population.groups.of(variable)[group].people == 0 {
    fail rows.problem("{variable.name} “{cell}” has a population of 0")
  }

  group
}

// The line that each id is on, by its village and the key of its name. A survey may number each
// village from 1, and those who gave no village count as one more.
type SeenIds { lines: Map<(Size?, Text), Size> = Map() }

// Fails if an earlier row had the current row's id and village.
fn SeenIds.add(edit self, rows: Sheet, column: Size, village: Size?) {
  id = rows.cell(column)
  if id.is_empty() { return }

  first_line = @lines.get_or_insert((village, unicode.name_key(id)), rows.line())
  if first_line != rows.line() {
    fail rows.problem("id “{id}” repeats line {first_line}, with the same village")
  }
}

// Builds one question from its column. `positions` finds an answer by the key of its name.
type Coder { column: Size, question: Question, positions: Map<Text, Size> = Map() }

fn Coder.new(column: Size, title: Str) -> Coder {
  Coder { column, question: Question { title, answers: [], replies: [] } }
}

fn Coder.add(edit self, cell: Str, refusals: Set<Text>) {
  key = unicode.name_key(cell)
  reply: Reply = if key.is_empty() {
    :blank
  } else if refusals.has(key) {
    :refused
  } else {
    position = @positions.get_or_insert(key, @question.answers.size)
    if position == @question.answers.size { @question.answers.push(cell) }
    :answer(position)
  }

  @question.replies.push(reply)
}

fn commonest_first(question: Question) -> Question {
  var counts = List.filled(question.answers.size, 0)
  for reply in question.replies {
    if reply is :answer(at) { counts[at] += 1 }
  }

  order = List.filled_by(counts.size, at => at).sorted_by(at => -counts[at])
  var ranks = List<Size>.filled(order.size, 0)
  for rank, at in order { ranks[at] = rank }
  Question {
    title: question.title,
    answers: order.map(at => question.answers[at]),
    replies: question.replies.map(reply => if reply is :answer(at) {
      :answer(ranks[at])
    } else {
      reply
    }),
  }
}

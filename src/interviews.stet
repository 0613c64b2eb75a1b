// The interviews: who was asked, and what they replied to each question.
import unicode
import ./population { Population, max_age }
import ./sheet { Problem, Sheet }
import ./spacing
import ./variable { ByVariable, Variable, for_each_variable }

// The position of someone's group for each variable, or none where that was refused or left blank.
pub type Profile = ByVariable<Size?>

// An answer is a position in its question's `answers`.
pub type Reply = answer(Size) | refused | blank

// `wording` is the title with its line breaks. The commonest answer comes first. `replies` has one
// reply for each interview.
pub data Question { title: Text, wording: Text, answers: List<Text>, replies: List<Reply> }

pub data Interviews { profiles: List<Profile>, questions: List<Question> }

const usual_refusals: List<Text> = ["refused", "recusa", "recusou"]

// Gathers the interviews of one or more sheets into one survey.
pub type Collector {
  refusals: Set<Text>,
  profiles: List<Profile> = [],
  // One for each question of the first sheet, so it's empty until that's added.
  coders: List<Coder> = [],
  ids: SeenIds = SeenIds {},
}
  claim if @coders.is_empty() { @profiles.is_empty() }
  claim every coder in @coders { coder.question.replies.size == @profiles.size }

// `other_refusals` are the survey's own codes for a refusal.
pub fn Collector.new(other_refusals: [Text]) -> Collector {
  codes = other_refusals.map(code => unicode.name_key(spacing.on_one_line(code)))
  Collector { refusals: Set.of(usual_refusals + codes) }
}

// Reads a sheet with a row for each interview. Every column is a question, apart from village, age,
// sex and id. `name` is for pointing back to this sheet, if a later one repeats an id.
pub fn Collector.add(edit self, name: Str, text: Str, population: Population) {
  // The interviews of earlier sheets keep their places and their groups.
  claim @profiles.size >= old @profiles.size and @profiles[..old @profiles.size] == old @profiles

  var rows = Sheet.new(text, ["village", "age", "sex"], refuses_swallowed_rows: true)
  columns = for_each_variable(variable => rows.column(variable.name))
  id_column = rows.find_column("id")
  if @coders.is_empty() {
    for column, heading in rows.headings {
      if is_question(heading) { @coders.push(Coder.new(heading, rows.wording(column))) }
    }

    if @coders.is_empty() { fail Problem { message: "there's no column for a question" } }
  }

  reply_columns = match_questions(@coders.map(coder => coder.question.title), rows.headings)
  @ids.start_sheet(name)

  // Ids and villages may be filled in before a trip, so they alone aren't an interview.
  var prepared_columns: List<Size> = [columns.village]
  if id_column is some(column) { prepared_columns.push(column) }
  while rows.next(ignored_columns: prepared_columns) {
    // A repeat is reported as one, whatever else is wrong with its row.
    village = read_group(rows, columns.village, :village, population, @refusals)
    if id_column is some(column) { @ids.add(rows, column, village) }

    age = read_group(rows, columns.age, :age, population, @refusals)
    sex = read_group(rows, columns.sex, :sex, population, @refusals)
    @add_row(Profile { village, age, sex }, rows, reply_columns)
  }
}

// `columns` says where the current row has its reply to each question.
fn Collector.add_row(edit self, profile: Profile, rows: Sheet, columns: [Size]) {
  require columns.size == @coders.size > 0
  claim @profiles == old @profiles + [profile] and @coders.size == old @coders.size
  claim every at, coder in @coders {
    is_appended(rows.cell(columns[at]), (old @coders)[at].question, coder.question, @refusals)
  }

  @profiles.push(profile)
  for at, edit coder in @coders { coder.add(rows.cell(columns[at]), @refusals) }
}

// Fails if the sheets, taken together, leave nothing to weight.
pub fn Collector.finish(take self) -> Interviews {
  // No interview is dropped, and each has one reply to every question.
  claim if succeeds {
    result.profiles == old @profiles
      and result.questions.size == old @coders.size
      and every question in result.questions { question.replies.size == result.profiles.size }
  }

  Collector { profiles, coders, .. } = take self
  if profiles.is_empty() { fail Problem { message: "there are no interviews" } }
  for variable in Variable.all {
    if profiles.all(profile => profile.of(variable) is none) {
      fail Problem { message: "no interview gives its {variable.name}" }
    }
  }

  Interviews { profiles, questions: coders.map(coder => commonest_first(coder.question)) }
}

// Returns the column of each of the first sheet's questions. Fails if the headings lack one of
// them, or add another.
fn match_questions(titles: [Text], headings: [Text]) -> List<Size> {
  claim succeeds
    == (every title in titles { is_among(title, headings) } and every heading in headings {
      if is_question(heading) { is_among(heading, titles) }
    })

  claim if succeeds {
    result.size == titles.size and every at, column in result {
      column < headings.size and unicode.name_key(headings[column]) == unicode.name_key(titles[at])
    }
  }

  var columns_by_key = Map<Text, Size>(), columns = List<Size>()
  for column, heading in headings {
    invariant every key, at in columns_by_key {
      at < column and unicode.name_key(headings[at]) == key
    }

    invariant every done in headings[..column] { columns_by_key.has(unicode.name_key(done)) }

    columns_by_key.put(unicode.name_key(heading), column)
  }

  for title in titles {
    column = columns_by_key.get(unicode.name_key(title))
      else fail Problem { message: "there's no column for the first sheet's question “{title}”" }
    columns.push(column)
  }

  wanted = Set.of(titles.map(title => unicode.name_key(title)))
  for heading in headings {
    if is_question(heading) and not wanted.has(unicode.name_key(heading)) {
      fail Problem { message: "the question “{heading}” isn't in the first sheet" }
    }
  }

  columns
}

spec fn is_among(name: Str, names: [Text]) -> Bool {
  any other in names { unicode.name_key(other) == unicode.name_key(name) }
}

fn is_question(heading: Str) -> Bool {
  key = unicode.name_key(heading)
  key != "id" and Variable.from_name(key) is none
}

fn read_group(
  rows: Sheet,
  column: Size,
  variable: Variable,
  population: Population,
  refusals: Set<Text>,
) -> Size? {
  cell = rows.cell(column)

  // A survey's code for a refusal, such as 9, may also be the number of a village.
  is_refusal = refusals.has(unicode.name_key(cell)) and population.named(variable, cell) is none
  if cell.is_empty() or is_refusal { return none }
  group = match population.find(variable, cell) {
    :found(position) => position
    :unknown => fail rows.problem("{variable.name} “{cell}” isn't in the population totals")
    :several(names) =>
      fail rows.problem("age “{cell}” fits more than one group: “{names.join("”, “")}”")
    :too_old => fail rows.problem(
      "age “{cell}” is above {max_age}. If it's a code for a missing age, add --refusal {cell}"
    )
  }

  if population.groups.of(variable)[group].people == 0 {
    fail rows.problem("{variable.name} “{cell}” has a population of 0")
  }

  group
}

// `sheet` is a position and not a name, since the same file may be given twice.
type Place { sheet: Size, line: Size }

// Where each id is, by its village and the key of its name. A survey may number each village from
// 1, and those who gave no village count as one more.
type SeenIds { sheet_names: List<Text> = [], places: Map<(Size?, Text), Place> = Map() }

fn SeenIds.start_sheet(edit self, name: Str) { @sheet_names.push(name) }

// Fails if an earlier row of any sheet had the current row's id and village.
fn SeenIds.add(edit self, rows: Sheet, column: Size, village: Size?) {
  id = rows.cell(column)
  if id.is_empty() { return }

  here = Place { sheet: @sheet_names.size - 1, line: rows.line() }
  first = @places.get_or_insert((village, unicode.name_key(id)), here)
  if first != here {
    of_sheet = if first.sheet == here.sheet { "" } else { " of {@sheet_names[first.sheet]}" }
    fail rows.problem("id “{id}” repeats line {first.line}{of_sheet}, with the same village")
  }
}

// Builds one question from its cells. `positions` finds an answer by the key of its name.
type Coder { question: Question, positions: Map<Text, Size> = Map() }
  claim every key, at in @positions {
    at < @question.answers.size and unicode.name_key(@question.answers[at]) == key
  }

fn Coder.new(title: Str, wording: Str) -> Coder {
  Coder { question: Question { title, wording, answers: [], replies: [] } }
}

// Whether the question has gained one reply, which says what the cell does, and has kept the rest.
spec fn is_appended(cell: Str, before: Question, after: Question, refusals: Set<Text>) -> Bool {
  key = unicode.name_key(cell)
  after.title == before.title
    and after.answers.size >= before.answers.size
    and after.answers[..before.answers.size] == before.answers
    and after.replies.size == before.replies.size + 1
    and after.replies[..before.replies.size] == before.replies
    and match after.replies[before.replies.size] {
      :blank => key.is_empty()
      :refused => not key.is_empty() and refusals.has(key)
      :answer(at) => not key.is_empty()
        and not refusals.has(key)
        and at < after.answers.size
        and unicode.name_key(after.answers[at]) == key
    }
}

fn Coder.add(edit self, cell: Str, refusals: Set<Text>) {
  claim is_appended(cell, old @question, @question, refusals)

  key = unicode.name_key(cell)
  reply: Reply = if key.is_empty() {
    :blank
  } else if refusals.has(key) {
    :refused
  } else {
    position = @positions.get_or_insert(key, @question.answers.size)
    if position == @question.answers.size { @question.answers.push(cell) }
    :answer(position)
  }

  @question.replies.push(reply)
}

fn commonest_first(question: Question) -> Question {
  // Putting the answers in order changes nobody's reply.
  claim result.title == question.title and result.replies.size == question.replies.size
  claim every at, reply in question.replies {
    if reply is :answer(before) {
      result.replies[at] is :answer(after)
        and result.answers.get(after) == question.answers.get(before)
    } else {
      result.replies[at] == reply
    }
  }

  var counts = List.filled(question.answers.size, 0)
  for reply in question.replies {
    if reply is :answer(at) { counts[at] += 1 }
  }

  order = List.filled_by(counts.size, at => at).sorted_by(at => -counts[at])
  var ranks = List<Size>.filled(order.size, 0)
  for rank, at in order {
    invariant every done in order[..rank] {
      ranks[done] < order.size and order[ranks[done]] == done
    }

    ranks[at] = rank
  }

  prove every at in 0..order.size { ranks[at] < order.size and order[ranks[at]] == at }
  Question {
    title: question.title,
    wording: question.wording,
    answers: order.map(at => question.answers[at]),
    replies: question.replies.map(reply => if reply is :answer(at) {
      :answer(ranks[at])
    } else {
      reply
    }),
  }
}

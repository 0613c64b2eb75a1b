// Gathers the interviews of one or more sheets into one survey.
import unicode
import ./headings { is_question, match_questions }
import ./interviews { Interviews, Profile }
import ./population { Population, max_age }
import ./question_builder { QuestionBuilder, commonest_first, is_appended }
import ./seen_ids { SeenIds }
import ./sheet { Problem, Sheet }
import ./spacing
import ./variable { Variable, for_each_variable }

const usual_refusals: List<Text> = ["refused", "recusa", "recusou"]

pub type Collector {
  refusals: Set<Text>,
  profiles: List<Profile> = [],
  // One for each question of the first sheet, so it's empty until that's added.
  builders: List<QuestionBuilder> = [],
  ids: SeenIds = SeenIds.new(),
}
  claim if @builders.is_empty() { @profiles.is_empty() }
  claim every builder in @builders { builder.question.replies.size == @profiles.size }

// `other_refusals` are the survey's own codes for a refusal.
pub fn Collector.new(other_refusals: [Text]) -> Collector {
  codes = other_refusals.map(code => unicode.name_key(spacing.on_one_line(code)))
  Collector { refusals: Set.of(usual_refusals + codes) }
}

// Reads a sheet with a row for each interview. Every column is a question, apart from village, age,
// sex and id. `name` is for pointing back to this sheet, if a later one repeats an id.
pub fn Collector.add(edit self, name: Str, text: Str, population: Population) {
  // The interviews of earlier sheets keep their places and their groups.
  claim @profiles.size >= old @profiles.size and @profiles[..old @profiles.size] == old @profiles

  var rows = Sheet.new(text, ["village", "age", "sex"], refuses_swallowed_rows: true)
  columns = for_each_variable(variable => rows.column(variable.name))
  id_column = rows.find_column("id")
  if @builders.is_empty() {
    for column, heading in rows.headings {
      if is_question(heading) {
        @builders.push(QuestionBuilder.new(heading, rows.wording(column)))
      }
    }

    if @builders.is_empty() { fail Problem { message: "there's no column for a question" } }
  }

  reply_columns = match_questions(@builders.map(builder => builder.question.title), rows.headings)
  @ids.start_sheet(name)

  // Ids and villages may be filled in before a trip, so they alone aren't an interview.
  var prepared_columns: List<Size> = [columns.village]
  if id_column is some(column) { prepared_columns.push(column) }
  while rows.next(ignored_columns: prepared_columns) {
    // A repeat is reported as one, whatever else is wrong with its row.
    village = read_group(rows, columns.village, :village, population, @refusals)
    if id_column is some(column) { @ids.add(rows, column, village) }

    age = read_group(rows, columns.age, :age, population, @refusals)
    sex = read_group(rows, columns.sex, :sex, population, @refusals)
    @add_row(Profile { village, age, sex }, rows, reply_columns)
  }
}

// `columns` says where the current row has its reply to each question.
fn Collector.add_row(edit self, profile: Profile, rows: Sheet, columns: [Size]) {
  require columns.size == @builders.size > 0
  claim @profiles == old @profiles + [profile] and @builders.size == old @builders.size
  claim every at, builder in @builders {
    is_appended(rows.cell(columns[at]), (old @builders)[at].question, builder.question, @refusals)
  }

  @profiles.push(profile)
  for at, edit builder in @builders { builder.add(rows.cell(columns[at]), @refusals) }
}

// Fails if the sheets, taken together, leave nothing to weight.
pub fn Collector.finish(take self) -> Interviews {
  // No interview is dropped, and each has one reply to every question.
  claim if succeeds {
    result.profiles == old @profiles
      and result.questions.size == old @builders.size
      and every question in result.questions { question.replies.size == result.profiles.size }
  }

  Collector { profiles, builders, .. } = take self
  if profiles.is_empty() { fail Problem { message: "there are no interviews" } }
  for variable in Variable.all {
    if profiles.all(profile => profile.of(variable) is none) {
      fail Problem { message: "no interview gives its {variable.name}" }
    }
  }

  Interviews { profiles, questions: builders.map(builder => commonest_first(builder.question)) }
}

fn read_group(
  rows: Sheet,
  column: Size,
  variable: Variable,
  population: Population,
  refusals: Set<Text>,
) -> Size? {
  cell = rows.cell(column)

  // A survey's code for a refusal, such as 9, may also be the number of a village.
  is_refusal = refusals.has(unicode.name_key(cell)) and population.named(variable, cell) is none
  if cell.is_empty() or is_refusal { return none }
  group = match population.find(variable, cell) {
    :found(position) => position
    :unknown => fail rows.problem("{variable.name} “{cell}” isn't in the population totals")
    :several(names) =>
      fail rows.problem("age “{cell}” fits more than one group: “{names.join("”, “")}”")
    :too_old => fail rows.problem(
      "age “{cell}” is above {max_age}. If it's a code for a missing age, add --refusal {cell}"
    )
  }

  if population.groups.of(variable)[group].people == 0 {
    fail rows.problem("{variable.name} “{cell}” has a population of 0")
  }

  group
}

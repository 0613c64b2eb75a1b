// Gathers the interviews of one or more sheets into one survey.
import unicode
import ./headings { is_question, match_questions }
import ./interview_sheet { InterviewSheet }
import ./interviews { Interviews, Profile }
import ./population { Population }
import ./question_builder { QuestionBuilder, commonest_first, is_appended }
import ./seen_ids { SeenIds }
import ./sheet { Problem, Sheet }
import ./spacing
import ./variable { Variable }

const usual_refusals: List<Text> = ["refused", "recusa", "recusou"]

pub type Collector {
  refusals: Set<Text>,
  profiles: List<Profile> = [],
  // One for each question of the first sheet, so it's empty until that's added.
  builders: List<QuestionBuilder> = [],
  ids: SeenIds = SeenIds.new(),
}
  claim if @builders.is_empty() { @profiles.is_empty() }
  claim every builder in @builders { builder.question.replies.size == @profiles.size }

// `other_refusals` are the survey's own codes for a refusal.
pub fn Collector.new(other_refusals: [Text]) -> Collector {
  codes = other_refusals.map(code => unicode.name_key(spacing.on_one_line(code)))
  Collector { refusals: Set.of(usual_refusals + codes) }
}

// Adds a sheet's interviews. `name` is for pointing back to it, if a later sheet repeats an id.
pub fn Collector.add(edit self, name: Str, text: Str, population: Population) {
  // The interviews of earlier sheets keep their places and their groups.
  claim @profiles.size >= old @profiles.size and @profiles[..old @profiles.size] == old @profiles

  var sheet = InterviewSheet.new(text)
  if @builders.is_empty() { @builders = builders_for(sheet.rows) }
  titles = @builders.map(builder => builder.question.title)
  reply_columns = match_questions(titles, sheet.rows.headings)
  @ids.start_sheet(name)
  while sheet.next() {
    // A repeat is reported as one, whatever else is wrong with its row.
    village = sheet.group(:village, population, @refusals)
    if sheet.id_column is some(column) { @ids.add(sheet.rows, column, village) }

    age = sheet.group(:age, population, @refusals)
    sex = sheet.group(:sex, population, @refusals)
    @add_row(Profile { village, age, sex }, sheet.rows, reply_columns)
  }
}

// The first sheet gives the questions their order and their wording.
fn builders_for(first: Sheet) -> List<QuestionBuilder> {
  var builders = List<QuestionBuilder>()
  for column, heading in first.headings {
    if is_question(heading) {
      builders.push(QuestionBuilder.new(heading, first.wording(column)))
    }
  }

  if builders.is_empty() { fail Problem { message: "there's no column for a question" } }
  builders
}

// `columns` says where the current row has its reply to each question.
fn Collector.add_row(edit self, profile: Profile, rows: Sheet, columns: [Size]) {
  require columns.size == @builders.size > 0
  claim @profiles == old @profiles + [profile] and @builders.size == old @builders.size
  claim every at, builder in @builders {
    is_appended(rows.cell(columns[at]), (old @builders)[at].question, builder.question, @refusals)
  }

  @profiles.push(profile)
  for at, edit builder in @builders { builder.add(rows.cell(columns[at]), @refusals) }
}

// Fails if the sheets, taken together, leave nothing to weight.
pub fn Collector.finish(take self) -> Interviews {
  // No interview is dropped, and each has one reply to every question.
  claim if succeeds {
    result.profiles == old @profiles
      and result.questions.size == old @builders.size
      and every question in result.questions { question.replies.size == result.profiles.size }
  }

  Collector { profiles, builders, .. } = take self
  if profiles.is_empty() { fail Problem { message: "there are no interviews" } }
  for variable in Variable.all {
    if profiles.all(profile => profile.of(variable) is none) {
      fail Problem { message: "no interview gives its {variable.name}" }
    }
  }

  Interviews { profiles, questions: builders.map(builder => commonest_first(builder.question)) }
}

// Where the analyst is looking. The survey isn't part of this state, so no key can change it.
import ./finding { Counts, Finding, Minimum }
import ./survey { Coverage, Survey }

pub type Screen = questions | question | weights

// What depends only on the survey, and so is worked out once.
pub data Overview { coverage: List<Coverage>, questions: List<Counts> }

pub type App {
  pub readonly overview: Frozen<Overview>,
  pub readonly minimum: Minimum,
  pub screen: Screen = :questions,
  pub question: Size = 0,
  // The answer that's being followed, as a position in the open question's answers.
  pub answer: Size = 0,
  pub weights_row: Size = 0,
}

pub fn App.new(survey: Survey, minimum: Minimum) -> App {
  everyone: List<Size> = List.filled_by(survey.profiles.size, at => at)
  questions = survey.questions.map(question => Finding.new(survey, question, everyone).counts)
  App { overview: Frozen.of(Overview { coverage: survey.coverage(), questions }), minimum }
}

pub fn App.open_question(edit self) {
  @screen = :question
  @answer = 0
}

// This goes round from the last question to the first, as `step_answer` does.
pub fn App.step_question(edit self, survey: Survey, step: Int) {
  @question = (@question + step).floor_mod(survey.questions.size)
  @answer = 0
}

pub fn App.step_answer(edit self, survey: Survey, step: Int) {
  count = survey.questions[@question].answers.size
  if count > 0 { @answer = (@answer + step).floor_mod(count) }
}

pub fn App.raise_minimum(edit self) {
  if @minimum < Int.max_value() { @minimum += 1 }
}

pub fn App.lower_minimum(edit self) {
  if @minimum > 1 { @minimum -= 1 }
}

// Where the analyst is looking. The survey isn't part of this state, so no key can change it.
import ./counts { Counts, Minimum }
import ./finding { Finding }
import ./subgroup { Condition, Subgroup }
import ./survey { Coverage, Survey }
import ./variable { Variable }
import ./weighting { Weighting }

pub type Screen = question_list | open_question

// What depends only on the survey, and so is worked out once.
pub data Overview { coverage: List<Coverage>, questions: List<Counts>, pools: Int, capped: Size }

pub type App {
  pub readonly overview: Frozen<Overview>,
  pub readonly minimum: Minimum,
  pub screen: Screen = :question_list,
  pub question: Size = 0,
  // The answer that's being followed, as a position in the open question's answers.
  pub answer: Size = 0,
  pub readonly subgroup: Subgroup = Subgroup.everyone(),
  // The variable whose groups are listed, and the selected one.
  pub readonly breakdown: Variable = :village,
  pub row: Size = 0,
  // The weights screen takes the place of `screen` until it's closed.
  pub is_showing_weights: Bool = false,
  pub weights_row: Size = 0,
}

pub fn App.new(survey: Survey, minimum: Minimum) -> App {
  everyone: List<Size> = List.filled_by(survey.profiles.size, at => at)
  weighting = Weighting.final(survey)
  questions = survey.questions.map(question => Finding.new(weighting, question, everyone).counts)
  overview = Overview {
    coverage: survey.coverage(),
    questions,
    pools: survey.population.pool_count(),
    capped: survey.capped_count(),
  }

  App { overview: Frozen.of(overview), minimum }
}

pub fn App.open_question(edit self) {
  @screen = :open_question
  @answer = 0
}

// This goes round from the last question to the first, as `step_answer` does.
pub fn App.step_question(edit self, survey: Survey, step: Int) {
  @question = (@question + step).floor_mod(survey.questions.size)
  @answer = 0
}

pub fn App.step_answer(edit self, survey: Survey, step: Int) {
  count = survey.questions[@question].answers.size
  if count > 0 { @answer = (@answer + step).floor_mod(count) }
}

// Selects the group that the view is narrowed to, if there is one. Those who gave none come last.
pub fn App.break_down_by(edit self, survey: Survey, variable: Variable) {
  @breakdown = variable
  @row = match @subgroup.condition_on(variable) {
    some(condition) => condition.group else survey.population.groups.of(variable).size
    none => 0
  }
}

// Moves on to a variable that can narrow the view further, while there is one.
pub fn App.narrow(edit self, survey: Survey, condition: Condition) {
  @subgroup = @subgroup.narrowed(condition)
  if Variable.all.first_where(variable => @subgroup.condition_on(variable) is none) is some(next) {
    @break_down_by(survey, next)
  }
}

// Undoes the last narrowing, or closes the question if there was none.
pub fn App.go_back(edit self, survey: Survey) {
  last = @subgroup.conditions.last() else {
    @screen = :question_list
    return
  }

  @break_down_by(survey, last.variable)
  @subgroup = @subgroup.without(last.variable)
}

pub fn App.raise_minimum(edit self) {
  if @minimum < Int.max_value() { @minimum += 1 }
}

pub fn App.lower_minimum(edit self) {
  if @minimum > 1 { @minimum -= 1 }
}

// The screen for an open question.
import extra/term_ui as ui
import ./answers_view
import ./app { App }
import ./finding { Finding }
import ./subgroup { Subgroup }
import ./survey { Survey }
import ./wording { strong }

pub fn show(survey: Survey, edit app: App) {
  question = survey.questions[app.question]
  ui.label(question.title, style: strong)
  members = Subgroup.everyone().members(survey.profiles)
  answers_view.show(question, Finding.new(survey, question, members), edit app)
  ui.spacer()

  if ui.is_pressed(:right, help: "answer") { app.step_answer(survey, 1) }
  if ui.is_pressed(:left) { app.step_answer(survey, -1) }
  if ui.is_pressed(:char('n'), help: "next question") { app.step_question(survey, 1) }
  if ui.is_pressed(:char('p')) { app.step_question(survey, -1) }
  if ui.is_pressed(:escape, help: "back") { app.screen = :questions }
}

// The screen for an open question.
import extra/term_ui as ui
import extra/tui { Style }
import ./answers_view
import ./app { App }
import ./breakdown_view
import ./finding { Finding }
import ./phrases { subgroup_name }
import ./styles { strong }
import ./survey { Survey }
import ./weighting { Weighting }

// However long the question is, this leaves room for a line, two headings and two groups.
const min_breakdown_rows = 5

pub fn show(survey: Survey, edit app: App) {
  ui.with_size((width, rows) => {
    ui.column(
      height: :at_most(max(rows - min_breakdown_rows, 0)),
      () => results(survey, width, edit app),
    )
    ui.separator()
    breakdown_view.show(survey, edit app)
  })

  if ui.is_pressed(:right) { app.step_answer(survey, 1) }
  if ui.is_pressed(:left) { app.step_answer(survey, -1) }
  if ui.is_pressed(:char('n')) { app.step_question(survey, 1) }
  if ui.is_pressed(:char('p')) { app.step_question(survey, -1) }
  if ui.is_pressed(:escape) or ui.is_pressed(:backspace) { app.go_back(survey) }
}

fn results(survey: Survey, width: Size, edit app: App) {
  question = survey.questions[app.question]
  ui.text(question.wording, style: strong)
  ui.label(subgroup_name(survey, app.subgroup), style: Style { color: :cyan, bold: true })
  members = app.subgroup.members(survey.profiles)
  kind = app.subgroup.kind(survey.population)
  if kind is :no_population {
    ui.label("The population totals have nobody in this group.")
  } else {
    finding = Finding.new(Weighting.final(survey), question, members)
    answers_view.show(question, finding, kind, width, edit app)
    if survey.capping is not none {
      answers_view.show_uncapped(Finding.new(Weighting.without_cap(survey), question, members), app)
    }
  }
}

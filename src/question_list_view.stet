// The first screen, which lists the questions.
import extra/term_ui as ui
import ./app { App }
import ./counts { Counts, Footing }
import ./phrases { tenths }
import ./styles { footing_style, muted }
import ./survey { Survey }

const columns = [
  ui.TableColumn { title: "Question" },
  ui.TableColumn { title: "Answered", width: :fit, align: :right },
  ui.TableColumn { title: "Refused", width: :fit, align: :right },
  ui.TableColumn { title: "Worth", width: :fit, align: :right },
  ui.TableColumn { title: "", width: :fixed(7) },
]

pub fn show(survey: Survey, edit app: App) {
  app.question = ui.table_list(
    "questions",
    columns,
    survey.questions.size,
    app.question,
    (at, column) => {
      counts = app.overview.questions[at]
      footing = counts.footing(app.minimum)
      text = cell(survey.questions[at].title, counts, footing, column)
      ui.label(text, style: footing_style(footing), align: columns[column].align)
    },
  )

  ui.text(
    "Worth is how many equally weighted interviews would be as precise. "
      + "A thin result has the minimum number of answers, but is worth fewer.",
    style: muted,
  )
  if ui.is_pressed(:enter) { app.open_question() }
}

fn cell(title: Str, counts: Counts, footing: Footing, column: Size) -> Text {
  match column {
    0 => title
    1 => counts.answered.with_commas()
    2 => counts.refused.with_commas()
    3 => tenths(counts.worth)
    else => match footing {
      :no_interviews | :too_few => "too few"
      :thin => "thin"
      :enough => ""
    }
  }
}

// The first screen, which lists the questions.
import extra/term_ui as ui
import ./app { App }
import ./counts { Counts, Footing }
import ./phrases { tenths }
import ./styles { footing_style, muted }
import ./survey { Survey }

table Column | title: Str | width: ui.Length = :fit | align: ui.Align = :right {
  question   | "Question" | :fill                   | :left
  answered   | "Answered"
  refused    | "Refused"
  worth      | "Worth"
  verdict    | ""         | :fixed(7)               | :left
}

const headings = Column.all.map(column => {
  ui.TableColumn { title: column.title, width: column.width, align: column.align }
})

pub fn show(survey: Survey, edit app: App) {
  app.question = ui.table_list(
    "questions",
    headings,
    survey.questions.size,
    app.question,
    (at, position) => {
      column = Column.all[position]
      counts = app.overview.questions[at]
      footing = counts.footing(app.minimum)
      text = cell(survey.questions[at].title, counts, footing, column)
      ui.label(text, style: footing_style(footing), align: column.align)
    },
  )

  ui.text(
    "Worth is how many equally weighted interviews would be as precise. "
      + "A thin result has the minimum number of answers, but is worth fewer.",
    style: muted,
  )
  if ui.is_pressed(:enter) { app.open_question() }
}

fn cell(title: Str, counts: Counts, footing: Footing, column: Column) -> Text {
  match column {
    :question => title
    :answered => counts.answered.with_commas()
    :refused => counts.refused.with_commas()
    :worth => tenths(counts.worth)
    :verdict => match footing {
      :no_interviews | :too_few => "too few"
      :thin => "thin"
      :enough => ""
    }
  }
}

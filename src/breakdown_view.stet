// The table of subgroups that the open question can be narrowed to.
import extra/term_ui as ui
import ./app { App }
import ./counts { Minimum }
import ./finding { Finding }
import ./phrases { condition_name, percent, subgroup_name, tenths }
import ./styles { footing_style, muted, strong }
import ./subgroup { Kind, Subgroup }
import ./survey { Survey }
import ./variable { Variable }
import ./weighting { Weighting }

type Row { name: Text, kind: Kind, finding: Finding }

// The first column's title is that of the variable whose groups are listed.
table Column | title: Str      | width: ui.Length = :fit | align: ui.Align = :right {
  group      | ""              | :fill                   | :left
  answered   | "Answered"
  refused    | "Refused"
  worth      | "Worth"
  raw        | "Raw"           | :fixed(6)
  weighted   | "Weighted"
  verdict    | "Moved most by" | :fixed(17)              | :left
}

fn headings(breakdown: Variable) -> List<ui.TableColumn> {
  Column.all.map(column => ui.TableColumn {
    title: if column is :group { breakdown.title } else { column.title },
    width: column.width,
    align: column.align,
  })
}

pub fn show(survey: Survey, edit app: App) {
  question = survey.questions[app.question]
  group_count = survey.population.groups.of(app.breakdown).size
  parts = app.subgroup.split(survey.profiles, app.breakdown, group_count)
  rows = parts.map(part => Row {
    name: condition_name(survey, part.condition),
    kind: app.subgroup.narrowed(part.condition).kind(survey.population),
    finding: Finding.new(Weighting.final(survey), question, part.members),
  })

  answer = if question.answers.get(app.answer) is some(name) { "“{name}”" } else { "Replies" }
  ui.label(
    "{answer} by {app.breakdown.name}{scope(survey, app.subgroup.without(app.breakdown))}",
    style: strong,
  )
  columns = headings(app.breakdown)
  app.row = ui.table_list("breakdown", columns, rows.size, app.row, (at, position) => {
    column = Column.all[position]
    row = rows[at]
    footing = row.finding.counts.footing(app.minimum)
    style = if footing is :no_interviews and row.kind is not :population_group {
      muted
    } else {
      footing_style(footing)
    }

    ui.label(cell(row, app.answer, app.minimum, column), style: style, align: column.align)
  })

  if ui.is_pressed(:enter) { app.narrow(survey, parts[app.row].condition) }
  for variable in Variable.all {
    if ui.is_pressed(:char(key_for(variable))) { app.break_down_by(survey, variable) }
  }
}

table key_for(variable: Variable) -> Char {
  :village => 'v'
  :age     => 'a'
  :sex     => 's'
}

fn scope(survey: Survey, subgroup: Subgroup) -> Text {
  if subgroup.conditions.is_empty() { "" } else { ", within {subgroup_name(survey, subgroup)}" }
}

fn cell(row: Row, answer: Size, minimum: Minimum, column: Column) -> Text {
  counts = row.finding.counts
  match column {
    :group => row.name
    :answered => counts.answered.with_commas()
    :refused => counts.refused.with_commas()
    :worth => tenths(counts.worth)
    :raw => row.finding.percentages(answer, minimum).map(shown => percent(shown.raw)) else "–"
    :weighted =>
      row.finding.percentages(answer, minimum).map(shown => percent(shown.weighted)) else "–"
    :verdict => verdict(row, answer, minimum)
  }
}

fn verdict(row: Row, answer: Size, minimum: Minimum) -> Text {
  most = row.finding.movement(answer, minimum).most.map(adjustment => adjustment.name) else "none"
  match row.finding.counts.footing(minimum) {
    :no_interviews => match row.kind {
      :population_group => "unrepresented"
      :no_population => "no population"
      :not_given => "no interviews"
    }
    :too_few => "{most} (too few)"
    :thin => "{most} (thin)"
    :enough => most
  }
}

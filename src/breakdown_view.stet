// The table of subgroups that the open question can be narrowed to.
import extra/term_ui as ui
import ./app { App }
import ./counts { Minimum }
import ./finding { Finding }
import ./phrases { condition_name, percent, subgroup_name, tenths }
import ./styles { footing_style, muted, strong }
import ./subgroup { Kind, Subgroup }
import ./survey { Survey }
import ./variable { Variable }
import ./weighting { Weighting }

type Row { name: Text, kind: Kind, finding: Finding }

pub fn show(survey: Survey, edit app: App) {
  question = survey.questions[app.question]
  group_count = survey.population.groups.of(app.breakdown).size
  parts = app.subgroup.split(survey.profiles, app.breakdown, group_count)
  rows = parts.map(part => Row {
    name: condition_name(survey, part.condition),
    kind: app.subgroup.narrowed(part.condition).kind(survey.population),
    finding: Finding.new(Weighting.final(survey), question, part.members),
  })

  answer = if question.answers.get(app.answer) is some(name) { "“{name}”" } else { "Replies" }
  ui.label(
    "{answer} by {app.breakdown.name}{scope(survey, app.subgroup.without(app.breakdown))}",
    style: strong,
  )
  columns = [
    ui.TableColumn { title: app.breakdown.title },
    ui.TableColumn { title: "Answered", width: :fit, align: :right },
    ui.TableColumn { title: "Refused", width: :fit, align: :right },
    ui.TableColumn { title: "Worth", width: :fit, align: :right },
    ui.TableColumn { title: "Raw", width: :fixed(6), align: :right },
    ui.TableColumn { title: "Weighted", width: :fit, align: :right },
    ui.TableColumn { title: "Moved most by", width: :fixed(17) },
  ]
  app.row = ui.table_list("breakdown", columns, rows.size, app.row, (at, column) => {
    row = rows[at]
    footing = row.finding.counts.footing(app.minimum)
    style = if footing is :no_interviews and row.kind is not :population_group {
      muted
    } else {
      footing_style(footing)
    }

    ui.label(cell(row, app.answer, app.minimum, column), style: style, align: columns[column].align)
  })

  if ui.is_pressed(:enter) { app.narrow(survey, parts[app.row].condition) }
  for variable in Variable.all {
    if ui.is_pressed(:char(Char(variable.name[0]))) { app.break_down_by(survey, variable) }
  }
}

fn scope(survey: Survey, subgroup: Subgroup) -> Text {
  if subgroup.conditions.is_empty() { "" } else { ", within {subgroup_name(survey, subgroup)}" }
}

fn cell(row: Row, answer: Size, minimum: Minimum, column: Size) -> Text {
  counts = row.finding.counts
  match column {
    0 => row.name
    1 => counts.answered.with_commas()
    2 => counts.refused.with_commas()
    3 => tenths(counts.worth)
    4 => row.finding.percentages(answer, minimum).map(shown => percent(shown.raw)) else "–"
    5 => row.finding.percentages(answer, minimum).map(shown => percent(shown.weighted)) else "–"
    else => verdict(row, answer, minimum)
  }
}

fn verdict(row: Row, answer: Size, minimum: Minimum) -> Text {
  most = row.finding.movement(answer, minimum).most.map(adjustment => adjustment.name) else "none"
  match row.finding.counts.footing(minimum) {
    :no_interviews => match row.kind {
      :population_group => "unrepresented"
      :no_population => "no population"
      :not_given => "no interviews"
    }
    :too_few => "{most} (too few)"
    :thin => "{most} (thin)"
    :enough => most
  }
}

// The screen that sets each population group beside its interviews.
import extra/term_ui as ui
import extra/tui { Style }
import ./app { App }
import ./named_row
import ./phrases { condition_name, counted }
import ./population { Pool }
import ./styles { caution, strong }
import ./subgroup { Condition }
import ./survey { Coverage, Survey }

const columns = [
  ui.TableColumn { title: "", width: :fixed(7) },
  ui.TableColumn { title: "Group" },
  ui.TableColumn { title: "Population", width: :fit, align: :right },
  ui.TableColumn { title: "Interviews", width: :fit, align: :right },
  ui.TableColumn { title: "Weighted", width: :fit, align: :right },
  ui.TableColumn { title: "Each counts as", width: :fit, align: :right },
]

pub fn show(survey: Survey, edit app: App) {
  rounds = counted(survey.raking.rounds, "round", "rounds")
  ui.label("Weights, after {rounds} of adjusting for village, age and sex", style: strong)
  rows = app.overview.coverage
  has_pools = app.overview.pools > 0
  var headed = columns
  if has_pools { headed[1].title = "Group (* pooled)" }
  app.weights_row = ui.table_list("weights", headed, rows.size, app.weights_row, (at, column) => {
    row = rows[at]
    is_unrepresented = row.condition.group is some(group)
      and survey.unrepresented.of(row.condition.variable).has(group)
    style = if is_unrepresented { caution } else { Style {} }
    text = cell(survey, row, is_unrepresented, column)
    if column == 1 and pool_of(survey, row.condition) is not none {
      named_row.show("", text, " *", style)
    } else {
      ui.label(text, style: style, align: columns[column].align)
    }
  })

  ui.separator()
  selected = rows[app.weights_row].condition
  ui.text(condition_name(survey, selected), style: strong)
  if has_pools {
    ui.text(pool_of(survey, selected).map(pool => "Pool: {pool.name}") else "Not pooled")
  }

  // This is in every pass, so that Tab can't reach the screen that's hidden behind this one.
  ui.focus("weights")
  if ui.is_pressed(:escape) { app.is_showing_weights = false }
}

fn pool_of(survey: Survey, condition: Condition) -> Pool? {
  survey.population.groups.of(condition.variable)[try condition.group].pool
}

fn cell(survey: Survey, row: Coverage, is_unrepresented: Bool, column: Size) -> Text {
  groups = survey.population.groups.of(row.condition.variable)
  match column {
    0 => row.condition.variable.title
    1 => condition_name(survey, row.condition)
    2 => row.condition.group.map(at => groups[at].people.with_commas()) else "–"
    3 => row.interviews.with_commas()
    4 => row.weighted.to_fixed(0).with_commas()
    _ if is_unrepresented => "unrepresented"
    _ if row.interviews == 0 => ""
    else => "{(row.weighted / F64(row.interviews)).to_fixed(1).with_commas()} people"
  }
}

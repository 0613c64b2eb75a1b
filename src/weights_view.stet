// The screen that sets each population group beside its interviews.
import extra/term_ui as ui
import extra/tui { Style }
import ./app { App }
import ./named_row
import ./phrases { condition_name, counted }
import ./population { Pool }
import ./styles { caution, strong }
import ./subgroup { Condition }
import ./survey { Coverage, Survey }

table Column     | title: Str | width: ui.Length = :fit | align: ui.Align = :right {
  variable       | ""         | :fixed(7)               | :left
  group          | "Group"    | :fill                   | :left
  population     | "Population"
  interviews     | "Interviews"
  weighted       | "Weighted"
  each_counts_as | "Each counts as"
}

fn headings(has_pools: Bool) -> List<ui.TableColumn> {
  Column.all.map(column => ui.TableColumn {
    title: if column is :group and has_pools { "Group (* pooled)" } else { column.title },
    width: column.width,
    align: column.align,
  })
}

pub fn show(survey: Survey, edit app: App) {
  rounds = counted(survey.raking.rounds, "round", "rounds")
  ui.label("Weights, after {rounds} of adjusting for village, age and sex", style: strong)
  rows = app.overview.coverage
  has_pools = app.overview.pools > 0
  columns = headings(has_pools)
  app.weights_row = ui.table_list(
    "weights",
    columns,
    rows.size,
    app.weights_row,
    (at, position) => {
      column = Column.all[position]
      row = rows[at]
      is_unrepresented = row.condition.group is some(group)
        and survey.unrepresented.of(row.condition.variable).has(group)
      style = if is_unrepresented { caution } else { Style {} }
      text = cell(survey, row, is_unrepresented, column)
      if column is :group and pool_of(survey, row.condition) is not none {
        named_row.show("", text, " *", style)
      } else {
        ui.label(text, style: style, align: column.align)
      }
    },
  )

  ui.separator()
  selected = rows[app.weights_row].condition
  ui.text(condition_name(survey, selected), style: strong)
  if has_pools {
    ui.text(pool_of(survey, selected).map(pool => "Pool: {pool.name}") else "Not pooled")
  }

  // This is in every pass, so that Tab can't reach the screen that's hidden behind this one.
  ui.focus("weights")
  if ui.is_pressed(:escape) { app.is_showing_weights = false }
}

fn pool_of(survey: Survey, condition: Condition) -> Pool? {
  survey.population.groups.of(condition.variable)[try condition.group].pool
}

fn cell(survey: Survey, row: Coverage, is_unrepresented: Bool, column: Column) -> Text {
  groups = survey.population.groups.of(row.condition.variable)
  match column {
    :variable => row.condition.variable.title
    :group => condition_name(survey, row.condition)
    :population => row.condition.group.map(at => groups[at].people.with_commas()) else "–"
    :interviews => row.interviews.with_commas()
    :weighted => row.weighted.to_fixed(0).with_commas()
    :each_counts_as if is_unrepresented => "unrepresented"
    :each_counts_as if row.interviews == 0 => ""
    :each_counts_as => "{(row.weighted / F64(row.interviews)).to_fixed(1).with_commas()} people"
  }
}

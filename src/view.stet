// The frame around every screen, which keeps saying whom the survey leaves out.
import extra/term_ui as ui
import extra/tui
import ./app { App, Overview, Screen }
import ./named_row
import ./open_question_view
import ./phrases { counted, group_count, group_name, interview_count, people }
import ./question_list_view
import ./styles { alarm, caution, muted, strong }
import ./survey { Survey }
import ./variable { Variable }
import ./weights_view

pub fn show(survey: Survey, edit app: App) {
  ui.row(gap: 2, () => {
    ui.label(reach(survey), style: strong, width: :fill)
    ui.label("Minimum: {app.minimum.with_commas()}")
  })

  // With a remedy, a full screen may have no row to spare for a warning that wraps. Pools and a cap
  // share one row here, and a cap takes another in an open question.
  has_remedies = app.overview.pools > 0 or survey.capping is not none
  unrepresented_row(survey)
  unsettled_warning(survey, may_wrap: not has_remedies)
  if has_remedies { remedies_row(survey, app.overview) }
  ui.separator()
  if app.is_showing_weights {
    weights_view.show(survey, edit app)

    // A table forgets its scrolling and its widths unless it's drawn. So the screen that was left
    // is still drawn, with no rows, and from a copy so that its keys change nothing.
    var hidden = copy app
    ui.column(height: :fixed(0), () => show_screen(survey, edit hidden))
  } else {
    ui.column(height: :fill, () => show_screen(survey, edit app))
  }

  if ui.is_pressed(:char('w')) { app.is_showing_weights = not app.is_showing_weights }
  if ui.is_pressed(:char('+')) or ui.is_pressed(:char('=')) { app.raise_minimum() }
  if ui.is_pressed(:char('-')) { app.lower_minimum() }
  if ui.is_pressed(:char('q')) { ui.quit() }
  ui.text(key_help(app.is_showing_weights, app.screen), style: muted)
}

fn show_screen(survey: Survey, edit app: App) {
  match app.screen {
    :question_list => question_list_view.show(survey, edit app)
    :open_question => open_question_view.show(survey, edit app)
  }
}

// The library's own list of keys takes two rows, and leaves out the arrows.
table key_help(is_showing_weights: Bool, screen: Screen) -> Str {
  false | :question_list => "↑↓ question  Enter open  w weights  +- minimum  q quit"
  false | :open_question => "↑↓ Enter narrow  Esc back  v a s split  ←→ answer  n p question  +- min  q quit"
  true  | _              => "↑↓ scroll  Esc back  q quit"
}

fn reach(survey: Survey) -> Text {
  covered = survey.people_covered()
  part = if covered < survey.population.total { "at most {covered.with_commas()} of " } else { "" }
  "{interview_count(survey.profiles.size)} for {part}{people(survey.population.total)}"
}

fn unrepresented_row(survey: Survey) {
  if Variable.all.all(variable => survey.unrepresented.of(variable).is_empty()) { return }
  ui.with_size(height: :fixed(1), children: (columns, _) => {
    named = unrepresented_by_name(survey)
    line = if tui.display_width(named) <= columns { named } else { unrepresented_counts(survey) }
    ui.label(line, style: caution)
  })
}

fn unrepresented_by_name(survey: Survey) -> Text {
  missed = Variable.all.flat_map(variable => survey.unrepresented.of(variable).map(at => {
    group = survey.population.groups.of(variable)[at]
    "{variable.name} {group.name} ({people(group.people)})"
  }))

  count = if missed.size > 1 { ", {missed.size.with_commas()} groups" } else { "" }
  "Unrepresented{count}: {missed.join(", ")}"
}

fn unrepresented_counts(survey: Survey) -> Text {
  counts = Variable.all
    .filter(variable => not survey.unrepresented.of(variable).is_empty())
    .map(variable => group_count(variable, survey.unrepresented.of(variable).size))
  "Unrepresented: {counts.join(", ")} (w lists them)"
}

fn unsettled_warning(survey: Survey, may_wrap: Bool) {
  miss = survey.raking.unsettled else return
  group = survey.population.groups.of(miss.variable)[miss.group]
  before = "Weights didn't settle: {miss.variable.name} "
  name = if group.pool is some(pool) { "pool {pool.name}" } else { group.name }
  after = " has {miss.ratio.to_fixed(6).without_trailing_zeros()} times its share"
  if may_wrap {
    ui.text("{before}{name}{after}", style: alarm)
  } else {
    named_row.show(before, name, after, alarm)
  }
}

// Counts the pools and the capped interviews, and names the group that they leave furthest off.
fn remedies_row(survey: Survey, overview: Overview) {
  var used = List<Text>()
  if overview.pools > 0 { used.push(counted(overview.pools, "pool", "pools")) }
  if survey.capping is some(capping) {
    used.push("{overview.capped.with_commas()} capped at {capping.cap}")
  }

  remedies = used.join(", ")
  miss = survey.skewed_group else {
    ui.label(remedies)
    return
  }

  named_row.show(
    "{remedies}: {miss.variable.name} ",
    group_name(survey, miss.variable, miss.group),
    " has {miss.ratio.to_fixed(2)} times its share",
    caution,
  )
}

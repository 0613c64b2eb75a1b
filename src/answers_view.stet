// One group's answers to the open question, raw and weighted, and what they rest on.
import unicode
import extra/term_ui as ui
import extra/tui
import ./app { App }
import ./counts { Counts, Minimum }
import ./finding { Finding, Movement }
import ./interviews { Question }
import ./named_row
import ./phrases { counted, interview_count, percent, points, tenths }
import ./shifts { Adjustment }
import ./styles { caution, footing_style, strong }
import ./subgroup { Kind }

const bar_width = 12

// The rest of a long list of answers scrolls.
const max_answer_rows = 5

// The rest of the line about three adjustments takes at most 61 columns, so with a name that's cut
// to this it fits in 80. Where a cap's points make it longer, the row cuts the name further.
const max_answer_width = 18

table Column   | title: Str | width: ui.Length = :fit | align: ui.Align = :right {
  answer       | "  Answer" | :fill                   | :left
  count        | "Count"
  raw          | "Raw"      | :fixed(8)
  raw_bar      | ""         | :fixed(bar_width)       | :left
  weighted     | "Weighted" | :fixed(8)
  weighted_bar | ""         | :fixed(bar_width)       | :left
}

const headings = Column.all.map(column => {
  ui.TableColumn { title: column.title, width: column.width, align: column.align }
})

pub fn show(question: Question, finding: Finding, kind: Kind, width: Size, edit app: App) {
  counts = finding.counts
  footing = counts.footing(app.minimum)
  ui.label(counts_line(counts, finding.answered_share(app.minimum), width))
  ui.text(
    worth_line(counts, kind, app.minimum),
    style: if footing is :enough { strong } else { caution },
  )
  if counts.answered == 0 { return }

  answer_table(question, finding, edit app)
  answer = question.answers[app.answer]
  movement_row(answer, finding.movement(app.answer, app.minimum))
  if footing is not :too_few and finding.count(app.answer) > 0 {
    ui.label(handful_line(finding, app.answer), style: footing_style(footing))
  }
}

// A cap flatters the worth, so this gives the figures without it.
pub fn show_uncapped(uncapped: Finding, app: App) {
  if uncapped.counts.answered == 0 { return }
  shown = uncapped.percentages(app.answer, app.minimum)
  share = if shown is some(both) { "{percent(both.weighted)}, " } else { "" }
  ui.label("Without the cap: {share}worth {tenths(uncapped.counts.worth)}.")
}

// The line has only one row, so its words are shortened until its figures fit.
fn counts_line(counts: Counts, answered_share: Int?, width: Size) -> Text {
  everyone = interview_count(counts.interviews())
  answered = counts.answered.with_commas()
  refused = counts.refused.with_commas()
  blank = counts.blank.with_commas()
  share = answered_share.map(part => percent(part))
    else return "{everyone}: {answered} answered, {refused} refused, {blank} blank"

  asked = "{counts.interviews().with_commas()} asked"
  wordings: List<Text> = [
    "{everyone}: {answered} answered ({share} of the weight), {refused} refused, {blank} blank",
    "{asked}: {answered} answered ({share} of weight), {refused} refused, {blank} blank",
  ]
  wordings.first_where(line => tui.display_width(line) <= width)
    else "{asked}: {answered} ans. ({share} wt.), {refused} ref., {blank} blank"
}

fn worth_line(counts: Counts, kind: Kind, minimum: Minimum) -> Text {
  worth = "Worth {tenths(counts.worth)} equally weighted interviews."
  match counts.footing(minimum) {
    :no_interviews if kind is :population_group =>
      "Unrepresented: nobody in this group was interviewed."
    :no_interviews => "No interview is in this group."
    :too_few => "{worth} No percentages under {counted(minimum, "answer", "answers")}."
    :thin => "{worth} Thin: that's less than your minimum."
    :enough => worth
  }
}

fn answer_table(question: Question, finding: Finding, edit app: App) {
  height: ui.Length = :fixed(1 + min(question.answers.size, max_answer_rows))
  app.answer = ui.table_list(
    "answers",
    headings,
    question.answers.size,
    app.answer,
    takes_focus: false,
    height: height,
    cell: (answer, position) => {
      column = Column.all[position]
      ui.label(cell(question, finding, app, answer, column), align: column.align)
    },
  )
}

fn cell(question: Question, finding: Finding, app: App, answer: Size, column: Column) -> Text {
  match column {
    :answer => "{if answer == app.answer { "›" } else { " " }} {question.answers[answer]}"
    :count => finding.count(answer).with_commas()
    :raw => finding.percentages(answer, app.minimum).map(both => percent(both.raw)) else "–"
    :raw_bar => finding.percentages(answer, app.minimum).map(both => bar(both.raw)) else ""
    :weighted =>
      finding.percentages(answer, app.minimum).map(both => percent(both.weighted)) else "–"
    :weighted_bar =>
      finding.percentages(answer, app.minimum).map(both => bar(both.weighted)) else ""
  }
}

// `share` is in tenths of a percent.
fn bar(share: Int) -> Text {
  eighths = share * bar_width * 8 / 1000
  "█".repeat(eighths / 8) + ["", "▏", "▎", "▍", "▌", "▋", "▊", "▉"][eighths % 8]
}

fn movement_row(answer: Str, movement: Movement) {
  mover = movement.most?.title else "No adjustment"
  named_row.show(
    "{mover} moved “",
    unicode.truncate(answer, max_answer_width),
    "”{how_far(movement)}",
  )
}

fn how_far(movement: Movement) -> Text {
  most = movement.most else return "."
  shifts = movement.points else return " most."
  largest = shifts.of(most) else panic("only an adjustment that was made is named")
  others = Adjustment.all
    .filter(other => other != most)
    .filter_map(other => shifts.of(other).map(shift => "{other.name} {points(shift)}"))
  " most: {points(largest)} points ({others.join(", ")})"
}

fn handful_line(finding: Finding, answer: Size) -> Text {
  count = finding.count(answer)
  if count == 1 { return "That answer rests on a single interview." }
  handful = finding.handful(answer).with_commas()
  "Half of that answer's weight is in {handful} of its {interview_count(count)}."
}

// A visit to the weights screen has to leave the view as it was, scrolling and selection included.
import ./analyst { Analyst }
import ./key_codes {
  back_tab, backspace, click, down, end, enter, escape, left, page_down, right, tab, up, wheel_down,
}
import ./samples { survey_of }

// Every table is too long for the screen.
fn long_survey() -> Survey {
  var totals = "variable,group,population\nage,18+,3000\nsex,f,1500\nsex,m,1500\n"
  var rows = "village,age,sex,{List.filled_by(30, at => "Q{at}").join(",")}\n"
  for at in 0..30 {
    totals.add("village,V{at},100\n")
    for sex in ["f", "m"] { rows.add("V{at},30,{sex}{",A{at % 12}".repeat(30)}\n") }
  }

  survey_of(totals, rows)
}

// The mouse is over the answers or the groups, when a question is open.
table Step     | keys: Text {
  up           | up
  down         | down
  right        | right
  left         | left
  page_down    | page_down
  end          | end
  enter        | enter
  backspace    | backspace
  tab          | tab
  back_tab     | back_tab
  next         | "n"
  by_sex       | "s"
  by_village   | "v"
  click_answer | click(5, 9)
  click_group  | click(5, 20)
  wheel        | wheel_down(5, 20)
}

type Steps = List<Step> where it.size <= 12

// Compares an analyst who visits the weights screen with one who stays, and with one who goes there
// from the first screen.
fn check_visit(before: [Step], during: [Step], way_back: Str, after: [Step]) {
  survey = long_survey()
  var visiting = Analyst.new(survey, 1), staying = Analyst.new(survey, 1)
  var direct = Analyst.new(survey, 1)
  for step in before {
    _ = visiting.press(step.keys)
    _ = staying.press(step.keys)
  }

  weights = visiting.press("w")
  expect weights.text().contains("Weights, after")
  expect weights.runs() == direct.press("w").runs()
  for step in during {
    expect visiting.press(step.keys).runs() == direct.press(step.keys).runs()
  }

  expect visiting.press(way_back).runs() == staying.press("").runs()
  for step in after {
    expect visiting.press(step.keys).runs() == staying.press(step.keys).runs()
  }
}

test "tables that were scrolled come back as they were, whatever is pressed meanwhile" {
  set_time_limit(120s)
  in_list: List<Step> = [:end, :up, :up]
  in_question: List<Step> = [:enter, :left, :left, :end, :up]
  check_visit(each(in_list, in_question), [each(Step.all), :enter, :down], each(escape, "w"), [:up])
}

test "a visit to the weights screen changes nothing else" (
  opens_question: Bool,
  before: Steps,
  during: Steps,
  uses_escape: Bool,
  after: Steps,
) {
  set_time_limit(120s)
  opening: List<Step> = if opens_question { [:enter] } else { [] }
  check_visit(opening + before, during, if uses_escape { escape } else { "w" }, after)
}

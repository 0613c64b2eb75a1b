// The weights screen: first its table, then its names and pools, and then coming back from it.
import ./analyst { Analyst, screen_after }
import ./key_codes {
  back_tab, backspace, click, down, end, enter, escape, left, page_down, right, tab, up, wheel_down,
}
import ./samples {
  long_name, long_survey, mostly_old, numbered_rows, pooled_sample, river, sample, small_survey,
  survey_of, two_villages, with_pools,
}

test "the weights screen says how many rounds of adjusting it took" {
  expect screen_after(sample(), "w")[3]
    == "Weights, after 11 rounds of adjusting for village, age and sex"
  expect screen_after(small_survey(["Yes"]), "w", minimum: 1)[2]
    == "Weights, after 0 rounds of adjusting for village, age and sex"
}

test "the weights screen sets each group beside its interviews" {
  screen = screen_after(river(), "w")
  expect screen[..2] == [
    "24 interviews for at most 800 of 1,000 people Minimum: 5",
    "Unrepresented: village Foz (200 people)",
  ]
  expect screen[5..9] == [
    "Village Porto 200 20 200 10.0 people",
    "Village Lago 600 4 600 150.0 people",
    "Village Foz 200 0 0 unrepresented",
    "Village Tapera 0 0 0",
  ]
}

// The two who gave no village are the only men, so they stand for half of the people.
test "the weights screen lists the interviews that gave no group" {
  rows = "village,age,sex,Q\nPorto,young,female,\nPorto,old,female,\n,young,male,\n,old,male,"
  expect screen_after(survey_of(mostly_old, rows), "w")[4..7] == [
    "Village Porto 1,000 2 500 250.0 people",
    "Village (village not given) – 2 500 250.0 people",
    "Age young 200 2 200 100.0 people",
  ]
}

test "a row with nothing but an id isn't an interview, or a repeat" {
  screen = screen_after(survey_of(two_villages, numbered_rows + "\n3,,,,".repeat(each(1, 2))), "w")
  expect screen[0].starts_with("4 interviews")
    and screen[4] == "Village Porto Novo 600 2 600 300.0 people"
  expect screen.all(line => not line.contains("not given"))
}

test "the weights screen gives the selected group's whole name under its table" {
  survey = survey_of(
    two_villages.replace("Santa Luzia", long_name),
    numbered_rows.replace("Santa Luzia", long_name),
  )
  expect screen_after(survey, "w")[22] == "Porto Novo"
  expect screen_after(survey, "w{down}")[22] == long_name
}

test "a name that's wider than the screen wraps, and its row stays in view" {
  name = "{long_name} ".repeat(5) + "de Cima"
  villages = List.filled_by(30, at => "village,V{at},1\n").join("")
  totals = "variable,group,population\n{villages}village,{name},70\nage,18+,100\nsex,f,100"
  screen = screen_after(survey_of(totals, "village,age,sex,Q\nV0,30,f,Yes"), "w" + down.repeat(30))
  expect screen[20..23].join(" ") == name
  expect screen[18].starts_with("Village Nossa Senhora")
}

test "the weights screen marks pooled groups, and an unrepresented one isn't in its pool's total" {
  survey = pooled_sample()
  screen = screen_after(survey, "w" + down.repeat(5))
  expect screen[..2] == [
    "296 interviews for at most 7,780 of 8,200 people Minimum: 5",
    "Unrepresented: village Foz do Tapiri (420 people)",
  ]
  expect screen.filter(line => line.starts_with("Group") or line.starts_with("Village")) == [
    "Group (* pooled) Population Interviews Weighted Each counts as",
    "Village Porto Novo 2,100 150 2,100 14.0 people",
    "Village São Francisco 1,250 78 1,250 16.0 people",
    "Village Boca do Lago 900 36 900 25.0 people",
    "Village Santa Luzia * 1,150 21 2,479 118.0 people",
    "Village Igarapé Preto * 1,400 7 667 95.4 people",
    "Village Alto Jauari * 980 4 384 95.9 people",
    "Village Foz do Tapiri * 420 0 0 unrepresented",
  ]
  expect screen[21..23] == ["Alto Jauari", "Pool: Upriver"]
  expect screen_after(survey, "w")[21..23] == ["Porto Novo", "Not pooled"]
}

test "a long name and its pool's can both be read" {
  totals =
    with_pools(two_villages.replace("Santa Luzia", long_name), [(long_name, "Up {long_name}")])
  survey = survey_of(totals, numbered_rows.replace("Santa Luzia", long_name))
  screen = screen_after(survey, "w{down}")
  expect screen.has("Village Nossa Senhora do Livra… * 400 2 400 200.0 people")
  expect screen[21..23] == [long_name, "Pool: Up {long_name}"]
}

test "the weights screen cuts a name, and not its mark or the largest figures" {
  totals = "variable,group,population,pool\nvillage,{long_name},10000000000,Upriver\n"
    + "age,18+,10000000000,\nsex,f,10000000000,"
  screen = screen_after(survey_of(totals, "village,age,sex,Q\n{long_name},30,f,Yes"), "w")
  expect screen.any(line => {
    line.ends_with("* 10,000,000,000 1 10,000,000,000 10,000,000,000.0 people")
  })
}

test "w works from an open question, and Escape or w brings back the same screen" {
  survey = sample()
  keys = "{down}{enter}{left}{down}{enter}{down}"
  before = screen_after(survey, keys)
  expect before[1] == "Unrepresented: village Foz do Tapiri (420 people)"
  expect screen_after(survey, "{keys}w") == screen_after(survey, "w")
  expect screen_after(survey, "{keys}w{each(escape, "w")}") == before
}

test "a change to the minimum on the weights screen is kept on returning" {
  santa_luzia = "{down}{enter}{right}{down.repeat(3)}{enter}"
  before = screen_after(sample(), santa_luzia, minimum: 20)
  expect before[4] == "Santa Luzia"
  expect before[6] == "Worth 14.5 equally weighted interviews. Thin: that's less than your minimum."
  expect before[9].starts_with("› Up to a day 17 81.0% ") and before[9].contains(" 82.7% ")

  after = screen_after(sample(), "{santa_luzia}w+={escape}", minimum: 20)
  expect after[0].ends_with("Minimum: 22") and after[4] == "Santa Luzia"
  expect after[6].ends_with("No percentages under 22 answers.")
  expect after.all(line => not line.contains("%"))
}

// The mouse is over the answers or the groups, when a question is open.
table Step     | keys: Text {
  up           | up
  down         | down
  right        | right
  left         | left
  page_down    | page_down
  end          | end
  enter        | enter
  backspace    | backspace
  tab          | tab
  back_tab     | back_tab
  next         | "n"
  by_sex       | "s"
  by_village   | "v"
  click_answer | click(5, 9)
  click_group  | click(5, 20)
  wheel        | wheel_down(5, 20)
}

type Steps = List<Step> where it.size <= 12

// A visit has to leave the view as it was, scrolling and selection included. This compares an
// analyst who visits the weights screen with one who stays, and with one who goes there from the
// first screen.
fn check_visit(before: [Step], during: [Step], way_back: Str, after: [Step]) {
  survey = long_survey()
  var visiting = Analyst.new(survey, 1), staying = Analyst.new(survey, 1)
  var direct = Analyst.new(survey, 1)
  for step in before {
    _ = visiting.press(step.keys)
    _ = staying.press(step.keys)
  }

  weights = visiting.press("w")
  expect weights.text().contains("Weights, after")
  expect weights.runs() == direct.press("w").runs()
  for step in during {
    expect visiting.press(step.keys).runs() == direct.press(step.keys).runs()
  }

  expect visiting.press(way_back).runs() == staying.press("").runs()
  for step in after {
    expect visiting.press(step.keys).runs() == staying.press(step.keys).runs()
  }
}

test "tables that were scrolled come back as they were, whatever is pressed meanwhile" {
  set_time_limit(120s)
  in_list: List<Step> = [:end, :up, :up]
  in_question: List<Step> = [:enter, :left, :left, :end, :up]
  check_visit(each(in_list, in_question), [each(Step.all), :enter, :down], each(escape, "w"), [:up])
}

test "a visit to the weights screen changes nothing else" (
  opens_question: Bool,
  before: Steps,
  during: Steps,
  uses_escape: Bool,
  after: Steps,
) {
  set_time_limit(120s)
  opening: List<Step> = if opens_question { [:enter] } else { [] }
  check_visit(opening + before, during, if uses_escape { escape } else { "w" }, after)
}

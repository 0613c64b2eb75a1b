// The keys that choose an answer or a question, and how a full screen shares out its rows.
import ./analyst { screen_after }
import ./key_codes { down, enter, escape, left, right }
import ./samples { crowded_survey, long_name, river, river_totals, sample, small_survey, survey_of }

test "left and right choose the answer that's explained" {
  screen = screen_after(river(), enter + each(left, right))
  expect screen.has("Village moved “No” most: +37.5 points (age 0.0, sex 0.0)")
}

test "left and right go round a long list of answers, which scrolls to the chosen one" {
  survey = small_survey(["A", "B", "C", "D", "E", "F", "G"])
  (keys, answers) =
    each((left, ["C", "D", "E", "F", "› G"]), ("{left}{right}", ["› A", "B", "C", "D", "E"]))
  expect screen_after(survey, enter + keys, minimum: 1)[7..12].map(row => row.cut_text(" 1 ").0)
    == answers
}

test "p goes round to the last question, which is then the one that's selected in the list" {
  expect screen_after(sample(), "{enter}p" + each("", "{escape}{enter}"))[3]
    == "Has anyone here worked in gold mining?"
}

test "another question starts at its commonest answer" {
  screen = screen_after(river(), "{enter}{right}" + each("n", "p"))
  expect screen[3] == "Owns a boat?" and screen.has("No adjustment moved “No”.")
}

test "the subgroup stays when the question changes" {
  expect screen_after(river(), "{enter}{down}{enter}n")[3..6]
    == ["Owns a boat?", "Lago", "4 interviews: 0 answered, 4 refused, 0 blank"]
}

// A full screen

test "a long question is shown whole once it's opened" {
  title = "Has the river changed? ".repeat(4) + "Say how."
  survey = survey_of(river_totals, "village,age,sex,{title}\nPorto,30,male,Yes")
  expect screen_after(survey, enter)[3..5].join(" ") == title
}

test "a question that's too long for the screen leaves room for the table of groups" {
  title = "In the last year, did anyone here go without care for want of a boat? ".repeat(7)
  rows = ["Always", "Often", "Sometimes", "Seldom", "Never"].map(reply => "Porto,30,male,{reply}\n")
  survey = survey_of(river_totals, "village,age,sex,\"{title}\"\n" + rows.join(""))
  expect screen_after(survey, enter).any(line => line.starts_with("Porto 5 0 5.0 20.0% 20.0% none"))
}

// What competes for the rows of the question's screen.
type Crowding {
  title_lines: Few,
  words_per_line: Few,
  answers: Few,
  has_unreached_village: Bool,
  has_long_warning: Bool,
  extra_rows: Few,
}

type Few = Int where 1 <= it <= 16

test "however crowded the screen is, only the question's wording is cut short" (
  crowding: Crowding,
) {
  survey = crowded_survey(
    "{"Question ".repeat(crowding.words_per_line)}\n".repeat(crowding.title_lines),
    List.filled_by(crowding.answers, at => "A{at}"),
    lago: if crowding.has_long_warning {
      "Lago de Nossa Senhora do Perpétuo Socorro"
    } else {
      "Lago"
    },
    people_in_foz: if crowding.has_unreached_village { 100 } else { 0 },
  )

  screen = screen_after(survey, enter, minimum: 1, rows: 23 + crowding.extra_rows)
  expect screen.join(" ").contains("times its share")
  expect screen.any(line => line.starts_with("Unrepresented")) == crowding.has_unreached_village

  answers = List.filled_by(min(crowding.answers, 5) - 1, at => "A{at + 1} 2 ")
  starts = ["Question", "Everyone", "{2 * crowding.answers} interviews:", "Worth", "› A0 2 "]
    + answers
    + [
      "No adjustment moved",
      "Half of",
      "“A0” by village",
      "Village Answered",
      "Porto",
      "Lago",
      "↑↓",
    ]
  for start in starts { expect screen.any(line => line.starts_with(start)) }
}

// Every warning is there, each with a name that's too long, and there are more answers than rows.
test "with remedies, the fullest screen keeps its results, two groups and every figure" {
  (is_pooled, cap) = each((true, ""), (false, "1.1"), (true, "1.1"))
  (porto, lago) = ("Porto {long_name} de Baixo", "Lago {long_name}")
  survey = crowded_survey(
    "Question\n".repeat(each(1, 2, 30)),
    List.filled_by(6, at => "A{at} {long_name}"),
    porto,
    lago,
    last_rows: "{porto},30,female,A0 {long_name}\n{lago},30,male,",
    is_pooled: is_pooled,
    cap: cap,
  )

  screen = screen_after(survey, enter, minimum: 1)
  expect screen[1].starts_with("Unrepresented")
  expect screen[2].starts_with(
    "Weights didn't settle: village {if is_pooled { "pool " } else { "" }}Porto"
  )
  expect screen[2].ends_with("… has 4.5 times its share")
  expect screen[3].contains(": village Porto") and screen[3].ends_with("… has 4.50 times its share")
  expect screen.any(line => line.contains(" moved “A0 ") and line.ends_with(")"))
  expect screen.any(line => line.starts_with("Without the cap: ")) == not cap.is_empty()

  starts = [
    "Question",
    "Everyone",
    "14 interviews: 13 answered (",
    "Worth",
    "› A0",
    "A1",
    "A2",
    "A3",
    "A4",
    "Half of",
  ]
  for start in starts { expect screen.any(line => line.starts_with(start)) }
  expect ["Porto", "Lago"].all(group => screen.any(line => line.starts_with(group)))
  expect screen[23].starts_with("↑↓")
}

// The table of groups, and narrowing the view to one of them.
import ./analyst { screen_after }
import ./key_codes { backspace, down, enter, escape, right }
import ./samples {
  mostly_old, one_missed_of_each, river, river_rows, river_totals, sample, survey_of, unsettled,
}

test "the breakdown tells apart too few, unrepresented and empty villages" {
  expect screen_after(river(), enter)[13..19] == [
    "“Yes” by village",
    "Village Answered Refused Worth Raw Weighted Moved most by",
    "Porto 18 1 18.0 88.9% 88.9% none",
    "Lago 4 0 4.0 – – none (too few)",
    "Foz 0 0 0.0 – – unrepresented",
    "Tapera 0 0 0.0 – – no population",
  ]
}

test "a combination is unrepresented unless one of its groups has no population" {
  screen = screen_after(one_missed_of_each(), "{enter}{enter}s")
  expect screen.has("“Yes” by sex, within Porto")
  expect screen.has("other 0 0 0.0 – – no population") and screen.has("m 0 0 0.0 – – unrepresented")
}

test "a village where everyone gave their age isn't unrepresented among those who didn't" {
  survey = survey_of(river_totals, river_rows() + "Porto,,male,No,No")
  expect screen_after(survey, "{enter}a{down}{enter}").has("Lago 0 0 0.0 – – no interviews")
  expect screen_after(survey, "{enter}a{down}{enter}{down}{enter}")[4..7] == [
    "(age not given) › Lago",
    "0 interviews: 0 answered, 0 refused, 0 blank",
    "No interview is in this group.",
  ]
}

// Half of each age says Yes, and only the young say No.
test "the table of groups names what moved the chosen answer, and not the first" {
  rows = "village,age,sex,Q\n"
    + "Porto,young,male,Yes\nPorto,young,female,Yes\nPorto,old,male,Yes\nPorto,old,female,Yes\n"
    + "Porto,young,male,No\nPorto,young,female,No\nPorto,old,male,Maybe\nPorto,old,female,Maybe"
  survey = survey_of(mostly_old, rows)
  expect screen_after(survey, enter).has("Porto 8 0 5.9 50.0% 50.0% none")
  expect screen_after(survey, "{enter}{right}").has("Porto 8 0 5.9 25.0% 10.0% age")
  expect screen_after(survey, "{enter}{right}", minimum: 9).has("Porto 8 0 5.9 – – age (too few)")
}

test "a subgroup with almost no weight has the right row in the table of groups" {
  (minimum, verdict) = each((1, "sex"), (2, "sex (thin)"))
  screen = screen_after(unsettled(1), "{enter}{enter}", minimum)
  expect screen[1].starts_with("Weights didn't settle")
  expect screen[15..17] == ["18-34 2 0 1.7 50.0% 29.1% {verdict}", "35+ 4 0 3.3 75.0% 55.2% sex"]
}

// Narrowing, and going back

// Weighting the women afresh would give Porto a quarter of their weight, and Yes 62.5%. With the
// survey's weights, it has 9 × 10 + 150 people of 390.
test "narrowing keeps the survey's weights" {
  screen = screen_after(river(), "{enter}s{enter}")
  expect screen[4..6]
    == ["female", "12 interviews: 11 answered (97.5% of the weight), 1 refused, 0 blank"]
  expect screen[8].starts_with("› Yes 10 90.9%") and screen[8].contains("61.5%")
  expect screen.has("“Yes” by village, within female")
}

test "narrowing again adds a condition, and Escape takes them off in turn" {
  expect screen_after(river(), "{enter}{down}{enter}s{down}{enter}")[4] == "Lago › male"
  expect screen_after(river(), "{enter}{down}{enter}s{down}{enter}{escape}")[4] == "Lago"
  expect screen_after(river(), "{enter}{down}{enter}{escape}") == screen_after(river(), enter)
  expect screen_after(river(), "{enter}{enter}{backspace}{backspace}") == screen_after(river(), "")
}

test "a second village replaces the first, and is the first condition that Escape takes off" {
  keys = "{down}{enter}{enter}s{enter}v{down}{enter}"
  screen = screen_after(sample(), keys, minimum: 20)
  expect screen[4] == "female › São Francisco" and screen[5].starts_with("60 interviews:")
  expect screen[6].starts_with("Worth 45.4 ")

  widened = screen_after(sample(), keys + escape, minimum: 20)
  expect widened[4] == "female" and widened[5].starts_with("199 interviews:")
  expect widened[6].starts_with("Worth 33.9 ")
}

test "those who didn't give their age are a subgroup too" {
  survey = survey_of(river_totals, "village,age,sex,Q\nPorto,30,male,Yes\nPorto,,male,No")
  expect screen_after(survey, "{enter}a{down}{enter}")[4..6]
    == ["(age not given)", "1 interview: 1 answered, 0 refused, 0 blank"]
}

test "Escape goes back to the row of those who didn't give their age" {
  survey = survey_of(river_totals, "village,age,sex,Q\nPorto,30,male,Yes\nPorto,,male,No")
  expect screen_after(survey, "{enter}a{down}{enter}{escape}{enter}")[4] == "(age not given)"
}

test "the group that was narrowed to is still selected when its table comes back" {
  survey = survey_of(river_totals, river_rows() + ",,,Yes,No")
  letter = each("v", "a", "s")
  narrowing = "{enter}{letter}{down.repeat(each(0..5))}{enter}"
  expect screen_after(survey, "{narrowing}{each(escape, letter)}{enter}")
    == screen_after(survey, narrowing)
}

import ./analyst { Analyst, screen_after }
import ./key_codes { backspace, down, enter, escape, left, right }
import ./samples {
  health_post, long_name, mostly_old, one_missed_of_each, pooled_sample, river, river_rows,
  river_totals, sample, survey_of, two_heavy, two_villages, unsettled, unsettled_totals, with_pools,
}

test "a survey that reached everyone has no warnings" {
  rows = "village,age,sex,Q\nPorto,30,male,\nPorto,30,female,\nLago,30,male,\nLago,30,female,"
  screen = screen_after(survey_of(river_totals, rows + "\nFoz,30,male,"), "")
  expect screen[0] == "5 interviews for 1,000 people Minimum: 5" and screen[1].starts_with("─")
}

test "weights that didn't settle are reported" {
  survey = survey_of(river_totals, "village,age,sex,Q\nPorto,30,male,Yes\nLago,30,female,No")
  expect screen_after(survey, "")[2] == "Weights didn't settle: village Porto has 2 times its share"
}

test "a warning about any variable stays on every screen" {
  survey = survey_of(mostly_old, "village,age,sex,Q\nPorto,young,male,Yes\nPorto,old,female,No")
  expect screen_after(survey, each("", "w", enter, "{enter}{enter}"))[1]
    == "Weights didn't settle: age young has 2.5 times its share"
}

test "an age group or a sex with no interviews is named, as a village is" {
  screen = screen_after(one_missed_of_each(), "w")
  expect screen[0] == "1 interview for at most 70 of 100 people Minimum: 5"
  expect screen[1] == "Unrepresented: 1 village, 1 age group, 1 sex (w lists them)"
  expect screen_after(one_missed_of_each(), "w", columns: 90)[1]
    == "Unrepresented, 3 groups: village Foz (10 people), age young (30 people), sex m (20 people)"
  expect screen[5..12] == [
    "Village Porto 90 1 70 70.0 people",
    "Village Foz 10 0 0 unrepresented",
    "Age old 70 1 70 70.0 people",
    "Age young 30 0 0 unrepresented",
    "Sex other 0 0 0",
    "Sex f 80 1 70 70.0 people",
    "Sex m 20 0 0 unrepresented",
  ]
}

test "unrepresented groups that don't fit on their line are counted by variable" {
  villages =
    "Nossa Senhora do Livramento,200\nvillage,São Sebastião do Uatumã,120\nvillage,Foz do Tapiri,80"
  survey = survey_of(
    two_villages.replace("Santa Luzia,400", villages),
    "village,age,sex,Q\nPorto Novo,30,female,Yes\nPorto Novo,40,male,No",
  )
  keys = each("", "w", enter, "{enter}{enter}", "{enter}w")
  expect screen_after(survey, keys)[1] == "Unrepresented: 3 villages, 1 age group (w lists them)"
  expect screen_after(survey, keys, columns: 200)[1]
    == "Unrepresented, 4 groups: village Nossa Senhora do Livramento (200 people), "
      + "village São Sebastião do Uatumã (120 people), village Foz do Tapiri (80 people), "
      + "age 60+ (300 people)"
}

test "a combination is unrepresented unless one of its groups has no population" {
  screen = screen_after(one_missed_of_each(), "{enter}{enter}s")
  expect screen.has("“Yes” by sex, within Porto")
  expect screen.has("other 0 0 0.0 – – no population") and screen.has("m 0 0 0.0 – – unrepresented")
}

test "the minimum stops at 1" {
  expect screen_after(river(), "-------+")[0].ends_with("Minimum: 2")
}

test "left and right choose the answer that's explained" {
  screen = screen_after(river(), enter + each(left, right))
  expect screen.has("Village moved “No” most: +37.5 points (age 0.0, sex 0.0)")
}

test "another question starts at its commonest answer" {
  screen = screen_after(river(), "{enter}{right}" + each("n", "p"))
  expect screen[3] == "Owns a boat?" and screen.has("No adjustment moved “No”.")
}

test "the breakdown tells apart too few, unrepresented and empty villages" {
  expect screen_after(river(), enter)[13..19] == [
    "“Yes” by village",
    "Village Answered Refused Worth Raw Weighted Moved most by",
    "Porto 18 1 18.0 88.9% 88.9% none",
    "Lago 4 0 4.0 – – none (too few)",
    "Foz 0 0 0.0 – – unrepresented",
    "Tapera 0 0 0.0 – – no population",
  ]
}

// Weighting the women afresh would give Porto a quarter of their weight, and Yes 62.5%. With the
// survey's weights, it has 9 × 10 + 150 people of 390.
test "narrowing keeps the survey's weights" {
  screen = screen_after(river(), "{enter}s{enter}")
  expect screen[4..6]
    == ["female", "12 interviews: 11 answered (97.5% of the weight), 1 refused, 0 blank"]
  expect screen[8].starts_with("› Yes 10 90.9%") and screen[8].contains("61.5%")
  expect screen.has("“Yes” by village, within female")
}

test "narrowing again adds a condition, and Escape takes them off in turn" {
  expect screen_after(river(), "{enter}{down}{enter}s{down}{enter}")[4] == "Lago › male"
  expect screen_after(river(), "{enter}{down}{enter}s{down}{enter}{escape}")[4] == "Lago"
  expect screen_after(river(), "{enter}{down}{enter}{escape}") == screen_after(river(), enter)
  expect screen_after(river(), "{enter}{enter}{backspace}{backspace}") == screen_after(river(), "")
}

test "the subgroup stays when the question changes" {
  expect screen_after(river(), "{enter}{down}{enter}n")[3..6]
    == ["Owns a boat?", "Lago", "4 interviews: 0 answered, 4 refused, 0 blank"]
}

// Half of each age says Yes, and only the young say No.
test "the table of groups names what moved the chosen answer, and not the first" {
  rows = "village,age,sex,Q\n"
    + "Porto,young,male,Yes\nPorto,young,female,Yes\nPorto,old,male,Yes\nPorto,old,female,Yes\n"
    + "Porto,young,male,No\nPorto,young,female,No\nPorto,old,male,Maybe\nPorto,old,female,Maybe"
  survey = survey_of(mostly_old, rows)
  expect screen_after(survey, enter).has("Porto 8 0 5.9 50.0% 50.0% none")
  expect screen_after(survey, "{enter}{right}").has("Porto 8 0 5.9 25.0% 10.0% age")
  expect screen_after(survey, "{enter}{right}", minimum: 9).has("Porto 8 0 5.9 – – age (too few)")
}

test "those who didn't give their age are a subgroup too" {
  survey = survey_of(river_totals, "village,age,sex,Q\nPorto,30,male,Yes\nPorto,,male,No")
  expect screen_after(survey, "{enter}a{down}{enter}")[4..6]
    == ["(age not given)", "1 interview: 1 answered, 0 refused, 0 blank"]
}

test "Escape goes back to the row of those who didn't give their age" {
  survey = survey_of(river_totals, "village,age,sex,Q\nPorto,30,male,Yes\nPorto,,male,No")
  expect screen_after(survey, "{enter}a{down}{enter}{escape}{enter}")[4] == "(age not given)"
}

test "the group that was narrowed to is still selected when its table comes back" {
  survey = survey_of(river_totals, river_rows() + ",,,Yes,No")
  letter = each("v", "a", "s")
  narrowing = "{enter}{letter}{down.repeat(each(0..5))}{enter}"
  expect screen_after(survey, "{narrowing}{each(escape, letter)}{enter}")
    == screen_after(survey, narrowing)
}

test "a village where everyone gave their age isn't unrepresented among those who didn't" {
  survey = survey_of(river_totals, river_rows() + "Porto,,male,No,No")
  expect screen_after(survey, "{enter}a{down}{enter}").has("Lago 0 0 0.0 – – no interviews")
  expect screen_after(survey, "{enter}a{down}{enter}{down}{enter}")[4..7] == [
    "(age not given) › Lago",
    "0 interviews: 0 answered, 0 refused, 0 blank",
    "No interview is in this group.",
  ]
}

test "no keys or clicks, at any size, show a percentage when every group is too small" (
  choices: List<u8>,
  columns: u8,
  rows: u8,
) {
  set_time_limit(120s)
  survey = river()
  var analyst = Analyst.new(survey, 23 + choices.size, Int(rows), Int(columns))
  for sight in analyst.explore(enter, choices) {
    screen = sight.frame.text()
    expect not screen.contains("%") and not screen.contains("points")
  }
}

test "the unrepresented village is named on every screen" (choices: List<u8>) {
  set_time_limit(120s)
  survey = river()
  var analyst = Analyst.new(survey, 2)
  for sight in analyst.explore(enter, choices) {
    expect sight.frame.text().contains("Unrepresented: village Foz")
  }
}

test "a long question is shown whole once it's opened" {
  title = "Has the river changed? ".repeat(4) + "Say how."
  survey = survey_of(river_totals, "village,age,sex,{title}\nPorto,30,male,Yes")
  expect screen_after(survey, enter)[3..5].join(" ") == title
}

test "a question that's too long for the screen leaves room for the table of groups" {
  title = "In the last year, did anyone here go without care for want of a boat? ".repeat(7)
  rows = ["Always", "Often", "Sometimes", "Seldom", "Never"].map(reply => "Porto,30,male,{reply}\n")
  survey = survey_of(river_totals, "village,age,sex,\"{title}\"\n" + rows.join(""))
  expect screen_after(survey, enter).any(line => line.starts_with("Porto 5 0 5.0 20.0% 20.0% none"))
}

// What competes for the rows of the question's screen.
type Crowding {
  title_lines: Few,
  words_per_line: Few,
  answers: Few,
  has_unreached_village: Bool,
  has_long_warning: Bool,
  extra_rows: Few,
}

type Few = Int where 1 <= it <= 16

// Porto's interviews are women and Lago's are men, and each gives each answer once before
// `last_rows`. Lago has more people than there are men, so raking can't settle. Nobody reached Foz.
fn crowded_survey(
  title: Str,
  answers: [Text],
  porto: Str = "Porto",
  lago: Str = "Lago",
  people_in_foz: Int = 100,
  last_rows: Str = "",
  is_pooled: Bool = false,
  cap: Str = "",
) -> Survey {
  totals = "variable,group,population\nvillage,{porto},100\nvillage,{lago},{900 - people_in_foz}\n"
    + "village,Foz,{people_in_foz}\nage,18+,1000\nsex,female,500\nsex,male,500"
  rows = answers.map(answer => "{porto},30,female,{answer}\n{lago},30,male,{answer}\n")
  survey_of(
    if is_pooled { with_pools(totals, [(porto, porto), ("Foz", porto)]) } else { totals },
    "village,age,sex,\"{title}\"\n" + rows.join("") + last_rows,
    cap,
  )
}

test "however crowded the screen is, only the question's wording is cut short" (
  crowding: Crowding,
) {
  survey = crowded_survey(
    "{"Question ".repeat(crowding.words_per_line)}\n".repeat(crowding.title_lines),
    List.filled_by(crowding.answers, at => "A{at}"),
    lago: if crowding.has_long_warning {
      "Lago de Nossa Senhora do Perpétuo Socorro"
    } else {
      "Lago"
    },
    people_in_foz: if crowding.has_unreached_village { 100 } else { 0 },
  )

  screen = screen_after(survey, enter, minimum: 1, rows: 23 + crowding.extra_rows)
  expect screen.join(" ").contains("times its share")
  expect screen.any(line => line.starts_with("Unrepresented")) == crowding.has_unreached_village

  answers = List.filled_by(min(crowding.answers, 5) - 1, at => "A{at + 1} 2 ")
  starts = ["Question", "Everyone", "{2 * crowding.answers} interviews:", "Worth", "› A0 2 "]
    + answers
    + [
      "No adjustment moved",
      "Half of",
      "“A0” by village",
      "Village Answered",
      "Porto",
      "Lago",
      "↑↓",
    ]
  for start in starts { expect screen.any(line => line.starts_with(start)) }
}

test "each screen's keys fit on its last row" {
  last = screen_after(river(), each("", "w", enter))[23]
  expect last.starts_with("↑↓") and last.ends_with("q quit")
}

test "a subgroup with almost no weight has the right row in the table of groups" {
  (minimum, verdict) = each((1, "sex"), (2, "sex (thin)"))
  screen = screen_after(unsettled(1), "{enter}{enter}", minimum)
  expect screen[1].starts_with("Weights didn't settle")
  expect screen[15..17] == ["18-34 2 0 1.7 50.0% 29.1% {verdict}", "35+ 4 0 3.3 75.0% 55.2% sex"]
}

// Pieces of a name, each with how it's drawn and the columns that it takes.
table Piece  | text: Str  | drawn: Str | columns: Int {
  letter     | "a"        | "a"        | 1
  accent     | "ã"        | "ã"        | 1
  combining  | "a\u{303}" | "a\u{303}" | 1
  wide       | "河"       | "河"       | 2
  line_break | "a\na"     | "a a"      | 3
}

type Repeats = Int where 0 <= it <= 40
type Name { piece: Piece, repeats: Repeats }
type Names = List<Name> where it.size <= 3

// `missed` has the names of each variable's unrepresented groups. The line is checked where it just
// fits, where it just doesn't, and at 80 columns.
fn check_unrepresented_line(missed: [Names; 3], keys: Str) {
  nouns = [("village", "villages"), ("age group", "age groups"), ("sex", "sexes")]
  var totals = "variable,group,population\n", named = List<Text>(), counts = List<Text>()
  var names_width = 0, outline = List<Text>()
  for axis, variable in ["village", "age", "sex"] {
    size = missed[axis].size
    totals.add("{variable},reached,{100 - 2 * size}\n{variable},empty,0\n")
    if size > 0 {
      counts.push("{size} {if size == 1 { nouns[axis].0 } else { nouns[axis].1 }}")
    }

    for at, name in missed[axis] {
      totals.add("{variable},\"g{at}{name.piece.text.repeat(name.repeats)}\",2\n")
      named.push("{variable} g{at}{name.piece.drawn.repeat(name.repeats)} (2 people)")
      outline.push("{variable} g{at} (2 people)")
      names_width += name.piece.columns * name.repeats
    }
  }

  start = if named.size > 1 { "Unrepresented, {named.size} groups: " } else { "Unrepresented: " }
  width = (start + outline.join(", ")).size + names_width
  survey = survey_of(totals, "village,age,sex,Q\nreached,reached,reached,Yes")
  for columns in [80, max(width - 1, 80), max(width, 80)] {
    screen = screen_after(survey, keys, columns: columns)
    if named.is_empty() {
      expect screen[1].starts_with("─")
    } else {
      line = if width <= columns {
        start + named.join(", ")
      } else {
        "Unrepresented: {counts.join(", ")} (w lists them)"
      }

      expect screen[1] == line and screen[2].starts_with("─")
    }
  }
}

test "each unrepresented group is named in full if all of them fit, and is counted if not" (
  missed: [Names; 3],
) {
  set_time_limit(120s)
  for keys in ["", "w", enter, "{enter}{enter}w"] { check_unrepresented_line(missed, keys) }
}

test "each number of unrepresented groups is worded, and names are measured as they're drawn" {
  set_time_limit(120s)
  name = Name { piece: each(Piece.all), repeats: 40 }
  check_unrepresented_line(
    [
      List.filled(each(0..=2), name),
      List.filled(each(0..=2), name),
      List.filled(each(0..=2), name),
    ],
    enter,
  )
}

// The pool's interviews are all men, so it has half of the weight and a fifth of the people.
test "the warning that the weights didn't settle names a pool" {
  totals = with_pools(
    river_totals
      .replace("Porto,200", "Porto,800")
      .replace("Lago,600", "Lago,150")
      .replace("Foz,200", "Foz,50"),
    [("Lago", "Upriver"), ("Foz", "Upriver")],
  )
  survey = survey_of(totals, "village,age,sex,Q\nPorto,30,female,\nLago,30,male,\nFoz,30,male,")
  expect screen_after(survey, "")[1]
    == "Weights didn't settle: village pool Upriver has 2.5 times its share"
}

const every_screen = ["", "w", enter, "{enter}{enter}", "{enter}{enter}w"]

test "every screen says what a pool costs, and nothing mentions a cap" {
  survey = pooled_sample()
  screen = screen_after(survey, each(every_screen))
  expect screen[1..3] == [
    "Unrepresented: village Foz do Tapiri (420 people)",
    "1 pool: village Santa Luzia has 2.16 times its share",
  ]
  expect screen.all(line => not line.lower_ascii().contains("cap"))
}

test "weights that didn't settle can settle in a pool, which may have a village's name" {
  survey = unsettled(1, with_pools(unsettled_totals, [("18-34", "Porto"), ("35+", "Porto")]))
  screen = screen_after(survey, enter, minimum: 1)
  expect screen[1] == "1 pool: age 18-34 has 3.38 times its share" and screen[2].starts_with("─")
  expect screen[6] == "Worth 5.8 equally weighted interviews."
  expect screen[8] == "› Yes 5 62.5% ███████▌ 50.0% ██████"
}

test "the row about pools ends before the colon if every group has its share" {
  totals = with_pools(river_totals, [("Lago", "A"), ("Foz", "A"), ("female", "A"), ("male", "A")])
  rows = "village,age,sex,Q\nPorto,30,female,\nPorto,30,male,\nLago,30,female,\nLago,30,male,"
  expect screen_after(survey_of(totals, rows), "")[2] == "2 pools"
}

test "every screen says what a cap costs, alone or with a pool" {
  keys = each(every_screen)
  expect screen_after(sample("5"), keys)[2]
    == "11 capped at 5: village Alto Jauari has 0.52 times its share"
  expect screen_after(pooled_sample("5"), keys)[2]
    == "1 pool, 14 capped at 5: village Santa Luzia has 1.86 times its share"
}

test "a cap that nobody reaches leaves the figures as they were" {
  expect sample("100").weights == sample().weights
  expect screen_after(sample("100"), each(every_screen))[2] == "0 capped at 100"
}

test "a cap of 1 holds every interview, and undoes the weighting" {
  screen = screen_after(sample("1"), health_post, minimum: 20)
  expect screen[2].starts_with("296 capped at 1: ")
  expect screen[7] == "Worth 294.0 equally weighted interviews."
  expect screen[11] == "› More than a day 13 4.4% ▌ 4.4% ▌"
}

test "an interview that the multiplier takes past the cap is capped too" {
  screen = screen_after(two_heavy("3.2"), "w")
  expect screen[1] == "2 capped at 3.2: village Porto Novo has 1.80 times its share"
  expect screen[5..8] == [
    "Village Porto Novo 200 8 360 45.0 people",
    "Village Santa Luzia 300 1 320 320.0 people",
    "Village Alto Jauari 500 1 320 320.0 people",
  ]
}

test "an interview that's exactly at the cap is counted" {
  expect screen_after(two_heavy("5"), "")[1] == "1 capped at 5"
  expect screen_after(two_heavy("5.1"), "")[1] == "0 capped at 5.1"
}

test "weights that didn't settle are capped, and the warning is about them before the cap" {
  screen = screen_after(unsettled(1, cap: "1"), enter, minimum: 1)
  expect screen[1].starts_with("Weights didn't settle")
  expect screen[1] == screen_after(unsettled(1), "")[1]
  expect screen[2] == "8 capped at 1: age 18-34 has 2.50 times its share"
  expect screen[7] == "Worth 8.0 equally weighted interviews."
  expect screen[9] == "› Yes 5 62.5% ███████▌ 62.5% ███████▌"
}

// Every warning is there, each with a name that's too long, and there are more answers than rows.
test "with remedies, the fullest screen keeps its results, two groups and every figure" {
  (is_pooled, cap) = each((true, ""), (false, "1.1"), (true, "1.1"))
  (porto, lago) = ("Porto {long_name} de Baixo", "Lago {long_name}")
  survey = crowded_survey(
    "Question\n".repeat(each(1, 2, 30)),
    List.filled_by(6, at => "A{at} {long_name}"),
    porto,
    lago,
    last_rows: "{porto},30,female,A0 {long_name}\n{lago},30,male,",
    is_pooled: is_pooled,
    cap: cap,
  )

  screen = screen_after(survey, enter, minimum: 1)
  expect screen[1].starts_with("Unrepresented")
  expect screen[2].starts_with(
    "Weights didn't settle: village {if is_pooled { "pool " } else { "" }}Porto"
  )
  expect screen[2].ends_with("… has 4.5 times its share")
  expect screen[3].contains(": village Porto") and screen[3].ends_with("… has 4.50 times its share")
  expect screen.any(line => line.contains(" moved “A0 ") and line.ends_with(")"))
  expect screen.any(line => line.starts_with("Without the cap: ")) == not cap.is_empty()

  starts = [
    "Question",
    "Everyone",
    "14 interviews: 13 answered (",
    "Worth",
    "› A0",
    "A1",
    "A2",
    "A3",
    "A4",
    "Half of",
  ]
  for start in starts { expect screen.any(line => line.starts_with(start)) }
  expect ["Porto", "Lago"].all(group => screen.any(line => line.starts_with(group)))
  expect screen[23].starts_with("↑↓")
}

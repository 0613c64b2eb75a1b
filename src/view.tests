// The frame around every screen.
import ./analyst { Analyst, screen_after }
import ./key_codes { enter }
import ./samples {
  health_post, mostly_old, one_missed_of_each, pooled_sample, river, river_totals, sample,
  survey_of, two_heavy, two_villages, unsettled, unsettled_totals, with_pools,
}

const every_screen = ["", "w", enter, "{enter}{enter}", "{enter}{enter}w"]

test "the minimum stops at 1" {
  expect screen_after(river(), "-------+")[0].ends_with("Minimum: 2")
}

test "each screen's keys fit on its last row" {
  last = screen_after(river(), each("", "w", enter))[23]
  expect last.starts_with("↑↓") and last.ends_with("q quit")
}

test "a survey that reached everyone has no warnings" {
  rows = "village,age,sex,Q\nPorto,30,male,\nPorto,30,female,\nLago,30,male,\nLago,30,female,"
  screen = screen_after(survey_of(river_totals, rows + "\nFoz,30,male,"), "")
  expect screen[0] == "5 interviews for 1,000 people Minimum: 5" and screen[1].starts_with("─")
}

// The "Unrepresented" line

test "an age group or a sex with no interviews is named, as a village is" {
  screen = screen_after(one_missed_of_each(), "w")
  expect screen[0] == "1 interview for at most 70 of 100 people Minimum: 5"
  expect screen[1] == "Unrepresented: 1 village, 1 age group, 1 sex (w lists them)"
  expect screen_after(one_missed_of_each(), "w", columns: 90)[1]
    == "Unrepresented, 3 groups: village Foz (10 people), age young (30 people), sex m (20 people)"
  expect screen[5..12] == [
    "Village Porto 90 1 70 70.0 people",
    "Village Foz 10 0 0 unrepresented",
    "Age old 70 1 70 70.0 people",
    "Age young 30 0 0 unrepresented",
    "Sex other 0 0 0",
    "Sex f 80 1 70 70.0 people",
    "Sex m 20 0 0 unrepresented",
  ]
}

test "unrepresented groups that don't fit on their line are counted by variable" {
  villages =
    "Nossa Senhora do Livramento,200\nvillage,São Sebastião do Uatumã,120\nvillage,Foz do Tapiri,80"
  survey = survey_of(
    two_villages.replace("Santa Luzia,400", villages),
    "village,age,sex,Q\nPorto Novo,30,female,Yes\nPorto Novo,40,male,No",
  )
  keys = each("", "w", enter, "{enter}{enter}", "{enter}w")
  expect screen_after(survey, keys)[1] == "Unrepresented: 3 villages, 1 age group (w lists them)"
  expect screen_after(survey, keys, columns: 200)[1]
    == "Unrepresented, 4 groups: village Nossa Senhora do Livramento (200 people), "
      + "village São Sebastião do Uatumã (120 people), village Foz do Tapiri (80 people), "
      + "age 60+ (300 people)"
}

test "the unrepresented village is named on every screen" (choices: List<u8>) {
  set_time_limit(120s)
  survey = river()
  var analyst = Analyst.new(survey, 2)
  for sight in analyst.explore(enter, choices) {
    expect sight.frame.text().contains("Unrepresented: village Foz")
  }
}

// Pieces of a name, each with how it's drawn and the columns that it takes.
table Piece  | text: Str  | drawn: Str | columns: Int {
  letter     | "a"        | "a"        | 1
  accent     | "ã"        | "ã"        | 1
  combining  | "a\u{303}" | "a\u{303}" | 1
  wide       | "河"       | "河"       | 2
  line_break | "a\na"     | "a a"      | 3
}

type Repeats = Int where 0 <= it <= 40
type Name { piece: Piece, repeats: Repeats }
type Names = List<Name> where it.size <= 3

// `missed` has the names of each variable's unrepresented groups. The line is checked where it just
// fits, where it just doesn't, and at 80 columns.
fn check_unrepresented_line(missed: [Names; 3], keys: Str) {
  nouns = [("village", "villages"), ("age group", "age groups"), ("sex", "sexes")]
  var totals = "variable,group,population\n", named = List<Text>(), counts = List<Text>()
  var names_width = 0, outline = List<Text>()
  for axis, variable in ["village", "age", "sex"] {
    size = missed[axis].size
    totals.add("{variable},reached,{100 - 2 * size}\n{variable},empty,0\n")
    if size > 0 {
      counts.push("{size} {if size == 1 { nouns[axis].0 } else { nouns[axis].1 }}")
    }

    for at, name in missed[axis] {
      totals.add("{variable},\"g{at}{name.piece.text.repeat(name.repeats)}\",2\n")
      named.push("{variable} g{at}{name.piece.drawn.repeat(name.repeats)} (2 people)")
      outline.push("{variable} g{at} (2 people)")
      names_width += name.piece.columns * name.repeats
    }
  }

  start = if named.size > 1 { "Unrepresented, {named.size} groups: " } else { "Unrepresented: " }
  width = (start + outline.join(", ")).size + names_width
  survey = survey_of(totals, "village,age,sex,Q\nreached,reached,reached,Yes")
  for columns in [80, max(width - 1, 80), max(width, 80)] {
    screen = screen_after(survey, keys, columns: columns)
    if named.is_empty() {
      expect screen[1].starts_with("─")
    } else {
      line = if width <= columns {
        start + named.join(", ")
      } else {
        "Unrepresented: {counts.join(", ")} (w lists them)"
      }

      expect screen[1] == line and screen[2].starts_with("─")
    }
  }
}

test "each unrepresented group is named in full if all of them fit, and is counted if not" (
  missed: [Names; 3],
) {
  set_time_limit(120s)
  for keys in ["", "w", enter, "{enter}{enter}w"] { check_unrepresented_line(missed, keys) }
}

test "each number of unrepresented groups is worded, and names are measured as they're drawn" {
  set_time_limit(120s)
  name = Name { piece: each(Piece.all), repeats: 40 }
  check_unrepresented_line(
    [
      List.filled(each(0..=2), name),
      List.filled(each(0..=2), name),
      List.filled(each(0..=2), name),
    ],
    enter,
  )
}

// The warning that the weights didn't settle

test "weights that didn't settle are reported" {
  survey = survey_of(river_totals, "village,age,sex,Q\nPorto,30,male,Yes\nLago,30,female,No")
  expect screen_after(survey, "")[2] == "Weights didn't settle: village Porto has 2 times its share"
}

test "a warning about any variable stays on every screen" {
  survey = survey_of(mostly_old, "village,age,sex,Q\nPorto,young,male,Yes\nPorto,old,female,No")
  expect screen_after(survey, each("", "w", enter, "{enter}{enter}"))[1]
    == "Weights didn't settle: age young has 2.5 times its share"
}

// The pool's interviews are all men, so it has half of the weight and a fifth of the people.
test "the warning that the weights didn't settle names a pool" {
  totals = with_pools(
    river_totals
      .replace("Porto,200", "Porto,800")
      .replace("Lago,600", "Lago,150")
      .replace("Foz,200", "Foz,50"),
    [("Lago", "Upriver"), ("Foz", "Upriver")],
  )
  survey = survey_of(totals, "village,age,sex,Q\nPorto,30,female,\nLago,30,male,\nFoz,30,male,")
  expect screen_after(survey, "")[1]
    == "Weights didn't settle: village pool Upriver has 2.5 times its share"
}

test "weights that didn't settle are capped, and the warning is about them before the cap" {
  screen = screen_after(unsettled(1, cap: "1"), enter, minimum: 1)
  expect screen[1].starts_with("Weights didn't settle")
  expect screen[1] == screen_after(unsettled(1), "")[1]
  expect screen[2] == "8 capped at 1: age 18-34 has 2.50 times its share"
  expect screen[7] == "Worth 8.0 equally weighted interviews."
  expect screen[9] == "› Yes 5 62.5% ███████▌ 62.5% ███████▌"
}

// The row about pools and the cap

test "every screen says what a pool costs, and nothing mentions a cap" {
  survey = pooled_sample()
  screen = screen_after(survey, each(every_screen))
  expect screen[1..3] == [
    "Unrepresented: village Foz do Tapiri (420 people)",
    "1 pool: village Santa Luzia has 2.16 times its share",
  ]
  expect screen.all(line => not line.lower_ascii().contains("cap"))
}

test "the row about pools ends before the colon if every group has its share" {
  totals = with_pools(river_totals, [("Lago", "A"), ("Foz", "A"), ("female", "A"), ("male", "A")])
  rows = "village,age,sex,Q\nPorto,30,female,\nPorto,30,male,\nLago,30,female,\nLago,30,male,"
  expect screen_after(survey_of(totals, rows), "")[2] == "2 pools"
}

test "weights that didn't settle can settle in a pool, which may have a village's name" {
  survey = unsettled(1, with_pools(unsettled_totals, [("18-34", "Porto"), ("35+", "Porto")]))
  screen = screen_after(survey, enter, minimum: 1)
  expect screen[1] == "1 pool: age 18-34 has 3.38 times its share" and screen[2].starts_with("─")
  expect screen[6] == "Worth 5.8 equally weighted interviews."
  expect screen[8] == "› Yes 5 62.5% ███████▌ 50.0% ██████"
}

test "every screen says what a cap costs, alone or with a pool" {
  keys = each(every_screen)
  expect screen_after(sample("5"), keys)[2]
    == "11 capped at 5: village Alto Jauari has 0.52 times its share"
  expect screen_after(pooled_sample("5"), keys)[2]
    == "1 pool, 14 capped at 5: village Santa Luzia has 1.86 times its share"
}

test "a cap that nobody reaches leaves the figures as they were" {
  expect sample("100").weights == sample().weights
  expect screen_after(sample("100"), each(every_screen))[2] == "0 capped at 100"
}

test "a cap of 1 holds every interview, and undoes the weighting" {
  screen = screen_after(sample("1"), health_post, minimum: 20)
  expect screen[2].starts_with("296 capped at 1: ")
  expect screen[7] == "Worth 294.0 equally weighted interviews."
  expect screen[11] == "› More than a day 13 4.4% ▌ 4.4% ▌"
}

test "an interview that the multiplier takes past the cap is capped too" {
  screen = screen_after(two_heavy("3.2"), "w")
  expect screen[1] == "2 capped at 3.2: village Porto Novo has 1.80 times its share"
  expect screen[5..8] == [
    "Village Porto Novo 200 8 360 45.0 people",
    "Village Santa Luzia 300 1 320 320.0 people",
    "Village Alto Jauari 500 1 320 320.0 people",
  ]
}

test "an interview that's exactly at the cap is counted" {
  expect screen_after(two_heavy("5"), "")[1] == "1 capped at 5"
  expect screen_after(two_heavy("5.1"), "")[1] == "0 capped at 5.1"
}

// Presses keys at random, and checks each screen against the interviews. It goes by what the screen
// says that it's showing, and never looks at the app's state.
import ./analyst { Analyst, lines_of }
import ./finding { Finding, Movement }
import ./key_codes { down, enter, home, right }
import ./phrases
import ./samples { river, survey_of, with_pools }
import ./survey { Survey }
import ./weighting { Weighting }

const totals = """
  variable,group,population
  village,Porto,300
  village,Lago,500
  village,Foz,200
  age,young,400
  age,old,600
  sex,female,500
  sex,male,500
  """

const variables = ["village", "age", "sex"]

const groups: [List<Text>; 3] = [
  ["Porto", "Lago", "Foz"],
  ["young", "old", "(age not given)"],
  ["female", "male"],
]

const questions = ["Water?", "Boat?"]

// `groups` has a group's name for each variable, and `replies` a reply to each question.
type Person { groups: [Text; 3], replies: [Text; 2], weight: F64 = 0.0, uncapped: F64 = 0.0 }

// The groups are of many sizes, so that most minimums fall between two rows of some table.
fn interviewed() -> List<Person> {
  List.filled_by(40, n => Person {
    groups: [
      if n % 4 == 0 { "Lago" } else { "Porto" },
      if n % 13 == 5 { "(age not given)" } else if n % 3 == 0 { "old" } else { "young" },
      if n % 5 < 2 { "male" } else { "female" },
    ],
    replies: [
      ["Yes", "No", "Yes", "refused", "Yes", "", "No"][n % 7],
      ["No", "refused", "Yes", "No", "No", "refused", "Yes", "No", "", "No", "refused"][n % 11],
    ],
  })
}

fn interviews_file(people: [Person]) -> Text {
  rows = people.map(one => "{one.groups.join(",")},{one.replies.join(",")}\n")
  "village,age,sex,{questions.join(",")}\n" + rows.join("").replace("(age not given)", "")
}

type Minimum = Int where 1 <= it <= 24
type Choices = List<u8> where it.size <= 24

test "under any keys, just the groups that meet the minimum have percentages, and the right ones" (
  minimum: Minimum,
  choices: Choices,
) {
  set_time_limit(120s)
  _ = check_screens(minimum, enter, choices)
}

test "under any keys, the same goes with a pool and a cap, and every screen says what they cost" (
  minimum: Minimum,
  choices: Choices,
) {
  set_time_limit(120s)
  _ = check_screens(minimum, enter, choices, has_remedies: true)
}

test "no keys or clicks, at any size, show a percentage when every group is too small" (
  choices: List<u8>,
  columns: u8,
  rows: u8,
) {
  set_time_limit(120s)
  survey = river()
  var analyst = Analyst.new(survey, 23 + choices.size, Int(rows), Int(columns))
  for sight in analyst.explore(enter, choices) {
    screen = sight.frame.text()
    expect not screen.contains("%") and not screen.contains("points")
  }
}

test "each table is seen with rows on both sides of the minimum" {
  keys = each(
    enter,
    "{enter}a",
    "{enter}s",
    "{enter}{enter}",
    "{enter}{down}{enter}",
    "{enter}{enter}{enter}",
    "{enter}{enter}{enter}v",
    "{enter}n{right}",
  )
  expect List.filled_by(24, at => check_screens(at + 1, keys, [])).has(true)
}

// Lists the groups by a variable, and narrows to the one in that row.
fn narrowing(letter: Str, row: Size) -> Text { "{letter}{home}{down.repeat(row)}{enter}" }

test "every table in every subgroup is right, and calls only missed people unrepresented" {
  set_time_limit(120s)
  age = each("", narrowing("a", 0), narrowing("a", 1), narrowing("a", 2))
  village = each("", narrowing("v", 0), narrowing("v", 1), narrowing("v", 2))
  sex = each("", narrowing("s", 0), narrowing("s", 1))
  _ = check_screens(
    3,
    "{enter}{age}{village}{sex}{each("v", "a", "s")}",
    [],
    has_remedies: each(false, true),
  )
}

// Checks each screen that `keys` and then `choices` lead to. Returns whether any table had rows
// both with and without percentages.
fn check_screens(first_minimum: Int, keys: Str, choices: [u8], has_remedies: Bool = false) -> Bool {
  var people = interviewed()
  survey = if has_remedies {
    pooled =
      with_pools(totals, [("Foz", "Lago"), ("Lago", "Lago"), ("female", "All"), ("male", "All")])
    survey_of(pooled, interviews_file(people), cap: "2")
  } else {
    survey_of(totals, interviews_file(people))
  }

  // These are taken before any key is pressed. The model's tests check them.
  for at, edit one in people {
    one.weight = survey.weights[at]
    one.uncapped = survey.raking.weights[at]
  }

  var analyst = Analyst.new(survey, first_minimum), minimum = first_minimum, was_mixed = false
  for sight in analyst.explore(keys, choices) {
    if sight.event is some(:key(:char('+' | '='), _)) { minimum += 1 }
    if sight.event is some(:key(:char('-'), _)) { minimum = max(minimum - 1, 1) }

    var screen = lines_of(sight.frame)
    if has_remedies {
      expect screen.remove(2) == "2 pools, 10 capped at 2: village Porto has 1.33 times its share"
    }

    if check_screen(screen, survey, people, minimum) { was_mixed = true }
  }

  was_mixed
}

// Returns whether the screen has rows both with and without percentages.
fn check_screen(screen: [Text], survey: Survey, people: [Person], minimum: Int) -> Bool {
  expect screen[0].ends_with("Minimum: {minimum}")
  question = questions.find_where(title => title == screen[3]) else {
    expect screen.all(line => not line.contains("%"))
    return false
  }

  names = if screen[4] == "Everyone" { [] } else { screen[4].split_text(" › ").list() }
  heading = screen.find_where(line => line.starts_with("“")) else panic("there's no table")

  // The heading is as in “Yes” by age, within Porto.
  (quoted, some(rest)) = screen[heading].cut_text("” by ") else panic("it names no variable")
  axis = variables.find_where(name => rest.starts_with(name)) else panic("it names no variable")
  answer = quoted.trim_prefix("“")
  check_answers(screen[5..heading], Replies.of(survey, people, names, question), answer, minimum)
  uncapped = people.map(one => Person { ..one, weight: one.uncapped })
  without = screen.first_where(text => text.starts_with("Without the cap: "))
  replies_without = Replies.of(survey, uncapped, names, question)
  expect (without is not none) == (survey.capping is not none and replies_without.answered() > 0)
  if without is some(text) {
    check_uncapped(text.words().list()[3..], replies_without, answer, minimum)
  }

  others = names.filter(name => not groups[axis].any(group => group == name))
  expect rest.cut_text(", within ").1
    == if others.is_empty() { none } else { others.join(" › ")[..] }

  var rows = screen[heading + 2..screen.size - 1].filter(line => not line.is_empty())
  is_mixed = rows.any(row => row.contains("%")) and rows.any(row => row.contains("too few"))
  for group in groups[axis] {
    replies = Replies.of(survey, people, others + [group[..]], question)
    if replies.all.is_empty() and group.contains("not given") { continue }
    cells = rows.remove(0).strip_prefix("{group} ") else panic("{group} has no row")
    check_row(cells.words().list(), replies, answer, minimum)
  }

  expect rows.is_empty()
  is_mixed
}

// One group's replies to one question, each with its weight, and what moved each answer. It's
// unrepresented if it has none, and is a group of the population.
type Replies { all: List<(Text, F64)>, movements: Map<Text, Movement>, is_unrepresented: Bool }

fn Replies.of(survey: Survey, people: [Person], names: [Str], question: Size) -> Replies {
  everyone: List<Size> = List.filled_by(people.size, at => at)
  inside = everyone.filter(at => names.all(name => people[at].groups.any(group => group == name)))

  // The model's tests check a finding's movements, so this only checks that the right one is shown.
  finding = Finding.new(Weighting.final(survey), survey.questions[question], inside)
  var movements = Map<Text, Movement>()
  for at, answer in survey.questions[question].answers {
    movements.put(answer, finding.movement(at, 1))
  }

  Replies {
    all: inside.map(at => (people[at].replies[question], people[at].weight)),
    movements,
    is_unrepresented: inside.is_empty() and names.all(name => totals.contains(",{name},")),
  }
}

fn Replies.count(self, reply: Str) -> Int { @all.count(one => one.0 == reply) }

fn Replies.answered(self) -> Int { @count("Yes") + @count("No") }

fn Replies.weight(self, answer: Str, power: Int = 1) -> F64 {
  @all.filter(one => one.0 == answer).sum(one => one.1.powi(power))
}

fn Replies.worth(self) -> F64 {
  if @answered() == 0 { return 0.0 }
  (@weight("Yes") + @weight("No")).powi(2) / (@weight("Yes", 2) + @weight("No", 2))
}

// Checks the upper half of the screen, which is about the group that the view is narrowed to.
fn check_answers(lines: [Text], replies: Replies, chosen: Str, minimum: Int) {
  check_counts(lines[0], replies, minimum)
  expect lines[1].starts_with("Unrepresented") == replies.is_unrepresented
  if not replies.all.is_empty() {
    expect is_tenths(lines[1].words().list()[1], replies.worth())
  }

  if replies.answered() < minimum {
    expect lines.all(line => not ["%", "█", " points", "Half of"].any(sign => line.contains(sign)))
  }

  if replies.answered() == 0 { return }
  for line in lines[3..5] {
    cells = line.words().filter(word => word[0] < 128 or word == "–")  // without › or the bars
    [answer, count, raw, weighted] = cells else panic("{line} isn't an answer's row")
    expect count == "{replies.count(answer)}"
    expect line.starts_with("›") == (answer == chosen)
    check_percentages(raw, weighted, replies, answer, minimum)
  }

  match replies.movements[chosen] {
    Movement { most: some(most), points: some(points) } => {
      ending = if replies.answered() < minimum {
        "."
      } else {
        ": {phrases.points(points.of(most) else panic("it has no points"))} points"
      }

      expect lines[5].starts_with("{most.title} moved “{chosen}” most{ending}")
    }
    else => expect lines[5] == "No adjustment moved “{chosen}”."
  }
}

// Percentages come with how much of the group's weight answered, unless everyone did.
fn check_counts(line: Str, replies: Replies, minimum: Int) {
  var weighed = ""
  if minimum <= replies.answered() < replies.all.size {
    shown = line.split_in(ascii_set("()")).get(1)?.words().first() else "nothing"
    answered = replies.weight("Yes") + replies.weight("No")
    expect is_percentage(shown, answered / replies.all.sum(one => one.1))
    weighed = " ({shown} of the weight)"
  }

  (refused, blank) = (replies.count("refused"), replies.count(""))
  expect line.ends_with(
    ": {replies.answered()} answered{weighed}, {refused} refused, {blank} blank"
  )
}

// The words are as in "28.1%, worth 68.4."
fn check_uncapped(words: [Str], replies: Replies, chosen: Str, minimum: Int) {
  expect is_tenths(words[words.size - 1].trim_suffix("."), replies.worth())
  expect words.size == if replies.answered() < minimum { 2 } else { 3 }
  if words.size == 3 {
    share = replies.weight(chosen) / (replies.weight("Yes") + replies.weight("No"))
    expect is_percentage(words[0].trim_suffix(","), share)
  }
}

// Checks one row of the table of groups, after its name.
fn check_row(cells: [Str], replies: Replies, answer: Str, minimum: Int) {
  expect cells[0] == "{replies.answered()}" and cells[1] == "{replies.count("refused")}"
  expect is_tenths(cells[2], replies.worth())
  check_percentages(cells[3], cells[4], replies, answer, minimum)
  most = replies.movements[answer].most.map(variable => variable.name) else "none"
  if replies.all.is_empty() {
    expect cells[5..].join(" ")
      == if replies.is_unrepresented { "unrepresented" } else { "no interviews" }
  } else {
    expect cells[5] == most
  }

  expect cells.has("few)") == (not replies.all.is_empty() and replies.answered() < minimum)
}

fn check_percentages(raw: Str, weighted: Str, replies: Replies, answer: Str, minimum: Int) {
  if replies.answered() < minimum {
    expect raw == "–" and weighted == "–"
    return
  }

  expect is_percentage(raw, F64(replies.count(answer)) / F64(replies.answered()))
  expect is_percentage(
    weighted,
    replies.weight(answer) / (replies.weight("Yes") + replies.weight("No")),
  )
}

fn is_percentage(shown: Str, share: F64) -> Bool {
  shown.strip_suffix("%") is some(number) and is_tenths(number, 100.0 * share)
}

fn is_tenths(shown: Str, exact: F64) -> Bool {
  shown.to_float() is some(number) and (number - exact).abs() <= 0.0501
}

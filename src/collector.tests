import ./interviews { Question }
import ./samples { read_sheets, swallowed }

const totals = """
  variable,group,population
  village,Porto,70
  village,Lago,30
  village,Tapera,0
  age,18-39,60
  age,40+,40
  sex,female,50
  sex,male,50
  """

const heading = "village,age,sex,Water?\n"

fn read_all(sheets: [Str]) -> Interviews { read_sheets(sheets, Population.read(totals), ["NR"]) }

fn read_text(text: Str) -> Interviews { read_all([text]) }

// Returns the line and the message with which the sheets are refused.
fn refusal_of_all(sheets: [Str]) -> (Size?, Text) {
  _ = read_all(sheets) catch e { return (e.line, e.message) }
  (none, "accepted")
}

fn refusal(text: Str) -> (Size?, Text) { refusal_of_all([text]) }

test "every column is a question but the id and the variables, wherever they are" {
  read = read_text("ID,Fish?,Sex,Village,Age,Water?\n7,Yes,male,lago,18-39,No")
  expect read.questions.map(question => question.title) == ["Fish?", "Water?"]
  expect read.profiles == [Profile { village: 1, age: 0, sex: 1 }]
}

test "refusals and blanks aren't answers, and case doesn't make a new answer" {
  cells = ["Não", "Sim", " NÃO ", "Refused", "recusou", "nr", " "]
  read = read_text(heading + cells.map(cell => "Porto,40+,male,{cell}").join("\n"))
  expect read.questions[0].answers == ["Não", "Sim"]
  expect read.questions[0].replies
    == [:answer(0), :answer(1), :answer(0), :refused, :refused, :refused, :blank]
}

test "the commonest answer comes first, and ties keep the file's order" {
  read = read_text(heading + ["a", "b", "c", "c"].map(cell => "Porto,40+,male,{cell}").join("\n"))
  expect read.questions[0].answers == ["c", "a", "b"]
  expect read.questions[0].replies == [:answer(1), :answer(2), :answer(0), :answer(0)]
}

test "someone who didn't give their age or sex is kept" {
  read = read_text(heading + "Porto,40+,male,Yes\nLago,refused,,No")
  expect read.profiles[1] == Profile { village: 1, age: none, sex: none }
}

test "a refusal code doesn't hide a group of the same name, but does hide an age in years" {
  population = Population.read(totals + "\nvillage,99,1\nage,0-17,1\nsex,other,1")
  read = read_sheets([heading + "Porto,40,male,Yes\n99,99,male,99"], population, ["99"])
  expect read.profiles[1] == Profile { village: 3, age: none, sex: 1 }
  expect read.questions[0].replies[1] is :refused
}

test "commas in a question or an answer don't disturb a file with semicolons" {
  read = read_text("village;age;sex;Rain, river, well, tap, or bottle?\nPorto;40;male;Rain, mostly")
  expect read.questions[0].answers == ["Rain, mostly"]
}

test "a question that lists “village” between commas doesn't disturb a file with semicolons" {
  read = read_text("village;age;sex;Were you born in a city, village, or farm?\nPorto;40;male;Farm")
  expect read.questions[0].title == "Were you born in a city, village, or farm?"
}

// As a spreadsheet does, this only quotes the cells that have the file's own separator in them.
fn saved_row(cells: [Text], separator: Str) -> Text {
  cells.map(cell => if cell.contains(separator) { "\"{cell}\"" } else { cell }).join(separator)
    + "\n"
}

test "a file is read as it was saved, whatever headings and separators its question mentions" {
  separator = each(",", ";", "\t", "|")
  mark = each(", ", "; ", "\t", " | ")
  title = each("", "town{mark}")
    + each("", "village{mark}")
    + each("", "age{mark}")
    + each("", "sex{mark}")
    + "or what?"
  answer = each("Both", "Both{mark}mostly")

  var headings: List<Text> = ["village", "age", "sex"], cells: List<Text> = ["Lago", "40", "male"]
  column = each(0..=3)
  headings.insert(column, title)
  cells.insert(column, answer)
  (shown_title, shown_answer) = (title.replace("\t", " "), answer.replace("\t", " "))
  expect read_text(saved_row(headings, separator) + saved_row(cells, separator)) == Interviews {
    profiles: [Profile { village: 1, age: 1, sex: 1 }],
    questions: [
      Question {
        title: shown_title,
        wording: shown_title,
        answers: [shown_answer],
        replies: [:answer(0)],
      },
    ],
  }
}

test "an interview has to come from somewhere that people live" {
  expect refusal(heading + "Porto,40+,male,Yes\nPrto,40+,male,Yes")
    == (3, "village “Prto” isn't in the population totals")
  expect refusal(heading + "Tapera,40+,male,Yes") == (2, "village “Tapera” has a population of 0")
}

test "a file with nothing to weight or to show is refused" {
  expect refusal(heading).1 == "there are no interviews"
  expect refusal("id," + heading + "1,,,,\n2,,,,").1 == "there are no interviews"
  expect refusal(heading + "Porto,,male,Yes").1 == "no interview gives its age"
  expect refusal("village,age,Water?").1 == "there's no column called “sex”"
  expect refusal("village;age;City, village, or farm?").1 == "there's no column called “sex”"
  expect refusal("\"vila\";\"idade\"\nPorto;40").1 == "there's no column called “village”"
  expect refusal("id,village,age,sex").1 == "there's no column for a question"
}

test "no text makes the reader panic" (text: Text) { _ = refusal(heading + text) }

// Ways to fill in a cell, each with whom or where it means. None is nobody, or nowhere.
table IdCell     | text: Str   | meaning: Int? {
  blank          | ""          | none
  spaces         | " \u{a0}"   | none
  seven          | "7"         | 1
  spaced_seven   | " 7\u{a0}"  | 1
  padded_seven   | "007"       | 2
  lower          | "é7"        | 3
  upper          | "E\u{301}7" | 3
  unaccented     | "e7"        | 4
  like_a_refusal | "NR"        | 5
}

table VillageCell | text: Str | meaning: Size? {
  porto           | "Porto"   | 0
  upper_porto     | " PORTO " | 0
  lago            | "Lago"    | 1
  blank           | ""        | none
  refused         | "refused" | none
  coded           | "nr"      | none
}

// The age, the sex and the reply.
table OtherCells | text: Str {
  man            | "40,male,Yes"
  woman          | "18-39,female,No"
  nothing        | ", ,"
  two_lines      | ",,\"Yes,\nmostly\""
}

type Row { id: IdCell, village: VillageCell, others: OtherCells, follows_blank_line: Bool }

fn Row.text(self) -> Text { "{@village.text},{@id.text},{@others.text}" }

fn Row.is_same_interview(self, other: Row) -> Bool {
  @id.meaning is not none
    and @id.meaning == other.id.meaning
    and @village.meaning == other.village.meaning
}

// Expects the file to be refused at the first row that repeats, or else each row to be counted.
fn check_rows(rows: [Row]) {
  // The first interview gives every variable, so that the others needn't.
  var text = "village,ID,age,sex,Water?\nPorto,,40,male,Yes\n", counted = List<(Row, Size)>()
  var first_repeat: (Size?, Text)? = none
  for row in rows {
    if row.follows_blank_line { text.add("\n") }
    line = text.count("\n") + 1
    text.add("{row.text()}\n")
    if row.others is :nothing { continue }

    if first_repeat is none
        and counted.first_where(earlier => row.is_same_interview(earlier.0)) is some(earlier) {
      id = unicode.trim(row.id.text)
      first_repeat = (line, "id “{id}” repeats line {earlier.1}, with the same village")
    }

    counted.push((row, line))
  }

  if first_repeat is some(problem) {
    expect refusal(text) == problem
  } else {
    expect read_text(text).profiles[1..].map(profile => profile.village)
      == counted.map(one => one.0.village.meaning)
  }
}

test "two rows are one interview just when their id and village mean the same" {
  check_rows([OtherCells.man, OtherCells.woman].map(others => Row {
    id: each(IdCell.all),
    village: each(VillageCell.all),
    others,
    follows_blank_line: false,
  }))
}

test "each interview is counted once, or the first row that repeats is named" (rows: List<Row>) {
  check_rows(rows)
}

test "a row is an interview just when it has anything besides an id and a village" {
  var headings: List<Text> = ["village", "age", "sex", "Water?", "Fish?"]
  var first: List<Text> = ["Porto", "40", "male", "Yes", "No"]
  var second: List<Text> = [
    each("", "Lago", "refused"),
    each("", "nr"),
    each("", " ", "male"),
    each("", "\u{a0}", "No"),
    each("", "refused"),
  ]
  has_anything = second[1..].any(cell => cell is not "" | " " | "\u{a0}")
  column = each(0..=5)
  headings.insert(column, " Id")
  first.insert(column, "1")
  second.insert(column, each("", "2", "refused"))

  text = saved_row(headings, ",") + saved_row(first, ",")
  read = read_text(text + saved_row(second, ","))
  if has_anything {
    expect read.profiles.size == 2 and read.questions.all(question => question.replies.size == 2)
  } else {
    expect read == read_text(text)
  }
}

fn quoted(cell: Str) -> Text { "\"{cell.replace("\"", "\"\"")}\"" }

test "an unused row changes nothing, whatever its id and its village say" (
  id: Text,
  village: Text,
) {
  used = "1,Porto,40,male,Yes\n"
  unused = "{quoted(id)},{quoted(village)},,,\n"
  text = "id,{heading}{unused}{used}{unused}"

  // The rule about stray quotes goes for unused rows too.
  breaks = ["\n", "\x0b", "\x0c", "\r", "\u{85}", "\u{2028}", "\u{2029}"]
  if [id, village].any(cell => cell.count(",") >= 4 and breaks.any(one => cell.contains(one))) {
    expect refusal(text) == (2, swallowed)
  } else {
    expect read_text(text) == read_text("id,{heading}{used}")
  }
}

// Returns the group that an age is put in, or the reason why it's refused.
fn fate_of_age(age: Str, groups: [Text], refusals: [Text] = []) -> Text {
  ages = groups.map(name => "age,{name},1\n").join("")
  others = "village,Porto,{groups.size}\nsex,male,{groups.size}"
  population = Population.read("variable,group,population\n" + ages + others) catch e {
    panic("{e.message}")
  }

  rows = heading + "Porto,{age},male,Yes\nPorto,{groups[0]},male,Yes"
  read = read_sheets([rows], population, refusals) catch e { return e.message }
  read.profiles[0].age.map(group => groups[group]) else "not given"
}

test "no number above 120 is an age in years, however the oldest group is named" {
  oldest: Text = each("60+", "60-120", "60-9999")
  for years in 0..=1000 {
    fate = fate_of_age("{years}", ["0-59", oldest])
    if years <= 120 {
      expect fate == if years < 60 { "0-59" } else { oldest }
    } else {
      expect fate.starts_with("age “{years}” is above 120.")
    }
  }
}

test "a number above 120 can only be a group's exact name, or else a refusal code" {
  age: Text = each("121", "0999", "9".repeat(30))
  expect fate_of_age(age, ["0-59", "60+"], ["999"]).ends_with("--refusal {age}")
  expect fate_of_age(age, ["0-59", "60+"], [age]) == "not given"
  expect fate_of_age(age, ["0-59", "60+", age]) == age
  expect fate_of_age(age, ["0-59", "60+", age], [age]) == age
}

test "an age is put in its one group, or is told that it has none, or which ones it fits" {
  ranges = [("60+", 60, 120), ("18-60", 18, 60), ("55 – 65", 55, 65), ("0-9", 0, 9)].filter(
    _ => each(true, false)
  )
  groups: List<Text> = ["unknown"] + ranges.map(range => "{range.0}")
  for years in 0..=120 {
    fitting = ranges.filter(range => range.1 <= years <= range.2).map(range => range.0)
    expect fate_of_age("{years}", groups) == match fitting {
      [] => "age “{years}” isn't in the population totals"
      [name] => "{name}"
      else => "age “{years}” fits more than one group: “{fitting.join("”, “")}”"
    }
  }
}

test "a later sheet's replies go under the first's questions, wherever its columns are" {
  first = "village,age,sex,Água?,Fish?\nPorto,40,male,Well,Yes"
  second = " FISH? ;Sex;id;A\u{301}GUA?;Age;Village\nnr;female;1;River;18;Lago"
  expect read_all([first, second]) == Interviews {
    profiles: [Profile { village: 0, age: 1, sex: 1 }, Profile { village: 1, age: 0, sex: 0 }],
    questions: [
      Question {
        title: "Água?",
        wording: "Água?",
        answers: ["Well", "River"],
        replies: [:answer(0), :answer(1)],
      },
      Question {
        title: "Fish?",
        wording: "Fish?",
        answers: ["Yes"],
        replies: [:answer(0), :refused],
      },
    ],
  }
}

test "the commonest answer of all the sheets comes first, and the first read wins and spells" {
  sheets = [["a", "b", "a"], ["c", "B", "D"], ["d", "B", "C"]].map(cells => {
    heading + cells.map(cell => "Porto,40,male,{cell}\n").join("")
  })

  expect read_all([sheets[0], sheets[1], sheets[2]]).questions[0].answers == ["b", "a", "c", "D"]
}

test "a later sheet needs the first's questions, even if neither has interviews" {
  lacks = "there's no column for the first sheet's question “Water?”"
  (headings, message) = each(
    ("village,age,sex", lacks),
    ("village,age,sex,Wáter?", lacks),
    ("Fish?,village,age,sex,water?,Boat?", "the question “Fish?” isn't in the first sheet"),
    ("village,age,sex,Water?,water?", "two columns are called “water?”"),
    ("village,age,Water?", "there's no column called “sex”"),
  )
  expect refusal_of_all([heading + each("", "Porto,40,male,Yes"), headings]) == (none, message)
}

test "a later sheet can't supply the questions that the first has none of" {
  expect refusal_of_all(["village,age,sex", heading + "Porto,40,male,Yes"]).1
    == "there's no column for a question"
}

test "each variable need only be given in one of the sheets" {
  read =
    read_all([heading, heading + "Porto,,,No", heading + ",40,,", heading + ",,male,", heading])
  expect read.profiles.size == 3
  expect refusal_of_all([heading + "Porto,,,No", heading + ",40,,"]).1
    == "no interview gives its sex"
}

// The repeat is tried on the same line as the earlier row too, which mustn't pass for that row.
test "rows of two sheets are one interview just when their id and village mean the same" {
  [earlier, later] = [OtherCells.man, OtherCells.woman].map(others => Row {
    id: each(IdCell.all),
    village: each(VillageCell.all),
    others,
    follows_blank_line: false,
  }) else panic("there are two")

  numbered = "village,id,age,sex,Water?\n"
  gap = each(0, 1)
  without_ids = heading + "Porto,40,male,Yes"
  first = numbered + earlier.text()
  second = numbered + "\n".repeat(gap) + later.text()
  sheets: [Str; 4] = [without_ids, first, without_ids, second]
  if later.is_same_interview(earlier) {
    id = unicode.trim(later.id.text)
    expect refusal_of_all(sheets)
      == (2 + gap, "id “{id}” repeats line 2 of sheet 2, with the same village")
  } else {
    expect read_all(sheets).profiles.size == 4
  }
}

test "a repeat within a later sheet doesn't name a sheet" {
  expect refusal_of_all([heading, "id,{heading}7,Lago,40,male,Yes\n7,Lago,18,female,No"])
    == (3, "id “7” repeats line 2, with the same village")
}

test "a sheet with no interviews keeps its separator, though a question lists the variables" {
  title = ["Race", "village", "age", "sex", "or what?"].join(
    each(", ", "; ", " | ", ",\u{a0}", ";\u{a0}")
  )
  separator = each(",", ";", "\t", "|")
  empty = saved_row(["village", "age", "sex", title], separator) + each("", "\n")
  full = saved_row(["village", "age", "sex", title], ",") + "Porto,40,male,Race"
  expect read_all([empty, full]) == read_text(full) and read_all([full, empty]) == read_text(full)
}

test "wherever two stray quotes are in different rows, the sheet is refused at the first" {
  separator = each(",", ";", "\t", "|")
  var rows: List<List<Text>> = List.filled_by(3, id => ["{id}", "Porto", "40", "male", "Yes"])
  (first_row, last_row) = each((0, 1), (0, 2), (1, 2))
  (first_column, last_column) = (each(0..5), each(0..5))
  rows[first_row][first_column] = "\""
  rows[last_row][last_column] = "\""
  text = "id,{heading}".replace(",", separator)
    + rows.map(row => row.join(separator)).join(each("\n", "\r\n"))

  // If the quotes take in less than a row, what's left has too many cells.
  takes_a_row = last_row - first_row > 1 or last_column >= first_column
  expect refusal(text)
    == (
      first_row + 2,
      if takes_a_row { swallowed } else { "a row has a different number of cells than the header" },
    )
}

// What a quoted cell may have in it. `other_mark` isn't the sheet's separator.
type Piece = separator | other_mark | word | lf | crlf | cr

// The cell is a reply, or else is the id of a row that would be skipped.
test "a cell is refused just when it has a line break and as many separators as the headings" (
  pieces: List<Piece>,
) {
  (separator, other_mark) = each((",", ";"), (";", "\t"), ("\t", "|"), ("|", ","))
  cell = quoted(
    pieces
      .map(piece => match piece {
        :separator => separator
        :other_mark => other_mark
        :word => "a"
        :lf => "\n"
        :crlf => "\r\n"
        :cr => "\r"
      })
      .join("")
  )

  row = each("2,Lago,40,male,_", "_,Lago,,,").replace(",", separator).replace("_", cell)
  text = "id,{heading}1,Porto,40,male,Yes\n".replace(",", separator) + row
  if pieces.any(piece => piece is :lf | :crlf | :cr)
      and pieces.count(piece => piece is :separator) >= 4 {
    expect refusal_of_all([heading, text]) == (3, swallowed)
  } else {
    expect refusal_of_all([heading, text]).1 == "accepted"
  }
}

test "a heading may have a line break and any number of separators" {
  title = "Rain, river, well, tap,\nor bottle?"
  expect read_text("village,age,sex,{quoted(title)}\nPorto,40,male,Rain").questions[0].wording
    == title
}

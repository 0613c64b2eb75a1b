// Writes interviews as several boats might, each with its own layout, and checks
// what's read against a plain model that never sees a column.
import ./interviews { Profile, Question, Reply }
import ./population { Population }
import ./samples { read_sheets, two_villages }

const titles = ["Fished?", "Phone?", "Radio?"]

type Meaning = yes | no | maybe | refused | blank

table Cell  | text: Str | meaning: Meaning {
  yes       | "Yes"     | :yes
  upper_yes | "YES"     | :yes
  no        | "Não"     | :no
  upper_no  | "NÃO"     | :no
  maybe     | "maybe"   | :maybe
  refused   | "Recusou" | :refused
  coded     | "99"      | :refused
  blank     | ""        | :blank
}

table Village | text: Str     | position: Size {
  porto       | "Porto Novo"  | 0
  luzia       | "Santa Luzia" | 1
}

table Age | text: Str | position: Size? {
  young   | "30"      | 0
  old     | "60+"     | 1
  coded   | "99"      | none
}

table Separator | text: Str {
  comma         | ","
  semicolon     | ";"
  tab           | "\t"
  bar           | "|"
}

type Interview { village: Village, age: Age, is_male: Bool, cells: [Cell; 3] }
type Load = List<Interview> where it.size <= 6

// A row that was made ready and never used. Its number may be an interview's too.
type Unused { place: u8, number: Number?, village: Destination }
type Number = Int where 0 <= it <= 6
type Spares = List<Unused> where it.size <= 3

table Destination | text: Str {
  blank           | ""
  known           | "Porto Novo"
  unknown         | "Tapera"
  refused         | "99"
}

// The columns are shuffled by sorting them by `column_ranks`.
type Boat {
  interviews: Load,
  unused_rows: Spares,
  separator: Separator,
  column_ranks: [u8; 7],
  has_ids: Bool,
  has_capitals: Bool,
}

type Boats = List<Boat> where 1 <= it.size <= 5

fn Boat.line(self, cells: [Str; 7]) -> Text {
  columns = List.filled_by(if @has_ids { 7 } else { 6 }, at => at)
  columns.sorted_by(at => @column_ranks[at]).map(at => cells[at]).join(@separator.text) + "\n"
}

fn Boat.sheet(self, number: Size) -> Text {
  headings = @line(["village", "age", "sex", titles[0], titles[1], titles[2], "id"])
  var rows = List<Text>()
  for at, one in @interviews {
    id = "{number}-{at}"
    rows.push(@line([
      one.village.text,
      one.age.text,
      if one.is_male { "male" } else { "female" },
      one.cells[0].text,
      one.cells[1].text,
      one.cells[2].text,
      id,
    ]))
  }

  for unused in @unused_rows {
    id = unused.number.map(at => "{number}-{at}") else ""
    rows.insert(unused.place % (rows.size + 1), @line([
      unused.village.text,
      "",
      "",
      "",
      "",
      "",
      id,
    ]))
  }

  (if @has_capitals { headings.upper_ascii() } else { headings }) + rows.join("")
}

fn expected_question(title: Str, cells: [Cell]) -> Question {
  given = [Meaning.yes, :no, :maybe].filter(meaning => cells.any(cell => cell.meaning == meaning))
  ranked = given.sorted_by(
    meaning => (
      -cells.count(cell => cell.meaning == meaning),
      cells.find_where(cell => cell.meaning == meaning) else panic("it was given"),
    )
  )

  answers = ranked.map(meaning => {
    first = cells.first_where(cell => cell.meaning == meaning) else panic("it was given")
    "{first.text}"
  })

  replies = cells.map(cell => match cell.meaning {
    :refused => Reply.refused
    :blank => Reply.blank
    else => Reply.answer(ranked.find(cell.meaning) else panic("it was given"))
  })

  Question { title, wording: title, answers, replies }
}

test "every interview of every sheet is read, with each reply under its own question" (
  boats: Boats,
) {
  sheets = List.filled_by(boats.size, at => boats[at].sheet(at))
  everyone = boats.flat_map(boat => boat.interviews)
  read = read_sheets(sheets.map(sheet => sheet[..]), Population.read(two_villages), [
    "99",
  ]) catch e {
    expect everyone.all(one => one.age is :coded) and e.line is none
    expect e.message
      == if everyone.is_empty() { "there are no interviews" } else { "no interview gives its age" }
    return
  }

  expect everyone.any(one => one.age is not :coded)
  expect read.profiles == everyone.map(one => Profile {
    village: one.village.position,
    age: one.age.position,
    sex: if one.is_male { 1 } else { 0 },
  })

  first = boats[0]
  order = [0, 1, 2].sorted_by(at => first.column_ranks[3 + at])
  expect read.questions == order.map(at => {
    title = if first.has_capitals { titles[at].upper_ascii() } else { "{titles[at]}" }
    expected_question(title, everyone.map(one => one.cells[at]))
  })
}

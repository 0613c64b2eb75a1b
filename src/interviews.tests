const totals = """
  variable,group,population
  village,Porto,70
  village,Lago,30
  village,Tapera,0
  age,18-39,60
  age,40+,40
  sex,female,50
  sex,male,50
  """

const heading = "village,age,sex,Water?\n"

fn read_text(text: Str) -> Interviews { Interviews.read(text, Population.read(totals), ["NR"]) }

// Returns the line and the message with which `text` is refused.
fn refusal(text: Str) -> (Size?, Text) {
  _ = read_text(text) catch e { return (e.line, e.message) }
  (none, "accepted")
}

test "every column is a question but the id and the variables, wherever they are" {
  read = read_text("ID,Fish?,Sex,Village,Age,Water?\n7,Yes,male,lago,18-39,No")
  expect read.questions.map(question => question.title) == ["Fish?", "Water?"]
  expect read.profiles == [Profile { village: 1, age: 0, sex: 1 }]
}

test "refusals and blanks aren't answers, and case doesn't make a new answer" {
  cells = ["Não", "Sim", " NÃO ", "Refused", "recusou", "nr", " "]
  read = read_text(heading + cells.map(cell => "Porto,40+,male,{cell}").join("\n"))
  expect read.questions[0].answers == ["Não", "Sim"]
  expect read.questions[0].replies
    == [:answer(0), :answer(1), :answer(0), :refused, :refused, :refused, :blank]
}

test "the commonest answer comes first, and ties keep the file's order" {
  read = read_text(heading + ["a", "b", "c", "c"].map(cell => "Porto,40+,male,{cell}").join("\n"))
  expect read.questions[0].answers == ["c", "a", "b"]
  expect read.questions[0].replies == [:answer(1), :answer(2), :answer(0), :answer(0)]
}

test "someone who didn't give their age or sex is kept" {
  read = read_text(heading + "Porto,40+,male,Yes\nLago,refused,,No")
  expect read.profiles[1] == Profile { village: 1, age: none, sex: none }
}

test "a refusal code doesn't hide a group of the same name, but does hide an age in years" {
  population = Population.read(totals + "\nvillage,99,1\nage,0-17,1\nsex,other,1")
  read = Interviews.read(heading + "Porto,40,male,Yes\n99,99,male,99", population, ["99"])
  expect read.profiles[1] == Profile { village: 3, age: none, sex: 1 }
  expect read.questions[0].replies[1] is :refused
}

test "commas in a question or an answer don't disturb a file with semicolons" {
  read = read_text("village;age;sex;Rain, river, well, tap, or bottle?\nPorto;40;male;Rain, mostly")
  expect read.questions[0].answers == ["Rain, mostly"]
}

test "a question that lists “village” between commas doesn't disturb a file with semicolons" {
  read = read_text("village;age;sex;Were you born in a city, village, or farm?\nPorto;40;male;Farm")
  expect read.questions[0].title == "Were you born in a city, village, or farm?"
}

// As a spreadsheet does, this only quotes the cells that have the file's own separator in them.
fn saved_row(cells: [Text], separator: Str) -> Text {
  cells.map(cell => if cell.contains(separator) { "\"{cell}\"" } else { cell }).join(separator)
    + "\n"
}

test "a file is read as it was saved, whatever headings and separators its question mentions" {
  separator = each(",", ";", "\t", "|")
  mark = each(", ", "; ", "\t", " | ")
  title = each("", "town{mark}")
    + each("", "village{mark}")
    + each("", "age{mark}")
    + each("", "sex{mark}")
    + "or what?"
  answer = each("Both", "Both{mark}mostly")

  var headings: List<Text> = ["village", "age", "sex"], cells: List<Text> = ["Lago", "40", "male"]
  column = each(0..=3)
  headings.insert(column, title)
  cells.insert(column, answer)
  expect read_text(saved_row(headings, separator) + saved_row(cells, separator)) == Interviews {
    profiles: [Profile { village: 1, age: 1, sex: 1 }],
    questions: [Question { title, answers: [answer], replies: [:answer(0)] }],
  }
}

test "an interview has to come from somewhere that people live" {
  expect refusal(heading + "Porto,40+,male,Yes\nPrto,40+,male,Yes")
    == (3, "village “Prto” isn't in the population totals")
  expect refusal(heading + "Tapera,40+,male,Yes") == (2, "village “Tapera” has a population of 0")
}

test "a file with nothing to weight or to show is refused" {
  expect refusal(heading).1 == "there are no interviews"
  expect refusal(heading + "Porto,,male,Yes").1 == "no interview gives its age"
  expect refusal("village,age,Water?").1 == "there's no column called “sex”"
  expect refusal("village;age;City, village, or farm?").1 == "there's no column called “sex”"
  expect refusal("\"vila\";\"idade\"\nPorto;40").1 == "there's no column called “village”"
  expect refusal("id,village,age,sex").1 == "there's no column for a question"
}

test "no text makes the reader panic" (text: Text) { _ = refusal(heading + text) }

// Writes one survey with a run of blanks for each space in its names, and expects just what plain
// spaces give.
import ./analyst { Analyst }
import ./key_codes { down, enter }
import ./population { Population }
import ./samples { read_sheets }
import ./survey { Survey }

table Blank       | text: Str {
  space           | " "
  tab             | "\t"
  no_break        | "\u{a0}"
  narrow_no_break | "\u{202f}"
  lf              | "\n"
  crlf            | "\r\n"
  cr              | "\r"
  line_separator  | "\u{2028}"
}

type Run = List<Blank> where 1 <= it.size <= 3
type Runs = List<Run> where it.size >= 1

// Gives each space the next of its runs, going round.
type Typist { runs: Runs, used: Size = 0 }

fn Typist.write(edit self, original: Str) -> Text {
  var text = ""
  for at, word in original.split(' ').list() {
    if at > 0 {
      for blank in @runs[@used % @runs.size] { text.add(blank.text) }
      @used += 1
    }

    text.add(word)
  }

  text
}

const totals = """
  variable,group,population,pool
  village,"Porto Novo",500,
  village,"Boca do Lago",300,"Rio acima"
  village,"Foz do Tapiri",200,"Rio acima"
  age,"18 - 59",700,
  age,"60 +",300,
  sex,"cis woman",1000,
  """

const first_sheet = """
  id,village,age,sex,"Do you fish?"
  "A 1","Porto Novo",30,"cis woman","Yes but rarely"
  "A1","Porto Novo","60 +","cis woman","Yesbut rarely"
  "A 2","Boca do Lago","18 - 59","won't say","won't say"
  """

const second_sheet = """
  "Do you fish?",id,village,age,sex
  "Yes but rarely","B 1","Boca do Lago",70,"cis woman"
  " ","B 2","Porto Novo","won't say","cis woman"
  """

// Returns each screen that the keys lead to, or else the reason why the survey is refused.
fn outcome(runs: Runs, added_row: Str) -> List<Text> {
  var typist = Typist { runs }
  population = Population.read(typist.write(totals)) catch e { return [e.message] }
  sheets = [typist.write(first_sheet), typist.write(second_sheet + added_row)]
  interviews = read_sheets([sheets[0], sheets[1]], population, [
    typist.write("won't say"),
  ]) catch e {
    // Line breaks move the lines that a message names.
    return [e.message.cut_text(" line ").0]
  }

  survey = Survey.new(population, interviews, none)
  ["", "w{down}", enter, "{enter}{enter}", "{enter}{enter}{enter}{enter}"].map(keys => {
    // The screen is tall, so that a wording with many line breaks isn't cut off.
    var analyst = Analyst.new(survey, 1, rows: 40)
    frame = analyst.press(keys)

    // An open question's wording may take more rows, which leaves fewer empty ones.
    frame.text().lines().map(line => line.trim()).filter(line => not line.is_empty()).join(" ")
  })
}

const plain: Runs = [[:space]]

test "any run of blanks in any name counts and shows as one space" (runs: Runs) {
  set_time_limit(120s)
  screens = outcome(runs, "")
  expect screens == outcome(plain, "")
  expect screens[2].contains("5 interviews: 3 answered") and screens[2].contains("Yesbut rarely")
}

test "no run of blanks hides a repeated id" (runs: Runs) {
  expect outcome(runs, "\nNo,\"a 1\",\"Porto Novo\",30,") == ["id “a 1” repeats"]
}

test with_line_breaks {
  "Do  you\t\u{a0}fish?"               => "Do you fish?"
  "Do you \r\n fish?"                  => "Do you\nfish?"
  "\nOne\rtwo\u{2028}three\n \nfour\n" => "One\ntwo\nthree\n\nfour"
}

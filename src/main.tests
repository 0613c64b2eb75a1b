// These tests run the real main on a fake terminal. Time is simulated, so waiting takes no time.
import sockets { FakeSignals }
import system { FakeDisk, FakeEnv, FakeLog, FakeStdin, FakeStdout }
import unix { FakeTerminal }
import extra/tui
import ./key_codes { backspace, control_c, down, end, enter, home, left, right }
import ./samples {
  numbered_rows, river_rows, river_totals, sample_rows, sample_rows_with, sample_totals,
  small_sheet, small_totals, swallowed, two_villages, upriver_totals,
}

fn disk_with_files() -> FakeDisk {
  var disk = FakeDisk.new()
  disk.files["population.csv"] = copy river_totals.bytes
  disk.files["a.csv"] = river_rows().into_bytes()
  disk
}

with Env = FakeEnv { vars: Map(), arguments: ["a.csv", "population.csv"] },
  Fs, Disk = disk_with_files(),
  Log = FakeLog.new(),
  Signals = FakeSignals.new(),
  Stdin = FakeStdin { input: [], stays_open: true },
  Stdout, Console = FakeStdout.new(),
  Terminal = FakeTerminal.new()

// Runs main on sheets called a.csv, b.csv and c.csv, presses the keys one at a time, and quits.
// Stdout then has the output of just that run.
fn run_on(totals: Str, sheets: [Str], options: [Text] = [], keys: [Str] = []) -> u8 {
  run_as_written()
  Fs.files["population.csv"] = copy totals.bytes
  Env.arguments = ["a.csv", "population.csv"]
  for at, sheet in sheets {
    name = ["a.csv", "b.csv", "c.csv"][at]
    Fs.files[name] = copy sheet.bytes
    if at > 0 { Env.arguments.append(["--also", name]) }
  }

  Env.arguments.extend(options)
  Stdout.out.clear()
  for at, key in keys { Stdin.after(1s * (at + 1), key) }
  Stdin.after(1s * (keys.size + 1), "q")
  main()
}

// The lines that a terminal showed just before the program gave it back.
fn last_screen() -> List<Text> {
  var terminal = tui.Pane.new(80, 24, 0)
  _ = terminal.push(Stdout.out.cut_bytes("\x1b[?1049l").0)
  terminal.frame(0).text().lines().map(line => line)
}

// A sheet with the sample's headings, and its interviews from position `from` up to `to`.
fn part_of_sample(from: Size, to: Size) -> Text {
  lines = sample_rows.lines()
  "{lines[0]}\n" + lines[1..][from..to].join("\n")
}

// Visits the weights, and then each question by village, age and sex, and in one subgroup. It ends
// on the health post, with “More than a day” chosen.
fn tour() -> List<Str> {
  var keys: List<Str> = ["w", "w", enter]
  for _ in 0..5 { keys.extend(["a", "s", "v", right, enter, backspace, "n"]) }
  keys.extend([backspace, home, down, enter, left])
  keys
}

fn expect_screens_of_sample(sheets: [Str], options: [Text]) {
  expect run_on(sample_totals, [sample_rows], options, tour()) == 0
  whole = Stdout.out.utf8_lossy()
  expect run_on(sample_totals, sheets, options, tour()) == 0
  expect Stdout.out.utf8_lossy() == whole
}

// Whether the last screen has a line that starts like this, apart from its bars and its padding.
fn shows(start: Str) -> Bool {
  last_screen().any(line => {
    words = line.words().filter(word => not word.char_list().all(char => char is '█'..='▏'))
    words.join(" ").starts_with(start)
  })
}

const porto_and_lago = """
  variable,group,population
  village,Porto,600
  village,Lago,400
  age,18+,1000
  sex,female,1000
  """

const porto_sheet = """
  village,age,sex,Fished?,Phone?
  Porto,18+,female,No,Yes
  Porto,18+,female,No,No
  Porto,18+,female,Yes,99
  """

const lago_sheet = """
  phone?,sex,age,village,FISHED?
  no,female,18+,Lago,YES
  99,female,18+,Lago,YES
  """

fn run_on_boats(sheets: [Str], keys: [Str] = []) -> u8 {
  run_on(porto_and_lago, sheets, ["--minimum", "1", "--refusal", "99"], keys)
}

// The terminal

test "q quits, and the terminal is put back" {
  // If the q were lost, the program would rightly keep running.
  run_as_written()
  Stdin.after(2s, "q")
  expect main() == 0 and Terminal.mode is :normal
  expect Stdout.out.contains("Unrepresented")
}

test "Ctrl-C isn't a success" {
  run_as_written()
  Stdin.after(1s, control_c)
  expect main() == 130
}

test "the terminal is put back after SIGTERM" {
  run_as_written()  // If the signal were lost, the program would rightly keep running.
  Signals.after(1s, :term)
  _ = main()
  expect Terminal.mode is :normal and Signals.exit_signal == :term
}

test "it says so if there's no terminal" {
  Terminal.attached = false
  expect main() == 1 and Log.lines.any(line => line.contains("can't use the terminal"))
}

// The command line

test "the command line sets the minimum and other words for a refusal" {
  run_as_written()
  Env.arguments.append(["--minimum", "18", "--refusal", "no"])
  Stdin.after(1s, enter)
  Stdin.after(2s, "q")
  expect main() == 0
  expect Stdout.out.contains("17 answered, 6 refused") and not Stdout.out.contains("%")
}

test "a minimum of 0 is refused" {
  Env.arguments.append(["--minimum", "0"])
  expect main() == 2 and Log.lines.any(line => line.contains("at least 1"))
}

test "a cap that's out of range, or has two decimals, is refused" {
  Env.arguments.append(["--cap", each("0.9", "2.25", "1001", "five")])
  expect main() == 2
  expect Log.lines
    == ["survey: --cap must be from 1 to 1000, with at most one decimal (see --help)"]
}

test "the command line sets the cap" {
  expect run_on(sample_totals, [sample_rows], ["--cap", "5"]) == 0
  expect last_screen()[2] == "11 capped at 5: village Alto Jauari has 0.52 times its share"
}

// Reading a file

test "a missing file is named" {
  Fs.files.clear()
  expect main() == 1 and Log.lines == ["survey: population.csv: no such file or folder"]
}

test "a file in another encoding is refused, and not misread" {
  Fs.files["a.csv"] = [0x4e, 0xe3, 0x6f]
  expect main() == 1 and Log.lines == ["survey: a.csv: it isn't UTF-8 text"]
}

test "a file that's refused is named, with the line and the reason" {
  Fs.files["population.csv"] = copy "variable,group,population\nriver,Purus,9".bytes
  expect main() == 1
  expect Log.lines == ["survey: population.csv, line 2: “river” isn't village, age or sex"]
}

test "a batch that's pasted twice is refused" {
  expect run_on(sample_totals, [sample_rows + sample_rows.lines()[286..293].join("\n")]) == 1
  expect Log.lines == ["survey: a.csv, line 298: id “286” repeats line 287, with the same village"]
}

test "an id can't come twice in a village, or twice among those who gave none" {
  (added, message) = each(
    (" 2 ,santa luzia,25,female,No", "line 6: id “2” repeats line 5"),
    ("2,Santa Luzia,old,woman,", "line 6: id “2” repeats line 5"),
    ("9,,30,male,No\n9,refused,70,female,Yes", "line 7: id “9” repeats line 6"),
  )
  expect run_on(two_villages, ["{numbered_rows}\n{added}"]) == 1
  expect Log.lines == ["survey: a.csv, {message}, with the same village"]
}

test "an id in another village isn't a repeat, and nor is a blank one" {
  blanks = each(0, 2)
  expect run_on(two_villages, [numbered_rows + "\n,Porto Novo,30,male,No".repeat(blanks)]) == 0
  expect Stdout.out.contains("{4 + blanks} interviews for 1,000 people")
}

test "an age above 120 is refused" {
  age = each("121", "999")
  expect run_on(two_villages, [numbered_rows.replace("120", age)]) == 1
  expect Log.lines == [
    "survey: a.csv, line 4: age “{age}” is above 120. "
      + "If it's a code for a missing age, add --refusal {age}",
  ]
}

test "an age above 120 that's a refusal code is not given" {
  rows = numbered_rows.replace("120", "999")
  expect run_on(two_villages, [rows], ["--refusal", "999"], ["{enter}a{end}{enter}"]) == 0
  expect last_screen()[3..5] == ["(age not given)", "1 interview: 1 answered, 0 refused, 0 blank"]
}

test "an age that fits two groups is refused with their names" {
  expect run_on(two_villages.replace("18-59", "18-60"), [numbered_rows.replace("70", "60")]) == 1
  expect Log.lines == ["survey: a.csv, line 3: age “60” fits more than one group: “18-60”, “60+”"]
}

test "rows that were made ready and never used change no screen" {
  jauari = List.filled_by(16, at => "{298 + at},Alto Jauari,,,,,,,\n").join("")
  unused = "297,Foz do Tapiri,,,,,,,\n{jauari}1,Porto Novo,,,,,,,\n,Tapera,,,,,,,\n"
  expect_screens_of_sample([sample_rows + unused], [])
  expect shows("296 interviews for at most 7,780 of 8,200 people") and shows("Worth 68.4 ")
  expect shows("Unrepresented: village Foz do Tapiri") and shows("› More than a day 13 4.4% 28.1%")
}

test "a row with a village and one refusal is an interview" {
  rows = sample_rows + "297,Foz do Tapiri,,,refused,,,,"
  expect run_on(sample_totals, [rows]) == 0
  expect shows("297 interviews for 8,200 people") and not shows("Unrepresented")
}

test "a doubled space in an answer or a village changes no screen" {
  rows = sample_rows_with(reply => {
    if reply.village == "Igarapé Preto" {
      reply.text.replace("than a day", "than a  day")
    } else {
      reply.text
    }
  })

  expect rows.count("a  day") == 5
  village = each("Porto Novo", "Porto  Novo")
  expect_screens_of_sample([rows.replace("\n1,Porto Novo,", "\n1,{village},")], [])
}

test "any kind of line break is a space, except in an open question's wording" {
  first = small_sheet("Do you\nfish?", ["Yes\nbut rarely"])
  second =
    small_sheet("Do you\r\nfish?", ["Yes\r\nbut rarely", "Yes\u{a0}but rarely", "Yesbut rarely"])
  expect run_on(small_totals, [first, second], ["--minimum", "1"]) == 0
  expect shows("Do you fish? 4 0 4.0")

  expect run_on(small_totals, [first, second], ["--minimum", "1"], [enter]) == 0
  expect last_screen()[2..5] == ["Do you", "fish?", "Everyone"]
  expect shows("› Yes but rarely 3 75.0%") and shows("Yesbut rarely 1 25.0%")
}

test "a quote that isn't closed is reported at its line" {
  rows = ["Yes", "\"Yes", "No"].map(reply => "Porto Novo,18+,female,{reply}\n")
  expect run_on(small_totals, ["village,age,sex,Q\n" + rows.join("")], ["--minimum", "1"]) == 1
  expect Log.lines == ["survey: a.csv, line 3: a quote isn't closed"]
}

test "two ditto marks can't take in the interviews between them" {
  second = each("140", "11")
  rows = sample_rows_with(reply => if reply.id == "10" or reply.id == second {
    "\""
  } else {
    reply.text
  })

  expect run_on(sample_totals, [rows.replace(",", "\t")]) == 1
  expect Log.lines == ["survey: a.csv, line 11: {swallowed}"]
}

test "a true reply is refused only if it has a line break and a row's worth of separators" {
  for reply in ["Fuel, food, salt\nand nets", "Fuel, food, salt, nets"] {
    expect run_on(small_totals, [small_sheet("Why?", [reply])], ["--minimum", "1"]) == 0
  }

  sheet = small_sheet("Why?", ["Fuel, food, salt,\nand nets"])
  expect run_on(small_totals, [sheet], ["--minimum", "1"]) == 1
  expect Log.lines == ["survey: a.csv, line 2: {swallowed}"]
}

// Several sheets

test "the sample in two sheets gives the same screens" {
  expect_screens_of_sample([part_of_sample(0, 150), part_of_sample(150, 296)], [])
  expect shows("296 interviews for") and shows("Worth 68.4 ")
  expect last_screen()[1] == "Unrepresented: village Foz do Tapiri (420 people)"
  expect shows("› More than a day 13 4.4% 28.1%")
}

test "so it does with a cap, when a third sheet has its own separator, order and capitals" {
  last = part_of_sample(200, 296)
  lines = last.lines().map(line => line.split(',').list().reversed().join(";"))
  turned = lines[0].upper_ascii() + "\n" + lines[1..].join("\n")
  expect_screens_of_sample(
    [part_of_sample(0, 100), part_of_sample(100, 200), turned],
    ["--cap", "5"],
  )
  expect shows("11 capped at 5") and shows("Worth 130.0 ")
  expect shows("› More than a day 13 4.4% 17.2%")
}

test "two sheets, an unused row, a pool and a cap work together in a subgroup" {
  second = (part_of_sample(150, 296) + "\n297,Foz do Tapiri,,,,,,,").replace(",", ";")
  keys: List<Str> = [end, enter, right, "s", down, enter]
  expect run_on(upriver_totals(), [part_of_sample(0, 150), second], ["--cap", "5"], keys) == 0
  expect shows("Unrepresented: village Foz do Tapiri") and shows("Has anyone here worked in gold")
  expect shows("97 interviews: 76 answered (79.3% of the weight), 20 refused, 1 blank")
  expect shows("male") and shows("Worth 43.8 ") and shows("› Yes 8 10.5% 25.7%")
  expect shows("Village moved “Yes” most: +19.6 points (age -3.0, sex 0.0, cap -1.4)")
  expect shows("Without the cap: 27.2%, worth 29.9.")
}

test "two boats' replies come together under the first's questions" {
  expect run_on_boats([porto_sheet, lago_sheet], [enter]) == 0
  expect shows("Fished?") and shows("› Yes 3 60.0% 60.0%") and shows("Worth 5.0 ")
  expect not Stdout.out.contains("Unrepresented")

  expect run_on_boats([porto_sheet, lago_sheet], [enter, "n"]) == 0
  expect shows("Phone?")
  expect shows("5 interviews: 3 answered (60.0% of the weight), 2 refused, 0 blank")
  expect shows("› No 2 66.7% 66.7%")
}

test "a sheet that lacks a question, or adds one, is named with it" {
  (sheet, message) = each(
    (
      "sex,age,village,FISHED?\nfemale,18+,Lago,YES\nfemale,18+,Lago,YES",
      "there's no column for the first sheet's question “Phone?”",
    ),
    (
      "phone?,sex,age,village,FISHED?,Radio?\nno,female,18+,Lago,YES,No\n99,female,18+,Lago,YES,No",
      "the question “Radio?” isn't in the first sheet",
    ),
  )
  expect run_on_boats([porto_sheet, sheet]) == 1 and Log.lines == ["survey: b.csv: {message}"]
}

test "a problem in a later sheet has that sheet's name and line" {
  strayed = lago_sheet.replace("99,female,18+,Lago", "99,female,18+,Tapera")
  expect run_on_boats([porto_sheet, strayed, lago_sheet]) == 1
  expect Log.lines == ["survey: b.csv, line 3: village “Tapera” isn't in the population totals"]
}

test "a later sheet that's missing is named" {
  expect run_on(porto_and_lago, [porto_sheet], ["--also", "b.csv"]) == 1
  expect Log.lines == ["survey: b.csv: no such file or folder"]
}

test "a first sheet with no interviews still words the questions" {
  expect run_on_boats([porto_sheet.lines()[0], lago_sheet]) == 0
  expect shows("2 interviews for") and shows("Unrepresented: village Porto (600 people)")
  expect shows("Fished? 2 0") and shows("Phone? 1 1")
}

test "if no sheet has interviews, the first is named" {
  expect run_on_boats([porto_sheet.lines()[0], lago_sheet.lines()[0]]) == 1
  expect Log.lines == ["survey: a.csv: there are no interviews"]
}

test "one sheet may give no ages, and if none does, the first is named" {
  ageless = lago_sheet.replace("18+", "")
  expect run_on_boats([porto_sheet, ageless], ["w"]) == 0
  expect shows("5 interviews for") and shows("Age (age not given) – 2 ")

  expect run_on_boats([porto_sheet.replace("18+", ""), ageless]) == 1
  expect Log.lines == ["survey: a.csv: no interview gives its age"]
}

test "sheets are read in the order given, which settles a tie and the spelling" {
  heading = "village,age,sex,Fished?\n"
  Fs.files["z.csv"] = concat([heading, "Lago,18+,female,yes"])
  Fs.files["y.csv"] = concat([heading, "Lago,18+,female,No\n".repeat(2), "Porto,18+,female,YES"])
  options: List<Text> = ["--also", "z.csv", "--also", "y.csv"]
  expect run_on(porto_and_lago, [heading], options, [enter]) == 0
  expect shows("› yes 2")
}

test "an interview that's in two sheets is refused, even if they're one file" {
  Fs.files["b.csv"] = copy numbered_rows.bytes
  again: Text = each("a.csv", "b.csv")
  expect run_on(two_villages, [numbered_rows], ["--also", again]) == 1
  expect Log.lines
    == ["survey: {again}, line 2: id “1” repeats line 2 of a.csv, with the same village"]
}

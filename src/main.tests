// These tests run the real main on a fake terminal. Time is simulated, so waiting takes no time.
import sockets { FakeSignals }
import system { FakeDisk, FakeEnv, FakeLog, FakeStdin, FakeStdout }
import unix { FakeTerminal }
import extra/tui
import ./samples {
  numbered_rows, river_rows, river_totals, sample_rows, sample_totals, two_villages,
}

fn disk_with_files() -> FakeDisk {
  var disk = FakeDisk.new()
  disk.files["population.csv"] = copy river_totals.bytes
  disk.files["interviews.csv"] = river_rows().into_bytes()
  disk
}

with Env = FakeEnv { vars: Map(), arguments: ["interviews.csv", "population.csv"] },
  Fs, Disk = disk_with_files(),
  Log = FakeLog.new(),
  Signals = FakeSignals.new(),
  Stdin = FakeStdin { input: [], stays_open: true },
  Stdout, Console = FakeStdout.new(),
  Terminal = FakeTerminal.new()

test "q quits, and the terminal is put back" {
  // If the q were lost, the program would rightly keep running.
  run_as_written()
  Stdin.after(2s, "q")
  expect main() == 0 and Terminal.mode is :normal
  expect Stdout.out.contains("Unrepresented")
}

test "Ctrl-C isn't a success" {
  run_as_written()
  Stdin.after(1s, "\x03")
  expect main() == 130
}

test "the terminal is put back after SIGTERM" {
  run_as_written()  // If the signal were lost, the program would rightly keep running.
  Signals.after(1s, :term)
  _ = main()
  expect Terminal.mode is :normal and Signals.exit_signal == :term
}

test "it says so if there's no terminal" {
  Terminal.attached = false
  expect main() == 1 and Log.lines.any(line => line.contains("can't use the terminal"))
}

test "a file that's refused is named, with the line and the reason" {
  Fs.files["population.csv"] = copy "variable,group,population\nriver,Purus,9".bytes
  expect main() == 1
  expect Log.lines == ["survey: population.csv, line 2: “river” isn't village, age or sex"]
}

test "a missing file is named" {
  Fs.files.clear()
  expect main() == 1 and Log.lines == ["survey: population.csv: no such file or folder"]
}

test "a file in another encoding is refused, and not misread" {
  Fs.files["interviews.csv"] = [0x4e, 0xe3, 0x6f]
  expect main() == 1 and Log.lines == ["survey: interviews.csv: it isn't UTF-8 text"]
}

test "the command line sets the minimum and other words for a refusal" {
  run_as_written()
  Env.arguments.append(["--minimum", "18", "--refusal", "no"])
  Stdin.after(1s, "\r")
  Stdin.after(2s, "q")
  expect main() == 0
  expect Stdout.out.contains("17 answered, 6 refused") and not Stdout.out.contains("%")
}

test "a minimum of 0 is refused" {
  Env.arguments.append(["--minimum", "0"])
  expect main() == 2 and Log.lines.any(line => line.contains("at least 1"))
}

// Runs main on these files, quits if they're accepted, and returns the exit code.
fn run_on(totals: Str, rows: Str) -> u8 {
  run_as_written()
  Fs.files["population.csv"] = copy totals.bytes
  Fs.files["interviews.csv"] = copy rows.bytes
  Stdin.after(1s, "q")
  main()
}

test "a batch that's pasted twice is refused" {
  rows = sample_rows.utf8_lossy()
  expect run_on(sample_totals.utf8_lossy(), rows + rows.lines()[286..293].join("\n")) == 1
  expect Log.lines
    == ["survey: interviews.csv, line 298: id “286” repeats line 287, with the same village"]
}

test "an id can't come twice in a village, or twice among those who gave none" {
  (added, message) = each(
    (" 2 ,santa luzia,25,female,No", "line 6: id “2” repeats line 5"),
    ("2,Santa Luzia,old,woman,", "line 6: id “2” repeats line 5"),
    ("9,,30,male,No\n9,refused,70,female,Yes", "line 7: id “9” repeats line 6"),
  )
  expect run_on(two_villages, "{numbered_rows}\n{added}") == 1
  expect Log.lines == ["survey: interviews.csv, {message}, with the same village"]
}

test "an id in another village isn't a repeat, and nor is a blank one" {
  blanks = each(0, 2)
  expect run_on(two_villages, numbered_rows + "\n,Porto Novo,30,male,No".repeat(blanks)) == 0
  expect Stdout.out.contains("{4 + blanks} interviews for 1,000 people")
}

test "an age above 120 is refused" {
  age = each("121", "999")
  expect run_on(two_villages, numbered_rows.replace("120", age)) == 1
  expect Log.lines == [
    "survey: interviews.csv, line 4: age “{age}” is above 120. "
      + "If it's a code for a missing age, add --refusal {age}",
  ]
}

// The lines that a terminal showed just before the program gave it back.
fn last_screen() -> List<Text> {
  var terminal = tui.Pane.new(80, 24, 0)
  _ = terminal.push(Stdout.out.cut_bytes("\x1b[?1049l").0)
  terminal.frame(0).text().lines().map(line => line)
}

test "an age above 120 that's a refusal code is not given" {
  Env.arguments.append(["--refusal", "999"])
  Stdin.after(500ms, "\ra\x1b[F\r")
  expect run_on(two_villages, numbered_rows.replace("120", "999")) == 0
  expect last_screen()[3..5] == ["(age not given)", "1 interview: 1 answered, 0 refused, 0 blank"]
}

test "an age that fits two groups is refused with their names" {
  expect run_on(two_villages.replace("18-59", "18-60"), numbered_rows.replace("70", "60")) == 1
  expect Log.lines
    == ["survey: interviews.csv, line 3: age “60” fits more than one group: “18-60”, “60+”"]
}

test "a cap that's out of range, or has two decimals, is refused" {
  Env.arguments.append(["--cap", each("0.9", "2.25", "1001", "five")])
  expect main() == 2
  expect Log.lines
    == ["survey: --cap must be from 1 to 1000, with at most one decimal (see --help)"]
}

test "the command line sets the cap" {
  Env.arguments.append(["--cap", "5"])
  expect run_on(sample_totals.utf8_lossy(), sample_rows.utf8_lossy()) == 0
  expect last_screen()[2] == "11 capped at 5: village Alto Jauari has 0.52 times its share"
}

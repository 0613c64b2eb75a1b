// These tests run the real main on a fake terminal. Time is simulated, so waiting takes no time.
import sockets { FakeSignals }
import system { FakeDisk, FakeEnv, FakeLog, FakeStdin, FakeStdout }
import unix { FakeTerminal }
import ./samples { river_rows, river_totals }

fn disk_with_files() -> FakeDisk {
  var disk = FakeDisk.new()
  disk.files["population.csv"] = copy river_totals.bytes
  disk.files["interviews.csv"] = river_rows().into_bytes()
  disk
}

with Env = FakeEnv { vars: Map(), arguments: ["interviews.csv", "population.csv"] },
  Fs, Disk = disk_with_files(),
  Log = FakeLog.new(),
  Signals = FakeSignals.new(),
  Stdin = FakeStdin { input: [], stays_open: true },
  Stdout, Console = FakeStdout.new(),
  Terminal = FakeTerminal.new()

test "q quits, and the terminal is put back" {
  // If the q were lost, the program would rightly keep running.
  run_as_written()
  Stdin.after(2s, "q")
  expect main() == 0 and Terminal.mode is :normal
  expect Stdout.out.contains("Unrepresented")
}

test "Ctrl-C isn't a success" {
  run_as_written()
  Stdin.after(1s, "\x03")
  expect main() == 130
}

test "the terminal is put back after SIGTERM" {
  run_as_written()  // If the signal were lost, the program would rightly keep running.
  Signals.after(1s, :term)
  _ = main()
  expect Terminal.mode is :normal and Signals.exit_signal == :term
}

test "it says so if there's no terminal" {
  Terminal.attached = false
  expect main() == 1 and Log.lines.any(line => line.contains("can't use the terminal"))
}

test "a file that's refused is named, with the line and the reason" {
  Fs.files["population.csv"] = copy "variable,group,population\nriver,Purus,9".bytes
  expect main() == 1
  expect Log.lines == ["survey: population.csv, line 2: “river” isn't village, age or sex"]
}

test "a missing file is named" {
  Fs.files.clear()
  expect main() == 1 and Log.lines == ["survey: population.csv: no such file or folder"]
}

test "a file in another encoding is refused, and not misread" {
  Fs.files["interviews.csv"] = [0x4e, 0xe3, 0x6f]
  expect main() == 1 and Log.lines == ["survey: interviews.csv: it isn't UTF-8 text"]
}

test "the command line sets the minimum and other words for a refusal" {
  run_as_written()
  Env.arguments.append(["--minimum", "18", "--refusal", "no"])
  Stdin.after(1s, "\r")
  Stdin.after(2s, "q")
  expect main() == 0
  expect Stdout.out.contains("17 answered, 6 refused") and not Stdout.out.contains("%")
}

test "a minimum of 0 is refused" {
  Env.arguments.append(["--minimum", "0"])
  expect main() == 2 and Log.lines.any(line => line.contains("at least 1"))
}

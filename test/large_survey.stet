// Runs the built program, PROGRAM, on a terminal of its own, with a survey far larger than a boat
// could collect: 200,000 interviews in 1,000 villages.
import exec
import io
import net
import tasks
import extra/tui

// Even villages have 300 interviews that say yes, and odd ones have 100 that say no. All of them
// have the same population, so the raw 75% is really 50%.
fn write_survey() {
  var totals = "variable,group,population\n", rows = "id,village,age,sex,Safe water?\n"
  for village in 0..1000 {
    totals.add("village,V{village},1000\n")
    (count, reply) = if village % 2 == 0 { (300, "Yes") } else { (100, "No") }
    for at in 0..count {
      sex = if at % 2 == 0 { "f" } else { "m" }
      rows.add("{at},V{village},{20 + at % 4 / 2 * 40},{sex},{reply}\n")
    }
  }

  totals.add("age,18-49,500000\nage,50+,500000\nsex,f,500000\nsex,m,500000\n")
  io.save("population.csv", totals)
  io.save("interviews.csv", rows)

  // Villages that had as many interviews are pooled in pairs, which leaves their weights alone.
  var pooled = "variable,group,population,pool\n"
  for at, line in totals.lines()[1..] {
    pooled.add(if at < 1000 { "{line},P{at % 500}\n" } else { "{line},\n" })
  }

  io.save("pooled.csv", pooled)

  // The same interviews are also dealt out to three boats. The last has its own layout.
  lines = rows.lines()
  var boats: List<Text> = ["", "", ""]
  for at, line in lines {
    if at == 0 or at % 3 == 0 { boats[0].add("{line}\n") }
    if at == 0 or at % 3 == 1 { boats[1].add("{line}\n") }
    if at == 0 or at % 3 == 2 {
      boats[2].add(line.split(',').list().reversed().join(";") + "\n")
    }
  }

  io.save("a.csv", boats[0])
  io.save("b.csv", boats[1])
  io.save("c.csv", boats[2])
}

// Plays the program's output on `screen`, which is a terminal emulator, until that shows `text`.
fn wait_for(terminal: net.Conn, edit screen: tui.Pane, text: Str) {
  while not screen.frame(0).text().contains(text) {
    output = tasks.limit_waits(30s, () => terminal.next()) catch _ { none }
    _ = screen.push(output else panic("it didn't show {text}, but {screen.frame(0).text()}"))
  }
}

type Setup = plain | tamed | three_sheets

// Each step is some keys to type, and the text that the screen then has to show.
fn run(setup: Setup, steps: [(Str, Str)]) {
  program = Env.get("PROGRAM") else panic("PROGRAM isn't set")
  options = exec.Start {
    input: :terminal,
    output: :terminal,
    rows: 24,
    columns: 80,
    input_permit: exec.any_input(),
  }

  started = match setup {
    :plain => exec.start("{program} interviews.csv population.csv", options)
    :tamed => exec.start("{program} interviews.csv pooled.csv --cap 1.5", options)
    :three_sheets => exec.start("{program} a.csv population.csv --also b.csv --also c.csv", options)
  }

  :started(child) = started else panic("it didn't start")
  terminal = Exec.stream(child, :input) else panic("it has no terminal")
  var screen = tui.Pane.new(80, 24, 0)
  for (keys, text) in steps {
    terminal.add(keys.bytes)
    wait_for(terminal, edit screen, text)
  }

  terminal.add("q".bytes)

  // Read to the end, since it can't end while the terminal's buffer is full.
  while tasks.limit_waits(30s, () => terminal.next()) is not none {}
  if not exec.wait_for_end(child) is :exited(0) { panic("it didn't end cleanly") }
}

fn main() {
  write_survey()
  for setup in [Setup.plain, :three_sheets] {
    run(setup, steps: [
      ("", "200,000 interviews for 1,000,000 people"),
      ("\r", "Worth 150,000.0 equally weighted interviews."),
      ("", "Village moved “Yes” most: -25.0 points"),
      ("", "Half of that answer's weight is in 75,000 of its 150,000 interviews."),
      ("\r", "300 interviews: 300 answered"),
      ("+", "Minimum: 21"),
    ])
  }

  // The odd villages' interviews weigh twice the average, so the cap leaves "Yes" with 62.5%.
  run(:tamed, steps: [
    ("", "500 pools, 50,000 capped at 1.5: village V"),
    ("\r", "Worth 184,615.4 equally weighted interviews."),
    ("", "Village moved “Yes” most: -25.0 points (age 0.0, sex 0.0, cap +12.5)"),
    ("", "Without the cap: 50.0%, worth 150,000.0."),
    ("w", "Pool: P0"),
  ])
}

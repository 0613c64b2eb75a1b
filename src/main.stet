// Loads the files that the command line names, and shows them until the user quits.
import cli
import io
import screen_io { ScreenIo }
import system
import terminal
import extra/term_ui as ui
import ./population { Population }
import ./sheet { Problem }
import ./view

// Weights a survey by village, age and sex, and shows what each percentage rests on.
data Options {
  population: cli.File,  // a CSV file with the columns variable, group and population
}

Options is cli.Cli { population as "POPULATION" }

// How long the program has to finish after a signal such as SIGTERM.
const time_to_stop = 5s

type Failure { message: Text }

fn load<T: Owned>(file: cli.File, parse: fn(Str) -> T fails Problem) -> T {
  path = file.path()
  text = io.read_text(path) catch e { fail Failure { message: "{e.unquoted()}" } }
  parse(text) catch problem {
    place = if problem.line is some(line) { ", line {line}" } else { "" }
    fail Failure { message: "{path.display()}{place}: {problem.message}" }
  }
}

// Takes over the terminal, runs the view until it ends, and then puts the terminal back.
fn run_on_screen(edit population: Population) -> ui.Ending {
  (ending, received) = terminal.full_screen(time_to_stop, screen => with ScreenIo = screen.io() {
    ui.run(edit population, (edit draft, edit provider) => with ui.View = edit provider {
      view.show(draft)
    })
  }) catch e {
    fail Failure { message: "can't use the terminal: {e}" }
  }

  // If a signal stopped the program, it exits by that signal once main has returned.
  if received is some(signal) { Signals.exit_with_signal(signal) }
  ending
}

fn run(options: Options) -> ui.Ending {
  var population = load(options.population, text => Population.read(text))
  run_on_screen(edit population)
}

fn main() -> u8 {
  options = cli.read<Options>("survey") catch e { return cli.report(e) }
  ending = run(options) catch failure {
    return io.report(1, "survey: {system.unquoted_line(failure.message)}")
  }

  match ending {
    :quit => 0
    :interrupted => 130  // as a shell reports Ctrl-C
  }
}

// Loads the files that the command line names, and shows them until the user quits.
import cli
import io
import screen_io { ScreenIo }
import system
import terminal
import extra/term_ui as ui
import ./app { App }
import ./capping { Cap }
import ./collector { Collector }
import ./counts { Minimum }
import ./interviews { Interviews }
import ./population { Population }
import ./sheet { Problem }
import ./survey { Survey }
import ./view

// Weights a survey by village, age and sex, and shows what each percentage rests on.
data Options {
  // a CSV file with the columns village, age and sex, and one for each question
  interviews: cli.File,
  population: cli.File,  // a CSV file with the columns variable, group and population
  // another sheet with the same questions, whose interviews join those of INTERVIEWS
  other_sheets: List<cli.File>,
  minimum: Minimum = 20,  // show no percentages for a group with fewer answers than this
  refusals: List<Text>,   // a reply that means a refusal, besides refused, recusa and recusou
  cap: Cap?,              // let no interview weigh more than N times the average, from 1 to 1000
}

Options is cli.Cli {
  interviews as "INTERVIEWS",
  population as "POPULATION",
  other_sheets as "--also FILE",
  refusals as "--refusal WORD",
  cap as "--cap N"
}

// How long the program has to finish after a signal such as SIGTERM.
const time_to_stop = 5s

type Failure { message: Text }

fn load<T: Owned>(file: cli.File, parse: fn(Str) -> T fails Problem) -> T {
  text = io.read_text(file.path()) catch e { fail Failure { message: "{e.unquoted()}" } }
  parse(text) catch problem { fail failure_in(file, problem) }
}

fn failure_in(file: cli.File, problem: Problem) -> Failure {
  place = if problem.line is some(line) { ", line {line}" } else { "" }
  Failure { message: "{file.path().display()}{place}: {problem.message}" }
}

fn load_interviews(options: Options, population: Population) -> Interviews {
  var collector = Collector.new(options.refusals)
  for file in [options.interviews] + options.other_sheets {
    load(file, text => collector.add(file.path().display(), text, population))
  }

  collector.finish() catch problem { fail failure_in(options.interviews, problem) }
}

// Takes over the terminal, runs the view until it ends, and then puts the terminal back.
fn run_on_screen(survey: Survey, edit app: App) -> ui.Ending {
  (ending, received) = terminal.full_screen(time_to_stop, screen => with ScreenIo = screen.io() {
    ui.run(edit app, (edit draft, edit provider) => with ui.View = edit provider {
      view.show(survey, edit draft)
    })
  }) catch e {
    fail Failure { message: "can't use the terminal: {e}" }
  }

  // If a signal stopped the program, it exits by that signal once main has returned.
  if received is some(signal) { Signals.exit_with_signal(signal) }
  ending
}

fn run(options: Options) -> ui.Ending {
  population = load(options.population, text => Population.read(text))
  interviews = load_interviews(options, population)
  survey = Survey.new(population, interviews, options.cap)
  var app = App.new(survey, options.minimum)
  run_on_screen(survey, edit app)
}

fn main() -> u8 {
  options = cli.read<Options>("survey") catch e { return cli.report(e) }
  ending = run(options) catch failure {
    return io.report(1, "survey: {system.unquoted_line(failure.message)}")
  }

  match ending {
    :quit => 0
    :interrupted => 130  // as a shell reports Ctrl-C
  }
}

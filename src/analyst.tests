// Someone who uses the screens, with no terminal.
import extra/term_ui as ui
import extra/tui
import ./app { App }
import ./counts { Minimum }
import ./survey { Survey }
import ./view

pub type Analyst { survey: read Survey, app: App, session: ui.Session }

pub fn Analyst.new(survey: Survey, minimum: Minimum, rows: Int = 24, columns: Int = 80) -> Analyst {
  Analyst { survey, app: App.new(survey, minimum), session: ui.Session.new((columns, rows)) }
}

fn Analyst.look(edit self) -> tui.Frame {
  @session.render((edit provider) => with ui.View = edit provider { view.show(@survey, edit @app) })
}

// Returns the screen after these keys.
pub fn Analyst.press(edit self, keys: Str) -> tui.Frame {
  @session.send_keys(keys, uses_alt: false)
  @look()
}

// A screen, and the chosen key or click that led to it, if one did.
pub data Sight { frame: tui.Frame, event: tui.Event? = none }

// Presses `keys`. Then each choice picks one of the keys and clicks that the screen listens for,
// apart from q. Returns the screen after `keys`, and after each choice.
pub fn Analyst.explore(edit self, keys: Str, choices: [u8]) -> List<Sight> {
  var sights: List<Sight> = [Sight { frame: @press(keys) }]
  for choice in choices {
    events = @session.active_events().filter(event => event is not :key(:char('q'), _))
    event = events[choice % events.size]
    @session.send_event(event)
    sights.push(Sight { frame: @look(), event })
  }

  sights
}

// A screen's lines, with each run of spaces cut to one.
pub fn lines_of(frame: tui.Frame) -> List<Text> {
  frame.text().lines().map(line => line.words().list().join(" "))
}

// The lines of the screen that these keys lead to from the start.
pub fn screen_after(
  survey: Survey,
  keys: Str,
  minimum: Minimum = 5,
  rows: Int = 24,
  columns: Int = 80,
) -> List<Text> {
  var analyst = Analyst.new(survey, minimum, rows, columns)
  lines_of(analyst.press(keys))
}

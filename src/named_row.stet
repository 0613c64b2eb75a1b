// A row of text with a name in it, which is cut before any of the words or figures around it.
import extra/term_ui as ui
import extra/tui { Style }

pub fn show(before: Str, name: Str, after: Str, style: Style = Style {}) {
  ui.row(() => {
    ui.label(before, style: style, width: :fixed(tui.display_width(before)))
    ui.label(name, style: style, width: :fit)
    ui.label(after, style: style, width: :fixed(tui.display_width(after)))
  })
}

// In what people type, a run of spaces, tabs, no-break spaces and line breaks counts as one space.
import unicode

// Puts one space between words, and none at either end.
pub fn on_one_line(text: Str) -> Text { unicode.words(text).join(" ") }

// Like `on_one_line`, but each line break between words is kept, as an LF.
pub fn with_line_breaks(text: Str) -> Text {
  var lines = ""
  for char in unicode.trim(text).replace("\r\n", "\n").chars {
    lines.push_char(if is_line_break(char) { '\n' } else { char })
  }

  lines.split('\n').map(line => on_one_line(line)).join("\n")
}

// These are the characters at which Unicode requires a new line.
pub fn is_line_break(char: Char) -> Bool {
  char is '\n'..='\r' | '\u{85}' | '\u{2028}' | '\u{2029}'
}

// What a terminal sends for each key that isn't a letter or a sign.
pub const enter = "\r"
pub const escape = "\x1b"
pub const backspace = "\x7f"
pub const tab = "\t"
pub const back_tab = "\x1b[Z"
pub const control_c = "\x03"

pub const up = "\x1b[A"
pub const down = "\x1b[B"
pub const right = "\x1b[C"
pub const left = "\x1b[D"
pub const home = "\x1b[H"
pub const end = "\x1b[F"
pub const page_down = "\x1b[6~"

// The screen's columns and rows are counted from 1.
pub fn click(column: Int, row: Int) -> Text { "\x1b[<0;{column};{row}M\x1b[<0;{column};{row}m" }

pub fn wheel_down(column: Int, row: Int) -> Text { "\x1b[<65;{column};{row}M" }

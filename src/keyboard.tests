// What a terminal sends for the keys that aren't a letter, Enter or Tab.

pub const up = "\x1b[A"
pub const down = "\x1b[B"
pub const right = "\x1b[C"
pub const shift_up = "\x1b[1;2A"
pub const shift_down = "\x1b[1;2B"
pub const home = "\x1b[H"
pub const end = "\x1b[F"
pub const delete = "\x1b[3~"
pub const backspace = "\x7f"
pub const escape = "\x1b"
pub const ctrl_c = "\x03"

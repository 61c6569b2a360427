// Keys for tests to type. src/help.stet says what the letters and digits do.

pub const up = "\x1b[A"
pub const down = "\x1b[B"
pub const right = "\x1b[C"
pub const left = "\x1b[D"

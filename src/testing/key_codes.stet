// What a terminal sends for each key that's hard to recognize by its bytes.
pub const escape = "\x1b"
pub const up = "\x1b[A"
pub const down = "\x1b[B"
pub const right = "\x1b[C"
pub const left = "\x1b[D"
pub const ctrl_c = "\x03"
pub const ctrl_z = "\x1a"

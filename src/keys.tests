// What a terminal sends for each key that the tests press.
pub const up = "\x1b[A"
pub const down = "\x1b[B"
pub const left = "\x1b[D"
pub const page_up = "\x1b[5~"
pub const page_down = "\x1b[6~"
pub const tab = "\t"
pub const back_tab = "\x1b[Z"
pub const enter = "\r"
pub const escape = "\x1b"
pub const backspace = "\x7f"
pub const ctrl_c = "\x03"
pub const ctrl_g = "\x07"
pub const ctrl_q = "\x11"
pub const ctrl_r = "\x12"
pub const ctrl_s = "\x13"
pub const ctrl_z = "\x1a"

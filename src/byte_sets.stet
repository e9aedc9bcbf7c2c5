// The sets of bytes that several of the readers look for.

pub const blank = ascii_set(" \t")
pub const line_break = ascii_set("\r\n")
pub const white_space = ascii_set(" \t\r\n")
pub const digit = ascii_set("0123456789")

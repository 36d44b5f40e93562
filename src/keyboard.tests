// What a terminal sends for each key, for the tests to type.

pub const up = "\x1b[A"
pub const down = "\x1b[B"
pub const right = "\x1b[C"
pub const left = "\x1b[D"
pub const home = "\x1b[H"
pub const end = "\x1b[F"
pub const enter = "\r"
pub const escape = "\x1b"
pub const backspace = "\x7f"
pub const click_on_list = "\x1b[<0;10;7M\x1b[<0;10;7m"

// Goes from any page to the first.
pub const to_first_page = left.repeat(3)

// Goes from any page to the answers for the entry that has this label, by way of the filter.
pub fn to_entry(label: Str) -> Text { "{to_first_page}/{backspace.repeat(3)}{label}{enter}{enter}" }

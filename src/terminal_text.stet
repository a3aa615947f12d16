// Says what may be sent to a terminal. Only claims use this, and it's written out by code point so
// that it doesn't share a mistake with the code that cleans the reports.

// Leaves out the control characters, apart from a tab and a line feed, and whatever breaks a line
// or changes the direction of text.
pub spec fn is_harmless(c: Int) -> Bool {
  not (c is 0x00..=0x08 | 0x0b..=0x1f | 0x7f..=0x9f)
    and not (c is 0x061c | 0x200e | 0x200f | 0x2028..=0x202e | 0x2066..=0x2069)
}

pub spec fn is_safe(text: [u8]) -> Bool {
  is_utf8(text) and every c in utf8_chars(text) { is_harmless(c) }
}

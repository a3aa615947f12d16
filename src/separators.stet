// Recognizes the lines that mail programs put above a forwarded message's header.
import unicode
import ./labels { Labels }

fn is_decoration(c: Char) -> Bool { c.is_space() or c is '-' | '_' | '=' | '*' | '—' | '–' }

// A line like ________, which Outlook puts above a header.
pub fn is_rule(text: Str) -> Bool { text.size >= 5 and text.chars.all(c => is_decoration(c)) }

// The phrase needs its dashes or its colon, or it could be the end of a wrapped sentence.
pub fn is_separator(text: Str, labels: Labels) -> Bool {
  phrase = unicode.trim_where(text, c => is_decoration(c) or c is ':' | '：')
  phrase.size < text.size and labels.is_separator(phrase)
}

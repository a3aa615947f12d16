// Finds email addresses in text. There are four ways to ask whether a text has one. Use
// `shows_mail` for whether a field makes a header, and `is_anywhere_in` for whether it has an
// address to show. The other two are the halves of `shows_mail`, for a text that isn't a field's
// whole value.
import unicode

pub fn is_anywhere_in(text: Str) -> Bool { last_in(text) is not none }

// A header's value ends with its address, and a sentence that mentions one usually doesn't.
pub fn is_at_end_of(text: Str) -> Bool {
  last = unicode.split_where(text, is_delimiter).last_where(piece => not piece.is_empty())
  is_address(last else return false)
}

// Mail programs write an address in brackets, or with no comma before it. The one in "Hotel Tejo,
// contact desk@tejo.example" is only a contact, which says how to reach a place.
pub fn is_more_than_contact_in(text: Str) -> Bool {
  (head, _) = unicode.split_prefix_where(text, c => not (c is ',' | '，' | '、'))
  is_anywhere_in(head) or unicode.split_where(text, is_opening)[1..].any(rest => {
    (inside, _) = unicode.split_prefix_where(rest, c => not is_closing(c))
    words = unicode.split_where(inside, is_delimiter).map(piece => bare(piece))
    words.first_where(word => not word.is_empty()) is some(first) and is_address(first)
  })
}

// Returns whether a field's value has the address that tells a header from an itinerary.
pub fn shows_mail(value: Str) -> Bool { is_at_end_of(value) and is_more_than_contact_in(value) }

pub fn last_in(text: Str) -> Str? {
  unicode.split_where(text, is_delimiter).map(piece => bare(piece)).last_where(is_address)
}

// Takes the quotes, and a mailto: or an SMTP:, off a word.
pub fn bare(word: Str) -> Str {
  trimmed = unicode.trim_where(word, is_padding)
  (scheme, some(rest)) = trimmed.cut(':') else return trimmed
  if scheme.lower_ascii() is "mailto" | "smtp" { rest } else { trimmed }
}

pub fn is_opening(c: Char) -> Bool { c is '<' | '[' | '(' | '＜' | '（' }

fn is_closing(c: Char) -> Bool { c is '>' | ']' | ')' | '＞' | '）' }

pub fn is_delimiter(c: Char) -> Bool {
  c.is_space() or is_opening(c) or is_closing(c) or c is '"' | ',' | ';'
}

pub fn is_padding(c: Char) -> Bool {
  is_delimiter(c) or c == '\'' or unicode.is_default_ignorable(c)
}

fn is_address(word: Str) -> Bool {
  (user, some(host)) = word.cut('@') else return false

  // The colon rules out a departure like CDG@10:15.
  not user.is_empty() and not host.is_empty() and not host.has('@') and not host.has(':')
}

expect is_at_end_of("Ann [mailto:a@b.example] ")
expect not is_at_end_of("a@b.example I've heard nothing")

test "each way to ask for an address has its own answer" {
  (text, answers) = each(
    ("Ann <a@b>", (true, true, true, true)),
    ("Ann a@b wrote this", (true, false, true, false)),
    ("Hotel, contact a@b", (true, true, false, false)),
    ("CDG@10:15", (false, false, false, false)),
  )
  expect (is_anywhere_in(text), is_at_end_of(text), is_more_than_contact_in(text), shows_mail(text))
    == answers
}

// Finds the one-line header that mail programs put above a quoted reply, such as
// "On 3 May 2026, Ann <ann@lee.example> wrote:".
import unicode
import ./addresses
import ./dates
import ./fields { Entry, value_of }
import ./headers { Header }
import ./labels { DateOrder, Labels }
import ./lines { Line, next_depth }
import ./templates { Template }

type Attribution { date: Text, sender: Text, date_order: DateOrder? }

// More words than this, with no address after them, are a sentence and not a name.
const max_name_words = 6

// Says whether a header is one or two lines that end with a colon.
pub spec fn is_reply_line(header: Header, lines: [Line]) -> Bool {
  header.form == :reply_line
    and header.start < header.end <= min(header.start + 2, lines.size)
    and (lines[header.end - 1].text.ends_with(":") or lines[header.end - 1].text.ends_with("："))
}

// Returns the header that begins at line `start`, if there is one. It may wrap onto a second line.
pub fn header_at(lines: [Line], start: Size, labels: Labels) -> Header? {
  require start < lines.size
  claim if result is some(header) { header.start == start and is_reply_line(header, lines) }

  if header_on(lines, start, start + 1, labels) is some(header) { return header }

  next = try lines.get(start + 1)
  if next.depth != lines[start].depth or next.is_blank() { return none }
  header = try header_on(lines, start, start + 2, labels)

  // If the second line is a header by itself, the first is the end of the text above. But the
  // tail of a wrapped one can look like "Ann <ann@lee.example> wrote:", which has no date.
  alone = header_on(lines, start + 1, start + 2, labels) else return header
  if date_of(header).is_empty() or not date_of(alone).is_empty() { return none }
  if value_of(header.entries, :from) == value_of(alone.entries, :from) { return header }

  // The first line has more than a date. That's the start of the name, or else it's a sentence.
  has_clock = dates.read(date_of(header), labels)?.clock is not none
  is_cut_in_sender = next.text.starts_with("<") or not ends_sentence(lines[start].text)
  if has_clock and is_cut_in_sender { header } else { none }
}

fn date_of(header: Header) -> Str { value_of(header.entries, :date) else "" }

fn ends_sentence(text: Str) -> Bool { [".", "!", "?"].any(mark => text.ends_with(mark)) }

// Even with an address after it, a name has only so many words in lower case. After one of those,
// a full stop is the end of a sentence, unless it's in a word like "St." or ends the name.
fn is_sentence(sender: Str) -> Bool {
  words = unicode.words(sender).filter(word => not word.has('@') and word != "<")
  first_lower = words.find_where(word => is_lower(word)) else return false
  words.count(word => is_lower(word)) > max_name_words
    or words[first_lower..words.size - 1].any(word => word.size > 4 and ends_sentence(word))
}

fn is_lower(word: Str) -> Bool { word.char_list() is [first, ..] and unicode.is_lower(first) }

fn header_on(lines: [Line], start: Size, end: Size, labels: Labels) -> Header? {
  proved require start < end <= start + 2
  claim if result is some(header) { header.start == start and is_reply_line(header, lines) }

  text = try templates.without_colon(lines[start..end].map(line => line.text).join(" "))
  is_quote_next = next_depth(lines, end) > lines[start].depth
  found = try attribution(text, is_quote_next, labels)
  Header {
    form: :reply_line,
    start,
    end,
    entries: [
      Entry { field: :from, label: "", value: found.sender, start, end },
      Entry { field: :date, label: "", value: found.date, start, end },
    ],
    date_order: found.date_order,
  }
}

fn attribution(text: Str, is_quote_next: Bool, labels: Labels) -> Attribution? {
  for reply in labels.replies {
    (date, sender) = fill(reply.template, text, labels) else continue
    has_address = addresses.is_at_end_of(sender)
    if is_sentence(sender) { continue }
    if not has_address and unicode.words(sender).size > max_name_words { continue }

    // A sentence can have the same words, so it takes two more signs.
    signs = [has_address, is_quote_next, dates.read(date, labels) is not none]
    if signs.count(sign => sign) >= 2 {
      return Attribution { date, sender, date_order: reply.date_order }
    }
  }

  // In some languages Gmail writes a date, a sender and no words, which takes all three signs.
  (date, sender) = try split_after_date(text, labels)
  if not is_quote_next or not addresses.is_at_end_of(sender) { return none }

  // An address with no brackets comes alone, or after one word for "from".
  if is_sentence(sender) or not (sender.ends_with(">") or unicode.words(sender).size <= 2) {
    return none
  }

  Attribution { date, sender, date_order: none }
}

// Returns the date and the sender of a line that matches the template.
fn fill(template: Template, text: Str, labels: Labels) -> (Text, Text)? {
  inside = try template.inside(text)
  if template.slots == :sender_only { return ("", tidy(inside)) }
  if template.between.is_blank() {
    if split_after_date(inside, labels) is some(parts) { return parts }
    (date, some(sender)) = inside.cut_last(',') else return none
    return (tidy(date), tidy(sender))
  }

  (first, some(second)) = inside.cut_text(template.between) else return none
  match template.slots {
    :sender_then_date => (tidy(second), tidy(first))
    :date_then_sender | :sender_only => (tidy(first), tidy(second))
  }
}

fn split_after_date(text: Str, labels: Labels) -> (Text, Text)? {
  if dates.has_long_lead(text) { return none }
  end = (try dates.read(before_address(text), labels)).end
  (tidy(text[..end]), tidy(text[end..]))
}

// An address like jan12@x could supply whatever the date lacks.
fn before_address(text: Str) -> Str {
  (head, some(_)) = text.cut('@') else return text
  unicode.split_suffix_where(head, c => c is '!'..='~' and not (c is ',' | '<')).0
}

fn tidy(part: Str) -> Text { unicode.trim_where(part, c => c is ' ' | ',' | '，' | '、') }

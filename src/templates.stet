// A label list's pattern for the line above a quoted reply, as in "On {date} {sender} wrote:".
import unicode

// The words around the two slots. If the sender comes first, the date may be left out.
pub data Template { before: Text, between: Text, after: Text, slots: Slots }

pub type Slots = date_then_sender | sender_then_date | sender_only

const date_slot = "\{date}"
const sender_slot = "\{sender}"

pub fn parse(pattern: Str) -> Template? {
  text = try without_colon(pattern)
  if text.count(sender_slot) != 1 or text.count(date_slot) > 1 { return none }

  (head, some(tail)) = text.cut_text(sender_slot) else return none
  if head.cut_text(date_slot) is (before, some(between)) {
    return Template { before, between, after: tail, slots: :date_then_sender }
  }

  (between, some(after)) = tail.cut_text(date_slot)
    else return Template { before: head, between: "", after: tail, slots: :sender_only }

  // Nothing else would say where the sender ends.
  if between.is_blank() { return none }
  Template { before: head, between, after, slots: :sender_then_date }
}

// Returns a line that ends with a colon, without it and with plain single spaces.
pub fn without_colon(line: Str) -> Text? {
  unicode.words(try (line.strip_suffix(":") else line.strip_suffix("："))).join(" ")
}

// Returns what is between the template's first and last words.
pub fn Template.inside(self, text: Str) -> Str? {
  (try text.strip_prefix(@before)).strip_suffix(@after)
}

expect parse("Am \{date} schrieb \{sender} :")
  == Template { before: "Am ", between: " schrieb ", after: "", slots: :date_then_sender }

expect parse("\{sender} wrote:")?.slots == :sender_only
expect parse(each("On \{date}:", "\{sender} wrote", "\{sender} \{date}:")) is none

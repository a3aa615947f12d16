// The label lists: the words that mail programs write, in each language, around a message that
// they forward. The lists in labels/ are built in, and the user can add others in the same format.
import text_search
import time
import unicode
import ./templates { Template }
import ./tokens

// `other` fields are shown with their message, while `technical` ones are removed.
pub type Field = from | date | to | cc | subject | other | technical

// How a language writes a date in numbers alone. English has no one way.
pub type DateOrder = day_first | month_first | year_first

// A part of the day, and the hours that its word surely means.
pub table DayPart | first_hour: Int | last_hour: Int {
  am              | 0               | 11
  pm              | 12              | 23
  noon            | 10              | 17
  night           | 17              | 23
}

// Minutes east of UTC.
pub type Offset = Int where -14 * 60 <= it <= 14 * 60

type Language {
  fields: Map<Text, Field> = Map(),
  replies: List<Template> = [],
  date_order: DateOrder? = none,
}

pub data Reply { template: Template, date_order: DateOrder? }

pub type Labels {
  languages: List<Language> = [],
  pub readonly replies: List<Reply> = [],
  // The rest is shared by all languages, since one header often mixes two.
  fields: Map<Text, Field> = Map(),
  sent_labels: Set<Text> = Set(),
  separators: Set<Text> = Set(),
  greetings: Set<Text> = Set(),
  closings: Set<Text> = Set(),
  pub readonly footers: Set<Text> = Set(),
  months: Map<Text, time.Month> = Map(),
  day_parts: Map<Text, DayPart> = Map(),
  date_words: Set<Text> = Set(),
  zones: Map<Text, Offset> = Map(),
}

pub table Problem | message: Str {
  no_equals       | "expected a line like `from = Von | Absender`"
  unknown_key     | "the name before = isn't one that a label list has"
  empty_value     | "a value is empty"
  colon_in_label  | "a label is written without its colon"
  bad_date_order  | "expected day-first, month-first or year-first"
  bad_reply       | "expected a pattern like `On \{date} \{sender} wrote:`"
  bad_zone        | "expected a name and an offset, like `MEZ +0100`"
}

pub data InvalidList { line_number: Int, problem: Problem }

const built_in_lists: [(Str, Str)] = embed "../labels/"

pub const built_in: Labels = read_built_in()

fn read_built_in() -> Labels {
  var labels = Labels {}
  for (_, list) in built_in_lists { labels.add_list(list) }
  labels
}

// Words are compared without regard to case, accents, or the kind of space or apostrophe.
pub fn fold(text: Str) -> Text {
  unicode.words(text_search.fold(text).replace("’", "'")).join(" ")
}

// Adds the list of one language. Where it disagrees with an earlier list, it wins.
pub fn Labels.add_list(edit self, list: Str) {
  var language = Language {}
  for index, line in list.lines() {
    if line.is_blank() or line.trim().starts_with("#") { continue }
    @add_line(edit language, line) catch problem {
      fail InvalidList { line_number: index + 1, problem }
    }
  }

  for template in language.replies {
    @replies.push(Reply { template, date_order: language.date_order })
  }

  @languages.push(language)
}

fn Labels.add_line(edit self, edit language: Language, line: Str) {
  (key, some(values)) = line.cut('=') else fail Problem.no_equals
  for value in values.split('|') { @add_value(edit language, key.trim(), unicode.trim(value)) }
}

fn Labels.add_value(edit self, edit language: Language, key: Str, value: Str) {
  folded = fold(value)
  if folded.is_empty() { fail Problem.empty_value }

  if key == "sent" {
    @sent_labels.add(folded)
    @add_value(edit language, "date", value)
  } else if Field.from_name(key) is some(field) {
    if folded.has(':') { fail Problem.colon_in_label }
    language.fields[folded] = field
    @fields[folded] = field
  } else if month_of_key(key) is some(month) {
    @months[folded.trim_suffix(".")] = month
  } else if DayPart.from_name(key) is some(part) {
    @day_parts[folded.trim_suffix(".")] = part
  } else {
    match key {
      "separator" => @separators.add(folded.trim_suffix(":").trim())
      "greeting" => @greetings.add(folded)
      "closing" => @closings.add(folded)
      "footer" => @footers.add(folded)
      "date-word" => {
        // A date is read a token at a time, and "terça-feira" or 星期日 has several.
        for token in tokens.split(value) { @date_words.add(fold(token.text)) }
      }
      "reply" => language.replies.push(templates.parse(value) else fail Problem.bad_reply)
      "date-order" => {
        order = DateOrder.from_name(value.replace("-", "_")) else fail Problem.bad_date_order
        language.date_order = order
      }
      "zone" => {
        (name, some(offset)) = value.cut(' ') else fail Problem.bad_zone
        @zones[name] = parse_offset(offset.trim()) else fail Problem.bad_zone
      }
      else => fail Problem.unknown_key
    }
  }
}

fn month_of_key(key: Str) -> time.Month? {
  index = try time.month_names.find_where(name => name.lower_ascii() == key)
  time.Month.of(index + 1)
}

// Reads an offset like +0530.
fn parse_offset(text: Str) -> Offset? {
  if text.size != 5 or not (text[0] is '+' | '-') { return none }
  digits = Int(try text.bytes[1..].parse_digits(10))
  offset_of(text[0] == '-', digits / 100, digits % 100)
}

pub fn offset_of(is_west: Bool, hours: Int, minutes: Int) -> Offset? {
  if not (0 <= hours <= 14 and 0 <= minutes < 60) { return none }
  total = hours * 60 + minutes
  Offset.of(if is_west { -total } else { total })
}

pub fn Labels.field(self, label: Str) -> Field? { @fields.get(fold(label)) }

// "Sent" labels a date as "Date" does, but only in a mail's header.
pub fn Labels.is_sent(self, label: Str) -> Bool { @sent_labels.has(fold(label)) }

pub fn Labels.is_separator(self, phrase: Str) -> Bool { @separators.has(fold(phrase)) }

pub fn Labels.is_greeting(self, word: Str) -> Bool { @greetings.has(fold(word)) }

pub fn Labels.is_closing(self, phrase: Str) -> Bool { @closings.has(fold(phrase)) }

pub fn Labels.begins_with_footer(self, text: Str) -> Bool {
  folded = fold(text)
  @footers.any(phrase => folded.starts_with(phrase))
}

pub fn Labels.month(self, word: Str) -> time.Month? { @months.get(fold(word)) }

pub fn Labels.day_part(self, word: Str) -> DayPart? { @day_parts.get(fold(word)) }

// A weekday, or a word like "at", which changes nothing in a date.
pub fn Labels.is_date_word(self, word: Str) -> Bool { @date_words.has(fold(word)) }

// A zone's name has to match in case too, so that "West" in a name isn't taken for WEST.
pub fn Labels.zone(self, name: Str) -> Offset? { @zones.get(name) }

// Returns the date order of the languages that have the most of a header's labels, if they agree.
pub fn Labels.date_order(self, header_labels: [Str]) -> DateOrder? {
  folded = header_labels.map(label => fold(label))
  var most = 0, order: DateOrder? = none
  for language in @languages {
    known = folded.count(label => language.fields.has(label))
    if known > most {
      most = known
      order = language.date_order
    } else if known == most and order != language.date_order {
      order = none
    }
  }

  order
}

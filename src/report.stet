// Writes a history for a person to read.
import unicode
import ./fields { value_of }
import ./history { History, Message }
import ./ledger { Reason }
import ./terminal_text { is_harmless, is_safe }
import ./times { Doubt }

// All of the report goes through `add`, so that an email can't send commands to the terminal.
type Page { text: Text = "" }
  claim is_safe(@text)

spec fn visible(text: [u8]) -> [Int] { utf8_chars(text).filter(c => is_visible(c)) }

// Leaves out spaces, and the characters that may be replaced or stand in for those. The last plane
// of Unicode has the code points for a file name's invalid bytes.
spec fn is_visible(c: Int) -> Bool { c > ' ' and is_harmless(c) and c != 0xfffd and c < 0x10_0000 }

fn Page.add(edit self, line: Str) {
  // Nothing that's already on the page is changed, and no visible character of the line is dropped.
  claim visible(@text) == visible(old @text) + visible(line.trim_end())

  for c in line.trim_end().chars {
    invariant is_safe(@text)
    invariant visible(@text) + visible(_rest) == visible(old @text) + visible(line.trim_end())

    if c == '\t' or not c.is_unsafe_to_print() {
      @text.push_char(c)
    } else if not unicode.is_default_ignorable(c) {
      @text.push_char('\u{fffd}')
    }
  }

  @text.add("\n")
}

// If `is_brief`, the removed lines are only counted.
pub fn write(history: History, is_brief: Bool) -> Text {
  claim is_safe(result)

  // The messages are written in the history's order, numbered from 1, and none is left out.
  claim before Page.add_message(_, _, message, number) {
    number == Page.add_message.calls.size + 1
      and number <= history.order.size
      and history.messages.get(history.order[number - 1]) == message
  }

  claim Page.add_message.calls.size == history.order.size

  var page = Page {}
  count = history.order.size.with_noun("message")
  clock = history.clock.map(name => ", on the clock of {name}") else ""
  page.add("{count}, oldest first{clock}. A ? marks what is uncertain.")
  for position, at in history.order {
    page.add("")
    page.add_message(history, history.messages[at], position + 1)
  }

  blanks = history.removed.count(removal => removal.reason == :blank)
  others = history.removed.size - blanks
  page.add("")
  page.add("Removed: {others.with_noun("line")} of text and {blanks.with_noun("blank line")}.")
  if not is_brief { page.add_removed(history) }
  page.text
}

fn Page.add_message(edit self, history: History, message: Message, number: Int) {
  claim any Page.add(_, line) returned _ {
    line == heading(message, number, history.clock is not none)
  }

  claim every text in history.text_of(message) {
    any Page.add(_, line) returned _ { line == "    | {text}" }
  }

  @add(heading(message, number, history.clock is not none))
  if not message.time.is_certain() {
    doubts = message.time.doubts.map(doubt => worded(doubt, message, history)).join("; ")
    written = value_of(message.header.entries, :date) else ""
    @add("    ? {doubts}{if written.is_empty() { "" } else { ": \"{written}\"" }}")
  } else if message.desk_time is some(converted) and converted.offset != message.time.offset {
    @add("    = {message.time.shown()}")
  }

  if message.flag is some(flag) { @add("    ? {flag.message}") }
  if message.sender.doubt is some(doubt) { @add("    ? {doubt.message}") }
  for entry in message.header.entries {
    match entry.field {
      :from | :date | :technical => {}
      :to => @add("    To: {entry.value}")
      :cc => @add("    Cc: {entry.value}")
      :subject => @add("    Subject: {entry.value}")
      :other => @add("    {entry.label}: {entry.value}")
    }
  }

  // The bar keeps a message's text from passing for a heading.
  for line in history.text_of(message) { @add("    | {line}") }
}

// A doubt about the zone names the one that was assumed, or else whose zone would settle it.
fn worded(doubt: Doubt, message: Message, history: History) -> Text {
  if doubt == :assumed_zone and message.time.assumed is some(assumed) {
    return "{doubt.message} {assumed.name}"
  }

  if doubt == :no_zone and message.time.lacks_given_zone and message.forwarder is some(outer) {
    address = history.messages[outer].sender.address
    if not address.is_empty() { return "the time zone of {address} isn't known" }
  }

  doubt.message
}

fn heading(message: Message, number: Int, has_clock: Bool) -> Text {
  // A ? follows the time, and the sender, just when it's in doubt.
  spec time_mark = if message.time.doubts.is_empty() and message.flag is none { "" } else { " ?" }
  spec sender_mark = if message.sender.doubt is none { "" } else { " ?" }
  claim result
    == "[{number}] {shown_time(message, has_clock)}{time_mark}  {message.sender.shown()}{sender_mark}"

  when = marked(shown_time(message, has_clock), message.time.is_certain() and message.flag is none)
  "[{number}] {when}  {marked(message.sender.shown(), message.sender.doubt is none)}"
}

fn shown_time(message: Message, has_clock: Bool) -> Text {
  claim match message.desk_time {
    some(converted) => result == converted.shown()
    none if has_clock and message.time.date is not none =>
      result == "{message.time.shown()} (as written)"
    none => result == message.time.shown()
  }

  if message.desk_time is some(converted) { return converted.shown() }
  written = message.time.shown()
  if has_clock and message.time.date is not none { "{written} (as written)" } else { written }
}

fn marked(text: Str, is_certain: Bool) -> Text {
  if is_certain { text } else { "{text} ?" }
}

// Removed lines that are listed together. A text that recurs is shown once. `is_certain` says that
// none of them comes from a sender who's in doubt.
type Group { lines: List<Size> = [], texts: Set<Text> = Set(), is_certain: Bool = true }

fn Page.add_removed(edit self, history: History) {
  // A title can be long, so it's looked up once for each reason.
  var titles = Map<Text, Size>(), group_of = Map<Reason, Size>(), groups = List<Group>()
  for removal in history.removed {
    reason = removal.reason
    if reason == :blank { continue }
    index = group_of.get_or_insert_by(reason, () => {
      titles.get_or_insert(title_of(reason, history), groups.size)
    })

    if index == groups.size { groups.push(Group {}) }
    edit group = groups[index]
    group.lines.push(removal.line)
    group.texts.add(history.lines[removal.line].text)
    if reason is :signature(at) and history.messages[at].sender.doubt is not none {
      group.is_certain = false
    }
  }

  for title, index in titles {
    group = groups[index]
    @add("")
    @add("{marked(title, group.is_certain)} ({line_ranges(group.lines)})")
    for text in group.texts { @add("    | {text}") }
  }
}

fn title_of(reason: Reason, history: History) -> Text {
  match reason {
    :blank => "Blank lines"
    :separator => "Separators"
    :technical => "Technical headers"
    :signature(message) => "Signature or footer of {history.messages[message].sender.shown()}"
  }
}

// Shows rising indexes as line numbers, as in "lines 3-5, 9".
fn line_ranges(lines: [Size]) -> Text {
  var ranges = List<Text>(), start = 0
  for at, line in lines {
    if lines.get(at + 1) == line + 1 { continue }
    ranges.push(if start == at { "{line + 1}" } else { "{lines[start] + 1}-{line + 1}" })
    start = at + 1
  }

  "{if lines.size == 1 { "line" } else { "lines" }} {ranges.join(", ")}"
}

expect line_ranges([2, 3, 4, 8]) == "lines 3-5, 9"
expect line_ranges([0]) == "line 1"

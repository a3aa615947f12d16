// Writes a history for another program to read. Each line of the email is given whole.
import json { Json }
import ./history { History, Message }
import ./ledger
import ./terminal_text { is_safe }

pub data Report { messages: List<Item>, removed: List<Removed> }

// Messages are numbered from 1, oldest first. Without a desk's clock, a `Text??` is left out.
pub data Item {
  number: Int,
  forwarded_in: Int?,
  name: Text,
  address: Text,
  sender_doubt: Text?,
  time: Text?,
  desk_time: Text??,
  assumed_zone: Text??,
  time_doubts: List<Text>,
  fields: List<Field>,
  text: Text,
  header_lines: List<Numbered>,
  text_lines: List<Numbered>,
}

pub data Field { kind: Text, label: Text, value: Text }
pub data Numbered { line: Int, text: Text }

// `message` is the one that a signature was removed from.
pub data Removed { line: Int, text: Text, reason: Text, message: Int? }

pub Report is Json
Item is Json { writes_null = true }

pub fn write(history: History) -> Text {
  claim is_safe(result)

  escape_for_terminal(json.pretty(json.encode(report_on(history))) + "\n")
}

// Says whether an item has its message's time and sender, with a doubt just where that has one.
spec fn Item.stands_for(self, message: Message) -> Bool {
  @time_doubts.is_empty() == (message.time.doubts.is_empty() and message.flag is none)
    and (@sender_doubt is none) == (message.sender.doubt is none)
    and (@name, @address) == (message.sender.name, message.sender.address)
}

spec fn gives(given: [Numbered], lines: [Size], history: History) -> Bool {
  given.size == lines.size and every at, line in lines {
    line < history.lines.size
      and given[at].line == line + 1
      and given[at].text == history.lines[line].raw
  }
}

fn report_on(history: History) -> Report {
  claim result.messages.size == history.order.size
  claim every position, at in history.order {
    history.messages.get(at) is some(message)
      and result.messages[position].stands_for(message)
      and result.messages[position].time == message.time.iso_8601()
      and result.messages[position].desk_time
        == if history.clock is none { none } else { some(message.desk_time?.iso_8601()) }
  }

  // Every line is given whole, with its number.
  claim every position, at in history.order {
    history.messages.get(at) is some(message)
      and gives(result.messages[position].header_lines, message.kept.header, history)
      and gives(result.messages[position].text_lines, message.kept.text, history)
  }

  claim gives(
    result.removed.map(each => Numbered { line: each.line, text: each.text }),
    history.removed.map(removal => removal.line),
    history,
  )

  var numbers = Map<Int, Int>()
  for position, at in history.order { numbers[at] = position + 1 }

  Report {
    messages: history.order.map(at => item_of(history, at, numbers)),
    removed: history.removed.map(removal => Removed {
      line: removal.line + 1,
      text: history.lines[removal.line].raw,
      reason: reason_name(removal.reason),
      message: if removal.reason is :signature(at) { numbers.get(at) } else { none },
    }),
  }
}

table reason_name(reason: ledger.Reason) -> Str {
  :blank        => "blank"
  :separator    => "separator"
  :technical    => "technical"
  :signature(_) => "signature"
}

fn item_of(history: History, at: Size, numbers: Map<Int, Int>) -> Item {
  message = history.messages[at]
  Item {
    number: numbers.get(at) else panic("every message that's listed has a number"),
    forwarded_in: if message.forwarder is some(outer) { numbers.get(outer) } else { none },
    name: message.sender.name,
    address: message.sender.address,
    sender_doubt: message.sender.doubt.map(doubt => "{doubt.name}"),
    time: message.time.iso_8601(),
    desk_time: history.clock.map(_ => message.desk_time?.iso_8601()),
    assumed_zone: history.clock.map(_ => message.time.assumed.map(assumed => "{assumed.name}")),
    time_doubts: time_doubts(message),
    fields: message.header.entries
      .filter(entry => entry.field != :technical)
      .map(entry => Field { kind: entry.field.name, label: entry.label, value: entry.value }),
    text: history.text_of(message).join("\n"),
    header_lines: numbered(history, message.kept.header),
    text_lines: numbered(history, message.kept.text),
  }
}

fn time_doubts(message: Message) -> List<Text> {
  var doubts = message.time.doubts.map(doubt => "{doubt.name}")
  if message.flag is some(flag) { doubts.push(flag.name) }
  doubts
}

fn numbered(history: History, lines: [Size]) -> List<Numbered> {
  lines.map(at => Numbered { line: at + 1, text: history.lines[at].raw })
}

// JSON itself only escapes the controls below a space, but a terminal acts on others too.
fn escape_for_terminal(encoded: Str) -> Text {
  claim is_safe(result)

  var text = ""
  for c in encoded.chars {
    invariant is_safe(text)

    if c != '\n' and c.is_unsafe_to_print() and Int(c) <= 0xffff {
      text.add("\\u{Int(c).hex(4)}")
    } else {
      text.push_char(c)
    }
  }

  text
}

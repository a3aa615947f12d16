// What the tests of several modules share.
import ./desk { Desk }
import ./history { History, Message }
import ./labels { Labels }
import ./ledger { Removal }
import ./letters { Letter }
import ./lines { Line }
import ./report
import ./source

// A history borrows its lines from the decoded email, so this returns what `read` makes of it.
pub fn from_history<T: Owned>(email: Str, known: Labels, desk: Desk?, read: fn(History) -> T) -> T {
  decoded = source.decode(email, known)
  read(history.unpack(decoded, known, desk))
}

// A history's own copy of what the tests look at. For each message, `shown` has the text that the
// reports show, and `left` and `lost` have the lines that stay and that go as its signature.
pub data Unpacked {
  messages: List<Message>,
  order: List<Size>,
  removed: List<Removal>,
  shown: List<List<Text>>,
  left: List<List<Text>>,
  lost: List<List<Text>>,
}

pub fn unpacked(email: Str, known: Labels = labels.built_in) -> Unpacked {
  from_history(email, known, none, its => Unpacked {
    messages: its.messages,
    order: its.order,
    removed: its.removed,
    shown: its.messages.map(message => its.text_of(message).map(line => "{line}")),
    left: its.messages.map(message => message.kept.text.map(line => "{its.lines[line].text}")),
    lost: List.filled_by(its.messages.size, at => {
      its.removed
        .filter(each => each.reason == :signature(at))
        .map(each => "{its.lines[each.line].text}")
    }),
  })
}

// Returns the whole plain report.
pub fn printed(email: Str, known: Labels = labels.built_in) -> Text {
  from_history(email, known, none, its => report.write(its, false))
}

// Returns the built-in labels, with one more list.
pub fn with_list(list: Str) -> Labels {
  var known = labels.built_in
  known.add_list(list)
  known
}

// Makes a letter of each text, which comes with its sender, or "" for an unknown one. They're all
// written under the name Ann Lee.
pub fn letters_from(written: [(Str, Str)]) -> (List<Letter>, List<Line>) {
  var letters = List<Letter>(), lines = List<Line>()
  for (sender, text) in written {
    var own = List<Size>()
    for raw in text.lines() {
      if not raw.is_blank() { own.push(lines.size) }
      lines.push(Line(raw))
    }

    letters.push(Letter {
      sender: if sender == "" { none } else { written.find_where(each => each.0 == sender) },
      name: "Ann Lee",
      lines: own,
    })
  }

  (letters, lines)
}

// The labels of a header. An itinerary has the first three too.
pub table Language | from: Str  | to: Str    | date: Str | sent: Str     | subject: Str {
  english          | "From:"    | "To:"      | "Date:"   | "Sent:"       | "Subject:"
  bold             | "*From:*"  | "*To:*"    | "*Date:*" | "*Sent:*"     | "*Subject:*"
  german           | "Von:"     | "An:"      | "Datum:"  | "Gesendet:"   | "Betreff:"
  french           | "De :"     | "À :"      | "Date :"  | "Envoyé :"    | "Objet :"
  italian          | "Da:"      | "A:"       | "Data:"   | "Inviato:"    | "Oggetto:"
  russian          | "От:"      | "Кому:"    | "Дата:"   | "Отправлено:" | "Тема:"
  chinese          | "发件人：" | "收件人：" | "日期："  | "发送时间："  | "主题："
}

// How many quotes end above a message.
pub type Closed = Int where 0 <= it <= 2

// Each message is quoted in the one that forwards it, and its text is its index. `forwarders` has
// for each one all the messages that it's nested in, from the outermost in.
pub data NestedChain { email: Text, forwarders: List<List<Int>> }

// Each message comes with the lines of its header.
pub fn nested_chain(messages: [(Closed, Text)]) -> NestedChain {
  var email = "", open = List<Int>(), forwarders = List<List<Int>>()
  for at, (closed, header) in messages {
    open.truncate(max(open.size - closed, 0))
    forwarders.push(open)
    email.add("{"> ".repeat(open.size)}Begin forwarded message:\n")
    open.push(at)
    for line in "{header}\n\n{at}".lines() { email.add("{"> ".repeat(open.size)}{line}\n") }
  }

  NestedChain { email, forwarders }
}

// Returns the indexes of a nested chain's messages, in the order that a report shows them.
pub fn order_in(shown: Str) -> List<Int> {
  shown.lines().filter_map(line => (try line.strip_prefix("    | ")).to_int())
}

// Two senders with one name, and that name alone, which could be either.
pub table Writer | written: Str {
  hotel          | "Desk <desk@hotel.example>"
  airline        | "Desk <desk@air.example>"
  unknown        | "Desk"
}

// The ways that a message can be signed off.
pub table SignOff | text: Str {
  closing         | "Regards\n\n"
  touching        | "Regards\n"
  dashes          | "--\n"
  name            | "Desk\n\n"
}

// There are few, so that messages often share one.
pub type Hour = Int where 1 <= it <= 4

// Turns the lines of an email into the messages that they hold.
import ./chain { Link }
import ./dates
import ./headers { Entry, value_of }
import ./labels { Labels }
import ./ledger { Kept, Place, Removal }
import ./lines { Line }
import ./order { Node, Sent }
import ./senders { Sender }
import ./signatures { Letter }
import ./source { Source }
import ./times { Time }

// `is_contradicted` says that the message is dated later than one that it's nested in.
pub data Message {
  forwarder: Size?,
  sender: Sender,
  time: Time,
  is_contradicted: Bool,
  entries: List<Entry>,
  kept: Kept,
  depth: Size,
}

// `messages` are in the order that they begin in the email, and `order` lists them oldest first.
pub data History {
  lines: List<Line>,
  messages: List<Message>,
  order: List<Size>,
  removed: List<Removal>,
}

pub fn unpack(source: Source, labels: Labels) -> History {
  // Each line is listed exactly once, and a message that has any is shown.
  claim every line in 0..source.lines.size {
    ledger.times_listed(result.messages.map(message => message.kept), result.removed, line) == 1
  }

  claim every at, message in result.messages { message.kept == Kept {} or result.order.has(at) }

  lines = source.lines.map(raw => Line(raw))
  chain.Chain { links, places } = chain.split(lines, source.mails, labels)
  if places.size != lines.size { panic("the mails cover all of the lines") }

  from = senders.identify(links.map(link => senders.read(value_of(link.entries, :from) else "")))
  sent = times.settle(links.map(link => given_date(link, labels)))
  ordering = order.arrange(List.filled_by(links.size, at => Node {
    forwarder: links[at].forwarder,
    sent: weighed(sent[at]),
  }))

  accounts = ledger.gather(without_signatures(places, from, lines, labels), links.size)
  messages = List.filled_by(links.size, at => Message {
    forwarder: links[at].forwarder,
    sender: from[at],
    time: sent[at],
    is_contradicted: ordering.is_contradicted[at],
    entries: links[at].entries,
    kept: accounts.messages[at],
    depth: links[at].depth,
  })

  // Pasted text that begins with a header has no text outside it.
  oldest_first = ordering.order.filter(at => at > 0 or messages[at].kept != Kept {})
  History { lines, messages, order: oldest_first, removed: accounts.removed }
}

fn without_signatures(
  take places: List<Place>,
  from: [Sender],
  lines: [Line],
  labels: Labels,
) -> List<Place> {
  claim result.size == (old places).size

  kept = ledger.gather(places, from.size).messages
  letters = List.filled_by(from.size, at => Letter {
    sender: from[at].key(),
    name: from[at].name,
    lines: kept[at].text,
  })

  for message, found in signatures.find(letters, lines, labels) {
    for line in found { places[line] = :removed(:signature(message)) }
  }

  places
}

fn given_date(link: Link, labels: Labels) -> times.Given {
  text = value_of(link.entries, :date) else return :nothing
  if text.is_empty() { return :nothing }
  :written(dates.read(text, labels, link.date_order) else return :unreadable)
}

fn weighed(time: Time) -> Sent {
  seconds = time.seconds() else return :unknown
  if time.is_certain() { :certain(seconds) } else { :estimated(seconds) }
}

// Returns a message's text, with an empty line wherever the email has other lines in between.
pub fn History.text_of(self, message: Message) -> List<Str> {
  var text = List<Str>()
  for at, line in message.kept.text {
    if at > 0 and message.kept.text[at - 1] + 1 < line { text.push("") }
    text.push(@lines[line].unquoted(message.depth))
  }

  text
}

// Turns the lines of an email into the messages that they hold.
import ./chain
import ./headers { Entry, value_of }
import ./labels { Labels }
import ./ledger { Kept, Removal }
import ./lines { Line }
import ./senders { Sender }

pub data Message { sender: Sender, entries: List<Entry>, kept: Kept, depth: Size }

// `messages` are in the order that they begin in the email, and `order` lists them oldest first.
pub data History {
  lines: List<Line>,
  messages: List<Message>,
  order: List<Size>,
  removed: List<Removal>,
}

pub fn unpack(text: Str, labels: Labels) -> History {
  lines = text.lines().map(raw => Line(raw))
  chain.Chain { links, places } = chain.split(lines, labels)
  from = senders.identify(links.map(link => senders.read(value_of(link.entries, :from) else "")))
  accounts = ledger.gather(places, links.size)
  messages = List.filled_by(links.size, at => Message {
    sender: from[at],
    entries: links[at].entries,
    kept: accounts.messages[at],
    depth: links[at].depth,
  })

  var order = List.filled_by(links.size, at => Size(at)).reversed()

  // An email that begins with a header has no text outside it.
  order.retain(at => at > 0 or messages[at].kept != Kept {})
  History { lines, messages, order, removed: accounts.removed }
}

// Returns a message's text, with an empty line wherever the email has other lines in between.
pub fn History.text_of(self, message: Message) -> List<Str> {
  var text = List<Str>()
  for at, line in message.kept.text {
    if at > 0 and message.kept.text[at - 1] + 1 < line { text.push("") }
    text.push(@lines[line].unquoted(message.depth))
  }

  text
}

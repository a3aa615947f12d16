// Turns the lines of an email into the messages that they hold.
import ./chain { Chain, Link }
import ./desk { Desk, DeskTime }
import ./footers { are_from, is_footer, is_removed_from }
import ./headers { Header }
import ./itineraries
import ./labels { Labels }
import ./ledger { Kept, Removal }
import ./letters { Letter, Passage }
import ./lines { Line }
import ./notices
import ./order { Node, Ordering, Sent }
import ./senders { Sender }
import ./source { Source }
import ./stamps { Stamp, given_date, is_converted_rightly, stamps_of, written_in, written_sender }
import ./times { Flag, Time, is_surely_later }

// `touches_itinerary` says that its header's date could be the first line of one in its text.
pub data Message {
  forwarder: Size?,
  sender: Sender,
  time: Time,
  desk_time: DeskTime?,
  flag: Flag?,
  header: Header,
  touches_itinerary: Bool,
  kept: Kept,
  depth: Size,
}

// `messages` are in the order that they begin in the email, and `order` lists them oldest first.
// `clock` names the desk's zone, if one was given.
pub data History {
  clock: Text?,
  lines: List<Line>,
  messages: List<Message>,
  order: List<Size>,
  removed: List<Removal>,
}

// Says whether the message `inner` is nested in `outer`, however deeply.
spec fn is_inside(messages: [Message], inner: Int, outer: Int) -> Bool {
  decreases max(inner, 0)
  claim if result { 0 <= outer < inner < messages.size }

  if not (0 <= inner < messages.size) { return false }
  next = messages[inner].forwarder else return false
  next < inner and (next == outer or is_inside(messages, next, outer))
}

// Says whether the message `first` may be shown above `second`.
spec fn may_precede(messages: [Message], first: Int, second: Int) -> Bool {
  0 <= first < messages.size
    and 0 <= second < messages.size
    and first != second
    // Certain times go oldest first.
    and not is_surely_later(messages[first].time, messages[second].time)
    // Only certain times can put a message above one that it forwards.
    and if is_inside(messages, second, first) {
      any outer in 0..messages.size {
        (outer == first or is_inside(messages, first, outer))
          and is_surely_later(messages[second].time, messages[outer].time)
      }
    }
}

// Says whether the letters are the messages as they were before their signatures were removed.
spec fn History.was_written_as(self, letters: [Letter]) -> Bool {
  are_from(letters, @messages.map(message => message.sender)) and every at, letter in letters {
    @messages[at].time.is_among(letter.minutes)
      and ledger.is_rising(letter.lines)
      and every line: Size {
        letter.lines.has(line)
          == (@messages[at].kept.text.has(line) or is_removed_from(@removed, at, line))
      }
  }
}

fn written_senders(messages: [Message]) -> List<senders.Written> {
  messages.map(message => written_sender(message.header))
}

pub fn unpack(source: Source, labels: Labels, desk: Desk? = none) -> History {
  claim result.lines.size == source.lines.size
  claim every at, line in result.lines { line.raw == source.lines[at] }

  // Each line is listed exactly once, and a message that has any is shown.
  claim every line in 0..source.lines.size {
    ledger.times_listed(result.messages.map(message => message.kept), result.removed, line) == 1
  }

  claim every at, message in result.messages { message.kept == Kept {} or result.order.has(at) }

  // The messages are in order, by the times that they're shown with and by their nesting.
  claim every j in 0..result.order.size {
    every i in 0..j {
      may_precede(result.messages, result.order[i], result.order[j])
    }
  }

  // A message is flagged just when it's surely later than one that it's nested in.
  claim every at, message in result.messages {
    (message.flag == :later_than_forwarder) == any outer in 0..at {
      is_inside(result.messages, at, outer)
        and is_surely_later(message.time, result.messages[outer].time)
    }
  }

  // A time or a sender is certain only by what the message's own header says.
  claim every message in result.messages {
    message.sender.is_true_to(written_sender(message.header))
      and message.time.is_true_to(given_date(message.header, message.touches_itinerary, labels))
  }

  // It's never certain if the message's text goes on from that date as an itinerary would.
  claim every message in result.messages {
    if message.header.entries.last() is some(last)
        and message.kept.text.has(last.end)
        and itineraries.may_begin_itinerary(
          message.header.form,
          last,
          result.lines[last.end],
          labels,
        ) {
      not message.time.doubts.is_empty()
    }
  }

  // Times are only converted for a desk, which the history names, and stay the same moment.
  claim result.clock == desk?.clock.name
  claim every message in result.messages {
    is_converted_rightly(message.time, message.desk_time, desk)
  }

  // Senders are told apart by their own From fields.
  claim every message in result.messages {
    message.sender.is_rightly_known(
      written_sender(message.header),
      written_senders(result.messages),
    )
  }

  // A signature is something that its sender repeats, and its message keeps some text.
  claim any letters: List<Letter> {
    result.was_written_as(letters) and every removal in result.removed {
      if removal.reason is :signature(at) {
        is_footer(letters, result.lines, labels, at, removal.line)
          and not result.messages[at].kept.text.is_empty()
      }
    }
  }

  // A message keeps all of a notice or none of it.
  claim any letters: List<Letter> {
    result.was_written_as(letters) and every notice: Passage {
      if notice.letter < letters.size
          and notices.is_notice(notice, letters[notice.letter].lines, result.lines, labels) {
        notices.is_whole(
          notice,
          letters[notice.letter].lines,
          result.messages[notice.letter].kept.text,
        )
      }
    }
  }

  lines = source.lines.map(raw => Line(raw))
  Chain { links, places } = chain.split(lines, source.mails, labels)
  if places.size != lines.size { panic("the mails cover all of the lines") }

  stamps = stamps_of(links, places, lines, labels, desk)
  nodes = List.filled_by(links.size, at => Node {
    forwarder: links[at].forwarder,
    sent: weighed(stamps[at].time),
  })

  ordering = order.arrange(nodes)

  letters = footers.letters_of(places, stamps)
  accounts = footers.remove(letters, places, ordering.order, lines, labels)
  messages = List.filled_by(links.size, at => Message {
    forwarder: links[at].forwarder,
    sender: stamps[at].sender,
    time: stamps[at].time,
    desk_time: stamps[at].desk_time,
    flag: flag_of(at, links, stamps, ordering),
    header: links[at].header,
    touches_itinerary: stamps[at].touches_itinerary,
    kept: accounts.messages[at],
    depth: links[at].depth,
  })

  prove every inner in 0..links.size {
    every outer in 0..links.size {
      is_inside(messages, inner, outer) == order.is_inside(nodes, inner, outer)
    }
  }

  prove every one in 0..links.size {
    every other in 0..links.size {
      is_surely_later(messages[one].time, messages[other].time)
        == order.is_surely_later(nodes[one], nodes[other])
    }
  }

  prove every j in 0..links.size {
    every i in 0..j { may_precede(messages, ordering.order[i], ordering.order[j]) }
  }

  // Pasted text that begins with a header has no text outside it.
  oldest_first = ordering.order.filter(at => at > 0 or messages[at].kept != Kept {})
  history = History {
    clock: desk?.clock.name,
    lines,
    messages,
    order: oldest_first,
    removed: accounts.removed,
  }

  prove identical(written_senders(history.messages), written_in(links))

  // These are the letters that the claim on signatures asks for.
  prove history.was_written_as(letters)
  prove every removal in history.removed {
    if removal.reason is :signature(at) {
      is_footer(letters, history.lines, labels, at, removal.line)
        and not history.messages[at].kept.text.is_empty()
    }
  }

  history
}

fn flag_of(at: Size, links: [Link], stamps: [Stamp], ordering: Ordering) -> Flag? {
  if ordering.is_contradicted[at] { return :later_than_forwarder }

  forwarders = try stamps[try links[at].forwarder].desk_time
  own = try stamps[at].desk_time
  if own.is_later_minute_than(forwarders) { :seems_later_than_forwarder } else { none }
}

fn weighed(time: Time) -> Sent {
  claim if time.is_whole_or_doubted() { (result is :certain(_)) == time.doubts.is_empty() }
  claim if result is :certain(seconds)
      and (time.date, time.clock, time.offset) is (some(date), some(clock), some(offset)) {
    seconds == times.instant(date, clock, offset)
  }

  seconds = time.seconds() else return :unknown
  if time.is_certain() { :certain(seconds) } else { :estimated(seconds) }
}

// Returns a message's text, with an empty line wherever the email has other lines in between.
pub fn History.text_of(self, message: Message) -> List<Str> {
  claim every line in message.kept.text {
    line < @lines.size and result.has(@lines[line].unquoted(message.depth))
  }

  var text = List<Str>()
  for at, line in message.kept.text {
    if at > 0 and message.kept.text[at - 1] + 1 < line { text.push("") }
    text.push(@lines[line].unquoted(message.depth))
  }

  text
}

// Turns the lines of an email into the messages that they hold.
part guarantees

import ./chain { Chain, Link }
import ./desk { Desk, DeskTime }
import ./footers { are_from, is_footer, is_removed_from }
import ./headers { Header }
import ./itineraries { may_begin_itinerary }
import ./labels { Labels }
import ./ledger { Kept, Removal }
import ./letters { Letter, Passage }
import ./lines { Line }
import ./notices
import ./order { Node, Ordering, Sent }
import ./senders { Sender }
import ./source { Source }
import ./stamps { Stamp, given_date, is_converted_rightly, stamps_of, written_sender }
import ./times { Flag, Time, is_surely_later }

// `touches_itinerary` says that its header's date could be the first line of one in its text.
pub data Message {
  forwarder: Size?,
  sender: Sender,
  time: Time,
  desk_time: DeskTime?,
  flag: Flag?,
  header: Header,
  touches_itinerary: Bool,
  kept: Kept,
  depth: Size,
}

// `messages` are in the order that they begin in the email, and `order` lists them oldest first.
// `clock` names the desk's zone, if one was given.
pub data History {
  clock: Text?,
  lines: List<Line>,
  messages: List<Message>,
  order: List<Size>,
  removed: List<Removal>,
}

pub fn unpack(source: Source, labels: Labels, desk: Desk? = none) -> History {
  claim result.has_lines_of(source)
  claim result.lists_each_line_once()
  claim result.shows_each_message_with_lines()
  claim is_in_order(result.messages, result.order)
  claim flags_contradictions(result.messages)
  claim result.is_true_to_headers(labels)
  claim result.doubts_itinerary_dates(labels)
  claim result.is_on_clock_of(desk)
  claim result.tells_senders_apart()
  claim result.removes_only_repeats(labels)
  claim result.cuts_no_notice(labels)

  lines = source.lines.map(raw => Line(raw))
  Chain { links, places } = chain.split(lines, source.mails, labels)
  if places.size != lines.size { panic("the mails cover all of the lines") }

  stamps = stamps_of(links, places, lines, labels, desk)
  nodes = nodes_of(links, stamps)
  ordering = order.arrange(nodes)
  letters = footers.letters_of(places, stamps)
  accounts = footers.remove(letters, places, ordering.order, lines, labels)
  messages = messages_of(links, stamps, ordering, accounts.messages)
  proof order_carries_over(messages, nodes, ordering)

  // Pasted text that begins with a header has no text outside it.
  shown = ordering.order.filter(at => at > 0 or messages[at].kept != Kept {})
  history = History {
    clock: desk?.clock.name,
    lines,
    messages,
    order: shown,
    removed: accounts.removed,
  }

  // These are the letters that the claims on signatures and notices ask for.
  prove history.was_written_as(letters)
  history
}

fn nodes_of(links: [Link], stamps: [Stamp]) -> List<Node> {
  List.filled_by(links.size, at => Node {
    forwarder: links[at].forwarder,
    sent: weighed(stamps[at].time),
  })
}

fn weighed(time: Time) -> Sent {
  claim if time.is_whole_or_doubted() { (result is :certain(_)) == time.doubts.is_empty() }
  claim if result is :certain(seconds)
      and (time.date, time.clock, time.offset) is (some(date), some(clock), some(offset)) {
    seconds == times.instant(date, clock, offset)
  }

  seconds = time.seconds() else return :unknown
  if time.is_certain() { :certain(seconds) } else { :estimated(seconds) }
}

// Puts together what each step found out about each message.
fn messages_of(
  take links: List<Link>,
  stamps: [Stamp],
  ordering: Ordering,
  kept: [Kept],
) -> List<Message> {
  claim result.size == (old links).size
  claim every at, message in result {
    message.forwarder == (old links)[at].forwarder
      and identical(message.header, (old links)[at].header)
      and identical(message.sender, stamps[at].sender)
      and identical(message.time, stamps[at].time)
      and message.desk_time == stamps[at].desk_time
      and message.touches_itinerary == stamps[at].touches_itinerary
      and identical(message.kept, kept[at])
      and (message.flag == :later_than_forwarder) == ordering.is_contradicted[at]
  }

  var messages = List<Message>()
  for at, link in take links {
    messages.push(Message {
      forwarder: link.forwarder,
      sender: stamps[at].sender,
      time: stamps[at].time,
      desk_time: stamps[at].desk_time,
      flag: flag_of(at, link.forwarder, stamps, ordering),
      touches_itinerary: stamps[at].touches_itinerary,
      kept: kept[at],
      depth: link.depth,
      header: link.header,
    })
  }

  messages
}

fn flag_of(at: Size, forwarder: Size?, stamps: [Stamp], ordering: Ordering) -> Flag? {
  if ordering.is_contradicted[at] { return :later_than_forwarder }

  forwarders = try stamps[try forwarder].desk_time
  own = try stamps[at].desk_time
  if own.is_later_minute_than(forwarders) { :seems_later_than_forwarder } else { none }
}

// Returns a message's text, with an empty line wherever the email has other lines in between.
pub fn History.text_of(self, message: Message) -> List<Str> {
  claim every line in message.kept.text {
    line < @lines.size and result.has(@lines[line].unquoted(message.depth))
  }

  var text = List<Str>()
  for at, line in message.kept.text {
    if at > 0 and message.kept.text[at - 1] + 1 < line { text.push("") }
    text.push(@lines[line].unquoted(message.depth))
  }

  text
}

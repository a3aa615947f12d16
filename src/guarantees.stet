// What `unpack` guarantees of every history. Only claims use these.
part of history

spec fn History.has_lines_of(self, source: Source) -> Bool {
  @lines.size == source.lines.size and every at, line in @lines { line.raw == source.lines[at] }
}

spec fn History.lists_each_line_once(self) -> Bool {
  every line in 0..@lines.size {
    ledger.times_listed(@messages.map(message => message.kept), @removed, line) == 1
  }
}

spec fn History.shows_each_message_with_lines(self) -> Bool {
  every at, message in @messages { message.kept == Kept {} or @order.has(at) }
}

// The messages are in order, by the times that they're shown with and by their nesting.
spec fn is_in_order(messages: [Message], shown: [Size]) -> Bool {
  every j in 0..shown.size {
    every i in 0..j { may_precede(messages, shown[i], shown[j]) }
  }
}

// Says whether the message `inner` is nested in `outer`, however deeply.
spec fn is_inside(messages: [Message], inner: Int, outer: Int) -> Bool {
  decreases max(inner, 0)
  claim if result { 0 <= outer < inner < messages.size }

  if not (0 <= inner < messages.size) { return false }
  next = messages[inner].forwarder else return false
  next < inner and (next == outer or is_inside(messages, next, outer))
}

// Says whether the message `first` may be shown above `second`.
spec fn may_precede(messages: [Message], first: Int, second: Int) -> Bool {
  0 <= first < messages.size
    and 0 <= second < messages.size
    and first != second
    // Certain times go oldest first.
    and not is_surely_later(messages[first].time, messages[second].time)
    // Only certain times can put a message above one that it forwards.
    and if is_inside(messages, second, first) {
      any outer in 0..messages.size {
        (outer == first or is_inside(messages, first, outer))
          and is_surely_later(messages[second].time, messages[outer].time)
      }
    }
}

// A message is flagged as dated later just when it's surely later than one that it's nested in.
spec fn flags_contradictions(messages: [Message]) -> Bool {
  every at, message in messages {
    (message.flag == :later_than_forwarder) == any outer in 0..at {
      is_inside(messages, at, outer) and is_surely_later(message.time, messages[outer].time)
    }
  }
}

// A time or a sender is certain only by what the message's own header says.
spec fn History.is_true_to_headers(self, labels: Labels) -> Bool {
  every message in @messages {
    message.sender.is_true_to(written_sender(message.header))
      and message.time.is_true_to(given_date(message.header, message.touches_itinerary, labels))
  }
}

// A time is never certain if the message's text goes on from that date as an itinerary would.
spec fn History.doubts_itinerary_dates(self, labels: Labels) -> Bool {
  every message in @messages {
    if message.header.entries.last() is some(last)
        and message.kept.text.has(last.end)
        and may_begin_itinerary(message.header.form, last, @lines[last.end], labels) {
      not message.time.doubts.is_empty()
    }
  }
}

spec fn History.is_on_clock_of(self, desk: Desk?) -> Bool {
  @clock == desk?.clock.name
    and every message in @messages { is_converted_rightly(message.time, message.desk_time, desk) }
}

// Senders are told apart by their own From fields, all of which `written` has.
spec fn History.tells_senders_apart(self) -> Bool {
  any written: List<senders.Written> {
    written.size == @messages.size and every at, message in @messages {
      written[at] == written_sender(message.header)
        and message.sender.is_rightly_known(written[at], written)
    }
  }
}

// A signature is something that its sender repeats, and its message keeps some text.
spec fn History.removes_only_repeats(self, labels: Labels) -> Bool {
  any letters: List<Letter> {
    @was_written_as(letters) and every removal in @removed {
      if removal.reason is :signature(at) {
        is_footer(letters, @lines, labels, at, removal.line)
          and not @messages[at].kept.text.is_empty()
      }
    }
  }
}

// A message keeps all of a notice or none of it.
spec fn History.cuts_no_notice(self, labels: Labels) -> Bool {
  any letters: List<Letter> {
    @was_written_as(letters) and every notice: Passage {
      if notice.letter < letters.size
          and notices.is_notice(notice, letters[notice.letter].lines, @lines, labels) {
        notices.is_whole(notice, letters[notice.letter].lines, @messages[notice.letter].kept.text)
      }
    }
  }
}

// Says whether the letters are the messages as they were before their signatures were removed.
spec fn History.was_written_as(self, letters: [Letter]) -> Bool {
  are_from(letters, @messages.map(message => message.sender)) and every at, letter in letters {
    @messages[at].time.is_among(letter.minutes)
      and ledger.is_rising(letter.lines)
      and every line: Size {
        letter.lines.has(line)
          == (@messages[at].kept.text.has(line) or is_removed_from(@removed, at, line))
      }
  }
}

// The order is worked out on nodes, which nest and compare just as their messages do.
proof fn order_carries_over(messages: [Message], nodes: [Node], ordering: Ordering) {
  require nodes.size == messages.size and ordering == order.arrange(nodes)
  require every at, message in messages {
    nodes[at].forwarder == message.forwarder
      and nodes[at].sent == weighed(message.time)
      and message.time.is_whole_or_doubted()
      and (message.flag == :later_than_forwarder) == ordering.is_contradicted[at]
  }

  claim is_in_order(messages, ordering.order)
  claim flags_contradictions(messages)

  prove every one in 0..nodes.size {
    every other in 0..nodes.size {
      is_inside(messages, one, other) == order.is_inside(nodes, one, other)
    }
  }

  prove every one in 0..nodes.size {
    every other in 0..nodes.size {
      is_surely_later(messages[one].time, messages[other].time)
        == order.is_surely_later(nodes[one], nodes[other])
    }
  }
}

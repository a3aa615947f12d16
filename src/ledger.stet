// Accounts for every line of the email. The other modules only say where each line belongs.

// Messages are numbered in the order that they begin in the email.
pub type Place = header(message: Size) | text(message: Size) | removed(Reason)

pub type Reason = blank | separator | technical | signature(message: Size)

pub data Removal { line: Size, reason: Reason }

// The indexes of one message's lines.
pub data Kept { header: List<Size> = [], text: List<Size> = [] }

pub data Ledger { messages: List<Kept>, removed: List<Removal> }

pub spec fn times_kept(kept: Kept, line: Int) -> Int {
  kept.header.count(each => each == line) + kept.text.count(each => each == line)
}

// Counts how often a line is listed, in any message or as removed.
pub spec fn times_listed(messages: [Kept], removed: [Removal], line: Int) -> Int {
  messages.sum(kept => times_kept(kept, line)) + removed.count(removal => removal.line == line)
}

pub spec fn is_rising(lines: [Size]) -> Bool {
  every j in 0..lines.size {
    every i in 0..j { lines[i] < lines[j] }
  }
}

// Says whether each message's text, in order, and the removed lines are those that have that place.
pub spec fn lists(messages: [Kept], removed: [Removal], places: [Place]) -> Bool {
  (every at, kept in messages {
    is_rising(kept.text) and every line in kept.text {
      line < places.size and places[line] is :text(its) and its == at
    }
  })
    and (every removal in removed {
      removal.line < places.size and places[removal.line] == :removed(removal.reason)
    })
    and every line, place in places {
      match place {
        :header(_) => true
        :text(at) => at < messages.size and messages[at].text.has(line)
        :removed(reason) => any removal in removed {
          removal.line == line and removal.reason == reason
        }
      }
    }
}

// Lists each line under its place.
pub fn gather(places: [Place], message_count: Size) -> Ledger {
  claim result.messages.size == message_count
  claim every line in 0..places.size { times_listed(result.messages, result.removed, line) == 1 }
  claim lists(result.messages, result.removed, places)

  var messages = List.filled(message_count, Kept {}), removed = List<Removal>()
  for line, place in places {
    invariant every other in 0..places.size {
      times_listed(messages, removed, other) == if other < line { 1 } else { 0 }
    }

    match place {
      :header(message) => messages[message].header.push(line)
      :text(message) => messages[message].text.push(line)
      :removed(reason) => removed.push(Removal { line, reason })
    }
  }

  Ledger { messages, removed }
}

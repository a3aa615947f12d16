// Accounts for every line of the email. The other modules only say where each line belongs.

// Messages are numbered in the order that they begin in the email.
pub type Place = header(message: Size) | text(message: Size) | removed(Reason)

pub type Reason = blank | separator | technical | signature(message: Size)

pub data Removal { line: Size, reason: Reason }

// The indexes of one message's lines.
pub data Kept { header: List<Size> = [], text: List<Size> = [] }

pub data Ledger { messages: List<Kept>, removed: List<Removal> }

// Lists each line under its place.
pub fn gather(places: [Place], message_count: Size) -> Ledger {
  var messages = List.filled(message_count, Kept {}), removed = List<Removal>()
  for line, place in places {
    match place {
      :header(message) => messages[message].header.push(line)
      :text(message) => messages[message].text.push(line)
      :removed(reason) => removed.push(Removal { line, reason })
    }
  }

  Ledger { messages, removed }
}

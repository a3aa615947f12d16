// Puts messages in order, oldest first. Certain times are believed. Any other time is only an
// estimate, which gives way to the nesting: a message is older than the one that forwards it.

// `forwarder` is the index of the message that this one is nested in.
pub data Node { forwarder: Size?, sent: Sent }

// A time, in seconds.
pub type Sent = certain(Int) | estimated(Int) | unknown

const never_before = Int.min_value()
const never_after = Int.max_value()

// `order` has the indexes of the nodes, oldest first. `is_contradicted` says of each node whether
// it's certain to be dated later than a message that it's nested in.
pub data Ordering { order: List<Size>, is_contradicted: List<Bool> }

// A message's forwarder has to come before it in `nodes`.
pub fn arrange(nodes: [Node]) -> Ordering {
  deadlines = deadlines_of(nodes)
  keys = keys_of(nodes, deadlines)

  // On a tie, the message that's further down the email is the older.
  var order = List.filled_by(nodes.size, at => Size(at))
  order.sort_by(at => (keys[at], -at))
  is_contradicted = List.filled_by(nodes.size, at => keys[at] > deadlines[at])
  Ordering { order, is_contradicted }
}

// Returns for each node the earliest certain time of the messages that it's nested in.
fn deadlines_of(nodes: [Node]) -> List<Int> {
  var deadlines = List<Int>()
  for node in nodes {
    var deadline = never_after
    if node.forwarder is some(outer) {
      deadline = deadlines[outer]
      if nodes[outer].sent is :certain(seconds) { deadline = min(deadline, seconds) }
    }

    deadlines.push(deadline)
  }

  deadlines
}

// A message with no date is taken to be as old as its forwarder.
fn estimates_of(nodes: [Node]) -> List<Int> {
  var estimates = List<Int>()
  for node in nodes {
    estimates.push(match node.sent {
      :certain(seconds) | :estimated(seconds) => seconds
      :unknown => node.forwarder.map(outer => estimates[outer]) else never_before
    })
  }

  estimates
}

// Returns the times to sort by. An estimate is moved just far enough to come after all that its
// message forwards, and before its deadline.
fn keys_of(nodes: [Node], deadlines: [Int]) -> List<Int> {
  var keys = estimates_of(nodes)
  var latest_inside = List.filled(nodes.size, never_before)
  for at, node in reverse nodes {
    if node.sent is not :certain(_) {
      keys[at] = min(max(keys[at], latest_inside[at]), deadlines[at])
    }

    if node.forwarder is some(outer) {
      latest_inside[outer] = max(latest_inside[outer], max(keys[at], latest_inside[at]))
    }
  }

  keys
}

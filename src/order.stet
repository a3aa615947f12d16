// Puts messages in order, oldest first. Certain times are believed. Any other time is only an
// estimate, which gives way to the nesting: a message is older than the one that forwards it.

// `forwarder` is the index of the message that this one is nested in.
pub data Node { forwarder: Size?, sent: Sent }

// A time, in seconds.
pub type Sent = certain(Int) | estimated(Int) | unknown

const never_before = Int.min_value()
const never_after = Int.max_value()

// `order` has the indexes of the nodes, oldest first. `is_contradicted` says of each node whether
// it's certain to be dated later than a message that it's nested in.
pub data Ordering { order: List<Size>, is_contradicted: List<Bool> }

// A message's forwarder comes before it in the email.
fn is_nested(nodes: [Node]) -> Bool {
  every at, node in nodes { node.forwarder is not some(outer) or outer < at }
}

// Says whether `inner` is nested in `outer`, however deeply.
pub spec fn is_inside(nodes: [Node], inner: Int, outer: Int) -> Bool {
  decreases max(inner, 0)
  claim if result { 0 <= outer < inner < nodes.size }

  if not (0 <= inner < nodes.size) { return false }
  next = nodes[inner].forwarder else return false
  next < inner and (next == outer or is_inside(nodes, next, outer))
}

// Says whether both times are certain, and the first is the later one.
pub spec fn is_surely_later(one: Node, other: Node) -> Bool {
  one.sent is :certain(a) and other.sent is :certain(b) and a > b
}

pub fn arrange(nodes: [Node]) -> Ordering {
  require is_nested(nodes)

  // Every message is listed once.
  claim result.order.size == nodes.size and result.is_contradicted.size == nodes.size
  claim every at in 0..nodes.size { result.order.has(at) }
  claim every at in result.order { at < nodes.size }
  claim every j in 0..nodes.size {
    every i in 0..j { result.order[i] != result.order[j] }
  }

  // Certain times are never out of order.
  claim every j in 0..nodes.size {
    every i in 0..j {
      not is_surely_later(nodes[result.order[i]], nodes[result.order[j]])
    }
  }

  // A message never comes after one that it's nested in, unless it's reported as contradicted.
  claim every j in 0..nodes.size {
    every i in 0..j {
      if is_inside(nodes, result.order[j], result.order[i]) {
        result.is_contradicted[result.order[j]]
      }
    }
  }

  // Even then, it comes before a forwarder if no certain time from there outwards is against that.
  claim every j in 0..nodes.size {
    every i in 0..j {
      if is_inside(nodes, result.order[j], result.order[i]) {
        any outer in 0..nodes.size {
          (outer == result.order[i] or is_inside(nodes, result.order[i], outer))
            and is_surely_later(nodes[result.order[j]], nodes[outer])
        }
      }
    }
  }

  // It's reported just when its certain time is later than a certain time of one of those.
  claim every at in 0..nodes.size {
    result.is_contradicted[at] == any outer in 0..at {
      is_inside(nodes, at, outer) and is_surely_later(nodes[at], nodes[outer])
    }
  }

  deadlines = deadlines_of(nodes)
  keys = keys_of(nodes, deadlines)

  // On a tie, the message that's further down the email is the older.
  var order = List.filled_by(nodes.size, at => Size(at))
  order.sort_by(at => (keys[at], -at))
  is_contradicted = List.filled_by(nodes.size, at => keys[at] > deadlines[at])
  Ordering { order, is_contradicted }
}

// The earliest certain time of the messages that a node is nested in.
spec fn deadline_of(nodes: [Node], at: Int) -> Int {
  decreases max(at, 0)
  claim never_before <= result <= never_after
  claim every outer in 0..nodes.size {
    if is_inside(nodes, at, outer) {
      result <= deadline_of(nodes, outer)
        and if nodes[outer].sent is :certain(seconds) { result <= seconds }
    }
  }

  claim result == never_after or any outer in 0..nodes.size {
    is_inside(nodes, at, outer) and nodes[outer].sent is :certain(seconds) and seconds == result
  }

  if not (0 <= at < nodes.size) { return never_after }
  next = nodes[at].forwarder else return never_after
  if next >= at { return never_after }
  above = deadline_of(nodes, next)
  if nodes[next].sent is :certain(seconds) { min(above, seconds) } else { above }
}

fn deadlines_of(nodes: [Node]) -> List<Int> {
  proved require is_nested(nodes)
  claim result.size == nodes.size
  claim every at in 0..nodes.size { result[at] == deadline_of(nodes, at) }

  var deadlines = List<Int>()
  for node in nodes {
    var deadline = never_after
    if node.forwarder is some(outer) {
      deadline = deadlines[outer]
      if nodes[outer].sent is :certain(seconds) { deadline = min(deadline, seconds) }
    }

    deadlines.push(deadline)
  }

  deadlines
}

// A message with no date is taken to be as old as its forwarder.
fn estimates_of(nodes: [Node]) -> List<Int> {
  claim result.size == nodes.size
  claim every at, node in nodes {
    if node.sent is :certain(seconds) { result[at] == seconds }
  }

  var estimates = List<Int>()
  for node in nodes {
    estimates.push(match node.sent {
      :certain(seconds) | :estimated(seconds) => seconds
      :unknown => node.forwarder.map(outer => estimates[outer]) else never_before
    })
  }

  estimates
}

// Returns the times to sort by. An estimate is moved just far enough to come after all that its
// message forwards, and before its deadline.
fn keys_of(nodes: [Node], deadlines: [Int]) -> List<Int> {
  proved require is_nested(nodes) and deadlines.size == nodes.size
  claim result.size == nodes.size
  claim every at, node in nodes {
    if node.sent is :certain(seconds) { result[at] == seconds } else { result[at] <= deadlines[at] }
  }

  claim every outer, node in nodes {
    every inner in 0..nodes.size {
      if node.sent is not :certain(_) and is_inside(nodes, inner, outer) {
        result[outer] >= min(result[inner], deadlines[outer])
      }
    }
  }

  var keys = estimates_of(nodes)
  var latest_inside = List.filled(nodes.size, never_before)
  for at, node in reverse nodes {
    // A certain time is never moved.
    invariant every each in 0..nodes.size {
      if nodes[each].sent is :certain(seconds) { keys[each] == seconds }
    }

    // Any other goes after what's inside it, as far as its deadline allows.
    invariant every done in at..nodes.size {
      if nodes[done].sent is not :certain(_) {
        min(latest_inside[done], deadlines[done]) <= keys[done] <= deadlines[done]
      }
    }

    // The loop runs from the inside out, so a node's key is final before its forwarder's is chosen.
    invariant every done in at..nodes.size { is_passed_up(nodes, keys, latest_inside, done) }

    if node.sent is not :certain(_) {
      keys[at] = min(max(keys[at], latest_inside[at]), deadlines[at])
    }

    if node.forwarder is some(outer) {
      latest_inside[outer] = max(latest_inside[outer], max(keys[at], latest_inside[at]))
    }
  }

  prove every outer in 0..nodes.size {
    every inner in 0..nodes.size {
      if is_inside(nodes, inner, outer) { latest_inside[outer] >= keys[inner] }
    }
  } by {
    passes_all_the_way(nodes, keys, latest_inside, inner, outer)
  }

  keys
}

// Says whether a node's forwarder has taken account of the node, and of all that's inside it.
spec fn is_passed_up(nodes: [Node], keys: [Int], latest: [Int], at: Int) -> Bool {
  require keys.size == nodes.size and latest.size == nodes.size and 0 <= at < nodes.size

  nodes[at].forwarder is not some(outer)
    or (outer < at and latest[outer] >= max(keys[at], latest[at]))
}

proof fn passes_all_the_way(nodes: [Node], keys: [Int], latest: [Int], inner: Size, outer: Size) {
  require keys.size == nodes.size and latest.size == nodes.size and inner < nodes.size
  require every at in 0..nodes.size { is_passed_up(nodes, keys, latest, at) }
  decreases inner
  claim if is_inside(nodes, inner, outer) { latest[outer] >= max(keys[inner], latest[inner]) }

  if nodes[inner].forwarder is some(next) { passes_all_the_way(nodes, keys, latest, next, outer) }
}

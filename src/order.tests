// Each message is nested in the one before it.
fn nested(times: [Sent]) -> List<Node> {
  List.filled_by(times.size, at => Node { forwarder: Size.of(at - 1), sent: times[at] })
}

test "the nesting decides when zones are missing" {
  expect arrange(nested([:estimated(1), :estimated(9), :unknown, :estimated(5)])).order
    == [3, 2, 1, 0]
  expect arrange(nested([:certain(5), :estimated(9), :certain(1)])).order == [2, 1, 0]
  expect arrange(nested([:certain(5), :certain(5)])).order == [1, 0]
  expect arrange([]).order == []
}

test "certain times decide against the nesting, and that's reported" {
  expect arrange(nested([:certain(9), :certain(1), :certain(5)]))
    == Ordering { order: [1, 2, 0], is_contradicted: [false, false, true] }
}

test "messages that are side by side go by their estimates" {
  sides = [Sent.estimated(3), :unknown, :estimated(1), :certain(2)]
  nodes = nested([:certain(9)]) + sides.map(sent => Node { forwarder: 0, sent })
  expect arrange(nodes).order == [3, 4, 1, 2, 0]
}

fn forwarders(nodes: [Node], at: Size) -> List<Size> {
  outer = nodes[at].forwarder else return []
  forwarders(nodes, outer) + [outer]
}

type Hour = Int where 0 <= it <= 5
type Drawn = certain(Hour) | estimated(Hour) | unknown

test "every pair of messages is in the order that the rules give" (drawn: List<(u8, Drawn)>) {
  nodes = List.filled_by(drawn.size, at => Node {
    forwarder: Size.of(at - 1 - Int(drawn[at].0 % 3)),
    sent: match drawn[at].1 {
      :certain(hour) => :certain(hour)
      :estimated(hour) => :estimated(hour)
      :unknown => :unknown
    },
  })

  Ordering { order, is_contradicted } = arrange(nodes)
  expect order.sorted() == List.filled_by(nodes.size, at => Size(at))
  for position, inner in order {
    outers = forwarders(nodes, inner)
    is_later = nodes[inner].sent is :certain(seconds)
      and outers.any(outer => nodes[outer].sent is :certain(limit) and seconds > limit)
    expect is_contradicted[inner] == is_later
    for earlier in order[..position] {
      if (nodes[earlier].sent, nodes[inner].sent) is (:certain(a), :certain(b)) { expect a <= b }
      expect is_later or not outers.has(earlier)
    }
  }
}

fn split_pasted(lines: [Line]) -> Chain {
  split(
    lines,
    [Mail { start: 0, body_start: 0, end: lines.size, entries: [], outer: none }],
    labels.built_in,
  )
}

// Shows each message as its forwarder's number and its text.
fn outline(text: Str) -> List<Text> {
  lines = text.lines().map(raw => Line(raw))
  chain = split_pasted(lines)
  kept = ledger.gather(chain.places, chain.links.size).messages
  List.filled_by(kept.size, at => {
    forwarder = chain.links[at].forwarder.map(outer => "in {outer}") else "top"
    words = kept[at].text.map(line => lines[line].unquoted(chain.links[at].depth))
    "{forwarder}: {words.join(" ")}"
  })
}

test "without quote marks, each header is nested in the one above" {
  expect outline("a\nFrom: b@x\nTo: a@x\n\nb\n\nVon: c@x\nAn: b@x\n\nc")
    == ["top: a", "in 0: b", "in 1: c"]
}

test "text below a quote, or between its lines, is the forwarder's" {
  expect outline("Begin forwarded message:\n\n> From: b@x\n> To: a@x\n>\n> b1\na1\n> b2\na2")
    == ["top: a1 a2", "in 0: b1 b2"]
}

test "two quotes in one message are side by side" {
  lead = each("Begin forwarded message:\n", "")
  expect outline(
    "a1\n{lead}> From: b@x\n> To: a@x\n>\n> b\na2\n{lead}> From: c@x\n> To: a@x\n>\n> c"
  ) == ["top: a1 a2", "in 0: b", "in 0: c"]
}

test "a quote with no header stays in its message, with its marks" {
  expect outline("From: b@x\nTo: a@x\n\n> which hotel?\nThe Rex")
    == ["top: ", "in 0: > which hotel? The Rex"]
}

test "a header's lines are kept, apart from its separator and technical fields" {
  text = "--- Forwarded message ---\n\nFrom: b@x\nMessage-ID: <1@x>\nTo: a@x\nHi"
  expect split_pasted(text.lines().map(raw => Line(raw))).places == [
    :removed(:separator),
    :removed(:blank),
    :header(1),
    :removed(:technical),
    :header(1),
    :text(1),
  ]
}

test "replies nest by their quote marks" {
  text = """
    On 3 May 2026, b@x wrote:
    > b1
    > On 2 May 2026, c@x wrote:
    >> c
    > b2
    a
    """
  expect outline(text) == ["top: a", "in 0: b1 b2", "in 1: c"]
}

import ./helpers { from_history, printed }
import ./labels

fn report_of(text: Str) -> Report {
  json.decode<Report>(from_history(text, labels.built_in, none, write))
}

test "a message has its time, its doubts and its forwarder" {
  text = "From: a@x\nDate: 3 May 2026 9:00 +0200\n\nOn 03/05/2026 8:00, Bo wrote:\n> Hi"
  [inner, outer] = report_of(text).messages else panic("there are two messages")
  expect (inner.number, inner.forwarded_in, inner.text) == (1, 2, "Hi")
  expect (inner.name, inner.sender_doubt) == ("Bo", "no_address")
  expect inner.time == "2026-05-03T08:00:00" and inner.time_doubts == ["day_or_month", "no_zone"]
  expect outer.time == "2026-05-03T09:00:00+02:00" and outer.time_doubts == []
  expect outer.forwarded_in is none
}

test "a message has all of its text, and says if it's later than its forwarder" {
  text =
    "From: a@x\nDate: 3 May 2026 9:00 Z\n\nFrom: b@x\nDate: 4 May 2026 9:00 Z\n\nOne\n Two\n\nThree"
  [_, inner] = report_of(text).messages else panic("there are two messages")
  expect inner.time_doubts == ["later_than_forwarder"] and inner.text == "One\n Two\n\nThree"
}

table Sample | text: Str                         | is_header: Bool = false {
  blank      | ""
  words      | "Some words"
  sentence   | "It came From: Ann <a@x>"
  from       | "From: Ann <a@x>"
  von        | "Von: Bo"
  sent       | "Sent: 3 May 2026 9:00"           | true
  date       | "Date: 03/04/26 9:00 CET"         | true
  to         | "To: c@x,"                        | true
  subject    | "Subject: Help"                   | true
  id         | "References: <1@x>"
  separator  | "--- Forwarded message ---"       | true
  rule       | "________"
  reply      | "On 2 May 2026, Ann <a@x> wrote:" | true
  closing    | "Regards"
  name       | "Ann"
}

type Depth = Int where 0 <= it <= 2

fn lines_of(drawn: [(Depth, Sample)]) -> List<Text> {
  drawn.map(((depth, sample)) => "> ".repeat(depth) + sample.text)
}

test "every line is in exactly one message, or is removed" (drawn: List<(Depth, Sample)>) {
  lines = lines_of(drawn)
  found = report_of(lines.map(line => "{line}\n").join(""))
  var all = found.removed.map(each => (each.line, each.text))
  for message in found.messages {
    all.append((message.header_lines + message.text_lines).map(each => (each.line, each.text)))
  }

  expect all.sorted() == List.filled_by(lines.size, at => (at + 1, lines[at]))
}

test "the plain report shows every line that isn't in a header" (drawn: List<(Depth, Sample)>) {
  text = lines_of(drawn).join("\n")
  shown = printed(text)
  in_headers =
    report_of(text).messages.flat_map(message => message.header_lines.map(each => each.line))
  for at, (_, sample) in drawn { expect in_headers.has(at + 1) or shown.contains(sample.text) }
}

test "From lines alone never start a message" (drawn: List<(Depth, Sample)>) {
  lines = lines_of(drawn.filter(each => not each.1.is_header))
  expect report_of((["Hello"] + lines).join("\n")).messages.size == 1
}

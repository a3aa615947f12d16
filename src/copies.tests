import ./helpers { SignOff, unpacked }
import ./signatures { From, left_of, left_of_each }

test "two copies of one message aren't a repetition" {
  text = "Hello\n\nNo rooms.\n\nDesk"
  expect left_of(text, text) == ["Hello/No rooms./Desk", "Hello/No rooms./Desk"]
}

test "a copy with a warning on top isn't a repetition" {
  text = "Dear Ann,\n\nWe have news.\n\nYour room is cancelled."
  expect left_of("CAUTION: external.\n\n{text}", text).all(left => left.ends_with("cancelled."))
}

type Paragraphs = Int where 0 <= it <= 3

fn paragraphs(word: Str, count: Paragraphs) -> Text {
  List.filled_by(count, at => "{word} {at}\n\n").join("")
}

test "what's added around a copy takes nothing from the message" {
  text = "Dear Ann,\n\nNews\n\n{paragraphs("Point", each(1..=3))}"
  wrapped = paragraphs("Warning", each(0..=2)) + text + paragraphs("Footer", each(0..=2))
  (first, second) = each((text[..], wrapped[..]), (wrapped[..], text[..]))
  for left in left_of(first, second) { expect left.contains(text.trim().replace("\n\n", "/")) }
}

test "a footer still goes if a third message has it, whatever their order" {
  (one, copied, other) =
    ("One\n\nNo liability.", "Warning\n\nOne\n\nNo liability.", "Two\n\nNo liability.")
  texts = each([one, copied, other], [copied, other, one], [other, one, copied])
  expect left_of_each(texts.map(text => ("ann", text))).map(left => left.contains("liability"))
    == [false, false, true]
}

test "a footer still goes if one message has nothing else" {
  footer = "The Rex\n\nNo liability."
  expect left_of_each([
    ("ann", footer),
    ("ann", "One\n\n{footer}"),
    ("ann", "Two\n\n{footer}"),
  ])[1..] == ["One", "Two/The Rex/No liability."]
}

// A written date. Those with the same `minute` have the same day and clock.
table Dated   | text: Str                        | minute: Int? = none {
  short       | "3 Mar 2026 at 09:15"            | 1
  in_words    | "Tuesday, March 3, 2026 9:15 AM" | 1
  with_zone   | "Tue, 3 Mar 2026 09:15:59 +0100" | 1
  other_zone  | "03.03.2026 09:15:01 -0500"      | 1
  next_minute | "3 Mar 2026 09:16:00 +0100"      | 2
  next_hour   | "3 Mar 2026 10:15:59 +0200"      | 3
  next_day    | "4 Mar 2026 09:15"               | 4
  next_year   | "3 Mar 2027 09:15"               | 5
  no_clock    | "3 Mar 2026"
  unreadable  | "today"
}

data Forwarded { is_airline: Bool, date: Dated, sign_off: SignOff?, has_ending: Bool }

test "an ending goes just when its sender has it in two messages of different minutes" (
  drawn: List<Forwarded>,
) {
  ending = "Your booking is cancelled{" and so on".repeat(10)}."
  var email = ""
  for at, each in drawn {
    from = if each.is_airline { From.airline } else { From.hotel }
    email.add("From: {from.written}\nSent: {each.date.text}\n\nNews {at}.\n\n")
    if each.has_ending { email.add("{each.sign_off?.text else ""}{ending}\n\n") }
  }

  history = unpacked(email)
  expect history.order.size == drawn.size
  for at, own in drawn {
    alike = drawn.filter(each => each.is_airline == own.is_airline and each.has_ending)
    minutes = Set.of(alike.filter_map(each => each.date.minute))
    originals = minutes.size + alike.count(each => each.date.minute is none)
    expect history.lost[1 + at].has(ending) == (own.has_ending and originals >= 2)
  }
}

// Returns how many lines go as signatures from messages with these dates and texts.
fn signature_size(messages: [(Str, Str)]) -> Int {
  email = messages.map(((date, text)) => "From: a@x\nSent: {date}\n\n{text}\n\n").join("")
  history = unpacked(email)
  history.removed.count(removal => removal.reason is :signature(_))
}

test "two messages of one minute are copies, even if their day takes a guess" {
  (first, second) = each(
    ("3 May 9:00", "May 3 9:00"),
    ("3 May 9:00", "3 May 2026 9:00"),
    ("03/05/2026 9:00", "3 May 2026 9:00"),
  )
  expect signature_size([(first, "One\n--\nDesk"), (second, "Two\n--\nDesk")]) == 0

  // The neighbors lead to a different guess for each.
  expect signature_size([
    ("4 May 2026", "Hi"),
    ("03/05/2026 9:00", "One\n--\nDesk"),
    ("03/05/2026 9:00", "Two\n--\nDesk"),
    ("4 March 2026", "Ho"),
  ]) == 0
}

test "a copy of a copy is no repetition, but a different message is" {
  original = ("3 May 2026 9:00", "One\n--\nDesk")
  with_link = ("3 May 2026 9:00", "One <a>\n--\nDesk")
  in_another_zone = ("3 May 2026 10:00", "One\n--\nDesk")
  copies = each([original, with_link, in_another_zone], [with_link, in_another_zone, original])
  expect signature_size(copies) == 0
  expect signature_size(copies + [("4 May 2026 9:00", "Two\n--\nDesk")]) == 8
}

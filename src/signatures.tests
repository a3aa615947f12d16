import ./helpers { Hour, SignOff, letters_from, unpacked }

// Returns what is left of each text, with its lines joined by slashes. Each comes with its sender,
// and the oldest is first.
pub fn left_of_each(written: [(Str, Str)]) -> List<Text> {
  (letters, lines) = letters_from(written)
  oldest_first = List.filled_by(letters.size, at => Size(at))
  found =
    find(Survey(letters, oldest_first, lines, labels.built_in), letters, lines, labels.built_in)
  List.filled_by(letters.size, at => {
    letters[at].lines
      .filter(line => not found[at].has(line))
      .map(line => lines[line].text)
      .join("/")
  })
}

pub fn left_of(first: Str, second: Str) -> List<Text> {
  left_of_each([("ann", first), ("ann", second)])
}

test "a repeated ending is removed from every message" {
  ending = each(
    "\n\nNo liability{" and so on".repeat(10)}.",
    "\nKind regards,\nReservations\nOpen 9:00-17:00\n\nThis email is confidential.",
    "\n\nMit freundlichen Grüßen\n\nEmpfang\nHRB12345",
    "\n-- \nThe desk",
    "\nAnn Lee\nTel 123",
    "\n\nAnn Lee | Sales\nOpen 9:00-17:00",
  )
  expect left_of("One{ending}", "Two{ending}") == ["One", "Two"]
}

test "a short ending with no sign-off above it stays in the last message" {
  (ending, left) = each(
    ("Sent from my phone", "Sent from my phone"),
    ("Yours ever\n\nFront desk\nAnn Lee\nTel 123", "Yours ever/Front desk"),
    ("Wait here.\n\nNo liability{" and so on".repeat(10)}.", "Wait here."),
    ("No liability{" and so on".repeat(10)}.\n\nWait here.", "Wait here."),
  )
  expect left_of("One\n\n{ending}", "Two\n\n{ending}") == ["One", "Two/{left}"]
}

test "it stays in the last message that would lose it, even if a later one keeps it" {
  texts = ["One\n\nWait here.", "Two\n\nWait here.", "Three\n\nWait here.\n\nMore"]
  expect left_of_each(texts.map(text => ("ann", text)))
    == ["One", "Two/Wait here.", "Three/Wait here./More"]
}

test "it goes from all if its sender ever puts it below a sign-off" {
  signed = "One\nRegards{each("\n", "\n\n")}Sent from\nmy phone"
  (sender, left) = each(("ann", "Three"), ("bob", "Three/Sent from/my phone"))
  texts = [
    (sender, signed[..]),
    ("ann", "Two\n\nSent from\nmy phone"),
    ("ann", "Three\n\nSent from\nmy phone"),
  ]
  expect left_of_each(texts)[1..] == ["Two", left]
}

test "an ending stays unless the same sender repeats it" {
  (first, second) = each(("ann", "bob"), ("", ""))
  expect left_of_each([(first, "One\n\nRegards\nDesk"), (second, "Two\n\nRegards\nDesk")])
    == ["One/Regards/Desk", "Two/Regards/Desk"]
}

test "a footer is known however it's wrapped" {
  expect left_of("One\n\nThis email is\nconfidential.", "Two\n\n*This email*\nis confidential.")
    == ["One", "Two/*This email*/is confidential."]
}

test "what varies in a signature stays" {
  expect left_of(
    "One\nRegards\nMia\nHotel Rex\n\nNo liability.",
    "Two\nRegards\nTom\nHotel Rex\n\nNo liability.",
  ) == ["One/Mia", "Two/Tom"]
}

test "repeated text above a closing stays" {
  ending = "\n\nPlease call us.\n\nRegards\nDesk"
  expect left_of("One{ending}", "Two{ending}") == ["One/Please call us.", "Two/Please call us."]
}

test "a trip's details and a postscript stay, even at the end" {
  detail = each("It leaves at 10:15.", "Check-in: 3 May", "Reference X7K9QP", "P.S. No lift.")
  (closing, footer) = each(("", "/No liability."), ("\nRegards\nDesk", ""))
  ending = "{closing}\n\n{detail}\n\nNo liability."
  expect left_of("One{ending}", "Two{ending}") == ["One/{detail}", "Two/{detail}{footer}"]
}

test "one date doesn't save the small print" {
  ending = "\n\nWe follow the regulation of 27 April 2016{" and so on".repeat(9)}."
  expect left_of("One{ending}", "Two{ending}") == ["One", "Two"]
}

test "part of a paragraph, or a passenger's name, isn't a signature" {
  expect left_of("Hi\n\nGate 1\nCancelled", "Hi\n\nGate 2\nCancelled")
    == ["Hi/Gate 1/Cancelled", "Hi/Gate 2/Cancelled"]
  expect left_of("One\nFor:\nAnn Lee", "Two\nFor:\nAnn Lee")
    == ["One/For:/Ann Lee", "Two/For:/Ann Lee"]
}

test "a message keeps its first words, even after a greeting" {
  expect left_of("Dear Bo,\n\nNo rooms.\n\nDesk", "Dear Cy,\n\nNo rooms.\n\nDesk")
    == ["Dear Bo,/No rooms.", "Dear Cy,/No rooms./Desk"]
  expect left_of("Hi Bo\n\nNo rooms.\n\nDesk", "Hi, any news?\n\nNo rooms.\n\nDesk")
    == ["Hi Bo/No rooms.", "Hi, any news?/No rooms./Desk"]
}

table Phrase | text: Str {
  blank      | ""
  news       | "news"
  more       | "more"
  closing    | "Regards"
  dashes     | "--"
  name       | "Ann Lee"
}

test "only what the sender repeats is removed, and never all" (drawn: List<(Bool, List<Phrase>)>) {
  texts = drawn.map(each => each.1.map(phrase => phrase.text).join("\n"))
  left = left_of_each(
    List.filled_by(drawn.size, at => (if drawn[at].0 { "ann" } else { "bob" }, texts[at][..]))
  )
  for at, (is_ann, phrases) in drawn {
    first = phrases.first_where(phrase => phrase != :blank) else continue
    expect left[at].starts_with(first.text)
    for phrase in Phrase.all {
      if phrase == :blank or left[at].count(phrase.text) == phrases.count(p => p == phrase) {
        continue
      }

      expect drawn.count(other => other.0 == is_ann and other.1.has(phrase)) >= 2
    }
  }
}

test "a flight's details stay below a thank you or the sender's name" {
  ending = "\n\nThanks!\n\nYour flight LH1234 leaves at 10:15."
  expect left_of("One{ending}", "Two{ending}").all(left => left.contains("LH1234"))
  expect left_of(
    "One\n\nAnn Lee\nLH1234 3 May\nis cancelled",
    "Two\n\nAnn Lee\nLH1236 4 May\nis cancelled",
  ).all(left => left.ends_with("is cancelled"))
  expect left_of("One\nRegards\nPS:No lift", "Two\nRegards\nPS:No lift")
    == ["One/PS:No lift", "Two/PS:No lift"]
}

test "what a traveler needs stays, wherever it is among the lines of a signature" {
  detail = each(
    "It leaves at 10:15.",
    "LH1234 on 3 May",
    "LH1234 10:15-12:20",
    "3 May, 10:15 to 12:20",
    "PS:No lift",
    "P.S.-No lift",
  )
  signature = [each("Thanks!", "--", "Ann Lee"), "Front desk", "No liability."]
  at = each(0..=signature.size)
  ending = (signature[..at] + [detail] + signature[at..]).join(each("\n", "\n\n"))
  expect left_of("One\n\n{ending}", "Two\n\n{ending}").all(left => left.contains(detail))
}

// A From field, and who it really is. A bare "Desk" could be the hotel's or the airline's.
pub table From   | written: Str                     | person: Str? = none {
  ann            | "Ann Lee <ann@lee.example>"      | "ann"
  ann_shouted    | "ANN@LEE.EXAMPLE"                | "ann"
  ann_in_outlook | "Lee [mailto:ann@lee.example]"   | "ann"
  ann_by_name    | "ann lee"                        | "ann"
  near_ann       | "ann@lee.example.net"            | "other"
  ann_as_a_name  | "ａｎｎ＠ｌｅｅ．ｅｘａｍｐｌｅ" | "wide"
  hotel          | "Desk <desk@hotel.example>"      | "hotel"
  airline        | "Desk <desk@air.example>"        | "airline"
  for_airline    | "x@y for <desk@air.example>"     | "airline"
  desk           | "Desk"
  bo             | "Bo"                             | "bo"
  nobody         | "<>"
}

// These tie the bare names to their addresses, and have no text to repeat.
const introductions = [From.ann, :hotel, :airline]

// Returns for each message the lines that are left, and those that were removed as its signature.
pub fn parts_of_each(messages: [(From, Text)]) -> List<(List<Text>, List<Text>)> {
  var text = ""
  for from in introductions { text.add(written_by(from, "")) }
  for (from, body) in messages { text.add(written_by(from, body)) }

  history = unpacked(text)
  first = 1 + introductions.size
  List.filled_by(messages.size, at => (history.left[first + at], history.lost[first + at]))
}

fn written_by(from: From, body: Str) -> Text {
  "From: {from.written}\nSent: today\nSubject: Hi\n\n{body}\n\n"
}

test "a footer goes just when one known person wrote both messages" {
  (one, other) = (each(From.all), each(From.all))
  footer = "No liability{" and so on".repeat(10)}."
  parts = parts_of_each([(one, "One\n\n{footer}"), (other, "Two\n\n{footer}")])
  is_same = one.person is not none and one.person == other.person
  for at, first in ["One", "Two"] {
    (left, removed) = parts[at]
    expect left.join("/") == if is_same { first } else { "{first}/{footer}" }
    expect removed.join("/") == if is_same { footer } else { "" }
  }
}

// A line of a message. Notes that differ in one character must not be taken for each other.
type Drawn = blank | note(Digit) | stock(Stock)
type Digit = Int where 0 <= it <= 2

// Lines that have a meaning of their own.
table Stock  | text: Str {
  greeting   | "Dear Bo,"
  closing    | "Kind regards"
  dashes     | "--"
  name       | "Ann Lee"
  postscript | "P.S. No lift."
  flight     | "It leaves at 10:15."
}

fn Drawn.text(self) -> Text {
  match self {
    :blank => ""
    :note(digit) => "Gate {digit}."
    :stock(stock) => stock.text
  }
}

test "only what a person repeats is removed, and never a first line" (
  drawn: List<(From, List<Drawn>, Bool)>,
  ending: List<Drawn>,
) {
  // Messages seldom end alike by chance, so some get the same ending.
  texts = drawn.map(((_, own, has_ending)) => {
    (if has_ending { own + [:blank] + ending } else { own }).map(line => line.text())
  })

  parts = parts_of_each(List.filled_by(drawn.size, at => (drawn[at].0, texts[at].join("\n"))))
  words = texts.map(text => text.filter(line => line != ""))
  for at, (from, _, _) in drawn {
    (left, removed) = parts[at]
    expect (left + removed).sorted() == words[at].sorted()
    expect left.first() == words[at].first()
    alike = List
      .filled_by(drawn.size, other => other)
      .filter(other => drawn[other].0.person == from.person and words[other] != words[at])
    for line in removed {
      expect from.person is not none and alike.any(other => words[other].has(line))
    }
  }
}

test "endings that differ in one letter, digit or sign aren't a repetition" {
  signs = "0123456789abcdefghijklmnopqrstuvwxyz+-.,€$ж東".char_list()
  parts = parts_of_each(signs.map(sign => (From.ann, "Note {Int(sign)}\n\nGate {sign} now")))
  expect parts.all(((left, removed)) => left.size == 2 and removed.is_empty())
}

// A paragraph that may end a message.
table Last    | text: Str                              | words: Int {
  instruction | "Do not go to the airport. Wait here." | 8
  phone       | "Sent from my phone"                   | 4
  longest     | "a b c d e f g h i j k l m n o p q r s t u v w x y z a b c" | 29
  small_print | "z y x w v u t s r q p o n m l k j i h g f e d c b a z y x w" | 30
}

data Ended { is_airline: Bool, hour: Hour, sign_off: SignOff?, last: Last }

test "a short ending that's never below a sign-off is still read, where it's latest" (
  drawn: List<Ended>,
) {
  var text = ""
  for at, each in drawn {
    from = if each.is_airline { From.airline } else { From.hotel }
    text.add("From: {from.written}\nSent: 3 May 2026 {each.hour}:00 +0000\n\nNews {at}.\n\n")
    text.add("{each.sign_off?.text else ""}{each.last.text}\n\n")
  }

  history = unpacked(text)
  for position, message in history.order {
    own = drawn[message - 1]
    alike = drawn.filter(each => each.is_airline == own.is_airline and each.last == own.last)
    is_latest = not history.order[position + 1..].any(later => alike.has(drawn[later - 1]))
    may_be_news = own.last.words < 30 and alike.all(each => each.sign_off is none)
    left = history.left[message]
    are_copies = alike.all(each => each.hour == own.hour)
    expect left.join("\n").ends_with(own.last.text) == (are_copies or (may_be_news and is_latest))
  }
}

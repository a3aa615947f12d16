// A From field, and who it really is. A bare "Desk" could be the hotel's or the airline's.
table From       | written: Str                     | person: Str? = none {
  ann            | "Ann Lee <ann@lee.example>"      | "ann"
  ann_shouted    | "ANN@LEE.EXAMPLE"                | "ann"
  ann_in_outlook | "Lee [mailto:ann@lee.example]"   | "ann"
  ann_by_name    | "ann lee"                        | "ann"
  near_ann       | "ann@lee.example.net"            | "other"
  ann_as_a_name  | "ａｎｎ＠ｌｅｅ．ｅｘａｍｐｌｅ" | "wide"
  hotel          | "Desk <desk@hotel.example>"      | "hotel"
  airline        | "Desk <desk@air.example>"        | "airline"
  for_airline    | "x@y for <desk@air.example>"     | "airline"
  desk           | "Desk"
  bo             | "Bo"                             | "bo"
  nobody         | "<>"
}

// These tie the bare names to their addresses, and have no text to repeat.
const introductions = [From.ann, :hotel, :airline]

// Returns for each message the lines that are left, and those that were removed as its signature.
fn parts_of_each(messages: [(From, Text)]) -> List<(List<Text>, List<Text>)> {
  var text = ""
  for from in introductions { text.add(written_by(from, "")) }
  for (from, body) in messages { text.add(written_by(from, body)) }

  email = source.decode(text, labels.built_in)
  history = unpack(email, labels.built_in)
  List.filled_by(messages.size, at => history.parts_of(1 + introductions.size + at))
}

fn written_by(from: From, body: Str) -> Text {
  "From: {from.written}\nSent: today\nSubject: Hi\n\n{body}\n\n"
}

fn History.parts_of(self, at: Size) -> (List<Text>, List<Text>) {
  (
    @messages[at].kept.text.map(line => "{@lines[line].text}"),
    @removed.filter(each => each.reason == :signature(at)).map(each => "{@lines[each.line].text}"),
  )
}

test "a footer goes just when one known person wrote both messages" {
  (one, other) = (each(From.all), each(From.all))
  footer = "No liability{" and so on".repeat(10)}."
  parts = parts_of_each([(one, "One\n\n{footer}"), (other, "Two\n\n{footer}")])
  is_same = one.person is not none and one.person == other.person
  for at, first in ["One", "Two"] {
    (left, removed) = parts[at]
    expect left.join("/") == if is_same { first } else { "{first}/{footer}" }
    expect removed.join("/") == if is_same { footer } else { "" }
  }
}

// A line of a message. Notes that differ in one character must not be taken for each other.
type Drawn = blank | note(Digit) | phrase(Phrase)
type Digit = Int where 0 <= it <= 2

table Phrase | text: Str {
  greeting   | "Dear Bo,"
  closing    | "Kind regards"
  dashes     | "--"
  name       | "Ann Lee"
  postscript | "P.S. No lift."
  flight     | "It leaves at 10:15."
}

fn Drawn.text(self) -> Text {
  match self {
    :blank => ""
    :note(digit) => "Gate {digit}."
    :phrase(phrase) => phrase.text
  }
}

test "only what a person repeats is removed, and never a first line" (
  drawn: List<(From, List<Drawn>, Bool)>,
  ending: List<Drawn>,
) {
  // Messages seldom end alike by chance, so some get the same ending.
  texts = drawn.map(((_, own, has_ending)) => {
    (if has_ending { own + [:blank] + ending } else { own }).map(line => line.text())
  })

  parts = parts_of_each(List.filled_by(drawn.size, at => (drawn[at].0, texts[at].join("\n"))))
  words = texts.map(text => text.filter(line => line != ""))
  for at, (from, _, _) in drawn {
    (left, removed) = parts[at]
    expect (left + removed).sorted() == words[at].sorted()
    expect left.first() == words[at].first()
    alike = List
      .filled_by(drawn.size, other => other)
      .filter(other => drawn[other].0.person == from.person and words[other] != words[at])
    for line in removed {
      expect from.person is not none and alike.any(other => words[other].has(line))
    }
  }
}

test "endings that differ in one letter, digit or sign aren't a repetition" {
  signs = "0123456789abcdefghijklmnopqrstuvwxyz+-.,€$ж東".char_list()
  parts = parts_of_each(signs.map(sign => (From.ann, "Note {Int(sign)}\n\nGate {sign} now")))
  expect parts.all(((left, removed)) => left.size == 2 and removed.is_empty())
}

// A paragraph that may end a message, and what may stand above it.
table Last    | text: Str                              | words: Int {
  instruction | "Do not go to the airport. Wait here." | 8
  phone       | "Sent from my phone"                   | 4
  longest     | "a b c d e f g h i j k l m n o p q r s t u v w x y z a b c" | 29
  small_print | "z y x w v u t s r q p o n m l k j i h g f e d c b a z y x w" | 30
}

table SignOff | text: Str {
  closing     | "Regards\n\n"
  touching    | "Regards\n"
  dashes      | "--\n"
  name        | "Desk\n\n"
}

type Hour = Int where 1 <= it <= 4

data Ended { is_airline: Bool, hour: Hour, sign_off: SignOff?, last: Last }

test "a short ending that's never below a sign-off is still read, where it's latest" (
  drawn: List<Ended>,
) {
  var text = ""
  for at, each in drawn {
    from = if each.is_airline { From.airline } else { From.hotel }
    text.add("From: {from.written}\nSent: 3 May 2026 {each.hour}:00 +0000\n\nNews {at}.\n\n")
    text.add("{each.sign_off?.text else ""}{each.last.text}\n\n")
  }

  history = unpack(source.decode(text, labels.built_in), labels.built_in)
  for position, message in history.order {
    own = drawn[message - 1]
    alike = drawn.filter(each => each.is_airline == own.is_airline and each.last == own.last)
    is_latest = not history.order[position + 1..].any(later => alike.has(drawn[later - 1]))
    may_be_news = own.last.words < 30 and alike.all(each => each.sign_off is none)
    (left, _) = history.parts_of(message)
    expect left.join("\n").ends_with(own.last.text)
      == (alike.size == 1 or (may_be_news and is_latest))
  }
}

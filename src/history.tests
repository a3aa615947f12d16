import ./helpers { unpacked, with_list }
import ./repeats { Survey }

// A From field, and who it really is. A bare "Desk" could be the hotel's or the airline's.
table From       | written: Str                     | person: Str? = none {
  ann            | "Ann Lee <ann@lee.example>"      | "ann"
  ann_shouted    | "ANN@LEE.EXAMPLE"                | "ann"
  ann_in_outlook | "Lee [mailto:ann@lee.example]"   | "ann"
  ann_by_name    | "ann lee"                        | "ann"
  near_ann       | "ann@lee.example.net"            | "other"
  ann_as_a_name  | "ａｎｎ＠ｌｅｅ．ｅｘａｍｐｌｅ" | "wide"
  hotel          | "Desk <desk@hotel.example>"      | "hotel"
  airline        | "Desk <desk@air.example>"        | "airline"
  for_airline    | "x@y for <desk@air.example>"     | "airline"
  desk           | "Desk"
  bo             | "Bo"                             | "bo"
  nobody         | "<>"
}

// These tie the bare names to their addresses, and have no text to repeat.
const introductions = [From.ann, :hotel, :airline]

// Returns for each message the lines that are left, and those that were removed as its signature.
fn parts_of_each(messages: [(From, Text)]) -> List<(List<Text>, List<Text>)> {
  var text = ""
  for from in introductions { text.add(written_by(from, "")) }
  for (from, body) in messages { text.add(written_by(from, body)) }

  history = unpacked(text)
  first = 1 + introductions.size
  List.filled_by(messages.size, at => (history.left[first + at], history.lost[first + at]))
}

fn written_by(from: From, body: Str) -> Text {
  "From: {from.written}\nSent: today\nSubject: Hi\n\n{body}\n\n"
}

test "a footer goes just when one known person wrote both messages" {
  (one, other) = (each(From.all), each(From.all))
  footer = "No liability{" and so on".repeat(10)}."
  parts = parts_of_each([(one, "One\n\n{footer}"), (other, "Two\n\n{footer}")])
  is_same = one.person is not none and one.person == other.person
  for at, first in ["One", "Two"] {
    (left, removed) = parts[at]
    expect left.join("/") == if is_same { first } else { "{first}/{footer}" }
    expect removed.join("/") == if is_same { footer } else { "" }
  }
}

// A line of a message. Notes that differ in one character must not be taken for each other.
type Drawn = blank | note(Digit) | phrase(Phrase)
type Digit = Int where 0 <= it <= 2

table Phrase | text: Str {
  greeting   | "Dear Bo,"
  closing    | "Kind regards"
  dashes     | "--"
  name       | "Ann Lee"
  postscript | "P.S. No lift."
  flight     | "It leaves at 10:15."
}

fn Drawn.text(self) -> Text {
  match self {
    :blank => ""
    :note(digit) => "Gate {digit}."
    :phrase(phrase) => phrase.text
  }
}

test "only what a person repeats is removed, and never a first line" (
  drawn: List<(From, List<Drawn>, Bool)>,
  ending: List<Drawn>,
) {
  // Messages seldom end alike by chance, so some get the same ending.
  texts = drawn.map(((_, own, has_ending)) => {
    (if has_ending { own + [:blank] + ending } else { own }).map(line => line.text())
  })

  parts = parts_of_each(List.filled_by(drawn.size, at => (drawn[at].0, texts[at].join("\n"))))
  words = texts.map(text => text.filter(line => line != ""))
  for at, (from, _, _) in drawn {
    (left, removed) = parts[at]
    expect (left + removed).sorted() == words[at].sorted()
    expect left.first() == words[at].first()
    alike = List
      .filled_by(drawn.size, other => other)
      .filter(other => drawn[other].0.person == from.person and words[other] != words[at])
    for line in removed {
      expect from.person is not none and alike.any(other => words[other].has(line))
    }
  }
}

test "endings that differ in one letter, digit or sign aren't a repetition" {
  signs = "0123456789abcdefghijklmnopqrstuvwxyz+-.,€$ж東".char_list()
  parts = parts_of_each(signs.map(sign => (From.ann, "Note {Int(sign)}\n\nGate {sign} now")))
  expect parts.all(((left, removed)) => left.size == 2 and removed.is_empty())
}

// A paragraph that may end a message, and what may stand above it.
table Last    | text: Str                              | words: Int {
  instruction | "Do not go to the airport. Wait here." | 8
  phone       | "Sent from my phone"                   | 4
  longest     | "a b c d e f g h i j k l m n o p q r s t u v w x y z a b c" | 29
  small_print | "z y x w v u t s r q p o n m l k j i h g f e d c b a z y x w" | 30
}

table SignOff | text: Str {
  closing     | "Regards\n\n"
  touching    | "Regards\n"
  dashes      | "--\n"
  name        | "Desk\n\n"
}

type Hour = Int where 1 <= it <= 4

data Ended { is_airline: Bool, hour: Hour, sign_off: SignOff?, last: Last }

test "a short ending that's never below a sign-off is still read, where it's latest" (
  drawn: List<Ended>,
) {
  var text = ""
  for at, each in drawn {
    from = if each.is_airline { From.airline } else { From.hotel }
    text.add("From: {from.written}\nSent: 3 May 2026 {each.hour}:00 +0000\n\nNews {at}.\n\n")
    text.add("{each.sign_off?.text else ""}{each.last.text}\n\n")
  }

  history = unpacked(text)
  for position, message in history.order {
    own = drawn[message - 1]
    alike = drawn.filter(each => each.is_airline == own.is_airline and each.last == own.last)
    is_latest = not history.order[position + 1..].any(later => alike.has(drawn[later - 1]))
    may_be_news = own.last.words < 30 and alike.all(each => each.sign_off is none)
    left = history.left[message]
    are_copies = alike.all(each => each.hour == own.hour)
    expect left.join("\n").ends_with(own.last.text) == (are_copies or (may_be_news and is_latest))
  }
}

// Lines with a colon. Those with the same `label` give the same detail, and `value` tells them
// apart.
table Detail | text: Str               | label: Str? = none | value: Int {
  confirmed  | "Status: CONFIRMED"     | "status"           | 1
  cancelled  | "Status: CANCELLED"     | "status"           | 2
  in_bold    | "*STATUS :* cancelled"  | "status"           | 2
  phone      | "Tel:+351 1"            | "tel"              | 3
  mobile     | "Tel: +351 2"           | "tel"              | 4
  booked     | "状态：已确认"          | "状态"             | 5
  dropped    | "状态：已取消"          | "状态"             | 6
  site       | "See https://x.example" | none               | 7
  other_site | "See https://y.example" | none               | 8
  mail       | "Desk <mailto:a@x>"     | none               | 9
  other_mail | "Desk <mailto:b@x>"     | none               | 10
}

data Detailed { from: Writer, above: Detail?, sign_off: SignOff, below: List<Detail> }

fn Detailed.details(self) -> List<Detail> { [@above].filter_map(detail => detail) + @below }

test "a repeated line below a sign-off goes, unless its sender also says otherwise" (
  drawn: List<Detailed>,
) {
  var email = ""
  for from in [Writer.hotel, :airline] { email.add("From: {from.written}\nSent: today\n\n") }
  for at, each in drawn {
    email.add(
      "From: {each.from.written}\nSent: today\n\nNews {at}.\n{each.above?.text else ""}\n\n"
    )
    email.add("{each.sign_off.text}{each.below.map(detail => detail.text).join("\n")}\n\n")
  }

  history = unpacked(email)
  for at, own in drawn {
    removed = history.lost[3 + at]
    alike = drawn.filter(other => other.from == own.from and own.from != :unknown)
    for detail in own.below {
      is_repeated = alike.count(other => other.below.any(its => its.value == detail.value)) >= 2
      is_changed = detail.label is not none and alike.any(other => {
        other.details().any(its => its.label == detail.label)
          and not other.details().any(its => its.value == detail.value)
      })

      expect removed.has(detail.text) == (is_repeated and not is_changed)
    }
  }
}

// A written date. Those with the same `minute` have the same day and clock.
table Dated   | text: Str                        | minute: Int? = none {
  short       | "3 Mar 2026 at 09:15"            | 1
  in_words    | "Tuesday, March 3, 2026 9:15 AM" | 1
  with_zone   | "Tue, 3 Mar 2026 09:15:59 +0100" | 1
  other_zone  | "03.03.2026 09:15:01 -0500"      | 1
  next_minute | "3 Mar 2026 09:16:00 +0100"      | 2
  next_hour   | "3 Mar 2026 10:15:59 +0200"      | 3
  next_day    | "4 Mar 2026 09:15"               | 4
  next_year   | "3 Mar 2027 09:15"               | 5
  no_clock    | "3 Mar 2026"
  unreadable  | "today"
}

data Forwarded { is_airline: Bool, date: Dated, sign_off: SignOff?, has_ending: Bool }

test "an ending goes just when its sender has it in two messages of different minutes" (
  drawn: List<Forwarded>,
) {
  ending = "Your booking is cancelled{" and so on".repeat(10)}."
  var email = ""
  for at, each in drawn {
    from = if each.is_airline { From.airline } else { From.hotel }
    email.add("From: {from.written}\nSent: {each.date.text}\n\nNews {at}.\n\n")
    if each.has_ending { email.add("{each.sign_off?.text else ""}{ending}\n\n") }
  }

  history = unpacked(email)
  expect history.order.size == drawn.size
  for at, own in drawn {
    alike = drawn.filter(each => each.is_airline == own.is_airline and each.has_ending)
    minutes = Set.of(alike.filter_map(each => each.date.minute))
    originals = minutes.size + alike.count(each => each.date.minute is none)
    expect history.lost[1 + at].has(ending) == (own.has_ending and originals >= 2)
  }
}

// Lines for the tests of notices. Those that `opens` begin with a phrase by themselves.
table Said | text: Str                | opens: Bool = false {
  blank    | ""
  news     | "No rooms."
  greeting | "Dear Bo,"
  closing  | "Kind regards"
  flight   | "It leaves at 10:15."
  caution  | "CAUTION: from outside." | true
  law      | "Cautión:  law of 3 May" | true
  head     | "Sent from"
  tail     | "my phone"
  phone    | "Sent from my phone"     | true
}

table Writer | written: Str {
  hotel      | "Desk <desk@hotel.example>"
  airline    | "Desk <desk@air.example>"
  unknown    | "Desk"
}

data Noticed { from: Writer, hour: Hour, has_zone: Bool, is_quoted: Bool, own: List<Said> }

fn is_notice(paragraph: [Said]) -> Bool { paragraph is [:head, :tail, ..] or paragraph[0].opens }

fn plain_key(said: [Said]) -> Text { said.map(each => each.text.replace(" ", "")).join("") }

fn has_passage(text: [Said], passage: [Said]) -> Bool {
  for size in 1..text.size + 1 {
    for start in 0..text.size - size + 1 {
      if plain_key(text[start..start + size]) == plain_key(passage) { return true }
    }
  }

  false
}

test "the phrases remove repeated notices, whole, and change nothing else" (
  drawn: List<Noticed>,
  top: Said?,
  bottom: List<Said>,
) {
  var email = "", texts = List<List<Said>>(), starts = List<Int>()
  for from in [Writer.hotel, :airline] { email.add("From: {from.written}\nSent: today\n\n") }
  for each in drawn {
    // Messages seldom have the same notice by chance, so they share a top and a bottom.
    text = [top else :blank, :blank] + each.own.first_items(6) + [:blank] + bottom.first_items(4)
    quote = if each.is_quoted { "> " } else { "" }
    zone = if each.has_zone { " +0100" } else { "" }
    email.add("\n{quote}From: {each.from.written}\n{quote}Subject: Hi\n")
    email.add("{quote}Date: 3 May 2026 {each.hour}:00{zone}\n{quote}\n")
    starts.push(email.count("\n"))
    for said in text { email.add("{quote}{said.text}\n") }
    texts.push(text)
  }

  before = unpacked(email)
  after = unpacked(email, with_list("footer = caution: | Sent from my"))
  expect after.order == before.order and after.messages.size == 3 + drawn.size

  // These lines would go but for a shared minute or a changed label, which don't save a notice.
  letters = List.filled_by(before.messages.size, at => Letter {
    sender: if at < 3 or drawn[at - 3].from == :unknown {
      none
    } else {
      Size(Int(drawn[at - 3].from))
    },
    name: "Desk",
    lines: (
      before.messages[at].kept.text
        + before.removed.filter(each => each.reason == :signature(at)).map(each => each.line)
    ).sorted(),
  })

  lines = email.lines().map(raw => Line(raw))
  survey = Survey(letters, before.order, lines, labels.built_in)
  endings = repeats.find(survey, survey.same_text, letters, lines, labels.built_in)
  filled = texts.map(text => text.filter(said => said != :blank))
  for at, text in texts {
    was = before.messages[3 + at]
    var expected = List<Size>(), first_notice = List<Size>(), start = 0
    for paragraph in text.split_where(said => said == :blank) {
      own = List.filled_by(paragraph.size, n => Size(starts[at] + start + n))
      start += paragraph.size + 1
      if paragraph.is_empty() { continue }

      stayed = own.filter(line => was.kept.text.has(line))
      if not is_notice(paragraph) {
        expected.extend(stayed)
        continue
      }

      is_repeated = drawn[at].from != :unknown and any other in 0..drawn.size {
        drawn[other].from == drawn[at].from
          and plain_key(filled[other]) != plain_key(filled[at])
          and has_passage(filled[other], paragraph)
      }

      if first_notice.is_empty() { first_notice = own }
      is_ending = own.all(line => endings[3 + at].has(line))
      if not is_repeated and not is_ending { expected.extend(own) }
    }

    kept = Kept { ..was.kept, text: if expected.is_empty() { first_notice } else { expected } }
    expect after.messages[3 + at] == Message { ..was, kept }
    expect kept.text.is_empty() == filled[at].is_empty()
  }
}

test "a changed detail stays in a last paragraph with no sign-off, and the rest of it goes" {
  parts = parts_of_each([
    (From.hotel, "Three\n\nYour booking\nStatus: CANCELLED"),
    (From.hotel, "Two\n\nYour booking\nStatus: CANCELLED"),
    (From.hotel, "Status:{each(" ", "\n")}CONFIRMED"),
  ])
  expect parts[1].0 == ["Two", "Status: CANCELLED"] and parts[1].1 == ["Your booking"]
}

// Returns how many lines go as signatures from messages with these dates and texts.
fn signature_size(messages: [(Str, Str)]) -> Int {
  email = messages.map(((date, text)) => "From: a@x\nSent: {date}\n\n{text}\n\n").join("")
  history = unpacked(email)
  history.removed.count(removal => removal.reason is :signature(_))
}

test "two messages of one minute are copies, even if their day takes a guess" {
  (first, second) = each(
    ("3 May 9:00", "May 3 9:00"),
    ("3 May 9:00", "3 May 2026 9:00"),
    ("03/05/2026 9:00", "3 May 2026 9:00"),
  )
  expect signature_size([(first, "One\n--\nDesk"), (second, "Two\n--\nDesk")]) == 0

  // The neighbors lead to a different guess for each.
  expect signature_size([
    ("4 May 2026", "Hi"),
    ("03/05/2026 9:00", "One\n--\nDesk"),
    ("03/05/2026 9:00", "Two\n--\nDesk"),
    ("4 March 2026", "Ho"),
  ]) == 0
}

test "a copy of a copy is no repetition, but a different message is" {
  original = ("3 May 2026 9:00", "One\n--\nDesk")
  with_link = ("3 May 2026 9:00", "One <a>\n--\nDesk")
  in_another_zone = ("3 May 2026 10:00", "One\n--\nDesk")
  copies = each([original, with_link, in_another_zone], [with_link, in_another_zone, original])
  expect signature_size(copies) == 0
  expect signature_size(copies + [("4 May 2026 9:00", "Two\n--\nDesk")]) == 8
}

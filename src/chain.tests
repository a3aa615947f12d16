import ./helpers { Language }

fn split_pasted(lines: [Line]) -> Chain {
  split(
    lines,
    [Mail { start: 0, body_start: 0, end: lines.size, entries: [], outer: none }],
    labels.built_in,
  )
}

// Shows each message as its forwarder's number and its text.
fn outline(text: Str) -> List<Text> {
  lines = text.lines().map(raw => Line(raw))
  chain = split_pasted(lines)
  kept = ledger.gather(chain.places, chain.links.size).messages
  List.filled_by(kept.size, at => {
    forwarder = chain.links[at].forwarder.map(outer => "in {outer}") else "top"
    words = kept[at].text.map(line => lines[line].unquoted(chain.links[at].depth))
    "{forwarder}: {words.join(" ")}"
  })
}

test "without quote marks, each header is nested in the one above" {
  expect outline("a\nFrom: b@x\nTo: a@x\n\nb\n\nVon: c@x\nAn: b@x\n\nc")
    == ["top: a", "in 0: b", "in 1: c"]
}

test "text below a quote, or between its lines, is the forwarder's" {
  expect outline("Begin forwarded message:\n\n> From: b@x\n> To: a@x\n>\n> b1\na1\n> b2\na2")
    == ["top: a1 a2", "in 0: b1 b2"]
}

test "two quotes in one message are side by side" {
  lead = each("Begin forwarded message:\n", "")
  expect outline(
    "a1\n{lead}> From: b@x\n> To: a@x\n>\n> b\na2\n{lead}> From: c@x\n> To: a@x\n>\n> c"
  ) == ["top: a1 a2", "in 0: b", "in 0: c"]
}

test "a quote with no header stays in its message, with its marks" {
  expect outline("From: b@x\nTo: a@x\n\n> which hotel?\nThe Rex")
    == ["top: ", "in 0: > which hotel? The Rex"]
}

test "a message's text is as deep as its fields, or as the quote below its reply line" {
  (text, depth) = each(
    ("Début du message transféré :\n\n> De: Ann\n> Objet: Vol", 1),
    ("Begin forwarded message:\n\n>> Hi", 2),
    ("On 3 May 2026, Ann <a@b> wrote:\n>> Hi", 1),
    ("On 3 May 2026, Ann <a@b> wrote:\nHi", 0),
  )
  expect split_pasted(text.lines().map(raw => Line(raw))).links[1].depth == depth
}

test "a header's lines are kept, apart from its separator and technical fields" {
  text = "--- Forwarded message ---\n\nFrom: b@x\nMessage-ID: <1@x>\nTo: a@x\nHi"
  expect split_pasted(text.lines().map(raw => Line(raw))).places == [
    :removed(:separator),
    :removed(:blank),
    :header(1),
    :removed(:technical),
    :header(1),
    :text(1),
  ]
}

test "replies nest by their quote marks" {
  text = """
    On 3 May 2026, b@x wrote:
    > b1
    > On 2 May 2026, c@x wrote:
    >> c
    > b2
    a
    """
  expect outline(text) == ["top: a", "in 0: b1 b2", "in 1: c"]
}

test "the end of an itinerary isn't the start of the header below it" {
  gap = each("\n", "\n\n")
  text = "From: Paris\nFlight: 1\nTo: Rome\nDate: 9 June\nFrom: a@x\nCc: b@x\nHi"
  expect outline(text.replace("\n", gap))
    == ["top: From: Paris Flight: 1 To: Rome Date: 9 June", "in 0: Hi"]
}

test "a header may still begin with its date" {
  (above, kept) = each(
    ("From: Paris\nTo: Rome\n\n", "From: Paris To: Rome"),
    ("From: Paris\nDate: 9 June\n", "From: Paris Date: 9 June"),
    ("See: below\n", "See: below"),
    ("From: c@x\nW: 1\nX: 2\nY: 3\nZ: 4\n", "From: c@x W: 1 X: 2 Y: 3 Z: 4"),
  )
  expect outline("{above}Date: 3 May\nFrom: a@x\nCc: b@x\nHi") == ["top: {kept}", "in 0: Hi"]
}

test "a date between two senders is the first one's, even below its unlisted fields" {
  between = each("", "See: below\nand here: too\n")
  expect outline("From: c@x\n{between}Date: 3 May\nFrom: a@x\nCc: b@x\nHi")
    == ["top: ", "in 0: ", "in 1: Hi"]
}

// What else an itinerary may have, among its fields or around them.
table Detail | text: Str {
  blank      | ""
  rule       | "----------"
  flight     | "Flight: LH1234"
  words      | "Have a good trip"
  passenger  | "Passenger: Ann Lee <ann@lee.example>"
  contact    | "Questions? Write to help@air.example"
  address    | "help@air.example"
  sentence   | "It came From: Ann <a@x>"
}

type ItineraryLine = from | to | date | detail(Detail)

fn ItineraryLine.text(self, language: Language) -> Text {
  match self {
    :from => "{language.from} Paris (CDG)"
    :to => "{language.to} Rome @ 12:20"
    :date => "{language.date} 9 June 2026 10:15 CET"
    :detail(detail) => detail.text
  }
}

test "no itinerary starts a message" (
  language: Language,
  drawn: List<ItineraryLine>,
  is_quoted: Bool,
) {
  marks = if is_quoted { "> " } else { "" }
  expect outline(drawn.map(line => marks + line.text(language)).join("\n")).size == 1
}

test "an itinerary stays whole between two headers" (language: Language, detail: Detail) {
  (one, two, three) = each(
    (ItineraryLine.from, ItineraryLine.to, ItineraryLine.date),
    (:from, :date, :to),
    (:date, :from, :to),
    (:to, :date, :from),
  )
  trip = [one, two, three].map(line => line.text(language))
  header = "{language.from} a@x\n{language.subject} Hi"
  below = each("\n", "\n\n", "\n{detail.text}\n")
  found = outline("{header}\n\n{trip.join("\n")}{below}{header}\n\nBye")
  expect found.size == 3
    and found[1].starts_with("in 0: {trip.join(" ")}")
    and found[2] == "in 1: Bye"
}

// A traveler's sentence, in three parts.
table Opening | text: Str {
  on          | "On"
  request     | "Please rebook my flight of"
  german      | "Am"
}

table When | text: Str {
  word     | "arrival,"
  day      | "5 May"
  date     | "5 May 2026,"
  time     | "5 May 2026 10:15 CET"
}

fn sentence(opening: Opening, when: When) -> Text {
  "{opening.text} {when.text} {each("I fly to Rome.", "I need a bed, as the hotel is full.")}"
}

test "a sentence stays in its message, whatever reply line is below it" {
  above = sentence(each(Opening.all), each(When.all))
  reply = each("Ann <a@b> wrote:", "On 3 May 2026, Ann <a@b> wrote:", "3 May 2026 9:00 Ann <a@b>:")
  expect outline("{above}\n{reply}\n> Hi") == ["top: {above}", "in 0: Hi"]
}

test "a sentence stays in its message, even if it ends like a reply line" {
  text = sentence(each(Opening.all), each(When.all))
    + each(" Here is what a@b wrote:", " This is from Desk <a@b>:", " See a@b:")
  expect outline("{text}\n> Hi") == ["top: {text} > Hi"]
}

test "an itinerary may touch a header that begins with its subject" {
  trip = "From: Paris\nTo: Rome\nDate: 9 June"
  header = "Subject: Hi\nDate: 3 May\nFrom: a@x\nTo: b@x"
  expect outline("{trip}\n{header}\n\nText")
    == ["top: From: Paris To: Rome Date: 9 June", "in 0: Text"]
  expect outline("{header}\nDate: 9 June\nFlight: 1") == ["top: ", "in 0: Date: 9 June Flight: 1"]
}

test "a header with no address and no text keeps its subject" {
  text = "From: Bo\nTo: Cy\nSubject: Fw\n\nFrom: a@x\nTo: Bo\nSubject: Hi\n\nText"
  expect outline(text.replace("\n", each("\n", "\n\n"))) == ["top: ", "in 0: ", "in 1: Text"]
}

// A way to start a message, whose text is quoted `quotes` more times.
table Start | text: Str                                    | quotes: Size = 0 {
  labelled  | "From: a@x\nSent: 3 May\n"
  reply     | "On 3 May 2026, Ann <a@x> wrote:"            | 1
  unquoted  | "On 3 May 2026, Ann <a@x> wrote:"
  wrapped   | "Am 03.05.2026 um 9:00 schrieb Ann <\na@x>:" | 1
  undated   | "Ann <a@x> wrote:"                           | 1
}

table Lead  | text: Str {
  nothing   | ""
  separator | "-----Original Message-----\n"
  spaced    | "Begin forwarded message:\n\n\n"
}

test "each header starts one message, with or without a separator" (drawn: List<(Lead, Start)>) {
  var email = "top\n", depth: Size = 0, expected: List<Text> = ["top: top"], separators = 0
  for at, (lead, start) in drawn {
    for line in "{lead.text}{start.text}\n".lines() { email.add("{">".repeat(depth)}{line}\n") }
    depth += start.quotes
    email.add("{">".repeat(depth)}text {at}\n")
    expected.push("in {at}: text {at}")
    if lead != :nothing { separators += 1 }
  }

  expect outline(email) == expected
  places = split_pasted(email.lines().map(raw => Line(raw))).places
  expect places.count(place => place == :removed(:separator)) == separators
}

test "a reply line nests as it should if its separator is quoted more or less" {
  reply = "On 3 May 2026, Ann <a@x> wrote:"
  second = each(
    "--- Original message ---\n> {reply}\n>> c",
    "--- Original message ---\n\n> {reply}\n> c",
    "> --- Original message ---\n{reply}\n> c",
    "> --- Original message ---\n{reply}\nc",
  )
  expect outline("a\n{reply}\n> b\n{second}") == ["top: a", "in 0: b", "in 0: c"]
}

test "text between a separator and a reply line is a message of its own" {
  expect outline("--- Original message ---\nb\nOn 3 May 2026, Ann <a@x> wrote:\n> c")
    == ["top: ", "in 0: b", "in 1: c"]
}

test "an itinerary doesn't take the subject of a header whose From wraps" {
  header = "Subject: Hi\nFrom: Hotel\n[mailto:a@x]\nSent: 3 May"
  expect outline("From: Paris\nTo: Rome\nDate: 9 June\n{header}\n\nText")
    == ["top: From: Paris To: Rome Date: 9 June", "in 0: Text"]
}

// Where a reply has its own words, around the message that it quotes.
type Words = above | below | around

data Reply { is_line_in_quote: Bool, is_wrapped: Bool, words: Words }

test "each reply has its own words, wherever its reply line is and whatever it begins with" (
  drawn: List<Reply>,
  has_bare_quote: Bool,
  is_spaced: Bool,
) {
  // Each reply quotes the next. The last may quote some words with no reply line.
  var email: List<(Size, Text)> = [(0, "top")], expected: List<Text> = ["top: top"]
  for at, reply in drawn {
    line = "On 3 May 2026 9:00, Ann{if reply.is_wrapped { "\n" } else { " " }}<a@x> wrote:"
    email.push((if reply.is_line_in_quote { at + 1 } else { at }, line))
    var own = List<Text>()
    if reply.words != :below {
      email.push((at + 1, "above {at}"))
      own.push("above {at}")
    }

    if at == drawn.size - 1 and has_bare_quote {
      email.push((at + 2, "quoted"))
      own.push("> quoted")
    }

    if reply.words != :above { own.push("below {at}") }
    expected.push("in {at}: {own.join(" ")}")
  }

  for at, reply in reverse drawn {
    if reply.words != :above { email.push((at + 1, "below {at}")) }
  }

  var text = ""
  for (depth, part) in email {
    marks = "> ".repeat(depth)
    for line in part.lines() { text.add("{marks}{line}\n") }
    if is_spaced { text.add("{marks}\n") }
  }

  expect outline(text) == expected
}

const by_ann = "On 3 May 2026, Ann <a@x> wrote:"
const by_bo = "On 4 May 2026, Bo <b@x> wrote:"

test "a reply line in its own quote may follow a separator, or another such quote" {
  reply = "> {by_ann}\n>> quoted\n> own"
  expect outline("a\n{each("", "> ")}--- Original message ---\n{reply}")
    == ["top: a", "in 0: > quoted own"]
  expect outline("a1\n> {by_bo}\n> b\na2\n{reply}")
    == ["top: a1 a2", "in 0: b", "in 0: > quoted own"]
}

test "a reply line is above its quote if it goes on with a quote that's already there" {
  lead = each(by_bo, "Begin forwarded message:\n> From: b@x\n> To: a@x")
  expect outline("{lead}\n> b1\na\n> {by_ann}\n>> c\n> b2") == ["top: a", "in 0: b1 b2", "in 1: c"]
  expect outline("> {by_bo}\n> b\na\n> {by_ann}\n>> c") == ["top: a", "in 0: b", "in 1: c"]
  expect outline("a\n> b1\n> {by_ann}\n>> c\n> b2") == ["top: a > b1 > b2", "in 0: c"]
}

// What may follow a place's name in an itinerary's From or To.
table Contact | text: Str {
  nothing     | ""
  address     | ", desk@x"
  in_words    | ", contact desk@x"
  two         | ", desk@x; night@x"
  wrapped     | ",\ndesk@x"
  after_note  | " (Lisbon), mailto:desk@x"
  wide_comma  | "，电邮 desk@x"
}

test "a contact's address makes no header of an itinerary, and gives none of it away" {
  language = each(Language.english, :french, :chinese)
  from = "{language.from} Airport{each(Contact.all).text}"
  to = "{language.to} Hotel Tejo{each(Contact.all).text}"
  date = ItineraryLine.date.text(language)
  trip = each([from, to, date], [from, date, to], [date, from, to]).join("\n")
  words = trip.replace("\n", " ")
  expect outline("{trip}\n\nBye") == ["top: {words} Bye"]

  // The look back for an itinerary's From only goes over labelled lines.
  gap = if trip.contains(",\n") { "\n\n" } else { each("\n", "\n\n") }
  expect outline("{trip}{gap}{language.from} a@x\n{language.subject} Hi\n\nBye")
    == ["top: {words}", "in 0: Bye"]
}

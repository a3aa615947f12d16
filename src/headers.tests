fn found(text: Str) -> Header? {
  header_at(text.lines().map(raw => Line(raw)), 0, labels.built_in)
}

// Shows a header as how many lines it has, and then its fields.
fn shown(text: Str) -> Text {
  header = found(text) else return "no header"
  fields = header.entries.map(entry => "{entry.field.name}={entry.value}")
  "{header.end}: {fields.join(" / ")}"
}

test "headers in several languages" {
  expect shown("From: Ann <a@b>\nSent: 3 May\nSubject: Re: Hi\n\nText")
    == "3: from=Ann <a@b> / date=3 May / subject=Re: Hi"
  expect shown("De\u{a0}: Ann\nEnvoyé : 3 mai\nÀ : Bob\nObjet : Vol")
    == "4: from=Ann / date=3 mai / to=Bob / subject=Vol"
  expect shown("*Von:* a@b\n*Gesendet: *3. Mai") == "2: from=a@b / date=3. Mai"
  expect shown("发件人：a@b\n主题：航班") == "2: from=a@b / subject=航班"
  expect shown("Subject: Hi\nDate: 3 May\nFrom: Ann") == "3: subject=Hi / date=3 May / from=Ann"
}

test "a lone From never starts a message" {
  text = each(
    "From: Ann <a@b>",
    "From: Ann <a@b>\n\nHello",
    "From: what I hear, the flight is late.\nPlease check.",
    "It said From: Ann <a@b>\nSent: 3 May\nSubject: Hi",
    "From: a@b I've heard nothing.\nTo: be fair, it's Sunday.",
    "From: Ann <a@b>\n> Sent: 3 May",
    "From: Ann <a@b>\nImportance: high",
    "__________\nFrom: Ann <a@b>",
  )
  expect found(text) is none
}

test "an itinerary isn't a header" {
  rule = each("", "----------\n")
  expect found("{rule}From: London (LHR)\nTo: Rome (FCO)\nDate: 3 May 2026 10:15") is none
  expect found("{rule}Von: München\nDatum: 03.05.2026\nAn: 12:40") is none
}

test "a Sent label shows that it's mail, even with no address or subject" {
  expect shown("From: Hotel Rex\nSent: 3 May") == "2: from=Hotel Rex / date=3 May"
}

test "a separator or a rule belongs to the header below it" {
  expect shown("---------- Forwarded message ---------\nFrom: Ann\n\nHi") == "2: from=Ann"
  expect shown("________\nFrom: a@b\nTo: Bob") == "3: from=a@b / to=Bob"
  expect found("Début du message transféré :\n\n> De: Ann\n> Objet: Vol")?.end == 4
}

test "a separator starts a message even if the header is gone" {
  expect shown("-----Original Message-----\nYour room is ready.") == "1: "
  expect shown("Begin forwarded message:") == "1: "
  expect found(each("original message", "See the original message:")) is none
}

test "wrapped values are joined" {
  expect shown("From: Ann <\na@b>\nTo: b@c,\nCy <c@d>\nSubject: A long\none\nDate: 3 May\nHi")
    == "7: from=Ann <a@b> / to=b@c, Cy <c@d> / subject=A long one / date=3 May"
  expect shown("From: Ann\nLee <a@b>\nTo: Bob\nRay <b@c>, Cy\nDee <c@d>")
    == "5: from=Ann Lee <a@b> / to=Bob Ray <b@c>, Cy Dee <c@d>"
}

test "a header may be double spaced" {
  expect shown("From: a@b\n\nSent: 3 May\n\nSubject: Hi\n\nText")
    == "5: from=a@b / date=3 May / subject=Hi"
}

test "the text next to a header stays out of it" {
  expect shown("From: a@b\nSubject: Hi\n\nTo: Rome") == "2: from=a@b / subject=Hi"
  expect shown("From: a@b\nTo: Bob\nFrom: Paris\nTo: Rome") == "2: from=a@b / to=Bob"
  expect shown("From: a@b\nSubject: Hi\nOK\nFrom: c@d\nTo: Bob") == "2: from=a@b / subject=Hi"
  expect shown("From: a@b\nTo: Bob\nCy <c@d> wrote:") == "2: from=a@b / to=Bob"
  expect found("From: Paris\n\nSubject: Hi\nDate: 3 May\nFrom: a@b") is none
  expect found("To: Rome\nDate: 9 June\nFrom: a@b\nSent: 3 May\nSubject: Hi") is none
}

test "an address near an itinerary doesn't make it a header" {
  text = each(
    "From: Paris\nDate: 3 May\nTo: Rome\nQuestions? Write to help@air.example",
    "From: Paris\nTo: Rome\nEmail: ann@lee.example\nDate: 3 May",
    "From: Paris\nPassenger: Ann <ann@lee.example>\nTo: Rome",
    "From: Paris\nTo: Rome @ 12:20\nPassenger: Ann <ann@lee.example>",
    "From: CDG@10:15\nTo: FCO@12:20\nDate: 3 May",
  )
  expect found(text) is none
}

test "a recipient's address shows that it's mail, even if it's wrapped" {
  to = each("Bob <b@c>", "Bob <\nb@c>", "Bob\n<b@c>", "d@c,\nBob <b@c>")
  expect found("From: Ann\nTo: {to}")?.entries.size == 2
}

test "a header goes on after a long date or subject, or a Sender" {
  expect shown("From: a@b\nSent: 3 May 9:00 (UTC+01:00) Amsterdam,\nVienna\nSubject: Hi")
    == "4: from=a@b / date=3 May 9:00 (UTC+01:00) Amsterdam, Vienna / subject=Hi"
  expect shown("From: a@b\nSubject: one\ntwo\nthree\nDate: 3 May")
    == "5: from=a@b / subject=one two three / date=3 May"
  expect shown("From: a@b\nSender: list@b\nSent: 3 May")
    == "3: from=a@b / other=list@b / date=3 May"
}

// Breaks a line at its spaces, as a mail program does.
fn wrapped(line: Str, width: Int) -> Text {
  var lines: List<Text> = [""]
  for word in line.words() {
    edit last = lines[lines.size - 1]
    if last.is_empty() {
      last.add(word)
    } else if last.size + 1 + word.size <= width {
      last.add(" {word}")
    } else {
      lines.push(word)
    }
  }

  lines.join("\n")
}

test "a header has the same fields at any usual width" {
  from = "From: Hotel Isartor Reservations and Guest Relations <empfang@isartor.example>"
  to = "To: Ann Lee <ann@lee.example>, Night desk <night@agency.example>, Bo Ray <bo@ray.example>"
  sent =
    "Sent: Tuesday, March 3, 2026 10:15:00 AM (UTC+01:00) Amsterdam, Berlin, Bern, Rome, Vienna"
  date = "Date: Tue, 3 Mar 2026 10:15:00 +0100"
  long = "Subject:{" Fwd - Booking 12345 for Ann Lee in Munich".repeat(4)}"
  subject = long[..]
  fields = each(
    [from, sent, to, "Subject: Hi"],
    [from, date, subject, to],
    [from, subject, date, to],
    [subject, date, from, to],
  )
  width = each(56..=80)
  text = "--- Forwarded message ---\n{fields.map(line => wrapped(line, width)).join("\n")}\n\nHi"
  expect found(text)?.entries.map(entry => "{entry.label}: {entry.value}").join("\n")
    == fields.join("\n")
}

const unlisted = ["Priority: High", "*X-MS-Has-Attach:* yes", "优先级：高", "Ref. no.: 10:15"]

test "up to three unlisted fields in a row are part of a header, wherever they are below its From" {
  (from, sent, to) = ("From: Ann <a@b>", "Sent: 3 May", "To: b@c")
  listed = each(
    [from, sent, to, "Subject: Hi"],
    [from, to, "Importance: low", sent],
    ["Subject: Hi", from, "Message-ID: <1>", sent],
  )
  at = each(1..listed.size)
  extra = unlisted[each(0..unlisted.size)..].first_items(3)
  if not listed[..at].has(from) { return }

  all = listed[..at] + extra + listed[at..]
  gap = each("\n", "\n\n")
  lead = each("", "> ")
  header = found(all.map(line => lead + line).join(gap) + "\n\nText") else panic("it's a header")
  expect header.end == all.join(gap).lines().size

  // One line after a value that can wrap is the rest of that value.
  is_wrapped = gap == "\n" and extra.size == 1 and listed[at - 1] != from and listed[at - 1] != sent
  is_extra = all.map(line => extra.has(line))
  if is_wrapped {
    expect header.entries.size == listed.size and header.entries[at - 1].value.ends_with(extra[0])
  } else {
    expect header.entries.size == all.size
    for index, entry in header.entries {
      expect not is_extra[index] or (entry.field == :other and all[index].ends_with(entry.value))
    }
  }
}

test "other lines that aren't listed still end a header" {
  rest = each(
    "W: 1\nX: 2\nY: 3\nZ: 4\nTo: Bob",
    "Flight: AZ1\nDate: 9 June",
    "Flight: AZ1\nFrom: Paris",
    "Flight: AZ1\n\nTo: Rome",
    "Flight: AZ1\n> To: Rome",
    "Flight: AZ1\nIt's full\nTo: Rome",
    "Flight: AZ1",
    "Your trip：\nTo: Rome",
    "It leaves at 10:15\nTo: Rome",
    "See https://x.example\nTo: Rome",
    "Gate [struck out: B2] C4\nTo: Rome",
  )
  expect shown("From: a@b\nSent: 3 May\n{rest}") == "2: from=a@b / date=3 May"
}

test "unlisted fields need a From with an address above them, and make no header" {
  text = each(
    "From: Ann\nPriority: High\nSent: 3 May",
    "From: Paris\nContact: a@b\nTo: Rome\nDate: 3 May\nSubject: Hi",
    "Subject: Hi\nX: 1\nY: 2\nFrom: a@b",
    "From: a@b\nPriority: High\nCategories: Travel",
    "From: a@b\nPriority: High\nImportance: High",
  )
  expect found(text) is none
}

test "unlisted fields don't lead a header into the text below it" {
  below = each(
    "Flight: AZ1\n\nDate: 9 June",
    "Flight: AZ1\n\nTo: Rome",
    "Note: 1\n\nSent: 3 May\nTo: Bob",
  )
  expect shown("From: a@b\n\nSubject: Hi\n\n{below}") == "3: from=a@b / subject=Hi"
  expect shown("Date: 3 May\nFrom: a@b\nFlight: AZ1\nTo: Rome\nDate: 9 June")
    == "2: date=3 May / from=a@b"
  expect found("--- Forwarded message ---\nFrom: <a@b>Sent: 3 May\nFlight: AZ1\nDate: 9 June")?.end
    == 2
}

test "a From may wrap after On Behalf Of" {
  expect shown("From: m@x <m@x> On Behalf Of\nHotel Tejo\nSent: 3 May\nTo: Ann")
    == "4: from=m@x <m@x> On Behalf Of Hotel Tejo / date=3 May / to=Ann"
}

// Returns a header's fields, and how many lines are left below it.
fn reading_of(lines: [Text]) -> (List<Text>, Int)? {
  header = try found(lines.join("\n"))
  (header.entries.map(entry => "{entry.label}: {entry.value}"), lines.size - header.end)
}

test "a header reads the same wherever its From wraps, if it has a Sent or a subject" {
  words = each(
    "Hotel Tejo through Booking [mailto:1@x]",
    "m@x <m@x> On Behalf Of Hotel Tejo",
    "m@x [mailto:m@x] On Behalf Of Tejo <d@x<mailto:d@x>>",
    "Hotel Tejo (Lisbon)",
    "d@x (Hotel Tejo)",
  )
    .words()
    .list()
  at = each(1..words.size)
  (above, below) = each(
    ("", "Sent: 3 May"),
    ("", "To: Ann\nDate: 3 May\nSubject: Hi"),
    ("", "Importance: high\nSent: 3 May"),
    ("", "Sent: 3 May\nPriority: High\nSubject: Hi"),
    ("Subject: Hi\n", "Date: 3 May"),
    ("______\n", "Sent: 3 May"),
    ("--- Original message ---\n", "Subject: Hi"),
  )

  marks = each("", "> ")
  readings = [" ", "\n"].map(gap => {
    from = "From: {words[..at].join(" ")}{gap}{words[at..].join(" ")}"
    reading_of("{above}{from}\n{below}\n\nText".lines().map(line => marks + line))
  })

  expect readings[0] is not none and readings[1] == readings[0]
}

test "otherwise a line below a From is no part of it" {
  text = each(
    "From: Ann <a@b>\nwrote this",
    "From: Ann\n[mailto:a@b]\nTo: Bob\nDate: 3 May",
    "From: Paris\nTerminal 2\nTo: Rome\nDate: 9 June",
    "From: Ann\nLee\n[mailto:a@b]\nSent: 3 May",
    "From: Ann\n[mailto:a@b]\n\nSent: 3 May",
    "From: Ann\n> [mailto:a@b]\nSent: 3 May",
    "From: Ann\nPassenger: Bo\nSent: 3 May",
    "From: Ann\n[mailto:a@b]\nFrom: Bo\nSent: 3 May",
    "From: Ann <a@b>\nwrote this\nSubject: Hi\nDate: 3 May\nFrom: c@d",
  )
  expect found(text) is none
  expect shown("Sent: 3 May\nFrom: a@b\nHello\nSent: 4 May") == "2: date=3 May / from=a@b"
  expect shown("Date: 3 May\nFrom: a@b\nHello\nSubject: Hi\nFrom: c@d")
    == "2: date=3 May / from=a@b"
}

test "an address still makes a header if it's in brackets, or has no comma before it" {
  value = each(
    "Lee, Ann <a@b>",
    `"Lee, Ann" < a@b >`,
    "Lee, Ann [mailto:a@b]",
    "Lee, Ann (a@b)",
    "Lee, Ann <\na@b>",
    "Ann a@b",
    "a@b, c@d",
    "Lee, Ann <a@b>, c@d",
  )
  expect found(each("From: {value}\nTo: Bob", "From: Bob\nTo: {value}"))?.entries.size == 2
}

test "an address after a comma makes none, even with another on the line below" {
  expect found("From: Airport\nTo: Hotel, desk@x\nPassenger: Ann <a@b>") is none
  expect found("From: Lee, Ann a@b\n{each("Sent: 3 May", "To: Bob\nSubject: Hi")}") is not none
}

import ./helpers { Language, printed }

test "an itinerary next to a header changes nothing in its heading, but may add a doubt" {
  (from, date, to, subject) = ("From: a@x", "Date: 3 May 2026 9:00 +0000", "To: b@x", "Subject: Hi")
  header = each(
    [from, date, to, subject],
    [from, date, subject, to],
    [from, subject, date, to],
    [subject, date, from, to],
    [subject, from, to, date],
  ).join("\n")
  (origin, goal, flight) = ("From: Paris", "To: Rome", "Date: 9 June 2026 10:15 CET")
  trip = each([origin, goal, flight], [origin, flight, goal], [flight, origin, goal]).join("\n")
  email = each("Help\n{trip}\n{header}\n\nText", "Help\n{header}\n{trip}\n\nText")
  spaced = email.replace("\n", each("\n", "\n\n"))
  report = printed(spaced)

  // Here nothing says whose date it is.
  mark = if spaced.contains("{date}\n{origin}") { " ?" } else { "" }
  expect report.lines().filter(line => line.starts_with("["))
    == ["[1] 2026-05-03 09:00 +00:00{mark}  a@x", "[2] unknown time ?  unknown sender ?"]
  expect trip.lines().all(line => report.contains("    | {line}\n"))
}

test "a flight's time right below a separator is marked" {
  expect printed("--- Forwarded message ---\nFrom: Paris\nTo: Rome\nDate: 9 June 2026 10:15 CET")
    .contains("[1] 2026-06-09 10:15 +01:00 ?  Paris ?\n")
}

table Near   | text: Str {
  nothing    | ""
  separator  | "--- Forwarded message ---\n"
  subject    | "Subject: Your trip\n"
  words      | "Have a good trip\n"
  attachment | "Attachment: ticket.pdf\n"
}

test "a flight's time is never shown as certain, whatever is around it" {
  (origin, goal, flight) = ("From: Paris\n", "To: Rome\n", "Date: 9 June 2026 10:15 CET\n")
  trip = each([origin, goal, flight], [flight, origin, goal], [origin, flight, goal]).join("")
  email = "{each(Near.all).text}{each(Near.all).text}{trip}{each(Near.all).text}"
  expect not printed(email).contains("10:15 +01:00  ")
}

test "an address or a Sent shows that a date is the message's" {
  fields = each("From: a@x\nDate", "From: Ann\nTo: b@x\nDate", "From: Ann\nSent")
  expect printed("{fields}: 9 June 2026 10:15 CET").contains("10:15 +01:00  ")
  expect printed("On 9 June 2026 10:15 CET, Ann wrote:\n> Hi").contains("10:15 +01:00  ")
}

const trip_doubt = "    ? it could be the date of a trip, and not of the message"

test "a last date is in doubt just when a From or To goes on from it, or it follows unlisted fields" {
  its = each(Language.all)
  (from, to, subject) = ("{its.from} a@x", "{its.to} b@x", "{its.subject} Hi")
  (above, ends_unlisted) = each(
    ("{from}\n{to}", false),
    ("{subject}\n{from}\n{to}", false),
    ("{from}\nX: 1\n{to}", false),
    ("{from}\nX: 1\n{to}\nY: 2\nZ: 3", true),
  )

  label = each(its.date, its.sent)
  (below, is_trip) = each(
    ("{its.from} Lisbon\n{its.to} Paris", true),
    ("{its.from} Lisbon", true),
    ("{its.to} Paris\n{its.from} Lisbon", true),
    ("\n{its.from} Lisbon\n{its.to} Paris", false),
    ("Your trip\n{its.from} Lisbon\n{its.to} Paris", false),
    ("{its.from} c@x\n{its.sent} 1 March 2026\n\nOlder", false),
  )

  marks = each("", "> ")
  email = "{above}\n{label} 9 March 2026 10:15 +0100\n{below}"
  report = printed(email.lines().map(line => marks + line).join("\n"))
  is_doubted = (is_trip or ends_unlisted) and label == its.date
  expected = if is_doubted { " ?  a@x\n{trip_doubt}" } else { "  a@x\n" }
  expect report.contains("] 2026-03-09 10:15 +01:00{expected}")
}

test "a date isn't a trip's if the From below it is someone else's text, or it's in a sentence" {
  email = each(
    "> From: a@x\n> Date: 9 March 2026 10:15 +0100\nFrom: Lisbon\nTo: Paris",
    "On 9 March 2026 10:15 +0100, a@x wrote:\n> From: Lisbon\n> To: Paris",
    "From: a@x\nDate: 9 March 2026 10:15 +0100\nTo: b@x\nFrom: Lisbon\nTo: Paris",
    "MIME-Version: 1.0\nFrom: a@x\nDate: 9 March 2026 10:15 +0100\n\nFrom: Lisbon\nTo: Paris",
  )
  expect printed(email).contains("] 2026-03-09 10:15 +01:00  a@x\n")
}

test "a date is in doubt if it comes directly after unlisted fields, unless it's a Sent" {
  its = each(Language.all)
  (between, is_after_unlisted) = each(
    ("Flight: AZ1", true),
    ("Flight: AZ1\nSeat: 4A\nGate: B2", true),
    ("Importance: high\nFlight: AZ1\nSeat: 4A", true),
    ("Importance: high", false),
    ("Flight: AZ1\nImportance: high", false),
    ("Flight: AZ1\n{its.to} b@x", false),
  )

  label = each(its.date, its.sent)
  below = each("", "{its.subject} Hi\n", "Seat: 4A\n{its.subject} Hi\n")
  report = printed("{its.from} a@x\n{between}\n{label} 9 March 2026 10:15 +0100\n{below}\nText")
  expected = if is_after_unlisted and label == its.date {
    " ?  a@x\n{trip_doubt}: "
  } else {
    "  a@x\n"
  }

  expect report.contains("] 2026-03-09 10:15 +01:00{expected}")
}

test "a saved email's own date is certain after any field" {
  header = "MIME-Version: 1.0\nFrom: a@x\n{each("Flight: AZ1", "From: b@x")}\nDate: 9 March 2026 10:15 +0100"
  attached = "From: c@x\nContent-Type: message/rfc822\n\n{header}"
  expect printed("{each(header, attached)}\n\nHi").contains("] 2026-03-09 10:15 +01:00  a@x\n")
}

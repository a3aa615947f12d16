import tasks
import ./desk { Desk }
import ./helpers {
  Closed, Language, NestedChain, from_history, nested_chain, order_in, printed, with_list,
}
import ./labels
import ./tokens

// A date as it's written and as it's shown. `utc` is a certain one's hour and minute, counted from
// the start of 13 May.
table When   | written: Str                 | shown: Str                | utc: Int? = none {
  tokyo      | "14 May 2026 07:00 +0900"    | "2026-05-14 07:00 +09:00" | 2200
  delhi      | "14 May 2026 03:29 +0530"    | "2026-05-14 03:29 +05:30" | 2159
  st_johns   | "May 13, 2026 7:31 PM -0230" | "2026-05-13 19:31 -02:30" | 2201
  munich     | "14.05.2026 00:00 MESZ"      | "2026-05-14 00:00 +02:00" | 2200
  far_future | "1 Jan 9999 00:00 UTC"       | "9999-01-01 00:00 +00:00" | 99_999
  long_ago   | "31 Dec 1969 23:59 -0100"    | "1969-12-31 23:59 -01:00" | -99_999
  no_zone    | "15 May 2026 09:00"          | "2026-05-15 09:00"
  vague_zone | "12 May 2026 09:00 IST"      | "2026-05-12 09:00"
  no_clock   | "13 May 2026"                | "2026-05-13"
  unreadable | "last night"                 | "unknown time"
  missing    | ""                           | "unknown time"
}

table Who   | written: Str | shown: Str {
  addressed | "Ann <a@x>"  | "Ann <a@x>"
  named     | "Bo"         | "Bo ?"
  missing   | ""           | "unknown sender ?"
}

test "the printed order and marks are those of the email" (drawn: List<(Closed, When, Who)>) {
  NestedChain { email, forwarders } = nested_chain(drawn.map(((closed, when, who)) => {
    (closed, "Subject: Hi\nDate: {when.written}\nFrom: {who.written}")
  }))

  shown = printed(email)
  headings = shown.lines().filter(line => line.starts_with("["))
  order = order_in(shown)
  expect order.sorted() == List.filled_by(drawn.size, at => at) and headings.size == drawn.size

  for position, at in order {
    (_, when, who) = drawn[at]
    is_contradicted = forwarders[at].any(outer => is_later(when, drawn[outer].1))
    mark = if when.utc is none or is_contradicted { " ?" } else { "" }
    expect headings[position] == "[{position + 1}] {when.shown}{mark}  {who.shown}"
    for earlier in order[..position] {
      expect not is_later(drawn[earlier].1, when)
      expect is_contradicted or not forwarders[at].has(earlier)
    }
  }
}

fn is_later(one: When, other: When) -> Bool {
  one.utc is some(a) and other.utc is some(b) and a > b
}

test "a guessed day, year or address is marked" {
  known = "From: Ann <a@x>\nDate: 13 May 2026 9:00 +0000\n\nTwo\n"
  date = each("05/06/2026", "6 May")
  expect printed("{known}From: Ann\nSent: {date} 9:00 +0000\n\nOne")
    .contains("[1] 2026-05-06 09:00 +00:00 ?  Ann <a@x> ?\n")
}

test "a guessed sender is marked in the list of removed material too" {
  first = each("Ann <a@x>", "Ann")
  email = "From: Ann <a@x>\nTo: b@x\n\nThree\n\nFrom: {first}\nTo: b@x\n\nTwo\nAnn\nTel 1\n\n"
  expect printed("{email}From: Ann\nTo: b@x\n\nOne\nAnn\nTel 1")
    .ends_with("Signature or footer of Ann <a@x> ? (lines 10-11, 17-18)\n    | Ann\n    | Tel 1\n")
}

test "every removed line's text is listed, under its own sender" {
  email = ["a", "b", "a", "b"].map(
    who => "From: {who}@x\nTo: c@x\nX-Mailer: {who}\n\nTEXT\n\n--\nBy {who}\n"
  )
  text = List.filled_by(email.size, at => email[at].replace("TEXT", "{at}")).join("")
  (_, removed) = printed(text).cut_text("Removed: ")
  expect removed == """
    12 lines of text and 8 blank lines.

    Technical headers (lines 3, 11, 19, 27)
        | X-Mailer: a
        | X-Mailer: b

    Signature or footer of a@x (lines 7-8, 23-24)
        | --
        | By a

    Signature or footer of b@x (lines 15-16, 31-32)
        | --
        | By b

    """
}

test "a date in numbers is only certain if its header's language says how to read it" {
  (header, time) = each(
    ("Von: a@x\nDatum: DATE", "2026-04-03 09:00 +00:00"),
    ("Am DATE schrieb a@x:", "2026-04-03 09:00 +00:00"),
    ("From: a@x\nDate: DATE", "2026-04-03 09:00 +00:00 ?"),
    ("On DATE, a@x wrote:", "2026-04-03 09:00 +00:00 ?"),
  )
  expect printed("{header.replace("DATE", "03/04/2026 9:00 +0000")}\n\nHi")
    .contains("[1] {time}  a@x\n")
}

test "every field of a header is shown" {
  expect printed("From: a@x\nAn: b@x\nKopie: c@x\nBetreff: Hi\nAnlage: d.pdf\n\nHello")
    .contains("    To: b@x\n    Cc: c@x\n    Subject: Hi\n    Anlage: d.pdf\n    | Hello\n")
}

test "a time that's only partly understood is marked" {
  date = each(
    "3 Jul 2026 10h15-11h30",
    "3 Jul 2026 10:15 GMT–5",
    "3 Jul 2026 10:15 UTC+5.5",
    "July 3-14 2026 10:15 +0000",
    "3 Jul 2026 10:15 +0100, flight cancelled",
    "after the flight of 3 Jul 2026 10:15 +0100",
  )
  report = printed("From: a@x\nSent: {date}\n\nHi")
  expect report.contains(" ?  a@x\n") and report.contains(date)
}

test "the start of a sender's name isn't a zone" {
  name = each("Z Hotels", "MSK Travel", "+1 555 0100")
  expect printed("On Tue, Mar 3, 2026 at 3:15 PM {name} <a@x> wrote:\n> Hi")
    .contains("[1] 2026-03-03 15:15 ?  {name} <a@x>\n")
}

// Ways to write a quarter past three in the afternoon.
table Clock  | text: Str {
  colon      | "15:15"
  seconds    | "15:15:00"
  letter     | "15h15"
  dot        | "15.15"
  half_after | "3:15pm"
  half_first | "PM 3:15"
}

// What may follow a clock, and the zone that its writer meant, if any. `is_plain` says that it has
// to be understood.
table Tail     | text: Str                 | zone: Str? = none | is_plain: Bool = false {
  offset       | " +0530"                  | "+05:30"          | true
  with_colon   | " -05:00"                 | "-05:00"          | true
  from_gmt     | " GMT-5"                  | "-05:00"          | true
  named        | " CET,"                   | "+01:00"          | true
  both         | " EST -0500"              | "-05:00"          | true
  explained    | " +0100 (W. Europe Time)" | "+01:00"          | true
  named_after  | " +0000 GMT"              | "+00:00"          | true
  long_dash    | " GMT–5"                  | "-05:00"
  wide_plus    | " GMT＋9"                 | "+09:00"
  decimal      | " UTC+5.5"                | "+05:30"
  in_hours     | " UTC+5h30"               | "+05:30"
  shifted      | " CET + 2"                | "+03:00"
  either       | " GMT/BST"
  with_summer  | " EST5EDT"
  summer       | " GMT Daylight Time"
  next_day     | " +1"
  next_day_too | " (+1)"
  phone        | " +353 1 555 0100"
}

// Returns the heading of a message with this date, in a labelled header or above a reply.
fn heading_with(date: Str, is_reply: Bool) -> Text {
  email = if is_reply {
    "On {date} Ann <a@x> wrote:\n> Hi"
  } else {
    "From: a@x\nSent: {date}\n\nHi"
  }

  printed(email).lines()[2]
}

test "a time with no mark is the one that was meant" {
  (clock, tail) = (each(Clock.all), each(Tail.all))
  heading = heading_with("3 Jul 2026 {clock.text}{tail.text}", each(false, true))
  is_right = tail.zone is some(zone) and heading.starts_with("[1] 2026-07-03 15:15 {zone}  ")
  expect is_right or (not tail.is_plain and heading.contains(" ?  "))
}

test "no range of times is certain" {
  range = "{each(Clock.all).text}-{each("11:30", "11:30:00", "11h30", "11.30", "11pm", "1130")}"

  // After seconds, these two are how a zone is written.
  if range is "15:15:00-11:30" | "15:15:00-1130" { return }
  expect heading_with("3 Jul 2026 {range}", each(false, true)).contains(" ?  ")
}

test "a date with a number too many is never certain" {
  words = "Fri, 3 Jul 2026 15:15:00 +0100".words().list()
  at = each(0..=words.size)
  date = "{words[..at].join(" ")} {each("4", "14", "2025")} {words[at..].join(" ")}"
  expect heading_with(date, false).contains(" ?  ")
}

test "someone else's address in a From isn't shown as the sender's" {
  from = each(
    "Ann <ann@x>To: Bob <bob@y>Sent: Tuesday, March 3, 2026, 10:15:00 AM GMT+1Subject: Hi",
    "Ann <ann@x> Date: 3/3/26 10:15 (GMT+01:00) To: Bob <bob@y> Subject: Hi",
    "Ann <ann@x> (reply to bob@y)",
  )
  expect printed("----- Forwarded Message -----\nFrom: {from}\n\nHi")
    .lines()[2]
    .ends_with("<ann@x>")
}

// A From field's value, and the sender that it means.
table Author   | text: Str                             | shown: Str {
  bracketed    | "Ann <ann@x>"                         | "Ann <ann@x>"
  bare         | "ann@x"                               | "ann@x"
  named        | "Ann"                                 | "Ann ?"
  with_colon   | "Hotel: Rex <rex@x>"                  | "Hotel: Rex <rex@x>"
  with_remark  | "Ann <ann@x> (reply to bob@y)"        | "Ann (reply to bob@y) <ann@x>"
  through_list | "ann@x (via bob@y)"                   | "via bob@y <ann@x>"
  lookalike    | "joann@x <ann@x>"                     | "joann@x <ann@x>"
  in_the_name  | `"ann@x via List" <ann@x>`            | "ann@x via List <ann@x>"
  old_outlook  | "Ann [SMTP:ann@x]"                    | "Ann <ann@x>"
  in_quotes    | "'ann@x'"                             | "ann@x"
  wide         | "张三（ann@x）"                       | "张三 <ann@x>"
  delegated    | "Bo <bob@y> on behalf of Ann <ann@x>" | "Bo <bob@y> on behalf of Ann <ann@x>"
}

test "a header says the same whether or not its fields run together" {
  author = each(Author.all)
  (from, date, to, subject) =
    each(("From:", "Sent:", "To:", "Subject:"), ("De :", "Envoyé le :", "À :", "Objet :"))
  (sent, recipient) = ("{date} 3 May 2026 10:15:00 GMT+1", "{to} {each("Bob <bob@y>", "Bob")}")
  (second, third) = each((sent, recipient), (recipient, sent))
  fields = ["{from} {author.text}", second, third, "{subject} Re: Flight to: Rome"]
  header = fields.join(each("\n", " ", ""))
  expect printed("--- Forwarded message ---\n{header}\n\nHi")
      .lines()[2..]
      .filter(line => not line.starts_with("    ?"))
      .first_items(4)
    == [
      "[1] 2026-05-03 10:15 +01:00  {author.shown}",
      "    To: {recipient[to.size + 1..]}",
      "    Subject: Re: Flight to: Rome",
      "    | Hi",
    ]
}

test "an itinerary next to a header changes nothing in its heading, but may add a doubt" {
  (from, date, to, subject) = ("From: a@x", "Date: 3 May 2026 9:00 +0000", "To: b@x", "Subject: Hi")
  header = each(
    [from, date, to, subject],
    [from, date, subject, to],
    [from, subject, date, to],
    [subject, date, from, to],
    [subject, from, to, date],
  ).join("\n")
  (origin, goal, flight) = ("From: Paris", "To: Rome", "Date: 9 June 2026 10:15 CET")
  trip = each([origin, goal, flight], [origin, flight, goal], [flight, origin, goal]).join("\n")
  email = each("Help\n{trip}\n{header}\n\nText", "Help\n{header}\n{trip}\n\nText")
  spaced = email.replace("\n", each("\n", "\n\n"))
  report = printed(spaced)

  // Here nothing says whose date it is.
  mark = if spaced.contains("{date}\n{origin}") { " ?" } else { "" }
  expect report.lines().filter(line => line.starts_with("["))
    == ["[1] 2026-05-03 09:00 +00:00{mark}  a@x", "[2] unknown time ?  unknown sender ?"]
  expect trip.lines().all(line => report.contains("    | {line}\n"))
}

test "a flight's time right below a separator is marked" {
  expect printed("--- Forwarded message ---\nFrom: Paris\nTo: Rome\nDate: 9 June 2026 10:15 CET")
    .contains("[1] 2026-06-09 10:15 +01:00 ?  Paris ?\n")
}

table Near   | text: Str {
  nothing    | ""
  separator  | "--- Forwarded message ---\n"
  subject    | "Subject: Your trip\n"
  words      | "Have a good trip\n"
  attachment | "Attachment: ticket.pdf\n"
}

test "a flight's time is never shown as certain, whatever is around it" {
  (origin, goal, flight) = ("From: Paris\n", "To: Rome\n", "Date: 9 June 2026 10:15 CET\n")
  trip = each([origin, goal, flight], [flight, origin, goal], [origin, flight, goal]).join("")
  email = "{each(Near.all).text}{each(Near.all).text}{trip}{each(Near.all).text}"
  expect not printed(email).contains("10:15 +01:00  ")
}

test "an address or a Sent shows that a date is the message's" {
  fields = each("From: a@x\nDate", "From: Ann\nTo: b@x\nDate", "From: Ann\nSent")
  expect printed("{fields}: 9 June 2026 10:15 CET").contains("10:15 +01:00  ")
  expect printed("On 9 June 2026 10:15 CET, Ann wrote:\n> Hi").contains("10:15 +01:00  ")
}

// Dates as the mail programs of the built-in languages write them. DAY stands for each weekday.
table Mailed       | text: Str                                     | weekdays: Str {
  english          | "DAY, March 3rd, 2026 at 3:15:00 p.m. CET"    | "Monday Tuesday Wednesday Thursday Friday Saturday Sunday"
  english_short    | "DAY, 3 Mar 2026 15:15:00 +0100 (CET)"        | "Mon Tue Tues Wed Thu Thur Thurs Fri Sat Sun"
  year_last        | "DAY Mar 3 15:15:00 +0100 (CET) 2026"         | "Tue"
  iso              | "DAY2026-03-03T15:15:00+01:00"                | ""
  german           | "DAY, den 3. März 2026 um 15:15:00 MEZ"       | "Montag Dienstag Mittwoch Donnerstag Freitag Samstag Sonnabend Sonntag"
  german_short     | "DAY., am 03.03.2026, 15:15:00 +0100"         | "Mo Di Mi Do Fr Sa So"
  french           | "le DAY 3 mars 2026 à 15h15 UTC+1"            | "lundi mardi mercredi jeudi vendredi samedi dimanche"
  french_short     | "DAY. 3 mars 2026, 15:15:00 UTC+1"            | "lun mar mer jeu ven sam dim"
  spanish          | "DAY, 3 de marzo de 2026, 3:15:00 p. m. CET"  | "lunes martes miércoles jueves viernes sábado domingo"
  spanish_short    | "el DAY, 3 mar 2026 a las 15:15:00 CET"       | "lun mar mié jue vie sáb dom"
  italian          | "DAY 3 marzo 2026 15:15:00 CET"               | "lunedì martedì mercoledì giovedì venerdì sabato domenica"
  italian_short    | "giorno DAY 3 mar 2026 alle ore 15:15:00 CET" | "lun mar mer gio ven sab dom"
  portuguese       | "DAY, 3 de março de 2026 às 15:15:00 GMT+1"   | "segunda-feira terça-feira quarta-feira quinta-feira sexta-feira sábado domingo"
  portuguese_short | "DAY., 3/03/2026 à(s) 15:15:00 GMT+1"         | "seg ter qua qui sex sáb dom terça"
  dutch            | "DAY 3 maart 2026 om 15:15:00 CET"            | "maandag dinsdag woensdag donderdag vrijdag zaterdag zondag"
  dutch_short      | "op DAY 3 mrt. 2026 15:15:00 CET"             | "ma di wo do vr za zo"
  russian          | "DAY, 3 марта 2026 года, 15:15 +01:00"        | "понедельник вторник среда четверг пятница суббота воскресенье"
  russian_short    | "DAY, 3 мар. 2026 г. в 15:15:00 GMT+1"        | "пн вт ср чт пт сб вс"
  japanese         | "2026年3月3日DAY 午後3:15:00 GMT+1"           | "月曜日 火曜日 水曜日 木曜日 金曜日 土曜日 日曜日"
  japanese_short   | "2026年3月3日(DAY) 15:15:00 GMT+1"            | "月 火 水 木 金 土 日"
  chinese          | "2026年3月3日 DAY GMT+1 下午3:15:00"          | "星期一 星期二 星期三 星期四 星期五 星期六 星期日 星期天"
  chinese_short    | "2026年3月3日DAY下午3:15:00 +0100"            | "周一 周二 周三 周四 周五 周六 周日 週一 週二 週三 週四 週五 週六 週日"
}

fn Mailed.on_each_weekday(self) -> List<Text> {
  @weekdays.split(' ').map(weekday => @text.replace("DAY", weekday))
}

test "the dates that mail programs write are certain" {
  for date in each(Mailed.all).on_each_weekday() {
    expect heading_with(date, false) == "[1] 2026-03-03 15:15 +01:00  a@x"
  }
}

test "an unknown word anywhere before or inside a date is never passed over" {
  date = each(Mailed.all).on_each_weekday()[0]
  word = each("오후 ", " evening ", "昨天", " (ÖS) ")
  for token in tokens.split(date.trim_suffix(" (CET)")) {
    expect heading_with("{date[..token.start]}{word}{date[token.start..]}", false).contains(" ?  ")
  }
}

// A word for a part of the day, and the hours that are surely meant by it.
table Daytime | word: Str | first: Int | last: Int {
  am          | "AM"      | 0          | 11
  lower_am    | "am"      | 0          | 11
  pm          | "PM"      | 12         | 23
  dotted_pm   | "p.m."    | 12         | 23
  japanese_pm | "午後"    | 12         | 23
  dawn        | "清晨"    | 4          | 8
  noon        | "中午"    | 10         | 14
  dusk        | "傍晚"    | 16         | 19
  night       | "晚上"    | 17         | 23
}

test "wherever a part of the day is written, the hour is right or it's marked" {
  daytime = each(Daytime.all)
  pattern = each(
    "2026-03-04 GMT+8 WORD CLOCK",
    "2026-03-04 CLOCK WORD GMT+8",
    "2026-03-04 WORD GMT+8 CLOCK",
    "WORD 2026-03-04 CLOCK GMT+8",
  )

  // Before anything but a clock, this is the German for "on".
  if daytime.word == "am"
      and not pattern.contains("WORD CLOCK")
      and not pattern.contains("CLOCK WORD") {
    return
  }

  for hour in daytime.first..=daytime.last {
    clock = "{(hour + 11) % 12 + 1}:30"
    heading = heading_with(pattern.replace("WORD", daytime.word).replace("CLOCK", clock), false)
    is_right = heading == "[1] 2026-03-04 {hour.zero_pad(2)}:30 +08:00  a@x"
    expect is_right or (not pattern.contains("CLOCK WORD") and heading.contains(" ?  "))
  }
}

test "the small hours of a night are on the written date, and marked" {
  (written, hour) = each((12, 0), (0, 0), (1, 1), (2, 2), (3, 3), (4, 4))
  clock = each("晚上{written}:30", "周三晚上{written}:30", "{written}:30 晚上")
  expect printed("From: a@x\nSent: 2026年3月4日 GMT+8 {clock}\n\nHi")
    .contains("[1] 2026-03-04 0{hour}:30 +08:00 ?  a@x\n    ? part of the date isn't understood")
}

test "a second month or zone in a date is never passed over" {
  date = each(
    "June 3 March 2026 15:15 +0100",
    "June 2026-03-03 15:15 +0100",
    "3 Mar 2026 EST 15:15 +0100",
  )
  expect heading_with(date, false).contains(" ?  ")
}

const trip_doubt = "    ? it could be the date of a trip, and not of the message"

test "a last date is in doubt just when a From or To goes on from it, or it follows unlisted fields" {
  its = each(Language.all)
  (from, to, subject) = ("{its.from} a@x", "{its.to} b@x", "{its.subject} Hi")
  (above, ends_unlisted) = each(
    ("{from}\n{to}", false),
    ("{subject}\n{from}\n{to}", false),
    ("{from}\nX: 1\n{to}", false),
    ("{from}\nX: 1\n{to}\nY: 2\nZ: 3", true),
  )

  label = each(its.date, its.sent)
  (below, is_trip) = each(
    ("{its.from} Lisbon\n{its.to} Paris", true),
    ("{its.from} Lisbon", true),
    ("{its.to} Paris\n{its.from} Lisbon", true),
    ("\n{its.from} Lisbon\n{its.to} Paris", false),
    ("Your trip\n{its.from} Lisbon\n{its.to} Paris", false),
    ("{its.from} c@x\n{its.sent} 1 March 2026\n\nOlder", false),
  )

  marks = each("", "> ")
  email = "{above}\n{label} 9 March 2026 10:15 +0100\n{below}"
  report = printed(email.lines().map(line => marks + line).join("\n"))
  is_doubted = (is_trip or ends_unlisted) and label == its.date
  expected = if is_doubted { " ?  a@x\n{trip_doubt}" } else { "  a@x\n" }
  expect report.contains("] 2026-03-09 10:15 +01:00{expected}")
}

test "a date isn't a trip's if the From below it is someone else's text, or it's in a sentence" {
  email = each(
    "> From: a@x\n> Date: 9 March 2026 10:15 +0100\nFrom: Lisbon\nTo: Paris",
    "On 9 March 2026 10:15 +0100, a@x wrote:\n> From: Lisbon\n> To: Paris",
    "From: a@x\nDate: 9 March 2026 10:15 +0100\nTo: b@x\nFrom: Lisbon\nTo: Paris",
    "MIME-Version: 1.0\nFrom: a@x\nDate: 9 March 2026 10:15 +0100\n\nFrom: Lisbon\nTo: Paris",
  )
  expect printed(email).contains("] 2026-03-09 10:15 +01:00  a@x\n")
}

test "a date is in doubt if it comes directly after unlisted fields, unless it's a Sent" {
  its = each(Language.all)
  (between, is_after_unlisted) = each(
    ("Flight: AZ1", true),
    ("Flight: AZ1\nSeat: 4A\nGate: B2", true),
    ("Importance: high\nFlight: AZ1\nSeat: 4A", true),
    ("Importance: high", false),
    ("Flight: AZ1\nImportance: high", false),
    ("Flight: AZ1\n{its.to} b@x", false),
  )

  label = each(its.date, its.sent)
  below = each("", "{its.subject} Hi\n", "Seat: 4A\n{its.subject} Hi\n")
  report = printed("{its.from} a@x\n{between}\n{label} 9 March 2026 10:15 +0100\n{below}\nText")
  expected = if is_after_unlisted and label == its.date {
    " ?  a@x\n{trip_doubt}: "
  } else {
    "  a@x\n"
  }

  expect report.contains("] 2026-03-09 10:15 +01:00{expected}")
}

test "a saved email's own date is certain after any field" {
  header = "MIME-Version: 1.0\nFrom: a@x\n{each("Flight: AZ1", "From: b@x")}\nDate: 9 March 2026 10:15 +0100"
  attached = "From: c@x\nContent-Type: message/rfc822\n\n{header}"
  expect printed("{each(header, attached)}\n\nHi").contains("] 2026-03-09 10:15 +01:00  a@x\n")
}

fn on_london_clock(email: Str, zones: [Text] = []) -> Text {
  from_history(email, labels.built_in, Desk("Europe/London", zones), its => write(its, true))
}

// Returns the heading of the oldest message and the line below it, on London's clock.
fn oldest_in_london(text: Str) -> Text { on_london_clock(text).lines()[2..4].join("\n") }

const zoneless = "From: a@x\nSent: 4 June 2026 09:00\n\nHi"

test "a time that no message in the history forwards is in the desk's zone" {
  above =
    each("", "\n", "--- Forwarded message ---\n", "MIME-Version: 1.0\n", "MIME-Version: 1.0\n\n")
  expect oldest_in_london(above + zoneless).starts_with(
    "[1] 2026-06-04 09:00 +01:00 ?  a@x\n    ? the time zone is assumed to be Europe/London: "
  )
}

test "text outside the first header is a forwarder, whose zone isn't known" {
  email = each("Help\n{zoneless}", "{zoneless.lines().map(line => "> {line}\n").join("")}Help")
  expect oldest_in_london(email)
    .starts_with("[1] 2026-06-04 09:00 (as written) ?  a@x\n    ? the time zone isn't known: ")
}

test "a forwarder lends its offset only if its time is certain, and nothing forwards it" {
  (above, date, is_lent) = each(
    ("", "5 June 2026 9:00:00 +0530", true),
    ("MIME-Version: 1.0\n", "5 June 2026 9:00:00 +0530", true),
    ("Help\n", "5 June 2026 9:00:00 +0530", false),
    ("", "5 June 2026 9:00:00 +0530 or so", false),
    ("", "5 June 2026 9:00:00", false),
  )

  expected = if is_lent {
    "[1] 2026-06-04 04:30 +01:00 ?  a@x\n    ? the time zone is assumed to be +05:30: "
  } else {
    "[1] 2026-06-04 09:00 (as written) ?  a@x\n    ? the time zone of b@x isn't known: "
  }

  expect oldest_in_london("{above}From: b@x\nDate: {date}\n\n{zoneless}").starts_with(expected)
}

test "a time that the clocks skip or show twice takes no zone, and keeps its doubts" {
  date = "{each("29 March", "25 October")} 2026 {each("01:00", "01:59:59", "01:30:00 BST")}"
  expect oldest_in_london("From: a@x\nSent: {date}\n\nHi")
    .ends_with(" (as written) ?  a@x\n    ? the time zone isn't known: \"{date}\"")
}

test "the other doubts stay around an assumed zone" {
  doubts = [
    "the day and the month could be the other way round",
    "the time zone is assumed to be Europe/London",
    "part of the date isn't understood",
    "it could be the date of a trip, and not of the message",
  ]
  expect oldest_in_london("From: a@x\nFlight: AZ1\nDate: 05/06/2026 09:00:00 BST\n\nHi")
    .starts_with("[1] 2026-06-05 09:00 +01:00 ?  a@x\n    ? {doubts.join("; ")}: ")
}

// Returns the lines between the heading and the text of a message with the date `inner`, which is
// forwarded by one with the date `outer`.
fn notes_on(inner: Str, outer: Str) -> Text {
  text = "From: a@x\nSent: {outer}\n\nouter\n\nFrom: b@x\nSent: {inner}\n\ninner"
  report = on_london_clock(text)
  (report.cut_text("  b@x\n").1 else panic("it has a heading")).cut_text("    | ").0
}

const seems_later = "    ? it seems to be later than the message that forwards it\n"

test "a time seems later only from the next minute, and by its moment" {
  expect notes_on("4 March 2026 19:40:59 +0000", "4 March 2026 19:40") == ""
  expect notes_on("4 March 2026 19:41:00 +0000", "4 March 2026 19:40:59") == seems_later

  // The desk's clock goes back between these two.
  (first, second) = ("25 October 2026 01:50:00 +0100", "25 October 2026 01:10:00 +0000")
  expect notes_on(first, "{second} or so") == ""
  expect notes_on(second, "{first} or so") == seems_later
}

test "a time has one flag at most, below its original, and none against an unconverted time" {
  (inner, original) = ("4 March 2026 19:00:00 -0500", "    = 2026-03-04 19:00 -05:00\n")
  expect notes_on(inner, "4 March 2026 20:00") == original + seems_later
  expect notes_on(inner, "4 March 2026 20:00:00 +0000")
    == original + "    ? it's dated later than a message that forwards it\n"
  expect notes_on(inner, each("3 March 2026", "26 October 2025 01:30", "soon")) == original
}

// Times in June 2026. `minute` is the written clock, counted from the start of the 4th, and
// `offset` is the written one.
table Stamp   | written: Str                       | minute: Int? = none | offset: Int? = none | is_certain: Bool = false {
  early       | "4 June 2026 02:00"                | 120
  noon        | "4 June 2026 12:00"                | 720
  late        | "4 June 2026 23:30"                | 1410
  in_delhi    | "4 June 2026 16:30:30 +0530"       | 990                 | 330                 | true
  in_lima     | "4 June 2026 15:00:00 -0500"       | 900                 | -300                | true
  partly_read | "4 June 2026 09:00:00 +0200 or so" | 540                 | 120
  no_clock    | "4 June 2026"
}

// `ahead` is the June offset of the zone that the test below gives for this sender.
table Person | written: Str          | ahead: Int? = none {
  by_address | "Ann <ANN@x.example>" | 540
  by_name    | "Ann"                 | 540
  by_domain  | "bo@X.example"        | -240
  elsewhere  | "cy@sub.x.example"
  no_address | "Di"
}

// Returns a message's minute in UTC, by the four rules on whose clock it's written in.
fn modelled_minute(
  drawn: [(Closed, Stamp, Person)],
  forwarders: [List<Int>],
  at: Int,
  others: Int?,
) -> Int? {
  stamp = drawn[at].1
  minute = try stamp.minute
  if stamp.offset is some(offset) { return minute - offset }
  outer = forwarders[at].last() else return minute - 60
  (_, its, person) = drawn[outer]
  has_address = person != :by_name or drawn.any(each => each.2 == :by_address)
  if has_address and person.ahead is some(ahead) { return minute - ahead }
  if its.is_certain and forwarders[outer].is_empty() { return minute - (try its.offset) }
  minute - (try others)
}

test "the times, flags and order on the desk's clock are those of a plain model" (
  drawn: List<(Closed, Stamp, Person)>,
  has_others: Bool,
) {
  NestedChain { email, forwarders } = nested_chain(drawn.map(((closed, stamp, person)) => {
    (closed, "From: {person.written}\nSent: {stamp.written}")
  }))

  var zones: List<Text> = ["ann@x.example=Asia/Tokyo", "@x.example=America/New_York"]
  if has_others { zones.push("Europe/Athens") }
  others: Int? = if has_others { 180 } else { none }
  minutes = List.filled_by(drawn.size, at => modelled_minute(drawn, forwarders, at, others))

  report = on_london_clock(email, zones)
  blocks = report.split_text("\n\n").map(block => "{block}").filter(block => block.starts_with("["))
  order = order_in(report)
  expect order.sorted() == List.filled_by(drawn.size, at => at) and blocks.size == drawn.size

  // These are later than a certain time of a message that they're nested in.
  is_late = List.filled_by(drawn.size, at => forwarders[at].any(outer => {
    drawn[outer].1.is_certain and is_after(minutes[at], minutes[outer])
  }))

  for position, at in order {
    stamp = drawn[at].1
    is_contradicted = stamp.is_certain and is_late[at]
    is_suspect = not is_contradicted
      and forwarders[at].last() is some(outer)
      and is_after(minutes[at], minutes[outer])
    shown = match (minutes[at], stamp.minute) {
      (some(minute), _) => "{june_clock(minute + 60)} +01:00"
      (none, some(minute)) => "{june_clock(minute)} (as written)"
      (none, none) => "2026-06-04 (as written)"
    }

    mark = if stamp.is_certain and not is_contradicted and not is_suspect { "" } else { " ?" }
    expect blocks[position].starts_with("[{position + 1}] {shown}{mark}  ")
    expect blocks[position].contains(seems_later) == is_suspect
    expect blocks[position].contains("    = ") == stamp.is_certain
    expect blocks[position].contains("is assumed")
      == (stamp.offset is none and minutes[at] is not none)

    for earlier in order[..position] {
      expect is_contradicted or not forwarders[at].has(earlier)

      // The moments decide, unless the nesting moves one message up or the other down.
      may_be_moved = is_late[earlier] or forwarders.any(outers => outers.has(at))
      expect may_be_moved or not is_after(minutes[earlier], minutes[at])
    }
  }
}

fn is_after(one: Int?, other: Int?) -> Bool { one is some(a) and other is some(b) and a > b }

// Shows a minute that's counted from the start of 4 June.
fn june_clock(minute: Int) -> Text {
  (day, rest) = (4 + minute.floor_div(1440), minute.floor_mod(1440))
  "2026-06-0{day} {(rest / 60).zero_pad(2)}:{(rest % 60).zero_pad(2)}"
}

test "a long address with many paragraphs takes little memory" {
  from = "From: a@{"x".repeat(100_000)}"
  points = List.filled_by(5000, at => "Point {at}\n\n").join("")
  email = "{from}\nSent: 4 May 2026 9:00\n\n{points}{from}\nSent: 3 May 2026 9:00\n\nHi"
  report = tasks.isolated(limits: tasks.Limits { memory: 64 << 20 }, () => printed(email))
  expect report.count("    | Point") == 5000
}

test "nothing long in a header is kept again for each part of its message" {
  header = each("From: a@LONG", "From: LONG", "From: LONG <a@x>", "From: a@x\nSubject: LONG")
    .replace("LONG", "x".repeat(100_000))
  lead = each("", "Regards\n")
  part = each("Point #\n\n", "Point #\n", "Point #: yes\n\n", "Take care #\n\n")
  text = lead + List.filled_by(1000, at => part.replace("#", "{at}")).join("")
  email = [4, 3].map(day => "{header}\nSent: {day} May 2026 9:00\n\nDay {day}\n{text}\n").join("")

  known = with_list("footer = Take care")
  report = tasks.isolated(limits: tasks.Limits { memory: 16 << 20 }, () => printed(email, known))
  expect report.starts_with("2 messages") and report.contains(part.replace("#", "999").trim())
}

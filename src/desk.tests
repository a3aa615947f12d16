import ./dates
import ./helpers { Closed, NestedChain, from_history, nested_chain, order_in }
import ./labels
import ./report

fn time_of(text: Str) -> Time {
  written = dates.read(text, labels.built_in) else panic("the date is readable")
  times.settle([:written(written, false)])[0]
}

fn converted(text: Str, clock: Str) -> Text? { Desk(clock).convert(time_of(text))?.iso_8601() }

test "a time gets the desk's offset at that moment" {
  expect converted("29 Mar 2026 00:59:59 +0000", "Europe/London") == "2026-03-29T00:59:59+00:00"
  expect converted("29 Mar 2026 01:00:00 +0000", "Europe/London") == "2026-03-29T02:00:00+01:00"
  expect converted("25 Oct 2026 02:30:00 +0200", "Europe/London") == "2026-10-25T01:30:00+01:00"
  expect converted("25 Oct 2026 02:30:00 +0100", "Europe/London") == "2026-10-25T01:30:00+00:00"
  expect converted("1 Jan 2027 00:10:00 +1400", "America/St_Johns") == "2026-12-31T06:40:00-03:30"
  expect converted("1 Jul 2500 12:00:00 +0000", "Europe/Paris") == "2500-07-01T14:00:00+02:00"
}

test "an offset that had seconds is rounded, and the moment stays the same" {
  expect converted("4 Mar 1800 12:00:00 +0000", "Europe/London") == "1800-03-04T11:59:00-00:01"
  expect converted("4 Mar 1800 12:00:00 +0000", "Asia/Manila") == "1800-03-03T20:04:00-15:56"
}

test "a time isn't converted without a zone, or out of the calendar" {
  expect converted(each("4 Mar 2026 12:00", "4 Mar 2026", "4 Mar 2026 +0100"), "UTC") is none
  expect converted("31 Dec 9999 23:59:59 +0000", "UTC") == "9999-12-31T23:59:59+00:00"
  expect converted("1 Jan 0000 00:00:00 +0000", "UTC") == "0000-01-01T00:00:00+00:00"
  expect converted(each("31 Dec 9999 23:00:00 -0100", "1 Jan 0000 00:59:59 +0100"), "UTC") is none
}

test "only IANA's names are zones" {
  name = each("Europe/Lisboa", "europe/london", "", "+01:00", "Europe", "../UTC")
  expect Desk(name) fails Problem.unknown_zone(_)
}

test "an address comes before its exact domain, and of two for the same people the last counts" {
  zones: List<Text> = [
    "Ann@X.example=Asia/Tokyo",
    "ann@x.EXAMPLE=Europe/Paris",
    "@x.example=Asia/Dubai",
    "@X.Example=Europe/Rome",
    "list+a=b@x.example=Asia/Seoul",
    "Ülo@y.example=Europe/Tallinn",
    "Asia/Baku",
    "UTC",
  ]
  given = Desk("UTC", zones)
  expect given.others?.name == "UTC"
  expect given.zone_for("ANN@x.example")?.name == "Europe/Paris"
  expect given.zone_for(each("joann@x.example", "bo@X.EXAMPLE"))?.name == "Europe/Rome"
  expect given.zone_for("list+a=b@x.example")?.name == "Asia/Seoul"
  expect given.zone_for("üLO@y.example")?.name == "Europe/Tallinn"
  expect given.zone_for(each("", "ann@mail.x.example", "ann@ax.example", "ann@x.example.net"))
    is none
}

fn on_london_clock(email: Str, zones: [Text] = []) -> Text {
  from_history(email, labels.built_in, Desk("Europe/London", zones), its => report.write(its, true))
}

// Returns the heading of the oldest message and the line below it, on London's clock.
fn oldest_in_london(text: Str) -> Text { on_london_clock(text).lines()[2..4].join("\n") }

const zoneless = "From: a@x\nSent: 4 June 2026 09:00\n\nHi"

test "a time that no message in the history forwards is in the desk's zone" {
  above =
    each("", "\n", "--- Forwarded message ---\n", "MIME-Version: 1.0\n", "MIME-Version: 1.0\n\n")
  expect oldest_in_london(above + zoneless).starts_with(
    "[1] 2026-06-04 09:00 +01:00 ?  a@x\n    ? the time zone is assumed to be Europe/London: "
  )
}

test "text outside the first header is a forwarder, whose zone isn't known" {
  email = each("Help\n{zoneless}", "{zoneless.lines().map(line => "> {line}\n").join("")}Help")
  expect oldest_in_london(email)
    .starts_with("[1] 2026-06-04 09:00 (as written) ?  a@x\n    ? the time zone isn't known: ")
}

test "a forwarder lends its offset only if its time is certain, and nothing forwards it" {
  (above, date, is_lent) = each(
    ("", "5 June 2026 9:00:00 +0530", true),
    ("MIME-Version: 1.0\n", "5 June 2026 9:00:00 +0530", true),
    ("Help\n", "5 June 2026 9:00:00 +0530", false),
    ("", "5 June 2026 9:00:00 +0530 or so", false),
    ("", "5 June 2026 9:00:00", false),
  )

  expected = if is_lent {
    "[1] 2026-06-04 04:30 +01:00 ?  a@x\n    ? the time zone is assumed to be +05:30: "
  } else {
    "[1] 2026-06-04 09:00 (as written) ?  a@x\n    ? the time zone of b@x isn't known: "
  }

  expect oldest_in_london("{above}From: b@x\nDate: {date}\n\n{zoneless}").starts_with(expected)
}

test "a time that the clocks skip or show twice takes no zone, and keeps its doubts" {
  date = "{each("29 March", "25 October")} 2026 {each("01:00", "01:59:59", "01:30:00 BST")}"
  expect oldest_in_london("From: a@x\nSent: {date}\n\nHi")
    .ends_with(" (as written) ?  a@x\n    ? the time zone isn't known: \"{date}\"")
}

test "the other doubts stay around an assumed zone" {
  doubts = [
    "the day and the month could be the other way round",
    "the time zone is assumed to be Europe/London",
    "part of the date isn't understood",
    "it could be the date of a trip, and not of the message",
  ]
  expect oldest_in_london("From: a@x\nFlight: AZ1\nDate: 05/06/2026 09:00:00 BST\n\nHi")
    .starts_with("[1] 2026-06-05 09:00 +01:00 ?  a@x\n    ? {doubts.join("; ")}: ")
}

// Returns the lines between the heading and the text of a message with the date `inner`, which is
// forwarded by one with the date `outer`.
fn notes_on(inner: Str, outer: Str) -> Text {
  text = "From: a@x\nSent: {outer}\n\nouter\n\nFrom: b@x\nSent: {inner}\n\ninner"
  output = on_london_clock(text)
  (output.cut_text("  b@x\n").1 else panic("it has a heading")).cut_text("    | ").0
}

const seems_later = "    ? it seems to be later than the message that forwards it\n"

test "a time seems later only from the next minute, and by its moment" {
  expect notes_on("4 March 2026 19:40:59 +0000", "4 March 2026 19:40") == ""
  expect notes_on("4 March 2026 19:41:00 +0000", "4 March 2026 19:40:59") == seems_later

  // The desk's clock goes back between these two.
  (first, second) = ("25 October 2026 01:50:00 +0100", "25 October 2026 01:10:00 +0000")
  expect notes_on(first, "{second} or so") == ""
  expect notes_on(second, "{first} or so") == seems_later
}

test "a time has one flag at most, below its original, and none against an unconverted time" {
  (inner, original) = ("4 March 2026 19:00:00 -0500", "    = 2026-03-04 19:00 -05:00\n")
  expect notes_on(inner, "4 March 2026 20:00") == original + seems_later
  expect notes_on(inner, "4 March 2026 20:00:00 +0000")
    == original + "    ? it's dated later than a message that forwards it\n"
  expect notes_on(inner, each("3 March 2026", "26 October 2025 01:30", "soon")) == original
}

// Times in June 2026. `minute` is the written clock, counted from the start of the 4th, and
// `offset` is the written one.
table Stamp   | written: Str                       | minute: Int? = none | offset: Int? = none | is_certain: Bool = false {
  early       | "4 June 2026 02:00"                | 120
  noon        | "4 June 2026 12:00"                | 720
  late        | "4 June 2026 23:30"                | 1410
  in_delhi    | "4 June 2026 16:30:30 +0530"       | 990                 | 330                 | true
  in_lima     | "4 June 2026 15:00:00 -0500"       | 900                 | -300                | true
  partly_read | "4 June 2026 09:00:00 +0200 or so" | 540                 | 120
  no_clock    | "4 June 2026"
}

// `ahead` is the June offset of the zone that the test below gives for this sender.
table Person | written: Str          | ahead: Int? = none {
  by_address | "Ann <ANN@x.example>" | 540
  by_name    | "Ann"                 | 540
  by_domain  | "bo@X.example"        | -240
  elsewhere  | "cy@sub.x.example"
  no_address | "Di"
}

// Returns a message's minute in UTC, by the four rules on whose clock it's written in.
fn modelled_minute(
  drawn: [(Closed, Stamp, Person)],
  forwarders: [List<Int>],
  at: Int,
  others: Int?,
) -> Int? {
  stamp = drawn[at].1
  minute = try stamp.minute
  if stamp.offset is some(offset) { return minute - offset }
  outer = forwarders[at].last() else return minute - 60
  (_, its, person) = drawn[outer]
  has_address = person != :by_name or drawn.any(each => each.2 == :by_address)
  if has_address and person.ahead is some(ahead) { return minute - ahead }
  if its.is_certain and forwarders[outer].is_empty() { return minute - (try its.offset) }
  minute - (try others)
}

test "the times, flags and order on the desk's clock are those of a plain model" (
  drawn: List<(Closed, Stamp, Person)>,
  has_others: Bool,
) {
  NestedChain { email, forwarders } = nested_chain(drawn.map(((closed, stamp, person)) => {
    (closed, "From: {person.written}\nSent: {stamp.written}")
  }))

  var zones: List<Text> = ["ann@x.example=Asia/Tokyo", "@x.example=America/New_York"]
  if has_others { zones.push("Europe/Athens") }
  others: Int? = if has_others { 180 } else { none }
  minutes = List.filled_by(drawn.size, at => modelled_minute(drawn, forwarders, at, others))

  output = on_london_clock(email, zones)
  blocks = output.split_text("\n\n").map(block => "{block}").filter(block => block.starts_with("["))
  order = order_in(output)
  expect order.sorted() == List.filled_by(drawn.size, at => at) and blocks.size == drawn.size

  // These are later than a certain time of a message that they're nested in.
  is_late = List.filled_by(drawn.size, at => forwarders[at].any(outer => {
    drawn[outer].1.is_certain and is_after(minutes[at], minutes[outer])
  }))

  for position, at in order {
    stamp = drawn[at].1
    is_contradicted = stamp.is_certain and is_late[at]
    is_suspect = not is_contradicted
      and forwarders[at].last() is some(outer)
      and is_after(minutes[at], minutes[outer])
    shown = match (minutes[at], stamp.minute) {
      (some(minute), _) => "{june_clock(minute + 60)} +01:00"
      (none, some(minute)) => "{june_clock(minute)} (as written)"
      (none, none) => "2026-06-04 (as written)"
    }

    mark = if stamp.is_certain and not is_contradicted and not is_suspect { "" } else { " ?" }
    expect blocks[position].starts_with("[{position + 1}] {shown}{mark}  ")
    expect blocks[position].contains(seems_later) == is_suspect
    expect blocks[position].contains("    = ") == stamp.is_certain
    expect blocks[position].contains("is assumed")
      == (stamp.offset is none and minutes[at] is not none)

    for earlier in order[..position] {
      expect is_contradicted or not forwarders[at].has(earlier)

      // The moments decide, unless the nesting moves one message up or the other down.
      may_be_moved = is_late[earlier] or forwarders.any(outers => outers.has(at))
      expect may_be_moved or not is_after(minutes[earlier], minutes[at])
    }
  }
}

fn is_after(one: Int?, other: Int?) -> Bool { one is some(a) and other is some(b) and a > b }

// Shows a minute that's counted from the start of 4 June.
fn june_clock(minute: Int) -> Text {
  (day, rest) = (4 + minute.floor_div(1440), minute.floor_mod(1440))
  "2026-06-0{day} {(rest / 60).zero_pad(2)}:{(rest % 60).zero_pad(2)}"
}

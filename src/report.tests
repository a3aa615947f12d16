import ./helpers { Closed, NestedChain, nested_chain, order_in, printed }

// A date as it's written and as it's shown. `utc` is a certain one's hour and minute, counted from
// the start of 13 May.
table When   | written: Str                 | shown: Str                | utc: Int? = none {
  tokyo      | "14 May 2026 07:00 +0900"    | "2026-05-14 07:00 +09:00" | 2200
  delhi      | "14 May 2026 03:29 +0530"    | "2026-05-14 03:29 +05:30" | 2159
  st_johns   | "May 13, 2026 7:31 PM -0230" | "2026-05-13 19:31 -02:30" | 2201
  munich     | "14.05.2026 00:00 MESZ"      | "2026-05-14 00:00 +02:00" | 2200
  far_future | "1 Jan 9999 00:00 UTC"       | "9999-01-01 00:00 +00:00" | 99_999
  long_ago   | "31 Dec 1969 23:59 -0100"    | "1969-12-31 23:59 -01:00" | -99_999
  no_zone    | "15 May 2026 09:00"          | "2026-05-15 09:00"
  vague_zone | "12 May 2026 09:00 IST"      | "2026-05-12 09:00"
  no_clock   | "13 May 2026"                | "2026-05-13"
  unreadable | "last night"                 | "unknown time"
  missing    | ""                           | "unknown time"
}

table Who   | written: Str | shown: Str {
  addressed | "Ann <a@x>"  | "Ann <a@x>"
  named     | "Bo"         | "Bo ?"
  missing   | ""           | "unknown sender ?"
}

test "the printed order and marks are those of the email" (drawn: List<(Closed, When, Who)>) {
  NestedChain { email, forwarders } = nested_chain(drawn.map(((closed, when, who)) => {
    (closed, "Subject: Hi\nDate: {when.written}\nFrom: {who.written}")
  }))

  shown = printed(email)
  headings = shown.lines().filter(line => line.starts_with("["))
  order = order_in(shown)
  expect order.sorted() == List.filled_by(drawn.size, at => at) and headings.size == drawn.size

  for position, at in order {
    (_, when, who) = drawn[at]
    is_contradicted = forwarders[at].any(outer => is_later(when, drawn[outer].1))
    mark = if when.utc is none or is_contradicted { " ?" } else { "" }
    expect headings[position] == "[{position + 1}] {when.shown}{mark}  {who.shown}"
    for earlier in order[..position] {
      expect not is_later(drawn[earlier].1, when)
      expect is_contradicted or not forwarders[at].has(earlier)
    }
  }
}

fn is_later(one: When, other: When) -> Bool {
  one.utc is some(a) and other.utc is some(b) and a > b
}

test "a guessed day, year or address is marked" {
  known = "From: Ann <a@x>\nDate: 13 May 2026 9:00 +0000\n\nTwo\n"
  date = each("05/06/2026", "6 May")
  expect printed("{known}From: Ann\nSent: {date} 9:00 +0000\n\nOne")
    .contains("[1] 2026-05-06 09:00 +00:00 ?  Ann <a@x> ?\n")
}

test "a guessed sender is marked in the list of removed material too" {
  first = each("Ann <a@x>", "Ann")
  email = "From: Ann <a@x>\nTo: b@x\n\nThree\n\nFrom: {first}\nTo: b@x\n\nTwo\nAnn\nTel 1\n\n"
  expect printed("{email}From: Ann\nTo: b@x\n\nOne\nAnn\nTel 1")
    .ends_with("Signature or footer of Ann <a@x> ? (lines 10-11, 17-18)\n    | Ann\n    | Tel 1\n")
}

test "every removed line's text is listed, under its own sender" {
  email = ["a", "b", "a", "b"].map(
    who => "From: {who}@x\nTo: c@x\nX-Mailer: {who}\n\nTEXT\n\n--\nBy {who}\n"
  )
  text = List.filled_by(email.size, at => email[at].replace("TEXT", "{at}")).join("")
  (_, removed) = printed(text).cut_text("Removed: ")
  expect removed == """
    12 lines of text and 8 blank lines.

    Technical headers (lines 3, 11, 19, 27)
        | X-Mailer: a
        | X-Mailer: b

    Signature or footer of a@x (lines 7-8, 23-24)
        | --
        | By a

    Signature or footer of b@x (lines 15-16, 31-32)
        | --
        | By b

    """
}

test "every field of a header is shown" {
  expect printed("From: a@x\nAn: b@x\nKopie: c@x\nBetreff: Hi\nAnlage: d.pdf\n\nHello")
    .contains("    To: b@x\n    Cc: c@x\n    Subject: Hi\n    Anlage: d.pdf\n    | Hello\n")
}

import codec
import ./helpers { printed }

fn decoded(bytes: [u8]) -> Source { decode(bytes, labels.built_in) }

test "pasted text is taken as it is" {
  source = decoded("From: a@x\r\nSubject: 1=3D1\r\n\r\nHi")
  expect source.lines == ["From: a@x", "Subject: 1=3D1", "", "Hi"]
  expect source.mails == [Mail { start: 0, body_start: 0, end: 4, entries: [], outer: none }]
}

test "pasted text may be in another encoding" {
  expect decoded([0x47, 0xfc]).lines == ["Gü"]
  expect decoded([0xff, 0xfe, 0x47, 0, 0xfc, 0]).lines == ["Gü"]
  expect decoded("\u{feff}Gü").lines == ["Gü"]
  expect decoded("%PDF\u{0}") fails NotText {}
}

test "a saved email is decoded" {
  source = decoded("""
    From - Tue Mar  3 10:00:00 2026
    From: =?iso-8859-1?Q?J=FCrg?=
     <j@x>
    From: other@x
    Content-Type: text/plain; charset=iso-8859-1
    Content-Transfer-Encoding: quoted-printable

    Gr=FC=
    =DFe
    """)
  entries = source.mails[0].entries
  expect entries[0] == Entry { field: :from, label: "From", value: "Jürg <j@x>", start: 1, end: 3 }
  expect entries.map(entry => entry.field) == [:from, :other, :technical, :technical]
  expect source.lines[source.mails[0].body_start..] == ["Grüße"]
  expect source.damage.is_empty()
}

const with_attachments = """
  From: a@x
  Content-Type: multipart/mixed; boundary=B

  --B

  See these.
  --B
  Content-Type: application/pdf; name=ticket.pdf

  %PDF
  --B
  Content-Type: message/rfc822

  From: b@x

  First
  --B
  Content-Type: application/octet-stream; name=second.eml
  Content-Transfer-Encoding: base64

  RnJvbTogY0B4CgpTZWNvbmQ=
  --B--
  """

test "files are named, and attached emails are read" {
  source = decoded(with_attachments)
  expect source.mails.map(mail => source.lines[mail.body_start..mail.end].join("/"))
    == ["See these.", "First", "Second"]
  expect fields.value_of(source.mails[0].entries, :other) == "ticket.pdf"
  expect source.mails.map(mail => mail.outer) == [none, 0, 0]
  expect source.damage.is_empty()
}

test "damage is reported, and the text that's left is kept" {
  (good, bad) = each(("--B--", ""), ("boundary=B", "boundary=C"), ("RnJv", "Rn!Jv"))
  source = decoded(with_attachments.replace(good, bad))
  expect source.damage.size == 1
  expect source.lines.has("See these.")
}

test "emails that are attached too deeply are reported" {
  wrapper = each("Content-Type: message/rfc822\n\n", "Content-Type: a/b; name=c.eml\n\n")
  expect decoded("{wrapper.repeat(50)}\nHi").lines.has("Hi")
  expect decoded("{wrapper.repeat(300)}\nHi").damage.size == 1
}

test "HTML is read if there's no plain version" {
  html = "Content-Type: text/html\n\n<p>In <b>HTML</b>"
  both = "Content-Type: multipart/alternative; boundary=B\n\n--B\n\nPlain\n--B\n{html}\n--B--"
  expect decoded(html).lines.last() == "In HTML"
  expect decoded(both).lines.last() == "Plain"
}

test "HTML is read if the plain version is blank" {
  plain = "Content-Type: text/plain\n\n{each("", " \r\n", "\u{a0}")}"
  html = "Content-Type: text/html\n\n<p>In HTML"
  both = "Content-Type: multipart/alternative; boundary=B\n\n--B\n{plain}\n--B\n{html}\n--B--"
  expect decoded(both).lines.last() == "In HTML"
}

test "text outside a multipart's boundaries is kept" {
  source = decoded("Content-Type: multipart/mixed; boundary=B\n\nAbove\n--B\n\nIn\n--B--\nBelow\n")
  expect source.lines[2..] == ["Above", "In", "Below"] and source.mails[0].body_start == 3
  expect source.mails[0].entries.last()?.field == :technical
  expect decoded("Content-Type: multipart/mixed; boundary=B\n\nAbove\n--B--\nBelow\n").lines
      .filter(line => line is "Above" | "Below")
    == ["Above", "Below"]
}

test "text in an unknown charset is guessed, and reported if some is lost" {
  guessed = decoded(concat(["Content-Type: text/plain\n\nG", [0xfc]]))
  expect guessed.lines.last() == "Gü" and guessed.damage.is_empty()
  lossy = decoded(concat(["Content-Type: text/plain; charset=utf-8\n\nG", [0xfc], "ate"]))
  expect lossy.lines.last() == "G\u{fffd}ate" and lossy.damage.size == 1
}

type Encoding = none_at_all | base64 | quoted_printable

// A part of a saved email.
type Shape =
  | plain(Encoding)
  | in_html(Encoding)
  | both_versions(is_plain_blank: Bool)
  | file
  | unnamed_file
  | mixed(Shape, List<Shape>, has_margins: Bool)
  | related(Encoding)
  | attached(Shape)
  | attached_as_file(Shape)

// Writes an email in which each piece of text is a different word. `words` has those that have to
// be read.
type Composer { words: List<Text> = [], boundaries: Int = 0 }

fn Composer.word(edit self) -> Text {
  @words.push("w{@words.size}é")
  @words[@words.size - 1]
}

fn leaf(kind: Str, encoding: Encoding, text: Str) -> Text {
  (name, body) = match encoding {
    :none_at_all => ("8bit", "{text}")
    :base64 => ("base64", codec.base64(text))
    :quoted_printable => ("quoted-printable", text.replace("é", "=C3=\n=A9"))
  }

  "Content-Type: {kind}; charset=utf-8\nContent-Transfer-Encoding: {name}\n\n{body}"
}

fn Composer.multipart(edit self, kind: Str, parts: [Text], has_margins: Bool = false) -> Text {
  @boundaries += 1
  boundary = "B{@boundaries}B"
  (above, below) = if has_margins { ("{@word()}\n", "\n{@word()}") } else { ("", "") }
  inside = parts.map(part => "--{boundary}\n{part}\n").join("")
  "Content-Type: multipart/{kind}; boundary={boundary}\n\n{above}{inside}--{boundary}--{below}"
}

fn Composer.part(edit self, shape: Shape) -> Text {
  match shape {
    :plain(encoding) => leaf("text/plain", encoding, "{@word()}\n\n> {@word()}")
    :in_html(encoding) => leaf("text/html", encoding, "<p>{@word()}<br>{@word()}")
    :both_versions(is_plain_blank) => {
      word = @word()
      plain = leaf("text/plain", :none_at_all, if is_plain_blank { "" } else { word })
      @multipart("alternative", [plain, leaf("text/html", :none_at_all, "<b>{word}")])
    }
    :file => "Content-Type: application/pdf; name=\"{@word()}.pdf\"\n\n%PDF"
    :unnamed_file => "Content-Type: image/png\n\nPNG"
    :mixed(first, others, has_margins) => {
      var parts: List<Text> = [@part(first)]
      for other in others { parts.push(@part(other)) }
      @multipart("mixed", parts, has_margins)
    }
    :related(encoding) => {
      parts = [@part(:in_html(encoding)), @part(:unnamed_file)]
      @multipart("related", parts)
    }
    :attached(inner) => "Content-Type: message/rfc822\n\n{@mail(inner)}"
    :attached_as_file(inner) => leaf("a/b; name=mail.eml", :base64, @mail(inner))
  }
}

fn Composer.mail(edit self, shape: Shape) -> Text {
  "From: {@word()} <a@x>\nX-Note: {@word()}\nSubject:\n {@word()}\n{@part(shape)}"
}

test "every word of a saved email is decoded, and printed" (shape: Shape, has_returns: Bool) {
  var composer = Composer {}
  email = composer.mail(shape).replace("\n", if has_returns { "\r\n" } else { "\n" })
  source = decoded(email)
  expect source.damage.is_empty()
  text = source.lines.join("\n")
  shown = printed(email)
  for word in composer.words { expect text.contains(word) and shown.contains(word) }
}

test "text that's cut off in a character is still read as UTF-8" {
  expect decoded("Envoyé : 3 févr.\nGrüße é".bytes.first_items(28)).lines[0] == "Envoyé : 3 févr."
}

test "a stray byte spoils nothing around it" {
  (above, below) = ("От: Jürg", "件名 été")
  header = each("", "Content-Type: text/plain\n\n", "Content-Type: text/html\n\n")
  text = decoded(concat([header, above, [u8(each(0x80..=0xff))], below])).lines.last() else ""
  expect text.starts_with(above) and text.ends_with(below)
}

test "Windows-1252 is still read as that, even where two bytes look like UTF-8" {
  expect decoded([0x47, 0xfc, 0xe9, 0x20, 0xc9, 0xbb]).lines == ["Güé É»"]
}

const mailbox_line = "From a@x Tue Mar  3 10:00:00 2026\n"

test "a mailbox file's second email is read" {
  first = "From: a@x\nContent-Type: {each("application/pdf", "text/html", "text/plain")}\n\nOne\n\n"
  second = "From: b@x\nContent-Transfer-Encoding: base64\n\nVHdv\n"
  source = decoded("{mailbox_line}{first}{mailbox_line}{second}")
  expect source.lines.last() == "Two" and source.mails.map(mail => mail.outer) == [none, none]
}

test "each email of a mailbox file is read as it is alone" (
  shapes: List<Shape>,
  has_returns: Bool,
) {
  var composer = Composer {}, emails = List<Text>()
  for shape in shapes {
    email = "{mailbox_line}{composer.mail(shape)}\n\n"
    emails.push(email.replace("\n", if has_returns { "\r\n" } else { "\n" }))
  }

  whole = decoded(emails.join(""))
  expect whole.lines == emails.flat_map(email => decoded(email).lines) and whole.damage.is_empty()
  expect whole.mails.count(mail => mail.outer is none) == max(emails.size, 1)
}

test "a line that begins with From doesn't end an email" {
  below = each("From here we walk.\n", "From Paris\nTo: Rome\n", "From Ann:\nFrom: b@x\nTo: c@x\n")
  expect decoded("{mailbox_line}From: a@x\nReceived: x\n\nOne\n\n{below}").mails.size == 1
}

test "parts after a closing boundary are shown, and the warning says so" {
  source =
    decoded("Content-Type: multipart/mixed; boundary=B\n\n--B\n\nOne\n--B--\n--B\n\nTwo\n--B--")
  expect source.lines.has("Two")
  expect source.damage
    == ["a message has more parts after its closing boundary, which are shown undecoded"]
}

// The line that begins an email, as programs write it.
table Postmark | text: Str {
  usual        | "From a@x Tue Mar  3 10:00:00 2026"
  thunderbird  | "From - Tue Mar 03 10:00:00 2026"
  daemon       | "From MAILER-DAEMON Fri Jul  8 12:08 2011"
  gmail        | "From 1234@xxx Wed Mar 04 23:40:00 +0000 2026"
  archive      | "From a at x.example  Sun Dec 13 01:02:03 2026"
  mail_date    | "From a@x Wed, 4 Mar 2026 23:40:00 +0000"
  undated      | "From a@x"
}

table Written | text: Str {
  from        | "From: Ann <a@x>"
  date        | "Date: Wed, 4 Mar 2026 23:40:00 +0000"
  subject     | "Subject: Hi"
  unlisted    | "Status: RO"
  id          | "Message-ID: <1@x>"
}

test "a mailbox file's emails are side by side, whatever fields they have" (
  drawn: List<(Postmark, Written, List<Written>)>,
  has_returns: Bool,
) {
  var file = ""
  for at, (postmark, first, others) in drawn {
    fields = ([first] + others).map(field => field.text)
    file.add("{postmark.text}\n{fields.join("\n")}\n\nText {at}\n\n")
  }

  source = decoded(file.replace("\n", if has_returns { "\r\n" } else { "\n" }))
  expect source.mails.size == max(drawn.size, 1) and source.damage.is_empty()
  for at in 0..drawn.size {
    mail = source.mails[at]
    expect mail.outer is none and source.lines[mail.body_start] == "Text {at}"
  }
}

test "it takes a mailbox's own line, directly above a header, to begin an email" {
  text = each(
    "From Lisbon Tue 3 March 2026 10:15\nTo: Rome\nDate: 3 May",
    "From a@x I have heard this:\nFrom: a@x\nSubject: Hi",
    "{mailbox_line}\nFrom: a@x\nSubject: Hi",
    "{mailbox_line}Hello there\nFrom: a@x\nSubject: Hi",
    "{mailbox_line} Hello\nFrom: a@x\nSubject: Hi",
  )
  expect decoded(text).mails[0].entries.is_empty()
  expect decoded("{mailbox_line}From: b@x\n\nOne\n\n{text}").mails.size == 1
}

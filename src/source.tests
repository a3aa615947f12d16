fn decoded(bytes: [u8]) -> Source { decode(bytes, labels.built_in) }

test "pasted text is taken as it is" {
  source = decoded("From: a@x\r\nSubject: 1=3D1\r\n\r\nHi")
  expect source.lines == ["From: a@x", "Subject: 1=3D1", "", "Hi"]
  expect source.mails == [Mail { start: 0, body_start: 0, end: 4, entries: [], outer: none }]
}

test "pasted text may be in another encoding" {
  expect decoded([0x47, 0xfc]).lines == ["Gü"]
  expect decoded([0xff, 0xfe, 0x47, 0, 0xfc, 0]).lines == ["Gü"]
  expect decoded("\u{feff}Gü").lines == ["Gü"]
  expect decoded("%PDF\u{0}") fails NotText {}
}

test "a saved email is decoded" {
  source = decoded("""
    From - Tue Mar  3 10:00:00 2026
    From: =?iso-8859-1?Q?J=FCrg?=
     <j@x>
    From: other@x
    Content-Type: text/plain; charset=iso-8859-1
    Content-Transfer-Encoding: quoted-printable

    Gr=FC=
    =DFe
    """)
  entries = source.mails[0].entries
  expect entries[0] == Entry { field: :from, label: "From", value: "Jürg <j@x>", start: 1, end: 3 }
  expect entries.map(entry => entry.field) == [:from, :other, :technical, :technical]
  expect source.lines[source.mails[0].body_start..] == ["Grüße"]
  expect source.damage.is_empty()
}

const with_attachments = """
  From: a@x
  Content-Type: multipart/mixed; boundary=B

  --B

  See these.
  --B
  Content-Type: application/pdf; name=ticket.pdf

  %PDF
  --B
  Content-Type: message/rfc822

  From: b@x

  First
  --B
  Content-Type: application/octet-stream; name=second.eml
  Content-Transfer-Encoding: base64

  RnJvbTogY0B4CgpTZWNvbmQ=
  --B--
  """

test "files are named, and attached emails are read" {
  source = decoded(with_attachments)
  expect source.mails.map(mail => source.lines[mail.body_start..mail.end].join("/"))
    == ["See these.", "First", "Second"]
  expect headers.value_of(source.mails[0].entries, :other) == "ticket.pdf"
  expect source.mails.map(mail => mail.outer) == [none, 0, 0]
  expect source.damage.is_empty()
}

test "damage is reported, and the text that's left is kept" {
  (good, bad) = each(("--B--", ""), ("boundary=B", "boundary=C"), ("RnJv", "Rn!Jv"))
  source = decoded(with_attachments.replace(good, bad))
  expect source.damage.size == 1
  expect source.lines.has("See these.")
}

test "emails that are attached too deeply are reported" {
  wrapper = each("Content-Type: message/rfc822\n\n", "Content-Type: a/b; name=c.eml\n\n")
  expect decoded("{wrapper.repeat(50)}\nHi").lines.has("Hi")
  expect decoded("{wrapper.repeat(300)}\nHi").damage.size == 1
}

test "HTML is read if there's no plain version" {
  html = "Content-Type: text/html\n\n<p>In <b>HTML</b>"
  both = "Content-Type: multipart/alternative; boundary=B\n\n--B\n\nPlain\n--B\n{html}\n--B--"
  expect decoded(html).lines.last() == "In HTML"
  expect decoded(both).lines.last() == "Plain"
}

import ./senders

fn found(text: Str) -> Header? {
  header_at(text.lines().map(raw => Line(raw)), 0, labels.built_in)
}

fn shown(text: Str) -> Text {
  header = found(text) else return "no header"
  sender = senders.read(header.entries[0].value)
  "{header.entries[1].value} / {sender.name} / {sender.address}"
}

test "the line above a reply, in each language" {
  for (pattern, date) in [
    ("On DATE Ann <a@b> wrote:", "Tue, Mar 3, 2026 at 3:15 PM"),
    ("On DATE, Ann <a@b> wrote:", "3 Mar 2026, at 10:15"),
    ("Ann <a@b> wrote on DATE:", "03/04/2026 10:15:00"),
    ("Am DATE schrieb Ann <a@b>:", "Di., 3. März 2026 um 10:15 Uhr"),
    ("Ann <a@b> schrieb am DATE:", "03.03.26 10:15"),
    ("Le DATE, Ann <a@b> a écrit\u{a0}:", "mar. 3 mars 2026 à 10:15"),
    ("El DATE, Ann (<a@b>) escribió:", "mar, 3 mar 2026 a las 10:15"),
    ("Il DATE Ann <a@b> ha scritto:", "giorno mar 3 mar 2026 alle ore 10:15"),
    ("Em DATE, Ann <a@b> escreveu:", "ter., 3 de mar. de 2026 às 10:15"),
    ("Op DATE heeft Ann <a@b> het volgende geschreven:", "3 mrt 2026 om 10:15"),
    ("DATE, Ann <a@b>:", "вт, 3 мар. 2026 г. в 10:15"),
    ("DATE、Ann <a@b>のメール:", "2026/03/03 10:15"),
    ("Ann <a@b> 于DATE写道：", "2026年3月3日周二 10:15"),
  ] {
    expect shown("{pattern.replace("DATE", date)}\n\n> Hi") == "{date} / Ann / a@b"
  }
}

test "it may wrap at any space" {
  words = "On Tue, Mar 3, 2026 at 3:15 PM Ann Lee < a@b> wrote:".words().list()
  at = each(1..words.size)
  expect shown("{words[..at].join(" ")}\n{words[at..].join(" ")}\n> Hi")
    == "Tue, Mar 3, 2026 at 3:15 PM / Ann Lee / a@b"
}

test "one of the address, the date and the quote may be missing" {
  expect shown("On 3/3/26 10:15, Ann wrote:\n> Hi") == "3/3/26 10:15 / Ann / "
  expect shown("On Monday, Ann <a@b> wrote:\n> Hi") == "Monday / Ann / a@b"
  expect shown("Ann <a@b> wrote:\n> Hi") == " / Ann / a@b"
  expect found("On 3 May 2026, Ann <a@b> wrote:\nHi")?.end == 1
}

test "a sentence isn't a header" {
  text = each(
    "On 3 May 2026 the hotel wrote:\nNo rooms.",
    "On 3 May 2026 I asked them at a@b for a room and they wrote:\n> No rooms.",
    "Flights on 3 May 2026 10:15, ask a@b:\nLH123",
    "On Monday I fly.\nOn 3 May 2026, Ann <a@b> wrote:\n> Hi",
    "See below.\nAnn <a@b> wrote:\n> Hi",
  )
  expect found(text) is none
}

test "a date doesn't run on into its sender" {
  expect shown("On 3 March, Jan Smit <j@x> wrote:\n> Hi") == "3 March / Jan Smit / j@x"
  expect shown("On Mar 3, at 10:15, Ann <ann1984@x> wrote:\n> Hi")
    == "Mar 3, at 10:15 / Ann / ann1984@x"
}

test "a reply line gives back its date and its sender, however alike they look" {
  date = each("Monday", "3 March", "Mar 3", "Mar 3, at 10:15", "3 May 2026", "mar. 3 févr. 9:00")
  name = each("", "Ann", "Jan Smit", "May 12 Tours", "Hotel 1898")
  address = each("a@x", "jan12@x", "ann1984@x", "desk.10.30@x", "1984@x")
  sender = if name == "" { address } else { "{name} <{address}>" }

  // This one does hold a date, and no other.
  if (date, name) == ("Monday", "May 12 Tours") { return }
  expect shown("On {date}, {sender} wrote:\n> Hi") == "{date} / {name} / {address}"
}

test "a sentence that has a date and an address isn't a header" {
  text = each(
    "Please rebook my flight of 3 May 2026 10:15 CET, see this from desk@hotel.example:",
    "3 May 2026 10:15 CET. This is from desk@hotel.example:",
    "On 3 May 2026 10:15 CET my flight left without me, and this is what <a@b> wrote:",
    "On 5 May I fly to Rome.\nAnn <a@b> wrote:",
    "On arrival, I need a wheelchair.\nAnn <a@b> wrote:",
  )
  expect found("{text}\n> No rooms.") is none
}

test "a long name isn't taken for a sentence" {
  name = each(
    "Service client de la compagnie",
    "Prof. dr. Jan de Vries",
    "Hotel de St. Germain",
    "Smith and Sons Corp.",
    "Rex on behalf of the front desk",
  )
  expect shown(each("On 3 May 2026, {name} <a@b> wrote:\n> Hi", "3 May 2026, {name} <a@b>:\n> Hi"))
    == "3 May 2026 / {name} / a@b"
}

expect shown("3 марта 2026, 10:15 +03:00 от a@b:\n> Hi").ends_with(" / a@b")

expect shown("On 3 May 2026, 3:15 p.m.\nAnn <a@b> wrote:\n> Hi")
  == "3 May 2026, 3:15 p.m. / Ann / a@b"

expect shown("On 3 May 2026 9:00 Rex Inc.\n<a@b> wrote:\n> Hi")
  == "3 May 2026 9:00 / Rex Inc. / a@b"

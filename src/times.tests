import ./helpers { printed }
import ./tokens

fn settled_texts(texts: [Str]) -> List<Time> {
  settle(texts.map(text => {
    if dates.read(text, labels.built_in) is some(written) {
      Given.written(written, false)
    } else {
      Given.unreadable
    }
  }))
}

fn shown(texts: [Str]) -> List<Text> {
  settled_texts(texts)
    .map(each => "{each.shown()} {each.doubts.map(doubt => doubt.name)}".replace("\"", ""))
}

test "only a whole date with a clock and a zone is certain" {
  expect shown(["3 May 2026 9:05 -0330", "3 May 2026 9:05", "3 May 2026", "soon"]) == [
    "2026-05-03 09:05 -03:30 []",
    "2026-05-03 09:05 [no_zone]",
    "2026-05-03 [no_clock]",
    "unknown time [unreadable]",
  ]
}

test "one instant is the same in every zone" {
  found = settled_texts(["2 Jan 1970 9:00 +0900", "1 Jan 1970 20:30 -0330"])
  expect found.all(each => each.seconds() == 86_400)
}

test "a date with two readings takes the one closest to its nearest neighbor" {
  found = shown(["5 Mar 2026", "03/04/2026 9:00 +0000", "x", "03/04/2026 9:00", "5 Apr 2026"])
  expect found[1] == "2026-03-04 09:00 +00:00 [day_or_month]"
  expect found[3] == "2026-04-03 09:00 [day_or_month, no_zone]"
}

test "if every date has two readings, they're kept close together" {
  expect shown(["03/05/26", "03/04/26"])[1].starts_with("2026-03-04")
  expect shown(["05/04/26", "03/04/26"])[1].starts_with("2026-04-03")
}

test "a missing year comes from a neighbor, even across New Year" {
  expect shown(["1 Jan 2027", "Dec 31, 23:50"])[1] == "2026-12-31 23:50 [no_year, no_zone]"
  expect shown(["Dec 31, 23:50"]) == ["unknown time [unreadable]"]
}

test "a remark after a date with no year is no second doubt" {
  expect shown(["1 Jan 2027", "2 Jan 9:00:00 +0100 (Rome Time)"])[1].ends_with(" [no_year]")
}

test "a date in numbers is only certain if its header's language says how to read it" {
  (header, time) = each(
    ("Von: a@x\nDatum: DATE", "2026-04-03 09:00 +00:00"),
    ("Am DATE schrieb a@x:", "2026-04-03 09:00 +00:00"),
    ("From: a@x\nDate: DATE", "2026-04-03 09:00 +00:00 ?"),
    ("On DATE, a@x wrote:", "2026-04-03 09:00 +00:00 ?"),
  )
  expect printed("{header.replace("DATE", "03/04/2026 9:00 +0000")}\n\nHi")
    .contains("[1] {time}  a@x\n")
}

test "a time that's only partly understood is marked" {
  date = each(
    "3 Jul 2026 10h15-11h30",
    "3 Jul 2026 10:15 GMT–5",
    "3 Jul 2026 10:15 UTC+5.5",
    "July 3-14 2026 10:15 +0000",
    "3 Jul 2026 10:15 +0100, flight cancelled",
    "after the flight of 3 Jul 2026 10:15 +0100",
  )
  report = printed("From: a@x\nSent: {date}\n\nHi")
  expect report.contains(" ?  a@x\n") and report.contains(date)
}

test "the start of a sender's name isn't a zone" {
  name = each("Z Hotels", "MSK Travel", "+1 555 0100")
  expect printed("On Tue, Mar 3, 2026 at 3:15 PM {name} <a@x> wrote:\n> Hi")
    .contains("[1] 2026-03-03 15:15 ?  {name} <a@x>\n")
}

// Ways to write a quarter past three in the afternoon.
table Clock  | text: Str {
  colon      | "15:15"
  seconds    | "15:15:00"
  letter     | "15h15"
  dot        | "15.15"
  half_after | "3:15pm"
  half_first | "PM 3:15"
}

// What may follow a clock, and the zone that its writer meant, if any. `is_plain` says that it has
// to be understood.
table Tail     | text: Str                 | zone: Str? = none | is_plain: Bool = false {
  offset       | " +0530"                  | "+05:30"          | true
  with_colon   | " -05:00"                 | "-05:00"          | true
  from_gmt     | " GMT-5"                  | "-05:00"          | true
  named        | " CET,"                   | "+01:00"          | true
  both         | " EST -0500"              | "-05:00"          | true
  explained    | " +0100 (W. Europe Time)" | "+01:00"          | true
  named_after  | " +0000 GMT"              | "+00:00"          | true
  long_dash    | " GMT–5"                  | "-05:00"
  wide_plus    | " GMT＋9"                 | "+09:00"
  decimal      | " UTC+5.5"                | "+05:30"
  in_hours     | " UTC+5h30"               | "+05:30"
  shifted      | " CET + 2"                | "+03:00"
  either       | " GMT/BST"
  with_summer  | " EST5EDT"
  summer       | " GMT Daylight Time"
  next_day     | " +1"
  next_day_too | " (+1)"
  phone        | " +353 1 555 0100"
}

// Returns the heading of a message with this date, in a labelled header or above a reply.
fn heading_with(date: Str, is_reply: Bool) -> Text {
  email = if is_reply {
    "On {date} Ann <a@x> wrote:\n> Hi"
  } else {
    "From: a@x\nSent: {date}\n\nHi"
  }

  printed(email).lines()[2]
}

test "a time with no mark is the one that was meant" {
  (clock, tail) = (each(Clock.all), each(Tail.all))
  heading = heading_with("3 Jul 2026 {clock.text}{tail.text}", each(false, true))
  is_right = tail.zone is some(zone) and heading.starts_with("[1] 2026-07-03 15:15 {zone}  ")
  expect is_right or (not tail.is_plain and heading.contains(" ?  "))
}

test "no range of times is certain" {
  range = "{each(Clock.all).text}-{each("11:30", "11:30:00", "11h30", "11.30", "11pm", "1130")}"

  // After seconds, these two are how a zone is written.
  if range is "15:15:00-11:30" | "15:15:00-1130" { return }
  expect heading_with("3 Jul 2026 {range}", each(false, true)).contains(" ?  ")
}

test "a date with a number too many is never certain" {
  words = "Fri, 3 Jul 2026 15:15:00 +0100".words().list()
  at = each(0..=words.size)
  date = "{words[..at].join(" ")} {each("4", "14", "2025")} {words[at..].join(" ")}"
  expect heading_with(date, false).contains(" ?  ")
}

// Dates as the mail programs of the built-in languages write them. DAY stands for each weekday.
table Mailed       | text: Str                                     | weekdays: Str {
  english          | "DAY, March 3rd, 2026 at 3:15:00 p.m. CET"    | "Monday Tuesday Wednesday Thursday Friday Saturday Sunday"
  english_short    | "DAY, 3 Mar 2026 15:15:00 +0100 (CET)"        | "Mon Tue Tues Wed Thu Thur Thurs Fri Sat Sun"
  year_last        | "DAY Mar 3 15:15:00 +0100 (CET) 2026"         | "Tue"
  iso              | "DAY2026-03-03T15:15:00+01:00"                | ""
  german           | "DAY, den 3. März 2026 um 15:15:00 MEZ"       | "Montag Dienstag Mittwoch Donnerstag Freitag Samstag Sonnabend Sonntag"
  german_short     | "DAY., am 03.03.2026, 15:15:00 +0100"         | "Mo Di Mi Do Fr Sa So"
  french           | "le DAY 3 mars 2026 à 15h15 UTC+1"            | "lundi mardi mercredi jeudi vendredi samedi dimanche"
  french_short     | "DAY. 3 mars 2026, 15:15:00 UTC+1"            | "lun mar mer jeu ven sam dim"
  spanish          | "DAY, 3 de marzo de 2026, 3:15:00 p. m. CET"  | "lunes martes miércoles jueves viernes sábado domingo"
  spanish_short    | "el DAY, 3 mar 2026 a las 15:15:00 CET"       | "lun mar mié jue vie sáb dom"
  italian          | "DAY 3 marzo 2026 15:15:00 CET"               | "lunedì martedì mercoledì giovedì venerdì sabato domenica"
  italian_short    | "giorno DAY 3 mar 2026 alle ore 15:15:00 CET" | "lun mar mer gio ven sab dom"
  portuguese       | "DAY, 3 de março de 2026 às 15:15:00 GMT+1"   | "segunda-feira terça-feira quarta-feira quinta-feira sexta-feira sábado domingo"
  portuguese_short | "DAY., 3/03/2026 à(s) 15:15:00 GMT+1"         | "seg ter qua qui sex sáb dom terça"
  dutch            | "DAY 3 maart 2026 om 15:15:00 CET"            | "maandag dinsdag woensdag donderdag vrijdag zaterdag zondag"
  dutch_short      | "op DAY 3 mrt. 2026 15:15:00 CET"             | "ma di wo do vr za zo"
  russian          | "DAY, 3 марта 2026 года, 15:15 +01:00"        | "понедельник вторник среда четверг пятница суббота воскресенье"
  russian_short    | "DAY, 3 мар. 2026 г. в 15:15:00 GMT+1"        | "пн вт ср чт пт сб вс"
  japanese         | "2026年3月3日DAY 午後3:15:00 GMT+1"           | "月曜日 火曜日 水曜日 木曜日 金曜日 土曜日 日曜日"
  japanese_short   | "2026年3月3日(DAY) 15:15:00 GMT+1"            | "月 火 水 木 金 土 日"
  chinese          | "2026年3月3日 DAY GMT+1 下午3:15:00"          | "星期一 星期二 星期三 星期四 星期五 星期六 星期日 星期天"
  chinese_short    | "2026年3月3日DAY下午3:15:00 +0100"            | "周一 周二 周三 周四 周五 周六 周日 週一 週二 週三 週四 週五 週六 週日"
}

fn Mailed.on_each_weekday(self) -> List<Text> {
  @weekdays.split(' ').map(weekday => @text.replace("DAY", weekday))
}

test "the dates that mail programs write are certain" {
  for date in each(Mailed.all).on_each_weekday() {
    expect heading_with(date, false) == "[1] 2026-03-03 15:15 +01:00  a@x"
  }
}

test "an unknown word anywhere before or inside a date is never passed over" {
  date = each(Mailed.all).on_each_weekday()[0]
  word = each("오후 ", " evening ", "昨天", " (ÖS) ")
  for token in tokens.split(date.trim_suffix(" (CET)")) {
    expect heading_with("{date[..token.start]}{word}{date[token.start..]}", false).contains(" ?  ")
  }
}

// A word for a part of the day, and the hours that are surely meant by it.
table Daytime | word: Str | first: Int | last: Int {
  am          | "AM"      | 0          | 11
  lower_am    | "am"      | 0          | 11
  pm          | "PM"      | 12         | 23
  dotted_pm   | "p.m."    | 12         | 23
  japanese_pm | "午後"    | 12         | 23
  dawn        | "清晨"    | 4          | 8
  noon        | "中午"    | 10         | 14
  dusk        | "傍晚"    | 16         | 19
  night       | "晚上"    | 17         | 23
}

test "wherever a part of the day is written, the hour is right or it's marked" {
  daytime = each(Daytime.all)
  pattern = each(
    "2026-03-04 GMT+8 WORD CLOCK",
    "2026-03-04 CLOCK WORD GMT+8",
    "2026-03-04 WORD GMT+8 CLOCK",
    "WORD 2026-03-04 CLOCK GMT+8",
  )

  // Before anything but a clock, this is the German for "on".
  if daytime.word == "am"
      and not pattern.contains("WORD CLOCK")
      and not pattern.contains("CLOCK WORD") {
    return
  }

  for hour in daytime.first..=daytime.last {
    clock = "{(hour + 11) % 12 + 1}:30"
    heading = heading_with(pattern.replace("WORD", daytime.word).replace("CLOCK", clock), false)
    is_right = heading == "[1] 2026-03-04 {hour.zero_pad(2)}:30 +08:00  a@x"
    expect is_right or (not pattern.contains("CLOCK WORD") and heading.contains(" ?  "))
  }
}

test "the small hours of a night are on the written date, and marked" {
  (written, hour) = each((12, 0), (0, 0), (1, 1), (2, 2), (3, 3), (4, 4))
  clock = each("晚上{written}:30", "周三晚上{written}:30", "{written}:30 晚上")
  expect printed("From: a@x\nSent: 2026年3月4日 GMT+8 {clock}\n\nHi")
    .contains("[1] 2026-03-04 0{hour}:30 +08:00 ?  a@x\n    ? part of the date isn't understood")
}

test "a second month or zone in a date is never passed over" {
  date = each(
    "June 3 March 2026 15:15 +0100",
    "June 2026-03-03 15:15 +0100",
    "3 Mar 2026 EST 15:15 +0100",
  )
  expect heading_with(date, false).contains(" ?  ")
}

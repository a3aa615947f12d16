import zone

fn shown(text: Str, order: DateOrder? = none) -> Text {
  written = read(text, labels.built_in, order) else return "unreadable"
  var out = match written.day {
    :known(date) => "{date}"
    :either(day_first, month_first) => "{day_first} or {month_first}"
    :yearless(month, day) => "month {month} day {day}"
  }

  if written.clock is some(clock) { out.add(" {clock.hour}:{clock.minute.zero_pad(2)}") }
  if written.offset is some(offset) { out.add(" {offset}") }
  out
}

test "dates as mail programs write them" {
  expect shown("Tue, 3 Mar 2026 10:15:00 +0100 (CET)") == "2026-03-03 10:15 60"
  expect shown("Tuesday, March 3, 2026 3:15 PM") == "2026-03-03 15:15"
  expect shown("Tue, Mar 3, 2026 at 3:15\u{202f}PM") == "2026-03-03 15:15"
  expect shown("March 3rd, 2026 at 9:05:07 p.m. EST") == "2026-03-03 21:05 -300"
  expect shown("Tue Mar  3 10:15:00 UTC 2026") == "2026-03-03 10:15 0"
  expect shown("2026-03-03T10:15:00.250-05:30") == "2026-03-03 10:15 -330"
  expect shown("13-Mar-26 10:15 (GMT+01:00)") == "2026-03-13 10:15 60"
  expect shown("10:15, 3 March 2026") == "2026-03-03 10:15"
  expect shown("3 March 2026, 3pm") == "2026-03-03 15:00"
}

test "dates in other languages" {
  expect shown("Dienstag, 3. März 2026 um 10:15:00 MEZ") == "2026-03-03 10:15 60"
  expect shown("mardi 1er décembre 2026 à 10h15 UTC+1") == "2026-12-01 10:15 60"
  expect shown("martes, 3 de marzo de 2026 3:15 p. m.") == "2026-03-03 15:15"
  expect shown("martedì 3 marzo 2026 alle ore 10.15") == "2026-03-03 10:15"
  expect shown("terça-feira, 3 de março de 2026 10:15") == "2026-03-03 10:15"
  expect shown("di 3 mrt. 2026 om 10:15") == "2026-03-03 10:15"
  expect shown("вт, 3 мар. 2026 г. в 10:15") == "2026-03-03 10:15"
  expect shown("2026年3月4日(水) 午後3:15 JST") == "2026-03-04 15:15 540"
  expect shown("2026年3月4日周三下午3:15") == "2026-03-04 15:15"
}

test "a weekday that looks like March isn't the month" {
  expect shown("mar. 3 févr. 2026 à 10:15") == "2026-02-03 10:15"
  expect shown("mar, 03/02/2026 10:15", :day_first) == "2026-02-03 10:15"
}

test "noon and midnight" {
  expect shown("3 Mar 2026 12:05 AM") == "2026-03-03 0:05"
  expect shown("3 Mar 2026 12:05 PM") == "2026-03-03 12:05"
  expect shown("3 Mar 2026 15:05 PM") == "2026-03-03 15:05"
}

test "a date in numbers is read both ways, unless something settles it" {
  expect shown("03/04/2026 10:15") == "2026-04-03 or 2026-03-04 10:15"
  expect shown("03/04/2026", :day_first) == "2026-04-03"
  expect shown("03/04/2026", :month_first) == "2026-03-04"
  expect shown("26/03/04", :year_first) == "2026-03-04"
  expect shown("03.04.26") == "2026-04-03"
  expect shown("3/14/26") == "2026-03-14"
  expect shown("14/3/26") == "2026-03-14"
  expect shown("4/4/26") == "2026-04-04"
}

test "a zone that could mean several offsets counts as none" {
  name = each("IST", "CST", "(UTC+01:00) Amsterdam, Berlin", "GMT Daylight Time", "+2500", "GMT+99")
  expect shown("3 Jul 2026 10:15 {name}") == "2026-07-03 10:15"
}

test "missing parts aren't made up" {
  expect shown("3 March 2026") == "2026-03-03"
  expect shown("Feb 29 at 10:15, Jan Smit") == "month 2 day 29 10:15"
  expect shown("3 March 2026 25:61") == "2026-03-03"
  expect shown(each("", "yesterday 10:15", "March 2026", "30 Feb 2026", "13/13/26")) == "unreadable"
}

test "the date's end is where other text begins" {
  date = each("Mar 3, 2026 at 3:15 PM", "3/3/26 10:15 +0100", "3 March 2026")
  expect read("{date}, May West <m@w.example>", labels.built_in)?.end == date.size
}

type Second = Int where 0 <= it < 3_000_000_000

test "reads back what the library formats" (second: Second, offset: Offset) {
  pattern = each("%a, %d %b %Y %H:%M:%S %z", "%A, %B %d, %Y %I:%M:%S %p %z", "%FT%T%z")
  moment = Moment.from_seconds(second + 86_400)
  text = zone.Offset { seconds: offset * 60, name: "" }.format(pattern, moment)
  written = read(text, labels.built_in) else panic("it's a date")
  local = moment + Duration.from_seconds(offset * 60)
  expect written.day == :known(time.date(local))
  expect written.clock == time.time_of_day(local)
  expect written.offset == offset
}

test "what only looks like a zone isn't one" {
  expect shown("3 Jul 2026 10:15{each("-11:30", " CET+2", " UT+1", " EST -0400")}")
    == "2026-07-03 10:15"
  expect shown(
    each(
      "2026-07-03T10:15-05:00",
      "3 Jul 2026 10:15 -05:00",
      "3 Jul 2026 10:15:00-05:00",
      "3 Jul 2026 10:15 EST -0500",
    )
  ) == "2026-07-03 10:15 -300"
}

test "two numbers that could be swapped are never taken as known" {
  mark = each("/", "-")
  for first in 1..=31 {
    for second in 1..=31 {
      text = "{first}{mark}{second}{mark}2026 10:15 +0100"
      readings = Set.of(
        [Date.of(2026, first, second), Date.of(2026, second, first)].filter_map(date => date)
      )
      day = read(text, labels.built_in)?.day
      expect match readings.keys() {
        [] => day is none
        [only] => day == :known(only)
        [month_first, day_first, ..] => day == :either(day_first, month_first)
      }
    }
  }
}

test "a date as Windows Mail writes it, with invisible marks" {
  text = "^Tuesday^, ^March^ ^3^, ^2026 ^10^:^15^ ^PM".replace("^", "\u{200e}")
  expect shown(text) == "2026-03-03 22:15"
}

test "an invisible mark between two parts of a date changes nothing" {
  text = each("3/14/2026 10:15 PM", "Mar 3, 2026 3:15:00 p.m. GMT+2", "3 Mar 2026 10:15-11:30")
  mark = each("\u{200e}", "\u{200f}", "\u{202a}", "\u{200b}")
  for token in tokens.split(text) {
    for at in [token.start, token.end] {
      expect shown("{text[..at]}{mark}{text[at..]}") == shown(text)
    }
  }
}

test "a zone may come before the clock, as Apple Mail writes it in Chinese" {
  expect shown("2026年7月3日 GMT+8 下午3:15:00") == "2026-07-03 15:15 480"
  expect shown("3 Jul 2026 (GMT+01:00) 10:15") == "2026-07-03 10:15 60"
}

test "a zone's digits are never taken for the clock" {
  name = each("GMT+8", "GMT+08:00", "(UTC+08:00)", "+08:00", "+0800")
  (clock, meant) = each(("15:15", "15:15"), ("下午3:15", "15:15"), ("上午9:15:00", "9:15"))
  expect shown(each("3 Jul 2026 {name} {clock}", "3 Jul 2026 {clock} {name}"))
    .starts_with("2026-07-03 {meant}")
  expect shown("3 Jul 2026 {name}") == "2026-07-03"
}

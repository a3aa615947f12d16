import ./dates
import ./labels

fn time_of(text: Str) -> Time {
  written = dates.read(text, labels.built_in) else panic("the date is readable")
  times.settle([:written(written, false)])[0]
}

fn converted(text: Str, clock: Str) -> Text? { Desk(clock).convert(time_of(text))?.iso_8601() }

test "a time gets the desk's offset at that moment" {
  expect converted("29 Mar 2026 00:59:59 +0000", "Europe/London") == "2026-03-29T00:59:59+00:00"
  expect converted("29 Mar 2026 01:00:00 +0000", "Europe/London") == "2026-03-29T02:00:00+01:00"
  expect converted("25 Oct 2026 02:30:00 +0200", "Europe/London") == "2026-10-25T01:30:00+01:00"
  expect converted("25 Oct 2026 02:30:00 +0100", "Europe/London") == "2026-10-25T01:30:00+00:00"
  expect converted("1 Jan 2027 00:10:00 +1400", "America/St_Johns") == "2026-12-31T06:40:00-03:30"
  expect converted("1 Jul 2500 12:00:00 +0000", "Europe/Paris") == "2500-07-01T14:00:00+02:00"
}

test "an offset that had seconds is rounded, and the moment stays the same" {
  expect converted("4 Mar 1800 12:00:00 +0000", "Europe/London") == "1800-03-04T11:59:00-00:01"
  expect converted("4 Mar 1800 12:00:00 +0000", "Asia/Manila") == "1800-03-03T20:04:00-15:56"
}

test "a time isn't converted without a zone, or out of the calendar" {
  expect converted(each("4 Mar 2026 12:00", "4 Mar 2026", "4 Mar 2026 +0100"), "UTC") is none
  expect converted("31 Dec 9999 23:59:59 +0000", "UTC") == "9999-12-31T23:59:59+00:00"
  expect converted("1 Jan 0000 00:00:00 +0000", "UTC") == "0000-01-01T00:00:00+00:00"
  expect converted(each("31 Dec 9999 23:00:00 -0100", "1 Jan 0000 00:59:59 +0100"), "UTC") is none
}

test "only IANA's names are zones" {
  name = each("Europe/Lisboa", "europe/london", "", "+01:00", "Europe", "../UTC")
  expect Desk(name) fails Problem.unknown_zone(_)
}

test "an address comes before its exact domain, and of two for the same people the last counts" {
  zones: List<Text> = [
    "Ann@X.example=Asia/Tokyo",
    "ann@x.EXAMPLE=Europe/Paris",
    "@x.example=Asia/Dubai",
    "@X.Example=Europe/Rome",
    "list+a=b@x.example=Asia/Seoul",
    "Ülo@y.example=Europe/Tallinn",
    "Asia/Baku",
    "UTC",
  ]
  given = Desk("UTC", zones)
  expect given.others?.name == "UTC"
  expect given.zone_for("ANN@x.example")?.name == "Europe/Paris"
  expect given.zone_for(each("joann@x.example", "bo@X.EXAMPLE"))?.name == "Europe/Rome"
  expect given.zone_for("list+a=b@x.example")?.name == "Asia/Seoul"
  expect given.zone_for("üLO@y.example")?.name == "Europe/Tallinn"
  expect given.zone_for(each("", "ann@mail.x.example", "ann@ax.example", "ann@x.example.net"))
    is none
}

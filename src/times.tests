fn settled_texts(texts: [Str]) -> List<Time> {
  settle(texts.map(text => {
    if dates.read(text, labels.built_in) is some(written) {
      Given.written(written, false)
    } else {
      Given.unreadable
    }
  }))
}

fn shown(texts: [Str]) -> List<Text> {
  settled_texts(texts)
    .map(each => "{each.shown()} {each.doubts.map(doubt => doubt.name)}".replace("\"", ""))
}

test "only a whole date with a clock and a zone is certain" {
  expect shown(["3 May 2026 9:05 -0330", "3 May 2026 9:05", "3 May 2026", "soon"]) == [
    "2026-05-03 09:05 -03:30 []",
    "2026-05-03 09:05 [no_zone]",
    "2026-05-03 [no_clock]",
    "unknown time [unreadable]",
  ]
}

test "one instant is the same in every zone" {
  found = settled_texts(["2 Jan 1970 9:00 +0900", "1 Jan 1970 20:30 -0330"])
  expect found.all(each => each.seconds() == 86_400)
}

test "a date with two readings takes the one closest to its nearest neighbor" {
  found = shown(["5 Mar 2026", "03/04/2026 9:00 +0000", "x", "03/04/2026 9:00", "5 Apr 2026"])
  expect found[1] == "2026-03-04 09:00 +00:00 [day_or_month]"
  expect found[3] == "2026-04-03 09:00 [day_or_month, no_zone]"
}

test "if every date has two readings, they're kept close together" {
  expect shown(["03/05/26", "03/04/26"])[1].starts_with("2026-03-04")
  expect shown(["05/04/26", "03/04/26"])[1].starts_with("2026-04-03")
}

test "a missing year comes from a neighbor, even across New Year" {
  expect shown(["1 Jan 2027", "Dec 31, 23:50"])[1] == "2026-12-31 23:50 [no_year, no_zone]"
  expect shown(["Dec 31, 23:50"]) == ["unknown time [unreadable]"]
}

test "a remark after a date with no year is no second doubt" {
  expect shown(["1 Jan 2027", "2 Jan 9:00:00 +0100 (Rome Time)"])[1].ends_with(" [no_year]")
}

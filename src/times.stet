// Settles each message's time. What its date leaves open is guessed from the other messages, and
// every guess is recorded as a doubt.
import time { Date, TimeOfDay }
import zone
import ./dates { Day, Written }
import ./labels { Offset }

pub table Doubt | message: Str {
  missing       | "no date is given"
  unreadable    | "the date can't be read"
  day_or_month  | "the day and the month could be the other way round"
  no_year       | "the year is a guess"
  no_clock      | "no time of day is given"
  no_zone       | "the time zone isn't known"
  assumed_zone  | "the time zone is assumed to be"
  partly_read   | "part of the date isn't understood"
  itinerary     | "it could be the date of a trip, and not of the message"
}

// Why a time is flagged against those of the messages that forward it. The first takes two certain
// times, and the second only two that are on the desk's clock.
pub table Flag               | message: Str {
  later_than_forwarder       | "it's dated later than a message that forwards it"
  seems_later_than_forwarder | "it seems to be later than the message that forwards it"
}

// What a message's header says of its date, and whether that header may really be an itinerary.
pub type Given = nothing | unreadable | written(Written, may_be_itinerary: Bool)

// The zone that a time with none is taken to be in, and how far ahead of UTC that then was.
pub data Assumed { name: Text, seconds_ahead: zone.OffsetSeconds }

// `offset` is only ever the written one. `lacks_given_zone` says that a zone would have been
// assumed, if the forwarder's had been given.
pub data Time {
  date: Date? = none,
  clock: TimeOfDay? = none,
  offset: Offset? = none,
  assumed: Assumed? = none,
  lacks_given_zone: Bool = false,
  doubts: List<Doubt>,
}

pub fn Time.is_certain(self) -> Bool { @doubts.is_empty() }

// Returns how far the written or assumed zone is ahead of UTC.
pub fn Time.seconds_ahead(self) -> Int? {
  if @offset is some(offset) { offset * 60 } else { @assumed?.seconds_ahead }
}

// The second at which a clock that's `offset` minutes ahead of UTC shows this date and time.
pub spec fn instant(date: Date, clock: TimeOfDay, offset: Int) -> Int {
  ((date.day_number() * 24 + clock.hour) * 60 + clock.minute - offset) * 60 + clock.second
}

// Says whether both times are certain, and the first is the later one.
pub spec fn is_surely_later(one: Time, other: Time) -> Bool {
  one.doubts.is_empty()
    and other.doubts.is_empty()
    and (one.date, one.clock, one.offset) is (some(date), some(clock), some(offset))
    and (other.date, other.clock, other.offset)
      is (some(its_date), some(its_clock), some(its_offset))
    and instant(date, clock, offset) > instant(its_date, its_clock, its_offset)
}

// Says whether a time has all of its parts, unless it has a doubt.
pub spec fn Time.is_whole_or_doubted(self) -> Bool {
  (@date, @clock, @offset) is (some(_), some(_), some(_)) or not @doubts.is_empty()
}

// Returns seconds since 1970. Unless the time is certain, that's an estimate, which takes a zone
// that's neither written nor assumed as UTC, and a missing clock as noon.
pub fn Time.seconds(self) -> Int? {
  claim if (@date, @clock, @offset) is (some(date), some(clock), some(offset)) {
    result is some(seconds) and seconds == instant(date, clock, offset)
  }

  day = Int((try @date).day_number())
  within_day = @clock.map(clock => clock.ms_since_midnight() / 1000) else (12 * 3600)
  day * 86_400 + within_day - (@seconds_ahead() else 0)
}

// A time is certain just when what's surely its header gives one whole date, a clock, a zone and
// nothing else. It's then the time that's given.
pub spec fn Time.is_true_to(self, given: Given) -> Bool {
  if given is :written(written, false)
      and written.is_all_read
      and (written.day, written.clock, written.offset)
        is (:known(date), some(clock), some(offset)) {
    @doubts.is_empty() and @date == date and @clock == clock and @offset == offset
  } else {
    not @doubts.is_empty()
  }
}

// A day and a clock, without the seconds or the zone, which some mail programs leave out.
pub data Minute { day: Day, hour: Int, minute: Int }

// Says whether the date and clock that a time is shown with, if it has both, are in the list.
pub spec fn Time.is_among(self, minutes: [Minute]) -> Bool {
  (some(date), some(clock)) = (@date, @clock) else return true
  minutes.has(Minute { day: :known(date), hour: clock.hour, minute: clock.minute })
}

// Returns a time's minute with its day as it's written, and as it's shown. The two differ if the
// day took a guess, which needn't come out the same for two copies of one date.
pub fn Time.minutes(self, given: Given) -> List<Minute> {
  claim @is_among(result)

  var minutes = List<Minute>()
  if given is :written(Written { day, clock: some(clock), .. }, _) {
    minutes.push(Minute { day, hour: clock.hour, minute: clock.minute })
  }

  if (@date, @clock) is (some(date), some(clock)) {
    minutes.push_unique(Minute { day: :known(date), hour: clock.hour, minute: clock.minute })
  }

  minutes
}

// `given` is in the email's order, where neighbors tend to be close in time.
pub fn settle(given: [Given]) -> List<Time> {
  claim result.size == given.size
  claim every each in result { each.is_whole_or_doubted() }
  claim every at, each in result { each.is_true_to(given[at]) and each.assumed is none }

  var anchors = nearest_known_dates(given)
  if anchors.all(anchor => anchor is none) { anchors = closest_reading(given) }
  List.filled_by(given.size, at => settled(given[at], anchors[at]))
}

fn settled(given: Given, anchor: Date?) -> Time {
  claim result.is_true_to(given) and result.assumed is none

  (written, may_be_itinerary) = match given {
    :nothing => return Time { doubts: [:missing] }
    :unreadable => return Time { doubts: [:unreadable] }
    :written(each, may_be_itinerary) => (each, may_be_itinerary)
  }

  date = date_near(written.day, anchor) else return Time { doubts: [:unreadable] }
  var doubts: List<Doubt> = match written.day {
    :known(_) => []
    :either(_, _) => [:day_or_month]
    :yearless(_, _) => [:no_year]
  }

  if written.clock is none {
    doubts.push(:no_clock)
  } else if written.offset is none {
    doubts.push(:no_zone)
  } else if not written.is_all_read {
    doubts.push(:partly_read)
  }

  if may_be_itinerary { doubts.push(:itinerary) }
  Time { date, clock: written.clock, offset: written.offset, doubts }
}

// Takes a time that has a date and a clock, but no zone, to be in an assumed one.
pub fn Time.assume(edit self, take assumed: Assumed, given: Given) {
  at = @doubts.find(:no_zone) else panic("a time with no zone has that doubt")
  @doubts[at] = :assumed_zone
  if given is :written(written, _) and not written.is_all_read {
    @doubts.insert(at + 1, :partly_read)
  }

  @assumed = assumed
}

// Returns the reading of a day that's closest to the anchor.
fn date_near(day: Day, anchor: Date?) -> Date? {
  match day {
    :known(date) => date
    :either(day_first, month_first) => closest([day_first, month_first], try anchor)
    :yearless(month, number) => {
      near = try anchor
      closest([0, -1, 1].filter_map(step => Date.of(near.year + step, month, number)), near)
    }
  }
}

fn closest(dates: [Date], anchor: Date) -> Date? {
  dates.min_by(date => time.days_between(anchor, date).abs())
}

// Returns for each message the nearest date in the email that has just one reading.
fn nearest_known_dates(given: [Given]) -> List<Date?> {
  var known = List<(Int, Date)>()
  for at, each in given {
    if each is :written(Written { day: :known(date), .. }, _) { known.push((at, date)) }
  }

  List.filled_by(given.size, at => {
    next = known.partition_point(each => each.0 < at)
    known[max(next - 1, 0)..min(next + 1, known.size)].min_by(each => (each.0 - at).abs())?.1
  })
}

// With no date to go by, this reads all the dates the way that keeps them closest together, and
// returns the first of them for each message.
fn closest_reading(given: [Given]) -> List<Date?> {
  var day_first = List<Date>(), month_first = List<Date>()
  for each in given {
    :written(Written { day: :either(one, other), .. }, _) = each else continue
    day_first.push(one)
    month_first.push(other)
  }

  reading = if span(month_first) < span(day_first) { month_first } else { day_first }
  List.filled(given.size, reading.first())
}

fn span(dates: [Date]) -> Int {
  days = dates.map(date => Int(date.day_number()))
  (days.max() else 0) - (days.min() else 0)
}

// Shows the time by the clock that it was written in, as in "2026-03-03 10:15 +01:00".
pub fn Time.shown(self) -> Text {
  claim if (@date, @clock, @offset) is (some(date), some(clock), some(offset)) {
    result == "{date} {clock.hour.zero_pad(2)}:{clock.minute.zero_pad(2)} {offset_text(offset)}"
  }

  var text = "{@date else return "unknown time"}"
  if @clock is some(clock) {
    text.add(" {clock.hour.zero_pad(2)}:{clock.minute.zero_pad(2)}")
  }

  if @offset is some(offset) { text.add(" {offset_text(offset)}") }
  text
}

// Has only the parts that are known, as in "2026-03-03T10:15:00+01:00" or "2026-03-03".
pub fn Time.iso_8601(self) -> Text? {
  claim if (@date, @clock, @offset) is (some(date), some(clock), some(offset)) {
    result is some(text) and text == "{date}T{clock}{offset_text(offset)}"
  }

  var text = "{try @date}"
  if @clock is some(clock) { text.add("T{clock}") }
  if @offset is some(offset) { text.add(offset_text(offset)) }
  text
}

pub fn offset_text(offset: Int) -> Text {
  claim every hours in 0..24 {
    every minutes in 0..60 {
      if offset == hours * 60 + minutes {
        result == "+{hours.zero_pad(2)}:{minutes.zero_pad(2)}"
      } else if offset == -(hours * 60 + minutes) {
        result == "-{hours.zero_pad(2)}:{minutes.zero_pad(2)}"
      }
    }
  }

  minutes = offset.abs()
  "{if offset < 0 { "-" } else { "+" }}{(minutes / 60).zero_pad(2)}:{(minutes % 60).zero_pad(2)}"
}

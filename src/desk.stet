// Puts times on the clock of the desk that reads them, and assumes a zone for those that have none.
import time { Date, TimeOfDay }
import tzdata
import unicode
import zone
import ./labels { Offset }
import ./senders { Sender }
import ./times { Assumed, Given, Time, instant, offset_text }

pub data Zone { name: Text, rules: zone.Zone }

// The keys of `people` are addresses and @domains, in lower case. `others` is for anyone else.
pub data Desk { clock: Zone, people: Map<Text, Zone> = Map(), others: Zone? = none }

pub type Problem = unknown_zone(Text) | not_an_address(Text)

// Each of `zones` is WHO=ZONE, or a bare ZONE.
pub fn Desk.new(clock: Str, zones: [Text] = []) -> Desk {
  var desk = Desk { clock: zone_named(clock) }
  for each in zones {
    // An address can have an = of its own.
    if each.cut_last('=') is (who, some(name)) {
      if not who.has('@') { fail Problem.not_an_address(who) }
      desk.people[unicode.lower(who)] = zone_named(name)
    } else {
      desk.others = zone_named(each)
    }
  }

  desk
}

fn zone_named(name: Str) -> Zone {
  rules = tzdata.load(name) else fail Problem.unknown_zone(name)
  Zone { name, rules }
}

// The clock by which someone's mail program writes the dates that it quotes.
type Basis = in_zone(read Zone) | at_offset(Offset)

// Says whether a time still has what was written, and is certain just if it was. A zone may only
// have been assumed in place of a missing one, and with a doubt.
pub spec fn keeps_written(now: Time, was: Time) -> Bool {
  (now.date, now.clock, now.offset) == (was.date, was.clock, was.offset)
    and now.doubts.is_empty() == was.doubts.is_empty()
    and (now.assumed == was.assumed or (now.offset is none and now.doubts.has(:assumed_zone)))
}

// Returns the times, with a zone assumed wherever one is lacking and can be. `forwarders` has for
// each message the one in the history that it's directly nested in.
pub fn Desk.with_zones(
  self,
  sent: [Time],
  given: [Given],
  from: [Sender],
  forwarders: [Size?],
) -> List<Time> {
  claim result.size == sent.size and every at, each in result { keeps_written(each, sent[at]) }

  // An address can be long, so it's looked up once, however many messages its sender forwards.
  bases =
    List.filled_by(sent.size, at => @basis_of(from[at].address, sent[at], forwarders[at] is none))
  List.filled_by(sent.size, at => {
    basis: Basis? = if forwarders[at] is some(outer) { bases[outer] } else { :in_zone(@clock) }
    with_zone(sent[at], given[at], basis)
  })
}

// Returns the clock for the dates that a message forwards, from its own address and time.
fn Desk.basis_of(self, address: Str, sent: Time, is_outermost: Bool) -> Basis? {
  if @zone_for(address) is some(its) { return :in_zone(its) }
  if is_outermost and sent.is_certain() and sent.offset is some(offset) {
    return :at_offset(offset)
  }

  if @others is some(its) { :in_zone(its) } else { none }
}

fn Desk.zone_for(self, address: Str) -> read Zone? {
  key = unicode.lower(address)
  @people.get(key) else @people.get("@{try key.cut('@').1}")
}

fn with_zone(take sent: Time, given: Given, basis: Basis?) -> Time {
  claim keeps_written(result, old sent)

  (some(date), some(clock), none) = (sent.date, sent.clock, sent.offset) else return sent
  known = basis else return Time { ..sent, lacks_given_zone: true }
  if known.assumed_at(date, clock) is some(assumed) { sent.assume(assumed, given) }
  sent
}

// Returns none for a time that the clock skips, or shows twice.
fn Basis.assumed_at(self, date: Date, clock: TimeOfDay) -> Assumed? {
  // The offset leads to the one moment at which the zone's clocks show this time.
  claim if self is :in_zone(its) and result is some(assumed) and 0 < date.year < 9999 {
    every moment: Moment {
      its.rules.shows(moment, zone.LocalTime { date, time: clock })
        == (moment.micros() == date.at(clock).micros() - assumed.seconds_ahead * 1_000_000)
    }
  }

  match self {
    :at_offset(offset) => Assumed { name: offset_text(offset), seconds_ahead: offset * 60 }
    :in_zone(its) => {
      :unique(moment) = its.rules.to_moment(zone.LocalTime { date, time: clock }) else return none
      Assumed { name: its.name, seconds_ahead: its.rules.offset_at(moment).seconds }
    }
  }
}

// A moment as the desk's clock shows it, which is then `offset` minutes ahead of UTC.
pub data DeskTime { date: Date, clock: TimeOfDay, offset: Int }

// Says whether this is the moment that was written, in its written or else its assumed zone.
pub spec fn DeskTime.is_moment_of(self, written: Time) -> Bool {
  (some(date), some(clock)) = (written.date, written.clock) else return false
  own = instant(@date, @clock, @offset)
  match (written.offset, written.assumed) {
    (some(offset), _) => own == instant(date, clock, offset)
    (none, some(assumed)) => own == instant(date, clock, 0) - assumed.seconds_ahead
    (none, none) => false
  }
}

// Returns none for a time with no written or assumed zone, or one that would leave the years 0 to
// 9999.
pub fn Desk.convert(self, written: Time) -> DeskTime? {
  claim if result is some(converted) { converted.is_moment_of(written) }
  claim if (written.date, written.clock) is (some(date), some(_)) and 0 < date.year < 9999 {
    (result is none) == (written.offset is none and written.assumed is none)
  }

  if written.clock is none or written.seconds_ahead() is none { return none }
  seconds = try written.seconds()

  // An old offset can have seconds. They're rounded before the clock is set, to keep the moment.
  offset = (@clock.rules.offset_at(Moment.from_seconds(seconds)).seconds + 30).floor_div(60)
  local = seconds + offset * 60
  DeskTime {
    date: Date.from_day_number(try time.DayNumber.of(local.floor_div(86_400))),
    clock: TimeOfDay.from_ms_since_midnight(local.floor_mod(86_400) * 1000),
    offset,
  }
}

// Seconds don't count, since most quoted dates have none.
pub fn DeskTime.is_later_minute_than(self, other: DeskTime) -> Bool {
  claim result
    == (instant(@date, @clock, @offset).floor_div(60)
      > instant(other.date, other.clock, other.offset).floor_div(60))

  @minutes() > other.minutes()
}

// Returns whole minutes since 1970.
fn DeskTime.minutes(self) -> Int {
  (Int(@date.day_number()) * 24 + @clock.hour) * 60 + @clock.minute - @offset
}

pub fn DeskTime.shown(self) -> Text {
  "{@date} {@clock.hour.zero_pad(2)}:{@clock.minute.zero_pad(2)} {offset_text(@offset)}"
}

pub fn DeskTime.iso_8601(self) -> Text { "{@date}T{@clock}{offset_text(@offset)}" }

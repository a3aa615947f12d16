// Puts times on the clock of the desk that reads them.
import time { Date, TimeOfDay }
import tzdata
import zone
import ./times { Time, offset_text }

pub data Zone { name: Text, rules: zone.Zone }

pub data Desk { clock: Zone }

pub type Problem = unknown_zone(Text)

pub fn Desk.new(clock: Str) -> Desk { Desk { clock: zone_named(clock) } }

fn zone_named(name: Str) -> Zone {
  rules = tzdata.load(name) else fail Problem.unknown_zone(name)
  Zone { name, rules }
}

// A moment as the desk's clock shows it, which is then `offset` minutes ahead of UTC.
pub data DeskTime { date: Date, clock: TimeOfDay, offset: Int }

// Returns none for a time with no zone, or one that would leave the years 0 to 9999.
pub fn Desk.convert(self, written: Time) -> DeskTime? {
  if written.offset is none { return none }
  seconds = try written.seconds()

  // An old offset can have seconds. They're rounded before the clock is set, to keep the moment.
  offset = (@clock.rules.offset_at(Moment.from_seconds(seconds)).seconds + 30).floor_div(60)
  local = seconds + offset * 60
  DeskTime {
    date: Date.from_day_number(try time.DayNumber.of(local.floor_div(86_400))),
    clock: TimeOfDay.from_ms_since_midnight(local.floor_mod(86_400) * 1000),
    offset,
  }
}

pub fn DeskTime.shown(self) -> Text {
  "{@date} {@clock.hour.zero_pad(2)}:{@clock.minute.zero_pad(2)} {offset_text(@offset)}"
}

pub fn DeskTime.iso_8601(self) -> Text { "{@date}T{@clock}{offset_text(@offset)}" }

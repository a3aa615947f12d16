// Works out who wrote each message, and when.
import ./chain { Link }
import ./dates
import ./desk { Desk, DeskTime }
import ./fields { value_of }
import ./headers { Header }
import ./itineraries { may_begin_itinerary }
import ./labels { Labels }
import ./ledger { Place }
import ./lines { Line }
import ./senders { Sender }
import ./times { Minute, Time }

// `touches_itinerary` says that the header's date could be the first line of one in its text, and
// `minutes` has the ways to read that date.
pub data Stamp {
  sender: Sender,
  time: Time,
  desk_time: DeskTime?,
  touches_itinerary: Bool,
  minutes: List<Minute>,
}

// Says whether a time is on the desk's clock just as it should be.
pub spec fn is_converted_rightly(time: Time, desk_time: DeskTime?, desk: Desk?) -> Bool {
  // Times are only converted for a desk, and stay the same moment.
  (if desk_time is some(converted) { desk is not none and converted.is_moment_of(time) })
    // An assumed zone is always a doubt, so it can't overrule the nesting.
    and (if time.assumed is not none { desk is not none and time.doubts.has(:assumed_zone) })
    // With a desk's clock, every time that has a zone is converted, unless its year is 0 or 9999.
    and if desk is not none
        and (time.date, time.clock) is (some(date), some(_))
        and 0 < date.year < 9999 {
          (desk_time is none) == (time.offset is none and time.assumed is none)
        }
}

// Returns a stamp for each link. One message's can depend on the others, since they supply the
// address that goes with a name, a missing year or a zone.
pub fn stamps_of(
  links: [Link],
  places: [Place],
  lines: [Line],
  labels: Labels,
  desk: Desk?,
) -> List<Stamp> {
  claim result.size == links.size
  claim every at, stamp in result {
    stamp.sender.is_true_to(written_sender(links[at].header))
      and stamp.time.is_true_to(given_date(links[at].header, stamp.touches_itinerary, labels))
      and stamp.touches_itinerary == is_touching(links[at].header, at, places, lines, labels)
      and stamp.time.is_among(stamp.minutes)
  }

  claim any all: List<senders.Written> {
    all.size == links.size and every at, stamp in result {
      all[at] == written_sender(links[at].header) and stamp.sender.is_rightly_known(all[at], all)
    }
  }

  claim every stamp in result { is_converted_rightly(stamp.time, stamp.desk_time, desk) }

  written = links.map(link => written_sender(link.header))
  from = senders.identify(written)
  touching =
    List.filled_by(links.size, at => is_touching(links[at].header, at, places, lines, labels))
  given = List.filled_by(links.size, at => given_date(links[at].header, touching[at], labels))
  var sent = times.settle(given)
  if desk is some(its) {
    sent = its.with_zones(sent, given, from, shown_forwarders(links, places))
  }

  // An address can be huge, so each sender is moved and not copied.
  var stamps = List<Stamp>()
  for at, sender in take from {
    stamps.push(Stamp {
      sender,
      time: sent[at],
      desk_time: if desk is some(its) { its.convert(sent[at]) } else { none },
      touches_itinerary: touching[at],
      minutes: sent[at].minutes(given[at]),
    })
  }

  stamps
}

// Returns whether a message's text goes on from its header's date as an itinerary would.
fn is_touching(
  header: Header,
  message: Size,
  places: [Place],
  lines: [Line],
  labels: Labels,
) -> Bool {
  header.entries.last() is some(last)
    and places.get(last.end) == :text(message)
    and may_begin_itinerary(header.form, last, lines[last.end], labels)
}

// The email itself forwards nothing if it has no lines, since it's then left out of the history.
fn shown_forwarders(links: [Link], places: [Place]) -> List<Size?> {
  is_first_shown = places.any(place => place is :header(0) | :text(0))
  links.map(link => if link.forwarder == 0 and not is_first_shown { none } else { link.forwarder })
}

pub fn written_sender(header: Header) -> senders.Written {
  senders.read(value_of(header.entries, :from) else "")
}

pub fn given_date(header: Header, touches_itinerary: Bool, labels: Labels) -> times.Given {
  text = value_of(header.entries, :date) else return :nothing
  if text.is_empty() { return :nothing }
  written = dates.read(text, labels, header.date_order) else return :unreadable
  may_be_trip = touches_itinerary
    or itineraries.may_be_itinerary(header.entries, labels)
    or itineraries.has_date_after_unlisted(header.entries, labels)
  :written(written, may_be_trip)
}

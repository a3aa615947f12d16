// Reads a date as mail programs and people write it. Nothing is guessed here: what the text leaves
// open stays open in the result.
import time { Date, TimeOfDay }
import unicode
import ./labels { DateOrder, DayPart, Labels, Offset }
import ./tokens { Token }

pub type Day =
  | known(Date)
  | either(day_first: Date, month_first: Date)
  | yearless(month: time.Month, day: time.Day)

// `end` is the byte offset at which the date ends, and other text may begin. `is_all_read` says
// that no number was skipped, that each word is understood, that no sentence comes first, and that
// nothing but a comment follows.
pub data Written { day: Day, clock: TimeOfDay?, offset: Offset?, end: Size, is_all_read: Bool }

// How many words and marks may come between two parts of a date, as in "2026 г., в 10:15".
const max_gap = 5

// Reads the date at the start of `text`. `order` is how its writer's language orders the numbers.
pub fn read(text: Str, labels: Labels, order: DateOrder? = none) -> Written? {
  words = tokens.split(text)
  var parts = Parts {}, at = 0, gap = 0, end = 0, has_skipped_number = false
  while at < words.size and gap <= max_gap and not parts.is_complete() {
    if parts.may_be_name(words, at) { parts.is_past_date = true }
    used = parts.take_from(words, at, labels, order)
    if used == 0 {
      // Anything may come before the date, such as a weekday of several words.
      if end > 0 { gap += 1 }
      if words[at].kind == :number { has_skipped_number = true }
      at += 1
    } else {
      at += used
      gap = 0
      end = words[at - 1].end
    }
  }

  day = try parts.resolved_day()
  Written {
    day,
    clock: parts.clock,
    offset: if parts.clock is none { none } else { parts.offset },
    end,
    is_all_read: not has_skipped_number
      and not has_long_lead(text)
      and is_comment(words[at..])
      and parts.explains(words[..at - gap], day, labels),
  }
}

// Returns whether more words come before the first number than in "on Tuesday, March 3".
pub fn has_long_lead(text: Str) -> Bool {
  (lead, _) = unicode.split_prefix_where(text, c => not c.is_digit())
  unicode.words(lead).size > 3
}

// Returns whether there's nothing here but marks, or one remark like "(W. Europe Time)".
fn is_comment(words: [Token]) -> Bool {
  words.all(word => word.kind == :mark)
    or (text_at(words, 0) == "(" and words.find_where(word => word.text == ")") == words.size - 1)
}

// What has been read of a date so far.
type Parts {
  numeric: Day? = none,  // a whole date in numbers
  year: Int? = none,
  month: Int? = none,
  day: Int? = none,
  clock: TimeOfDay? = none,
  offset: Offset? = none,
  is_past_date: Bool = false,  // only a time of day can still follow
}

fn Parts.has_date(self) -> Bool {
  @numeric is not none or (@year is not none and @month is not none and @day is not none)
}

fn Parts.is_complete(self) -> Bool { @has_date() and @clock is not none }

// Returns whether each word of a date changes nothing, or agrees with what was read.
fn Parts.explains(self, words: [Token], day: Day, labels: Labels) -> Bool {
  // The last zone may have a remark, as in "+0530 (IST)".
  end = if text_at(words, words.size - 1) == ")" { words.size - 2 } else { words.size }
  var at: Size = 0
  while at < end {
    if words[at].kind != :word {
      at += 1
    } else if day_part_after(words[at..], labels) is some((part, size)) and @is_in(part) {
      at += size
    } else if @explains_word(words, at, day, labels) {
      at += 1
    } else {
      return false
    }
  }

  true
}

fn Parts.explains_word(self, words: [Token], at: Size, day: Day, labels: Labels) -> Bool {
  word = words[at].text

  // In capitals or right before a clock, an "am" may not be the German for "on".
  is_day_part = labels.day_part(word) is not none
    and (word == word.upper_ascii()
      or clock_at(words, at + 1, labels, allows_dot: false) is not none)
  if labels.is_date_word(word) and not is_day_part { return true }
  if labels.month(word) is some(month) { return day.may_be_in(month) }
  if labels.zone(word) is some(offset) { return offset == @offset or word is "UTC" | "GMT" }
  (weekday, part) = joined_day_part(word, labels) else return false
  labels.is_date_word(weekday) and @is_in(part)
}

fn Parts.is_in(self, part: DayPart) -> Bool {
  @clock is some(clock) and part.first_hour <= clock.hour <= part.last_hour
}

fn Day.may_be_in(self, month: time.Month) -> Bool {
  match self {
    :known(date) => date.month == month
    :either(day_first, month_first) => day_first.month == month or month_first.month == month
    :yearless(its, _) => its == month
  }
}

// Once there's a day and a month, a word like "Jan" or "Hotel" is more likely the sender's name.
// But right after the day it's the month, as in "Mar 3 Févr", where the first word was a weekday.
fn Parts.may_be_name(self, words: [Token], at: Size) -> Bool {
  if @day is none or @month is none { return false }
  if @clock is none and words[at - 1].kind == :number { return false }
  words[at].text.char_list() is [first, second, ..]
    and unicode.is_upper(first)
    and unicode.is_lower(second)
}

// Takes the part that begins at `at`, and returns how many tokens it has, or 0 if there's none.
fn Parts.take_from(edit self, words: [Token], at: Size, labels: Labels, order: DateOrder?) -> Size {
  rest = words[at..]
  needs_date = not @has_date() and not @is_past_date
  if needs_date and numeric_date(rest, order) is some(day) {
    @numeric = day
    return 5
  }

  // Only a zone with digits is looked for before the clock, where those could be taken for it.
  is_before_clock = @has_date() and @clock is none and @offset is none
  if is_before_clock and zone_before_clock(words, at, labels) is some((offset, size)) {
    @offset = offset
    return size
  }

  if @clock is none
      and clock_at(words, at, labels, allows_dot: @has_date()) is some((clock, used)) {
    @clock = clock
    (offset, zone_size) = zone_after_clock(words, at, used, labels) else return used
    @offset = if @offset is some(earlier) and earlier != offset { none } else { offset }
    return used + zone_size
  }

  if needs_date and @take_word(rest[0], labels) { 1 } else { 0 }
}

// A bare minus there may just be a dash, as in 2026-07-03-10:15.
fn zone_before_clock(words: [Token], at: Size, labels: Labels) -> (Offset, Size)? {
  (offset, size) = try zone_at(words[at..], labels)
  if size == 1 or text_at(words, at) is "-" | "−" or runs_on(words, at + size) { return none }
  (offset, size)
}

// Reads the zone that follows the clock at `at`, which has `clock_size` tokens.
fn zone_after_clock(words: [Token], at: Size, clock_size: Size, labels: Labels) -> (Offset, Size)? {
  start = at + clock_size
  (offset, size) = try zone_at(words[start..], labels)
  if runs_on(words, start + size) { return none }

  // Programs that write a zone write seconds too, or the T of an ISO date. Without either, this may
  // be the range 10:15-11:30, or the sender in "10:15 Z Hotels".
  has_seconds = clock_size >= 5 and text_at(words, at + 3) == text_at(words, at + 1)
  if not has_seconds and text_at(words, at - 1) != "T" {
    if text_at(words, start) == "-" and is_joined(words, start) { return none }
    if size == 1 and words.get(start + 1)?.kind == :word { return none }
  }

  (offset, size)
}

// Returns whether the token at `at` goes on with what looked like a whole zone, as in UTC+5.5.
fn runs_on(words: [Token], at: Size) -> Bool {
  next = words.get(at) else return false
  if is_sign(next.text) { return true }
  if not is_joined(words, at) or next.text is "," | "，" | "、" | "(" { return false }
  next.kind != :mark or is_joined(words, at + 1)
}

fn is_joined(words: [Token], at: Size) -> Bool { words.get(at)?.is_joined else false }

// Takes one word of a date whose month is named.
fn Parts.take_word(edit self, word: Token, labels: Labels) -> Bool {
  if word.kind == :word {
    // A later name wins, since the first can be a weekday, as in "mar. 3 févr. 2026". But after
    // the time it's more likely a sender called Jan.
    if @month is not none and @clock is not none { return false }
    @month = labels.month(word.text) else return false
  } else if @year is none and word.number(4, 4) is some(year) {
    @year = year
  } else if @day is none and word.number(1, 2) is some(day) {
    @day = day
  } else if @year is none and @clock is none and word.number(2, 2) is some(year) {
    @year = full_year(year)
  } else {
    return false
  }

  true
}

fn Parts.resolved_day(self) -> Day? {
  if @numeric is some(day) { return day }

  leap_year = 2000
  date = try Date.of(@year else leap_year, try @month, try @day)
  if @year is none { :yearless(date.month, date.day) } else { :known(date) }
}

fn full_year(two_digits: Int) -> Int {
  two_digits + if two_digits < 70 { 2000 } else { 1900 }
}

// Reads the five tokens of a date like 03/04/2026, 3.4.26, 2026-04-03 or 2026年4月3.
fn numeric_date(words: [Token], order: DateOrder?) -> Day? {
  [a, mark, b, second_mark, c, ..] = words else return none
  is_counted = mark.text == "年" and second_mark.text == "月"
  if not is_counted and not (mark.text is "/" | "." | "-" and mark.text == second_mark.text) {
    return none
  }

  middle = try b.number(1, 2)
  if a.number(4, 4) is some(year) { return :known(try Date.of(year, middle, try c.number(1, 2))) }

  first = try a.number(1, 2)
  if (is_counted or order == :year_first) and c.number(1, 2) is some(day) {
    return :known(try Date.of(full_year(first), middle, day))
  }

  year = c.number(4, 4) else full_year(try c.number(2, 2))
  match (Date.of(year, middle, first), Date.of(year, first, middle)) {
    (some(day_first), some(month_first)) => {
      if order == :month_first { return :known(month_first) }

      // Those who write dots put the day first.
      if order == :day_first or mark.text == "." or first == middle { return :known(day_first) }
      :either(day_first, month_first)
    }
    (some(date), none) | (none, some(date)) => :known(date)
    (none, none) => none
  }
}

fn text_at(words: [Token], at: Int) -> Str { words.get(at)?.text else "" }

fn number_at(words: [Token], at: Int, min_digits: Int, max_digits: Int) -> Int? {
  (try words.get(at)).number(min_digits, max_digits)
}

// Reads a time like 15:04:05, 3:04 p.m., 3pm, 15h04 or 下午3:04, and says how many tokens it has.
// 15.04 is a time only if `allows_dot`, since it could begin a date.
fn clock_at(words: [Token], at: Size, labels: Labels, allows_dot: Bool) -> (TimeOfDay, Size)? {
  rest = words[at..]
  hour = try number_at(rest, 0, 1, 2)
  mark = text_at(rest, 1)
  var minute = 0, second = 0, used: Size = 1
  if (mark is ":" | "h" or (allows_dot and mark == ".")) and number_at(rest, 2, 2, 2) is some(n) {
    minute = n
    used = 3
  }

  if used == 3 and text_at(rest, 3) == mark and number_at(rest, 4, 2, 2) is some(n) {
    second = n
    has_fraction = text_at(rest, 5) == "." and rest.get(6)?.kind == :number
    used = if has_fraction { 7 } else { 5 }
  }

  if day_part_after(rest[used..], labels) is some((part, size)) {
    return (try TimeOfDay.of(hour_in(part, hour), minute, second), used + size)
  }

  if used == 1 { return none }
  part = day_part_before(text_at(words, at - 1), labels)
  (try TimeOfDay.of(part.map(each => hour_in(each, hour)) else hour, minute, second), used)
}

// A night runs on into the small hours, though they may then be those of the next date.
table hour_in(part: DayPart, hour: Int) -> Int {
  :am or :night | 12     => 0
  :pm           | 0..=11 => hour + 12
  :noon         | 0..=5  => hour + 12
  :night        | 5..=11 => hour + 12
  _             | _      => hour
}

fn day_part_after(words: [Token], labels: Labels) -> (DayPart, Size)? {
  if labels.day_part(text_at(words, 0)) is some(part) { return (part, 1) }

  // This is "p.m.", or the Spanish "p. m.".
  [first, Token { text: ".", .. }, second, ..] = words else return none
  part = try labels.day_part(first.text + second.text)
  (part, if text_at(words, 3) == "." { 4 } else { 3 })
}

// Chinese and Japanese put the part of the day first, perhaps joined to the weekday or written as
// PM. An "am" in that place is German for "on".
fn day_part_before(word: Str, labels: Labels) -> DayPart? {
  if word.is_ascii() {
    return if word == word.upper_ascii() { labels.day_part(word) } else { none }
  }

  labels.day_part(word) else joined_day_part(word, labels)?.1
}

// Splits a word like 周三下午 before its last two letters, if those are a part of the day.
fn joined_day_part(word: Str, labels: Labels) -> (Str, DayPart)? {
  ending = word.char_list().last_items(2).map(c => "{c}").join("")
  (word.trim_suffix(ending), try labels.day_part(ending))
}

// Reads a zone like +0100, CET, UTC+1, +01:00 (CET) or (GMT+01:00), and says how many tokens it
// has.
fn zone_at(words: [Token], labels: Labels) -> (Offset, Size)? {
  if text_at(words, 0) != "(" { return bare_zone_at(words, labels) }

  (offset, size) = try bare_zone_at(words[1..], labels)

  // Windows names a zone by its winter offset all year, as in "(UTC+01:00) Amsterdam, Berlin".
  is_place_next =
    words.get(size + 2) is some(next) and next.kind == :word and labels.day_part(next.text) is none
  if text_at(words, size + 1) != ")" or is_place_next { return none }
  (offset, size + 2)
}

fn bare_zone_at(words: [Token], labels: Labels) -> (Offset, Size)? {
  name = text_at(words, 0)
  if name is "UTC" | "GMT" and is_sign(text_at(words, 1)) {
    (offset, size) = try offset_at(words[1..])
    return (offset, size + 1)
  }

  if labels.zone(name) is some(offset) {
    if offset_at(words[1..]) is some((other, size)) {
      return if other == offset { (offset, size + 1) } else { none }
    }

    // Windows also has "GMT Daylight Time", and "GMT Standard Time" all year round.
    return if text_at(words, 2) == "Time" { none } else { (offset, 1) }
  }

  // A bare +1 or +353 is the next day, or the start of a phone number.
  (offset, size) = try offset_at(words)
  if size == 2 and words[1].text.size is 1 | 3 { return none }
  if labels.zone(text_at(words, size)) == offset { return (offset, size + 1) }
  has_comment = text_at(words, size) == "(" and text_at(words, size + 2) == ")"
  (offset, if has_comment { size + 3 } else { size })
}

fn is_sign(text: Str) -> Bool { text is "+" | "-" | "−" }

fn offset_at(words: [Token]) -> (Offset, Size)? {
  [sign, digits, ..] = words else return none
  if not is_sign(sign.text) or not digits.is_joined { return none }

  is_west = sign.text != "+"
  if digits.number(3, 4) is some(n) { return (try labels.offset_of(is_west, n / 100, n % 100), 2) }

  hours = try digits.number(1, 2)
  if text_at(words, 2) != ":" { return (try labels.offset_of(is_west, hours, 0), 2) }
  (try labels.offset_of(is_west, hours, try number_at(words, 3, 2, 2)), 4)
}

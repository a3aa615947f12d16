// Decides whether the line below a field is the rest of its value, which was wrapped.
import ./fields { Entry, entry_at, is_plain, is_repeat, label_and_value, split_label, value_of }
import ./labels { Labels }
import ./lines { Line }
import ./tangles { untangled }

// Any words could be the rest of a From, so some wraps are only `possible`. It then takes the whole
// block to tell.
pub type Wrap = sure | possible

// Returns an entry with the lines that are surely part of it. `earlier` has the fields above it.
pub fn joined(take entry: Entry, earlier: [Entry], lines: [Line], labels: Labels) -> Entry {
  claim (result.field, result.label, result.start) == old (entry.field, entry.label, entry.start)

  while wrap_below(entry, earlier, lines, labels) == :sure { entry.add_line(lines[entry.end]) }
  entry
}

// Returns none if the line after an entry is no part of it.
pub fn wrap_below(entry: Entry, earlier: [Entry], lines: [Line], labels: Labels) -> Wrap? {
  if not is_plain(lines, entry.end, lines[entry.start].depth, labels) { return none }
  if entry.field is :from | :to | :cc and is_cut_open(entry, lines[entry.end]) { return :sure }
  if entry.field == :from { return wrap_of_from(entry, earlier, lines, labels) }
  if goes_on(entry, earlier, lines, labels) { :sure } else { none }
}

// Returns whether a list of people is cut where it can't end, or just before an address.
fn is_cut_open(entry: Entry, below: Line) -> Bool {
  entry.value.is_empty()
    or ["<", ",", ";"].any(mark => entry.value.ends_with(mark))
    or below.text.starts_with("<")
}

// It takes a further field to show that the header goes on.
fn wrap_of_from(from: Entry, earlier: [Entry], lines: [Line], labels: Labels) -> Wrap? {
  below = lines[from.end]
  next = try entry_at(lines, from.end + 1, below.depth, labels)

  // "Passenger: Ann <a@b>" isn't the rest of a name.
  (name, _) = below.text.cut('<')
  if not from.value.has('@') and below.text.ends_with(">") and split_label(name) is none {
    return :sure
  }

  if from.end > from.start + 1 or label_and_value(below.text) is not none { return none }
  is_lacking = not untangled(earlier + [from], labels).any(field => is_repeat(field, next))
  if is_lacking { :possible } else { none }
}

// Mail programs cut a subject at about 255 characters, which wrap onto this many lines.
const max_subject_lines = 5

// Returns whether any other field than a From takes in the line below it.
fn goes_on(entry: Entry, earlier: [Entry], lines: [Line], labels: Labels) -> Bool {
  below = lines[entry.end]
  if entry.field is :to | :cc and below.text.has('@') { return true }

  // Otherwise it takes a further field to show that the header goes on.
  var after = entry.end + 1
  while entry.field == :subject
      and after < entry.start + max_subject_lines
      and is_plain(lines, after, below.depth, labels) {
    after += 1
  }

  next = entry_at(lines, after, below.depth, labels) else return false
  if after > entry.end + 1 {
    return next.field is :date | :to and value_of(earlier, next.field) is none
  }

  // A date is too short to wrap, unless Outlook names its zone. A From begins the next header.
  is_long = entry.field != :date or (labels.is_sent(entry.label) and entry.value.has('('))
  is_long and next.field != :from
}

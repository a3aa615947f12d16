// Decodes the input to lines of text. It may be a saved email, or text that was pasted from one.
import time
import unicode
import extra/mime
import ./fields { Entry }
import ./html_text
import ./labels { Field, Labels }

// An email or an attached one, on the lines `start..end`. Its own header has the `entries`, and
// ends at `body_start`. `outer` is the index of the earlier mail that it's attached to.
pub data Mail { start: Size, body_start: Size, end: Size, entries: List<Entry>, outer: Size? }

// The mails cover all of the lines, in order. `damage` says what couldn't be decoded in full.
pub type Source {
  pub readonly lines: List<Text> = [],
  pub readonly mails: List<Mail> = [],
  pub readonly damage: List<Text> = [],
}

pub data NotText {}

// Attached emails are read by recursion, so their depth needs a limit. This is the library's own.
const max_depth = mime.Limits {}.max_depth

pub fn decode(bytes: [u8], labels: Labels) -> Source {
  var source = Source {}
  content = bytes.strip_prefix("\u{feff}") else bytes
  if begins_email(content) {
    for email in emails_in(content) { source.add_encoded_mail(email, none, 0, labels) }
  } else {
    text = as_text(bytes)
    if text.has('\u{0}') { fail NotText {} }
    source.add_text(text)
    source.mails.push(Mail {
      start: 0,
      body_start: 0,
      end: source.lines.size,
      entries: [],
      outer: none,
    })
  }

  source
}

// In a mailbox file, each email begins with a line like "From a@b Tue Mar 3 10:00:00 2026", and a
// blank line comes between two. Any other file is one email.
fn emails_in(content: [u8]) -> List<[u8]> {
  if not content.starts_with("From ") { return [content] }

  var emails = List<[u8]>(), start = 0, at = 0, is_after_blank = false
  for line in content.split('\n') {
    if is_after_blank and line.starts_with("From ") and begins_email(content[at..]) {
      emails.push(content[start..at])
      start = at
    }

    is_after_blank = line.trim().is_empty()
    at += line.size + 1
  }

  emails.push(content[start..])
  emails
}

// Below a mailbox file's line, any field will do.
fn begins_email(content: [u8]) -> Bool {
  if content.cut('\n') is (first, some(rest)) and is_mailbox_line(first) {
    (second, _) = rest.cut('\n')
    if not mime.Headers.parse(second).fields().is_empty() { return true }
  }

  is_saved_email(mime.Headers.parse(content))
}

// A sentence or an itinerary can begin with "From " too, so it takes a date in the order of
// "Tue Mar 3 10:00", or an address with nothing after it but a date.
fn is_mailbox_line(line: [u8]) -> Bool {
  text = (line.strip_prefix("From ") else return false).utf8_lossy()
  words = text.words().list()
  if words is [sender, ..] and sender.has('@') and (words.size == 1 or is_weekday(words[1])) {
    return true
  }

  for at in 1..words.size {
    [weekday, month, _, clock, ..] = words[at..] else break
    if is_weekday(weekday) and is_month(month) and clock.has(':') { return true }
  }

  false
}

fn is_weekday(word: Str) -> Bool {
  word.trim_suffix(",") is "Mon" | "Tue" | "Wed" | "Thu" | "Fri" | "Sat" | "Sun"
}

fn is_month(word: Str) -> Bool { time.month_names.any(name => name[..3] == word) }

// Text is taken as UTF-8, as UTF-16 if it has that mark, or else as Windows-1252.
fn as_text(bytes: [u8]) -> Text { mended_utf8(bytes) else guess_text(bytes) }

fn guess_text(bytes: [u8]) -> Text { mime.decode_web_page_lossy(bytes, "text/plain") }

// Reads UTF-8 that has a few stray bytes, which are taken as Windows-1252. Returns none if there
// are no such bytes, or as many of them as of whole characters beyond ASCII.
fn mended_utf8(bytes: [u8]) -> Text? {
  if bytes.utf8() is not none { return none }

  var text = "", at = 0, balance = 0
  while at < bytes.size {
    if bytes.decode_char(at) is some((c, size)) {
      text.push_char(c)
      if size > 1 { balance += 1 }
      at += size
    } else {
      text.add(guess_text(bytes[at..at + 1]))
      balance -= 1
      at += 1
    }
  }

  if balance > 0 and not text.has('\u{0}') { text.trim_prefix("\u{feff}") } else { none }
}

// Pasted text can begin with From and Subject too, but lacks the fields that only programs read.
fn is_saved_email(header: mime.Headers) -> Bool {
  names = header.fields().map(field => field.name.lower_ascii())
  if names.any(name => name is "mime-version" | "content-type") { return true }
  names.has("from") and names.any(name => {
    name is "received" | "message-id" | "content-transfer-encoding" or name.starts_with("x-")
  })
}

fn Source.add_text(edit self, text: Str) {
  for line in text.lines() { @lines.push(line) }
}

fn Source.add_encoded_mail(edit self, bytes: [u8], outer: Size?, depth: Int, labels: Labels) {
  (message, problems) = mime.parse(bytes, mime.Limits {})
  for problem in problems { @damage.push_unique(describe(problem)) }
  @add_mail(message, outer, depth, labels)
}

// The library leaves out what follows a closing boundary, and says so, but it's kept here.
fn describe(problem: mime.RecoverableError) -> Text {
  if problem is not :early_final_boundary { return "{problem}" }
  "a message has more parts after its closing boundary, which are shown undecoded"
}

fn Source.add_mail(edit self, message: mime.Part, outer: Size?, depth: Int, labels: Labels) {
  start = @lines.size
  var entries = @add_header(message.headers, labels)
  attached = message.attachments()
  for part in attached {
    if is_mail(part) or is_broken_multipart(part) { continue }
    name = part.headers.file_name() else part.headers.content_type()
    entries.push(Entry {
      field: :other,
      label: "Attachment",
      value: name,
      start: @lines.size,
      end: @lines.size + 1,
    })

    @lines.push("Attachment: {name}")
  }

  var margins = Margins {}
  margins.add_from(message)
  for preamble in margins.preambles { entries.push(@add_preamble(preamble)) }

  body_start = @lines.size
  for part in versions_to_read(message) { @add_body(part) }
  for part in attached {
    if is_broken_multipart(part) { @add_text(as_text(part.body)) }
  }

  for epilogue in margins.epilogues { @add_text(epilogue) }

  index = @mails.size
  @mails.push(Mail { start, body_start, end: @lines.size, entries, outer })
  for part in attached {
    if is_mail(part) { @add_attached_mail(part, index, depth + 1, labels) }
  }
}

// Returns the parts that hold a message's text. Some senders leave the plain version blank.
fn versions_to_read(message: mime.Part) -> List<mime.Part> {
  var parts = message.body_parts("text/plain")
  in_html = message.body_parts("text/html")
  shared = Set.of(in_html.map(part => part.start))
  if parts.any(part => not shared.has(part.start) and unicode.trim(part.text_lossy()).is_empty()) {
    chosen = Set.of(parts.map(part => part.start))
    parts.append(in_html.filter(part => not chosen.has(part.start)))
    parts.sort_by(part => part.start)
  }

  parts
}

// The text that's before a multipart's first boundary, or after its last. Mail programs show
// neither, but a gateway may add its note at the end, and a mailbox file has its next email there.
type Margins { preambles: List<Text> = [], epilogues: List<Text> = [] }

fn Margins.add_from(edit self, part: mime.Part) {
  if not part.is_multipart { return }
  first = part.parts.first() else return
  last = part.parts.last() else return

  // Each of these has its boundary's line too.
  (before, boundary) = part.body[..first.start - part.body_start].trim_end().cut_last('\n')
  (_, after) = part.body[last.end - part.body_start..].trim_start().cut('\n')
  if boundary is not none and not before.trim().is_empty() {
    @preambles.push(as_text(before.trim()))
  }

  for inner in part.parts { @add_from(inner) }
  if after is some(text) and not text.trim().is_empty() { @epilogues.push(as_text(text)) }
}

// A preamble is nearly always a note to old mail programs, so it's listed with the technical
// fields.
fn Source.add_preamble(edit self, text: Str) -> Entry {
  start = @lines.size
  @add_text(text)
  Entry { field: :technical, label: "", value: text, start, end: @lines.size }
}

fn is_mail(part: mime.Part) -> Bool {
  part.headers.content_type() is "message/rfc822" | "message/global"
    or (part.headers.file_name() else "").lower_ascii().ends_with(".eml")
}

// Its parts can't be told apart, so it's shown as it is.
fn is_broken_multipart(part: mime.Part) -> Bool {
  part.headers.content_type().starts_with("multipart/")
}

fn Source.add_attached_mail(edit self, part: mime.Part, outer: Size, depth: Int, labels: Labels) {
  if depth > max_depth {
    @damage.push_unique("{mime.RecoverableError.too_deep}")
  } else if part.parts.first() is some(message) {
    @add_mail(message, outer, depth, labels)
  } else {
    bytes = part.decoded_body_strict() catch e {
      @damage.push_unique("{e}")
      part.decoded_body_lossy()
    }

    @add_encoded_mail(bytes, outer, depth, labels)
  }
}

fn Source.add_body(edit self, part: mime.Part) {
  text = part.text_strict() catch e {
    // Much real mail names no charset, and is read well enough by guessing one.
    is_named = part.headers.param_lossy("content-type", "charset") is not none
    mended = if is_named { none } else { mended_utf8(part.decoded_body_lossy()) }
    guessed = mended else part.text_lossy()
    if e is mime.DecodeError(_) or guessed.contains("\u{fffd}") { @damage.push_unique("{e}") }
    guessed
  }

  if part.headers.content_type() == "text/html" {
    @lines.append(html_text.convert(text))
  } else {
    @add_text(text)
  }
}

// Adds a header's lines as they were sent, and returns its fields, decoded.
fn Source.add_header(edit self, header: mime.Headers, labels: Labels) -> List<Entry> {
  var entries = List<Entry>(), seen = Set<Field>(), rest = header.raw[..]
  for each in header.fields() {
    // A mailbox file has a line before the first field.
    (before, some(after)) = rest.cut_bytes(each.raw) else panic("a field is in its header")
    rest = after
    @add_text(as_text(before))

    // A second From or Date can't stand for the message, but it's worth seeing.
    var field = labels.field(each.name) else :technical
    if field != :technical and not seen.add(field) { field = :other }

    start = @lines.size
    @add_text(as_text(each.raw))
    value = if field is :technical | :other {
      each.unfolded_value()
    } else {
      header.get(each.name) else panic("the header has this field")
    }

    entries.push(Entry {
      field,
      label: each.name,
      value: mime.decode_header_text(value),
      start,
      end: @lines.size,
    })
  }

  @add_text(as_text(rest))
  entries
}

# Notes

## Rules that must always hold
1. No line is lost: each one is in exactly one message, or in the list of removed material.
2. A lone "From:" never starts a message, and nor does an itinerary's From, To and Date.
3. Messages whose times are certain are shown oldest first.
4. Where a time isn't certain, a forwarded message comes before the one that forwards it, whatever
   their clocks say.
5. A time or a sender that was guessed, or is missing, is never shown as certain. An assumed zone is
   a guess, so it never overrules the nesting.
6. Text is removed as a signature, a footer or a notice only if the same sender repeats it in a
   different message, and that never empties a message. For a notice, any message with different
   text is a different one.
7. Nothing in an email can send commands to my terminal.
8. A time on the desk's clock is the same moment as the one that was written, in its written or
   assumed zone. A time with neither is never converted.
9. A notice goes whole or not at all. It takes no other paragraph with it, and its phrase changes no
   message's sender, time, doubts or place in the order.

## Other rules
These are the ones that neither SPEC.md nor README.md gives.

**Lines**
- A saved email's lines are those of its decoded text, so their numbers may differ from the file's.
  Its HTML is read if its plain version is missing or blank. Attached files are only named. Text
  above its first part is removed as technical, and text below its last is read as the end of its
  body.
- The emails of a mailbox file stand side by side, and none forwards another. Each begins with a
  `From ` line directly above a header, whatever its fields, and a blank line comes between two.
  That line has a date like `Tue Mar 3 10:00`, or else an address that's alone or followed by a
  weekday. Any other `From ` line needs a header that only a saved email has.
- Text that names no charset is UTF-8 if most of what's beyond ASCII is valid as that. Any other
  byte is Windows-1252.
- Of HTML, comments, styles, scripts and the title aren't text, and only a web link shows its
  address. From a tag or a comment that's never closed, the rest is shown as it was written. Text
  that's hidden by its style is shown like any other.
- `</br>` is a line break. A block such as `legend`, `fieldset`, `summary` or `form` begins and ends
  a line, and so does an element whose own style makes it one, as `display:block` and `display:flex`
  do. In a row, the cell after one of several lines starts a new line.
- A strike whose end tag is missing ends with the element around it. But an `s` or a `strike` goes
  on to the end of its table cell or of the page, as in a browser. Quote marks stay outside a mark.
- The plain report shows a header by what it says, lists a removed text once however often it
  recurs, and only counts blank lines.
- Emails attached more than 100 deep, or with over 10,000 parts or a 1 MB header, count as damaged.
  HTML quotes nested over 200 deep count as 200 deep.

**Messages**
- A header needs a From and a date, recipient or subject. It also needs an address, a "Sent", or a
  subject and a third field. Below a separator, a From or a subject is enough.
- A From, To or Cc only gives a header that address if it ends with one, and has one that's in
  brackets or has no comma before it. Round and square brackets count, and so do the commas of
  Chinese and Japanese. A recipient's has to be on the field's own line, or wrap at its `<`.
- A To or a Date that directly follows an itinerary's From stays with the itinerary. But a header
  takes in a field that it lacks from an itinerary that touches its end.
- A From is joined to the line below it at a comma or a semicolon, or where its `<address>` follows.
  It also takes in one line that has no label, if a listed field that the header lacks comes
  directly after, and the header has a "Sent" or a subject, unless that would make it no header.
- A bare From, To and Date right below a separator, or next to a stray Subject line, are a header,
  and both its time and its sender are marked.
- Below a From that has an address, up to three `Label: value` lines in a row that no list names are
  shown as fields, if a listed field that the header lacks comes directly after them. They don't
  count toward making a header, and a line that can be the rest of a wrapped value is read as that.
  Any other unlisted field ends a header. A clock's or a link's colon, or one after a `[`, makes no
  field. If a header has a blank line after every field, the one after them can't be a Date, or a To
  with no address.
- Fields that run together after the From, on its line, are split if that's a header by the rules
  above.
- A separator and a line like "On ..., Ann wrote:" start one message, if nothing but blank lines is
  between them. A separator with neither that nor a labelled header below it starts a message with
  an unknown sender and time, even if that has no text. So does pasted text above the first header.
- A line like "On ..., Ann wrote:" starts a message if it has two of these: a readable date, an
  address, and a quote below it. It doesn't if its sender reads like a sentence.
- When a reply line opens a quote that no header above introduces, the text at its depth is its
  sender's, and a deeper quote at the start is treated as it would be below their own words. Right
  below a separator, or after an earlier quote of that kind and depth, this takes some text at its
  depth. Otherwise the deeper quote is its sender's.
- Text below a quote, or between its lines, belongs to the message that quotes it. Without quote
  marks, a message runs to the next header.

**Times and senders**
- Zone names with several meanings, such as CST, IST and BST, count as no zone unless a label list
  defines them. So do the end of a range like 10:15-11:30, a bare +1, and a name with more after it,
  like CET+2. After a clock with no seconds, a name with a word after it is taken for the sender's,
  as in "10:15 Z Hotels".
- A date that isn't a "Sent" is marked as possibly a trip's if it comes directly after unlisted
  fields, except in a saved email's own header. So is one that ends a labelled header, if the text
  begins with a From or a To on the very next line, and one whose header has a From and a To but no
  address.
- A time is marked if its date has a number too many, or words after its zone that aren't in
  brackets, or if a month, a zone or a part of the day disagrees with what was read. A `date-word`
  of several words, like "a las", names each of them.
- 中午 is from 10:00 to 17:59, and 晚上 from 17:00 to 23:59. With an hour of 12, or 0 to 4, 晚上 is in
  the small hours of the written date, and marked. 中午 with 6 to 9 is shown as written, and marked.
- A year of two digits is from 1970 to 2069, and comes last unless the language puts it first.
- 03/04/2026 is read by the header's language, and 03.04.2026 day first. In English, the reading
  closest to the neighboring dates is taken, and marked. A missing year is guessed the same way.
- Certain times win over the nesting, since forwards that were pasted one below another only look
  nested. A message that's dated later than its forwarder is flagged so, and never also as seeming
  later.
- Where neither the nesting nor certain times decide, messages go by their times in their written or
  assumed zones, and a time with neither counts as UTC. An undated message goes just before its
  forwarder. On a tie, the one further down is the older.
- Of several addresses in a From, the last is the sender's, unless it's in a closing remark like
  "(via desk@hotel.example)".
- A sender with only a name gets the address of the other senders with that name, if they have just
  one, and is marked. The title of a removed signature is marked if any of its senders is.

**The desk's clock** (only with `--clock`)
- The doubt about the zone names the one that was assumed, and "part of the date isn't understood"
  follows it where that's so. If no zone applies, it names the forwarder's address, if there is one.
- A zone's name is case-sensitive, and follows the last `=` of a `--zone`. A wrong `--zone` is
  refused even if a later one replaces it.
- A time that would fall outside the years 0 to 9999 on the desk's clock is shown as written.
- Where the desk's offset had seconds, as many did a century ago, the nearest whole minute is used
  for both the clock and the offset, so the moment stays exact.

**Signatures and footers** (other than notices)
- They're removed from every message, the first included. But a paragraph of under 30 words that
  never follows a sign-off in its sender's messages stays in the last message that would lose it.
- Copies of a message are all shown, and aren't different messages. Two from one sender are copies
  if they have the same text, or the same date and clock to the minute, whatever their zones. A date
  that takes a guess counts both as it's written and as it's shown, and a copy of a copy is one too.
  Unless the repeated text follows a sign-off, so are two of which one holds all of the other.
- The sender has to be known, by its address, or by its name if it has none. A bare name that goes
  with several addresses elsewhere in the email is no known sender.
- A message's sign-off is its last closing, or else its first `--`, or else the sender's name. A
  first line like "Thanks!" is none, and lines just above the name are a paragraph of their own.
- From the sign-off on, any repeated line goes. Otherwise only whole repeated paragraphs at the very
  end do, and nothing above a closing.
- A message's first line always stays, as do the line after a greeting and a postscript.
- So does a paragraph with a date, a clock time or a booking code. In a paragraph of 30 words or
  more it takes two of those three. In the one with the sender's sign-off, or just below it, it
  takes two of them or a single clock time, since opening hours have two.
- So does a `Label: value` line, if another message from that sender has that label but not that
  line, anywhere in its text. A label is what's before a line's first colon, unless that colon is in
  a clock, a link, `<…>` or `[…]`.

# Reviews

Bugs 1, 2, 6, 8, 12 and 16 have since been fixed. Of the gaps for the owner, so have the changed
status that's a `Label: value` line, and the itinerary with an address after a comma. The rule that a
listed notice needs repeating stands.

## 2027-01-09, at 6a99f32

Tried, in the built program: headers and reply lines as mail programs write and wrap them, in all ten
languages; some 30 odd dates; answers between quoted lines; itineraries; repeated text around a
sign-off; notices; `--clock` with a skipped hour; nested, attached and cut-short MIME, charsets,
HTML and mailbox files; and the report piped back in. No panic came of 15,000 mangled emails, and a
chain of 100,000 messages (14 MB) took 2 s, or 3 s as JSON.

### Bugs, worst first
Each input is a whole file, run with no options. Every run exits with 0.

**1. A reply that begins with a quote trades words with other people.** This is Apple Mail's layout,
where the "wrote:" line is inside the quote.

    From: Hotel Tejo <desk@tejo.example>
    Date: Wed, 4 Mar 2026 23:40:00 +0000

    Done.

    > On 4 Mar 2026, at 21:15, Ann Lee <ann@lee.example> wrote:
    >
    >> We can cancel the room for a fee.
    >
    > No, keep the room.

- Right: "No, keep the room." is in Ann's message. NOTES.md says that text below a quote belongs to
  the message that quotes it.
- Seen: Ann's whole message is "We can cancel the room for a fee.", with no quote mark and no doubt
  about the sender. Her answer ends the hotel's message, as "> No, keep the room." If the inner
  quote has a "wrote:" line of its own, her message is empty, and her answer still goes to the
  hotel.

**2. An Outlook header isn't found if its From wraps.**

    From: Ann Lee <ann@lee.example>
    Date: Wed, 4 Mar 2026 23:40:00 +0000

    Please help.

    From: Hotel Tejo Reservations through Booking
    [mailto:4471982345@property.booking.example]
    Sent: Tuesday, March 3, 2026 10:00 AM
    To: Ann Lee
    Subject: Booking

    We have cancelled your room.

- Right: two messages, the hotel's first, as when the From is on one line. It's a whole header by
  NOTES.md, and no limit in README.md covers it.
- Seen: one message, with the hotel's header and text under Ann's name and time, both certain. Below
  `-----Original Message-----` it does start one, but says "no date is given" and "the sender has no
  address". A From that wraps as `mailer@tejo.example <mailer@tejo.example> On Behalf Of` and then
  `Hotel Tejo` isn't found either.

**3. A deadline with a date or a clock time is removed from every message, as a footer.**

    From: Hotel Tejo <desk@tejo.example>
    Date: Wed, 4 Mar 2026 23:40:00 +0000

    We have moved you to the annex.

    Kind regards,
    Hotel Tejo

    Pay 50 EUR by 5 March 2026 or lose the room.

    On 3 Mar 2026 at 09:15, Hotel Tejo <desk@tejo.example> wrote:
    > Your booking is confirmed.
    >
    > Kind regards,
    > Hotel Tejo
    >
    > Pay 50 EUR by 5 March 2026 or lose the room.

- Right: the deadline stays, as it does without "50 EUR". NOTES.md says that a paragraph with a
  date, a clock time or a booking code always stays.
- Seen: it's in neither message, only in the hotel's removed footer, which `--brief` doesn't show.
  The same goes for "Room 45 is held until 5 March 2026.", "The 2 rooms must be paid in full by
  05/03/2026.", a date that wraps after its day, "Arrive by 11 pm.", "Anreise bis 23.00 Uhr.",
  "Arrivée avant 23h.", "Your reference is QXKRTP." and "Your flight is now LH 1234."

**4. An answer between quoted lines puts a forwarded message after its forwarder.**

    From: Ann Lee <ann@lee.example>
    Date: Wed, 4 Mar 2026 23:40:00 +0000

    On Wed, Mar 4, 2026 at 9:15 AM Hotel Soho <desk@soho.example> wrote:
    > We have cancelled your room.

    I never asked for that!

    > -----Original Message-----
    > From: Air Azur <info@azur.example>
    > Sent: Wednesday, March 4, 2026 1:00 PM
    >
    > Ms Lee is delayed.

- Right: the airline, the hotel, Ann, as without her one line. The airline's message is in the
  hotel's quote and neither time has a zone, so by SPEC.md and rule 4 the nesting decides.
- Seen: the hotel, the airline, Ann.

**5. In a mailbox file, a line that begins with "From " can go to the wrong person.** The file's
format adds the `>` to the last line here, and Ann didn't write it.

    From ann@lee.example Wed Mar 4 23:40:00 2026
    Message-ID: <1@lee.example>
    From: Ann Lee <ann@lee.example>
    Date: Wed, 4 Mar 2026 23:40:00 +0000

    On 3 Mar 2026 at 09:15, Hotel Tejo <desk@tejo.example> wrote:
    > Do you need the room?

    >From tomorrow I need no room.

- Right: "From tomorrow I need no room." is Ann's, since it's her text below a quote.
- Seen: it's the end of the hotel's message, with no mark, and Ann's is empty.

**6. A price with raised cents is shown a hundred times too high.**

    From: Hotel Tejo <desk@tejo.example>
    Content-Type: text/html

    <p>The fee is EUR 120<sup>50</sup>.</p>

- Right: anything that keeps 120 and 50 apart, as the reader of the email sees them.
- Seen: "The fee is EUR 12050.", in the JSON too.

**7. A reply line is missed for an abbreviation in a name.**

    On Tue, Mar 3, 2026 at 10:15 AM Hotel de la Paix Intl. Reservations <res@paix.example> wrote:
    > We have cancelled your room.

- Right: a message from the hotel. The line has a date, an address and a quote, and a name is no
  sentence.
- Seen: it stays in the text of the message around it. So it does for "Hotel am Markt Ges.m.b.H.
  Wien".

### For the owner to decide
Each of these follows README.md or NOTES.md, was seen, and could hurt a user.

- **A changed status can vanish.** Any repeated line goes below the sender's name, even if that's a
  letterhead. Three mails with a title, "Hotel Tejo", and then "Status: CANCELLED", "Status:
  CONFIRMED" and "Status: CANCELLED" leave only CONFIRMED in the history. A "Thank you." in the
  middle of a message does the same to a repeated "The room is NOT guaranteed." below it. A repeated
  last paragraph of 30 words or more goes from every message too.
- **A listed notice stays if its sender has it only once,** though the ticket asks for it to go (the
  open question in NOTES.md). That's the usual case for a CAUTION banner. `*CAUTION:*`, which is
  bold in plain text, doesn't match the phrase at all.
- **A notice takes the news that touches it.** With no blank line between the banner and "Your room
  is cancelled.", in two messages, both lose that line. And an older message of a banner and a
  repeated "Please call me." is shown as just the banner.
- **An itinerary with an address in it starts a message,** despite rule 2. "From: Hotel Tejo,
  desk@tejo.example", "To: Lisbon Airport" and "Date: 3 March 2026 21:45 WET" make a message from
  the hotel, with a certain time, which takes the rest of the traveler's text.
- **A flight's time can be shown as a message's certain time,** in the two ways that README.md
  gives.
- **A plain version that's a stub hides the whole email.** With "View this email in a browser."
  beside an HTML "Flight cancelled", neither report has the news or says that there was HTML.
- **HTML can lose its meaning.** A time that a class strikes out looks current, hidden text is
  shown, a numbered list loses its numbers, and a chain in `white-space: pre-wrap` becomes one line.
- **Some real headers aren't read.** One that's on its separator's line stays in the text. A reply
  line that wraps onto three lines gets "no date is given".
- **Messages pasted oldest first come out newest first** if they have no zones, even days apart.
  With `--clock`, each also takes the zone of the sender above it.
- **A forwarder's postscript at the very bottom** is shown as the words of the last sender above it.

## 2027-01-09, second review, at 3dcacf4

The code is as it was for the review above, so its bugs stand. This one looked elsewhere, in the
built program: several quotes in one message, sentences that resemble a reply line, copies that
differ a little, names and postscripts at a sign-off, HTML tables, rarer MIME layouts, plain mailbox
files, label lists in other scripts, and wrong options and files. `--clock` agreed with Python's
zoneinfo on about 6,000 random times in 150 pairs of zones. A 40 MB email, a mailbox of 30,000
emails with notices, and 50,000 recipients each took under a second. Nothing panicked.

### Bugs, worst first
Each input is a whole file, run with no options unless one is named. Every run exits with 0.

**8. A message that's forwarded twice can lose its news from both copies.** Here one copy has the
`<mailto:…>` that Outlook adds to a link.

    From: Ann Lee <ann@lee.example>
    Date: Wed, 4 Mar 2026 23:40:00 +0000

    On 3 Mar 2026 at 09:15, Hotel Tejo <desk@tejo.example> wrote:
    > About your mail to desk@tejo.example.
    >
    > We are sorry to say that a burst pipe has closed the hotel, so your booking
    > is cancelled. Please do not come here. Go to the Hotel Sol across the
    > square, which is holding a room for you.

    On 3 Mar 2026 at 09:15, Hotel Tejo <desk@tejo.example> wrote:
    > About your mail to desk@tejo.example<mailto:desk@tejo.example>.
    >
    > We are sorry to say that a burst pipe has closed the hotel, so your booking
    > is cancelled. Please do not come here. Go to the Hotel Sol across the
    > square, which is holding a room for you.

- Right: the cancellation stays. The hotel wrote it once, and NOTES.md says that two copies of a
  message don't count as repetition.
- Seen: it's in neither message, only in the hotel's removed footer, which `--brief` doesn't show.
  The same happens if one copy begins with "[EXTERNAL]" and the other with "CAUTION: outside mail."

**9. A second person's quote is shown as the first one's words.**

    From: Ann Lee <ann@lee.example>
    Date: Wed, 4 Mar 2026 23:40:00 +0000

    On 3 Mar 2026 at 09:15, Hotel Tejo <desk@tejo.example> wrote:
    > Your room is confirmed.

    Air Azur wrote:
    > We have cancelled your booking.

- Right: the last line isn't the hotel's, since the email says whose it is. By NOTES.md "Air Azur
  wrote:" starts no message, so its quote should stay below it, in Ann's text.
- Seen: the hotel says "Your room is confirmed." and then "We have cancelled your booking.", with no
  doubt about the sender. Ann's whole message is "Air Azur wrote:".

**10. A name above a closing is removed, though it's the point of the message.**

    From: Ann Lee <ann@lee.example>
    Date: Wed, 4 Mar 2026 23:40:00 +0000

    The ticket has my maiden name. Please change it to

    Ann Lee

    Kind regards,
    Ann

    On 3 Mar 2026 at 09:15, Ann Lee <ann@lee.example> wrote:
    > Please book a flight.
    >
    > Kind regards,
    > Ann Lee

- Right: the first "Ann Lee" stays. NOTES.md says that nothing above a closing goes.
- Seen: the message reads "Please change it to", and then "Ann".

**11. Booking references are removed as a technical header.**

    From: Ann Lee <ann@lee.example>
    Date: Wed, 4 Mar 2026 23:40:00 +0000

    Please cancel these.
    References: X7K9QP and Y2M4RT
    From: Hotel Tejo <desk@tejo.example>
    Sent: 3 March 2026 10:00
    Subject: Booking

    Confirmed.

- Right: the references stay in Ann's text. They're booking codes, and not the ids of messages.
- Seen: they're only under "Technical headers", which `--brief` doesn't show. The same line also
  goes if it's the first paragraph below a header that has a blank line after every field.

**12. HTML joins what the reader sees apart, which changes numbers and times.**

    From: Air Azur <info@azur.example>
    Content-Type: text/html

    Gate 12</br>30 minutes to board
    <table><tr><td>Departs<br>10:15</td><td>Arrives<br>12:30</td></tr></table>

- Right: "Gate 12" has its own line, since a browser takes `</br>` as a line break. And 10:15 stays
  with "Departs".
- Seen: "Gate 1230 minutes to board", and then "Departs", "10:15 Arrives" and "12:30". Text also
  runs together with no space at `legend`, `fieldset`, `summary` and `display:block`.

**13. An answer in the same minute comes before its question.** An automatic reply is that quick.

    From: Ann Lee <ann@lee.example>
    Date: Wed, 4 Mar 2026 23:50:00 +0000

    On 4 Mar 2026, 23:40 +0000, Hotel Tejo <desk@tejo.example>, wrote:
    > Done.
    >
    > On 4 March 2026 at 23:40:12 GMT, Ann Lee <ann@lee.example> wrote:
    >> Please cancel.

- Right: "Please cancel." and then "Done.", with no flag. The hotel's time has no seconds, so it
  isn't known to be before 23:40:12, and the nesting says that it's after.
- Seen: "Done." comes first. Both are shown as 23:40, and Ann's is flagged as "dated later than a
  message that forwards it".

**14. In a reply line, a zone like CST or BST becomes part of the sender's name.**

    From: Ann Lee <ann@lee.example>
    Date: Wed, 4 Mar 2026 23:40:00 +0000

    On Tuesday, 3 March 2026 at 10:15:00 AM CST, Hotel Tejo <desk@tejo.example> wrote:
    > Booked.

- Right: the sender is "Hotel Tejo". CST counts as no zone, but it's in the date that the doubt
  quotes, and with `--clock` NOTES.md asks for "part of the date isn't understood".
- Seen: the sender is "CST, Hotel Tejo", and the quoted date has no CST. With `--clock
  Europe/London` the time is 10:15 +00:00, and its only doubt is the assumed zone.

**15. A sentence about a mail to someone starts a message from them.**

    From: Ann Lee <ann@lee.example>
    Date: Wed, 4 Mar 2026 23:40:00 +0000

    On 3 March 2026 I sent this to Hotel Tejo <desk@tejo.example>:
    > The room is cancelled.

- Right: it's all Ann's. NOTES.md says that a line whose sender reads like a sentence starts
  nothing.
- Seen: a message from "I sent this to Hotel Tejo <desk@tejo.example>", with no doubt about the
  sender, and Ann's is empty. "Am 3. März 2026 schrieb ich an desk@tejo.example:" needs no quote to
  do that, and takes all the rest of her text.

**16. A mailbox file isn't split at an email that has only From, Date and Subject.**

    From ann@lee.example Wed Mar 4 23:40:00 2026
    From: Ann Lee <ann@lee.example>
    Date: Wed, 4 Mar 2026 23:40:00 +0000
    Content-Type: text/html

    <p>Please help.</p>

    From desk@tejo.example Wed Mar 4 23:50:00 2026
    From: Hotel Tejo <desk@tejo.example>
    Date: Wed, 4 Mar 2026 23:50:00 +0000
    Subject: Room

    Cancelled.

- Right: two messages, side by side, as NOTES.md says of a mailbox file.
- Seen: one, with the hotel's whole email as a line of Ann's text. If such an email is the file's
  first, the others aren't decoded, and a Base64 body is shown as "Q2FuY2VsbGVkLgo=".

**17. A postscript is removed if it's written "P.D." or "P. S.".**

    From: Hotel Tejo <desk@tejo.example>
    Date: Wed, 4 Mar 2026 23:40:00 +0000

    Moved.

    Saludos,
    Hotel Tejo

    P.D. Solo efectivo.

    On 3 Mar 2026 at 09:15, Hotel Tejo <desk@tejo.example> wrote:
    > Confirmed.
    >
    > Saludos,
    > Hotel Tejo
    >
    > P.D. Solo efectivo.

- Right: it stays, as it does with "P.S.". NOTES.md says that a postscript always stays, Spanish is
  built in, and a label list has no name for postscripts.
- Seen: it goes from both messages. So it does with "PD:", "P. S.", "*PS:*" and "追伸".

**18. A label list accepts words that it then never matches.** With `pm = μ.μ.` and
`march = Μαρτίου` in a list for `--labels`:

    From: Hotel Plaka <desk@plaka.example>
    Sent: 3 Μαρτίου 2026 3:15 μ.μ.

    Cancelled.

- Right: 15:15, as with `pm = μμ`, or else the list is refused.
- Seen: 03:15, with a doubt about the zone alone. And a listed month gives "the date can't be read"
  if it's Hindi (मार्च), Thai (มีนาคม), Korean (3월) or two words (tháng 3, كانون الثاني).

**19. A no-break space between quote marks hides a message.** Begin the last two lines of bug 13's
input with `>`, a space, U+00A0 and `>`.

- Right: three messages, as with a plain space there. Before the first mark it counts as one.
- Seen: two. Ann's reply line and her "Please cancel." stay in the hotel's text.

### For the owner to decide
Each of these was seen and could hurt a user, but follows the documents or isn't covered by them.

- **Any later line that begins with `>` joins the quote above it,** and loses its mark. Ann's own
  ">2 hours, I think." becomes the hotel's "2 hours, I think.", and so does a quote below "The
  airline sent me this:". Unlike bug 9, these look just like answers between quoted lines.
- **A list of passengers is cut at the sender's name.** If Ann twice lists Bob Lee, Ann Lee and Carl
  Lee under "Passengers:", with no closing, the history names only Bob.
- **Lines that differ in stars or spaces count as repeated.** Below a sign-off, `Hotel *****` in one
  message and `Hotel ***` in the next both go.
- **An empty table cell leaves no trace.** Under "Item Paid Due", "Room 120" was due and "Taxi 40"
  was paid.
- **Some emails are shown undecoded, with exit code 0:** an .eml that begins with a blank line or is
  saved as UTF-16, and a second .eml that `cat` put after a multipart one.
- **One `X-` field makes a pasted header a saved email's.** Its "Booking: X7K9QP" and "Status:
  CANCELLED" are then removed as technical.
- **A desk can't say that its English dates are month first.** A list with `date-order =
  month-first` is accepted and changes nothing, even if it repeats the English labels.
- **A `--zone` that can match nobody is accepted,** as with `*@lee.example=Asia/Tokyo` or
  `Ann Lee <ann@lee.example>=Asia/Tokyo`.
- **A notice stays if it wraps inside a Japanese phrase,** or has a zero-width space in it.
- **Zoho's reply line, `---- On … wrote ----`, starts no message,** and no label list can name it,
  since it has no colon.

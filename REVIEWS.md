# Reviews

## 2027-01-09, at 6a99f32

Tried, in the built program: headers and reply lines as mail programs write and wrap them, in all ten
languages; some 30 odd dates; answers between quoted lines; itineraries; repeated text around a
sign-off; notices; `--clock` with a skipped hour; nested, attached and cut-short MIME, charsets,
HTML and mailbox files; and the report piped back in. No panic came of 15,000 mangled emails, and a
chain of 100,000 messages (14 MB) took 2 s, or 3 s as JSON.

### Bugs, worst first
Each input is a whole file, run with no options. Every run exits with 0.

**1. A reply that begins with a quote trades words with other people.** This is Apple Mail's layout,
where the "wrote:" line is inside the quote.

    From: Hotel Tejo <desk@tejo.example>
    Date: Wed, 4 Mar 2026 23:40:00 +0000

    Done.

    > On 4 Mar 2026, at 21:15, Ann Lee <ann@lee.example> wrote:
    >
    >> We can cancel the room for a fee.
    >
    > No, keep the room.

- Right: "No, keep the room." is in Ann's message. NOTES.md says that text below a quote belongs to
  the message that quotes it.
- Seen: Ann's whole message is "We can cancel the room for a fee.", with no quote mark and no doubt
  about the sender. Her answer ends the hotel's message, as "> No, keep the room." If the inner
  quote has a "wrote:" line of its own, her message is empty, and her answer still goes to the
  hotel.

**2. An Outlook header isn't found if its From wraps.**

    From: Ann Lee <ann@lee.example>
    Date: Wed, 4 Mar 2026 23:40:00 +0000

    Please help.

    From: Hotel Tejo Reservations through Booking
    [mailto:4471982345@property.booking.example]
    Sent: Tuesday, March 3, 2026 10:00 AM
    To: Ann Lee
    Subject: Booking

    We have cancelled your room.

- Right: two messages, the hotel's first, as when the From is on one line. It's a whole header by
  NOTES.md, and no limit in README.md covers it.
- Seen: one message, with the hotel's header and text under Ann's name and time, both certain. Below
  `-----Original Message-----` it does start one, but says "no date is given" and "the sender has no
  address". A From that wraps as `mailer@tejo.example <mailer@tejo.example> On Behalf Of` and then
  `Hotel Tejo` isn't found either.

**3. A deadline with a date or a clock time is removed from every message, as a footer.**

    From: Hotel Tejo <desk@tejo.example>
    Date: Wed, 4 Mar 2026 23:40:00 +0000

    We have moved you to the annex.

    Kind regards,
    Hotel Tejo

    Pay 50 EUR by 5 March 2026 or lose the room.

    On 3 Mar 2026 at 09:15, Hotel Tejo <desk@tejo.example> wrote:
    > Your booking is confirmed.
    >
    > Kind regards,
    > Hotel Tejo
    >
    > Pay 50 EUR by 5 March 2026 or lose the room.

- Right: the deadline stays, as it does without "50 EUR". NOTES.md says that a paragraph with a
  date, a clock time or a booking code always stays.
- Seen: it's in neither message, only in the hotel's removed footer, which `--brief` doesn't show.
  The same goes for "Room 45 is held until 5 March 2026.", "The 2 rooms must be paid in full by
  05/03/2026.", a date that wraps after its day, "Arrive by 11 pm.", "Anreise bis 23.00 Uhr.",
  "Arrivée avant 23h.", "Your reference is QXKRTP." and "Your flight is now LH 1234."

**4. An answer between quoted lines puts a forwarded message after its forwarder.**

    From: Ann Lee <ann@lee.example>
    Date: Wed, 4 Mar 2026 23:40:00 +0000

    On Wed, Mar 4, 2026 at 9:15 AM Hotel Soho <desk@soho.example> wrote:
    > We have cancelled your room.

    I never asked for that!

    > -----Original Message-----
    > From: Air Azur <info@azur.example>
    > Sent: Wednesday, March 4, 2026 1:00 PM
    >
    > Ms Lee is delayed.

- Right: the airline, the hotel, Ann, as without her one line. The airline's message is in the
  hotel's quote and neither time has a zone, so by SPEC.md and rule 4 the nesting decides.
- Seen: the hotel, the airline, Ann.

**5. In a mailbox file, a line that begins with "From " can go to the wrong person.** The file's
format adds the `>` to the last line here, and Ann didn't write it.

    From ann@lee.example Wed Mar 4 23:40:00 2026
    Message-ID: <1@lee.example>
    From: Ann Lee <ann@lee.example>
    Date: Wed, 4 Mar 2026 23:40:00 +0000

    On 3 Mar 2026 at 09:15, Hotel Tejo <desk@tejo.example> wrote:
    > Do you need the room?

    >From tomorrow I need no room.

- Right: "From tomorrow I need no room." is Ann's, since it's her text below a quote.
- Seen: it's the end of the hotel's message, with no mark, and Ann's is empty.

**6. A price with raised cents is shown a hundred times too high.**

    From: Hotel Tejo <desk@tejo.example>
    Content-Type: text/html

    <p>The fee is EUR 120<sup>50</sup>.</p>

- Right: anything that keeps 120 and 50 apart, as the reader of the email sees them.
- Seen: "The fee is EUR 12050.", in the JSON too.

**7. A reply line is missed for an abbreviation in a name.**

    On Tue, Mar 3, 2026 at 10:15 AM Hotel de la Paix Intl. Reservations <res@paix.example> wrote:
    > We have cancelled your room.

- Right: a message from the hotel. The line has a date, an address and a quote, and a name is no
  sentence.
- Seen: it stays in the text of the message around it. So it does for "Hotel am Markt Ges.m.b.H.
  Wien".

### For the owner to decide
Each of these follows README.md or NOTES.md, was seen, and could hurt a user.

- **A changed status can vanish.** Any repeated line goes below the sender's name, even if that's a
  letterhead. Three mails with a title, "Hotel Tejo", and then "Status: CANCELLED", "Status:
  CONFIRMED" and "Status: CANCELLED" leave only CONFIRMED in the history. A "Thank you." in the
  middle of a message does the same to a repeated "The room is NOT guaranteed." below it. A repeated
  last paragraph of 30 words or more goes from every message too.
- **A listed notice stays if its sender has it only once,** though the ticket asks for it to go (the
  open question in NOTES.md). That's the usual case for a CAUTION banner. `*CAUTION:*`, which is
  bold in plain text, doesn't match the phrase at all.
- **A notice takes the news that touches it.** With no blank line between the banner and "Your room
  is cancelled.", in two messages, both lose that line. And an older message of a banner and a
  repeated "Please call me." is shown as just the banner.
- **An itinerary with an address in it starts a message,** despite rule 2. "From: Hotel Tejo,
  desk@tejo.example", "To: Lisbon Airport" and "Date: 3 March 2026 21:45 WET" make a message from
  the hotel, with a certain time, which takes the rest of the traveler's text.
- **A flight's time can be shown as a message's certain time,** in the two ways that README.md
  gives.
- **A plain version that's a stub hides the whole email.** With "View this email in a browser."
  beside an HTML "Flight cancelled", neither report has the news or says that there was HTML.
- **HTML can lose its meaning.** A time that a class strikes out looks current, hidden text is
  shown, a numbered list loses its numbers, and a chain in `white-space: pre-wrap` becomes one line.
- **Some real headers aren't read.** One that's on its separator's line stays in the text. A reply
  line that wraps onto three lines gets "no date is given".
- **Messages pasted oldest first come out newest first** if they have no zones, even days apart.
  With `--clock`, each also takes the zone of the sender above it.
- **A forwarder's postscript at the very bottom** is shown as the words of the last sender above it.

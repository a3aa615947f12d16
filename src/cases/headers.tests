// Whole runs of the command: which labelled lines begin a message.
import server/scenarios { CommandResult }
import ../main { run_on }

test "a header may be double spaced, wrapped, or all on one line" with scenarios {
  input = """
    Von: Ann Lee <ann@lee.example>

    Gesendet: 04.03.2026 23:40:00 +0100

    Betreff: Hilfe

    Bitte helfen Sie.

    From: Hotel Tejo
    [mailto:desk@tejo.example]
    Sent: 4 March 2026 20:00:00 +0000
    Priority: High
    Subject: Room

    We are full.

    ----- Forwarded Message -----
    From: Air Azur <info@azur.example>To: Ann <ann@lee.example>Sent: 4 March 2026 18:00:00 +0100Subject: Delay

    You land at midnight.

    """
  stdout = """
    3 messages, oldest first. A ? marks what is uncertain.

    [1] 2026-03-04 18:00 +01:00  Air Azur <info@azur.example>
        To: Ann <ann@lee.example>
        Subject: Delay
        | You land at midnight.

    [2] 2026-03-04 20:00 +00:00  Hotel Tejo <desk@tejo.example>
        Priority: High
        Subject: Room
        | We are full.

    [3] 2026-03-04 23:40 +01:00  Ann Lee <ann@lee.example>
        Subject: Hilfe
        | Bitte helfen Sie.

    Removed: 1 line of text and 7 blank lines.

    """
  expect run_on(input, "--brief") == CommandResult { stdout }
}

test "a From that wraps doesn't hide a message" with scenarios {
  input = """
    From: Ann Lee <ann@lee.example>
    Date: Wed, 4 Mar 2026 23:40:00 +0000

    Please help.

    From: Hotel Tejo Reservations through Booking
    [mailto:4471982345@property.booking.example]
    Sent: Tuesday, March 3, 2026 10:00 AM
    To: Ann Lee
    Subject: Booking

    We have cancelled your room.
    """
  stdout = """
    2 messages, oldest first. A ? marks what is uncertain.

    [1] 2026-03-03 10:00 ?  Hotel Tejo Reservations through Booking <4471982345@property.booking.example>
        ? the time zone isn't known: "Tuesday, March 3, 2026 10:00 AM"
        To: Ann Lee
        Subject: Booking
        | We have cancelled your room.

    [2] 2026-03-04 23:40 +00:00  Ann Lee <ann@lee.example>
        | Please help.

    Removed: 0 lines of text and 3 blank lines.

    """
  expect run_on(input) == CommandResult { stdout }
}

test "a field that no list names doesn't hide a message" with scenarios {
  input = """
    From: Tom <tom@reed.example>
    Date: Wed, 4 Mar 2026 20:00:00 +0100
    Subject: Fwd

    See below

    From: Hotel <desk@hotel.example>
    Priority: High
    Sent: Wednesday, March 4, 2026 9:00 AM
    Categories: Travel
    To: Tom <tom@reed.example>
    Subject: Room

    Your room is gone. Your trip was:

    From: Lisbon
    Flight: AZ1822
    To: Paris
    Contact: care@air.example
    Date: 5 March 2026
    """
  stdout = """
    2 messages, oldest first. A ? marks what is uncertain.

    [1] 2026-03-04 09:00 ?  Hotel <desk@hotel.example>
        ? the time zone isn't known: "Wednesday, March 4, 2026 9:00 AM"
        Priority: High
        Categories: Travel
        To: Tom <tom@reed.example>
        Subject: Room
        | Your room is gone. Your trip was:
        |
        | From: Lisbon
        | Flight: AZ1822
        | To: Paris
        | Contact: care@air.example
        | Date: 5 March 2026

    [2] 2026-03-04 20:00 +01:00  Tom <tom@reed.example>
        Subject: Fwd
        | See below

    Removed: 0 lines of text and 4 blank lines.

    """
  expect run_on(input, "--brief") == CommandResult { stdout }
}

test "a transfer with a contact's address stays in the text" with scenarios {
  input = """
    From: Air <ops@air.example>
    Date: Wed, 4 Mar 2026 18:00:00 +0100
    Subject: Transfer

    Your transfers:

    From: Airport
    To: Hotel Tejo, contact desk@tejo.example
    Date: 5 March 2026 10:00

    From: Hotel Tejo, desk@tejo.example
    To: Airport
    Date: 7 March 2026 21:45 WET

    The driver waits at exit B.
    """
  stdout = """
    1 message, oldest first. A ? marks what is uncertain.

    [1] 2026-03-04 18:00 +01:00  Air <ops@air.example>
        Subject: Transfer
        | Your transfers:
        |
        | From: Airport
        | To: Hotel Tejo, contact desk@tejo.example
        | Date: 5 March 2026 10:00
        |
        | From: Hotel Tejo, desk@tejo.example
        | To: Airport
        | Date: 7 March 2026 21:45 WET
        |
        | The driver waits at exit B.

    Removed: 0 lines of text and 4 blank lines.

    """
  expect run_on(input) == CommandResult { stdout }
}

test "a date that touches an itinerary is marked" with scenarios {
  input = """
    From: Air <ops@air.example>
    To: Tom <tom@reed.example>
    Subject: Your flight
    Date: 9 March 2026 10:15 +0100
    From: Lisbon
    To: Paris
    """
  stdout = """
    1 message, oldest first. A ? marks what is uncertain.

    [1] 2026-03-09 10:15 +01:00 ?  Air <ops@air.example>
        ? it could be the date of a trip, and not of the message: "9 March 2026 10:15 +0100"
        To: Tom <tom@reed.example>
        Subject: Your flight
        | From: Lisbon
        | To: Paris

    Removed: 0 lines of text and 0 blank lines.

    """
  expect run_on(input, "--brief") == CommandResult { stdout }
}

test "a date right after a field that no list names is marked" with scenarios {
  input = """
    From: ops@air.example
    Flight: AZ1822
    Date: 9 March 2026 10:15 +0100

    Is it right?
    """
  stdout = """
    1 message, oldest first. A ? marks what is uncertain.

    [1] 2026-03-09 10:15 +01:00 ?  ops@air.example
        ? it could be the date of a trip, and not of the message: "9 March 2026 10:15 +0100"
        Flight: AZ1822
        | Is it right?

    Removed: 0 lines of text and 1 blank line.

    """
  expect run_on(input, "--brief") == CommandResult { stdout }
}

// Whole runs of the command: what goes as a signature, and what stays though it's repeated.
import server/scenarios { CommandResult }
import ../main { run_on }

test "a repeated instruction stays in the last message" with scenarios {
  input = """
    From: Air <ops@air.example>
    Date: Wed, 4 Mar 2026 20:00:00 +0100
    Subject: Update

    Dear Mr Reed,

    Your flight is delayed again.

    Do not go to the airport. Wait at your hotel for our call.

    From: Air <ops@air.example>
    Date: Wed, 4 Mar 2026 18:00:00 +0100
    Subject: Update

    Dear Mr Reed,

    Your flight is delayed.

    Do not go to the airport. Wait at your hotel for our call.
    """
  stdout = """
    2 messages, oldest first. A ? marks what is uncertain.

    [1] 2026-03-04 18:00 +01:00  Air <ops@air.example>
        Subject: Update
        | Dear Mr Reed,
        |
        | Your flight is delayed.

    [2] 2026-03-04 20:00 +01:00  Air <ops@air.example>
        Subject: Update
        | Dear Mr Reed,
        |
        | Your flight is delayed again.
        |
        | Do not go to the airport. Wait at your hotel for our call.

    Removed: 1 line of text and 7 blank lines.

    Signature or footer of Air <ops@air.example> (line 19)
        | Do not go to the airport. Wait at your hotel for our call.

    """
  expect run_on(input) == CommandResult { stdout }
}

test "a status that changes stays, even below the sender's name" with scenarios {
  input = """
    From: Hotel Tejo <desk@tejo.example>
    Sent: 3 March 2026 10:00:00 +0000

    A reminder about your booking.

    Hotel Tejo
    Status: CANCELLED
    Tel: +351 21 123 4567

    From: Hotel Tejo <desk@tejo.example>
    Sent: 2 March 2026 10:00:00 +0000

    Your booking has changed.

    Hotel Tejo
    Status: CANCELLED
    Tel: +351 21 123 4567

    From: Hotel Tejo <desk@tejo.example>
    Sent: 1 March 2026 10:00:00 +0000

    Here is your booking.

    Hotel Tejo
    Status: CONFIRMED
    Tel: +351 21 123 4567
    """
  stdout = """
    3 messages, oldest first. A ? marks what is uncertain.

    [1] 2026-03-01 10:00 +00:00  Hotel Tejo <desk@tejo.example>
        | Here is your booking.
        |
        | Status: CONFIRMED

    [2] 2026-03-02 10:00 +00:00  Hotel Tejo <desk@tejo.example>
        | Your booking has changed.
        |
        | Status: CANCELLED

    [3] 2026-03-03 10:00 +00:00  Hotel Tejo <desk@tejo.example>
        | A reminder about your booking.
        |
        | Status: CANCELLED

    Removed: 6 lines of text and 8 blank lines.

    """
  expect run_on(input, "--brief") == CommandResult { stdout }
}

test "two copies of a message keep their news, though their texts differ" with scenarios {
  input = """
    From: Ann Lee <ann@lee.example>
    Date: Wed, 4 Mar 2026 23:40:00 +0000

    On 3 Mar 2026 at 09:15, Hotel Tejo <desk@tejo.example> wrote:
    > About your mail to desk@tejo.example.
    >
    > We are sorry to say that a burst pipe has closed the hotel, so your booking
    > is cancelled. Please do not come here. Go to the Hotel Sol across the
    > square, which is holding a room for you.

    On 3 Mar 2026 at 09:15, Hotel Tejo <desk@tejo.example> wrote:
    > About your mail to desk@tejo.example<mailto:desk@tejo.example>.
    >
    > We are sorry to say that a burst pipe has closed the hotel, so your booking
    > is cancelled. Please do not come here. Go to the Hotel Sol across the
    > square, which is holding a room for you.
    """
  stdout = """
    3 messages, oldest first. A ? marks what is uncertain.

    [1] 2026-03-03 09:15 ?  Hotel Tejo <desk@tejo.example>
        ? the time zone isn't known: "3 Mar 2026 at 09:15"
        | About your mail to desk@tejo.example<mailto:desk@tejo.example>.
        |
        | We are sorry to say that a burst pipe has closed the hotel, so your booking
        | is cancelled. Please do not come here. Go to the Hotel Sol across the
        | square, which is holding a room for you.

    [2] 2026-03-03 09:15 ?  Hotel Tejo <desk@tejo.example>
        ? the time zone isn't known: "3 Mar 2026 at 09:15"
        | About your mail to desk@tejo.example.
        |
        | We are sorry to say that a burst pipe has closed the hotel, so your booking
        | is cancelled. Please do not come here. Go to the Hotel Sol across the
        | square, which is holding a room for you.

    [3] 2026-03-04 23:40 +00:00  Ann Lee <ann@lee.example>

    Removed: 0 lines of text and 4 blank lines.

    """
  expect run_on(input) == CommandResult { stdout }
}

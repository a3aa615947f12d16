// Whole runs of the command: reply lines, and whose words a quote has.
import server/scenarios { CommandResult }
import ../main { run_on }

test "a quote goes on after an answer between its lines" with scenarios {
  input = """
    From: Ann Lee <ann@lee.example>
    Date: Wed, 4 Mar 2026 23:40:00 +0000

    On 4 Mar 2026 at 09:15, Hotel Tejo <desk@tejo.example> wrote:
    > Do you need the room?
    Yes, I do.
    > On 3 Mar 2026 at 13:00, Air Azur <info@azur.example> wrote:
    >> Ms Lee is delayed.
    > Tell us soon.

    """
  stdout = """
    3 messages, oldest first. A ? marks what is uncertain.

    [1] 2026-03-03 13:00 ?  Air Azur <info@azur.example>
        ? the time zone isn't known: "3 Mar 2026 at 13:00"
        | Ms Lee is delayed.

    [2] 2026-03-04 09:15 ?  Hotel Tejo <desk@tejo.example>
        ? the time zone isn't known: "4 Mar 2026 at 09:15"
        | Do you need the room?
        |
        | Tell us soon.

    [3] 2026-03-04 23:40 +00:00  Ann Lee <ann@lee.example>
        | Yes, I do.

    Removed: 0 lines of text and 1 blank line.

    """
  expect run_on(input, "--brief") == CommandResult { stdout }
}

test "a separator and the reply line below it start one message" with scenarios {
  input = """
    From: Tom <tom@reed.example>
    Date: Wed, 4 Mar 2026 20:00:00 +0100
    Subject: Fwd

    See below

    -----Original Message-----
    On Wed, Mar 4, 2026 at 9:00 AM Hotel <h@h.example> wrote:
    > Room is gone.
    """
  stdout = """
    2 messages, oldest first. A ? marks what is uncertain.

    [1] 2026-03-04 09:00 ?  Hotel <h@h.example>
        ? the time zone isn't known: "Wed, Mar 4, 2026 at 9:00 AM"
        | Room is gone.

    [2] 2026-03-04 20:00 +01:00  Tom <tom@reed.example>
        Subject: Fwd
        | See below

    Removed: 1 line of text and 2 blank lines.

    Separators (line 7)
        | -----Original Message-----

    """
  expect run_on(input) == CommandResult { stdout }
}

test "a reply that begins with a quote keeps its own words" with scenarios {
  input = """
    From: Hotel Tejo <desk@tejo.example>
    Date: Wed, 4 Mar 2026 23:40:00 +0000

    Done.

    > On 4 Mar 2026, at 21:15, Ann Lee <ann@lee.example> wrote:
    >
    >> We can cancel the room for a fee.
    >
    > No, keep the room.
    """
  stdout = """
    2 messages, oldest first. A ? marks what is uncertain.

    [1] 2026-03-04 21:15 ?  Ann Lee <ann@lee.example>
        ? the time zone isn't known: "4 Mar 2026, at 21:15"
        | > We can cancel the room for a fee.
        |
        | No, keep the room.

    [2] 2026-03-04 23:40 +00:00  Hotel Tejo <desk@tejo.example>
        | Done.

    Removed: 0 lines of text and 4 blank lines.

    """
  expect run_on(input) == CommandResult { stdout }
}

test "a reply that begins with another reply keeps its own words" with scenarios {
  input = """
    From: Hotel Tejo <desk@tejo.example>
    Date: Wed, 4 Mar 2026 23:40:00 +0000

    Done.

    > On 4 Mar 2026, at 21:15, Ann Lee <ann@lee.example> wrote:
    >
    >> On 4 Mar 2026, at 20:00, Hotel Tejo <desk@tejo.example> wrote:
    >>
    >> We can cancel the room for a fee.
    >
    > No, keep the room.
    """
  stdout = """
    3 messages, oldest first. A ? marks what is uncertain.

    [1] 2026-03-04 20:00 ?  Hotel Tejo <desk@tejo.example>
        ? the time zone isn't known: "4 Mar 2026, at 20:00"
        | We can cancel the room for a fee.

    [2] 2026-03-04 21:15 ?  Ann Lee <ann@lee.example>
        ? the time zone isn't known: "4 Mar 2026, at 21:15"
        | No, keep the room.

    [3] 2026-03-04 23:40 +00:00  Hotel Tejo <desk@tejo.example>
        | Done.

    Removed: 0 lines of text and 5 blank lines.

    """
  expect run_on(input) == CommandResult { stdout }
}

// Whole runs of the command: how dates are read, and when they are in doubt.
import server/scenarios { CommandResult }
import ../main { run_on }

test "a year is guessed across New Year, and a time after its forwarder's is flagged"
    with scenarios {
  input = """
    From: Ann Lee <ann@lee.example>
    Date: Fri, 2 Jan 2026 08:00:00 +0000

    Any news?

    From: Hotel Tejo <desk@tejo.example>
    Sent: 2 January 2026 10:00:00 +0100

    We are full.

    From: Ann Lee
    Sent: 31 December 18:00

    I will be late.

    """
  stdout = """
    3 messages, oldest first. A ? marks what is uncertain.

    [1] 2025-12-31 18:00 ?  Ann Lee <ann@lee.example> ?
        ? the year is a guess; the time zone isn't known: "31 December 18:00"
        ? the address comes from another message with the same name
        | I will be late.

    [2] 2026-01-02 08:00 +00:00  Ann Lee <ann@lee.example>
        | Any news?

    [3] 2026-01-02 10:00 +01:00 ?  Hotel Tejo <desk@tejo.example>
        ? it's dated later than a message that forwards it
        | We are full.

    Removed: 0 lines of text and 5 blank lines.

    """
  expect run_on(input, "--brief") == CommandResult { stdout }
}

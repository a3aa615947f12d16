// Whole runs of the command: where each message begins, and whose words it has.
import server/scenarios { CommandResult }
import ../main { run_on }

test "a header may be double spaced, wrapped, or all on one line" with scenarios {
  input = """
    Von: Ann Lee <ann@lee.example>

    Gesendet: 04.03.2026 23:40:00 +0100

    Betreff: Hilfe

    Bitte helfen Sie.

    From: Hotel Tejo
    [mailto:desk@tejo.example]
    Sent: 4 March 2026 20:00:00 +0000
    Priority: High
    Subject: Room

    We are full.

    ----- Forwarded Message -----
    From: Air Azur <info@azur.example>To: Ann <ann@lee.example>Sent: 4 March 2026 18:00:00 +0100Subject: Delay

    You land at midnight.

    """
  stdout = """
    3 messages, oldest first. A ? marks what is uncertain.

    [1] 2026-03-04 18:00 +01:00  Air Azur <info@azur.example>
        To: Ann <ann@lee.example>
        Subject: Delay
        | You land at midnight.

    [2] 2026-03-04 20:00 +00:00  Hotel Tejo <desk@tejo.example>
        Priority: High
        Subject: Room
        | We are full.

    [3] 2026-03-04 23:40 +01:00  Ann Lee <ann@lee.example>
        Subject: Hilfe
        | Bitte helfen Sie.

    Removed: 1 line of text and 7 blank lines.

    """
  expect run_on(input, "--brief") == CommandResult { stdout }
}

test "a quote goes on after an answer between its lines" with scenarios {
  input = """
    From: Ann Lee <ann@lee.example>
    Date: Wed, 4 Mar 2026 23:40:00 +0000

    On 4 Mar 2026 at 09:15, Hotel Tejo <desk@tejo.example> wrote:
    > Do you need the room?
    Yes, I do.
    > On 3 Mar 2026 at 13:00, Air Azur <info@azur.example> wrote:
    >> Ms Lee is delayed.
    > Tell us soon.

    """
  stdout = """
    3 messages, oldest first. A ? marks what is uncertain.

    [1] 2026-03-03 13:00 ?  Air Azur <info@azur.example>
        ? the time zone isn't known: "3 Mar 2026 at 13:00"
        | Ms Lee is delayed.

    [2] 2026-03-04 09:15 ?  Hotel Tejo <desk@tejo.example>
        ? the time zone isn't known: "4 Mar 2026 at 09:15"
        | Do you need the room?
        |
        | Tell us soon.

    [3] 2026-03-04 23:40 +00:00  Ann Lee <ann@lee.example>
        | Yes, I do.

    Removed: 0 lines of text and 1 blank line.

    """
  expect run_on(input, "--brief") == CommandResult { stdout }
}

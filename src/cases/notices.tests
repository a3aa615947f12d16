// Whole runs of the command: the notices that a label list names.
import server/scenarios { CommandResult }
import ../main { run_on }

test "a notice goes if its lines are all in the ending of another text of the same minute"
    with scenarios {
  input = """
    From: Hotel Tejo <desk@tejo.example>
    Sent: 3 March 2026 10:00:40 +0000

    The room is ready.

    Kind regards

    Take care of your keys.
    Rua Augusta

    From: Hotel Tejo <desk@tejo.example>
    Sent: 3 March 2026 10:00:10 +0000

    The taxi is booked.

    Kind regards
    Rua Augusta
    Take care of your keys.

    """
  stdout = """
    2 messages, oldest first. A ? marks what is uncertain.

    [1] 2026-03-03 10:00 +00:00  Hotel Tejo <desk@tejo.example>
        | The taxi is booked.
        |
        | Kind regards
        | Rua Augusta
        | Take care of your keys.

    [2] 2026-03-03 10:00 +00:00  Hotel Tejo <desk@tejo.example>
        | The room is ready.
        |
        | Kind regards

    Removed: 2 lines of text and 6 blank lines.

    Signature or footer of Hotel Tejo <desk@tejo.example> (lines 8-9)
        | Take care of your keys.
        | Rua Augusta

    """
  expect run_on(input, list: "footer = Take care\n") == CommandResult { stdout }
}

test "a notice stays if it's all that a message has, or if its sender has it once" with scenarios {
  input = """
    From: Air Azur <info@azur.example>
    Sent: 3 March 2026 12:00:00 +0000

    CAUTION: outside mail.

    You are rebooked.

    From: Hotel Tejo <desk@tejo.example>
    Sent: 3 March 2026 11:00:00 +0000

    CAUTION: outside mail.

    From: Hotel Tejo <desk@tejo.example>
    Sent: 3 March 2026 10:00:00 +0000

    CAUTION: outside mail.

    The room is ready.

    """
  stdout = """
    3 messages, oldest first. A ? marks what is uncertain.

    [1] 2026-03-03 10:00 +00:00  Hotel Tejo <desk@tejo.example>
        | The room is ready.

    [2] 2026-03-03 11:00 +00:00  Hotel Tejo <desk@tejo.example>
        | CAUTION: outside mail.

    [3] 2026-03-03 12:00 +00:00  Air Azur <info@azur.example>
        | CAUTION: outside mail.
        |
        | You are rebooked.

    Removed: 1 line of text and 7 blank lines.

    """
  expect run_on(input, "--brief", list: "footer = CAUTION:\n") == CommandResult { stdout }
}

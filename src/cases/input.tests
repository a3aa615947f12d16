// Whole runs of the command: saved emails, HTML and mailbox files.
import server/scenarios { CommandResult }
import ../main { run_on }

test "an attached file is named, and an attached email is decoded" with scenarios {
  input = """
    From: Ann Lee <ann@lee.example>
    Date: Wed, 4 Mar 2026 23:40:00 +0000
    Content-Type: multipart/mixed; boundary=B

    --B

    Please help.
    --B
    Content-Type: application/pdf; name="ticket.pdf"
    Content-Disposition: attachment; filename="ticket.pdf"

    x
    --B
    Content-Type: message/rfc822

    From: Hotel Tejo <desk@tejo.example>
    Date: Wed, 4 Mar 2026 21:00:00 +0100
    Content-Transfer-Encoding: base64

    Q2FuY2VsbGVkLgo=
    --B--

    """
  stdout = """
    2 messages, oldest first. A ? marks what is uncertain.

    [1] 2026-03-04 21:00 +01:00  Hotel Tejo <desk@tejo.example>
        | Cancelled.

    [2] 2026-03-04 23:40 +00:00  Ann Lee <ann@lee.example>
        Attachment: ticket.pdf
        | Please help.

    Removed: 2 lines of text and 2 blank lines.

    Technical headers (lines 3, 9)
        | Content-Type: multipart/mixed; boundary=B
        | Content-Transfer-Encoding: base64

    """
  expect run_on(input) == CommandResult { stdout }
}

test "an email that's cut short is printed, and reported as damaged" with scenarios {
  input = """
    From: Air Azur <info@azur.example>
    Date: Wed, 4 Mar 2026 18:00:00 +0100
    Content-Type: multipart/mixed; boundary=B

    --B

    Your flight \u{1b}[2Jis cancelled.

    """
  stdout = """
    1 message, oldest first. A ? marks what is uncertain.

    [1] 2026-03-04 18:00 +01:00  Air Azur <info@azur.example>
        | Your flight \u{fffd}[2Jis cancelled.

    Removed: 1 line of text and 1 blank line.

    """
  result = run_on(input, "--brief")
  expect result.stdout == stdout and result.exit_code == 1 and result.stderr.contains("damaged")
}

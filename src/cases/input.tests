// Whole runs of the command: saved emails, HTML and mailbox files.
import server/scenarios { CommandResult }
import ../main { run_on }

test "an attached file is named, and an attached email is decoded" with scenarios {
  input = """
    From: Ann Lee <ann@lee.example>
    Date: Wed, 4 Mar 2026 23:40:00 +0000
    Content-Type: multipart/mixed; boundary=B

    --B

    Please help.
    --B
    Content-Type: application/pdf; name="ticket.pdf"
    Content-Disposition: attachment; filename="ticket.pdf"

    x
    --B
    Content-Type: message/rfc822

    From: Hotel Tejo <desk@tejo.example>
    Date: Wed, 4 Mar 2026 21:00:00 +0100
    Content-Transfer-Encoding: base64

    Q2FuY2VsbGVkLgo=
    --B--

    """
  stdout = """
    2 messages, oldest first. A ? marks what is uncertain.

    [1] 2026-03-04 21:00 +01:00  Hotel Tejo <desk@tejo.example>
        | Cancelled.

    [2] 2026-03-04 23:40 +00:00  Ann Lee <ann@lee.example>
        Attachment: ticket.pdf
        | Please help.

    Removed: 2 lines of text and 2 blank lines.

    Technical headers (lines 3, 9)
        | Content-Type: multipart/mixed; boundary=B
        | Content-Transfer-Encoding: base64

    """
  expect run_on(input) == CommandResult { stdout }
}

test "an email that's cut short is printed, and reported as damaged" with scenarios {
  input = """
    From: Air Azur <info@azur.example>
    Date: Wed, 4 Mar 2026 18:00:00 +0100
    Content-Type: multipart/mixed; boundary=B

    --B

    Your flight \u{1b}[2Jis cancelled.

    """
  stdout = """
    1 message, oldest first. A ? marks what is uncertain.

    [1] 2026-03-04 18:00 +01:00  Air Azur <info@azur.example>
        | Your flight \u{fffd}[2Jis cancelled.

    Removed: 1 line of text and 1 blank line.

    """
  result = run_on(input, "--brief")
  expect result.stdout == stdout and result.exit_code == 1 and result.stderr.contains("damaged")
}

test "text that's struck out is marked" with scenarios {
  input = """
    From: Air <ops@air.example>
    Date: Wed, 4 Mar 2026 20:00:00 +0100
    Subject: Schedule change
    MIME-Version: 1.0
    Content-Type: text/html; charset=utf-8

    <div>You leave at <s>10:15</s> 14:40.</div><div>Gate <span style="color:red; text-decoration: line-through">B2 <del>or</del> <span>B7</span> west</span> C4<s> </s></div><div><strike>Seat 4A<br>Meal included</strike></div><div>Seat 9C</div>
    """
  stdout = """
    1 message, oldest first. A ? marks what is uncertain.

    [1] 2026-03-04 20:00 +01:00  Air <ops@air.example>
        Subject: Schedule change
        | You leave at [struck out: 10:15] 14:40.
        | Gate [struck out: B2 or B7 west] C4
        | [struck out: Seat 4A]
        | [struck out: Meal included]
        | Seat 9C

    Removed: 2 lines of text and 1 blank line.

    """
  expect run_on(input, "--brief") == CommandResult { stdout }
}

test "HTML keeps apart the numbers that its reader sees apart" with scenarios {
  input = """
    From: Air Azur <info@azur.example>
    Date: Wed, 4 Mar 2026 23:40:00 +0000
    Content-Type: text/html

    Gate 12</br>30 minutes to board
    <table><tr><td>Departs<br>10:15</td><td>Arrives<br>12:30</td></tr><tr><td>Seat</td><td>14C</td></tr></table>
    <span style="display:block">Terminal 1</span><span style="display: block">2 bags</span>
    <div>Pay EUR 120<sup>50</sup> by the 5<sup>th</sup>.</div>
    """
  stdout = """
    1 message, oldest first. A ? marks what is uncertain.

    [1] 2026-03-04 23:40 +00:00  Air Azur <info@azur.example>
        | Gate 12
        | 30 minutes to board
        | Departs
        | 10:15
        | Arrives
        | 12:30
        | Seat 14C
        | Terminal 1
        | 2 bags
        | Pay EUR 120^50 by the 5th.

    Removed: 1 line of text and 1 blank line.

    """
  expect run_on(input, "--brief") == CommandResult { stdout }
}

test "a mailbox file is split, though its emails have only From, Date and Subject" with scenarios {
  input = """
    From ann@lee.example Wed Mar 4 23:40:00 2026
    From: Ann Lee <ann@lee.example>
    Date: Wed, 4 Mar 2026 23:40:00 +0000
    Subject: Help

    Please help.

    From desk@tejo.example Wed Mar 4 23:50:00 2026
    From: Hotel Tejo <desk@tejo.example>
    Date: Wed, 4 Mar 2026 23:50:00 +0000
    Subject: Room

    Cancelled.
    """
  stdout = """
    2 messages, oldest first. A ? marks what is uncertain.

    [1] 2026-03-04 23:40 +00:00  Ann Lee <ann@lee.example>
        Subject: Help
        | Please help.

    [2] 2026-03-04 23:50 +00:00  Hotel Tejo <desk@tejo.example>
        Subject: Room
        | Cancelled.

    Removed: 2 lines of text and 3 blank lines.

    Separators (lines 1, 8)
        | From ann@lee.example Wed Mar 4 23:40:00 2026
        | From desk@tejo.example Wed Mar 4 23:50:00 2026

    """
  expect run_on(input) == CommandResult { stdout }
}

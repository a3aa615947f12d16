// Whole runs of the command: how dates are read, and when they are in doubt.
import server/scenarios { CommandResult }
import ../main { run_on }

test "a year is guessed across New Year, and a time after its forwarder's is flagged"
    with scenarios {
  input = """
    From: Ann Lee <ann@lee.example>
    Date: Fri, 2 Jan 2026 08:00:00 +0000

    Any news?

    From: Hotel Tejo <desk@tejo.example>
    Sent: 2 January 2026 10:00:00 +0100

    We are full.

    From: Ann Lee
    Sent: 31 December 18:00

    I will be late.

    """
  stdout = """
    3 messages, oldest first. A ? marks what is uncertain.

    [1] 2025-12-31 18:00 ?  Ann Lee <ann@lee.example> ?
        ? the year is a guess; the time zone isn't known: "31 December 18:00"
        ? the address comes from another message with the same name
        | I will be late.

    [2] 2026-01-02 08:00 +00:00  Ann Lee <ann@lee.example>
        | Any news?

    [3] 2026-01-02 10:00 +01:00 ?  Hotel Tejo <desk@tejo.example>
        ? it's dated later than a message that forwards it
        | We are full.

    Removed: 0 lines of text and 5 blank lines.

    """
  expect run_on(input, "--brief") == CommandResult { stdout }
}

test "Chinese parts of the day" with scenarios {
  input = """
    From: Air <ops@air.example>
    Sent: 2026年3月5日 GMT+8 晚上12:30

    four

    From: Air <ops@air.example>
    Sent: 2026年3月4日 星期三 GMT+8 傍晚6:30

    three

    From: Air <ops@air.example>
    Sent: 2026年3月4日 GMT+8 中午11:30

    two

    From: Air <ops@air.example>
    Sent: 2026年3月4日 GMT+8 清晨6:30

    one
    """
  stdout = """
    4 messages, oldest first. A ? marks what is uncertain.

    [1] 2026-03-04 06:30 +08:00  Air <ops@air.example>
        | one

    [2] 2026-03-04 11:30 +08:00  Air <ops@air.example>
        | two

    [3] 2026-03-04 18:30 +08:00  Air <ops@air.example>
        | three

    [4] 2026-03-05 00:30 +08:00 ?  Air <ops@air.example>
        ? part of the date isn't understood: "2026年3月5日 GMT+8 晚上12:30"
        | four

    Removed: 0 lines of text and 7 blank lines.

    """
  expect run_on(input, "--brief") == CommandResult { stdout }
}

test "a word in a date that no list names is a doubt" with scenarios {
  input = """
    From: Air <ops@air.example>
    Sent: 2026-03-04 오후 3:15:00 +0900

    four

    From: Air <ops@air.example>
    Sent: Tue, 3 Mar 2026 at 19:30:00 CET

    three

    From: Air <ops@air.example>
    Sent: Montag, 2. März 2026 um 19:30:00 MEZ

    two

    From: Air <ops@air.example>
    Sent: 1 March 2026, evening, 7:30 +0100

    one
    """
  stdout = """
    4 messages, oldest first. A ? marks what is uncertain.

    [1] 2026-03-01 07:30 +01:00 ?  Air <ops@air.example>
        ? part of the date isn't understood: "1 March 2026, evening, 7:30 +0100"
        | one

    [2] 2026-03-02 19:30 +01:00  Air <ops@air.example>
        | two

    [3] 2026-03-03 19:30 +01:00  Air <ops@air.example>
        | three

    [4] 2026-03-04 03:15 +09:00 ?  Air <ops@air.example>
        ? part of the date isn't understood: "2026-03-04 오후 3:15:00 +0900"
        | four

    Removed: 0 lines of text and 7 blank lines.

    """
  expect run_on(input, "--brief") == CommandResult { stdout }
}

test "the user's lists name the words of a date" with scenarios {
  input = """
    From: Air <ops@air.example>
    Sent: 2026-03-04 수요일 오후 3:15:00 +0900

    one
    """
  stdout = """
    1 message, oldest first. A ? marks what is uncertain.

    [1] 2026-03-04 15:15 +09:00  Air <ops@air.example>
        | one

    Removed: 0 lines of text and 1 blank line.

    """
  list = "am = 오전\npm = 오후\ndate-word = 화요일 | 수요일\n"
  expect run_on(input, "--brief", list) == CommandResult { stdout }
}

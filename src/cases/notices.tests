// Whole runs of the command: the notices that a label list names.
import json
import server/scenarios { CommandResult }
import ../main { run_on }

test "a notice goes if its lines are all in the ending of another text of the same minute"
    with scenarios {
  input = """
    From: Hotel Tejo <desk@tejo.example>
    Sent: 3 March 2026 10:00:40 +0000

    The room is ready.

    Kind regards

    Take care of your keys.
    Rua Augusta

    From: Hotel Tejo <desk@tejo.example>
    Sent: 3 March 2026 10:00:10 +0000

    The taxi is booked.

    Kind regards
    Rua Augusta
    Take care of your keys.

    """
  stdout = """
    2 messages, oldest first. A ? marks what is uncertain.

    [1] 2026-03-03 10:00 +00:00  Hotel Tejo <desk@tejo.example>
        | The taxi is booked.
        |
        | Kind regards
        | Rua Augusta
        | Take care of your keys.

    [2] 2026-03-03 10:00 +00:00  Hotel Tejo <desk@tejo.example>
        | The room is ready.
        |
        | Kind regards

    Removed: 2 lines of text and 6 blank lines.

    Signature or footer of Hotel Tejo <desk@tejo.example> (lines 8-9)
        | Take care of your keys.
        | Rua Augusta

    """
  expect run_on(input, list: "footer = Take care\n") == CommandResult { stdout }
}

test "a notice stays if it's all that a message has, or if its sender has it once" with scenarios {
  input = """
    From: Air Azur <info@azur.example>
    Sent: 3 March 2026 12:00:00 +0000

    CAUTION: outside mail.

    You are rebooked.

    From: Hotel Tejo <desk@tejo.example>
    Sent: 3 March 2026 11:00:00 +0000

    CAUTION: outside mail.

    From: Hotel Tejo <desk@tejo.example>
    Sent: 3 March 2026 10:00:00 +0000

    CAUTION: outside mail.

    The room is ready.

    """
  stdout = """
    3 messages, oldest first. A ? marks what is uncertain.

    [1] 2026-03-03 10:00 +00:00  Hotel Tejo <desk@tejo.example>
        | The room is ready.

    [2] 2026-03-03 11:00 +00:00  Hotel Tejo <desk@tejo.example>
        | CAUTION: outside mail.

    [3] 2026-03-03 12:00 +00:00  Air Azur <info@azur.example>
        | CAUTION: outside mail.
        |
        | You are rebooked.

    Removed: 1 line of text and 7 blank lines.

    """
  expect run_on(input, "--brief", list: "footer = CAUTION:\n") == CommandResult { stdout }
}

test "a notice goes from the top of each message" with scenarios {
  list = "footer = CAUTION: This email originated\n"
  input = """
    From: Hotel Tejo <desk@tejo.example>
    Date: Wed, 4 Mar 2026 23:40:00 +0000
    Subject: RE: Booking

    CAUTION: This email originated from outside of the organization.
    Do not click links.

    We have cancelled your booking.

    On 4 Mar 2026 at 09:15:00 +0000, Hotel Tejo <desk@tejo.example> wrote:
    > CAUTION: This email originated from outside of the organization.
    > Do not click links.
    >
    > Your booking is confirmed.
    """
  stdout = """
    2 messages, oldest first. A ? marks what is uncertain.

    [1] 2026-03-04 09:15 +00:00  Hotel Tejo <desk@tejo.example>
        | Your booking is confirmed.

    [2] 2026-03-04 23:40 +00:00  Hotel Tejo <desk@tejo.example>
        Subject: RE: Booking
        | We have cancelled your booking.

    Removed: 4 lines of text and 4 blank lines.

    Signature or footer of Hotel Tejo <desk@tejo.example> (lines 5-6, 11-12)
        | CAUTION: This email originated from outside of the organization.
        | Do not click links.

    """
  expect run_on(input, list: list) == CommandResult { stdout }
}

test "a notice goes though it's wrapped and has a date" with scenarios {
  list = "# The desk's notices\nfooter = CAUTION: This email | esta  MENSAGEM e confidencial\n"
  input = """
    From: Hotel Tejo <desk@tejo.example>
    Date: Wed, 4 Mar 2026 23:40:00 +0000
    Subject: RE: Booking

    We have cancelled your booking.

    Kind regards,
    Hotel Tejo

    Esta mensagem é confidencial. Regulamento de 27 de abril de 2016.

    On 4 Mar 2026 at 09:15:00 +0000, Hotel Tejo <desk@tejo.example> wrote:
    > Your booking is confirmed.
    >
    > Kind regards,
    > Hotel Tejo
    >
    > Esta mensagem
    > é confidencial. Regulamento de
    > 27 de abril de 2016.
    """
  stdout = """
    2 messages, oldest first. A ? marks what is uncertain.

    [1] 2026-03-04 09:15 +00:00  Hotel Tejo <desk@tejo.example>
        | Your booking is confirmed.

    [2] 2026-03-04 23:40 +00:00  Hotel Tejo <desk@tejo.example>
        Subject: RE: Booking
        | We have cancelled your booking.

    Removed: 8 lines of text and 6 blank lines.

    Signature or footer of Hotel Tejo <desk@tejo.example> (lines 7-8, 10, 15-16, 18-20)
        | Kind regards,
        | Hotel Tejo
        | Esta mensagem é confidencial. Regulamento de 27 de abril de 2016.
        | Esta mensagem
        | é confidencial. Regulamento de
        | 27 de abril de 2016.

    """
  expect run_on(input, list: list) == CommandResult { stdout }
}

test "a notice goes below a greeting and above a closing" with scenarios {
  list = "footer = Download our app\n"
  input = """
    From: Air Azur <info@azur.example>
    Date: Wed, 4 Mar 2026 18:02:00 +0100
    Subject: Your flight

    Dear Ms Lee,

    Download our app before 23:59 and win a trip!

    Your flight is cancelled.

    Kind regards,
    Air Azur

    On 3 Mar 2026 at 10:00:00 +0100, Air Azur <info@azur.example> wrote:
    > Dear Ms Lee,
    >
    > Check-in is open.
    >
    > Download our app before 23:59 and win a trip!
    >
    > Kind regards,
    > Air Azur
    """
  stdout = """
    2 messages, oldest first. A ? marks what is uncertain.

    [1] 2026-03-03 10:00 +01:00  Air Azur <info@azur.example>
        | Dear Ms Lee,
        |
        | Check-in is open.

    [2] 2026-03-04 18:02 +01:00  Air Azur <info@azur.example>
        Subject: Your flight
        | Dear Ms Lee,
        |
        | Your flight is cancelled.

    Removed: 6 lines of text and 8 blank lines.

    Signature or footer of Air Azur <info@azur.example> (lines 7, 11-12, 19, 21-22)
        | Download our app before 23:59 and win a trip!
        | Kind regards,
        | Air Azur

    """
  expect run_on(input, list: list) == CommandResult { stdout }
}

test "a phrase that doesn't begin a paragraph removes nothing" with scenarios {
  list = "footer = CAUTION:\n"
  input = """
    From: Hotel Tejo <desk@tejo.example>
    Date: Wed, 4 Mar 2026 23:40:00 +0000
    Subject: CAUTION: wet floor

    Use the side door.
    CAUTION: the lobby is flooded.

    We have moved you to the annex.

    On 4 Mar 2026 at 09:15:00 +0000, Hotel Tejo <desk@tejo.example> wrote:
    > Use the side door.
    > CAUTION: the lobby is flooded.
    >
    > Your booking is confirmed.
    """
  stdout = """
    2 messages, oldest first. A ? marks what is uncertain.

    [1] 2026-03-04 09:15 +00:00  Hotel Tejo <desk@tejo.example>
        | Use the side door.
        | CAUTION: the lobby is flooded.
        |
        | Your booking is confirmed.

    [2] 2026-03-04 23:40 +00:00  Hotel Tejo <desk@tejo.example>
        Subject: CAUTION: wet floor
        | Use the side door.
        | CAUTION: the lobby is flooded.
        |
        | We have moved you to the annex.

    Removed: 0 lines of text and 4 blank lines.

    """
  expect run_on(input, "--brief", list) == CommandResult { stdout }
}

const from_a_phone = """
  From: Tom Reed <tom@reed.example>
  Date: Thu, 5 Mar 2026 01:12:00 +0000
  Subject: Fwd: Late

  The hotel says no room.

  Sent from my iPhone

  On 4 Mar 2026 at 18:02:00 +0000, Tom Reed <tom@reed.example> wrote:
  > My flight is late.
  >
  > Sent from my iPhone
  """

test "a short notice doesn't stay in its last message" with scenarios {
  list = "footer = Get Outlook for\nfooter = Sent from my\n"
  stdout = """
    2 messages, oldest first, on the clock of Europe/Paris. A ? marks what is uncertain.

    [1] 2026-03-04 19:02 +01:00  Tom Reed <tom@reed.example>
        = 2026-03-04 18:02 +00:00
        | My flight is late.

    [2] 2026-03-05 02:12 +01:00  Tom Reed <tom@reed.example>
        = 2026-03-05 01:12 +00:00
        Subject: Fwd: Late
        | The hotel says no room.

    Removed: 2 lines of text and 4 blank lines.

    """
  expect run_on(from_a_phone, "--clock Europe/Paris --brief", list) == CommandResult { stdout }
}

test "the JSON lists a notice as a signature" with scenarios {
  report = """
    \{"messages": [
      \{"number": 1, "forwarded_in": 2, "name": "Tom Reed", "address": "tom@reed.example",
       "sender_doubt": null, "time": "2026-03-04T18:02:00+00:00", "time_doubts": [],
       "fields": [
         \{"kind": "from", "label": "", "value": "Tom Reed <tom@reed.example>"},
         \{"kind": "date", "label": "", "value": "4 Mar 2026 at 18:02:00 +0000"}],
       "text": "My flight is late.",
       "header_lines": [
         \{"line": 9, "text": "On 4 Mar 2026 at 18:02:00 +0000, Tom Reed <tom@reed.example> wrote:"}],
       "text_lines": [
         \{"line": 10, "text": "> My flight is late."}]},
      \{"number": 2, "forwarded_in": null, "name": "Tom Reed", "address": "tom@reed.example",
       "sender_doubt": null, "time": "2026-03-05T01:12:00+00:00", "time_doubts": [],
       "fields": [
         \{"kind": "from", "label": "From", "value": "Tom Reed <tom@reed.example>"},
         \{"kind": "date", "label": "Date", "value": "Thu, 5 Mar 2026 01:12:00 +0000"},
         \{"kind": "subject", "label": "Subject", "value": "Fwd: Late"}],
       "text": "The hotel says no room.",
       "header_lines": [
         \{"line": 1, "text": "From: Tom Reed <tom@reed.example>"},
         \{"line": 2, "text": "Date: Thu, 5 Mar 2026 01:12:00 +0000"},
         \{"line": 3, "text": "Subject: Fwd: Late"}],
       "text_lines": [
         \{"line": 5, "text": "The hotel says no room."}]}],
     "removed": [
      \{"line": 4, "text": "", "reason": "blank"},
      \{"line": 6, "text": "", "reason": "blank"},
      \{"line": 7, "text": "Sent from my iPhone", "reason": "signature", "message": 2},
      \{"line": 8, "text": "", "reason": "blank"},
      \{"line": 11, "text": ">", "reason": "blank"},
      \{"line": 12, "text": "> Sent from my iPhone", "reason": "signature", "message": 1}]}
    """
  stdout = json.pretty(report) + "\n"
  expect run_on(from_a_phone, "--json", "footer = Sent from my\n") == CommandResult { stdout }
}

test "an empty phrase is refused" with scenarios {
  stderr = "unchain: desk.txt, line 1: a value is empty\n"
  expect run_on(from_a_phone, list: "footer = Sent from my |\n")
    == CommandResult { exit_code: 2, stderr }
}

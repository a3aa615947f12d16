// Whole runs of the command: the desk's clock.
import server/scenarios { CommandResult }
import ../main { run_on }

test "--clock converts each time that has a zone, and shows the others as written" with scenarios {
  input = """
    From: a@x
    Sent: 4 June 2026 19:40:00 -0500

    four

    From: b@x
    Sent: 4 June 2026 12:00:00 +0100

    three

    From: c@x
    Sent: 3 June 12:00:00 +0200

    two

    From: d@x
    Sent: 2 June 2026

    one
    """
  stdout = """
    4 messages, oldest first, on the clock of Europe/London. A ? marks what is uncertain.

    [1] 2026-06-02 (as written) ?  d@x
        ? no time of day is given: "2 June 2026"
        | one

    [2] 2026-06-03 11:00 +01:00 ?  c@x
        ? the year is a guess: "3 June 12:00:00 +0200"
        | two

    [3] 2026-06-04 12:00 +01:00  b@x
        | three

    [4] 2026-06-05 01:40 +01:00  a@x
        = 2026-06-04 19:40 -05:00
        | four

    Removed: 0 lines of text and 7 blank lines.

    """
  expect run_on(input, "--brief --clock Europe/London") == CommandResult { stdout }
}

const room_given_away = """
  From: Tom <tom@reed.example>
  Date: Wed, 4 Mar 2026 19:40:00 -0500
  Subject: Fwd: Room

  They gave my room away.

  From: Hotel <desk@isartor.example>
  Sent: Wednesday, March 4, 2026 5:55 PM
  Subject: Room

  We are now full.

  Am 04.03.2026 um 18:10 schrieb Tom <tom@reed.example>:
  > I will be a day late.
  >
  > From: Air <ops@air.example>
  > Date: 4 March 2026 at 16:02:00 CET
  > Subject: Cancelled
  >
  > Your flight is cancelled.
  """

test "a quoted date is read by its forwarder's clock" with scenarios {
  stdout = """
    4 messages, oldest first, on the clock of Europe/London. A ? marks what is uncertain.

    [1] 2026-03-04 15:02 +00:00  Air <ops@air.example>
        = 2026-03-04 16:02 +01:00
        Subject: Cancelled
        | Your flight is cancelled.

    [2] 2026-03-04 17:10 +00:00 ?  Tom <tom@reed.example>
        ? the time zone is assumed to be Europe/Berlin: "04.03.2026 um 18:10"
        | I will be a day late.

    [3] 2026-03-04 22:55 +00:00 ?  Hotel <desk@isartor.example>
        ? the time zone is assumed to be -05:00: "Wednesday, March 4, 2026 5:55 PM"
        Subject: Room
        | We are now full.

    [4] 2026-03-05 00:40 +00:00  Tom <tom@reed.example>
        = 2026-03-04 19:40 -05:00
        Subject: Fwd: Room
        | They gave my room away.

    Removed: 0 lines of text and 6 blank lines.

    """
  options = "--brief --clock Europe/London --zone @isartor.example=Europe/Berlin"
  expect run_on(room_given_away, options) == CommandResult { stdout }
}

test "a doubt names the forwarder whose zone is needed" with scenarios {
  stdout = """
    4 messages, oldest first, on the clock of Europe/London. A ? marks what is uncertain.

    [1] 2026-03-04 15:02 +00:00  Air <ops@air.example>
        = 2026-03-04 16:02 +01:00
        Subject: Cancelled
        | Your flight is cancelled.

    [2] 2026-03-04 18:10 (as written) ?  Tom <tom@reed.example>
        ? the time zone of desk@isartor.example isn't known: "04.03.2026 um 18:10"
        | I will be a day late.

    [3] 2026-03-04 22:55 +00:00 ?  Hotel <desk@isartor.example>
        ? the time zone is assumed to be -05:00: "Wednesday, March 4, 2026 5:55 PM"
        Subject: Room
        | We are now full.

    [4] 2026-03-05 00:40 +00:00  Tom <tom@reed.example>
        = 2026-03-04 19:40 -05:00
        Subject: Fwd: Room
        | They gave my room away.

    Removed: 0 lines of text and 6 blank lines.

    """
  options = "--brief --clock Europe/London --zone tom@other.example=Asia/Tokyo"
  expect run_on(room_given_away, options) == CommandResult { stdout }
}

test "a zone is given for an address, a domain or anyone else" with scenarios {
  input = """
    Please see below.

    From: Desk <DESK@hotel.example>
    Sent: 4 June 2026 15:00

    three

    From: Sales <sales@hotel.example>
    Sent: 4 June 2026 at 12:00:00 BST

    two

    From: Air <ops@air.example>
    Sent: 4 June 2026 02:00

    one
    """
  stdout = """
    4 messages, oldest first, on the clock of Asia/Kolkata. A ? marks what is uncertain.

    [1] 2026-06-03 22:30 +05:30 ?  Air <ops@air.example>
        ? the time zone is assumed to be Asia/Tokyo: "4 June 2026 02:00"
        | one

    [2] 2026-06-04 16:30 +05:30 ?  Sales <sales@hotel.example>
        ? the time zone is assumed to be Europe/London; part of the date isn't understood: "4 June 2026 at 12:00:00 BST"
        | two

    [3] 2026-06-05 00:30 +05:30 ?  Desk <DESK@hotel.example>
        ? the time zone is assumed to be America/New_York: "4 June 2026 15:00"
        | three

    [4] unknown time ?  unknown sender ?
        ? no date is given
        ? no sender is given
        | Please see below.

    Removed: 0 lines of text and 6 blank lines.

    """
  options = "--brief --clock Asia/Kolkata --zone Desk@Hotel.example=Europe/Paris --zone desk@hotel.example=Europe/London --zone @HOTEL.example=Asia/Tokyo --zone America/New_York"
  expect run_on(input, options) == CommandResult { stdout }
}

test "summer time counts, and a time that's skipped isn't converted" with scenarios {
  input = """
    From: Tom <tom@reed.example>
    Sent: 29 March 2026 09:00

    five

    From: Air <ops@air.example>
    Sent: 29 March 2026 02:30

    four

    From: Air <ops@air.example>
    Sent: 29 March 2026 01:00:00 +0000

    three

    From: Air <ops@air.example>
    Sent: 29 March 2026 00:59:00 +0000

    two

    From: Air <ops@air.example>
    Sent: 28 March 2026

    one
    """
  stdout = """
    5 messages, oldest first, on the clock of Europe/London. A ? marks what is uncertain.

    [1] 2026-03-28 (as written) ?  Air <ops@air.example>
        ? no time of day is given: "28 March 2026"
        | one

    [2] 2026-03-29 00:59 +00:00  Air <ops@air.example>
        | two

    [3] 2026-03-29 02:00 +01:00  Air <ops@air.example>
        = 2026-03-29 01:00 +00:00
        | three

    [4] 2026-03-29 02:30 (as written) ?  Air <ops@air.example>
        ? the time zone isn't known: "29 March 2026 02:30"
        | four

    [5] 2026-03-29 09:00 +01:00 ?  Tom <tom@reed.example>
        ? the time zone is assumed to be Europe/London: "29 March 2026 09:00"
        | five

    Removed: 0 lines of text and 9 blank lines.

    """
  options = "--brief --clock Europe/London --zone Europe/Berlin"
  expect run_on(input, options) == CommandResult { stdout }
}

test "assumed zones order messages that are side by side, and never overrule the nesting"
    with scenarios {
  input = """
    From: Tom <tom@reed.example>
    Date: Wed, 4 Mar 2026 23:00:00 +0000
    Subject: Fwd

    Here they all are.

    > From: Air <ops@air.example>
    > Sent: 4 March 2026 19:00:00 +0000
    >
    > Cancelled.

    And this:

    > From: Rail <info@rail.example>
    > Sent: 4 March 2026 17:00
    >
    > Sold out.

    And these:

    From: Hotel <desk@hotel.example>
    Sent: 4 March 2026 15:00

    Confirmed.

    From: Cars <hire@cars.example>
    Sent: 4 March 2026 21:00

    No car left.
    """
  stdout = """
    5 messages, oldest first, on the clock of UTC. A ? marks what is uncertain.

    [1] 2026-03-04 19:00 +00:00  Air <ops@air.example>
        | Cancelled.

    [2] 2026-03-04 21:00 +00:00 ?  Cars <hire@cars.example>
        ? the time zone is assumed to be Europe/Lisbon: "4 March 2026 21:00"
        ? it seems to be later than the message that forwards it
        | No car left.

    [3] 2026-03-04 20:00 +00:00 ?  Hotel <desk@hotel.example>
        ? the time zone is assumed to be America/New_York: "4 March 2026 15:00"
        | Confirmed.

    [4] 2026-03-04 22:00 +00:00 ?  Rail <info@rail.example>
        ? the time zone is assumed to be America/New_York: "4 March 2026 17:00"
        | Sold out.

    [5] 2026-03-04 23:00 +00:00  Tom <tom@reed.example>
        Subject: Fwd
        | Here they all are.
        |
        | And this:
        |
        | And these:

    Removed: 0 lines of text and 11 blank lines.

    """
  options = "--brief --clock UTC --zone tom@reed.example=America/New_York --zone @hotel.example=Europe/Lisbon"
  expect run_on(input, options) == CommandResult { stdout }
}

test "the JSON has the desk's time and the assumed zone only with --clock" with scenarios {
  input = "Help\n\nFrom: a@x\nSent: 4 June 2026 19:40:30 -0500\n\nHi"
  expect not run_on(input, "--json").stdout.contains(each("desk_time", "assumed_zone"))
  output = run_on(input, "--json --clock UTC").stdout
  expect output.contains(`"desk_time": "2026-06-05T00:40:30+00:00",`)
  expect output.contains(`"desk_time": null,`) and output.contains(`"assumed_zone": null,`)
}

test "the JSON has the written time, the desk's and the new doubts" with scenarios {
  input = """
    From: Tom <tom@reed.example>
    Sent: 4 March 2026 19:40:30 -0500

    two

    From: Air <ops@air.example>
    Sent: 4 March 2026 19:41

    one
    """
  stdout = """
    \{
      "messages": [
        \{
          "number": 1,
          "forwarded_in": 2,
          "name": "Air",
          "address": "ops@air.example",
          "sender_doubt": null,
          "time": "2026-03-04T19:41:00",
          "desk_time": "2026-03-05T01:41:00+01:00",
          "assumed_zone": "-05:00",
          "time_doubts": [
            "assumed_zone",
            "seems_later_than_forwarder"
          ],
          "fields": [
            \{
              "kind": "from",
              "label": "From",
              "value": "Air <ops@air.example>"
            },
            \{
              "kind": "date",
              "label": "Sent",
              "value": "4 March 2026 19:41"
            }
          ],
          "text": "one",
          "header_lines": [
            \{
              "line": 6,
              "text": "From: Air <ops@air.example>"
            },
            \{
              "line": 7,
              "text": "Sent: 4 March 2026 19:41"
            }
          ],
          "text_lines": [
            \{
              "line": 9,
              "text": "one"
            }
          ]
        },
        \{
          "number": 2,
          "forwarded_in": null,
          "name": "Tom",
          "address": "tom@reed.example",
          "sender_doubt": null,
          "time": "2026-03-04T19:40:30-05:00",
          "desk_time": "2026-03-05T01:40:30+01:00",
          "assumed_zone": null,
          "time_doubts": [],
          "fields": [
            \{
              "kind": "from",
              "label": "From",
              "value": "Tom <tom@reed.example>"
            },
            \{
              "kind": "date",
              "label": "Sent",
              "value": "4 March 2026 19:40:30 -0500"
            }
          ],
          "text": "two",
          "header_lines": [
            \{
              "line": 1,
              "text": "From: Tom <tom@reed.example>"
            },
            \{
              "line": 2,
              "text": "Sent: 4 March 2026 19:40:30 -0500"
            }
          ],
          "text_lines": [
            \{
              "line": 4,
              "text": "two"
            }
          ]
        }
      ],
      "removed": [
        \{
          "line": 3,
          "text": "",
          "reason": "blank"
        },
        \{
          "line": 5,
          "text": "",
          "reason": "blank"
        },
        \{
          "line": 8,
          "text": "",
          "reason": "blank"
        }
      ]
    }

    """
  options = "--json --clock Europe/Paris"
  expect run_on(input, options) == CommandResult { stdout }
}

// These tests run the real main on a simulated machine.
import json
import server/scenarios { CommandResult, run_command, start_command, write_file }

const email = """
  Please help.

  -----Original Message-----
  From: Ann Lee <ann@lee.example>
  Sent: Tuesday, March 3, 2026 11:15 PM
  Subject: Stranded

  My flight is gone.
  """

fn with_tool(scene: fn()) {
  scenarios.run(main, autostart: false, files: [("in", email)], scene)
}

// Runs the command once, for the tests in cases/. `list` is the text of a label list to give it.
pub fn run_on(input: Str, options: Str = "", list: Str? = none) -> CommandResult {
  var result = CommandResult {}
  with_tool(() => {
    if list is some(text) { write_file("desk.txt", text) }
    labels_option = if list is none { "" } else { "--labels desk.txt " }
    result = run_command(labels_option + options, input: input)
  })

  result
}

test "prints the history, and then the removed material" with scenarios {
  brief = """
    2 messages, oldest first. A ? marks what is uncertain.

    [1] 2026-03-03 23:15 ?  Ann Lee <ann@lee.example>
        ? the time zone isn't known: "Tuesday, March 3, 2026 11:15 PM"
        Subject: Stranded
        | My flight is gone.

    [2] unknown time ?  unknown sender ?
        ? no date is given
        ? no sender is given
        | Please help.

    Removed: 1 line of text and 2 blank lines.

    """
  full = "{brief}\nSeparators (line 3)\n    | -----Original Message-----\n"
  with_tool(() => {
    expect run_command("in") == CommandResult { stdout: full }
    expect run_command(each("", "-"), input: email) == CommandResult { stdout: full }
    expect run_command("--brief in") == CommandResult { stdout: brief }
  })
}

fn texts_in(input: Str) -> List<Text> {
  run_command("--brief", input: input).stdout
    .lines()
    .filter_map(line => line.strip_prefix("    | ").map(text => "{text}"))
}

test "zones decide the order, and without them the nesting does" with scenarios {
  pair = "From: a@x\nDate: 3 May 2026 9:00ZONE\n\nouter\nFrom: b@x\nDate: 3 May 2026 18:00 +0900\n\ninner"
  with_tool(() => {
    expect texts_in(pair.replace("ZONE", each("", " IST", " -0400"))) == ["inner", "outer"]
    expect texts_in(pair.replace("ZONE", " +0200")) == ["outer", "inner"]
    expect run_command("", input: pair.replace("ZONE", " +0200")).stdout
      .contains("18:00 +09:00 ?  b@x\n    ? it's dated later than a message that forwards it\n")
  })
}

test "a repeated signature is listed once, with all of its lines' numbers" with scenarios {
  input = "From: a@x\nTo: b@x\n\nTwo\n\n--\nTel 1\n\nFrom: a@x\nTo: b@x\n\nOne\n\n--\nTel 1"
  with_tool(() => {
    expect texts_in(input) == ["One", "Two"]
    expect run_command("", input: input).stdout
      .ends_with("Signature or footer of a@x (lines 6-7, 14-15)\n    | --\n    | Tel 1\n")
  })
}

test "an attached email is nested in the one that it's attached to" with scenarios {
  saved = """
    From: a@x
    Content-Type: multipart/mixed; boundary=B

    --B

    outer

    From: b@x
    Date: 5 May 2026 9:00

    inline
    --B
    Content-Type: message/rfc822

    From: c@x
    Date: 6 May 2026 9:00

    attached
    --B--
    """
  with_tool(() => {
    expect texts_in(saved) == ["inline", "attached", "outer"]
    truncated = run_command("", input: saved.trim_suffix("--B--"))
    expect truncated.exit_code == 1 and truncated.stdout.contains("| attached")
    expect truncated.stderr.starts_with("unchain: the email is damaged")
  })
}

const example: Str = embed "../examples/stranded.txt"
const example_history: Str = embed "../examples/stranded.out"

test "the example, which has three languages and three mail programs" with scenarios {
  with_tool(() => {
    input = example.replace("\n", each("\n", "\r\n"))
    expect run_command("", input: input) == CommandResult { stdout: example_history }
  })
}

test "an empty email has no messages" with scenarios {
  with_tool(() => {
    expect run_command("", input: "").stdout.starts_with("0 messages")
  })
}

test "the user's label lists add languages" with scenarios {
  swedish = "Från: ann@lee.example\nÄmne: Hej\n\nHej!"
  with_tool(() => {
    write_file("sv", "from = Från\nsubject = Ämne\n")
    expect run_command("", input: swedish).stdout.contains("| Från: ann@lee.example")
    expect run_command("--labels sv", input: swedish).stdout.contains("Subject: Hej")
  })
}

test "an email can't send commands to the terminal" with scenarios {
  hostile = "From: \u{1b}[2J <a@b>\nSubject: \u{9b}1m\n\na\u{7}\rb\u{202e}c\td"
  with_tool(() => {
    output = run_command(each("", "--json"), input: hostile).stdout
    expect output.chars.all(c => c is '\n' | '\t' or not c.is_unsafe_to_print())
    expect run_command("--json", input: hostile).stdout.contains(`b\u202ec`)
    expect run_command("", input: hostile).stdout.contains("| a\u{fffd}\u{fffd}bc\td\n")
  })
}

// Returns a saved email that has `mark` in every place that text can come from, each time after the
// place's name.
fn hostile_email(mark: Char) -> Text {
  quoted = "{mark}".bytes.map(byte => "={Int(byte).hex(2).upper_ascii()}").join("")
  """
    From: =?utf-8?Q?name{quoted}[?= <address{mark}@x>
    Date: =?utf-8?Q?date{quoted}[?=
    Subject: =?utf-8?Q?subject{quoted}[?=
    X-Note: technical{mark}
    Content-Type: multipart/mixed; boundary=B

    --B
    Content-Type: text/plain; charset=utf-8
    Content-Transfer-Encoding: quoted-printable

    body{quoted}

    From: Bo <sender{quoted}@x>
    Importance: other{quoted}
    Subject: 1

    One

    footer{quoted}.

    From: Bo <sender{quoted}@x>
    Subject: 2

    Two

    footer{quoted}.
    --B
    Content-Type: text/html; charset=utf-8

    html&#{Int(mark)};{mark}<img alt="alt{mark}"> <a href="https://link{mark}">go</a>
    --B
    Content-Type: application/pdf; name*=utf-8''file{quoted.replace("=", "%")}.pdf

    %PDF
    --B
    Content-Type: text/plain; charset="charset{mark}"
    Content-Transfer-Encoding: encoding{mark}

    last
    --B--
    """
}

const places = "name address date subject technical body sender other footer html alt link last"

test "no part of an email can send commands, or pass for a heading" with scenarios {
  with_tool(() => {
    for mark in "\u{1b}\u{7}\u{8}\r\n\u{7f}\u{85}\u{9b}\u{61c}\u{2028}\u{202e}\u{2066}".chars {
      plain = run_command("", input: hostile_email(mark))
      as_json = run_command("--json", input: hostile_email(mark))
      for result in [plain, as_json] {
        expect result.exit_code == 1 and result.stderr.starts_with("unchain: the email is damaged")
        expect (result.stdout + result.stderr).chars.all(
          c => c == '\n' or not c.is_unsafe_to_print()
        )
        for place in places.words() { expect result.stdout.contains(place) }
        expect result.stdout.contains("pdf")
      }

      found = json.decode<json_report.Report>(as_json.stdout)
      expect plain.stdout.lines().count(line => line.starts_with("[")) == found.messages.size
      expect found.messages.any(item => item.fields.any(field => field.value == "subject{mark}["))
    }
  })
}

test "input that can't be used ends the tool with 2" with scenarios {
  with_tool(() => {
    write_file("bad", "\nfrom = Von:\n")
    expect run_command(each("x", "--labels x in"))
      == CommandResult { exit_code: 2, stderr: "unchain: \"x\": no such file or folder\n" }
    expect run_command("", input: "\u{0}").exit_code == 2
    expect run_command("--brief --json in").exit_code == 2
    expect run_command("--labels bad in") == CommandResult {
      exit_code: 2,
      stderr: "unchain: bad, line 2: a label is written without its colon\n",
    }
  })
}

test "--brief and --json can't be used together" with scenarios {
  result = run_on("Help.\n", "--brief --json")
  expect result.stdout == "" and result.exit_code == 2 and result.stderr.contains("together")
}

test "a reader that goes away ends the tool with 141" with scenarios {
  with_tool(() => {
    process = start_command("in")
    process.close_output()
    expect process.wait_for_exit(1m) == 141
  })
}

test "a repeated instruction stays in the last message" with scenarios {
  input = """
    From: Air <ops@air.example>
    Date: Wed, 4 Mar 2026 20:00:00 +0100
    Subject: Update

    Dear Mr Reed,

    Your flight is delayed again.

    Do not go to the airport. Wait at your hotel for our call.

    From: Air <ops@air.example>
    Date: Wed, 4 Mar 2026 18:00:00 +0100
    Subject: Update

    Dear Mr Reed,

    Your flight is delayed.

    Do not go to the airport. Wait at your hotel for our call.
    """
  stdout = """
    2 messages, oldest first. A ? marks what is uncertain.

    [1] 2026-03-04 18:00 +01:00  Air <ops@air.example>
        Subject: Update
        | Dear Mr Reed,
        |
        | Your flight is delayed.

    [2] 2026-03-04 20:00 +01:00  Air <ops@air.example>
        Subject: Update
        | Dear Mr Reed,
        |
        | Your flight is delayed again.
        |
        | Do not go to the airport. Wait at your hotel for our call.

    Removed: 1 line of text and 7 blank lines.

    Signature or footer of Air <ops@air.example> (line 19)
        | Do not go to the airport. Wait at your hotel for our call.

    """
  with_tool(() => {
    expect run_command("", input: input) == CommandResult { stdout }
  })
}

test "a wrong zone ends the tool with 2, and is named" with scenarios {
  unknown = `"Europe/Lisboa" isn't a known time zone, such as Europe/London`
  (options, message) = each(
    ("--clock Europe/Lisboa", unknown),
    ("--clock Europe/London --zone tom@reed.example=Europe/Lisboa", unknown),
    ("--clock UTC --zone Europe/Lisboa --zone UTC", unknown),
    (
      "--clock UTC --zone reed.example=UTC",
      `"reed.example" in --zone has no @, so it isn't an address or an @domain`,
    ),
    ("--clock UTC --zone =UTC", `"" in --zone has no @, so it isn't an address or an @domain`),
    ("--zone UTC", "--zone needs --clock (see --help)"),
  )

  with_tool(() => {
    result =
      run_command(options, input: "From: Tom <tom@reed.example>\nSent: 4 March 2026 19:40\n\none\n")
    expect result == CommandResult { exit_code: 2, stderr: "unchain: {message}\n" }
  })
}

fn run_with_list(list: Str, options: Str, input: Str) -> CommandResult {
  write_file("desk.txt", list)
  run_command("--labels desk.txt {options}", input: input)
}

test "a notice goes from the top of each message" with scenarios {
  list = "footer = CAUTION: This email originated\n"
  input = """
    From: Hotel Tejo <desk@tejo.example>
    Date: Wed, 4 Mar 2026 23:40:00 +0000
    Subject: RE: Booking

    CAUTION: This email originated from outside of the organization.
    Do not click links.

    We have cancelled your booking.

    On 4 Mar 2026 at 09:15:00 +0000, Hotel Tejo <desk@tejo.example> wrote:
    > CAUTION: This email originated from outside of the organization.
    > Do not click links.
    >
    > Your booking is confirmed.
    """
  stdout = """
    2 messages, oldest first. A ? marks what is uncertain.

    [1] 2026-03-04 09:15 +00:00  Hotel Tejo <desk@tejo.example>
        | Your booking is confirmed.

    [2] 2026-03-04 23:40 +00:00  Hotel Tejo <desk@tejo.example>
        Subject: RE: Booking
        | We have cancelled your booking.

    Removed: 4 lines of text and 4 blank lines.

    Signature or footer of Hotel Tejo <desk@tejo.example> (lines 5-6, 11-12)
        | CAUTION: This email originated from outside of the organization.
        | Do not click links.

    """
  with_tool(() => {
    expect run_with_list(list, "", input) == CommandResult { stdout }
  })
}

test "a notice goes though it's wrapped and has a date" with scenarios {
  list = "# The desk's notices\nfooter = CAUTION: This email | esta  MENSAGEM e confidencial\n"
  input = """
    From: Hotel Tejo <desk@tejo.example>
    Date: Wed, 4 Mar 2026 23:40:00 +0000
    Subject: RE: Booking

    We have cancelled your booking.

    Kind regards,
    Hotel Tejo

    Esta mensagem é confidencial. Regulamento de 27 de abril de 2016.

    On 4 Mar 2026 at 09:15:00 +0000, Hotel Tejo <desk@tejo.example> wrote:
    > Your booking is confirmed.
    >
    > Kind regards,
    > Hotel Tejo
    >
    > Esta mensagem
    > é confidencial. Regulamento de
    > 27 de abril de 2016.
    """
  stdout = """
    2 messages, oldest first. A ? marks what is uncertain.

    [1] 2026-03-04 09:15 +00:00  Hotel Tejo <desk@tejo.example>
        | Your booking is confirmed.

    [2] 2026-03-04 23:40 +00:00  Hotel Tejo <desk@tejo.example>
        Subject: RE: Booking
        | We have cancelled your booking.

    Removed: 8 lines of text and 6 blank lines.

    Signature or footer of Hotel Tejo <desk@tejo.example> (lines 7-8, 10, 15-16, 18-20)
        | Kind regards,
        | Hotel Tejo
        | Esta mensagem é confidencial. Regulamento de 27 de abril de 2016.
        | Esta mensagem
        | é confidencial. Regulamento de
        | 27 de abril de 2016.

    """
  with_tool(() => {
    expect run_with_list(list, "", input) == CommandResult { stdout }
  })
}

test "a notice goes below a greeting and above a closing" with scenarios {
  list = "footer = Download our app\n"
  input = """
    From: Air Azur <info@azur.example>
    Date: Wed, 4 Mar 2026 18:02:00 +0100
    Subject: Your flight

    Dear Ms Lee,

    Download our app before 23:59 and win a trip!

    Your flight is cancelled.

    Kind regards,
    Air Azur

    On 3 Mar 2026 at 10:00:00 +0100, Air Azur <info@azur.example> wrote:
    > Dear Ms Lee,
    >
    > Check-in is open.
    >
    > Download our app before 23:59 and win a trip!
    >
    > Kind regards,
    > Air Azur
    """
  stdout = """
    2 messages, oldest first. A ? marks what is uncertain.

    [1] 2026-03-03 10:00 +01:00  Air Azur <info@azur.example>
        | Dear Ms Lee,
        |
        | Check-in is open.

    [2] 2026-03-04 18:02 +01:00  Air Azur <info@azur.example>
        Subject: Your flight
        | Dear Ms Lee,
        |
        | Your flight is cancelled.

    Removed: 6 lines of text and 8 blank lines.

    Signature or footer of Air Azur <info@azur.example> (lines 7, 11-12, 19, 21-22)
        | Download our app before 23:59 and win a trip!
        | Kind regards,
        | Air Azur

    """
  with_tool(() => {
    expect run_with_list(list, "", input) == CommandResult { stdout }
  })
}

test "a phrase that doesn't begin a paragraph removes nothing" with scenarios {
  list = "footer = CAUTION:\n"
  input = """
    From: Hotel Tejo <desk@tejo.example>
    Date: Wed, 4 Mar 2026 23:40:00 +0000
    Subject: CAUTION: wet floor

    Use the side door.
    CAUTION: the lobby is flooded.

    We have moved you to the annex.

    On 4 Mar 2026 at 09:15:00 +0000, Hotel Tejo <desk@tejo.example> wrote:
    > Use the side door.
    > CAUTION: the lobby is flooded.
    >
    > Your booking is confirmed.
    """
  stdout = """
    2 messages, oldest first. A ? marks what is uncertain.

    [1] 2026-03-04 09:15 +00:00  Hotel Tejo <desk@tejo.example>
        | Use the side door.
        | CAUTION: the lobby is flooded.
        |
        | Your booking is confirmed.

    [2] 2026-03-04 23:40 +00:00  Hotel Tejo <desk@tejo.example>
        Subject: CAUTION: wet floor
        | Use the side door.
        | CAUTION: the lobby is flooded.
        |
        | We have moved you to the annex.

    Removed: 0 lines of text and 4 blank lines.

    """
  with_tool(() => {
    expect run_with_list(list, "--brief", input) == CommandResult { stdout }
  })
}

const from_a_phone = """
  From: Tom Reed <tom@reed.example>
  Date: Thu, 5 Mar 2026 01:12:00 +0000
  Subject: Fwd: Late

  The hotel says no room.

  Sent from my iPhone

  On 4 Mar 2026 at 18:02:00 +0000, Tom Reed <tom@reed.example> wrote:
  > My flight is late.
  >
  > Sent from my iPhone
  """

test "a short notice doesn't stay in its last message" with scenarios {
  list = "footer = Get Outlook for\nfooter = Sent from my\n"
  stdout = """
    2 messages, oldest first, on the clock of Europe/Paris. A ? marks what is uncertain.

    [1] 2026-03-04 19:02 +01:00  Tom Reed <tom@reed.example>
        = 2026-03-04 18:02 +00:00
        | My flight is late.

    [2] 2026-03-05 02:12 +01:00  Tom Reed <tom@reed.example>
        = 2026-03-05 01:12 +00:00
        Subject: Fwd: Late
        | The hotel says no room.

    Removed: 2 lines of text and 4 blank lines.

    """
  with_tool(() => {
    expect run_with_list(list, "--clock Europe/Paris --brief", from_a_phone)
      == CommandResult { stdout }
  })
}

test "the JSON lists a notice as a signature" with scenarios {
  report = """
    \{"messages": [
      \{"number": 1, "forwarded_in": 2, "name": "Tom Reed", "address": "tom@reed.example",
       "sender_doubt": null, "time": "2026-03-04T18:02:00+00:00", "time_doubts": [],
       "fields": [
         \{"kind": "from", "label": "", "value": "Tom Reed <tom@reed.example>"},
         \{"kind": "date", "label": "", "value": "4 Mar 2026 at 18:02:00 +0000"}],
       "text": "My flight is late.",
       "header_lines": [
         \{"line": 9, "text": "On 4 Mar 2026 at 18:02:00 +0000, Tom Reed <tom@reed.example> wrote:"}],
       "text_lines": [
         \{"line": 10, "text": "> My flight is late."}]},
      \{"number": 2, "forwarded_in": null, "name": "Tom Reed", "address": "tom@reed.example",
       "sender_doubt": null, "time": "2026-03-05T01:12:00+00:00", "time_doubts": [],
       "fields": [
         \{"kind": "from", "label": "From", "value": "Tom Reed <tom@reed.example>"},
         \{"kind": "date", "label": "Date", "value": "Thu, 5 Mar 2026 01:12:00 +0000"},
         \{"kind": "subject", "label": "Subject", "value": "Fwd: Late"}],
       "text": "The hotel says no room.",
       "header_lines": [
         \{"line": 1, "text": "From: Tom Reed <tom@reed.example>"},
         \{"line": 2, "text": "Date: Thu, 5 Mar 2026 01:12:00 +0000"},
         \{"line": 3, "text": "Subject: Fwd: Late"}],
       "text_lines": [
         \{"line": 5, "text": "The hotel says no room."}]}],
     "removed": [
      \{"line": 4, "text": "", "reason": "blank"},
      \{"line": 6, "text": "", "reason": "blank"},
      \{"line": 7, "text": "Sent from my iPhone", "reason": "signature", "message": 2},
      \{"line": 8, "text": "", "reason": "blank"},
      \{"line": 11, "text": ">", "reason": "blank"},
      \{"line": 12, "text": "> Sent from my iPhone", "reason": "signature", "message": 1}]}
    """
  stdout = json.pretty(report) + "\n"
  with_tool(() => {
    expect run_with_list("footer = Sent from my\n", "--json", from_a_phone)
      == CommandResult { stdout }
  })
}

test "an empty phrase is refused" with scenarios {
  stderr = "unchain: desk.txt, line 1: a value is empty\n"
  with_tool(() => {
    expect run_with_list("footer = Sent from my |\n", "", from_a_phone)
      == CommandResult { exit_code: 2, stderr }
  })
}

test "a status that changes stays, even below the sender's name" with scenarios {
  input = """
    From: Hotel Tejo <desk@tejo.example>
    Sent: 3 March 2026 10:00:00 +0000

    A reminder about your booking.

    Hotel Tejo
    Status: CANCELLED
    Tel: +351 21 123 4567

    From: Hotel Tejo <desk@tejo.example>
    Sent: 2 March 2026 10:00:00 +0000

    Your booking has changed.

    Hotel Tejo
    Status: CANCELLED
    Tel: +351 21 123 4567

    From: Hotel Tejo <desk@tejo.example>
    Sent: 1 March 2026 10:00:00 +0000

    Here is your booking.

    Hotel Tejo
    Status: CONFIRMED
    Tel: +351 21 123 4567
    """
  stdout = """
    3 messages, oldest first. A ? marks what is uncertain.

    [1] 2026-03-01 10:00 +00:00  Hotel Tejo <desk@tejo.example>
        | Here is your booking.
        |
        | Status: CONFIRMED

    [2] 2026-03-02 10:00 +00:00  Hotel Tejo <desk@tejo.example>
        | Your booking has changed.
        |
        | Status: CANCELLED

    [3] 2026-03-03 10:00 +00:00  Hotel Tejo <desk@tejo.example>
        | A reminder about your booking.
        |
        | Status: CANCELLED

    Removed: 6 lines of text and 8 blank lines.

    """
  with_tool(() => {
    expect run_command("--brief", input: input) == CommandResult { stdout }
  })
}

test "two copies of a message keep their news, though their texts differ" with scenarios {
  input = """
    From: Ann Lee <ann@lee.example>
    Date: Wed, 4 Mar 2026 23:40:00 +0000

    On 3 Mar 2026 at 09:15, Hotel Tejo <desk@tejo.example> wrote:
    > About your mail to desk@tejo.example.
    >
    > We are sorry to say that a burst pipe has closed the hotel, so your booking
    > is cancelled. Please do not come here. Go to the Hotel Sol across the
    > square, which is holding a room for you.

    On 3 Mar 2026 at 09:15, Hotel Tejo <desk@tejo.example> wrote:
    > About your mail to desk@tejo.example<mailto:desk@tejo.example>.
    >
    > We are sorry to say that a burst pipe has closed the hotel, so your booking
    > is cancelled. Please do not come here. Go to the Hotel Sol across the
    > square, which is holding a room for you.
    """
  stdout = """
    3 messages, oldest first. A ? marks what is uncertain.

    [1] 2026-03-03 09:15 ?  Hotel Tejo <desk@tejo.example>
        ? the time zone isn't known: "3 Mar 2026 at 09:15"
        | About your mail to desk@tejo.example<mailto:desk@tejo.example>.
        |
        | We are sorry to say that a burst pipe has closed the hotel, so your booking
        | is cancelled. Please do not come here. Go to the Hotel Sol across the
        | square, which is holding a room for you.

    [2] 2026-03-03 09:15 ?  Hotel Tejo <desk@tejo.example>
        ? the time zone isn't known: "3 Mar 2026 at 09:15"
        | About your mail to desk@tejo.example.
        |
        | We are sorry to say that a burst pipe has closed the hotel, so your booking
        | is cancelled. Please do not come here. Go to the Hotel Sol across the
        | square, which is holding a room for you.

    [3] 2026-03-04 23:40 +00:00  Ann Lee <ann@lee.example>

    Removed: 0 lines of text and 4 blank lines.

    """
  with_tool(() => {
    expect run_command("", input: input) == CommandResult { stdout }
  })
}

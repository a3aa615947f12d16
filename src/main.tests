// These tests run the real main on a simulated machine. Those here are of the command line, the
// exit codes and the terminal, and those in cases/ have whole reports, by topic.
import json
import server/scenarios { CommandResult, run_command, start_command, write_file }

const email = """
  Please help.

  -----Original Message-----
  From: Ann Lee <ann@lee.example>
  Sent: Tuesday, March 3, 2026 11:15 PM
  Subject: Stranded

  My flight is gone.
  """

fn with_tool(scene: fn()) {
  scenarios.run(main, autostart: false, files: [("in", email)], scene)
}

// Runs the command once, for the tests in cases/. `list` is the text of a label list to give it.
pub fn run_on(input: Str, options: Str = "", list: Str? = none) -> CommandResult {
  var result = CommandResult {}
  with_tool(() => {
    if list is some(text) { write_file("desk.txt", text) }
    labels_option = if list is none { "" } else { "--labels desk.txt " }
    result = run_command(labels_option + options, input: input)
  })

  result
}

test "prints the history, and then the removed material" with scenarios {
  brief = """
    2 messages, oldest first. A ? marks what is uncertain.

    [1] 2026-03-03 23:15 ?  Ann Lee <ann@lee.example>
        ? the time zone isn't known: "Tuesday, March 3, 2026 11:15 PM"
        Subject: Stranded
        | My flight is gone.

    [2] unknown time ?  unknown sender ?
        ? no date is given
        ? no sender is given
        | Please help.

    Removed: 1 line of text and 2 blank lines.

    """
  full = "{brief}\nSeparators (line 3)\n    | -----Original Message-----\n"
  with_tool(() => {
    expect run_command("in") == CommandResult { stdout: full }
    expect run_command(each("", "-"), input: email) == CommandResult { stdout: full }
    expect run_command("--brief in") == CommandResult { stdout: brief }
  })
}

fn texts_in(input: Str) -> List<Text> {
  run_command("--brief", input: input).stdout
    .lines()
    .filter_map(line => line.strip_prefix("    | ").map(text => "{text}"))
}

test "zones decide the order, and without them the nesting does" with scenarios {
  pair = "From: a@x\nDate: 3 May 2026 9:00ZONE\n\nouter\nFrom: b@x\nDate: 3 May 2026 18:00 +0900\n\ninner"
  with_tool(() => {
    expect texts_in(pair.replace("ZONE", each("", " IST", " -0400"))) == ["inner", "outer"]
    expect texts_in(pair.replace("ZONE", " +0200")) == ["outer", "inner"]
    expect run_command("", input: pair.replace("ZONE", " +0200")).stdout
      .contains("18:00 +09:00 ?  b@x\n    ? it's dated later than a message that forwards it\n")
  })
}

test "a repeated signature is listed once, with all of its lines' numbers" with scenarios {
  input = "From: a@x\nTo: b@x\n\nTwo\n\n--\nTel 1\n\nFrom: a@x\nTo: b@x\n\nOne\n\n--\nTel 1"
  with_tool(() => {
    expect texts_in(input) == ["One", "Two"]
    expect run_command("", input: input).stdout
      .ends_with("Signature or footer of a@x (lines 6-7, 14-15)\n    | --\n    | Tel 1\n")
  })
}

test "an attached email is nested in the one that it's attached to" with scenarios {
  saved = """
    From: a@x
    Content-Type: multipart/mixed; boundary=B

    --B

    outer

    From: b@x
    Date: 5 May 2026 9:00

    inline
    --B
    Content-Type: message/rfc822

    From: c@x
    Date: 6 May 2026 9:00

    attached
    --B--
    """
  with_tool(() => {
    expect texts_in(saved) == ["inline", "attached", "outer"]
    truncated = run_command("", input: saved.trim_suffix("--B--"))
    expect truncated.exit_code == 1 and truncated.stdout.contains("| attached")
    expect truncated.stderr.starts_with("unchain: the email is damaged")
  })
}

const example: Str = embed "../examples/stranded.txt"
const example_history: Str = embed "../examples/stranded.out"

test "the example, which has three languages and three mail programs" with scenarios {
  with_tool(() => {
    input = example.replace("\n", each("\n", "\r\n"))
    expect run_command("", input: input) == CommandResult { stdout: example_history }
  })
}

const readme: Str = embed "../README.md"

fn readme_between(start: Str, end: Str) -> Text {
  (readme.cut_text(start).1 else panic("README.md has an example")).cut_text(end).0
}

test "the example in README.md runs as it's shown" with scenarios {
  expect run_on(readme_between("<<'END'\n", "END\n"))
    == CommandResult { stdout: readme_between("```text\n", "```") }
}

test "an empty email has no messages" with scenarios {
  with_tool(() => {
    expect run_command("", input: "").stdout.starts_with("0 messages")
  })
}

test "the user's label lists add languages" with scenarios {
  swedish = "Från: ann@lee.example\nÄmne: Hej\n\nHej!"
  with_tool(() => {
    write_file("sv", "from = Från\nsubject = Ämne\n")
    expect run_command("", input: swedish).stdout.contains("| Från: ann@lee.example")
    expect run_command("--labels sv", input: swedish).stdout.contains("Subject: Hej")
  })
}

test "an email can't send commands to the terminal" with scenarios {
  hostile = "From: \u{1b}[2J <a@b>\nSubject: \u{9b}1m\n\na\u{7}\rb\u{202e}c\td"
  with_tool(() => {
    output = run_command(each("", "--json"), input: hostile).stdout
    expect output.chars.all(c => c is '\n' | '\t' or not c.is_unsafe_to_print())
    expect run_command("--json", input: hostile).stdout.contains(`b\u202ec`)
    expect run_command("", input: hostile).stdout.contains("| a\u{fffd}\u{fffd}bc\td\n")
  })
}

// Returns a saved email that has `mark` in every place that text can come from, each time after the
// place's name.
fn hostile_email(mark: Char) -> Text {
  quoted = "{mark}".bytes.map(byte => "={Int(byte).hex(2).upper_ascii()}").join("")
  """
    From: =?utf-8?Q?name{quoted}[?= <address{mark}@x>
    Date: =?utf-8?Q?date{quoted}[?=
    Subject: =?utf-8?Q?subject{quoted}[?=
    X-Note: technical{mark}
    Content-Type: multipart/mixed; boundary=B

    --B
    Content-Type: text/plain; charset=utf-8
    Content-Transfer-Encoding: quoted-printable

    body{quoted}

    From: Bo <sender{quoted}@x>
    Importance: other{quoted}
    Subject: 1

    One

    footer{quoted}.

    From: Bo <sender{quoted}@x>
    Subject: 2

    Two

    footer{quoted}.
    --B
    Content-Type: text/html; charset=utf-8

    html&#{Int(mark)};{mark}<img alt="alt{mark}"> <a href="https://link{mark}">go</a>
    --B
    Content-Type: application/pdf; name*=utf-8''file{quoted.replace("=", "%")}.pdf

    %PDF
    --B
    Content-Type: text/plain; charset="charset{mark}"
    Content-Transfer-Encoding: encoding{mark}

    last
    --B--
    """
}

const places = "name address date subject technical body sender other footer html alt link last"

test "no part of an email can send commands, or pass for a heading" with scenarios {
  with_tool(() => {
    for mark in "\u{1b}\u{7}\u{8}\r\n\u{7f}\u{85}\u{9b}\u{61c}\u{2028}\u{202e}\u{2066}".chars {
      plain = run_command("", input: hostile_email(mark))
      as_json = run_command("--json", input: hostile_email(mark))
      for result in [plain, as_json] {
        expect result.exit_code == 1 and result.stderr.starts_with("unchain: the email is damaged")
        expect (result.stdout + result.stderr).chars.all(
          c => c == '\n' or not c.is_unsafe_to_print()
        )
        for place in places.words() { expect result.stdout.contains(place) }
        expect result.stdout.contains("pdf")
      }

      found = json.decode<json_report.Report>(as_json.stdout)
      expect plain.stdout.lines().count(line => line.starts_with("[")) == found.messages.size
      expect found.messages.any(item => item.fields.any(field => field.value == "subject{mark}["))
    }
  })
}

test "input that can't be used ends the tool with 2" with scenarios {
  with_tool(() => {
    write_file("bad", "\nfrom = Von:\n")
    expect run_command(each("x", "--labels x in"))
      == CommandResult { exit_code: 2, stderr: "unchain: \"x\": no such file or folder\n" }
    expect run_command("", input: "\u{0}").exit_code == 2
    expect run_command("--brief --json in").exit_code == 2
    expect run_command("--labels bad in") == CommandResult {
      exit_code: 2,
      stderr: "unchain: bad, line 2: a label is written without its colon\n",
    }
  })
}

test "--brief and --json can't be used together" with scenarios {
  result = run_on("Help.\n", "--brief --json")
  expect result.stdout == "" and result.exit_code == 2 and result.stderr.contains("together")
}

test "a reader that goes away ends the tool with 141" with scenarios {
  with_tool(() => {
    process = start_command("in")
    process.close_output()
    expect process.wait_for_exit(1m) == 141
  })
}

test "a wrong zone ends the tool with 2, and is named" with scenarios {
  unknown = `"Europe/Lisboa" isn't a known time zone, such as Europe/London`
  (options, message) = each(
    ("--clock Europe/Lisboa", unknown),
    ("--clock Europe/London --zone tom@reed.example=Europe/Lisboa", unknown),
    ("--clock UTC --zone Europe/Lisboa --zone UTC", unknown),
    (
      "--clock UTC --zone reed.example=UTC",
      `"reed.example" in --zone has no @, so it isn't an address or an @domain`,
    ),
    ("--clock UTC --zone =UTC", `"" in --zone has no @, so it isn't an address or an @domain`),
    ("--zone UTC", "--zone needs --clock (see --help)"),
  )

  with_tool(() => {
    result =
      run_command(options, input: "From: Tom <tom@reed.example>\nSent: 4 March 2026 19:40\n\none\n")
    expect result == CommandResult { exit_code: 2, stderr: "unchain: {message}\n" }
  })
}

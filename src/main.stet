// unchain [--labels LIST]... [--clock ZONE [--zone [WHO=]ZONE]...] [--brief | --json] [FILE]
//
// This is the only module that reads or writes anything.
import cli
import io
import system
import ./desk { Desk }
import ./history
import ./json_report
import ./labels { Labels }
import ./report
import ./source
import ./terminal_text { is_safe }

// Apart from help with the command line, all output is a safe report or an escaped error message.
claim never uses Stdout except [print, cli.read, cli.report]
claim never uses Log except [report_error, cli.read, cli.report]

// Separates the messages in a forwarded email, and prints them oldest first. With no FILE, or with
// -, it reads standard input.
data Options {
  file: cli.FileOrDash?,
  labels: List<cli.File>,  // add a label list to the built-in ones
  clock: Text?,            // show times in the desk's zone, such as Europe/London
  zones: List<Text>,       // the zone of an address, an @domain or anyone else
  brief: Bool,             // leave out the list of removed material
  json: Bool,              // print JSON, which has every line and its number
}
  where not (brief and json), "--brief and --json can't be used together",
    clock is not none or zones.is_empty(), "--zone needs --clock"

Options is cli.Cli {
  file as "FILE",
  labels as "-l --labels LIST",
  clock as "--clock ZONE",
  zones as "--zone [WHO=]ZONE",
  brief as "-b --brief"
}

// The ways that a run can fail. Each one holds the message for the user.
type Failure = damaged(Text) | bad_input(Text) | write_failed(Text)

fn read_labels(files: [cli.File]) -> Labels {
  var all = labels.built_in
  for file in files {
    list = io.read_text(file.path()) catch e { fail Failure.bad_input("{e}") }
    all.add_list(list.trim_prefix("\u{feff}")) catch e {
      fail Failure.bad_input("{file.text()}, line {e.line_number}: {e.problem.message}")
    }
  }

  all
}

fn read_desk(options: Options) -> Desk? {
  clock = try options.clock
  Desk(clock, options.zones) catch problem {
    fail Failure.bad_input(match problem {
      :unknown_zone(name) => "\"{name}\" isn't a known time zone, such as Europe/London"
      :not_an_address(who) => "\"{who}\" in --zone has no @, so it isn't an address or an @domain"
    })
  }
}

fn read_email(file: cli.FileOrDash?) -> List<u8> {
  reader = io.reader_or_stdin(file?.path())
  reader.read_all()
}

fn print(output: Str) {
  proved require is_safe(output)
  claim if succeeds { io.printed() == output.bytes }

  io.with_stdout(printer => printer(output))
}

fn run(options: Options) {
  clocks = read_desk(options)
  known = read_labels(options.labels)
  bytes = read_email(options.file) catch e { fail Failure.bad_input("{e}") }
  email = source.decode(bytes, known) catch _ {
    fail Failure.bad_input("the input is neither text nor an email in .eml format")
  }

  unpacked = history.unpack(email, known, clocks)
  output = if options.json {
    json_report.write(unpacked)
  } else {
    report.write(unpacked, options.brief)
  }

  print(output) catch e {
    fail Failure.write_failed("the output is incomplete: {e.text()}")
  }

  if not email.damage.is_empty() {
    fail Failure.damaged("the email is damaged, so text may be missing: {email.damage.join("; ")}")
  }
}

// Prints the message on standard error, with any control characters escaped, and returns the code.
fn report_error(exit_code: u8, message: Str) -> u8 {
  io.report(exit_code, "unchain: {system.unquoted_line(message)}")
}

fn main() -> u8 {
  options = cli.read<Options>("unchain") catch e { return cli.report(e) }
  run(options) catch failure {
    return match failure {
      :damaged(message) => report_error(1, message)
      :bad_input(message) => report_error(2, message)
      :write_failed(message) => report_error(3, message)
    }
  }

  0
}

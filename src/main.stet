// The command: reads the mailbox and the analyst's lists, and prints the report.
import cli
import io
import system
import time
import tzdata
import zone { Zone }
import extra/mbox
import ./analysis { analyze }
import ./calendar { Calendar }
import ./carriers { Carriers }
import ./decisions { Decision }
import ./mail { Message }
import ./report

// Rebuilds each billing dispute in a mailbox archive, and labels it open, settled or lapsed.
data Options {
  mailbox: cli.FileOrDash,  // an mbox file, or - for standard input
  carriers: cli.File,       // CSV with the columns domain, window and, optionally, invoice_prefix
  holidays: cli.File?,      // days that aren't business days, one YYYY-MM-DD on each line
  decisions: cli.File?,     // CSV with the columns message, decision, invoice and, optionally, note
  as_of: time.Date?,        // report as of this day, and not today
  zone: Text = "UTC",       // the time zone in which days are counted, such as Europe/London
  ids: Bool,                // show each message's Message-ID
  brief: Bool,              // give a settled dispute one row, unless it has a Check or Decided line
}

Options is cli.Cli {
  mailbox as "MAILBOX",
  carriers as "--carriers FILE",
  holidays as "--holidays FILE",
  decisions as "--decisions FILE",
  as_of as "--as-of DATE",
  zone as "--zone NAME",
  ids as "--ids",
  brief as "--brief"
}

// The ways that a run can fail. Each one holds the message for the user.
type Failure = bad_input(Text) | write_failed(Text)

fn load_carriers(file: cli.File) -> Carriers {
  text = io.read_text(file.path()) catch e { fail Failure.bad_input("{e}") }
  carriers.read(text) catch e { fail Failure.bad_input("{file.text()}: {e.message}") }
}

fn load_calendar(holidays: cli.File?) -> Calendar {
  file = holidays else return Calendar {}
  text = io.read_text(file.path()) catch e { fail Failure.bad_input("{e}") }
  calendar.read_holidays(text) catch e {
    fail Failure.bad_input("{file.text()}: line {e.line_number}: expected one date, as YYYY-MM-DD")
  }
}

fn load_decisions(given: cli.File?) -> List<Decision> {
  file = given else return []
  text = io.read_text(file.path()) catch e { fail Failure.bad_input("{e}") }
  decisions.read(text) catch e { fail Failure.bad_input("{file.text()}: {e.message}") }
}

fn load_messages(mailbox: cli.FileOrDash, local: Zone, prefixes: [Text]) -> List<Message> {
  {
    var input = io.reader_or_stdin(mailbox.path())
    mail.read_mailbox(local, prefixes, () => input.next())
  } catch e {
    fail Failure.bad_input(match e {
      io.Error(error) => "{error}"
      mbox.FormatError(error) => "{mailbox.text()}: {error}"
      mbox.TooLargeError(error) => "{mailbox.text()}: {error}"
    })
  }
}

fn run(options: Options) {
  local = tzdata.load(options.zone) else fail Failure.bad_input("{options.zone} isn't a time zone")
  today = (options.as_of else local.to_local(Clock.now()).date).day_number()
  listed = load_carriers(options.carriers)
  business_days = load_calendar(options.holidays)
  decided = load_decisions(options.decisions)
  messages = load_messages(options.mailbox, local, listed.invoice_prefixes())
  found = analyze(messages, decided, listed, business_days, today)
  style = report.Style { local, shows_ids: options.ids, is_brief: options.brief }
  text = report.render(found, today, style)
  io.with_stdout(print => print(text)) catch e {
    fail Failure.write_failed("the report is incomplete: {e.text()}")
  }
}

// Prints the message on standard error, with any control characters escaped, and returns the code.
fn report_error(exit_code: u8, message: Str) -> u8 {
  io.report(exit_code, "disputes: {system.unquoted_line(message)}")
}

fn main() -> u8 {
  options = cli.read<Options>("disputes") catch e { return cli.report(e) }
  run(options) catch failure {
    return match failure {
      :bad_input(message) => report_error(2, message)
      :write_failed(message) => report_error(3, message)
    }
  }

  0
}

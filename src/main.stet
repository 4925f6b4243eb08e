// flightfilter --airports TABLE [--json] [OFFERS]
import cli
import io
import system
import ./airports { Airports }
import ./decoding { Inbox }
import ./json_errors
import ./json_report
import ./offer_list
import ./report { Report }
import ./text_report

// Checks suppliers' flight offers, and prints the worthwhile ones and a reason for each removal.
data Options {
  offers: cli.FileOrDash?,  // a JSON list of offers, or else standard input
  airports: cli.File,       // the JSON table of airports' clocks and minimum connections
  json: Bool,               // print JSON instead of text
}

Options is cli.Cli { offers as "OFFERS", airports as "--airports TABLE" }

// The ways that a run can fail. Each one holds the message for the user.
type Failure = bad_input(Text) | write_failed(Text)

fn read_airports(file: cli.File) -> Airports {
  source = io.read(file.path()) catch e { fail Failure.bad_input("{e}") }
  airports.read(source) catch e { fail Failure.bad_input("the airport table: {e.message}") }
}

fn read_offers(file: cli.FileOrDash?) -> List<Text> {
  source = io.reader_or_stdin(file?.path()).read_all() catch e { fail Failure.bad_input("{e}") }
  offer_list.split(source) catch e {
    fail Failure.bad_input("the offers aren't a JSON list: {json_errors.describe(e)}")
  }
}

fn run(options: Options) {
  known = read_airports(options.airports)
  outcome = Report.of(known, Inbox.read(read_offers(options.offers)))
  output = if options.json { json_report.render(outcome) } else { text_report.render(outcome) }
  io.with_stdout(printer => printer(output)) catch e {
    fail Failure.write_failed("the output is incomplete: {e.text()}")
  }
}

// Prints the message on standard error, with any control characters escaped, and returns the code.
fn report_error(exit_code: u8, message: Str) -> u8 {
  io.report(exit_code, "flightfilter: {system.unquoted_line(message)}")
}

fn main() -> u8 {
  options = cli.read<Options>("flightfilter") catch e { return cli.report(e) }
  run(options) catch failure {
    return match failure {
      :bad_input(message) => report_error(2, message)
      :write_failed(message) => report_error(3, message)
    }
  }

  0
}

// Reads the records office's JSON, clears the waitlists and prints the report or the next records.
import cli
import io
import json
import system
import waitlist { Records }
import ./listing

// Clears a term's course waitlists. It reads standard input if there's no FILE.
data Options {
  file: cli.File?,
  json: Bool,                                          // print the report as JSON
  tomorrow: Bool,                                      // print the next run's records instead
  search_limit: Size = waitlist.default_search_limit,  // dead ends to try for each request's circle
}

Options is cli.Cli { file as "FILE" }

fn complain(exit_code: u8, message: Str) -> u8 {
  io.report(exit_code, "waitlist: {system.unquoted_line(message)}")
}

fn output_for(office: Records, options: Options) -> Text {
  if options.tomorrow {
    return json.encode(waitlist.tomorrow(office, options.search_limit)) + "\n"
  }

  report = waitlist.clear(office, options.search_limit)
  if options.json { json.encode(report) + "\n" } else { listing.of(report) }
}

fn main() -> u8 {
  options = cli.read<Options>("waitlist") catch e { return cli.report(e) }
  source = io.reader_or_stdin(options.file?.path()).read_all() catch e { return complain(2, "{e}") }

  office = Records.from_json(source) catch e { return complain(1, "{e}") }
  output = output_for(office, options) catch e { return complain(1, e.text()) }
  io.write_stdout(output) catch e { return complain(3, "the report is incomplete: {e}") }
  0
}

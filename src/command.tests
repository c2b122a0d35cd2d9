// Runs the real main on a simulated machine, for the other tests in this folder.
import json
import waitlist { Records }
import server/scenarios { CommandResult, run_command }
import ./main

pub fn run(arguments: Str, input: [u8] = [], files: [(Str, [u8])] = []) -> CommandResult {
  var outcome: CommandResult? = none
  scenarios.run(main.main, autostart: false, files: files, () => {
    outcome = run_command(arguments, input: input)
  })

  outcome else panic("the command wasn't run")
}

// What the command prints for these records. It has to exit with 0, and complain of nothing.
pub fn printed(office: Records, arguments: Str = "") -> Text {
  outcome = run(arguments, json.encode(office))
  expect outcome == CommandResult { stdout: outcome.stdout }
  outcome.stdout
}

// The command's one line of complaint about these records. It has to exit with 1, and print
// nothing.
pub fn refusal(office: Records, arguments: Str = "") -> Text {
  outcome = run(arguments, json.encode(office))
  message = outcome.stderr.trim_prefix("waitlist: ").trim_suffix("\n")
  expect outcome == CommandResult { exit_code: 1, stderr: "waitlist: {message}\n" }
  message
}

// The records that `--tomorrow` prints, which have to be written just as `json.encode` would.
pub fn next_records(office: Records, arguments: Str = "") -> Records {
  line = printed(office, "--tomorrow {arguments}")
  next = Records.from_json(line)
  expect line == json.encode(next) + "\n"
  next
}

// JSON as the command prints it, from the same laid out for reading. Its texts can't have spaces.
pub fn one_line(laid_out: Str) -> Text { laid_out.words().list().join("") + "\n" }

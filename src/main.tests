// These tests run the real main on a simulated machine.
import server/scenarios { CommandResult, run_command, write_file }
import ./command { one_line }

const records = `
  {"sections": [
    {"id": "ART", "credits": 1, "capacity": 1, "reserved": {"art": 1},
     "meetings": [{"days": ["mon"], "start": "09:00", "end": "10:00"}]},
    {"id": "BIO", "credits": 3, "capacity": 0}],
   "students": [
    {"id": "ann", "major": "art", "credit_limit": 9, "enrolled": ["BIO"]},
    {"id": "bo", "credit_limit": 9}],
   "requests": [
    {"student": "bo", "add": "ART", "rank": 1},
    {"student": "ann", "add": "ART", "drop": ["BIO"], "rank": 2}]}
  `

const listed = """
  Granted
    #2 ann gets ART, drops BIO

  Schedules
    ann: ART (1 credit)
    bo: no classes

  Still waiting
    #1 bo for ART: ART is full

  """

fn with_tool(scene: fn()) {
  scenarios.run(main, autostart: false, files: [("in", records)], scene)
}

test "the report is printed for a file or for standard input" with scenarios {
  with_tool(() => {
    expect run_command("in") == CommandResult { stdout: listed }
    expect run_command("", input: records) == CommandResult { stdout: listed }
  })
}

test "the report can be JSON" with scenarios {
  expected =
    `{"steps":[{"grants":[{"request":2,"student":"ann","added":["ART"],"dropped":["BIO"]}]}],`
      + `"schedules":[{"student":"ann","sections":["ART"],"credits":1.00},`
      + `{"student":"bo","sections":[],"credits":0.00}],`
      + `"waiting":[{"request":1,"student":"bo","section":"ART",`
      + `"reasons":[{"reason":"full","section":"ART"}],"is_undecided":false}],"overfull":[],`
      + `"not_needed":[]}`

  with_tool(() => {
    expect run_command("in --json") == CommandResult { stdout: "{expected}\n" }
  })
}

test "a section that stays overfull is pointed out" with scenarios {
  input = records.replace(`"drop": ["BIO"], `, "")
  with_tool(() => {
    expect run_command("", input: input).stdout.ends_with("and still so\n  BIO\n")
  })
}

test "an id can't forge a line of the report" with scenarios {
  input = records.replace(`"bo"`, `"bo\nGranted"`)
  with_tool(() => {
    expect run_command("", input: input).stdout.lines().size == listed.lines().size
  })
}

test "bad records exit with 1, and a file that can't be read with 2" with scenarios {
  with_tool(() => {
    expect run_command("", input: records.replace(`"drop": ["BIO"]`, `"drop": ["BOI"]`))
      == CommandResult { exit_code: 1, stderr: "waitlist: request 2: there's no section BOI\n" }
    expect run_command("", input: records.replace("10:00", "08:00")) == CommandResult {
      exit_code: 1,
      stderr: "waitlist: \"sections[0].meetings[0]\": a meeting has to end after it starts\n",
    }

    expect run_command("x")
      == CommandResult { exit_code: 2, stderr: "waitlist: \"x\": no such file or folder\n" }
  })
}

const swap = `
  {"sections": [
    {"id": "ART", "credits": 3, "capacity": 1}, {"id": "BIO", "credits": 3, "capacity": 1}],
   "students": [
    {"id": "ann", "credit_limit": 9, "enrolled": ["ART"]},
    {"id": "bo", "credit_limit": 9, "enrolled": ["BIO"]}],
   "requests": [
    {"student": "ann", "add": "BIO", "drop": ["ART"], "rank": 1},
    {"student": "bo", "add": "ART", "drop": ["BIO"], "rank": 1}]}
  `

test "a circle is printed as one step" with scenarios {
  expected = """
    Granted
      A circle of 2, all at once:
        #1 ann gets BIO, drops ART
        #2 bo gets ART, drops BIO

    """

  with_tool(() => {
    expect run_command("", input: swap).stdout.starts_with(expected)
  })
}

// The only circle needs both of ann's requests, which would put her over her credit limit.
const near_circle = `
  {"sections": [
    {"id": "W", "credits": 1, "capacity": 1}, {"id": "X", "credits": 2, "capacity": 1},
    {"id": "Y", "credits": 1, "capacity": 1}, {"id": "Z", "credits": 2, "capacity": 1}],
   "students": [
    {"id": "ann", "credit_limit": 3, "enrolled": ["W", "Y"]},
    {"id": "bo", "credit_limit": 9, "enrolled": ["X", "Z"]}],
   "requests": [
    {"student": "ann", "add": "X", "drop": ["W"], "rank": 1},
    {"student": "ann", "add": "Z", "drop": ["Y"], "rank": 1},
    {"student": "bo", "add": "Y", "drop": ["X"], "rank": 1},
    {"student": "bo", "add": "W", "drop": ["Z"], "rank": 1}]}
  `

test "a request is marked if the search for its circle gave up" with scenarios {
  with_tool(() => {
    expect run_command("", input: near_circle).stdout.contains("#1 ann for X: X is full\n")
    expect run_command("--search-limit 0", input: near_circle).stdout
      .contains("#1 ann for X: X is full (a higher --search-limit may find a circle)\n")
  })
}

test "a request that's undecided is carried over" with scenarios {
  with_tool(() => {
    printed = run_command("--tomorrow --search-limit 0", input: near_circle).stdout
    expect Records.from_json(printed) == Records.from_json(near_circle)
  })
}

test "--json makes no difference to tomorrow's records" with scenarios {
  input = `
    {"sections": [
      {"id": "A", "credits": 3, "capacity": 1}, {"id": "B", "credits": 3, "capacity": 1}],
     "students": [
      {"id": "ann", "credit_limit": 18, "enrolled": ["A"]},
      {"id": "bo", "credit_limit": 18}],
     "requests": [
      {"student": "bo", "add": "A", "rank": 1},
      {"student": "ann", "add": "B", "rank": 2, "drop": ["A"]}]}
    `

  expected = one_line(`
    {"sections":[
      {"id":"A","credits":3.00,"capacity":1,"meetings":[],"reserved":{},"labs":[]},
      {"id":"B","credits":3.00,"capacity":1,"meetings":[],"reserved":{},"labs":[]}],
     "students":[
      {"id":"ann","credit_limit":18.00,"enrolled":["B"]},
      {"id":"bo","credit_limit":18.00,"enrolled":["A"]}],
     "requests":[]}
    `)

  with_tool(() => {
    write_file("today.json", input)
    expect run_command("--json --tomorrow today.json") == CommandResult { stdout: expected }
  })
}

test "records with a mistake are refused with --tomorrow too" with scenarios {
  input = `
    {"sections": [
      {"id": "A", "credits": 3, "capacity": 1}],
     "students": [
      {"id": "ann", "credit_limit": 18}],
     "requests": [
      {"student": "ann", "add": "NOPE", "rank": 1}]}
    `

  with_tool(() => {
    expect run_command("--tomorrow", input: input)
      == CommandResult { exit_code: 1, stderr: "waitlist: request 1: there's no section NOPE\n" }
  })
}

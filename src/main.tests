// These tests run the real main on a simulated machine.
import server/scenarios { CommandResult, run_command, write_file }

const records = `
  {"sections": [
    {"id": "ART", "credits": 1, "capacity": 1, "reserved": {"art": 1},
     "meetings": [{"days": ["mon"], "start": "09:00", "end": "10:00"}]},
    {"id": "BIO", "credits": 3, "capacity": 0}],
   "students": [
    {"id": "ann", "major": "art", "credit_limit": 9, "enrolled": ["BIO"]},
    {"id": "bo", "credit_limit": 9}],
   "requests": [
    {"student": "bo", "add": "ART", "rank": 1},
    {"student": "ann", "add": "ART", "drop": ["BIO"], "rank": 2}]}
  `

const listed = """
  Granted
    #2 ann gets ART, drops BIO

  Schedules
    ann: ART (1 credit)
    bo: no classes

  Still waiting
    #1 bo for ART: ART is full

  """

fn with_tool(scene: fn()) {
  scenarios.run(main, autostart: false, files: [("in", records)], scene)
}

test "the report is printed for a file or for standard input" with scenarios {
  with_tool(() => {
    expect run_command("in") == CommandResult { stdout: listed }
    expect run_command("", input: records) == CommandResult { stdout: listed }
  })
}

test "the report can be JSON" with scenarios {
  expected =
    `{"steps":[{"grants":[{"request":2,"student":"ann","added":["ART"],"dropped":["BIO"]}]}],`
      + `"schedules":[{"student":"ann","sections":["ART"],"credits":1.00},`
      + `{"student":"bo","sections":[],"credits":0.00}],`
      + `"waiting":[{"request":1,"student":"bo","section":"ART",`
      + `"reasons":[{"reason":"full","section":"ART"}],"is_undecided":false}],"overfull":[],`
      + `"not_needed":[]}`

  with_tool(() => {
    expect run_command("in --json") == CommandResult { stdout: "{expected}\n" }
  })
}

test "a section that stays overfull is pointed out" with scenarios {
  input = records.replace(`"drop": ["BIO"], `, "")
  with_tool(() => {
    expect run_command("", input: input).stdout.ends_with("and still so\n  BIO\n")
  })
}

test "an id can't forge a line of the report" with scenarios {
  input = records.replace(`"bo"`, `"bo\nGranted"`)
  with_tool(() => {
    expect run_command("", input: input).stdout.lines().size == listed.lines().size
  })
}

test "bad records exit with 1, and a file that can't be read with 2" with scenarios {
  with_tool(() => {
    expect run_command("", input: records.replace(`"drop": ["BIO"]`, `"drop": ["BOI"]`))
      == CommandResult { exit_code: 1, stderr: "waitlist: request 2: there's no section BOI\n" }
    expect run_command("", input: records.replace("10:00", "08:00")) == CommandResult {
      exit_code: 1,
      stderr: "waitlist: \"sections[0].meetings[0]\": a meeting has to end after it starts\n",
    }

    expect run_command("x")
      == CommandResult { exit_code: 2, stderr: "waitlist: \"x\": no such file or folder\n" }
  })
}

const swap = `
  {"sections": [
    {"id": "ART", "credits": 3, "capacity": 1}, {"id": "BIO", "credits": 3, "capacity": 1}],
   "students": [
    {"id": "ann", "credit_limit": 9, "enrolled": ["ART"]},
    {"id": "bo", "credit_limit": 9, "enrolled": ["BIO"]}],
   "requests": [
    {"student": "ann", "add": "BIO", "drop": ["ART"], "rank": 1},
    {"student": "bo", "add": "ART", "drop": ["BIO"], "rank": 1}]}
  `

test "a circle is printed as one step" with scenarios {
  expected = """
    Granted
      A circle of 2, all at once:
        #1 ann gets BIO, drops ART
        #2 bo gets ART, drops BIO

    """

  with_tool(() => {
    expect run_command("", input: swap).stdout.starts_with(expected)
  })
}

// The only circle needs both of ann's requests, which would put her over her credit limit.
const near_circle = `
  {"sections": [
    {"id": "W", "credits": 1, "capacity": 1}, {"id": "X", "credits": 2, "capacity": 1},
    {"id": "Y", "credits": 1, "capacity": 1}, {"id": "Z", "credits": 2, "capacity": 1}],
   "students": [
    {"id": "ann", "credit_limit": 3, "enrolled": ["W", "Y"]},
    {"id": "bo", "credit_limit": 9, "enrolled": ["X", "Z"]}],
   "requests": [
    {"student": "ann", "add": "X", "drop": ["W"], "rank": 1},
    {"student": "ann", "add": "Z", "drop": ["Y"], "rank": 1},
    {"student": "bo", "add": "Y", "drop": ["X"], "rank": 1},
    {"student": "bo", "add": "W", "drop": ["Z"], "rank": 1}]}
  `

test "a request is marked if the search for its circle gave up" with scenarios {
  with_tool(() => {
    expect run_command("", input: near_circle).stdout.contains("#1 ann for X: X is full\n")
    expect run_command("--search-limit 0", input: near_circle).stdout
      .contains("#1 ann for X: X is full (a higher --search-limit may find a circle)\n")
  })
}

// JSON as the command prints it, from the same laid out for reading. Its texts can't have spaces.
fn one_line(laid_out: Str) -> Text { laid_out.words().list().join("") + "\n" }

test "tomorrow's records keep those who wait in line, and can be cleared in turn" with scenarios {
  input = `
    {"sections": [
      {"id": "A", "credits": 3, "capacity": 1}, {"id": "B", "credits": 3, "capacity": 1}],
     "students": [
      {"id": "ann", "credit_limit": 18, "enrolled": ["A"]},
      {"id": "bo", "credit_limit": 18, "enrolled": ["B"]},
      {"id": "cy", "credit_limit": 18},
      {"id": "di", "credit_limit": 18}],
     "requests": [
      {"student": "cy", "add": "A", "rank": 7},
      {"student": "ann", "add": "B", "rank": 1, "drop": ["A"]},
      {"student": "di", "add": "A", "rank": 5},
      {"student": "bo", "add": "A", "rank": 9, "drop": ["B"]}]}
    `

  expected = one_line(`
    {"sections":[
      {"id":"A","credits":3.00,"capacity":1,"meetings":[],"reserved":{},"labs":[]},
      {"id":"B","credits":3.00,"capacity":1,"meetings":[],"reserved":{},"labs":[]}],
     "students":[
      {"id":"ann","credit_limit":18.00,"enrolled":["B"]},
      {"id":"bo","credit_limit":18.00,"enrolled":["A"]},
      {"id":"cy","credit_limit":18.00,"enrolled":[]},
      {"id":"di","credit_limit":18.00,"enrolled":[]}],
     "requests":[
      {"student":"cy","add":"A","rank":7,"drop":[],"labs":[]},
      {"student":"di","add":"A","rank":5,"drop":[],"labs":[]}]}
    `)

  next_report = """
    Granted
      none

    Schedules
      ann: B (3 credits)
      bo: A (3 credits)
      cy: no classes
      di: no classes

    Still waiting
      #2 di for A: A is full
      #1 cy for A: A is full

    """

  with_tool(() => {
    expect run_command("--tomorrow", input: input) == CommandResult { stdout: expected }
    expect run_command("", input: expected) == CommandResult { stdout: next_report }
  })
}

test "tomorrow's records have every field, and keep the order of lists and reservations"
    with scenarios {
  input = `
    {"sections": [
      {"id": "CHEM", "credits": 3, "capacity": 2, "course": "CH", "labs": ["L2", "L1"],
       "reserved": {"chem": 1, "bio": 0},
       "meetings": [{"days": ["wed", "mon"], "start": "09:00", "end": "10:15"}]},
      {"id": "L1", "credits": 0.5, "capacity": 1}, {"id": "L2", "credits": 0.5, "capacity": 1},
      {"id": "ART", "credits": 1.5, "capacity": 2}, {"id": "GYM", "credits": 1, "capacity": 1}],
     "students": [
      {"id": "ann", "credit_limit": 18, "enrolled": ["GYM", "ART"], "major": "chem"},
      {"id": "bo", "credit_limit": 18, "enrolled": ["ART"]}],
     "requests": [
      {"student": "ann", "add": "CHEM", "rank": 1, "drop": ["GYM"], "labs": ["L1"]},
      {"student": "bo", "add": "CHEM", "rank": 2, "drop": ["ART"], "labs": ["L1"]}]}
    `

  expected = one_line(`
    {"sections":[
      {"id":"CHEM","course":"CH","credits":3.00,"capacity":2,
       "meetings":[{"days":["wed","mon"],"start":"09:00:00","end":"10:15:00"}],
       "reserved":{"chem":1,"bio":0},"labs":["L2","L1"]},
      {"id":"L1","credits":0.50,"capacity":1,"meetings":[],"reserved":{},"labs":[]},
      {"id":"L2","credits":0.50,"capacity":1,"meetings":[],"reserved":{},"labs":[]},
      {"id":"ART","credits":1.50,"capacity":2,"meetings":[],"reserved":{},"labs":[]},
      {"id":"GYM","credits":1.00,"capacity":1,"meetings":[],"reserved":{},"labs":[]}],
     "students":[
      {"id":"ann","major":"chem","credit_limit":18.00,"enrolled":["ART","CHEM","L1"]},
      {"id":"bo","credit_limit":18.00,"enrolled":["ART"]}],
     "requests":[
      {"student":"bo","add":"CHEM","rank":2,"drop":["ART"],"labs":["L1"]}]}
    `)

  with_tool(() => {
    expect run_command("--tomorrow", input: input) == CommandResult { stdout: expected }
  })
}

test "a request that waits is carried over, whatever its reason" with scenarios {
  input = `
    {"sections": [
      {"id": "A", "credits": 3, "capacity": 1}, {"id": "B", "credits": 3, "capacity": 1},
      {"id": "C", "credits": 3, "capacity": 1}, {"id": "D", "credits": 3, "capacity": 1}],
     "students": [
      {"id": "ann", "credit_limit": 18, "enrolled": ["A", "D"]}],
     "requests": [
      {"student": "ann", "add": "B", "rank": 1, "drop": ["A"]},
      {"student": "ann", "add": "C", "rank": 2, "drop": ["A"]},
      {"student": "ann", "add": "D", "rank": -3}]}
    `

  expected = one_line(`
    {"sections":[
      {"id":"A","credits":3.00,"capacity":1,"meetings":[],"reserved":{},"labs":[]},
      {"id":"B","credits":3.00,"capacity":1,"meetings":[],"reserved":{},"labs":[]},
      {"id":"C","credits":3.00,"capacity":1,"meetings":[],"reserved":{},"labs":[]},
      {"id":"D","credits":3.00,"capacity":1,"meetings":[],"reserved":{},"labs":[]}],
     "students":[
      {"id":"ann","credit_limit":18.00,"enrolled":["D","B"]}],
     "requests":[
      {"student":"ann","add":"C","rank":2,"drop":["A"],"labs":[]},
      {"student":"ann","add":"D","rank":-3,"drop":[],"labs":[]}]}
    `)

  with_tool(() => {
    expect run_command("--tomorrow", input: input) == CommandResult { stdout: expected }
  })
}

test "a request that's undecided is carried over" with scenarios {
  with_tool(() => {
    printed = run_command("--tomorrow --search-limit 0", input: near_circle).stdout
    expect Records.from_json(printed) == Records.from_json(near_circle)
  })
}

test "a group that's finished with is left out, and one that waits is carried over" with scenarios {
  input = `
    {"sections": [
      {"id": "X", "credits": 3, "capacity": 1}, {"id": "Y", "credits": 3, "capacity": 0},
      {"id": "G", "credits": 3, "capacity": 2}],
     "students": [
      {"id": "ann", "credit_limit": 18, "enrolled": ["G"]},
      {"id": "bo", "credit_limit": 18, "enrolled": ["G"]}],
     "requests": [
      {"student": "ann", "add": "X", "rank": 1, "drop": ["G"], "group": "e"},
      {"student": "ann", "add": "Y", "rank": 1, "drop": ["G"], "group": "e"},
      {"student": "bo", "add": "Y", "rank": 4, "drop": ["G"], "group": "e"},
      {"student": "bo", "add": "X", "rank": 2, "drop": ["G"], "group": "e"}]}
    `

  expected = one_line(`
    {"sections":[
      {"id":"X","credits":3.00,"capacity":1,"meetings":[],"reserved":{},"labs":[]},
      {"id":"Y","credits":3.00,"capacity":0,"meetings":[],"reserved":{},"labs":[]},
      {"id":"G","credits":3.00,"capacity":2,"meetings":[],"reserved":{},"labs":[]}],
     "students":[
      {"id":"ann","credit_limit":18.00,"enrolled":["X"]},
      {"id":"bo","credit_limit":18.00,"enrolled":["G"]}],
     "requests":[
      {"student":"bo","add":"Y","rank":4,"drop":["G"],"labs":[],"group":"e"},
      {"student":"bo","add":"X","rank":2,"drop":["G"],"labs":[],"group":"e"}]}
    `)

  with_tool(() => {
    expect run_command("--tomorrow", input: input) == CommandResult { stdout: expected }
  })
}

test "--json makes no difference to tomorrow's records" with scenarios {
  input = `
    {"sections": [
      {"id": "A", "credits": 3, "capacity": 1}, {"id": "B", "credits": 3, "capacity": 1}],
     "students": [
      {"id": "ann", "credit_limit": 18, "enrolled": ["A"]},
      {"id": "bo", "credit_limit": 18}],
     "requests": [
      {"student": "bo", "add": "A", "rank": 1},
      {"student": "ann", "add": "B", "rank": 2, "drop": ["A"]}]}
    `

  expected = one_line(`
    {"sections":[
      {"id":"A","credits":3.00,"capacity":1,"meetings":[],"reserved":{},"labs":[]},
      {"id":"B","credits":3.00,"capacity":1,"meetings":[],"reserved":{},"labs":[]}],
     "students":[
      {"id":"ann","credit_limit":18.00,"enrolled":["B"]},
      {"id":"bo","credit_limit":18.00,"enrolled":["A"]}],
     "requests":[]}
    `)

  with_tool(() => {
    write_file("today.json", input)
    expect run_command("--json --tomorrow today.json") == CommandResult { stdout: expected }
  })
}

test "records with a mistake are refused with --tomorrow too" with scenarios {
  input = `
    {"sections": [
      {"id": "A", "credits": 3, "capacity": 1}],
     "students": [
      {"id": "ann", "credit_limit": 18}],
     "requests": [
      {"student": "ann", "add": "NOPE", "rank": 1}]}
    `

  with_tool(() => {
    expect run_command("--tomorrow", input: input)
      == CommandResult { exit_code: 1, stderr: "waitlist: request 1: there's no section NOPE\n" }
  })
}

test "blank names, odd ids and extreme numbers reach tomorrow unchanged" with scenarios {
  input = `
    {"sections": [
      {"id": "é\"\\\n\u001b", "course": "", "credits": 1000000, "capacity": 0, "reserved": {"": 0},
       "meetings": [{"days": [], "start": "00:00", "end": "23:59:59.999"}]}],
     "students": [
      {"id": "", "major": "", "credit_limit": 0.01},
      {"id": "bo", "major": null, "credit_limit": 0}],
     "requests": [
      {"student": "", "add": "é\"\\\n\u001b", "rank": -9223372036854775808, "group": ""},
      {"student": "bo", "add": "é\"\\\n\u001b", "rank": 9223372036854775807, "group": null}]}
    `

  expected = one_line(`
    {"sections":[
      {"id":"é\"\\\n\u001b","course":"","credits":1000000.00,"capacity":0,
       "meetings":[{"days":[],"start":"00:00:00","end":"23:59:59.999"}],
       "reserved":{"":0},"labs":[]}],
     "students":[
      {"id":"","major":"","credit_limit":0.01,"enrolled":[]},
      {"id":"bo","credit_limit":0.00,"enrolled":[]}],
     "requests":[
      {"student":"","add":"é\"\\\n\u001b","rank":-9223372036854775808,"drop":[],"labs":[],
       "group":""},
      {"student":"bo","add":"é\"\\\n\u001b","rank":9223372036854775807,"drop":[],"labs":[]}]}
    `)

  with_tool(() => {
    expect run_command("--tomorrow", input: each(input, expected))
      == CommandResult { stdout: expected }
  })
}

// On Monday, ann was given Y.
fn tuesday(places_in_z: Size) -> Text {
  one_line(`
    {"sections":[
      {"id":"X","credits":3.00,"capacity":0,"meetings":[],"reserved":{},"labs":[]},
      {"id":"Y","credits":3.00,"capacity":1,"meetings":[],"reserved":{},"labs":[]},
      {"id":"W","credits":3.00,"capacity":0,"meetings":[],"reserved":{},"labs":[]},
      {"id":"Z","credits":3.00,"capacity":PLACES,"meetings":[],"reserved":{},"labs":[]}],
     "students":[
      {"id":"ann","credit_limit":18.00,"enrolled":["Y"]},
      {"id":"bo","credit_limit":18.00,"enrolled":[]}],
     "requests":[
      {"student":"ann","add":"X","rank":1,"drop":[],"labs":[],"group":"g"},
      {"student":"ann","add":"Y","rank":1,"drop":[],"labs":[],"group":"g","granted":true},
      {"student":"ann","add":"W","rank":1,"drop":[],"labs":[],"group":"g"},
      {"student":"ann","add":"Z","rank":2,"drop":["Y"],"labs":[]},
      {"student":"bo","add":"Y","rank":3,"drop":[],"labs":[]}]}
    `)
    .replace("PLACES", "{places_in_z}")
}

test "a request that's marked as granted isn't granted again, or listed" with scenarios {
  expected = """
    Granted
      #4 ann gets Z, drops Y
      #5 bo gets Y

    Schedules
      ann: Z (3 credits)
      bo: Y (3 credits)

    Still waiting
      #1 ann for X: X is full
      #3 ann for W: W is full

    """

  with_tool(() => {
    expect run_command("", input: tuesday(1)) == CommandResult { stdout: expected }
  })
}

test "tomorrow's records have all of a waiting group, and mark what was granted" with scenarios {
  monday = `
    {"sections": [
      {"id": "X", "credits": 3, "capacity": 0}, {"id": "Y", "credits": 3, "capacity": 1},
      {"id": "W", "credits": 3, "capacity": 0}, {"id": "Z", "credits": 3, "capacity": 0}],
     "students": [
      {"id": "ann", "credit_limit": 18, "enrolled": []},
      {"id": "bo", "credit_limit": 18, "enrolled": []}],
     "requests": [
      {"student": "ann", "add": "X", "rank": 1, "group": "g"},
      {"student": "ann", "add": "Y", "rank": 1, "group": "g"},
      {"student": "ann", "add": "W", "rank": 1, "group": "g"},
      {"student": "ann", "add": "Z", "rank": 2, "drop": ["Y"]},
      {"student": "bo", "add": "Y", "rank": 3}]}
    `

  with_false = monday.replace(`"rank"`, `"granted": false, "rank"`)
  with_null = with_false.replace("false", "null")
  with_tool(() => {
    expect run_command("--tomorrow", input: each(monday, with_false, with_null, tuesday(0)))
      == CommandResult { stdout: tuesday(0) }
  })
}

test "a choice that a student has, but wasn't granted, gets no mark" with scenarios {
  input = `
    {"sections": [
      {"id": "A", "credits": 3, "capacity": 2, "labs": ["L1", "L2", "L3"]},
      {"id": "B", "credits": 3, "capacity": 0, "labs": ["L1", "L3"]},
      {"id": "L1", "credits": 1, "capacity": 0}, {"id": "L2", "credits": 1, "capacity": 1},
      {"id": "L3", "credits": 1, "capacity": 1}],
     "students": [
      {"id": "ann", "credit_limit": 18, "enrolled": ["A", "L2"]}, {"id": "bo", "credit_limit": 18}],
     "requests": [
      {"student": "ann", "add": "L1", "rank": 1, "group": "lab"},
      {"student": "ann", "add": "L2", "rank": 1, "group": "lab"},
      {"student": "ann", "add": "L3", "rank": 1, "group": "lab"},
      {"student": "ann", "add": "B", "drop": ["A"], "rank": 2},
      {"student": "bo", "add": "A", "labs": ["L1"], "rank": 9}]}
    `

  expected = one_line(`
    {"sections":[
      {"id":"A","credits":3.00,"capacity":2,"meetings":[],"reserved":{},"labs":["L1","L2","L3"]},
      {"id":"B","credits":3.00,"capacity":0,"meetings":[],"reserved":{},"labs":["L1","L3"]},
      {"id":"L1","credits":1.00,"capacity":0,"meetings":[],"reserved":{},"labs":[]},
      {"id":"L2","credits":1.00,"capacity":1,"meetings":[],"reserved":{},"labs":[]},
      {"id":"L3","credits":1.00,"capacity":1,"meetings":[],"reserved":{},"labs":[]}],
     "students":[
      {"id":"ann","credit_limit":18.00,"enrolled":["A","L2"]},
      {"id":"bo","credit_limit":18.00,"enrolled":[]}],
     "requests":[
      {"student":"ann","add":"L1","rank":1,"drop":[],"labs":[],"group":"lab"},
      {"student":"ann","add":"L2","rank":1,"drop":[],"labs":[],"group":"lab"},
      {"student":"ann","add":"L3","rank":1,"drop":[],"labs":[],"group":"lab"},
      {"student":"ann","add":"B","rank":2,"drop":["A"],"labs":[]},
      {"student":"bo","add":"A","rank":9,"drop":[],"labs":["L1"]}]}
    `)

  with_tool(() => {
    expect run_command("--tomorrow", input: input) == CommandResult { stdout: expected }
  })
}

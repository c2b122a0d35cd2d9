// The command's input, options and exit codes. The rules are tested by subject, in the other files.
import json
import server/scenarios { CommandResult }
import waitlist/fixtures { request, single_seats, student }
import ./command { refusal, run }

with scenarios

const records = `
  {"sections": [
    {"id": "ART", "credits": 1, "capacity": 1, "reserved": {"art": 1},
     "meetings": [{"days": ["mon"], "start": "09:00", "end": "10:00"}]},
    {"id": "BIO", "credits": 3, "capacity": 0}],
   "students": [
    {"id": "ann", "major": "art", "credit_limit": 9, "enrolled": ["BIO"]},
    {"id": "bo", "credit_limit": 9}],
   "requests": [
    {"student": "bo", "add": "ART", "rank": 1},
    {"student": "ann", "add": "ART", "drop": ["BIO"], "rank": 2}]}
  `

const listed = """
  Granted
    #2 ann gets ART, drops BIO

  Schedules
    ann: ART (1 credit)
    bo: no classes

  Still waiting
    #1 bo for ART: ART is full

  """

test "the report is printed for a file or for standard input" {
  expect run("in", files: [("in", records)]) == CommandResult { stdout: listed }
  expect run("", records) == CommandResult { stdout: listed }
}

test "the report can be JSON" {
  expected =
    `{"steps":[{"grants":[{"request":2,"student":"ann","added":["ART"],"dropped":["BIO"]}]}],`
      + `"schedules":[{"student":"ann","sections":["ART"],"credits":1.00},`
      + `{"student":"bo","sections":[],"credits":0.00}],`
      + `"waiting":[{"request":1,"student":"bo","section":"ART",`
      + `"reasons":[{"reason":"full","section":"ART"}],"is_undecided":false}],"overfull":[],`
      + `"not_needed":[]}`

  expect run("in --json", files: [("in", records)]) == CommandResult { stdout: "{expected}\n" }
}

test "--json makes no difference to tomorrow's records" {
  today = Records {
    sections: single_seats("A B"),
    students: [student("ann", "A"), student("bo")],
    requests: [request("bo", "A", rank: 1), request("ann", "B", drop: "A", rank: 2)],
  }

  next = Records { ..today, students: [student("ann", "B"), student("bo", "A")], requests: [] }
  expect run("--json --tomorrow today.json", files: [("today.json", json.encode(today))])
    == CommandResult { stdout: json.encode(next) + "\n" }
}

test "bad records exit with 1, and a file that can't be read with 2" {
  var office = Records.from_json(records)
  office.requests[1].drop = ["BOI"]
  expect refusal(office) == "request 2: there's no section BOI"

  // No `Records` can have such a meeting, so this mistake has to be made in the text.
  expect run("", records.replace("10:00", "08:00")) == CommandResult {
    exit_code: 1,
    stderr: "waitlist: \"sections[0].meetings[0]\": a meeting has to end after it starts\n",
  }

  expect run("x")
    == CommandResult { exit_code: 2, stderr: "waitlist: \"x\": no such file or folder\n" }
}

test "a misspelled field is named, and isn't taken for a request with no drop" {
  outcome = run("", records.replace(`"drop"`, `"drops"`))
  expect outcome.exit_code == 1 and outcome.stdout == "" and outcome.stderr.contains("drops")
}

test "records with a mistake are refused with --tomorrow too" {
  office = Records {
    sections: single_seats("A"),
    students: [student("ann")],
    requests: [request("ann", "NOPE")],
  }

  expect refusal(office, "--tomorrow") == "request 1: there's no section NOPE"
}

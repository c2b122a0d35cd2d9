// Requests that are marked as granted, and which of them `--tomorrow` marks.
import json
import waitlist { Records }
import server/scenarios { CommandResult }
import waitlist/fixtures { request, section, student }
import ./command { next_records, one_line, printed, run }

with scenarios

// Only Y has a place, and it's ann's second choice. She'd give it up for Z, and bo wants it too.
fn monday() -> Records {
  Records {
    sections: [section("X", 0), section("Y", 1), section("W", 0), section("Z", 0)],
    students: [student("ann"), student("bo")],
    requests: [
      request("ann", "X", rank: 1, group: "g"),
      request("ann", "Y", rank: 1, group: "g"),
      request("ann", "W", rank: 1, group: "g"),
      request("ann", "Z", drop: "Y", rank: 2),
      request("bo", "Y", rank: 3),
    ],
  }
}

const tuesday = one_line(`
  {"sections":[
    {"id":"X","credits":3.00,"capacity":0,"meetings":[],"reserved":{},"labs":[]},
    {"id":"Y","credits":3.00,"capacity":1,"meetings":[],"reserved":{},"labs":[]},
    {"id":"W","credits":3.00,"capacity":0,"meetings":[],"reserved":{},"labs":[]},
    {"id":"Z","credits":3.00,"capacity":0,"meetings":[],"reserved":{},"labs":[]}],
   "students":[
    {"id":"ann","credit_limit":18.00,"enrolled":["Y"]},
    {"id":"bo","credit_limit":18.00,"enrolled":[]}],
   "requests":[
    {"student":"ann","add":"X","rank":1,"drop":[],"labs":[],"group":"g"},
    {"student":"ann","add":"Y","rank":1,"drop":[],"labs":[],"group":"g","granted":true},
    {"student":"ann","add":"W","rank":1,"drop":[],"labs":[],"group":"g"},
    {"student":"ann","add":"Z","rank":2,"drop":["Y"],"labs":[]},
    {"student":"bo","add":"Y","rank":3,"drop":[],"labs":[]}]}
  `)

test "tomorrow's records have all of a waiting group, and mark what was granted" {
  var with_false = monday()
  for edit asked in with_false.requests { asked.granted = false }
  with_null = json.encode(with_false).replace("false", "null")  // `json.encode` writes no null.
  input = each(json.encode(monday()), json.encode(with_false), with_null, tuesday)
  expect run("--tomorrow", input) == CommandResult { stdout: tuesday }
}

test "a request that's marked as granted isn't granted again, or listed" {
  var office = Records.from_json(tuesday)
  office.sections[3] = section("Z", 1)
  expect printed(office) == """
    Granted
      #4 ann gets Z, drops Y
      #5 bo gets Y

    Schedules
      ann: Z (3 credits)
      bo: Y (3 credits)

    Still waiting
      #1 ann for X: X is full
      #3 ann for W: W is full

    """
}

test "only true is a mark, and a marked request outside a group is finished with" {
  input = `
    {"sections": [
      {"id": "X", "credits": 3, "capacity": 1}, {"id": "Y", "credits": 3, "capacity": 0}],
     "students": [{"id": "ann", "credit_limit": 18}, {"id": "bo", "credit_limit": 18}],
     "requests": [
      {"student": "ann", "add": "X", "rank": 1, "granted": true},
      {"student": "bo", "add": "X", "rank": 2, "granted": false},
      {"student": "ann", "add": "Y", "rank": 3, "granted": null},
      {"student": "bo", "add": "Y", "rank": 4, "granted": false}]}
    `

  next = Records {
    sections: [section("X", 1), section("Y", 0)],
    students: [student("ann"), student("bo", "X")],
    requests: [request("ann", "Y", rank: 3), request("bo", "Y", rank: 4)],
  }

  expect run("--tomorrow", input) == CommandResult { stdout: json.encode(next) + "\n" }
}

test "a choice that a student has, but wasn't granted, gets no mark" {
  today = Records {
    sections: [
      section("A", 2, labs: "L1 L2 L3"),
      section("B", 0, labs: "L1 L3"),
      section("L1", 0, credits: 1),
      section("L2", 1, credits: 1),
      section("L3", 1, credits: 1),
    ],
    students: [student("ann", "A L2"), student("bo")],
    requests: [
      request("ann", "L1", rank: 1, group: "lab"),
      request("ann", "L2", rank: 1, group: "lab"),
      request("ann", "L3", rank: 1, group: "lab"),
      request("ann", "B", drop: "A", rank: 2),
      request("bo", "A", rank: 9, labs: "L1"),
    ],
  }

  expect next_records(today) == today
}

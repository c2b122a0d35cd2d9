// What `--tomorrow` carries over, and how it's written.
import waitlist { Records }
import server/scenarios { CommandResult }
import waitlist/fixtures { request, section, single_seats, student }
import ./command { next_records, one_line, printed, run }

with scenarios

test "tomorrow's records keep those who wait in line, and can be cleared in turn" {
  today = Records {
    sections: single_seats("A B"),
    students: [student("ann", "A"), student("bo", "B"), student("cy"), student("di")],
    requests: [
      request("cy", "A", rank: 7),
      request("ann", "B", drop: "A", rank: 1),
      request("di", "A", rank: 5),
      request("bo", "A", drop: "B", rank: 9),
    ],
  }

  next = next_records(today)
  expect next == Records {
    ..today,
    students: [student("ann", "B"), student("bo", "A"), student("cy"), student("di")],
    requests: [request("cy", "A", rank: 7), request("di", "A", rank: 5)],
  }

  expect printed(next) == """
    Granted
      none

    Schedules
      ann: B (3 credits)
      bo: A (3 credits)
      cy: no classes
      di: no classes

    Still waiting
      #2 di for A: A is full
      #1 cy for A: A is full

    """
}

test "a request that waits is carried over, whatever its reason" {
  drop_is_spent = request("ann", "C", drop: "A", rank: 2)
  already_enrolled = request("ann", "D", rank: -3)
  today = Records {
    sections: single_seats("A B C D"),
    students: [student("ann", "A D")],
    requests: [request("ann", "B", drop: "A", rank: 1), drop_is_spent, already_enrolled],
  }

  expect next_records(today) == Records {
    ..today,
    students: [student("ann", "D B")],
    requests: [drop_is_spent, already_enrolled],
  }
}

test "a group that's finished with is left out, and one that waits is carried over" {
  today = Records {
    sections: [section("X", 1), section("Y", 0), section("G", 2)],
    students: [student("ann", "G"), student("bo", "G")],
    requests: [
      request("ann", "X", drop: "G", rank: 1, group: "e"),
      request("ann", "Y", drop: "G", rank: 1, group: "e"),
      request("bo", "Y", drop: "G", rank: 4, group: "e"),
      request("bo", "X", drop: "G", rank: 2, group: "e"),
    ],
  }

  expect next_records(today) == Records {
    ..today,
    students: [student("ann", "X"), student("bo", "G")],
    requests: today.requests[2..],
  }
}

// The tests from here on are about the JSON itself, so they write it out.

test "tomorrow's records have every field, and keep the order of lists and reservations" {
  input = `
    {"sections": [
      {"id": "CHEM", "credits": 3, "capacity": 2, "course": "CH", "labs": ["L2", "L1"],
       "reserved": {"chem": 1, "bio": 0},
       "meetings": [{"days": ["wed", "mon"], "start": "09:00", "end": "10:15"}]},
      {"id": "L1", "credits": 0.5, "capacity": 1}, {"id": "L2", "credits": 0.5, "capacity": 1},
      {"id": "ART", "credits": 1.5, "capacity": 2}, {"id": "GYM", "credits": 1, "capacity": 1}],
     "students": [
      {"id": "ann", "credit_limit": 18, "enrolled": ["GYM", "ART"], "major": "chem"},
      {"id": "bo", "credit_limit": 18, "enrolled": ["ART"]}],
     "requests": [
      {"student": "ann", "add": "CHEM", "rank": 1, "drop": ["GYM"], "labs": ["L1"]},
      {"student": "bo", "add": "CHEM", "rank": 2, "drop": ["ART"], "labs": ["L1"]}]}
    `

  expected = one_line(`
    {"sections":[
      {"id":"CHEM","course":"CH","credits":3.00,"capacity":2,
       "meetings":[{"days":["wed","mon"],"start":"09:00:00","end":"10:15:00"}],
       "reserved":{"chem":1,"bio":0},"labs":["L2","L1"]},
      {"id":"L1","credits":0.50,"capacity":1,"meetings":[],"reserved":{},"labs":[]},
      {"id":"L2","credits":0.50,"capacity":1,"meetings":[],"reserved":{},"labs":[]},
      {"id":"ART","credits":1.50,"capacity":2,"meetings":[],"reserved":{},"labs":[]},
      {"id":"GYM","credits":1.00,"capacity":1,"meetings":[],"reserved":{},"labs":[]}],
     "students":[
      {"id":"ann","major":"chem","credit_limit":18.00,"enrolled":["ART","CHEM","L1"]},
      {"id":"bo","credit_limit":18.00,"enrolled":["ART"]}],
     "requests":[
      {"student":"bo","add":"CHEM","rank":2,"drop":["ART"],"labs":["L1"]}]}
    `)

  expect run("--tomorrow", input) == CommandResult { stdout: expected }
}

test "blank names, odd ids and extreme numbers reach tomorrow unchanged" {
  input = `
    {"sections": [
      {"id": "é\"\\\n\u001b", "course": "", "credits": 1000000, "capacity": 0, "reserved": {"": 0},
       "meetings": [{"days": [], "start": "00:00", "end": "23:59:59.999"}]}],
     "students": [
      {"id": "", "major": "", "credit_limit": 0.01},
      {"id": "bo", "major": null, "credit_limit": 0}],
     "requests": [
      {"student": "", "add": "é\"\\\n\u001b", "rank": -9223372036854775808, "group": ""},
      {"student": "bo", "add": "é\"\\\n\u001b", "rank": 9223372036854775807, "group": null}]}
    `

  expected = one_line(`
    {"sections":[
      {"id":"é\"\\\n\u001b","course":"","credits":1000000.00,"capacity":0,
       "meetings":[{"days":[],"start":"00:00:00","end":"23:59:59.999"}],
       "reserved":{"":0},"labs":[]}],
     "students":[
      {"id":"","major":"","credit_limit":0.01,"enrolled":[]},
      {"id":"bo","credit_limit":0.00,"enrolled":[]}],
     "requests":[
      {"student":"","add":"é\"\\\n\u001b","rank":-9223372036854775808,"drop":[],"labs":[],
       "group":""},
      {"student":"bo","add":"é\"\\\n\u001b","rank":9223372036854775807,"drop":[],"labs":[]}]}
    `)

  expect run("--tomorrow", each(input, expected)) == CommandResult { stdout: expected }
}

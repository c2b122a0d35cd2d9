import json
import ./fixtures { complaint, request, section, small_office, student }

fn with_section(extra: records.Section) -> Records {
  Records { ..small_office(), sections: small_office().sections + [extra] }
}

fn with_student(extra: records.Student) -> Records {
  Records { ..small_office(), students: small_office().students + [extra] }
}

fn with_requests(requests: List<records.Request>) -> Records {
  Records { ..small_office(), requests }
}

test "requests are put in order of rank, and a tie keeps the order of the records" {
  term = Term.of(with_requests([2, -5, 2, 1].map(rank => request("bo", "art", rank: rank))))
  expect term.requests.map(each => each.number) == [2, 4, 1, 3]
}

test "a request that names no lab takes any" {
  term = Term.of(with_requests([
    request("bo", "chem"),
    request("ann", "chem"),
    request("ann", "chem", labs: "a"),
  ]))

  expect term.requests.map(each => each.labs) == [[1, 2], [1, 2], [1]]
  expect term.requests.map(each => each.takes_any_lab) == [true, true, false]
  expect term.sections.map(each => each.is_lab()) == [false, true, true, false]
}

test "a mistake in a section is named" {
  expect complaint(with_section(section("art", 1))) == "section art: its id is used twice"
  expect complaint(with_section(section("x", 1, labs: "y"))) == "section x: there's no section y"
  expect complaint(with_section(section("x", 1, labs: "a a"))) == "section x: it lists a twice"
  expect complaint(with_section(section("x", 1, labs: "x")))
    == "section x: its lab x requires a lab too"
  expect complaint(with_section(section("x", 3, reserved: [("cs", 2), ("art", 1)]))) == "none"
  expect complaint(with_section(section("x", 3, reserved: [("cs", 2), ("art", 2)])))
    == "section x: it reserves more places than it has"
}

test "a mistake in a student is named" {
  expect complaint(with_student(student("bo"))) == "student bo: its id is used twice"
  expect complaint(with_student(student("cy", "x"))) == "student cy: there's no section x"
  expect complaint(with_student(student("cy", "art art"))) == "student cy: it lists art twice"
}

test "a mistake in a request is named" {
  expect complaint(with_requests([request("cy", "art")])) == "request 1: there's no student cy"
  expect complaint(with_requests([request("bo", "x")])) == "request 1: there's no section x"
  expect complaint(with_requests([request("bo", "art", "x")])) == "request 1: there's no section x"
  expect complaint(with_requests([request("bo", "art", "art")]))
    == "request 1: it drops the section that it adds"
  expect complaint(with_requests([request("bo", "art"), request("bo", "chem", labs: "art")]))
    == "request 2: art isn't a lab of the section that it adds"
}

const sample = `
  {
  "sections": [{"id": "art", "credits": 1.5, "capacity": 2, "reserved": {"cs": 1},
    "meetings": [{"days": ["mon", "wed"], "start": "09:00", "end": "09:50"}]}],
  "students": [{"id": "ann", "credit_limit": 18}],
  "requests": [{"student": "ann", "add": "art", "rank": 1, "drop": []}]}
  `

test "records are read from JSON" {
  office = Records.from_json(sample)
  expect office.sections[0].credits == 1.5 and office.sections[0].meetings[0].days == [:mon, :wed]
  expect office.requests == [request("ann", "art")]
}

test "JSON with a misspelled name or a value out of range is refused" {
  (good, bad) = each(
    (`"drop"`, `"drops"`),
    ("09:50", "09:00"),
    ("1.5", "-1"),
    ("1.5", "1.505"),
    (`"capacity": 2`, `"capacity": -2`),
    (`"cs": 1`, `"cs": 1, "cs": 0`),
  )

  expect Records.from_json(sample.replace(good, bad)) fails json.Error { .. }
}

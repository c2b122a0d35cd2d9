import json
import random
import ./fixtures { complaint, request, section, student }

fn valid() -> Records {
  Records {
    sections: [
      section("chem", 4, labs: "a b"),
      section("a", 2),
      section("b", 2),
      section("art", 2),
    ],
    students: [student("ann", "chem b"), student("bo")],
    requests: [],
  }
}

fn with_section(extra: records.Section) -> Records {
  Records { ..valid(), sections: valid().sections + [extra] }
}

fn with_student(extra: records.Student) -> Records {
  Records { ..valid(), students: valid().students + [extra] }
}

fn with_requests(requests: List<records.Request>) -> Records { Records { ..valid(), requests } }

test "requests are put in order of rank, and a tie keeps the order of the records" {
  term = Term.of(with_requests([2, -5, 2, 1].map(rank => request("bo", "art", rank: rank))))
  expect term.requests.map(each => each.number) == [2, 4, 1, 3]
}

test "a request that names no lab takes any" {
  term = Term.of(with_requests([
    request("bo", "chem"),
    request("ann", "chem"),
    request("ann", "chem", labs: "a"),
  ]))

  expect term.requests.map(each => each.labs) == [[1, 2], [1, 2], [1]]
  expect term.requests.map(each => each.takes_any_lab) == [true, true, false]
  expect term.sections.map(each => each.is_lab()) == [false, true, true, false]
}

test "a mistake in a section is named" {
  expect complaint(with_section(section("art", 1))) == "section art: its id is used twice"
  expect complaint(with_section(section("x", 1, labs: "y"))) == "section x: there's no section y"
  expect complaint(with_section(section("x", 1, labs: "a a"))) == "section x: it lists a twice"
  expect complaint(with_section(section("x", 1, labs: "x")))
    == "section x: its lab x requires a lab too"
  expect complaint(with_section(section("x", 3, reserved: [("cs", 2), ("art", 1)]))) == "none"
  expect complaint(with_section(section("x", 3, reserved: [("cs", 2), ("art", 2)])))
    == "section x: it reserves more places than it has"
}

test "a mistake in a student is named" {
  expect complaint(with_student(student("bo"))) == "student bo: its id is used twice"
  expect complaint(with_student(student("cy", "x"))) == "student cy: there's no section x"
  expect complaint(with_student(student("cy", "art art"))) == "student cy: it lists art twice"
}

test "a mistake in a request is named" {
  expect complaint(with_requests([request("cy", "art")])) == "request 1: there's no student cy"
  expect complaint(with_requests([request("bo", "x")])) == "request 1: there's no section x"
  expect complaint(with_requests([request("bo", "art", "x")])) == "request 1: there's no section x"
  expect complaint(with_requests([request("bo", "art", "art")]))
    == "request 1: it drops the section that it adds"
  expect complaint(with_requests([request("bo", "art"), request("bo", "chem", labs: "art")]))
    == "request 2: art isn't a lab of the section that it adds"
}

// The names in a row differ only in the case of A to Z or in outer spaces. Those in two rows differ
// in some other way.
const spellings: List<List<Text>> = [
  ["cs", "CS", "Cs ", "  cs", " cS "],
  ["c s", "C S"],
  ["cs\t", "CS\t "],
  ["CompSci"],
  ["éco", "éCO"],
  ["Éco"],
  ["", " "],
]

fn any_spelling(edit rng: random.Rng) -> Text {
  row = spellings[rng.below(spellings.size)]
  row[rng.below(row.size)]
}

// Compares every student's major with every reserved one.
fn first_respelled_major(office: Records) -> Text {
  for who in office.students {
    major = who.major else continue
    for place in office.sections {
      for kept, _ in place.reserved {
        if kept != major and spellings.any(row => row.has(kept) and row.has(major)) {
          return "student {who.id}: its major \"{major}\" is spelled \"{kept}\" in section {place.id}"
        }
      }
    }
  }

  "none"
}

test "records are refused just when a student's major is reserved in another spelling" (seed: u64) {
  var rng = random.new(seed), office = valid()
  for edit each in office.sections {
    for _ in 0..rng.below(3) {
      major = any_spelling(edit rng)
      each.reserved[major] = rng.below(2)
    }
  }

  for edit each in office.students {
    if rng.below(4) > 0 { each.major = any_spelling(edit rng) }
  }

  expect complaint(office) == first_respelled_major(office)
}

test "any other mistake is named before a major's spelling" {
  var office = with_section(section("x", 1, reserved: [("CS", 1)]))
  office.students[0].major = "cs"
  office.requests = [request("bo", "art", "art")]
  expect complaint(office) == "request 1: it drops the section that it adds"
}

test "a major's spelling is named before a course's, and that before a group's" {
  var office = with_requests([request("bo", "art", group: "g"), request("bo", "chem", group: "G")])
  office.requests[1].granted = true
  expect complaint(office) == `request 2: its group "G" is spelled "g" in request 1`

  office.sections[0].course = "sci"
  office.sections[1].course = "sci"
  office.sections[3].course = " sci"
  expect complaint(office) == `section art: its course " sci" is spelled "sci" in section chem`

  office.sections[3].reserved["CS"] = 1
  office.students[1].major = "cs"
  expect complaint(office) == `student bo: its major "cs" is spelled "CS" in section art`
}

fn are_two_spellings(a: Text, b: Text) -> Bool {
  a != b and not a.is_blank() and spellings.any(row => row.has(a) and row.has(b))
}

// Compares every pair of courses, and then every pair of groups.
fn first_respelled_course_or_group(office: Records) -> Text {
  for at, later in office.sections {
    for earlier in office.sections[..at] {
      (some(course), some(other)) = (later.course, earlier.course) else continue
      if are_two_spellings(course, other) {
        return "section {later.id}: its course \"{course}\" is spelled \"{other}\" in section {earlier.id}"
      }
    }
  }

  for at, later in office.requests {
    for before, earlier in office.requests[..at] {
      (some(group), some(other)) = (later.group, earlier.group) else continue
      if later.student == earlier.student and are_two_spellings(group, other) {
        return "request {at + 1}: its group \"{group}\" is spelled \"{other}\" in request {before + 1}"
      }
    }
  }

  "none"
}

test "records are refused just when a course, or one student's group, has two spellings" (
  seed: u64,
) {
  var rng = random.new(seed), office = valid()
  for n in 0..8 {
    course: Text? = if rng.below(2) == 0 { any_spelling(edit rng) } else { none }
    group: Text? = if rng.below(6) > 0 { any_spelling(edit rng) } else { none }
    who = ["ann", "bo"][rng.below(2)]
    office.sections.push(section("s{n}", 1, course: course))
    office.requests.push(request(who, "s{n}", rank: rng.below(3), group: group))
  }

  expect complaint(office) == first_respelled_course_or_group(office)
}

const sample = `
  {
  "sections": [{"id": "art", "credits": 1.5, "capacity": 2, "reserved": {"cs": 1},
    "meetings": [{"days": ["mon", "wed"], "start": "09:00", "end": "09:50"}]}],
  "students": [{"id": "ann", "credit_limit": 18}],
  "requests": [{"student": "ann", "add": "art", "rank": 1, "drop": []}]}
  `

test "records are read from JSON" {
  office = Records.from_json(sample)
  expect office.sections[0].credits == 1.5 and office.sections[0].meetings[0].days == [:mon, :wed]
  expect office.requests == [request("ann", "art")]
}

test "JSON with a misspelled name or a value out of range is refused" {
  (good, bad) = each(
    (`"drop"`, `"drops"`),
    ("09:50", "09:00"),
    ("1.5", "-1"),
    ("1.5", "1.505"),
    (`"capacity": 2`, `"capacity": -2`),
    (`"cs": 1`, `"cs": 1, "cs": 0`),
  )

  expect Records.from_json(sample.replace(good, bad)) fails json.Error { .. }
}

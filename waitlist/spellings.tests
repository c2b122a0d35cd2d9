import random
import ./fixtures { complaint, request, section, small_office }

// The names in a row differ only in the case of A to Z or in outer spaces. Those in two rows differ
// in some other way.
const spellings: List<List<Text>> = [
  ["cs", "CS", "Cs ", "  cs", " cS "],
  ["c s", "C S"],
  ["cs\t", "CS\t "],
  ["CompSci"],
  ["éco", "éCO"],
  ["Éco"],
  ["", " "],
]

fn any_spelling(edit rng: random.Rng) -> Text {
  row = spellings[rng.below(spellings.size)]
  row[rng.below(row.size)]
}

// Compares every student's major with every reserved one.
fn first_respelled_major(office: Records) -> Text {
  for who in office.students {
    major = who.major else continue
    for place in office.sections {
      for kept, _ in place.reserved {
        if kept != major and spellings.any(row => row.has(kept) and row.has(major)) {
          return "student {who.id}: its major \"{major}\" is spelled \"{kept}\" in section {place.id}"
        }
      }
    }
  }

  "none"
}

test "records are refused just when a student's major is reserved in another spelling" (seed: u64) {
  var rng = random.new(seed), office = small_office()
  for edit each in office.sections {
    for _ in 0..rng.below(3) {
      major = any_spelling(edit rng)
      each.reserved[major] = rng.below(2)
    }
  }

  for edit each in office.students {
    if rng.below(4) > 0 { each.major = any_spelling(edit rng) }
  }

  expect complaint(office) == first_respelled_major(office)
}

test "any other mistake is named before a major's spelling" {
  var office = small_office()
  office.sections.push(section("x", 1, reserved: [("CS", 1)]))
  office.students[0].major = "cs"
  office.requests = [request("bo", "art", "art")]
  expect complaint(office) == "request 1: it drops the section that it adds"
}

test "a major's spelling is named before a course's, and that before a group's" {
  var office = small_office()
  office.requests = [request("bo", "art", group: "g"), request("bo", "chem", group: "G")]
  office.requests[1].granted = true
  expect complaint(office) == `request 2: its group "G" is spelled "g" in request 1`

  office.sections[0].course = "sci"
  office.sections[1].course = "sci"
  office.sections[3].course = " sci"
  expect complaint(office) == `section art: its course " sci" is spelled "sci" in section chem`

  office.sections[3].reserved["CS"] = 1
  office.students[1].major = "cs"
  expect complaint(office) == `student bo: its major "cs" is spelled "CS" in section art`
}

fn are_two_spellings(a: Text, b: Text) -> Bool {
  a != b and not a.is_blank() and spellings.any(row => row.has(a) and row.has(b))
}

// Compares every pair of courses, and then every pair of groups.
fn first_respelled_course_or_group(office: Records) -> Text {
  for at, later in office.sections {
    for earlier in office.sections[..at] {
      (some(course), some(other)) = (later.course, earlier.course) else continue
      if are_two_spellings(course, other) {
        return "section {later.id}: its course \"{course}\" is spelled \"{other}\" in section {earlier.id}"
      }
    }
  }

  for at, later in office.requests {
    for before, earlier in office.requests[..at] {
      (some(group), some(other)) = (later.group, earlier.group) else continue
      if later.student == earlier.student and are_two_spellings(group, other) {
        return "request {at + 1}: its group \"{group}\" is spelled \"{other}\" in request {before + 1}"
      }
    }
  }

  "none"
}

test "records are refused just when a course, or one student's group, has two spellings" (
  seed: u64,
) {
  var rng = random.new(seed), office = small_office()
  for n in 0..8 {
    course: Text? = if rng.below(2) == 0 { any_spelling(edit rng) } else { none }
    group: Text? = if rng.below(6) > 0 { any_spelling(edit rng) } else { none }
    who = ["ann", "bo"][rng.below(2)]
    office.sections.push(section("s{n}", 1, course: course))
    office.requests.push(request(who, "s{n}", rank: rng.below(3), group: group))
  }

  expect complaint(office) == first_respelled_course_or_group(office)
}

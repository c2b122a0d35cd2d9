import ./fixtures { meeting, names, section }
import ./records { Records }
import ./term { Term }

fn catalog() -> List<Section> {
  sections = [
    section("nine", 1, at: 9),
    section("ten", 1, at: 10),
    records.Section { ..section("long", 1), meetings: [meeting(:fri, 8, 9), meeting(:mon, 8, 11)] },
    records.Section { ..section("tuesday", 1), meetings: [meeting(:tue, 9, 10)] },
    section("half", 1, credits: 0.5),
    section("chem", 1, at: 13, labs: "lab-a lab-b lab-c", course: "CHEM"),
    section("chem-2", 1, labs: "lab-a", course: "CHEM"),
    section("lab-a", 1, credits: 0, course: "CHEM"),
    section("lab-b", 1, credits: 0),
    section("lab-c", 1, at: 13, credits: 0),
  ]

  Term.of(Records { sections, students: [], requests: [] }).sections
}

fn id(name: Str) -> SectionId {
  catalog().find_where(each => each.name == name) else panic("it isn't in the catalog")
}

fn change(before: Str, after: Str, limit: Credits = 18) {
  check_change(catalog(), limit, names(before).map(id), names(after).map(id))
}

test "classes clash only if they overlap on the same day" {
  change("nine", "nine ten tuesday")
  expect change("ten", "ten long") fails Conflict.clash(id("long"), id("ten"))
  expect change("", "chem lab-c") fails Conflict.clash(id("chem"), id("lab-c"))
}

test "a clash that was there may stay, and one with a dropped class doesn't count" {
  change("nine long", "nine long half")
  change("nine", "long")
}

test "a student may reach the credit limit, but never ends a change above it" {
  change("nine", "nine ten", limit: 6)
  expect change("nine ten", "nine ten half", limit: 6) fails Conflict.over_credit_limit(6.5)
  expect change("nine ten", "nine half", limit: 3) fails Conflict.over_credit_limit(3.5)
  change("nine ten", "tuesday", limit: 3)
}

test "a lecture and its lab come and go together" {
  change("", "chem lab-a")
  change("chem lab-a", "chem lab-b")
  expect change("", "chem") fails Conflict.unpaired(id("chem"))
  expect change("", "lab-a") fails Conflict.unpaired(id("lab-a"))
  expect change("chem lab-a", "chem nine") fails Conflict.unpaired(id("chem"))
  expect change("chem lab-a", "lab-a nine") fails Conflict.unpaired(id("lab-a"))
}

test "someone who was excused from a lab can still add other classes" {
  change("chem", "chem nine")
}

test "nobody takes a course twice" {
  expect change("chem lab-a", "chem lab-a chem-2") fails Conflict.same_course(
    id("chem-2"),
    id("chem"),
  )
  expect change("chem lab-a", "chem lab-a lab-b") fails Conflict.same_course(
    id("lab-b"),
    id("lab-a"),
  )
}

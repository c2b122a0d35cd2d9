import ./fixtures { complaint, request, section, small_office, student }

fn with_section(extra: records.Section) -> Records {
  Records { ..small_office(), sections: small_office().sections + [extra] }
}

fn with_student(extra: records.Student) -> Records {
  Records { ..small_office(), students: small_office().students + [extra] }
}

fn with_requests(requests: List<records.Request>) -> Records {
  Records { ..small_office(), requests }
}

test "a mistake in a section is named" {
  expect complaint(with_section(section("art", 1))) == "section art: its id is used twice"
  expect complaint(with_section(section("x", 1, labs: "y"))) == "section x: there's no section y"
  expect complaint(with_section(section("x", 1, labs: "a a"))) == "section x: it lists a twice"
  expect complaint(with_section(section("x", 1, labs: "x")))
    == "section x: its lab x requires a lab too"
  expect complaint(with_section(section("x", 3, reserved: [("cs", 2), ("art", 1)]))) == "none"
  expect complaint(with_section(section("x", 3, reserved: [("cs", 2), ("art", 2)])))
    == "section x: it reserves more places than it has"
}

test "a mistake in a student is named" {
  expect complaint(with_student(student("bo"))) == "student bo: its id is used twice"
  expect complaint(with_student(student("cy", "x"))) == "student cy: there's no section x"
  expect complaint(with_student(student("cy", "art art"))) == "student cy: it lists art twice"
}

test "a mistake in a request is named" {
  expect complaint(with_requests([request("cy", "art")])) == "request 1: there's no student cy"
  expect complaint(with_requests([request("bo", "x")])) == "request 1: there's no section x"
  expect complaint(with_requests([request("bo", "art", "x")])) == "request 1: there's no section x"
  expect complaint(with_requests([request("bo", "art", "art")]))
    == "request 1: it drops the section that it adds"
  expect complaint(with_requests([request("bo", "art"), request("bo", "chem", labs: "art")]))
    == "request 2: art isn't a lab of the section that it adds"
}

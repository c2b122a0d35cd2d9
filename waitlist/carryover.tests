import ./fixtures { request, section, student }
import ./waitlist { InvalidRecords, tomorrow }

test "students get their new schedules, and what still waits is kept in the order of the records" {
  sections = [section("x", 1), section("y", 1), section("z", 1)]
  expect tomorrow(Records {
    sections,
    students: [student("ann", "y z", major: "cs", limit: 9), student("bo"), student("cy")],
    requests: [
      request("bo", "x", rank: 7),
      request("ann", "x", "y", rank: 1),
      request("cy", "x", "z", rank: 5),
    ],
  })
    == Records {
      sections,
      students: [student("ann", "z x", major: "cs", limit: 9), student("bo"), student("cy")],
      requests: [request("bo", "x", rank: 7), request("cy", "x", "z", rank: 5)],
    }
}

test "a request that's listed twice and granted once is carried over once" {
  twice = request("ann", "x")
  office = Records {
    sections: [section("x", 2)],
    students: [student("ann")],
    requests: [twice, twice],
  }

  expect tomorrow(office).requests == [twice]
}

test "records with a mistake have no tomorrow" {
  office = Records { sections: [], students: [student("ann")], requests: [request("ann", "x")] }
  expect tomorrow(office) fails InvalidRecords {
    source: :request(1),
    mistake: :unknown_section("x"),
  }
}

test "empty records stay empty" {
  office = Records { sections: [], students: [], requests: [] }
  expect tomorrow(office) == office
}

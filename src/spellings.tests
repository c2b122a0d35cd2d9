// Majors, courses and groups that are spelled in two ways.
import waitlist { Records }
import server/scenarios
import waitlist/fixtures { request, section, single_seats, student }
import ./command { printed, refusal }

with scenarios

test "records that spell a reserved major in two ways get no report" {
  office = Records {
    sections: [section("ALG", 2, reserved: [("CS", 2)])],
    students: [student("ann", major: "cs")],
    requests: [request("ann", "ALG")],
  }

  expect refusal(office) == `student ann: its major "cs" is spelled "CS" in section ALG`
}

test "the first student is named, though they ask for nothing and no place is lost" {
  office = Records {
    sections: [section("ALG", 2, reserved: [("CS", 2)]), section("NET", 5, reserved: [("Cs ", 0)])],
    students: [
      student("di", major: "math"),
      student("ann", major: "CS"),
      student("bo", major: "cs"),
    ],
    requests: [request("di", "NET")],
  }

  expect refusal(office) == `student ann: its major "CS" is spelled "Cs " in section NET`
}

test "spellings may differ where nothing is reserved, and a major may have nobody" {
  office = Records {
    sections: [section("ALG", 3, reserved: [("CS", 1), ("NURS", 1)])],
    students: [
      student("ann", major: "art"),
      student("bo", major: "Art"),
      student("cy", major: "CS"),
    ],
    requests: [
      request("ann", "ALG", rank: 1),
      request("bo", "ALG", rank: 2),
      request("cy", "ALG", rank: 3),
    ],
  }

  expect printed(office) == """
    Granted
      #1 ann gets ALG
      #3 cy gets ALG

    Schedules
      ann: ALG (3 credits)
      bo: no classes
      cy: ALG (3 credits)

    Still waiting
      #2 bo for ALG: the places left in ALG are reserved for other majors

    """
}

test "records that spell a course in two ways get no report" {
  office = Records {
    sections: [section("A", 1, course: "CS101"), section("B", 1, course: "cs101 ")],
    students: [student("ann", "A")],
    requests: [request("ann", "B")],
  }

  expect refusal(office, each("", "--tomorrow"))
    == `section B: its course "cs101 " is spelled "CS101" in section A`
}

test "records that spell one student's group in two ways get no report" {
  office = Records {
    sections: single_seats("A B"),
    students: [student("ann")],
    requests: [request("ann", "A", group: "Elective"), request("ann", "B", group: "elective")],
  }

  expect refusal(office, each("", "--tomorrow"))
    == `request 2: its group "elective" is spelled "Elective" in request 1`
}

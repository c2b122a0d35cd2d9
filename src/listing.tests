import waitlist { Records }
import server/scenarios
import waitlist/fixtures { request, section, single_seats, student }
import ./command { printed }

with scenarios

test "a circle is printed as one step" {
  office = Records {
    sections: single_seats("ART BIO"),
    students: [student("ann", "ART"), student("bo", "BIO")],
    requests: [request("ann", "BIO", drop: "ART"), request("bo", "ART", drop: "BIO")],
  }

  expected = """
    Granted
      A circle of 2, all at once:
        #1 ann gets BIO, drops ART
        #2 bo gets ART, drops BIO

    """

  expect printed(office).starts_with(expected)
}

test "a section that stays overfull is pointed out" {
  office = Records {
    sections: [section("ART", 1), section("BIO", 0)],
    students: [student("ann", "BIO")],
    requests: [request("ann", "ART")],
  }

  expect printed(office).ends_with("and still so\n  BIO\n")
}

// How long the report is for one student, who has a schedule and a request that waits.
fn line_count(id: Str) -> Size {
  office = Records {
    sections: [section("ART", 0)],
    students: [student(id)],
    requests: [request(id, "ART")],
  }

  printed(office).lines().size
}

test "an id can't forge a line of the report" {
  expect line_count("bo\nGranted") == line_count("bo")
}

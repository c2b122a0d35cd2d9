// Groups of requests: moving up, what's no longer needed, and the groups that are refused.
import waitlist { Records }
import server/scenarios
import waitlist/fixtures { request, section, single_seats, student }
import ./command { printed, refusal }

with scenarios

test "a student takes a fallback, and moves up when their first choice opens" {
  office = Records {
    sections: single_seats("A X Y Z"),
    students: [student("ann", "A"), student("bo", "X"), student("cy")],
    requests: [
      request("ann", "X", drop: "A", rank: 1, group: "elective"),
      request("ann", "Y", drop: "A", rank: 2, group: "elective"),
      request("bo", "Z", drop: "X", rank: 3),
      request("cy", "Y", rank: 4),
      request("cy", "X", rank: 5),
    ],
  }

  expect printed(office) == """
    Granted
      #2 ann gets Y, drops A
      #3 bo gets Z, drops X
      #1 ann gets X, drops Y
      #4 cy gets Y

    Schedules
      ann: X (3 credits)
      bo: Z (3 credits)
      cy: Y (3 credits)

    Still waiting
      #5 cy for X: X is full

    """
}

test "a student moves up by a circle" {
  office = Records {
    sections: single_seats("X Y"),
    students: [student("ann"), student("bo", "X")],
    requests: [
      request("ann", "X", rank: 1, group: "g"),
      request("ann", "Y", rank: 2, group: "g"),
      request("bo", "Y", drop: "X", rank: 3),
    ],
  }

  expect printed(office) == """
    Granted
      #2 ann gets Y
      A circle of 2, all at once:
        #1 ann gets X, drops Y
        #3 bo gets Y, drops X

    Schedules
      ann: X (3 credits)
      bo: Y (3 credits)

    Still waiting
      none

    """
}

test "each request in a group keeps its own rank" {
  office = Records {
    sections: single_seats("A X Y Z"),
    students: [student("ann", "A"), student("bo")],
    requests: [
      request("ann", "X", drop: "A", rank: 9, group: "g"),
      request("ann", "Y", drop: "A", rank: 5, group: "g"),
      request("ann", "Z", drop: "A", rank: 1, group: "g"),
      request("bo", "X", rank: 7),
    ],
  }

  expect printed(office) == """
    Granted
      #3 ann gets Z, drops A
      #2 ann gets Y, drops Z
      #4 bo gets X

    Schedules
      ann: Y (3 credits)
      bo: X (3 credits)

    Still waiting
      #1 ann for X: X is full

    """
}

test "a move up frees the fallback's lab, time and credits" {
  office = Records {
    sections: single_seats("A B") + [
      section("BIG", 1, credits: 5),
      section("CHEM", 1, at: 9, labs: "CHEM-L"),
      section("CHEM-L", 1, credits: 1),
      section("PHYS", 1, at: 9, credits: 4),
      section("Z", 1),
    ],
    students: [student("ann", "A B", limit: 7), student("bo", "PHYS")],
    requests: [
      request("ann", "BIG", drop: "A", rank: 1, group: "science"),
      request("ann", "PHYS", drop: "A", rank: 2, group: "science"),
      request("ann", "CHEM", drop: "A", rank: 3, group: "science"),
      request("bo", "Z", drop: "PHYS", rank: 4),
    ],
  }

  expect printed(office) == """
    Granted
      #3 ann gets CHEM and CHEM-L, drops A
      #4 bo gets Z, drops PHYS
      #2 ann gets PHYS, drops CHEM and CHEM-L

    Schedules
      ann: B, PHYS (7 credits)
      bo: Z (3 credits)

    Still waiting
      #1 ann for BIG: it would make 8 credits, and the limit is 7

    """
}

test "groups and plain requests mix, and what's no longer needed has its own block" {
  office = Records {
    sections: [section("P", 2), section("Q", 2), section("X", 1, reserved: [("cs", 1)])]
      + single_seats("Y Z"),
    students: [student("ann", major: "art"), student("bo", major: "art")],
    requests: [
      request("ann", "X", rank: 1, group: "elective"),
      request("ann", "Y", rank: 2, group: "elective"),
      request("ann", "Z", rank: 3, group: "elective"),
      request("ann", "P", rank: 4, group: "language"),
      request("ann", "Q", rank: 5, group: "language"),
      request("bo", "Z", rank: 6, group: "elective"),
      request("bo", "P", rank: 7, group: ""),
      request("bo", "Q", rank: 8, group: ""),
    ],
  }

  expect printed(office) == """
    Granted
      #2 ann gets Y
      #4 ann gets P
      #6 bo gets Z
      #7 bo gets P
      #8 bo gets Q

    Schedules
      ann: Y, P (6 credits)
      bo: Z, P, Q (9 credits)

    Still waiting
      #1 ann for X: the places left in X are reserved for other majors

    No longer needed
      #3 ann for Z: has Y
      #5 ann for Q: has P

    """
}

test "a group goes on from the enrollments, and JSON lists what's no longer needed" {
  office = Records {
    sections: [section("A", 2), section("X", 1), section("Y", 2)],
    students: [student("ann", "Y"), student("bo", "Y")],
    requests: [
      request("ann", "X", drop: "A", rank: 1, group: "g"),
      request("ann", "Y", drop: "A", rank: 2, group: "g"),
      request("bo", "X", drop: "A", rank: 3, group: "g"),
      request("bo", "Y", drop: "A", rank: 4, group: "g"),
    ],
  }

  expected = `{"steps":[{"grants":[{"request":1,"student":"ann","added":["X"],"dropped":["Y"]}]}],`
    + `"schedules":[{"student":"ann","sections":["X"],"credits":3.00},`
    + `{"student":"bo","sections":["Y"],"credits":3.00}],`
    + `"waiting":[{"request":3,"student":"bo","section":"X",`
    + `"reasons":[{"reason":"full","section":"X"}],"is_undecided":false}],"overfull":[],`
    + `"not_needed":[{"request":2,"student":"ann","section":"Y","held":"X"},`
    + `{"request":4,"student":"bo","section":"Y","held":"Y"}]}`

  expect printed(office, "--json") == "{expected}\n"
}

test "what's no longer needed is in order of rank, and before the overfull sections" {
  office = Records {
    sections: [section("X", 0), section("Y", 1)],
    students: [student("ann", "Y X")],
    requests: [request("ann", "X", rank: 2, group: "g"), request("ann", "Y", rank: 1, group: "g")],
  }

  expected = """
    Still waiting
      none

    No longer needed
      #2 ann for Y: has X
      #1 ann for X: has X

    Over capacity in the records, and still so
      X

    """

  expect printed(office).ends_with(expected)
}

test "a group whose requests drop different sections is refused" {
  office = Records {
    sections: single_seats("A B X Y Z"),
    students: [student("ann", "A B")],
    requests: [
      request("ann", "X", drop: "A B", rank: 1, group: "g"),
      request("ann", "Y", drop: "B A", rank: 2, group: "g"),
      request("ann", "Z", drop: "A", rank: 3, group: "g"),
    ],
  }

  expect refusal(office) == "request 3: it doesn't drop the same sections as request 1 in its group"
}

test "a section that's asked for both in a group and outside it is refused" {
  office = Records {
    sections: single_seats("X Y"),
    students: [student("ann"), student("bo")],
    requests: [
      request("bo", "Y", rank: 1),
      request("ann", "X", rank: 2, group: "g"),
      request("ann", "Y", rank: 3, group: "g"),
      request("ann", "Y", rank: 4),
    ],
  }

  expect refusal(office) == "request 4: request 3 adds Y too, and one of them is in a group"
}

test "a group that has both a lecture and its lab is refused" {
  office = Records {
    sections: [section("CHEM", 1, labs: "L1"), section("L1", 1, credits: 1)],
    students: [student("ann")],
    requests: [request("ann", "CHEM", group: "g"), request("ann", "L1", group: "g")],
  }

  expect refusal(office) == "request 2: it and request 1 put a lecture and its lab in one group"
}

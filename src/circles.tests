// Who is in a circle, which labs it gives them, and what happens when the search gives up.
import waitlist { Records }
import server/scenarios
import waitlist/fixtures { request, section, student }
import ./command { next_records, printed }

with scenarios

test "a circle can take a lecture from one student, and its lab from another" {
  office = Records {
    sections: [
      section("CHEM", 2, labs: "L1 L2"),
      section("L1", 1, credits: 1),
      section("L2", 1, credits: 1),
      section("ART", 1),
    ],
    students: [student("ann", "ART"), student("bo", "CHEM L2"), student("cy", "CHEM L1")],
    requests: [
      request("ann", "CHEM", drop: "ART", rank: 1, labs: "L1"),
      request("bo", "ART", drop: "CHEM", rank: 2),
      request("cy", "L2", drop: "L1", rank: 3),
    ],
  }

  expect printed(office) == """
    Granted
      A circle of 3, all at once:
        #1 ann gets CHEM and L1, drops ART
        #2 bo gets ART, drops CHEM and L2
        #3 cy gets L2, drops L1

    Schedules
      ann: CHEM, L1 (4 credits)
      bo: ART (3 credits)
      cy: CHEM, L2 (4 credits)

    Still waiting
      none

    """
}

test "a circle of lectures leaves everyone in the lab that they have" {
  // They list no labs, or else list their own first.
  (bo_labs, cy_labs) = each(("", ""), ("L2 L1", "L1 L2"))
  office = Records {
    sections: [
      section("A", 1, labs: "L1 L2"),
      section("B", 1, labs: "L1 L2"),
      section("C", 1, labs: "L1 L2"),
      section("L1", 2, credits: 1),
      section("L2", 1, credits: 1),
    ],
    students: [student("ann", "A L1"), student("bo", "B L2"), student("cy", "C L1")],
    requests: [
      request("ann", "B", drop: "A", rank: 1),
      request("bo", "C", drop: "B", rank: 2, labs: bo_labs),
      request("cy", "A", drop: "C", rank: 3, labs: cy_labs),
    ],
  }

  expect printed(office) == """
    Granted
      A circle of 3, all at once:
        #1 ann gets B, drops A
        #2 bo gets C, drops B
        #3 cy gets A, drops C

    Schedules
      ann: L1, B (4 credits)
      bo: L2, C (4 credits)
      cy: L1, A (4 credits)

    Still waiting
      none

    """
}

// bo and cy want each other's labs, so neither could take di's or ed's position by themselves.
test "a circle goes to the better-ranked pair, though neither could come in alone" {
  labs = "L1 L2 L3 L4"
  office = Records {
    sections: [
      section("A", 1, labs: labs),
      section("B", 2, labs: labs),
      section("C", 2, labs: labs),
      section("L1", 2, credits: 1),
      section("L2", 1, credits: 1),
      section("L3", 1, credits: 1),
      section("L4", 1, credits: 1),
    ],
    students: [
      student("ann", "A L1"),
      student("bo", "B L2"),
      student("cy", "C L3"),
      student("di", "B L4"),
      student("ed", "C L1"),
    ],
    requests: [
      request("ann", "B", drop: "A", rank: 1),
      request("bo", "C", drop: "B", rank: 2, labs: "L3"),
      request("cy", "A", drop: "C", rank: 3, labs: "L2"),
      request("di", "C", drop: "B", rank: 8, labs: "L1"),
      request("ed", "A", drop: "C", rank: 9, labs: "L4"),
    ],
  }

  expect printed(office) == """
    Granted
      A circle of 3, all at once:
        #1 ann gets B, drops A
        #2 bo gets C and L3, drops B and L2
        #3 cy gets A and L2, drops C and L3

    Schedules
      ann: L1, B (4 credits)
      bo: C, L3 (4 credits)
      cy: A, L2 (4 credits)
      di: B, L4 (4 credits)
      ed: C, L1 (4 credits)

    Still waiting
      #4 di for C: C is full
      #5 ed for A: A is full

    """
}

// The only circle needs both of ann's requests, which would put her over her credit limit.
fn near_circle() -> Records {
  Records {
    sections: [
      section("W", 1, credits: 1),
      section("X", 1, credits: 2),
      section("Y", 1, credits: 1),
      section("Z", 1, credits: 2),
    ],
    students: [student("ann", "W Y", limit: 3), student("bo", "X Z", limit: 9)],
    requests: [
      request("ann", "X", drop: "W"),
      request("ann", "Z", drop: "Y"),
      request("bo", "Y", drop: "X"),
      request("bo", "W", drop: "Z"),
    ],
  }
}

test "a request is marked if the search for its circle gave up" {
  expect printed(near_circle()).contains("#1 ann for X: X is full\n")
  expect printed(near_circle(), "--search-limit 0")
    .contains("#1 ann for X: X is full (a higher --search-limit may find a circle)\n")
}

test "a request that's undecided is carried over" {
  expect next_records(near_circle(), "--search-limit 0") == near_circle()
}

import ./fixtures { request, section, student }
import ./reports { Grant, Schedule, Step }

test "a report has the steps, every schedule and the sections that are still overfull" {
  expect clear(Records {
    sections: [section("x", 1, credits: 1.5), section("y", 1), section("z", 1)],
    students: [student("ann", "y z"), student("bo", "z")],
    requests: [request("ann", "x", "y")],
  })
    == Report {
      steps: [
        Step { grants: [Grant { request: 1, student: "ann", added: ["x"], dropped: ["y"] }] },
      ],
      schedules: [
        Schedule { student: "ann", sections: ["z", "x"], credits: 4.5 },
        Schedule { student: "bo", sections: ["z"], credits: 3 },
      ],
      waiting: [],
      overfull: ["z"],
      not_needed: [],
    }
}

test "empty records give an empty report" {
  expect clear(Records { sections: [], students: [], requests: [] })
    == Report { steps: [], schedules: [], waiting: [], overfull: [], not_needed: [] }
}

// Why ann's one request is still waiting.
fn why(enrolled: Str, asked: Request) -> Text {
  report = clear(Records {
    sections: [
      section("full", 0),
      section("kept", 1, reserved: [("cs", 1)]),
      section("art", 1, at: 9, course: "ART"),
      section("art-2", 1, course: "ART"),
      section("math", 0, at: 9),
      section("thesis", 1, credits: 15.5),
      section("chem", 1, labs: "a b"),
      section("bio", 0, labs: "a b"),
      section("a", 0),
      section("b", 1, at: 9),
    ],
    students: [student("ann", enrolled)],
    requests: [asked],
  })

  report.waiting.flat_map(waiting => waiting.reasons.map(reason => reason.text())).join("; ")
}

test "each waiting request has a reason" {
  expect why("", request("ann", "full")) == "full is full"
  expect why("", request("ann", "kept")) == "the places left in kept are reserved for other majors"
  expect why("art", request("ann", "math")) == "math clashes with art"
  expect why("art", request("ann", "art-2")) == "art-2 is the same course as art"
  expect why("art", request("ann", "thesis")) == "it would make 18.5 credits, and the limit is 18"
  expect why("", request("ann", "b")) == "it would leave b without its lecture"
  expect why("chem a", request("ann", "art", "a")) == "it would leave chem without a lab"
  expect why("art", request("ann", "art")) == "already enrolled in art"
  expect why("", request("ann", "art", "math")) == "it would drop math, which isn't in the schedule"
}

test "each lab has its own reason, and one that they share is given once" {
  expect why("art", request("ann", "chem")) == "a is full; b clashes with art"
  expect why("", request("ann", "bio")) == "bio is full"
}

test "a low search limit doesn't let someone ride along with a circle, past the waitlist" {
  report = clear(
    Records {
      sections: [section("bio", 2), section("chem", 1), section("x", 1)],
      students: [
        student("ann", "bio"),
        student("bo", "chem"),
        student("cy", "bio x"),
        student("di"),
      ],
      requests: [
        request("di", "x"),
        request("ann", "x", "bio"),
        request("bo", "bio", "chem"),
        request("cy", "chem", "bio x"),
      ],
    },
    search_limit: each(0, 1, default_search_limit),
  )

  expect report.steps.map(step => step.grants.map(grant => grant.student).sorted())
    == [["bo", "cy"], ["di"]]
}

test "a lab that's a course of its own isn't taken twice" {
  report = clear(Records {
    sections: [
      section("chem", 1, labs: "a", course: "CHEM"),
      section("honors", 1, labs: "b", course: "HONORS"),
      section("a", 1, course: "LAB"),
      section("b", 1, course: "LAB"),
      section("evening", 1, course: "LAB"),
    ],
    students: [student("ann", "chem a"), student("bo")],
    requests: [request("ann", "evening"), request("ann", "honors"), request("bo", "evening")],
  })

  expect report.schedules.map(each => each.sections) == [["chem", "a"], ["evening"]]
  expect report.waiting.flat_map(waiting => waiting.reasons.map(reason => reason.text()))
    == ["evening is the same course as a", "b is the same course as a"]
}

test "sections whose course is left blank aren't all one course" {
  report = clear(Records {
    sections: [section("art", 1, course: ""), section("math", 1, course: "")],
    students: [student("ann", "art")],
    requests: [request("ann", "math")],
  })

  expect report.schedules.map(each => each.sections) == [["art", "math"]]
}

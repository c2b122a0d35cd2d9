import ./fixtures { names, request, section, student }
import ./waitlist { InvalidRecords, clear, tomorrow }

test "students get their new schedules, and what still waits is kept in the order of the records" {
  sections = [section("x", 1), section("y", 1), section("z", 1)]
  expect tomorrow(Records {
    sections,
    students: [student("ann", "y z", major: "cs", limit: 9), student("bo"), student("cy")],
    requests: [
      request("bo", "x", rank: 7),
      request("ann", "x", "y", rank: 1),
      request("cy", "x", "z", rank: 5),
    ],
  })
    == Records {
      sections,
      students: [student("ann", "z x", major: "cs", limit: 9), student("bo"), student("cy")],
      requests: [request("bo", "x", rank: 7), request("cy", "x", "z", rank: 5)],
    }
}

test "a request that's listed twice and granted once is carried over once" {
  twice = request("ann", "x")
  office = Records {
    sections: [section("x", 2)],
    students: [student("ann")],
    requests: [twice, twice],
  }

  expect tomorrow(office).requests == [twice]
}

test "records with a mistake have no tomorrow" {
  office = Records { sections: [], students: [student("ann")], requests: [request("ann", "x")] }
  expect tomorrow(office) fails InvalidRecords {
    source: :request(1),
    mistake: :unknown_section("x"),
  }
}

test "empty records stay empty" {
  office = Records { sections: [], students: [], requests: [] }
  expect tomorrow(office) == office
}

// ann is the only student, and only the `open` sections have a place for her.
fn college_for_ann(enrolled: Str, open: Str, requests: List<Request>) -> Records {
  Records {
    sections: names("gym w x y z").map(id => section(id, Int(names("{enrolled} {open}").has(id)))),
    students: [student("ann", enrolled)],
    requests,
  }
}

// ann would have x, or else y, or else z.
fn choices(drop: Str = "") -> List<Request> {
  names("x y z").map(id => request("ann", id, drop, group: "g"))
}

fn carried(office: Records) -> List<Text> { tomorrow(office).requests.map(each => each.add) }

// ann's schedule after the next run, if these sections have gained a place overnight.
fn next_day(office: Records, opened: Str) -> List<Text> {
  var next = tomorrow(office)
  for edit each in next.sections {
    if names(opened).has(each.id) { each.capacity += 1 }
  }

  clear(next).schedules[0].sections
}

test "a fallback's request stays while a better choice waits, so the student can still move up" {
  drop = each("", "gym")
  (enrolled, open) = each(("gym", "y z"), ("y", ""), ("gym y", ""))
  office = college_for_ann(enrolled, open, choices(drop))
  today = clear(office).schedules[0].sections
  expect today.has("y")
  var expected = choices(drop)
  if open != "" { expected[1].granted = true }
  expect tomorrow(office).requests == expected
  expect next_day(office, "") == today
  expect next_day(office, "x") == today.filter(id => id != "y") + ["x"]
}

test "a group is left out once its student has their first choice" {
  (enrolled, open) = each(("", "x y z"), ("x", ""), ("z", "x"), ("x y", ""))
  expect carried(college_for_ann(enrolled, open, choices() + [request("ann", "w")])) == ["w"]
}

test "a group with no current choice is carried over whole" {
  expect carried(college_for_ann("gym", "", choices("gym"))) == ["x", "y", "z"]
}

test "a choice that was granted and then given up is carried over with its mark" {
  var requests = choices()
  requests[2].rank = 0
  expect clear(college_for_ann("", "y z", requests)).steps.size == 2
  expect tomorrow(college_for_ann("", "y z", requests)).requests
      .map(each => (each.add, each.granted))
    == [("x", none), ("y", true), ("z", true)]
}

test "a group that's traded away starts again, but no request is granted a second time" {
  office = college_for_ann("", "w y z", choices() + [request("ann", "w", "y", rank: 2)])
  expect clear(office).schedules[0].sections == ["w", "z"]
  expect carried(office) == ["x", "y", "z"]
  expect next_day(office, "") == ["w", "z"]
}

test "a second section of the group stays in it, in case the first is traded away" {
  expect carried(college_for_ann("gym y z", "", choices("gym"))) == ["x", "y", "z"]

  office = college_for_ann("gym y z", "", [request("ann", "w", "y", rank: 0)] + choices("gym"))
  expect carried(office) == ["w", "x", "y", "z"]
  expect next_day(office, "w x").has("gym")
}

test "a request isn't kept for a blank group, another group or another student's" {
  (who, waits_in, granted_in) =
    each(("ann", "", ""), ("ann", " ", " "), ("ann", "g", "h"), ("bo", "g", "g"))
  office = Records {
    sections: [section("x", 0), section("y", 1)],
    students: [student("ann"), student("bo")],
    requests: [request(who, "x", group: waits_in), request("ann", "y", group: granted_in)],
  }

  expect carried(office) == ["x"]
}

test "a student isn't put back in a fallback that they trade away or are withdrawn from" {
  var next = tomorrow(Records {
    sections: [section("x", 0), section("y", 1), section("z", 0)],
    students: [student("ann"), student("bo")],
    requests: [
      request("ann", "x", group: "g"),
      request("ann", "y", group: "g"),
      request("ann", "z", "y", rank: 2),
      request("bo", "y", rank: 3),
    ],
  })

  expect next.students.map(each => each.enrolled) == [["y"], []]
  is_withdrawn = each(false, true)
  if is_withdrawn { next.students[0].enrolled.clear() } else { next.sections[2].capacity = 1 }
  expect clear(next).schedules.map(each => each.sections)
    == [names(if is_withdrawn { "" } else { "z" }), ["y"]]
}

test "a mark stays from day to day, and false is the same as none" {
  var requests = choices()
  requests[0].granted = false
  requests[1].granted = true
  next = tomorrow(tomorrow(college_for_ann("y", "", requests)))
  expect next.requests.filter(each => each.granted is not none) == [requests[1]]
}

test "a marked request is in no list, but keeps its number and its place in its group" {
  var requests = choices()
  requests[1].granted = true
  moved_up = clear(college_for_ann("y", "x", requests))
  expect moved_up.steps.map(step => step.grants[0].dropped) == [["y"]]
  expect moved_up.waiting.is_empty() and moved_up.not_needed.map(each => each.request) == [3]

  passed_over = clear(college_for_ann("", "y z", requests))
  expect passed_over.steps.map(step => step.grants[0].request) == [3]
  expect passed_over.waiting.map(each => each.request) == [1] and passed_over.not_needed.is_empty()
}

test "a marked request outside a group is left out, but is checked for mistakes" {
  marked = Request { ..request("ann", "w"), granted: true }
  expect tomorrow(college_for_ann("", "w", [marked])) == college_for_ann("", "w", [])
  mistaken = college_for_ann("", "w", [Request { ..marked, drop: ["w"] }])
  expect tomorrow(mistaken) fails InvalidRecords {
    source: :request(1),
    mistake: :drops_what_it_adds,
  }
}

test "a student who comes by a worse choice on a later day still moves up from it" {
  var office = Records {
    sections: [
      section("A", 2, labs: "L1 L2 L3"),
      section("B", 0, labs: "L1 L3"),
      section("L1", 0),
      section("L2", 1),
      section("L3", 1),
    ],
    students: [student("ann", "A L2"), student("bo")],
    requests: names("L1 L2 L3").map(id => request("ann", id, group: "lab"))
      + [request("ann", "B", "A", rank: 2), request("bo", "A", rank: 9, labs: "L1")],
  }

  office = tomorrow(office)
  office.sections[1].capacity = 1
  office = tomorrow(office)
  expect office.students[0].enrolled == ["B", "L3"]
  office.sections[2].capacity = 1
  expect clear(office).schedules.map(each => each.sections) == [["B", "L1"], []]
}

test "a group stays whole while only worse choices wait, and goes once none does" {
  var requests = choices()
  requests[0].granted = true
  expect tomorrow(college_for_ann("", "", requests)).requests == requests
  expect carried(college_for_ann("", "y", requests)).is_empty()
}

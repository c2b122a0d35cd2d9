import ./fixtures { request, section, student }
import ./records { Records }

// What each way of granting the request would do, as in "+art -math".
fn outcomes(enrolled: Str, asked: records.Request) -> List<Text> {
  sections = [
    section("art", 1, at: 9),
    section("math", 1, at: 9),
    section("chem", 1, labs: "a b", course: "CHEM"),
    section("chem-2", 1, labs: "a b", course: "CHEM"),
    section("bio", 1, labs: "a"),
    section("a", 1),
    section("b", 1, at: 9),
  ]

  term = Term.of(Records { sections, students: [student("ann", enrolled)], requests: [asked] })
  placements(term, term.students[0].enrolled, 0).map(placement => {
    move = Move.plan(term, term.students[0].enrolled, placement) catch conflict {
      return match conflict {
        :already_enrolled(id) => "has {sections[id].id}"
        :drop_not_held(id) => "lacks {sections[id].id}"
        :same_course(_, other) => "repeats {sections[other].id}"
        :clash(_, other) => "clashes with {sections[other].id}"
        :unpaired(id) => "leaves {sections[id].id} alone"
        :over_credit_limit(total) => "{total} credits"
      }
    }

    added = move.adds.map(id => "+{sections[id].id}")
    (added + move.drops.map(id => "-{sections[id].id}")).join(" ")
  })
}

test "a drop makes room for the add" {
  expect outcomes("math", request("ann", "art")) == ["clashes with math"]
  expect outcomes("math", request("ann", "art", "math")) == ["+art -math"]
}

test "a request that no longer applies isn't granted" {
  expect outcomes("art", request("ann", "art")) == ["has art"]
  expect outcomes("", request("ann", "art", "math")) == ["lacks math"]
}

test "a lecture comes with each lab that the student would take" {
  expect outcomes("", request("ann", "chem")) == ["+chem +a", "+chem +b"]
  expect outcomes("art", request("ann", "chem", labs: "b a")) == ["clashes with art", "+chem +a"]
}

test "a dropped lecture takes its lab with it, unless another lecture needs it" {
  expect outcomes("chem b", request("ann", "art", "chem")) == ["+art -chem -b"]
  expect outcomes("chem bio a", request("ann", "art", "chem")) == ["+art -chem"]
}

test "a move to another lecture can keep the lab" {
  expect outcomes("chem b", request("ann", "chem-2", "chem"))
    == ["+chem-2 -chem", "+chem-2 +a -chem -b"]
}

test "a lab can be exchanged, but not added or dropped alone" {
  expect outcomes("chem a", request("ann", "b", "a")) == ["+b -a"]
  expect outcomes("chem a", request("ann", "b")) == ["repeats a"]
  expect outcomes("", request("ann", "b")) == ["leaves b alone"]
  expect outcomes("chem a", request("ann", "art", "a")) == ["leaves chem alone"]
}

import ./fixtures { request, section, single_seats, story, student }
import ./records { Records, Request, Section, Student }

fn fill(sections: List<Section>, students: List<Student>, requests: List<Request>) -> List<Text> {
  var board = Board.of(Term.of(Records { sections, students, requests }))
  board.fill_open_places()
  story(board)
}

test "open places go down the waitlist, past anyone who can't take one" {
  expect fill(
    [section("x", 2, at: 9), section("y", 1, at: 9)],
    [student("ann"), student("bo", "y"), student("cy"), student("di")],
    [
      request("di", "x", rank: 4),
      request("cy", "x", rank: 3),
      request("bo", "x", rank: 1),
      request("ann", "x", rank: 3),
    ],
  ) == ["cy +x", "ann +x"]
}

test "a vacancy is followed, and offered from the top of its waitlist" {
  expect fill(
    [section("x", 1), section("y", 1), section("z", 1)],
    [student("ann", "y"), student("bo", "z"), student("cy"), student("di")],
    [
      request("cy", "z", rank: 1),
      request("bo", "y", "z", rank: 2),
      request("ann", "x", "y", rank: 3),
      request("di", "z", rank: 4),
    ],
  ) == ["ann +x -y", "bo +y -z", "cy +z"]
}

test "a drop lets the same student's earlier request through" {
  expect fill(
    [section("x", 1, at: 9), section("y", 1, at: 9), section("z", 1)],
    [student("ann", "y"), student("bo")],
    [request("ann", "x", rank: 1), request("ann", "z", "y", rank: 2), request("bo", "x", rank: 3)],
  ) == ["ann +z -y", "ann +x"]
}

test "a class that's offered in two requests pays for only one" {
  expect fill(
    [section("x", 1), section("y", 1), section("z", 1)],
    [student("ann", "z")],
    [request("ann", "x", "z", rank: 2), request("ann", "y", "z", rank: 1)],
  ) == ["ann +y -z"]
}

test "a reserved place waits for its major" {
  expect fill(
    [section("x", 3, reserved: [("cs", 2)])],
    [student("ann"), student("bo", major: "art"), student("cy", major: "cs")],
    [request("ann", "x", rank: 1), request("bo", "x", rank: 2), request("cy", "x", rank: 3)],
  ) == ["ann +x", "cy +x"]
}

test "a lecture is granted with the first lab that has room, and never without one" {
  expect fill(
    [section("chem", 9, labs: "a b"), section("a", 1), section("b", 1)],
    [student("ann"), student("bo"), student("cy")],
    [
      request("ann", "chem", labs: "b a"),
      request("bo", "chem", labs: "b a"),
      request("cy", "chem"),
    ],
  ) == ["ann +chem +b", "bo +chem +a"]
}

test "an overfull section admits nobody until it has room again" {
  expect fill(
    [section("x", 1), section("y", 2)],
    [student("ann", "x"), student("bo", "x"), student("cy")],
    [
      request("cy", "x", rank: 1),
      request("ann", "y", "x", rank: 2),
      request("bo", "y", "x", rank: 3),
    ],
  ) == ["ann +y -x", "bo +y -x", "cy +x"]
}

test "someone who moves between lectures keeps the lab that they have now" {
  lectures = ["chem-1", "chem-2"].map(id => section(id, 1, labs: "a b"))
  expect fill(
    lectures + [section("a", 1), section("b", 1)],
    [student("ann", "chem-1 a")],
    [request("ann", "b", "a"), request("ann", "chem-2", "chem-1")],
  ) == ["ann +b -a", "ann +chem-2 -chem-1"]
}

// ann's group, best first.
fn alternatives(sections: Str, drop: Str = "") -> List<Request> {
  sections.words().map(id => request("ann", id, drop, group: "g"))
}

test "a group gives one section, and a move up doesn't take its drop again" {
  expect fill(single_seats("x y"), [student("ann")], alternatives("x y")) == ["ann +x"]
  expect fill(single_seats("w x y"), [student("ann", "w y")], alternatives("x y", "w"))
    == ["ann +x -y"]
}

test "of several sections that the records give someone, only the best is exchanged" {
  expect fill(single_seats("x y z"), [student("ann", "z y")], alternatives("x y z"))
    == ["ann +x -y"]
  expect fill(single_seats("x y z"), [student("ann", "z x")], alternatives("x y z")).is_empty()
}

test "a lab that came with another request's lecture is a current choice" {
  expect fill(
    [section("chem", 1, labs: "a b")] + single_seats("a b"),
    [student("ann")],
    alternatives("a b") + [request("ann", "chem", labs: "b")],
  ) == ["ann +chem +b", "ann +a -b"]
}

test "a group starts again if another request trades its section away" {
  expect fill(
    single_seats("x y z"),
    [student("ann")],
    alternatives("x y") + [request("ann", "z", "x")],
  ) == ["ann +x", "ann +z -x", "ann +y"]
}

import ./fixtures { request, section, single_seats, story, student }
import ./records { Records, Request, Section, Student }
import ./term { Term }

fn swap_all(
  sections: List<Section>,
  students: List<Student>,
  requests: List<Request>,
) -> List<Text> {
  var board = Board.of(Term.of(Records { sections, students, requests }))
  board.fill_open_places()
  expect grant_all(edit board, 100).is_empty()
  story(board)
}

test "three students swap at once, though none could go first" {
  expect swap_all(
    single_seats("x y z"),
    [student("ann", "x"), student("bo", "y"), student("cy", "z")],
    [request("ann", "y", "x"), request("bo", "z", "y"), request("cy", "x", "z")],
  ) == ["ann +y -x, bo +z -y, cy +x -z"]
}

test "nobody in a circle moves if one of them would gain a clash" {
  expect swap_all(
    [section("x", 1, at: 9), section("y", 1), section("z", 1, at: 9)],
    [student("ann", "x"), student("bo", "y z")],
    [request("ann", "y", "x"), request("bo", "x", "y")],
  ).is_empty()
}

test "a reserved place is swapped only within its major" {
  expect swap_all(
    [section("x", 1, reserved: [("cs", 1)]), section("y", 2)],
    [student("ann", "x", major: "cs"), student("bo", "y"), student("cy", "y", major: "cs")],
    [request("ann", "y", "x"), request("bo", "x", "y"), request("cy", "x", "y")],
  ) == ["ann +y -x, cy +x -y"]
}

test "a lecture and its lab can come from different students" {
  expect swap_all(
    [section("chem", 2, labs: "a b")] + single_seats("a b x"),
    [student("ann", "x"), student("bo", "chem b"), student("cy", "chem a")],
    [request("ann", "chem", "x", labs: "a"), request("bo", "x", "chem"), request("cy", "b", "a")],
  ) == ["ann +chem +a -x, bo +x -chem -b, cy +b -a"]
}

test "a student can be in a circle twice" {
  expect swap_all(
    single_seats("w x y z"),
    [student("ann", "w y"), student("bo", "x z")],
    [
      request("ann", "x", "w"),
      request("ann", "z", "y"),
      request("bo", "y", "x"),
      request("bo", "w", "z"),
    ],
  ) == ["ann +x -w, bo +y -x, ann +z -y, bo +w -z"]
}

test "a place that a circle leaves over is filled, and can lead to another circle" {
  expect swap_all(
    single_seats("v w x y") + [section("z", 1, at: 9), section("nine", 1, at: 9)],
    [student("ann", "w x"), student("bo", "y"), student("cy", "nine v"), student("di", "z")],
    [
      request("cy", "z", "v"),
      request("di", "v", "z"),
      request("ann", "y", "w x"),
      request("bo", "x", "y"),
      request("cy", "w", "nine"),
    ],
  ) == ["ann +y -w -x, bo +x -y", "cy +w -nine", "cy +z -v, di +v -z"]
}

test "a swap doesn't let anyone into a section that stays overfull" {
  expect swap_all(
    single_seats("x y"),
    [student("ann", "x"), student("bo", "x"), student("cy", "y")],
    [request("ann", "y", "x"), request("cy", "x", "y")],
  ).is_empty()
}

test "where outsiders sit in reserved places, a major can still swap within its quota" {
  expect swap_all(
    [section("x", 2, reserved: [("cs", 1), ("art", 1)]), section("y", 2)],
    [
      student("ann", "x"),
      student("bo", "x", major: "cs"),
      student("cy", "y"),
      student("di", "y", major: "cs"),
    ],
    [
      request("ann", "y", "x"),
      request("bo", "y", "x"),
      request("cy", "x", "y"),
      request("di", "x", "y"),
    ],
  ) == ["bo +y -x, di +x -y"]
}

// Each of ann's requests suits her, and so does sci after chem. But a circle is made all at once.
test "a circle doesn't give a student a lab, and a lecture that lists it with one that they have" {
  sci_labs = each("bio-l chem-l", "bio-l")
  steps = swap_all(
    [
      section("bio", 1, labs: "bio-l"),
      section("chem", 1, labs: "chem-l"),
      section("sci", 1, labs: sci_labs),
      section("bio-l", 2),
    ] + single_seats("chem-l x y"),
    [student("ann", "bio bio-l x y"), student("bo", "chem chem-l"), student("cy", "sci bio-l")],
    [
      request("ann", "chem", "x"),
      request("bo", "y", "chem"),
      request("ann", "sci", "y"),
      request("cy", "x", "sci"),
    ],
  )

  expect steps.size == if sci_labs == "bio-l" { 1 } else { 0 }
}

test "a student can move up by one circle after another" {
  expect swap_all(
    single_seats("w x y"),
    [student("ann", "w"), student("bo", "y"), student("cy", "x")],
    [
      request("ann", "x", "w", rank: 2, group: "g"),
      request("ann", "y", "w", group: "g"),
      request("bo", "w", "y"),
      request("cy", "y", "x"),
    ],
  ) == ["ann +y -w, bo +w -y", "cy +y -x, ann +x -y"]
}

test "someone who takes an open fallback can no longer trade the class that they dropped" {
  expect swap_all(
    single_seats("w x y"),
    [student("ann", "w"), student("bo", "x"), student("cy")],
    [
      request("ann", "x", "w", group: "g"),
      request("ann", "y", "w", group: "g"),
      request("cy", "w"),
      request("bo", "w", "x"),
    ],
  ) == ["ann +y -w", "cy +w"]
}

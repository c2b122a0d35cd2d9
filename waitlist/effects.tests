import ./fixtures { request, section, student }
import ./records { Records }
import ./term { Term }

// The effect of granting these requests together.
fn effect(requests: [Size]) -> Effect {
  board = Board.of(Term.of(Records {
    sections: [
      section("x", 2, reserved: [("cs", 1)]),
      section("y", 3),
      section("z", 0),
      section("overfull", 0),
    ],
    students: [
      student("ann", "y"),
      student("bo", "y", major: "art"),
      student("cy", "y", major: "cs"),
      student("di", "x overfull"),
    ],
    requests: [
      request("ann", "x", "y"),
      request("bo", "x", "y"),
      request("cy", "x", "y"),
      request("di", "z", "x"),
      request("ann", "z", "y"),
      request("ann", "overfull", "y"),
      request("di", "z", "overfull"),
    ],
  }))

  var sum: Effect = 0
  for id in requests {
    sum = sum +% effect_of(board, Pick { request: id, option: 0 })
  }

  sum
}

test "it matters who takes a place only if their major has a quota there" {
  expect effect([0]) == effect([1]) and effect([0]) != effect([2])
}

test "a place that's handed on cancels out, unless the section stays overfull" {
  expect effect([0, 3]) == effect([4])
  expect effect([5, 6]) != effect([4])
}

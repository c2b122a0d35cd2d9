import ./fixtures { request, section, student }
import ./records { Records }
import ./term { Term }

// Makes a circle of these requests fair, and returns the ones that are then in it.
fn fair(requests: [Size]) -> List<Size> {
  board = Board.of(Term.of(Records {
    sections: [section("w", 1), section("x", 1), section("y", 2), section("z", 1)],
    students: [student("ann", "w x"), student("bo", "y"), student("cy", "y"), student("di", "z")],
    requests: [
      request("di", "w", "z"),
      request("bo", "x", "y"),
      request("cy", "x", "y"),
      request("ann", "y", "w x"),
    ],
  }))

  picks = requests.map(id => Pick { request: id, option: 0 })
  expect works(board, picks)
  make_fair(board, picks, 100).map(pick => pick.request).sorted()
}

test "someone who only takes a place that's left over isn't part of the circle" {
  expect fair([0, 3, 1]) == [1, 3]
}

test "of two students who offer the same swap, the better-ranked one gets it" {
  expect fair([3, 2]) == [1, 3]
}

import ./fixtures { request, section, student }
import ./records { Records }
import ./term { Term }

// ann and bo offer the same swap, but the circle needs another of ann's, which clashes with it.
test "a swap that fails for one student is still tried for another" {
  board = Board.of(Term.of(Records {
    sections: [section("w", 1), section("x", 2), section("y", 1, at: 9), section("z", 1, at: 9)],
    students: [student("ann", "w x"), student("bo", "x"), student("cy", "z"), student("di", "y")],
    requests: [
      request("cy", "x", "z"),
      request("ann", "y", "x"),
      request("bo", "y", "x"),
      request("di", "w", "y"),
      request("ann", "z", "w"),
    ],
  }))

  expect find_circle(board, Prospects.of(board), 0, 100) is :circle(picks)
    and picks.map(pick => pick.request) == [0, 2, 3, 4]
}

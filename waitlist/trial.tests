import ./fixtures { request, section, single_seats, student }
import ./records { Records }
import ./term { Term }

fn sample() -> Board {
  Board.of(Term.of(Records {
    sections: [
      section("x", 2, reserved: [("cs", 1)]),
      section("y", 1, at: 9),
      section("z", 2, at: 9),
      section("w", 2),
    ],
    students: [student("ann", "x", major: "cs"), student("bo", "x"), student("cy", "y")],
    requests: [
      request("cy", "x", "y"),
      request("ann", "y", "x"),
      request("bo", "y", "x"),
      request("bo", "z"),
      request("bo", "w"),
      request("bo", "w", "x"),
    ],
  }))
}

fn only(request: RequestId) -> Pick { Pick { request, option: 0 } }

test "a swap works only if the place that's given up can be taken" {
  expect works(sample(), [only(0), only(2)])
  expect not works(sample(), [only(0), only(1)]) and not works(sample(), [only(0)])
}

test "only someone who leaves an unreserved place helps a student of no major" {
  board = sample()
  var trial = Trial()
  expect trial.add(board, only(0))
  need = needs_of(board, only(0))[0]
  expect trial.unhelpful_majors(board, need) == [board.roll.now.major_of(1)]

  expect trial.add(board, only(2)) and trial.is_met(board, need)
  trial.remove_last(board)
  expect not trial.is_met(board, need)
}

test "one student's moves go together unless they clash or share a drop" {
  board = sample()
  var trial = Trial()
  expect trial.add(board, only(2))
  expect not trial.add(board, only(2))
    and not trial.add(board, only(3))
    and not trial.add(board, only(5))
  expect trial.add(board, only(4))
}

test "two requests of one group never go together, in either order" {
  (enrolled, drop) = each(("", ""), ("w", "w"), ("z", ""), ("w z", "w"))
  board = Board.of(Term.of(Records {
    sections: single_seats("w x y z"),
    students: [student("ann", enrolled)],
    requests: ["x", "y", "z"].map(id => request("ann", id, drop, group: "g")),
  }))

  expect works(board, [only(0)]) and works(board, [only(1)])
  expect not works(board, [only(0), only(1)]) and not works(board, [only(1), only(0)])
}

import ./fixtures { names, request, section, single_seats, student }
import ./records { Records }
import ./term { Term }

// Makes a circle of these requests fair, and returns the ones that are then in it.
fn fair(requests: [Size]) -> List<Size> {
  board = Board.of(Term.of(Records {
    sections: [section("w", 1), section("x", 1), section("y", 2), section("z", 1)],
    students: [student("ann", "w x"), student("bo", "y"), student("cy", "y"), student("di", "z")],
    requests: [
      request("di", "w", "z"),
      request("bo", "x", "y"),
      request("cy", "x", "y"),
      request("ann", "y", "w x"),
    ],
  }))

  picks = requests.map(id => Pick { request: id, option: 0 })
  expect works(board, picks)
  make_fair(board, picks, 100).map(pick => pick.request).sorted()
}

test "someone who only takes a place that's left over isn't part of the circle" {
  expect fair([0, 3, 1]) == [1, 3]
}

test "of two students who offer the same swap, the better-ranked one gets it" {
  expect fair([3, 2]) == [1, 3]
}

// ann, bo and cy rotate three lectures, and the labs a, b and c have one place each. They start in
// `held` and list `listed`. Returns the labs that they get, from a circle that gave them `given`.
fn fair_labs(held: Str, listed: [Str], given: Str) -> Text {
  who = names("ann bo cy")
  lectures = names("x y z")
  board = Board.of(Term.of(Records {
    sections: lectures.map(id => section(id, 1, labs: "a b c")) + single_seats("a b c"),
    students: List.filled_by(3, at => student(who[at], "{lectures[at]} {names(held)[at]}")),
    requests: List.filled_by(
      3,
      at => request(who[at], lectures[(at + 1) % 3], lectures[at], labs: listed[at]),
    ),
  }))

  picks = List.filled_by(3, at => {
    picks_for(board, at).first_where(pick => lab_of(board, pick) == names(given)[at])
      else panic("they wouldn't take that lab")
  })

  expect works(board, picks)
  make_fair(board, picks, 100).map(pick => lab_of(board, pick)).join(" ")
}

fn lab_of(board: Board, pick: Pick) -> Text {
  board.roll.now.term.sections[move_of(board, pick).placement.lab else panic("it has no lab")].name
}

test "labs go round a circle if that suits everyone better" {
  expect fair_labs("a b c", ["", "", ""], each("b c a", "c a b", "a c b")) == "a b c"
  expect fair_labs("a b c", ["c b", "a c", "b a"], "b c a") == "c a b"
}

test "someone who lists no labs gives up a new one for another, so that a member does better" {
  expect fair_labs("a b c", ["a b", "c", ""], "b c a") == "a c b"
}

test "nobody gets a worse lab so that another member can have a better one" {
  expect fair_labs("a b c", ["b a", "b a", "c"], "a b c") == "a b c"
  expect fair_labs("a b c", ["b a", "", "c"], "a b c") == "a b c"
}

test "a long circle gets its better labs, whether they go round pairs or all of it" {
  count = 200
  ring = each(2, count)
  next_lab = List.filled_by(count, n => "L{n / ring * ring + (n + 1) % ring}")
  board = Board.of(Term.of(Records {
    sections: List.filled_by(count, n => {
      var labs = names("L{n} L{(n + count - 1) % count}")
      labs.push_unique(next_lab[(n + count - 1) % count])
      section("S{n}", 1, labs: labs.join(" "))
    }) + List.filled_by(count, n => section("L{n}", 1)),
    students: List.filled_by(count, n => student("U{n}", "S{n} L{n}")),
    requests: List.filled_by(
      count,
      n => request("U{n}", "S{(n + 1) % count}", "S{n}", labs: "{next_lab[n]} L{n}"),
    ),
  }))

  picks = List.filled_by(count, id => Pick { request: id, option: 1 })
  expect works(board, picks)
  expect make_fair(board, picks, 100).map(pick => lab_of(board, pick)) == next_lab
}

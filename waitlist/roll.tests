import ./fixtures { request, section, student }
import ./records { Records }

fn sample() -> Roll {
  Roll.of(Term.of(Records {
    sections: [
      section("x", 1, at: 9),
      section("y", 1),
      section("z", 1, at: 9, reserved: [("cs", 1)]),
    ],
    students: [student("ann", "x"), student("bo", "y")],
    requests: [request("ann", "y", "x"), request("bo", "x", "y"), request("bo", "z")],
  }))
}

fn plain(request: Size) -> Placement { Placement { request, lab: none } }

test "two students can exchange places in full sections" {
  var roll = sample()
  made = roll.grant([plain(0), plain(1)])
  expect made.map(move => (move.adds, move.drops)) == [([1], [0]), ([0], [1])]
  expect roll.now.schedules == [[1], [0]]
  expect roll.now.seats.map(seats => seats.taken) == [1, 1, 0]
}

test "the check refuses half a swap, and another major's place" {
  var now = copy sample().now
  move = now.apply(plain(each(0, 2)))
  expect not all_have_places(now, [move])
}

const cs = 0
const art = 1
const law = 2

// A section that keeps two places for cs and one for art, with these students in it.
fn seats_with(capacity: Size, majors: [Major]) -> Seats {
  var seats = Seats {
    capacity,
    taken: 0,
    quotas: [Quota { major: cs, places: 2, taken: 0 }, Quota { major: art, places: 1, taken: 0 }],
  }

  for major in majors { seats.count(major, 1) }
  seats
}

fn answers(seats: Seats) -> List<Shortage?> {
  [cs, art, law].map(major => seats.shortage_for_another(major))
}

test "a major fills its own places first, and then competes for the rest" {
  expect answers(seats_with(4, [cs, cs])) == [none, none, none]
  expect answers(seats_with(4, [cs, cs, cs])) == [:reserved, none, :reserved]
  expect answers(seats_with(4, [law])) == [none, none, :reserved]
  expect answers(seats_with(4, [cs, cs, cs, art])) == [:full, :full, :full]
}

test "where others already sit in reserved places, what's left goes to the majors" {
  expect answers(seats_with(4, [law, law, art])) == [none, :reserved, :reserved]
  expect answers(seats_with(4, [law, law, law, law])) == [:full, :full, :full]
}

type SmallMajor = Int where 0 <= it <= 2
type SmallCapacity = Int where 3 <= it <= 8

test "asking before a student is counted in is the same as asking after" (
  capacity: SmallCapacity,
  seated: List<SmallMajor>,
  major: SmallMajor,
) {
  var seats = seats_with(capacity, seated.map(each => Major(each)))
  before = seats.shortage_for_another(major)
  seats.count(major, 1)
  expect seats.shortage(major) == before
}

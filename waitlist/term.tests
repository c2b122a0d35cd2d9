import ./fixtures { request, small_office }

fn term_with(requests: List<records.Request>) -> Term {
  Term.of(Records { ..small_office(), requests })
}

test "requests are put in order of rank, and a tie keeps the order of the records" {
  term = term_with([2, -5, 2, 1].map(rank => request("bo", "art", rank: rank)))
  expect term.requests.map(each => each.number) == [2, 4, 1, 3]
}

test "a request that names no lab takes any" {
  term =
    term_with([request("bo", "chem"), request("ann", "chem"), request("ann", "chem", labs: "a")])

  expect term.requests.map(each => each.labs) == [[1, 2], [1, 2], [1]]
  expect term.requests.map(each => each.takes_any_lab) == [true, true, false]
  expect term.sections.map(each => each.is_lab()) == [false, true, true, false]
}

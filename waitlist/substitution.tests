import random
import ./colleges { college, college_with_ring, college_with_shared_labs, college_with_tangle }
import ./fixtures { request, section, student }
import ./prospects { Prospects }
import ./records { Records }
import ./search { find_circle }
import ./term { Term }
import ./trial { picks_for, works }

// Tries every way to replace the members that come after those `chosen`.
fn can_improve(
  board: Board,
  picks: [Pick],
  substitutes: [List<Substitute>],
  chosen: [Substitute],
) -> Bool {
  member = picks.get(chosen.size)
    else return chosen.any(each => each.is_better) and works(board, chosen.map(each => each.pick))
  ([Substitute { pick: member, is_better: false }] + substitutes[chosen.size]).any(
    each => can_improve(board, picks, substitutes, chosen + [each])
  )
}

// Any move may stand in for any member here, whoever makes it. Returns whether some did.
fn check_any_substitutes(office: Records, seed: u64) -> Bool? {
  var board = Board.of(Term.of(office)), rng = random.new(seed)
  board.fill_open_places()
  :circle(picks) =
    find_circle(board, Prospects.of(board), rng.below(office.requests.size), 100) else return none

  moves = List.filled_by(office.requests.size, id => picks_for(board, id)).flat_map(each => each)
  substitutes = picks.map(_ => List.filled_by(rng.below(6), _ => Substitute {
    pick: moves[rng.below(moves.size)],
    is_better: rng.below(2) == 0,
  }))

  found = with_substitutes(board, picks, substitutes, 10_000)
  expect (found is not none) == can_improve(board, picks, substitutes, [])
  changed = found else return false
  expect works(board, changed)
  for at, pick in changed {
    expect pick == picks[at] or substitutes[at].any(each => each.pick == pick)
  }

  true
}

test "substitutes are found just when trying every combination finds some" {
  set_time_limit(120s)
  var outcomes = List<Bool>()
  for number in 0..1_500 {
    seed = u64(number)
    offices = [
      college(seed),
      college_with_ring(seed),
      college_with_shared_labs(seed),
      college_with_tangle(seed),
    ]

    outcomes.append(offices.filter_map(office => check_any_substitutes(office, seed)))
  }

  expect outcomes.count(each => each) >= 100 and outcomes.count(each => not each) >= 100
}

test "a member keeps their position if the search gives up, and the next still gets a turn" {
  board = Board.of(Term.of(Records {
    sections: [section("x", 2), section("y", 2), section("z", 0)],
    students: [student("ann", "x"), student("bo", "x"), student("cy", "y"), student("di", "y")],
    requests: [
      request("ann", "y", "x"),
      request("bo", "y", "x"),
      request("bo", "z", "x"),
      request("cy", "x", "y"),
      request("di", "x", "y"),
    ],
  }))

  // bo's request for z is a dead end, and is tried first.
  picks = List.filled_by(5, id => Pick { request: id, option: 0 })
  better = picks.map(pick => Substitute { pick, is_better: true })
  substitutes: List<List<Substitute>> = [[better[2], better[1]], [better[4]]]
  expect with_substitutes(board, [picks[0], picks[3]], substitutes, 0) == [picks[0], picks[4]]
  expect with_substitutes(board, [picks[0], picks[3]], substitutes, 1) == [picks[1], picks[4]]
}

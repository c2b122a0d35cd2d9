// Decides which circles are granted.
import ./board { Board }
import ./fairness { make_fair }
import ./prospects { Prospects }
import ./search { find_circle }
import ./term { RequestId }
import ./trial { move_of }

// Goes down the requests in order of rank, granting a circle for each that has one, until a whole
// round grants nothing. The places that a circle leaves open are filled before the next is sought.
// Returns the requests for which the search gave up in the last round.
pub fn grant_all(edit board: Board, max_dead_ends: Size) -> Set<RequestId> {
  loop {
    steps_before = board.roll.steps.size
    undecided = run_round(edit board, max_dead_ends)
    if board.roll.steps.size == steps_before { return undecided }
  }
}

fn run_round(edit board: Board, max_dead_ends: Size) -> Set<RequestId> {
  var prospects = Prospects.of(board), undecided = Set<RequestId>()
  for request in 0..board.options.size {
    // Making a circle fair may leave this request out of it, and then it gets another try.
    while not board.options[request].is_empty() {
      match find_circle(board, prospects, request, max_dead_ends) {
        :circle(picks) => {
          fair = make_fair(board, picks, max_dead_ends)
          board.grant(fair.map(pick => move_of(board, pick).placement))
          board.fill_open_places()
        }
        :no_circle => break
        // A new snapshot is too slow to take after every grant, but it clears away most dead ends.
        :gave_up if prospects.is_stale(board) => prospects = Prospects.of(board)
        :gave_up => {
          undecided.add(request)
          break
        }
      }
    }
  }

  undecided
}

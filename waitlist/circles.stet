// Decides which circles are granted.
import ./board { Board }
import ./fairness { make_fair }
import ./search { find_circle }
import ./term { RequestId }
import ./trial { move_of }

// Goes down the requests in order of rank, granting a circle for each that has one, until a whole
// round grants nothing. The places that a circle leaves open are filled before the next is sought.
// Returns the requests for which the search gave up in the last round.
pub fn grant_all(edit board: Board, max_dead_ends: Size) -> Set<RequestId> {
  loop {
    steps_before = board.steps.size
    var undecided = Set<RequestId>()
    for request in 0..board.options.size {
      // Making a circle fair may leave this request out of it, and then it gets another try.
      while offers_a_place(board, request) {
        match find_circle(board, request, max_dead_ends) {
          :circle(picks) => {
            board.grant(
              make_fair(board, picks, max_dead_ends).map(pick => move_of(board, pick).choice)
            )
            board.fill_open_places()
          }
          :no_circle => break
          :gave_up => {
            undecided.add(request)
            break
          }
        }
      }
    }

    if board.steps.size == steps_before { return undecided }
  }
}

fn offers_a_place(board: Board, request: RequestId) -> Bool {
  board.options[request].any(move => not move.drops.is_empty())
}

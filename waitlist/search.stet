// Searches for a circle: a set of moves in which everyone has a place once all are made.
//
// It starts from one request, and keeps adding a move that gives up a place that's still needed.
// With labs, a move can need two places and give up two, so a circle may branch and the search may
// have to back out of dead ends. No known method rules that out quickly for all inputs.
import ./board { Board }
import ./effects { Effect }
import ./prospects { Prospects }
import ./reach { Giver, Reach }
import ./term { RequestId, SectionId }
import ./trial { Need, Pick, Trial, needs_of }

pub type Finding = circle(List<Pick>) | no_circle | gave_up

// Looks for a circle that includes this request, trying small ones first. It gives up after
// `max_dead_ends`.
pub fn find_circle(
  board: Board,
  prospects: Prospects,
  request: RequestId,
  max_dead_ends: Size,
) -> Finding {
  starts = prospects.nodes_of(request).filter_map(node => prospects.pick_at(board, node))
  if starts.is_empty() { return :no_circle }

  var reach = Reach.from(prospects, request), search = Search(max_dead_ends)
  var max_size = 1
  loop {
    reach.extend(board, prospects)
    max_size += 1
    finding =
      search.run(board, starts, max_size, section => reach.givers(board, prospects, section))
    could_be_larger = search.was_cramped or not reach.is_complete()
    if finding is not :no_circle or not could_be_larger { return finding }
  }
}

pub type Search {
  dead_ends_left: Int,
  was_cramped: Bool = false,  // The last run left out a move only because of `max_size`.
}

pub fn Search.new(max_dead_ends: Size) -> Search { Search { dead_ends_left: max_dead_ends } }

// Moves to try in turn, and how things stand before any of them is made.
type Fork { untried: List<Giver>, unmet: List<Need> = [], effect: Effect = 0, refusals: Int = 0 }

// Looks for a circle of up to `max_size` moves, made of one of `starts` and some givers.
// `givers_of` lists those for a section, nearest first.
pub fn Search.run(
  edit self,
  board: Board,
  starts: [Pick],
  max_size: Int,
  givers_of: fn(SectionId) -> List<Giver>,
) -> Finding {
  @was_cramped = false
  var trial = Trial(), givers = Map<SectionId, List<Giver>>()
  var forks: List<Fork> = [Fork { untried: starts.reversed().map(pick => Giver(board, pick, 0)) }]

  // Many sets of moves have the same effect, and there's no use in following more than one of them
  // to a dead end. This has each such effect, and the fewest moves that it was tried with.
  var fruitless = Map<Effect, Size>()
  var refusals = 0  // How many moves didn't go with their student's others.
  while edit forks.last() is some(fork) {
    Giver { pick, effect: own_effect, .. } = fork.untried.pop() else {
      // After a refusal, it did matter whose moves these were.
      if refusals == fork.refusals { fruitless[fork.effect] = trial.picks.size }
      _ = forks.pop()
      if trial.picks.size > 1 { @dead_ends_left -= 1 }
      if @dead_ends_left < 0 { return :gave_up }
      if not trial.picks.is_empty() { trial.remove_last(board) }
      continue
    }

    effect = fork.effect +% own_effect
    if fruitless.get(effect) is some(size) and size <= trial.picks.size + 1 { continue }
    if not trial.add(board, pick) {
      refusals += 1
      continue
    }

    // A need that was met stays out of the list. A later move can only take its place away by
    // having an unmet need in the same section, and meeting that one restores it.
    unmet = (fork.unmet + needs_of(board, pick)).filter(need => not trial.is_met(board, need))
    if unmet.is_empty() { return :circle(trial.picks) }

    // All of the needs have to be met, so the one with the fewest helpers fails soonest.
    helpers = unmet.map(need => {
      known = givers.get_or_insert_by(need.section, () => givers_of(need.section))
      helpers_for(board, trial, need, known, max_size)
    })

    fewest =
      helpers.min_by(each => (each.givers.size, each.was_cramped)) else panic("there's a need")
    if fewest.was_cramped { @was_cramped = true }
    forks.push(Fork { untried: fewest.givers.reversed(), unmet, effect, refusals })
  }

  :no_circle
}

type Helpers { givers: List<Giver> = [], was_cramped: Bool = false }

fn helpers_for(board: Board, trial: Trial, need: Need, givers: [Giver], max_size: Int) -> Helpers {
  unhelpful = trial.unhelpful_majors(board, need)
  var helpers = Helpers {}
  for giver in givers {
    if unhelpful.any(major => major == board.roll.now.major_of(giver.pick.request)) { continue }
    if trial.picks.size + giver.distance > max_size {
      helpers.was_cramped = true
      break
    }

    helpers.givers.push(giver)
  }

  helpers
}

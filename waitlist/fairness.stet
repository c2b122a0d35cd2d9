// Keeps a circle from being a way around a waitlist.
import ./board { Board }
import ./reach { Giver }
import ./search { Search }
import ./substitution { Substitute, with_substitutes }
import ./term { SectionId }
import ./trial { Pick, move_of, picks_for, works }

// Someone who lowers the search limit accepts fewer circles, and not unfair ones. These searches
// are only among one circle's members and their rivals, so they can afford a high limit anyway.
const least_limit = 10_000

// Returns a circle in which everyone is needed, and no members could be replaced by requests that
// are ahead of theirs for the same sections. Nobody could have a better lab unless another had a
// worse one. Only the check on one member at a time never gives up.
pub fn make_fair(board: Board, take picks: List<Pick>, max_dead_ends: Size) -> List<Pick> {
  limit = max(max_dead_ends, least_limit)
  loop {
    better = smaller_circle(board, picks, limit)
      else with_one_change(board, picks)
      else with_better_ranks(board, picks, limit)
      else with_better_labs(board, picks, limit)
    picks = better else return picks
  }
}

// Part of a circle that works without the rest. The rest would only be using up places that this
// part leaves over, and those belong to the top of their waitlists.
fn smaller_circle(board: Board, picks: [Pick], max_dead_ends: Size) -> List<Pick>? {
  // Each member is tried with only the ones before it, which finds any part from its last member.
  // A member mostly depends on the next, so most tries end at once, even in a long circle.
  var givers = Map<SectionId, List<Giver>>()
  for member in picks {
    own = picks_for(board, member.request)
    var search = Search(max_dead_ends)
    finding = search.run(board, own, picks.size - 1, section => copy givers.get(section) else [])
    if finding is :circle(part) { return part }

    for pick in own {
      for section in move_of(board, pick).drops {
        givers.get_or_insert(section, []).push(Giver(board, pick, 1))
      }
    }
  }

  none
}

// The moves of the requests that are ahead of a member's for the same section, best first.
fn rivals_of(board: Board, member: Pick) -> List<Pick> {
  requests = board.roll.now.term.requests
  section = requests[member.request].section
  var rivals = List<Pick>()
  for request in board.waitlists[section] {
    if request == member.request { break }
    if requests[request].section != section { continue }  // It wants the section only as a lab.
    for option in 0..board.options[request].size { rivals.push(Pick { request, option }) }
  }

  rivals
}

// The circle with just one member replaced by a rival, or else given a lab that they'd try sooner.
fn with_one_change(board: Board, picks: [Pick]) -> List<Pick>? {
  for at, member in picks {
    var candidates = rivals_of(board, member)
    for option in 0..member.option { candidates.push(Pick { ..member, option }) }
    for pick in candidates {
      // The others depend on some place that the member gives up, so this has to give it up too.
      drops = move_of(board, pick).drops
      if not move_of(board, member).drops.any(id => drops.has(id)) { continue }

      var changed = copy picks
      changed[at] = pick
      if works(board, changed) { return changed }
    }
  }

  none
}

// The circle with any number of its members replaced together, each by a rival.
fn with_better_ranks(board: Board, picks: [Pick], max_dead_ends: Size) -> List<Pick>? {
  substitutes =
    picks.map(member => rivals_of(board, member).map(pick => Substitute { pick, is_better: true }))

  with_substitutes(board, picks, substitutes, max_dead_ends)
}

// The circle with labs that are better for some of its members, and worse for none.
fn with_better_labs(board: Board, picks: [Pick], max_dead_ends: Size) -> List<Pick>? {
  substitutes = picks.map(
    member => picks_for(board, member.request)
      .filter(pick => pick != member and lab_rank(board, pick) <= lab_rank(board, member))
      .map(pick => Substitute { pick, is_better: lab_rank(board, pick) < lab_rank(board, member) })
  )

  with_substitutes(board, picks, substitutes, max_dead_ends)
}

// The lower, the better. Someone who lists no labs only prefers those that they have.
fn lab_rank(board: Board, pick: Pick) -> Int {
  if not board.roll.now.term.requests[pick.request].takes_any_lab { return pick.option }
  move = move_of(board, pick)
  Int(move.placement.lab is some(lab) and move.adds.has(lab))
}

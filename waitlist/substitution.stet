// Searches for changes to a circle that only work if they're made together.
//
// It takes one member out, and keeps making a change that could mend a flaw, until none is left. A
// member whom no flaw leads to is never looked at, so a long circle needn't mean a long search.
import ./board { Board }
import ./lineup { Flaw, Lineup }
import ./term { SectionId }
import ./trial { Pick, move_of }

// A move that may take a member's position. It's better than theirs, or else just as good.
pub data Substitute { pick: Pick, is_better: Bool }

// The circle with some members replaced by their substitutes, of which at least one is better. The
// search gives up on each member after `max_dead_ends`.
pub fn with_substitutes(
  board: Board,
  picks: [Pick],
  substitutes: List<List<Substitute>>,
  max_dead_ends: Size,
) -> List<Pick>? {
  hopeful =
    List.filled_by(picks.size, at => at).filter(at => substitutes[at].any(each => each.is_better))
  if hopeful.is_empty() { return none }

  var search = Substitution.of(board, picks, substitutes), is_improved = false
  for at in hopeful {
    if not search.is_settled[at] and search.improve(board, at, max_dead_ends) { is_improved = true }
  }

  if not is_improved { return none }
  search.lineup.picks.map(pick => pick else panic("a position was left vacant"))
}

// Puts a substitute in a position. With none, it takes the member out and chooses one later.
data Change { at: Size, substitute: Substitute? }

type Substitution {
  lineup: Lineup,
  substitutes: List<List<Substitute>>,
  is_settled: List<Bool>,  // The position has had its substitute, so it can't change again.
  // For each section, the changes that might make room there.
  room_makers: Map<SectionId, List<Change>>,
}

fn Substitution.of(
  board: Board,
  picks: [Pick],
  take substitutes: List<List<Substitute>>,
) -> Substitution {
  var room_makers = Map<SectionId, List<Change>>()
  for at, member in picks {
    for substitute in substitutes[at] {
      for section in move_of(board, substitute.pick).drops {
        room_makers.get_or_insert(section, []).push(Change { at, substitute })
      }
    }

    for section in move_of(board, member).adds {
      if substitutes[at].any(each => not do_the_same(board, section, member, each.pick)) {
        room_makers.get_or_insert(section, []).push(Change { at, substitute: none })
      }
    }
  }

  Substitution {
    lineup: Lineup.of(board, picks),
    substitutes,
    is_settled: picks.map(_ => false),
    room_makers,
  }
}

// A choice between changes, and the flaws that there were before it. `made` is the one being tried.
type Fork { untried: List<Change>, flaws: List<Flaw>, made: (Size, Pick?)? = none }

// Gives this position a better substitute, and others what that takes. If it can't, it returns
// false and leaves the lineup as it was.
fn Substitution.improve(edit self, board: Board, start: Size, max_dead_ends: Size) -> Bool {
  var forks: List<Fork> = [Fork { untried: [Change { at: start, substitute: none }], flaws: [] }]
  var dead_ends = 0
  while edit forks.last() is some(fork) {
    if fork.made.take() is some((at, replaced)) {
      @lineup.put(board, at, replaced)
      @is_settled[at] = false
      dead_ends += 1
    }

    if dead_ends > max_dead_ends { fork.untried.clear() }
    Change { at, substitute } = fork.untried.pop() else {
      _ = forks.pop()
      continue
    }

    if at == start and substitute is some(each) and not each.is_better { continue }

    replaced = copy @lineup.picks[at]
    fork.made = (at, replaced)
    @lineup.put(board, at, substitute?.pick)
    @is_settled[at] = substitute is not none

    var flaws = fork.flaws + [Flaw.vacant(at)]
    for pick in [replaced, substitute?.pick] {
      for risk in @lineup.risks_of(board, pick else continue) { flaws.push_unique(risk) }
    }

    flaws.retain(flaw => @lineup.has(board, flaw))

    // All of the flaws have to be mended, so the one with the fewest remedies fails soonest.
    remedies = flaws.map(flaw => @remedies(board, flaw))
    worst = remedies.find_min_by(each => each.size) else return true
    if not remedies[worst].is_empty() {
      forks.push(Fork { untried: remedies[worst].reversed(), flaws })
    } else if flaws[worst] is :no_place(need) and substitute is some(failed) {
      // A request with many labs would otherwise fail for want of this place once with each.
      fork.untried.retain(
        other => not (other.at == at
          and other.substitute is some(each)
          and do_the_same(board, need.section, failed.pick, each.pick))
      )
    }
  }

  false
}

// The flaw can't be mended without one of these.
fn Substitution.remedies(self, board: Board, flaw: Flaw) -> List<Change> {
  match flaw {
    :vacant(at) => @substitutes[at].map(substitute => Change { at, substitute })
    :misfit(student) => @lineup.positions_of(student)
      .filter(at => not @is_settled[at])
      .map(at => Change { at, substitute: none })
    :no_place(need) => (@room_makers.get(need.section) else return []).filter(change => {
      if @is_settled[change.at] { return false }
      member = @lineup.picks[change.at] else return change.substitute is not none
      substitute = change.substitute else return true
      not do_the_same(board, need.section, member, substitute.pick)
    })
  }
}

// Whether it's all the same to a section which of two moves is made.
fn do_the_same(board: Board, section: SectionId, a: Pick, b: Pick) -> Bool {
  now = board.roll.now
  move_of(board, a).adds.has(section) == move_of(board, b).adds.has(section)
    and move_of(board, a).drops.has(section) == move_of(board, b).drops.has(section)
    and (now.seats[section].quotas.is_empty() or now.major_of(a.request) == now.major_of(b.request))
}
